// A numbered run of blocks, kept in chunks. One list would have to be copied to give memory back,
// and so would need more of it first.

import ./frames { PageNumber }

pub const block_size = 4096

// A block is for a segment's page, or is at a position in the stack of spare blocks.
pub type Role = page(u32, PageNumber) | spare(u32)

// What Ram knows of a block is kept beside its bytes, so that it goes back to the host with them.
pub data Block {
  bytes: [u8; block_size] = [0; block_size],
  role: Role = :spare(0),
  // Block n has item n of the stack, whether or not it's spare itself.
  stacked: u32 = 0,
}

// This is just over 32 MiB, which the allocator returns to the host at once. It holds on to smaller
// chunks.
const chunk_blocks = 8192

pub type Pool { chunks: List<List<Block>>, pub readonly size: Size }
  // Every chunk but the last is full.
  claim @chunks.size == @size.ceil_div(chunk_blocks)
  claim every n, chunk in @chunks { chunk.size == min(chunk_blocks, @size - n * chunk_blocks) }

// A new pool has one block, of zeros.
pub fn Pool.new() -> Pool { Pool { chunks: [[Block {}]], size: 1 } }

pub inline fn Pool.at(self, block: u32) -> edit Block {
  @chunks[block / chunk_blocks][block % chunk_blocks]
}

pub fn Pool.add_zeros(edit self) {
  if @size % chunk_blocks == 0 {
    var chunk = List<Block>()
    chunk.reserve(chunk_blocks)
    @chunks.push(chunk)
  }

  @chunks[@size / chunk_blocks].push(Block {})
  @size += 1
}

pub fn Pool.remove_last(edit self) {
  require @size > 0

  claim @size == old @size - 1 and every block: u32 {
    if block < @size { @at(block) == (old self).at(block) }
  }

  @size -= 1
  if @size % chunk_blocks == 0 {
    @chunks.truncate(@size / chunk_blocks)
  } else {
    @chunks[@size / chunk_blocks].truncate(@size % chunk_blocks)
  }
}
