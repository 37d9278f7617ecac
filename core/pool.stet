// A numbered run of blocks, kept in chunks. One list would have to be copied to give memory back,
// and so would need more of it first.

pub const block_size = 4096

pub type Block = [u8; block_size]

// This is 32 MiB, which the allocator returns to the host at once. It holds on to smaller chunks.
const chunk_blocks = 8192

pub type Pool { chunks: List<List<Block>>, pub readonly size: Size }
  // Every chunk but the last is full.
  claim @chunks.size == @size.ceil_div(chunk_blocks)
  claim every n, chunk in @chunks { chunk.size == min(chunk_blocks, @size - n * chunk_blocks) }

// A new pool has one block, of zeros.
pub fn Pool.new() -> Pool { Pool { chunks: [[[0; block_size]]], size: 1 } }

pub inline fn Pool.at(self, block: u32) -> edit Block {
  @chunks[block / chunk_blocks][block % chunk_blocks]
}

pub fn Pool.add_zeros(edit self) {
  if @size % chunk_blocks == 0 {
    var chunk = List<Block>()
    chunk.reserve(chunk_blocks)
    @chunks.push(chunk)
  }

  @chunks[@size / chunk_blocks].push([0; block_size])
  @size += 1
}

pub fn Pool.truncate(edit self, size: Size) {
  require size <= @size

  @chunks.truncate(size.ceil_div(chunk_blocks))
  if size % chunk_blocks > 0 {
    edit last = @chunks[size / chunk_blocks]
    last.truncate(size % chunk_blocks)
    last.shrink_to_fit()
  }

  @size = size
}
