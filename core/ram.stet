// The bytes of simulated physical memory. A frame takes real memory only once it's written to, so
// a simulation can install far more than its host has.

pub const frame_size = 4096

// The block that stands for every frame that hasn't been written, so that a read needs no branch.
pub const zero_block: u32 = 0

// Spare blocks aren't worth returning to the host until there are this many, which is 1 MiB.
const few_blocks = 256

// A frame has a block's number, which takes half the cache that a pointer would. `spare` lists the
// blocks that no frame has, which still hold their old bytes.
pub type Ram { pub readonly block_of: List<u32>, blocks: List<[u8; frame_size]>, spare: List<u32> }

pub fn Ram.new(frame_count: Size) -> Ram {
  Ram { block_of: List.filled(frame_count, zero_block), blocks: [[0; frame_size]], spare: [] }
}

pub fn Ram.bytes(self, frame: u32) -> [u8] { @blocks[@block_of[frame]][..] }

pub inline fn Ram.read(self, block: u32, offset: Int, edit buffer: [u8]) {
  copy_bytes(@blocks[block][offset..offset + buffer.size], edit buffer)
}

pub inline fn Ram.write(edit self, block: u32, offset: Int, bytes: [u8]) {
  require block != zero_block, 0 <= offset <= frame_size - bytes.size

  copy_bytes(bytes, edit @blocks[block][offset..offset + bytes.size])
}

// Gives a frame a block of its own, which holds zeros and can be written.
pub fn Ram.give_block(edit self, frame: u32) {
  require @block_of[frame] == zero_block

  if @spare.pop() is some(block) {
    @blocks[block].fill(0)
    @block_of[frame] = block
  } else {
    @block_of[frame] = u32(@blocks.size)
    @blocks.push([0; frame_size])
  }
}

pub fn Ram.wipe(edit self, frame: u32) {
  block = @block_of[frame]
  if block == zero_block { return }
  @block_of[frame] = zero_block
  @spare.push(block)
}

// Compacting scans every frame, so it waits until there's a spare block for each 1,024 of them.
pub fn Ram.is_worth_compacting(self) -> Bool {
  @spare.size > max(@blocks.size / 2, few_blocks + @block_of.size / 1024)
}

// Moves the last blocks into the spare ones, and frees the rest.
pub fn Ram.compact(edit self) {
  kept = @blocks.size - @spare.size
  var gaps = @spare.take().into_filtered(block => block < kept)
  for edit block in @block_of {
    if block >= kept {
      gap = gaps.pop() else panic("there's a gap for each block that's past the end")
      @blocks[gap] = @blocks[block]
      block = gap
    }
  }

  @blocks.truncate(kept)
  @blocks.shrink_to_fit()
}

// Most copies are of a word or less, which takes a few overlapping moves and no call.
inline fn copy_bytes(from: [u8], edit to: [u8]) {
  require from.size == to.size

  size = from.size
  if 4 <= size <= 8 {
    to.store_le32(0, from.load_le32(0))
    to.store_le32(size - 4, from.load_le32(size - 4))
  } else if 1 <= size <= 3 {
    to[0] = from[0]
    to[size / 2] = from[size / 2]
    to[size - 1] = from[size - 1]
  } else {
    to.copy_from(from)
  }
}
