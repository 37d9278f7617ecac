// The bytes of simulated physical memory and swap. Each frame is a *place*, and so is each slot of
// swap. A place takes real memory only once it's written to, so a simulation can install far more
// than its host has.

import ./pool { Pool, block_size }

pub const frame_size = block_size

// The block that stands for every place that hasn't been written, so that a read needs no branch.
pub const zero_block: u32 = 0

// What a place takes of the host before it's written.
pub const place_bytes = 4

// Spare blocks aren't worth returning to the host until there are this many, which is 1 MiB.
const few_blocks = 256

// A place has a block's number, which takes half the cache that a pointer would. `spare` lists the
// blocks that no place has, which still hold their old bytes.
pub type Ram { pub readonly block_of: List<u32>, blocks: Pool, spare: List<u32> }
  claim @blocks.size >= 1 and every byte in @blocks.at(zero_block) { byte == 0 }
  claim are_apart(@block_of, @spare, @blocks.size)
  // No block is lost.
  claim @blocks.size == 1 + @spare.size + @block_of.count(block => block != zero_block)

// Whether the blocks exist, no two places have the same one, and a spare one is no place's.
spec fn are_apart(block_of: [u32], spare: [u32], block_count: Int) -> Bool {
  (every a, block in block_of {
    block < block_count and every b, other in block_of {
      if block == other { a == b or block == zero_block }
    }
  })
    and every i, block in spare {
      block != zero_block
        and block < block_count
        and (every other in block_of { other != block })
        and every j, other in spare {
          if block == other { i == j }
        }
    }
}

// A place's bytes, which are zeros if it isn't installed.
pub spec fn Ram.contents(self, place: Int) -> [u8; frame_size] {
  @blocks.at(@block_of.get(place) else zero_block)
}

pub spec fn Ram.keeps_contents(self, earlier: Ram) -> Bool {
  every place: Int { @contents(place) == earlier.contents(place) }
}

pub spec fn Ram.has_exchanged(self, earlier: Ram, a: Int, b: Int) -> Bool {
  every place: Int {
    @contents(place)
      == earlier.contents(if place == a { b } else if place == b { a } else { place })
  }
}

// Whether the blocks that no place has are no more than those that places do have.
pub spec fn Ram.is_lean(self) -> Bool {
  in_use = @block_of.count(block => block != zero_block)
  @blocks.size - 1 - in_use <= in_use
}

pub fn Ram.new(place_count: Size) -> Ram {
  claim result.block_of.size == place_count
    and every block in result.block_of { block == zero_block }

  Ram { block_of: List.filled(place_count, zero_block), blocks: Pool.new(), spare: [] }
}

pub fn Ram.bytes(self, place: Int) -> [u8] { @blocks.at(@block_of[place])[..] }

pub inline fn Ram.read(self, block: u32, offset: Int, edit buffer: [u8]) {
  claim if block == zero_block {
    every byte in buffer { byte == 0 }
  }

  claim every place: Int {
    if @block_of.get(place) == block { buffer == @contents(place)[offset..offset + buffer.size] }
  }

  copy_bytes(@blocks.at(block)[offset..offset + buffer.size], edit buffer)
}

pub inline fn Ram.write(edit self, block: u32, offset: Int, bytes: [u8]) {
  require block != zero_block, 0 <= offset <= frame_size - bytes.size

  claim every place: Int {
    was = (old self).contents(place)
    if @block_of.get(place) == block {
      @contents(place) == was[..offset] + bytes + was[offset + bytes.size..]
    } else {
      @contents(place) == was
    }
  }

  copy_bytes(bytes, edit @blocks.at(block)[offset..offset + bytes.size])
}

// Gives a place a block of its own, which holds zeros and can be written.
pub fn Ram.give_block(edit self, place: Int) {
  require @block_of[place] == zero_block

  claim @keeps_contents(old self)
  claim @block_of[place] != zero_block
    and @block_of == (old @block_of).with_item_at(place, @block_of[place])

  if @spare.pop() is some(block) {
    @blocks.at(block).fill(0)
    @block_of[place] = block
  } else {
    @block_of[place] = u32(@blocks.size)
    @blocks.add_zeros()
  }
}

pub fn Ram.wipe(edit self, place: Int) {
  claim @block_of == (old @block_of).with_item_at(place, zero_block)
  claim every other: Int {
    other == place or @contents(other) == (old self).contents(other)
  }

  block = @block_of[place]
  if block == zero_block { return }
  @block_of[place] = zero_block
  @spare.push(block)
}

// Trades two places' bytes, without copying them.
pub fn Ram.exchange(edit self, a: Int, b: Int) {
  claim @block_of
    == (old @block_of).with_item_at(a, (old @block_of)[b]).with_item_at(b, (old @block_of)[a])
  claim @has_exchanged(old self, a, b)

  @block_of.swap(a, b)
}

// Compacting scans every place, so it waits until there's a spare block for each 1,024 of them.
pub fn Ram.is_worth_compacting(self) -> Bool {
  @spare.size > max(@blocks.size / 2, few_blocks + @block_of.size / 1024)
}

// Moves the last blocks into the spare ones, and frees the rest.
pub fn Ram.compact(edit self) {
  claim @keeps_contents(old self)
  claim @block_of.size == old @block_of.size and every place, block in @block_of {
    (block == zero_block) == ((old @block_of)[place] == zero_block)
  }

  kept = @blocks.size - @spare.size
  var gaps = @spare.take().into_filtered(block => block < kept)
  for edit block in @block_of {
    invariant are_apart(@block_of, gaps, @blocks.size) and every gap in gaps { gap < kept }

    // Each place's bytes go with it.
    invariant every place, was in old @block_of {
      @blocks.at(@block_of[place]) == (old @blocks).at(was)
    }

    if block >= kept {
      gap = gaps.pop() else panic("there's a gap for each block that's past the end")
      @blocks.at(gap) = @blocks.at(block)
      block = gap
    }
  }

  @blocks.truncate(kept)
}

// Most copies are of a word or less, which takes a few overlapping moves and no call.
inline fn copy_bytes(from: [u8], edit to: [u8]) {
  require from.size == to.size

  claim to == from

  size = from.size
  if 4 <= size <= 8 {
    to.store_le32(0, from.load_le32(0))
    to.store_le32(size - 4, from.load_le32(size - 4))
  } else if 1 <= size <= 3 {
    to[0] = from[0]
    to[size / 2] = from[size / 2]
    to[size - 1] = from[size - 1]
  } else {
    to.copy_from(from)
  }
}
