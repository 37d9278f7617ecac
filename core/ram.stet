// The bytes of simulated physical memory and swap. Each frame is a *place*, and so is each slot of
// swap. A place takes real memory only once it's written to, so a simulation can install far more
// than its host has.

import ./frames { PageNumber }
import ./pool { Pool, block_size }

pub const frame_size = block_size

// The block that stands for every place that hasn't been written, so that a read needs no branch.
pub const zero_block: u32 = 0

// What a place takes of the host before it's written.
pub const place_bytes = 4

// Spare blocks aren't worth returning to the host until there are this many, which is 512 KiB.
const few_blocks = 128

// A place has a block's number, which takes half the cache that a pointer would. The blocks that no
// place has are *spare*, and still hold their old bytes.
pub type Ram { pub readonly block_by_place: List<u32>, blocks: Pool, spare_count: Size }
  claim 1 <= @blocks.size <= 1 << 32 and every byte in @blocks.at(zero_block).bytes { byte == 0 }
  // No block is lost.
  claim @blocks.size == 1 + @spare_count + @block_by_place.count(block => block != zero_block)
  // A place's block exists, isn't spare, and is no other place's.
  claim every a, block in @block_by_place {
    block == zero_block
      or (block < @blocks.size
        and @blocks.at(block).role is :page(..)
        and every b, other in @block_by_place {
          if block == other { a == b }
        })
  }

  // The stack has just the spare blocks, and each knows its position.
  claim every n: u32 {
    if n < @spare_count {
      block = @blocks.at(n).stacked
      zero_block < block < @blocks.size and @blocks.at(block).role == :spare(n)
    }
  }

  claim every block: u32 {
    if zero_block < block < @blocks.size and @blocks.at(block).role is :spare(n) {
      n < @spare_count and @blocks.at(n).stacked == block
    }
  }

// A place's bytes, which are zeros if it isn't installed.
pub spec fn Ram.contents(self, place: Int) -> [u8; frame_size] {
  @blocks.at(@block_by_place.get(place) else zero_block).bytes
}

pub spec fn Ram.keeps_contents(self, earlier: Ram) -> Bool {
  every place: Int { @contents(place) == earlier.contents(place) }
}

pub spec fn Ram.has_exchanged(self, earlier: Ram, a: Int, b: Int) -> Bool {
  every place: Int {
    @contents(place)
      == earlier.contents(if place == a { b } else if place == b { a } else { place })
  }
}

// Whether the blocks that no place has take at most 512 KiB, or are at most 7 for every 8 in use.
pub spec fn Ram.is_lean(self) -> Bool {
  opaque
  in_use = @block_by_place.count(block => block != zero_block)
  freed = @blocks.size - 1 - in_use
  freed <= 128 or 8 * freed <= 7 * in_use
}

pub fn Ram.new(place_count: Size) -> Ram {
  claim result.block_by_place.size == place_count
    and every block in result.block_by_place { block == zero_block }

  Ram { block_by_place: List.filled(place_count, zero_block), blocks: Pool.new(), spare_count: 0 }
}

pub fn Ram.bytes(self, place: Int) -> [u8] { @blocks.at(@block_by_place[place]).bytes[..] }

pub inline fn Ram.read(self, block: u32, offset: Int, edit buffer: [u8]) {
  claim if block == zero_block {
    every byte in buffer { byte == 0 }
  }

  claim every place: Int {
    if @block_by_place.get(place) == block {
      buffer == @contents(place)[offset..offset + buffer.size]
    }
  }

  copy_bytes(@blocks.at(block).bytes[offset..offset + buffer.size], edit buffer)
}

pub inline fn Ram.write(edit self, block: u32, offset: Int, bytes: [u8]) {
  require block != zero_block, 0 <= offset <= frame_size - bytes.size

  claim every place: Int {
    was = (old self).contents(place)
    if @block_by_place.get(place) == block {
      @contents(place) == was[..offset] + bytes + was[offset + bytes.size..]
    } else {
      @contents(place) == was
    }
  }

  copy_bytes(bytes, edit @blocks.at(block).bytes[offset..offset + bytes.size])
}

// Gives a place a block of its own, which holds zeros and can be written. The block remembers the
// page and not the place, so that paging needn't touch it.
pub fn Ram.give_block(edit self, place: Int, segment: u32, page: PageNumber) {
  require @block_by_place[place] == zero_block

  claim @keeps_contents(old self)
  claim @block_by_place[place] != zero_block
    and @block_by_place == (old @block_by_place).with_item_at(place, @block_by_place[place])

  if @spare_count > 0 {
    @spare_count -= 1
    @block_by_place[place] = @blocks.at(u32(@spare_count)).stacked
    @blocks.at(@block_by_place[place]).bytes.fill(0)
  } else {
    @block_by_place[place] = u32(@blocks.size)
    @blocks.add_zeros()
  }

  @blocks.at(@block_by_place[place]).role = :page(segment, page)
}

pub fn Ram.wipe(edit self, place: Int) {
  claim @block_by_place == (old @block_by_place).with_item_at(place, zero_block)
  claim every other: Int {
    other == place or @contents(other) == (old self).contents(other)
  }

  block = @block_by_place[place]
  if block == zero_block { return }
  @block_by_place[place] = zero_block
  put_in_stack(edit @blocks, block, u32(@spare_count))
  @spare_count += 1
}

// Trades two places' bytes, without copying them.
pub fn Ram.exchange(edit self, a: Int, b: Int) {
  claim @block_by_place
    == (old @block_by_place)
      .with_item_at(a, (old @block_by_place)[b])
      .with_item_at(b, (old @block_by_place)[a])
  claim @has_exchanged(old self, a, b)

  @block_by_place.swap(a, b)
}

// Spare blocks are kept for later writes, until they're nearly as many as those in use. Stopping
// short leaves room for what a block takes beside its bytes.
pub fn Ram.has_too_many_spare(self) -> Bool {
  claim result == not @is_lean()

  @spare_count > few_blocks and 8 * @spare_count > 7 * (@blocks.size - 1 - @spare_count)
}

// Returns the page that has the pool's last block, or none if that's spare.
pub fn Ram.last_page(self) -> (u32, PageNumber)? {
  if @blocks.at(@last_block()).role is :page(segment, page) { (segment, page) } else { none }
}

fn Ram.last_block(self) -> u32 { u32(@blocks.size - 1) }

// Frees the pool's last block, and has a spare one stand in for it. `place` is where `last_page`
// is.
pub fn Ram.shrink(edit self, place: Int?) {
  require @has_too_many_spare()
  require if place is some(at) {
    @block_by_place[at] == @last_block()
  } else {
    @last_page() is none
  }

  claim @keeps_contents(old self) and @blocks.size == old @blocks.size - 1
  claim @block_by_place.size == old @block_by_place.size and every at, block in @block_by_place {
    was = (old @block_by_place)[at]
    if place == at { was != zero_block and block != zero_block } else { block == was }
  }

  last = @last_block()
  @spare_count -= 1
  gap = @blocks.at(u32(@spare_count)).stacked
  if place is some(at) {
    @blocks.at(gap).bytes = @blocks.at(last).bytes
    @blocks.at(gap).role = @blocks.at(last).role
    @block_by_place[at] = gap
  } else if @blocks.at(last).role is :spare(position) {
    put_in_stack(edit @blocks, gap, position)
  }

  // Nothing leads to the last block now.
  prove every n: u32 {
    if n < @spare_count {
      block = @blocks.at(n).stacked
      zero_block < block < last and @blocks.at(block).role == :spare(n)
    }
  }

  prove every at, block in @block_by_place {
    block < last and @blocks.at(block).bytes == (old @blocks).at((old @block_by_place)[at]).bytes
  }

  @blocks.remove_last()
}

inline fn put_in_stack(edit blocks: Pool, block: u32, position: u32) {
  blocks.at(position).stacked = block
  blocks.at(block).role = :spare(position)
}

// Most copies are of a word or less, which takes a few overlapping moves and no call.
inline fn copy_bytes(from: [u8], edit to: [u8]) {
  require from.size == to.size

  claim to == from

  size = from.size
  if 4 <= size <= 8 {
    to.store_le32(0, from.load_le32(0))
    to.store_le32(size - 4, from.load_le32(size - 4))
  } else if 1 <= size <= 3 {
    to[0] = from[0]
    to[size / 2] = from[size / 2]
    to[size - 1] = from[size - 1]
  } else {
    to.copy_from(from)
  }
}
