// A task's address space. It records only where segments are attached, so its size doesn't depend
// on how large they are or on which of their pages are in memory.

import ./frames { PageNumber }
import ./front { Front }
import ./overflow { Overflow }

// The number of pages in an address space.
pub const space_pages: u64 = 1 << 52

// A segment that's attached at the task's pages from `start` up to, but not including, `end`.
pub data Attachment { start: u64, end: u64, segment: u32 } where start < end <= space_pages

fn Attachment.size(self) -> u64 { @end - @start }

pub spec fn Attachment.meets(self, other: Attachment) -> Bool {
  @start < other.end and other.start < @end
}

// An attachment goes in the front if there's room, and stays where it was put.
pub type AddressSpace {
  pub readonly front: Front,
  overflow: Overflow,
  // A copy of the largest attachment, which is likely to be the busiest and is tried first. If it's
  // detached, the largest of those that are attached later takes over.
  favorite: Attachment?,
}
  // No page is in both.
  claim every a: Attachment {
    every b: Attachment {
      if @front.has(a) and @overflow.has(b) { not a.meets(b) }
    }
  }
  claim if @favorite is some(likely) { @front.has(likely) or @overflow.has(likely) }

pub fn AddressSpace.new() -> AddressSpace {
  claim every page: PageNumber { result.resolve(page) is none }

  AddressSpace { front: Front.new(), overflow: Overflow.new(), favorite: none }
}

// Returns the segment that's attached at one of the task's pages, and which of its pages that is.
pub inline fn AddressSpace.resolve(self, page: PageNumber) -> (u32, PageNumber)? {
  claim every attached: Attachment {
    if @has(attached) and attached.start <= page < attached.end {
      result is some((segment, offset))
        and segment == attached.segment
        and offset == page - attached.start
    }
  }

  claim if result is not none {
    any attached: Attachment { @has(attached) and attached.start <= page < attached.end }
  }

  claim never panics
  claim terminates

  if @favorite is some(likely) and likely.start <= page < likely.end {
    return (likely.segment, page - likely.start)
  }

  if @front.resolve(page) is some(found) { return found }
  @overflow.resolve(page)
}

// Returns false if any of its pages is taken.
pub fn AddressSpace.attach(edit self, added: Attachment) -> Bool {
  claim result == every other: Attachment { not ((old self).has(other) and other.meets(added)) }
  claim if result {
    every other: Attachment { @has(other) == (other == added or (old self).has(other)) }
  } else {
    identical(self, old self)
  }

  claim every number: u32 {
    @count_of(number) == (old self).count_of(number) + Int(result and number == added.segment)
  }

  claim result == every page: PageNumber {
    if added.start <= page < added.end { (old self).resolve(page) is none }
  }

  claim every page: PageNumber {
    if result and added.start <= page < added.end {
      @resolve(page) is some((number, index))
        and number == added.segment
        and index == page - added.start
    } else {
      @resolve(page) == (old self).resolve(page)
    }
  }

  if @front.overlaps(added) or @overflow.overlaps(added) { return false }
  if @front.is_full() { @overflow.add(added) } else { @front.add(added) }
  if added.size() > (@favorite?.size() else 0) { @favorite = added }
  true
}

// Removes the attachment that starts at a page, and returns its segment.
pub fn AddressSpace.detach(edit self, start: PageNumber) -> u32? {
  claim if result is none { identical(self, old self) }
  claim every other: Attachment {
    @has(other) == (other.start != start and (old self).has(other))
  }

  claim every number: u32 {
    @count_of(number) == (old self).count_of(number) - Int(result == number)
  }

  claim (result is not none) == ((old self).resolve(start) is some((_, 0)))
  claim every page: PageNumber {
    was = (old self).resolve(page)
    @resolve(page) == if was is some((_, index)) and page - index == start { none } else { was }
  }

  if @favorite?.start == start { @favorite = none }
  @front.remove(start) else @overflow.remove(start)
}

// Returns the segment of each attachment, in no particular order.
pub fn AddressSpace.segment_list(self) -> List<u32> {
  claim result == @segments()

  @front.segment_list() + @overflow.segment_list()
}

pub spec fn AddressSpace.segments(self) -> [u32] { @front.segments() + @overflow.segments() }

pub spec fn AddressSpace.has(self, attached: Attachment) -> Bool {
  @front.has(attached) or @overflow.has(attached)
}

// The number of times that a segment is attached.
pub spec fn AddressSpace.count_of(self, segment: u32) -> Int {
  claim result == @segments().count_of(segment)
  claim (result > 0) == any attached: Attachment { @has(attached) and attached.segment == segment }

  @front.count_of(segment) + @overflow.count_of(segment)
}
