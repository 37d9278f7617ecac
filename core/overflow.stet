// The attachments that don't fit in a task's own record. There may be any number of them, so
// adding or removing one mustn't move all the others.

import sorted { SortedMap }
import ./frames { PageNumber }
import ./space { Attachment }

pub type Overflow { by_end: SortedMap<u64, Attachment> }
  claim @by_end.is_valid() and every entry in @by_end.entries() { entry.key == entry.value.end }
  // No page is in two of them.
  claim every a in @by_end.entries() {
    every b in @by_end.entries() { a == b or not a.value.meets(b.value) }
  }

pub fn Overflow.new() -> Overflow { Overflow { by_end: SortedMap.new() } }

pub spec fn Overflow.has(self, attached: Attachment) -> Bool {
  @by_end.entries().any(entry => entry.value == attached)
}

pub spec fn Overflow.segments(self) -> [u32] { @by_end.entries().map(entry => entry.value.segment) }

// The number of times that a segment is attached here.
pub spec fn Overflow.count_of(self, segment: u32) -> Int { @segments().count_of(segment) }

// Returns the segment that's attached at one of the task's pages, and which of its pages that is.
pub fn Overflow.resolve(self, page: u64) -> (u32, PageNumber)? {
  claim every attached: Attachment {
    if @has(attached) and attached.start <= page < attached.end {
      result is some((segment, offset))
        and segment == attached.segment
        and offset == page - attached.start
    }
  }

  claim if result is not none {
    any attached: Attachment { @has(attached) and attached.start <= page < attached.end }
  }

  nearest = try @first_ending_after(page)
  if nearest.start <= page { (nearest.segment, page - nearest.start) } else { none }
}

pub fn Overflow.overlaps(self, other: Attachment) -> Bool {
  claim result == any attached: Attachment { @has(attached) and attached.meets(other) }

  @first_ending_after(other.start) is some(next) and next.start < other.end
}

pub fn Overflow.add(edit self, added: Attachment) {
  require not @overlaps(added)

  claim every other: Attachment { @has(other) == (other == added or (old self).has(other)) }
  claim every number: u32 {
    @count_of(number) == (old self).count_of(number) + Int(number == added.segment)
  }

  _ = @by_end.put(added.end, added)
}

// Removes the attachment that starts at a page, and returns its segment.
pub fn Overflow.remove(edit self, start: u64) -> u32? {
  claim if result is none { identical(self, old self) }
  claim every other: Attachment {
    @has(other) == (other.start != start and (old self).has(other))
  }

  claim every number: u32 {
    @count_of(number) == (old self).count_of(number) - Int(result == number)
  }

  found = try @first_ending_after(start)
  if found.start != start { return none }
  _ = @by_end.remove(found.end)
  found.segment
}

pub fn Overflow.segment_list(self) -> List<u32> {
  claim result == @segments()

  @by_end.values().map(attached => attached.segment)
}

fn Overflow.first_ending_after(self, page: u64) -> Attachment? {
  claim if result is some(first) { @has(first) and page < first.end }
  claim every other: Attachment {
    if @has(other) and page < other.end { result is some(first) and first.end <= other.end }
  }

  var later = @by_end.iter().greater_than(page)
  later.next()?.value
}
