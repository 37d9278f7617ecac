// A task's address space. It records only where segments are attached, so its size doesn't depend
// on how large they are or on which of their pages are in memory.

import ./frames { PageNumber }

// The number of pages in an address space.
pub const space_pages: u64 = 1 << 52

// A segment that's attached at the task's pages from `start` up to, but not including, `end`.
pub data Attachment { start: u64, end: u64, segment: u32 } where start < end <= space_pages

pub type AddressSpace { pub readonly attachments: List<Attachment> }
  // They're in order, and no page is in two of them.
  claim every j in 0..@attachments.size {
    every i in 0..j { @attachments[i].end <= @attachments[j].start }
  }

pub fn AddressSpace.new() -> AddressSpace { AddressSpace { attachments: [] } }

// Returns the segment that's attached at one of the task's pages, and which of its pages that is.
pub fn AddressSpace.resolve(self, page: u64) -> (u32, PageNumber)? {
  claim every attached in @attachments {
    if attached.start <= page < attached.end {
      result is some((segment, offset))
        and segment == attached.segment
        and offset == page - attached.start
    }
  }

  claim if result is not none {
    @attachments.any(attached => attached.start <= page < attached.end)
  }

  nearest = try @attachments.get(@first_ending_after(page))
  if nearest.start <= page { (nearest.segment, page - nearest.start) } else { none }
}

// Returns false if any of its pages is taken.
pub fn AddressSpace.attach(edit self, added: Attachment) -> Bool {
  claim result
    == (old @attachments).all(other => other.end <= added.start or added.end <= other.start)
  claim if result { @attachments.has(added) } else { @attachments == old @attachments }

  at = @first_ending_after(added.start)
  if @attachments.get(at) is some(next) and next.start < added.end { return false }
  @attachments.insert(at, added)
  true
}

// Removes the attachment that starts at a page, and returns its segment.
pub fn AddressSpace.detach(edit self, start: u64) -> u32? {
  at = @first_ending_after(start)
  if (try @attachments.get(at)).start != start { return none }
  @attachments.remove(at).segment
}

fn AddressSpace.first_ending_after(self, page: u64) -> Int {
  @attachments.partition_point(attached => attached.end <= page)
}
