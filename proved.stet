// Rules about several calls, which are stated on functions that make them. Users can't import this.

import ./pagetable { Access, Memory, Segment, Task }

// Tasks attached to the same segment reach the same frame for the same offset.
internal fn sharers_agree(
  memory: Memory,
  a: Access,
  b: Access,
  segment: Segment,
  offset: u64,
) -> Bool {
  proved require memory.has_attached(a.task, a.address, segment, offset)
  proved require memory.has_attached(b.task, b.address, segment, offset)

  claim succeeds and result

  memory.translate(a.task, a.address) == memory.translate(b.task, b.address)
}

// That answer is a frame, once either of them has touched the page.
internal fn sharers_find_touched_page(
  edit memory: Memory,
  a: Access,
  b: Access,
  segment: Segment,
  offset: u64,
) -> Bool {
  proved require memory.has_attached(a.task, a.address, segment, offset)
  proved require memory.has_attached(b.task, b.address, segment, offset)

  claim succeeds and result

  location = memory.touch(a.task, a.address) catch :out_of_frames {
    return memory.free_frames() == 0
  }

  memory.translate(b.task, b.address) == location
}

// What one of them writes, the other reads.
internal fn sharers_see_writes(
  edit memory: Memory,
  a: Access,
  b: Access,
  segment: Segment,
  offset: u64,
  byte: u8,
) -> Bool {
  proved require memory.has_attached(a.task, a.address, segment, offset)
  proved require memory.has_attached(b.task, b.address, segment, offset)

  claim succeeds and result

  memory.write(a.task, a.address, [byte]) catch :out_of_frames { return memory.free_frames() == 0 }
  var seen = [u8(0)]
  memory.read(b.task, b.address, edit seen)
  seen[0] == byte
}
