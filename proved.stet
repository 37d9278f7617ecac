// Rules about several calls, which are stated on functions that make them. Users can't import this.

import ./pagetable { Access, Memory, Segment, Task }

// Tasks attached to the same segment reach the same frame for the same offset.
internal fn sharers_agree(
  memory: Memory,
  a: Access,
  b: Access,
  segment: Segment,
  offset: u64,
) -> Bool {
  proved require memory.has_attached(a.task, a.address, segment, offset)
  proved require memory.has_attached(b.task, b.address, segment, offset)

  claim succeeds and result

  memory.translate(a.task, a.address) == memory.translate(b.task, b.address)
}

// That answer is a frame, once either of them has touched the page. The touch is only refused if
// the page is new, and the frames and swap are both full.
internal fn sharers_find_touched_page(
  edit memory: Memory,
  a: Access,
  b: Access,
  segment: Segment,
  offset: u64,
) -> Bool {
  proved require memory.has_attached(a.task, a.address, segment, offset)
  proved require memory.has_attached(b.task, b.address, segment, offset)

  claim if (old memory).has_room_at(a.task, a.address) {
    succeeds and result
  } else {
    fails :out_of_frames
  }

  location = memory.touch(a.task, a.address)
  memory.translate(b.task, b.address) == location
}

// What one of them writes, the other reads. The write is only refused for the same reason.
internal fn sharers_see_writes(
  edit memory: Memory,
  a: Access,
  b: Access,
  segment: Segment,
  offset: u64,
  byte: u8,
) -> Bool {
  proved require memory.has_attached(a.task, a.address, segment, offset)
  proved require memory.has_attached(b.task, b.address, segment, offset)

  claim if succeeds {
    result
  } else {
    fails :out_of_frames and not (old memory).has_room_at(a.task, a.address)
  }

  memory.write(a.task, a.address, [byte])
  var seen = [u8(0)]
  memory.read(b.task, b.address, edit seen)
  seen[0] == byte
}
