// A rule about two calls, which is stated on a function that makes them. Users can't import this.

import ./pagetable { Memory, Segment, Task }

pub data Access { task: Task, address: u64 }

// Tasks attached to the same segment reach the same frame for the same offset.
pub fn sharers_agree(memory: Memory, a: Access, b: Access, segment: Segment, offset: u64) -> Bool {
  proved require memory.has_attached(a.task, a.address, segment, offset)
  proved require memory.has_attached(b.task, b.address, segment, offset)

  claim succeeds and result

  memory.translate(a.task, a.address) == memory.translate(b.task, b.address)
}
