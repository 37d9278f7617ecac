// The calls that a user's own pager makes.

import pagetable { Memory, Page }
import ./helpers { bytes_at, sharer_of, task_with }

test "evicting a frame takes its page from every task, and wipes it" {
  var memory = Memory.new(1)
  (ann, board) = task_with(edit memory, "board", 4)
  bo = sharer_of(edit memory, board, 0x8000)
  memory.write(ann, 0x2000, "old")
  expect memory.occupant(0) == Page { segment: board, index: 2 }
  expect memory.frame_bytes(0).starts_with("old")

  expect memory.evict(0) == Page { segment: board, index: 2 }
  expect memory.evict(0) is none and memory.free_frames() == 1
  expect memory.translate(ann, 0x2000) is none and memory.translate(bo, 0xa000) is none
  expect memory.touch(bo, 0x8000).frame == 0 and bytes_at(memory, bo, 0x8000, 3) == [0, 0, 0]
}
