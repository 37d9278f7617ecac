// The calls that a user's own pager makes.

import pagetable { Memory, Page, page_size }
import sim
import tasks
import ./helpers { bytes_at, frame_at, load_bytes, sharer_of, task_with, totals_of }

test "evicting a frame takes its page from every task, and wipes it" {
  var memory = Memory.new(1)
  (ann, board) = task_with(edit memory, "board", 4)
  bo = sharer_of(edit memory, board, 0x8000)
  memory.write(ann, 0x2000, "old")
  expect memory.occupant(0) == Page { segment: board, index: 2 }
  expect memory.frame_bytes(0).starts_with("old")

  expect memory.evict(0) == Page { segment: board, index: 2 }
  expect memory.evict(0) is none and memory.free_frames() == 1
  expect memory.translate(ann, 0x2000) is none and memory.translate(bo, 0xa000) is none
  expect memory.touch(bo, 0x8000).frame == 0 and bytes_at(memory, bo, 0x8000, 3) == [0, 0, 0]
}

test "a page that was saved isn't taken for one of the next segment to get its number" {
  var memory = Memory.new(2), saved = Map<Page, Text>()
  (first, _) = task_with(edit memory, "heap", 16, is_owner: true)
  memory.write(first, 0, "key")
  kept = memory.evict(0) else panic("the frame is in use")
  saved[kept] = "key"
  memory.end_task(first)

  (second, _) = task_with(edit memory, "heap", 16, is_owner: true)
  expect memory.touch(second, 0).frame == 0
  expect bytes_at(memory, second, 0, page_size).all(byte => byte == 0)
  occupant = memory.occupant(0) else panic("the frame is in use")
  expect occupant.segment.number() == kept.segment.number() and occupant.index == kept.index
  expect occupant != kept and not saved.has(occupant) and saved.has(kept)
}

test "a load or a write of an evicted page reports no fault" {
  var memory = Memory.new(2)
  (job, _) = task_with(edit memory, "heap", 16, is_owner: true)
  memory.write(job, 0, "abcdef")
  _ = memory.evict(0)
  expect load_bytes(edit memory, job, 0, 6) == [0, 0, 0, 0, 0, 0]
  expect memory.translate(job, 0) is none

  memory.write(job, 0, "X")
  expect bytes_at(memory, job, 0, 6) == ['X', 0, 0, 0, 0, 0]
  expect frame_at(memory, job, 0) == 0 and totals_of(memory) == (2, 0, 0)
}

test "a frame that isn't installed is a panic, even if there's swap" {
  var memory = Memory.new(2, swap_pages: 4)
  sim.allow_panics(3)
  expect tasks.isolated(() => memory.occupant(2)) fails tasks.StopReport { .. }
  expect tasks.isolated(() => memory.frame_bytes(2).size) fails tasks.StopReport { .. }
  expect tasks.isolated(() => {
    var own = copy memory
    own.evict(2)
  }) fails tasks.StopReport { .. }

  expect memory.occupant(1) is none and memory.frame_bytes(1) == List.filled(4096, u8(0))
  expect memory.evict(1) is none
}
