// Pinning and unpinning pages, and counting their pins.

import pagetable { Memory, Totals }
import sim
import tasks
import ./helpers {
  bytes_at, frame_at, page, pages_held, pinned_pages, pins_of, sharer_of, swap_in_use, task_with,
  totals_of, touch_pages, write_letters,
}

test "pin_count gives the pins that were made and not undone or dropped" {
  var memory = Memory.new(4, swap_pages: 4)
  (task, _) = task_with(edit memory, "heap", 1 << 30)
  memory.write(task, 0, "data")
  for _ in 0..2 { _ = memory.pin(task, 0) }
  _ = memory.touch(task, page(1))
  before = memory.report()
  expect pins_of(memory) == [2, 0, 0, 0] and memory.report() == before

  memory.unpin(task, 0)
  expect pins_of(memory) == [1, 0, 0, 0]
  _ = memory.evict(0)
  expect pins_of(memory) == [0, 0, 0, 0] and bytes_at(memory, task, 0, 4) == [0, 0, 0, 0]
  expect memory.touch(task, page(2)).frame == 0 and pins_of(memory) == [0, 0, 0, 0]

  sim.allow_panics(1)
  expect tasks.isolated(() => memory.pin_count(4)) fails tasks.StopReport { .. }
}

test "a pager can spare a pinned frame by its pin_count" {
  var memory = Memory.new(2)
  (task, _) = task_with(edit memory, "heap", 1 << 30)
  memory.write(task, 0, "data")
  _ = memory.pin(task, 0)
  memory.write(task, page(1), "b")
  expect memory.write(task, page(2), "c") fails :out_of_frames

  expect pins_of(memory).find(0) == 1
  _ = memory.evict(1)
  memory.write(task, page(2), "c")
  expect memory.occupant(0)?.index == 0 and memory.occupant(1)?.index == 2
  expect bytes_at(memory, task, 0, 4) == "data".bytes
}

test "pins that ended tasks forgot can be found and undone" {
  var memory = Memory.new(64, swap_pages: 64)
  board = memory.create_segment("board", 1024)
  for n in 0..63 {
    job = sharer_of(edit memory, board)
    _ = memory.pin(job, page(n))
    memory.end_task(job)
  }

  expect pins_of(memory) == List.filled(63, 1) + [0]
  task = sharer_of(edit memory, board)
  expect memory.pin(task, page(63)) fails :all_pinned
  expect memory.occupant(0)?.index == 0
  memory.unpin(task, page(0))
  _ = memory.pin(task, page(63))
  expect pins_of(memory) == [0] + List.filled(63, 1)
}

test "the hand passes runs of pinned frames, and stops at each of the others in turn" {
  var memory = Memory.new(200, swap_pages: 200)
  (task, _) = task_with(edit memory, "heap", 1 << 30)
  for n in 0..200 { _ = memory.touch(task, page(n)) }
  for n in 0..200 {
    if n is not 5 | 70 | 199 { _ = memory.pin(task, page(n)) }
  }

  expect List.filled_by(4, n => memory.touch(task, page(200 + n)).frame) == [5, 70, 199, 5]
  for n in [3, 64] { memory.unpin(task, page(n)) }
  expect List.filled_by(4, n => memory.touch(task, page(204 + n)).frame) == [70, 199, 64, 3]
  paging = memory.report().paging
  expect paging.totals == Totals { new_pages: 208, pages_in: 0, pages_out: 8 }
  expect paging.pinned_pages == 195
}

test "a page keeps its frame until its last pin is undone" {
  var memory = Memory.new(2, swap_pages: 4)
  (task, _) = task_with(edit memory, "heap", 16)
  expect memory.pin(task, page(0)).frame == 0
  expect memory.pin(task, page(0)).frame == 0
  expect pinned_pages(memory) == 1
  expect memory.pin(task, page(1)) fails :all_pinned
  expect frame_at(memory, task, page(1)) is none

  touch_pages(edit memory, task, [1, 2, 3])
  memory.unpin(task, page(0))
  touch_pages(edit memory, task, [4])
  expect pages_held(memory) == [0, 4]

  memory.unpin(task, page(0))
  expect memory.unpin(task, page(0)) fails :not_pinned
  touch_pages(edit memory, task, [5])
  expect pages_held(memory) == [5, 4] and totals_of(memory) == (6, 0, 4)
}

test "a pin outlasts its task, and a sharer can undo it" {
  var memory = Memory.new(2, swap_pages: 4)
  (task, segment) = task_with(edit memory, "heap", 16)
  _ = memory.pin(task, page(0))
  if each(true, false) { memory.detach(task, 0) }
  memory.end_task(task)
  sharer = sharer_of(edit memory, segment, page(100))
  touch_pages(edit memory, sharer, [101, 102, 103])
  expect pages_held(memory) == [0, 3]
  memory.unpin(sharer, page(100))
  expect pinned_pages(memory) == 0
}

test "evicting a frame drops all of its pins" {
  var memory = Memory.new(2, swap_pages: each(0, 4))
  (task, _) = task_with(edit memory, "heap", 16)
  for _ in 0..2 { _ = memory.pin(task, page(0)) }
  _ = memory.evict(0)
  touch_pages(edit memory, task, [0])
  expect pinned_pages(memory) == 0
  expect memory.unpin(task, page(0)) fails :not_pinned
}

test "a bad task or address is refused first, then a pin too many, and then a page too many" {
  var memory = Memory.new(3, swap_pages: 1)
  (task, _) = task_with(edit memory, "heap", 16)
  touch_pages(edit memory, task, [0, 1, 2, 3])
  expect memory.pin(task, page(4)) fails :out_of_frames
  expect memory.unpin(task, page(each(0, 1, 4))) fails :not_pinned
  for n in [0, 1] { _ = memory.pin(task, page(n)) }
  for n in [2, 3, 4] { expect memory.pin(task, page(n)) fails :all_pinned }
  expect memory.pin(task, page(16)) fails :not_attached
  expect memory.unpin(task, page(16)) fails :not_attached
  memory.end_task(task)
  expect memory.pin(task, page(2)) fails :no_such_task
  expect memory.unpin(task, page(2)) fails :no_such_task
}

test "a single frame can't be pinned" {
  var memory = Memory.new(1, swap_pages: each(0, 1))
  (task, _) = task_with(edit memory, "heap", 16)
  expect memory.pin(task, page(0)) fails :all_pinned
}

test "a pinned page keeps its frame, pins and bytes while others go back to the host" {
  var memory = Memory.new(2, swap_pages: 1001)
  (first, _) = task_with(edit memory, "scratch", 1000, is_owner: true)
  for n in 0..1000 { memory.write(first, page(n), "junk") }
  (job, _) = task_with(edit memory, "heap", 16, is_owner: true)
  memory.write(job, 0, "a")
  for _ in 0..2 { _ = memory.pin(job, 0) }
  write_letters(edit memory, job, 1, "bc")
  memory.end_task(first)

  expect frame_at(memory, job, page(0)) == 0 and pins_of(memory) == [2, 0]
  expect frame_at(memory, job, page(2)) == 1
  expect frame_at(memory, job, page(1)) is none and swap_in_use(memory) == 1
  for n, letter in "abc".bytes {
    expect bytes_at(memory, job, page(n), 4096) == [letter] + List.filled(4095, u8(0))
  }

  expect totals_of(memory) == (1003, 0, 1001)
}
