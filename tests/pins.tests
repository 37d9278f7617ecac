// Pins as a user sees them. The numbered tests are the cases of the ticket that asked to count
// them.

import pagetable { Memory, Totals }
import sim
import tasks
import ./helpers { bytes_at, page, pins_of, sharer_of, task_with }

test "3: counting pins" {
  var memory = Memory.new(4, swap_pages: 4)
  (task, _) = task_with(edit memory, "heap", 1 << 30)
  memory.write(task, 0, "data")
  for _ in 0..2 { _ = memory.pin(task, 0) }
  _ = memory.touch(task, page(1))
  before = memory.report()
  expect pins_of(memory) == [2, 0, 0, 0] and memory.report() == before

  memory.unpin(task, 0)
  expect pins_of(memory) == [1, 0, 0, 0]
  _ = memory.evict(0)
  expect pins_of(memory) == [0, 0, 0, 0] and bytes_at(memory, task, 0, 4) == [0, 0, 0, 0]
  expect memory.touch(task, page(2)).frame == 0 and pins_of(memory) == [0, 0, 0, 0]

  sim.allow_panics(1)
  expect tasks.isolated(() => memory.pin_count(4)) fails tasks.StopReport { .. }
}

test "4: a pager that spares pins" {
  var memory = Memory.new(2)
  (task, _) = task_with(edit memory, "heap", 1 << 30)
  memory.write(task, 0, "data")
  _ = memory.pin(task, 0)
  memory.write(task, page(1), "b")
  expect memory.write(task, page(2), "c") fails :out_of_frames

  expect pins_of(memory).find(0) == 1
  _ = memory.evict(1)
  memory.write(task, page(2), "c")
  expect memory.occupant(0)?.index == 0 and memory.occupant(1)?.index == 2
  expect bytes_at(memory, task, 0, 4) == "data".bytes
}

test "5: forgotten pins" {
  var memory = Memory.new(64, swap_pages: 64)
  board = memory.create_segment("board", 1024)
  for n in 0..63 {
    job = sharer_of(edit memory, board)
    _ = memory.pin(job, page(n))
    memory.end_task(job)
  }

  expect pins_of(memory) == List.filled(63, 1) + [0]
  task = sharer_of(edit memory, board)
  expect memory.pin(task, page(63)) fails :all_pinned
  expect memory.occupant(0)?.index == 0
  memory.unpin(task, page(0))
  _ = memory.pin(task, page(63))
  expect pins_of(memory) == [0] + List.filled(63, 1)
}

test "7: the same clock" {
  var memory = Memory.new(200, swap_pages: 200)
  (task, _) = task_with(edit memory, "heap", 1 << 30)
  for n in 0..200 { _ = memory.touch(task, page(n)) }
  for n in 0..200 {
    if n is not 5 | 70 | 199 { _ = memory.pin(task, page(n)) }
  }

  expect List.filled_by(4, n => memory.touch(task, page(200 + n)).frame) == [5, 70, 199, 5]
  for n in [3, 64] { memory.unpin(task, page(n)) }
  expect List.filled_by(4, n => memory.touch(task, page(204 + n)).frame) == [70, 199, 64, 3]
  paging = memory.report().paging
  expect paging.totals == Totals { new_pages: 208, pages_in: 0, pages_out: 8 }
  expect paging.pinned_pages == 195
}
