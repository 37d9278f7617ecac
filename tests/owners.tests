// When a segment that has an owner is destroyed, and when it isn't.

import pagetable { Memory, Segment, Task, Totals }
import ./helpers { bytes_at, high, page, sharer_of, task_with, write_letters }

// Creates a segment of 16 pages that a task owns, and attaches it to that task.
fn attach_own(edit memory: Memory, task: Task, name: Str, address: u64) -> Segment {
  segment = memory.create_segment(name, 16, owner: task)
  memory.attach(task, segment, address)
  segment
}

test "ending a task frees the frames, swap, pins and names of the segments that it owns" {
  var memory = Memory.new(2, swap_pages: 2)
  (task, heap) = task_with(edit memory, "heap", 16, is_owner: true)
  stack = attach_own(edit memory, task, "stack", high)
  _ = memory.pin(task, 0)
  for address in [page(1), page(2), high] { memory.write(task, address, "x") }
  before = memory.report().paging
  expect before.swap_in_use == 2 and before.totals == Totals { new_pages: 4, pages_out: 2 }

  memory.end_task(task)
  after = memory.report().paging
  expect memory.free_frames() == 2 and after.swap_in_use == 0 and after.pinned_pages == 0
  expect after.totals == before.totals
  expect memory.find_segment("heap") is none and memory.find_segment("stack") is none
  expect memory.destroy_segment(heap) fails :no_such_segment
  expect memory.destroy_segment(stack) fails :no_such_segment
}

test "a segment with no owner outlasts the task that had it attached" {
  var memory = Memory.new(4)
  (task, heap) = task_with(edit memory, "heap", 16, is_owner: true)
  board = memory.create_segment("board", 16)
  memory.attach(task, board, high)
  memory.write(task, 0, "h")
  memory.write(task, high, "b")
  memory.end_task(task)
  expect memory.free_frames() == 3

  next = sharer_of(edit memory, board)
  expect bytes_at(memory, next, 0) == ['b']
  expect attach_own(edit memory, next, "heap", high).number() == heap.number()
  expect bytes_at(memory, next, high) == [0]
}

test "an owned segment stays while its owner lives, and goes with it, attached or not" {
  var memory = Memory.new(4)
  task = memory.create_task()
  a = memory.create_segment("a", 16, owner: task)
  b = attach_own(edit memory, task, "b", 0)
  memory.write(task, 0, "b")
  memory.detach(task, 0)
  expect memory.find_segment("a") == a and memory.find_segment("b") == b
  expect memory.free_frames() == 3

  for address in [page(16), high] { memory.attach(task, b, address) }
  expect bytes_at(memory, task, page(16)) == ['b'] and bytes_at(memory, task, high) == ['b']
  memory.end_task(task)
  expect memory.find_segment("a") is none and memory.find_segment("b") is none
  expect memory.free_frames() == 4
}

test "an owner's end spares a later segment that has the number of one that it owned" {
  var memory = Memory.new(4)
  task = memory.create_task()
  first = memory.create_segment("tmp", 16, owner: task)
  memory.destroy_segment(first)
  second = memory.create_segment("tmp", 16)
  expect second.number() == first.number()
  memory.attach(task, second, 0)
  memory.write(task, 0, "k")
  memory.end_task(task)
  expect memory.find_segment("tmp") == second
  next = sharer_of(edit memory, second)
  expect bytes_at(memory, next, 0) == ['k']
}

test "an ended owner is refused first, and a refused segment gives no task ownership" {
  var memory = Memory.new(4)
  task = memory.create_task()
  board = memory.create_segment("board", 16)
  expect memory.create_segment("board", 16, owner: task) fails :name_taken
  memory.end_task(task)
  next = memory.create_task()
  expect memory.create_segment("board", 0, owner: task) fails :no_such_task
  expect memory.create_segment("late", 16, owner: task) fails :no_such_task
  memory.end_task(next)
  expect memory.find_segment("board") == board and memory.find_segment("late") is none
}

test "short jobs leave nothing behind, beside a task that owns 100,000 segments" {
  set_time_limit(120s)
  var memory = Memory.new(1024, swap_pages: 3072)
  first = memory.create_task()
  kept = List.filled_by(100_000, n => memory.create_segment("{n}", 16, owner: first))
  for _ in 0..100_000 {
    (job, _) = task_with(edit memory, "heap", 1 << 30, is_owner: true)
    for n in 0..8 { memory.write(job, page(n), "x") }
    memory.end_task(job)
  }

  expect memory.free_frames() == 1024
  expect memory.report().paging.totals == Totals { new_pages: 800_000 }
  for n, segment in kept { expect memory.find_segment("{n}") == segment }
  memory.end_task(first)
  for n in 0..kept.size { expect memory.find_segment("{n}") is none }
}

// Takes away a task's one attachment, at address 0, in each way that there is.
fn leave(edit memory: Memory, task: Task) {
  if each(true, false) { memory.detach(task, 0) } else { memory.end_task(task) }
}

test "a sharer keeps a segment's bytes and pins after its owner ends, until it leaves" {
  var memory = Memory.new(2, swap_pages: 2)
  (owner, board) = task_with(edit memory, "board", 16, is_owner: true)
  sharer = sharer_of(edit memory, board)
  pinned = memory.pin(owner, 0)
  write_letters(edit memory, owner, 0, "abc")
  before = memory.report()
  memory.end_task(owner)
  expect memory.report() == before and memory.translate(sharer, 0) == pinned
  for n, letter in "abc".bytes { expect bytes_at(memory, sharer, page(n)) == [letter] }
  expect memory.destroy_segment(board) fails :still_attached

  leave(edit memory, sharer)
  after = memory.report().paging
  expect memory.free_frames() == 2 and after.swap_in_use == 0 and after.pinned_pages == 0
  expect memory.find_segment("board") is none
  expect memory.destroy_segment(board) fails :no_such_segment
  expect memory.create_segment("board", 16).number() == board.number()
}

test "a segment that outlives its owner keeps its name, and waits for a later sharer too" {
  var memory = Memory.new(4)
  owner = memory.create_task()
  board = memory.create_segment("board", 16, owner)
  early = sharer_of(edit memory, board)
  memory.write(early, 0, "b")
  memory.end_task(owner)
  expect memory.find_segment("board") == board
  expect memory.create_segment("board", 16) fails :name_taken

  // This task has the owner's old number.
  late = sharer_of(edit memory, board)
  leave(edit memory, early)
  expect bytes_at(memory, late, 0) == ['b']
  leave(edit memory, late)
  expect memory.find_segment("board") is none and memory.free_frames() == 4
}

test "a segment waits for the last of one task's attachments, however many it has" {
  var memory = Memory.new(4)
  (owner, sharer) = (memory.create_task(), memory.create_task())
  board = memory.create_segment("board", 1, owner)
  count = each(2, 24, 60)
  for n in 0..count { memory.attach(sharer, board, page(n)) }
  memory.write(sharer, 0, "b")
  memory.end_task(owner)
  if each(true, false) {
    memory.end_task(sharer)
  } else {
    for n in 0..count {
      expect bytes_at(memory, sharer, page(n)) == ['b']
      memory.detach(sharer, page(n))
    }
  }

  expect memory.find_segment("board") is none and memory.free_frames() == 4
}

test "a sharer's leaving doesn't destroy a segment whose owner lives" {
  var memory = Memory.new(4)
  owner = memory.create_task()
  board = memory.create_segment("board", 16, owner)
  sharer = sharer_of(edit memory, board)
  memory.write(sharer, 0, "b")
  leave(edit memory, sharer)
  memory.attach(owner, board, 0)
  expect bytes_at(memory, owner, 0) == ['b']
}

test "two tasks that share each other's segments leave nothing behind" {
  var memory = Memory.new(4)
  tasks = [memory.create_task(), memory.create_task()]
  for n, task in tasks {
    memory.attach(tasks[1 - n], attach_own(edit memory, task, "{n}", 0), high)
    memory.write(task, 0, [u8(1 + n)])
  }

  first = each(0, 1)
  memory.end_task(tasks[first])
  expect memory.free_frames() == 2 and bytes_at(memory, tasks[1 - first], high) == [u8(1 + first)]
  memory.end_task(tasks[1 - first])
  expect memory.free_frames() == 4
  expect memory.find_segment("0") is none and memory.find_segment("1") is none
}
