// Reading and writing bytes.

import pagetable { Memory }
import ./helpers { bytes_at, sharer_of, task_with, totals_of }

test "what one task writes across a page boundary, another reads" {
  var memory = Memory.new(2)
  (ann, board) = task_with(edit memory, "board", 4)
  bo = sharer_of(edit memory, board, 0x9000)
  memory.write(ann, 0xffe, "hello")
  expect bytes_at(memory, bo, 0x9ffd, 7) == [0, 'h', 'e', 'l', 'l', 'o', 0]
  expect bytes_at(memory, bo, 0xb000, 2) == [0, 0]
}

test "a destroyed segment's bytes don't show through in its frame" {
  var memory = Memory.new(1)
  (task, secret) = task_with(edit memory, "secret", 1)
  memory.write(task, 0, "key")
  memory.end_task(task)
  memory.destroy_segment(secret)
  (spy, _) = task_with(edit memory, "spy", 1)
  memory.write(spy, 3, "!")
  expect bytes_at(memory, spy, 0, 4) == [0, 0, 0, '!']
}

test "a refused read or write does none of its work" {
  var memory = Memory.new(1)
  (task, _) = task_with(edit memory, "pair", 2)
  expect memory.write(task, 0xfff, "ab") fails :out_of_frames
  expect memory.write(task, 0x1fff, "ab") fails :not_attached
  expect memory.free_frames() == 1

  var buffer = [u8(7); 2]
  expect memory.read(task, 0x1fff, edit buffer) fails :not_attached
  expect buffer == [7, 7]
}

test "the last byte can be written, and a write doesn't wrap around to the first" {
  var memory = Memory.new(2)
  (task, _) = task_with(edit memory, "all", 1 << 52)
  memory.write(task, u64.max_value(), "z")
  expect memory.write(task, u64.max_value(), "ab") fails :not_attached
  expect bytes_at(memory, task, u64.max_value(), 1) == ['z']
}

test "a ring buffer that's attached twice in a row needs only its one frame" {
  var memory = Memory.new(1)
  (task, ring) = task_with(edit memory, "ring", 1)
  memory.attach(task, ring, 0x1000)
  memory.write(task, 0xfff, "ab")
  expect bytes_at(memory, task, 0, 1) == ['b']
}

test "a page that was touched, and is then written, has its new bytes" {
  var memory = Memory.new(8)
  (task, _) = task_with(edit memory, "page", 1)
  _ = memory.touch(task, 0)
  expect bytes_at(memory, task, 0, 1) == [0]
  memory.write(task, 0, "a")
  expect bytes_at(memory, task, 0, 1) == ['a']
}

test "a write that comes to the same byte twice leaves the later value" {
  var memory = Memory.new(1)
  (task, ring) = task_with(edit memory, "ring", 1)
  memory.attach(task, ring, 4096)
  memory.write(task, 0, List.filled_by(4098, n => u8(n % 251)))
  expect bytes_at(memory, task, 0, 4) == [80, 81, 2, 3]
  expect bytes_at(memory, task, 4096, 4) == [80, 81, 2, 3]
  expect totals_of(memory) == (1, 0, 0)
}

test "reading or writing no bytes succeeds at any address, even for an ended task" {
  var memory = Memory.new(2)
  (job, _) = task_with(edit memory, "heap", 16, is_owner: true)
  has_ended = each(false, true)
  if has_ended { memory.end_task(job) }
  before = memory.report()
  for address in [0, 1 << 40, u64.max_value()] {
    expect bytes_at(memory, job, address, 0) == []
    expect memory.write(job, address, "") succeeds
    expect memory.report() == before
  }

  if has_ended { expect memory.write(job, 0, "a") fails :no_such_task }
}
