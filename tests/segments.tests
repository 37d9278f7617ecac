// Creating, attaching, detaching and destroying segments, and ending the tasks that have them.

import pagetable { Memory, Refusal, page_size }
import ./helpers { task_with }

const last_page: u64 = 0xffff_ffff_ffff_f000

test "a segment that reuses a number starts with no pages" {
  var memory = Memory.new(4)
  (task, first) = task_with(edit memory, "heap", 4)
  for page in 0..4 { _ = memory.touch(task, u64(page) * page_size) }
  expect memory.destroy_segment(first) fails :still_attached
  memory.detach(task, 0)
  memory.destroy_segment(first)
  expect memory.free_frames() == 4 and memory.find_segment("heap") is none

  second = memory.create_segment("heap", 4)
  expect second.number() == first.number() and second != first
  expect memory.attach(task, first, 0) fails :no_such_segment
  expect memory.destroy_segment(first) fails :no_such_segment
  memory.attach(task, second, 0)
  for page in 0..4 { expect memory.translate(task, u64(page) * page_size) is none }
}

test "ending a task detaches everything, and its handle doesn't reach the next task" {
  var memory = Memory.new(4)
  (ended, segment) = task_with(edit memory, "twice", 1)
  memory.attach(ended, segment, 0x1000)
  memory.end_task(ended)
  _ = task_with(edit memory, "next", 1)
  expect memory.touch(ended, 0) fails :no_such_task
  expect memory.end_task(ended) fails :no_such_task
  memory.destroy_segment(segment)
}

test "ending a task detaches the segments that didn't fit in its own record" {
  var memory = Memory.new(1)
  task = memory.create_task()
  segments = List.filled_by(each(24, 25, 60), n => memory.create_segment("{n}", 1))
  for n, segment in segments { memory.attach(task, segment, u64(n) * page_size) }
  for segment in segments { expect memory.destroy_segment(segment) fails :still_attached }
  memory.end_task(task)
  for segment in segments { expect memory.destroy_segment(segment) succeeds }
}

test "bad segments and attachments are refused" {
  var memory = Memory.new(1)
  (task, segment) = task_with(edit memory, "pair", 2, 0x2000)
  expect memory.create_segment("pair", 1) fails :name_taken
  expect memory.create_segment("empty", 0) fails :bad_size
  expect memory.create_segment("huge", (1 << 52) + 1) fails :bad_size
  expect memory.attach(task, segment, 0x8001) fails :misaligned
  expect memory.attach(task, segment, 0x1000) fails :overlap
  expect memory.attach(task, segment, last_page) fails :past_end
  expect memory.detach(task, 0x2001) fails :misaligned
  expect memory.detach(task, 0x3000) fails :not_attached
  expect "{Refusal.still_attached}" == "the segment is still attached"
}

test "names are compared exactly" {
  var memory = Memory.new(1)
  names = ["", "a", "A", "a "]
  segments = names.map(name => memory.create_segment(name, 1))
  for n, name in names { expect memory.find_segment(name) == segments[n] }
  expect memory.create_segment("", 1) fails :name_taken
  expect memory.create_segment("a", 0) fails :bad_size

  memory.destroy_segment(segments[1])
  for n, name in names {
    expect memory.find_segment(name) == if name == "a" { none } else { segments[n] }
  }
}
