// Which frame an address leads to, and how many probes it takes to find.

import pagetable { Location, Memory, Task, page_size }
import ./helpers { task_with }

test "tasks reach the same frame of a segment from different addresses" {
  var memory = Memory.new(4)
  (ann, board) = task_with(edit memory, "board", 8, 0x1000)
  bo = memory.create_task()
  expect memory.find_segment("board") == board
  memory.attach(bo, board, 0x7000_0000_0000)
  expect memory.translate(bo, 0x7000_0000_2345) is none

  location = memory.touch(ann, 0x3345)
  expect location.offset == 0x345 and memory.translate(bo, 0x7000_0000_2345) == location
  expect memory.free_frames() == 3
}

test "the same address in different segments is different memory" {
  var memory = Memory.new(2)
  (ann, _) = task_with(edit memory, "ann", 2)
  (bo, _) = task_with(edit memory, "bo", 2)
  expect memory.touch(ann, 0) != memory.touch(bo, 0)
  expect memory.touch(ann, 0x1000) fails :out_of_frames
  expect memory.touch(ann, 0x2000) fails :not_attached
}

test "one segment can fill a whole address space" {
  var memory = Memory.new(2)
  (task, _) = task_with(edit memory, "all", 1 << 52)
  expect memory.touch(task, 0) == Location { frame: 0, offset: 0 }
  expect memory.touch(task, u64.max_value()) == Location { frame: 1, offset: 4095 }
}

test "tasks that take long turns get the answers that they got at first" {
  var memory = Memory.new(each(3, 500))
  tasks = List.filled_by(3, n => task_with(edit memory, "{n}", [u64(1), 300, 1 << 52][n]).0)
  for _ in 0..2 {
    for frame, task in tasks {
      for _ in 0..100 { expect memory.touch(task, 0).frame == frame }
    }
  }
}

// Returns a task that has 4,096 segments of 4,096 pages, side by side from address 0.
fn task_with_many_pages(edit memory: Memory) -> Task {
  task = memory.create_task()
  for n in 0..u64(4096) {
    memory.attach(task, memory.create_segment("{n}", 4096), n * 4096 * page_size)
  }

  task
}

test "addresses that were picked to collide are spread out by a seed" {
  // An attacker tries the pages of one segment, or the same page of each, in a memory of their own.
  stride = each(u64(page_size), 4096 * page_size)
  var rehearsal = Memory.new(32), colliding = List<u64>()
  attacker = task_with_many_pages(edit rehearsal)
  for n in 0..u64(4096) {
    if rehearsal.free_frames() == 0 { break }
    address = n * stride
    frame = rehearsal.touch(attacker, address).frame
    if rehearsal.report().longest_chain() > colliding.size {
      colliding.push(address)
    } else {
      _ = rehearsal.evict(frame)
    }
  }

  expect colliding.size == 32

  seed = each(u64(0), 1, 1 << 32, 1 << 63, 0x243f_6a88_85a3_08d3)
  var memory = Memory.new(32, seed)
  task = task_with_many_pages(edit memory)
  for address in colliding { _ = memory.touch(task, address) }
  longest = memory.report().longest_chain()
  expect if seed == 0 { longest == 32 } else { longest <= 4 }
}
