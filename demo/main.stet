// Thousands of tasks scatter a few pages over huge private segments, and share a notice board.

import pagetable { Memory, Task, page_size }
import random

const task_count = 4000
const pages_per_task = 4

// Each heap fills the lower half of its task's address space.
const heap_pages: u64 = 1 << 51
const upper_half: u64 = 1 << 63

// Each task has the board at an address of its own.
fn board_address(n: Int) -> u64 { upper_half + u64(n) * page_size }

fn main() {
  var memory = Memory.new(16_384), tasks = List<Task>(), rng = random.new(1)
  board = memory.create_segment("board", 1)
  for n in 0..task_count {
    task = memory.create_task()
    heap = memory.create_segment("heap {n}", heap_pages)
    memory.attach(task, heap, 0)
    memory.attach(task, board, board_address(n))
    for _ in 0..pages_per_task { _ = memory.touch(task, rng.next() % upper_half) }
    tasks.push(task)
  }

  memory.write(tasks[0], board_address(0), "hello")
  for n in [0, task_count - 1] {
    var notice = [u8(0); 5]
    address = board_address(n)
    memory.read(tasks[n], address, edit notice)
    frame = memory.touch(tasks[n], address).frame
    Console.print("Task {n} reads {notice.utf8_lossy()} at {address.hex(16)}, in frame {frame}.")
  }

  Console.print("\n{memory.report()}\n")

  memory.end_task(tasks[0])
  old_heap = memory.find_segment("heap 0") else panic("it was created above")
  memory.destroy_segment(old_heap)
  scratch = memory.create_segment("scratch", 16)
  Console.print("Destroying segment {old_heap.number()} leaves {memory.free_frames()} frames free.")
  Console.print("The next segment gets number {scratch.number()}.")
}
