// The tasks that the benchmarks start, and the orders in which they visit things.

import pagetable { Memory, Segment, Task, page_size }
import random

// A task that has a segment at address 0.
pub data Job { task: Task, heap: Segment }

// Who owns a job's heap. If that task has ended, the heap goes as soon as it's detached.
pub type HeapOwner = nobody | job | ended_task

pub fn start_job(edit memory: Memory, name: Str, page_count: u64, owned_by: HeapOwner) -> Job {
  task = memory.create_task()
  owner: Task? = match owned_by {
    :nobody => none
    :job => task
    :ended_task => memory.create_task()
  }

  heap = memory.create_segment(name, page_count, owner)
  memory.attach(task, heap, 0)
  if owner is some(other) and other != task { memory.end_task(other) }
  Job { task, heap }
}

// The address at which a page starts.
pub fn address(page: Int) -> u64 { u64(page * page_size) }

// The number in the first 8 bytes of a task's page.
pub fn word_at(memory: Memory, task: Task, page: Int) -> Int {
  var seen = [u8(0xee); 8]
  memory.read(task, address(page), edit seen)
  Int(seen.load_le64(0))
}

pub type Order = rising | falling | shuffled

// Returns the numbers below `count`.
pub fn numbers_in(order: Order, count: Int) -> List<Int> {
  var numbers = List.filled_by(count, n => n), rng = random.new(1)
  match order {
    :rising => {}
    :falling => numbers.reverse()
    :shuffled => rng.shuffle(edit numbers)
  }

  numbers
}
