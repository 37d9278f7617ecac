// Checks that each call takes about as long among very many tasks, segments, attachments and pages
// as among few, in whatever order they're visited. It fails if one doesn't.

import pagetable { Memory, Segment, Task }
import ./support/timing { time_of, worst_reading }
import ./support/workload { Order, address, numbers_in }

const few = 256
const many = 512 * few

// Cache misses make a call up to 20 times slower among many. Work on each item would make it 500.
const most_slowdown = 100.0

// The seconds spent in each kind of call.
type Times = Map<Text, F64>

// Makes a kind of call once for each number.
fn time_each<E>(edit times: Times, call: Str, numbers: [Int], work: fn(Int) fails E) fails E {
  took = time_of(() => {
    for n in numbers { work(n) }
  })

  times.get_or_insert(call, 0.0) += took.float_seconds()
}

// One task attaches a segment for each frame, and as many other tasks share one of those.
fn time_calls(edit times: Times, numbers: [Int]) {
  var memory = Memory.new(numbers.size), tasks = List<Task>()
  var segments = List<Segment>(), buffer = [u8(0); 8]
  names = List.filled_by(numbers.size, n => "{n}")
  owner = memory.create_task()
  time_each(edit times, "create_task", numbers, _ => tasks.push(memory.create_task()))
  time_each(edit times, "create_segment", numbers, n => {
    segments.push(memory.create_segment(names[n], 1))
  })

  time_each(edit times, "find_segment", numbers, n => {
    if memory.find_segment(names[n]) is none { panic("it was created above") }
  })

  time_each(edit times, "attach", numbers, n => memory.attach(owner, segments[n], address(n)))
  time_each(edit times, "attach, shared", numbers, n => memory.attach(tasks[n], segments[0], 0))
  time_each(edit times, "touch", numbers, n => { _ = memory.touch(owner, address(n)) })
  time_each(edit times, "translate", numbers, n => {
    if memory.translate(owner, address(n)) is none { panic("it was touched above") }
  })

  // Writing to every page would mostly time the host, as it handed over memory.
  time_each(edit times, "write", numbers, n => memory.write(tasks[n], 0, "a"))
  time_each(edit times, "read", numbers, n => memory.read(owner, address(n), edit buffer))
  time_each(edit times, "evict", numbers, n => {
    if n % 2 == 0 { _ = memory.evict(u32(n)) }
  })

  time_each(edit times, "detach", numbers, n => memory.detach(owner, address(n)))
  time_each(edit times, "end_task", numbers, n => memory.end_task(tasks[n]))
  time_each(edit times, "destroy_segment", numbers, n => memory.destroy_segment(segments[n]))
}

// One segment has four pages for each frame, and so fills the frames and swap.
fn time_paging(edit times: Times, numbers: [Int]) {
  frame_count = numbers.size / 4
  var memory = Memory.new(frame_count, swap_pages: 3 * frame_count), buffer = [u8(0); 8]
  (task, segment) = (memory.create_task(), memory.create_segment("all", u64(numbers.size)))
  memory.attach(task, segment, 0)
  time_each(edit times, "touch, paging", numbers, n => { _ = memory.touch(task, address(n)) })
  time_each(edit times, "read, in swap", numbers, n => memory.read(task, address(n), edit buffer))
  time_each(edit times, "load", numbers, n => memory.load(task, address(n), edit buffer))

  // Up to half of the frames are pinned, and the hand has to pass those.
  time_each(edit times, "pin", numbers, n => {
    if n % 8 == 0 { _ = memory.pin(task, address(n)) }
  })

  time_each(edit times, "load, past pins", numbers, n => memory.load(task, address(n), edit buffer))
  time_each(edit times, "unpin", numbers, n => {
    if n % 8 == 0 { memory.unpin(task, address(n)) }
  })

  memory.end_task(task)
  time_each(edit times, "destroy_segment, in swap", [0], _ => memory.destroy_segment(segment))
}

// One task owns a segment for each number. As many others each own a heap, and share one of those.
fn time_owners(edit times: Times, numbers: [Int]) {
  var memory = Memory.new(numbers.size), boards = List<Segment>()
  names = List.filled_by(2 * numbers.size, n => "{n}")
  owner = memory.create_task()
  tasks = List.filled_by(numbers.size, _ => memory.create_task())
  time_each(edit times, "create_segment, owned", numbers, n => {
    boards.push(memory.create_segment(names[n], 1, owner))
  })

  for n, task in tasks {
    memory.attach(task, memory.create_segment(names[numbers.size + n], 1, owner: task), 0)
    _ = memory.touch(task, 0)
    if n % 4 > 0 { memory.attach(task, boards[n], address(1)) }
  }

  time_each(edit times, "destroy_segment, owned", numbers, n => {
    if n % 8 == 0 { memory.destroy_segment(boards[n]) }
  })

  time_each(edit times, "end_task, a short job", numbers, _ => {
    job = memory.create_task()
    memory.attach(job, memory.create_segment("heap", 1 << 30, owner: job), 0)
    memory.end_task(job)
  })

  time_each(edit times, "end_task, owning many", [0], _ => memory.end_task(owner))
  time_each(edit times, "detach, the last sharer", numbers, n => {
    if n % 2 == 1 { memory.detach(tasks[n], address(1)) }
  })

  time_each(edit times, "end_task, owning one", numbers, n => memory.end_task(tasks[n]))
  if memory.free_frames() < numbers.size or names.any(it => memory.find_segment(it) is not none) {
    panic("every segment had an owner, and every task has ended")
  }
}

// Makes each call `many` times in all, among `count` of everything.
fn times_among(count: Int, order: Order) -> Times {
  var times = Times()
  numbers = numbers_in(order, count)
  for _ in 0..many / count {
    time_calls(edit times, numbers)
    time_paging(edit times, numbers)
    time_owners(edit times, numbers)
  }

  times
}

// How many times slower the call that slows down most is among many than among few.
fn worst_slowdown(order: Order) -> F64 {
  (small, large) = (times_among(few, order), times_among(many, order))
  (call, slowdown) = large.map((name, seconds) => (name, seconds / small[name])).max_by(it => it.1)
    else panic("some calls were timed")
  Console.print("{order}: {call} slows down most, by {slowdown.to_fixed(1)} times")
  slowdown
}

fn main() -> u8 {
  var is_ok = true
  for order in Order.all {
    slowdown = worst_reading(most_slowdown, tries: 3, () => [worst_slowdown(order)])
    if slowdown > most_slowdown { is_ok = false }
  }

  if is_ok { 0 } else { 1 }
}
