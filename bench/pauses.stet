// Times each single call that frees something, and fails if even one of them pauses, or if a page
// that's left loses its bytes. It needs Linux, and 4 GiB.

import pagetable { Memory, Task, page_size }
import random
import ./host { mib }

// Each call here frees 8 pages at most, which takes microseconds. It may also hand the host 32 MiB,
// which takes up to a few milliseconds.
const longest_pause = 8ms

// A busy machine can hold up any call, but seldom the same one in each run.
const tries = 4

type Order = rising | shuffled

data Wrong { expected: Text }

fn ensure(is_true: Bool, expected: Str) {
  if not is_true { fail Wrong { expected } }
}

fn numbers_in(order: Order, count: Int) -> List<Int> {
  var numbers = List.filled_by(count, n => n), rng = random.new(1)
  if order is :shuffled { rng.shuffle(edit numbers) }
  numbers
}

fn time<E>(edit times: List<Duration>, call: fn() fails E) fails E {
  start = Clock.monotonic()
  call()
  times.push(Clock.monotonic() - start)
}

// Whether each of the calls that `run` times is quick, in at least one run.
fn never_pauses<E>(label: Str, run: fn() -> List<Duration> fails E) -> Bool fails E {
  var best = run()
  for _ in 1..tries {
    if slowest(best) <= longest_pause { break }
    for n, took in run() { best[n] = min(best[n], took) }
  }

  Console.print("{label}: the slowest call took {slowest(best)}")
  slowest(best) <= longest_pause
}

fn slowest(times: [Duration]) -> Duration { times.max() else panic("some calls were timed") }

fn address(page: Int) -> u64 { u64(page * page_size) }

fn word_at(memory: Memory, task: Task, page: Int) -> Int {
  var seen = [u8(0xee); 8]
  memory.read(task, address(page), edit seen)
  Int(seen.load_le64(0))
}

fn end_tasks(count: Int, order: Order) -> List<Duration> {
  var memory = Memory.new(8 * count), times = List<Duration>()
  tasks = List.filled_by(count, _ => memory.create_task())
  for n, task in tasks {
    memory.attach(task, memory.create_segment("{n}", 1 << 30, owner: task), 0)
    for page in 0..8 {
      memory.write(task, address(page), u64(8 * n + page).le_bytes())
    }
  }

  numbers = numbers_in(order, count)
  (early, late) = (numbers[..count / 4 * 3], numbers[count / 4 * 3..])
  for n in early { time(edit times, () => memory.end_task(tasks[n])) }
  for n in late {
    for page in 0..8 {
      ensure(word_at(memory, tasks[n], page) == 8 * n + page, "its own bytes")
    }
  }

  for n in late { time(edit times, () => memory.end_task(tasks[n])) }
  ensure(memory.free_frames() == 8 * count, "every frame free")
  times
}

fn evict_beside_swap() -> List<Duration> {
  (frame_count, swap_pages) = (196_608, 65_536)
  var memory = Memory.new(frame_count, swap_pages: swap_pages), times = List<Duration>()
  task = memory.create_task()
  memory.attach(task, memory.create_segment("heap", 1 << 30), 0)
  for page in 0..frame_count + swap_pages {
    memory.write(task, address(page), u64(page).le_bytes())
  }

  for frame in 0..u32(frame_count) {
    time(edit times, () => { _ = memory.evict(frame) })
  }

  for page in 0..frame_count + swap_pages {
    expected = if page < swap_pages { page } else { 0 }
    ensure(word_at(memory, task, page) == expected, "just the pages in swap to be left")
  }

  ensure(host.peak_bytes() < 1120 * mib, "a peak near the pages' size")
  times
}

fn main() -> u8 {
  // The peak is the whole process's, so this comes first.
  var is_ok = never_pauses("evicting beside swap", evict_beside_swap)
  for order in Order.all {
    for count in [10_000, 100_000] {
      if not never_pauses("ending {count} tasks, {order}", () => end_tasks(count, order)) {
        is_ok = false
      }
    }
  }

  if is_ok { 0 } else { 1 }
}
