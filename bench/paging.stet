// Fills the frames and three times as much swap with the scattered pages of thousands of tasks, and
// times each stage. It fails if an answer is wrong. Its argument is the number of frames.

import pagetable { FrameCount, Memory, Task, Totals }
import random
import ./support/checks { ensure }
import ./support/timing { print_rate, time_of }
import ./support/workload { start_job }

const task_count = 10_000

// Only one page in this many is written, so the host needn't have all that's simulated.
const written_stride = 64

data Access { task: Task, address: u64 }

fn run_stage<E>(label: Str, accesses: [Access], work: fn(Int, Access) fails E) fails E {
  took = time_of(() => {
    for n, access in accesses { work(n, access) }
  })

  print_rate(label, took, accesses.size)
}

fn word_of(n: Int) -> [u8; 8] {
  u64(if n % written_stride == 0 { n + 1 } else { 0 }).le_bytes()
}

fn run(frame_count: FrameCount) {
  pages = 4 * frame_count
  var memory = Memory.new(frame_count, swap_pages: pages - frame_count)
  var rng = random.new(1), seen = [u8(0); 8]
  jobs = List.filled_by(task_count, n => start_job(edit memory, "heap {n}", 1 << 52, :nobody))
  accesses = List.filled_by(pages, n => {
    Access { task: jobs[n % task_count].task, address: rng.next() / 8 * 8 }
  })

  run_stage("first use", accesses, (n, access) => {
    _ = memory.touch(access.task, access.address)
    if n % written_stride == 0 { memory.write(access.task, access.address, word_of(n)) }
  })

  run_stage("read", accesses, (n, access) => {
    memory.read(access.task, access.address, edit seen)
    ensure(seen == word_of(n), "the bytes that were written")
  })

  // In this order, each page has gone out just before it's wanted.
  run_stage("load", accesses, (n, access) => {
    memory.load(access.task, access.address, edit seen)
    ensure(seen == word_of(n), "the bytes that were written")
  })

  report = memory.report()
  totals = Totals { new_pages: pages, pages_in: pages, pages_out: 2 * pages - frame_count }
  ensure(report.paging.totals == totals, "a page fault for each load")
  Console.print("\n{report}")
}

fn main() -> u8 {
  if Env.args() is [word]
      and word.to_int() is some(number)
      and FrameCount.of(number) is some(frames) {
    run(frames)
    return 0
  }

  Log.line("usage: paging FRAMES")
  2
}
