// Checks how much of the host's memory freed pages keep. It fails if that's ever more than the
// written pages that are still in use, plus 64 MiB. It needs Linux, and 4 GiB.

import pagetable { Memory, Task, page_size }
import random
import ./support/checks { ensure }
import ./support/host { mib }
import ./support/workload { address, start_job }

// Returns a task that has written a byte to each page of a segment that it owns.
fn new_job(edit memory: Memory, name: Str, pages: Int) -> Task {
  task = start_job(edit memory, name, 1 << 30, :job).task
  for page in 0..pages { memory.write(task, address(page), "a") }
  task
}

// `before` is what the process took before the first write, and `in_use` is in bytes too.
fn check_kept(before: Int, in_use: Int) {
  kept = host.bytes() - before - in_use
  ensure(
    kept <= in_use + 64 * mib,
    "less than {kept / mib} MiB kept, with {in_use / mib} MiB in use",
  )
}

fn end_one_job() {
  var memory = Memory.new(1 << 26)
  before = host.bytes()
  memory.end_task(new_job(edit memory, "heap", 65_792))
  Console.print("one job in 2^26 frames: {(host.bytes() - before) / mib} MiB left")
  check_kept(before, 0)

  // The Memory is still in use, so it wasn't dropping it that gave its memory back.
  ensure(memory.free_frames() == 1 << 26, "every frame free")
}

// Jobs of 1 MiB come and go, in rounds of many sizes, and the host is asked after each one's end.
fn end_many_jobs(frame_count: Int, swap_pages: Int) {
  var memory = Memory.new(frame_count, swap_pages: swap_pages), rng = random.new(1)
  before = host.bytes()
  for count in [20, 33, 65, 97, 130, 250, 520] {
    var jobs = List.filled_by(count, n => new_job(edit memory, "{n}", mib / page_size))
    rng.shuffle(edit jobs)
    while jobs.pop() is some(job) {
      memory.end_task(job)
      check_kept(before, jobs.size * mib)
    }
  }

  Console.print(
    "{frame_count} frames, {swap_pages} of swap: {(host.bytes() - before) / mib} MiB left"
  )
  ensure(memory.free_frames() == frame_count, "every frame free")
}

fn main() {
  end_one_job()
  for (frame_count, swap_pages) in [(1 << 18, 0), (1 << 26, 0), (1 << 10, 1 << 26)] {
    end_many_jobs(frame_count, swap_pages)
  }
}
