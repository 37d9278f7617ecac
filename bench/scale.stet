// Fills memory with the scattered pages of thousands of tasks, and times each stage. It fails if
// an answer is wrong or the chains are long. Its argument is the number of frames.

import pagetable { FrameCount, Memory, Task }
import random
import ./support/checks { ensure }
import ./support/timing { print_rate, time_of }
import ./support/workload { start_job }

const task_count = 10_000
const lookups = 10_000_000

data Access { task: Task, address: u64, frame: u32 }

fn run(frame_count: FrameCount) {
  var memory = Memory.new(frame_count)
  jobs = List.filled_by(task_count, n => start_job(edit memory, "heap {n}", 1 << 52, :nobody))
  var rng = random.new(1), accesses = List<Access>()
  for n in 0..frame_count {
    accesses.push(Access { task: jobs[n % task_count].task, address: rng.next(), frame: 0 })
  }

  touching = time_of(() => {
    for edit access in accesses {
      access.frame = memory.touch(access.task, access.address).frame
    }
  })

  print_rate("first touch", touching, frame_count)
  rng.shuffle(edit accesses)
  time_lookups("hit", accesses, access => {
    ensure(memory.translate(access.task, access.address)?.frame == access.frame, "the same frame")
  })

  time_lookups("miss", accesses, access => {
    ensure(memory.translate(access.task, ~access.address) is none, "a page fault")
  })

  report = memory.report()
  ensure(report.table_bytes == 32 * frame_count, "32 bytes a frame")
  ensure(report.probes_per_hit() is some(mean) and mean <= 1.5, "few probes")
  ensure(report.longest_chain() <= 12, "short chains")

  for job in jobs { memory.end_task(job.task) }
  destroying = time_of(() => {
    for job in jobs { memory.destroy_segment(job.heap) }
  })

  print_rate("destroy", destroying, frame_count)
  ensure(memory.report().frames_in_use() == 0, "no entries left")
  ensure(memory.free_frames() == frame_count, "every frame free")
  Console.print("\n{report}")
}

// Each round is timed by itself, or the compiler could run several that are alike as one.
fn time_lookups<E>(label: Str, accesses: [Access], look_up: fn(Access) fails E) fails E {
  rounds = lookups.ceil_div(accesses.size)
  var total = 0s
  for _ in 0..rounds {
    total += time_of(() => {
      for access in accesses { look_up(access) }
    })
  }

  print_rate(label, total, rounds * accesses.size)
}

fn main() -> u8 {
  if Env.args() is [word]
      and word.to_int() is some(number)
      and FrameCount.of(number) is some(frames) {
    run(frames)
    return 0
  }

  Log.line("usage: scale FRAMES")
  2
}
