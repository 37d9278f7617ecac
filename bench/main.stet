// Fills memory with the scattered pages of thousands of tasks, and times each stage. It fails if
// an answer is wrong or the chains are long. Its argument is the number of frames.

import pagetable { FrameCount, Memory, Segment, Task }
import random

const task_count = 10_000
const lookups = 10_000_000

data Access { task: Task, address: u64, frame: u32 }
data Wrong { expected: Text }

fn ensure(is_true: Bool, expected: Str) {
  if not is_true { fail Wrong { expected } }
}

// Each round is timed by itself, or the compiler could run several that are alike as one.
fn timed<E>(label: Str, pages: Int, rounds: Int, work: fn() fails E) fails E {
  var total = 0s
  for _ in 0..rounds {
    start = Clock.monotonic()
    work()
    total += Clock.monotonic() - start
  }

  nanoseconds = total.float_seconds() * 1e9 / F64(rounds * pages)
  Console.print("{label.pad_end(16)} {nanoseconds.to_fixed(1)} ns a page")
}

fn run(frame_count: FrameCount) {
  var memory = Memory.new(frame_count), tasks = List<Task>(), segments = List<Segment>()
  for n in 0..task_count {
    tasks.push(memory.create_task())
    segments.push(memory.create_segment("heap {n}", 1 << 52))
    memory.attach(tasks[n], segments[n], 0)
  }

  var rng = random.new(1), accesses = List<Access>()
  for n in 0..frame_count {
    accesses.push(Access { task: tasks[n % task_count], address: rng.next(), frame: 0 })
  }

  timed("first touch", frame_count, 1, () => {
    for edit access in accesses {
      access.frame = memory.touch(access.task, access.address).frame
    }
  })

  rng.shuffle(edit accesses)
  time_lookups(memory, accesses)

  report = memory.report()
  ensure(report.table_bytes == 32 * frame_count, "32 bytes a frame")
  ensure(report.probes_per_hit() is some(mean) and mean <= 1.5, "few probes")
  ensure(report.longest_chain() <= 12, "short chains")

  for task in tasks { memory.end_task(task) }
  timed("destroy", frame_count, 1, () => {
    for segment in segments { memory.destroy_segment(segment) }
  })

  ensure(memory.report().frames_in_use() == 0, "no entries left")
  ensure(memory.free_frames() == frame_count, "every frame free")
  Console.print("\n{report}")
}

fn time_lookups(memory: Memory, accesses: [Access]) {
  rounds = lookups.ceil_div(accesses.size)
  timed("hit", accesses.size, rounds, () => {
    for access in accesses {
      ensure(memory.translate(access.task, access.address)?.frame == access.frame, "the same frame")
    }
  })

  timed("miss", accesses.size, rounds, () => {
    for access in accesses {
      ensure(memory.translate(access.task, ~access.address) is none, "a page fault")
    }
  })
}

fn main() -> u8 {
  if Env.args() is [word]
      and word.to_int() is some(number)
      and FrameCount.of(number) is some(frames) {
    run(frames)
    return 0
  }

  Log.line("usage: bench FRAMES")
  2
}
