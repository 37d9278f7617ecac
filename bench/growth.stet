// Checks that a call takes about as long when there are very many attachments as when there are
// few. It fails if not.

import pagetable { Memory, page_size }

const few = 256
const many = 512 * few

// Cache misses make a call a few times slower among many. Work on each item would make it hundreds.
const most_slowdown = 40.0

// Hands out addresses from the top down, as mmap does, and returns the seconds that a call took.
fn time_attach(count: Int) -> F64 {
  var seconds = 0.0
  for _ in 0..many / count {
    var memory = Memory.new(1)
    task = memory.create_task()
    segment = memory.create_segment("page", 1)
    start = Clock.monotonic()
    for n in reverse 0..count { memory.attach(task, segment, u64(n * page_size)) }
    seconds += (Clock.monotonic() - start).float_seconds()
  }

  seconds / F64(many)
}

fn main() -> u8 {
  slowdown = time_attach(many) / time_attach(few)
  Console.print("attach is {slowdown.to_fixed(1)} times slower among many")
  u8(slowdown > most_slowdown)
}
