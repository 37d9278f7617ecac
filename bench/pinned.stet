// Checks that a fault takes about as long however many frames are pinned. It fails if one doesn't,
// or if a page gets the wrong frame.

import pagetable { Memory, Task, Totals, page_size }

const frame_count = 1 << 20

data Wrong { expected: Text }

fn ensure(is_true: Bool, expected: Str) {
  if not is_true { fail Wrong { expected } }
}

fn address(page: Int) -> u64 { u64(page * page_size) }

fn new_task(edit memory: Memory) -> Task {
  task = memory.create_task()
  memory.attach(task, memory.create_segment("heap", 1 << 30), 0)
  task
}

fn fault_in_one_frame() {
  var memory = Memory.new(frame_count, swap_pages: frame_count)
  (task, last, start) = (new_task(edit memory), frame_count - 1, Clock.monotonic())
  for page in 0..last { _ = memory.pin(task, address(page)) }
  for page in last..last + 1_000_000 {
    ensure(memory.touch(task, address(page)).frame == last, "the one frame that isn't pinned")
    ensure(Clock.monotonic() - start < 10s, "a million faults within seconds")
  }

  totals = Totals { new_pages: 2_048_575, pages_in: 0, pages_out: 999_999 }
  ensure(memory.report().paging.totals == totals, "a page out for each fault but the first")
  Console.print("one frame unpinned: {Clock.monotonic() - start} in all")
}

fn main() { fault_in_one_frame() }
