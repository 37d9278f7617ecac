// Checks that a fault takes about as long however many frames are pinned. It fails if one doesn't,
// or if a page gets the wrong frame.

import pagetable { Memory, Totals }
import random
import ./support/checks { ensure }
import ./support/timing { worst_reading }
import ./support/workload { address, start_job }

const frame_count = 1 << 20

// A measurement is the quickest of a few spans of faults.
const span = 10ms
const span_count = 4

// Stepping over each pinned frame, even 64 at a time, would be far slower than this.
const most_slowdown = 4.0

// Where the frames that aren't pinned lie.
type Layout = first | middle | last | spread | scattered

fn fault_in_one_frame() {
  var memory = Memory.new(frame_count, swap_pages: frame_count)
  task = start_job(edit memory, "heap", 1 << 30, :nobody).task
  (last, start) = (frame_count - 1, Clock.monotonic())
  for page in 0..last { _ = memory.pin(task, address(page)) }
  for page in last..last + 1_000_000 {
    ensure(memory.touch(task, address(page)).frame == last, "the one frame that isn't pinned")
    ensure(Clock.monotonic() - start < 10s, "a million faults within seconds")
  }

  totals = Totals { new_pages: 2_048_575, pages_in: 0, pages_out: 999_999 }
  ensure(memory.report().paging.totals == totals, "a page out for each fault but the first")
  Console.print("one frame unpinned: {Clock.monotonic() - start} in all")
}

fn frames_at(layout: Layout, count: Int) -> List<Int> {
  var rng = random.new(1)
  stride = frame_count / count
  List.filled_by(count, n => match layout {
    :first => n
    :middle => (frame_count - count) / 2 + n
    :last => frame_count - count + n
    :spread => n * stride
    :scattered => n * stride + rng.below(stride)
  })
}

// Returns the seconds that a fault takes, when all frames but these are pinned.
fn time_faults(unpinned: [Int]) -> F64 {
  var memory = Memory.new(frame_count, swap_pages: frame_count), best = F64.infinity()
  var is_pinned = List.filled(frame_count, true), next_page = frame_count
  task = start_job(edit memory, "heap", 1 << 30, :nobody).task
  for frame in unpinned { is_pinned[frame] = false }
  for page in 0..frame_count {
    _ = if is_pinned[page] {
      memory.pin(task, address(page))
    } else {
      memory.touch(task, address(page))
    }
  }

  for _ in 0..span_count {
    (first_page, start) = (next_page, Clock.monotonic())
    while Clock.monotonic() - start < span and next_page - first_page < frame_count / span_count {
      frame = memory.touch(task, address(next_page)).frame
      ensure(
        frame == unpinned[(next_page - frame_count) % unpinned.size],
        "each unpinned frame in turn",
      )
      next_page += 1
    }

    best = min(best, (Clock.monotonic() - start).float_seconds() / F64(next_page - first_page))
  }

  best
}

fn main() -> u8 {
  var is_ok = true
  with_no_pins = time_faults(frames_at(:first, frame_count))
  for count in [1, 16, 4096, frame_count / 2] {
    for layout in Layout.all {
      slowdown = worst_reading(most_slowdown, tries: 4, () => {
        [time_faults(frames_at(layout, count)) / with_no_pins]
      })

      Console.print(
        "{count} unpinned, {layout}: a fault takes {slowdown.to_fixed(1)} times as long"
      )
      if slowdown > most_slowdown { is_ok = false }
    }
  }

  fault_in_one_frame()
  if is_ok { 0 } else { 1 }
}
