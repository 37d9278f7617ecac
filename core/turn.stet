// Notices when tasks take long turns. The next task's TLB slots are then worth prefetching all at
// once, which is many times quicker than waiting for them one by one.

// After a shorter turn, even listing the next task's attachments costs more than it saves.
const long_turn = 64

// Prefetching a segment's slots pays if the task is likely to use about one in this many.
const slots_per_call = 4

// With more than this from each segment, they would push each other out of the processor's cache.
const most_slots = 1024

// The task that used a page last, and how many such calls it has made in a row.
pub type Turn { task: u32, calls: Size }

pub fn Turn.new() -> Turn { Turn { task: 0, calls: 0 } }

// Counts a call. If that ends a long turn, it returns the most slots that are worth prefetching for
// each of the new task's segments, on the guess that its turn will be as long.
pub inline fn Turn.count(edit self, task: u32) -> Size? {
  if task == @task {
    @calls += 1
    return none
  }

  @task = task
  calls = replace(edit @calls, 1)
  if calls >= long_turn { min(calls * slots_per_call, most_slots) } else { none }
}
