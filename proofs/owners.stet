// Lemmas for the claims on destroying abandoned segments.

part of pagetable

// Losing only abandoned segments, twice in a row, loses only abandoned segments.
proof fn losses_add_up(start: Memory, before: Memory, after: Memory) {
  require identical(after.tasks, before.tasks)
  require before.has_lost_only_abandoned(start), after.has_lost_only_abandoned(before)

  claim after.has_lost_only_abandoned(start)
}

// A task's end can only abandon a segment that it had attached, or that was on its roster.
proof fn end_abandons_only_its_own(
  before: Memory,
  after: Memory,
  task: Task,
  attached: [u32],
  owned: [u32],
) {
  require has_counted_off(after.segments, before.segments, attached)
  require every other: Task {
    after.is_live(other) == (other != task and before.is_live(other))
  }

  require every number: u32 {
    if before.unattached.task_of(number) == task.id.number {
      owned.has(number) or attached.has(number)
    }
  }

  claim every number: u32 {
    if after.is_abandoned(number) {
      before.is_abandoned(number) or attached.has(number) or owned.has(number)
    }
  }
}
