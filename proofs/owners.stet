// A lemma for the claims on destroying abandoned segments.

part of pagetable

// Losing only abandoned segments, twice in a row, loses only abandoned segments.
proof fn losses_add_up(start: Memory, before: Memory, after: Memory) {
  require identical(after.tasks, before.tasks)
  require before.has_lost_only_abandoned(start), after.has_lost_only_abandoned(before)

  claim after.has_lost_only_abandoned(start)
}
