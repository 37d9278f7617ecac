// Destroys the segments that are *abandoned*: their owner has ended, and no task has them attached.

part of pagetable

// Whether there's an owner, and it has ended. A later task with its number isn't taken for it.
fn Memory.has_ended(self, owner: Task?) -> Bool {
  owner is some(task) and @tasks.get(task.id) is none
}

fn Memory.is_abandoned(self, number: u32) -> Bool {
  if not @segments.has(number) { return false }
  state = @segments.numbered(number)
  state.attachment_count == 0 and @has_ended(state.owner)
}

// Destroys those of these segments that are abandoned. A number may be listed more than once.
fn Memory.destroy_abandoned(edit self, numbers: [u32]) fails Refusal {
  for number in numbers {
    if @is_abandoned(number) { @destroy_segment(Segment { id: @segments.id_of(number) }) }
  }
}
