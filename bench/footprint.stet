// Checks how much of the host's memory a Memory takes, as its pages are written and then freed in
// various ways. It fails if that's ever much more than the pages themselves, if they don't go back
// to the host, or if a page that's left loses its bytes. It needs Linux.

import pagetable { Memory, Segment, Task, page_size }
import random
import ./host { mib }

// The table, the program itself and the allocator's spare room fit in this.
const most_extra = 96 * mib

// The segments are written in turns, so their pages are mixed in the host's memory.
const segment_count = 8

// Freeing all but these leaves under half of the pages, which are then worth moving together.
const kept_segments = 3

// Only `destroy_in_swap` has swap, which then holds most of the pages.
type Way = destroy | destroy_in_swap | end_owner | evict_rising | evict_falling | evict_shuffled
type Owner { task: Task, segment: Segment }

data Wrong { expected: Text }

fn address_of(page: Int) -> u64 { u64(page / segment_count * page_size) }

fn new_owner(edit memory: Memory, name: Str, way: Way) -> Owner {
  task = memory.create_task()
  segment = memory.create_segment(name, 1 << 52, owner: if way is :end_owner { task } else { none })
  memory.attach(task, segment, 0)
  Owner { task, segment }
}

fn free_pages(edit memory: Memory, owners: [Owner], way: Way) {
  var frames = List.filled_by(memory.frame_count(), n => u32(n)), rng = random.new(1)
  match way {
    :destroy | :destroy_in_swap => for owner in owners {
      memory.end_task(owner.task)
      memory.destroy_segment(owner.segment)
    }
    :end_owner => {
      for owner in owners { memory.end_task(owner.task) }
      return  // Evicting would hide any page that was left.
    }
    :evict_rising => {}
    :evict_falling => frames.reverse()
    :evict_shuffled => rng.shuffle(edit frames)
  }

  for frame in frames {
    if memory.occupant(frame) is some(page) and owners.any(owner => owner.segment == page.segment) {
      _ = memory.evict(frame)
    }
  }
}

fn run(written: Int, way: Way) {
  pages = written / page_size
  frame_count = if way is :destroy_in_swap { pages / 8 } else { pages }
  var memory = Memory.new(frame_count, swap_pages: pages - frame_count)
  owners = List.filled_by(segment_count, n => new_owner(edit memory, "{n}", way))
  for page in 0..pages {
    memory.write(owners[page % segment_count].task, address_of(page), u64(page).le_bytes())
  }

  free_pages(edit memory, owners[kept_segments..], way)
  for page in 0..pages {
    if page % segment_count >= kept_segments { continue }
    var seen = [u8(0); 8]
    memory.read(owners[page % segment_count].task, address_of(page), edit seen)
    if seen != u64(page).le_bytes() { fail Wrong { expected: "pages that keep their bytes" } }
  }

  free_pages(edit memory, owners[..kept_segments], way)
  (peak, left) = (host.peak_bytes(), host.bytes())
  Console.print("{written / mib} MiB, {way}: a peak of {peak / mib} MiB, and {left / mib} left")
  if peak > written + most_extra { fail Wrong { expected: "a peak near the pages' size" } }
  if left > most_extra { fail Wrong { expected: "memory to go back to the host" } }

  // The Memory is still in use, so it wasn't dropping it that gave its memory back.
  if memory.free_frames() != frame_count { fail Wrong { expected: "every frame free" } }
}

fn main() {
  // The peak is the whole process's, so the sizes have to rise.
  for written in [3 * mib, 70 * mib, 300 * mib, 512 * mib] {
    for way in Way.all { run(written, way) }
  }
}
