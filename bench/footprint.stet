// Checks how much of the host's memory a Memory takes, as its pages are written and then freed in
// various ways. It fails if that's ever much more than the pages themselves, if they don't go back
// to the host, or if a page that's left loses its bytes. It needs Linux.

import pagetable { Memory, page_size }
import ./support/checks { ensure }
import ./support/host { mib }
import ./support/workload { Job, Order, address, numbers_in, start_job, word_at }

// The table, the program itself and the allocator's spare room fit in this.
const most_extra = 96 * mib

// The segments are written in turns, so their pages are mixed in the host's memory.
const segment_count = 8

// Freeing all but these leaves under half of the pages, which are then worth moving together.
const kept_segments = 3

// Only `destroy_in_swap` has swap, which then holds most of the pages.
type Way = destroy | destroy_in_swap | end_owner | evict_rising | evict_falling | evict_shuffled

fn free_pages(edit memory: Memory, jobs: [Job], way: Way) {
  match way {
    :destroy | :destroy_in_swap => {
      for job in jobs {
        memory.end_task(job.task)
        memory.destroy_segment(job.heap)
      }
    }
    :end_owner => for job in jobs { memory.end_task(job.task) }
    :evict_rising => evict_pages(edit memory, jobs, :rising)
    :evict_falling => evict_pages(edit memory, jobs, :falling)
    :evict_shuffled => evict_pages(edit memory, jobs, :shuffled)
  }
}

fn evict_pages(edit memory: Memory, jobs: [Job], order: Order) {
  for frame in numbers_in(order, memory.frame_count()) {
    if memory.occupant(u32(frame)) is some(page) and jobs.any(job => job.heap == page.segment) {
      _ = memory.evict(u32(frame))
    }
  }
}

fn run(written: Int, way: Way) {
  pages = written / page_size
  frame_count = if way is :destroy_in_swap { pages / 8 } else { pages }
  var memory = Memory.new(frame_count, swap_pages: pages - frame_count)
  jobs = List.filled_by(segment_count, n => {
    start_job(edit memory, "{n}", 1 << 52, if way is :end_owner { :job } else { :nobody })
  })

  for n in 0..pages {
    memory.write(jobs[n % segment_count].task, address(n / segment_count), u64(n).le_bytes())
  }

  free_pages(edit memory, jobs[kept_segments..], way)
  for n in 0..pages {
    if n % segment_count >= kept_segments { continue }
    word = word_at(memory, jobs[n % segment_count].task, n / segment_count)
    ensure(word == n, "pages that keep their bytes")
  }

  free_pages(edit memory, jobs[..kept_segments], way)
  (peak, left) = (host.peak_bytes(), host.bytes())
  Console.print("{written / mib} MiB, {way}: a peak of {peak / mib} MiB, and {left / mib} left")
  ensure(peak <= written + most_extra, "a peak near the pages' size")
  ensure(left <= most_extra, "memory to go back to the host")

  // The Memory is still in use, so it wasn't dropping it that gave its memory back.
  ensure(memory.free_frames() == frame_count, "every frame free")
}

fn main() {
  // The peak is the whole process's, so the sizes have to rise.
  for written in [3 * mib, 70 * mib, 300 * mib, 512 * mib] {
    for way in Way.all { run(written, way) }
  }
}
