// Times each single call that frees something, and fails if even one of them pauses, or if a page
// that's left loses its bytes. It needs Linux, and 4 GiB.

import pagetable { Memory }
import ./support/checks { ensure }
import ./support/host { mib }
import ./support/timing { time_of, worst_reading }
import ./support/workload { Job, Order, address, numbers_in, start_job, word_at }

// Each call here frees 8 pages at most, which takes microseconds. It may also hand the host 32 MiB,
// which takes up to a few milliseconds.
const longest_pause = 8ms

type Way = end_task | detach | destroy | evict

// The written pages fill the frames, or are mostly in swap, or are few beside the frames.
type Layout = full | swapped | vast

// Whether each of the calls that `run` times is quick, in at least one run.
fn never_pauses<E>(label: Str, run: fn() -> List<Duration> fails E) -> Bool fails E {
  limit = longest_pause.float_seconds()
  slowest = worst_reading(limit, tries: 4, () => run().map(took => took.float_seconds()))
  Console.print("{label}: the slowest call took {(slowest * 1000.0).to_fixed(3)} ms")
  slowest <= limit
}

fn memory_for(pages: Int, layout: Layout) -> Memory {
  match layout {
    :full => Memory.new(pages)
    :swapped => Memory.new(pages / 8, swap_pages: pages)
    :vast => Memory.new(64 * pages)
  }
}

fn written_job(edit memory: Memory, n: Int, way: Way) -> Job {
  job = start_job(edit memory, "{n}", 1 << 30, if way is :detach { :ended_task } else { :job })
  for page in 0..8 {
    memory.write(job.task, address(page), u64(8 * n + page).le_bytes())
  }

  job
}

fn free_heap(edit memory: Memory, job: Job, way: Way, edit times: List<Duration>) {
  match way {
    :end_task => times.push(time_of(() => memory.end_task(job.task)))
    :detach => times.push(time_of(() => memory.detach(job.task, 0)))
    :destroy => {
      memory.detach(job.task, 0)
      times.push(time_of(() => memory.destroy_segment(job.heap)))
    }
    :evict => for page in 0..8 {
      frame = memory.touch(job.task, address(page)).frame
      times.push(time_of(() => { _ = memory.evict(frame) }))
    }
  }
}

// Each of many tasks writes 8 pages of a heap, and then the heaps are freed one by one.
fn free_heaps(count: Int, way: Way, order: Order, layout: Layout) -> List<Duration> {
  var memory = memory_for(8 * count, layout), times = List<Duration>()
  jobs = List.filled_by(count, n => written_job(edit memory, n, way))
  numbers = numbers_in(order, count)
  (early, late) = (numbers[..count / 4 * 3], numbers[count / 4 * 3..])
  for n in early { free_heap(edit memory, jobs[n], way, edit times) }
  for n in late {
    for page in 0..8 {
      ensure(word_at(memory, jobs[n].task, page) == 8 * n + page, "its own bytes")
    }
  }

  for n in late { free_heap(edit memory, jobs[n], way, edit times) }
  ensure(memory.free_frames() == memory.frame_count(), "every frame free")
  times
}

// One task owns a mailbox that each of many others has attached, so its end frees nothing.
fn end_owner_first(count: Int) -> List<Duration> {
  var memory = Memory.new(1), times = List<Duration>()
  owner = memory.create_task()
  for n in 0..count {
    memory.attach(memory.create_task(), memory.create_segment("{n}", 1, owner), 0)
  }

  times.push(time_of(() => memory.end_task(owner)))
  ensure(memory.find_segment("0") is not none, "the mailboxes to stay")
  times
}

fn evict_beside_swap() -> List<Duration> {
  (frame_count, swap_pages) = (196_608, 65_536)
  var memory = Memory.new(frame_count, swap_pages: swap_pages), times = List<Duration>()
  task = memory.create_task()
  memory.attach(task, memory.create_segment("heap", 1 << 30), 0)
  for page in 0..frame_count + swap_pages {
    memory.write(task, address(page), u64(page).le_bytes())
  }

  for frame in 0..u32(frame_count) {
    times.push(time_of(() => { _ = memory.evict(frame) }))
  }

  for page in 0..frame_count + swap_pages {
    expected = if page < swap_pages { page } else { 0 }
    ensure(word_at(memory, task, page) == expected, "just the pages in swap to be left")
  }

  ensure(host.peak_bytes() < 1120 * mib, "a peak near the pages' size")
  times
}

fn main() -> u8 {
  // The peak is the whole process's, so this comes first.
  var verdicts: List<Bool> = [never_pauses("evicting beside swap", evict_beside_swap)]
  for order in [Order.rising, Order.shuffled] {
    for count in [10_000, 100_000] {
      label = "ending {count} tasks, {order}"
      verdicts.push(never_pauses(label, () => free_heaps(count, :end_task, order, :full)))
    }
  }

  for way in Way.all {
    for order in Order.all {
      for layout in Layout.all {
        label = "{way}, {order}, {layout}"
        verdicts.push(never_pauses(label, () => free_heaps(8192, way, order, layout)))
      }
    }
  }

  verdicts.push(never_pauses("ending an owner first", () => end_owner_first(1_500_000)))
  if verdicts.has(false) { 1 } else { 0 }
}
