// Checks how much of the host's memory a Memory takes. It needs Linux. Its argument picks one of
// two checks, which each need a new process, since memory that one had used would blur the other's
// count.
// - `peak` writes pages and frees them in various ways. It fails if the process ever takes much
//   more than the pages themselves, if they don't go back to the host, or if one that's left loses
//   its bytes.
// - `kept` ends jobs one by one, in Memories that need up to 4 GiB. It fails if freed pages ever
//   keep more than the written pages that are still in use, plus 64 MiB.

import pagetable { Memory, Task, page_size }
import random
import ./support/checks { ensure }
import ./support/host { mib }
import ./support/workload { Job, Order, address, numbers_in, start_job, word_at }

// The table, the program itself and the allocator's spare room fit in this.
const most_extra = 96 * mib

// The segments are written in turns, so their pages are mixed in the host's memory.
const segment_count = 8

// Freeing all but these leaves under half of the pages, which are then worth moving together.
const kept_segments = 3

// Only `destroy_in_swap` has swap, which then holds most of the pages.
type Way = destroy | destroy_in_swap | end_owner | evict_rising | evict_falling | evict_shuffled

fn free_pages(edit memory: Memory, jobs: [Job], way: Way) {
  match way {
    :destroy | :destroy_in_swap => {
      for job in jobs {
        memory.end_task(job.task)
        memory.destroy_segment(job.heap)
      }
    }
    :end_owner => for job in jobs { memory.end_task(job.task) }
    :evict_rising => evict_pages(edit memory, jobs, :rising)
    :evict_falling => evict_pages(edit memory, jobs, :falling)
    :evict_shuffled => evict_pages(edit memory, jobs, :shuffled)
  }
}

fn evict_pages(edit memory: Memory, jobs: [Job], order: Order) {
  for frame in numbers_in(order, memory.frame_count()) {
    if memory.occupant(u32(frame)) is some(page) and jobs.any(job => job.heap == page.segment) {
      _ = memory.evict(u32(frame))
    }
  }
}

fn write_and_free(written: Int, way: Way) {
  pages = written / page_size
  frame_count = if way is :destroy_in_swap { pages / 8 } else { pages }
  var memory = Memory.new(frame_count, swap_pages: pages - frame_count)
  jobs = List.filled_by(segment_count, n => {
    start_job(edit memory, "{n}", 1 << 52, if way is :end_owner { :job } else { :nobody })
  })

  for n in 0..pages {
    memory.write(jobs[n % segment_count].task, address(n / segment_count), u64(n).le_bytes())
  }

  free_pages(edit memory, jobs[kept_segments..], way)
  for n in 0..pages {
    if n % segment_count >= kept_segments { continue }
    word = word_at(memory, jobs[n % segment_count].task, n / segment_count)
    ensure(word == n, "pages that keep their bytes")
  }

  free_pages(edit memory, jobs[..kept_segments], way)
  (peak, left) = (host.peak_bytes(), host.bytes())
  Console.print("{written / mib} MiB, {way}: a peak of {peak / mib} MiB, and {left / mib} left")
  ensure(peak <= written + most_extra, "a peak near the pages' size")
  ensure(left <= most_extra, "memory to go back to the host")

  // The Memory is still in use, so it wasn't dropping it that gave its memory back.
  ensure(memory.free_frames() == frame_count, "every frame free")
}

fn check_peak() {
  // The peak is the whole process's, so the sizes have to rise.
  for written in [3 * mib, 70 * mib, 300 * mib, 512 * mib] {
    for way in Way.all { write_and_free(written, way) }
  }
}

// Returns a task that has written a byte to each page of a segment that it owns.
fn written_job(edit memory: Memory, name: Str, pages: Int) -> Task {
  task = start_job(edit memory, name, 1 << 30, :job).task
  for page in 0..pages { memory.write(task, address(page), "a") }
  task
}

// `before` is what the process took before the first write, and `in_use` is in bytes too.
fn ensure_little_kept(before: Int, in_use: Int) {
  kept = host.bytes() - before - in_use
  ensure(
    kept <= in_use + 64 * mib,
    "less than {kept / mib} MiB kept, with {in_use / mib} MiB in use",
  )
}

fn end_one_job() {
  var memory = Memory.new(1 << 26)
  before = host.bytes()
  memory.end_task(written_job(edit memory, "heap", 65_792))
  Console.print("one job in 2^26 frames: {(host.bytes() - before) / mib} MiB left")
  ensure_little_kept(before, 0)

  // The Memory is still in use, so it wasn't dropping it that gave its memory back.
  ensure(memory.free_frames() == 1 << 26, "every frame free")
}

// Jobs of 1 MiB come and go, in rounds of many sizes, and the host is asked after each one's end.
fn end_many_jobs(frame_count: Int, swap_pages: Int) {
  var memory = Memory.new(frame_count, swap_pages: swap_pages), rng = random.new(1)
  before = host.bytes()
  for count in [20, 33, 65, 97, 130, 250, 520] {
    var jobs = List.filled_by(count, n => written_job(edit memory, "{n}", mib / page_size))
    rng.shuffle(edit jobs)
    while jobs.pop() is some(job) {
      memory.end_task(job)
      ensure_little_kept(before, jobs.size * mib)
    }
  }

  Console.print(
    "{frame_count} frames, {swap_pages} of swap: {(host.bytes() - before) / mib} MiB left"
  )
  ensure(memory.free_frames() == frame_count, "every frame free")
}

fn check_kept() {
  end_one_job()
  for (frame_count, swap_pages) in [(1 << 18, 0), (1 << 26, 0), (1 << 10, 1 << 26)] {
    end_many_jobs(frame_count, swap_pages)
  }
}

fn main() -> u8 {
  match Env.args() {
    ["peak"] => check_peak()
    ["kept"] => check_kept()
    else => {
      Log.line("usage: footprint peak|kept")
      return 2
    }
  }

  0
}
