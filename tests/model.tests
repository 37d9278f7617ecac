// Compares the package with a plain version, in which each task has an ordinary page table, and no
// task or segment number is ever reused.

import pagetable { Location, Memory, Page, Refusal, Segment, Task }
import random
import ./helpers { refusal_of }

// The world is small, so that steps often meet.
const frame_count = 4
const reachable_pages = 10

// A position in Model.segments, and a page of that segment.
type PlainPage = (Int, Int)

type PlainTask { handle: Task, pages: Map<Int, PlainPage> = Map(), is_alive: Bool = true }

// `owner` is a position in Model.tasks.
type PlainSegment { handle: Segment, name: Text, size: Int, owner: Int?, is_alive: Bool = true }
type PlainFrame { frame: u32, first_byte: u8 }

type Model {
  tasks: List<PlainTask> = [],
  segments: List<PlainSegment> = [],
  resident: Map<PlainPage, PlainFrame> = Map(),
}

fn Model.create_segment(edit self, edit memory: Memory, name: Str, size: Int, owner: Int? = none) {
  namesake = @segments.first_where(other => other.is_alive and other.name == name)?.handle
  expect memory.find_segment(name) == namesake
  task = owner.map(who => @tasks[who].handle)
  if @has_ended(owner) {
    expect memory.create_segment(name, u64(size), task) fails :no_such_task
  } else if namesake is none {
    handle = memory.create_segment(name, u64(size), task)
    @segments.push(PlainSegment { handle, name, size, owner })
  } else {
    expect memory.create_segment(name, u64(size), task) fails :name_taken
  }
}

fn Model.has_ended(self, owner: Int?) -> Bool { owner is some(who) and not @tasks[who].is_alive }

fn Model.is_attached(self, which: Int) -> Bool {
  @tasks.any(task => task.pages.any((_, page) => page.0 == which))
}

fn Model.discard(edit self, which: Int) {
  @segments[which].is_alive = false
  @resident.retain((page, _) => page.0 != which)
}

// This looks at every segment, after every step.
fn Model.discard_abandoned(edit self) {
  for which in 0..@segments.size {
    if @has_ended(@segments[which].owner) and not @is_attached(which) { @discard(which) }
  }
}

fn Model.destroy_segment(edit self, edit memory: Memory, which: Int) {
  segment = @segments[which]
  refusal = refusal_of(() => memory.destroy_segment(segment.handle))
  if not segment.is_alive {
    expect refusal == :no_such_segment
  } else if @is_attached(which) {
    expect refusal == :still_attached
  } else {
    expect refusal is none
    @discard(which)
  }
}

fn Model.end_task(edit self, edit memory: Memory, who: Int) {
  edit task = @tasks[who]
  refusal = refusal_of(() => memory.end_task(task.handle))
  expect refusal == if task.is_alive { none } else { Refusal.no_such_task }
  task = PlainTask { handle: task.handle, is_alive: false }
}

fn Model.attach(edit self, edit memory: Memory, who: Int, which: Int, start: Int) {
  edit task = @tasks[who]
  segment = @segments[which]
  refusal = refusal_of(() => memory.attach(task.handle, segment.handle, u64(start * 4096)))
  if not task.is_alive {
    expect refusal == :no_such_task
  } else if not segment.is_alive {
    expect refusal == :no_such_segment
  } else if task.pages.any((at, _) => start <= at < start + segment.size) {
    expect refusal == :overlap
  } else {
    expect refusal is none
    for index in 0..segment.size { task.pages[start + index] = (which, index) }
  }
}

fn Model.detach(edit self, edit memory: Memory, who: Int, start: Int) {
  edit task = @tasks[who]
  refusal = refusal_of(() => memory.detach(task.handle, u64(start * 4096)))
  if task.pages.get(start) is some((which, 0)) {
    expect refusal is none
    for index in 0..@segments[which].size { _ = task.pages.swap_remove(start + index) }
  } else {
    expect refusal == task.refusal_of_hole()
  }
}

fn PlainTask.refusal_of_hole(self) -> Refusal {
  if @is_alive { :not_attached } else { :no_such_task }
}

fn Model.write(edit self, edit memory: Memory, who: Int, at: Int, byte: u8) {
  task = @tasks[who]
  refusal = refusal_of(() => memory.write(task.handle, u64(at * 4096), [byte]))
  page = task.pages.get(at) else {
    expect refusal == task.refusal_of_hole()
    return
  }

  if edit @resident.get(page) is some(held) {
    expect refusal is none
    held.first_byte = byte
  } else if @resident.size == frame_count {
    expect refusal == :out_of_frames
  } else {
    // Any frame will do, if it was free.
    expect refusal is none
    frame = memory.touch(task.handle, u64(at * 4096)).frame
    expect @resident.all((_, other) => other.frame != frame)
    @resident[page] = PlainFrame { frame, first_byte: byte }
  }
}

fn Model.evict(edit self, edit memory: Memory, frame: u32) {
  expect memory.evict(frame) == @occupant(frame)
  @resident.retain((_, held) => held.frame != frame)
}

fn Model.occupant(self, frame: u32) -> Page? {
  for (which, index), held in @resident {
    if held.frame == frame {
      return Page { segment: @segments[which].handle, index: u64(index) }
    }
  }

  none
}

// This would find an entry that a destroyed segment left behind, in a frame or on a chain.
fn Model.compare_frames(self, memory: Memory) {
  for frame in 0..frame_count { expect memory.occupant(u32(frame)) == @occupant(u32(frame)) }
  report = memory.report()
  expect report.table_bytes == 32 * frame_count and report.frames_in_use() == @resident.size
  expect memory.free_frames() == frame_count - @resident.size
}

fn Model.compare_names(self, memory: Memory) {
  for segment in @segments {
    expect (memory.find_segment(segment.name) == segment.handle) == segment.is_alive
  }
}

fn Model.compare_addresses(self, memory: Memory, task: PlainTask) {
  for at in 0..reachable_pages {
    address = u64(at * 4096)
    page = task.pages.get(at) else {
      expect refusal_of(() => { _ = memory.translate(task.handle, address) })
        == task.refusal_of_hole()
      continue
    }

    held = @resident.get(page)
    expect memory.translate(task.handle, address + 9)
      == held.map(plain => Location { frame: plain.frame, offset: 9 })
    var seen = [u8(0xee)]
    memory.read(task.handle, address, edit seen)
    expect seen[0] == (held?.first_byte else 0)
  }
}

// Picks one of the last three of a list's items, which may be gone by now.
fn recent(edit rng: random.Rng, size: Int) -> Int { size - 1 - rng.below(min(size, 3)) }

test "a Memory behaves like a page table for each task" (seed: u64) {
  compare_steps(seed, has_owners: false)
}

test "a Memory behaves like those tables when most segments have owners" (seed: u64) {
  compare_steps(seed, has_owners: true)
}

fn compare_steps(seed: u64, has_owners: Bool) {
  var memory = Memory.new(frame_count, seed), model = Model {}, rng = random.new(seed)
  model.tasks.push(PlainTask { handle: memory.create_task() })
  model.create_segment(edit memory, "first", 3)
  for _ in 0..200 {
    who = recent(edit rng, model.tasks.size)
    which = recent(edit rng, model.segments.size)
    at = rng.below(reachable_pages - 3)
    match rng.below(if has_owners { 32 } else { 24 }) {
      0 | 24..=25 => model.tasks.push(PlainTask { handle: memory.create_task() })
      1 | 26..=27 => model.end_task(edit memory, who)
      2..=3 => model.create_segment(edit memory, "{rng.below(8)}", 1 + rng.below(3))
      4..=6 => model.destroy_segment(edit memory, rng.below(model.segments.size))
      7..=11 => model.attach(edit memory, who, which, at)
      12..=14 => model.detach(edit memory, who, at)
      15 => model.evict(edit memory, u32(rng.below(frame_count)))
      28..=31 => model.create_segment(edit memory, "{rng.below(8)}", 1 + rng.below(3), owner: who)
      else => model.write(edit memory, who, at, u8(1 + rng.below(255)))
    }

    model.discard_abandoned()
    model.compare_names(memory)
    model.compare_frames(memory)
    for task in model.tasks { model.compare_addresses(memory, task) }
  }
}
