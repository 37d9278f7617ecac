// What the tests of a Memory share. The plain versions keep their own rules apart from this.

import pagetable { Memory, Refusal, Segment, Task, page_size }

// An address that's far from the tests' other attachments.
pub const high: u64 = 0x7000_0000_0000

// The address at which page n starts.
pub fn page(n: Int) -> u64 { u64(n * page_size) }

// Returns a new task, and a new segment that it has at an address.
pub fn task_with(
  edit memory: Memory,
  name: Str,
  page_count: u64,
  address: u64 = 0,
  is_owner: Bool = false,
) -> (Task, Segment) {
  task = memory.create_task()
  segment = memory.create_segment(name, page_count, owner: if is_owner { task } else { none })
  memory.attach(task, segment, address)
  (task, segment)
}

// Returns a new task that has an existing segment at an address.
pub fn sharer_of(edit memory: Memory, segment: Segment, address: u64 = 0) -> Task {
  task = memory.create_task()
  memory.attach(task, segment, address)
  task
}

// The buffer starts with junk, so that a byte that wasn't read isn't taken for a zero.
pub fn bytes_at(memory: Memory, task: Task, address: u64, size: Size = 1) -> List<u8> {
  var buffer = List.filled(size, u8(0xee))
  memory.read(task, address, edit buffer)
  buffer
}

// The same by `load`, which uses the pages.
pub fn load_bytes(edit memory: Memory, task: Task, address: u64, size: Size = 1) -> List<u8> {
  var buffer = List.filled(size, u8(0xee))
  memory.load(task, address, edit buffer)
  buffer
}

// Writes one letter to each page, from `first` on.
pub fn write_letters(edit memory: Memory, task: Task, first: Int, letters: Str) {
  for n, letter in letters.bytes { memory.write(task, page(first + n), [letter]) }
}

pub fn touch_pages(edit memory: Memory, task: Task, pages: [Int]) {
  for n in pages { _ = memory.touch(task, page(n)) }
}

pub fn frame_at(memory: Memory, task: Task, address: u64) -> u32? {
  memory.translate(task, address)?.frame
}

// The index of the page in each frame, where all are in use.
pub fn pages_held(memory: Memory) -> List<u64> {
  List.filled_by(memory.frame_count(), frame => {
    memory.occupant(u32(frame))?.index else panic("frame {frame} is free")
  })
}

// The number of pins on each frame.
pub fn pins_of(memory: Memory) -> List<Int> {
  List.filled_by(memory.frame_count(), frame => memory.pin_count(u32(frame)))
}

pub fn pinned_pages(memory: Memory) -> Int { memory.report().paging.pinned_pages }

pub fn swap_in_use(memory: Memory) -> Int { memory.report().paging.swap_in_use }

// New, in and out.
pub fn totals_of(memory: Memory) -> (Int, Int, Int) {
  totals = memory.report().paging.totals
  (totals.new_pages, totals.pages_in, totals.pages_out)
}

pub fn refusal_of(call: fn() fails Refusal) -> Refusal? {
  call() catch refusal { return refusal }
  none
}
