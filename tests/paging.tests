// Paging as a user sees it. The numbered tests are the cases of the ticket that asked for it.

import pagetable { Memory, Segment, Task, page_size }

// One task, which has a segment of 16 pages at address 0.
type Machine { memory: Memory, task: Task, segment: Segment }

fn Machine.new(frame_count: Int, swap_pages: Int) -> Machine {
  var memory = Memory.new(frame_count, swap_pages: swap_pages)
  task = memory.create_task()
  segment = memory.create_segment("heap", 16)
  memory.attach(task, segment, 0)
  Machine { memory, task, segment }
}

fn page(n: Int) -> u64 { u64(n * page_size) }

fn Machine.touch(edit self, pages: [Int]) {
  for n in pages { _ = @memory.touch(@task, page(n)) }
}

// Writes one letter to each page, from `first` on.
fn Machine.write(edit self, first: Int, letters: Str) {
  for n, letter in letters.bytes { @memory.write(@task, page(first + n), [letter]) }
}

fn Machine.read(self, n: Int) -> u8 {
  var seen = [u8(0xee)]
  @memory.read(@task, page(n), edit seen)
  seen[0]
}

fn Machine.frame_of(self, n: Int) -> u32? { @memory.translate(@task, page(n))?.frame }

// The page in each frame, where all are in use.
fn Machine.held(self) -> List<u64> {
  List.filled_by(@memory.frame_count(), frame => {
    @memory.occupant(u32(frame))?.index else panic("frame {frame} is free")
  })
}

// New, in and out.
fn totals_of(memory: Memory) -> (Int, Int, Int) {
  totals = memory.report().paging.totals
  (totals.new_pages, totals.pages_in, totals.pages_out)
}

fn Machine.totals(self) -> (Int, Int, Int) { totals_of(@memory) }

fn Machine.swap_in_use(self) -> Int { @memory.report().paging.swap_in_use }

const reference_string = [0, 1, 2, 3, 0, 1, 4, 0, 1, 2, 3, 4]

test "1: the clock, with three frames" {
  var machine = Machine.new(3, 8)
  machine.touch(reference_string)
  expect machine.held() == [4, 2, 3]
    and machine.swap_in_use() == 2
    and machine.totals() == (5, 4, 6)
}

test "1: the clock, with four frames" {
  var machine = Machine.new(4, 8)
  machine.touch(reference_string)
  expect machine.held() == [3, 4, 1, 2] and machine.swap_in_use() == 1
  expect machine.totals() == (5, 5, 6)
}

type Look = write | touch | read | translate

test "2: a page that was used gets a second chance" {
  var machine = Machine.new(3, 8)
  machine.write(0, "abcd")
  expect machine.held() == [3, 1, 2]

  look = each(Look.all)
  match look {
    :write => machine.write(1, "B")
    :touch => machine.touch([1])
    :read => _ = machine.read(1)
    :translate => _ = machine.frame_of(1)
  }

  machine.touch([4])
  expect machine.held() == if look is :read | :translate { [3, 4, 2] } else { [3, 1, 4] }
}

test "a page comes back with its bytes, whether or not the frames and swap are full" {
  var machine = Machine.new(2, each(1, 2))
  machine.write(0, "abc")
  expect machine.frame_of(0) is none and machine.read(0) == 'a'
  if each(true, false) { _ = machine.memory.evict(1) }
  machine.touch([0])
  expect machine.held() == [2, 0] and machine.memory.frame_bytes(1)[0] == 'a'
}

test "a new page doesn't see the bytes of the one that went out" {
  var machine = Machine.new(1, 1)
  machine.write(0, "a")
  machine.touch([1])
  expect machine.read(1) == 0 and machine.read(0) == 'a'
}

test "a write needs room only for its new pages" {
  var machine = Machine.new(1, 2)
  machine.write(0, "ab")
  expect machine.memory.write(machine.task, 0, [u8(7); 3 * page_size + 1]) fails :out_of_frames
  expect machine.read(0) == 'a'
  machine.memory.write(machine.task, 0, [u8(7); 3 * page_size])
  for n in 0..3 { expect machine.read(n) == 7 }
}

test "destroying a segment frees its pages in swap, and no other segment's" {
  var machine = Machine.new(1, 3)
  scratch = machine.memory.create_segment("scratch", 2)
  machine.memory.attach(machine.task, scratch, page(16))
  machine.write(15, "axy")
  machine.write(0, "b")
  machine.memory.detach(machine.task, page(16))
  machine.memory.destroy_segment(scratch)

  machine.memory.attach(machine.task, machine.memory.create_segment("next", 3), page(16))
  expect machine.read(16) == 0 and machine.read(17) == 0
  machine.touch([16, 17])
  expect machine.touch([18]) fails :out_of_frames
  expect [15, 0, 16, 17].map(n => machine.read(n)) == ['a', 'b', 0, 0]
}
