// Paging as a user sees it. The numbered tests are the cases of the ticket that asked for it.

import pagetable { Memory, Segment, Task, page_size }
import random

// One task, which has a segment of 16 pages at address 0.
type Machine { memory: Memory, task: Task, segment: Segment }

fn Machine.new(frame_count: Int, swap_pages: Int) -> Machine {
  var memory = Memory.new(frame_count, swap_pages: swap_pages)
  task = memory.create_task()
  segment = memory.create_segment("heap", 16)
  memory.attach(task, segment, 0)
  Machine { memory, task, segment }
}

fn page(n: Int) -> u64 { u64(n * page_size) }

fn Machine.touch(edit self, pages: [Int]) {
  for n in pages { _ = @memory.touch(@task, page(n)) }
}

// Writes one letter to each page, from `first` on.
fn Machine.write(edit self, first: Int, letters: Str) {
  for n, letter in letters.bytes { @memory.write(@task, page(first + n), [letter]) }
}

fn Machine.read(self, n: Int) -> u8 {
  var seen = [u8(0xee)]
  @memory.read(@task, page(n), edit seen)
  seen[0]
}

fn Machine.load(edit self, n: Int) -> u8 {
  var seen = [u8(0xee)]
  @memory.load(@task, page(n), edit seen)
  seen[0]
}

fn Machine.pin(edit self, n: Int) -> u32 { @memory.pin(@task, page(n)).frame }

fn Machine.unpin(edit self, n: Int) { @memory.unpin(@task, page(n)) }

fn Machine.pinned_pages(self) -> Int { @memory.report().paging.pinned_pages }

fn Machine.frame_of(self, n: Int) -> u32? { @memory.translate(@task, page(n))?.frame }

// The page in each frame, where all are in use.
fn Machine.held(self) -> List<u64> {
  List.filled_by(@memory.frame_count(), frame => {
    @memory.occupant(u32(frame))?.index else panic("frame {frame} is free")
  })
}

// New, in and out.
fn totals_of(memory: Memory) -> (Int, Int, Int) {
  totals = memory.report().paging.totals
  (totals.new_pages, totals.pages_in, totals.pages_out)
}

fn Machine.totals(self) -> (Int, Int, Int) { totals_of(@memory) }

fn Machine.swap_in_use(self) -> Int { @memory.report().paging.swap_in_use }

const reference_string = [0, 1, 2, 3, 0, 1, 4, 0, 1, 2, 3, 4]

test "1: the clock, with three frames" {
  var machine = Machine.new(3, 8)
  machine.touch(reference_string)
  expect machine.held() == [4, 2, 3]
    and machine.swap_in_use() == 2
    and machine.totals() == (5, 4, 6)
}

test "1: the clock, with four frames" {
  var machine = Machine.new(4, 8)
  machine.touch(reference_string)
  expect machine.held() == [3, 4, 1, 2] and machine.swap_in_use() == 1
  expect machine.totals() == (5, 5, 6)
}

type Look = load | write | touch | read | translate

test "2: a page that was used gets a second chance" {
  var machine = Machine.new(3, 8)
  machine.write(0, "abcd")
  expect machine.held() == [3, 1, 2]

  look = each(Look.all)
  match look {
    :load => _ = machine.load(1)
    :write => machine.write(1, "B")
    :touch => machine.touch([1])
    :read => _ = machine.read(1)
    :translate => _ = machine.frame_of(1)
  }

  machine.touch([4])
  expect machine.held() == if look is :read | :translate { [3, 4, 2] } else { [3, 1, 4] }
}

test "3: both full" {
  var machine = Machine.new(2, 1)
  machine.write(0, "abc")
  expect machine.held() == [2, 1] and machine.totals() == (3, 0, 1)

  before = machine.memory.report()
  expect machine.write(3, "d") fails :out_of_frames
  expect machine.frame_of(0) is none and machine.read(0) == 'a'
  expect machine.load(3) == 0
  expect machine.memory.report() == before

  expect machine.load(0) == 'a'
  expect machine.held() == [2, 0] and machine.totals() == (3, 1, 2)

  _ = machine.memory.evict(1)
  expect machine.read(0) == 0 and machine.read(1) == 'b'
  machine.write(3, "d")
  expect machine.frame_of(3) == 1
}

test "4: a call may span more pages than there are frames" {
  var machine = Machine.new(1, 3)
  bytes = List.filled_by(16_385, n => u8(n % 251))
  expect machine.memory.write(machine.task, 0, bytes) fails :out_of_frames
  expect machine.totals() == (0, 0, 0)
  machine.memory.write(machine.task, 0, bytes[..16_384])
  expect machine.totals() == (4, 0, 3)

  var seen = List.filled(65_537, u8(0xee))
  expect machine.memory.load(machine.task, 0, edit seen) fails :not_attached
  expect seen.all(byte => byte == 0xee) and machine.totals() == (4, 0, 3)
  machine.memory.load(machine.task, 0, edit seen[..16_384])
  expect seen[..16_384] == bytes[..16_384] and machine.totals() == (4, 4, 7)
}

test "5: sharers see a page go out and come back" {
  var machine = Machine.new(2, 4)
  (second, base) = (machine.memory.create_task(), u64(0x7000_0000_0000))
  machine.memory.attach(second, machine.segment, base)
  machine.write(0, "abc")
  expect machine.frame_of(0) is none and machine.memory.translate(second, base) is none

  var seen = [u8(0)]
  machine.memory.load(second, base, edit seen)
  expect seen == ['a']
  expect machine.frame_of(0) == 1 and machine.memory.translate(second, base)?.frame == 1
  expect machine.frame_of(1) is none and machine.memory.translate(second, base + page(1)) is none
  expect machine.totals() == (3, 1, 2)
}

test "6: pins" {
  var machine = Machine.new(2, 4)
  expect machine.pin(0) == 0
  expect machine.pin(0) == 0
  expect machine.pinned_pages() == 1
  expect machine.pin(1) fails :all_pinned
  expect machine.frame_of(1) is none

  machine.touch([1, 2, 3])
  machine.unpin(0)
  machine.touch([4])
  expect machine.held() == [0, 4]

  machine.unpin(0)
  expect machine.unpin(0) fails :not_pinned
  machine.touch([5])
  expect machine.held() == [5, 4] and machine.totals() == (6, 0, 4)
}

test "7: destroying" {
  var machine = Machine.new(2, 2)
  _ = machine.pin(0)
  machine.write(1, "xxx")
  machine.memory.detach(machine.task, 0)
  machine.memory.destroy_segment(machine.segment)
  expect machine.memory.free_frames() == 2 and machine.swap_in_use() == 0
  expect machine.pinned_pages() == 0 and machine.totals() == (4, 0, 2)

  next = machine.memory.create_segment("next", 16)
  machine.memory.attach(machine.task, next, 0)
  expect next.number() == machine.segment.number()
  for n in 0..4 { expect machine.read(n) == 0 and machine.load(n) == 0 }
  machine.write(4, "wxyz")
}

fn sizes_of(memory: Memory) -> (Int, Int, Int) {
  report = memory.report()
  (report.table_bytes, report.tlb_bytes, report.paging.bytes)
}

test "8: four times overcommitted" {
  set_time_limit(120s)
  var memory = Memory.new(16_384, swap_pages: 49_152), rng = random.new(1)
  var written = List<(Task, u64)>()
  sizes = sizes_of(memory)
  expect sizes.0 == 524_288
  for n in 0..1024 {
    task = memory.create_task()
    memory.attach(task, memory.create_segment("{n}", 1 << 40), 0)
    for region in 0..64 {
      address = page((region << 34) + 1 + rng.below((1 << 34) - 1))
      memory.write(task, address, u64(written.size + 1).le_bytes())
      written.push((task, address))
    }

    expect sizes_of(memory) == sizes
  }

  expect totals_of(memory) == (65_536, 0, 49_152)
  expect memory.touch(written[0].0, 0) fails :out_of_frames

  for n, (task, address) in written {
    var seen = [u8(0); 8]
    memory.load(task, address, edit seen)
    expect seen == u64(n + 1).le_bytes()
  }

  expect totals_of(memory) == (65_536, 65_536, 114_688) and sizes_of(memory) == sizes
}

test "loading no bytes succeeds, and uses no page" {
  var machine = Machine.new(1, 1), nothing = List<u8>()
  machine.write(0, "ab")
  machine.memory.load(machine.task, 0, edit nothing)
  machine.memory.end_task(machine.task)
  machine.memory.load(machine.task, 0, edit nothing)
  expect machine.totals() == (2, 0, 1)
  expect machine.load(0) fails :no_such_task
}

test "a page comes back with its bytes, whether or not the frames and swap are full" {
  var machine = Machine.new(2, each(1, 2))
  machine.write(0, "abc")
  expect machine.frame_of(0) is none and machine.read(0) == 'a'
  if each(true, false) { _ = machine.memory.evict(1) }
  machine.touch([0])
  expect machine.held() == [2, 0] and machine.memory.frame_bytes(1)[0] == 'a'
}

test "a new page doesn't see the bytes of the one that went out" {
  var machine = Machine.new(1, 1)
  machine.write(0, "a")
  machine.touch([1])
  expect machine.read(1) == 0 and machine.read(0) == 'a'
}

test "a write needs room only for its new pages" {
  var machine = Machine.new(1, 2)
  machine.write(0, "ab")
  expect machine.memory.write(machine.task, 0, [u8(7); 3 * page_size + 1]) fails :out_of_frames
  expect machine.read(0) == 'a'
  machine.memory.write(machine.task, 0, [u8(7); 3 * page_size])
  for n in 0..3 { expect machine.read(n) == 7 }
}

test "destroying a segment frees its pages in swap, and no other segment's" {
  var machine = Machine.new(1, 3)
  scratch = machine.memory.create_segment("scratch", 2)
  machine.memory.attach(machine.task, scratch, page(16))
  machine.write(15, "axy")
  machine.write(0, "b")
  machine.memory.detach(machine.task, page(16))
  machine.memory.destroy_segment(scratch)

  machine.memory.attach(machine.task, machine.memory.create_segment("next", 3), page(16))
  expect machine.read(16) == 0 and machine.read(17) == 0
  machine.touch([16, 17])
  expect machine.touch([18]) fails :out_of_frames
  expect [15, 0, 16, 17].map(n => machine.read(n)) == ['a', 'b', 0, 0]
}

test "a pin outlasts its task, and a sharer can undo it" {
  var machine = Machine.new(2, 4)
  _ = machine.pin(0)
  if each(true, false) { machine.memory.detach(machine.task, 0) }
  machine.memory.end_task(machine.task)
  machine.task = machine.memory.create_task()
  machine.memory.attach(machine.task, machine.segment, page(100))
  machine.touch([101, 102, 103])
  expect machine.held() == [0, 3]
  machine.unpin(100)
  expect machine.pinned_pages() == 0
}

test "evicting a frame drops all of its pins" {
  var machine = Machine.new(2, each(0, 4))
  for _ in 0..2 { _ = machine.pin(0) }
  _ = machine.memory.evict(0)
  machine.touch([0])
  expect machine.pinned_pages() == 0
  expect machine.unpin(0) fails :not_pinned
}

test "a bad task or address is refused first, then a pin too many, and then a page too many" {
  var machine = Machine.new(3, 1)
  machine.touch([0, 1, 2, 3])
  expect machine.pin(4) fails :out_of_frames
  expect machine.unpin(each(0, 1, 4)) fails :not_pinned
  for n in [0, 1] { _ = machine.pin(n) }
  for n in [2, 3, 4] { expect machine.pin(n) fails :all_pinned }
  expect machine.pin(16) fails :not_attached
  expect machine.unpin(16) fails :not_attached
  machine.memory.end_task(machine.task)
  expect machine.pin(2) fails :no_such_task
  expect machine.unpin(2) fails :no_such_task
}

test "a single frame can't be pinned" {
  var machine = Machine.new(1, each(0, 1))
  expect machine.pin(0) fails :all_pinned
}
