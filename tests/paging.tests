// Which pages go out to swap, and how they come back.

import pagetable { Memory, Task, page_size }
import random
import ./helpers {
  bytes_at, frame_at, high, load_bytes, page, pages_held, pinned_pages, sharer_of, swap_in_use,
  task_with, totals_of, touch_pages, write_letters,
}

const reference_string = [0, 1, 2, 3, 0, 1, 4, 0, 1, 2, 3, 4]

test "the clock picks the pages that go out of three frames" {
  var memory = Memory.new(3, swap_pages: 8)
  (task, _) = task_with(edit memory, "heap", 16)
  touch_pages(edit memory, task, reference_string)
  expect pages_held(memory) == [4, 2, 3]
    and swap_in_use(memory) == 2
    and totals_of(memory) == (5, 4, 6)
}

test "the clock picks the pages that go out of four frames" {
  var memory = Memory.new(4, swap_pages: 8)
  (task, _) = task_with(edit memory, "heap", 16)
  touch_pages(edit memory, task, reference_string)
  expect pages_held(memory) == [3, 4, 1, 2] and swap_in_use(memory) == 1
  expect totals_of(memory) == (5, 5, 6)
}

type Look = load | write | touch | read | translate

test "a page that was used gets a second chance" {
  var memory = Memory.new(3, swap_pages: 8)
  (task, _) = task_with(edit memory, "heap", 16)
  write_letters(edit memory, task, 0, "abcd")
  expect pages_held(memory) == [3, 1, 2]

  look = each(Look.all)
  match look {
    :load => _ = load_bytes(edit memory, task, page(1))
    :write => write_letters(edit memory, task, 1, "B")
    :touch => touch_pages(edit memory, task, [1])
    :read => _ = bytes_at(memory, task, page(1))
    :translate => _ = frame_at(memory, task, page(1))
  }

  touch_pages(edit memory, task, [4])
  expect pages_held(memory) == if look is :read | :translate { [3, 4, 2] } else { [3, 1, 4] }
}

test "when the frames and swap are full, a new page is refused and an old one comes back" {
  var memory = Memory.new(2, swap_pages: 1)
  (task, _) = task_with(edit memory, "heap", 16)
  write_letters(edit memory, task, 0, "abc")
  expect pages_held(memory) == [2, 1] and totals_of(memory) == (3, 0, 1)

  before = memory.report()
  expect write_letters(edit memory, task, 3, "d") fails :out_of_frames
  expect frame_at(memory, task, page(0)) is none and bytes_at(memory, task, page(0)) == ['a']
  expect load_bytes(edit memory, task, page(3)) == [0]
  expect memory.report() == before

  expect load_bytes(edit memory, task, page(0)) == ['a']
  expect pages_held(memory) == [2, 0] and totals_of(memory) == (3, 1, 2)

  _ = memory.evict(1)
  expect bytes_at(memory, task, page(0)) == [0] and bytes_at(memory, task, page(1)) == ['b']
  write_letters(edit memory, task, 3, "d")
  expect frame_at(memory, task, page(3)) == 1
}

test "a call may span more pages than there are frames" {
  var memory = Memory.new(1, swap_pages: 3)
  (task, _) = task_with(edit memory, "heap", 16)
  bytes = List.filled_by(16_385, n => u8(n % 251))
  expect memory.write(task, 0, bytes) fails :out_of_frames
  expect totals_of(memory) == (0, 0, 0)
  memory.write(task, 0, bytes[..16_384])
  expect totals_of(memory) == (4, 0, 3)

  var seen = List.filled(65_537, u8(0xee))
  expect memory.load(task, 0, edit seen) fails :not_attached
  expect seen.all(byte => byte == 0xee) and totals_of(memory) == (4, 0, 3)
  memory.load(task, 0, edit seen[..16_384])
  expect seen[..16_384] == bytes[..16_384] and totals_of(memory) == (4, 4, 7)
}

test "sharers see a page go out and come back" {
  var memory = Memory.new(2, swap_pages: 4)
  (task, segment) = task_with(edit memory, "heap", 16)
  second = sharer_of(edit memory, segment, high)
  write_letters(edit memory, task, 0, "abc")
  expect frame_at(memory, task, page(0)) is none and frame_at(memory, second, high) is none

  expect load_bytes(edit memory, second, high) == ['a']
  expect frame_at(memory, task, page(0)) == 1 and frame_at(memory, second, high) == 1
  expect frame_at(memory, task, page(1)) is none
    and frame_at(memory, second, high + page(1)) is none
  expect totals_of(memory) == (3, 1, 2)
}

test "destroying a segment frees its frames, swap and pins for the next to get its number" {
  var memory = Memory.new(2, swap_pages: 2)
  (task, segment) = task_with(edit memory, "heap", 16)
  _ = memory.pin(task, page(0))
  write_letters(edit memory, task, 1, "xxx")
  memory.detach(task, 0)
  memory.destroy_segment(segment)
  expect memory.free_frames() == 2 and swap_in_use(memory) == 0
  expect pinned_pages(memory) == 0 and totals_of(memory) == (4, 0, 2)

  next = memory.create_segment("next", 16)
  memory.attach(task, next, 0)
  expect next.number() == segment.number()
  for n in 0..4 {
    expect bytes_at(memory, task, page(n)) == [0] and load_bytes(edit memory, task, page(n)) == [0]
  }

  write_letters(edit memory, task, 4, "wxyz")
}

fn sizes_of(memory: Memory) -> (Int, Int, Int) {
  report = memory.report()
  (report.table_bytes, report.tlb_bytes, report.paging.bytes)
}

test "four times as many pages as frames keep their bytes, and no table grows" {
  set_time_limit(120s)
  var memory = Memory.new(16_384, swap_pages: 49_152), rng = random.new(1)
  var written = List<(Task, u64)>()
  sizes = sizes_of(memory)
  expect sizes.0 == 524_288
  for n in 0..1024 {
    (task, _) = task_with(edit memory, "{n}", 1 << 40)
    for region in 0..64 {
      address = page((region << 34) + 1 + rng.below((1 << 34) - 1))
      memory.write(task, address, u64(written.size + 1).le_bytes())
      written.push((task, address))
    }

    expect sizes_of(memory) == sizes
  }

  expect totals_of(memory) == (65_536, 0, 49_152)
  expect memory.touch(written[0].0, 0) fails :out_of_frames

  for n, (task, address) in written {
    expect load_bytes(edit memory, task, address, 8) == u64(n + 1).le_bytes()[..]
  }

  expect totals_of(memory) == (65_536, 65_536, 114_688) and sizes_of(memory) == sizes
}

test "loading no bytes succeeds, and uses no page" {
  var memory = Memory.new(1, swap_pages: 1), nothing = List<u8>()
  (task, _) = task_with(edit memory, "heap", 16)
  write_letters(edit memory, task, 0, "ab")
  memory.load(task, 0, edit nothing)
  memory.end_task(task)
  memory.load(task, 0, edit nothing)
  expect totals_of(memory) == (2, 0, 1)
  expect load_bytes(edit memory, task, page(0)) fails :no_such_task
}

test "a page comes back with its bytes, whether or not the frames and swap are full" {
  var memory = Memory.new(2, swap_pages: each(1, 2))
  (task, _) = task_with(edit memory, "heap", 16)
  write_letters(edit memory, task, 0, "abc")
  expect frame_at(memory, task, page(0)) is none and bytes_at(memory, task, page(0)) == ['a']
  if each(true, false) { _ = memory.evict(1) }
  touch_pages(edit memory, task, [0])
  expect pages_held(memory) == [2, 0] and memory.frame_bytes(1)[0] == 'a'
}

test "a new page doesn't see the bytes of the one that went out" {
  var memory = Memory.new(1, swap_pages: 1)
  (task, _) = task_with(edit memory, "heap", 16)
  write_letters(edit memory, task, 0, "a")
  touch_pages(edit memory, task, [1])
  expect bytes_at(memory, task, page(1)) == [0] and bytes_at(memory, task, page(0)) == ['a']
}

test "a write needs room only for its new pages" {
  var memory = Memory.new(1, swap_pages: 2)
  (task, _) = task_with(edit memory, "heap", 16)
  write_letters(edit memory, task, 0, "ab")
  expect memory.write(task, 0, [u8(7); 3 * page_size + 1]) fails :out_of_frames
  expect bytes_at(memory, task, page(0)) == ['a']
  memory.write(task, 0, [u8(7); 3 * page_size])
  for n in 0..3 { expect bytes_at(memory, task, page(n)) == [7] }
}

test "destroying a segment frees its pages in swap, and no other segment's" {
  var memory = Memory.new(1, swap_pages: 3)
  (task, _) = task_with(edit memory, "heap", 16)
  scratch = memory.create_segment("scratch", 2)
  memory.attach(task, scratch, page(16))
  write_letters(edit memory, task, 15, "axy")
  write_letters(edit memory, task, 0, "b")
  memory.detach(task, page(16))
  memory.destroy_segment(scratch)

  memory.attach(task, memory.create_segment("next", 3), page(16))
  expect bytes_at(memory, task, page(16)) == [0] and bytes_at(memory, task, page(17)) == [0]
  touch_pages(edit memory, task, [16, 17])
  expect touch_pages(edit memory, task, [18]) fails :out_of_frames
  expect [15, 0, 16, 17].flat_map(n => bytes_at(memory, task, page(n))) == ['a', 'b', 0, 0]
}
