import sim
import ./tests/helpers { bytes_at, sharer_of, task_with }

const last_page: u64 = 0xffff_ffff_ffff_f000

test "tasks reach the same frame of a segment from different addresses" {
  var memory = Memory.new(4)
  (ann, board) = task_with(edit memory, "board", 8, 0x1000)
  bo = memory.create_task()
  expect memory.find_segment("board") == board
  memory.attach(bo, board, 0x7000_0000_0000)
  expect memory.translate(bo, 0x7000_0000_2345) is none

  location = memory.touch(ann, 0x3345)
  expect location.offset == 0x345 and memory.translate(bo, 0x7000_0000_2345) == location
  expect memory.free_frames() == 3
}

test "the same address in different segments is different memory" {
  var memory = Memory.new(2)
  (ann, _) = task_with(edit memory, "ann", 2)
  (bo, _) = task_with(edit memory, "bo", 2)
  expect memory.touch(ann, 0) != memory.touch(bo, 0)
  expect memory.touch(ann, 0x1000) fails :out_of_frames
  expect memory.touch(ann, 0x2000) fails :not_attached
}

test "a segment that reuses a number starts with no pages" {
  var memory = Memory.new(4)
  (task, first) = task_with(edit memory, "heap", 4)
  for page in 0..4 { _ = memory.touch(task, u64(page) * page_size) }
  expect memory.destroy_segment(first) fails :still_attached
  memory.detach(task, 0)
  memory.destroy_segment(first)
  expect memory.free_frames() == 4 and memory.find_segment("heap") is none

  second = memory.create_segment("heap", 4)
  expect second.number() == first.number() and second != first
  expect memory.attach(task, first, 0) fails :no_such_segment
  expect memory.destroy_segment(first) fails :no_such_segment
  memory.attach(task, second, 0)
  for page in 0..4 { expect memory.translate(task, u64(page) * page_size) is none }
}

test "ending a task detaches everything, and its handle doesn't reach the next task" {
  var memory = Memory.new(4)
  (ended, segment) = task_with(edit memory, "twice", 1)
  memory.attach(ended, segment, 0x1000)
  memory.end_task(ended)
  _ = task_with(edit memory, "next", 1)
  expect memory.touch(ended, 0) fails :no_such_task
  expect memory.end_task(ended) fails :no_such_task
  memory.destroy_segment(segment)
}

test "one segment can fill a whole address space" {
  var memory = Memory.new(2)
  (task, _) = task_with(edit memory, "all", 1 << 52)
  expect memory.touch(task, 0) == Location { frame: 0, offset: 0 }
  expect memory.touch(task, u64.max_value()) == Location { frame: 1, offset: 4095 }
}

test "bad segments and attachments are refused" {
  var memory = Memory.new(1)
  (task, segment) = task_with(edit memory, "pair", 2, 0x2000)
  expect memory.create_segment("pair", 1) fails :name_taken
  expect memory.create_segment("empty", 0) fails :bad_size
  expect memory.create_segment("huge", (1 << 52) + 1) fails :bad_size
  expect memory.attach(task, segment, 0x8001) fails :misaligned
  expect memory.attach(task, segment, 0x1000) fails :overlap
  expect memory.attach(task, segment, last_page) fails :past_end
  expect memory.detach(task, 0x2001) fails :misaligned
  expect memory.detach(task, 0x3000) fails :not_attached
  expect "{Refusal.still_attached}" == "the segment is still attached"
}

test "what one task writes across a page boundary, another reads" {
  var memory = Memory.new(2)
  (ann, board) = task_with(edit memory, "board", 4)
  bo = sharer_of(edit memory, board, 0x9000)
  memory.write(ann, 0xffe, "hello")
  expect bytes_at(memory, bo, 0x9ffd, 7) == [0, 'h', 'e', 'l', 'l', 'o', 0]
  expect bytes_at(memory, bo, 0xb000, 2) == [0, 0]
}

test "a destroyed segment's bytes don't show through in its frame" {
  var memory = Memory.new(1)
  (task, secret) = task_with(edit memory, "secret", 1)
  memory.write(task, 0, "key")
  memory.end_task(task)
  memory.destroy_segment(secret)
  (spy, _) = task_with(edit memory, "spy", 1)
  memory.write(spy, 3, "!")
  expect bytes_at(memory, spy, 0, 4) == [0, 0, 0, '!']
}

test "a refused read or write does none of its work" {
  var memory = Memory.new(1)
  (task, _) = task_with(edit memory, "pair", 2)
  expect memory.write(task, 0xfff, "ab") fails :out_of_frames
  expect memory.write(task, 0x1fff, "ab") fails :not_attached
  expect memory.free_frames() == 1

  var buffer = [u8(7); 2]
  expect memory.read(task, 0x1fff, edit buffer) fails :not_attached
  expect buffer == [7, 7]
}

test "the last byte can be written, and a write doesn't wrap around to the first" {
  var memory = Memory.new(2)
  (task, _) = task_with(edit memory, "all", 1 << 52)
  memory.write(task, u64.max_value(), "z")
  expect memory.write(task, u64.max_value(), "ab") fails :not_attached
  expect bytes_at(memory, task, u64.max_value(), 1) == ['z']
}

test "a ring buffer that's attached twice in a row needs only its one frame" {
  var memory = Memory.new(1)
  (task, ring) = task_with(edit memory, "ring", 1)
  memory.attach(task, ring, 0x1000)
  memory.write(task, 0xfff, "ab")
  expect bytes_at(memory, task, 0, 1) == ['b']
}

test "evicting a frame takes its page from every task, and wipes it" {
  var memory = Memory.new(1)
  (ann, board) = task_with(edit memory, "board", 4)
  bo = sharer_of(edit memory, board, 0x8000)
  memory.write(ann, 0x2000, "old")
  expect memory.occupant(0) == Page { segment: board, index: 2 }
  expect memory.frame_bytes(0).starts_with("old")

  expect memory.evict(0) == Page { segment: board, index: 2 }
  expect memory.evict(0) is none and memory.free_frames() == 1
  expect memory.translate(ann, 0x2000) is none and memory.translate(bo, 0xa000) is none
  expect memory.touch(bo, 0x8000).frame == 0 and bytes_at(memory, bo, 0x8000, 3) == [0, 0, 0]
}

test "a page that was touched, and is then written, has its new bytes" {
  var memory = Memory.new(8)
  (task, _) = task_with(edit memory, "page", 1)
  _ = memory.touch(task, 0)
  expect bytes_at(memory, task, 0, 1) == [0]
  memory.write(task, 0, "a")
  expect bytes_at(memory, task, 0, 1) == ['a']
}

test "pages keep their bytes when the memory of others goes back to the host" {
  var memory = Memory.new(2048)
  (other, scratch) = task_with(edit memory, "scratch", 400)
  (task, _) = task_with(edit memory, "kept", 100)
  for page in 0..u64(400) { memory.write(other, page * page_size, "junk") }
  for page in 0..u64(100) { memory.write(task, page * page_size, page.le_bytes()) }
  memory.end_task(other)

  bytes_held = sim.bytes_allocated(() => { _ = copy memory.ram })
  if each(true, false) {
    memory.destroy_segment(scratch)
  } else {
    for frame in 0..u32(400) { _ = memory.evict(frame) }
  }

  expect sim.bytes_allocated(() => { _ = copy memory.ram }) < bytes_held / 2
  for page in 0..u64(100) {
    expect bytes_at(memory, task, page * page_size, 8) == page.le_bytes()[..]
    memory.write(task, page * page_size, "new")
    expect memory.frame_bytes(u32(400 + page)).starts_with("new")
  }
}

test "tasks that take long turns get the answers that they got at first" {
  var memory = Memory.new(each(3, 500))
  tasks = List.filled_by(3, n => task_with(edit memory, "{n}", [u64(1), 300, 1 << 52][n]).0)
  for _ in 0..2 {
    for frame, task in tasks {
      for _ in 0..100 { expect memory.touch(task, 0).frame == frame }
    }
  }
}

test "ending a task detaches the segments that didn't fit in its own record" {
  var memory = Memory.new(1)
  task = memory.create_task()
  segments = List.filled_by(each(24, 25, 60), n => memory.create_segment("{n}", 1))
  for n, segment in segments { memory.attach(task, segment, u64(n) * page_size) }
  for segment in segments { expect memory.destroy_segment(segment) fails :still_attached }
  memory.end_task(task)
  for segment in segments { expect memory.destroy_segment(segment) succeeds }
}

// Returns a task that has 4,096 segments of 4,096 pages, side by side from address 0.
fn task_with_many_pages(edit memory: Memory) -> Task {
  task = memory.create_task()
  for n in 0..u64(4096) {
    memory.attach(task, memory.create_segment("{n}", 4096), n * 4096 * page_size)
  }

  task
}

test "addresses that were picked to collide are spread out by a seed" {
  // An attacker tries the pages of one segment, or the same page of each, in a memory of their own.
  stride = each(u64(page_size), 4096 * page_size)
  var rehearsal = Memory.new(32), colliding = List<u64>()
  attacker = task_with_many_pages(edit rehearsal)
  for n in 0..u64(4096) {
    if rehearsal.free_frames() == 0 { break }
    address = n * stride
    frame = rehearsal.touch(attacker, address).frame
    if rehearsal.report().longest_chain() > colliding.size {
      colliding.push(address)
    } else {
      _ = rehearsal.evict(frame)
    }
  }

  expect colliding.size == 32

  seed = each(u64(0), 1, 1 << 32, 1 << 63, 0x243f_6a88_85a3_08d3)
  var memory = Memory.new(32, seed)
  task = task_with_many_pages(edit memory)
  for address in colliding { _ = memory.touch(task, address) }
  longest = memory.report().longest_chain()
  expect if seed == 0 { longest == 32 } else { longest <= 4 }
}

test "touch and write put a page in the TLB, whether or not it had a frame" {
  var memory = Memory.new(64)
  (task, segment) = task_with(edit memory, "heap", 1 << 40)
  number = segment.id.number
  (page, is_near) = each((u64(3), true), (u64(1 << 30), false))
  is_write = each(false, true)
  for _ in 0..2 {
    expect memory.tlb.find(number, page) is none
    if is_write {
      memory.write(task, page * page_size, "a")
    } else {
      _ = memory.touch(task, page * page_size)
    }

    expect memory.tlb.find(number, page) == 0
    expect memory.tlb.block(number, page) == if is_near { memory.ram.block_of[0] } else { none }
    memory.tlb.forget(number, page)
  }
}

test "touches and writes count toward a long turn" {
  var memory = Memory.new(1)
  (task, _) = task_with(edit memory, "page", 1)
  is_write = each(false, true)
  for _ in 0..100 {
    if is_write { memory.write(task, 0, "a") } else { _ = memory.touch(task, 0) }
  }

  expect memory.turn.count(task.id.number + 1) == 400
}

// The bytes that a new Memory allocates, less those that it reports, and its frames' block numbers.
fn unreported_bytes(frame_count: FrameCount, swap_pages: SwapSize) -> Int {
  var memory = Memory.new(1)
  allocated = sim.bytes_allocated(() => { memory = Memory.new(frame_count, 0, swap_pages) })
  measured = memory.report()
  expect measured.table_bytes == 32 * frame_count and measured.paging.swap_pages == swap_pages
  allocated - measured.table_bytes - measured.tlb_bytes - measured.paging.bytes - 4 * frame_count
}

test "the report has all the bytes that grow with the frames and swap" {
  expect unreported_bytes(each(100, 1000, 5000, 300_000), each(0, 100, 70_000))
    == unreported_bytes(64, 0)
}

test "pages that were never written take none of the host, and are found in swap in few probes" {
  var memory = Memory.new(4, swap_pages: 2048)
  (task, _) = task_with(edit memory, "all", 1 << 52)
  stride_bits = each(0, 1, 9, 18, 40)
  allocated = sim.bytes_allocated(() => {
    for n in 0..u64(2052) { _ = memory.touch(task, (n << stride_bits) * page_size) }
  })

  chains = report.measure(memory.swap, 0, Paging {})
  expect allocated == 0 and chains.frames_in_use() == 2048 and chains.longest_chain() <= 8
  expect chains.probes_per_hit() is some(mean) and mean < 1.35
}
