// The tests that look inside a Memory. Those that see only what a user does are in tests/.

import sim
import ./tests/helpers { bytes_at, task_with }

test "pages keep their bytes when the memory of others goes back to the host" {
  var memory = Memory.new(2048)
  (other, scratch) = task_with(edit memory, "scratch", 400)
  (task, _) = task_with(edit memory, "kept", 100)
  for page in 0..u64(400) { memory.write(other, page * page_size, "junk") }
  for page in 0..u64(100) { memory.write(task, page * page_size, page.le_bytes()) }
  memory.end_task(other)

  bytes_held = sim.bytes_allocated(() => { _ = copy memory.ram })
  if each(true, false) {
    memory.destroy_segment(scratch)
  } else {
    for frame in 0..u32(400) { _ = memory.evict(frame) }
  }

  expect sim.bytes_allocated(() => { _ = copy memory.ram }) < bytes_held / 2
  for page in 0..u64(100) {
    expect bytes_at(memory, task, page * page_size, 8) == page.le_bytes()[..]
    memory.write(task, page * page_size, "new")
    expect memory.frame_bytes(u32(400 + page)).starts_with("new")
  }
}

test "touch and write put a page in the TLB, whether or not it had a frame" {
  var memory = Memory.new(64)
  (task, segment) = task_with(edit memory, "heap", 1 << 40)
  number = segment.id.number
  (page, is_near) = each((u64(3), true), (u64(1 << 30), false))
  is_write = each(false, true)
  for _ in 0..2 {
    expect memory.tlb.find(number, page) is none
    if is_write {
      memory.write(task, page * page_size, "a")
    } else {
      _ = memory.touch(task, page * page_size)
    }

    expect memory.tlb.find(number, page) == 0
    expect memory.tlb.block(number, page)
      == if is_near { memory.ram.block_by_place[0] } else { none }
    memory.tlb.forget(number, page)
  }
}

test "touches and writes count toward a long turn" {
  var memory = Memory.new(1)
  (task, _) = task_with(edit memory, "page", 1)
  is_write = each(false, true)
  for _ in 0..100 {
    if is_write { memory.write(task, 0, "a") } else { _ = memory.touch(task, 0) }
  }

  expect memory.turn.count(task.id.number + 1) == 400
}

// The bytes that a new Memory allocates, less those that it reports, and its frames' block numbers.
fn unreported_bytes(frame_count: FrameCount, swap_pages: SwapSize) -> Int {
  var memory = Memory.new(1)
  allocated = sim.bytes_allocated(() => { memory = Memory.new(frame_count, 0, swap_pages) })
  measured = memory.report()
  expect measured.table_bytes == 32 * frame_count and measured.paging.swap_pages == swap_pages
  allocated - measured.table_bytes - measured.tlb_bytes - measured.paging.bytes - 4 * frame_count
}

test "the report has all the bytes that grow with the frames and swap" {
  expect unreported_bytes(each(100, 1000, 5000, 300_000), each(0, 100, 70_000))
    == unreported_bytes(64, 0)
}

test "pages that were never written take none of the host, and are found in swap in few probes" {
  var memory = Memory.new(4, swap_pages: 2048)
  (task, _) = task_with(edit memory, "all", 1 << 52)
  stride_bits = each(0, 1, 9, 18, 40)
  allocated = sim.bytes_allocated(() => {
    for n in 0..u64(2052) { _ = memory.touch(task, (n << stride_bits) * page_size) }
  })

  chains = report.measure(memory.swap, 0, Paging {})
  expect allocated == 0 and chains.frames_in_use() == 2048 and chains.longest_chain() <= 8
  expect chains.probes_per_hit() is some(mean) and mean < 1.35
}
