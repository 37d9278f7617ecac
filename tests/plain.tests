// Compares the package's answers with those of a plain version, which searches lists and moves one
// byte at a time. Unlike model.tests, it says which frame each page gets, has tasks with dozens of
// attachments, and reads and writes ranges of any size.

import pagetable { Location, Memory, Page, Refusal, Segment, Task }
import random

type Mapping { start: u64, size: u64, segment: Segment }
type Held { page: Page, frame: u32, bytes: List<u8> }

// One task's memory. `held` has the oldest page first, and the last of `free` is the next frame.
type Plain { mappings: List<Mapping> = [], held: List<Held> = [], free: List<u32> }

fn Plain.page_at(self, address: u64, plus: Int = 0) -> Page fails Refusal {
  page = (address.checked_add(u64(plus)) else fail :not_attached) / 4096
  found = @mappings.first_where(mapping => mapping.start <= page < mapping.start + mapping.size)
    else fail :not_attached
  Page { segment: found.segment, index: page - found.start }
}

fn Plain.position(self, page: Page) -> Int? { @held.find_where(held => held.page == page) }

fn Plain.translate(self, address: u64) -> Location? fails Refusal {
  at = try @position(@page_at(address))
  Location { frame: @held[at].frame, offset: Int(address % 4096) }
}

fn Plain.make_resident(edit self, page: Page) -> Int fails Refusal {
  if @position(page) is some(at) { return at }
  frame = @free.pop() else fail :out_of_frames
  @held.push(Held { page, frame, bytes: List.filled(4096, u8(0)) })
  @held.size - 1
}

fn Plain.touch(edit self, address: u64) -> Location fails Refusal {
  at = @make_resident(@page_at(address))
  Location { frame: @held[at].frame, offset: Int(address % 4096) }
}

fn Plain.read(self, address: u64, edit buffer: [u8]) fails Refusal {
  pages = List.filled_by(buffer.size, n => @page_at(address, n))
  for n, page in pages {
    offset = Int((address + u64(n)) % 4096)
    buffer[n] = if @position(page) is some(at) { @held[at].bytes[offset] } else { 0 }
  }
}

fn Plain.write(edit self, address: u64, bytes: [u8]) fails Refusal {
  pages = List.filled_by(bytes.size, n => @page_at(address, n))
  var missing = List<Page>()
  for page in pages {
    if @position(page) is none { missing.push_unique(page) }
  }

  if missing.size > @free.size { fail :out_of_frames }
  for n, page in pages {
    at = @make_resident(page)
    @held[at].bytes[Int((address + u64(n)) % 4096)] = bytes[n]
  }
}

fn Plain.evict(edit self, frame: u32) -> Page? {
  at = try @held.find_where(held => held.frame == frame)
  @free.push(frame)
  @held.remove(at).page
}

fn Plain.destroy(edit self, segment: Segment) {
  for held in reverse @held.filter(held => held.page.segment == segment) { _ = @evict(held.frame) }
}

type Outcome<T: Owned> = returned(T) | refused(Refusal)

fn outcome<T: Owned>(call: fn() -> T fails Refusal) -> Outcome<T> {
  :returned(call() catch refusal { return :refused(refusal) })
}

fn refusal_of(call: fn() fails Refusal) -> Refusal? {
  call() catch refusal { return refusal }
  none
}

type Pair { memory: Memory, task: Task, plain: Plain, rng: random.Rng }

// Segments lie side by side at both ends of the address space, and are scattered between them.
fn Pair.attach(edit self) {
  size = u64(1 + @rng.below(if @rng.below(8) == 0 { 40 } else { 3 }))
  start = match @rng.below(3) {
    0 => u64(@rng.below(12))
    1 => (1 << 52) - size - u64(@rng.below(4))
    else => u64(@rng.below(1 << 51))
  }

  segment = @memory.create_segment("{@rng.next()}", size)
  if @plain.mappings.any(other => other.start < start + size and start < other.start + other.size) {
    expect @memory.attach(@task, segment, start * 4096) fails :overlap
  } else {
    @memory.attach(@task, segment, start * 4096)
    @plain.mappings.push(Mapping { start, size, segment })
  }
}

fn Pair.destroy(edit self) {
  if @plain.mappings.is_empty() { return }
  mapping = @plain.mappings.remove(@rng.below(@plain.mappings.size))
  @memory.detach(@task, mapping.start * 4096)
  @memory.destroy_segment(mapping.segment)
  @plain.destroy(mapping.segment)
}

// Picks an address near the edge of a page, in or just outside an attachment. It favors the first
// attachments, so that reads often meet writes.
fn Pair.any_address(edit self) -> u64 {
  if @plain.mappings.is_empty() { return @rng.next() }
  among = if @rng.below(2) == 0 { min(2, @plain.mappings.size) } else { @plain.mappings.size }
  mapping = @plain.mappings[@rng.below(among)]
  page = mapping.start + u64(@rng.below(Int(mapping.size) + 1))
  page *% 4096 +% u64(@rng.below(24)) -% 12
}

fn Pair.any_bytes(edit self) -> List<u8> {
  size = @rng.below(if @rng.below(100) == 0 { 9000 } else { 19 })
  limit = if @rng.below(4) == 0 { 1 } else { 256 }
  List.filled_by(size, _ => u8(@rng.below(limit)))
}

fn Pair.step(edit self) {
  address = @any_address()
  match @rng.below(20) {
    0 => @attach()
    1 => @destroy()
    2..=4 => {
      frame = u32(@rng.below(@memory.frame_count()))
      expect @memory.frame_bytes(frame)
        == (@plain.held.first_where(held => held.frame == frame)?.bytes
          else List.filled(4096, u8(0)))
      expect @memory.evict(frame) == @plain.evict(frame)
    }
    5 => {
      expected = outcome(() => @plain.touch(address))
      expect outcome(() => @memory.touch(@task, address)) == expected
    }
    6..=12 => {
      var seen = @any_bytes()
      var expected = copy seen
      expect refusal_of(() => @memory.read(@task, address, edit seen))
        == refusal_of(() => @plain.read(address, edit expected))
      expect seen == expected
    }
    else => {
      bytes = @any_bytes()
      expected = refusal_of(() => @plain.write(address, bytes))
      expect refusal_of(() => @memory.write(@task, address, bytes)) == expected
    }
  }

  expect outcome(() => @memory.translate(@task, address))
    == outcome(() => @plain.translate(address))
  expect @memory.free_frames() == @plain.free.size
}

test "every answer is the plain version's" (seed: u64) {
  var rng = random.new(seed)
  frame_count = 1 + rng.below(24)
  attachments = rng.below(100)
  var memory = Memory.new(frame_count, seed)
  task = memory.create_task()
  plain = Plain { free: List.filled_by(frame_count, n => u32(frame_count - 1 - n)) }
  var pair = Pair { memory, task, plain, rng }
  for _ in 0..attachments { pair.attach() }
  for _ in 0..150 { pair.step() }
  expect pair.memory.report().frames_in_use() == pair.plain.held.size
}
