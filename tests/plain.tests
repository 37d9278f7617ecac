// Compares the package's answers with those of a plain version, which searches lists and moves one
// byte at a time. Unlike model.tests, it says which frame each page gets, has tasks with dozens of
// attachments, reads and writes ranges of any size, pages to swap, gives segments owners, and frees
// enough pages to shrink their pool.

import pagetable { Location, Memory, Page, Refusal, Segment, Task, Totals }
import random
import sim
import ./helpers { refusal_of }

type Mapping { start: u64, size: u64, segment: Segment }
type Held { page: Page, frame: u32, bytes: List<u8>, is_marked: Bool = false, pins: Int = 0 }
type Swapped { page: Page, bytes: List<u8> }

// `mappings` are those of the task that's running. `held` has the oldest page first, and the last
// of `free` is the next frame.
type Plain {
  mappings: List<Mapping> = [],
  held: List<Held> = [],
  free: List<u32>,
  swap_pages: Int,
  swapped: List<Swapped> = [],
  hand: u32 = 0,
  totals: Totals = Totals {},
}

fn Plain.frame_count(self) -> Int { @held.size + @free.size }

fn Plain.page_at(self, address: u64, plus: Int = 0) -> Page fails Refusal {
  page = (address.checked_add(u64(plus)) else fail :not_attached) / 4096
  found = @mappings.first_where(mapping => mapping.start <= page < mapping.start + mapping.size)
    else fail :not_attached
  Page { segment: found.segment, index: page - found.start }
}

fn Plain.position(self, page: Page) -> Int? { @held.find_where(held => held.page == page) }

fn Plain.translate(self, address: u64) -> Location? fails Refusal {
  at = try @position(@page_at(address))
  Location { frame: @held[at].frame, offset: Int(address % 4096) }
}

fn Plain.slot(self, page: Page) -> Int? { @swapped.find_where(swapped => swapped.page == page) }

fn Plain.is_new(self, page: Page) -> Bool { @position(page) is none and @slot(page) is none }

fn Plain.byte_of(self, page: Page, offset: Int) -> u8 {
  if @position(page) is some(at) { return @held[at].bytes[offset] }
  if @slot(page) is some(at) { @swapped[at].bytes[offset] } else { 0 }
}

fn Plain.check_room(self, pages: [Page]) fails Refusal {
  var new_pages = List<Page>()
  for page in pages {
    if @is_new(page) { new_pages.push_unique(page) }
  }

  if @held.size + @swapped.size + new_pages.size > @frame_count() + @swap_pages {
    fail :out_of_frames
  }
}

fn Plain.run_clock(edit self) -> u32 {
  loop {
    frame = @hand
    @hand = u32((frame + 1) % @frame_count())
    at = @held.find_where(held => held.frame == frame) else panic("no frame is free")
    if @held[at].pins > 0 { continue }
    if replace(edit @held[at].is_marked, false) { continue }
    victim = @held.remove(at)
    @swapped.push(Swapped { page: victim.page, bytes: victim.bytes })
    @totals.pages_out += 1
    return frame
  }
}

// Returns where the page is in `held`.
fn Plain.use(edit self, page: Page) -> Int {
  at = @position(page) else @give_frame(page)
  @held[at].is_marked = true
  at
}

fn Plain.give_frame(edit self, page: Page) -> Int {
  frame = @free.pop() else @run_clock()
  if @slot(page) is some(at) {
    @held.push(Held { page, frame, bytes: @swapped.remove(at).bytes })
    @totals.pages_in += 1
  } else {
    @held.push(Held { page, frame, bytes: List.filled(4096, u8(0)) })
    @totals.new_pages += 1
  }

  @held.size - 1
}

fn Plain.touch(edit self, address: u64) -> Location fails Refusal {
  page = @page_at(address)
  @check_room([page])
  at = @use(page)
  Location { frame: @held[at].frame, offset: Int(address % 4096) }
}

fn Plain.pin(edit self, address: u64) -> Location fails Refusal {
  page = @page_at(address)
  others = @held.count(held => held.pins > 0 and held.page != page)
  if others + 1 == @frame_count() { fail :all_pinned }
  location = @touch(address)
  at = @position(page) else panic("it was just touched")
  @held[at].pins += 1
  location
}

fn Plain.unpin(edit self, address: u64) fails Refusal {
  at = @position(@page_at(address)) else fail :not_pinned
  if @held[at].pins == 0 { fail :not_pinned }
  @held[at].pins -= 1
}

fn Plain.read(self, address: u64, edit buffer: [u8]) fails Refusal {
  pages = List.filled_by(buffer.size, n => @page_at(address, n))
  for n, page in pages { buffer[n] = @byte_of(page, Int((address + u64(n)) % 4096)) }
}

fn Plain.load(edit self, address: u64, edit buffer: [u8]) fails Refusal {
  pages = List.filled_by(buffer.size, n => @page_at(address, n))
  for n, page in pages {
    if not @is_new(page) { _ = @use(page) }
    buffer[n] = @byte_of(page, Int((address + u64(n)) % 4096))
  }
}

fn Plain.write(edit self, address: u64, bytes: [u8]) fails Refusal {
  pages = List.filled_by(bytes.size, n => @page_at(address, n))
  @check_room(pages)
  for n, page in pages {
    at = @use(page)
    @held[at].bytes[Int((address + u64(n)) % 4096)] = bytes[n]
  }
}

fn Plain.evict(edit self, frame: u32) -> Page? {
  at = try @held.find_where(held => held.frame == frame)
  @free.push(frame)
  @held.remove(at).page
}

fn Plain.destroy(edit self, segment: Segment) {
  for held in reverse @held.filter(held => held.page.segment == segment) { _ = @evict(held.frame) }
  @swapped.retain(swapped => swapped.page.segment != segment)
}

type Outcome<T: Owned> = returned(T) | refused(Refusal)

fn outcome<T: Owned>(call: fn() -> T fails Refusal) -> Outcome<T> {
  :returned(call() catch refusal { return :refused(refusal) })
}

type Waiting { task: Task, mappings: List<Mapping> = [] }
type Ownership { segment: Segment, name: Text, owner: Task }

// `owned` has the live segments that have an owner. New ones get one only if `has_owners`.
type Pair {
  memory: Memory,
  task: Task,
  waiting: List<Waiting> = [],
  has_owners: Bool = false,
  owned: List<Ownership> = [],
  plain: Plain,
  rng: random.Rng,
}

fn Pair.new(frame_count: Int, seed: u64, take rng: random.Rng, swap_pages: Int = 0) -> Pair {
  var memory = Memory.new(frame_count, seed, swap_pages)
  task = memory.create_task()
  plain = Plain { free: List.filled_by(frame_count, n => u32(frame_count - 1 - n)), swap_pages }
  Pair { memory, task, plain, rng }
}

fn Pair.switch_task(edit self) {
  @waiting.push(Waiting { task: @task, mappings: @plain.mappings })
  next = @waiting.remove(0)
  (@task, @plain.mappings) = (next.task, next.mappings)
}

fn Pair.attach_new(edit self) {
  size = u64(1 + @rng.below(if @rng.below(8) == 0 { 40 } else { 3 }))
  @attach(@create_segment("{@rng.next()}", size), size)
}

fn Pair.live_tasks(self) -> List<Task> { @waiting.map(other => other.task) + [@task] }

// The owner may be any live task.
fn Pair.create_segment(edit self, name: Str, size: u64) -> Segment {
  if not @has_owners or @rng.below(4) == 0 { return @memory.create_segment(name, size) }
  owner = @rng.choice(@live_tasks()) else panic("one is running")
  segment = @memory.create_segment(name, size, owner)
  @owned.push(Ownership { segment, name, owner })
  segment
}

// Segments lie side by side at both ends of the address space, and are scattered between them.
fn Pair.attach(edit self, segment: Segment, size: u64) {
  start = match @rng.below(3) {
    0 => u64(@rng.below(12))
    1 => (1 << 52) - size - u64(@rng.below(4))
    else => u64(@rng.below(1 << 51))
  }

  if @plain.mappings.any(other => other.start < start + size and start < other.start + other.size) {
    expect @memory.attach(@task, segment, start * 4096) fails :overlap
  } else {
    @memory.attach(@task, segment, start * 4096)
    @plain.mappings.push(Mapping { start, size, segment })
  }
}

fn Pair.detach(edit self) {
  if @plain.mappings.is_empty() { return }
  mapping = @plain.mappings.remove(@rng.below(@plain.mappings.size))
  @memory.detach(@task, mapping.start * 4096)
  @clean_up([mapping.segment])
}

fn Pair.is_attached(self, segment: Segment) -> Bool {
  mappings = @plain.mappings + @waiting.flat_map(other => other.mappings)
  mappings.any(mapping => mapping.segment == segment)
}

// Follows a detach or a task's end. Of the segments that were detached and are still there, it
// tries to destroy those with no owner, and some of the others.
fn Pair.clean_up(edit self, detached: [Segment]) {
  gone = @follow_abandoned()
  for segment in detached {
    if gone.has(segment) {
      expect @memory.destroy_segment(segment) fails :no_such_segment
    } else if not @owned.any(it => it.segment == segment) or @rng.below(2) == 0 {
      @try_to_destroy(segment)
    }
  }
}

// Destroys the plain version's segments whose owner has ended and that no task has attached, and
// returns them. Their order isn't promised, so it's learned from how a copy reuses their numbers.
fn Pair.follow_abandoned(edit self) -> List<Segment> {
  gone = @owned
    .filter(it => not @live_tasks().has(it.owner) and not @is_attached(it.segment))
    .map(it => it.segment)
  for it in @owned {
    expect @memory.find_segment(it.name) == if gone.has(it.segment) { none } else { it.segment }
  }

  if gone.is_empty() { return gone }
  var probe = copy @memory
  reused = List.filled_by(gone.size, n => probe.create_segment("probe {n}", 1).number())
  expect reused.sorted() == gone.map(segment => segment.number()).sorted()
  for number in reverse reused {
    @destroy(gone.first_where(segment => segment.number() == number) else panic("it's one of them"))
  }

  gone
}

fn Pair.try_to_destroy(edit self, segment: Segment) {
  if @is_attached(segment) {
    expect @memory.destroy_segment(segment) fails :still_attached
  } else {
    @memory.destroy_segment(segment)
    @destroy(segment)
  }
}

fn Pair.destroy(edit self, segment: Segment) {
  @plain.destroy(segment)
  @owned.retain(it => it.segment != segment)
}

// Picks an address near the edge of a page, in or just outside an attachment. It favors the first
// attachments, so that reads often meet writes.
fn Pair.any_address(edit self) -> u64 {
  if @plain.mappings.is_empty() { return @rng.next() }
  among = if @rng.below(2) == 0 { min(2, @plain.mappings.size) } else { @plain.mappings.size }
  mapping = @plain.mappings[@rng.below(among)]
  page = mapping.start + u64(@rng.below(Int(mapping.size) + 1))
  page *% 4096 +% u64(@rng.below(24)) -% 12
}

fn Pair.any_bytes(edit self) -> List<u8> {
  size = @rng.below(if @rng.below(100) == 0 { 9000 } else { 19 })
  limit = if @rng.below(4) == 0 { 1 } else { 256 }
  List.filled_by(size, _ => u8(@rng.below(limit)))
}

fn Pair.step(edit self) {
  address = @any_address()
  match @rng.below(26) {
    0 => @attach_new()
    1 => @detach()
    2..=4 => {
      frame = u32(@rng.below(@memory.frame_count()))
      expect @memory.frame_bytes(frame)
        == (@plain.held.first_where(held => held.frame == frame)?.bytes
          else List.filled(4096, u8(0)))
      expect @memory.evict(frame) == @plain.evict(frame)
    }
    5 => {
      expected = outcome(() => @plain.touch(address))
      expect outcome(() => @memory.touch(@task, address)) == expected
    }
    6..=12 => {
      var seen = @any_bytes()
      var expected = copy seen
      expect refusal_of(() => @memory.read(@task, address, edit seen))
        == refusal_of(() => @plain.read(address, edit expected))
      expect seen == expected
    }
    13..=15 => {
      var seen = @any_bytes()
      var expected = copy seen
      expect refusal_of(() => @memory.load(@task, address, edit seen))
        == refusal_of(() => @plain.load(address, edit expected))
      expect seen == expected
    }
    16 => {
      expected = outcome(() => @plain.pin(address))
      expect outcome(() => @memory.pin(@task, address)) == expected
    }
    17..=18 => {
      expected = refusal_of(() => @plain.unpin(address))
      expect refusal_of(() => @memory.unpin(@task, address)) == expected
    }
    else => @write(address, @any_bytes())
  }

  expect outcome(() => @memory.translate(@task, address))
    == outcome(() => @plain.translate(address))
  expect @memory.free_frames() == @plain.free.size
  paging = @memory.report().paging
  expect paging.totals == @plain.totals and paging.swap_in_use == @plain.swapped.size
  expect paging.pinned_pages == @plain.held.count(held => held.pins > 0)
  for held in @plain.held { expect @memory.pin_count(held.frame) == held.pins }
  for frame in @plain.free { expect @memory.pin_count(frame) == 0 }
}

test "every answer is the plain version's" (seed: u64) {
  var rng = random.new(seed)
  frame_count = 1 + rng.below(24)
  attachments = rng.below(100)
  var pair = Pair.new(frame_count, seed, rng)
  for _ in 0..attachments { pair.attach_new() }
  for _ in 0..200 { pair.step() }
  expect pair.memory.report().frames_in_use() == pair.plain.held.size
}

// Starts a task that attaches most of what the running one has, at other addresses, and runs it.
fn Pair.start_sharer(edit self) {
  shared = @plain.mappings
  @waiting.insert(0, Waiting { task: @memory.create_task() })
  @switch_task()
  for mapping in shared {
    if @rng.below(8) > 0 { @attach(mapping.segment, mapping.size) }
  }
}

// Ends the running task, and cleans up the segments that it had.
fn Pair.end_task(edit self) {
  @memory.end_task(@task)
  @switch_task()
  ended = @waiting.pop() else panic("the task that ran last waits last")
  var segments = List<Segment>()
  for mapping in ended.mappings { segments.push_unique(mapping.segment) }
  @clean_up(segments)
}

fn Pair.write(edit self, address: u64, bytes: [u8]) {
  expected = refusal_of(() => @plain.write(address, bytes))
  expect refusal_of(() => @memory.write(@task, address, bytes)) == expected
}

// Writes to one of the running task's attachments, with a mark on each page that no other has.
fn Pair.mark_pages(edit self, mapping: Mapping) {
  for page in mapping.start..mapping.start + mapping.size {
    @write(page * 4096, @rng.next().le_bytes())
  }
}

// Compares each page of each task, and the whole of each frame that's in use.
fn Pair.compare_all(edit self) {
  for _ in 0..=@waiting.size {
    for mapping in @plain.mappings {
      for page in mapping.start..mapping.start + mapping.size {
        plain_page = @plain.page_at(page * 4096)
        held = @plain.position(plain_page)
        var seen = [u8(0xee); 8]
        @memory.read(@task, page * 4096, edit seen)
        expect seen[..] == List.filled_by(8, offset => @plain.byte_of(plain_page, offset))
        expect @memory.translate(@task, page * 4096)?.frame == held.map(at => @plain.held[at].frame)
      }
    }

    @switch_task()
  }

  for held in @plain.held {
    expect @memory.occupant(held.frame) == held.page
    expect @memory.frame_bytes(held.frame) == held.bytes
  }
}

test "sharers that page in a few frames get the plain answers" (seed: u64) {
  var rng = random.new(seed)
  (frame_count, swap_pages) = (1 + rng.below(6), 1 + rng.below(12))
  var pair = Pair.new(frame_count, seed, rng, swap_pages)
  for _ in 0..2 {
    while pair.plain.mappings.size < 6 { pair.attach_new() }
    pair.start_sharer()
    for _ in 0..150 {
      if pair.rng.below(5) == 0 { pair.switch_task() }
      pair.step()
    }

    pair.compare_all()
    pair.end_task()
  }
}

test "sharers that own segments, and end in any order, get the plain answers" (seed: u64) {
  var rng = random.new(seed)
  (frame_count, swap_pages) = (1 + rng.below(8), rng.below(12))
  var pair = Pair { ..Pair.new(frame_count, seed, rng, swap_pages), has_owners: true }
  pair.start_sharer()
  for _ in 0..8 {
    while pair.plain.mappings.size < 5 { pair.attach_new() }
    pair.start_sharer()
    for _ in 0..40 {
      if pair.rng.below(5) == 0 { pair.switch_task() }
      pair.step()
    }

    pair.end_task()
    pair.compare_all()
  }

  // Once all of those tasks have ended, nothing is left.
  pair.waiting.push(Waiting { task: pair.memory.create_task() })
  while not pair.waiting.is_empty() { pair.end_task() }
  expect pair.owned.is_empty() and pair.memory.free_frames() == frame_count
  expect pair.memory.report().paging.swap_in_use == 0
}

fn Pair.host_bytes(self) -> Int {
  sim.bytes_allocated(() => { _ = copy @memory })
}

test "sharers with many attachments get the plain answers as their pool shrinks" (seed: u64) {
  shrink_twice(Pair.new(600, seed, random.new(seed)))
}

test "sharers that are mostly in swap get the plain answers as their pool shrinks" (seed: u64) {
  shrink_twice(Pair.new(20, seed, random.new(seed), swap_pages: 580))
}

fn shrink_twice(take pair: Pair) {
  while pair.plain.mappings.size < 40 { pair.attach_new() }
  for _ in 0..2 {
    // These pages take the first blocks, so freeing them moves those that are written later.
    scratch = Mapping {
      start: 1 << 51,
      size: 400,
      segment: pair.memory.create_segment("scratch", 400),
    }

    pair.start_sharer()
    while pair.plain.mappings.size < 30 { pair.attach_new() }
    pair.memory.attach(pair.task, scratch.segment, scratch.start * 4096)
    pair.plain.mappings.push(scratch)
    pair.mark_pages(scratch)
    pair.start_sharer()
    for mapping in copy pair.plain.mappings {
      if mapping.size <= 3 { pair.mark_pages(mapping) }
    }

    before = pair.host_bytes()
    if pair.rng.below(2) == 0 {
      for held in pair.plain.held.filter(held => held.page.segment == scratch.segment) {
        expect pair.memory.evict(held.frame) == pair.plain.evict(held.frame)
      }
    }

    // The two newest tasks are the only ones that may have the scratch segment.
    pair.end_task()
    for _ in 0..pair.waiting.size { pair.switch_task() }
    pair.end_task()
    expect pair.host_bytes() < before - 200 * 4096
    pair.compare_all()

    pair.start_sharer()
    for _ in 0..130 {
      if pair.rng.below(5) == 0 { pair.switch_task() }
      pair.step()
    }

    pair.compare_all()
  }
}
