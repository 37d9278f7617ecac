// The inverted page table itself. Entry n says which page frame n holds, and a page is found by
// hashing it to an anchor and following a chain that runs through the entries.

import ./report { Report }

// Ends a list of frames. Links are 32 bits wide, so this is also the most frames that a table has.
pub const no_frame: u32 = 0xffff_ffff

// With two, a lookup in a full table reads 1.25 entries on average if it hits, and 0.5 if it
// misses.
const anchors_per_frame = 2

// Marks a free frame's entry. A real page number has at most 52 bits.
const no_page: u64 = 0xffff_ffff_ffff_ffff

// Chains are counted as they change, up to this length. Chance alone seldom makes one half as long.
const counted_length = 16

const golden_ratio: u64 = 0x9e37_79b9_7f4a_7c15

pub type FrameCount = Int where 1 <= it <= 0xffff_ffff
pub type PageNumber = u64 where it < 1 << 52

// Four of these fit in a cache line. `next` continues the hash chain, or else the free list.
type Entry { page: u64, segment: u32, next: u32 }

// A frame's neighbors in its segment's list. Lookups don't read these, so they aren't in Entry.
type Siblings { previous: u32 = no_frame, next: u32 = no_frame }

// The sizes of the types above, which a test compares with what a table really allocates.
const anchor_bytes = 4
const entry_bytes = 16
const siblings_bytes = 8

// Heads the list of the frames that a segment holds. With it, removing a segment's entries takes
// time for those alone, and not for the whole table or for each page that the segment spans.
pub type Residents { pub readonly segment: u32, first: u32 }

pub fn Residents.new(segment: u32) -> Residents { Residents { segment, first: no_frame } }

// Returns the frame that the segment was given last, of those that it still has.
pub fn Residents.newest(self) -> u32? {
  if @first == no_frame { none } else { @first }
}

pub type FrameTable {
  seed: u64,
  anchors: List<u32>,
  entries: List<Entry>,
  siblings: List<Siblings>,
  // Item n is the number of chains that have more than n entries.
  chains_over: [Int; counted_length],
  first_free: u32,
  pub readonly free_count: Size,
}
  // The table never grows.
  claim every method {
    @entries.size == old @entries.size
      and @anchors.size == old @anchors.size
      and @siblings.size == old @siblings.size
  }

pub fn FrameTable.new(frame_count: FrameCount, seed: u64) -> FrameTable {
  claim result.frame_count() == frame_count and result.bytes() == 32 * frame_count

  FrameTable {
    seed,
    anchors: List.filled(frame_count * anchors_per_frame, no_frame),
    entries: List.filled_by(frame_count, frame => {
      free_entry(if frame + 1 < frame_count { u32(frame + 1) } else { no_frame })
    }),
    siblings: List.filled(frame_count, Siblings {}),
    chains_over: [0; counted_length],
    first_free: 0,
    free_count: frame_count,
  }
}

fn free_entry(next: u32) -> Entry { Entry { page: no_page, segment: 0, next } }

pub fn FrameTable.frame_count(self) -> Size { @entries.size }

pub fn FrameTable.bytes(self) -> Int {
  @anchors.size * anchor_bytes + @entries.size * entry_bytes + @siblings.size * siblings_bytes
}

// Returns the segment and the page that a frame holds, or none if it's free.
pub fn FrameTable.occupant(self, frame: u32) -> (u32, PageNumber)? {
  entry = @entries[frame]
  if entry.page == no_page { none } else { (entry.segment, entry.page) }
}

pub spec fn FrameTable.holds(self, frame: u32, segment: u32, page: PageNumber) -> Bool {
  frame < @entries.size and @entries[frame].segment == segment and @entries[frame].page == page
}

// Whether every page of an earlier table is in the same frame now, apart from the one in `freed`.
spec fn FrameTable.keeps_pages(self, earlier: FrameTable, freed: u32?) -> Bool {
  @entries.size == earlier.entries.size and every frame in 0..@entries.size {
    if earlier.entries[frame].page != no_page and not (freed is some(gone) and gone == frame) {
      @entries[frame].page == earlier.entries[frame].page
        and @entries[frame].segment == earlier.entries[frame].segment
    }
  }
}

// Returns the frame that holds a segment's page.
pub fn FrameTable.find(self, segment: u32, page: PageNumber) -> u32? {
  claim if result is some(found) { @holds(found, segment, page) }

  var frame = @anchors[@anchor_of(segment, page)]
  while frame != no_frame {
    entry = @entries[frame]
    if entry.page == page and entry.segment == segment { return frame }
    frame = entry.next
  }

  none
}

// Returns the page's frame, and gives it a free one if it has none. Returns none if none is free.
pub fn FrameTable.find_or_insert(edit self, edit residents: Residents, page: PageNumber) -> u32? {
  claim if result is some(found) { @holds(found, residents.segment, page) }
  claim @keeps_pages(old self, none)
  claim never allocates

  segment = residents.segment
  anchor = @anchor_of(segment, page)
  var length = 0, last = no_frame, frame = @anchors[anchor]
  while frame != no_frame {
    entry = @entries[frame]
    if entry.page == page and entry.segment == segment { return frame }
    (last, frame) = (frame, entry.next)
    length += 1
  }

  frame = @first_free
  if frame == no_frame { return none }
  if @entries[frame].page != no_page { panic("the free list has only free frames") }
  @first_free = @entries[frame].next
  @free_count -= 1

  // A new page goes last, so that long-lived pages, such as shared ones, take a single probe.
  @entries[frame] = Entry { page, segment, next: no_frame }
  if last == no_frame { @anchors[anchor] = frame } else { @entries[last].next = frame }
  if length < counted_length { @chains_over[length] += 1 }

  @siblings[frame] = Siblings { next: residents.first }
  if residents.first != no_frame { @siblings[residents.first].previous = frame }
  residents.first = frame
  frame
}

// Frees one of a segment's frames.
pub fn FrameTable.remove(edit self, edit residents: Residents, frame: u32) {
  require @occupant(frame) is some((segment, _)) and segment == residents.segment

  claim @keeps_pages(old self, frame)
  claim never allocates

  @leave_chain(frame)

  Siblings { previous, next } = @siblings[frame]
  if previous == no_frame { residents.first = next } else { @siblings[previous].next = next }
  if next != no_frame { @siblings[next].previous = previous }

  @entries[frame] = free_entry(@first_free)
  @first_free = frame
  @free_count += 1
}

pub fn FrameTable.report(self) -> Report {
  Report.new(@entries.size, @bytes(), @counted_chains() else @walked_chains())
}

// Returns the number of chains of each length, or none if one is too long to have been counted.
fn FrameTable.counted_chains(self) -> List<Int>? {
  longest = try @chains_over.find(0)
  List.filled_by(longest + 1, length => {
    at_least = if length == 0 { @anchors.size } else { @chains_over[length - 1] }
    at_least - @chains_over[length]
  })
}

fn FrameTable.walked_chains(self) -> List<Int> {
  var chains_by_length: List<Int> = [0]
  for first in @anchors {
    var length = 0, frame = first
    while frame != no_frame {
      length += 1
      frame = @entries[frame].next
    }

    chains_by_length.grow_to(length + 1, 0)
    chains_by_length[length] += 1
  }

  chains_by_length
}

fn FrameTable.leave_chain(edit self, frame: u32) {
  Entry { page, segment, next } = @entries[frame]
  anchor = @anchor_of(segment, page)
  if @anchors[anchor] == frame { @anchors[anchor] = next }

  var length = 0, other = @anchors[anchor]
  while other != no_frame {
    if @entries[other].next == frame { @entries[other].next = next }
    other = @entries[other].next
    length += 1
  }

  if length < counted_length { @chains_over[length] -= 1 }
}

// The classic hash, segment xor page, piles up pages that are a power of two apart, and segments
// that are laid out alike. This one spreads those as well as chance would. Without its last
// multiplication, runs of pages in neighboring segments collide measurably more often.
fn FrameTable.anchor_of(self, segment: u32, page: u64) -> Int {
  key = folded_product(page ^ @seed, golden_ratio) ^ (u64(segment) *% 0xa076_1d64_78bd_642f)
  hash = folded_product(key, 0xd6e8_feb8_6659_fd93) *% golden_ratio

  // This scales the hash to any number of anchors, with no division.
  Int(hash.mul_high(u64(@anchors.size)))
}

fn folded_product(a: u64, b: u64) -> u64 { (a *% b) ^ a.mul_high(b) }
