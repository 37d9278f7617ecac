// The inverted page table itself. Entry n says which page frame n holds, and a page is found by
// hashing it to an anchor and following a chain that runs through the entries.

// Ends a list of frames. Links are 32 bits wide, so this is also the most frames that a table has.
const no_frame: u32 = 0xffff_ffff

// With two, a lookup in a full table reads 1.25 entries on average if it hits, and 0.5 if it
// misses.
const anchors_per_frame = 2

// Marks a free frame's entry. A real page number has at most 52 bits.
const no_page: u64 = 0xffff_ffff_ffff_ffff

pub type FrameCount = Int where 1 <= it <= 0xffff_ffff
pub type PageNumber = u64 where it < 1 << 52

// Four of these fit in a cache line. `next` continues the hash chain, or else the free list.
type Entry { page: u64, segment: u32, next: u32 }

pub type FrameTable {
  seed: u64,
  anchors: List<u32>,
  entries: List<Entry>,
  first_free: u32,
  pub readonly free_count: Size,
}
  // The table never grows.
  claim every method {
    @entries.size == old @entries.size and @anchors.size == old @anchors.size
  }

pub fn FrameTable.new(frame_count: FrameCount, seed: u64) -> FrameTable {
  FrameTable {
    seed,
    anchors: List.filled(frame_count * anchors_per_frame, no_frame),
    entries: List.filled_by(frame_count, frame => {
      free_entry(if frame + 1 < frame_count { u32(frame + 1) } else { no_frame })
    }),
    first_free: 0,
    free_count: frame_count,
  }
}

fn free_entry(next: u32) -> Entry { Entry { page: no_page, segment: 0, next } }

// Returns the frame that holds a segment's page.
pub fn FrameTable.find(self, segment: u32, page: PageNumber) -> u32? {
  claim if result is some(found) {
    @entries[found].segment == segment and @entries[found].page == page
  }

  var frame = @anchors[@anchor_of(segment, page)]
  while frame != no_frame {
    entry = @entries[frame]
    if entry.page == page and entry.segment == segment { return frame }
    frame = entry.next
  }

  none
}

// Returns the page's frame, and gives it a free one if it has none. Returns none if none is free.
pub fn FrameTable.find_or_insert(edit self, segment: u32, page: PageNumber) -> u32? {
  claim never allocates

  if @find(segment, page) is some(found) { return found }
  frame = @first_free
  if frame == no_frame { return none }
  @first_free = @entries[frame].next
  @free_count -= 1

  anchor = @anchor_of(segment, page)
  @entries[frame] = Entry { page, segment, next: @anchors[anchor] }
  @anchors[anchor] = frame
  frame
}

// Frees a frame that's in use.
pub fn FrameTable.remove(edit self, frame: u32) {
  claim never allocates

  Entry { page, segment, next } = @entries[frame]
  anchor = @anchor_of(segment, page)
  if @anchors[anchor] == frame {
    @anchors[anchor] = next
  } else {
    var previous = @anchors[anchor]
    while @entries[previous].next != frame { previous = @entries[previous].next }
    @entries[previous].next = next
  }

  @entries[frame] = free_entry(@first_free)
  @first_free = frame
  @free_count += 1
}

// The classic hash, segment xor page, piles up pages that are a power of two apart, and segments
// that are laid out alike. Two rounds of multiplying spread those as well as chance would.
fn FrameTable.anchor_of(self, segment: u32, page: u64) -> Int {
  mixed_page = folded_product(page ^ @seed, 0x9e37_79b9_7f4a_7c15)
  hash = folded_product(mixed_page ^ u64(segment), 0xd6e8_feb8_6659_fd93)

  // This scales the hash to any number of anchors, with no division.
  Int(hash.mul_high(u64(@anchors.size)))
}

fn folded_product(a: u64, b: u64) -> u64 { (a *% b) ^ a.mul_high(b) }
