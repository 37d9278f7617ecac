// The part of the TLB for pages that are far into a segment, which are likely to be scattered. Each
// segment's go in one small window of a fixed list. So they can all be prefetched, and a segment
// with many of them can't push out those of many others.

import ./frames { FrameCount, PageNumber }

const ways = 4
const window_bits = 6
const sets_per_cache_line = 2

// A slot holds page * frame_count + frame. It needn't say which segment it's for, since no two that
// have slots put the same page in the same set. Page 0 is never far.
const empty: u64 = 0

// The distance between the slots or windows of segments whose numbers are neighbors.
pub type Spacing = u64 where it < 1 << 30

pub type FarTlb {
  sets: List<[u64; ways]>,
  spacing: Spacing,
  frame_count: u32,
  // Pages from here on don't fit in a slot, and are left to the table.
  page_limit: u64,
  next_victim: u8,
} where sets.size.is_power_of_two() and spacing % 2 == 1

pub fn FarTlb.new(frame_count: FrameCount, set_count: Size, spacing: Spacing) -> FarTlb {
  FarTlb {
    sets: List.filled(set_count, [empty; ways]),
    spacing,
    frame_count: u32(frame_count),
    page_limit: u64.max_value() / u64(frame_count),
    next_victim: 0,
  }
}

pub inline fn FarTlb.find(self, segment: u32, page: PageNumber) -> u32? {
  set = @sets[try @position(segment, page)]
  first = page * u64(@frame_count)

  // For any other page's slot, the difference is too large or wraps around.
  frame = min(min(set[0] -% first, set[1] -% first), min(set[2] -% first, set[3] -% first))
  if frame < @frame_count { u32(frame) } else { none }
}

pub fn FarTlb.remember(edit self, segment: u32, page: PageNumber, frame: u32) {
  require frame < @frame_count

  at = @position(segment, page) else return
  slot = page * u64(@frame_count) + frame
  for way in 0..ways {
    if @sets[at][way] == empty {
      @sets[at][way] = slot
      return
    }
  }

  @next_victim +%= 1
  @sets[at][@next_victim % ways] = slot
}

pub fn FarTlb.forget(edit self, segment: u32, page: PageNumber) {
  at = @position(segment, page) else return
  first = page * u64(@frame_count)
  for edit slot in @sets[at] {
    slot = if slot -% first < @frame_count { empty } else { slot }
  }
}

// Starts to load a segment's window into the processor's cache.
pub fn FarTlb.prefetch(self, segment: u32) {
  for offset in 0..u64(1 << window_bits) by sets_per_cache_line {
    @sets.prefetch(@in_window(segment, offset))
  }
}

inline fn FarTlb.position(self, segment: u32, page: PageNumber) -> Int? {
  if not 0 < page < @page_limit or segment >= u64(@sets.size) { return none }
  @in_window(segment, (page *% 0x9e37_79b9_7f4a_7c15) >> (64 - window_bits))
}

inline fn FarTlb.in_window(self, segment: u32, offset: u64) -> Int {
  Int((offset + u64(segment) * @spacing) & (u64(@sets.size) - 1))
}
