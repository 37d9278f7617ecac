// The part of the TLB for pages that are far into a segment, which are likely to be scattered. Each
// segment's go in one small window of a fixed list. So they can all be prefetched, and a segment
// with many of them can't push out those of many others.

import ./frames { FrameCount, Mapping, PageNumber }

const ways = 4
const set_bytes = 8 * ways
const window_bits = 6
const sets_per_cache_line = 2

// A slot holds page * frame_count + frame. It needn't say which segment it's for, since no two that
// have slots put the same page in the same set. Page 0 is never far.
const empty: u64 = 0

// The distance between the slots or windows of segments whose numbers are neighbors.
pub type Spacing = u64 where it < 1 << 30

pub type FarTlb {
  sets: List<[u64; ways]>,
  spacing: Spacing,
  frame_count: u32,
  // Pages from here on don't fit in a slot, and are left to the table.
  page_limit: u64,
  next_victim: u8,
} where sets.size.is_power_of_two() and spacing % 2 == 1
  claim @frame_count > 0 and @page_limit * @frame_count <= u64.max_value()

pub fn FarTlb.new(frame_count: FrameCount, set_count: Size, spacing: Spacing) -> FarTlb {
  claim every entry: Mapping { not result.has(entry) }

  FarTlb {
    sets: List.filled(set_count, [empty; ways]),
    spacing,
    frame_count: u32(frame_count),
    page_limit: u64.max_value() / u64(frame_count),
    next_victim: 0,
  }
}

pub fn FarTlb.bytes(self) -> Int { @sets.size * set_bytes }

pub spec fn FarTlb.has(self, entry: Mapping) -> Bool {
  entry.frame < @frame_count
    and @position(entry.segment, entry.page) is some(at)
    and any way in 0..ways { @sets[at][way] == entry.page * @frame_count + entry.frame }
}

pub inline fn FarTlb.find(self, segment: u32, page: PageNumber) -> u32? {
  claim if result is some(found) { @has(Mapping { segment, page, frame: found }) }

  set = @sets[try @position(segment, page)]
  first = page * u64(@frame_count)

  // For any other page's slot, the difference is too large or wraps around.
  frame = min(min(set[0] -% first, set[1] -% first), min(set[2] -% first, set[3] -% first))
  if frame < @frame_count { u32(frame) } else { none }
}

pub fn FarTlb.remember(edit self, segment: u32, page: PageNumber, frame: u32) {
  require frame < @frame_count

  claim every entry: Mapping {
    if @has(entry) {
      (old self).has(entry) or entry == Mapping { segment, page, frame }
    }
  }

  at = @position(segment, page) else return
  slot = page * u64(@frame_count) + frame

  // The new slot can't be taken for any other page's.
  prove every entry: Mapping {
    if entry.frame < @frame_count
        and entry.page * @frame_count + entry.frame == slot
        and @position(entry.segment, entry.page) == at {
      entry == Mapping { segment, page, frame }
    }
  } by {
    windows_differ(entry.segment, segment, offset_of(page), @spacing, @sets.size)
  }

  for way in 0..ways {
    if @sets[at][way] == empty {
      @sets[at][way] = slot
      return
    }
  }

  @next_victim +%= 1
  @sets[at][@next_victim % ways] = slot
}

pub fn FarTlb.forget(edit self, segment: u32, page: PageNumber) {
  claim every entry: Mapping {
    if @has(entry) {
      (old self).has(entry) and not (entry.segment == segment and entry.page == page)
    }
  }

  at = @position(segment, page) else return
  first = page * u64(@frame_count)
  for edit slot in @sets[at] {
    slot = if slot -% first < @frame_count { empty } else { slot }
  }
}

// Starts to load a segment's window into the processor's cache.
pub fn FarTlb.prefetch(self, segment: u32) {
  for offset in 0..u64(1 << window_bits) by sets_per_cache_line {
    @sets.prefetch(@in_window(segment, offset))
  }
}

inline fn FarTlb.position(self, segment: u32, page: PageNumber) -> Int? {
  if not 0 < page < @page_limit or segment >= u64(@sets.size) { return none }
  @in_window(segment, offset_of(page))
}

inline fn FarTlb.in_window(self, segment: u32, offset: u64) -> Int {
  Int((offset + u64(segment) * @spacing) & (u64(@sets.size) - 1))
}

fn offset_of(page: PageNumber) -> u64 { (page *% 0x9e37_79b9_7f4a_7c15) >> (64 - window_bits) }

// No two segments that have slots put the same page in the same set.
proof fn windows_differ(a: u32, b: u32, offset: u64, spacing: u64, size: Size) {
  require size.is_power_of_two(), spacing % 2 == 1

  claim if a < size
      and b < size
      and (offset + a * spacing) % size == (offset + b * spacing) % size {
    a == b
  }

  if a < size and b < size and (offset + a * spacing) % size == (offset + b * spacing) % size {
    laps = (offset + a * spacing) / size - (offset + b * spacing) / size
    odd_steps_never_return(a - b, spacing, laps, size)
  }
}

// Odd steps around a ring whose size is a power of two visit every place before they return.
proof fn odd_steps_never_return(steps: Int, spacing: Int, laps: Int, size: Size) {
  require size.is_power_of_two(), spacing % 2 == 1, -size < steps < size
  require steps * spacing == laps * size
  decreases size

  claim steps == 0

  if size > 1 {
    // The steps must be even too, so half of them would return in a ring of half the size.
    prove size % 2 == 0
    odd_steps_never_return(steps / 2, spacing, laps, size / 2)
  }
}
