// The clock that picks which page goes out to swap. A page is marked when it's used, and a hand
// goes around the frames, looking for one that isn't pinned and hasn't been used since it last
// passed.

import ./bit_tree { BitTree }
import ./frames { FrameCount }

// A mark, and a count of pins.
const bytes_per_frame = 1 + 8

// The hand only moves when no frame is free, so a free frame's mark means nothing.
pub type FrameClock {
  marks: List<Bool>,
  pub readonly pins: List<Size>,
  pub readonly pinned_count: Size,
  // The frames that have pins, by which the hand passes a run of them at once.
  pinned: BitTree,
  hand: u32,
}
  claim @hand < @marks.size <= 0xffff_ffff and @pins.size == @marks.size
  claim @pinned_count == @pins.count(count => count > 0)
  claim @pins.size <= @pinned.limit()
  claim every frame: Size { @pinned.has(frame) == ((@pins.get(frame) else 0) > 0) }
  // The hand always has a frame to stop at.
  claim @pinned_count < @pins.size

pub fn FrameClock.new(frame_count: FrameCount) -> FrameClock {
  FrameClock {
    marks: List.filled(frame_count, false),
    pins: List.filled(frame_count, 0),
    pinned_count: 0,
    pinned: BitTree.new(frame_count),
    hand: 0,
  }
}

// For claims, in which a frame that isn't installed has no pins.
pub spec fn FrameClock.pins_of(self, frame: u32) -> Int { @pins.get(frame) else 0 }

pub fn FrameClock.bytes(self) -> Int { @marks.size * bytes_per_frame + @pinned.bytes }

pub inline fn FrameClock.mark(edit self, frame: u32) { @marks[frame] = true }

pub fn FrameClock.is_pinned(self, frame: u32) -> Bool { @pins[frame] > 0 }

// Whether pinning one more frame would leave them all pinned.
pub fn FrameClock.is_last_unpinned(self) -> Bool { @pinned_count + 1 == @pins.size }

pub fn FrameClock.pin(edit self, frame: u32) {
  require @is_pinned(frame) or not @is_last_unpinned()

  if not @is_pinned(frame) {
    @pinned_count += 1
    @pinned.put(frame, true)
  }

  @pins[frame] += 1
}

pub fn FrameClock.unpin(edit self, frame: u32) {
  require @is_pinned(frame)

  if @pins[frame] == 1 { @drop_pins(frame) } else { @pins[frame] -= 1 }
}

pub fn FrameClock.drop_pins(edit self, frame: u32) {
  // The first test saves a cache miss for each frame that's freed, in a program that pins nothing.
  if @pinned_count == 0 or not @is_pinned(frame) { return }
  @pins[frame] = 0
  @pinned_count -= 1
  @pinned.put(frame, false)
}

// Returns the first frame from the hand on that isn't pinned, wrapping around.
inline fn FrameClock.next_unpinned(self) -> u32 {
  claim result < @pins.size and not @is_pinned(result)
  claim every frame in 0..@pins.size {
    if @steps_to(frame) < @steps_to(result) { @pins[frame] > 0 }
  }

  if not @is_pinned(@hand) { return @hand }
  ahead = @pinned.next_absent(@hand)
  u32(if ahead < @pins.size { ahead } else { @pinned.next_absent(0) })
}

spec fn FrameClock.steps_to(self, frame: Int) -> Int {
  if @hand <= frame { frame - @hand } else { frame + @pins.size - @hand }
}

// Moves the hand just past the next frame that's unpinned and unmarked, and returns that frame.
pub fn FrameClock.next_victim(edit self) -> u32 {
  claim result < @pins.size and not @is_pinned(result)
  claim terminates

  loop {
    decreases @marks.count(is_marked => is_marked)

    frame = @next_unpinned()
    @hand = if frame + 1 < @marks.size { frame + 1 } else { 0 }
    if not @marks[frame] { return frame }
    @marks[frame] = false
  }
}
