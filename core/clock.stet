// The clock that picks which page goes out to swap. A page is marked when it's used, and a hand
// goes around the frames, looking for one that hasn't been used since it last passed.

import ./frames { FrameCount }

// The hand only moves when no frame is free, so a free frame's mark means nothing.
pub type FrameClock { marks: List<Bool>, hand: u32 }
  claim @hand < @marks.size <= 0xffff_ffff

pub fn FrameClock.new(frame_count: FrameCount) -> FrameClock {
  FrameClock { marks: List.filled(frame_count, false), hand: 0 }
}

pub fn FrameClock.bytes(self) -> Int { @marks.size }

pub inline fn FrameClock.mark(edit self, frame: u32) { @marks[frame] = true }

// Moves the hand just past the next frame that's unmarked, and returns that frame.
pub fn FrameClock.next_victim(edit self) -> u32 {
  claim terminates

  loop {
    decreases @marks.count(is_marked => is_marked)

    frame = @hand
    @hand = if frame + 1 < @marks.size { frame + 1 } else { 0 }
    if not @marks[frame] { return frame }
    @marks[frame] = false
  }
}
