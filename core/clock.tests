import random

test "the hand starts at frame 0, goes up, and wraps around" {
  var clock = FrameClock.new(3)
  expect List.filled_by(4, _ => clock.next_victim()) == [0, 1, 2, 0]
}

test "a marked frame is passed once" {
  var clock = FrameClock.new(3)
  clock.mark(0)
  clock.mark(2)
  expect List.filled_by(3, _ => clock.next_victim()) == [1, 0, 1]
}

test "when every frame is marked, the hand stops where it started" {
  var clock = FrameClock.new(3)
  _ = clock.next_victim()
  for frame in 0..u32(3) { clock.mark(frame) }
  expect List.filled_by(3, _ => clock.next_victim()) == [1, 2, 0]
}

test "a pinned frame is passed, and keeps its mark until it's unpinned" {
  var clock = FrameClock.new(2)
  clock.mark(0)
  clock.pin(0)
  expect List.filled_by(2, _ => clock.next_victim()) == [1, 1]
  clock.unpin(0)
  expect List.filled_by(2, _ => clock.next_victim()) == [1, 0]
}

// A clock whose hand steps over every frame.
type Plain { marks: List<Bool>, pins: List<Int>, hand: Int = 0 }

fn Plain.next_victim(edit self) -> Int {
  loop {
    frame = @hand
    @hand = (frame + 1) % @pins.size
    if @pins[frame] == 0 and not replace(edit @marks[frame], false) { return frame }
  }
}

test "among frames that are nearly all pinned, the hand stops where a plain one does" (seed: u64) {
  var rng = random.new(seed)
  size = rng.choice([2, 63, 64, 65, 128, 200, 4095, 4096, 4097, 8200]) else panic("there are some")
  var clock = FrameClock.new(size)
  var plain = Plain { marks: List.filled(size, false), pins: List.filled(size, 1) }
  plain.pins[rng.below(size)] = 0
  for frame, pins in plain.pins {
    if pins > 0 { clock.pin(u32(frame)) }
  }

  // Steps come back to a few frames, which are often at an end or at a multiple of 64.
  frames = List.filled_by(6, _ => (rng.below(size / 64 + 2) * 64 + size - rng.below(3)) % size)
    + [0, size - 1, rng.below(size), plain.pins.find(0) else panic("one is unpinned")]
  for _ in 0..60 {
    frame = frames[rng.below(frames.size)]
    match rng.below(6) {
      0 => {
        clock.mark(u32(frame))
        plain.marks[frame] = true
      }
      1 | 2 => if clock.is_pinned(u32(frame)) or not clock.is_last_unpinned() {
        clock.pin(u32(frame))
        plain.pins[frame] += 1
      }
      3 => if plain.pins[frame] > 0 {
        clock.unpin(u32(frame))
        plain.pins[frame] -= 1
      }
      4 => {
        clock.drop_pins(u32(frame))
        plain.pins[frame] = 0
      }
      else => expect clock.next_victim() == plain.next_victim()
    }
  }
}
