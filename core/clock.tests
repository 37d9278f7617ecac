test "the hand starts at frame 0, goes up, and wraps around" {
  var clock = FrameClock.new(3)
  expect List.filled_by(4, _ => clock.next_victim()) == [0, 1, 2, 0]
}

test "a marked frame is passed once" {
  var clock = FrameClock.new(3)
  clock.mark(0)
  clock.mark(2)
  expect List.filled_by(3, _ => clock.next_victim()) == [1, 0, 1]
}

test "when every frame is marked, the hand stops where it started" {
  var clock = FrameClock.new(3)
  _ = clock.next_victim()
  for frame in 0..u32(3) { clock.mark(frame) }
  expect List.filled_by(3, _ => clock.next_victim()) == [1, 2, 0]
}

test "a pinned frame is passed, and keeps its mark until it's unpinned" {
  var clock = FrameClock.new(2)
  clock.mark(0)
  clock.pin(0)
  expect List.filled_by(2, _ => clock.next_victim()) == [1, 1]
  clock.unpin(0)
  expect List.filled_by(2, _ => clock.next_victim()) == [1, 0]
}
