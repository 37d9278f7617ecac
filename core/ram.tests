import random

// Frame n holds page n.
fn Ram.write_frame(edit self, frame: u32, offset: Int, bytes: [u8]) {
  if @block_by_place[frame] == zero_block { @give_block(frame, 0, frame) }
  @write(@block_by_place[frame], offset, bytes)
}

fn Ram.free_spare_blocks(edit self) {
  while @has_too_many_spare() { @shrink(@last_page().map(it => Int(it.1))) }
}

test "a frame that's given a used block sees only zeros" {
  var ram = Ram.new(2)
  ram.write_frame(0, 0, [u8(7); frame_size])
  ram.wipe(0)
  ram.write_frame(1, 0, [1])
  expect ram.blocks.size == 2
  expect ram.bytes(0).all(byte => byte == 0) and ram.bytes(1)[1..].all(byte => byte == 0)
}

test "spare blocks are freed, and the frames that remain keep their bytes" {
  var ram = Ram.new(700)
  for frame in 0..u32(700) { ram.write_frame(frame, 8, (frame + 1).le_bytes()) }
  for frame in 0..u32(700) {
    if frame % 7 != 0 { ram.wipe(frame) }
  }

  ram.free_spare_blocks()
  expect ram.blocks.size == 1 + 100 + few_blocks
  for frame in 0..u32(700) { ram.write_frame(frame, 0, frame.le_bytes()) }
  for frame in 0..u32(700) {
    expect ram.bytes(frame).load_le32(0) == frame
    expect ram.bytes(frame).load_le32(8) == if frame % 7 == 0 { frame + 1 } else { 0 }
  }
}

test "a short copy moves every byte" {
  from = List.filled_by(each(0..12), n => u8(n + 1))
  var to = List.filled(from.size, u8(0))
  copy_bytes(from, edit to)
  expect to == from
}

test "two places trade their bytes, and one that wasn't written gets no block" {
  var ram = Ram.new(3)
  ram.write_frame(0, 0, "a")
  ram.write_frame(1, 0, "b")
  ram.exchange(0, 1)
  ram.exchange(1, 2)
  expect List.filled_by(3, place => ram.bytes(place)[0]) == ['b', 0, 'a']
  expect ram.blocks.size == 3 and ram.block_by_place[1] == zero_block
}

test "a place keeps its bytes, in whatever order others are written and wiped" (seed: u64) {
  var ram = Ram.new(400), expected = [u8(0); 400], rng = random.new(seed)
  var frames = List.filled_by(400, n => u32(n))
  for round in 1..=u8(4) {
    rng.shuffle(edit frames)
    for frame in frames[..rng.below(401)] {
      expected[frame] = round + u8(frame % 250)
      ram.write_frame(frame, frame_size - 1, [expected[frame]])
    }

    rng.shuffle(edit frames)
    for frame in frames[..rng.below(401)] {
      expected[frame] = 0
      ram.wipe(frame)
      if rng.below(4) == 0 { ram.free_spare_blocks() }
    }

    for frame, byte in expected { expect ram.bytes(frame)[frame_size - 1] == byte }
  }
}
