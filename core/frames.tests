test "a page is found in its own segment, and in no other" {
  var frames = FrameTable.new(4, 0)
  frame = frames.find_or_insert(1, 7)
  expect frame is not none and frames.find(1, 7) == frame
  expect frames.find(2, 7) is none and frames.find(1, 8) is none
}

test "a full table refuses only new pages" {
  var frames = FrameTable.new(1, 0)
  expect frames.find_or_insert(0, 0) == 0
  expect frames.find_or_insert(0, 1) is none
  expect frames.find_or_insert(0, 0) == 0
  frames.remove(0)
  expect frames.find_or_insert(0, 1) == 0 and frames.find(0, 0) is none
}

// Returns a full table whose pages, all of segment 0, are on one chain.
fn one_chain(length: FrameCount) -> FrameTable {
  var frames = FrameTable.new(length, 0), page: u64 = 0
  while frames.free_count > 0 {
    if frames.anchor_of(0, page) == 0 { _ = frames.find_or_insert(0, page) }
    page += 1
  }

  frames
}

test "removing any entry of a chain keeps the others" {
  var frames = one_chain(4)
  pages = frames.entries.map(entry => entry.page)
  removed = each(0..4)
  frames.remove(u32(removed))
  for frame, page in pages {
    expect frames.find(0, page) == if frame == removed { none } else { u32(frame) }
  }
}
