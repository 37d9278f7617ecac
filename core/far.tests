import random

test "a page is found until it's forgotten, and is never taken for another" {
  frame_count = each(1, 5, 0xffff_ffff)
  var far = FarTlb.new(frame_count, each(1, 4), 3)
  segments: List<u32> = [0, 1, 3, 4, u32.max_value()]
  last = min(far.page_limit, (1 << 52) - 1)
  pages: List<u64> = [0, 1, 2, last - 1, last]
  segment = segments[each(0..5)]
  page = pages[each(0..5)]
  frame = u32(each(0, frame_count - 1))
  far.remember(segment, page, frame)
  has_slot = segment < far.sets.size and 0 < page < far.page_limit
  for other_segment in segments {
    for other_page in pages {
      is_known = has_slot and other_segment == segment and other_page == page
      expect far.find(other_segment, other_page) == if is_known { frame } else { none }
    }
  }

  far.forget(segment, page)
  expect far.find(segment, page) is none
}

test "crowded sets lose pages, and never give a wrong frame" (seed: u64) {
  var far = FarTlb.new(100, 4, 3), frames = Map<(u32, u64), u32>(), rng = random.new(seed)
  for _ in 0..200 {
    (segment, page) = (u32(rng.below(4)), u64(1 + rng.below(12)))
    expect far.find(segment, page) is none or far.find(segment, page) == frames.get((segment, page))
    far.forget(segment, page)
    _ = frames.swap_remove((segment, page))
    if rng.below(4) > 0 {
      frame = u32(rng.below(100))
      frames[(segment, page)] = frame
      far.remember(segment, page, frame)
      expect far.find(segment, page) == frame
    }
  }
}

test "no page is pushed out of a set that has room" {
  var far = FarTlb.new(8, 1, 1)
  for page in 1..=u64(4) { far.remember(0, page, u32(page)) }
  far.forget(0, u64(each(1..=4)))
  far.remember(0, 5, 5)
  expect far.sets[0].all(slot => slot != empty)
}
