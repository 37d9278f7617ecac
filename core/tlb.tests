test "a page is found until it's forgotten, and is never taken for another" {
  var tlb = Tlb.new(each(1, 4, 9))
  segments: List<u32> = [0, 1, 4, u32.max_value()]
  segment = segments[each(0..4)]
  page = u64(each(0..6))
  tlb.remember(segment, page, 0, [7])
  for other_segment in segments {
    for other_page in 0..u64(12) {
      is_same = other_segment == segment and other_page == page
      has_block = is_same and page < tlb.slots.size
      has_frame = has_block or (is_same and segment < tlb.slots.size)
      expect tlb.find(other_segment, other_page) == if has_frame { u32(0) } else { none }
      expect tlb.block(other_segment, other_page) == if has_block { u32(7) } else { none }
    }
  }

  tlb.forget(segment, page)
  expect tlb.find(segment, page) is none and tlb.block(segment, page) is none
}

test "there's at most one slot for every two frames" {
  frame_count = each(2..70)
  expect Tlb.new(frame_count).slots.size <= frame_count / 2
}
