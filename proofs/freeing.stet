// A lemma for the claims on freeing pages.

part of pagetable

// Taking one segment's pages out of both tables changes no byte of another's.
proof fn other_segments_keep_bytes(before: Memory, after: Memory, number: u32) {
  require after.frame_count() == before.frame_count()
  require has_lost_segment(after.table, before.table, number)
  require has_lost_segment(after.swap, before.swap, number)
  require every frame: u32 {
    after.table.page_of(frame) is none or after.ram.contents(frame) == before.ram.contents(frame)
  }

  require every slot: u32 {
    place = place_of_slot(before.table, slot)
    after.swap.page_of(slot) is none or after.ram.contents(place) == before.ram.contents(place)
  }

  claim every spot: Spot {
    if spot.number != number { after.byte_of(spot) == before.byte_of(spot) }
  } by {
    page_stays(before, after, spot)
  }
}
