// The calls by which a user's own pager looks at a frame, and frees it.

part of pagetable

// Returns the page that a frame holds, or none if it's free.
pub fn Memory.occupant(self, frame: u32) -> Page? {
  require frame < @frame_count()

  claim if result is some(page) {
    @size_of(page.segment) is not none
      and @table.page_of(frame) == (page.segment.id.number, page.index)
  } else {
    @table.page_of(frame) is none
  }

  (number, index) = try @table.occupant(frame)
  Page { segment: Segment { id: @segments.id_of(number) }, index }
}

// Lends all of a frame's bytes, which a pager can save before it evicts the frame.
pub fn Memory.frame_bytes(self, frame: u32) -> [u8] {
  require frame < @frame_count()

  claim result == @ram.contents(frame)
  claim if @table.page_of(frame) is none {
    every byte in result { byte == 0 }
  }

  @ram.bytes(frame)
}

// Frees a frame and discards its page, pins and all, for all tasks at once. Returns that page, or
// none if the frame was already free.
pub fn Memory.evict(edit self, frame: u32) -> Page? {
  require frame < @frame_count()

  claim result == (old self).occupant(frame)
  claim every other: u32 {
    @table.page_of(other) == if other == frame { none } else { (old self).table.page_of(other) }
  }

  claim every other: u32 {
    other == frame or @ram.contents(other) == (old @ram).contents(other)
  }

  claim identical(@swap, old @swap)
  claim every spot: Spot {
    is_evicted = (old @table).holds(frame, spot.number, spot.page)
    @byte_of(spot) == if is_evicted { 0 } else { (old self).byte_of(spot) }
  }

  claim never allocates

  page = try @occupant(frame)
  edit state = @segments.numbered(page.segment.id.number)
  release_frame(edit @table, edit @tlb, edit @ram, edit @clock, edit state.residents, frame)
  prove every spot: Spot {
    if not (old @table).holds(frame, spot.number, spot.page) {
      @byte_of(spot) == (old self).byte_of(spot)
    }
  } by {
    page_stays(old self, self, spot)
  }

  prove @is_new(page.segment.id.number, page.index)
  prove every spot: Spot {
    if (old @table).holds(frame, spot.number, spot.page) { @byte_of(spot) == 0 }
  } by {
    unfold @byte_of(spot) 1
  }

  @free_spare_blocks()
  page
}
