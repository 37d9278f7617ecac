// Moves pages between the frames and swap, which has a *slot* for each page that it can hold. A
// move changes the tables' entries and hands over the page's block, so no byte is copied.

part of pagetable

// The number of new pages that would fit.
fn Memory.room(self) -> Int { @table.free_count + @swap.free_count }

inline fn Memory.is_in_frame_or_swap(self, number: u32, page: PageNumber) -> Bool {
  claim result == not @is_new(number, page)

  @frame_of(number, page) is not none or @slot_of(number, page) is not none
}

// Returns the slot that holds a page.
inline fn Memory.slot_of(self, number: u32, page: PageNumber) -> u32? {
  if @has_swap() { @swap.find(number, page) } else { none }
}

fn Memory.has_swap(self) -> Bool { @swap.frame_count() > 0 }

// With no swap the hand never moves, so a mark would only cost a cache miss.
inline fn Memory.mark(edit self, frame: u32) {
  if @has_swap() { @clock.mark(frame) }
}

// In Ram, the slots of swap come after the frames.
fn place_of_slot(frame_table: FrameTable, slot: u32) -> Int {
  frame_table.frame_count() + Int(slot)
}

// Gives a frame to a page that has none. This is apart from `use_page` so that a hit doesn't wait
// for the segment's record.
fn Memory.give_frame(edit self, number: u32, page: PageNumber) -> u32 fails Refusal {
  proved require not @table.has_page(number, page)

  claim @keeps_bytes(old self)
  claim if (old self).has_room_for(number, page) { succeeds } else { fails :out_of_frames }
  claim if succeeds {
    @table.holds(result, number, page) and @has_placed(old self, number, page)
  } else {
    identical(self, old self)
  }

  is_frame_free = @table.free_count > 0
  if @slot_of(number, page) is some(slot) {
    return if is_frame_free { @page_in(slot) } else { @trade(@clock.next_victim(), slot) }
  }

  if @room() == 0 { fail :out_of_frames }
  if not is_frame_free { @page_out(@clock.next_victim()) }
  @add_page(number, page)
}

// Puts a new page in a free frame.
fn Memory.add_page(edit self, number: u32, page: PageNumber) -> u32 {
  proved require @is_new(number, page), @table.free_count > 0

  claim @keeps_bytes(old self)
  claim @table.holds(result, number, page) and @has_placed(old self, number, page)

  @totals.new_pages += 1
  frame = @table.insert(edit @segments.numbered(number).residents, page)

  // No other page has moved.
  prove every spot: Spot {
    if spot.number != number or spot.page != page { @byte_of(spot) == (old self).byte_of(spot) }
  } by {
    page_stays(old self, self, spot)
  }

  // This one read as zeros, which is what a free frame has.
  prove if (old @table).find(number, page) is some(at) { (old @table).holds(at, number, page) }
  prove if (old @swap).find(number, page) is some(at) { (old @swap).holds(at, number, page) }
  prove @place_of(number, page) == Int(frame) and (old self).place_of(number, page) is none
  prove every spot: Spot {
    if spot.number == number and spot.page == page { @byte_of(spot) == (old self).byte_of(spot) }
  } by {
    unfold (old self).byte_of(spot) 1
  }

  frame
}

// Moves a slot's page to a free frame.
fn Memory.page_in(edit self, slot: u32) -> u32 {
  proved require @swap.page_of(slot) is not none, @table.free_count > 0

  claim @keeps_bytes(old self)
  claim (old @swap).page_of(slot) is some((number, page))
    and @table.holds(result, number, page)
    and @has_placed(old self, number, page)

  (number, page) = @swap.occupant(slot) else panic("the slot is in use")
  edit state = @segments.numbered(number)
  @swap.remove(edit state.swapped, slot)
  frame = @table.insert(edit state.residents, page)
  @ram.exchange(frame, place_of_slot(@table, slot))
  @totals.pages_in += 1
  proof exchange_loses_nothing(old self, self, frame, slot)
  frame
}

// Moves a frame's page to a free slot.
fn Memory.page_out(edit self, frame: u32) {
  proved require @table.page_of(frame) is not none, @clock.pins_of(frame) == 0, @swap.free_count > 0

  claim @keeps_bytes(old self)
  claim @has_same_pages(old self) and @table.free_count == old @table.free_count + 1
  claim every other: u32 {
    @table.page_of(other) == if other == frame { none } else { (old @table).page_of(other) }
  }

  (number, page) = @table.occupant(frame) else panic("the frame is in use")
  edit state = @segments.numbered(number)
  @tlb.forget(number, page)
  @table.remove(edit state.residents, frame)
  slot = @swap.insert(edit state.swapped, page)
  @ram.exchange(frame, place_of_slot(@table, slot))
  @totals.pages_out += 1
  proof exchange_loses_nothing(old self, self, frame, slot)
}

// Has a frame's page and a slot's change places, which works even when nothing is free.
fn Memory.trade(edit self, frame: u32, slot: u32) -> u32 {
  proved require @table.page_of(frame) is not none, @clock.pins_of(frame) == 0
  proved require @swap.page_of(slot) is not none

  claim @keeps_bytes(old self)
  claim (old @swap).page_of(slot) is some((number, page))
    and @table.holds(result, number, page)
    and @has_placed(old self, number, page)

  (out_number, out_page) = @table.occupant(frame) else panic("the frame is in use")
  (in_number, in_page) = @swap.occupant(slot) else panic("the slot is in use")
  @tlb.forget(out_number, out_page)
  refill_frame(edit @table, edit @segments, frame, out_number, in_number, in_page)
  refill_slot(edit @swap, edit @segments, slot, in_number, out_number, out_page)
  @ram.exchange(frame, place_of_slot(@table, slot))
  @totals.pages_in += 1
  @totals.pages_out += 1
  proof exchange_loses_nothing(old self, self, frame, slot)
  frame
}

// Takes a frame from one segment, and gives it to a page of that or another. The page gets this
// very frame because a table gives out the entry that it freed last.
inline fn refill_frame(
  edit frame_table: FrameTable,
  edit segments: Registry<SegmentState>,
  frame: u32,
  from: u32,
  to: u32,
  page: PageNumber,
) {
  proved require lists_frames(frame_table, segments), not frame_table.has_page(to, page)

  claim lists_frames(frame_table, segments) and frame_table.free_count == old frame_table.free_count
  claim every other: u32 {
    frame_table.page_of(other)
      == if other == frame { (to, page) } else { (old frame_table).page_of(other) }
  }

  claim every number: u32 {
    segments.at(number)?.swapped == (old segments).at(number)?.swapped
  }

  frame_table.remove(edit segments.numbered(from).residents, frame)
  prove lists_frames(frame_table, segments)  // Without this, the search opens the table's code.
  _ = frame_table.insert(edit segments.numbered(to).residents, page)
}

// The same for a slot of swap.
inline fn refill_slot(
  edit swap_table: FrameTable,
  edit segments: Registry<SegmentState>,
  slot: u32,
  from: u32,
  to: u32,
  page: PageNumber,
) {
  proved require lists_slots(swap_table, segments), not swap_table.has_page(to, page)

  claim lists_slots(swap_table, segments) and swap_table.free_count == old swap_table.free_count
  claim every other: u32 {
    swap_table.page_of(other)
      == if other == slot { (to, page) } else { (old swap_table).page_of(other) }
  }

  claim every number: u32 {
    segments.at(number)?.residents == (old segments).at(number)?.residents
  }

  swap_table.remove(edit segments.numbered(from).swapped, slot)
  prove lists_slots(swap_table, segments)  // Without this, the search opens the table's code.
  _ = swap_table.insert(edit segments.numbered(to).swapped, page)
}
