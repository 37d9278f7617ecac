// Lemmas for the claims that pages keep their bytes.

part of pagetable

// A page keeps its bytes if it stays where it was, and that place keeps its own.
proof fn page_stays(before: Memory, after: Memory, spot: Spot) {
  require after.frame_count() == before.frame_count()
  require every frame: u32 {
    was_here = before.table.holds(frame, spot.number, spot.page)
    after.table.holds(frame, spot.number, spot.page) == was_here
      and (not was_here or after.ram.contents(frame) == before.ram.contents(frame))
  }

  require every slot: u32 {
    was_here = before.swap.holds(slot, spot.number, spot.page)
    place = place_of_slot(before.table, slot)
    after.swap.holds(slot, spot.number, spot.page) == was_here
      and (not was_here or after.ram.contents(place) == before.ram.contents(place))
  }

  claim after.byte_of(spot) == before.byte_of(spot)
}

// Whether a frame and a slot have exchanged their pages and their bytes. Either may have been free.
spec fn has_exchanged(before: Memory, after: Memory, frame: u32, slot: u32) -> Bool {
  frame < before.frame_count()
    and after.frame_count() == before.frame_count()
    and after.ram.has_exchanged(before.ram, frame, place_of_slot(before.table, slot))
    and (every other: u32 {
      after.table.page_of(other)
        == if other == frame { before.swap.page_of(slot) } else { before.table.page_of(other) }
    })
    and every other: u32 {
      after.swap.page_of(other)
        == if other == slot { before.table.page_of(frame) } else { before.swap.page_of(other) }
    }
}

// Paging in, paging out and trading all exchange what a frame and a slot hold, which loses no page
// and changes no byte.
proof fn exchange_loses_nothing(before: Memory, after: Memory, frame: u32, slot: u32) {
  require has_exchanged(before, after, frame, slot)

  claim every page: (u32, PageNumber) {
    after.is_new(page.0, page.1) == before.is_new(page.0, page.1)
  }

  claim after.keeps_bytes(before)

  prove every page: (u32, PageNumber) {
    after.is_new(page.0, page.1) == before.is_new(page.0, page.1)
  } by {
    page_follows(before, after, frame, slot, page.0, page.1)
  }

  prove every spot: Spot { after.byte_of(spot) == before.byte_of(spot) } by {
    page_follows(before, after, frame, slot, spot.number, spot.page)
  }
}

// After an exchange, a page is found where its bytes went.
proof fn page_follows(
  before: Memory,
  after: Memory,
  frame: u32,
  slot: u32,
  number: u32,
  page: PageNumber,
) {
  require has_exchanged(before, after, frame, slot)

  claim after.is_new(number, page) == before.is_new(number, page)
  claim if before.place_of(number, page) is some(was) {
    after.place_of(number, page) is some(now)
      and after.ram.contents(now) == before.ram.contents(was)
  } else {
    after.place_of(number, page) is none
  }

  if before.table.find(number, page) is some(was) {
    prove if was == frame {
      after.swap.holds(slot, number, page)
    } else {
      after.table.holds(was, number, page)
    }
  } else if before.swap.find(number, page) is some(was) {
    prove if was == slot {
      after.table.holds(frame, number, page)
    } else {
      after.swap.holds(was, number, page)
    }
  } else {
    prove if after.table.find(number, page) is some(at) { after.table.holds(at, number, page) }
    prove if after.swap.find(number, page) is some(at) { after.swap.holds(at, number, page) }
  }
}
