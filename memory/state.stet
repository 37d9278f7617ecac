// What a Memory holds, and the rules that every call keeps.

part of pagetable

// `residents` lists the segment's frames, and `swapped` its slots in swap.
type SegmentState {
  name: Text,
  page_count: u64,
  owner: Task?,
  residents: Residents,
  swapped: Residents,
  attachment_count: Size = 0,
}

pub type Memory {
  table: FrameTable,
  swap: FrameTable,
  clock: FrameClock,
  totals: Totals,
  tlb: Tlb,
  turn: Turn,
  ram: Ram,
  tasks: Registry<AddressSpace>,
  segments: Registry<SegmentState>,
  segments_by_name: Map<Text, Segment>,
  // For each live task, the segments that it owns and no task has attached. Its end destroys them.
  unattached: Rosters,
}
  // The first claims hold of every Memory. Each frame has a count of pins, and each frame and slot
  // has a place in Ram.
  claim @clock.pins.size == @table.frame_count()
  claim @ram.block_by_place.size == @table.frame_count() + @swap.frame_count()
  // No page is in both a frame and swap.
  claim every slot: u32 {
    if @swap.page_of(slot) is some((number, page)) { not @table.has_page(number, page) }
  }

  // A free frame has no pins, so its next page starts with none.
  claim are_free_frames_unpinned(@table, @clock)
  // The TLB is never stale.
  claim is_fresh(@tlb, @table, @ram.block_by_place)
  // A free frame or slot has only zeros, so its next page never sees an earlier one's bytes.
  claim are_free_places_wiped(@table, 0, @ram.block_by_place)
  claim are_free_places_wiped(@swap, @table.frame_count(), @ram.block_by_place)
  // An entry never outlives its segment, so a number that's free to be reused has none.
  claim every frame: u32 {
    if @table.page_of(frame) is some((number, _)) { @segments.at(number) is not none }
  }

  claim every slot: u32 {
    if @swap.page_of(slot) is some((number, _)) { @segments.at(number) is not none }
  }

  // A segment's lists have all of its frames, and all of its slots.
  claim lists_frames(@table, @segments)
  claim lists_slots(@swap, @segments)
  // A segment counts its attachments exactly, and a number that no segment has is attached nowhere.
  claim every number: u32 {
    attachments_of(@tasks, number) == (@segments.at(number)?.attachment_count else 0)
  }

  // A name leads to the one live segment that has it.
  claim every name, segment in @segments_by_name {
    @segments.get(segment.id) is some(state) and state.name == name
  }
  claim every id: Id<SegmentState> {
    if @segments.get(id) is some(state) { @segments_by_name.get(state.name) == Segment { id } }
  }

  // A task's roster has just the segments that it owns and no task has attached.
  claim lists_unattached(@unattached, @segments, @tasks)
  // An owner that has ended stays so.
  claim every number: u32 {
    if @segments.at(number)?.owner is some(task) {
      @tasks.get(task.id) is not none or @tasks.is_retired(task.id)
    }
  }

  // The rest compare a Memory before and after a call. The frame table never grows.
  claim every method { @table.bytes() == (old self).table.bytes() }
  // Nor does paging's bookkeeping.
  claim every method {
    @swap.bytes() == (old self).swap.bytes() and @clock.bytes() == (old self).clock.bytes()
  }

  // No call leaves an abandoned segment behind, so none has to be destroyed by hand.
  claim every method {
    every number: u32 {
      if @is_abandoned(number) { (old self).is_abandoned(number) }
    }
  }

  // The freed pages that a call leaves in the pool are at most 128, or at most 7 for every 8
  // written pages in use.
  claim every method {
    if (old @ram).is_lean() { @ram.is_lean() }
  }

  // A segment keeps its size and its owner, and only goes by itself if that owner has ended.
  claim every method except [destroy_segment] {
    every each: Segment {
      if (old self).size_of(each) is some(size) {
        (@size_of(each) == size and @owner_of(each) == (old self).owner_of(each))
          or ((old self).owner_of(each) is some(task)
            and not @is_live(task)
            and @size_of(each) is none)
      }
    }
  }

  // No other call changes what any task has at any address.
  claim every method except [create_task, end_task, attach, detach] {
    identical(@tasks, old @tasks)
  }

  // No other call makes or ends a task.
  claim every method except [create_task, end_task] {
    every each: Task { @is_live(each) == (old self).is_live(each) }
  }

  // No other call makes, renames or destroys a segment.
  claim every pub method except [create_segment, destroy_segment, end_task, detach] {
    identical(@segments_by_name, old @segments_by_name)
      and every each: Segment { @size_of(each) == (old self).size_of(each) }
  }

  // Once a task or a segment is gone, its handle is refused for good.
  claim every method {
    @tasks.keeps_retired(old @tasks) and @segments.keeps_retired(old @segments)
  }

  // While its segment lives, no other call takes a pinned page out of its frame, or any page if
  // there's no swap.
  claim every method except [evict] {
    every frame: u32 {
      was = @unless_destroyed((old @table).page_of(frame))
      if was is not none and ((old @clock).pins_of(frame) > 0 or not @has_swap()) {
        @table.page_of(frame) == was
      }
    }
  }

  // No other call adds or removes a pin, unless it frees that frame.
  claim every method except [pin, unpin] {
    every frame: u32 {
      @table.page_of(frame) is none or @clock.pins_of(frame) == (old @clock).pins_of(frame)
    }
  }

  // No other call changes a byte of a live segment, wherever it moves the page.
  claim every pub method except [write, evict] { @keeps_bytes(old self) }

// The whole table is allocated here, and so is swap's. If tasks might pick addresses that collide
// on purpose, pass a random seed for the hash.
pub fn Memory.new(frame_count: FrameCount, seed: u64 = 0, swap_pages: SwapSize = 0) -> Memory {
  claim result.frame_count() == frame_count and result.free_frames() == frame_count
  claim result.table.bytes() == 32 * frame_count
  claim result.room() == frame_count + swap_pages and result.has_swap() == (swap_pages > 0)
  claim every number: u32 { not result.is_abandoned(number) }
  claim result.ram.is_lean()

  Memory {
    table: FrameTable.new(frame_count, seed),
    swap: FrameTable.new(swap_pages, seed),
    clock: FrameClock.new(frame_count),
    totals: Totals {},
    tlb: Tlb.new(frame_count),
    turn: Turn.new(),
    ram: Ram.new(frame_count + swap_pages),
    tasks: Registry.new(),
    segments: Registry.new(),
    segments_by_name: Map(),
    unattached: Rosters.new(),
  }
}

pub fn Memory.frame_count(self) -> Size { @table.frame_count() }

pub fn Memory.free_frames(self) -> Size { @table.free_count }

// Measures it all. That's quick, unless a chain has 16 entries or more, when all are walked.
pub fn Memory.report(self) -> Report {
  swap_pages = @swap.frame_count()
  paging = Paging {
    swap_pages,
    swap_in_use: swap_pages - @swap.free_count,
    pinned_pages: @clock.pinned_count,
    totals: @totals,
    bytes: @swap.bytes() + swap_pages * place_bytes + @clock.bytes(),
  }

  report.measure(@table, @tlb.bytes(), paging)
}
