// Simulated physical memory, shared by tasks that each have a 64-bit address space.
//
// An address is translated in two steps. The task's attachments turn it into a page of a global
// segment, and the one inverted page table finds that page's frame. The table knows nothing of
// tasks, so a shared page needs only one entry. A TLB of fixed size keeps its answers. Pages that
// don't fit in the frames go to swap, where a second table of the same kind finds them.

pub module

part owners, paging, terms, proofs/owners, proofs/paging, proofs/write

import ./core/clock { FrameClock }
import ./core/frames { FrameTable, Mapping, PageNumber, Residents }
import ./core/ram { Ram, frame_size, place_bytes, zero_block }
import ./core/registry { Id, Registry }
import ./core/report
import ./core/rosters { Rosters }
import ./core/space { AddressSpace, Attachment, space_pages }
import ./core/tlb { Tlb }
import ./core/turn { Turn }

pub const page_size = frame_size

pub type FrameCount = frames.FrameCount
pub type SwapSize = frames.TableSize
pub type Report = report.Report
pub type Paging = report.Paging
pub type Totals = report.Totals

// A handle is refused once its task or segment is gone. Use it only with the Memory that made it.
pub type Task { id: Id<AddressSpace> }
pub type Segment { id: Id<SegmentState> }

pub Task is Equal
pub Segment is Equal

// The number that stands for the segment in the table. A later segment may get the same one.
pub fn Segment.number(self) -> Int { @id.number }

// A byte of physical memory.
pub data Location { frame: u32, offset: Int }

// One of a segment's pages, counted from 0.
pub data Page { segment: Segment, index: u64 }

pub table Refusal | message: Str {
  no_such_task    | "the task has ended"
  no_such_segment | "the segment has been destroyed"
  name_taken      | "another segment has that name"
  bad_size        | "a segment has from 1 to 2^52 pages"
  still_attached  | "the segment is still attached"
  misaligned      | "the address isn't the start of a page"
  past_end        | "the segment would run past the end of the address space"
  overlap         | "the segment would overlap another attachment"
  not_attached    | "no segment is attached at that address"
  out_of_frames   | "there aren't enough free frames"
  out_of_numbers  | "all 2^32 task or segment numbers are in use"
  all_pinned      | "that would leave every frame pinned"
  not_pinned      | "the page isn't pinned"
}

pub Refusal is Shown {
  fn text(self) -> Text { @message }
}

// `residents` lists the segment's frames, and `swapped` its slots in swap.
type SegmentState {
  name: Text,
  page_count: u64,
  owner: Task?,
  residents: Residents,
  swapped: Residents,
  attachment_count: Size = 0,
}

pub type Memory {
  table: FrameTable,
  swap: FrameTable,
  clock: FrameClock,
  totals: Totals,
  tlb: Tlb,
  turn: Turn,
  ram: Ram,
  tasks: Registry<AddressSpace>,
  segments: Registry<SegmentState>,
  segments_by_name: Map<Text, Segment>,
  // For each live task, the segments that it owns and no task has attached. Its end destroys them.
  unattached: Rosters,
}
  // The frame table never grows.
  claim every method { @table.bytes() == (old self).table.bytes() }
  // Nor does paging's bookkeeping.
  claim every method {
    @swap.bytes() == (old self).swap.bytes() and @clock.bytes() == (old self).clock.bytes()
  }
  claim @clock.pins.size == @table.frame_count()
  claim @ram.block_of.size == @table.frame_count() + @swap.frame_count()
  // No page is in both a frame and swap.
  claim every slot: u32 {
    if @swap.page_in(slot) is some((number, page)) { not @table.has_page(number, page) }
  }

  // A free frame has no pins, so its next page starts with none.
  claim every frame: u32 {
    @table.page_in(frame) is not none or @clock.pins_of(frame) == 0
  }
  // The TLB is never stale.
  claim is_fresh(@tlb, @table, @ram.block_of)
  // A free frame or slot has only zeros, so its next page never sees an earlier one's bytes.
  claim are_free_places_wiped(@table, 0, @ram.block_of)
  claim are_free_places_wiped(@swap, @table.frame_count(), @ram.block_of)
  // An entry never outlives its segment, so a number that's free to be reused has none.
  claim every frame: u32 {
    if @table.page_in(frame) is some((number, _)) { @segments.at(number) is not none }
  }

  claim every slot: u32 {
    if @swap.page_in(slot) is some((number, _)) { @segments.at(number) is not none }
  }

  // A segment's lists have all of its frames, and all of its slots.
  claim every number: u32 {
    if @segments.at(number) is some(state) {
      state.residents.segment == number and @table.lists(state.residents)
    }
  }

  claim every number: u32 {
    if @segments.at(number) is some(state) {
      state.swapped.segment == number and @swap.lists(state.swapped)
    }
  }

  // A segment counts its attachments exactly, and a number that no segment has is attached nowhere.
  claim every number: u32 {
    attachments_of(@tasks, number) == (@segments.at(number)?.attachment_count else 0)
  }

  // A name leads to the one live segment that has it.
  claim every name, segment in @segments_by_name {
    @segments.get(segment.id) is some(state) and state.name == name
  }
  claim every id: Id<SegmentState> {
    if @segments.get(id) is some(state) { @segments_by_name.get(state.name) == Segment { id } }
  }

  claim lists_unattached(@unattached, @segments, @tasks)
  // An owner that has ended stays so.
  claim every number: u32 {
    if @segments.at(number)?.owner is some(task) {
      @tasks.get(task.id) is not none or @tasks.is_retired(task.id)
    }
  }

  // No call leaves an abandoned segment behind, so none has to be destroyed by hand.
  claim every method {
    every number: u32 {
      if @is_abandoned(number) { (old self).is_abandoned(number) }
    }
  }

  // No call leaves more freed pages in the pool than there are written pages in use.
  claim every method {
    if (old @ram).is_lean() { @ram.is_lean() }
  }

  // A segment keeps its size and its owner, and only goes by itself if that owner has ended.
  claim every method except [destroy_segment] {
    every each: Segment {
      if (old self).size_of(each) is some(size) {
        (@size_of(each) == size and @owner_of(each) == (old self).owner_of(each))
          or ((old self).owner_of(each) is some(task)
            and not @is_live(task)
            and @size_of(each) is none)
      }
    }
  }

  // No other call changes what any task has at any address.
  claim every method except [create_task, end_task, attach, detach] {
    identical(@tasks, old @tasks)
  }

  // No other call makes or ends a task, or makes, resizes, renames or destroys a segment. Where
  // end_task and detach are let off, here and below, they claim `has_lost_only_abandoned` instead.
  claim every method except [create_task, end_task] {
    every each: Task { @is_live(each) == (old self).is_live(each) }
  }
  claim every method except [create_segment, destroy_segment, end_task, detach, destroy_abandoned] {
    identical(@segments_by_name, old @segments_by_name)
      and every each: Segment { @size_of(each) == (old self).size_of(each) }
  }

  // Once a task or a segment is gone, its handle is refused for good.
  claim every method {
    @tasks.keeps_retired(old @tasks) and @segments.keeps_retired(old @segments)
  }

  // No other call takes a pinned page out of its frame, or any page if there's no swap.
  claim every method except [evict, destroy_segment, end_task, detach, destroy_abandoned] {
    @keeps_pinned(old self)
  }
  claim every method except [evict, destroy_segment, end_task, detach, destroy_abandoned] {
    @has_swap() or @table.keeps_pages((old self).table)
  }

  // No other call adds or removes a pin.
  claim every method except [
    pin,
    unpin,
    evict,
    destroy_segment,
    end_task,
    detach,
    destroy_abandoned,
  ] { @clock.pins == old @clock.pins }

  // No other call changes a page's bytes, wherever it moves the page.
  claim every method except [
    write,
    write_in_page,
    write_pages,
    evict,
    destroy_segment,
    end_task,
    detach,
    destroy_abandoned,
  ] { @keeps_bytes(old self) }

// The whole table is allocated here, and so is swap's. If tasks might pick addresses that collide
// on purpose, pass a random seed for the hash.
pub fn Memory.new(frame_count: FrameCount, seed: u64 = 0, swap_pages: SwapSize = 0) -> Memory {
  claim result.frame_count() == frame_count and result.free_frames() == frame_count
  claim result.table.bytes() == 32 * frame_count
  claim result.room() == frame_count + swap_pages and result.has_swap() == (swap_pages > 0)
  claim every number: u32 { not result.is_abandoned(number) }
  claim result.ram.is_lean()

  Memory {
    table: FrameTable.new(frame_count, seed),
    swap: FrameTable.new(swap_pages, seed),
    clock: FrameClock.new(frame_count),
    totals: Totals {},
    tlb: Tlb.new(frame_count),
    turn: Turn.new(),
    ram: Ram.new(frame_count + swap_pages),
    tasks: Registry.new(),
    segments: Registry.new(),
    segments_by_name: Map(),
    unattached: Rosters.new(),
  }
}

pub fn Memory.frame_count(self) -> Size { @table.frame_count() }

pub fn Memory.free_frames(self) -> Size { @table.free_count }

// Measures it all. That's quick, unless a chain has 16 entries or more, when all are walked.
pub fn Memory.report(self) -> Report {
  swap_pages = @swap.frame_count()
  paging = Paging {
    swap_pages,
    swap_in_use: swap_pages - @swap.free_count,
    pinned_pages: @clock.pinned_count,
    totals: @totals,
    bytes: @swap.bytes() + swap_pages * place_bytes + @clock.bytes(),
  }

  report.measure(@table, @tlb.bytes(), paging)
}

// A new segment holds no frames, however large it is. If it has an owner, it's destroyed as soon as
// that task has ended and no other has it attached.
pub fn Memory.create_segment(edit self, name: Str, page_count: u64, owner: Task? = none) -> Segment
    fails Refusal {
  claim if fails { identical(self, old self) }

  claim if owner is some(task) and not @is_live(task) {
    fails :no_such_task
  } else if not 1 <= page_count <= 1 << 52 {
    fails :bad_size
  } else if (old self).find_segment(name) is not none {
    fails :name_taken
  } else {
    succeeds or (fails :out_of_numbers and @segments.is_full())
  }

  claim if succeeds {
    (old self).size_of(result) is none
      and @size_of(result) == page_count
      and @owner_of(result) == owner
  }

  claim every other: Segment {
    (succeeds and other == result) or @size_of(other) == (old self).size_of(other)
  }

  claim if succeeds { @find_segment(name) == result }

  claim every other: Text {
    other == name or @find_segment(other) == (old self).find_segment(other)
  }

  // Its number is no other segment's, and none of its old entries or attachments is left.
  claim if succeeds {
    (old @segments).at(result.id.number) is none
      and not is_attached(@tasks, result.id.number)
      and every page: PageNumber { @is_new(result.id.number, page) }
  }

  if @has_ended(owner) { fail :no_such_task }
  if not 1 <= page_count <= space_pages { fail :bad_size }
  if @segments_by_name.has(name) { fail :name_taken }
  id = @segments.add(number => {
    no_pages = Residents.new(number)
    SegmentState { name, page_count, owner, residents: no_pages, swapped: no_pages }
  }) else fail :out_of_numbers

  @segments_by_name[name] = Segment { id }
  if owner is some(task) { @unattached.add(task.id.number, id.number) }
  Segment { id }
}

pub fn Memory.find_segment(self, name: Str) -> Segment? {
  claim every each: Segment {
    (result == each) == (@segments.get(each.id) is some(state) and state.name == name)
  }

  @segments_by_name.get(name)
}

// Frees the frames, swap, pins, name and number of a segment that no task has attached.
pub fn Memory.destroy_segment(edit self, segment: Segment) fails Refusal {
  claim if fails { identical(self, old self) }

  // It can be destroyed just when no task has it attached, and then none of its entries is left.
  claim succeeds
    == ((old self).size_of(segment) is not none and not is_attached(@tasks, segment.id.number))
  claim if succeeds {
    every page: PageNumber { @is_new(segment.id.number, page) }
  }

  claim if fails {
    if @size_of(segment) is none { fails :no_such_segment } else { fails :still_attached }
  }

  claim if succeeds { @segments.is_retired(segment.id) }
  claim every number: u32 {
    @segments.at(number) is none or (old @segments).at(number) is not none
  }

  claim every other: Segment {
    other == segment
      or (@size_of(other) == (old self).size_of(other)
        and @owner_of(other) == (old self).owner_of(other))
  }

  claim every name: Text {
    was = (old self).find_segment(name)
    @find_segment(name) == if succeeds and was == segment { none } else { was }
  }

  // No other segment loses a page, a pin or a byte.
  claim every spot: Spot {
    spot.number == segment.id.number or @byte_of(spot) == (old self).byte_of(spot)
  }

  claim every frame: u32 {
    @table.page_in(frame) is none or @clock.pins_of(frame) == (old @clock).pins_of(frame)
  }

  claim every slot: u32 {
    was = (old self).swap.page_in(slot)
    @swap.page_in(slot) == if succeeds and was?.0 == segment.id.number { none } else { was }
  }

  claim every frame: u32 {
    @table.page_in(frame) is none or @ram.contents(frame) == (old @ram).contents(frame)
  }

  claim every frame: u32 {
    was = (old self).table.page_in(frame)
    @table.page_in(frame) == if succeeds and was?.0 == segment.id.number { none } else { was }
  }

  // A list that grew here would now and then be copied whole, and the call would pause.
  claim never allocates

  edit state = @segments.get(segment.id) else fail :no_such_segment
  if state.attachment_count > 0 { fail :still_attached }

  // An entry that outlived the number would become a page of the next segment to get it.
  while state.residents.newest() is some(frame) {
    invariant state.residents.segment == segment.id.number and @table.lists(state.residents)
    invariant every other: u32 {
      was = (old @table).page_in(other)
      @table.page_in(other) == was
        or (@table.page_in(other) is none and was?.0 == segment.id.number)
    }

    invariant every place: Int {
      is_freed = 0 <= place < @table.frame_count() and @table.page_in(u32(place)) is none
      is_freed or @ram.contents(place) == (old @ram).contents(place)
    }

    release(edit @table, edit @tlb, edit @ram, edit state.residents, frame)
    @clock.drop_pins(frame)
  }

  while state.swapped.newest() is some(slot) {
    invariant state.swapped.segment == segment.id.number and @swap.lists(state.swapped)
    invariant every other: u32 {
      was = (old @swap).page_in(other)
      @swap.page_in(other) == was or (@swap.page_in(other) is none and was?.0 == segment.id.number)
    }

    invariant every frame: u32 {
      @table.page_in(frame) is none or @ram.contents(frame) == (old @ram).contents(frame)
    }

    invariant every other: u32 {
      place = place_of_slot(@table, other)
      @swap.page_in(other) is none or @ram.contents(place) == (old @ram).contents(place)
    }

    @swap.remove(edit state.swapped, slot)
    @ram.wipe(place_of_slot(@table, slot))
  }

  // Both lists are empty, so just this segment's entries have gone.
  prove every frame: u32 {
    was = (old @table).page_in(frame)
    @table.page_in(frame) == if was?.0 == segment.id.number { none } else { was }
  }

  prove every slot: u32 {
    was = (old @swap).page_in(slot)
    @swap.page_in(slot) == if was?.0 == segment.id.number { none } else { was }
  }

  @unattached.remove(segment.id.number)
  _ = @segments_by_name.swap_remove(state.name)
  @segments.remove(segment.id)

  // `page_stays` needs a Memory whose claims hold again, and in which the other pages are intact.
  prove every number: u32 {
    @segments.at(number)?.owner
      == if number == segment.id.number { none } else { (old @segments).at(number)?.owner }
  }

  prove every frame: u32 {
    @table.page_in(frame) is none or @ram.contents(frame) == (old @ram).contents(frame)
  }

  prove every other: u32 {
    place = place_of_slot(@table, other)
    @swap.page_in(other) is none or @ram.contents(place) == (old @ram).contents(place)
  }

  prove every spot: Spot {
    if spot.number != segment.id.number { @byte_of(spot) == (old self).byte_of(spot) }
  } by {
    page_stays(old self, self, spot)
  }

  @free_spare_blocks()
}

// A new task has nothing attached.
pub fn Memory.create_task(edit self) -> Task fails Refusal {
  claim if fails { identical(self, old self) }

  claim succeeds or (fails :out_of_numbers and @tasks.is_full())
  claim if succeeds { not (old self).is_live(result) and @is_live(result) }
  claim every task: Task {
    if not (succeeds and task == result) { @is_live(task) == (old self).is_live(task) }
  }

  claim every access: Access {
    @page_at(access.task, access.address) == (old self).page_at(access.task, access.address)
  }

  id = @tasks.add(_ => AddressSpace.new()) else fail :out_of_numbers
  Task { id }
}

// Detaches all of a task's segments. Then each that it had attached or owned is destroyed, if its
// owner has ended and no other task has it attached.
pub fn Memory.end_task(edit self, task: Task) fails Refusal {
  claim if fails { identical(self, old self) }

  claim if (old self).is_live(task) { succeeds } else { fails :no_such_task }
  claim if succeeds { @tasks.is_retired(task.id) }
  claim every other: Task {
    @is_live(other) == (other != task and (old self).is_live(other))
  }

  claim every access: Access {
    access.task == task
      or @page_at(access.task, access.address) == (old self).page_at(access.task, access.address)
  }

  claim @has_lost_only_abandoned(old self)

  attached = (@tasks.get(task.id) else fail :no_such_task).segment_list()
  for at, detached in attached {
    invariant every number: u32 {
      if (old @segments).at(number) is some(was) {
        @segments.at(number) is some(state)
          and state.residents == was.residents
          and state.name == was.name
          and state.page_count == was.page_count
          and state.owner == was.owner
          and state.attachment_count == was.attachment_count - attached[..at].count_of(number)
      } else {
        @segments.at(number) is none
      }
    }

    invariant lists_unattached(@unattached, @segments, @tasks)

    count_off(edit @segments, edit @unattached, @tasks, detached)
  }

  @tasks.remove(task.id)

  // The task's attachments are just those that were counted off.
  prove every number: u32 {
    attachments_of(@tasks, number) == attachments_of(old @tasks, number) - attached.count_of(number)
  }

  prove every number: u32 {
    attachments_of(@tasks, number) == (@segments.at(number)?.attachment_count else 0)
  }

  owned = @unattached.remove_all(task.id.number)

  // No other task has ended.
  prove every other: Task {
    (@tasks.get(other.id) is none) == (other == task or (old @tasks).get(other.id) is none)
  }

  // No other segment has lost its owner or an attachment.
  prove every number: u32 {
    if @is_abandoned(number) {
      (old self).is_abandoned(number) or attached.has(number) or owned.has(number)
    }
  }

  prove @has_lost_only_abandoned(old self)
  spec before = self
  @destroy_abandoned(attached + owned)
  proof losses_add_up(old self, before, self)
}

// Makes a whole segment appear in a task, starting at an address. It may appear at several.
pub fn Memory.attach(edit self, task: Task, segment: Segment, address: u64) fails Refusal {
  claim if fails { identical(self, old self) }

  spec end_address = address + ((old self).size_of(segment) else 0) * page_size

  claim succeeds
    == ((old self).is_live(task)
      and (old self).size_of(segment) is not none
      and address % page_size == 0
      and end_address <= 1 << 64
      and every at: u64 {
        if address <= at < end_address { (old self).page_at(task, at) is none }
      })

  claim if not @is_live(task) {
    fails :no_such_task
  } else if @size_of(segment) is none {
    fails :no_such_segment
  } else if address % page_size != 0 {
    fails :misaligned
  } else if end_address > 1 << 64 {
    fails :past_end
  } else {
    succeeds or fails :overlap
  }

  // The segment's pages appear in order, and no other address of any task changes.
  claim every access: Access {
    now = @page_at(access.task, access.address)
    if succeeds and access.task == task and address <= access.address < end_address {
      now is some((number, page))
        and number == segment.id.number
        and page == (access.address - address) / page_size
    } else {
      now == (old self).page_at(access.task, access.address)
    }
  }

  edit addresses = @tasks.get(task.id) else fail :no_such_task
  edit state = @segments.get(segment.id) else fail :no_such_segment
  start = page_starting_at(address)
  end = start + state.page_count
  if end > space_pages { fail :past_end }
  prove every page: PageNumber {
    (old self).page_at(task, page * page_size) == addresses.resolve(page)
  }

  if not addresses.attach(Attachment { start, end, segment: segment.id.number }) { fail :overlap }
  state.attachment_count += 1
  @unattached.remove(segment.id.number)
}

// Undoes the attach that was given this address. The segment keeps its pages, unless that was its
// last attachment and its owner has ended, when it's destroyed.
pub fn Memory.detach(edit self, task: Task, address: u64) fails Refusal {
  claim if fails { identical(self, old self) }

  claim succeeds == (address % page_size == 0 and (old self).page_at(task, address) is some((_, 0)))

  claim if not @is_live(task) {
    fails :no_such_task
  } else if address % page_size != 0 {
    fails :misaligned
  } else {
    succeeds or fails :not_attached
  }

  // The pages that were counted from that address are gone, and no other address changes.
  claim every access: Access {
    was = (old self).page_at(access.task, access.address)
    is_detached = access.task == task
      and was is some((_, page))
      and (access.address / page_size - page) * page_size == address
    @page_at(access.task, access.address) == if is_detached { none } else { was }
  }

  claim @has_lost_only_abandoned(old self)

  edit addresses = @tasks.get(task.id) else fail :no_such_task
  number = addresses.detach(page_starting_at(address)) else fail :not_attached
  count_off(edit @segments, edit @unattached, @tasks, number)
  @destroy_abandoned([number])
}

// Returns none for a page fault, where the address is attached but its page has no frame. It's
// new, or in swap.
pub inline fn Memory.translate(self, task: Task, address: u64) -> Location? fails Refusal {
  // A task reaches only what it has attached, and only in a frame that holds that very page.
  claim succeeds
    == (@tasks.get(task.id) is some(addresses) and any attached: Attachment {
      addresses.has(attached) and attached.start <= address / page_size < attached.end
    })

  claim if succeeds and result is some(location) {
    @table.page_in(location.frame) == @resolve(task, address) and location.offset == address % 4096
  }

  claim if fails Refusal(why) { why == @refusal_of_hole(task) }

  // A page that has a frame is always found there.
  claim succeeds == (@page_at(task, address) is not none)
  claim if succeeds {
    every frame: u32 {
      (result?.frame == frame) == (@table.page_in(frame) == @page_at(task, address))
    }
  }

  claim never allocates
  claim never panics
  claim terminates

  (number, page) = @resolve(task, address)
  location_in(try @frame_of(number, page), address)
}

inline fn Memory.frame_of(self, number: u32, page: PageNumber) -> u32? {
  claim if @tlb.find(number, page) is not none { FrameTable.find never called }

  @tlb.find(number, page) else @table.find(number, page)
}

// Translates an address, and first gives its page a frame if it has none.
pub inline fn Memory.touch(edit self, task: Task, address: u64) -> Location fails Refusal {
  claim if fails { identical(self, old self) }
  claim if succeeds { @translate(task, address) == result }
  claim if succeeds {
    @table.page_in(result.frame) == @page_at(task, address) and result.offset == address % 4096
  }

  claim every frame: u32 {
    (succeeds and frame == result.frame) or @table.page_in(frame) == (old self).table.page_in(frame)
  }

  // An attached address is refused just when its page is new, and the frames and swap are full.
  claim if @page_at(task, address) is some((number, page)) {
    if (old self).is_new(number, page) and (old @table).is_full() and (old @swap).is_full() {
      fails :out_of_frames
    } else {
      succeeds and @has_placed(old self, number, page)
    }
  } else {
    fails Refusal(why) and why == @refusal_of_hole(task)
  }

  claim never allocates

  (number, page) = @resolve(task, address)
  frame = @use_page(number, page)
  @count_call(task)
  location_in(frame, address)
}

// Touches an address, and keeps its page in that frame until each pin is undone, by any task.
pub fn Memory.pin(edit self, task: Task, address: u64) -> Location fails Refusal {
  claim if fails { identical(self, old self) }
  claim if succeeds { @translate(task, address) == result }
  claim every frame: u32 {
    @clock.pins_of(frame) == (old @clock).pins_of(frame) + Int(succeeds and frame == result.frame)
  }

  claim if @page_at(task, address) is some((number, page)) {
    if (old self).pins_on(number, page) == 0 and old @clock.pinned_count == @frame_count() - 1 {
      fails :all_pinned
    } else if (old self).has_room_for(number, page) {
      succeeds and @has_placed(old self, number, page)
    } else {
      fails :out_of_frames
    }
  } else {
    fails Refusal(why) and why == @refusal_of_hole(task)
  }

  if @pinned_frame(task, address) is none and @clock.is_last_unpinned() { fail :all_pinned }
  location = @touch(task, address)
  @clock.pin(location.frame)
  location
}

// Undoes one pin of the page at an address. This doesn't use the page.
pub fn Memory.unpin(edit self, task: Task, address: u64) fails Refusal {
  claim if fails { identical(self, old self) }
  claim identical(self, Memory { ..old self, clock: @clock })
  claim every frame: u32 {
    @clock.pins_of(frame)
      == (old @clock).pins_of(frame)
        - Int(succeeds and @table.page_in(frame) == @page_at(task, address))
  }

  claim if @page_at(task, address) is some((number, page)) {
    if (old self).pins_on(number, page) > 0 { succeeds } else { fails :not_pinned }
  } else {
    fails Refusal(why) and why == @refusal_of_hole(task)
  }

  frame = @pinned_frame(task, address) else fail :not_pinned
  @clock.unpin(frame)
}

// Returns the frame of the page at an address, or none if that page isn't pinned.
fn Memory.pinned_frame(self, task: Task, address: u64) -> u32? fails Refusal {
  frame = try @translate(task, address)?.frame
  if @clock.is_pinned(frame) { frame } else { none }
}

inline fn Memory.count_call(edit self, task: Task) {
  claim identical(self, Memory { ..old self, turn: @turn })

  if @turn.count(task.id.number) is some(most_slots) { @prefetch_slots(task, most_slots) }
}

// Only the attachments in the task's own record are prefetched, which limits the time it takes.
fn Memory.prefetch_slots(self, task: Task, most_slots: Size) {
  @tasks.numbered(task.id.number).front
    .each_segment((number, page_count) => @tlb.prefetch(number, page_count, most_slots))
}

// Marks a page and returns its frame, which it's given if it has none.
inline fn Memory.use_page(edit self, number: u32, page: PageNumber) -> u32 fails Refusal {
  claim if (old self).has_room_for(number, page) { succeeds } else { fails :out_of_frames }
  claim if succeeds {
    @table.holds(result, number, page) and @has_placed(old self, number, page)
  } else {
    identical(self, old self)
  }

  if @tlb.find(number, page) is some(known) {
    @mark(known)
    return known
  }

  frame = @table.find(number, page) else @give_frame(number, page)
  @tlb.remember(number, page, frame, @ram.block_of)
  @mark(frame)
  frame
}

// Fills a buffer from a task's memory, and changes nothing. A page in swap is read where it is, and
// one that's in neither place reads as zeros.
pub fn Memory.read(self, task: Task, address: u64, edit buffer: [u8]) fails Refusal {
  claim succeeds == @has_range(task, address, buffer.size)
  claim if succeeds { @shows(task, address, buffer) } else { buffer == old buffer }
  claim if fails Refusal(why) { why == @refusal_of_hole(task) }
  claim never panics
  claim terminates

  if not is_in_one_page(address, buffer.size) { return @read_pages(task, address, edit buffer) }
  @read_in_page(task, address, edit buffer)
}

inline fn Memory.read_in_page(self, task: Task, address: u64, edit buffer: [u8]) fails Refusal {
  proved require is_in_one_page(address, buffer.size)

  claim succeeds == @has_range(task, address, buffer.size)
  claim if succeeds { @shows(task, address, buffer) } else { buffer == old buffer }

  (number, page) = @resolve(task, address)
  @ram.read(@block_of(number, page), Int(address % page_size), edit buffer)
}

// Returns the block that a page is read from.
inline fn Memory.block_of(self, number: u32, page: PageNumber) -> u32 {
  claim if @is_new(number, page) { result == zero_block } else { @owns_block(number, page, result) }

  if @tlb.block(number, page) is some(known) { return known }
  if @frame_of(number, page) is some(frame) { return @ram.block_of[frame] }
  slot = @slot_of(number, page) else return zero_block
  @ram.block_of[place_of_slot(@table, slot)]
}

fn Memory.read_pages(self, task: Task, address: u64, edit buffer: [u8]) fails Refusal {
  claim succeeds == @has_range(task, address, buffer.size)
  claim if succeeds { @shows(task, address, buffer) } else { buffer == old buffer }

  // A refusal has to come before the buffer is changed.
  each_piece(address, buffer.size, (at, from, _) => {
    invariant @has_range(task, address, from)

    _ = @resolve(task, at)
  })

  each_piece(address, buffer.size, (at, from, to) => {
    invariant 0 <= from <= buffer.size and @shows(task, address, buffer[..from])

    @read_in_page(task, at, edit buffer[from..to])
  })
}

// Reads, and uses the pages in order, so that those in swap come back. It makes no new page.
pub fn Memory.load(edit self, task: Task, address: u64, edit buffer: [u8]) fails Refusal {
  claim succeeds == @has_range(task, address, buffer.size)
  claim if succeeds {
    (old self).shows(task, address, buffer)
  } else {
    buffer == old buffer and identical(self, old self)
  }

  claim if fails Refusal(why) { why == @refusal_of_hole(task) }
  claim @has_same_pages(old self)

  // Paging changes no byte, so the reading can all come first, and with it any refusal.
  @read(task, address, edit buffer)

  // The range's last byte is attached, so no piece runs past the last address.
  prove buffer.size == 0 or @page_at(task, address + (buffer.size - 1)) is not none
  each_piece(address, buffer.size, (at, from, _) => {
    // No page has been made or lost, and what was attached still is.
    invariant identical(@tasks, old @tasks) and @has_same_pages(old self)

    prove (old self).page_at(task, address + from) is not none
    @use_unless_new(task, at)
  })
}

inline fn Memory.use_unless_new(edit self, task: Task, address: u64) fails Refusal {
  claim succeeds == (@page_at(task, address) is not none)
  claim @has_same_pages(old self)

  (number, page) = @resolve(task, address)
  if @has_page(number, page) { _ = @use_page(number, page) }
  @count_call(task)
}

// Stores bytes in a task's memory, and uses their pages in order. If any of those pages is refused,
// nothing is written.
pub fn Memory.write(edit self, task: Task, address: u64, bytes: [u8]) fails Refusal {
  claim if succeeds {
    @has_stored(old self, task, address, bytes)
  } else {
    identical(self, old self)
  }

  claim @has_placed_only(old self, task, address, bytes.size)
  claim if fails and @has_range(task, address, bytes.size) {
    fails :out_of_frames and @is_short_of_frames(task, address, bytes.size)
  }

  // A pager is never sent to evict pages for a range that isn't all attached.
  claim if not @has_range(task, address, bytes.size) {
    fails Refusal(why) and why == @refusal_of_hole(task)
  }

  if not is_in_one_page(address, bytes.size) { return @write_pages(task, address, bytes) }
  spec before = self
  proof if @page_at(task, address) is some(page) and not @has_room_for(page.0, page.1) {
    shortage(self, task, address, bytes.size, SpecSet.of([page]))
  }

  @write_in_page(task, address, bytes)
  proof piece_is_stored(before, before, self, task, address, bytes, 0, bytes.size)
}

inline fn Memory.write_in_page(edit self, task: Task, address: u64, bytes: [u8]) fails Refusal {
  claim if fails { identical(self, old self) }
  claim if (old self).spot_at(task, address) is some(first) {
    if (old self).has_room_for(first.number, first.page) {
      succeeds
        and @has_placed(old self, first.number, first.page)
        and @has_stored_at(old self, first, bytes)
    } else {
      fails :out_of_frames
    }
  } else {
    fails
  }

  (number, page) = @resolve(task, address)
  block = @make_writable(number, page)
  @count_call(task)
  prove every spot: Spot { @byte_of(spot) == (old self).byte_of(spot) }
  spec before = self
  @ram.write(block, Int(address % page_size), bytes)

  // No other page has this block.
  prove every spot: Spot {
    (spot.number == number and spot.page == page) or @byte_of(spot) == before.byte_of(spot)
  }

  prove @has_stored_at(before, Spot { number, page, offset: Int(address % page_size) }, bytes)
}

// Uses a page and returns its own block, which it's given if it has none.
inline fn Memory.make_writable(edit self, number: u32, page: PageNumber) -> u32 fails Refusal {
  claim if (old self).has_room_for(number, page) { succeeds } else { fails :out_of_frames }
  claim if succeeds {
    @owns_block(number, page, result) and @has_placed(old self, number, page)
  } else {
    identical(self, old self)
  }

  frame = @use_page(number, page)
  if @tlb.block(number, page) is some(known) and known != zero_block { return known }
  if @ram.block_of[frame] == zero_block {
    @tlb.forget(number, page)
    @ram.give_block(frame, number, page)
    @tlb.remember(number, page, frame, @ram.block_of)
  }

  @ram.block_of[frame]
}

fn Memory.write_pages(edit self, task: Task, address: u64, bytes: [u8]) fails Refusal {
  claim if succeeds {
    @has_stored(old self, task, address, bytes)
  } else {
    identical(self, old self)
  }

  claim @has_placed_only(old self, task, address, bytes.size)
  claim if fails and @has_range(task, address, bytes.size) {
    fails :out_of_frames and @is_short_of_frames(task, address, bytes.size)
  }

  claim if not @has_range(task, address, bytes.size) {
    fails Refusal(why) and why == @refusal_of_hole(task)
  }

  missing = @missing_pages(task, address, bytes.size)
  spec var left = SpecSet.of(missing.keys())
  if missing.size > @room() {
    proof shortage(self, task, address, bytes.size, left)
    fail :out_of_frames
  }

  // The range's last byte is attached, so no piece runs past the last address.
  prove bytes.size == 0 or @page_at(task, address + (bytes.size - 1)) is not none

  // No piece is refused, since there's room for each page that's still missing.
  each_piece(address, bytes.size, (at, from, to) => {
    invariant left.size() <= @room()
    invariant every page in missing { left.has(page) or not @is_new(page.0, page.1) }

    // No page has been lost.
    invariant identical(@tasks, old @tasks) and every page: (u32, PageNumber) {
      (old self).is_new(page.0, page.1) or not @is_new(page.0, page.1)
    }

    // The pieces before this one have been stored.
    invariant 0 <= from <= bytes.size and @has_stored(old self, task, address, bytes[..from])

    spec before = self
    spec page = @page_at(task, at) else never

    // This piece's page is in the range, so it wasn't new at the start, or was counted as missing.
    prove (old self).page_at(task, address + from) == page
    prove missing.has(page) or not (old self).is_new(page.0, page.1)
    prove left.has(page) or not @is_new(page.0, page.1)
    prove @has_room_for(page.0, page.1)

    // write_in_page's claims are about the piece's first byte, which is in that page.
    prove @spot_at(task, at) is some(first) and first.number == page.0 and first.page == page.1 by {
      // It's opaque, and the search is slow to look inside it.
      unfold @spot_at(task, at) 1
    }

    @write_in_page(task, at, bytes[from..to])
    proof piece_is_stored(old self, before, self, task, address, bytes, from, to)
    spec left = left.without(page)
  })
}

// Returns the page that a frame holds, or none if it's free.
pub fn Memory.occupant(self, frame: u32) -> Page? {
  require frame < @frame_count()

  claim if result is some(page) {
    @size_of(page.segment) is not none
      and @table.page_in(frame) == (page.segment.id.number, page.index)
  } else {
    @table.page_in(frame) is none
  }

  (number, index) = try @table.occupant(frame)
  Page { segment: Segment { id: @segments.id_of(number) }, index }
}

// Lends all of a frame's bytes, which a pager can save before it evicts the frame.
pub fn Memory.frame_bytes(self, frame: u32) -> [u8] {
  require frame < @frame_count()

  claim result == @ram.contents(frame)
  claim if @table.page_in(frame) is none {
    every byte in result { byte == 0 }
  }

  @ram.bytes(frame)
}

// Returns the number of pins on a frame's page. A pager should only evict a frame that has none.
pub fn Memory.pin_count(self, frame: u32) -> Size {
  require frame < @frame_count()

  claim result
    == if @table.page_in(frame) is some((number, page)) { @pins_on(number, page) } else { 0 }

  @clock.pins[frame]
}

// Frees a frame and discards its page, pins and all, for all tasks at once. Returns that page, or
// none if the frame was already free.
pub fn Memory.evict(edit self, frame: u32) -> Page? {
  require frame < @frame_count()

  claim result == (old self).occupant(frame)
  claim every other: u32 {
    @table.page_in(other) == if other == frame { none } else { (old self).table.page_in(other) }
  }

  claim every other: u32 {
    other == frame or @ram.contents(other) == (old @ram).contents(other)
  }

  claim identical(@swap, old @swap) and every other: u32 {
    other == frame or @clock.pins_of(other) == (old @clock).pins_of(other)
  }

  claim every spot: Spot {
    is_evicted = (old @table).holds(frame, spot.number, spot.page)
    @byte_of(spot) == if is_evicted { 0 } else { (old self).byte_of(spot) }
  }

  claim never allocates

  page = try @occupant(frame)
  edit state = @segments.numbered(page.segment.id.number)
  release(edit @table, edit @tlb, edit @ram, edit state.residents, frame)
  @clock.drop_pins(frame)
  prove every spot: Spot {
    if not (old @table).holds(frame, spot.number, spot.page) {
      @byte_of(spot) == (old self).byte_of(spot)
    }
  } by {
    page_stays(old self, self, spot)
  }

  prove @is_new(page.segment.id.number, page.index)
  prove every spot: Spot {
    if (old @table).holds(frame, spot.number, spot.page) { @byte_of(spot) == 0 }
  } by {
    unfold @byte_of(spot) 1
  }

  @free_spare_blocks()
  page
}

// Returns memory to the host. Every call that frees pages ends with this, so it moves at most two
// others for each of those.
fn Memory.free_spare_blocks(edit self) {
  claim @ram.keeps_contents(old @ram) and @ram.is_lean()
  claim identical(self, Memory { ..old self, ram: @ram, tlb: @tlb })

  while @ram.has_too_many_spare() {
    if @ram.last_page() is some((number, page)) {
      @tlb.forget(number, page)
      @ram.shrink(@find_place(number, page))
    } else {
      @ram.shrink(none)
    }
  }
}

// Takes a frame's page out of the table and the TLB, and discards its bytes.
fn release(
  edit frame_table: FrameTable,
  edit cache: Tlb,
  edit pool: Ram,
  edit residents: Residents,
  frame: u32,
) {
  proved require frame_table.lists(residents)

  claim frame_table.lists(residents) and residents.segment == old residents.segment
  claim frame_table.keeps_lists(old frame_table, residents.segment)
  claim every other: u32 {
    frame_table.page_in(other)
      == if other == frame { none } else { (old frame_table).page_in(other) }
  }

  claim pool.block_of == (old pool.block_of).with_item_at(frame, zero_block)
  claim every other: Int {
    other == frame or pool.contents(other) == (old pool).contents(other)
  }

  claim if is_fresh(old cache, old frame_table, old pool.block_of) {
    is_fresh(cache, frame_table, pool.block_of)
  }

  (number, page) = frame_table.occupant(frame) else panic("a segment's frames are in use")
  cache.forget(number, page)
  frame_table.remove(edit residents, frame)
  pool.wipe(frame)
}

// Returns the pages of a range that are in neither a frame nor swap. It's a set because a range can
// meet a page twice, if its segment is attached twice.
fn Memory.missing_pages(self, task: Task, address: u64, size: Size) -> Set<(u32, PageNumber)>
    fails Refusal {
  claim succeeds == @has_range(task, address, size)
  claim if succeeds { @lacks(task, address, size, result) }
  claim if fails Refusal(why) { why == @refusal_of_hole(task) }

  var missing = Set<(u32, PageNumber)>()
  each_piece(address, size, (at, from, to) => {
    invariant @has_range(task, address, from) and @lacks(task, address, from, missing)

    (number, page) = @resolve(task, at)

    // The whole piece is in that page.
    prove every n in from..to { @page_at(task, address + n) == (number, page) }

    // So it's the only one that the range may newly meet.
    prove every other: (u32, PageNumber) {
      @meets_page(task, address, to, other)
        == (other == (number, page) or @meets_page(task, address, from, other))
    }

    if not @has_page(number, page) { missing.add((number, page)) }
  })

  missing
}

fn is_in_one_page(address: u64, size: Size) -> Bool {
  1 <= size <= page_size - Int(address % page_size)
}

// Cuts a range of addresses at page boundaries. Each piece's address is passed to `visit`, with
// where the piece starts and ends within the range.
fn each_piece(address: u64, size: Size, visit: fn(u64, Int, Int) fails Refusal) fails Refusal {
  var from = 0
  while from < size {
    decreases size - from

    at = address.checked_add(u64(from)) else fail :not_attached  // Addresses don't wrap around.
    to = min(size, from + page_size - Int(at % page_size))
    visit(at, from, to)
    from = to
  }
}

// Returns the segment number and the page that a task has at an address.
inline fn Memory.resolve(self, task: Task, address: u64) -> (u32, PageNumber) fails Refusal {
  claim if succeeds and @tasks.get(task.id) is some(own) {
    every attached: Attachment {
      if own.has(attached) and attached.start <= address / 4096 < attached.end {
        result.0 == attached.segment and result.1 == address / 4096 - attached.start
      }
    }
  }

  addresses = @tasks.get(task.id) else fail :no_such_task
  addresses.resolve(address / page_size) else fail :not_attached
}

fn page_starting_at(address: u64) -> PageNumber fails Refusal {
  if address % page_size != 0 { fail :misaligned }
  address / page_size
}

fn location_in(frame: u32, address: u64) -> Location {
  Location { frame, offset: Int(address % page_size) }
}
