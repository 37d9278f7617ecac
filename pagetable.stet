// Simulated physical memory, shared by tasks that each have a 64-bit address space.
//
// An address is translated in two steps. The task's attachments turn it into a page of a global
// segment, and the one inverted page table finds that page's frame. The table knows nothing of
// tasks, so a shared page needs only one entry. A TLB of fixed size keeps its answers. Pages that
// don't fit in the frames go to swap, where a second table of the same kind finds them.

pub module

// The public types are in this file. Memory is in memory/state.stet, with the rules that every call
// keeps, and its calls are in the files beside that, by subject.
part memory/state, memory/segments, memory/tasks, memory/owners
part memory/lookups, memory/reading, memory/writing, memory/ranges
part memory/paging, memory/pins, memory/eviction, memory/freeing

// The terms that the claims use, and the lemmas for their proofs.
part memory/terms, proofs/freeing, proofs/owners, proofs/paging, proofs/write

import ./core/clock { FrameClock }
import ./core/frames { FrameTable, Mapping, PageNumber, Residents }
import ./core/ram { Ram, frame_size, place_bytes, zero_block }
import ./core/registry { Id, Registry }
import ./core/report
import ./core/rosters { Rosters }
import ./core/space { AddressSpace, Attachment, space_pages }
import ./core/tlb { Tlb }
import ./core/turn { Turn }

pub const page_size = frame_size

claim page_size == 4096

pub type FrameCount = frames.FrameCount
pub type SwapSize = frames.TableSize
pub type Report = report.Report
pub type Paging = report.Paging
pub type Totals = report.Totals

// A handle is refused once its task or segment is gone. Use it only with the Memory that made it.
pub type Task { id: Id<AddressSpace> }
pub type Segment { id: Id<SegmentState> }

pub Task is Equal
pub Segment is Equal

// The number that stands for the segment in the table. A later segment may get the same one.
pub fn Segment.number(self) -> Int { @id.number }

// A byte of physical memory.
pub data Location { frame: u32, offset: Int }

// One of a segment's pages, counted from 0.
pub data Page { segment: Segment, index: u64 }

pub table Refusal | message: Str {
  no_such_task    | "the task has ended"
  no_such_segment | "the segment has been destroyed"
  name_taken      | "another segment has that name"
  bad_size        | "a segment has from 1 to 2^52 pages"
  still_attached  | "the segment is still attached"
  misaligned      | "the address isn't the start of a page"
  past_end        | "the segment would run past the end of the address space"
  overlap         | "the segment would overlap another attachment"
  not_attached    | "no segment is attached at that address"
  out_of_frames   | "there aren't enough free frames"
  out_of_numbers  | "all 2^32 task or segment numbers are in use"
  all_pinned      | "that would leave every frame pinned"
  not_pinned      | "the page isn't pinned"
}

pub Refusal is Shown {
  fn text(self) -> Text { @message }
}
