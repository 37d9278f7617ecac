# Notes

## Open questions
- **Does the limit on one call's time cover Stet's own allocator?** It's taken that it doesn't, since a
  package has no say in it. When nearly all of a program's small values have been freed, such as segments'
  names, it sweeps its heap, inside whichever call freed the last one. With every task ending, that took
  under 0.5 ms among 700,000 segments, 3.5 ms among 1.1 million, and 11 ms among 4.4 million.

## Rules that must always hold
1. The frame table never grows, however scattered the addresses are.
2. Tasks attached to the same segment reach the same frame for the same offset.
3. A segment's number is reused only after all of its old entries are gone, in swap too.
4. A task never reaches memory that it hasn't attached, or sees what a frame held for an earlier page.
5. Paging never loses or changes a byte. Every sharer reads what was last written to a page, wherever
   it is, until I evict it or its segment is destroyed. With no swap, it keeps its frame until then too.
6. Once touched or written, a page is in one frame or one place in swap, never both.
7. A call is refused as out of frames just when its new pages would make more pages than frames and
   swap together. A page in swap can always come back.
8. A pinned page is never paged out, and some frame is always unpinned.
9. Lookups take few probes, in swap too, even when memory is full.
10. A call that's refused changes nothing, not even a mark, the hand or a total.
11. I never have to destroy an owned segment by hand to get its frames and swap back.
12. No segment is destroyed for me unless it has an owner, and that owner has ended.
13. No call that frees pages gets slower because other tasks, segments or written pages are many.
14. Giving memory back to the host never changes a byte of a page that's still in use.
15. The pins that I'm told a frame has are just those that were made on its page, and not undone or dropped.

## Other rules
- "Space that depends only on installed memory" means the page table. A task, a segment and an
  attachment each have a small record too, whose size doesn't depend on the pages that it spans or uses.
- A cache, the TLB, stands before the table. Its size depends only on installed memory. The report gives
  its bytes on a line of their own, and leaves it out of the table's bytes and probes.
- When the frames and swap are both full, a new page is refused, and the caller chooses a frame to evict.
  The package never discards a page by itself.
- A segment can't be destroyed until it's detached everywhere, whether by hand or for me.
- A segment has one owner at most, which is named when it's created and never changes. A task may own any
  number, and needn't attach them. While it lives they're ordinary segments, and I may destroy them.
- A segment is destroyed for me as soon as its owner has ended and no task has it attached, with the
  same results as by hand. Those that go in one call go in no promised order, which shows only in which
  free frame or number is given out next.
- If another task has a segment attached when its owner ends, the segment waits. The `detach` or
  `end_task` that takes away its last attachment destroys it.
- A segment that's waiting may be found and attached. So its name stays taken, and a new attachment keeps
  it longer.
- `create_segment` refuses an owner that has ended first, then a bad size, and then a taken name.
- Ending a live task always succeeds.
- Each `end_task`, `detach`, `destroy_segment` and `evict` takes time for what that call itself detaches
  and frees, plus at most a fixed few milliseconds.
- Freed pages never take more of the host than the written pages still in use, plus 64 MiB, however large
  the Memory. The host's peak stays near the size of the written pages.
- Lookups needn't stay quick against a hostile task, unless the caller passes a random seed.
- A Memory doesn't refuse another Memory's handles. It takes them for its own.
- `read`, `load` and `write` report no page fault. A page that was evicted reads as zeros, and a write
  makes it a new page of zeros.
- Reading, loading or writing no bytes always succeeds, whatever the address, even for an ended task.
- A Memory has from 1 to 2^32 - 1 frames, and from 0 to 2^32 - 1 pages of swap. A segment has from 1 to
  2^52 pages, and can't be resized.
- No two live segments have the same name. Names are compared exactly, and a destroyed one's is free.
- A segment is attached whole, at the start of a page, and a task may attach it more than once.
- `detach` takes the address that `attach` was given, and no other in the segment.
- Every attachment may be read and written.
- Addresses don't wrap around, so an attachment, a read, a load or a write that runs past the last is
  refused.
- A write that comes to the same byte twice, in a segment that's attached twice, leaves the later value.
- `touch`, `write`, `pin` and `load` use pages, one by one in address order, so a call may span more pages
  than there are frames. A used page gets a frame if it has none, and is marked. `load` doesn't use a
  page that's in neither place. `read`, `translate` and `unpin` use none.
- A free frame is taken if there is one. Otherwise the hand, which starts at frame 0, goes up and wraps
  around. It passes a pinned page untouched, unmarks a marked page and passes it, and stops at the first
  other page. That goes out to swap, and the hand rests on the next frame. Nothing else moves it.
- A fault takes about as long however many frames are pinned, wherever they lie. Pinning and unpinning
  stay quick.
- Pins are counted, and belong to the page. Any sharer may unpin it, and they outlast detaching and the
  task's end. Evicting a frame drops them, and so does destroying a segment, by hand or for me.
- `pin` refuses a bad task or address first, then a pin that would leave every frame pinned, and then a
  new page that there's no room for. So a Memory of one frame can pin nothing, even with no swap.
- The report's totals only rise. A page that's evicted and then touched counts as new again.
- A page that was never written takes no 4 KiB of the host, in a frame or in swap.
- The bytes of paging's bookkeeping depend only on the numbers of frames and swap pages.
- Swap's bookkeeping may be allocated at the start, as the frame table is. That's 36 bytes a page, so the
  largest swap area needs a host with 144 GiB, even while it's empty.
