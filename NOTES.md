# Notes

## Rules that must always hold
1. The frame table never grows, however scattered the addresses are.
2. Tasks attached to the same segment reach the same frame for the same offset.
3. A segment's number is reused only after all of its old entries are gone, in swap too.
4. A task never reaches memory that it hasn't attached, or sees what a frame held for an earlier page.
5. Neither paging nor giving memory back to the host ever loses or changes a byte. Every sharer reads
   what was last written to a page, wherever it is, until I evict it or its segment is destroyed. With no
   swap, it keeps its frame until then too.
6. Once touched or written, a page is in one frame or one place in swap, never both.
7. A call is refused as out of frames just when its new pages would make more pages than frames and
   swap together. A page in swap can always come back.
8. A pinned page is never paged out, and some frame is always unpinned.
9. The pins that I'm told a frame has are just those that were made on its page, and not undone or dropped.
10. Lookups take few probes, in swap too, even when memory is full.
11. A call that's refused changes nothing, not even a mark, the hand or a total.
12. A segment is destroyed for me just when it has an owner that has ended, and no task has it attached.
    So I never have to destroy an owned segment by hand to get its frames and swap back.
13. Each `end_task`, `detach`, `destroy_segment` and `evict` takes time for what that call itself detaches
    and frees, plus at most a fixed few milliseconds, however many other tasks, segments or written pages
    there are. That limit doesn't cover Stet's own allocator, which sweeps its heap inside whichever call
    leaves nearly all of a program's small values freed, such as segments' names. With every task ending,
    that took under 0.5 ms among 700,000 segments, 3.5 ms among 1.1 million, and 11 ms among 4.4 million.

## Other rules
### Sizes
- "Space that depends only on installed memory" means the page table. A task, a segment and an
  attachment each have a small record too, whose size doesn't depend on the pages that it spans or uses.
- A Memory has from 1 to 2^32 - 1 frames, and from 0 to 2^32 - 1 pages of swap. The largest swap area
  needs a host with 144 GiB, even while it's empty.
- A segment has from 1 to 2^52 pages, and can't be resized.

### Segments and addresses
- No two live segments have the same name. Names are compared exactly.
- `create_segment` refuses an owner that has ended first, then a bad size, and then a taken name.
- Segments that are destroyed for me in one call go in no promised order, which shows only in which free
  frame or number is given out next.
- A segment is attached whole, at the start of a page, and a task may attach it more than once.
- `detach` takes the address that `attach` was given, and no other in the segment.
- Every attachment may be read and written.
- Addresses don't wrap around, so an attachment, a read, a load or a write that runs past the last is
  refused.
- A write that comes to the same byte twice, in a segment that's attached twice, leaves the later value.

### Paging and pins
- `touch`, `write`, `pin` and `load` use pages, one by one in address order, so a call may span more pages
  than there are frames. A used page gets a frame if it has none, and is marked. `load` doesn't use a
  page that's in neither place. `read`, `translate` and `unpin` use none.
- A free frame is taken if there is one. Otherwise the hand, which starts at frame 0, goes up and wraps
  around. It passes a pinned page untouched, unmarks a marked page and passes it, and stops at the first
  other page. That goes out to swap, and the hand rests on the next frame. Nothing else moves it.
- `pin` refuses a bad task or address first, then a pin that would leave every frame pinned, and then a
  new page that there's no room for. So a Memory of one frame can pin nothing, even with no swap.
- The report's totals only rise. A page that's evicted and then touched counts as new again.
