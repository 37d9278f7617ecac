# Notes

## Open questions
- **Does "space that depends only on installed memory" cover the lists of tasks and segments?** It's
  taken to mean the page table. A task, a segment and an attachment each need a small record as
  well, whose size doesn't depend on how many pages it spans or uses.
- **May a cache stand before the table?** It's taken that it may, as a TLB does in a real machine. Its
  size depends only on installed memory, and the report leaves out its bytes and its hits.
- **What happens when memory is full?** The call is refused, and the caller chooses a frame to evict.
  The package has no swap space, so evicting by itself would lose data.
- **May a segment be destroyed while it's attached?** No. That's refused until it's detached everywhere.
- **Must lookups stay quick against a hostile task by default?** It's taken that they needn't. With the
  default seed, a second's search finds 16,384 pages that share a chain, and a lookup of one takes
  20 µs. A random seed stops that. It could be required, or the package could draw one, which would
  need the Random port and make reports differ from run to run.
- **Must a Memory refuse another Memory's handles?** It doesn't. The first task of one is the first
  task of any other, so a mixed-up handle can read, end or destroy the wrong thing. To tell them
  apart, `Memory.new` would need a unique id from its caller, or the Random port.
- **Should `read` and `write` report a page fault?** They don't, so a page that was evicted reads as
  zeros, and a write gives it a frame of zeros. A pager has to `translate` each page first, and bring
  it back. They could instead refuse a page that has no frame.
- **Should an ended task be refused when it reads or writes no bytes?** It isn't, since no address is
  used. It could get `:no_such_task`, as it does from every other call.

## Rules that must always hold
1. The frame table never grows, however scattered the addresses are.
2. Tasks attached to the same segment reach the same frame for the same offset.
3. A segment's number is reused only after all of its old entries are gone.
4. A task never reaches memory that it hasn't attached, or sees what a frame held for an earlier page.
5. A page keeps its frame and its bytes until I evict it or destroy its segment, and every free frame
   can be used.
6. Lookups take few probes, even when memory is full.
7. A call that's refused changes nothing.

## Other rules
- A Memory has from 1 to 2^32 - 1 frames. A segment has from 1 to 2^52 pages, and can't be resized.
- No two live segments have the same name. Names are compared exactly, and a destroyed one's is free.
- A segment is attached whole, at the start of a page, and a task may attach it more than once.
- `detach` takes the address that `attach` was given, and no other in the segment.
- Every attachment may be read and written.
- Addresses don't wrap around, so an attachment, a read or a write that runs past the last is refused.
- A write that comes to the same byte twice, in a segment that's attached twice, leaves the later value.
- A write needs frames for all of its pages at once. One that spans more pages than are installed is
  always refused with `:out_of_frames`, however many are evicted.
- Reading or writing no bytes always succeeds, whatever the task and the address.
