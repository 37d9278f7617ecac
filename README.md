# pagetable
An inverted page table: one hashed table with an entry for each frame of simulated physical memory.
It takes 32 bytes a frame, however many tasks there are and however they scatter their 4 KiB pages
over their 64-bit address spaces. A cache of its answers, the TLB, takes up to 22 more. Pages that
don't fit in the frames can go to a swap area.

All memory belongs to *segments*, which are named runs of pages. Tasks share one by attaching it,
each at an address of its choice. Private memory is a segment that only one task attaches.

Add the package with `stet add DIR local/pagetable`, and then:

```stet
import local/pagetable { Memory }

fn main() {
  var memory = Memory.new(1024)  // frames
  board = memory.create_segment("board", 16)  // pages
  ann = memory.create_task()
  bo = memory.create_task()
  memory.attach(ann, board, 0x1000)
  memory.attach(bo, board, 0x7000_0000_0000)

  memory.write(ann, 0x1000, "hello")
  var seen = [u8(0); 5]
  memory.read(bo, 0x7000_0000_0000, edit seen)
  Console.print(seen.utf8_lossy())  // hello
  Console.print("{memory.report()}")
}
```

demo/main.stet does this with 4,000 tasks: `stet build demo/main.stet -o tmp/demo && tmp/demo`.

| Call | What it does |
|-|-|
| `Memory.new(frames, seed = 0, swap_pages = 0)` | Allocates the whole table, and swap's. Pass a random seed if tasks might aim for collisions |
| `create_segment(name, pages, owner = none)`, `find_segment(name)` | Makes a segment that holds no frames yet, or finds one. One with an owner is destroyed for you |
| `destroy_segment(segment)` | Frees its frames, its swap and its pins, and then its number. It has to be detached everywhere |
| `create_task()`, `end_task(task)` | Ending a task detaches its segments, and destroys those that it owns and no other task has attached |
| `attach(task, segment, address)`, `detach(task, address)` | Puts a segment into a task's address space, or takes it out |
| `translate(task, address)` | Returns the frame and offset, or none if the page has no frame |
| `touch(task, address)` | The same, but first brings the page in from swap, or makes a new one of zeros |
| `read(task, address, edit buffer)`, `write(task, address, bytes)` | Copies bytes, across pages too. A page in neither a frame nor swap reads as zeros. `read` changes nothing, and `write` uses pages as `touch` does |
| `load(task, address, edit buffer)` | Reads, and uses the pages too, so those in swap come back. It makes no new page |
| `pin(task, address)`, `unpin(task, address)` | Touches a page and keeps it in its frame, or undoes one such pin |
| `occupant(frame)`, `frame_bytes(frame)`, `pin_count(frame)` | Tell a pager of your own what a frame holds, and how many pins it has. A free frame has none |
| `evict(frame)` | Discards the page, pins and all, and doesn't send it to swap. So look at `pin_count` first |
| `report()`, `frame_count()`, `free_frames()` | The report has chain lengths, probes, table bytes, `tlb_bytes` and `paging`, as numbers or text |

A call that's refused fails with a `Refusal`, such as `:not_attached` or `:out_of_frames`. A frame
number that isn't installed is a panic. Use a Task or a Segment only with the Memory that made it:
another Memory takes it for one of its own.

## Owners
Name a task as a segment's `owner` when you create it, and you needn't destroy the segment yourself.

```stet
import local/pagetable { Memory }

fn main() {
  var memory = Memory.new(1024)
  job = memory.create_task()
  heap = memory.create_segment("heap", 1 << 30, owner: job)
  memory.attach(job, heap, 0)
  memory.write(job, 0, "scratch")

  memory.end_task(job)  // The heap goes too.
  Console.print("{memory.free_frames()}")  // 1024
  Console.print("{memory.find_segment("heap") is none}")  // true
}
```

**When it goes.** An owned segment is destroyed as soon as its owner has ended and no task has it
attached. As with `destroy_segment`, its frames, swap, pins, name and number are freed, and its handle
is refused.
- That's during the owner's `end_task`, unless another task has it attached. The owner needn't have
  attached it.
- If another task has, the segment stays as it is, and can still be found and attached. The `detach` or
  `end_task` that takes away its last attachment destroys it.
- While its owner lives it's an ordinary segment, which you may destroy early.

A task may own any number of segments, and a segment's owner never changes. An owner that has already
ended gets `:no_such_task`, ahead of a bad size or a taken name.

## Paging
With swap, a Memory holds as many pages as its frames and swap together, and only a new page beyond
that gets `:out_of_frames`. Use `load` for a simulated program's reads, and `read` to look without
disturbing anything.

```stet
import local/pagetable { Memory, page_size }

fn main() {
  var memory = Memory.new(2, swap_pages: 4)
  task = memory.create_task()
  memory.attach(task, memory.create_segment("heap", 16), 0)

  device = memory.pin(task, 0)  // Page 0 stays in device.frame.
  memory.write(task, page_size, "one")
  memory.write(task, 2 * page_size, "two")  // Page 1 goes out to swap.
  Console.print("{memory.translate(task, page_size) is none}")  // true

  var seen = [u8(0); 3]
  memory.load(task, page_size, edit seen)  // It comes back, and page 2 goes out.
  Console.print(seen.utf8_lossy())  // one
  Console.print("{memory.translate(task, 0) == device}")  // true
  memory.unpin(task, 0)

  paging = memory.report().paging
  Console.print("{paging.swap_in_use} in swap, {paging.totals.pages_out} out")  // 1 in swap, 2 out
}
```

`report().paging` has `swap_pages`, `swap_in_use`, `pinned_pages`, the `bytes` of its bookkeeping,
and `totals` of `new_pages`, `pages_in` and `pages_out`.

**How long a translation stays good.** With swap, a Location is good only until the next `touch`,
`write`, `load` or `pin` by any task, since that may give its frame to another page. A pinned page's
is good until its last `unpin`, and with no swap, every page's stays good. Either way, evicting its
frame or destroying its segment ends it, and `end_task` or `detach` may destroy an owned segment.

A clock picks the page that goes out: the next one, from where its hand rests, that isn't pinned and
hasn't been used since the hand last passed. Pins are counted, and belong to the page, so any sharer
may undo them. A pin that would leave every frame pinned gets `:all_pinned`, and undoing one that
isn't there gets `:not_pinned`. Pins outlast the task that made them. To find forgotten ones, ask each
frame's `pin_count` and `occupant`. NOTES.md has the exact rules.

## How it works
A task has only its attachments, kept in order, which turn an address into a segment's number and
a page of it. That pair is hashed to an anchor (there are twice as many as frames), and a chain
runs from it through the frames' entries (core/frames.stet). So a shared page has one entry, whoever
maps it. In full memory, a lookup reads 1.25 entries on average if it hits, and 0.5 if it misses.

A lookup first tries the TLB, which is filled as pages are used, and whose size also depends only
on the number of frames. It keeps a segment's pages close together, where the hash scatters them
(core/tlb.stet and core/far.stet). So when tasks take long turns, each one's slots are prefetched as
its turn begins (core/turn.stet).

Swap has a second table of the same kind, with an entry for each of its pages (paging.stet). A page
goes in or out by handing over its contents, which are never copied. The bookkeeping is 36 bytes for
each page of swap, and just over 9 for each frame's mark and pins, all allocated at the start. The
clock's hand passes a run of pinned frames at once, by a tree of bits (core/bit_tree.stet).

Each task has a list of the segments that it owns and no task has attached. So ending a task finds what
to destroy among just those and its own attachments, however many others there are (owners.stet).

Written pages are kept in a pool (core/ram.stet), where freed ones wait to be reused until they're
nearly as many as those in use. From then on, a call that frees pages also shrinks the pool by up to
two for each, moving its last pages into the gaps. The host gets that back 32 MiB at a time, all but
the first 32.

The report's `table_bytes` and probes are the frame table's alone. Beside it, the TLB and paging, a
task has a record of 600 bytes, with room for 24 attachments, and a segment has a smaller one. A frame
has 4 bytes that lead to its contents, which are allocated when they're first written, with 64 bytes
beside them. So the frames and swap together can hold 2^32 - 1 written pages, which take 16 TiB of the
host. One more is a panic.

## Speed
bench/machine.stet makes a machine simulator's 60 million calls, from 10,000 tasks in 4 GiB of
nearly full memory. They take about 3.8 s and 550 MB, most of which is the pages that it writes.

bench/scale.stet fills memory from 10,000 tasks at random addresses, and looks them up in random
order, where the TLB is no help. One run gave:

| Simulated memory | Table | Longest chain | A hit | A miss |
|-|-|-|-|-|
| 64 MiB | 512 KiB | 5 | 26 ns | 28 ns |
| 4 GiB | 32 MiB | 7 | 122 ns | 85 ns |
| 64 GiB | 512 MiB | 8 | 116 ns | 80 ns |

bench/paging.stet pages 16 GiB through 4 GiB. A `load` that sends one page out and brings another in
takes about 550 ns, and a `read` from swap 150 ns. A fault takes about as long with one frame of 2^20
unpinned as with all of them (bench/pinned.stet).

bench/pauses.stet ends 100,000 tasks that have each written 8 pages. The slowest call takes under 1 ms.

## What's proved, and what's tested
The rules below are proved, with two limits. They say what a call does if it returns, and only
`translate` and `read` are proved never to panic or hang. And they don't protect you from passing one
Memory's Task or Segment to another.

The claims are in pagetable.stet, owners.stet, paging.stet, proved.stet and core/, and terms.stet
defines the words that they use.
- **The table never grows.** Its size depends only on its number of frames, and no call changes it.
  Nor do swap's table or the clock change size. `translate` and `touch` never allocate.
- **Sharers agree.** Tasks that have a segment attached get the same answer from `translate` for the
  same offset. One finds the frame that another has touched, and reads a byte that another wrote.
- **A segment's number is reused only after all of its entries and attachments are gone,** in swap
  too. A segment can be destroyed exactly when no task has it attached.
- **A handle is refused for good once its task or segment is gone.** The one exception is a `read`,
  `load` or `write` of no bytes, which is never refused.
- **Tasks and segments can be created** until all 2^32 numbers are in use at once. A segment is
  otherwise refused exactly when its owner has ended, its size is bad or its name is taken.
- **An owned segment never has to be destroyed by hand.** It goes as soon as its owner has ended and no
  task has it attached, which frees its frames, swap and pins. Ending a live task is never refused.
- **No other segment is destroyed for you.** If a segment has no owner, or its owner still lives, only
  `destroy_segment` destroys it. Its owner never changes. Every segment that survives an `end_task` or
  a `detach` keeps its name, frames, swap, pins and bytes.
- **A name leads to its segment.** `find_segment` gives the one live segment that was created with
  that name, or none if there isn't one.
- **A task reaches just what it has attached.** `attach` and `detach` change just the addresses that
  they should, and succeed exactly when they should. No other call changes a live task's addresses.
- **A resident page is always found, and is in one frame only.** `translate` refuses exactly the
  addresses that aren't attached. It and `touch` give the frame that holds the page at that address,
  whether or not the TLB has it. The TLB is never stale.
- **Paging never loses or changes a byte.** Until a page is evicted or its segment is destroyed, only
  a `write` to it changes its bytes, wherever it is. It's never in both a frame and swap. No two pages
  share written bytes, and a free frame has only zeros, so a page never sees what its frame held before.
- **A page keeps its frame while it's pinned,** unless it's evicted or its segment is destroyed. With
  no swap, it needn't be pinned for that. `pin` adds one pin and `unpin` removes one, and each succeeds
  exactly when it should. Freeing a frame drops its pins, and nothing else changes them. Some frame is
  always unpinned, and the clock always finds one. Where its hand jumps, it passes only pinned frames.
- **`pin_count` gives the pins on a frame's page,** and 0 for a free frame.
- **Shrinking the pool changes no byte of a page that's in use.** After any call, the freed pages that
  are left in the pool are at most 128, or 7 for every 8 written pages in use. What the host then gets
  back is only tested. `evict` and `destroy_segment` never allocate.
- **`read`, `load` and `write` move the right bytes,** across pages and in swap too. `read` and `load`
  succeed exactly when their range is attached. `load` makes no new page. `write` changes no other
  byte, and gives frames only to the pages in its range.
- **All of the frames and swap can be used.** `touch` and `write` refuse attached addresses only if
  their new pages wouldn't fit in the free frames and swap together. So there's always room to bring a
  page back from swap.
- **A refused call changes nothing,** not even a mark, the hand, a total or the buffer of `read` or
  `load`, and its `Refusal` gives a true reason. So `:out_of_frames` is never the answer for an
  address that isn't attached.

The proofs stop short of these, which are only tested:
- Lookups take few probes, in swap too, for random addresses and regular strides. That's an average,
  and not a bound on every input: a task that knows the seed can put all of its pages on one chain.
- A seed spreads out addresses that were picked to collide without it. Nothing shows that the hash
  stands up to a task that can time its own lookups.
- A call takes about as long among 131,072 tasks, segments, attachments and pages as among 256, apart
  from cache misses (test/growth.sh). These times are averages. A fault also takes about as long however
  many frames are pinned, wherever they lie (test/pinned.sh).
- Each single `end_task`, `detach`, `destroy_segment` and `evict` takes time for what it detaches and
  frees, plus at most a few milliseconds (test/pauses.sh). Among millions of segments, Stet's allocator
  can add a longer pause, which NOTES.md describes.
- The report is accurate, its totals and bytes included, and the table really takes 32 bytes a frame.
- A page that was never written takes no 4 KiB of the host, in swap either.
- Freed pages never take more of the host than the written pages still in use, plus 64 MiB, and its
  peak stays near the size of the pages that were written (test/footprint.sh).
- `touch` and `write` fill the TLB, and long turns are noticed. Whether the right slots are
  prefetched shows only in the benchmarks' times. A segment's last few slots may not be, nor those
  that wrap around the end of the TLB.
- Which free frame a page gets, that a free one is taken first, which pages are marked, and which
  unpinned page the clock sends out.
- `load` brings its pages back, and it and `write` use them in address order.
- Calls other than `translate` and `read` don't panic or hang. They check some indexes, counts and
  other facts as they run, and would panic if one were wrong.

Answers are also compared with an ordinary page table for each task (tests/model.tests), and with a
plain version (tests/plain.tests). That has sharers with more than 24 attachments, its own swap, clock,
pins and owners, and frees enough pages to shrink the pool of blocks.
