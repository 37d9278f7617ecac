# pagetable
This package simulates a computer's memory, for a program such as a machine simulator or a model of an
operating system. Thousands of simulated tasks can each have a 64-bit address space, read and write
anywhere that they've attached memory, and share that memory with each other.

An ordinary page table grows as a task scatters its data. This package has an *inverted* one, with one
entry for each piece of the simulated physical memory. So its size is fixed when you create it, however
many tasks there are and whatever addresses they use.

## A first program
You need these words:
- A **page** is 4 KiB of data, and a **frame** is a piece of physical memory that holds one page. A page
  gets a frame only when it's first used, and reads as zeros until it's written.
- A **segment** is a named run of pages. All data belongs to segments.
- A **task** has an address space, which starts empty. It **attaches** a segment at an address of its
  choice. Tasks share memory by attaching the same segment, and private memory is a segment that only
  one task attaches.
- The **host** is the real machine that runs your program.

Add the package to your project with `stet add DIR local/pagetable`, where DIR is this folder. In this
program, two tasks share a segment at different addresses.

```stet
import local/pagetable { Memory }

fn main() {
  var memory = Memory.new(1024)  // It has 1,024 frames.
  board = memory.create_segment("board", 16)  // It has 16 pages.
  ann = memory.create_task()
  bo = memory.create_task()
  memory.attach(ann, board, 0x1000)
  memory.attach(bo, board, 0x7000_0000_0000)

  memory.write(ann, 0x1000, "hello")
  var seen = [u8(0); 5]
  memory.read(bo, 0x7000_0000_0000, edit seen)
  Console.print(seen.utf8_lossy())  // hello
  Console.print("{memory.free_frames()}")  // 1023
}
```

demo/main.stet does the same with 4,000 tasks, and prints a report on the table. To see it, run
`stet build demo/main.stet -o tmp/demo && tmp/demo`.

These are the main calls. The sections below add the rest, and NOTES.md has the finer rules.

| Call | What it does |
|-|-|
| `Memory.new(frames, seed = 0, swap_pages = 0)` | It allocates the whole table. Pass a random seed if a task might pick its addresses to slow lookups down. |
| `create_segment(name, pages)`, `find_segment(name)` | They make a segment, which holds no frames yet, or find one by its name. |
| `destroy_segment(segment)` | It frees the segment's pages and its name. No task may have it attached. |
| `create_task()`, `end_task(task)` | They start or end a task. Ending one detaches its segments. |
| `attach(task, segment, address)`, `detach(task, address)` | They put a segment into a task's address space, or take it out. |
| `read(task, address, edit buffer)`, `write(task, address, bytes)` | They copy bytes, across pages too. `read` changes nothing in the Memory. |
| `translate(task, address)` | It returns a `Location`, which is a frame and an offset. It returns none if the page has no frame, which is called a *fault*. |
| `touch(task, address)` | It does the same, but first gives the page a frame if it has none. |
| `report()`, `frame_count()`, `free_frames()` | They measure the Memory. You can print a report, or read its fields. |

A call that can't be done fails with a `Refusal`, such as `:not_attached` or `:out_of_frames`, and
changes nothing. The package never discards a page to make room.

**Use a Task or a Segment only with the Memory that made it.** Another Memory doesn't refuse such a
handle, and may take it for one of its own. A copy of a Memory counts as another Memory, for handles that
are made after the copying. So if you go back to a saved copy, discard the handles that you've made since.

## Segments that go with their task
Name a task as a segment's `owner` when you create it, and you needn't destroy the segment yourself.

```stet
import local/pagetable { Memory }

fn main() {
  var memory = Memory.new(1024)
  job = memory.create_task()
  heap = memory.create_segment("heap", 1 << 30, owner: job)
  memory.attach(job, heap, 0)
  memory.write(job, 0, "scratch")

  memory.end_task(job)  // The heap goes too.
  Console.print("{memory.free_frames()}")  // 1024
  Console.print("{memory.find_segment("heap") is none}")  // true
}
```

An owned segment is destroyed, just as by `destroy_segment`, as soon as its owner has ended and no task
has it attached. If another task still has it attached, it waits, with its name and its pages, and can
still be found and attached. The `detach` or `end_task` that takes away its last attachment destroys it.

A segment's owner never changes. A task may own any number of segments, and needn't attach them. While
it lives they're ordinary segments, which you may destroy early.

## More pages than frames
*Swap* is a second area, for the pages that don't fit in the frames. With it, a Memory holds as many pages
as its frames and swap together, and only a new page beyond that gets `:out_of_frames`. When a page needs
a frame and none is free, another page goes out to swap. A *clock* picks that one: its *hand* goes around
the frames, and stops at a page that hasn't been used since it last passed.

`touch` and `write` bring a page back from swap, and `read` looks at it where it is. So for a simulated
program's reads, call `load`, which reads and also brings the pages back.

`pin` touches a page and keeps it in its frame, until `unpin` has been called as many times. Pins belong
to the page, so any task that shares it may undo them, and they outlast detaching and the task that made
them. A pin that would leave every frame pinned gets `:all_pinned`, and undoing one that isn't there gets
`:not_pinned`. Destroying a segment drops its pins.

```stet
import local/pagetable { Memory, page_size }

fn main() {
  var memory = Memory.new(2, swap_pages: 4)
  task = memory.create_task()
  memory.attach(task, memory.create_segment("heap", 16), 0)

  device = memory.pin(task, 0)  // Page 0 stays in device.frame.
  memory.write(task, page_size, "one")
  memory.write(task, 2 * page_size, "two")  // Page 1 goes out to swap.
  Console.print("{memory.translate(task, page_size) is none}")  // true

  var seen = [u8(0); 3]
  memory.load(task, page_size, edit seen)  // It comes back, and page 2 goes out.
  Console.print(seen.utf8_lossy())  // one
  Console.print("{memory.translate(task, 0) == device}")  // true
  memory.unpin(task, 0)

  paging = memory.report().paging
  Console.print("{paging.swap_in_use} in swap, {paging.totals.pages_out} out")  // 1 in swap, 2 out
}
```

With swap, a Location is good only until the next `touch`, `write`, `load` or `pin` by any task, since
that may give its frame to another page. A pinned page's is good until its last `unpin`, and with no swap,
every page's stays good. Either way it ends when you evict the frame, as below, or when the segment is
destroyed, which `end_task` or `detach` may do to one that has an owner.

## Writing your own pager
A *pager* decides which pages leave memory, and keeps them until they're wanted again. To do that
yourself, in place of swap, use these calls. Each panics if it's given a frame that the Memory doesn't
have.

| Call | What it does |
|-|-|
| `occupant(frame)` | It returns the `Page` that the frame holds, which is a segment and an index, or none if the frame is free. |
| `frame_bytes(frame)` | It lends the frame's 4,096 bytes, for you to save. |
| `pin_count(frame)` | It returns the number of pins on the frame's page. With `occupant`, it also finds pins that were forgotten. |
| `evict(frame)` | It frees the frame, for all tasks at once, and returns its Page. The bytes are discarded, and don't go to swap. |

```stet
import local/pagetable { Memory, Page, Task, page_size }

type Pager { memory: Memory, saved: Map<Page, List<u8>> = Map() }

// Call this just before each use of a page.
fn Pager.bring_in(edit self, task: Task, address: u64) {
  if @memory.translate(task, address) is not none { return }
  if @memory.free_frames() == 0 { @free_a_frame() }
  frame = @memory.touch(task, address).frame
  page = @memory.occupant(frame) else panic("it was just touched")
  if @saved.swap_remove(page) is some(bytes) {
    @memory.write(task, address - address % page_size, bytes)
  }
}

fn Pager.free_a_frame(edit self) {
  var frame: u32 = 0
  while @memory.pin_count(frame) > 0 { frame += 1 }  // Some frame is always unpinned.
  bytes = copy @memory.frame_bytes(frame)
  if @memory.evict(frame) is some(page) { @saved[page] = bytes }
}

fn main() {
  var pager = Pager { memory: Memory.new(1) }
  task = pager.memory.create_task()
  pager.memory.attach(task, pager.memory.create_segment("heap", 16), 0)

  pager.bring_in(task, 0)
  pager.memory.write(task, 0, "one")
  pager.bring_in(task, page_size)  // Page 0 is saved and evicted.
  pager.memory.write(task, page_size, "two")

  var seen = [u8(0); 3]
  pager.bring_in(task, 0)
  pager.memory.read(task, 0, edit seen)
  Console.print(seen.utf8_lossy())  // one
}
```

Three mistakes would lose or leak data, and the package can't catch them for you.
- **Keep saved pages by `Page`,** and not by `segment.number()`. A segment's number is reused, so the next
  segment would get the old one's bytes. Nothing says when an owned segment goes, either. To learn that its
  saved pages can be dropped, see whether `find_segment` still gives that Segment.
- **Translate each page before a `read`, `load` or `write`,** since those hide a fault. An evicted page
  reads as zeros. A `write`, `touch` or `pin` makes it a new page of zeros, and then `translate` no longer
  shows that it was missing. Go a page at a time, since bringing one in may evict another.
- **Look at `pin_count` before you evict.** `evict` discards a pinned page too, and drops its pins.

## How it works
An address is translated in two steps. First the task's attachments turn it into a segment's number and a
page of that segment. Then that pair is hashed to an *anchor*, which starts a *chain* of the table's
entries, and the lookup follows the chain to the page's entry. So a shared page has one entry, however many
tasks have it. Reading one entry is a *probe*. There are twice as many anchors as frames, so in full memory
a lookup takes 1.25 probes on average if it finds its page, and 0.5 if it doesn't. The report shows the
chains' lengths, the probes and the table's bytes.

Before the table, a lookup tries a cache of its answers, called the *TLB* as in a real processor. Swap has
a second table of the same kind as the first. A page's bytes are kept in a *pool*, and aren't copied when
the page goes in or out of swap. Freed pages wait there to be reused, until they're nearly as many as those
in use. Then the calls that free pages also shrink the pool a little, and the host gets that memory back 32
MiB at a time, all but the first 32.

| What | What it takes of the host | Where the report has it |
|-|-|-|
| The table | 32 bytes a frame | `table_bytes` |
| The TLB | Up to 22 bytes a frame | `tlb_bytes` |
| Swap's table and the clock | 36 bytes a page of swap, and just over 9 a frame | `paging.bytes` |
| The links from frames to their bytes | 4 bytes a frame | |
| A page that has been written | 4 KiB and 64 bytes | |
| A task | 600 bytes, with room for 24 attachments | |

The first four are allocated at the start, and never change. A segment has a record that's smaller than a
task's. A Memory can hold 2^32 - 1 written pages, which take 16 TiB, and one more is a panic.

### Speed
bench/scale.stet fills memory from 10,000 tasks at random addresses, and looks them up in random order,
where the TLB is no help. One run gave these times.

| Simulated memory | Table | Longest chain | A page that's found | A fault |
|-|-|-|-|-|
| 64 MiB | 512 KiB | 5 | 26 ns | 28 ns |
| 4 GiB | 32 MiB | 7 | 122 ns | 85 ns |
| 64 GiB | 512 MiB | 8 | 116 ns | 80 ns |

A machine simulator's 60 million calls, from 10,000 tasks in 4 GiB of nearly full memory, take about 3.8 s
and 550 MB (bench/machine.stet). With 16 GiB of pages in 4 GiB of frames, a `load` that sends one page out
and brings another in takes about 550 ns, and a `read` from swap takes 150 ns (bench/paging.stet).

## What's proved
The compiler proves these rules for every input. They say what a call does if it returns, and they don't
protect you from passing one Memory's Task or Segment to another.
- **The table never grows.** Its size depends only on the number of frames. Nor do swap's table and the
  clock grow, and `translate`, `touch`, `evict` and `destroy_segment` never allocate.
- **A task reaches just what it has attached.** `attach` and `detach` succeed exactly when they should, and
  no other call changes a live task's addresses. `translate` and `touch` give the one frame that holds the
  page, whether or not the TLB has it, so tasks that share a segment get the same frame for the same offset.
- **Bytes are never lost or leaked.** `read`, `load` and `write` move the right bytes, and no others. Until
  a page is evicted or its segment is destroyed, only a `write` to it changes it, even as it moves to swap
  or the pool shrinks. It's never in both a frame and swap, and never sees what its frame held before.
- **All of the frames and swap can be used.** `read` and `load` succeed exactly when their range is
  attached, and make no new page. `touch` and `write` refuse an attached address only if their new pages
  wouldn't fit. Tasks and segments can be created until all 2^32 numbers are in use at once.
- **A segment goes just when it should.** You can destroy it exactly when no task has it attached. It goes
  by itself just when it also has an owner that has ended, and ending a live task is never refused. Other
  segments keep their names, frames, swap, pins and bytes.
- **A segment's number is reused only after all of its entries are gone,** in swap too. `find_segment`
  gives just the live segment that has a name. The handle of a segment or a task that has gone is refused
  for good, except by a `read`, `load` or `write` of no bytes, which always succeeds, at any address.
- **A pinned page keeps its frame,** and so does every page if there's no swap, until it's evicted or its
  segment is destroyed. `pin` adds one pin, `unpin` removes one, and only freeing the frame drops any
  others. `pin_count` gives their number. Some frame is always unpinned, and the clock always finds one.
- **The pool keeps few freed pages.** After any call they're at most 128, or at most 7 for every 8 written
  pages in use. What the host then gets back is only tested.
- **A refused call changes nothing,** not even the buffer of a `read` or a `load`, and its `Refusal` gives
  a true reason.

## What's only tested
- Calls don't panic or hang. That's proved for `translate` and `read` alone. The others check some indexes
  and counts as they run, and would panic if one were wrong.
- Lookups take few probes, in swap too, for random addresses and regular strides. That's an average, and a
  task that knows the seed can put all of its pages on one chain. Another seed spreads those out, but
  nothing shows that the hash stands up to a task that can time its own lookups.
- On average, a call takes about as long among 131,072 tasks, segments, attachments and pages as among 256,
  apart from cache misses (bench/growth.stet). Bringing a page in takes about as long however many frames
  are pinned, wherever they lie (bench/pinned.stet). No single call that frees pages pauses for more than
  a few milliseconds beyond its own work (bench/pauses.stet), with one exception that NOTES.md gives.
- A page that was never written takes no 4 KiB of the host. Freed pages never take more of the host than
  the written pages still in use, plus 64 MiB, however large the Memory, and the host's peak stays near the
  size of the written pages (bench/footprint.stet).
- The report is accurate, and the table really takes 32 bytes a frame.
- A page gets the free frame that it should, and the clock sends out the unpinned page that it should.
  `load` brings its pages back, and it and `write` use them in address order.
- `touch` and `write` fill the TLB, and a task's long run of calls is noticed. The next task's part of the
  TLB is then prefetched, but whether that's the right part shows only in the benchmarks' times.

The tests also compare long runs of random calls with two slow, plain versions: an ordinary page table for
each task (tests/model.tests), and one that has its own swap, clock, pins and owners (tests/plain.tests).

## Working on the package
While you edit, `stet test` runs the tests in a few seconds. Before you commit, run both of these:

```sh
stet prove --thorough
stet test --thorough --scripts
```

The first takes a few minutes on a new machine. The second also runs the benchmarks, side by side, so **it
needs a lot of memory: allow 8 GiB.** To run just one, use its script, as in `sh test/scale.sh`. Those that
measure the host's memory need Linux.

| Where | What's there |
|-|-|
| pagetable.stet | It has the public types, and lists the files of the module. |
| memory/ | These files have Memory's calls and their claims, by subject. state.stet has the rules that every call keeps, and terms.stet defines the words that the claims use. |
| core/ | These are the structures that a Memory is made of, each with its own claims. frames.stet is the table itself. |
| proved.stet, proofs/ | The first has the rules that span several calls. The second has lemmas, and saved proofs to commit. |
| tests/, pagetable.tests | The first tests what a user sees, by subject. The second looks inside a Memory. |
| bench/, test/ | Each benchmark checks its answers or its times, and the script of the same name runs it. |
