# pagetable
An inverted page table: one hashed table with an entry for each frame of simulated physical memory.
It takes 32 bytes a frame, however many tasks there are and however they scatter their 4 KiB pages
over their 64-bit address spaces. A cache of its answers, the TLB, takes up to 22 more.

All memory belongs to *segments*, which are named runs of pages. Tasks share one by attaching it,
each at an address of its choice. Private memory is a segment that only one task attaches.

Add the package with `stet add DIR local/pagetable`, and then:

```stet
import local/pagetable { Memory }

fn main() {
  var memory = Memory.new(1024)  // frames
  board = memory.create_segment("board", 16)  // pages
  ann = memory.create_task()
  bo = memory.create_task()
  memory.attach(ann, board, 0x1000)
  memory.attach(bo, board, 0x7000_0000_0000)

  memory.write(ann, 0x1000, "hello")
  var seen = [u8(0); 5]
  memory.read(bo, 0x7000_0000_0000, edit seen)
  Console.print(seen.utf8_lossy())  // hello
  Console.print("{memory.report()}")
}
```

demo/main.stet does this with 4,000 tasks: `stet build demo/main.stet -o tmp/demo && tmp/demo`.

| Call | What it does |
|-|-|
| `Memory.new(frames, seed = 0)` | Allocates the whole table. Pass a random seed if tasks might aim for collisions |
| `create_segment(name, pages)`, `find_segment(name)` | Makes a segment that holds no frames yet, or finds one |
| `destroy_segment(segment)` | Frees its frames, and then its number. It has to be detached everywhere |
| `create_task()`, `end_task(task)` | Ending a task detaches its segments, which keep their pages |
| `attach(task, segment, address)`, `detach(task, address)` | Puts a segment into a task's address space, or takes it out |
| `translate(task, address)` | Returns the frame and offset, or none if the page has no frame |
| `touch(task, address)` | The same, but gives the page a frame of zeros if it needs one |
| `read(task, address, edit buffer)`, `write(task, address, bytes)` | Copies bytes, across pages too. A page with no frame reads as zeros |
| `occupant(frame)`, `frame_bytes(frame)`, `evict(frame)` | For a pager of your own. Evicting discards the bytes |
| `report()`, `frame_count()`, `free_frames()` | The report has chain lengths, probes and table bytes, as numbers or text |

A call that's refused fails with a `Refusal`, such as `:not_attached` or `:out_of_frames`. A frame
number that isn't installed is a panic. Use a Task or a Segment only with the Memory that made it.

## How it works
A task has only its attachments, kept in order, which turn an address into a segment's number and
a page of it. That pair is hashed to an anchor (there are twice as many as frames), and a chain
runs from it through the frames' entries (core/frames.stet). So a shared page has one entry, whoever
maps it. In full memory, a lookup reads 1.25 entries on average if it hits, and 0.5 if it misses.

A lookup first tries the TLB, which `touch` and `write` fill, and whose size also depends only
on the number of frames. It keeps a segment's pages close together, where the hash scatters them
(core/tlb.stet and core/far.stet). So when tasks take long turns, each one's slots are prefetched as
its turn begins (core/turn.stet).

The report's bytes and probes are the table's alone. Beside it and the TLB, a task has a record of
600 bytes, with room for 24 attachments, and a segment has a smaller one. A frame has 4 bytes that
lead to its contents, which are allocated when they're first written.

## Speed
bench/machine.stet makes a machine simulator's 60 million calls, from 10,000 tasks in 4 GiB of
nearly full memory. They take about 3.8 s and 550 MB, most of which is the pages that it writes.

bench/main.stet fills memory from 10,000 tasks at random addresses, and looks them up in random
order, where the TLB is no help. One run gave:

| Simulated memory | Table | Longest chain | A hit | A miss |
|-|-|-|-|-|
| 64 MiB | 512 KiB | 5 | 5 ns | 6 ns |
| 4 GiB | 32 MiB | 7 | 37 ns | 26 ns |
| 64 GiB | 512 MiB | 8 | 103 ns | 71 ns |

## What's proved, and what's tested
These are proved, for calls that return:
- A table's size depends only on its number of frames, and no call changes it. `translate` and
  `touch` never allocate.
- Tasks that have a segment attached get the same answer from `translate` for the same offset.
- `translate` refuses exactly the addresses outside a live task's attachments, which never overlap.
  If it returns a frame, that frame's entry is for the page that's attached there.
- The TLB is never stale. Any frame that it gives holds that very page, and any block of bytes that
  it gives is that frame's.
- A refused call changes nothing. For `write`, and for the buffer of `read`, that's only tested.

The upkeep of the table's linked lists is only tested, against a scan of the table and against an
ordinary page table for each task (tests/model.tests). Each answer, down to which frame a page gets,
is also compared with a plain version's (tests/plain.tests). These are tested, and not proved:
- A segment's number is reused only after all of its entries and attachments are gone, and old
  handles are refused.
- A resident page is always found, and keeps its frame and bytes until it's evicted or destroyed.
- `attach` and `detach` change just the addresses that they should.
- The report is accurate, and the table really takes 32 bytes a frame.
- No frame is lost, and none shows what it held before, or shares its bytes with another.
- Lookups take few probes, for random addresses and for regular strides. That's an average, and
  not a bound on every input.

Indexes that aren't proved are checked at run time.
