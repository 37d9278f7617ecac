# Reviews

## 2027-01-07, at d0ee1fd: no bug found

### What was tried
All of it was done from a separate program that added the package with `stet add`.
- 1.9 million random steps against a new model, in 240 Memories of up to 30,000 frames, with and
  without swap. They mixed owners, sharers, pins, evictions, full memory, stale handles, odd names and
  segments of 2^52 pages. 211,380 segments went by themselves, each just when it should, and no byte,
  pin, frame or page of swap was lost.
- A 256 MiB write and load through 2 frames, up to the last address. A copied Memory, a task ended
  twice, and README.md's three examples.
- Short jobs beside 128 to 917,504 other owners, which took 0.4 to 1.3 µs each. One task that owned,
  attached and wrote 500,000 segments, which ended in 0.2 s.
- 340 layouts of regular strides in full memory. The worst took 1.26 probes a hit, and no chain was
  longer than 8.
- Programs that name no owner, before and after owners were added. bench/machine.stet has the same
  digest and is no slower, and passing `Memory.create_segment` as a function still builds.

### For the owner to decide
1. **Must every `end_task` be quick, or only the average one?** NOTES.md says that it doesn't get slower
   as other tasks and their segments grow in number. That's true on average, but a rare call pauses for
   a time that grows with them, as freed memory goes back to the host. In `Memory.new(8 * n)`, create n
   tasks that each own a segment and write a byte to 8 of its pages. End them in the same order, and
   the call halfway through is the slow one, on every run:

   | Tasks | Median call | Mean call | Slowest call |
   |-|-|-|-|
   | 1,000 | 1 µs | 14 µs | 7 ms |
   | 10,000 | 1 µs | 6 µs | 34 ms |
   | 100,000 | 2 µs | 5 µs | 240 ms |
   | 200,000 | 2 µs | 5 µs | 490 ms |

   It isn't counted as a bug, since the total stays small. If the rule is meant for each call, it's one.
2. **Should a segment that outlives its owner keep its name?** This is open in NOTES.md too. A job owns
   "heap", writes "key" to it, pins 3 pages and ends, while a monitor has it attached. The next job's
   "heap" gets `:name_taken`, and destroying the old one gets `:still_attached`. If that job finds
   "heap" instead, it reads the ended job's "key". The 3 pins stay too. And if the monitor detaches it
   to attach it elsewhere, it's destroyed in between.

These gaps are already rules in NOTES.md. They're listed since each could hurt a user.

3. **Another Memory's task is accepted as an owner.** Create one task in each of Memories a and b, and
   give a segment of b's the task of a's as its owner. Ending b's task destroys the segment, though the
   task that was named still lives.
4. **`evict` discards a pinned page with no warning,** even when swap has room. Write "data", pin it and
   evict its frame, and it reads as zeros.
5. **Faults are slow when nearly every frame is pinned.** In 2^20 frames, one takes 2.7 ms with 1 frame
   unpinned, 170 µs with 16, and under 1 µs with 1% of them.
6. **With the default seed, a task can put all of its pages on one chain.** With 16,384 such pages, a
   lookup takes 14 µs. With another seed, the longest chain was 5.
