# Reviews

## 2027-01-07, at d0ee1fd: no bug found

### What was tried
All of it was done from a separate program that added the package with `stet add`.
- 1.9 million random steps against a new model, in 240 Memories of up to 30,000 frames, with and
  without swap. They mixed owners, sharers, pins, evictions, full memory, stale handles, odd names and
  segments of 2^52 pages. 211,380 segments went by themselves, each just when it should, and no byte,
  pin, frame or page of swap was lost.
- A 256 MiB write and load through 2 frames, up to the last address. A copied Memory, a task ended
  twice, and README.md's three examples.
- Short jobs beside 128 to 917,504 other owners, which took 0.4 to 1.3 µs each. One task that owned,
  attached and wrote 500,000 segments, which ended in 0.2 s.
- 340 layouts of regular strides in full memory. The worst took 1.26 probes a hit, and no chain was
  longer than 8.
- Programs that name no owner, before and after owners were added. bench/machine.stet has the same
  digest and is no slower, and passing `Memory.create_segment` as a function still builds.

### For the owner to decide
1. **Must every `end_task` be quick, or only the average one?** NOTES.md says that it doesn't get slower
   as other tasks and their segments grow in number. That's true on average, but a rare call pauses for
   a time that grows with them, as freed memory goes back to the host. In `Memory.new(8 * n)`, create n
   tasks that each own a segment and write a byte to 8 of its pages. End them in the same order, and
   the call halfway through is the slow one, on every run:

   | Tasks | Median call | Mean call | Slowest call |
   |-|-|-|-|
   | 1,000 | 1 µs | 14 µs | 7 ms |
   | 10,000 | 1 µs | 6 µs | 34 ms |
   | 100,000 | 2 µs | 5 µs | 240 ms |
   | 200,000 | 2 µs | 5 µs | 490 ms |

   It isn't counted as a bug, since the total stays small. If the rule is meant for each call, it's one.
2. **Should a segment that outlives its owner keep its name?** This is open in NOTES.md too. A job owns
   "heap", writes "key" to it, pins 3 pages and ends, while a monitor has it attached. The next job's
   "heap" gets `:name_taken`, and destroying the old one gets `:still_attached`. If that job finds
   "heap" instead, it reads the ended job's "key". The 3 pins stay too. And if the monitor detaches it
   to attach it elsewhere, it's destroyed in between.

These gaps are already rules in NOTES.md. They're listed since each could hurt a user.

3. **Another Memory's task is accepted as an owner.** Create one task in each of Memories a and b, and
   give a segment of b's the task of a's as its owner. Ending b's task destroys the segment, though the
   task that was named still lives.
4. **`evict` discards a pinned page with no warning,** even when swap has room. Write "data", pin it and
   evict its frame, and it reads as zeros.
5. **Faults are slow when nearly every frame is pinned.** In 2^20 frames, one takes 2.7 ms with 1 frame
   unpinned, 170 µs with 16, and under 1 µs with 1% of them.
6. **With the default seed, a task can put all of its pages on one chain.** With 16,384 such pages, a
   lookup takes 14 µs. With another seed, the longest chain was 5.

## 2027-01-07, at 1b43987: no bug found

The code is the same as in the review above, so this one looked elsewhere.

### What was tried
- 1.6 million random steps against a model of NOTES.md's exact rules, in optimized and development
  builds. It checked which page the clock sends out and which Refusal comes first, and after every step,
  each frame's occupant and the report's totals, pins and bytes. It checked the report's chain lengths
  too, with chains of 16 and more. The Memories had 1 to 130 frames, and pages lay at the TLB's limits.
- 16 million jobs, 10,000 alive at a time and ended in random order, beside a task that kept creating and
  destroying its own segments. The process stayed at 56 MiB, and the last jobs ran about as fast as the first.
- Jobs of 8 to 100,100 written pages, sized to make memory go back to the host again and again, in up to
  2^26 frames or pages of swap. The worst took 3 µs a page.
- 2 million attachments in one task, in four orders, and lookups in the hole left by detaching most.
- 200,000 names at a time that were nearly alike, up to 2 KB long, or mostly NUL bytes.
- Eight seeds, such as all ones and the hash's own constant, with 56 layouts each. The worst took 1.26
  probes a hit, and no chain was longer than 8.
- A task's size on the host (598 bytes), 20,000 small Memories at once, handles as keys of a Map, the
  report's text when empty and full, the demo, and `stet release`.

### For the owner to decide
These go on from the six points above.

7. **Should a large Memory keep more freed pages from the host than a small one?** README.md says that
   they go back after more than half have been freed. They also have to number more than 256, plus one
   for each 1,024 frames and pages of swap, which it doesn't say. In `Memory.new(1 << 26)`, let a task
   write a byte to 65,792 pages of a segment that it owns, and end. Every frame is then free, but the
   process keeps all 264 MiB. With one page more, 260 MiB goes back. It isn't counted as a bug, since
   what's kept is small beside that Memory's own 2,432 MiB, and later pages reuse it.
8. **Should a pager of your own be told when a segment is destroyed for you?** `end_task` and `detach`
   don't say which segments went, and the number is reused at once. Save an owned segment's page under
   `(page.segment.number(), page.index)`, evict it and end the owner. The next job's segment has the same
   key, so that pager would give it the ended job's bytes. Using the `Page` itself as the key is safe,
   though the pager still has to find out for itself what to drop.

These gaps are already rules in NOTES.md. They're listed since each could hurt a user.

9. **Pins that ended tasks leave on a shared segment add up.** In 64 frames with swap, let jobs each pin
   a different page of a "board" that has no owner, and end without unpinning. The 64th gets
   `:all_pinned`, though no other task is alive. The report counts the pinned pages, but doesn't name them.
10. **A write to an evicted page hides the fault from a pager of your own.** Write "abcdef", evict its
    frame, and write "X" at the same address. The page reads as "X" and zeros, and `translate` no longer
    returns none, so the saved bytes are never put back. Such a pager has to call `translate` on every
    page before a `read`, `load` or `write`.
11. **Going back to a copy of a Memory lets a discarded handle reach a new task.** This is point 3's gap,
    in a program that has one Memory and saves it. Copy it, create a task, restore the copy and create
    another. The two handles are equal, and the first reads what the second wrote.
