// Copying a whole Memory.

import pagetable { Memory }
import ./helpers { bytes_at, page, pins_of, swap_in_use, task_with, write_letters }

test "a copy keeps its tasks, bytes, pins and swap, whatever happens to the original" {
  var original = Memory.new(2, swap_pages: 2)
  (job, _) = task_with(edit original, "heap", 16, is_owner: true)
  original.write(job, 0, "a")
  _ = original.pin(job, 0)
  write_letters(edit original, job, 1, "bc")
  var copied = copy original

  original.write(job, 0, "z")
  original.end_task(job)
  expect original.free_frames() == 2 and swap_in_use(original) == 0

  expect [0, 1, 2].flat_map(n => bytes_at(copied, job, page(n))) == ['a', 'b', 'c']
  expect pins_of(copied) == [1, 0] and swap_in_use(copied) == 1
  copied.end_task(job)
  expect copied.free_frames() == 2 and swap_in_use(copied) == 0
}
