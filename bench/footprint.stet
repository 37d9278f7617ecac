// Checks how much of the host's memory a Memory takes, as pages are written and freed. It fails if
// that's much more than the pages themselves. It needs Linux.

import io
import pagetable { Memory, page_size }

const mib = 1 << 20

// The table, the program itself and the allocator's spare room fit in this.
const most_extra = 64 * mib

// Returns one of the sizes that the host reports for this process, in bytes.
fn host_bytes(field: Str) -> Int {
  status = io.read("/proc/self/status").utf8_lossy()
  line = status.lines().first_where(line => line.starts_with(field)) else panic("Linux reports it")
  (line.words().get(1)?.to_int() else panic("it's a number of KiB")) * 1024
}

fn main() -> u8 {
  pages = 512 * mib / page_size
  var memory = Memory.new(pages)
  task = memory.create_task()
  memory.attach(task, memory.create_segment("heap", u64(pages)), 0)
  for page in 0..pages { memory.write(task, u64(page * page_size), "a") }
  for frame in 0..u32(pages) { _ = memory.evict(frame) }

  peak = host_bytes("VmHWM:")
  Console.print("512 MiB of pages peaked at {peak / mib} MiB")
  if peak <= pages * page_size + most_extra { 0 } else { 1 }
}
