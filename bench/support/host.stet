// How much of the host's memory this process takes. It needs Linux.

import io

pub const mib = 1 << 20

pub fn bytes() -> Int { reported("VmRSS:") }

pub fn peak_bytes() -> Int { reported("VmHWM:") }

fn reported(field: Str) -> Int {
  status = io.read("/proc/self/status").utf8_lossy()
  line = status.lines().first_where(line => line.starts_with(field)) else panic("Linux reports it")
  (line.words().get(1)?.to_int() else panic("it's a number of KiB")) * 1024
}
