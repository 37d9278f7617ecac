// How a benchmark measures time.

pub fn time_of<E>(work: fn() fails E) -> Duration fails E {
  start = Clock.monotonic()
  work()
  Clock.monotonic() - start
}

pub fn print_rate(label: Str, took: Duration, pages: Int) {
  nanoseconds = took.float_seconds() * 1e9 / F64(pages)
  Console.print("{label.pad_end(16)} {nanoseconds.to_fixed(1)} ns a page")
}

// Returns the highest of the readings that `measure` takes. A busy machine can spoil any reading,
// but seldom the same one each time. So while one is over the limit they're all taken again, up to
// `tries` times in all, and each keeps its lowest value.
pub fn worst_reading<E>(limit: F64, tries: Int, measure: fn() -> List<F64> fails E) -> F64 fails E {
  var lowest = measure()
  for _ in 1..tries {
    if lowest.all(reading => reading <= limit) { break }
    for n, reading in measure() { lowest[n] = min(lowest[n], reading) }
  }

  lowest.max() else panic("something was measured")
}
