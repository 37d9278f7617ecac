// Lemmas for the claims on Memory.write.

part of pagetable

// Names the pages that show that a write is short of room.
proof fn shortage(
  memory: Memory,
  task: Task,
  address: u64,
  size: Int,
  missing: SpecSet<(u32, PageNumber)>,
) {
  require memory.exceeds_room(task, address, size, missing)

  claim memory.is_short_of_room(task, address, size)
}

// Storing the next piece of a write, within one page, extends what has been stored.
proof fn piece_is_stored(
  start: Memory,
  before: Memory,
  after: Memory,
  task: Task,
  address: u64,
  bytes: [u8],
  from: Int,
  to: Int,
) {
  require 0 <= from < to <= bytes.size, (address + from) % page_size + to - from <= page_size
  require before.has_stored(start, task, address, bytes[..from])
  require start.spot_at(task, address + from) is some(first)
    and after.has_stored_at(before, first, bytes[from..to])

  claim after.has_stored(start, task, address, bytes[..to])

  first = start.spot_at(task, address + from) else never
  prove every spot: Spot {
    n = from + spot.offset - first.offset
    after.byte_of(spot) == before.byte_of(spot)
      or (from <= n < to and start.spot_at(task, address + n) == spot)
  }
}
