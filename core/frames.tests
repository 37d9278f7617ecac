import sim
import ./report { Paging, Report, measure }

fn FrameTable.report(self) -> Report { measure(self, 0, Paging {}) }

test "a page is found in its own segment, and in no other" {
  var frames = FrameTable.new(4, 0), residents = Residents.new(1)
  frame = frames.insert(edit residents, 7)
  expect frames.find(1, 7) == frame
  expect frames.find(2, 7) is none and frames.find(1, 8) is none
}

test "a full table has room again once a page is removed" {
  var frames = FrameTable.new(1, 0), residents = Residents.new(0)
  expect frames.insert(edit residents, 0) == 0
  expect frames.free_count == 0 and frames.find(0, 1) is none and frames.find(0, 0) == 0
  frames.remove(edit residents, 0)
  expect frames.insert(edit residents, 1) == 0 and frames.find(0, 0) is none
}

test "a table with no frames takes no bytes, and has no pages" {
  frames = FrameTable.new(0, 0)
  expect frames.bytes() == 0 and frames.free_count == 0 and frames.find(0, 0) is none
}

// Returns a full table whose pages are all on one chain.
fn one_chain(edit residents: Residents, length: FrameCount) -> FrameTable {
  var frames = FrameTable.new(length, 0), page: u64 = 0
  while frames.free_count > 0 {
    if frames.anchor_of(residents.segment, page) == 0 { _ = frames.insert(edit residents, page) }

    page += 1
  }

  frames
}

test "removing any entry of a chain keeps the others" {
  var residents = Residents.new(0)
  var frames = one_chain(edit residents, 4)
  pages = frames.entries.map(entry => entry.page)
  removed = each(0..4)
  frames.remove(edit residents, u32(removed))
  for frame, page in pages {
    expect frames.find(0, page) == if frame == removed { none } else { u32(frame) }
  }
}

test "the same page of two segments is told apart on one chain" {
  var frames = FrameTable.new(2, 0), rival: u32 = 1
  while frames.anchor_of(rival, 7) != frames.anchor_of(0, 7) { rival += 1 }
  var first = Residents.new(0), second = Residents.new(rival)
  expect frames.insert(edit first, 7) == 0
  expect frames.insert(edit second, 7) == 1
  expect frames.find(0, 7) == 0 and frames.find(rival, 7) == 1
}

type Few = Int where 0 <= it < 3
type Step = insert(Few, u8) | remove(u8) | remove_all(Few)

// The plain version of find.
fn scan(frames: FrameTable, segment: u32, page: u64) -> u32? {
  u32(try frames.entries.find_where(entry => entry.segment == segment and entry.page == page))
}

test "the chains and lists agree with a scan of the entries" (seed: u64, steps: List<Step>) {
  var frames = FrameTable.new(6, seed)
  var segments = List.filled_by(3, number => Residents.new(u32(number)))
  for step in steps {
    match step {
      :insert(number, page) => if frames.free_count > 0
          and scan(frames, u32(number), u64(page % 5)) is none {
        _ = frames.insert(edit segments[number], u64(page % 5))
      }
      :remove(pick) => if frames.occupant(pick % 6) is some((number, _)) {
        frames.remove(edit segments[number], pick % 6)
        expect frames.occupant(pick % 6) is none
      }
      :remove_all(number) => {
        var held = List<u32>(), freed = List<u32>()
        for page in 0..5 {
          if scan(frames, u32(number), u64(page)) is some(frame) { held.push(frame) }
        }

        while segments[number].newest() is some(frame) {
          frames.remove(edit segments[number], frame)
          freed.push(frame)
        }

        expect frames.entries.all(entry => entry.page == no_page or entry.segment != number)
        expect freed.sorted() == held.sorted()
      }
    }

    expect frames.counted_chains() == frames.walked_chains()
    expect frames.free_count == frames.entries.count(entry => entry.page == no_page)
    for residents in segments {
      for page in 0..5 {
        expect frames.find(residents.segment, u64(page))
          == scan(frames, residents.segment, u64(page))
      }
    }
  }
}

test "the report finds the real chains" {
  var residents = Residents.new(0)
  expect one_chain(edit residents, 3).report().chains_by_length == [5, 0, 0, 1]
}

test "the report stays right as a chain outgrows the counts, and shrinks again" {
  var residents = Residents.new(0)
  var frames = one_chain(edit residents, counted_length + 3)
  for removed in 0..frames.frame_count() {
    expect frames.report().longest_chain() == frames.frame_count() - removed
    frames.remove(edit residents, u32(removed * 7 % frames.frame_count()))
    expect frames.report().chains_by_length == frames.walked_chains()
  }
}

test "the reported bytes are the ones that were allocated" {
  var frames = FrameTable.new(1, 0)
  allocated = sim.bytes_allocated(() => { frames = FrameTable.new(1000, 0) })
  expect allocated == 32_000
  expect frames.report().table_bytes == allocated
}

test "chains stay short in a full table, however far apart the pages are" {
  stride_bits = each(0, 1, 9, 12, 18, 27, 32, 41)
  segment_count = each(1, 32, 2048)
  var frames = FrameTable.new(2048, 0)
  for number in 0..segment_count {
    var residents = Residents.new(u32(number))
    for n in 0..2048 / segment_count { _ = frames.insert(edit residents, u64(n) << stride_bits) }
  }

  report = frames.report()
  expect report.frames_in_use() == 2048 and report.table_bytes == 32 * 2048
  expect report.probes_per_hit() is some(mean) and mean < 1.35
  expect report.longest_chain() <= 8
}
