test "an attachment may touch another, but not overlap it" {
  var space = AddressSpace.new()
  expect space.attach(Attachment { start: 3, end: 6, segment: 1 })
  start = each(0..8)
  end = each(start + 1..9)
  expect space.attach(Attachment { start: u64(start), end: u64(end), segment: 2 })
    == (end <= 3 or start >= 6)
  expect space.resolve(3) == (1, 0) and space.resolve(5) == (1, 2)
}

test "only attached pages resolve" {
  var space = AddressSpace.new()
  expect space.attach(Attachment { start: 10, end: space_pages, segment: 2 })
  expect space.attach(Attachment { start: 3, end: 6, segment: 1 })
  expect space.resolve(2) is none and space.resolve(6) is none and space.resolve(9) is none
  expect space.resolve(space_pages - 1) == (2, space_pages - 11)
}

test "an attachment is detached by its first page" {
  var space = AddressSpace.new()
  expect space.attach(Attachment { start: 3, end: 6, segment: 1 })
  expect space.detach(2) is none and space.detach(4) is none and space.detach(6) is none
  expect space.detach(3) == 1 and space.resolve(3) is none
}

// Attachment n has pages 3n and 3n + 1, and they're attached out of order.
fn spaced(count: Int) -> AddressSpace {
  var space = AddressSpace.new()
  for turn in 0..count {
    n = turn * 37 % count
    expect space.attach(Attachment { start: u64(3 * n), end: u64(3 * n + 2), segment: u32(n) })
  }

  space
}

test "every attachment is found and kept apart, however many there are" {
  count = each(0..30)
  var space = spaced(count)
  for page in 0..u64(3 * count + 3) {
    if page % 3 < 2 and page / 3 < count {
      expect space.resolve(page) == (u32(page / 3), page % 3)
      expect not space.attach(Attachment { start: page, end: page + 1, segment: 99 })
    } else {
      expect space.resolve(page) is none
    }
  }

  expect space.segment_list().sorted() == List.filled_by(count, n => u32(n))
}

test "a place that's freed in the front can't take what overlaps the overflow" {
  var space = spaced(30)
  freed = u64(each(0..30))
  expect space.detach(3 * freed) == u32(freed) and space.resolve(3 * freed) is none
  for later in 1..=30 {
    n = (freed + u64(later)) % 30
    expect space.attach(Attachment { start: 3 * n + 1, end: 3 * n + 3, segment: 99 })
      == (n == freed)
  }
}
