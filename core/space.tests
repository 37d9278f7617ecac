test "an attachment may touch another, but not overlap it" {
  var space = AddressSpace.new()
  expect space.attach(Attachment { start: 3, end: 6, segment: 1 })
  start = each(0..8)
  end = each(start + 1..9)
  expect space.attach(Attachment { start: u64(start), end: u64(end), segment: 2 })
    == (end <= 3 or start >= 6)
  expect space.resolve(3) == (1, 0) and space.resolve(5) == (1, 2)
}

test "only attached pages resolve" {
  var space = AddressSpace.new()
  expect space.attach(Attachment { start: 10, end: space_pages, segment: 2 })
  expect space.attach(Attachment { start: 3, end: 6, segment: 1 })
  expect space.resolve(2) is none and space.resolve(6) is none and space.resolve(9) is none
  expect space.resolve(space_pages - 1) == (2, space_pages - 11)
}

test "an attachment is detached by its first page" {
  var space = AddressSpace.new()
  expect space.attach(Attachment { start: 3, end: 6, segment: 1 })
  expect space.detach(2) is none and space.detach(4) is none and space.detach(6) is none
  expect space.detach(3) == 1 and space.resolve(3) is none
}
