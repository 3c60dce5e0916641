fn Layout.add(edit self, edit space: Space, first: Int, count: Size) -> Run {
  @reserve(edit space, first, first + count, count)
  @place(edit space, first, first + count)
}

test "a file that grows in place stays in one extent" {
  var space = Space.new(100), layout = Layout.new()
  _ = layout.add(edit space, 0, 3)
  _ = layout.add(edit space, 3, 2)
  expect layout.list() == [Extent { file_block: 0, disk_block: 0, blocks: 5 }]
}

test "a span ends with its extent, its hole or the range" {
  var space = Space.new(100), layout = Layout.new()
  _ = layout.add(edit space, 10, 4)
  expect layout.span(0, 20) == :hole(10) and layout.span(0, 6) == :hole(6)
  expect layout.span(11, 20) == :placed(Run { start: 1, count: 3 })
  expect layout.span(11, 12) == :placed(Run { start: 1, count: 1 })
  expect layout.span(14, 20) == :hole(6)
}

test "placing blocks again takes no more space" {
  var space = Space.new(100), layout = Layout.new()
  run = layout.add(edit space, 0, 4)
  expect layout.place(edit space, 0, 4) == run and space.free == 96
}

test "filling a hole can join three extents into one" {
  var space = Space.new(100), layout = Layout.new(), other = Layout.new()
  _ = layout.add(edit space, 0, 2)
  _ = other.add(edit space, 0, 3)
  _ = layout.add(edit space, 5, 2)
  other.release(edit space)
  expect layout.extent_count() == 2

  _ = layout.add(edit space, 2, 3)
  expect layout.list() == [Extent { file_block: 0, disk_block: 0, blocks: 7 }]
}

test "releasing a file returns its blocks and its reservation" {
  var space = Space.new(100), layout = Layout.new()
  _ = layout.add(edit space, 0, 4)
  _ = layout.add(edit space, 9, 4)
  layout.reserve(edit space, 20, 25, 5)
  expect space.available() == 87
  layout.release(edit space)
  expect space.available() == 100 and space.reserved == 0
}
