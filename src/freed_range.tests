// In blocks of 16 bytes, the whole blocks of a range and the sizes of its edges.
fn split(from: Int, to: Int?) -> ((Int, Int), Size, Size) {
  (range, geometry) = (FreedRange { from, to }, Geometry.new(16))
  (lower, upper) = range.edges(geometry)
  (range.whole_blocks(geometry), lower.size, upper.size)
}

test "a range has whole blocks, and an edge at each end that's inside a block" {
  expect split(10, 52) == ((1, 3), 6, 4)
  expect split(16, 48) == ((1, 3), 0, 0)
}

test "a range inside one block has one edge" {
  expect split(4, 10) == ((1, 0), 6, 0)
  expect split(0, 10) == ((0, 0), 0, 10)
}

test "only a range with no end has all of the last block that a file can have" {
  last = Int.max_value() / 16
  expect split(16 * last, Int.max_value()) == ((last, last), 0, 15)
  expect split(16 * last, none) == ((last, block_limit), 0, 0)
}
