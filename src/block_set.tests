fn BlockSet.ranges(self) -> List<(Int, Int)> {
  @end_by_first.iter().map((first, end) => (first, end))
}

test "ranges that touch are joined, and a removal splits them" {
  var set = BlockSet.new()
  set.add(0, 5)
  set.add(9, Int.max_value())
  set.add(5, 9)
  expect set.ranges() == [(0, Int.max_value())]
  set.remove(3, 1 << 60)
  expect set.ranges() == [(0, 3), (1 << 60, Int.max_value())]
}

type Block = Int where 0 <= it < 20
type Count = Int where 1 <= it <= 10

test "it agrees with a flag for each block" (steps: List<(Bool, Block, Count)>) {
  var set = BlockSet.new(), flags = [false; 30]
  for (is_added, first, count) in steps {
    if is_added { set.add(first, first + count) } else { set.remove(first, first + count) }
    flags[first..first + count].fill(is_added)

    expect set.is_empty() == not flags.has(true)
    for block in 0..flags.size {
      same = flags[block..].find(not flags[block]) else flags.size - block
      expect set.stretch(block, flags.size) == (flags[block], block + same)
      expect set.stretch(block, block + 1) == (flags[block], block + 1)
    }
  }
}
