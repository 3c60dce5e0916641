fn RangeSet.ranges(self) -> List<(Int, Int)> {
  @end_by_first.iter().map((first, end) => (first, end))
}

test "ranges that touch are joined, and a removal splits them" {
  var set = RangeSet.new()
  set.add(0, 5)
  set.add(9, Int.max_value())
  set.add(5, 9)
  expect set.ranges() == [(0, Int.max_value())]
  set.remove(3, 1 << 60)
  expect set.ranges() == [(0, 3), (1 << 60, Int.max_value())]
}

type Number = Int where 0 <= it < 20
type Count = Int where 1 <= it <= 10

test "it agrees with a flag for each number" (steps: List<(Bool, Number, Count)>) {
  var set = RangeSet.new(), flags = [false; 30]
  for (is_added, first, count) in steps {
    if is_added { set.add(first, first + count) } else { set.remove(first, first + count) }
    flags[first..first + count].fill(is_added)

    expect set.is_empty() == not flags.has(true)
    for number in 0..flags.size {
      same = flags[number..].find(not flags[number]) else flags.size - number
      expect set.stretch(number, flags.size) == (flags[number], number + same)
      expect set.stretch(number, number + 1) == (flags[number], number + 1)
    }
  }
}
