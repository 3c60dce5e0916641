type Block = Int where 0 <= it < 20
type Count = Int where 1 <= it <= 10

test "it agrees with a flag for each block" (steps: List<(Bool, Block, Count)>) {
  var owned = OwnedBlocks.new(), flags = [false; 30]
  for (is_added, first, count) in steps {
    if is_added { owned.add(first, first + count) } else { owned.remove(first, first + count) }
    flags[first..first + count].fill(is_added)

    for block in 0..flags.size {
      same = flags[block..].find(not flags[block]) else flags.size - block
      (is_owned, stop) = owned.stretch(block, flags.size)
      expect is_owned == flags[block]

      // Only the hole at the end may take two steps.
      expect stop == block + same
        or (not is_owned and stop == owned.end and block + same == flags.size)
    }
  }
}
