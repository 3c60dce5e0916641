// The blocks that a file has space for, wherever they're placed. Passing over a stretch of them
// takes one step, however many extents it's in.

import ./range_set { RangeSet }

// Most files have no holes, and then this takes no memory of its own and no searching.
pub type OwnedBlocks {
  end: Int = 0,  // The file has no block from here on.
  holes: RangeSet = RangeSet.new(),
}
  claim @end >= 0 and every block: Int {
    if @holes.has(block) { block < @end }
  }

pub spec fn OwnedBlocks.has(self, block: Int) -> Bool {
  opaque
  0 <= block < @end and not @holes.has(block)
}

pub fn OwnedBlocks.new() -> OwnedBlocks {
  claim every block: Int { not result.has(block) }

  OwnedBlocks {}
}

// Says whether the file has the block `first`, and a block up to which that stays so, stopping at
// `end` or sooner.
pub fn OwnedBlocks.stretch(self, first: Int, end: Int) -> (Bool, Int) {
  proved require 0 <= first < end
  claim first < result.1 <= end
  claim every block in first..result.1 { @has(block) == result.0 }

  if first >= @end { return (false, end) }
  (is_hole, stop) = @holes.stretch(first, min(end, @end))
  (not is_hole, stop)
}

pub fn OwnedBlocks.add(edit self, first: Int, end: Int) {
  proved require 0 <= first < end
  claim every block: Int {
    @has(block) == (first <= block < end or (old self).has(block))
  }

  if first < @end { @holes.remove(first, end) }
  if first > @end { @holes.add(@end, first) }
  @end = max(@end, end)
}

pub fn OwnedBlocks.remove(edit self, first: Int, end: Int) {
  proved require 0 <= first < end
  claim every block: Int {
    @has(block) == ((old self).has(block) and not first <= block < end)
  }

  if end < @end {
    @holes.add(first, end)
  } else if first < @end {
    @holes.remove(first, end)
    @end = first
  }
}
