// A range of a file's bytes that's being freed, and how it lies across the file's blocks.

import ./blocks { Geometry }

// No file has this block, or any later one.
pub const block_limit = Int.max_value()

// No file has a byte at this offset, or any later one.
const offset_limit = Int.max_value()

// With no `to`, it runs on from `from` through every block. That isn't the same as stopping at the
// largest Int, which is inside the last block that a file can have, and so would make it an edge.
pub data FreedRange { from: Int, to: Int? } where from >= 0 and (to is none or from < (to else 0))

// Where the last block that a file can have ends, which is where a range with no `to` does.
pub spec fn past_any_block() -> Int { Int.max_value() + 1 }

pub spec fn FreedRange.exact_to(self) -> Int {
  if @to is some(to) { to } else { past_any_block() }
}

// The offset after the last byte of it that a file could have.
pub fn FreedRange.stop(self) -> Int { @to else offset_limit }

// The blocks that are wholly inside it, as the first and the one after the last.
pub fn FreedRange.whole_blocks(self, geometry: Geometry) -> (Int, Int) {
  (geometry.block_from(@from), if @to is some(to) { geometry.block_of(to) } else { block_limit })
}

// The part of a freed range that lies in a block at one end of it, and doesn't fill that block. It
// has no size if there's no such part.
pub data Edge { offset: Int, size: Size } where offset >= 0

// The lower edge and the upper one. A range inside one block has only one of them.
pub fn FreedRange.edges(self, geometry: Geometry) -> (Edge, Edge) {
  gap = geometry.gap_to_block(@from)
  to = @to else return (Edge { offset: @from, size: gap }, Edge { offset: @from, size: 0 })
  head = min(gap, to - @from)
  tail = min(geometry.within_block(to), to - @from - head)
  (Edge { offset: @from, size: head }, Edge { offset: to - tail, size: tail })
}
