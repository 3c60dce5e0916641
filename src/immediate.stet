// Works out what the same writes would have cost if each had been placed and sent as it arrived.
// It uses the real allocator on free space of its own, and keeps no data.

import ./disk { Traffic, max_blocks }
import ./layout { Layout, reserved_is_for_blocks }
import ./owned_blocks { OwnedBlocks }
import ./space { Space }

// It has the same blocks in use as the volume has used or reserved, so it has room for any write
// that the volume accepts.
pub type Immediate { pub readonly space: Space, pub readonly writes: Traffic = Traffic {} }
  claim @space.reserved == 0

pub fn Immediate.new(disk_blocks: Size) -> Immediate { Immediate { space: Space.new(disk_blocks) } }

// Whether `new_blocks` is how many blocks in a range a file lacks, and there's room for them.
pub spec fn Immediate.can_place(
  self,
  layout: Layout,
  first: Int,
  end: Int,
  new_blocks: Int,
) -> Bool {
  0 <= first < end
    and layout.reserved == 0
    and new_blocks == layout.lacking(first, end)
    and new_blocks <= @space.available()
}

// Whether a file has been given free positions for the blocks that it lacked in a range, and for no
// others.
pub spec fn Immediate.has_placed(
  self,
  layout: Layout,
  before: Immediate,
  layout_before: Layout,
  first: Int,
  end: Int,
) -> Bool {
  new_blocks = layout_before.lacking(first, end)
  layout.only_took_free(@space, layout_before, before.space)
    and layout.reserved == 0
    and layout.total() == layout_before.total() + new_blocks
    and @space.available() == before.space.available() - new_blocks
    and every block: Int {
      layout.has_space(block) == (first <= block < end or layout_before.has_space(block))
    }
}

// Gives positions to the blocks in a range that a file doesn't own, of which there are
// `new_blocks`. It sends nothing, so it has no need to look at the others.
pub fn Immediate.set_aside(
  edit self,
  edit layout: Layout,
  owned: OwnedBlocks,
  first: Int,
  end: Int,
  new_blocks: Size,
) {
  proved require @can_place(layout, first, end, new_blocks)
  proved require every block in first..end { owned.has(block) == layout.has_space(block) }
  claim @has_placed(layout, old self, old layout, first, end)

  proof reserved_is_for_blocks(layout)
  layout.reserve(edit @space, first, end, new_blocks)
  spec (reserving, space) = (layout, @space)
  var block = first
  while block < end {
    decreases end - block
    invariant first <= block and layout.has_only_placed(@space, reserving, space)
    invariant every each in first..block { layout.position(each) is not none }

    (is_owned, stop) = owned.stretch(block, end)
    block = if is_owned { stop } else { block + layout.place(edit @space, block, end).count }
  }

  proof reserved_is_for_blocks(layout)
}

// Counts a write to a range of a file's blocks, of which `new_blocks` have no position yet. It
// takes a request for each extent that it touches.
pub fn Immediate.write(edit self, edit layout: Layout, first: Int, end: Int, new_blocks: Size) {
  proved require @can_place(layout, first, end, new_blocks) and end - first <= max_blocks
  claim @has_placed(layout, old self, old layout, first, end)

  proof reserved_is_for_blocks(layout)
  layout.reserve(edit @space, first, end, new_blocks)
  var block = first, extents = 0, run_end: Int? = none
  while block < end {
    decreases end - block
    invariant layout.only_took_free(@space, old layout, old @space)
    invariant every each: Int {
      layout.has_space(each) == (first <= each < end or (old layout).has_space(each))
    }

    invariant every each: Int {
      if layout.has_space(each) and not block <= each < end { layout.position(each) is not none }
    }

    run = layout.place(edit @space, block, end)
    extents += Int(run_end != run.start)
    run_end = run.end()
    block += run.count
  }

  proof reserved_is_for_blocks(layout)
  @writes.add(extents, end - first)
}

// Counts a write inside one block that has been written before. It needn't look the block up.
pub fn Immediate.rewrite_block(edit self) { @writes.add(1, 1) }

// Gives back a range of a file's blocks, all of which are placed.
pub fn Immediate.free(edit self, edit layout: Layout, first: Int, end: Int) {
  proved require 0 <= first < end and layout.fits(@space)
  proved require every block in first..end { layout.has_space(block) }
  claim layout.has_freed(@space, old layout, old @space, first, end) and layout.fits(@space)

  layout.free(edit @space, first, end)
}

pub fn Immediate.delete(edit self, take layout: Layout) {
  proved require layout.fits(@space)
  claim layout.was_freed(@space, old @space)
  claim @space.available() == (old @space).available() + layout.total()

  layout.release(edit @space)
}
