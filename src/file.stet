// One file: the pages that are waiting in memory, over the blocks that are on the disk.

part file/reading, file/writing, file/freeing, file/flushing

import ./blocks { Geometry, block_ends_in_range, blocks_follow_each_other }
import ./disk { BlockWrite, Disk, Page, Run, has_write_to, max_blocks }
import ./immediate { Immediate }
import ./layout { Layout, Span, reserved_is_for_blocks }
import ./owned_blocks { OwnedBlocks }
import ./range_set { RangeSet }
import ./space { Space }

// A block's state is spread over these fields, and `is_block_state` below lists what it can be.
pub type File {
  pub readonly size: Int = 0,
  pub readonly layout: Layout = Layout.new(),
  pub readonly immediate_layout: Layout = Layout.new(),  // Where it would be without the delay.
  pages: Map<Int, Page> = Map(),                         // Keyed by their block in the file.

  // The blocks that have space, which both layouts may have in any number of extents.
  owned: OwnedBlocks = OwnedBlocks.new(),

  // The blocks that are set aside and haven't been written. What the disk has there isn't theirs.
  unwritten: RangeSet = RangeSet.new(),

  // The blocks that are set aside and have no position, written or not. The next flush places them.
  unplaced: RangeSet = RangeSet.new(),

  // The most pages that a free has found here since their index was last shrunk.
  peak_pages: Size = 0,
}
  // Each waiting page either has a position in the layout or is counted in its reservation.
  claim every block, _ in @pages { 0 <= block < Int.max_value() and @layout.has_space(block) }
  claim @size >= 0
  // So does each block that's set aside, and none that lacks a position is left out of the flush.
  claim every block: Int {
    if @unwritten.has(block) {
      @layout.has_space(block)
        and not @pages.has(block)
        and (@unplaced.has(block) or @layout.position(block) is not none)
    }
  }
  claim every block: Int {
    if @unplaced.has(block) {
      @layout.position(block) is none and (@unwritten.has(block) or @pages.has(block))
    }
  }
  claim every block: Int {
    if block >= 0 { @owned.has(block) == @layout.has_space(block) }
  }
  // Immediate placement has placed just the blocks that have space here.
  claim every block: Int {
    @immediate_layout.has_space(block) == @layout.has_space(block)
  }
  claim @immediate_layout.total() == @layout.total() and @immediate_layout.reserved == 0

// Every state that a block can be in. A block reads as its page if it has one, as what the disk has
// if it's stored, and otherwise as zeros. A write takes a block to a state with a page, a flush
// takes one that's waiting to a state with a position and no page, and a free makes it a hole.
table is_block_state(
  owned: Bool,
  position: Bool,
  page: Bool,
  unwritten: Bool,
  unplaced: Bool,
) -> Bool {
  false | false | false | false | false => true  // A hole.
  true  | false | false | false | false => true  // Accepted, partway through a write.
  true  | false | true  | false | false => true  // Written, and waiting.
  true  | false | false | true  | true  => true  // Set aside, and waiting.
  true  | false | true  | false | true  => true  // Set aside and then written, and waiting.
  true  | true  | false | true  | false => true  // Set aside and placed.
  true  | true  | true  | false | false => true  // Written since it was placed, and waiting.
  true  | true  | false | false | false => true  // Stored.
  _     | _     | _     | _     | _     => false
}

// The table is complete, and the two layouts add no states to it. The disk's own has space for each
// block that's owned, and immediate placement has given each of those a position.
pub proof fn block_has_a_state(file: File, block: Int) {
  spec is_owned = file.owned.has(block)

  require block >= 0

  claim is_block_state(
    is_owned,
    file.layout.position(block) is not none,
    file.has_page(block),
    file.is_unwritten(block),
    file.is_unplaced(block),
  )
  claim file.layout.has_space(block) == is_owned
  claim (file.immediate_layout.position(block) is not none) == is_owned

  reserved_is_for_blocks(file.immediate_layout)
}

pub fn File.new() -> File {
  claim result.size == 0
  claim every position: Int {
    result.layout.times_used(position) == 0 and result.immediate_layout.times_used(position) == 0
  }

  claim result.waiting_blocks() == 0 and result.layout.total() == 0 and result.layout.reserved == 0
  claim every block: Int { not result.layout.has_space(block) }
  claim not result.is_waiting()

  File {}
}

pub fn File.waiting_blocks(self) -> Size { @pages.size }

// Whether a flush would have anything to do.
pub fn File.is_waiting(self) -> Bool { @pages.size > 0 or not @unplaced.is_empty() }

pub spec fn File.is_unwritten(self, block: Int) -> Bool { @unwritten.has(block) }

pub spec fn File.is_unplaced(self, block: Int) -> Bool { @unplaced.has(block) }

pub spec fn File.page(self, block: Int) -> Page? { @pages.get(block) }

pub spec fn File.has_page(self, block: Int) -> Bool { @pages.has(block) }

// The latest contents of a block.
pub spec fn File.block(self, disk: Disk, geometry: Geometry, block: Int) -> [u8] {
  if @pages.get(block) is some(page) { return page }
  if not @unwritten.has(block) and @layout.position(block) is some(position) {
    return disk.page(position)
  }

  repeated_byte(0, geometry.block_size())
}

pub spec fn File.has_whole_blocks(self, disk: Disk, geometry: Geometry) -> Bool {
  every block: Int { @block(disk, geometry, block).size == geometry.block_size() }
}

// The latest byte at an offset.
pub spec fn File.byte(self, disk: Disk, geometry: Geometry, offset: Int) -> u8 {
  @block(disk, geometry, geometry.block_of(offset)).get(geometry.within_block(offset)) else 0
}

// Whether a block belongs to a write that has been accepted, and has yet to be stored.
pub spec fn File.is_expecting(self, block: Int) -> Bool {
  @layout.has_space(block)
    and @layout.position(block) is none
    and not @has_page(block)
    and not @is_unwritten(block)
}

// Whether a block has been written, and not freed since.
pub fn File.is_written(self, block: Int) -> Bool {
  proved require 0 <= block < Int.max_value()
  claim result
    == (@has_page(block) or (@layout.position(block) is not none and not @is_unwritten(block)))

  @pages.has(block) or @stored_span(block, block + 1) is :placed(_)
}

// Whether a block is set aside, and hasn't been written.
pub fn File.has_unwritten(self, block: Int) -> Bool {
  claim result == @is_unwritten(block)

  @unwritten.contains(block)
}

// Changes the size and nothing else, so the caller has to have cleared any bytes that it cuts off.
pub fn File.set_size(edit self, size: Int) {
  proved require size >= 0

  @size = size
}

// Returns a span that begins at `first` and stays below `end`, which is a hole unless the disk has
// what was last flushed to it.
fn File.stored_span(self, first: Int, end: Int) -> Span {
  require 0 <= first < end
  claim 1 <= result.count() <= end - first
  claim match result {
    :placed(run) => @layout.has_run(first, run)
      and every block in first..first + run.count { not @is_unwritten(block) }
    :hole(count) => every block in first..first + count {
      @is_unwritten(block) or @layout.position(block) is none
    }
  }

  (is_unwritten, stop) = @unwritten.stretch(first, end)
  if is_unwritten { :hole(stop - first) } else { @layout.span(first, stop) }
}
