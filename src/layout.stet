// One file's share of the disk: the blocks that it has been given, and those that it's promised.

import sorted { Entry, SortedMap }
import ./disk { Run }
import ./space { Request, Space }

// An extent is a stretch of the file that's in one run on the disk. Two that could be joined always
// are, so their number says how scattered the file is.
pub type Layout {
  extents: SortedMap<Int, Run> = SortedMap.new(),  // Keyed by their first block in the file.
  pub readonly reserved: Size = 0,
}

// Consecutive blocks of a file, which are either in one run or have no position.
pub type Span = placed(Run) | hole(Int)

pub fn Span.count(self) -> Int {
  match self {
    :placed(run) => run.count
    :hole(count) => count
  }
}

pub fn Layout.new() -> Layout { Layout {} }

pub fn Layout.extent_count(self) -> Size { @extents.size }

// The last extent that starts at or before a block. Files mostly grow at their end, so that's tried
// without a search.
fn Layout.extent_up_to(self, block: Int) -> Entry<Int, Run>? {
  last = try @extents.last()
  if last.key <= block { return last }
  try @extents.iter().at_most(block).descending().next()
}

// Returns the longest span that begins at `first` and stays below `end`.
pub fn Layout.span(self, first: Int, end: Int) -> Span {
  require 0 <= first < end

  if @extent_up_to(first) is some(extent) and first - extent.key < extent.value.count {
    skipped = first - extent.key
    count = min(extent.value.count - skipped, end - first)
    return :placed(Run { start: extent.value.start + skipped, count })
  }

  next = @extents.iter().greater_than(first).next() else return :hole(end - first)
  :hole(min(next.key, end) - first)
}

pub fn Layout.reserve(edit self, edit space: Space, blocks: Size) {
  space.reserve(blocks)
  @reserved += blocks
}

// Returns the run that holds the blocks from `first` on, stopping at `end` or sooner. If they have
// no position yet, they're given one out of the file's reservation.
pub fn Layout.place(edit self, edit space: Space, first: Int, end: Int) -> Run {
  require 0 <= first < end

  match @span(first, end) {
    :placed(run) => run
    :hole(count) => {
      previous = @extent_up_to(first)
      goal = previous.map(extent => Size(extent.value.end()))
      run = space.allocate(Request { count, expected: @reserved, goal })
      @reserved -= run.count
      @add_extent(first, run, previous)
      run
    }
  }
}

// Records a new run, joined to the extents on either side where the disk allows.
fn Layout.add_extent(edit self, first: Int, run: Run, previous: Entry<Int, Run>?) {
  var joined = run
  end = first + run.count
  if @extents.get(end) is some(next) and next.start == run.end() {
    joined.count += next.count
    _ = @extents.remove(end)
  }

  if previous is some(extent)
      and extent.key + extent.value.count == first
      and extent.value.end() == run.start {
    _ = @extents.put(extent.key, Run { ..extent.value, count: extent.value.count + joined.count })
  } else {
    _ = @extents.put(first, joined)
  }
}

// Gives back all of the file's blocks, and its reservation.
pub fn Layout.release(take self, edit space: Space) {
  space.cancel(@reserved)
  for extent in @extents.iter() { space.release(extent.value) }
}

// Where a stretch of a file is. Both positions are counted in blocks.
pub data Extent { file_block: Int, disk_block: Size, blocks: Size }

// Lists the extents in the file's order.
pub fn Layout.list(self) -> List<Extent> {
  @extents.iter().map((file_block, run) => {
    Extent { file_block, disk_block: run.start, blocks: run.count }
  })
}
