// One file's share of the disk: the blocks that it has been given, and those that it's promised.

import sorted { Entry, SortedMap }
import ./disk { Run, max_blocks }
import ./space { Request, Space }

// An extent is a stretch of the file that's in one run on the disk. Two that could be joined always
// are, so their number says how scattered the file is.
pub type Layout {
  extents: SortedMap<Int, Run> = SortedMap.new(),  // Keyed by their first block in the file.
  pub readonly reserved: Size = 0,
  promised: ProofOnly<SpecSet<Int>> = proof_only(SpecSet<Int>()),  // The blocks that it's for.
}
  claim @extents.is_valid()
  claim every extent in @extents.entries() {
    extent.key >= 0
      and extent.value.count > 0
      and extent.key + extent.value.count <= Int.max_value()
  }
  claim every extent in @extents.entries() { extent.value.start + extent.value.count <= max_blocks }
  claim are_apart(@extents.entries())
  // The reservation is for just so many blocks, none of which has a position yet.
  claim @reserved == @promised.size()
  claim every block: Int {
    if @promised.has(block) { position_in(@extents.entries(), block) is none }
  }

// Whether no block of the file is in two extents.
spec fn are_apart(extents: [Entry<Int, Run>]) -> Bool {
  every a in extents {
    every b in extents {
      a == b or a.key + a.value.count <= b.key or b.key + b.value.count <= a.key
    }
  }
}

spec fn covers(extent: Entry<Int, Run>, block: Int) -> Bool {
  extent.key <= block < extent.key + extent.value.count
}

spec fn position_in(extents: [Entry<Int, Run>], block: Int) -> Int? {
  opaque

  claim if are_apart(extents) {
    every extent in extents {
      if covers(extent, block) { result == extent.value.start + block - extent.key }
    }
  }

  claim if result is not none {
    any extent in extents { covers(extent, block) }
  }

  found = extents.first_where(extent => covers(extent, block)) else return none
  found.value.start + block - found.key
}

// Where a block of the file is on the disk, if it has been placed.
pub spec fn Layout.position(self, block: Int) -> Int? { position_in(@extents.entries(), block) }

// Whether a block of the file has space on the disk, either placed or reserved.
pub spec fn Layout.has_space(self, block: Int) -> Bool {
  @position(block) is not none or @promised.has(block)
}

// How many blocks in a range have no space.
pub spec fn Layout.lacking(self, first: Int, end: Int) -> Int {
  range_list(first, end).count(block => not @has_space(block))
}

// How many blocks in a range have space.
pub spec fn Layout.owned(self, first: Int, end: Int) -> Int {
  range_list(first, end).count(block => @has_space(block))
}

// Widening a range by a block at either end adds just that block.
pub proof fn owned_with_edges(layout: Layout, first: Int, end: Int) {
  spec lower = Int(layout.has_space(first - 1))
  spec upper = Int(layout.has_space(end))

  require first >= 0 and end <= Int.max_value()

  claim if first <= end {
    layout.owned(first - 1, end) == layout.owned(first, end) + lower
      and layout.owned(first, end + 1) == layout.owned(first, end) + upper
      and layout.owned(first - 1, end + 1) == layout.owned(first, end) + lower + upper
  } else {
    layout.owned(first, end) == 0 and layout.owned(first - 1, first) == lower
  }
}

pub spec fn Layout.placed(self) -> Int { @extents.entries().sum(extent => extent.value.count) }

// The blocks that are placed or reserved.
pub spec fn Layout.total(self) -> Int { @placed() + @reserved }

// How many of the file's blocks are at a position on the disk.
pub spec fn Layout.times_used(self, position: Int) -> Int {
  @extents.entries().count(extent => extent.value.has(position))
}

// Whether the file's blocks are on the disk and aren't free, and its reservation is part of the
// disk's.
pub spec fn Layout.fits(self, space: Space) -> Bool {
  @reserved <= space.reserved and @placed() + space.free <= space.size and every position: Int {
    @times_used(position) + space.times_free(position) <= Int(0 <= position < space.size)
  }
}

// Whether each block that the file has gained came from the free space, and none was lost.
pub spec fn Layout.only_took_free(self, space: Space, before: Layout, space_before: Space) -> Bool {
  space.size == space_before.size and every position: Int {
    @times_used(position) + space.times_free(position)
      == before.times_used(position) + space_before.times_free(position)
  }
}

// Whether all that has happened is that reserved blocks have been given positions.
pub spec fn Layout.has_only_placed(
  self,
  space: Space,
  before: Layout,
  space_before: Space,
) -> Bool {
  @only_took_free(space, before, space_before)
    and @total() == before.total()
    and space.available() == space_before.available()
    and space.reserved - @reserved == space_before.reserved - before.reserved
    and every block: Int {
      @has_space(block) == before.has_space(block)
        and (before.position(block) is none or @position(block) == before.position(block))
    }
}

// Whether the free space has gained just this file's blocks.
pub spec fn Layout.was_freed(self, space: Space, space_before: Space) -> Bool {
  space.size == space_before.size and every position: Int {
    space.times_free(position) == space_before.times_free(position) + @times_used(position)
  }
}

pub proof fn placed_blocks_are_counted(layout: Layout, a: Int, b: Int, position: Int) {
  require layout.position(a) == position and layout.position(b) == position
  claim layout.times_used(position) >= if a == b { 1 } else { 2 }
}

spec fn Layout.promised_with(self, first: Int, end: Int) -> SpecSet<Int> {
  require first >= 0 and end <= Int.max_value()
  decreases end - first
  claim result.size() == @promised.size() + @lacking(first, end)
  claim every block: Int {
    result.has(block)
      == (@promised.has(block) or (first <= block < end and @position(block) is none))
  }

  if end <= first { return @promised }
  rest = @promised_with(first, end - 1)
  if @has_space(end - 1) { rest } else { rest.with_key(end - 1) }
}

spec fn without_range(blocks: SpecSet<Int>, first: Int, count: Int) -> SpecSet<Int> {
  require first >= 0 and count >= 0 and first + count <= Int.max_value()
  require every block in first..first + count { blocks.has(block) }
  decreases count
  claim result.size() == blocks.size() - count
  claim every block: Int {
    result.has(block) == (blocks.has(block) and not first <= block < first + count)
  }

  if count == 0 {
    blocks
  } else {
    without_range(blocks, first, count - 1).without(first + count - 1)
  }
}

// There's a reservation only while some block is waiting for its position.
pub proof fn reserved_is_for_blocks(layout: Layout) {
  claim (layout.reserved == 0) == every block: Int {
    if layout.has_space(block) { layout.position(block) is not none }
  }
}

// Whether the blocks from `first` on are in a run, in its order.
pub spec fn Layout.has_run(self, first: Int, run: Run) -> Bool {
  every block in first..first + run.count { @position(block) == run.start + block - first }
}

pub spec fn Layout.has_hole(self, first: Int, count: Int) -> Bool {
  every block in first..first + count { @position(block) is none }
}

// Consecutive blocks of a file, which are either in one run or have no position.
pub type Span = placed(Run) | hole(Length)

pub type Length = Int where it > 0

pub fn Span.count(self) -> Length {
  match self {
    :placed(run) => run.count
    :hole(count) => count
  }
}

pub fn Layout.new() -> Layout {
  claim every position: Int { result.times_used(position) == 0 }
  claim every block: Int { not result.has_space(block) }
  claim result.placed() == 0 and result.reserved == 0

  Layout {}
}

pub fn Layout.extent_count(self) -> Size {
  claim result <= @placed()

  @extents.size
}

spec fn Layout.is_last_up_to(self, last: Entry<Int, Run>?, block: Int) -> Bool {
  (if last is some(found) { found.key <= block and @extents.entries().has(found) })
    and every extent in @extents.entries() {
      if extent.key <= block { last is some(found) and extent.key <= found.key }
    }
}

// The last extent that starts at or before a block. Files mostly grow at their end, so that's tried
// without a search.
fn Layout.extent_up_to(self, block: Int) -> Entry<Int, Run>? {
  claim @is_last_up_to(result, block)

  last = try @extents.last()
  if last.key <= block { return last }
  try @extents.iter().at_most(block).descending().next()
}

// Returns the longest span that begins at `first` and stays below `end`.
pub fn Layout.span(self, first: Int, end: Int) -> Span {
  require 0 <= first < end
  claim 1 <= result.count() <= end - first
  claim match result {
    :placed(run) => @has_run(first, run)
    :hole(count) => @has_hole(first, count)
  }

  @span_after(@extent_up_to(first), first, end)
}

// The same, for a caller that has already looked up the last extent that starts by `first`.
inline fn Layout.span_after(self, previous: Entry<Int, Run>?, first: Int, end: Int) -> Span {
  proved require 0 <= first < end and @is_last_up_to(previous, first)
  claim 1 <= result.count() <= end - first
  claim match result {
    :placed(run) => @has_run(first, run)
    :hole(count) => @has_hole(first, count)
  }

  if previous is some(extent) and first - extent.key < extent.value.count {
    skipped = first - extent.key
    count = min(extent.value.count - skipped, end - first)
    return :placed(Run { start: extent.value.start + skipped, count })
  }

  // One block needs no search, and as in `extent_up_to`, nor does the file's end.
  if end - first == 1 { return :hole(1) }
  if not (@extents.last() is some(last) and first < last.key) { return :hole(end - first) }
  next = @extents.iter().greater_than(first).next() else return :hole(end - first)
  :hole(min(next.key, end) - first)
}

// Reserves space for the blocks in a range that have none, of which there are `blocks`.
pub fn Layout.reserve(edit self, edit space: Space, first: Int, end: Int, blocks: Size) {
  proved require first >= 0 and blocks == @lacking(first, end)
  proved require blocks <= space.available() and @reserved <= space.reserved
  claim every block: Int { @position(block) == (old self).position(block) }
  claim every block: Int {
    @has_space(block) == (first <= block < end or (old self).has_space(block))
  }

  claim @only_took_free(space, old self, old space)
  claim @reserved == old @reserved + blocks and space.reserved == old space.reserved + blocks
  claim @placed() == (old self).placed()
    and space.free == old space.free
    and space.size == old space.size

  space.reserve(blocks)
  @promised = proof_only((old self).promised_with(first, end))
  @reserved += blocks
}

// Returns the run that holds the blocks from `first` on, stopping at `end` or sooner. If they have
// no position yet, they're given one out of the file's reservation.
pub fn Layout.place(edit self, edit space: Space, first: Int, end: Int) -> Run {
  require 0 <= first < end
  proved require every block in first..end { @has_space(block) }
  proved require @reserved <= space.reserved
  claim every block: Int { @has_space(block) == (old self).has_space(block) }
  claim @only_took_free(space, old self, old space)
  claim @total() == (old self).total() and space.available() == (old space).available()
  claim space.reserved - @reserved == old space.reserved - old @reserved
    and space.size == old space.size
  claim result.start + result.count <= max_blocks
  claim 1 <= result.count <= end - first and @has_run(first, result)

  // A block that has a position keeps it, and no other block is given one.
  claim every block: Int {
    @position(block) == (old self).position(block)
      or (first <= block < first + result.count and (old self).position(block) is none)
  }

  previous = @extent_up_to(first)
  match @span_after(previous, first, end) {
    :placed(run) => run
    :hole(count) => {
      prove count <= @reserved by { prove without_range(@promised, first, count).size() >= 0 }
      goal = previous.map(extent => Size(extent.value.end()))
      run = space.allocate(Request { count, expected: @reserved, goal })
      @reserved -= run.count
      @promised = proof_only(without_range(@promised, first, run.count))
      @add_extent(first, run, previous)
      run
    }
  }
}

// Records a new run, joined to the extents on either side where the disk allows.
fn Layout.add_extent(edit self, first: Int, run: Run, previous: Entry<Int, Run>?) {
  proved require run.start + run.count <= max_blocks
  proved require first >= 0 and run.count > 0 and first + run.count <= Int.max_value()
  proved require every block in first..first + run.count { not @has_space(block) }
  claim @placed() == (old self).placed() + run.count
    and @reserved == old @reserved
    and identical(@promised, old @promised)
  proved require if previous is some(extent) { @extents.entries().has(extent) }
  claim every position: Int {
    @times_used(position) == (old self).times_used(position) + Int(run.has(position))
  }

  claim @has_run(first, run)
  claim every block: Int {
    first <= block < first + run.count or @position(block) == (old self).position(block)
  }

  var joined = run
  end = first + run.count
  if @extents.get(end) is some(next) and next.start == run.end() {
    joined.count += next.count
    @remove_extent(end)
  }

  prove @blocks_at(first) == 0 by { prove @position(first) is none }
  prove if previous is some(extent) and extent.key < first {
    @blocks_at(extent.key) == extent.value.count
  }

  if previous is some(extent)
      and extent.key + extent.value.count == first
      and extent.value.end() == run.start {
    @put_extent(extent.key, Run { ..extent.value, count: extent.value.count + joined.count })
  } else {
    @put_extent(first, joined)
  }
}

// The length of the extent that starts at a block, if one does.
spec fn Layout.blocks_at(self, first: Int) -> Int {
  if @extents.get(first) is some(run) { run.count } else { 0 }
}

// What the extent that starts at a block adds to `times_used`.
spec fn Layout.times_used_at(self, first: Int, position: Int) -> Int {
  Int(@extents.get(first) is some(run) and run.has(position))
}

fn Layout.remove_extent(edit self, first: Int) {
  spec count = (old self).blocks_at(first)

  claim @placed() == (old self).placed() - count
    and @reserved == old @reserved
    and identical(@promised, old @promised)
  claim every position: Int {
    @times_used(position)
      == (old self).times_used(position) - (old self).times_used_at(first, position)
  }

  claim @has_hole(first, count)
  claim every block: Int {
    first <= block < first + count or @position(block) == (old self).position(block)
  }

  claim every extent in (old @extents).entries() {
    extent.key == first or @extents.get(extent.key) == extent.value
  }

  _ = @extents.remove(first)
}

// Adds an extent, or lengthens one, over a hole.
fn Layout.put_extent(edit self, first: Int, run: Run) {
  spec kept = (old self).blocks_at(first)

  proved require first >= 0 and kept < run.count and first + run.count <= Int.max_value()
  proved require every block in first + kept..first + run.count { not @has_space(block) }
  proved require run.start + run.count <= max_blocks
  claim every position: Int {
    @times_used(position)
      == (old self).times_used(position)
        - (old self).times_used_at(first, position)
        + Int(run.has(position))
  }

  claim @placed() == (old self).placed() + run.count - kept
    and @reserved == old @reserved
    and identical(@promised, old @promised)
  claim @has_run(first, run)
  claim every block: Int {
    first <= block < first + run.count or @position(block) == (old self).position(block)
  }

  prove every other in @extents.entries() {
    other.key == first or other.key + other.value.count <= first or first + run.count <= other.key
  } by {
    prove @position(max(other.key, first + kept)) is none or other.key >= first + run.count
  }

  _ = @extents.put(first, run)
}

// Whether the blocks in a range, which all had space, have been given back, and no others.
pub spec fn Layout.has_freed(
  self,
  space: Space,
  before: Layout,
  space_before: Space,
  first: Int,
  end: Int,
) -> Bool {
  @only_took_free(space, before, space_before)
    and @total() == before.total() - (end - first)
    and @reserved <= before.reserved
    and space.available() == space_before.available() + end - first
    and space.reserved - @reserved == space_before.reserved - before.reserved
    and every block: Int {
      if first <= block < end {
        not @has_space(block)
      } else {
        @position(block) == before.position(block) and @has_space(block) == before.has_space(block)
      }
    }
}

// Gives back a range of blocks, each of which is either placed or reserved.
pub fn Layout.free(edit self, edit space: Space, first: Int, end: Int) {
  proved require 0 <= first < end and @fits(space)
  proved require every block in first..end { @has_space(block) }
  claim @has_freed(space, old self, old space, first, end) and @fits(space)

  var at = first
  while at < end {
    decreases end - at

    // The blocks before `at` have been given back, and no others.
    invariant first <= at <= end
      and @fits(space)
      and @has_freed(space, old self, old space, first, at)

    at += @free_span(edit space, at, end)
  }
}

// Gives back the first span of a range, and returns its length.
fn Layout.free_span(edit self, edit space: Space, first: Int, end: Int) -> Length {
  proved require 0 <= first < end and @fits(space)
  proved require every block in first..end { @has_space(block) }
  claim result <= end - first
  claim @has_freed(space, old self, old space, first, first + result) and @fits(space)

  if @extent_up_to(first) is some(extent) and first - extent.key < extent.value.count {
    run = @cut_extent(extent, first, min(extent.key + extent.value.count, end))
    prove (old self).times_used(run.start + run.count - 1) >= 1

    space.release(run)
    return run.count
  }

  count = @span(first, end).count()
  prove count <= @reserved by { prove without_range(@promised, first, count).size() >= 0 }
  space.cancel(count)
  @reserved -= count
  @promised = proof_only(without_range(@promised, first, count))
  count
}

// Takes a range of blocks out of an extent, and returns the run that they were in.
fn Layout.cut_extent(edit self, extent: Entry<Int, Run>, first: Int, end: Int) -> Run {
  proved require @extents.entries().has(extent)
  proved require extent.key <= first < end <= extent.key + extent.value.count
  claim result.count == end - first and @placed() == (old self).placed() - result.count
  claim @reserved == old @reserved and identical(@promised, old @promised)
  claim every position: Int {
    @times_used(position) == (old self).times_used(position) - Int(result.has(position))
  }

  claim every block: Int {
    @position(block) == if first <= block < end { none } else { (old self).position(block) }
  }

  cut = Run { start: extent.value.start + (first - extent.key), count: end - first }
  (before, after) = (cut.start - extent.value.start, extent.value.end() - cut.end())
  prove @extents.get(extent.key) == extent.value
  @remove_extent(extent.key)
  prove @blocks_at(extent.key) == 0 by { prove @position(extent.key) is none }
  if before > 0 {
    @put_extent(extent.key, Run { ..extent.value, count: before })
  }

  prove if after > 0 { @blocks_at(end) == 0 } by { prove @position(end) is none }
  if after > 0 { @put_extent(end, Run { start: cut.end(), count: after }) }
  cut
}

// Gives back all of the file's blocks, and its reservation.
pub fn Layout.release(take self, edit space: Space) {
  proved require @fits(space)
  claim space.reserved == old space.reserved - @reserved
    and space.free == old space.free + @placed()
  claim @was_freed(space, old space)

  space.cancel(@reserved)
  for extent in @extents.iter() {
    spec left = _rest.entries()

    invariant space.reserved == old space.reserved - @reserved and space.size == old space.size
    invariant space.free + left.sum(each => each.value.count) == old space.free + @placed()
    invariant every position: Int {
      space.times_free(position) + left.count(each => each.value.has(position))
        == (old space).times_free(position) + @times_used(position)
    }

    prove space.times_free(extent.value.start + extent.value.count - 1) == 0
    space.release(extent.value)
  }
}

// Where a stretch of a file is. Both positions are counted in blocks.
pub data Extent { file_block: Int, disk_block: Size, blocks: Size }

// Whether the extents give just the blocks that are placed, each at its position.
pub spec fn Layout.is_listed_by(self, extents: [Extent]) -> Bool {
  (every extent in extents {
    every block in extent.file_block..extent.file_block + extent.blocks {
      @position(block) == extent.disk_block + block - extent.file_block
    }
  })
    and every block: Int {
      if @position(block) is not none {
        any extent in extents {
          extent.file_block <= block < extent.file_block + extent.blocks
        }
      }
    }
}

// Lists the extents in the file's order.
pub fn Layout.list(self) -> List<Extent> {
  claim @is_listed_by(result)

  @extents.iter().map((file_block, run) => {
    Extent { file_block, disk_block: run.start, blocks: run.count }
  })
}
