// One file: the pages that are waiting in memory, over the blocks that are on the disk.

import ./range_set { RangeSet }
import ./blocks { Geometry, block_ends_in_range, blocks_follow_each_other }
import ./disk { BlockWrite, Disk, Page, Run, has_write_to, max_blocks }
import ./immediate { Immediate }
import ./layout { Layout, Span }
import ./owned_blocks { OwnedBlocks }
import ./space { Space }

// A block with no page reads as zeros if it has no position, or is set aside and unwritten.
pub type File {
  pub readonly size: Int = 0,
  pub readonly layout: Layout = Layout.new(),
  pub readonly immediate_layout: Layout = Layout.new(),  // Where it would be without the delay.
  pages: Map<Int, Page> = Map(),                         // Keyed by their block in the file.

  // The blocks that have space, which both layouts may have in any number of extents.
  owned: OwnedBlocks = OwnedBlocks.new(),

  // The blocks that are set aside and haven't been written. What the disk has there isn't theirs.
  unwritten: RangeSet = RangeSet.new(),

  // The blocks that are set aside and have no position, written or not. The next flush places them.
  unplaced: RangeSet = RangeSet.new(),

  // The most pages that a free has found here since their index was last shrunk.
  peak_pages: Size = 0,
}
  // Each waiting page either has a position in the layout or is counted in its reservation.
  claim every block, _ in @pages { 0 <= block < Int.max_value() and @layout.has_space(block) }
  claim @size >= 0
  // So does each block that's set aside, and none that lacks a position is left out of the flush.
  claim every block: Int {
    if @unwritten.has(block) {
      @layout.has_space(block)
        and not @pages.has(block)
        and (@unplaced.has(block) or @layout.position(block) is not none)
    }
  }
  claim every block: Int {
    if @unplaced.has(block) {
      @layout.position(block) is none and (@unwritten.has(block) or @pages.has(block))
    }
  }
  claim every block: Int {
    if block >= 0 { @owned.has(block) == @layout.has_space(block) }
  }
  // Immediate placement has placed just the blocks that have space here.
  claim every block: Int {
    @immediate_layout.has_space(block) == @layout.has_space(block)
  }
  claim @immediate_layout.total() == @layout.total() and @immediate_layout.reserved == 0

pub fn File.new() -> File {
  claim result.size == 0
  claim every position: Int {
    result.layout.times_used(position) == 0 and result.immediate_layout.times_used(position) == 0
  }

  claim result.waiting_blocks() == 0 and result.layout.total() == 0 and result.layout.reserved == 0
  claim every block: Int { not result.layout.has_space(block) }
  claim not result.is_waiting()

  File {}
}

pub fn File.waiting_blocks(self) -> Size { @pages.size }

// Whether a flush would have anything to do.
pub fn File.is_waiting(self) -> Bool { @pages.size > 0 or not @unplaced.is_empty() }

pub spec fn File.is_unwritten(self, block: Int) -> Bool { @unwritten.has(block) }

pub spec fn File.is_unplaced(self, block: Int) -> Bool { @unplaced.has(block) }

pub spec fn File.page(self, block: Int) -> Page? { @pages.get(block) }

pub spec fn File.has_page(self, block: Int) -> Bool { @pages.has(block) }

// The latest contents of a block.
pub spec fn File.block(self, disk: Disk, geometry: Geometry, block: Int) -> [u8] {
  if @pages.get(block) is some(page) { return page }
  if not @unwritten.has(block) and @layout.position(block) is some(position) {
    return disk.page(position)
  }

  repeated_byte(0, geometry.block_size())
}

pub spec fn File.has_whole_blocks(self, disk: Disk, geometry: Geometry) -> Bool {
  every block: Int { @block(disk, geometry, block).size == geometry.block_size() }
}

// The latest byte at an offset.
pub spec fn File.byte(self, disk: Disk, geometry: Geometry, offset: Int) -> u8 {
  @block(disk, geometry, geometry.block_of(offset)).get(geometry.within_block(offset)) else 0
}

// Whether the file is as it was before, but for some bytes that have been written to it.
pub spec fn File.has_written(
  self,
  before: File,
  disk: Disk,
  geometry: Geometry,
  offset: Int,
  bytes: [u8],
) -> Bool {
  @size == max(before.size, offset + bytes.size) and every at: Int {
    @byte(disk, geometry, at)
      == if offset <= at < offset + bytes.size {
        bytes[at - offset]
      } else {
        before.byte(disk, geometry, at)
      }
  }
}

// Whether all of the pages that the file had have been given positions and put in the batch. The
// only other blocks that have gained a position are unwritten.
pub spec fn File.was_flushed(self, before: File, batch: [BlockWrite]) -> Bool {
  not @is_waiting()
    and @size == before.size
    and identical(@unwritten, before.unwritten)
    and every block: Int {
      if before.has_page(block) {
        @layout.position(block) is some(position) and has_write_to(batch, position)
      } else {
        @layout.position(block) == before.layout.position(block) or before.is_unwritten(block)
      }
    }
}

// Whether a write takes a page that the file had to that page's position.
pub spec fn File.has_sent(self, before: File, write: BlockWrite) -> Bool {
  any block: Int {
    before.page(block) is some(page)
      and page == write.page
      and @layout.position(block) == write.block
  }
}

// A block reads the same after a flush, if no other block's page went to its position.
pub proof fn flush_keeps_block(
  file: File,
  before: File,
  disk: Disk,
  disk_before: Disk,
  geometry: Geometry,
  batch: [BlockWrite],
  block: Int,
) {
  require identical(file, before) or file.was_flushed(before, batch)
  require if file.layout.position(block) is some(position) {
    disk.has_applied(disk_before, batch, position) and every write in batch {
      if write.block == position { before.page(block) is some(page) and page == write.page }
    }
  }

  claim file.block(disk, geometry, block) == before.block(disk_before, geometry, block)
}

// Whether a block belongs to a write that has been accepted, and has yet to be stored.
pub spec fn File.is_expecting(self, block: Int) -> Bool {
  @layout.has_space(block)
    and @layout.position(block) is none
    and not @has_page(block)
    and not @is_unwritten(block)
}

// Counts the blocks in a range that the file has no space for yet.
pub fn File.new_blocks(self, first: Int, end: Int) -> Int {
  require 0 <= first <= end
  claim result == @layout.lacking(first, end)
  claim (result == 0) == every block in first..end { @layout.has_space(block) }

  var count = 0, at = first
  while at < end {
    decreases end - at
    invariant first <= at <= end and count == @layout.lacking(first, at)

    (is_owned, stop) = @owned.stretch(at, end)
    if not is_owned { count += stop - at }
    at = stop
  }

  count
}

// Reserves space for a write to a range of blocks, of which `needed` are new.
pub fn File.accept(
  edit self,
  edit space: Space,
  edit immediate: Immediate,
  first: Int,
  end: Int,
  needed: Size,
) {
  proved require 0 <= first < end and end - first <= max_blocks
  proved require needed == @layout.lacking(first, end)
  proved require needed <= space.available() and needed <= immediate.space.available()
  proved require @layout.reserved <= space.reserved
  claim every block: Int {
    @layout.has_space(block) == (first <= block < end or (old @layout).has_space(block))
  }

  claim every block: Int { @layout.position(block) == (old @layout).position(block) }
  claim @layout.only_took_free(space, old @layout, old space)
  claim @immediate_layout.only_took_free(
    immediate.space,
    old @immediate_layout,
    old immediate.space,
  )
  claim identical(@pages, old @pages) and @size == old @size
  claim identical(@unwritten, old @unwritten) and identical(@unplaced, old @unplaced)
  claim @layout.total() == (old @layout).total() + needed
  claim @layout.reserved == old @layout.reserved + needed
  claim space.reserved == old space.reserved + needed
    and space.free == old space.free
    and space.size == old space.size
  claim immediate.space.available() == (old immediate.space).available() - needed

  prove @new_blocks(first, end) == needed
  @layout.reserve(edit space, first, end, needed)
  immediate.write(edit @immediate_layout, first, end, needed)
  if needed > 0 { @owned.add(first, end) }
}

// Reserves the blocks in a range that the file has no space for, of which there are `needed`.
pub fn File.set_aside(
  edit self,
  edit space: Space,
  edit immediate: Immediate,
  first: Int,
  end: Int,
  needed: Size,
) {
  proved require 0 <= first < end and needed == @layout.lacking(first, end)
  proved require needed <= space.available() and needed <= immediate.space.available()
  proved require @layout.reserved <= space.reserved
  claim every block: Int {
    @layout.has_space(block) == (first <= block < end or (old @layout).has_space(block))
  }

  claim every block: Int {
    is_new = first <= block < end and not (old @layout).has_space(block)
    @is_unwritten(block) == (is_new or (old self).is_unwritten(block))
      and @is_unplaced(block) == (is_new or (old self).is_unplaced(block))
  }

  claim every block: Int { @layout.position(block) == (old @layout).position(block) }
  claim @layout.only_took_free(space, old @layout, old space)
  claim @immediate_layout.only_took_free(
    immediate.space,
    old @immediate_layout,
    old immediate.space,
  )
  claim identical(@pages, old @pages) and @size == old @size
  claim @layout.total() == (old @layout).total() + needed
  claim @layout.reserved == old @layout.reserved + needed
  claim space.reserved == old space.reserved + needed
    and space.free == old space.free
    and space.size == old space.size
  claim immediate.space.available() == (old immediate.space).available() - needed

  var at = first
  while at < end {
    decreases end - at
    invariant first <= at <= end and every block: Int {
      is_new = first <= block < at and not @layout.has_space(block)
      @unwritten.has(block) == (is_new or (old @unwritten).has(block))
        and @unplaced.has(block) == (is_new or (old @unplaced).has(block))
    }

    (is_owned, stop) = @owned.stretch(at, end)
    if not is_owned {
      @unwritten.add(at, stop)
      @unplaced.add(at, stop)
    }

    at = stop
  }

  @layout.reserve(edit space, first, end, needed)
  immediate.set_aside(edit @immediate_layout, @owned, first, end, needed)
  @owned.add(first, end)
}

// Whether a block has been written, and not freed since.
pub fn File.is_written(self, block: Int) -> Bool {
  proved require 0 <= block < Int.max_value()
  claim result
    == (@has_page(block) or (@layout.position(block) is not none and not @is_unwritten(block)))

  @pages.has(block) or @stored_span(block, block + 1) is :placed(_)
}

// Whether a block is set aside, and hasn't been written.
pub fn File.has_unwritten(self, block: Int) -> Bool {
  claim result == @is_unwritten(block)

  @unwritten.contains(block)
}

// Whether the file has nothing left in a range of blocks, and all that it had elsewhere.
pub spec fn File.has_freed(self, before: File, first: Int, end: Int) -> Bool {
  @size == before.size and every block: Int {
    if first <= block < end {
      not @layout.has_space(block)
    } else {
      @page(block) == before.page(block)
        and @layout.position(block) == before.layout.position(block)
        and @layout.has_space(block) == before.layout.has_space(block)
        and @is_unwritten(block) == before.is_unwritten(block)
        and @is_unplaced(block) == before.is_unplaced(block)
    }
  }
}

// Whether the file's two layouts have given `count` blocks back to their disks, and lost none.
pub spec fn File.has_returned_space(
  self,
  space: Space,
  immediate: Immediate,
  before: File,
  space_before: Space,
  immediate_before: Immediate,
  count: Int,
) -> Bool {
  @layout.only_took_free(space, before.layout, space_before)
    and @immediate_layout.only_took_free(
      immediate.space, before.immediate_layout, immediate_before.space,
    )
    and @layout.total() == before.layout.total() - count
    and space.available() == space_before.available() + count
    and immediate.space.available() == immediate_before.space.available() + count
    and space.reserved - @layout.reserved == space_before.reserved - before.layout.reserved
}

// Gives back whatever the file has in a range of blocks, and drops its pages there. It takes time
// for the extents and the written blocks that it frees, and not for the range's length.
pub fn File.free(edit self, edit space: Space, edit immediate: Immediate, first: Int, end: Int) {
  proved require 0 <= first < end
    and @layout.fits(space)
    and @immediate_layout.fits(immediate.space)
  claim @has_freed(old self, first, end) and @waiting_blocks() <= (old self).waiting_blocks()
  claim @has_returned_space(
    space,
    immediate,
    old self,
    old space,
    old immediate,
    (old @layout).owned(first, end),
  )

  @peak_pages = max(@peak_pages, @pages.size)
  var at = first
  while at < end {
    decreases end - at
    invariant first <= at <= end and @layout.fits(space) and @immediate_layout.fits(immediate.space)
    invariant @has_freed(old self, first, at) and @waiting_blocks() <= (old self).waiting_blocks()
    invariant @has_returned_space(
      space,
      immediate,
      old self,
      old space,
      old immediate,
      (old @layout).owned(first, at),
    )

    (is_unwritten, limit) = @unwritten.stretch(at, end)
    (is_owned, stop) = @owned.stretch(at, limit)
    if is_owned {
      @free_stretch(edit space, edit immediate, at, stop, is_unwritten)
    }

    at = stop
  }

  // The cache's limit only counts pages, so their index mustn't keep room for many that are gone.
  // Waiting until most are gone lets those pay for rebuilding it.
  if @pages.size * 2 < @peak_pages {
    @pages.shrink_to_fit()
    @peak_pages = @pages.size
  }
}

// Gives back a range of blocks that all have space.
fn File.free_stretch(
  edit self,
  edit space: Space,
  edit immediate: Immediate,
  first: Int,
  end: Int,
  is_unwritten: Bool,
) {
  proved require 0 <= first < end
    and @layout.fits(space)
    and @immediate_layout.fits(immediate.space)
  proved require every block in first..end {
    @layout.has_space(block) and @is_unwritten(block) == is_unwritten
  }

  claim @layout.fits(space) and @immediate_layout.fits(immediate.space)
  claim @has_freed(old self, first, end) and @waiting_blocks() <= (old self).waiting_blocks()
  claim @has_returned_space(space, immediate, old self, old space, old immediate, end - first)

  if is_unwritten {
    @unwritten.remove(first, end)
  } else {
    for block in first..end {
      invariant @pages.size <= old @pages.size and every each: Int {
        @pages.get(each) == if first <= each < block { none } else { (old @pages).get(each) }
      }

      @pages.swap_remove(block)
    }
  }

  @unplaced.remove(first, end)
  @owned.remove(first, end)
  @layout.free(edit space, first, end)
  immediate.free(edit @immediate_layout, first, end)
}

// Changes the size and nothing else, so the caller has to have cleared any bytes that it cuts off.
pub fn File.set_size(edit self, size: Int) {
  proved require size >= 0

  @size = size
}

// Gives back all of the file's space.
pub fn File.release(take self, edit space: Space, edit immediate: Immediate) {
  proved require @layout.fits(space) and @immediate_layout.fits(immediate.space)
  claim @layout.was_freed(space, old space)
    and @immediate_layout.was_freed(immediate.space, old immediate.space)
  claim space.reserved == old space.reserved - @layout.reserved and space.size == old space.size
  claim space.available() == (old space).available() + @layout.total()
  claim immediate.space.available() == (old immediate.space).available() + @layout.total()

  (take @layout).release(edit space)
  immediate.delete(take @immediate_layout)
}

// Whether a block is as it was before, but for some bytes from `start` on.
spec fn is_overlaid(after: [u8], before: [u8], start: Int, bytes: [u8]) -> Bool {
  after.size == before.size and every i in 0..after.size {
    after[i] == if start <= i < start + bytes.size { bytes[i - start] } else { before[i] }
  }
}

// Changing part of one block changes just those bytes of the file.
pub proof fn one_block_written(
  file: File,
  before: File,
  disk: Disk,
  geometry: Geometry,
  offset: Int,
  bytes: [u8],
) {
  spec changed = geometry.block_of(offset)

  require before.has_whole_blocks(disk, geometry)
    and geometry.within_block(offset) + bytes.size <= geometry.block_size()
  require file.size == max(before.size, offset + bytes.size)
    and identical(file.layout, before.layout)
  require file.page(changed) is some(page)
    and is_overlaid(
      page,
      before.block(disk, geometry, changed),
      geometry.within_block(offset),
      bytes,
    )
  require every block: Int {
    block == changed
      or (file.page(block) == before.page(block)
        and file.is_unwritten(block) == before.is_unwritten(block))
  }

  claim file.has_whole_blocks(disk, geometry)
    and file.has_written(before, disk, geometry, offset, bytes)
}

// Writes bytes that lie in one block, if that block is waiting in memory, and says whether it was.
pub fn File.update_page(edit self, geometry: Geometry, offset: Int, bytes: [u8]) -> Bool {
  require geometry.is_in_one_block(offset, bytes.size)
  proved require offset >= 0 and offset + bytes.size <= Int.max_value()
  proved require if @page(geometry.block_of(offset)) is some(page) {
    page.size == geometry.block_size()
  }

  claim if (old self).page(geometry.block_of(offset)) is some(before) {
    @page(geometry.block_of(offset)) is some(after)
      and is_overlaid(after, before, geometry.within_block(offset), bytes)
      and @size == max(old @size, offset + bytes.size)
  }

  claim every block: Int {
    block == geometry.block_of(offset) or @page(block) == (old self).page(block)
  }

  claim result == (old self).has_page(geometry.block_of(offset))
  claim @waiting_blocks() == (old self).waiting_blocks()
  claim every block: Int { @has_page(block) == (old self).has_page(block) }
  claim identical(@layout, old @layout) and identical(@immediate_layout, old @immediate_layout)
  claim identical(@unwritten, old @unwritten) and identical(@unplaced, old @unplaced)
  claim if not result { identical(self, old self) }

  edit page = @pages.get(geometry.block_of(offset)) else return false
  at = geometry.within_block(offset)
  page[at..at + bytes.size].copy_from(bytes)
  @size = max(@size, offset + bytes.size)
  true
}

// Returns a span that begins at `first` and stays below `end`, which is a hole unless the disk has
// what was last flushed to it.
fn File.stored_span(self, first: Int, end: Int) -> Span {
  require 0 <= first < end
  claim 1 <= result.count() <= end - first
  claim match result {
    :placed(run) => @layout.has_run(first, run)
      and every block in first..first + run.count { not @is_unwritten(block) }
    :hole(count) => every block in first..first + count {
      @is_unwritten(block) or @layout.position(block) is none
    }
  }

  (is_unwritten, stop) = @unwritten.stretch(first, end)
  if is_unwritten { :hole(stop - first) } else { @layout.span(first, stop) }
}

// Whether a position on the disk is that of a written block in a range.
pub spec fn File.is_stored_at(self, first: Int, end: Int, position: Int) -> Bool {
  any block in first..end {
    @layout.position(block) == position and not @is_unwritten(block)
  }
}

// Has the disk forget the written blocks in a range, which the file is about to give back.
pub fn File.discard(self, edit disk: Disk, first: Int, end: Int) {
  proved require 0 <= first < end
  claim every position: Int {
    disk.has_discarded(old disk, position, @is_stored_at(first, end, position))
  }

  claim disk.has_same_traffic(old disk)

  var at = first
  while at < end {
    decreases end - at

    // Forgetting a block is no request.
    invariant first <= at <= end and disk.has_same_traffic(old disk)
    invariant every position: Int {
      disk.has_discarded(old disk, position, @is_stored_at(first, at, position))
    }

    span = @stored_span(at, end)
    if span is :placed(run) {
      prove every position in run.start..run.end() {
        @layout.position(at + position - run.start) == position
          and @is_stored_at(first, at + run.count, position)
      }

      disk.discard(run)
    }

    at += span.count()
  }
}

// Writes bytes that lie in one block, which has no page yet. The disk is only read if it has the
// rest of that block.
pub fn File.add_page(edit self, edit disk: Disk, geometry: Geometry, offset: Int, bytes: [u8]) {
  require geometry.is_in_one_block(offset, bytes.size)
  proved require not @has_page(geometry.block_of(offset))
  proved require offset >= 0
    and offset + bytes.size <= Int.max_value()
    and @has_whole_blocks(disk, geometry)
  claim @page(geometry.block_of(offset)) is some(after)
    and is_overlaid(
      after,
      (old self).block(old disk, geometry, geometry.block_of(offset)),
      geometry.within_block(offset),
      bytes,
    )
  claim every block: Int {
    block == geometry.block_of(offset) or @page(block) == (old self).page(block)
  }

  claim @size == max(old @size, offset + bytes.size) and disk.has_same_pages(old disk)
  proved require 0 <= geometry.block_of(offset) < Int.max_value()
    and @layout.has_space(geometry.block_of(offset))
  claim every block: Int {
    @has_page(block) == (block == geometry.block_of(offset) or (old self).has_page(block))
  }

  claim identical(@layout, old @layout) and identical(@immediate_layout, old @immediate_layout)
  claim @waiting_blocks() == (old self).waiting_blocks() + 1
  claim disk.writes == old disk.writes
  claim identical(@unplaced, old @unplaced) and every block: Int {
    @is_unwritten(block) == (block != geometry.block_of(offset) and (old self).is_unwritten(block))
  }

  block = geometry.block_of(offset)
  @pages[block] = if bytes.size == geometry.block_size() {
    bytes.list()
  } else {
    var page = match @stored_span(block, block + 1) {
      :placed(run) => disk.read_block(run.start)
      :hole(_) => List.filled(geometry.block_size(), u8(0))
    }

    at = geometry.within_block(offset)
    page[at..at + bytes.size].copy_from(bytes)
    page
  }

  @size = max(@size, offset + bytes.size)
  if not @unwritten.is_empty() { @unwritten.remove(block, block + 1) }
}

// Whether the block that holds `offset` has only zeros, apart from `size` bytes there.
pub spec fn File.is_blank_around(
  self,
  disk: Disk,
  geometry: Geometry,
  offset: Int,
  size: Int,
) -> Bool {
  every at: Int {
    if geometry.block_of(at) == geometry.block_of(offset) and not offset <= at < offset + size {
      @byte(disk, geometry, at) == 0
    }
  }
}

proof fn blank_page_is_blank_block(
  file: File,
  disk: Disk,
  geometry: Geometry,
  offset: Int,
  size: Int,
) {
  spec page = file.block(disk, geometry, geometry.block_of(offset))
  spec from = geometry.within_block(offset)

  require 0 <= offset <= Int.max_value() and page.size == geometry.block_size()

  claim file.is_blank_around(disk, geometry, offset, size)
    == every i, byte in page { from <= i < from + size or byte == 0 }

  block_ends_in_range(geometry, offset)
  prove every i in 0..page.size {
    file.byte(disk, geometry, offset - from + i) == page[i]
      and geometry.block_of(offset - from + i) == geometry.block_of(offset)
  }
}

// Says whether a written block has only zeros outside a part of it. If the block is only on the
// disk, this reads it, and returns its page so that it needn't be read again.
pub fn File.inspect(
  self,
  edit disk: Disk,
  geometry: Geometry,
  offset: Int,
  size: Size,
) -> (Bool, Page?) {
  proved require offset >= 0 and geometry.is_in_one_block(offset, size)
  proved require geometry.block_of(offset) < Int.max_value()
  proved require @is_written(geometry.block_of(offset)) and @has_whole_blocks(disk, geometry)
  claim result.0 == @is_blank_around(old disk, geometry, offset, size)
  claim (result.1 is none) == @has_page(geometry.block_of(offset))
  claim if result.1 is some(page) {
    page == @block(old disk, geometry, geometry.block_of(offset))
  }

  claim disk.has_same_pages(old disk) and disk.writes == old disk.writes
  claim disk.reads.requests == old disk.reads.requests + Int(result.1 is not none)

  proof blank_page_is_blank_block(self, disk, geometry, offset, size)
  (block, at) = (geometry.block_of(offset), geometry.within_block(offset))
  if @pages.get(block) is some(page) { return (is_zero_outside(page, at, at + size), none) }
  :placed(run) = @stored_span(block, block + 1) else never
  page = disk.read_block(run.start)
  (is_zero_outside(page, at, at + size), page)
}

const zero = ascii_set("\0")

// A run of small frees leaves zeros on one side and data on the other. This finds the data at once,
// whichever way the run goes.
fn is_zero_outside(page: [u8], from: Size, to: Size) -> Bool {
  proved require from <= to <= page.size
  claim result == every i, byte in page { from <= i < to or byte == 0 }

  (from == 0 or page[from - 1] == 0)
    and page.skip(to, zero) == page.size
    and page[..from].skip(0, zero) == from
}

// Puts a block that has been read from the disk back in memory, to be changed.
pub fn File.restore_page(edit self, block: Int, take page: Page) {
  proved require 0 <= block < Int.max_value() and @is_written(block) and not @has_page(block)
  claim @page(block) == old page
    and every other: Int { other == block or @page(other) == (old self).page(other) }
  claim @waiting_blocks() == (old self).waiting_blocks() + 1

  @pages[block] = page
}

// Places the blocks that are set aside and the pages together, in the file's order.
fn place_set_aside(
  edit layout: Layout,
  edit space: Space,
  take blocks: RangeSet,
  pages: Map<Int, Page>,
) {
  proved require layout.reserved <= space.reserved
  proved require every block: Int {
    if blocks.has(block) or pages.has(block) {
      0 <= block < Int.max_value() and layout.has_space(block)
    }
  }

  claim layout.has_only_placed(space, old layout, old space)
  claim every block: Int {
    if (old blocks).has(block) {
      layout.position(block) is not none
    } else {
      pages.has(block) or layout.position(block) == (old layout).position(block)
    }
  }

  for block, _ in pages {
    invariant every each: Int {
      if (old blocks).has(each) {
        blocks.has(each)
      } else {
        pages.has(each) or not blocks.has(each)
      }
    }

    blocks.add(block, block + 1)
  }

  var at = 0
  while at < Int.max_value() {
    decreases Int.max_value() - at
    invariant at >= 0 and layout.has_only_placed(space, old layout, old space)
    invariant every block: Int {
      if blocks.has(block) {
        block >= at or layout.position(block) is not none
      } else {
        layout.position(block) == (old layout).position(block)
      }
    }

    (is_due, end) = blocks.stretch(at, Int.max_value())
    at = if is_due { at + layout.place(edit space, at, end).count } else { end }
  }
}

// Gives a position to each waiting page and each block that's set aside, and moves the pages to
// the batch.
pub fn File.flush(edit self, edit space: Space, edit batch: List<BlockWrite>) {
  proved require @layout.reserved <= space.reserved
  claim every block: Int { @layout.has_space(block) == (old @layout).has_space(block) }
  claim every block: Int {
    if (old self).has_page(block) or (old self).is_unplaced(block) {
      @layout.position(block) is not none
    } else {
      @layout.position(block) == (old @layout).position(block)
    }
  }

  claim @layout.total() == (old @layout).total() and space.available() == (old space).available()
  claim space.reserved - @layout.reserved == old space.reserved - old @layout.reserved
    and space.size == old space.size
  claim every block: Int {
    (old @layout).position(block) is none
      or @layout.position(block) == (old @layout).position(block)
  }

  claim @was_flushed(old self, batch) and (old batch).is_prefix_of(batch)
  claim every i in old batch.size..batch.size { @has_sent(old self, batch[i]) }
  claim @layout.only_took_free(space, old @layout, old space)
  claim identical(@immediate_layout, old @immediate_layout) and @size == old @size
  claim @waiting_blocks() == 0 and batch.size == old batch.size + (old self).waiting_blocks()

  if not @unplaced.is_empty() {
    place_set_aside(edit @layout, edit space, replace(edit @unplaced, RangeSet.new()), @pages)
  }

  spec placed = @layout

  var pages = replace(edit @pages, Map()).into_list()
  if not pages.is_sorted_by(entry => entry.0) { pages.sort_by_int(entry => entry.0) }

  spec sorted = pages
  prove every entry in sorted { (old @pages).get(entry.0) == entry.1 }

  prove every block, _ in old @pages {
    any entry in sorted { entry.0 == block }
  }

  var next = 0, range_end = 0
  while next < pages.size {
    decreases pages.size - next

    invariant 0 <= next <= range_end <= pages.size
      and pages.size == sorted.size
      and batch.size == old batch.size + next
    invariant every i in 0..next {
      batch[old batch.size + i].page == sorted[i].1
        and @layout.position(sorted[i].0) == batch[old batch.size + i].block
    }

    invariant every i in next..range_end { sorted[i].0 == sorted[next].0 + i - next }
    invariant every block: Int { @layout.has_space(block) == (old @layout).has_space(block) }
    invariant every i in 0..next { @layout.position(sorted[i].0) is not none }
    invariant every block: Int {
      (old @pages).has(block) or @layout.position(block) == placed.position(block)
    }

    invariant @layout.total() == (old @layout).total()
      and space.available() == (old space).available()
    invariant space.reserved - @layout.reserved == old space.reserved - old @layout.reserved
      and space.size == old space.size

    // Neighboring blocks are placed together, which is the point of waiting.
    if next == range_end {
      range_end += 1
      while range_end < pages.size and pages[range_end].0 == pages[range_end - 1].0 + 1 {
        invariant every i in next..range_end { sorted[i].0 == sorted[next].0 + i - next }

        range_end += 1
      }
    }

    prove every block in sorted[next].0..sorted[range_end - 1].0 + 1 {
      (old @pages).has(block)
    } by {
      prove sorted[next + block - sorted[next].0].0 == block
    }

    spec start = next
    run = @layout.place(edit space, pages[next].0, pages[range_end - 1].0 + 1)
    for block in run.start..run.end() {
      invariant next == start + block - run.start and batch.size == old batch.size + next
      invariant every i in next..pages.size { pages[i].1 == sorted[i].1 }

      batch.push(BlockWrite { block, page: pages[next].1.take() })
      next += 1
    }
  }

  // Each page is in the batch, at its block's position.
  prove every i in 0..sorted.size {
    @layout.position(sorted[i].0) == batch[old batch.size + i].block
      and has_write_to(batch, batch[old batch.size + i].block)
  }

  // And those were all the pages.
  prove every block, _ in old @pages {
    @layout.position(block) is some(position) and has_write_to(batch, position)
  }

  // Any other block that has gained a position was set aside.
  prove every block: Int {
    (old @pages).has(block)
      or @layout.position(block) == (old @layout).position(block)
      or (old @unwritten).has(block)
  }
}

// Returns the layout that `flush` would leave, and adds the runs that it would write to `runs`.
pub fn File.rehearse_flush(self, edit space: Space, edit runs: List<Run>) -> Layout {
  proved require @layout.reserved <= space.reserved
  claim result.total() == @layout.total()
  claim space.reserved - result.reserved == old space.reserved - @layout.reserved

  var layout = @layout
  if not @unplaced.is_empty() { place_set_aside(edit layout, edit space, @unplaced, @pages) }
  for first in @pages.keys().filter(block => not @pages.has(block - 1)).sorted() {
    invariant every each: Int { layout.has_space(each) == @layout.has_space(each) }

    var end = first + 1
    while @pages.has(end) {
      decreases Int.max_value() - end
      invariant first < end and every each in first..end { @pages.has(each) }

      end += 1
    }

    var block = first
    while block < end {
      decreases end - block

      run = layout.place(edit space, block, end)
      runs.push(run)
      block += run.count
    }
  }

  layout
}

// Whether a buffer begins with `count` of the file's bytes, from `offset` on.
pub spec fn File.starts_at(
  self,
  disk: Disk,
  geometry: Geometry,
  offset: Int,
  out: [u8],
  count: Int,
) -> Bool {
  count <= out.size
    and offset + count <= Int.max_value()
    and offset >= 0
    and every i in 0..count { out[i] == @byte(disk, geometry, offset + i) }
}

// Fills `out` with the bytes from `offset` on, which have to be inside the file. Blocks that are
// neighbors on the disk are read in one request.
pub fn File.read(self, edit disk: Disk, geometry: Geometry, offset: Int, edit out: [u8]) {
  require out.size > 0
  proved require offset >= 0
    and offset + out.size <= Int.max_value()
    and @has_whole_blocks(disk, geometry)
  claim @starts_at(old disk, geometry, offset, out, out.size)
  claim disk.has_same_pages(old disk) and disk.writes == old disk.writes

  (first, end) = geometry.blocks_of(offset, out.size)
  var reader = Reader { skip: geometry.within_block(offset), block_size: geometry.block_size() }
  var block = first
  while block < end {
    invariant reader.is_at(geometry, block, offset, out.size)
      and @starts_at(old disk, geometry, offset, out, reader.filled)

    if @pages.get(block) is some(page) {
      spec (reader_before, out_before) = (reader, out)
      reader.copy_page(page, edit out)
      proof one_block_read(
        self,
        old disk,
        geometry,
        offset,
        block,
        reader_before,
        reader,
        out_before,
        out,
      )
      block += 1
      continue
    }

    var next_waiting = block + 1
    while next_waiting < end and not @pages.has(next_waiting) {
      invariant block < next_waiting <= end
        and every each in block..next_waiting { not @pages.has(each) }

      next_waiting += 1
    }

    spec resumed = block
    while block < next_waiting {
      decreases next_waiting - block
      invariant resumed <= block <= next_waiting
        and disk.has_same_pages(old disk)
        and disk.writes == old disk.writes
      invariant reader.is_at(geometry, block, offset, out.size)
        and @starts_at(old disk, geometry, offset, out, reader.filled)

      span = @stored_span(block, next_waiting)
      match span {
        :placed(run) => @read_run(edit disk, geometry, offset, block, run, edit reader, edit out)
        :hole(count) => for i in 0..count {
          // As for a run, the buffer holds all of the file's bytes up to this block.
          invariant reader.is_at(geometry, block + i, offset, out.size)
            and @starts_at(old disk, geometry, offset, out, reader.filled)

          prove @block(old disk, geometry, block + i) == repeated_byte(0, geometry.block_size())
          spec (reader_before, out_before) = (reader, out)
          reader.zero_page(edit out)
          proof one_block_read(
            self,
            old disk,
            geometry,
            offset,
            block + i,
            reader_before,
            reader,
            out_before,
            out,
          )
        }
      }

      block += span.count()
    }
  }

  prove geometry.start_of(end) == geometry.start_of(end - 1) + geometry.block_size()
}

// Carries a read from `offset` on through the blocks from `first` on, which are in a run on the
// disk.
fn File.read_run(
  self,
  edit disk: Disk,
  geometry: Geometry,
  offset: Int,
  first: Int,
  run: Run,
  edit reader: Reader,
  edit out: [u8],
) {
  proved require first >= 0
    and first + run.count <= Int.max_value()
    and offset + out.size <= Int.max_value()
  proved require every position in run.start..run.end() {
    disk.page(position) == @block(disk, geometry, first + position - run.start)
      and disk.page(position).size == geometry.block_size()
  }

  proved require reader.is_at(geometry, first, offset, out.size)
    and @starts_at(disk, geometry, offset, out, reader.filled)
  claim reader.is_at(geometry, first + run.count, offset, out.size)
    and @starts_at(old disk, geometry, offset, out, reader.filled)
  claim disk.has_same_pages(old disk) and disk.writes == old disk.writes

  disk.read(run, (i, page) => {
    invariant reader.is_at(geometry, first + i, offset, out.size)
      and @starts_at(old disk, geometry, offset, out, reader.filled)

    // The page is the file's next block.
    prove @block(old disk, geometry, first + i) == page
    spec (reader_before, out_before) = (reader, out)
    reader.copy_page(page, edit out)

    // So the buffer now holds the file's bytes up to the block after it.
    proof one_block_read(
      self,
      old disk,
      geometry,
      offset,
      first + i,
      reader_before,
      reader,
      out_before,
      out,
    )
  })
}

// Fills a buffer one block at a time. It skips the start of the first block, and the end of the
// last.
type Reader { skip: Size, block_size: Size, filled: Size = 0 } where skip < block_size

// Whether it has copied all that comes before a block, in a read of `size` bytes from `offset`.
spec fn Reader.is_at(self, geometry: Geometry, block: Int, offset: Int, size: Int) -> Bool {
  opaque
  start = geometry.start_of(block)
  @block_size == geometry.block_size()
    and @skip == max(offset - start, 0)
    and @filled == min(max(start - offset, 0), size)
}

// Whether it has copied what the buffer needs of one more block.
spec fn Reader.has_copied(self, before: Reader, page: [u8], out: [u8], out_before: [u8]) -> Bool {
  @skip == 0
    and @block_size == before.block_size
    and page.size == @block_size
    and out.size == out_before.size
    and @filled == min(before.filled + @block_size - before.skip, out.size)
    and every i in 0..@filled {
      out[i]
        == if i < before.filled { out_before[i] } else { page[before.skip + i - before.filled] }
    }
}

proof fn one_block_read(
  file: File,
  disk: Disk,
  geometry: Geometry,
  offset: Int,
  block: Int,
  before: Reader,
  after: Reader,
  out_before: [u8],
  out: [u8],
) {
  require 0 <= block < Int.max_value() and offset + out.size <= Int.max_value()
  require before.is_at(geometry, block, offset, out_before.size)
    and file.starts_at(disk, geometry, offset, out_before, before.filled)
  require after.has_copied(before, file.block(disk, geometry, block), out, out_before)
  claim after.is_at(geometry, block + 1, offset, out.size)
    and file.starts_at(disk, geometry, offset, out, after.filled)
}

fn Reader.copy_page(edit self, page: [u8], edit out: [u8]) {
  proved require page.size == @block_size and @filled <= out.size
  claim @has_copied(old self, page, out, old out)

  size = min(@block_size - @skip, out.size - @filled)
  out[@filled..@filled + size].copy_from(page[@skip..@skip + size])
  @filled += size
  @skip = 0
}

fn Reader.zero_page(edit self, edit out: [u8]) {
  proved require @filled <= out.size
  claim @has_copied(old self, repeated_byte(0, @block_size), out, old out)

  size = min(@block_size - @skip, out.size - @filled)
  out[@filled..@filled + size].fill(0)
  @filled += size
  @skip = 0
}
