// Reserves a file's blocks, for a write or to set them aside, and puts a write's bytes in pages.

part of file

// Counts the blocks in a range that the file has no space for yet.
pub fn File.new_blocks(self, first: Int, end: Int) -> Int {
  require 0 <= first <= end
  claim result == @layout.lacking(first, end)
  claim (result == 0) == every block in first..end { @layout.has_space(block) }

  var count = 0, at = first
  while at < end {
    decreases end - at
    invariant first <= at <= end and count == @layout.lacking(first, at)

    (is_owned, stop) = @owned.stretch(at, end)
    if not is_owned { count += stop - at }
    at = stop
  }

  count
}

// Whether `needed` is how many blocks in a range the file lacks, and both disks have that many.
pub spec fn File.can_reserve(
  self,
  space: Space,
  immediate: Immediate,
  first: Int,
  end: Int,
  needed: Int,
) -> Bool {
  0 <= first < end
    and needed == @layout.lacking(first, end)
    and needed <= space.available()
    and needed <= immediate.space.available()
    and @layout.reserved <= space.reserved
}

// Whether the file has gained space for a range of blocks, and has its old positions, pages and
// size.
pub spec fn File.has_gained(self, before: File, first: Int, end: Int) -> Bool {
  identical(@pages, before.pages) and @size == before.size and every block: Int {
    @layout.has_space(block) == (first <= block < end or before.layout.has_space(block))
      and @layout.position(block) == before.layout.position(block)
  }
}

// Whether the file has reserved `count` blocks of the disk, and taken as many for immediate
// placement.
pub spec fn File.has_taken_space(
  self,
  space: Space,
  immediate: Immediate,
  before: File,
  space_before: Space,
  immediate_before: Immediate,
  count: Int,
) -> Bool {
  @layout.only_took_free(space, before.layout, space_before)
    and @immediate_layout.only_took_free(
      immediate.space, before.immediate_layout, immediate_before.space,
    )
    and @layout.total() == before.layout.total() + count
    and @layout.reserved == before.layout.reserved + count
    and space.reserved == space_before.reserved + count
    and space.free == space_before.free
    and immediate.space.available() == immediate_before.space.available() - count
}

// Reserves space for a write to a range of blocks, of which `needed` are new.
pub fn File.accept(
  edit self,
  edit space: Space,
  edit immediate: Immediate,
  first: Int,
  end: Int,
  needed: Size,
) {
  proved require @can_reserve(space, immediate, first, end, needed) and end - first <= max_blocks
  claim @has_gained(old self, first, end)
  claim @has_taken_space(space, immediate, old self, old space, old immediate, needed)
  claim identical(@unwritten, old @unwritten) and identical(@unplaced, old @unplaced)

  prove @new_blocks(first, end) == needed
  @layout.reserve(edit space, first, end, needed)
  immediate.write(edit @immediate_layout, first, end, needed)
  if needed > 0 { @owned.add(first, end) }
}

// Reserves the blocks in a range that the file has no space for, of which there are `needed`.
pub fn File.set_aside(
  edit self,
  edit space: Space,
  edit immediate: Immediate,
  first: Int,
  end: Int,
  needed: Size,
) {
  proved require @can_reserve(space, immediate, first, end, needed)
  claim @has_gained(old self, first, end)
  claim @has_taken_space(space, immediate, old self, old space, old immediate, needed)
  claim every block: Int {
    is_new = first <= block < end and not (old @layout).has_space(block)
    @is_unwritten(block) == (is_new or (old self).is_unwritten(block))
      and @is_unplaced(block) == (is_new or (old self).is_unplaced(block))
  }

  var at = first
  while at < end {
    decreases end - at
    invariant first <= at <= end and every block: Int {
      is_new = first <= block < at and not @layout.has_space(block)
      @unwritten.has(block) == (is_new or (old @unwritten).has(block))
        and @unplaced.has(block) == (is_new or (old @unplaced).has(block))
    }

    (is_owned, stop) = @owned.stretch(at, end)
    if not is_owned {
      @unwritten.add(at, stop)
      @unplaced.add(at, stop)
    }

    at = stop
  }

  @layout.reserve(edit space, first, end, needed)
  immediate.set_aside(edit @immediate_layout, @owned, first, end, needed)
  @owned.add(first, end)
}

// Whether the file is as it was before, but for some bytes that have been written to it.
pub spec fn File.has_written(
  self,
  before: File,
  disk: Disk,
  geometry: Geometry,
  offset: Int,
  bytes: [u8],
) -> Bool {
  @size == max(before.size, offset + bytes.size) and every at: Int {
    @byte(disk, geometry, at)
      == if offset <= at < offset + bytes.size {
        bytes[at - offset]
      } else {
        before.byte(disk, geometry, at)
      }
  }
}

// Whether a block is as it was before, but for some bytes from `start` on.
spec fn is_overlaid(after: [u8], before: [u8], start: Int, bytes: [u8]) -> Bool {
  after.size == before.size and every i in 0..after.size {
    after[i] == if start <= i < start + bytes.size { bytes[i - start] } else { before[i] }
  }
}

// Changing part of one block changes just those bytes of the file.
pub proof fn one_block_written(
  file: File,
  before: File,
  disk: Disk,
  geometry: Geometry,
  offset: Int,
  bytes: [u8],
) {
  spec changed = geometry.block_of(offset)

  require before.has_whole_blocks(disk, geometry)
    and geometry.within_block(offset) + bytes.size <= geometry.block_size()
  require file.size == max(before.size, offset + bytes.size)
    and identical(file.layout, before.layout)
  require file.page(changed) is some(page)
    and is_overlaid(
      page,
      before.block(disk, geometry, changed),
      geometry.within_block(offset),
      bytes,
    )
  require every block: Int {
    block == changed
      or (file.page(block) == before.page(block)
        and file.is_unwritten(block) == before.is_unwritten(block))
  }

  claim file.has_whole_blocks(disk, geometry)
    and file.has_written(before, disk, geometry, offset, bytes)
}

// Writes bytes that lie in one block, if that block is waiting in memory, and says whether it was.
pub fn File.update_page(edit self, geometry: Geometry, offset: Int, bytes: [u8]) -> Bool {
  require geometry.is_in_one_block(offset, bytes.size)
  proved require offset >= 0 and offset + bytes.size <= Int.max_value()
  proved require if @page(geometry.block_of(offset)) is some(page) {
    page.size == geometry.block_size()
  }

  claim if (old self).page(geometry.block_of(offset)) is some(before) {
    @page(geometry.block_of(offset)) is some(after)
      and is_overlaid(after, before, geometry.within_block(offset), bytes)
      and @size == max(old @size, offset + bytes.size)
  }

  claim every block: Int {
    block == geometry.block_of(offset) or @page(block) == (old self).page(block)
  }

  claim result == (old self).has_page(geometry.block_of(offset))
  claim @waiting_blocks() == (old self).waiting_blocks()
  claim every block: Int { @has_page(block) == (old self).has_page(block) }
  claim identical(@layout, old @layout) and identical(@immediate_layout, old @immediate_layout)
  claim identical(@unwritten, old @unwritten) and identical(@unplaced, old @unplaced)
  claim if not result { identical(self, old self) }

  edit page = @pages.get(geometry.block_of(offset)) else return false
  at = geometry.within_block(offset)
  page[at..at + bytes.size].copy_from(bytes)
  @size = max(@size, offset + bytes.size)
  true
}

// Writes bytes that lie in one block, which has no page yet. The disk is only read if it has the
// rest of that block.
pub fn File.add_page(edit self, edit disk: Disk, geometry: Geometry, offset: Int, bytes: [u8]) {
  require geometry.is_in_one_block(offset, bytes.size)
  proved require not @has_page(geometry.block_of(offset))
  proved require offset >= 0
    and offset + bytes.size <= Int.max_value()
    and @has_whole_blocks(disk, geometry)
  claim @page(geometry.block_of(offset)) is some(after)
    and is_overlaid(
      after,
      (old self).block(old disk, geometry, geometry.block_of(offset)),
      geometry.within_block(offset),
      bytes,
    )
  claim every block: Int {
    block == geometry.block_of(offset) or @page(block) == (old self).page(block)
  }

  claim @size == max(old @size, offset + bytes.size) and disk.has_same_pages(old disk)
  proved require 0 <= geometry.block_of(offset) < Int.max_value()
    and @layout.has_space(geometry.block_of(offset))
  claim every block: Int {
    @has_page(block) == (block == geometry.block_of(offset) or (old self).has_page(block))
  }

  claim identical(@layout, old @layout) and identical(@immediate_layout, old @immediate_layout)
  claim @waiting_blocks() == (old self).waiting_blocks() + 1
  claim disk.writes == old disk.writes
  claim identical(@unplaced, old @unplaced) and every block: Int {
    @is_unwritten(block) == (block != geometry.block_of(offset) and (old self).is_unwritten(block))
  }

  block = geometry.block_of(offset)
  @pages[block] = if bytes.size == geometry.block_size() {
    bytes.list()
  } else {
    var page = match @stored_span(block, block + 1) {
      :placed(run) => disk.read_block(run.start)
      :hole(_) => List.filled(geometry.block_size(), u8(0))
    }

    at = geometry.within_block(offset)
    page[at..at + bytes.size].copy_from(bytes)
    page
  }

  @size = max(@size, offset + bytes.size)
  if not @unwritten.is_empty() { @unwritten.remove(block, block + 1) }
}

// Puts a block that has been read from the disk back in memory, to be changed.
pub fn File.restore_page(edit self, block: Int, take page: Page) {
  proved require 0 <= block < Int.max_value() and @is_written(block) and not @has_page(block)
  claim @page(block) == old page
    and every other: Int { other == block or @page(other) == (old self).page(other) }
  claim @waiting_blocks() == (old self).waiting_blocks() + 1

  @pages[block] = page
}
