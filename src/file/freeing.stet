// Gives back a file's blocks, and finds whether an edge of a freed range has anything else in it.

part of file

// Whether the file has nothing left in a range of blocks, and all that it had elsewhere.
pub spec fn File.has_freed(self, before: File, first: Int, end: Int) -> Bool {
  @size == before.size and every block: Int {
    if first <= block < end {
      not @layout.has_space(block)
    } else {
      @page(block) == before.page(block)
        and @layout.position(block) == before.layout.position(block)
        and @layout.has_space(block) == before.layout.has_space(block)
        and @is_unwritten(block) == before.is_unwritten(block)
        and @is_unplaced(block) == before.is_unplaced(block)
    }
  }
}

// Whether the file's two layouts have given `count` blocks back to their disks, and lost none.
pub spec fn File.has_returned_space(
  self,
  space: Space,
  immediate: Immediate,
  before: File,
  space_before: Space,
  immediate_before: Immediate,
  count: Int,
) -> Bool {
  @layout.only_took_free(space, before.layout, space_before)
    and @immediate_layout.only_took_free(
      immediate.space, before.immediate_layout, immediate_before.space,
    )
    and @layout.total() == before.layout.total() - count
    and space.available() == space_before.available() + count
    and immediate.space.available() == immediate_before.space.available() + count
    and space.reserved - @layout.reserved == space_before.reserved - before.layout.reserved
}

// Gives back whatever the file has in a range of blocks, and drops its pages there. It takes time
// for the extents and the written blocks that it frees, and not for the range's length.
pub fn File.free(edit self, edit space: Space, edit immediate: Immediate, first: Int, end: Int) {
  proved require 0 <= first < end
    and @layout.fits(space)
    and @immediate_layout.fits(immediate.space)
  claim @has_freed(old self, first, end) and @waiting_blocks() <= (old self).waiting_blocks()
  claim @has_returned_space(
    space,
    immediate,
    old self,
    old space,
    old immediate,
    (old @layout).owned(first, end),
  )

  @peak_pages = max(@peak_pages, @pages.size)
  var at = first
  while at < end {
    decreases end - at
    invariant first <= at <= end and @layout.fits(space) and @immediate_layout.fits(immediate.space)
    invariant @has_freed(old self, first, at) and @waiting_blocks() <= (old self).waiting_blocks()
    invariant @has_returned_space(
      space,
      immediate,
      old self,
      old space,
      old immediate,
      (old @layout).owned(first, at),
    )

    (is_unwritten, limit) = @unwritten.stretch(at, end)
    (is_owned, stop) = @owned.stretch(at, limit)
    if is_owned {
      @free_stretch(edit space, edit immediate, at, stop, is_unwritten)
    }

    at = stop
  }

  // The cache's limit only counts pages, so their index mustn't keep room for many that are gone.
  // Waiting until most are gone lets those pay for rebuilding it.
  if @pages.size * 2 < @peak_pages {
    @pages.shrink_to_fit()
    @peak_pages = @pages.size
  }
}

// Gives back a range of blocks that all have space.
fn File.free_stretch(
  edit self,
  edit space: Space,
  edit immediate: Immediate,
  first: Int,
  end: Int,
  is_unwritten: Bool,
) {
  proved require 0 <= first < end
    and @layout.fits(space)
    and @immediate_layout.fits(immediate.space)
  proved require every block in first..end {
    @layout.has_space(block) and @is_unwritten(block) == is_unwritten
  }

  claim @layout.fits(space) and @immediate_layout.fits(immediate.space)
  claim @has_freed(old self, first, end) and @waiting_blocks() <= (old self).waiting_blocks()
  claim @has_returned_space(space, immediate, old self, old space, old immediate, end - first)

  if is_unwritten {
    @unwritten.remove(first, end)
  } else {
    for block in first..end {
      invariant @pages.size <= old @pages.size and every each: Int {
        @pages.get(each) == if first <= each < block { none } else { (old @pages).get(each) }
      }

      @pages.swap_remove(block)
    }
  }

  @unplaced.remove(first, end)
  @owned.remove(first, end)
  @layout.free(edit space, first, end)
  immediate.free(edit @immediate_layout, first, end)
}

// Gives back all of the file's space.
pub fn File.release(take self, edit space: Space, edit immediate: Immediate) {
  proved require @layout.fits(space) and @immediate_layout.fits(immediate.space)
  claim @layout.was_freed(space, old space)
    and @immediate_layout.was_freed(immediate.space, old immediate.space)
  claim space.reserved == old space.reserved - @layout.reserved and space.size == old space.size
  claim space.available() == (old space).available() + @layout.total()
  claim immediate.space.available() == (old immediate.space).available() + @layout.total()

  (take @layout).release(edit space)
  immediate.delete(take @immediate_layout)
}

// Whether a position on the disk is that of a written block in a range.
pub spec fn File.is_stored_at(self, first: Int, end: Int, position: Int) -> Bool {
  any block in first..end {
    @layout.position(block) == position and not @is_unwritten(block)
  }
}

// Has the disk forget the written blocks in a range, which the file is about to give back.
pub fn File.discard(self, edit disk: Disk, first: Int, end: Int) {
  proved require 0 <= first < end
  claim every position: Int {
    disk.has_discarded(old disk, position, @is_stored_at(first, end, position))
  }

  claim disk.has_same_traffic(old disk)

  var at = first
  while at < end {
    decreases end - at

    // Forgetting a block is no request.
    invariant first <= at <= end and disk.has_same_traffic(old disk)
    invariant every position: Int {
      disk.has_discarded(old disk, position, @is_stored_at(first, at, position))
    }

    span = @stored_span(at, end)
    if span is :placed(run) {
      prove every position in run.start..run.end() {
        @layout.position(at + position - run.start) == position
          and @is_stored_at(first, at + run.count, position)
      }

      disk.discard(run)
    }

    at += span.count()
  }
}

// Whether the block that holds `offset` has only zeros, apart from `size` bytes there.
pub spec fn File.is_blank_around(
  self,
  disk: Disk,
  geometry: Geometry,
  offset: Int,
  size: Int,
) -> Bool {
  every at: Int {
    if geometry.block_of(at) == geometry.block_of(offset) and not offset <= at < offset + size {
      @byte(disk, geometry, at) == 0
    }
  }
}

proof fn blank_page_is_blank_block(
  file: File,
  disk: Disk,
  geometry: Geometry,
  offset: Int,
  size: Int,
) {
  spec page = file.block(disk, geometry, geometry.block_of(offset))
  spec from = geometry.within_block(offset)

  require 0 <= offset <= Int.max_value() and page.size == geometry.block_size()

  claim file.is_blank_around(disk, geometry, offset, size)
    == every i, byte in page { from <= i < from + size or byte == 0 }

  block_ends_in_range(geometry, offset)
  prove every i in 0..page.size {
    file.byte(disk, geometry, offset - from + i) == page[i]
      and geometry.block_of(offset - from + i) == geometry.block_of(offset)
  }
}

// Says whether a written block has only zeros outside a part of it. If the block is only on the
// disk, this reads it, and returns its page so that it needn't be read again.
pub fn File.inspect(
  self,
  edit disk: Disk,
  geometry: Geometry,
  offset: Int,
  size: Size,
) -> (Bool, Page?) {
  proved require offset >= 0 and geometry.is_in_one_block(offset, size)
  proved require geometry.block_of(offset) < Int.max_value()
  proved require @is_written(geometry.block_of(offset)) and @has_whole_blocks(disk, geometry)
  claim result.0 == @is_blank_around(old disk, geometry, offset, size)
  claim (result.1 is none) == @has_page(geometry.block_of(offset))
  claim if result.1 is some(page) {
    page == @block(old disk, geometry, geometry.block_of(offset))
  }

  claim disk.has_same_pages(old disk) and disk.writes == old disk.writes
  claim disk.reads.requests == old disk.reads.requests + Int(result.1 is not none)

  proof blank_page_is_blank_block(self, disk, geometry, offset, size)
  (block, at) = (geometry.block_of(offset), geometry.within_block(offset))
  if @pages.get(block) is some(page) { return (is_zero_outside(page, at, at + size), none) }
  :placed(run) = @stored_span(block, block + 1) else never
  page = disk.read_block(run.start)
  (is_zero_outside(page, at, at + size), page)
}

const zero = ascii_set("\0")

// A run of small frees leaves zeros on one side and data on the other. This finds the data at once,
// whichever way the run goes.
fn is_zero_outside(page: [u8], from: Size, to: Size) -> Bool {
  proved require from <= to <= page.size
  claim result == every i, byte in page { from <= i < to or byte == 0 }

  (from == 0 or page[from - 1] == 0)
    and page.skip(to, zero) == page.size
    and page[..from].skip(0, zero) == from
}
