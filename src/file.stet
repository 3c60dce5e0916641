// One file: the pages that are waiting in memory, over the blocks that are on the disk.

import ./blocks { Geometry }
import ./disk { BlockWrite, Disk, Page, Run }
import ./immediate { Immediate }
import ./layout { Layout }
import ./space { Space }

// A block with neither a page nor a position reads as zeros.
pub type File {
  pub readonly size: Int = 0,
  pub readonly layout: Layout = Layout.new(),
  pub readonly immediate_layout: Layout = Layout.new(),  // Where it would be without the delay.
  pages: Map<Int, Page> = Map(),                         // Keyed by their block in the file.
}
  // Each waiting page either has a position in the layout or is counted in its reservation.
  claim every block, _ in @pages { 0 <= block < Int.max_value() and @layout.has_space(block) }
  // Immediate placement has placed just the blocks that have space here.
  claim every block: Int {
    @immediate_layout.has_space(block) == @layout.has_space(block)
  }
  claim @immediate_layout.total() == @layout.total() and @immediate_layout.reserved == 0

pub fn File.new() -> File {
  claim every position: Int {
    result.layout.times_used(position) == 0 and result.immediate_layout.times_used(position) == 0
  }

  claim result.waiting_blocks() == 0 and result.layout.total() == 0 and result.layout.reserved == 0
  claim every block: Int { not result.layout.has_space(block) }

  File {}
}

pub fn File.waiting_blocks(self) -> Size { @pages.size }

pub spec fn File.has_page(self, block: Int) -> Bool { @pages.has(block) }

// Whether a block belongs to a write that has been accepted, and has yet to be stored.
pub spec fn File.is_expecting(self, block: Int) -> Bool {
  @layout.has_space(block) and @layout.position(block) is none and not @has_page(block)
}

// Counts the blocks in a range that the file has no space for yet.
pub fn File.new_blocks(self, first: Int, end: Int) -> Size {
  require 0 <= first <= end
  proved require every block: Int { not @is_expecting(block) }
  claim result == @layout.lacking(first, end)

  var count = 0, at = first
  while at < end {
    decreases end - at
    invariant first <= at <= end and count == @layout.lacking(first, at)

    span = @layout.span(at, end)
    if span is :hole(size) {
      for block in at..at + size {
        invariant count == @layout.lacking(first, block)

        count += Int(not @pages.has(block))
      }
    }

    prove if span is :placed(run) {
      every block in at..at + run.count + 1 { @layout.lacking(first, block) == count }
    }

    at += span.count()
  }

  count
}

// Reserves space for a write to a range of blocks, of which `needed` are new.
pub fn File.accept(
  edit self,
  edit space: Space,
  edit immediate: Immediate,
  first: Int,
  end: Int,
  needed: Size,
) {
  proved require 0 <= first < end and needed == @layout.lacking(first, end)
  proved require needed <= space.available() and needed <= immediate.space.available()
  proved require @layout.reserved <= space.reserved
  claim every block: Int {
    @layout.has_space(block) == (first <= block < end or (old @layout).has_space(block))
  }

  claim every block: Int { @layout.position(block) == (old @layout).position(block) }
  claim @layout.only_took_free(space, old @layout, old space)
  claim @immediate_layout.only_took_free(
    immediate.space,
    old @immediate_layout,
    old immediate.space,
  )
  claim identical(@pages, old @pages) and @size == old @size
  claim @layout.total() == (old @layout).total() + needed
  claim @layout.reserved == old @layout.reserved + needed
  claim space.reserved == old space.reserved + needed
    and space.free == old space.free
    and space.size == old space.size
  claim immediate.space.available() == (old immediate.space).available() - needed

  prove @immediate_layout.lacking(first, end) == needed
  @layout.reserve(edit space, first, end, needed)
  immediate.write(edit @immediate_layout, first, end, needed)
}

// Gives back all of the file's space.
pub fn File.release(take self, edit space: Space, edit immediate: Immediate) {
  proved require @layout.fits(space) and @immediate_layout.fits(immediate.space)
  claim @layout.was_freed(space, old space)
    and @immediate_layout.was_freed(immediate.space, old immediate.space)
  claim space.reserved == old space.reserved - @layout.reserved and space.size == old space.size
  claim space.available() == (old space).available() + @layout.total()
  claim immediate.space.available() == (old immediate.space).available() + @layout.total()

  (take @layout).release(edit space)
  immediate.delete(take @immediate_layout)
}

// Writes bytes that lie in one block, if that block is waiting in memory, and says whether it was.
pub fn File.update_page(edit self, geometry: Geometry, offset: Int, bytes: [u8]) -> Bool {
  require geometry.is_in_one_block(offset, bytes.size)
  claim result == (old self).has_page(geometry.block_of(offset))
  claim @waiting_blocks() == (old self).waiting_blocks()
  claim every block: Int { @has_page(block) == (old self).has_page(block) }
  claim identical(@layout, old @layout) and identical(@immediate_layout, old @immediate_layout)
  claim if not result { identical(self, old self) }

  edit page = @pages.get(geometry.block_of(offset)) else return false
  at = geometry.within_block(offset)
  page[at..at + bytes.size].copy_from(bytes)
  @size = max(@size, offset + bytes.size)
  true
}

// Writes bytes that lie in one block, which has no page yet. The disk is only read if it has the
// rest of that block.
pub fn File.add_page(edit self, edit disk: Disk, geometry: Geometry, offset: Int, bytes: [u8]) {
  require geometry.is_in_one_block(offset, bytes.size)
  proved require not @has_page(geometry.block_of(offset))
  proved require 0 <= geometry.block_of(offset) < Int.max_value()
    and @layout.has_space(geometry.block_of(offset))
  claim every block: Int {
    @has_page(block) == (block == geometry.block_of(offset) or (old self).has_page(block))
  }

  claim identical(@layout, old @layout) and identical(@immediate_layout, old @immediate_layout)
  claim @waiting_blocks() == (old self).waiting_blocks() + 1
  claim disk.writes == old disk.writes

  block = geometry.block_of(offset)
  @size = max(@size, offset + bytes.size)
  if bytes.size == geometry.block_size() {
    @pages[block] = bytes.list()
    return
  }

  var page = match @layout.span(block, block + 1) {
    :placed(run) => disk.read(run, stored => copy stored[0])
    :hole(_) => List.filled(geometry.block_size(), u8(0))
  }

  at = geometry.within_block(offset)
  page[at..at + bytes.size].copy_from(bytes)
  @pages[block] = page
}

// Gives each waiting page a position, and moves it to the batch.
pub fn File.flush(edit self, edit space: Space, edit batch: List<BlockWrite>) {
  proved require @layout.reserved <= space.reserved
  claim every block: Int { @layout.has_space(block) == (old @layout).has_space(block) }
  claim every block: Int {
    if (old self).has_page(block) {
      @layout.position(block) is not none
    } else {
      @layout.position(block) == (old @layout).position(block)
    }
  }

  claim @layout.total() == (old @layout).total() and space.available() == (old space).available()
  claim space.reserved - @layout.reserved == old space.reserved - old @layout.reserved
    and space.size == old space.size
  claim @layout.only_took_free(space, old @layout, old space)
  claim identical(@immediate_layout, old @immediate_layout) and @size == old @size
  claim @waiting_blocks() == 0 and batch.size == old batch.size + (old self).waiting_blocks()

  var pages = replace(edit @pages, Map()).into_list()
  if not pages.is_sorted_by(entry => entry.0) { pages.sort_by_int(entry => entry.0) }

  spec sorted = pages
  prove every entry in sorted { (old @pages).has(entry.0) }
  prove every block, _ in old @pages {
    any entry in sorted { entry.0 == block }
  }

  var next = 0, range_end = 0
  while next < pages.size {
    decreases pages.size - next
    invariant @layout.only_took_free(space, old @layout, old space)
    invariant 0 <= next <= range_end <= pages.size
      and pages.size == sorted.size
      and batch.size == old batch.size + next
    invariant every i in 0..pages.size { pages[i].0 == sorted[i].0 }
    invariant every i in next..range_end { sorted[i].0 == sorted[next].0 + i - next }
    invariant every block: Int { @layout.has_space(block) == (old @layout).has_space(block) }
    invariant every i in 0..next { @layout.position(sorted[i].0) is not none }
    invariant every block: Int {
      (old @pages).has(block) or @layout.position(block) == (old @layout).position(block)
    }

    invariant @layout.total() == (old @layout).total()
      and space.available() == (old space).available()
    invariant space.reserved - @layout.reserved == old space.reserved - old @layout.reserved
      and space.size == old space.size

    // Neighboring blocks are placed together, which is the point of waiting.
    if next == range_end {
      range_end += 1
      while range_end < pages.size and pages[range_end].0 == pages[range_end - 1].0 + 1 {
        invariant next < range_end <= pages.size
        invariant every i in next..range_end { sorted[i].0 == sorted[next].0 + i - next }

        range_end += 1
      }
    }

    prove every block in sorted[next].0..sorted[range_end - 1].0 + 1 {
      (old @pages).has(block)
    } by {
      prove sorted[next + block - sorted[next].0].0 == block
    }

    spec start = next
    run = @layout.place(edit space, pages[next].0, pages[range_end - 1].0 + 1)
    for block in run.start..run.end() {
      invariant next == start + block - run.start and batch.size == old batch.size + next
      invariant pages.size == sorted.size and every i in 0..pages.size { pages[i].0 == sorted[i].0 }

      batch.push(BlockWrite { block, page: pages[next].1.take() })
      next += 1
    }
  }
}

// Fills `out` with the bytes from `offset` on, which have to be inside the file. Blocks that are
// neighbors on the disk are read in one request.
pub fn File.read(self, edit disk: Disk, geometry: Geometry, offset: Int, edit out: [u8]) {
  require out.size > 0
  proved require offset >= 0 and offset + out.size <= Int.max_value()

  (first, end) = geometry.blocks_of(offset, out.size)
  var reader = Reader { skip: geometry.within_block(offset), block_size: geometry.block_size() }
  var block = first
  while block < end {
    if @pages.get(block) is some(page) {
      reader.copy_page(page, edit out)
      block += 1
      continue
    }

    var next_waiting = block + 1
    while next_waiting < end and not @pages.has(next_waiting) { next_waiting += 1 }
    while block < next_waiting {
      decreases next_waiting - block

      span = @layout.span(block, next_waiting)
      match span {
        :placed(run) => disk.read(run, stored => {
          for page in stored { reader.copy_page(page, edit out) }
        })
        :hole(count) => for _ in 0..count { reader.zero_page(edit out) }
      }

      block += span.count()
    }
  }
}

// Fills a buffer one block at a time. It skips the start of the first block, and the end of the
// last.
type Reader { skip: Size, block_size: Size, filled: Size = 0 }

fn Reader.copy_page(edit self, page: Page, edit out: [u8]) {
  size = min(@block_size - @skip, out.size - @filled)
  out[@filled..@filled + size].copy_from(page[@skip..@skip + size])
  @filled += size
  @skip = 0
}

fn Reader.zero_page(edit self, edit out: [u8]) {
  size = min(@block_size - @skip, out.size - @filled)
  out[@filled..@filled + size].fill(0)
  @filled += size
  @skip = 0
}
