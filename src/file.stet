// One file: the pages that are waiting in memory, over the blocks that are on the disk.

import ./blocks { Geometry }
import ./disk { BlockWrite, Disk, Page, Run }
import ./layout { Layout }
import ./space { Space }

// Each waiting page either has a position in the layout or is counted in its reservation. A block
// with neither a page nor a position reads as zeros.
pub type File {
  pub readonly size: Int = 0,
  pub layout: Layout = Layout.new(),
  pub immediate_layout: Layout = Layout.new(),  // Where it would be without the delay.
  pages: Map<Int, Page> = Map(),                // Keyed by their block in the file.
}

pub fn File.new() -> File { File {} }

pub fn File.waiting_blocks(self) -> Size { @pages.size }

pub spec fn File.has_page(self, block: Int) -> Bool { @pages.has(block) }

// Counts the blocks in a range that the file has no space for yet.
pub fn File.new_blocks(self, first: Int, end: Int) -> Size {
  var count = 0, at = first
  while at < end {
    decreases end - at

    span = @layout.span(at, end)
    if span is :hole(size) {
      for block in at..at + size { count += Int(not @pages.has(block)) }
    }

    at += span.count()
  }

  count
}

// Writes bytes that lie in one block, if that block is waiting in memory, and says whether it was.
pub fn File.update_page(edit self, geometry: Geometry, offset: Int, bytes: [u8]) -> Bool {
  require geometry.is_in_one_block(offset, bytes.size)
  claim result == (old self).has_page(geometry.block_of(offset))
  claim @waiting_blocks() == (old self).waiting_blocks()
  claim if not result { identical(self, old self) }

  edit page = @pages.get(geometry.block_of(offset)) else return false
  at = geometry.within_block(offset)
  page[at..at + bytes.size].copy_from(bytes)
  @size = max(@size, offset + bytes.size)
  true
}

// Writes bytes that lie in one block, which has no page yet. The disk is only read if it has the
// rest of that block.
pub fn File.add_page(edit self, edit disk: Disk, geometry: Geometry, offset: Int, bytes: [u8]) {
  require geometry.is_in_one_block(offset, bytes.size)
  proved require not @has_page(geometry.block_of(offset))
  claim @waiting_blocks() == (old self).waiting_blocks() + 1
  claim disk.writes == old disk.writes

  block = geometry.block_of(offset)
  @size = max(@size, offset + bytes.size)
  if bytes.size == geometry.block_size() {
    @pages[block] = bytes.list()
    return
  }

  var page = match @layout.span(block, block + 1) {
    :placed(run) => disk.read(run, stored => copy stored[0])
    :hole(_) => List.filled(geometry.block_size(), u8(0))
  }

  at = geometry.within_block(offset)
  page[at..at + bytes.size].copy_from(bytes)
  @pages[block] = page
}

// Gives each waiting page a position, and moves it to the batch.
pub fn File.flush(edit self, edit space: Space, edit batch: List<BlockWrite>) {
  claim @waiting_blocks() == 0 and batch.size == old batch.size + (old self).waiting_blocks()

  var pages = replace(edit @pages, Map()).into_list()
  if not pages.is_sorted_by(entry => entry.0) { pages.sort_by_int(entry => entry.0) }

  var next = 0, range_end = 0
  while next < pages.size {
    decreases pages.size - next

    // Neighboring blocks are placed together, which is the point of waiting.
    if next == range_end {
      range_end += 1
      while range_end < pages.size and pages[range_end].0 == pages[range_end - 1].0 + 1 {
        range_end += 1
      }
    }

    run = @layout.place(edit space, pages[next].0, pages[range_end - 1].0 + 1)
    for block in run.start..run.end() {
      batch.push(BlockWrite { block, page: pages[next].1.take() })
      next += 1
    }
  }
}

// Fills `out` with the bytes from `offset` on, which have to be inside the file. Blocks that are
// neighbors on the disk are read in one request.
pub fn File.read(self, edit disk: Disk, geometry: Geometry, offset: Int, edit out: [u8]) {
  require out.size > 0

  (first, end) = geometry.blocks_of(offset, out.size)
  var reader = Reader { skip: geometry.within_block(offset), block_size: geometry.block_size() }
  var block = first
  while block < end {
    if @pages.get(block) is some(page) {
      reader.copy_page(page, edit out)
      block += 1
      continue
    }

    var next_waiting = block + 1
    while next_waiting < end and not @pages.has(next_waiting) { next_waiting += 1 }
    while block < next_waiting {
      decreases next_waiting - block

      span = @layout.span(block, next_waiting)
      match span {
        :placed(run) => disk.read(run, stored => {
          for page in stored { reader.copy_page(page, edit out) }
        })
        :hole(count) => for _ in 0..count { reader.zero_page(edit out) }
      }

      block += span.count()
    }
  }
}

// Fills a buffer one block at a time. It skips the start of the first block, and the end of the
// last.
type Reader { skip: Size, block_size: Size, filled: Size = 0 }

fn Reader.copy_page(edit self, page: Page, edit out: [u8]) {
  size = min(@block_size - @skip, out.size - @filled)
  out[@filled..@filled + size].copy_from(page[@skip..@skip + size])
  @filled += size
  @skip = 0
}

fn Reader.zero_page(edit self, edit out: [u8]) {
  size = min(@block_size - @skip, out.size - @filled)
  out[@filled..@filled + size].fill(0)
  @filled += size
  @skip = 0
}
