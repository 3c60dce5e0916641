// Gives positions to a file's waiting blocks, and hands over its pages to be written.

part of file

// Gives a position to each waiting page and each block that's set aside, and moves the pages to
// the batch.
pub fn File.flush(edit self, edit space: Space, edit batch: List<BlockWrite>) {
  proved require @layout.reserved <= space.reserved
  claim every block: Int { @layout.has_space(block) == (old @layout).has_space(block) }
  claim every block: Int {
    if (old self).has_page(block) or (old self).is_unplaced(block) {
      @layout.position(block) is not none
    } else {
      @layout.position(block) == (old @layout).position(block)
    }
  }

  claim @layout.total() == (old @layout).total() and space.available() == (old space).available()
  claim space.reserved - @layout.reserved == old space.reserved - old @layout.reserved
    and space.size == old space.size
  claim every block: Int {
    (old @layout).position(block) is none
      or @layout.position(block) == (old @layout).position(block)
  }

  claim @was_flushed(old self, batch) and (old batch).is_prefix_of(batch)
  claim every i in old batch.size..batch.size { @has_sent(old self, batch[i]) }
  claim @layout.only_took_free(space, old @layout, old space)
  claim identical(@immediate_layout, old @immediate_layout) and @size == old @size
  claim @waiting_blocks() == 0 and batch.size == old batch.size + (old self).waiting_blocks()

  if not @unplaced.is_empty() {
    place_set_aside(edit @layout, edit space, replace(edit @unplaced, RangeSet.new()), @pages)
  }

  spec placed = @layout

  var pages = replace(edit @pages, Map()).into_list()
  if not pages.is_sorted_by(entry => entry.0) { pages.sort_by_int(entry => entry.0) }

  spec sorted = pages
  prove every entry in sorted { (old @pages).get(entry.0) == entry.1 }

  prove every block, _ in old @pages {
    any entry in sorted { entry.0 == block }
  }

  var next = 0, range_end = 0
  while next < pages.size {
    decreases pages.size - next

    invariant 0 <= next <= range_end <= pages.size
      and pages.size == sorted.size
      and batch.size == old batch.size + next
    invariant every i in 0..next {
      batch[old batch.size + i].page == sorted[i].1
        and @layout.position(sorted[i].0) == batch[old batch.size + i].block
    }

    invariant every i in next..range_end { sorted[i].0 == sorted[next].0 + i - next }
    invariant every block: Int { @layout.has_space(block) == (old @layout).has_space(block) }
    invariant every i in 0..next { @layout.position(sorted[i].0) is not none }
    invariant every block: Int {
      (old @pages).has(block) or @layout.position(block) == placed.position(block)
    }

    invariant @layout.total() == (old @layout).total()
      and space.available() == (old space).available()
    invariant space.reserved - @layout.reserved == old space.reserved - old @layout.reserved
      and space.size == old space.size

    // Neighboring blocks are placed together, which is the point of waiting.
    if next == range_end {
      range_end += 1
      while range_end < pages.size and pages[range_end].0 == pages[range_end - 1].0 + 1 {
        invariant every i in next..range_end { sorted[i].0 == sorted[next].0 + i - next }

        range_end += 1
      }
    }

    prove every block in sorted[next].0..sorted[range_end - 1].0 + 1 {
      (old @pages).has(block)
    } by {
      prove sorted[next + block - sorted[next].0].0 == block
    }

    spec start = next
    run = @layout.place(edit space, pages[next].0, pages[range_end - 1].0 + 1)
    for block in run.start..run.end() {
      invariant next == start + block - run.start and batch.size == old batch.size + next
      invariant every i in next..pages.size { pages[i].1 == sorted[i].1 }

      batch.push(BlockWrite { block, page: pages[next].1.take() })
      next += 1
    }
  }

  // Each page is in the batch, at its block's position.
  prove every i in 0..sorted.size {
    @layout.position(sorted[i].0) == batch[old batch.size + i].block
      and has_write_to(batch, batch[old batch.size + i].block)
  }

  // And those were all the pages.
  prove every block, _ in old @pages {
    @layout.position(block) is some(position) and has_write_to(batch, position)
  }

  // Any other block that has gained a position was set aside.
  prove every block: Int {
    (old @pages).has(block)
      or @layout.position(block) == (old @layout).position(block)
      or (old @unwritten).has(block)
  }
}

// Places the blocks that are set aside and the pages together, in the file's order.
fn place_set_aside(
  edit layout: Layout,
  edit space: Space,
  take blocks: RangeSet,
  pages: Map<Int, Page>,
) {
  proved require layout.reserved <= space.reserved
  proved require every block: Int {
    if blocks.has(block) or pages.has(block) {
      0 <= block < Int.max_value() and layout.has_space(block)
    }
  }

  claim layout.has_only_placed(space, old layout, old space)
  claim every block: Int {
    if (old blocks).has(block) {
      layout.position(block) is not none
    } else {
      pages.has(block) or layout.position(block) == (old layout).position(block)
    }
  }

  for block, _ in pages {
    invariant every each: Int {
      if (old blocks).has(each) {
        blocks.has(each)
      } else {
        pages.has(each) or not blocks.has(each)
      }
    }

    blocks.add(block, block + 1)
  }

  var at = 0
  while at < Int.max_value() {
    decreases Int.max_value() - at
    invariant at >= 0 and layout.has_only_placed(space, old layout, old space)
    invariant every block: Int {
      if blocks.has(block) {
        block >= at or layout.position(block) is not none
      } else {
        layout.position(block) == (old layout).position(block)
      }
    }

    (is_due, end) = blocks.stretch(at, Int.max_value())
    at = if is_due { at + layout.place(edit space, at, end).count } else { end }
  }
}

// Returns the layout that `flush` would leave, and adds the runs that it would write to `runs`.
pub fn File.rehearse_flush(self, edit space: Space, edit runs: List<Run>) -> Layout {
  proved require @layout.reserved <= space.reserved
  claim result.total() == @layout.total()
  claim space.reserved - result.reserved == old space.reserved - @layout.reserved

  var layout = @layout
  if not @unplaced.is_empty() { place_set_aside(edit layout, edit space, @unplaced, @pages) }
  for first in @pages.keys().filter(block => not @pages.has(block - 1)).sorted() {
    invariant every each: Int { layout.has_space(each) == @layout.has_space(each) }

    var end = first + 1
    while @pages.has(end) {
      decreases Int.max_value() - end
      invariant first < end and every each in first..end { @pages.has(each) }

      end += 1
    }

    var block = first
    while block < end {
      decreases end - block

      run = layout.place(edit space, block, end)
      runs.push(run)
      block += run.count
    }
  }

  layout
}

// Whether all of the pages that the file had have been given positions and put in the batch. The
// only other blocks that have gained a position are unwritten.
pub spec fn File.was_flushed(self, before: File, batch: [BlockWrite]) -> Bool {
  not @is_waiting()
    and @size == before.size
    and identical(@unwritten, before.unwritten)
    and every block: Int {
      if before.has_page(block) {
        @layout.position(block) is some(position) and has_write_to(batch, position)
      } else {
        @layout.position(block) == before.layout.position(block) or before.is_unwritten(block)
      }
    }
}

// Whether a write takes a page that the file had to that page's position.
pub spec fn File.has_sent(self, before: File, write: BlockWrite) -> Bool {
  any block: Int {
    before.page(block) is some(page)
      and page == write.page
      and @layout.position(block) == write.block
  }
}

// A block reads the same after a flush, if no other block's page went to its position.
pub proof fn flush_keeps_block(
  file: File,
  before: File,
  disk: Disk,
  disk_before: Disk,
  geometry: Geometry,
  batch: [BlockWrite],
  block: Int,
) {
  require identical(file, before) or file.was_flushed(before, batch)
  require if file.layout.position(block) is some(position) {
    disk.has_applied(disk_before, batch, position) and every write in batch {
      if write.block == position { before.page(block) is some(page) and page == write.page }
    }
  }

  claim file.block(disk, geometry, block) == before.block(disk_before, geometry, block)
}
