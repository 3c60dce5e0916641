// Frees a range of a file's bytes, for `free_range` and `set_length`. The blocks that can go
// whatever they hold go first. Then each written edge is looked at, and is either given back or
// zeroed.

part of delalloc

// Takes the steps of a free in their order, which decides whether the file keeps its place in the
// queue. The file's size stays.
fn free_bytes(edit volume: Volume, file: FileId, range: FreedRange) {
  spec before = old volume
  spec geometry = before.store.geometry
  spec from = range.from
  spec to = range.exact_to()
  spec most_edges = if range.to is none { 1 } else { 2 }

  proved require volume.store.files.has(file.id)
  claim volume.has_freed(before, file, from, to) and volume.has_spared(before, file, from, to)
  claim volume.store.size(file.id) == before.store.size(file.id)
  claim volume.only_flushed_for_edges(before, most_edges) and volume.has_only_lost_blocks(before)
  claim volume.store.disk.reads.requests <= before.store.disk.reads.requests + most_edges

  give_back_without_reading(edit volume, file, range)
  (lower, upper) = range.edges(volume.store.geometry)

  // That step hasn't changed what will become of either written edge.
  spec freed = volume
  spec (first, end) = (geometry.block_from(from), before.end_inside(to))
  proof block_ends_in_range(geometry, from)
  proof if lower.size > 0 {
    edge_is_unaffected(volume, before, file, from, to, lower.offset, lower.size)
  }

  proof if upper.size > 0 {
    edge_is_unaffected(volume, before, file, from, to, upper.offset, upper.size)
  }

  prove volume.gives_back(file, lower) == before.loses_written_edge(file, from, to, first - 1)
  prove volume.gives_back(file, upper)
    == (first <= end and before.loses_written_edge(file, from, to, end))

  // If the free looks at the file's end block, that has either gone or is one of the edges.
  prove if before.looks_at(file, from, to, volume.end_block(file)) {
    not volume.store.has_space(file.id, volume.end_block(file))
      or (lower.size > 0 and volume.end_block(file) == geometry.block_of(lower.offset))
      or (upper.size > 0 and volume.end_block(file) == geometry.block_of(upper.offset))
  }

  free_written_edge(edit volume, file, lower)
  spec halfway = volume
  proof edges_in_turn(before, freed, halfway, 0, 1)
  if upper.size == 0 { return }

  // Nor has freeing the lower edge changed what will become of the upper one.
  proof edge_is_unaffected(volume, freed, file, upper.offset, to, upper.offset, upper.size)
  prove volume.gives_back(file, upper) == freed.gives_back(file, upper)
  free_written_edge(edit volume, file, upper)
  proof edges_in_turn(before, halfway, volume, 1, 1)
}

// Forgets that a range was set aside. It gives back the blocks that are wholly inside it, and each
// unwritten edge that's no longer wanted, since those go whatever they hold.
fn give_back_without_reading(edit volume: Volume, file: FileId, range: FreedRange) {
  spec before = old volume
  spec from = range.from
  spec to = range.exact_to()
  spec first = before.store.geometry.block_from(from)
  spec end = before.end_inside(to)
  spec loses_lower = before.loses_unwritten(file, from, to, first - 1)
  spec loses_upper = first <= end and before.loses_unwritten(file, from, to, end)

  proved require volume.store.files.has(file.id)

  claim volume.store.size(file.id) == before.store.size(file.id)
  claim every id: Id<File> {
    id == file.id or volume.store.has_same_file(before.store, id)
  }

  claim every at: Int {
    volume.store.byte(file.id, at)
      == if first <= volume.store.geometry.block_of(at) < end {
        0
      } else {
        before.store.byte(file.id, at)
      }
  }

  claim volume.has_given_back(before, file, from, to, loses_lower, loses_upper)
  claim volume.has_same_set_aside_except(before, file, from, to)
  claim volume.has_same_spared(before, file)
  claim volume.store.disk.has_same_traffic(before.store.disk)
  claim volume.only_flushed_for_edges(before, 0) and volume.has_only_lost_blocks(before)

  // The bytes and the blocks go together, so no unwritten block is left with nothing set aside.
  (low, high) = volume.with_unwritten_edges(file, range)
  volume.set_aside_bytes.remove(file.id, range.from, range.stop())
  if low >= high { return }
  volume.waiting_blocks -= volume.store.free(file.id, low, high)
  volume.spared.remove(file.id, low, high)
}

// Returns the blocks that are wholly inside a range, widened by each unwritten edge that goes too.
fn Volume.with_unwritten_edges(self, file: FileId, range: FreedRange) -> (Int, Int) {
  spec from = range.from
  spec to = range.exact_to()
  spec first = @store.geometry.block_from(from)
  spec end = @end_inside(to)
  spec loses_lower = @loses_unwritten(file, from, to, first - 1)
  spec loses_upper = first <= end and @loses_unwritten(file, from, to, end)
  spec layout = @store.files.at(file.id).layout

  proved require @store.files.has(file.id)

  claim result.0 >= 0 and every block: Int {
    (result.0 <= block < result.1)
      == (first <= block < end
        or (block == first - 1 and loses_lower)
        or (block == end and loses_upper))
  }

  claim layout.owned(result.0, result.1)
    == layout.owned(first, end) + Int(loses_lower) + Int(loses_upper)

  // Those are all the unwritten blocks that the range kept, and none is kept by other bytes.
  claim every block: Int {
    if @loses_unwritten(file, from, to, block) { result.0 <= block < result.1 }
  }

  claim every at: Int {
    if result.0 <= @store.geometry.block_of(at) < result.1 and @set_aside_bytes.has(file.id, at) {
      from <= at < to
    }
  }

  geometry = @store.geometry
  var (low, high) = range.whole_blocks(geometry)
  if @is_abandoned(file, range, range.from) { low = geometry.block_of(range.from) }
  if range.to is some(stop) and @is_abandoned(file, range, stop - 1) {
    high = max(high, geometry.block_of(stop - 1) + 1)
  }

  prove loses_lower == (low < first) and loses_upper == (first <= end < high)
  prove layout.owned(low, high)
      == layout.owned(first, end) + Int(loses_lower) + Int(loses_upper) by {
    owned_with_edges(layout, first, end)
  }

  (low, high)
}

// Whether the block that holds an offset is unwritten, and only has space for a range of bytes.
fn Volume.is_abandoned(self, file: FileId, range: FreedRange, offset: Int) -> Bool {
  proved require @store.files.has(file.id) and offset >= 0
  claim result
    == @loses_unwritten(file, range.from, range.exact_to(), @store.geometry.block_of(offset))

  if not @store.files.at(file.id).has_unwritten(@store.geometry.block_of(offset)) { return false }
  (start, stop) = @store.geometry.bounds_around(offset)
  not @set_aside_bytes.has_any(file.id, start, min(range.from, stop))
    and not @set_aside_bytes.has_any(file.id, max(range.stop(), start), stop)
}

// Frees an edge, if it's one that a free looks at. Its block is given back if nothing else in it is
// wanted, and otherwise the edge is zeroed.
fn free_written_edge(edit volume: Volume, file: FileId, edge: Edge) {
  spec before = old volume
  spec edge_block = before.store.geometry.block_of(edge.offset)
  spec end = before.end_block(file)
  spec is_looked_at = before.looks_at(file, edge.offset, edge.offset + edge.size, edge_block)
  spec goes = before.gives_back(file, edge)

  proved require volume.store.files.has(file.id) and volume.is_freed_edge(file, edge)

  claim edge.size > 0 or identical(volume, before)
  claim volume.has_zeroed_edge(before, file, edge, goes)

  // An edge is read once if it's only on the disk, and one that goes costs no write and no cache.
  claim volume.store.disk.reads.requests
    == before.store.disk.reads.requests
      + Int(is_looked_at and not before.store.has_page(file.id, edge_block))
  claim volume.only_flushed_for_edges(before, 1)
  claim if goes { volume.only_flushed_for_edges(before, 0) }

  // The block at the file's end is spared whenever it's looked at, and stays with only zeros in it.
  claim if edge_block == end and is_looked_at {
    volume.is_end_spared_if_blank(file)
  } else {
    volume.spared.has(file.id, end) == before.spared.has(file.id, end)
      and (not before.is_end_spared_if_blank(file) or volume.is_end_spared_if_blank(file))
  }

  if edge.size == 0 { return }
  block = volume.store.geometry.block_of(edge.offset)
  in_file = min(edge.size, max(volume.store.files.at(file.id).size - edge.offset, 0))
  if in_file == 0 and not volume.spared.has(file.id, block) { return }
  if not volume.store.files.at(file.id).is_written(block) { return }

  (is_blank, stored) = volume.store.inspect(file.id, edge.offset, edge.size)
  if is_blank and not volume.has_set_aside_near(file, edge.offset) {
    give_back_edge(edit volume, file, edge)
    proof blank_after_zeroing(volume, before, file, edge, end)
    return
  }

  if in_file > 0 {
    zero_edge(edit volume, file, Edge { ..edge, size: in_file }, stored)
  }

  // What `inspect` found is still true of the end block, if this is it.
  proof blank_after_zeroing(volume, before, file, edge, end)
  prove volume.end_block(file) == end
  prove if block == end { volume.has_blank(file, block) == is_blank }
  update_spared(edit volume, file, block, is_blank)
}

// Whether any byte is set aside in the block that holds an offset.
fn Volume.has_set_aside_near(self, file: FileId, offset: Int) -> Bool {
  proved require offset >= 0
  claim result == @is_wanted(file, @store.geometry.block_of(offset))

  (start, stop) = @store.geometry.bounds_around(offset)
  @set_aside_bytes.has_any(file.id, start, stop)
}

// Gives back the block of a written edge, which has nothing else in it.
fn give_back_edge(edit volume: Volume, file: FileId, edge: Edge) {
  spec before = old volume

  proved require volume.is_freed_edge(file, edge) and volume.gives_back(file, edge)
  claim volume.has_zeroed_edge(before, file, edge, true)
  claim volume.only_flushed_for_edges(before, 0)
    and volume.store.disk.has_same_traffic(before.store.disk)
  claim every other: Int {
    other == before.store.geometry.block_of(edge.offset)
      or volume.spared.has(file.id, other) == before.spared.has(file.id, other)
  }

  block = volume.store.geometry.block_of(edge.offset)
  volume.waiting_blocks -= volume.store.free(file.id, block, block + 1)
  volume.spared.remove(file.id, block, block + 1)
}

// Writes zeros over a written edge, whose block is either in memory or has just been read.
fn zero_edge(edit volume: Volume, file: FileId, edge: Edge, take stored: Page?) {
  spec before = old volume
  spec block = before.store.geometry.block_of(edge.offset)

  proved require edge.size > 0 and edge.offset + edge.size <= (volume.store.size(file.id) else 0)
  proved require volume.store.geometry.is_in_one_block(edge.offset, edge.size)
  proved require volume.store.is_written(file.id, block)
    and (stored is none) == volume.store.has_page(file.id, block)
  proved require if stored is some(page) { volume.store.is_copied_by(file.id, block, page) }
  claim volume.has_zeroed_edge(before, file, edge, false)
  claim volume.only_flushed_for_edges(before, 1)
    and volume.store.disk.reads == before.store.disk.reads
  claim identical(volume.spared, before.spared)

  if take stored is some(page) {
    if volume.waiting_blocks == volume.cache_blocks {
      volume.waiting_blocks -= relieve_pressure(edit volume.store, volume.cache_blocks)
    }

    spec relieved = volume.store
    volume.store.restore_page(file.id, volume.store.geometry.block_of(edge.offset), page)
    proof follows_in_turn(before.store.waiting, relieved.waiting, volume.store.waiting)
    volume.waiting_blocks += 1

    // Making room has only flushed whole files.
    proof waits_in_turn(before.store, relieved, volume.store)

    // And those were the oldest.
    prove volume.store.waiting.only_gained_youngest(before.store.waiting)
      and volume.store.waiting.has_only_lost_oldest(before.store.waiting)
  }

  _ = volume.store.update_page(file.id, edge.offset, List.filled(edge.size, u8(0)))
  volume.store.count_immediate_rewrite()
}
