// Frees a range of a file's bytes, for `free_range` and `set_length`.

part of delalloc

// Does the part of a free that costs no read or write. It gives back the blocks that are wholly
// inside a range of bytes, which stop at `end`, and each unwritten edge that's no longer wanted.
fn give_back_without_reading(edit volume: Volume, file: FileId, from: Int, to: Int, end: Int) {
  spec before = old volume
  spec first = before.store.geometry.block_from(from)
  spec loses_lower = before.loses_unwritten(file, from, to, first - 1)
  spec loses_upper = first <= end and before.loses_unwritten(file, from, to, end)

  proved require volume.store.files.has(file.id) and 0 <= from <= to and to > 0
  proved require end == volume.store.geometry.block_of(to) or (to == Int.max_value() and end == to)

  claim volume.store.size(file.id) == before.store.size(file.id)
  claim every id: Id<File> {
    id == file.id or volume.store.has_same_file(before.store, id)
  }

  claim every at: Int {
    volume.store.byte(file.id, at)
      == if first <= volume.store.geometry.block_of(at) < end {
        0
      } else {
        before.store.byte(file.id, at)
      }
  }

  claim volume.has_lost(before, file, first, end, loses_lower, loses_upper)
  claim volume.has_same_set_aside_except(before, file, from, to)
  claim volume.has_same_spared(before, file)
  claim volume.store.disk.has_same_traffic(before.store.disk)
  claim volume.only_flushed_for_edges(before, 0) and volume.has_only_lost_blocks(before)

  // The bytes and the blocks go together, so no unwritten block is left with nothing set aside.
  (low, high) = volume.with_unwritten_edges(file, from, to, end)
  volume.set_aside_bytes.remove(file.id, from, to)
  if low >= high { return }
  volume.waiting_blocks -= volume.store.free(file.id, low, high)
  volume.spared.remove(file.id, low, high)
}

// Returns the blocks that are wholly inside a range, widened by each unwritten edge that goes too.
fn Volume.with_unwritten_edges(self, file: FileId, from: Int, to: Int, end: Int) -> (Int, Int) {
  spec first = @store.geometry.block_from(from)
  spec loses_lower = @loses_unwritten(file, from, to, first - 1)
  spec loses_upper = first <= end and @loses_unwritten(file, from, to, end)
  spec layout = @store.files.at(file.id).layout

  proved require @store.files.has(file.id) and 0 <= from <= to and to > 0
  proved require end == @store.geometry.block_of(to) or (to == Int.max_value() and end == to)

  claim result.0 >= 0 and every block: Int {
    (result.0 <= block < result.1)
      == (first <= block < end
        or (block == first - 1 and loses_lower)
        or (block == end and loses_upper))
  }

  claim layout.owned(result.0, result.1)
    == layout.owned(first, end) + Int(loses_lower) + Int(loses_upper)

  // Those are all the unwritten blocks that the range kept, and none is kept by other bytes.
  claim every block: Int {
    if @loses_unwritten(file, from, to, block) { result.0 <= block < result.1 }
  }

  claim every at: Int {
    if result.0 <= @store.geometry.block_of(at) < result.1 and @set_aside_bytes.has(file.id, at) {
      from <= at < to
    }
  }

  geometry = @store.geometry
  var low = geometry.block_from(from), high = end
  if @is_abandoned(file, from, to, from) { low = geometry.block_of(from) }
  if @is_abandoned(file, from, to, to - 1) { high = max(end, geometry.block_of(to - 1) + 1) }
  prove loses_lower == (low < first) and loses_upper == (first <= end < high)
  prove layout.owned(low, high)
      == layout.owned(first, end) + Int(loses_lower) + Int(loses_upper) by {
    owned_with_edges(layout, first, end)
  }

  (low, high)
}

// Whether the block that holds an offset is unwritten, and only has space for a range of bytes.
fn Volume.is_abandoned(self, file: FileId, from: Int, to: Int, offset: Int) -> Bool {
  proved require @store.files.has(file.id) and offset >= 0
  claim result == @loses_unwritten(file, from, to, @store.geometry.block_of(offset))

  if not @store.files.at(file.id).has_unwritten(@store.geometry.block_of(offset)) { return false }
  (start, stop) = @store.geometry.bounds_around(offset)
  not @set_aside_bytes.has_any(file.id, start, min(from, stop))
    and not @set_aside_bytes.has_any(file.id, max(to, start), stop)
}

// Frees parts of two blocks, the lower one first.
fn free_edges(edit volume: Volume, file: FileId, lower: Int, head: Size, upper: Int, tail: Size)
    fails Error {
  spec before = old volume
  spec geometry = before.store.geometry
  spec a = geometry.block_of(lower)
  spec b = geometry.block_of(upper)
  spec loses_lower = before.loses_written_edge(file, lower, lower + head, a)
  spec loses_upper = before.loses_written_edge(file, upper, upper + tail, b)

  proved require volume.store.files.has(file.id) and (head == 0 or tail == 0 or a < b)
  proved require tail == 0 or upper == volume.store.geometry.start_of(b)
  proved require volume.is_freed_edge(file, lower, head) and volume.is_freed_edge(file, upper, tail)

  claim succeeds and volume.store.size(file.id) == before.store.size(file.id)
  claim every id: Id<File> {
    id == file.id or volume.store.has_same_file(before.store, id)
  }

  claim every at: Int {
    volume.store.byte(file.id, at)
      == if lower <= at < lower + head or upper <= at < upper + tail {
        0
      } else {
        before.store.byte(file.id, at)
      }
  }

  claim volume.available_blocks() == before.available_blocks() + Int(loses_lower) + Int(loses_upper)
  claim every id: Id<File> {
    every block: Int {
      is_lost = (block == a and loses_lower) or (block == b and loses_upper)
      volume.store.has_space(id, block)
        == (before.store.has_space(id, block) and not (id == file.id and is_lost))
    }
  }

  claim identical(volume.set_aside_bytes, before.set_aside_bytes)
  claim volume.only_flushed_for_edges(before, 2) and volume.has_only_lost_blocks(before)
  claim volume.store.disk.reads.requests <= before.store.disk.reads.requests + 2
  claim if before.is_end_spared_if_blank(file)
      or (a == before.end_block(file) and before.looks_at(file, lower, lower + head, a))
      or (b == before.end_block(file) and before.looks_at(file, upper, upper + tail, b)) {
    volume.is_end_spared_if_blank(file)
  }

  free_written_edge(edit volume, file, lower, head)
  spec halfway = volume
  proof if tail > 0 {
    edge_is_unaffected(volume, before, file, upper, upper + tail, upper, tail)
  }

  prove volume.loses_written_edge(file, upper, upper + tail, b) == loses_upper
  free_written_edge(edit volume, file, upper, tail)
  proof edges_in_turn(before, halfway, volume, 1, 1)
}

// Whether a range is less than a block and lies in one, and none of it is set aside.
spec fn Volume.is_freed_edge(self, file: FileId, offset: Int, size: Size) -> Bool {
  0 <= offset <= Int.max_value()
    and size < @store.geometry.block_size()
    and @store.geometry.is_in_one_block(offset, size)
    and every at: Int {
      if offset <= at < offset + size { not @set_aside_bytes.has(file.id, at) }
    }
}

// Frees part of one block, if that block has been written, and the file has bytes there or the
// block was spared. It's given back if nothing else in it is wanted, and otherwise those bytes are
// zeroed.
fn free_written_edge(edit volume: Volume, file: FileId, offset: Int, size: Size) fails Error {
  spec before = old volume
  spec edge = before.store.geometry.block_of(offset)
  spec goes = before.loses_written_edge(file, offset, offset + size, edge)

  proved require volume.store.files.has(file.id) and volume.is_freed_edge(file, offset, size)

  claim succeeds and (size > 0 or identical(volume, before))
  claim volume.has_zeroed_edge(before, file, offset, size, goes)
  claim volume.only_flushed_for_edges(before, 1)

  // An edge is read once if it's only on the disk, and one that goes costs no write and no cache.
  claim volume.store.disk.reads.requests
    == before.store.disk.reads.requests + Int(
      before.looks_at(file, offset, offset + size, edge)
        and not before.store.has_page(file.id, edge)
    )
  claim if goes { volume.only_flushed_for_edges(before, 0) }

  // The block at the file's end is spared whenever it's looked at, and stays with only zeros in it.
  claim if edge == before.end_block(file) and before.looks_at(file, offset, offset + size, edge) {
    volume.is_end_spared_if_blank(file)
  } else {
    volume.spared.has(file.id, before.end_block(file))
        == before.spared.has(file.id, before.end_block(file))
      and (not before.is_end_spared_if_blank(file) or volume.is_end_spared_if_blank(file))
  }

  if size == 0 { return }
  geometry = volume.store.geometry
  block = geometry.block_of(offset)
  count = volume.readable(file, offset, size)
  if count == 0 and not volume.spared.has(file.id, block) { return }
  if not volume.store.files.at(file.id).is_written(block) { return }

  (is_blank, stored) = volume.store.inspect(file.id, offset, size)
  if is_blank and not volume.has_set_aside_near(file, offset) {
    give_back_edge(edit volume, file, offset, proof_only(size))
    proof blank_after_part(volume, before, file, offset, size, before.end_block(file))
    return
  }

  if count > 0 { zero_edge(edit volume, file, offset, count, stored) }
  proof blank_after_part(volume, before, file, offset, size, before.end_block(file))
  prove volume.end_block(file) == before.end_block(file)
  prove if block == before.end_block(file) { volume.has_blank(file, block) == is_blank }
  update_spared(edit volume, file, block, is_blank)
}

// Zeroing part of one block leaves it blank if the rest was, and doesn't affect another.
proof fn blank_after_part(
  volume: Volume,
  before: Volume,
  file: FileId,
  offset: Int,
  size: Size,
  block: Int,
) {
  spec geometry = before.store.geometry

  require identical(volume.store.geometry, geometry) and 0 <= offset <= Int.max_value()
  require geometry.is_in_one_block(offset, size)
  require volume.store.has_zeroed(before.store, file.id, offset, offset + size)

  claim volume.is_blank(file, block)
    == if block == geometry.block_of(offset) {
      before.is_blank_outside(file, offset, offset + size, block)
    } else {
      before.is_blank(file, block)
    }
}

// Gives back a written edge that has nothing else in it.
fn give_back_edge(edit volume: Volume, file: FileId, offset: Int, size: ProofOnly<Size>) {
  spec before = old volume
  spec edge = before.store.geometry.block_of(offset)

  proved require volume.is_freed_edge(file, offset, size)
    and volume.loses_written_edge(file, offset, offset + size, edge)
  claim volume.has_zeroed_edge(before, file, offset, size, true)
  claim volume.only_flushed_for_edges(before, 0)
    and volume.store.disk.has_same_traffic(before.store.disk)
  claim volume.has_same_spared(before, file)

  block = volume.store.geometry.block_of(offset)
  volume.waiting_blocks -= volume.store.free(file.id, block, block + 1)
  volume.spared.remove(file.id, block, block + 1)
}

// Writes zeros over part of a written block, which is either in memory or has just been read.
fn zero_edge(edit volume: Volume, file: FileId, offset: Int, size: Size, take stored: Page?) {
  spec before = old volume
  spec edge = before.store.geometry.block_of(offset)

  proved require offset >= 0 and size > 0 and offset + size <= (volume.store.size(file.id) else 0)
  proved require volume.store.geometry.is_in_one_block(offset, size)
  proved require volume.store.is_written(file.id, edge)
    and (stored is none) == volume.store.has_page(file.id, edge)
  proved require if stored is some(page) { volume.store.is_copied_by(file.id, edge, page) }
  claim volume.has_zeroed_edge(before, file, offset, size, false)
  claim volume.only_flushed_for_edges(before, 1)
    and volume.store.disk.reads == before.store.disk.reads
  claim identical(volume.spared, before.spared)

  if take stored is some(page) {
    if volume.waiting_blocks == volume.cache_blocks {
      volume.waiting_blocks -= relieve_pressure(edit volume.store, volume.cache_blocks)
    }

    spec relieved = volume.store
    volume.store.restore_page(file.id, volume.store.geometry.block_of(offset), page)
    proof follows_in_turn(before.store.waiting, relieved.waiting, volume.store.waiting)
    volume.waiting_blocks += 1

    // Making room has only flushed whole files.
    proof waits_in_turn(before.store, relieved, volume.store)

    // And those were the oldest.
    prove volume.store.waiting.only_gained_youngest(before.store.waiting)
        and volume.store.waiting.has_only_lost_oldest(before.store.waiting) by {
      unfold volume.store.waiting.follows(before.store.waiting)
    }
  }

  _ = volume.store.rewrite_page(file.id, offset, List.filled(size, u8(0)))
}

// Whether any byte is set aside in the block that holds an offset.
fn Volume.has_set_aside_near(self, file: FileId, offset: Int) -> Bool {
  proved require offset >= 0
  claim result == @is_wanted(file, @store.geometry.block_of(offset))

  (start, stop) = @store.geometry.bounds_around(offset)
  @set_aside_bytes.has_any(file.id, start, stop)
}
