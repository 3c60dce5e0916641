// The terms in which a free claims what it does, and the lemmas about them. None of this runs.

part of delalloc

// Whether a range of a file's bytes has been freed. It reads as zeros and isn't set aside. The file
// has given back the blocks that are wholly inside it, and the edges that it left empty.
spec fn Volume.has_freed(self, before: Volume, file: FileId, from: Int, to: Int) -> Bool {
  (first, end) = (before.store.geometry.block_from(from), before.end_inside(to))
  loses_lower = before.loses_edge(file, from, to, first - 1)
  loses_upper = first <= end and before.loses_edge(file, from, to, end)
  @store.has_zeroed(before.store, file.id, from, to)
    and @has_same_set_aside_except(before, file, from, to)
    and @has_given_back(before, file, from, to, loses_lower, loses_upper)
}

// Whether a block has only zeros.
spec fn Volume.is_blank(self, file: FileId, block: Int) -> Bool {
  every at: Int {
    if @store.geometry.block_of(at) == block { @store.byte(file.id, at) == 0 }
  }
}

// Whether the file has a written block with only zeros in it.
spec fn Volume.has_blank(self, file: FileId, block: Int) -> Bool {
  @store.is_written(file.id, block) and @is_blank(file, block)
}

// Whether a block has only zeros outside a range of bytes.
spec fn Volume.is_blank_outside(self, file: FileId, from: Int, to: Int, block: Int) -> Bool {
  every at: Int {
    if @store.geometry.block_of(at) == block and not from <= at < to {
      @store.byte(file.id, at) == 0
    }
  }
}

// Whether a block has a byte that's set aside.
spec fn Volume.is_wanted(self, file: FileId, block: Int) -> Bool {
  any at: Int {
    @store.geometry.block_of(at) == block and @set_aside_bytes.has(file.id, at)
  }
}

// Whether a block has a byte that's set aside outside a range of bytes.
spec fn Volume.is_wanted_outside(self, file: FileId, from: Int, to: Int, block: Int) -> Bool {
  any at: Int {
    @store.geometry.block_of(at) == block
      and not from <= at < to
      and @set_aside_bytes.has(file.id, at)
  }
}

// Whether freeing a range of bytes gives back a written block at its edge.
spec fn Volume.loses_written_edge(self, file: FileId, from: Int, to: Int, block: Int) -> Bool {
  @looks_at(file, from, to, block)
    and @is_blank_outside(file, from, to, block)
    and not @is_wanted_outside(file, from, to, block)
}

// Whether a block is unwritten, and only has space for a range of bytes.
spec fn Volume.loses_unwritten(self, file: FileId, from: Int, to: Int, block: Int) -> Bool {
  @store.has_space(file.id, block)
    and not @store.is_written(file.id, block)
    and not @is_wanted_outside(file, from, to, block)
}

spec fn Volume.loses_edge(self, file: FileId, from: Int, to: Int, block: Int) -> Bool {
  @loses_written_edge(file, from, to, block) or @loses_unwritten(file, from, to, block)
}

// The block after the last that's wholly inside a range that stops at `to`.
spec fn Volume.end_inside(self, to: Int) -> Int {
  if to < past_any_block() { @store.geometry.block_of(to) } else { block_limit }
}

// Whether a file has lost the blocks that are wholly inside a range of bytes, and perhaps the one
// on either side. Those are all available again, and no other block has gained or lost its space.
spec fn Volume.has_given_back(
  self,
  before: Volume,
  file: FileId,
  from: Int,
  to: Int,
  loses_lower: Bool,
  loses_upper: Bool,
) -> Bool {
  (first, end) = (before.store.geometry.block_from(from), before.end_inside(to))
  before.store.files.get(file.id) is some(target)
    and @available_blocks()
      == before.available_blocks()
        + target.layout.owned(first, end)
        + Int(loses_lower)
        + Int(loses_upper)
    and every id: Id<File> {
      every block: Int {
        is_lost = first <= block < end
          or (block == first - 1 and loses_lower)
          or (block == end and loses_upper)
        @store.has_space(id, block)
          == (before.store.has_space(id, block) and not (id == file.id and is_lost))
      }
    }
}

// Whether an edge is less than a block and lies in one, and none of it is still set aside.
spec fn Volume.is_freed_edge(self, file: FileId, edge: Edge) -> Bool {
  edge.size < @store.geometry.block_size()
    and @store.geometry.is_in_one_block(edge.offset, edge.size)
    and every at: Int {
      if edge.offset <= at < edge.offset + edge.size { not @set_aside_bytes.has(file.id, at) }
    }
}

// Whether freeing an edge gives back its block, as one that's written.
spec fn Volume.gives_back(self, file: FileId, edge: Edge) -> Bool {
  block = @store.geometry.block_of(edge.offset)
  @loses_written_edge(file, edge.offset, edge.offset + edge.size, block)
}

// Whether an edge has become zeros, and its block has been given back if `is_lost`. Nothing else
// about the files or their space has changed.
spec fn Volume.has_zeroed_edge(
  self,
  before: Volume,
  file: FileId,
  edge: Edge,
  is_lost: Bool,
) -> Bool {
  lost = before.store.geometry.block_of(edge.offset)
  @store.has_zeroed(before.store, file.id, edge.offset, edge.offset + edge.size)
    and @store.size(file.id) == before.store.size(file.id)
    and identical(@set_aside_bytes, before.set_aside_bytes)
    and @has_only_lost_blocks(before)
    and @available_blocks() == before.available_blocks() + Int(is_lost)
    and every id: Id<File> {
      every block: Int {
        @store.has_space(id, block)
          == (before.store.has_space(id, block)
            and not (is_lost and id == file.id and block == lost))
      }
    }
}

// Whether the same bytes are set aside, but for a range of one file.
spec fn Volume.has_same_set_aside_except(
  self,
  before: Volume,
  file: FileId,
  from: Int,
  to: Int,
) -> Bool {
  every id: Id<File> {
    every at: Int {
      @set_aside_bytes.has(id, at)
        == (before.set_aside_bytes.has(id, at) and not (id == file.id and from <= at < to))
    }
  }
}

// Whether a free added no more pages than its range has edges. Files with anything to flush that it
// didn't give back were only flushed to make room for those, oldest first.
spec fn Volume.only_flushed_for_edges(self, before: Volume, edges: Int) -> Bool {
  had_room = before.waiting_blocks + edges <= @cache_blocks
  @store.disk.writes.blocks + @waiting_blocks
      <= before.store.disk.writes.blocks + before.waiting_blocks + edges
    and @waiting_blocks <= before.waiting_blocks + edges
    and (if had_room { @store.disk.writes == before.store.disk.writes })
    and @store.waiting.only_gained_youngest(before.store.waiting)
    and @store.keeps_what_waits(before.store)
    and every id: Id<File> {
      every block: Int {
        if before.store.needs_flush(id, block) and @store.has_space(id, block) {
          @store.waiting.has_kept(before.store.waiting, id)
            or (not had_room and @store.waiting.is_all_after(before.store.waiting.ticket(id)))
        }
      }
    }
}

// Whether no block has gained its space, and each that has kept it is as written as it was.
spec fn Volume.has_only_lost_blocks(self, before: Volume) -> Bool {
  opaque
  identical(@store.geometry, before.store.geometry)
    and @cache_blocks == before.cache_blocks
    and @max_age == before.max_age
    and every id: Id<File> {
      every block: Int {
        if @store.has_space(id, block) {
          before.store.has_space(id, block)
            and @store.is_written(id, block) == before.store.is_written(id, block)
        }
      }
    }
}

// The edges of two steps add up.
proof fn edges_in_turn(first: Volume, second: Volume, third: Volume, a: Int, b: Int) {
  require a >= 0
    and b >= 0
    and second.has_only_lost_blocks(first)
    and third.has_only_lost_blocks(second)
  require second.only_flushed_for_edges(first, a) and third.only_flushed_for_edges(second, b)
  claim third.only_flushed_for_edges(first, a + b) and third.has_only_lost_blocks(first)
}

// What becomes of an edge depends only on its own block, so freeing the rest doesn't affect it.
proof fn edge_is_unaffected(
  volume: Volume,
  before: Volume,
  file: FileId,
  from: Int,
  to: Int,
  offset: Int,
  size: Int,
) {
  spec geometry = volume.store.geometry
  spec block = geometry.block_of(offset)
  spec start = geometry.start_of(block)

  require 0 <= offset <= Int.max_value() and identical(geometry, before.store.geometry)
  require offset == max(from, start) and offset + size == min(to, start + geometry.block_size())
  require volume.has_only_lost_blocks(before)
    and volume.has_same_set_aside_except(before, file, from, to)
  require volume.store.size(file.id) == before.store.size(file.id)
  require volume.store.is_written(file.id, block) == before.store.is_written(file.id, block)
  require offset == start
    or not before.store.is_written(file.id, block)
    or volume.spared.has(file.id, block) == before.spared.has(file.id, block)
  require every at: Int {
    if geometry.block_of(at) == block {
      volume.store.byte(file.id, at) == before.store.byte(file.id, at)
    }
  }

  claim volume.looks_at(file, offset, offset + size, block)
    == before.looks_at(file, from, to, block)
  claim volume.is_blank_outside(file, offset, offset + size, block)
    == before.is_blank_outside(file, from, to, block)
  claim volume.is_wanted_outside(file, offset, offset + size, block)
    == before.is_wanted_outside(file, from, to, block)
}

// Zeroing an edge leaves its block blank if the rest was, and doesn't affect another.
proof fn blank_after_zeroing(volume: Volume, before: Volume, file: FileId, edge: Edge, block: Int) {
  spec geometry = before.store.geometry
  spec from = edge.offset
  spec to = edge.offset + edge.size

  require identical(volume.store.geometry, geometry) and geometry.is_in_one_block(from, edge.size)
  require volume.store.has_zeroed(before.store, file.id, from, to)

  claim volume.is_blank(file, block)
    == if block == geometry.block_of(from) {
      before.is_blank_outside(file, from, to, block)
    } else {
      before.is_blank(file, block)
    }
}
