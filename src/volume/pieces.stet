// Proves that freeing a range in pieces gives back every block that one call would. A rule about
// several calls needs a function that makes them, and nothing else uses this one.

part of delalloc

internal data Piece { offset: Int, size: Int }

spec fn is_covered(pieces: [Piece], at: Int) -> Bool {
  any piece in pieces { piece.offset <= at < piece.offset + piece.size }
}

// Whether a block is as a free leaves one that it has looked at. If it's all zeros, it has only
// stayed for bytes that are set aside, and a free of those will look at it again.
spec fn Volume.is_settled(self, file: FileId, block: Int) -> Bool {
  if @has_blank(file, block) {
    @is_wanted(file, block) and (block != @end_block(file) or @is_end_spared_if_blank(file))
  }
}

// Whether `free_range` claims to give a block back.
spec fn Volume.loses(self, file: FileId, from: Int, to: Int, block: Int) -> Bool {
  is_inside = @store.geometry.block_from(from) <= block < @store.geometry.block_of(to)
  is_inside or @loses_edge(file, from, to, block)
}

// The pieces may come in any order, and may overlap.
internal fn free_in_pieces(edit volume: Volume, file: FileId, from: Int, to: Int, pieces: [Piece])
    fails Error {
  spec before = old volume
  spec geometry = before.store.geometry

  proved require volume.store.files.has(file.id) and 0 <= from <= to
  proved require every piece in pieces {
    piece.offset >= 0 and piece.size >= 0 and piece.offset + piece.size <= to
  }

  proved require every at in from..to { is_covered(pieces, at) }
  claim succeeds

  claim every block: Int {
    if before.loses(file, from, to, block) { not volume.store.has_space(file.id, block) }
  }

  for done, piece in pieces {
    invariant volume.has_only_lost_blocks(before)
      and volume.store.size(file.id) == before.store.size(file.id)
    invariant every at: Int {
      if is_covered(pieces[..done], at) {
        volume.store.byte(file.id, at) == 0 and not volume.set_aside_bytes.has(file.id, at)
      } else {
        volume.store.byte(file.id, at) == before.store.byte(file.id, at)
          and volume.set_aside_bytes.has(file.id, at) == before.set_aside_bytes.has(file.id, at)
      }
    }

    invariant if before.spared.has(file.id, before.end_block(file)) {
      volume.is_end_spared_if_blank(file)
    }

    invariant every at: Int {
      block = geometry.block_of(at)
      if is_covered(pieces[..done], at) and before.looks_at(file, at, at + 1, block) {
        volume.is_settled(file, block)
      }
    }

    free_piece(edit volume, file, piece.offset, piece.size)
  }

  prove every at in from..to { is_covered(pieces[..pieces.size], at) }
  prove volume.is_cleared(before, file, from, to)
  prove every block: Int {
    if before.loses(file, from, to, block) { not volume.store.has_space(file.id, block) }
  } by {
    block_has_gone(volume, before, file, from, to, block)
  }
}

// Whether a range has been left with only zeros and nothing set aside, and each block of it that a
// free would look at is settled.
spec fn Volume.is_cleared(self, before: Volume, file: FileId, from: Int, to: Int) -> Bool {
  opaque
  0 <= from <= to <= Int.max_value()
    and @has_only_lost_blocks(before)
    and (every at: Int {
      (@store.byte(file.id, at) == 0
          or (not from <= at < to and before.store.byte(file.id, at) != 0))
        and if @set_aside_bytes.has(file.id, at) {
          not from <= at < to and before.set_aside_bytes.has(file.id, at)
        }
    })
    and every at in from..to {
      block = before.store.geometry.block_of(at)
      if before.looks_at(file, at, at + 1, block) { @is_settled(file, block) }
    }
}

// A block that one call would give back is left unwanted, so an unwritten one can't have stayed. A
// written one is also left all zeros, and some piece looked at it.
proof fn block_has_gone(
  volume: Volume,
  before: Volume,
  file: FileId,
  from: Int,
  to: Int,
  block: Int,
) {
  spec geometry = before.store.geometry

  require volume.is_cleared(before, file, from, to)

  claim if before.loses(file, from, to, block) { not volume.store.has_space(file.id, block) }

  if before.loses(file, from, to, block) {
    prove not before.is_wanted_outside(file, from, to, block)
    prove not volume.is_wanted(file, block)
    if before.store.is_written(file.id, block) {
      first = max(from, geometry.start_of(block))
      prove first < to and geometry.block_of(first) == block
      prove before.looks_at(file, first, first + 1, block)
      prove before.is_blank_outside(file, from, to, block)
      prove volume.is_blank(file, block)
    }
  }
}

fn free_piece(edit volume: Volume, file: FileId, offset: Int, size: Int) fails Error {
  spec before = old volume

  proved require volume.store.files.has(file.id)
  proved require offset >= 0 and size >= 0 and offset + size <= Int.max_value()
  claim succeeds and volume.store.size(file.id) == before.store.size(file.id)
  claim volume.store.has_zeroed(before.store, file.id, offset, offset + size)
  claim volume.has_same_set_aside_except(before, file, offset, offset + size)
    and volume.has_only_lost_blocks(before)
  claim if before.is_end_spared_if_blank(file) { volume.is_end_spared_if_blank(file) }
  claim every block: Int {
    if before.store.is_written(file.id, block) and before.is_settled(file, block) {
      volume.is_settled(file, block)
    }
  }

  claim every at in offset..offset + size {
    block = before.store.geometry.block_of(at)
    if before.store.is_written(file.id, block)
        and (at < (before.store.size(file.id) else 0) or before.is_end_spared_if_blank(file)) {
      volume.is_settled(file, block)
    }
  }

  volume.free_range(file, offset, size)
}
