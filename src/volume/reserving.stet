// Whether a write, or a range that's to be set aside, fits on the disk.

part of delalloc

// Returns how many blocks of a range are new to the file, if that many are available.
fn Volume.check_space(self, file: FileId, first: Int, end: Int) -> Size fails Error {
  proved require @store.files.has(file.id) and 0 <= first < end

  needed = @store.files.at(file.id).new_blocks(first, end)
  available = @store.space.available()
  if needed > available { fail :no_space(Shortage { needed, available }) }
  needed
}

// Whether a write of a range is accepted, and so a call to set it aside. It's refused for space
// just when it has more new blocks than are available.
spec fn Volume.accepts(self, file: FileId, offset: Int, size: Int) -> Bool {
  @store.files.has(file.id)
    and is_valid_range(offset, size)
    and @new_blocks(file, offset, size) <= @available_blocks()
}

// Whether an error is the right one for a range that isn't accepted.
spec fn Volume.refuses_with(self, problem: Error, file: FileId, offset: Int, size: Int) -> Bool {
  if not @store.files.has(file.id) {
    problem is :no_such_file
  } else if not is_valid_range(offset, size) {
    problem is :bad_offset(at) and at == offset
  } else {
    problem is :no_space(shortage)
      and shortage.needed == @new_blocks(file, offset, size)
      and shortage.available == @available_blocks()
  }
}

spec fn is_valid_range(offset: Int, size: Int) -> Bool {
  offset >= 0 and size >= 0 and offset + size <= Int.max_value()
}

// Whether a file has gained space for each block that a range touches, out of what was available,
// and no other block has gained or lost its space.
spec fn Volume.has_reserved(self, before: Volume, file: FileId, offset: Int, size: Int) -> Bool {
  @available_blocks() == before.available_blocks() - before.new_blocks(file, offset, size)
    and every id: Id<File> {
      every block: Int {
        @store.has_space(id, block)
          == (before.store.has_space(id, block)
            or (id == file.id and before.touches(offset, size, block)))
      }
    }
}

// Whether a range touches the block.
spec fn Volume.touches(self, offset: Int, size: Int, block: Int) -> Bool {
  geometry = @store.geometry
  size > 0
    and offset < geometry.start_of(block) + geometry.block_size()
    and geometry.start_of(block) < offset + size
}

// How many blocks a write touches.
spec fn Volume.blocks_touched(self, offset: Int, size: Int) -> Int {
  if size > 0 and 0 <= offset <= Int.max_value() - size {
    @store.geometry.block_of(offset + size - 1) - @store.geometry.block_of(offset) + 1
  } else {
    0
  }
}

// The blocks that a range touches and the file has no space for.
spec fn Volume.new_blocks(self, file: FileId, offset: Int, size: Int) -> Int {
  if size > 0
      and 0 <= offset <= Int.max_value() - size
      and @store.files.get(file.id) is some(target) {
    target.layout.lacking(
      @store.geometry.block_of(offset),
      @store.geometry.block_of(offset + size - 1) + 1,
    )
  } else {
    0
  }
}

// Whether each block that has space has either been written, or has a byte that's set aside.
spec fn is_all_wanted(store: Store, set_aside_bytes: SetAsideBytes) -> Bool {
  opaque
  every id: Id<File> {
    every block: Int {
      if store.has_space(id, block) and not store.is_written(id, block) {
        any at: Int {
          store.geometry.block_of(at) == block and set_aside_bytes.has(id, at)
        }
      }
    }
  }
}

proof fn set_aside_has_space(volume: Volume, file: FileId, offset: Int, size: Int) {
  spec geometry = volume.store.geometry

  require offset >= 0 and size > 0 and offset + size <= Int.max_value()

  claim if (every at in offset..offset + size { volume.set_aside_bytes.has(file.id, at) }) {
    every block in geometry.block_of(offset)..geometry.block_of(offset + size - 1) + 1 {
      volume.store.has_space(file.id, block)
    }
  }

  prove every block in geometry.block_of(offset)..geometry.block_of(offset + size - 1) + 1 {
    at = max(offset, geometry.start_of(block))
    at < offset + size
      and geometry.block_of(at) == block
      and if volume.set_aside_bytes.has(file.id, at) { volume.store.has_space(file.id, block) }
  }
}
