// Decides which written edges a free looks at. It only looks at one in which its range has bytes of
// the file, so a free that's past the file's end costs no read. A spared block is the exception.
//
// Say that a block's 16 bytes are set aside, and 10 are appended and then freed. The block is now
// all zeros, and the free *spares* it for the 6 bytes that are still set aside. Those are past the
// end, so a free of them wouldn't look at it, and the two frees would keep a block that one free of
// all 16 gives back. So the volume remembers a block that it spares at a file's end, and the next
// free that touches it looks again. That free gives it back, spares it again, or finds that it has
// been written since and forgets it.

part of delalloc

// A file has one spared block at most. Writes don't update it, so it may no longer be all zeros, or
// at the file's end.
type SparedBlocks { by_file: Map<Id<File>, Int> = Map() }

fn SparedBlocks.has(self, file: Id<File>, block: Int) -> Bool { @by_file.get(file) == block }

// Forgets a file's spared block, if it's in a range of blocks.
fn SparedBlocks.remove(edit self, file: Id<File>, first: Int, end: Int) {
  if @by_file.get(file) is some(block) and first <= block < end { @by_file.swap_remove(file) }
}

fn SparedBlocks.delete(edit self, file: Id<File>) { @by_file.swap_remove(file) }

// Whether freeing the bytes from `from` up to `to` looks at what a block holds.
spec fn Volume.looks_at(self, file: FileId, from: Int, to: Int, block: Int) -> Bool {
  start = @store.geometry.start_of(block)
  @store.is_written(file.id, block)
    and max(from, start) < min(to, start + @store.geometry.block_size())
    and (max(from, start) < (@store.size(file.id) else 0) or @spared.has(file.id, block))
}

// The block that the file's next byte would go in.
spec fn Volume.end_block(self, file: FileId) -> Int {
  @store.geometry.block_of(@store.size(file.id) else 0)
}

// This is so once a free has looked at the file's end block, and later frees keep it so. A write of
// zeros can undo it.
spec fn Volume.is_end_spared_if_blank(self, file: FileId) -> Bool {
  if @has_blank(file, @end_block(file)) { @spared.has(file.id, @end_block(file)) }
}

// Whether a free has left a blank end block spared, if it looked at that block or found it so.
spec fn Volume.has_spared(self, before: Volume, file: FileId, from: Int, to: Int) -> Bool {
  if before.is_end_spared_if_blank(file)
      or before.looks_at(file, from, to, before.end_block(file)) {
    @is_end_spared_if_blank(file)
  }
}

// Whether each block that the file still has is spared just if it was before.
spec fn Volume.has_same_spared(self, before: Volume, file: FileId) -> Bool {
  every block: Int {
    if @store.has_space(file.id, block) {
      @spared.has(file.id, block) == before.spared.has(file.id, block)
    }
  }
}

// Records whether an edge that a free has looked at and kept is now the file's spared block.
fn update_spared(edit volume: Volume, file: FileId, block: Int, is_blank: Bool) {
  spec before = old volume
  spec end = before.end_block(file)

  proved require volume.store.files.has(file.id) and 0 <= block < Int.max_value()
  claim identical(volume, Volume { ..before, spared: volume.spared })
  claim volume.spared.has(file.id, end)
    == if block == end { is_blank } else { before.spared.has(file.id, end) }

  if is_blank and block == volume.store.geometry.block_of(volume.store.files.at(file.id).size) {
    volume.spared.by_file[file.id] = block
  } else {
    volume.spared.remove(file.id, block, block + 1)
  }
}
