// A file layer that holds new writes in memory, and chooses their positions on a simulated disk
// only when it flushes them.
//
//     var volume = Volume(Options { disk_blocks: 1000 })
//     log = volume.create()
//     volume.append(log, "hello")
//     volume.flush_all()

pub module

part pieces

// Every index, sum and contract in the package is proved, apart from the overflow of three
// counters, so an accepted write can't stop at any other.
must only panic explicitly
must terminate

import idmap { Id }
import ./src/blocks { Geometry, block_ends_in_range }
import ./src/disk { Page }
import ./src/file { File }
import ./src/layout { owned_with_edges }
import ./src/set_aside_bytes { SetAsideBytes }
import ./src/store { Store, extents_fit, waits_in_turn }
import ./src/waiting { follows_in_turn }

// A full cache is flushed until an eighth of it is free. If it only made room for one page, a
// stream of small files would go out in one request each.
const pressure_divisor = 8

// A block's size in bytes, which is a power of two.
pub type BlockSize = blocks.BlockSize

// Where a stretch of a file is on the disk.
pub type Extent = layout.Extent

pub data Options {
  disk_blocks: Size,
  block_size: BlockSize = 4096,

  // The memory for waiting data. A changed block takes a whole block's worth of it.
  cache_bytes: Size = 64 << 20,

  // How long a file may wait, from when it began to.
  max_age: Duration = 30s,
} where cache_bytes >= block_size and max_age > 0s

// Refers to a file until it's deleted, and to nothing afterward. Use it only with the volume that
// it came from.
pub type FileId { id: Id<File> }

pub FileId is Equal

// A call that fails has changed nothing.
pub type Error = no_such_file | bad_offset(Int) | no_space(Shortage)

// The new blocks that a call needed, and those that were neither used nor reserved. A range that's
// to be set aside can need more than any disk has.
pub data Shortage { needed: Int, available: Size }

Error is Shown {
  fn text(self) -> Text {
    match self {
      :no_such_file => "the file has been deleted"
      :bad_offset(offset) => "the bytes at offset {offset} are outside the range of a file"
      :no_space(shortage) => {
        "the write needs {shortage.needed.with_noun("block", "blocks")}, and the disk has "
          + "{shortage.available} left"
      }
    }
  }
}

// A simulated disk, its files, and the writes that are waiting for it.
pub type Volume {
  store: Store,
  set_aside_bytes: SetAsideBytes = SetAsideBytes.new(),
  cache_blocks: Size,
  max_age: Duration,
  pub readonly waiting_blocks: Size,  // The blocks that are in memory, for all files.
} where waiting_blocks <= cache_blocks
  // The count that's limited is of the pages that the files really hold.
  claim @waiting_blocks == @store.pages() and @cache_blocks >= 1
  // Nothing in memory has reached the age limit.
  claim @max_age > 0s and is_all_younger(@store, @max_age)
  // Setting space aside, flushing, reading and the passing of time change no file.
  claim every method except [create, delete, write, append, free_range, set_length] {
    @store.has_same_files(old @store)
  }
  claim every method except [create, delete, write, append, set_aside, free_range, set_length] {
    @store.has_same_space(old @store)
  }
  // The disk is only sent the pages that leave memory, so it never sees those of a deleted file.
  claim every method except [delete, write, append, free_range, set_length] {
    @store.disk.writes.blocks - old @store.disk.writes.blocks
      == old @waiting_blocks - @waiting_blocks
  }
  claim every method except [write, append, free_range, set_length, flush, flush_all, advance] {
    @store.disk.writes == old @store.disk.writes
  }
  // Only `advance` and a write's flush can change the age of a file that's left waiting.
  claim every method except [write, append, set_aside, free_range, set_length, advance] {
    every id: Id<File> {
      if @store.waiting.has(id) { @store.waiting.has_kept(old @store.waiting, id) }
    }
  }
  claim every method {
    @cache_blocks == old @cache_blocks and @max_age == old @max_age
  }
  // Every block that has space has been written or set aside, so none is reserved for nothing.
  claim every id: Id<File> {
    every block: Int { not @store.is_expecting(id, block) }
  }
  // A file only loses space when it's told to, whatever other files do.
  claim every method except [delete, free_range, set_length] {
    every id: Id<File> {
      every block: Int {
        if (old @store).has_space(id, block) { @store.has_space(id, block) }
      }
    }
  }
  // Each byte that's set aside has space, and stays set aside until it's freed, cut off or deleted.
  claim every id: Id<File> {
    every at: Int {
      if @set_aside_bytes.has(id, at) {
        at < Int.max_value() and @store.has_space(id, @store.geometry.block_of(at))
      }
    }
  }
  // A block that hasn't been written only has space while some byte of it is set aside.
  claim is_all_wanted(@store, @set_aside_bytes)
  claim every method except [delete, set_aside, free_range, set_length] {
    identical(@set_aside_bytes, old @set_aside_bytes)
  }
  // There are only zeros past the end of a file, so nothing old can show when it grows.
  claim every id: Id<File> {
    every at: Int {
      if @store.size(id) is some(size) and at >= size { @store.byte(id, at) == 0 }
    }
  }

// Whether each block that has space has either been written, or has a byte that's set aside.
spec fn is_all_wanted(store: Store, set_aside_bytes: SetAsideBytes) -> Bool {
  opaque
  every id: Id<File> {
    every block: Int {
      if store.has_space(id, block) and not store.is_written(id, block) {
        any at: Int {
          store.geometry.block_of(at) == block and set_aside_bytes.has(id, at)
        }
      }
    }
  }
}

// Whether a range touches the block.
spec fn Volume.touches(self, offset: Int, size: Int, block: Int) -> Bool {
  geometry = @store.geometry
  size > 0
    and offset < geometry.start_of(block) + geometry.block_size()
    and geometry.start_of(block) < offset + size
}

proof fn set_aside_has_space(volume: Volume, file: FileId, offset: Int, size: Int) {
  spec geometry = volume.store.geometry

  require offset >= 0 and size > 0 and offset + size <= Int.max_value()

  claim if (every at in offset..offset + size { volume.set_aside_bytes.has(file.id, at) }) {
    every block in geometry.block_of(offset)..geometry.block_of(offset + size - 1) + 1 {
      volume.store.has_space(file.id, block)
    }
  }

  prove every block in geometry.block_of(offset)..geometry.block_of(offset + size - 1) + 1 {
    at = max(offset, geometry.start_of(block))
    at < offset + size
      and geometry.block_of(at) == block
      and if volume.set_aside_bytes.has(file.id, at) { volume.store.has_space(file.id, block) }
  }
}

// How many blocks a write touches.
spec fn Volume.blocks_touched(self, offset: Int, size: Int) -> Int {
  if size > 0 and 0 <= offset <= Int.max_value() - size {
    @store.geometry.block_of(offset + size - 1) - @store.geometry.block_of(offset) + 1
  } else {
    0
  }
}

// The blocks that a range touches and the file has no space for.
spec fn Volume.new_blocks(self, file: FileId, offset: Int, size: Int) -> Int {
  if size > 0
      and 0 <= offset <= Int.max_value() - size
      and @store.files.get(file.id) is some(target) {
    target.layout.lacking(
      @store.geometry.block_of(offset),
      @store.geometry.block_of(offset + size - 1) + 1,
    )
  } else {
    0
  }
}

// Whether a write added no more pages than it touched, and flushed only the oldest files, or
// nothing if the cache had room for those pages.
spec fn Volume.only_flushed_for_room(self, before: Volume, touched: Int) -> Bool {
  @store.waiting.follows(before.store.waiting)
    and @store.disk.writes.blocks + @waiting_blocks
      <= before.store.disk.writes.blocks + before.waiting_blocks + touched
    and if before.waiting_blocks + touched <= @cache_blocks {
      @store.disk.writes == before.store.disk.writes
        and @store.waiting.has_kept_all(before.store.waiting)
    }
}

// Whether freeing the bytes from `from` up to `to` looks at what a block holds.
spec fn Volume.looks_at(self, file: FileId, from: Int, to: Int, block: Int) -> Bool {
  start = @store.geometry.start_of(block)
  @store.is_written(file.id, block)
    and max(from, start) < min(to, start + @store.geometry.block_size())
    and (max(from, start) < (@store.size(file.id) else 0)
      or @set_aside_bytes.is_spared(file.id, block))
}

// Whether a block has only zeros outside a range of bytes.
spec fn Volume.is_blank_outside(self, file: FileId, from: Int, to: Int, block: Int) -> Bool {
  every at: Int {
    if @store.geometry.block_of(at) == block and not from <= at < to {
      @store.byte(file.id, at) == 0
    }
  }
}

// Whether a block has a byte that's set aside outside a range of bytes.
spec fn Volume.is_wanted_outside(self, file: FileId, from: Int, to: Int, block: Int) -> Bool {
  any at: Int {
    @store.geometry.block_of(at) == block
      and not from <= at < to
      and @set_aside_bytes.has(file.id, at)
  }
}

// Whether freeing a range of bytes gives back a written block at its edge.
spec fn Volume.loses_written_edge(self, file: FileId, from: Int, to: Int, block: Int) -> Bool {
  @looks_at(file, from, to, block)
    and @is_blank_outside(file, from, to, block)
    and not @is_wanted_outside(file, from, to, block)
}

// Whether a block is unwritten, and only has space for a range of bytes.
spec fn Volume.loses_unwritten(self, file: FileId, from: Int, to: Int, block: Int) -> Bool {
  @store.has_space(file.id, block)
    and not @store.is_written(file.id, block)
    and not @is_wanted_outside(file, from, to, block)
}

spec fn Volume.loses_edge(self, file: FileId, from: Int, to: Int, block: Int) -> Bool {
  @loses_written_edge(file, from, to, block) or @loses_unwritten(file, from, to, block)
}

// Whether the file has a written block with only zeros in it.
spec fn Volume.has_blank(self, file: FileId, block: Int) -> Bool {
  @store.is_written(file.id, block) and @is_blank_outside(file, 0, 0, block)
}

// The block that the file's next byte would go in.
spec fn Volume.end_block(self, file: FileId) -> Int {
  @store.geometry.block_of(@store.size(file.id) else 0)
}

spec fn Volume.is_end_spared_if_blank(self, file: FileId) -> Bool {
  if @has_blank(file, @end_block(file)) { @set_aside_bytes.is_spared(file.id, @end_block(file)) }
}

// What becomes of an edge depends only on its own block, so freeing the rest doesn't affect it.
proof fn edge_is_unaffected(
  volume: Volume,
  before: Volume,
  file: FileId,
  from: Int,
  to: Int,
  offset: Int,
  size: Int,
) {
  spec geometry = volume.store.geometry
  spec block = geometry.block_of(offset)
  spec start = geometry.start_of(block)

  require 0 <= offset <= Int.max_value() and identical(geometry, before.store.geometry)
  require offset == max(from, start) and offset + size == min(to, start + geometry.block_size())
  require volume.has_only_lost_blocks(before) and volume.has_released(before, file, from, to)
  require volume.store.size(file.id) == before.store.size(file.id)
  require volume.store.is_written(file.id, block) == before.store.is_written(file.id, block)
  require offset == start
    or not before.store.is_written(file.id, block)
    or volume.set_aside_bytes.is_spared(file.id, block)
      == before.set_aside_bytes.is_spared(file.id, block)
  require every at: Int {
    if geometry.block_of(at) == block {
      volume.store.byte(file.id, at) == before.store.byte(file.id, at)
    }
  }

  claim volume.looks_at(file, offset, offset + size, block)
    == before.looks_at(file, from, to, block)
  claim volume.is_blank_outside(file, offset, offset + size, block)
    == before.is_blank_outside(file, from, to, block)
  claim volume.is_wanted_outside(file, offset, offset + size, block)
    == before.is_wanted_outside(file, from, to, block)
}

// Whether a file has lost the blocks from `first` up to `end`, and perhaps the one on either side.
// Those are all available again, and no other block has gained or lost its space.
spec fn Volume.has_lost(
  self,
  before: Volume,
  file: FileId,
  first: Int,
  end: Int,
  loses_lower: Bool,
  loses_upper: Bool,
) -> Bool {
  before.store.files.get(file.id) is some(target)
    and @available_blocks()
      == before.available_blocks()
        + target.layout.owned(first, end)
        + Int(loses_lower)
        + Int(loses_upper)
    and every id: Id<File> {
      every block: Int {
        is_lost = first <= block < end
          or (block == first - 1 and loses_lower)
          or (block == end and loses_upper)
        @store.has_space(id, block)
          == (before.store.has_space(id, block) and not (id == file.id and is_lost))
      }
    }
}

// Whether freeing a range of bytes gave back the blocks that are wholly inside it, from `first` up
// to `end`, and the edges that it left empty.
spec fn Volume.has_given_back(
  self,
  before: Volume,
  file: FileId,
  from: Int,
  to: Int,
  first: Int,
  end: Int,
) -> Bool {
  loses_lower = before.loses_edge(file, from, to, first - 1)
  loses_upper = first <= end and before.loses_edge(file, from, to, end)
  @has_lost(before, file, first, end, loses_lower, loses_upper)
}

// Whether the same bytes are set aside, but for a range of one file.
spec fn Volume.has_released(self, before: Volume, file: FileId, from: Int, to: Int) -> Bool {
  every id: Id<File> {
    every at: Int {
      @set_aside_bytes.has(id, at)
        == (before.set_aside_bytes.has(id, at) and not (id == file.id and from <= at < to))
    }
  }
}

// Whether a free added no more pages than its range has edges. Files with anything to flush that it
// didn't give back were only flushed to make room for those, oldest first.
spec fn Volume.only_flushed_for_edges(self, before: Volume, edges: Int) -> Bool {
  had_room = before.waiting_blocks + edges <= @cache_blocks
  @store.disk.writes.blocks + @waiting_blocks
      <= before.store.disk.writes.blocks + before.waiting_blocks + edges
    and @waiting_blocks <= before.waiting_blocks + edges
    and (if had_room { @store.disk.writes == before.store.disk.writes })
    and @store.waiting.only_gained_youngest(before.store.waiting)
    and @store.keeps_what_waits(before.store)
    and every id: Id<File> {
      every block: Int {
        if before.store.needs_flush(id, block) and @store.has_space(id, block) {
          @store.waiting.has_kept(before.store.waiting, id)
            or (not had_room and @store.waiting.is_all_after(before.store.waiting.ticket(id)))
        }
      }
    }
}

// Whether no block has gained its space, and each that has kept it is as written as it was.
spec fn Volume.has_only_lost_blocks(self, before: Volume) -> Bool {
  opaque
  identical(@store.geometry, before.store.geometry)
    and @cache_blocks == before.cache_blocks
    and @max_age == before.max_age
    and every id: Id<File> {
      every block: Int {
        if @store.has_space(id, block) {
          before.store.has_space(id, block)
            and @store.is_written(id, block) == before.store.is_written(id, block)
        }
      }
    }
}

proof fn edges_in_turn(first: Volume, second: Volume, third: Volume, a: Int, b: Int) {
  require a >= 0
    and b >= 0
    and second.has_only_lost_blocks(first)
    and third.has_only_lost_blocks(second)
  require second.only_flushed_for_edges(first, a) and third.only_flushed_for_edges(second, b)
  claim third.only_flushed_for_edges(first, a + b) and third.has_only_lost_blocks(first)
}

spec fn is_all_younger(store: Store, limit: Duration) -> Bool {
  every id: Id<File> {
    if store.waiting.has(id) { store.waiting.age(id) < limit.micros() }
  }
}

pub fn Volume.new(options: Options) -> Volume {
  claim result.available_blocks() == options.disk_blocks
    and result.store.space.size == options.disk_blocks
  claim result.store.geometry.block_size() == options.block_size
  claim result.cache_blocks * options.block_size <= options.cache_bytes
  claim options.cache_bytes < (result.cache_blocks + 1) * options.block_size
  claim result.max_age == options.max_age

  Volume {
    store: Store.new(Geometry.new(options.block_size), options.disk_blocks),
    cache_blocks: options.cache_bytes / options.block_size,
    max_age: options.max_age,
    waiting_blocks: 0,
  }
}

// Makes an empty file, which takes no space on the disk.
pub fn Volume.create(edit self) -> FileId {
  claim not (old @store.files).has(result.id) and @store.size(result.id) == 0
  claim every at: Int { @store.byte(result.id, at) == 0 }
  claim every id: Id<File> { id == result.id or @store.has_same_file(old @store, id) }
  claim identical(@store.disk, old @store.disk) and identical(@store.space, old @store.space)

  FileId { id: @store.create() }
}

// Frees a file's blocks. Whatever it had waiting is dropped without being written.
pub fn Volume.delete(edit self, file: FileId) fails Error {
  claim if (old @store.files).get(file.id) is some(removed) {
    @waiting_blocks == old @waiting_blocks - removed.waiting_blocks()
  }

  claim not @store.files.has(file.id)
  claim every id: Id<File> { id == file.id or @store.has_same_file(old @store, id) }
  claim if (old @store.files).get(file.id) is some(removed) {
    succeeds and @available_blocks() == (old self).available_blocks() + removed.layout.total()
  } else {
    fails :no_such_file
  }

  claim @store.disk.has_same_traffic(old @store.disk)
  claim @has_released(old self, file, Int.min_value(), Int.max_value())
  claim if fails { identical(self, old self) }

  @waiting_blocks -= @store.delete(file.id) else fail :no_such_file
  @set_aside_bytes.delete(file.id)
}

// Accepts all of the bytes, or none. Once it has, there's sure to be room for them on the disk.
// Writing past the end of the file leaves a hole, which reads as zeros and takes no blocks.
pub fn Volume.write(edit self, file: FileId, offset: Int, bytes: [u8]) fails Error {
  spec touched = (old self).blocks_touched(offset, bytes.size)
  spec new = (old self).new_blocks(file, offset, bytes.size)
  spec room = (old self).available_blocks()

  claim if fails { identical(self, old self) }

  // It's refused for space just when it has more new blocks than are available.
  claim if not (old @store.files).has(file.id) {
    fails :no_such_file
  } else if offset < 0 or offset + bytes.size > Int.max_value() {
    fails :bad_offset(offset)
  } else {
    succeeds == (new <= room)
      and if fails problem {
        problem is :no_space(shortage) and shortage.needed == new and shortage.available == room
      }
  }

  // So a write within space that the file has, written or set aside, is never refused for space.
  claim if (every block: Int {
    if (old self).touches(offset, bytes.size, block) { (old @store).has_space(file.id, block) }
  }) {
    never fails :no_space(_)
  }

  claim if (every at in offset..offset + bytes.size { (old @set_aside_bytes).has(file.id, at) }) {
    never fails :no_space(_)
  }

  claim if succeeds { @store.has_written(old @store, file.id, offset, bytes) }
  claim if succeeds { @available_blocks() == room - new }
  claim @only_flushed_for_room(old self, touched)
  claim if succeeds {
    every id: Id<File> {
      every block: Int {
        @store.has_space(id, block)
          == ((old @store).has_space(id, block)
            or (id == file.id and (old self).touches(offset, bytes.size, block)))
      }
    }
  }

  @check_range(file, offset, bytes.size)
  if bytes.is_empty() { return }
  proof set_aside_has_space(self, file, offset, bytes.size)

  (first, end) = @store.geometry.blocks_of(offset, bytes.size)
  if end - first == 1 and @store.rewrite_page(file.id, offset, bytes) { return }

  needed = @check_space(file, first, end)
  @store.accept(file.id, first, end, needed)
  @waiting_blocks =
    copy_to_pages(edit @store, @waiting_blocks, @cache_blocks, file.id, offset, bytes)
}

fn Volume.check_range(self, file: FileId, offset: Int, size: Int) fails Error {
  if not @store.files.has(file.id) { fail :no_such_file }
  if offset < 0 or size < 0 or offset > Int.max_value() - size { fail :bad_offset(offset) }
}

// Returns how many blocks of a range are new to the file, if that many are available.
fn Volume.check_space(self, file: FileId, first: Int, end: Int) -> Size fails Error {
  proved require @store.files.has(file.id) and 0 <= first < end

  needed = @store.files.at(file.id).new_blocks(first, end)
  available = @store.space.available()
  if needed > available { fail :no_space(Shortage { needed, available }) }
  needed
}

// Writes at the end of the file.
pub fn Volume.append(edit self, file: FileId, bytes: [u8]) fails Error {
  spec end = (old @store).size(file.id) else 0
  spec touched = (old self).blocks_touched(end, bytes.size)
  spec new = (old self).new_blocks(file, end, bytes.size)
  spec room = (old self).available_blocks()

  claim if fails { identical(self, old self) }
  claim if not (old @store.files).has(file.id) {
    fails :no_such_file
  } else if end + bytes.size > Int.max_value() {
    fails :bad_offset(_)
  } else {
    succeeds == (new <= room)
      and if fails problem {
        problem is :no_space(shortage) and shortage.needed == new and shortage.available == room
      }
  }

  claim if succeeds { @store.has_written(old @store, file.id, end, bytes) }
  claim if succeeds { @available_blocks() == room - new }
  claim @only_flushed_for_room(old self, touched)

  @write(file, @size(file), bytes)
}

// Reserves every block that a range touches and the file doesn't have yet, or none, so that no
// write there is refused for space. The file's size and bytes stay as they are, and the range may
// lie past its end. The blocks are given positions when the file is next flushed.
pub fn Volume.set_aside(edit self, file: FileId, offset: Int, size: Int) fails Error {
  spec new = (old self).new_blocks(file, offset, size)
  spec room = (old self).available_blocks()

  claim if fails or size == 0 { identical(self, old self) }
  claim if new == 0 { identical(@store, old @store) }

  // It's refused just as a write of that range would be.
  claim if not (old @store.files).has(file.id) {
    fails :no_such_file
  } else if offset < 0 or size < 0 or offset + size > Int.max_value() {
    fails :bad_offset(offset)
  } else {
    succeeds == (new <= room)
      and if fails problem {
        problem is :no_space(shortage) and shortage.needed == new and shortage.available == room
      }
  }

  claim if succeeds { @available_blocks() == room - new }
  claim if succeeds {
    every id: Id<File> {
      every block: Int {
        @store.has_space(id, block)
          == ((old @store).has_space(id, block)
            or (id == file.id and (old self).touches(offset, size, block)))
      }
    }
  }

  claim if succeeds {
    every id: Id<File> {
      every at: Int {
        @set_aside_bytes.has(id, at)
          == ((old @set_aside_bytes).has(id, at)
            or (id == file.id and offset <= at < offset + size))
      }
    }
  }

  // It takes no cache and chooses no positions, and the file waits as it would after a write.
  claim @waiting_blocks == old @waiting_blocks and identical(@store.disk, old @store.disk)
  claim every id: Id<File> {
    every block: Int {
      @store.position(id, block) == (old @store).position(id, block)
    }
  }

  claim @only_flushed_for_room(old self, 0)
  claim if succeeds and new > 0 { @store.waiting.has(file.id) }

  @check_range(file, offset, size)
  if size == 0 { return }

  (first, end) = @store.geometry.blocks_of(offset, size)
  needed = @check_space(file, first, end)
  if needed > 0 { @store.set_aside(file.id, first, end, needed) }
  @set_aside_bytes.add(file.id, offset, offset + size)
  prove every block in first..end {
    at = max(offset, @store.geometry.start_of(block))
    at < offset + size
      and @store.geometry.block_of(at) == block
      and @set_aside_bytes.has(file.id, at)
  }
}

// Makes a range read as zeros, and gives back each block that's wholly inside it. So it does with a
// block at either edge that's unwritten or left all zeros, unless other bytes there are still set
// aside. The file's size stays. It never fails for space.
pub fn Volume.free_range(edit self, file: FileId, offset: Int, size: Int) fails Error {
  claim if fails or size == 0 { identical(self, old self) }
  claim if not (old @store.files).has(file.id) {
    fails :no_such_file
  } else if offset < 0 or size < 0 or offset + size > Int.max_value() {
    fails :bad_offset(offset)
  } else {
    succeeds
  }

  claim if succeeds {
    @store.has_zeroed(old @store, file.id, offset, offset + size)
      and @store.size(file.id) == (old @store).size(file.id)
  }

  claim if succeeds {
    @has_given_back(
      old self,
      file,
      offset,
      offset + size,
      @store.geometry.block_from(offset),
      @store.geometry.block_of(offset + size),
    )
  }

  claim if succeeds { @has_released(old self, file, offset, offset + size) }
  claim @only_flushed_for_edges(old self, 2) and @has_only_lost_blocks(old self)
  claim @store.disk.reads.requests <= old @store.disk.reads.requests + 2
  claim if succeeds
      and ((old self).is_end_spared_if_blank(file)
        or (old self).looks_at(file, offset, offset + size, @end_block(file))) {
    @is_end_spared_if_blank(file)
  }

  @check_range(file, offset, size)
  if size == 0 { return }

  geometry = @store.geometry
  end = offset + size
  free_blocks(edit self, file, offset, end, geometry.block_of(end))
  spec freed = self

  head = min(geometry.gap_to_block(offset), size)
  tail = min(geometry.within_block(end), size - head)
  spec (first, last) = (geometry.block_from(offset), geometry.block_of(end))
  proof if head > 0 {
    edge_is_unaffected(self, old self, file, offset, end, offset, head)
  }

  proof if tail > 0 {
    edge_is_unaffected(self, old self, file, offset, end, end - tail, tail)
  }

  prove @loses_written_edge(file, offset, offset + head, geometry.block_of(offset))
    == (old self).loses_written_edge(file, offset, end, first - 1)
  prove @loses_written_edge(file, end - tail, end, geometry.block_of(end - tail))
    == (first <= last and (old self).loses_written_edge(file, offset, end, last))
  prove if (old self).looks_at(file, offset, end, @end_block(file)) {
    not @store.has_space(file.id, @end_block(file))
      or (head > 0 and @end_block(file) == geometry.block_of(offset))
      or (tail > 0 and @end_block(file) == geometry.block_of(end - tail))
  }

  free_edges(edit self, file, offset, head, end - tail, tail)
  proof edges_in_turn(old self, freed, self, 0, 2)
}

// Sets the file's size. A greater one adds a hole. Any other frees everything from there on,
// including what's set aside past the end. It never fails for space.
pub fn Volume.set_length(edit self, file: FileId, size: Int) fails Error {
  spec is_cut = size <= ((old @store).size(file.id) else 0)
  spec past_any_block = Int.max_value() + 1

  claim if fails { identical(self, old self) }
  claim if not (old @store.files).has(file.id) {
    fails :no_such_file
  } else if size < 0 {
    fails :bad_offset(size)
  } else {
    succeeds and @store.size(file.id) == size
  }

  claim if succeeds {
    @store.has_zeroed(old @store, file.id, size, Int.max_value())
  }

  claim if succeeds and is_cut {
    @has_given_back(
      old self,
      file,
      size,
      past_any_block,
      @store.geometry.block_from(size),
      Int.max_value(),
    )
  }

  claim if succeeds and is_cut { @has_released(old self, file, size, Int.max_value()) }
  claim if succeeds and is_cut { @only_flushed_for_edges(old self, 1) }
  claim @store.disk.reads.requests <= old @store.disk.reads.requests + 1

  claim if not is_cut {
    @store.has_same_space(old @store)
      and identical(@set_aside_bytes, old @set_aside_bytes)
      and identical(@store.waiting, old @store.waiting)
      and identical(@store.disk, old @store.disk)
      and @waiting_blocks == old @waiting_blocks
  }

  @check_range(file, size, 0)
  if size <= @size(file) {
    free_blocks(edit self, file, size, Int.max_value(), Int.max_value())
    head = @store.geometry.gap_to_block(size)
    spec (freed, first) = (self, @store.geometry.block_from(size))
    proof block_ends_in_range(@store.geometry, size)
    proof if head > 0 {
      edge_is_unaffected(self, old self, file, size, past_any_block, size, head)
    }

    prove freed.loses_written_edge(file, size, size + head, @store.geometry.block_of(size))
      == (old self).loses_written_edge(file, size, past_any_block, first - 1)
    prove (old self).loses_unwritten(file, size, past_any_block, first - 1)
      == (old self).loses_unwritten(file, size, Int.max_value(), first - 1)
    prove not (old self).loses_edge(file, size, past_any_block, Int.max_value())
    free_part(edit self, file, size, head)
    proof edges_in_turn(old self, freed, self, 0, 1)
  }

  @store.set_size(file.id, size)
}

// Does the part of a free that costs no read or write. It gives back the blocks that are wholly
// inside a range of bytes, which stop at `end`, and each unwritten edge that's no longer wanted.
fn free_blocks(edit volume: Volume, file: FileId, from: Int, to: Int, end: Int) {
  spec before = old volume
  spec first = before.store.geometry.block_from(from)
  spec loses_lower = before.loses_unwritten(file, from, to, first - 1)
  spec loses_upper = first <= end and before.loses_unwritten(file, from, to, end)

  proved require volume.store.files.has(file.id) and 0 <= from <= to and to > 0
  proved require end == volume.store.geometry.block_of(to) or (to == Int.max_value() and end == to)

  claim volume.store.size(file.id) == before.store.size(file.id)
  claim every id: Id<File> {
    id == file.id or volume.store.has_same_file(before.store, id)
  }

  claim every at: Int {
    volume.store.byte(file.id, at)
      == if first <= volume.store.geometry.block_of(at) < end {
        0
      } else {
        before.store.byte(file.id, at)
      }
  }

  claim volume.has_lost(before, file, first, end, loses_lower, loses_upper)
  claim volume.has_released(before, file, from, to) and every block: Int {
    not volume.store.has_space(file.id, block)
      or volume.set_aside_bytes.is_spared(file.id, block)
        == before.set_aside_bytes.is_spared(file.id, block)
  }

  claim volume.store.disk.has_same_traffic(before.store.disk)
  claim volume.only_flushed_for_edges(before, 0) and volume.has_only_lost_blocks(before)

  geometry = volume.store.geometry
  var low = geometry.block_from(from), high = end
  if volume.is_abandoned(file, from, to, from) { low = geometry.block_of(from) }
  if volume.is_abandoned(file, from, to, to - 1) { high = max(end, geometry.block_of(to - 1) + 1) }
  spec target = volume.store.files.at(file.id).layout
  prove loses_lower == (low < first) and loses_upper == (first <= end < high)
  prove target.owned(low, high)
      == target.owned(first, end) + Int(loses_lower) + Int(loses_upper) by {
    owned_with_edges(target, first, end)
  }

  give_back(edit volume, file, from, to, low, high)
}

// Whether the block that holds an offset is unwritten, and only has space for a range of bytes.
fn Volume.is_abandoned(self, file: FileId, from: Int, to: Int, offset: Int) -> Bool {
  proved require @store.files.has(file.id) and offset >= 0
  claim result == @loses_unwritten(file, from, to, @store.geometry.block_of(offset))

  @store.files.at(file.id).has_unwritten(@store.geometry.block_of(offset))
    and not @has_set_aside_near(file, from, to, offset)
}

// Forgets that a range of bytes was set aside, and gives back whatever a file has in a range of
// blocks. They're one step, so that an unwritten block is never left with nothing set aside.
fn give_back(edit volume: Volume, file: FileId, from: Int, to: Int, first: Int, end: Int) {
  spec before = old volume

  proved require volume.store.files.has(file.id) and from >= 0 and first >= 0
  proved require every at: Int {
    if first <= volume.store.geometry.block_of(at) < end
        and volume.set_aside_bytes.has(file.id, at) {
      from <= at < to
    }
  }

  proved require every block: Int {
    if volume.loses_unwritten(file, from, to, block) { first <= block < end }
  }

  claim volume.store.size(file.id) == before.store.size(file.id)
  claim every id: Id<File> {
    id == file.id or volume.store.has_same_file(before.store, id)
  }

  claim every at: Int {
    volume.store.byte(file.id, at)
      == if first <= volume.store.geometry.block_of(at) < end {
        0
      } else {
        before.store.byte(file.id, at)
      }
  }

  claim volume.available_blocks()
    == before.available_blocks() + before.store.files.at(file.id).layout.owned(first, end)
  claim every id: Id<File> {
    every block: Int {
      volume.store.has_space(id, block)
        == (before.store.has_space(id, block) and not (id == file.id and first <= block < end))
    }
  }

  claim volume.has_released(before, file, from, to) and every block: Int {
    first <= block < end
      or volume.set_aside_bytes.is_spared(file.id, block)
        == before.set_aside_bytes.is_spared(file.id, block)
  }

  claim volume.store.disk.has_same_traffic(before.store.disk)
  claim volume.only_flushed_for_edges(before, 0) and volume.has_only_lost_blocks(before)

  volume.set_aside_bytes.remove(file.id, from, to)
  if first >= end { return }
  volume.waiting_blocks -= volume.store.free(file.id, first, end)
  volume.set_aside_bytes.unspare(file.id, first, end)
}

// Frees parts of two blocks, the lower one first.
fn free_edges(edit volume: Volume, file: FileId, lower: Int, head: Size, upper: Int, tail: Size)
    fails Error {
  spec before = old volume
  spec geometry = before.store.geometry
  spec a = geometry.block_of(lower)
  spec b = geometry.block_of(upper)
  spec loses_lower = before.loses_written_edge(file, lower, lower + head, a)
  spec loses_upper = before.loses_written_edge(file, upper, upper + tail, b)

  proved require volume.store.files.has(file.id) and (head == 0 or tail == 0 or a < b)
  proved require tail == 0 or upper == volume.store.geometry.start_of(b)
  proved require volume.is_released_part(file, lower, head)
    and volume.is_released_part(file, upper, tail)

  claim succeeds and volume.store.size(file.id) == before.store.size(file.id)
  claim every id: Id<File> {
    id == file.id or volume.store.has_same_file(before.store, id)
  }

  claim every at: Int {
    volume.store.byte(file.id, at)
      == if lower <= at < lower + head or upper <= at < upper + tail {
        0
      } else {
        before.store.byte(file.id, at)
      }
  }

  claim volume.available_blocks() == before.available_blocks() + Int(loses_lower) + Int(loses_upper)
  claim every id: Id<File> {
    every block: Int {
      is_lost = (block == a and loses_lower) or (block == b and loses_upper)
      volume.store.has_space(id, block)
        == (before.store.has_space(id, block) and not (id == file.id and is_lost))
    }
  }

  claim volume.has_released(before, file, 0, 0)
  claim volume.only_flushed_for_edges(before, 2) and volume.has_only_lost_blocks(before)
  claim volume.store.disk.reads.requests <= before.store.disk.reads.requests + 2
  claim if before.is_end_spared_if_blank(file)
      or (a == before.end_block(file) and before.looks_at(file, lower, lower + head, a))
      or (b == before.end_block(file) and before.looks_at(file, upper, upper + tail, b)) {
    volume.is_end_spared_if_blank(file)
  }

  free_part(edit volume, file, lower, head)
  spec halfway = volume
  proof if tail > 0 {
    edge_is_unaffected(volume, before, file, upper, upper + tail, upper, tail)
  }

  prove volume.loses_written_edge(file, upper, upper + tail, b) == loses_upper
  free_part(edit volume, file, upper, tail)
  proof edges_in_turn(before, halfway, volume, 1, 1)
}

// Whether a range is less than a block and lies in one, and none of it is set aside.
spec fn Volume.is_released_part(self, file: FileId, offset: Int, size: Size) -> Bool {
  0 <= offset <= Int.max_value()
    and size < @store.geometry.block_size()
    and @store.geometry.is_in_one_block(offset, size)
    and every at: Int {
      if offset <= at < offset + size { not @set_aside_bytes.has(file.id, at) }
    }
}

// Frees part of one block, if that block has been written, and the file has bytes there or the
// block was spared. It's given back if nothing else in it is wanted, and otherwise those bytes are
// zeroed.
fn free_part(edit volume: Volume, file: FileId, offset: Int, size: Size) fails Error {
  spec before = old volume
  spec edge = before.store.geometry.block_of(offset)
  spec goes = before.loses_written_edge(file, offset, offset + size, edge)

  proved require volume.store.files.has(file.id) and volume.is_released_part(file, offset, size)

  claim succeeds and (size > 0 or identical(volume, before))
  claim volume.store.has_zeroed(before.store, file.id, offset, offset + size)
  claim volume.store.size(file.id) == before.store.size(file.id)
  claim volume.available_blocks() == before.available_blocks() + Int(goes)
  claim every id: Id<File> {
    every block: Int {
      volume.store.has_space(id, block)
        == (before.store.has_space(id, block) and not (id == file.id and block == edge and goes))
    }
  }

  claim volume.has_released(before, file, 0, 0)
  claim volume.only_flushed_for_edges(before, 1) and volume.has_only_lost_blocks(before)

  // An edge is read once if it's only on the disk, and one that goes costs no write and no cache.
  claim volume.store.disk.reads.requests
    == before.store.disk.reads.requests + Int(
      before.looks_at(file, offset, offset + size, edge)
        and not before.store.has_page(file.id, edge)
    )
  claim if goes { volume.only_flushed_for_edges(before, 0) }

  // The block at the file's end is spared whenever it's looked at, and stays with only zeros in it.
  claim if edge == before.end_block(file) and before.looks_at(file, offset, offset + size, edge) {
    volume.is_end_spared_if_blank(file)
  } else {
    volume.set_aside_bytes.is_spared(file.id, before.end_block(file))
        == before.set_aside_bytes.is_spared(file.id, before.end_block(file))
      and (not before.is_end_spared_if_blank(file) or volume.is_end_spared_if_blank(file))
  }

  if size == 0 { return }
  geometry = volume.store.geometry
  block = geometry.block_of(offset)
  count = volume.readable(file, offset, size)
  if count == 0 and not volume.set_aside_bytes.is_spared(file.id, block) { return }
  if not volume.store.files.at(file.id).is_written(block) { return }

  (is_blank, stored) = volume.store.inspect(file.id, offset, size)
  if is_blank and not volume.has_set_aside_near(file, 0, 0, offset) {
    give_back(edit volume, file, 0, 0, block, block + 1)
    proof blank_after_part(volume, before, file, offset, size, before.end_block(file))
    return
  }

  if count > 0 { zero_part(edit volume, file, offset, count, stored) }
  proof blank_after_part(volume, before, file, offset, size, before.end_block(file))
  prove volume.end_block(file) == before.end_block(file)
  prove if block == before.end_block(file) { volume.has_blank(file, block) == is_blank }
  spare_if_blank(edit volume, file, block, is_blank)
}

// Zeroing part of one block leaves it blank if the rest was, and doesn't affect another.
proof fn blank_after_part(
  volume: Volume,
  before: Volume,
  file: FileId,
  offset: Int,
  size: Size,
  block: Int,
) {
  spec geometry = before.store.geometry

  require identical(volume.store.geometry, geometry) and 0 <= offset <= Int.max_value()
  require geometry.is_in_one_block(offset, size)
  require volume.store.has_zeroed(before.store, file.id, offset, offset + size)

  claim volume.is_blank_outside(file, 0, 0, block)
    == if block == geometry.block_of(offset) {
      before.is_blank_outside(file, offset, offset + size, block)
    } else {
      before.is_blank_outside(file, 0, 0, block)
    }
}

// Notes whether an edge that has stayed is a block of zeros at the file's end.
fn spare_if_blank(edit volume: Volume, file: FileId, block: Int, is_blank: Bool) {
  spec before = old volume
  spec end = before.end_block(file)

  proved require volume.store.files.has(file.id) and 0 <= block < Int.max_value()
  claim identical(volume, Volume { ..before, set_aside_bytes: volume.set_aside_bytes })
  claim volume.has_released(before, file, 0, 0)
  claim volume.set_aside_bytes.is_spared(file.id, end)
    == if block == end { is_blank } else { before.set_aside_bytes.is_spared(file.id, end) }

  if is_blank and block == volume.store.geometry.block_of(volume.store.files.at(file.id).size) {
    volume.set_aside_bytes.spare(file.id, block)
  } else {
    volume.set_aside_bytes.unspare(file.id, block, block + 1)
  }
}

// Writes zeros over part of a written block, which is either in memory or has just been read.
fn zero_part(edit volume: Volume, file: FileId, offset: Int, size: Size, take stored: Page?) {
  spec before = old volume
  spec edge = before.store.geometry.block_of(offset)

  proved require offset >= 0 and size > 0 and offset + size <= (volume.store.size(file.id) else 0)
  proved require volume.store.geometry.is_in_one_block(offset, size)
  proved require volume.store.is_written(file.id, edge)
    and (stored is none) == volume.store.has_page(file.id, edge)
  proved require if stored is some(page) { volume.store.is_copied_by(file.id, edge, page) }
  claim volume.store.has_zeroed(before.store, file.id, offset, offset + size)
  claim volume.store.size(file.id) == before.store.size(file.id)
  claim volume.store.has_same_space(before.store)
    and volume.store.disk.reads == before.store.disk.reads
  claim volume.only_flushed_for_edges(before, 1) and volume.has_only_lost_blocks(before)
  claim identical(volume.set_aside_bytes, before.set_aside_bytes)

  if take stored is some(page) {
    if volume.waiting_blocks == volume.cache_blocks {
      volume.waiting_blocks -= relieve_pressure(edit volume.store, volume.cache_blocks)
    }

    spec relieved = volume.store
    volume.store.restore_page(file.id, volume.store.geometry.block_of(offset), page)
    proof follows_in_turn(before.store.waiting, relieved.waiting, volume.store.waiting)
    volume.waiting_blocks += 1

    // Making room has only flushed whole files.
    proof waits_in_turn(before.store, relieved, volume.store)

    // And those were the oldest.
    prove volume.store.waiting.only_gained_youngest(before.store.waiting)
        and volume.store.waiting.has_only_lost_oldest(before.store.waiting) by {
      unfold volume.store.waiting.follows(before.store.waiting)
    }
  }

  _ = volume.store.rewrite_page(file.id, offset, List.filled(size, u8(0)))
}

// Whether any byte is set aside in the block that holds an offset, outside a range of bytes. The
// last block that a file can have ends past the largest Int.
fn Volume.has_set_aside_near(self, file: FileId, from: Int, to: Int, offset: Int) -> Bool {
  proved require offset >= 0
  claim result == @is_wanted_outside(file, from, to, @store.geometry.block_of(offset))

  start = offset - @store.geometry.within_block(offset)
  stop = start + min(@store.geometry.block_size(), Int.max_value() - start)
  @set_aside_bytes.has_any(file.id, start, min(from, stop))
    or @set_aside_bytes.has_any(file.id, max(to, start), stop)
}

// Copies an accepted write into pages, and returns how many are then in memory. It makes room for
// one page at a time, so a write can be larger than the cache.
fn copy_to_pages(
  edit store: Store,
  in_memory: Size,
  cache_blocks: Size,
  id: Id<File>,
  offset: Int,
  bytes: [u8],
) -> Size {
  spec first = (old store.geometry).block_of(offset)
  spec last = (old store.geometry).block_of(offset + bytes.size - 1)

  proved require in_memory == store.pages() and in_memory <= cache_blocks and cache_blocks >= 1
  proved require offset >= 0 and bytes.size > 0 and offset + bytes.size <= Int.max_value()
  proved require every block in first..last + 1 { store.has_space(id, block) }
  proved require store.expects_only(id, first, last + 1)
  claim store.disk.writes.blocks + result
    <= old store.disk.writes.blocks + in_memory + last + 1 - first
  claim if in_memory + last + 1 - first <= cache_blocks {
    store.disk.writes == old store.disk.writes and store.waiting.has_kept_all(old store.waiting)
  }

  claim store.has_written(old store, id, offset, bytes)
  claim result == store.pages() and result <= cache_blocks
  claim store.has_same_space(old store) and store.expects_only(id, 0, 0)
  claim store.has_no_more_unwritten(old store)
  claim store.waiting.follows(old store.waiting)

  geometry = store.geometry
  var done = 0, pages = in_memory
  spec var next = first
  while done < bytes.size {
    // The cache keeps its limit after every page, and not only once the write is done.
    invariant pages == store.pages() and pages <= cache_blocks
    invariant if done < bytes.size {
      next == geometry.block_of(offset + done) and next <= last
    } else {
      next == last + 1
    }

    invariant store.has_written(old store, id, offset, bytes[..done])
    invariant store.disk.writes.blocks + pages
      <= old store.disk.writes.blocks + in_memory + next - first

    invariant store.has_same_space(old store)
      and store.expects_only(id, next, last + 1)
      and store.has_no_more_unwritten(old store)

    at = offset + done
    size = min(geometry.block_size() - geometry.within_block(at), bytes.size - done)
    spec before = store
    pages = copy_to_page(edit store, pages, cache_blocks, id, at, bytes[done..done + size])
    proof follows_in_turn(old store.waiting, before.waiting, store.waiting)
    prove geometry.start_of(next + 1) == geometry.start_of(next) + geometry.block_size()
    done += size
    spec next += 1
  }

  pages
}

// Copies the part of a write that lies in one block.
fn copy_to_page(
  edit store: Store,
  in_memory: Size,
  cache_blocks: Size,
  id: Id<File>,
  offset: Int,
  bytes: [u8],
) -> Size {
  spec block = (old store.geometry).block_of(offset)

  proved require in_memory == store.pages() and in_memory <= cache_blocks and cache_blocks >= 1
  proved require offset >= 0 and bytes.size > 0 and offset + bytes.size <= Int.max_value()
  proved require store.geometry.is_in_one_block(offset, bytes.size) and store.has_space(id, block)
  claim store.has_written(old store, id, offset, bytes)
  claim result == store.pages() and result <= cache_blocks
  claim store.has_same_space(old store) and store.expects_no_more(old store)
  claim store.has_no_more_unwritten(old store)
  claim result <= in_memory + 1
    and store.disk.writes.blocks + result <= old store.disk.writes.blocks + in_memory + 1
  claim if in_memory < cache_blocks {
    store.disk.writes == old store.disk.writes and store.waiting.has_kept_all(old store.waiting)
  }

  claim not store.is_expecting(id, block)
  claim store.waiting.follows(old store.waiting)

  if store.update_page(id, offset, bytes) { return in_memory }
  var pages = in_memory
  if pages == cache_blocks { pages -= relieve_pressure(edit store, cache_blocks) }
  spec relieved = store.waiting
  store.add_page(id, offset, bytes)
  proof follows_in_turn(old store.waiting, relieved, store.waiting)
  pages + 1
}

// Flushes the oldest files in a full cache, and returns how many pages that freed.
fn relieve_pressure(edit store: Store, cache_blocks: Size) -> Size {
  proved require store.pages() == cache_blocks
  claim store.disk.writes.blocks == old store.disk.writes.blocks + result
  claim store.has_same_files(old store) and store.has_same_written(old store)
  claim store.keeps_what_waits(old store) and store.disk.reads == old store.disk.reads
  claim store.pages() == cache_blocks - result and result * pressure_divisor >= cache_blocks
  claim store.waiting.follows(old store.waiting) by {
    unfold store.waiting.follows(old store.waiting)
  }

  claim store.has_same_space(old store) and store.expects_no_more(old store)
  claim store.has_no_more_unwritten(old store)
  claim every id: Id<File> {
    every block: Int {
      if store.has_page(id, block) { (old store).has_page(id, block) }
    }
  }

  // It stops as soon as it has enough, so without its youngest file it would have had too little.
  claim result == 0 or any last: Id<File> {
    is_last_flushed(store, old store, last)
      and (result - (old store.files).at(last).waiting_blocks()) * pressure_divisor < cache_blocks
  }

  oldest = store.waiting.oldest_holding(cache_blocks.ceil_div(pressure_divisor), store.files)
  freed = store.flush(oldest)
  prove oldest.is_empty() or is_last_flushed(store, old store, oldest[oldest.size - 1])
  freed
}

// Whether a file has left the queue, and no younger one has.
spec fn is_last_flushed(store: Store, before: Store, last: Id<File>) -> Bool {
  before.waiting.has(last) and not store.waiting.has(last) and every id: Id<File> {
    if before.waiting.has(id) and before.waiting.ticket(id) > before.waiting.ticket(last) {
      store.waiting.has(id)
    }
  }
}

// Returns the latest bytes from `offset` on. There are fewer than `size` if the file ends first.
pub fn Volume.read(edit self, file: FileId, offset: Int, size: Size) -> List<u8> fails Error {
  claim if fails { identical(self, old self) }
  claim if (old @store).size(file.id) is some(end) {
    if offset < 0 {
      fails :bad_offset(offset)
    } else {
      succeeds and result.size == min(size, max(end - offset, 0))
    }
  } else {
    fails :no_such_file
  }

  claim if succeeds {
    every i, byte in result { byte == (old @store).byte(file.id, offset + i) }
  }

  var bytes = List.filled(@readable(file, offset, size), u8(0))
  _ = @read_into(file, offset, edit bytes)
  bytes
}

// Like `read`, but fills the start of the caller's buffer, and returns how many bytes it filled.
pub fn Volume.read_into(edit self, file: FileId, offset: Int, edit buffer: [u8]) -> Size
    fails Error {
  claim if (old @store).size(file.id) is some(end) {
    if offset < 0 {
      fails :bad_offset(offset)
    } else {
      succeeds and result == min(buffer.size, max(end - offset, 0))
    }
  } else {
    fails :no_such_file
  }

  claim if succeeds {
    every i in 0..buffer.size {
      buffer[i] == if i < result { (old @store).byte(file.id, offset + i) } else { (old buffer)[i] }
    }
  }

  claim if fails { identical(self, old self) and buffer == old buffer }

  size = @readable(file, offset, buffer.size)
  if size > 0 { @store.read(file.id, offset, edit buffer[..size]) }
  size
}

fn Volume.readable(self, file: FileId, offset: Int, wanted: Size) -> Size fails Error {
  size = @size(file)
  if offset < 0 { fail :bad_offset(offset) }
  if offset < size { min(size - offset, wanted) } else { 0 }
}

// Places and writes whatever one file has waiting.
pub fn Volume.flush(edit self, file: FileId) fails Error {
  claim if (old @store.files).has(file.id) {
    succeeds
  } else {
    fails :no_such_file and identical(self, old self)
  }

  claim every id: Id<File> {
    @store.waiting.has(id) == (id != file.id and (old @store.waiting).has(id))
  }

  if not @store.files.has(file.id) { fail :no_such_file }
  @waiting_blocks -= @store.flush([file.id])
}

// Flushes every waiting file, oldest first.
pub fn Volume.flush_all(edit self) {
  claim @waiting_blocks == 0 and every id: Id<File> { not @store.waiting.has(id) }

  @waiting_blocks -= @store.flush(@store.waiting.list())
}

// Lets time pass, and flushes the files that have reached `max_age`, oldest first. A volume has no
// other clock, so call this regularly with the time since the last call.
pub fn Volume.advance(edit self, elapsed: Duration) {
  require elapsed >= 0s

  // Every waiting file grows older by just that much, and it stays if it's still young enough.
  spec before = old @store.waiting
  claim every id: Id<File> {
    age = before.age(id) + elapsed.micros()
    if before.has(id) and age < @max_age.micros() {
      @store.waiting.has(id) and @store.waiting.age(id) == age
    } else {
      not @store.waiting.has(id)
    }
  }

  @store.advance(elapsed)
  @waiting_blocks -= @store.flush(@store.waiting.as_old_as(@max_age))
}

// Lists the files that have data in memory or blocks without a position, in the order that they'd
// be flushed.
pub fn Volume.waiting_files(self) -> List<FileId> {
  claim every file in result { @store.waiting.has(file.id) }
  claim every id: Id<File> {
    if @store.waiting.has(id) {
      any file in result { file.id == id }
    }
  }

  claim every i in 1..result.size {
    @store.waiting.ticket(result[i - 1].id) < @store.waiting.ticket(result[i].id)
  }

  @store.waiting.list().map(id => FileId { id })
}

// The file's size in bytes, including what's waiting.
pub fn Volume.size(self, file: FileId) -> Int fails Error {
  claim if @store.size(file.id) is some(size) {
    succeeds and result == size
  } else {
    fails :no_such_file
  }

  (@store.files.get(file.id) else fail :no_such_file).size
}

// Lists where the file's flushed blocks are, in the file's order.
pub fn Volume.extents(self, file: FileId) -> List<Extent> fails Error {
  claim if @store.files.get(file.id) is some(found) {
    succeeds and found.layout.is_listed_by(result)
  } else {
    fails :no_such_file
  }

  (@store.files.get(file.id) else fail :no_such_file).layout.list()
}

// The blocks that are neither used nor reserved.
pub fn Volume.available_blocks(self) -> Size { @store.space.available() }

// What one way of placing blocks has cost.
pub data Cost {
  extents: Size,         // In the files that exist now.
  write_requests: Size,  // Since the volume was made.
  blocks_written: Size,
}

// The savings are worked out from `once_flushed`, since a cost that's only put off isn't saved.
pub data Stats {
  delayed: Cost,        // So far.
  once_flushed: Cost,   // What `delayed` would be after a call of `flush_all` now.
  immediate: Cost,      // If each call had been placed and sent as it arrived.
  read_requests: Size,  // For reads, and for writing or freeing part of a block on the disk.
  blocks_read: Size,
}

// This can be negative, since waiting doesn't improve every layout.
pub fn Stats.extents_saved(self) -> Int { @immediate.extents - @once_flushed.extents }

pub fn Stats.requests_saved(self) -> Int {
  @immediate.write_requests - @once_flushed.write_requests
}

// Compares this volume with immediate placement. It takes time for each file, each free run, and
// the pages and extents of each waiting file.
pub fn Volume.stats(self) -> Stats {
  proof extents_fit(@store)
  (extents, writes) = @store.rehearse_flush()
  Stats {
    delayed: Cost {
      extents: @store.files.values.sum(file => Int(file.layout.extent_count())),
      write_requests: @store.disk.writes.requests,
      blocks_written: @store.disk.writes.blocks,
    },
    once_flushed: Cost { extents, write_requests: writes.requests, blocks_written: writes.blocks },
    immediate: Cost {
      extents: @store.files.values.sum(file => Int(file.immediate_layout.extent_count())),
      write_requests: @store.immediate.writes.requests,
      blocks_written: @store.immediate.writes.blocks,
    },
    read_requests: @store.disk.reads.requests,
    blocks_read: @store.disk.reads.blocks,
  }
}
