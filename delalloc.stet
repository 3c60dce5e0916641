// A file layer that holds new writes in memory, and chooses their positions on a simulated disk
// only when it flushes them.
//
//     var volume = Volume(Options { disk_blocks: 1000 })
//     log = volume.create()
//     volume.append(log, "hello")
//     volume.flush_all()

pub module

// This file has the public calls and what they promise. Its parts have the steps that they take.
part src/volume/reserving, src/volume/paging
part src/volume/freeing, src/volume/free_rules, src/volume/spared, src/volume/pieces

// Every index, sum and contract in the package is proved, apart from the overflow of three
// counters, so an accepted write can't stop at any other.
must only panic explicitly
must terminate

import idmap { Id }
import ./src/blocks { Geometry, block_ends_in_range }
import ./src/disk { Page }
import ./src/file { File }
import ./src/freed_range { Edge, FreedRange, block_limit, past_any_block }
import ./src/layout { owned_with_edges }
import ./src/set_aside_bytes { SetAsideBytes }
import ./src/store { Store, extents_fit, waits_in_turn }
import ./src/waiting { follows_in_turn }

// A block's size in bytes, which is a power of two.
pub type BlockSize = blocks.BlockSize

// Where a stretch of a file is on the disk.
pub type Extent = layout.Extent

pub data Options {
  disk_blocks: Size,
  block_size: BlockSize = 4096,

  // The memory for waiting data. A changed block takes a whole block's worth of it.
  cache_bytes: Size = 64 << 20,

  // How long a file may wait, from when it began to.
  max_age: Duration = 30s,
} where cache_bytes >= block_size and max_age > 0s

// Refers to a file until it's deleted, and to nothing afterward. Use it only with the volume that
// it came from.
pub type FileId { id: Id<File> }

pub FileId is Equal

// A call that fails has changed nothing.
pub type Error = no_such_file | bad_offset(Int) | no_space(Shortage)

// The new blocks that a call needed, and those that were neither used nor reserved. A range that's
// to be set aside can need more than any disk has.
pub data Shortage { needed: Int, available: Size }

Error is Shown {
  fn text(self) -> Text {
    match self {
      :no_such_file => "the file has been deleted"
      :bad_offset(offset) => "the bytes at offset {offset} are outside the range of a file"
      :no_space(shortage) => {
        "the write needs {shortage.needed.with_noun("block", "blocks")}, and the disk has "
          + "{shortage.available} left"
      }
    }
  }
}

// A simulated disk, its files, and the writes that are waiting for it.
pub type Volume {
  store: Store,

  // These two are kept by file, but outside `File`. The store works in whole blocks and has no use
  // for them, no write or flush can change them here, and most files need no room for them.
  set_aside_bytes: SetAsideBytes = SetAsideBytes.new(),
  spared: SparedBlocks = SparedBlocks {},

  cache_blocks: Size,
  max_age: Duration,
  pub readonly waiting_blocks: Size,  // The blocks that are in memory, for all files.
} where waiting_blocks <= cache_blocks
  // The count that's limited is of the pages that the files really hold.
  claim @waiting_blocks == @store.pages() and @cache_blocks >= 1
  // Nothing in memory has reached the age limit.
  claim @max_age > 0s and is_all_younger(@store, @max_age)
  // Setting space aside, flushing, reading and the passing of time change no file.
  claim every method except [create, delete, write, append, free_range, set_length] {
    @store.has_same_files(old @store)
  }
  claim every method except [create, delete, write, append, set_aside, free_range, set_length] {
    @store.has_same_space(old @store)
  }
  // The disk is only sent the pages that leave memory, so it never sees those of a deleted file.
  claim every method except [delete, write, append, free_range, set_length] {
    @store.disk.writes.blocks - old @store.disk.writes.blocks
      == old @waiting_blocks - @waiting_blocks
  }
  claim every method except [write, append, free_range, set_length, flush, flush_all, advance] {
    @store.disk.writes == old @store.disk.writes
  }
  // Only `advance` and a write's flush can change the age of a file that's left waiting.
  claim every method except [write, append, set_aside, free_range, set_length, advance] {
    every id: Id<File> {
      if @store.waiting.has(id) { @store.waiting.has_kept(old @store.waiting, id) }
    }
  }
  claim every method {
    @cache_blocks == old @cache_blocks and @max_age == old @max_age
  }
  // Every block that has space has been written or set aside, so none is reserved for nothing.
  claim @store.expects_nothing()
  // A file only loses space when it's told to, whatever other files do.
  claim every method except [delete, free_range, set_length] {
    every id: Id<File> {
      every block: Int {
        if (old @store).has_space(id, block) { @store.has_space(id, block) }
      }
    }
  }
  // Each byte that's set aside has space, and stays set aside until it's freed, cut off or deleted.
  claim every id: Id<File> {
    every at: Int {
      if @set_aside_bytes.has(id, at) {
        at < Int.max_value() and @store.has_space(id, @store.geometry.block_of(at))
      }
    }
  }
  // A block that hasn't been written only has space while some byte of it is set aside.
  claim is_all_wanted(@store, @set_aside_bytes)
  claim every method except [delete, set_aside, free_range, set_length] {
    identical(@set_aside_bytes, old @set_aside_bytes) and identical(@spared, old @spared)
  }
  // There are only zeros past the end of a file, so nothing old can show when it grows.
  claim every id: Id<File> {
    every at: Int {
      if @store.size(id) is some(size) and at >= size { @store.byte(id, at) == 0 }
    }
  }

pub fn Volume.new(options: Options) -> Volume {
  claim result.available_blocks() == options.disk_blocks
    and result.store.space.size == options.disk_blocks
  claim result.store.geometry.block_size() == options.block_size
  claim result.cache_blocks * options.block_size <= options.cache_bytes
  claim options.cache_bytes < (result.cache_blocks + 1) * options.block_size
  claim result.max_age == options.max_age

  Volume {
    store: Store.new(Geometry.new(options.block_size), options.disk_blocks),
    cache_blocks: options.cache_bytes / options.block_size,
    max_age: options.max_age,
    waiting_blocks: 0,
  }
}

// Makes an empty file, which takes no space on the disk.
pub fn Volume.create(edit self) -> FileId {
  claim not (old @store.files).has(result.id) and @store.size(result.id) == 0
  claim every at: Int { @store.byte(result.id, at) == 0 }
  claim every id: Id<File> { id == result.id or @store.has_same_file(old @store, id) }
  claim identical(@store.disk, old @store.disk) and identical(@store.space, old @store.space)

  FileId { id: @store.create() }
}

// Frees a file's blocks. Whatever it had waiting is dropped without being written.
pub fn Volume.delete(edit self, file: FileId) fails Error {
  claim if (old @store.files).get(file.id) is some(removed) {
    @waiting_blocks == old @waiting_blocks - removed.waiting_blocks()
  }

  claim not @store.files.has(file.id)
  claim every id: Id<File> { id == file.id or @store.has_same_file(old @store, id) }
  claim if (old @store.files).get(file.id) is some(removed) {
    succeeds and @available_blocks() == (old self).available_blocks() + removed.layout.total()
  } else {
    fails :no_such_file
  }

  claim @store.disk.has_same_traffic(old @store.disk)
  claim @has_same_set_aside_except(old self, file, Int.min_value(), Int.max_value())
  claim if fails { identical(self, old self) }

  @waiting_blocks -= @store.delete(file.id) else fail :no_such_file
  @set_aside_bytes.delete(file.id)
  @spared.delete(file.id)
}

// Accepts all of the bytes, or none. Once it has, there's sure to be room for them on the disk.
// Writing past the end of the file leaves a hole, which reads as zeros and takes no blocks.
pub fn Volume.write(edit self, file: FileId, offset: Int, bytes: [u8]) fails Error {
  spec before = old self

  claim succeeds == before.accepts(file, offset, bytes.size)
  claim if fails problem { before.refuses_with(problem, file, offset, bytes.size) }
  claim if fails { identical(self, before) }

  // So a write within space that the file has, written or set aside, is never refused for space.
  claim if (every block: Int {
    if before.touches(offset, bytes.size, block) { before.store.has_space(file.id, block) }
  }) {
    never fails :no_space(_)
  }

  claim if (every at in offset..offset + bytes.size { before.set_aside_bytes.has(file.id, at) }) {
    never fails :no_space(_)
  }

  claim if succeeds { @store.has_written(before.store, file.id, offset, bytes) }
  claim if succeeds { @has_reserved(before, file, offset, bytes.size) }
  claim @only_flushed_for_room(before, before.blocks_touched(offset, bytes.size))

  @check_range(file, offset, bytes.size)
  if bytes.is_empty() { return }
  proof set_aside_has_space(self, file, offset, bytes.size)

  (first, end) = @store.geometry.blocks_of(offset, bytes.size)

  // Most small writes end here, inside one block that's already in memory.
  if end - first == 1 and @store.update_page(file.id, offset, bytes) {
    return @store.count_immediate_rewrite()
  }

  needed = @check_space(file, first, end)
  @store.accept(file.id, first, end, needed)
  @waiting_blocks =
    copy_to_pages(edit @store, @waiting_blocks, @cache_blocks, file.id, offset, bytes)
}

// Writes at the end of the file.
pub fn Volume.append(edit self, file: FileId, bytes: [u8]) fails Error {
  spec before = old self
  spec end = before.store.size(file.id) else 0

  claim succeeds == before.accepts(file, end, bytes.size)
  claim if fails problem { before.refuses_with(problem, file, end, bytes.size) }
  claim if fails { identical(self, before) }
  claim if succeeds { @store.has_written(before.store, file.id, end, bytes) }
  claim if succeeds { @has_reserved(before, file, end, bytes.size) }
  claim @only_flushed_for_room(before, before.blocks_touched(end, bytes.size))

  @write(file, @size(file), bytes)
}

// Reserves every block that a range touches and the file doesn't have yet, or none, so that no
// write there is refused for space. The file's size and bytes stay as they are, and the range may
// lie past its end. The blocks are given positions when the file is next flushed.
pub fn Volume.set_aside(edit self, file: FileId, offset: Int, size: Int) fails Error {
  spec new = (old self).new_blocks(file, offset, size)

  claim succeeds == (old self).accepts(file, offset, size)
  claim if fails problem { (old self).refuses_with(problem, file, offset, size) }
  claim if fails or size == 0 { identical(self, old self) }
  claim if new == 0 { identical(@store, old @store) }
  claim if succeeds { @has_reserved(old self, file, offset, size) }
  claim if succeeds {
    every id: Id<File> {
      every at: Int {
        @set_aside_bytes.has(id, at)
          == ((old @set_aside_bytes).has(id, at)
            or (id == file.id and offset <= at < offset + size))
      }
    }
  }

  // It takes no cache and chooses no positions, and the file waits as it would after a write.
  claim @waiting_blocks == old @waiting_blocks and identical(@store.disk, old @store.disk)
  claim every id: Id<File> {
    every block: Int {
      @store.position(id, block) == (old @store).position(id, block)
    }
  }

  claim @only_flushed_for_room(old self, 0)
  claim if succeeds and new > 0 { @store.waiting.has(file.id) }

  @check_range(file, offset, size)
  if size == 0 { return }

  (first, end) = @store.geometry.blocks_of(offset, size)
  needed = @check_space(file, first, end)
  if needed > 0 { @store.set_aside(file.id, first, end, needed) }
  @set_aside_bytes.add(file.id, offset, offset + size)
  prove every block in first..end {
    at = max(offset, @store.geometry.start_of(block))
    at < offset + size
      and @store.geometry.block_of(at) == block
      and @set_aside_bytes.has(file.id, at)
  }
}

// Makes a range read as zeros, and gives back each block that's wholly inside it. So it does with a
// block at either edge that's unwritten or left all zeros, unless other bytes there are still set
// aside. The file's size stays. It never fails for space.
pub fn Volume.free_range(edit self, file: FileId, offset: Int, size: Int) fails Error {
  claim if fails or size == 0 { identical(self, old self) }
  claim if not (old @store.files).has(file.id) {
    fails :no_such_file
  } else if not is_valid_range(offset, size) {
    fails :bad_offset(offset)
  } else {
    succeeds
  }

  claim if succeeds { @has_freed(old self, file, offset, offset + size) }
  claim @store.size(file.id) == (old @store).size(file.id)
  claim @only_flushed_for_edges(old self, 2) and @has_only_lost_blocks(old self)
  claim @store.disk.reads.requests <= old @store.disk.reads.requests + 2
  claim if succeeds { @has_spared(old self, file, offset, offset + size) }

  @check_range(file, offset, size)
  if size > 0 {
    free_bytes(edit self, file, FreedRange { from: offset, to: offset + size })
  }
}

// Sets the file's size. A greater one adds a hole. Any other frees everything from there on,
// including what's set aside past the end. It never fails for space.
pub fn Volume.set_length(edit self, file: FileId, size: Int) fails Error {
  spec is_cut = size <= ((old @store).size(file.id) else 0)

  claim if fails { identical(self, old self) }
  claim if not (old @store.files).has(file.id) {
    fails :no_such_file
  } else if size < 0 {
    fails :bad_offset(size)
  } else {
    succeeds and @store.size(file.id) == size
  }

  claim if succeeds {
    @store.has_zeroed(old @store, file.id, size, past_any_block())
  }

  claim if succeeds and is_cut { @has_freed(old self, file, size, past_any_block()) }
  claim if succeeds and is_cut { @only_flushed_for_edges(old self, 1) }
  claim @store.disk.reads.requests <= old @store.disk.reads.requests + 1

  claim if not is_cut {
    @store.has_same_space(old @store)
      and identical(@set_aside_bytes, old @set_aside_bytes)
      and identical(@spared, old @spared)
      and identical(@store.waiting, old @store.waiting)
      and identical(@store.disk, old @store.disk)
      and @waiting_blocks == old @waiting_blocks
  }

  @check_range(file, size, 0)
  if size <= @size(file) {
    free_bytes(edit self, file, FreedRange { from: size, to: none })
  }

  @store.set_size(file.id, size)
}

// Returns the latest bytes from `offset` on. There are fewer than `size` if the file ends first.
pub fn Volume.read(edit self, file: FileId, offset: Int, size: Size) -> List<u8> fails Error {
  claim if fails { identical(self, old self) }
  claim if (old @store).size(file.id) is some(end) {
    if offset < 0 {
      fails :bad_offset(offset)
    } else {
      succeeds and result.size == min(size, max(end - offset, 0))
    }
  } else {
    fails :no_such_file
  }

  claim if succeeds {
    every i, byte in result { byte == (old @store).byte(file.id, offset + i) }
  }

  var bytes = List.filled(@readable(file, offset, size), u8(0))
  _ = @read_into(file, offset, edit bytes)
  bytes
}

// Like `read`, but fills the start of the caller's buffer, and returns how many bytes it filled.
pub fn Volume.read_into(edit self, file: FileId, offset: Int, edit buffer: [u8]) -> Size
    fails Error {
  claim if (old @store).size(file.id) is some(end) {
    if offset < 0 {
      fails :bad_offset(offset)
    } else {
      succeeds and result == min(buffer.size, max(end - offset, 0))
    }
  } else {
    fails :no_such_file
  }

  claim if succeeds {
    every i in 0..buffer.size {
      buffer[i] == if i < result { (old @store).byte(file.id, offset + i) } else { (old buffer)[i] }
    }
  }

  claim if fails { identical(self, old self) and buffer == old buffer }

  size = @readable(file, offset, buffer.size)
  if size > 0 { @store.read(file.id, offset, edit buffer[..size]) }
  size
}

// Places and writes whatever one file has waiting.
pub fn Volume.flush(edit self, file: FileId) fails Error {
  claim if (old @store.files).has(file.id) {
    succeeds
  } else {
    fails :no_such_file and identical(self, old self)
  }

  claim every id: Id<File> {
    @store.waiting.has(id) == (id != file.id and (old @store.waiting).has(id))
  }

  if not @store.files.has(file.id) { fail :no_such_file }
  @waiting_blocks -= @store.flush([file.id])
}

// Flushes every waiting file, oldest first.
pub fn Volume.flush_all(edit self) {
  claim @waiting_blocks == 0 and every id: Id<File> { not @store.waiting.has(id) }

  @waiting_blocks -= @store.flush(@store.waiting.list())
}

// Lets time pass, and flushes the files that have reached `max_age`, oldest first. A volume has no
// other clock, so call this regularly with the time since the last call.
pub fn Volume.advance(edit self, elapsed: Duration) {
  require elapsed >= 0s

  // Every waiting file grows older by just that much, and it stays if it's still young enough.
  spec before = old @store.waiting
  claim every id: Id<File> {
    age = before.age(id) + elapsed.micros()
    if before.has(id) and age < @max_age.micros() {
      @store.waiting.has(id) and @store.waiting.age(id) == age
    } else {
      not @store.waiting.has(id)
    }
  }

  @store.advance(elapsed)
  @waiting_blocks -= @store.flush(@store.waiting.as_old_as(@max_age))
}

// Lists the files that have data in memory or blocks without a position, in the order that they'd
// be flushed.
pub fn Volume.waiting_files(self) -> List<FileId> {
  claim every file in result { @store.waiting.has(file.id) }
  claim every id: Id<File> {
    if @store.waiting.has(id) {
      any file in result { file.id == id }
    }
  }

  claim every i in 1..result.size {
    @store.waiting.ticket(result[i - 1].id) < @store.waiting.ticket(result[i].id)
  }

  @store.waiting.list().map(id => FileId { id })
}

// The file's size in bytes, including what's waiting.
pub fn Volume.size(self, file: FileId) -> Int fails Error {
  claim if @store.size(file.id) is some(size) {
    succeeds and result == size
  } else {
    fails :no_such_file
  }

  (@store.files.get(file.id) else fail :no_such_file).size
}

// Lists where the file's flushed blocks are, in the file's order.
pub fn Volume.extents(self, file: FileId) -> List<Extent> fails Error {
  claim if @store.files.get(file.id) is some(found) {
    succeeds and found.layout.is_listed_by(result)
  } else {
    fails :no_such_file
  }

  (@store.files.get(file.id) else fail :no_such_file).layout.list()
}

// The blocks that are neither used nor reserved.
pub fn Volume.available_blocks(self) -> Size { @store.space.available() }

// What one way of placing blocks has cost.
pub data Cost {
  extents: Size,         // In the files that exist now.
  write_requests: Size,  // Since the volume was made.
  blocks_written: Size,
}

// The savings are worked out from `once_flushed`, since a cost that's only put off isn't saved.
pub data Stats {
  delayed: Cost,        // So far.
  once_flushed: Cost,   // What `delayed` would be after a call of `flush_all` now.
  immediate: Cost,      // If each call had been placed and sent as it arrived.
  read_requests: Size,  // For reads, and for writing or freeing part of a block on the disk.
  blocks_read: Size,
}

// This can be negative, since waiting doesn't improve every layout.
pub fn Stats.extents_saved(self) -> Int { @immediate.extents - @once_flushed.extents }

pub fn Stats.requests_saved(self) -> Int {
  @immediate.write_requests - @once_flushed.write_requests
}

// Compares this volume with immediate placement. It takes time for each file, each free run, and
// the pages and extents of each waiting file.
pub fn Volume.stats(self) -> Stats {
  proof extents_fit(@store)
  (extents, writes) = @store.rehearse_flush()
  Stats {
    delayed: Cost {
      extents: @store.files.values.sum(file => Int(file.layout.extent_count())),
      write_requests: @store.disk.writes.requests,
      blocks_written: @store.disk.writes.blocks,
    },
    once_flushed: Cost { extents, write_requests: writes.requests, blocks_written: writes.blocks },
    immediate: Cost {
      extents: @store.files.values.sum(file => Int(file.immediate_layout.extent_count())),
      write_requests: @store.immediate.writes.requests,
      blocks_written: @store.immediate.writes.blocks,
    },
    read_requests: @store.disk.reads.requests,
    blocks_read: @store.disk.reads.blocks,
  }
}

fn Volume.check_range(self, file: FileId, offset: Int, size: Int) fails Error {
  if not @store.files.has(file.id) { fail :no_such_file }
  if offset < 0 or size < 0 or offset > Int.max_value() - size { fail :bad_offset(offset) }
}

fn Volume.readable(self, file: FileId, offset: Int, wanted: Size) -> Size fails Error {
  size = @size(file)
  if offset < 0 { fail :bad_offset(offset) }
  if offset < size { min(size - offset, wanted) } else { 0 }
}

spec fn is_all_younger(store: Store, limit: Duration) -> Bool {
  every id: Id<File> {
    if store.waiting.has(id) { store.waiting.age(id) < limit.micros() }
  }
}
