// All of a volume's files, with their pages in memory and their blocks on the disk. The volume
// decides when to flush them.

import idmap { Id, IdMap }
import ./blocks { Geometry }
import ./disk { BlockWrite, Disk }
import ./file { File }
import ./immediate { Immediate }
import ./layout { placed_blocks_are_counted, two_items_in_sum }
import ./space { Space }
import ./waiting { WaitingFiles, pages_of }

// A write is first accepted, and then stored a page at a time. What's claimed of a store also holds
// between those steps, and what only holds between calls is claimed of the volume.
pub type Store {
  pub readonly geometry: Geometry,
  pub readonly files: IdMap<File>,
  pub readonly waiting: WaitingFiles,
  pub readonly space: Space,
  pub readonly disk: Disk,
  pub readonly immediate: Immediate,
}
  // The queue has just the files that have pages in memory.
  claim every id: Id<File> {
    @waiting.has(id) == (@files.has(id) and @files.at(id).waiting_blocks() > 0)
  }
  // What's reserved is what the files have reserved, and the rest of the disk is placed or
  // available.
  claim @space.reserved == @files.values.sum(file => file.layout.reserved)
  claim @space.available() == @space.size - @files.values.sum(file => file.layout.total())
  // So immediate placement has room for any write that's accepted.
  claim @immediate.space.available() == @space.available()
  // Each block of the disk is either free or used once, here and in immediate placement.
  claim is_shared_out(@files, @space)
  claim @immediate.space.size == @space.size and every position: Int {
    @files.values.sum(file => file.immediate_layout.times_used(position))
        + @immediate.space.times_free(position)
      == Int(0 <= position < @space.size)
  }
  claim every method {
    identical(@geometry, old @geometry) and @space.size == old @space.size
  }

spec fn is_shared_out(files: IdMap<File>, space: Space) -> Bool {
  every position: Int {
    files.values.sum(file => file.layout.times_used(position)) + space.times_free(position)
      == Int(0 <= position < space.size)
  }
}

// Where a block of a file is on the disk, if it has been placed.
pub spec fn Store.position(self, id: Id<File>, block: Int) -> Int? {
  position_in(@files, id, block)
}

spec fn position_in(files: IdMap<File>, id: Id<File>, block: Int) -> Int? {
  if files.get(id) is some(file) { file.layout.position(block) } else { none }
}

proof fn position_has_one_owner(
  files: IdMap<File>,
  space: Space,
  a: Id<File>,
  block_a: Int,
  b: Id<File>,
  block_b: Int,
  position: Int,
) {
  require is_shared_out(files, space)
  require position_in(files, a, block_a) == position and position_in(files, b, block_b) == position
  claim a == b
    and block_a == block_b
    and 0 <= position < space.size
    and space.times_free(position) == 0

  placed_blocks_are_counted(files.at(a).layout, block_a, block_a, position)
  placed_blocks_are_counted(files.at(b).layout, block_b, block_b, position)
  prove files.values.sum(file => file.layout.times_used(position))
    >= files.at(a).layout.times_used(position)
  if a == b {
    placed_blocks_are_counted(files.at(a).layout, block_a, block_b, position)
  } else {
    two_items_in_sum(
      files.values,
      files.position_of(a),
      files.position_of(b),
      file => file.layout.times_used(position),
    )
  }
}

// No block of the disk belongs to two files, or to two parts of one file.
pub proof fn no_block_is_shared(
  store: Store,
  a: Id<File>,
  block_a: Int,
  b: Id<File>,
  block_b: Int,
) {
  require store.position(a, block_a) is not none
    and store.position(a, block_a) == store.position(b, block_b)
  claim a == b and block_a == block_b
  claim store.position(a, block_a) is some(position) and 0 <= position < store.space.size

  if store.position(a, block_a) is some(position) {
    position_has_one_owner(store.files, store.space, a, block_a, b, block_b, position)
  }
}

proof fn file_fits(store: Store, id: Id<File>) {
  require store.files.has(id)
  claim store.files.at(id).layout.fits(store.space)
  claim store.files.at(id).immediate_layout.fits(store.immediate.space)

  at = store.files.position_of(id)
  sum_le(store.files.values.without(at), file => file.layout.reserved, file => file.layout.total())
  sum_without(store.files.values, at, file => file.layout.reserved)
  sum_without(store.files.values, at, file => file.layout.total())
}

// Whether a block of a file has space on the disk, either placed or reserved.
pub spec fn Store.has_space(self, id: Id<File>, block: Int) -> Bool {
  @files.get(id) is some(file) and file.layout.has_space(block)
}

// Whether a block belongs to a write that has been accepted, and has yet to be stored.
pub spec fn Store.is_expecting(self, id: Id<File>, block: Int) -> Bool {
  @files.get(id) is some(file) and file.is_expecting(block)
}

// Whether the same files exist, and have space for the same blocks.
pub spec fn Store.has_same_space(self, before: Store) -> Bool {
  identical(@geometry, before.geometry)
    and @space.size == before.space.size
    and @space.available() == before.space.available()
    and every id: Id<File> {
      @files.has(id) == before.files.has(id)
        and every block: Int { @has_space(id, block) == before.has_space(id, block) }
    }
}

pub spec fn Store.has_page(self, id: Id<File>, block: Int) -> Bool {
  @files.get(id) is some(file) and file.has_page(block)
}

// Whether all the blocks that have yet to be stored are in one range of one file.
pub spec fn Store.expects_only(self, id: Id<File>, first: Int, end: Int) -> Bool {
  every other: Id<File> {
    every block: Int {
      if @is_expecting(other, block) { other == id and first <= block < end }
    }
  }
}

pub spec fn Store.expects_no_more(self, before: Store) -> Bool {
  every id: Id<File> {
    every block: Int {
      if @is_expecting(id, block) { before.is_expecting(id, block) }
    }
  }
}

// The pages that the files really hold.
pub spec fn Store.pages(self) -> Int { @files.values.sum(file => file.waiting_blocks()) }

proof fn no_pages_unless_waiting(store: Store) {
  require every id: Id<File> { not store.waiting.has(id) }
  claim store.pages() == 0

  prove every i in 0..store.files.values.size { store.files.values[i].waiting_blocks() == 0 } by {
    prove not store.waiting.has(store.files.id_at(i))
  }
}

pub fn Store.new(geometry: Geometry, disk_blocks: Size) -> Store {
  claim result.space.size == disk_blocks
    and result.space.available() == disk_blocks
    and identical(result.geometry, geometry)
  claim result.pages() == 0 and every id: Id<File> { not result.files.has(id) }

  Store {
    geometry,
    files: IdMap.new(),
    waiting: WaitingFiles.new(),
    space: Space.new(disk_blocks),
    disk: Disk.new(),
    immediate: Immediate.new(disk_blocks),
  }
}

pub fn Store.create(edit self) -> Id<File> {
  claim not (old @files).has(result) and @files.has(result) and @files.at(result).size == 0
  claim every block: Int { not @has_space(result, block) }
  claim every id: Id<File> {
    id == result or identical(@files.get(id), (old @files).get(id))
  }

  claim @pages() == (old self).pages()

  @files.add(File.new())
}

// Returns how many pages the file had, or none if there's no such file.
pub fn Store.delete(edit self, id: Id<File>) -> Size? {
  claim not @files.has(id)
  claim every other: Id<File> {
    other == id or identical(@files.get(other), (old @files).get(other))
  }

  claim if (old @files).get(id) is some(file) {
    @space.available() == (old @space).available() + file.layout.total()
  }

  claim (result is not none) == (old @files).has(id)
  claim if result is some(pages) {
    @pages() == (old self).pages() - pages
  } else {
    identical(self, old self)
  }

  claim every other: Id<File> {
    if other != id and (old @waiting).has(other) { @waiting.has_kept(old @waiting, other) }
  }

  claim every other: Id<File> {
    @waiting.has(other) == (other != id and (old @waiting).has(other))
  }

  proof if @files.has(id) { file_fits(self, id) }
  removed = try @files.remove(id)
  pages = removed.waiting_blocks()
  @waiting.remove(id)
  removed.release(edit @space, edit @immediate)
  pages
}

// Reserves space for a write to a range of a file's blocks, of which `needed` are new.
pub fn Store.accept(edit self, id: Id<File>, first: Int, end: Int, needed: Size) {
  claim identical(@waiting, old @waiting)
  proved require @files.has(id) and 0 <= first < end
  proved require needed == @files.at(id).layout.lacking(first, end) and needed <= @space.available()
  claim @space.available() == (old @space).available() - needed
  claim @files.has(id) and every other: Id<File> {
    other == id or identical(@files.get(other), (old @files).get(other))
  }

  claim every block: Int {
    @has_space(id, block) == (first <= block < end or (old self).has_space(id, block))
  }

  claim every block: Int {
    if @is_expecting(id, block) { first <= block < end or (old self).is_expecting(id, block) }
  }

  claim @pages() == (old self).pages()

  @files.at(id).accept(edit @space, edit @immediate, first, end, needed)
}

// Makes a whole write that lies in one block, if that block is in memory, and says whether it was.
pub fn Store.rewrite_page(edit self, id: Id<File>, offset: Int, bytes: [u8]) -> Bool {
  claim identical(@waiting, old @waiting)
  claim @has_same_space(old self) and @expects_no_more(old self)
  claim if result { (old self).has_space(id, @geometry.block_of(offset)) }
  claim @pages() == (old self).pages()
  claim if not result { identical(self, old self) }

  if not @update_page(id, offset, bytes) { return false }
  @immediate.rewrite_block()
  true
}

// Stores one block's part of an accepted write, if that block is in memory, and says whether it
// was.
pub fn Store.update_page(edit self, id: Id<File>, offset: Int, bytes: [u8]) -> Bool {
  claim identical(@waiting, old @waiting)
  claim @has_same_space(old self) and @expects_no_more(old self)
  claim @pages() == (old self).pages()
  claim result == (old self).has_page(id, @geometry.block_of(offset))
  claim if not result { identical(self, old self) }
  claim if result { not @is_expecting(id, @geometry.block_of(offset)) }

  @files.at(id).update_page(@geometry, offset, bytes)
}

// Stores one block's part of an accepted write, in a new page.
pub fn Store.add_page(edit self, id: Id<File>, offset: Int, bytes: [u8]) {
  proved require not @has_page(id, @geometry.block_of(offset))
  proved require 0 <= offset < Int.max_value() and @has_space(id, @geometry.block_of(offset))
  claim @has_same_space(old self) and @expects_no_more(old self)
  claim not @is_expecting(id, @geometry.block_of(offset))
  claim @pages() == (old self).pages() + 1
  claim @disk.writes == old @disk.writes
  claim @waiting.follows(old @waiting) by { unfold @waiting.follows(old @waiting) }

  edit file = @files.at(id)
  if file.waiting_blocks() == 0 { @waiting.add(id) }
  file.add_page(edit @disk, @geometry, offset, bytes)
}

// Fills `out` with the bytes from `offset` on, which have to be inside the file.
pub fn Store.read(edit self, id: Id<File>, offset: Int, edit out: [u8]) {
  proved require offset >= 0 and offset + out.size <= Int.max_value()

  @files.at(id).read(edit @disk, @geometry, offset, edit out)
}

pub fn Store.advance(edit self, elapsed: Duration) {
  require elapsed >= 0s

  @waiting.advance(elapsed)
}

// Places the files in the order given, and writes them as one batch, so that those which land next
// to each other share a request. Returns how many pages that freed.
pub fn Store.flush(edit self, ids: [Id<File>]) -> Size {
  // A flush needs no space beyond what was reserved.
  claim @has_same_space(old self) and @expects_no_more(old self)

  // Just these files leave memory, and the disk is sent their pages and nothing else.
  claim every id: Id<File> {
    @waiting.has(id) == ((old @waiting).has(id) and not ids.has(id))
  }

  claim every id: Id<File> {
    if @waiting.has(id) { @waiting.has_kept(old @waiting, id) }
  }

  claim every id: Id<File> {
    ids.has(id) or identical(@files.get(id), (old @files).get(id))
  }

  claim every id: Id<File> {
    every block: Int {
      if @has_page(id, block) { (old self).has_page(id, block) }
    }
  }

  claim @pages() == (old self).pages() - result
  claim if (every id: Id<File> { not @waiting.has(id) }) { @pages() == 0 } by {
    no_pages_unless_waiting(self)
  }

  claim @disk.writes.blocks == old @disk.writes.blocks + result
  claim if ids.all_distinct(id => id) { result == pages_of(ids, old @files) }

  var batch = List<BlockWrite>()
  for at, id in ids {
    invariant is_shared_out(@files, @space)
    invariant @space.reserved == @files.values.sum(file => file.layout.reserved)
    invariant @space.available() == @space.size - @files.values.sum(file => file.layout.total())
    invariant @has_same_space(old self)
      and @expects_no_more(old self)
      and @space.size == old @space.size
    invariant if ids.all_distinct(each => each) { batch.size == pages_of(ids[..at], old @files) }
    invariant every other: Id<File> {
      ids[..at].has(other) or identical(@files.get(other), (old @files).get(other))
    }

    @files.at(id).flush(edit @space, edit batch)
    @waiting.remove(id)
  }

  pages = batch.size
  @disk.write(batch)
  pages
}
