// All of a volume's files, with their pages in memory and their blocks on the disk. The volume
// decides when to flush them.

import idmap { Id, IdMap }
import ./blocks { Geometry }
import ./disk { BlockWrite, Disk, Page, Run, Traffic, has_write_to, max_blocks }
import ./file { File, flush_keeps_block, one_block_written }
import ./immediate { Immediate }
import ./layout { placed_blocks_are_counted }
import ./space { Space }
import ./sums { sum_after_removal, two_items_in_sum }
import ./waiting { WaitingFiles, pages_of }

// A write is first accepted, and then stored a page at a time. What's claimed of a store also holds
// between those steps, and what only holds between calls is claimed of the volume.
pub type Store {
  pub readonly geometry: Geometry,
  pub readonly files: IdMap<File>,
  pub readonly waiting: WaitingFiles,
  pub readonly space: Space,
  pub readonly disk: Disk,
  pub readonly immediate: Immediate,
}
  // The queue has just the files that have pages in memory, or have set aside blocks to place.
  claim every id: Id<File> {
    @waiting.has(id) == (@files.has(id) and @files.at(id).is_waiting())
  }
  // What's reserved is what the files have reserved, and the rest of the disk is placed or
  // available.
  claim @space.reserved == @files.values.sum(file => file.layout.reserved)
  claim @space.available() == @space.size - @files.values.sum(file => file.layout.total())
  // So immediate placement has room for any write that's accepted.
  claim @immediate.space.available() == @space.available()
  // Each block that a file needs from the disk has been written there.
  claim every id: Id<File> {
    if @files.get(id) is some(file) { file.has_whole_blocks(@disk, @geometry) }
  }
  // And the disk takes memory for no others.
  claim holds_only_written(@disk, @files)
  // No written block is wholly past the end of its file.
  claim every id: Id<File> {
    every block: Int {
      if @is_written(id, block) { @geometry.start_of(block) < @files.at(id).size }
    }
  }
  // Each block of the disk is either free or used once, here and in immediate placement.
  claim is_shared_out(@files, @space)
  claim @immediate.space.size == @space.size and every position: Int {
    @files.values.sum(file => file.immediate_layout.times_used(position))
        + @immediate.space.times_free(position)
      == Int(0 <= position < @space.size)
  }
  claim every method {
    identical(@geometry, old @geometry) and @space.size == old @space.size
  }
  claim every method except [set_aside] { @has_no_more_unwritten(old self) }
  // A file can only lose its place or its age by first having nothing to flush.
  claim every method except [advance] {
    every id: Id<File> {
      if (old @waiting).has(id) and @waiting.has(id) { @waiting.has_kept(old @waiting, id) }
    }
  }

spec fn is_shared_out(files: IdMap<File>, space: Space) -> Bool {
  every position: Int {
    files.values.sum(file => file.layout.times_used(position)) + space.times_free(position)
      == Int(0 <= position < space.size)
  }
}

// Whether a position on the disk is that of a written block of some file.
spec fn is_written_at(files: IdMap<File>, position: Int) -> Bool {
  any id: Id<File> {
    any block: Int {
      position_in(files, id, block) == position and not files.at(id).is_unwritten(block)
    }
  }
}

spec fn holds_only_written(disk: Disk, files: IdMap<File>) -> Bool {
  opaque
  every position: Int {
    if disk.holds(position) { is_written_at(files, position) }
  }
}

// Where a block of a file is on the disk, if it has been placed.
pub spec fn Store.position(self, id: Id<File>, block: Int) -> Int? {
  position_in(@files, id, block)
}

spec fn position_in(files: IdMap<File>, id: Id<File>, block: Int) -> Int? {
  if files.get(id) is some(file) { file.layout.position(block) } else { none }
}

proof fn position_has_one_owner(
  files: IdMap<File>,
  space: Space,
  a: Id<File>,
  block_a: Int,
  b: Id<File>,
  block_b: Int,
  position: Int,
) {
  require is_shared_out(files, space)
  require position_in(files, a, block_a) == position and position_in(files, b, block_b) == position
  claim a == b
    and block_a == block_b
    and 0 <= position < space.size
    and space.times_free(position) == 0

  placed_blocks_are_counted(files.at(a).layout, block_a, block_a, position)
  placed_blocks_are_counted(files.at(b).layout, block_b, block_b, position)
  prove files.values.sum(file => file.layout.times_used(position))
    >= files.at(a).layout.times_used(position)
  if a == b {
    placed_blocks_are_counted(files.at(a).layout, block_a, block_b, position)
  } else {
    two_items_in_sum(
      files.values,
      files.position_of(a),
      files.position_of(b),
      file => file.layout.times_used(position),
    )
  }
}

// No block of the disk belongs to two files, or to two parts of one file.
pub proof fn no_block_is_shared(
  store: Store,
  a: Id<File>,
  block_a: Int,
  b: Id<File>,
  block_b: Int,
) {
  require store.position(a, block_a) is not none
    and store.position(a, block_a) == store.position(b, block_b)
  claim a == b and block_a == block_b
  claim store.position(a, block_a) is some(position) and 0 <= position < store.space.size

  if store.position(a, block_a) is some(position) {
    position_has_one_owner(store.files, store.space, a, block_a, b, block_b, position)
  }
}

// Since no position has two owners, discarding some of a file's blocks harms no others.
proof fn discard_spares_others(store: Store, disk: Disk, id: Id<File>, first: Int, end: Int) {
  require store.files.has(id) and every position: Int {
    disk.has_discarded(store.disk, position, store.files.at(id).is_stored_at(first, end, position))
  }

  claim every other: Id<File> {
    every block: Int {
      if store.position(other, block) is some(position)
          and not (other == id and first <= block < end) {
        disk.page(position) == store.disk.page(position)
      }
    }
  } by {
    if store.position(other, block) is some(position)
        and not (other == id and first <= block < end) {
      prove every freed in first..end { store.position(id, freed) != position } by {
        if store.position(id, freed) == position {
          no_block_is_shared(store, id, freed, other, block)
        }
      }
    }
  }
}

// Once the file has given those blocks back, the disk again holds only what's written.
proof fn discard_leaves_written(
  store: Store,
  disk: Disk,
  files: IdMap<File>,
  id: Id<File>,
  first: Int,
  end: Int,
) {
  require store.files.has(id) and every position: Int {
    disk.has_discarded(store.disk, position, store.files.at(id).is_stored_at(first, end, position))
  }

  require every other: Id<File> {
    every block: Int {
      if store.position(other, block) is not none and not (other == id and first <= block < end) {
        position_in(files, other, block) == store.position(other, block)
          and files.at(other).is_unwritten(block) == store.is_unwritten(other, block)
      }
    }
  }

  claim holds_only_written(disk, files)

  prove every position: Int {
    if disk.holds(position) {
      is_written_at(store.files, position)
        and not store.files.at(id).is_stored_at(first, end, position)
    }
  }
}

// Each extent takes at least a block, so there are no more of them than the disk has blocks.
pub proof fn extents_fit(store: Store) {
  claim store.files.values.sum(file => Int(file.layout.extent_count())) <= store.space.size
  claim store.files.values.sum(file => Int(file.immediate_layout.extent_count()))
    <= store.space.size
}

proof fn file_fits(store: Store, id: Id<File>) {
  require store.files.has(id)
  claim store.files.at(id).layout.fits(store.space)
  claim store.files.at(id).immediate_layout.fits(store.immediate.space)

  at = store.files.position_of(id)
  sum_le(store.files.values.without(at), file => file.layout.reserved, file => file.layout.total())
  sum_without(store.files.values, at, file => file.layout.reserved)
  sum_without(store.files.values, at, file => file.layout.total())
}

// The latest byte at an offset of a file.
pub spec fn Store.byte(self, id: Id<File>, offset: Int) -> u8 {
  if @files.get(id) is some(file) { file.byte(@disk, @geometry, offset) } else { 0 }
}

pub spec fn Store.size(self, id: Id<File>) -> Int? {
  if @files.get(id) is some(file) { file.size } else { none }
}

pub spec fn Store.has_same_file(self, before: Store, id: Id<File>) -> Bool {
  @size(id) == before.size(id) and every at: Int { @byte(id, at) == before.byte(id, at) }
}

pub spec fn Store.has_same_files(self, before: Store) -> Bool {
  every id: Id<File> { @has_same_file(before, id) }
}

// Whether the files are as they were before, but for some bytes that have been written to one.
pub spec fn Store.has_written(self, before: Store, id: Id<File>, offset: Int, bytes: [u8]) -> Bool {
  before.size(id) is some(size)
    and @size(id) == (if bytes.is_empty() { size } else { max(size, offset + bytes.size) })
    and (every other: Id<File> { other == id or @has_same_file(before, other) })
    and every at: Int {
      @byte(id, at)
        == if offset <= at < offset + bytes.size { bytes[at - offset] } else { before.byte(id, at) }
    }
}

// Whether the files are as they were before, but for a range of one, which reads as zeros. It says
// nothing of that file's size.
pub spec fn Store.has_zeroed(self, before: Store, id: Id<File>, from: Int, to: Int) -> Bool {
  (every other: Id<File> { other == id or @has_same_file(before, other) }) and every at: Int {
    @byte(id, at) == if from <= at < to { 0 } else { before.byte(id, at) }
  }
}

// Whether a block of a file has space on the disk, either placed or reserved.
pub spec fn Store.has_space(self, id: Id<File>, block: Int) -> Bool {
  @files.get(id) is some(file) and file.layout.has_space(block)
}

// Whether a block belongs to a write that has been accepted, and has yet to be stored.
pub spec fn Store.is_expecting(self, id: Id<File>, block: Int) -> Bool {
  @files.get(id) is some(file) and file.is_expecting(block)
}

// Whether the same files exist, and have space for the same blocks.
pub spec fn Store.has_same_space(self, before: Store) -> Bool {
  identical(@geometry, before.geometry)
    and @space.size == before.space.size
    and @space.available() == before.space.available()
    and every id: Id<File> {
      @files.has(id) == before.files.has(id)
        and every block: Int { @has_space(id, block) == before.has_space(id, block) }
    }
}

pub spec fn Store.has_page(self, id: Id<File>, block: Int) -> Bool {
  @files.get(id) is some(file) and file.has_page(block)
}

// Whether a block of a file has been written, and not freed since.
pub spec fn Store.is_written(self, id: Id<File>, block: Int) -> Bool {
  @files.get(id) is some(file)
    and (file.has_page(block)
      or (file.layout.position(block) is not none and not file.is_unwritten(block)))
}

pub spec fn Store.has_same_written(self, before: Store) -> Bool {
  every id: Id<File> {
    every block: Int { @is_written(id, block) == before.is_written(id, block) }
  }
}

// Whether a block of a file is set aside, and hasn't been written.
pub spec fn Store.is_unwritten(self, id: Id<File>, block: Int) -> Bool {
  @files.get(id) is some(file) and file.is_unwritten(block)
}

pub spec fn Store.has_no_more_unwritten(self, before: Store) -> Bool {
  every id: Id<File> {
    every block: Int {
      if @is_unwritten(id, block) { before.is_unwritten(id, block) }
    }
  }
}

// Whether a page has the latest bytes of a block.
pub spec fn Store.is_copied_by(self, id: Id<File>, block: Int, page: [u8]) -> Bool {
  page.size == @geometry.block_size() and every at: Int {
    if @geometry.block_of(at) == block { page[@geometry.within_block(at)] == @byte(id, at) }
  }
}

// Whether a block of a file is in memory, or is set aside and has no position.
pub spec fn Store.needs_flush(self, id: Id<File>, block: Int) -> Bool {
  @files.get(id) is some(file) and (file.has_page(block) or file.is_unplaced(block))
}

// Whether each file that has kept its place in the queue still has all that it had to flush, apart
// from blocks that it has given back.
pub spec fn Store.keeps_what_waits(self, before: Store) -> Bool {
  every id: Id<File> {
    every block: Int {
      if before.needs_flush(id, block)
          and @has_space(id, block)
          and @waiting.has_kept(before.waiting, id) {
        @needs_flush(id, block)
      }
    }
  }
}

// A file that has its old place at the end also had it in between.
pub proof fn waits_in_turn(first: Store, second: Store, third: Store) {
  require second.keeps_what_waits(first) and third.keeps_what_waits(second)
  require second.waiting.follows(first.waiting) and third.waiting.follows(second.waiting)
  require third.has_same_space(second)
  claim third.keeps_what_waits(first)
}

// Whether all the blocks that have yet to be stored are in one range of one file.
pub spec fn Store.expects_only(self, id: Id<File>, first: Int, end: Int) -> Bool {
  every other: Id<File> {
    every block: Int {
      if @is_expecting(other, block) { other == id and first <= block < end }
    }
  }
}

// Whether all that has been accepted has been stored.
pub spec fn Store.expects_nothing(self) -> Bool {
  every id: Id<File> {
    every block: Int { not @is_expecting(id, block) }
  }
}

pub spec fn Store.expects_no_more(self, before: Store) -> Bool {
  every id: Id<File> {
    every block: Int {
      if @is_expecting(id, block) { before.is_expecting(id, block) }
    }
  }
}

// The pages that the files really hold.
pub spec fn Store.pages(self) -> Int { @files.values.sum(file => file.waiting_blocks()) }

proof fn no_pages_unless_waiting(store: Store) {
  require every id: Id<File> { not store.waiting.has(id) }
  claim store.pages() == 0

  prove every i in 0..store.files.values.size { store.files.values[i].waiting_blocks() == 0 } by {
    prove not store.waiting.has(store.files.id_at(i))
  }
}

pub fn Store.new(geometry: Geometry, disk_blocks: Size) -> Store {
  claim result.space.size == disk_blocks
    and result.space.available() == disk_blocks
    and identical(result.geometry, geometry)
  claim result.pages() == 0 and every id: Id<File> { not result.files.has(id) }

  Store {
    geometry,
    files: IdMap.new(),
    waiting: WaitingFiles.new(),
    space: Space.new(disk_blocks),
    disk: Disk.new(),
    immediate: Immediate.new(disk_blocks),
  }
}

pub fn Store.create(edit self) -> Id<File> {
  claim every at: Int { @byte(result, at) == 0 }
  claim every id: Id<File> { id == result or @has_same_file(old self, id) }
  claim not (old @files).has(result) and @files.has(result) and @files.at(result).size == 0
  claim every block: Int { not @has_space(result, block) }
  claim every id: Id<File> {
    id == result or identical(@files.get(id), (old @files).get(id))
  }

  claim @pages() == (old self).pages()

  @files.add(File.new())
}

// Returns how many pages the file had, or none if there's no such file.
pub fn Store.delete(edit self, id: Id<File>) -> Size? {
  claim every other: Id<File> { other == id or @has_same_file(old self, other) }
  claim not @files.has(id)
  claim every other: Id<File> {
    other == id or identical(@files.get(other), (old @files).get(other))
  }

  claim if (old @files).get(id) is some(file) {
    @space.available() == (old @space).available() + file.layout.total()
  }

  claim (result is not none) == (old @files).has(id) and @disk.has_same_traffic(old @disk)
  claim if result is some(pages) {
    @pages() == (old self).pages() - pages
  } else {
    identical(self, old self)
  }

  claim every other: Id<File> {
    if other != id and (old @waiting).has(other) { @waiting.has_kept(old @waiting, other) }
  }

  claim every other: Id<File> {
    @waiting.has(other) == (other != id and (old @waiting).has(other))
  }

  proof if @files.has(id) { file_fits(self, id) }
  removed = try @files.remove(id)
  proof sums_after_removal(@files, old @files, id)
  removed.discard(edit @disk, 0, Int.max_value())
  proof discard_spares_others(old self, @disk, id, 0, Int.max_value())
  proof discard_leaves_written(old self, @disk, @files, id, 0, Int.max_value())
  pages = removed.waiting_blocks()
  @waiting.remove(id)
  removed.release(edit @space, edit @immediate)
  pages
}

// Removing a file takes its share out of each sum that a store keeps.
proof fn sums_after_removal(files: IdMap<File>, before: IdMap<File>, id: Id<File>) {
  spec removed = before.at(id)

  require before.has(id) and not files.has(id) and files.values.size == before.values.size - 1
  require every other: Id<File> {
    other == id or identical(files.get(other), before.get(other))
  }

  claim files.values.sum(file => file.layout.reserved)
      == before.values.sum(file => file.layout.reserved) - removed.layout.reserved by {
    sum_after_removal(files, before, id, file => file.layout.reserved)
  }

  claim files.values.sum(file => file.layout.total())
      == before.values.sum(file => file.layout.total()) - removed.layout.total() by {
    sum_after_removal(files, before, id, file => file.layout.total())
  }

  claim files.values.sum(file => file.waiting_blocks())
      == before.values.sum(file => file.waiting_blocks()) - removed.waiting_blocks() by {
    sum_after_removal(files, before, id, file => file.waiting_blocks())
  }

  claim every position: Int {
    files.values.sum(file => file.layout.times_used(position))
      == before.values.sum(file => file.layout.times_used(position))
        - removed.layout.times_used(position)
  } by {
    sum_after_removal(files, before, id, file => file.layout.times_used(position))
  }

  claim every position: Int {
    files.values.sum(file => file.immediate_layout.times_used(position))
      == before.values.sum(file => file.immediate_layout.times_used(position))
        - removed.immediate_layout.times_used(position)
  } by {
    sum_after_removal(files, before, id, file => file.immediate_layout.times_used(position))
  }
}

// Reserves space for a write to a range of a file's blocks, of which `needed` are new.
pub fn Store.accept(edit self, id: Id<File>, first: Int, end: Int, needed: Size) {
  claim identical(@waiting, old @waiting) and @disk.writes == old @disk.writes
  proved require @files.has(id) and 0 <= first < end and end - first <= max_blocks
  proved require needed == @files.at(id).layout.lacking(first, end) and needed <= @space.available()
  claim @has_same_files(old self)
  claim @space.available() == (old @space).available() - needed
  claim @files.has(id) and every other: Id<File> {
    other == id or identical(@files.get(other), (old @files).get(other))
  }

  claim every block: Int {
    @has_space(id, block) == (first <= block < end or (old self).has_space(id, block))
  }

  claim every block: Int {
    if @is_expecting(id, block) { first <= block < end or (old self).is_expecting(id, block) }
  }

  claim @pages() == (old self).pages()

  @files.at(id).accept(edit @space, edit @immediate, first, end, needed)
}

// Reserves the blocks in a range that a file has no space for, of which there are `needed`. The
// file then waits for their positions.
pub fn Store.set_aside(edit self, id: Id<File>, first: Int, end: Int, needed: Size) {
  proved require @files.has(id) and 0 <= first < end and needed > 0
  proved require needed == @files.at(id).layout.lacking(first, end) and needed <= @space.available()
  claim @has_same_files(old self) and @expects_no_more(old self) and @has_same_written(old self)
  claim @space.available() == (old @space).available() - needed
  claim @files.has(id) and every other: Id<File> {
    other == id or identical(@files.get(other), (old @files).get(other))
  }

  claim every block: Int {
    @has_space(id, block) == (first <= block < end or (old self).has_space(id, block))
  }

  claim every block: Int { @position(id, block) == (old self).position(id, block) }
  claim @pages() == (old self).pages() and identical(@disk, old @disk)
  claim @waiting.has(id) and @waiting.has_kept_all(old @waiting)
  claim @waiting.follows(old @waiting) by { unfold @waiting.follows(old @waiting) }

  edit file = @files.at(id)
  if not file.is_waiting() { @waiting.add(id) }
  file.set_aside(edit @space, edit @immediate, first, end, needed)
}

// Gives back whatever a file has in a range of blocks, and returns how many pages that dropped.
pub fn Store.free(edit self, id: Id<File>, first: Int, end: Int) -> Size {
  proved require @files.has(id) and 0 <= first < end
  claim @files.has(id) and @files.at(id).has_freed((old @files).at(id), first, end)
  claim every other: Id<File> {
    other == id or identical(@files.get(other), (old @files).get(other))
  }

  claim every other: Id<File> { other == id or @has_same_file(old self, other) }
  claim every at: Int {
    @byte(id, at) == if first <= @geometry.block_of(at) < end { 0 } else { (old self).byte(id, at) }
  }

  claim @space.available()
    == (old @space).available() + (old @files).at(id).layout.owned(first, end)
  claim @pages() == (old self).pages() - result and @expects_no_more(old self)
  claim @disk.has_same_traffic(old @disk)
  claim every other: Id<File> {
    every block: Int {
      if (old self).needs_flush(other, block) and not (other == id and first <= block < end) {
        @waiting.has(other)
      }
    }
  }

  claim every other: Id<File> {
    if @waiting.has(other) { @waiting.has_kept(old @waiting, other) }
  }

  claim @waiting.only_gained_youngest(old @waiting)

  proof file_fits(self, id)
  edit file = @files.at(id)
  pages = file.waiting_blocks()
  file.discard(edit @disk, first, end)
  proof discard_spares_others(old self, @disk, id, first, end)
  file.free(edit @space, edit @immediate, first, end)
  prove every block: Int {
    first <= block < end
      or file.block(@disk, @geometry, block)
        == (old @files).at(id).block(old @disk, @geometry, block)
  }

  if not file.is_waiting() { @waiting.remove(id) }
  dropped = pages - file.waiting_blocks()
  proof discard_leaves_written(old self, @disk, @files, id, first, end)
  dropped
}

pub fn Store.set_size(edit self, id: Id<File>, size: Int) {
  proved require @files.has(id) and size >= 0
  proved require every block: Int {
    if @is_written(id, block) { @geometry.start_of(block) < size }
  }

  claim @size(id) == size
    and every other: Id<File> { other == id or @has_same_file(old self, other) }
  claim every at: Int { @byte(id, at) == (old self).byte(id, at) }
  claim @has_same_space(old self) and @expects_no_more(old self) and @pages() == (old self).pages()
  claim identical(@waiting, old @waiting) and identical(@disk, old @disk)
  claim every other: Id<File> {
    every block: Int {
      @needs_flush(other, block) == (old self).needs_flush(other, block)
    }
  }

  @files.at(id).set_size(size)
}

// Stores one block's part of a write, if that block is in memory, and says whether it was.
pub fn Store.update_page(edit self, id: Id<File>, offset: Int, bytes: [u8]) -> Bool {
  proved require @files.has(id)
    and offset >= 0
    and bytes.size > 0
    and offset + bytes.size <= Int.max_value()
  proved require @geometry.is_in_one_block(offset, bytes.size)
  claim if result { @has_written(old self, id, offset, bytes) }
  claim identical(@waiting, old @waiting) and @disk.writes == old @disk.writes
  claim @has_same_space(old self) and @expects_no_more(old self)
  claim @pages() == (old self).pages()
  claim result == (old self).has_page(id, @geometry.block_of(offset))
  claim if not result { identical(self, old self) }
  claim if result { not @is_expecting(id, @geometry.block_of(offset)) }
  claim @has_same_written(old self) and @keeps_what_waits(old self) and identical(@disk, old @disk)

  spec before = @files.at(id)
  prove before.block(@disk, @geometry, @geometry.block_of(offset)).size == @geometry.block_size()
  if not @files.at(id).update_page(@geometry, offset, bytes) { return false }
  proof one_block_written(@files.at(id), before, @disk, @geometry, offset, bytes)
  true
}

// Counts immediate placement's request for a write inside one written block. Such a write needs no
// space, so it can skip `accept`, which counts the requests for any other.
pub fn Store.count_immediate_rewrite(edit self) {
  claim identical(self, Store { ..old self, immediate: @immediate })

  @immediate.rewrite_block()
}

// Stores one block's part of an accepted write, in a new page.
pub fn Store.add_page(edit self, id: Id<File>, offset: Int, bytes: [u8]) {
  proved require @files.has(id)
    and offset >= 0
    and bytes.size > 0
    and offset + bytes.size <= Int.max_value()
  proved require @geometry.is_in_one_block(offset, bytes.size)
  proved require not @has_page(id, @geometry.block_of(offset))
  proved require @has_space(id, @geometry.block_of(offset))
  claim @has_written(old self, id, offset, bytes)
  claim @has_same_space(old self) and @expects_no_more(old self)
  claim not @is_expecting(id, @geometry.block_of(offset))
  claim @pages() == (old self).pages() + 1
  claim @disk.writes == old @disk.writes
  claim @waiting.has_kept_all(old @waiting)
  claim @waiting.follows(old @waiting)

  edit file = @files.at(id)
  if not file.is_waiting() { @waiting.add(id) }
  file.add_page(edit @disk, @geometry, offset, bytes)
  proof one_block_written(file, (old @files).at(id), @disk, @geometry, offset, bytes)
}

// Says whether a written block has only zeros outside a part of it, and returns its page if that
// had to be read from the disk.
pub fn Store.inspect(edit self, id: Id<File>, offset: Int, size: Size) -> (Bool, Page?) {
  spec block = (old @geometry).block_of(offset)

  proved require offset >= 0 and @geometry.is_in_one_block(offset, size)
  proved require block < Int.max_value() and @is_written(id, block)
  claim result.0 == every at: Int {
    if @geometry.block_of(at) == block and not offset <= at < offset + size {
      (old self).byte(id, at) == 0
    }
  }

  claim (result.1 is none) == @has_page(id, block)
  claim if result.1 is some(page) { @is_copied_by(id, block, page) }
  claim @has_same_files(old self) and @disk.writes == old @disk.writes
  claim @disk.reads.requests == old @disk.reads.requests + Int(result.1 is not none)

  @files.at(id).inspect(edit @disk, @geometry, offset, size)
}

// Puts a page that `inspect` returned in memory.
pub fn Store.restore_page(edit self, id: Id<File>, block: Int, take page: Page) {
  proved require 0 <= block < Int.max_value()
    and @is_written(id, block)
    and not @has_page(id, block)
  proved require @is_copied_by(id, block, page)
  claim @has_same_files(old self) and @has_same_written(old self) and @has_page(id, block)
  claim @has_same_space(old self) and @expects_no_more(old self) and @keeps_what_waits(old self)
  claim @pages() == (old self).pages() + 1
  claim @waiting.has_kept_all(old @waiting)
  claim @waiting.follows(old @waiting) by { unfold @waiting.follows(old @waiting) }

  edit file = @files.at(id)
  if not file.is_waiting() { @waiting.add(id) }
  file.restore_page(block, page)
}

// Fills `out` with the bytes from `offset` on, which have to be inside the file.
pub fn Store.read(edit self, id: Id<File>, offset: Int, edit out: [u8]) {
  proved require @files.has(id)
    and offset >= 0
    and out.size > 0
    and offset + out.size <= Int.max_value()
  claim every i in 0..out.size { out[i] == (old self).byte(id, offset + i) }
  claim @has_same_files(old self)

  @files.at(id).read(edit @disk, @geometry, offset, edit out)
}

pub fn Store.advance(edit self, elapsed: Duration) {
  require elapsed >= 0s
  claim @has_same_files(old self)

  @waiting.advance(elapsed)
}

// Places the files in the order given, and writes them as one batch, so that those which land next
// to each other share a request. Returns how many pages that freed.
pub fn Store.flush(edit self, ids: [Id<File>]) -> Size {
  proved require every id in ids { @files.has(id) }
  claim @has_same_files(old self) and @has_same_written(old self) and @disk.reads == old @disk.reads

  // A flush needs no space beyond what was reserved.
  claim @has_same_space(old self) and @expects_no_more(old self)

  // Just these files leave memory, and the disk is sent their pages and nothing else.
  claim every id: Id<File> {
    @waiting.has(id) == ((old @waiting).has(id) and not ids.has(id))
  }

  claim every id: Id<File> {
    if @waiting.has(id) { @waiting.has_kept(old @waiting, id) }
  }

  claim every id: Id<File> {
    ids.has(id) or identical(@files.get(id), (old @files).get(id))
  }

  claim every id: Id<File> {
    every block: Int {
      if @has_page(id, block) { (old self).has_page(id, block) }
    }
  }

  claim @pages() == (old self).pages() - result
  claim if (every id: Id<File> { not @waiting.has(id) }) { @pages() == 0 } by {
    no_pages_unless_waiting(self)
  }

  claim @disk.writes.blocks == old @disk.writes.blocks + result
  claim if ids.all_distinct(id => id) { result == pages_of(ids, old @files) }

  var batch = List<BlockWrite>()
  for at, id in ids {
    invariant is_partly_flushed(@files, old @files, batch)
    invariant is_shared_out(@files, @space) and keeps_positions(@files, old @files)
    invariant @space.reserved == @files.values.sum(file => file.layout.reserved)
    invariant @space.available() == @space.size - @files.values.sum(file => file.layout.total())
    invariant @has_same_space(old self)
      and @expects_no_more(old self)
      and @space.size == old @space.size

    // Each page that has left memory is in the batch.
    invariant @pages() == (old self).pages() - batch.size
    invariant if ids.all_distinct(each => each) { batch.size == pages_of(ids[..at], old @files) }
    invariant every other: Id<File> {
      ids[..at].has(other) or identical(@files.get(other), (old @files).get(other))
    }

    spec (files_before, batch_before) = (@files, batch)
    @files.at(id).flush(edit @space, edit batch)
    proof one_more_flushed(@files, files_before, old @files, batch, batch_before, id)
    @waiting.remove(id)
  }

  pages = batch.size
  spec sent = batch
  @disk.write(batch)
  proof batch_is_written(@files, old @files, @disk, old @disk, sent)
  prove every id: Id<File> {
    every block: Int {
      if @files.has(id) {
        @files.at(id).block(@disk, @geometry, block)
          == (old @files).at(id).block(old @disk, @geometry, block)
      }
    }
  } by {
    if @files.has(id) {
      batch_keeps_block(@files, old @files, @space, @disk, old @disk, @geometry, sent, id, block)
    }
  }

  pages
}

// Returns what the files' extents and the disk's writes would come to if every waiting file were
// flushed now. It places their blocks in a copy of the free space, and copies no pages.
pub fn Store.rehearse_flush(self) -> (Size, Traffic) {
  var extents = @files.values.map(file => Int(file.layout.extent_count()))
  var space = copy @space, runs = List<Run>()
  ids = @waiting.list()
  spec var reserved = @files.values.map(file => Int(file.layout.reserved))
  for at, id in ids {
    invariant extents.size == @files.values.size
      and every i, count in extents { 0 <= count <= @files.values[i].layout.total() }
    invariant reserved.size == @files.values.size
      and space.reserved == reserved.sum()
      and every count in reserved { count >= 0 }
    invariant every i in at..ids.size {
      reserved[@files.position_of(ids[i])] == @files.at(ids[i]).layout.reserved
    }

    layout = @files.at(id).rehearse_flush(edit space, edit runs)
    extents[@files.position_of(id)] = layout.extent_count()
    spec reserved[@files.position_of(id)] = layout.reserved
  }

  var writes = @disk.writes
  writes.add_batch(runs)
  proof counts_fit(extents, @files.values)
  (extents.sum(), writes)
}

proof fn counts_fit(counts: [Int], files: [File]) {
  require counts.size == files.size
  require every i, count in counts { count <= files[i].layout.total() }
  claim counts.sum() <= files.sum(file => file.layout.total())

  if counts.size > 0 {
    counts_fit(counts[..counts.size - 1], files[..files.size - 1])
  }
}

// Whether each file is as it was or has moved its pages to the batch, which holds nothing else.
spec fn is_partly_flushed(files: IdMap<File>, before: IdMap<File>, batch: [BlockWrite]) -> Bool {
  (every id: Id<File> {
    files.has(id) == before.has(id)
      and if files.has(id) {
        identical(files.at(id), before.at(id)) or files.at(id).was_flushed(before.at(id), batch)
      }
  }) and every write in batch { was_sent(files, before, write) }
}

// Whether each block that had a position is still there.
spec fn keeps_positions(files: IdMap<File>, before: IdMap<File>) -> Bool {
  every id: Id<File> {
    every block: Int {
      position_in(before, id, block) is none
        or position_in(files, id, block) == position_in(before, id, block)
    }
  }
}

spec fn was_sent(files: IdMap<File>, before: IdMap<File>, write: BlockWrite) -> Bool {
  any id: Id<File> {
    files.has(id) and before.has(id) and files.at(id).has_sent(before.at(id), write)
  }
}

proof fn one_more_flushed(
  files: IdMap<File>,
  previous: IdMap<File>,
  first: IdMap<File>,
  batch: [BlockWrite],
  earlier: [BlockWrite],
  id: Id<File>,
) {
  require is_partly_flushed(previous, first, earlier) and earlier.is_prefix_of(batch)
  require files.has(id) and previous.has(id) and files.at(id).was_flushed(previous.at(id), batch)
  require every block: Int {
    previous.at(id).layout.position(block) is none
      or files.at(id).layout.position(block) == previous.at(id).layout.position(block)
  }

  require every other: Id<File> {
    other == id or identical(files.get(other), previous.get(other))
  }

  require every i in earlier.size..batch.size { files.at(id).has_sent(previous.at(id), batch[i]) }
  claim is_partly_flushed(files, first, batch)

  prove every position: Int {
    if has_write_to(earlier, position) { has_write_to(batch, position) }
  }

  prove files.at(id).was_flushed(first.at(id), batch)
  prove every i in 0..batch.size { was_sent(files, first, batch[i]) } by {
    if i < earlier.size {
      prove was_sent(previous, first, earlier[i])
    } else {
      prove files.at(id).has_sent(first.at(id), batch[i])
    }
  }
}

// A flush only adds written blocks to the disk, and moves none.
proof fn batch_is_written(
  files: IdMap<File>,
  before: IdMap<File>,
  disk: Disk,
  disk_before: Disk,
  batch: [BlockWrite],
) {
  require holds_only_written(disk_before, before)
  require is_partly_flushed(files, before, batch) and keeps_positions(files, before)
  require every position: Int {
    if disk.holds(position) { disk_before.holds(position) or has_write_to(batch, position) }
  }

  claim holds_only_written(disk, files)

  prove every id: Id<File> {
    every block: Int {
      if files.has(id) {
        files.at(id).is_unwritten(block) == before.at(id).is_unwritten(block)
      }
    }
  }

  prove every write in batch { is_written_at(files, write.block) }
  prove every position: Int {
    if is_written_at(before, position) { is_written_at(files, position) }
  }
}

proof fn write_has_one_source(
  files: IdMap<File>,
  before: IdMap<File>,
  space: Space,
  write: BlockWrite,
  id: Id<File>,
  block: Int,
) {
  require is_shared_out(files, space) and was_sent(files, before, write)
  require before.has(id) and position_in(files, id, block) == write.block
  claim before.at(id).page(block) is some(page) and page == write.page

  prove every other: Id<File> {
    every other_block: Int {
      if files.has(other) and files.at(other).layout.position(other_block) == write.block {
        other == id and other_block == block
      }
    }
  } by {
    position_has_one_owner(files, space, id, block, other, other_block, write.block)
  }
}

// Since no position has two owners, the only write to a block's position is its own page.
proof fn batch_keeps_block(
  files: IdMap<File>,
  before: IdMap<File>,
  space: Space,
  disk: Disk,
  disk_before: Disk,
  geometry: Geometry,
  batch: [BlockWrite],
  id: Id<File>,
  block: Int,
) {
  require is_partly_flushed(files, before, batch)
    and is_shared_out(files, space)
    and files.has(id)
    and before.has(id)
  require every position: Int { disk.has_applied(disk_before, batch, position) }
  claim files.at(id).block(disk, geometry, block)
    == before.at(id).block(disk_before, geometry, block)

  if position_in(files, id, block) is some(position) {
    prove every write in batch {
      if write.block == position {
        before.at(id).page(block) is some(page) and page == write.page
      }
    } by {
      if write.block == position { write_has_one_source(files, before, space, write, id, block) }
    }
  }

  flush_keeps_block(files.at(id), before.at(id), disk, disk_before, geometry, batch, block)
}
