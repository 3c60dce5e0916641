// All of a volume's files, with their pages in memory and their blocks on the disk. The volume
// decides when to flush them.

import idmap { Id, IdMap }
import ./blocks { Geometry }
import ./disk { BlockWrite, Disk }
import ./file { File }
import ./immediate { Immediate }
import ./space { Space }
import ./waiting { WaitingFiles, pages_of }

// A write is first accepted, and then stored a page at a time. What's claimed of a store also holds
// between those steps, and what only holds between calls is claimed of the volume.
pub type Store {
  pub readonly geometry: Geometry,
  pub readonly files: IdMap<File>,
  pub readonly waiting: WaitingFiles,
  pub readonly space: Space,
  pub readonly disk: Disk,
  pub readonly immediate: Immediate,
}
  // The queue has just the files that have pages in memory.
  claim every id: Id<File> {
    @waiting.has(id) == (@files.has(id) and @files.at(id).waiting_blocks() > 0)
  }

// The pages that the files really hold.
pub spec fn Store.pages(self) -> Int { @files.values.sum(file => file.waiting_blocks()) }

proof fn no_pages_unless_waiting(store: Store) {
  require every id: Id<File> { not store.waiting.has(id) }
  claim store.pages() == 0

  prove every i in 0..store.files.values.size { store.files.values[i].waiting_blocks() == 0 } by {
    prove not store.waiting.has(store.files.id_at(i))
  }
}

pub fn Store.new(geometry: Geometry, disk_blocks: Size) -> Store {
  claim result.pages() == 0 and every id: Id<File> { not result.files.has(id) }

  Store {
    geometry,
    files: IdMap.new(),
    waiting: WaitingFiles.new(),
    space: Space.new(disk_blocks),
    disk: Disk.new(),
    immediate: Immediate.new(disk_blocks),
  }
}

pub fn Store.create(edit self) -> Id<File> {
  claim @pages() == (old self).pages()

  @files.add(File.new())
}

// Returns how many pages the file had, or none if there's no such file.
pub fn Store.delete(edit self, id: Id<File>) -> Size? {
  claim (result is not none) == (old @files).has(id)
  claim if result is some(pages) {
    @pages() == (old self).pages() - pages
  } else {
    identical(self, old self)
  }

  claim every other: Id<File> {
    if other != id and (old @waiting).has(other) { @waiting.has_kept(old @waiting, other) }
  }

  claim every other: Id<File> {
    @waiting.has(other) == (other != id and (old @waiting).has(other))
  }

  removed = try @files.remove(id)
  pages = removed.waiting_blocks()
  @waiting.remove(id)
  (take removed.layout).release(edit @space)
  @immediate.delete(take removed.immediate_layout)
  pages
}

// Reserves space for a write to a range of a file's blocks, of which `needed` are new.
pub fn Store.accept(edit self, id: Id<File>, first: Int, end: Int, needed: Size) {
  claim @pages() == (old self).pages()

  edit file = @files.at(id)
  file.layout.reserve(edit @space, needed)
  @immediate.write(edit file.immediate_layout, first, end, needed)
}

// Makes a whole write that lies in one block, if that block is in memory, and says whether it was.
pub fn Store.rewrite_page(edit self, id: Id<File>, offset: Int, bytes: [u8]) -> Bool {
  claim @pages() == (old self).pages()
  claim if not result { identical(self, old self) }

  if not @update_page(id, offset, bytes) { return false }
  @immediate.rewrite_block()
  true
}

// Stores one block's part of an accepted write, if that block is in memory, and says whether it
// was.
pub fn Store.update_page(edit self, id: Id<File>, offset: Int, bytes: [u8]) -> Bool {
  claim @pages() == (old self).pages()
  claim result == (old @files).at(id).has_page(@geometry.block_of(offset))
  claim if not result { identical(self, old self) }

  @files.at(id).update_page(@geometry, offset, bytes)
}

// Stores one block's part of an accepted write, in a new page.
pub fn Store.add_page(edit self, id: Id<File>, offset: Int, bytes: [u8]) {
  proved require @files.has(id) and not @files.at(id).has_page(@geometry.block_of(offset))
  claim @pages() == (old self).pages() + 1
  claim @disk.writes == old @disk.writes
  claim @waiting.has_only_lost_oldest(old @waiting)
  claim every other: Id<File> {
    if (old @waiting).has(other) {
      @waiting.has_kept(old @waiting, other)
    } else {
      not @waiting.has(other) or @waiting.age(other) == 0
    }
  }

  edit file = @files.at(id)
  if file.waiting_blocks() == 0 { @waiting.add(id) }
  file.add_page(edit @disk, @geometry, offset, bytes)
}

// Fills `out` with the bytes from `offset` on, which have to be inside the file.
pub fn Store.read(edit self, id: Id<File>, offset: Int, edit out: [u8]) {
  @files.at(id).read(edit @disk, @geometry, offset, edit out)
}

pub fn Store.advance(edit self, elapsed: Duration) {
  require elapsed >= 0s

  @waiting.advance(elapsed)
}

// Places the files in the order given, and writes them as one batch, so that those which land next
// to each other share a request. Returns how many pages that freed.
pub fn Store.flush(edit self, ids: [Id<File>]) -> Size {
  // A flush needs no space beyond what was reserved.
  claim @space.available() == (old @space).available()

  // Just these files leave memory, and the disk is sent their pages and nothing else.
  claim every id: Id<File> {
    @waiting.has(id) == ((old @waiting).has(id) and not ids.has(id))
  }

  claim every id: Id<File> {
    if @waiting.has(id) { @waiting.has_kept(old @waiting, id) }
  }

  claim every id: Id<File> { @files.has(id) == (old @files).has(id) }
  claim every id: Id<File> {
    ids.has(id) or identical(@files.get(id), (old @files).get(id))
  }

  claim @pages() == (old self).pages() - result
  claim if (every id: Id<File> { not @waiting.has(id) }) { @pages() == 0 } by {
    no_pages_unless_waiting(self)
  }

  claim @disk.writes.blocks == old @disk.writes.blocks + result
  claim if ids.all_distinct(id => id) { result == pages_of(ids, old @files) }

  var batch = List<BlockWrite>()
  for at, id in ids {
    invariant if ids.all_distinct(each => each) { batch.size == pages_of(ids[..at], old @files) }
    invariant every other: Id<File> {
      ids[..at].has(other) or identical(@files.get(other), (old @files).get(other))
    }

    @files.at(id).flush(edit @space, edit batch)
    @waiting.remove(id)
  }

  pages = batch.size
  @disk.write(batch)
  pages
}
