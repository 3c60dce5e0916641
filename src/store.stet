// All of a volume's files, with their pages in memory and their blocks on the disk. The volume
// decides when to flush them.

import idmap { Id, IdMap }
import ./blocks { Geometry }
import ./disk { BlockWrite, Disk }
import ./file { File }
import ./immediate { Immediate }
import ./space { Space }
import ./waiting { WaitingFiles }

// A write is first accepted, and then stored a page at a time. What's claimed of a store also holds
// between those steps, and what only holds between calls is claimed of the volume.
pub type Store {
  pub readonly geometry: Geometry,
  pub readonly files: IdMap<File>,
  pub readonly waiting: WaitingFiles,
  pub readonly space: Space,
  pub readonly disk: Disk,
  pub readonly immediate: Immediate,
}

pub fn Store.new(geometry: Geometry, disk_blocks: Size) -> Store {
  Store {
    geometry,
    files: IdMap.new(),
    waiting: WaitingFiles.new(),
    space: Space.new(disk_blocks),
    disk: Disk.new(),
    immediate: Immediate.new(disk_blocks),
  }
}

pub fn Store.create(edit self) -> Id<File> { @files.add(File.new()) }

// Returns how many pages the file had, or none if there's no such file.
pub fn Store.delete(edit self, id: Id<File>) -> Size? {
  removed = try @files.remove(id)
  pages = removed.waiting_blocks()
  @waiting.remove(id)
  (take removed.layout).release(edit @space)
  @immediate.delete(take removed.immediate_layout)
  pages
}

// Reserves space for a write to a range of a file's blocks, of which `needed` are new.
pub fn Store.accept(edit self, id: Id<File>, first: Int, end: Int, needed: Size) {
  edit file = @files.at(id)
  file.layout.reserve(edit @space, needed)
  @immediate.write(edit file.immediate_layout, first, end, needed)
}

// Makes a whole write that lies in one block, if that block is in memory, and says whether it was.
pub fn Store.rewrite_page(edit self, id: Id<File>, offset: Int, bytes: [u8]) -> Bool {
  if not @update_page(id, offset, bytes) { return false }
  @immediate.rewrite_block()
  true
}

// Stores one block's part of an accepted write, if that block is in memory, and says whether it
// was.
pub fn Store.update_page(edit self, id: Id<File>, offset: Int, bytes: [u8]) -> Bool {
  @files.at(id).update_page(@geometry, offset, bytes)
}

// Stores one block's part of an accepted write, in a new page.
pub fn Store.add_page(edit self, id: Id<File>, offset: Int, bytes: [u8]) {
  edit file = @files.at(id)
  if file.waiting_blocks() == 0 { @waiting.add(id) }
  file.add_page(edit @disk, @geometry, offset, bytes)
}

// Fills `out` with the bytes from `offset` on, which have to be inside the file.
pub fn Store.read(edit self, id: Id<File>, offset: Int, edit out: [u8]) {
  @files.at(id).read(edit @disk, @geometry, offset, edit out)
}

pub fn Store.advance(edit self, elapsed: Duration) {
  require elapsed >= 0s

  @waiting.advance(elapsed)
}

// Places the files in the order given, and writes them as one batch, so that those which land next
// to each other share a request. Returns how many pages that freed.
pub fn Store.flush(edit self, ids: [Id<File>]) -> Size {
  // A flush needs no space beyond what was reserved.
  claim @space.available() == (old @space).available()

  var batch = List<BlockWrite>()
  for id in ids {
    @files.at(id).flush(edit @space, edit batch)
    @waiting.remove(id)
  }

  pages = batch.size
  @disk.write(batch)
  pages
}
