import /tests/helpers { dotted }

// A file with blocks of four bytes, and a disk to itself.
type Rig {
  file: File = File.new(),
  disk: Disk = Disk.new(),
  space: Space = Space.new(100),
  immediate: Immediate = Immediate.new(100),
  geometry: Geometry = Geometry.new(4),
}

fn Rig.write(edit self, offset: Int, bytes: Str) {
  if @file.update_page(@geometry, offset, bytes) { return }
  needed = @file.new_blocks(offset / 4, offset / 4 + 1)
  @file.accept(edit @space, edit @immediate, offset / 4, offset / 4 + 1, needed)
  @file.add_page(edit @disk, @geometry, offset, bytes)
}

fn Rig.flush(edit self) {
  var batch = List<BlockWrite>()
  @file.flush(edit @space, edit batch)
  @disk.write(batch)
}

fn Rig.read(edit self, offset: Int, size: Size) -> List<u8> {
  var out = List.filled(size, u8('?'))
  @file.read(edit @disk, @geometry, offset, edit out)
  out
}

test "blocks written out of order are placed in order" {
  var rig = Rig {}
  rig.write(8, "cc")
  rig.write(0, "aaaa")
  rig.write(4, "bbbb")
  rig.flush()
  expect rig.file.layout.extent_count() == 1 and rig.disk.writes.requests == 1
  expect dotted(rig.read(0, 10)) == "aaaabbbbcc" and rig.disk.reads.requests == 1
}

test "a read combines memory, the disk and holes" {
  var rig = Rig {}
  rig.write(0, "aaaa")
  rig.write(4, "bbbb")
  rig.flush()
  rig.write(5, "XY")
  rig.write(13, "dd")
  expect dotted(rig.read(2, 13)) == "aabXYb.....dd"
}

test "only a write to part of a stored block reads the disk" {
  var rig = Rig {}
  rig.write(0, "aaaa")
  rig.write(5, "b")
  rig.flush()
  rig.write(0, "AAAA")
  expect rig.disk.reads.requests == 0
  rig.write(4, "B")
  rig.write(6, "B")
  expect rig.disk.reads.requests == 1
}

test "a block is only new if it's neither waiting nor placed" {
  var rig = Rig {}
  rig.write(4, "b")
  rig.flush()
  rig.write(12, "d")
  expect rig.file.new_blocks(0, 5) == 3
}
