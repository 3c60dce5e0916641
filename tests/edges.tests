// Giving back a block that a free leaves with only zeros in it.

import delalloc { Cost, Options, Shortage, Volume }
import ./helpers { extent, filler, two_files, zeros }

test "a block goes back once its last bytes are freed" {
  var (volume, a, _) = two_files()
  volume.write(a, 0, filler(48))
  volume.flush(a)
  volume.free_range(a, 0, 10)
  expect volume.available_blocks() == 97 and volume.waiting_blocks == 1
  expect volume.stats().read_requests == 1

  volume.free_range(a, 10, 10)
  expect volume.available_blocks() == 98 and volume.waiting_blocks == 1
  expect volume.stats().read_requests == 2 and volume.extents(a) == [extent(1, 1, 2)]

  volume.flush(a)
  expect volume.stats().delayed == Cost { extents: 1, write_requests: 2, blocks_written: 4 }
  expect volume.stats().immediate == Cost { extents: 1, write_requests: 3, blocks_written: 5 }
  expect volume.read(a, 0, 99) == zeros(20) + filler(48)[20..]
}

test "bytes past the end count as zeros, and the size stays" {
  var (volume, a, _) = two_files()
  volume.write(a, 0, filler(20))
  volume.flush(a)
  volume.free_range(a, 16, 4)
  expect volume.size(a) == 20 and volume.available_blocks() == 99 and volume.waiting_files() == []
  stats = volume.stats()
  expect stats.read_requests == 1
  expect stats.delayed.write_requests == 1 and stats.immediate.write_requests == 1

  volume.append(a, "x")
  expect volume.available_blocks() == 98
  expect volume.read(a, 0, 99) == filler(16) + zeros(4) + ['x']
}

test "both edges can go, and their waiting data is dropped" {
  var (volume, a, b) = two_files()
  volume.write(a, 12, filler(8))
  volume.write(b, 0, filler(16))
  volume.free_range(a, 10, 12)
  expect volume.waiting_files() == [b] and volume.available_blocks() == 99
  expect volume.read(a, 0, 99) == zeros(20)

  volume.flush_all()
  expect volume.stats().read_requests == 0
  expect volume.stats().delayed == Cost { extents: 1, write_requests: 1, blocks_written: 1 }
  expect volume.stats().immediate == Cost { extents: 1, write_requests: 2, blocks_written: 3 }
}

test "a write of zeros gives nothing back, but the next free does" {
  var (volume, a, _) = two_files()
  volume.write(a, 0, filler(16))
  volume.free_range(a, 0, 15)
  expect volume.available_blocks() == 99
  volume.write(a, 15, zeros(1))
  expect volume.available_blocks() == 99
  volume.free_range(a, 3, 1)
  expect volume.available_blocks() == 100 and volume.waiting_files() == []
  expect volume.read(a, 0, 99) == zeros(16)
}

test "setting the length gives back an edge that's left all zeros" {
  var (volume, a, _) = two_files()
  volume.write(a, 0, filler(16))
  volume.write(a, 24, filler(8))
  volume.flush(a)
  volume.set_length(a, 20)
  expect volume.available_blocks() == 99 and volume.waiting_files() == []
  expect volume.stats().read_requests == 1
  expect volume.read(a, 0, 99) == filler(16) + zeros(4)
}

test "a log of small records that's trimmed never fills the disk" {
  var (volume, a, _) = two_files(disk_blocks: 4)
  log = filler(10_000)
  for i in 0..1000 {
    volume.append(a, log[10 * i..10 * i + 10])
    volume.flush(a)
    if i >= 3 { volume.free_range(a, 10 * (i - 3), 10) }
  }

  expect volume.available_blocks() == 2
  expect volume.read(a, 0, 10_001) == zeros(9970) + log[9970..]
}

test "a file that stops waiting partway through a free starts again at no age" {
  var (volume, a, b) = two_files()
  volume.write(a, 0, filler(16))
  volume.flush(a)
  volume.write(a, 16, filler(16))
  volume.advance(10s)
  volume.write(b, 0, filler(16))
  volume.free_range(a, 8, 24)
  expect volume.waiting_files() == [b, a] and volume.available_blocks() == 98
  volume.advance(20s)
  expect volume.waiting_files() == [b, a]
}

test "the lower edge comes first, which decides whether the file keeps its place" {
  var (volume, a, b) = two_files()
  (stored, waiting, keeps_place) = each((0, 16, true), (16, 12, false))
  volume.write(a, stored, filler(16))
  volume.flush(a)
  volume.write(a, waiting, filler(4))
  volume.write(b, 0, filler(16))
  volume.free_range(a, 12, 8)
  expect volume.available_blocks() == 98
  expect volume.waiting_files() == if keeps_place { [a, b] } else { [b, a] }
}

test "an edge that goes needs no room in a full cache" {
  var (volume, a, b) = two_files(cache_bytes: 16)
  volume.write(a, 4, filler(4))
  volume.write(b, 0, filler(16))
  volume.free_range(a, 4, 4)
  expect volume.waiting_files() == [b] and volume.available_blocks() == 99
  expect volume.stats().delayed.write_requests == 1 and volume.stats().read_requests == 1
}

test "one byte anywhere outside the range keeps a block" {
  var volume = Volume(Options { disk_blocks: 1, block_size: 128 })
  (file, at, byte) = (volume.create(), each(0..128), u8(each(1, 128)))
  volume.write(file, at, [byte])
  if each(true, false) { volume.flush(file) }
  volume.free_range(file, 50, 20)
  is_freed = 50 <= at < 70
  expect volume.available_blocks() == Int(is_freed)
  expect volume.read(file, at, 1) == [if is_freed { 0 } else { byte }]
}

test "a free that's past the end doesn't look at a block of zeros" {
  var (volume, a, _) = two_files()
  volume.write(a, 0, zeros(4))
  volume.flush(a)
  volume.set_aside(a, 4, 12)
  volume.free_range(a, 4, 12)
  volume.set_length(a, 4)
  expect volume.available_blocks() == 99 and volume.stats().read_requests == 0
}

test "the last block that a file can have goes back too" {
  var (volume, a, _) = two_files()
  volume.write(a, Int.max_value() - 1, "x")
  if each(true, false) { volume.flush(a) }
  volume.free_range(a, Int.max_value() - 1, 1)
  expect volume.available_blocks() == 100 and volume.size(a) == Int.max_value()
}

test "a block of zeros stays while other bytes in it are set aside" {
  var (volume, a, b) = two_files(disk_blocks: 10)
  volume.set_aside(a, 0, 160)
  volume.append(a, filler(10))
  if each(true, false) { volume.flush(a) }
  volume.free_range(a, 0, 10)
  expect volume.append(b, "x") fails :no_space(Shortage { needed: 1, available: 0 })

  volume.append(a, filler(10))
  expect volume.read(a, 0, 99) == zeros(10) + filler(10)
  volume.free_range(a, 10, 10)
  expect volume.available_blocks() == 1
}

test "only the bytes that were set aside keep a block, even if it was already written" {
  var (volume, a, _) = two_files()
  volume.write(a, 0, filler(8))
  volume.set_aside(a, 0, 2)
  volume.write(a, 0, zeros(2))
  volume.set_length(a, 2)
  expect volume.available_blocks() == 99
  volume.free_range(a, 0, 2)
  expect volume.available_blocks() == 100
}

test "making room for the lower edge can flush the upper one before it goes" {
  var (volume, a, _) = two_files(cache_bytes: 16)
  volume.write(a, 0, filler(16))
  volume.flush(a)
  volume.append(a, filler(4))
  volume.free_range(a, 8, 12)
  expect volume.stats().delayed.write_requests == 2 and volume.stats().read_requests == 2
  expect volume.available_blocks() == 99 and volume.waiting_blocks == 1
  expect volume.extents(a) == [extent(0, 0, 1)] and volume.read(a, 0, 99) == filler(8) + zeros(12)
}

test "a free that overlaps two earlier ones gives back both of their edges" {
  var (volume, a, _) = two_files()
  volume.write(a, 0, filler(32))
  volume.flush(a)
  volume.free_range(a, 20, 12)
  volume.free_range(a, 0, 14)
  expect volume.available_blocks() == 98 and volume.waiting_blocks == 2

  volume.free_range(a, 10, 12)
  expect volume.available_blocks() == 100 and volume.waiting_files() == []
  expect volume.stats().delayed.write_requests == 1 and volume.stats().read_requests == 2
}
