// Examples of `free_range`. First come whole blocks, and edges that are zeroed.

import delalloc { Cost, Options, Shortage, Volume }
import ./helpers { extent, filler, two_files, zeros }

test "a free gives back whole blocks, and zeroes the edges" {
  var (volume, a, _) = two_files()
  volume.write(a, 0, filler(80))
  volume.flush(a)
  volume.free_range(a, 8, 48)
  expect volume.stats().read_requests == 2
  expect volume.waiting_blocks == 2 and volume.available_blocks() == 97
  expect volume.extents(a) == [extent(0, 0, 1), extent(3, 3, 2)] and volume.size(a) == 80
  expect volume.read(a, 0, 80) == filler(8) + zeros(48) + filler(80)[56..]

  volume.flush(a)
  cost = Cost { extents: 2, write_requests: 3, blocks_written: 7 }
  expect volume.stats().delayed == cost and volume.stats().immediate == cost
}

test "a free leaves alone a hole, a block that's still partly set aside and what's past the end" {
  var (volume, a, _) = two_files()
  volume.set_aside(a, 16, 16)
  volume.write(a, 32, filler(4))
  volume.flush(a)
  before = volume.stats()
  volume.free_range(a, 8, 16)
  volume.free_range(a, 36, 12)
  volume.free_range(a, 34, 0)
  expect volume.stats() == before and volume.waiting_files() == []
  expect volume.available_blocks() == 98 and volume.read(a, 0, 99) == zeros(32) + filler(4)
}

test "a free works with a full disk and a cache of one block" {
  var (volume, a, _) = two_files(disk_blocks: 2, cache_bytes: 16)
  volume.write(a, 0, filler(32))
  volume.free_range(a, 15, 2)
  expect volume.read(a, 0, 32) == filler(15) + zeros(2) + filler(32)[17..]
  expect volume.available_blocks() == 0 and volume.stats().immediate.write_requests == 3
}

test "a freed block that's set aside again doesn't show its old bytes" {
  var (volume, a, _) = two_files(disk_blocks: 1)
  volume.write(a, 0, filler(16))
  volume.flush(a)
  volume.free_range(a, 0, 16)
  volume.set_aside(a, 0, 16)
  volume.flush(a)
  expect volume.read(a, 0, 16) == zeros(16)
  volume.write(a, 15, "x")
  expect volume.read(a, 0, 16) == zeros(15) + ['x']
}

// A written edge goes back if it would be left all zeros.

test "a block goes back once its last bytes are freed" {
  var (volume, a, _) = two_files()
  volume.write(a, 0, filler(48))
  volume.flush(a)
  volume.free_range(a, 0, 10)
  expect volume.available_blocks() == 97 and volume.waiting_blocks == 1
  expect volume.stats().read_requests == 1

  volume.free_range(a, 10, 10)
  expect volume.available_blocks() == 98 and volume.waiting_blocks == 1
  expect volume.stats().read_requests == 2 and volume.extents(a) == [extent(1, 1, 2)]

  volume.flush(a)
  expect volume.stats().delayed == Cost { extents: 1, write_requests: 2, blocks_written: 4 }
  expect volume.stats().immediate == Cost { extents: 1, write_requests: 3, blocks_written: 5 }
  expect volume.read(a, 0, 99) == zeros(20) + filler(48)[20..]
}

test "bytes past the end count as zeros, and the size stays" {
  var (volume, a, _) = two_files()
  volume.write(a, 0, filler(20))
  volume.flush(a)
  volume.free_range(a, 16, 4)
  expect volume.size(a) == 20 and volume.available_blocks() == 99 and volume.waiting_files() == []
  stats = volume.stats()
  expect stats.read_requests == 1
  expect stats.delayed.write_requests == 1 and stats.immediate.write_requests == 1

  volume.append(a, "x")
  expect volume.available_blocks() == 98
  expect volume.read(a, 0, 99) == filler(16) + zeros(4) + ['x']
}

test "both edges can go, and their waiting data is dropped" {
  var (volume, a, b) = two_files()
  volume.write(a, 12, filler(8))
  volume.write(b, 0, filler(16))
  volume.free_range(a, 10, 12)
  expect volume.waiting_files() == [b] and volume.available_blocks() == 99
  expect volume.read(a, 0, 99) == zeros(20)

  volume.flush_all()
  expect volume.stats().read_requests == 0
  expect volume.stats().delayed == Cost { extents: 1, write_requests: 1, blocks_written: 1 }
  expect volume.stats().immediate == Cost { extents: 1, write_requests: 2, blocks_written: 3 }
}

test "a write of zeros gives nothing back, but the next free does" {
  var (volume, a, _) = two_files()
  volume.write(a, 0, filler(16))
  volume.free_range(a, 0, 15)
  expect volume.available_blocks() == 99
  volume.write(a, 15, zeros(1))
  expect volume.available_blocks() == 99
  volume.free_range(a, 3, 1)
  expect volume.available_blocks() == 100 and volume.waiting_files() == []
  expect volume.read(a, 0, 99) == zeros(16)
}

test "a log of small records that's trimmed never fills the disk" {
  var (volume, a, _) = two_files(disk_blocks: 4)
  log = filler(10_000)
  for i in 0..1000 {
    volume.append(a, log[10 * i..10 * i + 10])
    volume.flush(a)
    if i >= 3 { volume.free_range(a, 10 * (i - 3), 10) }
  }

  expect volume.available_blocks() == 2
  expect volume.read(a, 0, 10_001) == zeros(9970) + log[9970..]
}

test "an edge that goes needs no room in a full cache" {
  var (volume, a, b) = two_files(cache_bytes: 16)
  volume.write(a, 4, filler(4))
  volume.write(b, 0, filler(16))
  volume.free_range(a, 4, 4)
  expect volume.waiting_files() == [b] and volume.available_blocks() == 99
  expect volume.stats().delayed.write_requests == 1 and volume.stats().read_requests == 1
}

test "making room for the lower edge can flush the upper one before it goes" {
  var (volume, a, _) = two_files(cache_bytes: 16)
  volume.write(a, 0, filler(16))
  volume.flush(a)
  volume.append(a, filler(4))
  volume.free_range(a, 8, 12)
  expect volume.stats().delayed.write_requests == 2 and volume.stats().read_requests == 2
  expect volume.available_blocks() == 99 and volume.waiting_blocks == 1
  expect volume.extents(a) == [extent(0, 0, 1)] and volume.read(a, 0, 99) == filler(8) + zeros(12)
}

test "a free that overlaps two earlier ones gives back both of their edges" {
  var (volume, a, _) = two_files()
  volume.write(a, 0, filler(32))
  volume.flush(a)
  volume.free_range(a, 20, 12)
  volume.free_range(a, 0, 14)
  expect volume.available_blocks() == 98 and volume.waiting_blocks == 2

  volume.free_range(a, 10, 12)
  expect volume.available_blocks() == 100 and volume.waiting_files() == []
  expect volume.stats().delayed.write_requests == 1 and volume.stats().read_requests == 2
}

test "one byte anywhere outside the range keeps a block" {
  var volume = Volume(Options { disk_blocks: 1, block_size: 128 })
  (file, at, byte) = (volume.create(), each(0..128), u8(each(1, 128)))
  volume.write(file, at, [byte])
  if each(true, false) { volume.flush(file) }
  volume.free_range(file, 50, 20)
  is_freed = 50 <= at < 70
  expect volume.available_blocks() == Int(is_freed)
  expect volume.read(file, at, 1) == [if is_freed { 0 } else { byte }]
}

test "the last block that a file can have goes back too" {
  var (volume, a, _) = two_files()
  volume.write(a, Int.max_value() - 1, "x")
  if each(true, false) { volume.flush(a) }
  volume.free_range(a, Int.max_value() - 1, 1)
  expect volume.available_blocks() == 100 and volume.size(a) == Int.max_value()
}

// An unwritten edge goes back once none of its bytes are set aside.

test "slots that are set aside and freed in turn never fill the disk" {
  var volume = Volume(Options { disk_blocks: 2048 })
  a = volume.create()
  for i in 0..10_000 {
    volume.set_aside(a, 10_000 * i, 10_000)
    volume.free_range(a, 10_000 * i, 10_000)
    expect volume.available_blocks() == 2048 and volume.waiting_files() == []
  }
}

test "an unwritten block goes back with its last set-aside byte, at no cost" {
  var (volume, a, b) = two_files(disk_blocks: 10)
  volume.set_aside(a, 0, 160)
  volume.flush(a)
  volume.free_range(a, 0, 10)
  expect volume.available_blocks() == 0
  volume.free_range(a, 10, 10)
  expect volume.available_blocks() == 1 and volume.extents(a) == [extent(1, 1, 9)]

  for offset in 20..160 by 10 { volume.free_range(a, offset, 10) }
  (stats, nothing) = (volume.stats(), Cost { extents: 0, write_requests: 0, blocks_written: 0 })
  expect volume.available_blocks() == 10 and volume.waiting_blocks == 0
  expect stats.delayed == nothing and stats.immediate == nothing and stats.read_requests == 0
  volume.write(b, 0, filler(160))
}

test "an unwritten block stays while other bytes in it are set aside" {
  var (volume, a, b) = two_files(disk_blocks: 1)
  volume.set_aside(a, 0, 4)
  volume.set_aside(a, 8, 4)
  volume.free_range(a, 0, 4)
  expect volume.write(b, 0, "x") fails :no_space(Shortage { needed: 1, available: 0 })
  volume.write(a, 8, filler(4))
}

test "the last block that a file can have goes back unwritten" {
  var volume = Volume(Options { disk_blocks: 1, block_size: each(1, 2, 16) })
  (a, last) = (volume.create(), Int.max_value() - 1)
  volume.set_length(a, last)
  volume.set_aside(a, last, 1)
  if each(true, false) { volume.free_range(a, last, 1) } else { volume.set_length(a, last) }
  expect volume.available_blocks() == 1 and volume.waiting_files() == []
}

// A block of zeros is spared while any of its bytes are set aside.

test "a block of zeros stays while other bytes in it are set aside" {
  var (volume, a, b) = two_files(disk_blocks: 10)
  volume.set_aside(a, 0, 160)
  volume.append(a, filler(10))
  if each(true, false) { volume.flush(a) }
  volume.free_range(a, 0, 10)
  expect volume.append(b, "x") fails :no_space(Shortage { needed: 1, available: 0 })

  volume.append(a, filler(10))
  expect volume.read(a, 0, 99) == zeros(10) + filler(10)
  volume.free_range(a, 10, 10)
  expect volume.available_blocks() == 1
}

test "a free that's past the end doesn't look at a block of zeros" {
  var (volume, a, _) = two_files()
  volume.write(a, 0, zeros(4))
  volume.flush(a)
  volume.set_aside(a, 4, 12)
  volume.free_range(a, 4, 12)
  volume.set_length(a, 4)
  expect volume.available_blocks() == 99 and volume.stats().read_requests == 0
}

test "a block that stayed for what's set aside past the end goes when that's freed" {
  var (volume, a, _) = two_files()
  volume.set_aside(a, 0, 16)
  volume.append(a, filler(10))
  volume.free_range(a, 0, 10)
  if each(true, false) { volume.flush(a) }
  volume.free_range(a, 12, 4)
  expect volume.available_blocks() == 99
  if each(true, false) { volume.free_range(a, 10, 2) } else { volume.set_length(a, 10) }
  expect volume.available_blocks() == 100 and volume.size(a) == 10
}

test "a block that stayed is only looked at once more, if it has been written again" {
  var (volume, a, _) = two_files()
  volume.set_aside(a, 0, 16)
  volume.append(a, filler(10))
  volume.free_range(a, 0, 10)
  has_gone = each(true, false)
  if has_gone { volume.free_range(a, 0, 16) }
  volume.append(a, "x")
  volume.flush(a)
  volume.set_length(a, 11)
  volume.set_length(a, 11)
  expect volume.stats().read_requests == Int(not has_gone)
  expect volume.available_blocks() == 99 and volume.waiting_files() == []
}

test "a block that stayed still goes once the file has grown past it" {
  var (volume, a, _) = two_files()
  volume.set_aside(a, 0, 16)
  volume.append(a, filler(10))
  volume.free_range(a, 0, 10)
  volume.set_length(a, 40)
  volume.flush(a)
  expect volume.available_blocks() == 99

  volume.free_range(a, 10, 6)
  expect volume.available_blocks() == 100 and volume.waiting_files() == []
  expect volume.size(a) == 40 and volume.stats().read_requests == 1
}

// What a free does to the file's place in the flush order.

test "a file keeps its place until a free leaves it nothing to flush" {
  var (volume, a, b) = two_files()
  volume.write(a, 0, filler(32))
  volume.advance(10s)
  volume.write(b, 0, filler(16))
  volume.free_range(a, 0, 16)
  expect volume.waiting_files() == [a, b]
  volume.free_range(a, 16, 16)
  expect volume.waiting_files() == [b] and volume.available_blocks() == 99
  expect volume.read(a, 0, 99) == zeros(32)

  volume.flush_all()
  expect volume.stats().delayed == Cost { extents: 1, write_requests: 1, blocks_written: 1 }
  expect volume.stats().immediate == Cost { extents: 1, write_requests: 2, blocks_written: 3 }
}

test "a file keeps its age while it has blocks without a position" {
  var (volume, a, _) = two_files()
  volume.write(a, 0, filler(16))
  volume.advance(20s)
  volume.set_aside(a, 16, 32)
  volume.free_range(a, 0, 32)
  expect volume.waiting_files() == [a] and volume.waiting_blocks == 0
  volume.advance(10s)
  expect volume.waiting_files() == [] and volume.extents(a) == [extent(2, 0, 1)]
}

test "a file that stops waiting partway through a free starts again at no age" {
  var (volume, a, b) = two_files()
  volume.write(a, 0, filler(16))
  volume.flush(a)
  volume.write(a, 16, filler(16))
  volume.advance(10s)
  volume.write(b, 0, filler(16))
  volume.free_range(a, 8, 24)
  expect volume.waiting_files() == [b, a] and volume.available_blocks() == 98
  volume.advance(20s)
  expect volume.waiting_files() == [b, a]
}

test "the lower edge comes first, which decides whether the file keeps its place" {
  var (volume, a, b) = two_files()
  (stored, waiting, keeps_place) = each((0, 16, true), (16, 12, false))
  volume.write(a, stored, filler(16))
  volume.flush(a)
  volume.write(a, waiting, filler(4))
  volume.write(b, 0, filler(16))
  volume.free_range(a, 12, 8)
  expect volume.available_blocks() == 98
  expect volume.waiting_files() == if keeps_place { [a, b] } else { [b, a] }
}

test "an unwritten edge goes before a written one is looked at" {
  var (volume, a, b) = two_files()
  volume.write(a, 0, filler(16))
  volume.flush(a)
  volume.set_aside(a, 16, 8)
  volume.advance(10s)
  volume.write(b, 0, filler(16))
  expect volume.waiting_files() == [a, b]

  volume.free_range(a, 8, 16)
  expect volume.waiting_files() == [b, a] and volume.available_blocks() == 98
  expect volume.waiting_blocks == 2 and volume.stats().read_requests == 1
}
