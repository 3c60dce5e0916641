// Setting space aside, and giving it back.

import delalloc { Cost, Options, Shortage, Volume }
import ./helpers { extent, filler, two_files, zeros }

test "a file that's set aside gets one extent, in whatever order it's written" {
  var (volume, a, _) = two_files()
  volume.set_aside(a, 0, 128)
  expect volume.size(a) == 0 and volume.available_blocks() == 92 and volume.waiting_blocks == 0
  expect volume.waiting_files() == [a] and volume.extents(a) == []
  expect volume.stats().extents_saved() == 0

  for block in [7, 2, 5, 0, 3, 6, 1, 4] {
    volume.write(a, block * 16, filler(16))
    volume.flush(a)
  }

  expect volume.extents(a) == [extent(0, 0, 8)]
  cost = Cost { extents: 1, write_requests: 8, blocks_written: 8 }
  expect volume.stats().delayed == cost and volume.stats().immediate == cost
}

test "space that's set aside is kept for its own file" {
  var (volume, a, b) = two_files(disk_blocks: 10)
  volume.set_aside(a, 0, 128)
  expect volume.write(b, 0, filler(48)) fails :no_space(Shortage { needed: 3, available: 2 })
  volume.write(b, 0, filler(32))
  expect volume.set_aside(a, 120, 24) fails :no_space(Shortage { needed: 1, available: 0 })
  volume.write(a, 0, filler(128))
}

test "an unwritten block is neither sent nor read, and hides a deleted file's bytes" {
  var (volume, a, b) = two_files()
  volume.write(b, 0, filler(64))
  volume.flush(b)
  volume.delete(b)
  volume.set_aside(a, 0, 64)
  volume.advance(30s)
  expect volume.waiting_files() == [] and volume.extents(a) == [extent(0, 0, 4)]
  expect volume.stats().delayed.write_requests == 1

  volume.write(a, 50, "x")
  volume.flush(a)
  expect volume.stats().delayed == Cost { extents: 1, write_requests: 2, blocks_written: 5 }
  expect volume.stats().read_requests == 0
  expect volume.read(a, 0, 64) == zeros(50) + ['x']
  expect volume.stats().read_requests == 1 and volume.stats().blocks_read == 1
}

test "setting aside what a file already has doesn't make it wait" {
  var (volume, a, _) = two_files()
  volume.write(a, 0, filler(20))
  volume.flush(a)
  volume.set_aside(a, 0, 32)
  volume.set_aside(a, 500, 0)
  expect volume.waiting_files() == [] and volume.read(a, 0, 32) == filler(20)
}

test "memory pressure takes a file that has only set space aside in its turn" {
  var (volume, a, b) = two_files(cache_bytes: 16)
  volume.set_aside(a, 0, 48)
  volume.write(b, 0, filler(32))
  expect volume.extents(a) == [extent(0, 0, 3)] and volume.waiting_files() == [b]
}

test "deleting a file gives back what it had set aside" {
  var (volume, a, _) = two_files()
  volume.set_aside(a, 0, 128)
  if each(true, false) { volume.flush(a) }
  volume.delete(a)
  expect volume.available_blocks() == 100 and volume.waiting_files() == []
}

test "a range can need more blocks than any disk has" {
  var volume = Volume(Options { disk_blocks: 1 << 56, block_size: 1 })
  (file, needed, available) = (volume.create(), Int.max_value(), volume.available_blocks())
  expect volume.set_aside(file, 0, needed) fails :no_space(Shortage { needed, available })
}

test "a range that's negative or ends past the largest file is refused" {
  var (volume, a, _) = two_files()
  volume.write(a, 0, filler(20))
  (offset, size) = each(
    (-1, 0),
    (-1, 5),
    (5, -1),
    (0, Int.min_value()),
    (1, Int.max_value()),
    (Int.max_value(), 1),
  )
  expect volume.set_aside(a, offset, size) fails :bad_offset(offset)
  expect volume.free_range(a, offset, size) fails :bad_offset(offset)
  expect volume.available_blocks() == 98 and volume.read(a, 0, 99) == filler(20)
}

test "a free gives back whole blocks, and zeroes the edges" {
  var (volume, a, _) = two_files()
  volume.write(a, 0, filler(80))
  volume.flush(a)
  volume.free_range(a, 8, 48)
  expect volume.stats().read_requests == 2
  expect volume.waiting_blocks == 2 and volume.available_blocks() == 97
  expect volume.extents(a) == [extent(0, 0, 1), extent(3, 3, 2)] and volume.size(a) == 80
  expect volume.read(a, 0, 80) == filler(8) + zeros(48) + filler(80)[56..]

  volume.flush(a)
  cost = Cost { extents: 2, write_requests: 3, blocks_written: 7 }
  expect volume.stats().delayed == cost and volume.stats().immediate == cost
}

test "a file keeps its place until a free leaves it nothing to flush" {
  var (volume, a, b) = two_files()
  volume.write(a, 0, filler(32))
  volume.advance(10s)
  volume.write(b, 0, filler(16))
  volume.free_range(a, 0, 16)
  expect volume.waiting_files() == [a, b]
  volume.free_range(a, 16, 16)
  expect volume.waiting_files() == [b] and volume.available_blocks() == 99
  expect volume.read(a, 0, 99) == zeros(32)

  volume.flush_all()
  expect volume.stats().delayed == Cost { extents: 1, write_requests: 1, blocks_written: 1 }
  expect volume.stats().immediate == Cost { extents: 1, write_requests: 2, blocks_written: 3 }
}

test "a file keeps its age while it has blocks without a position" {
  var (volume, a, _) = two_files()
  volume.write(a, 0, filler(16))
  volume.advance(20s)
  volume.set_aside(a, 16, 32)
  volume.free_range(a, 0, 32)
  expect volume.waiting_files() == [a] and volume.waiting_blocks == 0
  volume.advance(10s)
  expect volume.waiting_files() == [] and volume.extents(a) == [extent(2, 0, 1)]
}

test "a file that a free leaves with only new zeros to flush waits afresh" {
  var (volume, a, b) = two_files()
  volume.write(a, 0, filler(16))
  volume.flush(a)
  volume.write(a, 16, filler(16))
  volume.write(b, 0, filler(16))
  volume.free_range(a, 8, 24)
  expect volume.waiting_files() == [b, a]
}

test "a free leaves alone a hole, an unwritten block and what's past the end" {
  var (volume, a, _) = two_files()
  volume.set_aside(a, 16, 16)
  volume.write(a, 32, filler(4))
  volume.flush(a)
  before = volume.stats()
  volume.free_range(a, 8, 16)
  volume.free_range(a, 36, 12)
  volume.free_range(a, 34, 0)
  expect volume.stats() == before and volume.waiting_files() == []
  expect volume.available_blocks() == 98 and volume.read(a, 0, 99) == zeros(32) + filler(4)
}

test "a free works with a full disk and a cache of one block" {
  var (volume, a, _) = two_files(disk_blocks: 2, cache_bytes: 16)
  volume.write(a, 0, filler(32))
  volume.free_range(a, 15, 2)
  expect volume.read(a, 0, 32) == filler(15) + zeros(2) + filler(32)[17..]
  expect volume.available_blocks() == 0 and volume.stats().immediate.write_requests == 3
}

test "a freed block that's set aside again doesn't show its old bytes" {
  var (volume, a, _) = two_files(disk_blocks: 1)
  volume.write(a, 0, filler(16))
  volume.flush(a)
  volume.free_range(a, 0, 16)
  volume.set_aside(a, 0, 16)
  volume.flush(a)
  expect volume.read(a, 0, 16) == zeros(16)
  volume.write(a, 15, "x")
  expect volume.read(a, 0, 16) == zeros(15) + ['x']
}

test "bytes that were cut off don't come back when the file grows" {
  var (volume, a, _) = two_files(disk_blocks: 5)
  volume.write(a, 0, filler(80))
  volume.flush(a)
  volume.set_length(a, 20)
  expect volume.available_blocks() == 3 and volume.waiting_blocks == 1
  volume.set_length(a, 80)
  expect volume.read(a, 0, 99) == filler(20) + zeros(60) and volume.available_blocks() == 3
}

test "setting the same length gives back what's set aside past the end" {
  var (volume, a, _) = two_files()
  volume.set_aside(a, 0, 160)
  volume.append(a, filler(20))
  volume.flush(a)
  expect volume.extents(a) == [extent(0, 0, 10)] and volume.available_blocks() == 90
  expect volume.stats().delayed.blocks_written == 2

  volume.set_length(a, 20)
  expect volume.extents(a) == [extent(0, 0, 2)] and volume.available_blocks() == 98
  expect volume.waiting_files() == []
}

test "a file that's cut back to a few of its waiting blocks keeps those" {
  var (volume, a, _) = two_files()
  volume.write(a, 0, filler(1600))
  volume.set_length(a, 40)
  expect volume.waiting_blocks == 3
  volume.append(a, filler(40))
  if each(true, false) { volume.flush(a) }
  expect volume.read(a, 0, 99) == filler(40) + filler(40)
}

test "a greater length keeps what's set aside, and a negative one is refused" {
  var (volume, a, _) = two_files()
  volume.set_aside(a, 0, 160)
  volume.set_length(a, 1)
  expect volume.set_length(a, -1) fails :bad_offset(-1)
  expect volume.read(a, 0, 99) == zeros(1) and volume.available_blocks() == 90
}

test "setting the length frees the last block that a file can have" {
  var volume = Volume(Options { disk_blocks: 1, block_size: each(1, 16) })
  file = volume.create()
  volume.write(file, Int.max_value() - 1, "x")
  volume.set_length(file, Int.max_value())
  expect volume.read(file, Int.max_value() - 1, 1) == ['x']
  volume.set_length(file, Int.max_value() - 15)
  expect volume.available_blocks() == 1 and volume.waiting_files() == []
}

test "a whole disk image costs no more than a block" {
  set_time_limit(5s)
  var volume = Volume(Options { disk_blocks: 1 << 40, block_size: 4096, cache_bytes: 64 << 20 })
  a = volume.create()
  volume.set_aside(a, 0, 1 << 50)
  volume.write(a, (1 << 50) - 1, "x")
  expect volume.stats().once_flushed == Cost { extents: 1, write_requests: 1, blocks_written: 1 }
  volume.flush(a)
  expect volume.extents(a) == [extent(0, 0, 1 << 38)] and volume.stats().delayed.blocks_written == 1
  expect volume.read(a, (1 << 50) - 2, 9) == [0, 'x']

  volume.set_length(a, 0)
  expect volume.available_blocks() == 1 << 40
}

test "freeing the middle of the largest file costs no more than its edges" {
  set_time_limit(5s)
  var volume = Volume(Options { disk_blocks: 1 << 56, block_size: 128 })
  (a, last) = (volume.create(), Int.max_value() - 1)
  volume.set_aside(a, 0, Int.max_value())
  volume.write(a, 0, "ab")
  volume.write(a, last - 1, "yz")
  expect volume.available_blocks() == 0
  if each(true, false) { volume.flush(a) }

  volume.free_range(a, 1, last - 1)
  expect volume.available_blocks() == (1 << 56) - 2 and volume.waiting_blocks == 2
  expect volume.read(a, 0, 2) == ['a', 0] and volume.read(a, last - 1, 9) == [0, 'z']
}

test "setting aside over written blocks only needs the holes, and joins them in one extent" {
  var (volume, a, _) = two_files(disk_blocks: 10)
  for offset in [0, 32, 64] { volume.write(a, offset, filler(16)) }
  expect volume.set_aside(a, 0, 176) fails :no_space(Shortage { needed: 8, available: 7 })
  volume.set_aside(a, 0, 160)
  expect volume.available_blocks() == 0

  volume.flush(a)
  stats = volume.stats()
  expect volume.extents(a) == [extent(0, 0, 10)] and stats.delayed.write_requests == 3
  expect stats.immediate.extents == 6 and stats.immediate.write_requests == 3
}
