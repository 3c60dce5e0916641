// Examples of `set_aside`.

import delalloc { Cost, Options, Shortage, Volume }
import ./helpers { extent, filler, two_files, zeros }

test "a file that's set aside gets one extent, in whatever order it's written" {
  var (volume, a, _) = two_files()
  volume.set_aside(a, 0, 128)
  expect volume.size(a) == 0 and volume.available_blocks() == 92 and volume.waiting_blocks == 0
  expect volume.waiting_files() == [a] and volume.extents(a) == []
  expect volume.stats().extents_saved() == 0

  for block in [7, 2, 5, 0, 3, 6, 1, 4] {
    volume.write(a, block * 16, filler(16))
    volume.flush(a)
  }

  expect volume.extents(a) == [extent(0, 0, 8)]
  cost = Cost { extents: 1, write_requests: 8, blocks_written: 8 }
  expect volume.stats().delayed == cost and volume.stats().immediate == cost
}

test "space that's set aside is kept for its own file" {
  var (volume, a, b) = two_files(disk_blocks: 10)
  volume.set_aside(a, 0, 128)
  expect volume.write(b, 0, filler(48)) fails :no_space(Shortage { needed: 3, available: 2 })
  volume.write(b, 0, filler(32))
  expect volume.set_aside(a, 120, 24) fails :no_space(Shortage { needed: 1, available: 0 })
  volume.write(a, 0, filler(128))
}

test "an unwritten block is neither sent nor read, and hides a deleted file's bytes" {
  var (volume, a, b) = two_files()
  volume.write(b, 0, filler(64))
  volume.flush(b)
  volume.delete(b)
  volume.set_aside(a, 0, 64)
  volume.advance(30s)
  expect volume.waiting_files() == [] and volume.extents(a) == [extent(0, 0, 4)]
  expect volume.stats().delayed.write_requests == 1

  volume.write(a, 50, "x")
  volume.flush(a)
  expect volume.stats().delayed == Cost { extents: 1, write_requests: 2, blocks_written: 5 }
  expect volume.stats().read_requests == 0
  expect volume.read(a, 0, 64) == zeros(50) + ['x']
  expect volume.stats().read_requests == 1 and volume.stats().blocks_read == 1
}

test "setting aside what a file already has doesn't make it wait" {
  var (volume, a, _) = two_files()
  volume.write(a, 0, filler(20))
  volume.flush(a)
  volume.set_aside(a, 0, 32)
  volume.set_aside(a, 500, 0)
  expect volume.waiting_files() == [] and volume.read(a, 0, 32) == filler(20)
}

test "memory pressure takes a file that has only set space aside in its turn" {
  var (volume, a, b) = two_files(cache_bytes: 16)
  volume.set_aside(a, 0, 48)
  volume.write(b, 0, filler(32))
  expect volume.extents(a) == [extent(0, 0, 3)] and volume.waiting_files() == [b]
}

test "deleting a file gives back what it had set aside" {
  var (volume, a, _) = two_files()
  volume.set_aside(a, 0, 128)
  if each(true, false) { volume.flush(a) }
  volume.delete(a)
  expect volume.available_blocks() == 100 and volume.waiting_files() == []
}

test "a range can need more blocks than any disk has" {
  var volume = Volume(Options { disk_blocks: 1 << 56, block_size: 1 })
  (file, needed, available) = (volume.create(), Int.max_value(), volume.available_blocks())
  expect volume.set_aside(file, 0, needed) fails :no_space(Shortage { needed, available })
}

test "a range that's negative or ends past the largest file is refused" {
  var (volume, a, _) = two_files()
  volume.write(a, 0, filler(20))
  (offset, size) = each(
    (-1, 0),
    (-1, 5),
    (5, -1),
    (0, Int.min_value()),
    (1, Int.max_value()),
    (Int.max_value(), 1),
  )
  expect volume.set_aside(a, offset, size) fails :bad_offset(offset)
  expect volume.free_range(a, offset, size) fails :bad_offset(offset)
  expect volume.available_blocks() == 98 and volume.read(a, 0, 99) == filler(20)
}

test "setting aside over written blocks only needs the holes, and joins them in one extent" {
  var (volume, a, _) = two_files(disk_blocks: 10)
  for offset in [0, 32, 64] { volume.write(a, offset, filler(16)) }
  expect volume.set_aside(a, 0, 176) fails :no_space(Shortage { needed: 8, available: 7 })
  volume.set_aside(a, 0, 160)
  expect volume.available_blocks() == 0

  volume.flush(a)
  stats = volume.stats()
  expect volume.extents(a) == [extent(0, 0, 10)] and stats.delayed.write_requests == 3
  expect stats.immediate.extents == 6 and stats.immediate.write_requests == 3
}
