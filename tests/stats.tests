// The comparison with immediate placement.

import delalloc { Cost }
import ./helpers { extent, filler, two_files }

test "the statistics show what waiting saved" {
  var (volume, a, b) = two_files(block_size: 4)
  temporary = volume.create()
  for _ in 0..6 {
    for file in [a, b, temporary] { volume.append(file, "xx") }
  }

  volume.delete(temporary)
  volume.flush_all()
  _ = volume.read(a, 0, 12)
  stats = volume.stats()
  expect stats.delayed == Cost { extents: 2, write_requests: 1, blocks_written: 6 }
  expect stats.immediate == Cost { extents: 6, write_requests: 18, blocks_written: 18 }
  expect stats.extents_saved() == 4 and stats.requests_saved() == 17
  expect stats.read_requests == 1 and stats.blocks_read == 3
}

test "one write to one file saves nothing" {
  var (volume, file, _) = two_files(block_size: 4)
  volume.append(file, "all at once")
  volume.flush_all()
  expect volume.stats().delayed == volume.stats().immediate
}

test "a write that's still waiting hasn't saved its own extent and request" {
  var (volume, file, _) = two_files(block_size: 4)
  volume.append(file, "tiny")
  stats = volume.stats()
  expect (stats.extents_saved(), stats.requests_saved()) == (0, 0)
}

test "an immediate write takes a request for each extent that it touches" {
  var (volume, a, b) = two_files(block_size: 4)
  for file in [a, b, a] { volume.append(file, "xxxx") }
  volume.write(a, 0, "0123456789")  // The new block carries on from the second extent.
  expect volume.stats().immediate == Cost { extents: 3, write_requests: 5, blocks_written: 6 }
}

test "waiting can cost an extent, if another file is flushed in between" {
  var (volume, a, b) = two_files()
  volume.write(a, 0, filler(16))
  volume.flush(a)
  volume.append(a, filler(16))
  volume.write(b, 0, filler(16))
  volume.flush(b)
  expect (volume.stats().extents_saved(), volume.stats().requests_saved()) == (-1, 0)

  volume.flush_all()
  expect (volume.stats().extents_saved(), volume.stats().requests_saved()) == (-1, 0)
  expect volume.extents(a) == [extent(0, 0, 1), extent(1, 2, 1)]
}

test "a write larger than the cache can cost a request, and each read of it is counted" {
  var (volume, a, _) = two_files(cache_bytes: 47)
  volume.write(a, 0, filler(48))
  stats = volume.stats()
  expect volume.waiting_blocks == 1 and stats.requests_saved() == -1
  expect stats.delayed.write_requests == 1 and stats.delayed.blocks_written == 2

  for _ in 0..2 { expect volume.read(a, 0, 48) == filler(48) }
  expect volume.stats().read_requests == 2 and volume.stats().blocks_read == 4
}
