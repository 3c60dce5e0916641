// The comparison with immediate placement.

import ./helpers { extent, filler, two_files }

test "waiting can cost an extent, if another file is flushed in between" {
  var (volume, a, b) = two_files()
  volume.write(a, 0, filler(16))
  volume.flush(a)
  volume.append(a, filler(16))
  volume.write(b, 0, filler(16))
  volume.flush(b)
  expect (volume.stats().extents_saved(), volume.stats().requests_saved()) == (-1, 0)

  volume.flush_all()
  expect (volume.stats().extents_saved(), volume.stats().requests_saved()) == (-1, 0)
  expect volume.extents(a) == [extent(0, 0, 1), extent(1, 2, 1)]
}

test "a write larger than the cache can cost a request, and each read of it is counted" {
  var (volume, a, _) = two_files(cache_bytes: 47)
  volume.write(a, 0, filler(48))
  stats = volume.stats()
  expect volume.waiting_blocks == 1 and stats.requests_saved() == -1
  expect stats.delayed.write_requests == 1 and stats.delayed.blocks_written == 2

  for _ in 0..2 { expect volume.read(a, 0, 48) == filler(48) }
  expect volume.stats().read_requests == 2 and volume.stats().blocks_read == 4
}
