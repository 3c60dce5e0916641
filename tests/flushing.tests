// When files are flushed, and where their blocks go.

import ./helpers { dotted, extent, two_files }

test "files that grow in turns each get one extent, and share one request" {
  var (volume, a, b) = two_files(block_size: 4)
  for _ in 0..6 {
    volume.append(a, "aa")
    volume.append(b, "bb")
  }

  expect volume.extents(a) == [] and volume.available_blocks() == 94
  volume.flush_all()
  expect volume.extents(a) == [extent(0, 0, 3)]
  expect volume.extents(b) == [extent(0, 3, 3)]
  expect volume.stats().delayed.write_requests == 1
}

test "an accepted write is placed even if the free space is in crumbs" {
  var (volume, _, _) = two_files(disk_blocks: 6, block_size: 4)
  files = List.filled_by(6, _ => volume.create())
  for file in files { volume.append(file, "old!") }
  volume.flush_all()
  for i in 0..6 by 2 { volume.delete(files[i]) }

  file = volume.create()
  volume.append(file, "0123456789")
  volume.flush_all()
  expect volume.extents(file).size == 3 and dotted(volume.read(file, 0, 99)) == "0123456789"
}

test "a file deleted before any flush causes no writes, and its reservation comes back" {
  var (volume, file, _) = two_files(block_size: 4)
  volume.append(file, "temporary")
  volume.delete(file)
  volume.flush_all()
  expect volume.stats().delayed.write_requests == 0 and volume.available_blocks() == 100
}

test "memory pressure flushes the file that has waited longest, and no other" {
  var (volume, young, oldest) = two_files(cache_bytes: 16, block_size: 4)
  middle = volume.create()
  volume.append(oldest, "oooo")
  volume.append(middle, "mmmm")
  volume.append(oldest, "o")  // This doesn't make it any younger.
  volume.append(young, "yyyy")
  expect volume.waiting_files() == [oldest, middle, young]
    and volume.stats().delayed.write_requests == 0

  volume.append(young, "y")
  expect volume.waiting_files() == [middle, young] and volume.waiting_blocks == 3
  expect volume.extents(oldest) == [extent(0, 0, 2)]

  volume.append(oldest, "o")
  expect volume.waiting_files() == [middle, young, oldest]
}

test "memory pressure frees an eighth of the cache, so small files share a request" {
  var (volume, _, _) = two_files(cache_bytes: 160, block_size: 4)
  files = List.filled_by(41, _ => volume.create())
  for file in files { volume.append(file, "tiny") }
  expect volume.waiting_files() == files[5..] and volume.stats().delayed.write_requests == 1
}

test "deleting a waiting file makes room in memory" {
  var (volume, kept, temporary) = two_files(cache_bytes: 8, block_size: 4)
  volume.append(kept, "kkkk")
  volume.append(temporary, "tttt")
  volume.delete(temporary)
  volume.append(kept, "kkkk")
  expect volume.waiting_files() == [kept] and volume.stats().delayed.write_requests == 0
}

test "a write larger than the cache goes in a run that fits all of it" {
  var (volume, gap, fence) = two_files(cache_bytes: 8, block_size: 4)
  file = volume.create()
  volume.append(gap, "12345678")
  volume.append(fence, "|")
  volume.flush_all()
  volume.delete(gap)

  volume.append(file, "abcdefghijklmnopqrstuvwxyz")
  expect volume.waiting_blocks == 1
    and dotted(volume.read(file, 0, 99)) == "abcdefghijklmnopqrstuvwxyz"
  volume.flush_all()
  expect volume.extents(file) == [extent(0, 3, 7)]
}

test "a refused write doesn't push other files out of memory" {
  var (volume, a, b) = two_files(disk_blocks: 3, cache_bytes: 4, block_size: 4)
  volume.append(a, "a")
  expect volume.append(b, "bbbbbbbbb") fails :no_space(_)
  expect volume.waiting_files() == [a]
}

test "a file is flushed as it reaches the age limit, counted from its first waiting write" {
  var (volume, early, late) = two_files(block_size: 4)
  volume.advance(1h)  // An empty file isn't waiting.
  volume.append(early, "e")
  volume.advance(10s)
  volume.append(late, "l")
  volume.append(early, "eeee")

  volume.advance(20s - 1us)
  expect volume.waiting_files() == [early, late]
  volume.advance(1us)
  expect volume.waiting_files() == [late]

  volume.append(early, "e")
  volume.advance(10s)
  expect volume.waiting_files() == [early]
}

test "files that come of age together share a request" {
  var (volume, _, _) = two_files(block_size: 4)
  for _ in 0..50 { volume.append(volume.create(), "tiny") }
  volume.advance(30s)
  expect volume.stats().delayed.write_requests == 1 and volume.stats().delayed.blocks_written == 50
}

test "files still age after the longest times" {
  var (volume, file, _) = two_files(block_size: 4)
  for _ in 0..20 { volume.advance(Duration.from_seconds(Int.max_value())) }
  volume.append(file, "a")
  volume.advance(29s)
  expect volume.waiting_blocks == 1
  volume.advance(1s)
  expect volume.waiting_blocks == 0
}
