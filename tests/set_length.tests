// Cutting a file back, and growing it, with `set_length`.

import delalloc { Options, Volume }
import ./helpers { extent, filler, two_files, zeros }

test "bytes that were cut off don't come back when the file grows" {
  var (volume, a, _) = two_files(disk_blocks: 5)
  volume.write(a, 0, filler(80))
  volume.flush(a)
  volume.set_length(a, 20)
  expect volume.available_blocks() == 3 and volume.waiting_blocks == 1
  volume.set_length(a, 80)
  expect volume.read(a, 0, 99) == filler(20) + zeros(60) and volume.available_blocks() == 3
}

test "setting the same length gives back what's set aside past the end" {
  var (volume, a, _) = two_files()
  volume.set_aside(a, 0, 160)
  volume.append(a, filler(20))
  volume.flush(a)
  expect volume.extents(a) == [extent(0, 0, 10)] and volume.available_blocks() == 90
  expect volume.stats().delayed.blocks_written == 2

  volume.set_length(a, 20)
  expect volume.extents(a) == [extent(0, 0, 2)] and volume.available_blocks() == 98
  expect volume.waiting_files() == []
}

test "a file that's cut back to a few of its waiting blocks keeps those" {
  var (volume, a, _) = two_files()
  volume.write(a, 0, filler(1600))
  volume.set_length(a, 40)
  expect volume.waiting_blocks == 3
  volume.append(a, filler(40))
  if each(true, false) { volume.flush(a) }
  expect volume.read(a, 0, 99) == filler(40) + filler(40)
}

test "a greater length keeps what's set aside, and a negative one is refused" {
  var (volume, a, _) = two_files()
  volume.set_aside(a, 0, 160)
  volume.set_length(a, 1)
  expect volume.set_length(a, -1) fails :bad_offset(-1)
  expect volume.read(a, 0, 99) == zeros(1) and volume.available_blocks() == 90
}

test "setting the length gives back an edge that's left all zeros" {
  var (volume, a, _) = two_files()
  volume.write(a, 0, filler(16))
  volume.write(a, 24, filler(8))
  volume.flush(a)
  volume.set_length(a, 20)
  expect volume.available_blocks() == 99 and volume.waiting_files() == []
  expect volume.stats().read_requests == 1
  expect volume.read(a, 0, 99) == filler(16) + zeros(4)
}

test "only the bytes that were set aside keep a block, even if it was already written" {
  var (volume, a, _) = two_files()
  volume.write(a, 0, filler(8))
  volume.set_aside(a, 0, 2)
  volume.write(a, 0, zeros(2))
  volume.set_length(a, 2)
  expect volume.available_blocks() == 99
  volume.free_range(a, 0, 2)
  expect volume.available_blocks() == 100
}

test "setting the length gives back an unwritten edge" {
  var (volume, a, _) = two_files()
  volume.set_length(a, 20)
  volume.set_aside(a, 20, 40)
  expect volume.available_blocks() == 97
  volume.set_length(a, 20)
  expect volume.available_blocks() == 100 and volume.waiting_files() == [] and volume.size(a) == 20
}

test "setting the length frees the last block that a file can have" {
  var volume = Volume(Options { disk_blocks: 1, block_size: each(1, 16) })
  file = volume.create()
  volume.write(file, Int.max_value() - 1, "x")
  volume.set_length(file, Int.max_value())
  expect volume.read(file, Int.max_value() - 1, 1) == ['x']
  volume.set_length(file, Int.max_value() - 15)
  expect volume.available_blocks() == 1 and volume.waiting_files() == []
}
