// Giving back an unwritten block once none of its bytes are set aside.

import delalloc { Cost, Options, Shortage, Volume }
import ./helpers { extent, filler, two_files }

test "slots that are set aside and freed in turn never fill the disk" {
  var volume = Volume(Options { disk_blocks: 2048 })
  a = volume.create()
  for i in 0..10_000 {
    volume.set_aside(a, 10_000 * i, 10_000)
    volume.free_range(a, 10_000 * i, 10_000)
    expect volume.available_blocks() == 2048 and volume.waiting_files() == []
  }
}

test "an unwritten block goes back with its last set-aside byte, at no cost" {
  var (volume, a, b) = two_files(disk_blocks: 10)
  volume.set_aside(a, 0, 160)
  volume.flush(a)
  volume.free_range(a, 0, 10)
  expect volume.available_blocks() == 0
  volume.free_range(a, 10, 10)
  expect volume.available_blocks() == 1 and volume.extents(a) == [extent(1, 1, 9)]

  for offset in 20..160 by 10 { volume.free_range(a, offset, 10) }
  (stats, nothing) = (volume.stats(), Cost { extents: 0, write_requests: 0, blocks_written: 0 })
  expect volume.available_blocks() == 10 and volume.waiting_blocks == 0
  expect stats.delayed == nothing and stats.immediate == nothing and stats.read_requests == 0
  volume.write(b, 0, filler(160))
}

test "an unwritten block stays while other bytes in it are set aside" {
  var (volume, a, b) = two_files(disk_blocks: 1)
  volume.set_aside(a, 0, 4)
  volume.set_aside(a, 8, 4)
  volume.free_range(a, 0, 4)
  expect volume.write(b, 0, "x") fails :no_space(Shortage { needed: 1, available: 0 })
  volume.write(a, 8, filler(4))
}

test "setting the length gives back an unwritten edge" {
  var (volume, a, _) = two_files()
  volume.set_length(a, 20)
  volume.set_aside(a, 20, 40)
  expect volume.available_blocks() == 97
  volume.set_length(a, 20)
  expect volume.available_blocks() == 100 and volume.waiting_files() == [] and volume.size(a) == 20
}

test "an unwritten edge goes before a written one is looked at" {
  var (volume, a, b) = two_files()
  volume.write(a, 0, filler(16))
  volume.flush(a)
  volume.set_aside(a, 16, 8)
  volume.advance(10s)
  volume.write(b, 0, filler(16))
  expect volume.waiting_files() == [a, b]

  volume.free_range(a, 8, 16)
  expect volume.waiting_files() == [b, a] and volume.available_blocks() == 98
  expect volume.waiting_blocks == 2 and volume.stats().read_requests == 1
}

test "the last block that a file can have goes back unwritten" {
  var volume = Volume(Options { disk_blocks: 1, block_size: each(1, 2, 16) })
  (a, last) = (volume.create(), Int.max_value() - 1)
  volume.set_length(a, last)
  volume.set_aside(a, last, 1)
  if each(true, false) { volume.free_range(a, last, 1) } else { volume.set_length(a, last) }
  expect volume.available_blocks() == 1 and volume.waiting_files() == []
}
