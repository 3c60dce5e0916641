// A call's time doesn't go by its range's length, or by the blocks that a file already has. Each of
// these tests would take minutes or more if it did.

import delalloc { Cost, FileId, Options, Volume }
import ./helpers { extent, filler }

test "a whole disk image costs no more than a block" {
  set_time_limit(5s)
  var volume = Volume(Options { disk_blocks: 1 << 40, block_size: 4096, cache_bytes: 64 << 20 })
  a = volume.create()
  volume.set_aside(a, 0, 1 << 50)
  volume.write(a, (1 << 50) - 1, "x")
  expect volume.stats().once_flushed == Cost { extents: 1, write_requests: 1, blocks_written: 1 }
  volume.flush(a)
  expect volume.extents(a) == [extent(0, 0, 1 << 38)] and volume.stats().delayed.blocks_written == 1
  expect volume.read(a, (1 << 50) - 2, 9) == [0, 'x']

  volume.set_length(a, 0)
  expect volume.available_blocks() == 1 << 40
}

test "freeing the middle of the largest file costs no more than its edges" {
  set_time_limit(5s)
  var volume = Volume(Options { disk_blocks: 1 << 56, block_size: 128 })
  (a, last) = (volume.create(), Int.max_value() - 1)
  volume.set_aside(a, 0, Int.max_value())
  volume.write(a, 0, "ab")
  volume.write(a, last - 1, "yz")
  expect volume.available_blocks() == 0
  if each(true, false) { volume.flush(a) }

  volume.free_range(a, 1, last - 1)
  expect volume.available_blocks() == (1 << 56) - 2 and volume.waiting_blocks == 2
  expect volume.read(a, 0, 2) == ['a', 0] and volume.read(a, last - 1, 9) == [0, 'z']
}

test "files that grow in turns can set aside from offset 0 each time" {
  set_time_limit(60s)
  var volume = Volume(Options { disk_blocks: 1 << 40 })
  (a, b, page) = (volume.create(), volume.create(), filler(4096))
  for i in 0..32_768 {
    for file in [a, b] {
      volume.set_aside(file, 0, 4096 * (i + 1))
      volume.append(file, page)
    }
  }

  volume.flush_all()
  stats = volume.stats()
  expect (stats.delayed.extents, stats.delayed.write_requests) == (7, 8)
  expect (stats.immediate.extents, stats.immediate.write_requests) == (65_536, 65_536)
}

const blocks = 30_000

type Growth = written | written_backward | set_aside | half_written

// A file of 16-byte blocks that has grown in turns with another, so that immediate placement has an
// extent for each block. If it was flushed as it grew, so has the disk.
fn scattered(growth: Growth, is_flushed: Bool) -> (Volume, FileId) {
  var volume = Volume(Options { disk_blocks: 4 * blocks, block_size: 16 })
  (a, b, page) = (volume.create(), volume.create(), filler(16))
  for i in 0..blocks {
    offset = 16 * if growth == :written_backward { blocks - 1 - i } else { i }
    is_written = growth != :set_aside and (growth != :half_written or i % 2 == 0)
    for file in [a, b] {
      if is_written { volume.write(file, offset, page) } else { volume.set_aside(file, offset, 16) }
    }

    if is_flushed { volume.flush_all() }
  }

  expect volume.stats().immediate.extents == 2 * blocks
  (volume, a)
}

type Call = nothing_new | new_at_end | new_inside | refused

test "a scattered file's blocks add no time, whatever else the call does" {
  set_time_limit(60s)
  var (volume, a) = scattered(each(Growth.all), each(true, false))
  for call in Call.all {
    for i in 0..blocks / 2 {
      match call {
        :nothing_new => volume.set_aside(a, i, 16 * blocks - 2 * i)
        :new_at_end => volume.set_aside(a, 0, 16 * (blocks + i + 1))
        :new_inside => {
          volume.free_range(a, 16 * i, 16)
          volume.set_aside(a, 0, 16 * blocks)
        }
        :refused => expect volume.set_aside(a, 0, 1 << 40) fails :no_space(_)
      }
    }
  }

  expect volume.available_blocks() == 2 * blocks - blocks / 2
}
