// The blocks that a file already has add no time to setting aside. Each of these tests would take
// minutes if they did.

import delalloc { FileId, Options, Volume }
import ./helpers { filler }

test "files that grow in turns can set aside from offset 0 each time" {
  set_time_limit(60s)
  var volume = Volume(Options { disk_blocks: 1 << 40 })
  (a, b, page) = (volume.create(), volume.create(), filler(4096))
  for i in 0..32_768 {
    for file in [a, b] {
      volume.set_aside(file, 0, 4096 * (i + 1))
      volume.append(file, page)
    }
  }

  volume.flush_all()
  stats = volume.stats()
  expect (stats.delayed.extents, stats.delayed.write_requests) == (7, 8)
  expect (stats.immediate.extents, stats.immediate.write_requests) == (65_536, 65_536)
}

const blocks = 30_000

type Growth = written | written_backward | set_aside | half_written

// A file of 16-byte blocks that has grown in turns with another, so that immediate placement has an
// extent for each block. If it was flushed as it grew, so has the disk.
fn scattered(growth: Growth, is_flushed: Bool) -> (Volume, FileId) {
  var volume = Volume(Options { disk_blocks: 4 * blocks, block_size: 16 })
  (a, b, page) = (volume.create(), volume.create(), filler(16))
  for i in 0..blocks {
    offset = 16 * if growth == :written_backward { blocks - 1 - i } else { i }
    is_written = growth != :set_aside and (growth != :half_written or i % 2 == 0)
    for file in [a, b] {
      if is_written { volume.write(file, offset, page) } else { volume.set_aside(file, offset, 16) }
    }

    if is_flushed { volume.flush_all() }
  }

  expect volume.stats().immediate.extents == 2 * blocks
  (volume, a)
}

type Call = nothing_new | new_at_end | new_inside | refused

test "a scattered file's blocks add no time, whatever else the call does" {
  set_time_limit(60s)
  var (volume, a) = scattered(each(Growth.all), each(true, false))
  for call in Call.all {
    for i in 0..blocks / 2 {
      match call {
        :nothing_new => volume.set_aside(a, i, 16 * blocks - 2 * i)
        :new_at_end => volume.set_aside(a, 0, 16 * (blocks + i + 1))
        :new_inside => {
          volume.free_range(a, 16 * i, 16)
          volume.set_aside(a, 0, 16 * blocks)
        }
        :refused => expect volume.set_aside(a, 0, 1 << 40) fails :no_space(_)
      }
    }
  }

  expect volume.available_blocks() == 2 * blocks - blocks / 2
}
