// The blocks that a file already has add no time to setting aside. Each of these tests would take
// minutes if they did.

import delalloc { Options, Volume }
import ./helpers { filler }

test "files that grow in turns can set aside from offset 0 each time" {
  set_time_limit(20s)
  var volume = Volume(Options { disk_blocks: 1 << 40 })
  (a, b, page) = (volume.create(), volume.create(), filler(4096))
  for i in 0..32_768 {
    for file in [a, b] {
      volume.set_aside(file, 0, 4096 * (i + 1))
      volume.append(file, page)
    }
  }

  volume.flush_all()
  stats = volume.stats()
  expect (stats.delayed.extents, stats.delayed.write_requests) == (7, 8)
  expect (stats.immediate.extents, stats.immediate.write_requests) == (65_536, 65_536)
}
