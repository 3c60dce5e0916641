import ./src/disk { held_blocks, slots }
import ./tests/helpers { dotted, two_files }

test "files that grow in turns each get one extent, and share one request" {
  var (volume, a, b) = two_files(block_size: 4)
  for _ in 0..6 {
    volume.append(a, "aa")
    volume.append(b, "bb")
  }

  expect volume.extents(a) == [] and volume.available_blocks() == 94
  volume.flush_all()
  expect volume.extents(a) == [Extent { file_block: 0, disk_block: 0, blocks: 3 }]
  expect volume.extents(b) == [Extent { file_block: 0, disk_block: 3, blocks: 3 }]
  expect volume.store.disk.writes.requests == 1
}

test "a read sees the latest bytes, before and after a flush" {
  var (volume, file, _) = two_files(block_size: 4)
  volume.append(file, "hello world")
  volume.flush(file)
  volume.write(file, 3, "P! W")
  volume.write(file, 17, "?")
  expect dotted(volume.read(file, 0, 99)) == "helP! World......?"
  volume.flush(file)
  expect dotted(volume.read(file, 0, 99)) == "helP! World......?"
}

test "a read stops at the end of the file" {
  var (volume, file, _) = two_files(block_size: 4)
  var buffer = [u8('-'); 5]
  volume.append(file, "abcdef")
  expect volume.read_into(file, 3, edit buffer) == 3 and buffer[..] == "def--".bytes
  expect volume.read(file, each(6, 7, Int.max_value()), 1 << 56) == []
}

test "a write that doesn't fit is refused whole, though the disk is still empty" {
  var (volume, a, b) = two_files(disk_blocks: 3, block_size: 4)
  volume.append(a, "aaaaa")
  expect volume.append(b, "bbbbb") fails :no_space(Shortage { needed: 2, available: 1 })
  expect volume.size(b) == 0 and volume.available_blocks() == 1
}

test "a full disk still accepts writes to the blocks that a file has" {
  var (volume, file, _) = two_files(disk_blocks: 2, block_size: 4)
  volume.append(file, "aaaaa")
  if each(true, false) { volume.flush(file) }
  volume.write(file, 2, "bbbbbb")
  volume.flush(file)
  expect dotted(volume.read(file, 0, 99)) == "aabbbbbb"
}

test "an accepted write is placed even if the free space is in crumbs" {
  var (volume, _, _) = two_files(disk_blocks: 6, block_size: 4)
  files = List.filled_by(6, _ => volume.create())
  for file in files { volume.append(file, "old!") }
  volume.flush_all()
  for i in 0..6 by 2 { volume.delete(files[i]) }

  file = volume.create()
  volume.append(file, "0123456789")
  volume.flush_all()
  expect volume.extents(file).size == 3 and dotted(volume.read(file, 0, 99)) == "0123456789"
}

test "a file deleted before any flush causes no writes, and its reservation comes back" {
  var (volume, file, _) = two_files(block_size: 4)
  volume.append(file, "temporary")
  volume.delete(file)
  volume.flush_all()
  expect volume.store.disk.writes.requests == 0 and volume.available_blocks() == 100
}

test "a reused block doesn't show the deleted file's bytes" {
  var (volume, secret, _) = two_files(disk_blocks: 1, block_size: 4)
  volume.append(secret, "1234")
  volume.flush(secret)
  volume.delete(secret)

  file = volume.create()
  volume.write(file, 1, "a")
  volume.flush(file)
  volume.write(file, 3, "b")
  expect dotted(volume.read(file, 0, 99)) == ".a.b"
}

test "a deleted file's id doesn't lead to the next file" {
  var (volume, file, _) = two_files(block_size: 4)
  volume.delete(file)
  expect volume.create() != file
  expect volume.write(file, 0, "a") fails :no_such_file
  expect volume.append(file, "") fails :no_such_file
  expect volume.read(file, 0, 1) fails :no_such_file
  expect volume.extents(file) fails :no_such_file
  expect volume.flush(file) fails :no_such_file
  expect volume.delete(file) fails :no_such_file
}

test "an empty write doesn't extend a file" {
  var (volume, file, _) = two_files(disk_blocks: 0, block_size: 4)
  volume.write(file, 50, "")
  expect volume.size(file) == 0
}

test "a file can reach the largest offset, and no further" {
  var volume = Volume(Options { disk_blocks: 1 << 56, block_size: each(1, 2, 4096) })
  file = volume.create()
  last = Int.max_value() - 3
  expect volume.write(file, -1, "a") fails :bad_offset(-1)
  expect volume.read(file, -1, 1) fails :bad_offset(-1)
  expect volume.write(file, last, "abcd") fails :bad_offset(last)

  volume.write(file, last, "abc")
  volume.flush(file)
  volume.write(file, last + 2, "C")
  expect volume.read(file, last - 1, 9) == [0, 'a', 'b', 'C']
  expect volume.append(file, "d") fails :bad_offset(Int.max_value())
}

test "each error says what went wrong" {
  shortage = Error.no_space(Shortage { needed: 1, available: 0 })
  expect "{shortage}" == "the write needs 1 block, and the disk has 0 left"
  expect "{Error.bad_offset(-1)}" == "the bytes at offset -1 are outside the range of a file"
  expect "{Error.no_such_file}" == "the file has been deleted"
}

test "memory pressure flushes the file that has waited longest, and no other" {
  var (volume, young, oldest) = two_files(cache_bytes: 16, block_size: 4)
  middle = volume.create()
  volume.append(oldest, "oooo")
  volume.append(middle, "mmmm")
  volume.append(oldest, "o")  // This doesn't make it any younger.
  volume.append(young, "yyyy")
  expect volume.waiting_files() == [oldest, middle, young]
    and volume.store.disk.writes.requests == 0

  volume.append(young, "y")
  expect volume.waiting_files() == [middle, young] and volume.waiting_blocks == 3
  expect volume.extents(oldest) == [Extent { file_block: 0, disk_block: 0, blocks: 2 }]

  volume.append(oldest, "o")
  expect volume.waiting_files() == [middle, young, oldest]
}

test "memory pressure frees an eighth of the cache, so small files share a request" {
  var (volume, _, _) = two_files(cache_bytes: 160, block_size: 4)
  files = List.filled_by(41, _ => volume.create())
  for file in files { volume.append(file, "tiny") }
  expect volume.waiting_files() == files[5..] and volume.store.disk.writes.requests == 1
}

test "deleting a waiting file makes room in memory" {
  var (volume, kept, temporary) = two_files(cache_bytes: 8, block_size: 4)
  volume.append(kept, "kkkk")
  volume.append(temporary, "tttt")
  volume.delete(temporary)
  volume.append(kept, "kkkk")
  expect volume.waiting_files() == [kept] and volume.store.disk.writes.requests == 0
}

test "a write larger than the cache goes in a run that fits all of it" {
  var (volume, gap, fence) = two_files(cache_bytes: 8, block_size: 4)
  file = volume.create()
  volume.append(gap, "12345678")
  volume.append(fence, "|")
  volume.flush_all()
  volume.delete(gap)

  volume.append(file, "abcdefghijklmnopqrstuvwxyz")
  expect volume.waiting_blocks == 1
    and dotted(volume.read(file, 0, 99)) == "abcdefghijklmnopqrstuvwxyz"
  volume.flush_all()
  expect volume.extents(file) == [Extent { file_block: 0, disk_block: 3, blocks: 7 }]
}

test "a refused write doesn't push other files out of memory" {
  var (volume, a, b) = two_files(disk_blocks: 3, cache_bytes: 4, block_size: 4)
  volume.append(a, "a")
  expect volume.append(b, "bbbbbbbbb") fails :no_space(_)
  expect volume.waiting_files() == [a]
}

test "a file is flushed as it reaches the age limit, counted from its first waiting write" {
  var (volume, early, late) = two_files(block_size: 4)
  volume.advance(1h)  // An empty file isn't waiting.
  volume.append(early, "e")
  volume.advance(10s)
  volume.append(late, "l")
  volume.append(early, "eeee")

  volume.advance(20s - 1us)
  expect volume.waiting_files() == [early, late]
  volume.advance(1us)
  expect volume.waiting_files() == [late]

  volume.append(early, "e")
  volume.advance(10s)
  expect volume.waiting_files() == [early]
}

test "files that come of age together share a request" {
  var (volume, _, _) = two_files(block_size: 4)
  for _ in 0..50 { volume.append(volume.create(), "tiny") }
  volume.advance(30s)
  expect volume.store.disk.writes.requests == 1 and volume.store.disk.writes.blocks == 50
}

test "files still age after the longest times" {
  var (volume, file, _) = two_files(block_size: 4)
  for _ in 0..20 { volume.advance(Duration.from_seconds(Int.max_value())) }
  volume.append(file, "a")
  volume.advance(29s)
  expect volume.waiting_blocks == 1
  volume.advance(1s)
  expect volume.waiting_blocks == 0
}

test "the statistics show what waiting saved" {
  var (volume, a, b) = two_files(block_size: 4)
  temporary = volume.create()
  for _ in 0..6 {
    for file in [a, b, temporary] { volume.append(file, "xx") }
  }

  volume.delete(temporary)
  volume.flush_all()
  _ = volume.read(a, 0, 12)
  stats = volume.stats()
  expect stats.delayed == Cost { extents: 2, write_requests: 1, blocks_written: 6 }
  expect stats.immediate == Cost { extents: 6, write_requests: 18, blocks_written: 18 }
  expect stats.extents_saved() == 4 and stats.requests_saved() == 17
  expect stats.read_requests == 1 and stats.blocks_read == 3
}

test "one write to one file saves nothing" {
  var (volume, file, _) = two_files(block_size: 4)
  volume.append(file, "all at once")
  volume.flush_all()
  expect volume.stats().delayed == volume.stats().immediate
}

test "a write that's still waiting hasn't saved its own extent and request" {
  var (volume, file, _) = two_files(block_size: 4)
  volume.append(file, "tiny")
  stats = volume.stats()
  expect (stats.extents_saved(), stats.requests_saved()) == (0, 0)
}

test "an immediate write takes a request for each extent that it touches" {
  var (volume, a, b) = two_files(block_size: 4)
  for file in [a, b, a] { volume.append(file, "xxxx") }
  volume.write(a, 0, "0123456789")  // The new block carries on from the second extent.
  expect volume.stats().immediate == Cost { extents: 3, write_requests: 5, blocks_written: 6 }
}

test "a log that's trimmed only takes the disk's memory for what's in use" {
  set_time_limit(120s)
  var volume = Volume(Options { disk_blocks: 1 << 40 })
  (log, page) = (volume.create(), List.filled(4096, u8(7)))
  for i in 0..524_288 {
    volume.append(log, page)
    if i % 100 == 99 { volume.flush(log) }
    if i >= 1000 { volume.free_range(log, 4096 * (i - 1000), 4096) }
    expect held_blocks(volume.store.disk) <= 1000 and slots(volume.store.disk) <= 3001
  }

  volume.flush_all()
  expect volume.stats().delayed
    == Cost { extents: 1, write_requests: 5243, blocks_written: 524_288 }
}

type Pick = Int where 0 <= it < 3
type Bytes = Int where 0 <= it <= 40
type Step = write | set_aside | free_range | set_length | delete | flush

test "the disk's memory goes by the most written blocks that files have had at once" (
  steps: List<(Step, Pick, Bytes, Bytes)>,
) {
  var (volume, _, _) = two_files(disk_blocks: 1 << 40, cache_bytes: 8, block_size: 4)
  var most_written = 0
  var files = List.filled_by(3, _ => volume.create())
  for (step, pick, offset, size) in steps {
    file = files[pick]
    match step {
      :write => volume.write(file, offset, List.filled(size, u8(7)))
      :set_aside => volume.set_aside(file, offset, size)
      :free_range => volume.free_range(file, offset, size)
      :set_length => volume.set_length(file, size)
      :delete => {
        volume.delete(file)
        files[pick] = volume.create()
      }
      :flush => volume.flush(file)
    }

    var written = 0
    for each_file in volume.store.files.values {
      for block in 0..20 { written += Int(each_file.is_written(block)) }
    }

    most_written = max(most_written, written)
    expect held_blocks(volume.store.disk) <= most_written
    expect slots(volume.store.disk) <= 3 * most_written + 1
  }
}
