// Writing, reading and their errors, and then the disk's memory, which a caller can't see. The
// other calls' examples are in tests/.

import ./src/disk { held_blocks, slots }
import ./tests/helpers { dotted, two_files }

test "a read sees the latest bytes, before and after a flush" {
  var (volume, file, _) = two_files(block_size: 4)
  volume.append(file, "hello world")
  volume.flush(file)
  volume.write(file, 3, "P! W")
  volume.write(file, 17, "?")
  expect dotted(volume.read(file, 0, 99)) == "helP! World......?"
  volume.flush(file)
  expect dotted(volume.read(file, 0, 99)) == "helP! World......?"
}

test "a read stops at the end of the file" {
  var (volume, file, _) = two_files(block_size: 4)
  var buffer = [u8('-'); 5]
  volume.append(file, "abcdef")
  expect volume.read_into(file, 3, edit buffer) == 3 and buffer[..] == "def--".bytes
  expect volume.read(file, each(6, 7, Int.max_value()), 1 << 56) == []
}

test "a write that doesn't fit is refused whole, though the disk is still empty" {
  var (volume, a, b) = two_files(disk_blocks: 3, block_size: 4)
  volume.append(a, "aaaaa")
  expect volume.append(b, "bbbbb") fails :no_space(Shortage { needed: 2, available: 1 })
  expect volume.size(b) == 0 and volume.available_blocks() == 1
}

test "a full disk still accepts writes to the blocks that a file has" {
  var (volume, file, _) = two_files(disk_blocks: 2, block_size: 4)
  volume.append(file, "aaaaa")
  if each(true, false) { volume.flush(file) }
  volume.write(file, 2, "bbbbbb")
  volume.flush(file)
  expect dotted(volume.read(file, 0, 99)) == "aabbbbbb"
}

test "a reused block doesn't show the deleted file's bytes" {
  var (volume, secret, _) = two_files(disk_blocks: 1, block_size: 4)
  volume.append(secret, "1234")
  volume.flush(secret)
  volume.delete(secret)

  file = volume.create()
  volume.write(file, 1, "a")
  volume.flush(file)
  volume.write(file, 3, "b")
  expect dotted(volume.read(file, 0, 99)) == ".a.b"
}

test "a deleted file's id doesn't lead to the next file" {
  var (volume, file, _) = two_files(block_size: 4)
  volume.delete(file)
  expect volume.create() != file
  expect volume.write(file, 0, "a") fails :no_such_file
  expect volume.append(file, "") fails :no_such_file
  expect volume.read(file, 0, 1) fails :no_such_file
  expect volume.extents(file) fails :no_such_file
  expect volume.flush(file) fails :no_such_file
  expect volume.delete(file) fails :no_such_file
}

test "an empty write doesn't extend a file" {
  var (volume, file, _) = two_files(disk_blocks: 0, block_size: 4)
  volume.write(file, 50, "")
  expect volume.size(file) == 0
}

test "a file can reach the largest offset, and no further" {
  var volume = Volume(Options { disk_blocks: 1 << 56, block_size: each(1, 2, 4096) })
  file = volume.create()
  last = Int.max_value() - 3
  expect volume.write(file, -1, "a") fails :bad_offset(-1)
  expect volume.read(file, -1, 1) fails :bad_offset(-1)
  expect volume.write(file, last, "abcd") fails :bad_offset(last)

  volume.write(file, last, "abc")
  volume.flush(file)
  volume.write(file, last + 2, "C")
  expect volume.read(file, last - 1, 9) == [0, 'a', 'b', 'C']
  expect volume.append(file, "d") fails :bad_offset(Int.max_value())
}

test "each error says what went wrong" {
  shortage = Error.no_space(Shortage { needed: 1, available: 0 })
  expect "{shortage}" == "the write needs 1 block, and the disk has 0 left"
  expect "{Error.bad_offset(-1)}" == "the bytes at offset -1 are outside the range of a file"
  expect "{Error.no_such_file}" == "the file has been deleted"
}

test "a log that's trimmed only takes the disk's memory for what's in use" {
  set_time_limit(120s)
  var volume = Volume(Options { disk_blocks: 1 << 40 })
  (log, page) = (volume.create(), List.filled(4096, u8(7)))
  for i in 0..524_288 {
    volume.append(log, page)
    if i % 100 == 99 { volume.flush(log) }
    if i >= 1000 { volume.free_range(log, 4096 * (i - 1000), 4096) }
    expect held_blocks(volume.store.disk) <= 1000 and slots(volume.store.disk) <= 3001
  }

  volume.flush_all()
  expect volume.stats().delayed
    == Cost { extents: 1, write_requests: 5243, blocks_written: 524_288 }
}

type Pick = Int where 0 <= it < 3
type Bytes = Int where 0 <= it <= 40
type Step = write | set_aside | free_range | set_length | delete | flush

test "the disk's memory goes by the most written blocks that files have had at once" (
  steps: List<(Step, Pick, Bytes, Bytes)>,
) {
  var (volume, _, _) = two_files(disk_blocks: 1 << 40, cache_bytes: 8, block_size: 4)
  var most_written = 0
  var files = List.filled_by(3, _ => volume.create())
  for (step, pick, offset, size) in steps {
    file = files[pick]
    match step {
      :write => volume.write(file, offset, List.filled(size, u8(7)))
      :set_aside => volume.set_aside(file, offset, size)
      :free_range => volume.free_range(file, offset, size)
      :set_length => volume.set_length(file, size)
      :delete => {
        volume.delete(file)
        files[pick] = volume.create()
      }
      :flush => volume.flush(file)
    }

    var written = 0
    for each_file in volume.store.files.values {
      for block in 0..20 { written += Int(each_file.is_written(block)) }
    }

    most_written = max(most_written, written)
    expect held_blocks(volume.store.disk) <= most_written
    expect slots(volume.store.disk) <= 3 * most_written + 1
  }
}
