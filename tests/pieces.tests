// Compares freeing a range in pieces with freeing it in one call. It uses no model of the rules.

import delalloc { FileId, Options, Volume }
import random
import ./helpers { filler, two_files }

const block_size = 8
const span = 48

type Range { offset: Int, size: Size }

fn random_range(edit rng: random.Rng, longest: Int) -> Range {
  Range { offset: rng.below(span), size: 1 + rng.below(longest) }
}

// A file with some data, zeros, holes and set-aside space, in memory or on the disk.
fn random_file(edit rng: random.Rng) -> (Volume, FileId) {
  cache_bytes = block_size * (1 + rng.below(4))
  var volume = Volume(Options { disk_blocks: 100, block_size, cache_bytes })
  file = volume.create()
  for _ in 0..1 + rng.below(8) {
    Range { offset, size } = random_range(edit rng, 12)
    match rng.below(8) {
      0..=2 => volume.write(file, offset, filler(size))
      3 => volume.write(file, offset, List.filled(size, u8(0)))
      4..=5 => volume.set_aside(file, offset, size * 3)
      6 => volume.free_range(file, offset, size)
      else => volume.flush(file)
    }
  }

  (volume, file)
}

// The blocks that a file has.
fn blocks_of(take volume: Volume, file: FileId) -> Set<Int> {
  volume.flush(file)
  var blocks = Set<Int>()
  for extent in volume.extents(file) {
    for i in 0..extent.blocks { blocks.add(extent.file_block + i) }
  }

  blocks
}

test "pieces in any order give back what one call would, and change no other byte" (seed: u64) {
  set_time_limit(120s)
  var rng = random.new(seed)
  for _ in 0..20 {
    (before, file) = random_file(edit rng)
    Range { offset, size } = random_range(edit rng, span)
    var whole = copy before, pieced = copy before
    var expected = whole.read(file, 0, 1000)
    whole.free_range(file, offset, size)

    var pieces = List<Range>(), at = offset
    while at < offset + size {
      pieces.push(Range { offset: at, size: min(1 + rng.below(10), offset + size - at) })
      at += pieces[pieces.size - 1].size
    }

    rng.shuffle(edit pieces)
    for piece in pieces {
      pieced.free_range(file, piece.offset, piece.size)
      for i in piece.offset..min(piece.offset + piece.size, expected.size) { expected[i] = 0 }
      expect pieced.read(file, 0, 1000) == expected
      if rng.below(3) == 0 { pieced.flush(file) }
    }

    expect whole.read(file, 0, 1000) == expected
    expect blocks_of(whole, file).has_all(blocks_of(pieced, file))
  }
}

test "a block that stayed for what's set aside past the end goes when that's freed" {
  var (volume, a, _) = two_files()
  volume.set_aside(a, 0, 16)
  volume.append(a, filler(10))
  volume.free_range(a, 0, 10)
  if each(true, false) { volume.flush(a) }
  volume.free_range(a, 12, 4)
  expect volume.available_blocks() == 99
  if each(true, false) { volume.free_range(a, 10, 2) } else { volume.set_length(a, 10) }
  expect volume.available_blocks() == 100 and volume.size(a) == 10
}

test "a block that stayed is only looked at once more, if it has been written again" {
  var (volume, a, _) = two_files()
  volume.set_aside(a, 0, 16)
  volume.append(a, filler(10))
  volume.free_range(a, 0, 10)
  has_gone = each(true, false)
  if has_gone { volume.free_range(a, 0, 16) }
  volume.append(a, "x")
  volume.flush(a)
  volume.set_length(a, 11)
  volume.set_length(a, 11)
  expect volume.stats().read_requests == Int(not has_gone)
  expect volume.available_blocks() == 99 and volume.waiting_files() == []
}

test "a block that stayed still goes once the file has grown past it" {
  var (volume, a, _) = two_files()
  volume.set_aside(a, 0, 16)
  volume.append(a, filler(10))
  volume.free_range(a, 0, 10)
  volume.set_length(a, 40)
  volume.flush(a)
  expect volume.available_blocks() == 99

  volume.free_range(a, 10, 6)
  expect volume.available_blocks() == 100 and volume.waiting_files() == []
  expect volume.size(a) == 40 and volume.stats().read_requests == 1
}
