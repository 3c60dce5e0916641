// Compares freeing a range in pieces with freeing it in one call. It uses no model of the rules.

import delalloc { FileId, Options, Volume }
import random
import ./helpers { filler }

const block_size = 8
const span = 48

type Range { offset: Int, size: Size }

fn random_range(edit rng: random.Rng, longest: Int) -> Range {
  Range { offset: rng.below(span), size: 1 + rng.below(longest) }
}

// A file with some data, zeros, holes and set-aside space, in memory or on the disk.
fn random_file(edit rng: random.Rng) -> (Volume, FileId) {
  cache_bytes = block_size * (1 + rng.below(4))
  var volume = Volume(Options { disk_blocks: 100, block_size, cache_bytes })
  file = volume.create()
  for _ in 0..1 + rng.below(8) {
    Range { offset, size } = random_range(edit rng, 12)
    match rng.below(8) {
      0..=2 => volume.write(file, offset, filler(size))
      3 => volume.write(file, offset, List.filled(size, u8(0)))
      4..=5 => volume.set_aside(file, offset, size * 3)
      6 => volume.free_range(file, offset, size)
      else => volume.flush(file)
    }
  }

  (volume, file)
}

// The blocks that a file has.
fn blocks_of(take volume: Volume, file: FileId) -> Set<Int> {
  volume.flush(file)
  var blocks = Set<Int>()
  for extent in volume.extents(file) {
    for i in 0..extent.blocks { blocks.add(extent.file_block + i) }
  }

  blocks
}

test "pieces in any order give back what one call would, and change no other byte" (seed: u64) {
  set_time_limit(120s)
  var rng = random.new(seed)
  for _ in 0..20 {
    (before, file) = random_file(edit rng)
    Range { offset, size } = random_range(edit rng, span)
    var whole = copy before, pieced = copy before
    var expected = whole.read(file, 0, 1000)
    whole.free_range(file, offset, size)

    var pieces = List<Range>(), at = offset
    while at < offset + size {
      pieces.push(Range { offset: at, size: min(1 + rng.below(10), offset + size - at) })
      at += pieces[pieces.size - 1].size
    }

    rng.shuffle(edit pieces)
    for piece in pieces {
      pieced.free_range(file, piece.offset, piece.size)
      for i in piece.offset..min(piece.offset + piece.size, expected.size) { expected[i] = 0 }
      expect pieced.read(file, 0, 1000) == expected
      if rng.below(3) == 0 { pieced.flush(file) }
    }

    expect whole.read(file, 0, 1000) == expected
    expect blocks_of(whole, file).has_all(blocks_of(pieced, file))
  }
}
