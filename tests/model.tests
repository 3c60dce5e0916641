// Runs the same calls on a volume and on the plain version, and compares all that a caller can see.

import delalloc { Cost, FileId, Options, Shortage, Volume }
import random
import ./plain { PlainDisk, PlainVolume, Positions, block_size, count_extents }

const file_count = 4
const max_age = 5s

type Name = Int where 0 <= it < file_count
type Offset = Int where 0 <= it <= 60
type Length = Int where 0 <= it <= 24
type Seconds = Int where 0 <= it <= 6
type DiskBlocks = Int where 0 <= it <= 48
type CacheBlocks = Int where 1 <= it <= 20

type Step =
  | write(Name, Offset, Length)
  | append(Name, Length)
  | read(Name, Offset, Length)
  | flush(Name)
  | flush_all
  | advance(Seconds)
  | recreate(Name)

type Pair { real: Volume, plain: PlainVolume, ids: List<FileId>, last_byte: u8 = 0 }

fn Pair.new(disk_blocks: DiskBlocks, cache_blocks: CacheBlocks) -> Pair {
  // The spare bytes aren't enough for another page.
  cache_bytes = cache_blocks * block_size + block_size - 1
  var real = Volume(Options { disk_blocks, block_size, cache_bytes, max_age })
  var model = PlainVolume(disk_blocks, cache_blocks, max_age)
  ids = List.filled_by(file_count, _ => real.create())
  for name in 0..file_count { model.files[name] = plain.PlainFile {} }
  Pair { real, plain: model, ids }
}

// Each byte differs from those written just before it, and from the zeros in a hole.
fn Pair.fresh_bytes(edit self, length: Length) -> List<u8> {
  List.filled_by(length, _ => {
    @last_byte = @last_byte % 255 + 1
    @last_byte
  })
}

fn Pair.write(edit self, name: Name, offset: Int, length: Length) {
  bytes = @fresh_bytes(length)
  (needed, available) = (@plain.needed(name, offset, length), @plain.available())
  if needed > available {
    expect @real.write(@ids[name], offset, bytes) fails :no_space(Shortage { needed, available })
  } else {
    @real.write(@ids[name], offset, bytes)
    @plain.write(name, offset, bytes)
  }
}

fn Pair.run(edit self, step: Step) {
  match step {
    :write(name, offset, length) => @write(name, offset, length)
    :append(name, length) => @write(name, @plain.files[name].bytes.size, length)
    :read(name, offset, length) => {
      expect @real.read(@ids[name], offset, length) == @plain.read(name, offset, length)
    }
    :flush(name) => {
      @real.flush(@ids[name])
      @plain.flush([name])
    }
    :flush_all => {
      @real.flush_all()
      @plain.flush(copy @plain.queue)
    }
    :advance(seconds) => {
      @real.advance(seconds * 1s)
      @plain.advance(seconds * 1s)
    }
    :recreate(name) => {
      @real.delete(@ids[name])
      @plain.delete(name)
      @ids[name] = @real.create()
      @plain.files[name] = plain.PlainFile {}
    }
  }

  @compare()
}

fn cost_of(disk: PlainDisk, layouts: [Positions]) -> Cost {
  Cost {
    extents: layouts.sum(count_extents),
    write_requests: disk.requests,
    blocks_written: disk.blocks_written,
  }
}

fn Pair.compare(self) {
  expect @real.available_blocks() == @plain.available()
  expect @real.waiting_blocks == @plain.waiting_blocks()
  expect @real.waiting_blocks <= @plain.cache_blocks
  expect @real.waiting_files() == @plain.queue.map(name => @ids[name])

  stats = @real.stats()
  expect stats.delayed == cost_of(@plain.delayed, @plain.files.map((_, file) => file.delayed))
  expect stats.immediate == cost_of(@plain.immediate, @plain.files.map((_, file) => file.immediate))
  expect (stats.read_requests, stats.blocks_read) == (@plain.read_requests, @plain.blocks_read)

  // Reading changes the counts, so the contents are checked on a copy.
  var reader = copy @real, owned = Set<Int>()
  for name, file in @plain.files {
    expect reader.read(@ids[name], 0, file.bytes.size + 1) == file.bytes

    var positions = Positions()
    for extent in @real.extents(@ids[name]) {
      for i in 0..extent.blocks { positions[extent.file_block + i] = extent.disk_block + i }
    }

    expect positions == file.delayed

    // Whatever the policy is, no block is off the disk or in two places.
    for _, position in positions {
      expect position < @plain.delayed.used.size and owned.add(position)
    }
  }
}

test "a volume agrees with the plain version" (
  disk: DiskBlocks,
  cache: CacheBlocks,
  steps: List<Step>,
) {
  var pair = Pair(disk, cache)
  for step in steps { pair.run(step) }
  pair.run(:flush_all)
}

fn random_step(edit rng: random.Rng) -> Step {
  (name, offset, length) = (rng.below(file_count), rng.below(61), rng.below(25))
  match rng.below(20) {
    0..=6 => :write(name, offset, length / 2)
    7..=10 => :append(name, length)
    11..=13 => :read(name, offset, length)
    14 => :flush(name)
    15 => :flush_all
    16..=17 => :advance(rng.below(4))
    else => :recreate(name)
  }
}

// A generated list is seldom long enough to break the free space into pieces.
test "it still agrees once the disk has aged" (disk: DiskBlocks, cache: CacheBlocks, seed: u64) {
  set_time_limit(120s)
  var pair = Pair(disk, cache), rng = random.new(seed)
  for _ in 0..200 { pair.run(random_step(edit rng)) }
  pair.run(:flush_all)
}
