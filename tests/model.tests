// Runs the same calls on a volume and on the plain version, and compares all that a caller can see.

import delalloc { Cost, FileId, Options, Shortage, Volume }
import random
import ./helpers { zeros }
import ./plain { PlainDisk, PlainFile, PlainVolume, Positions, count_extents }

const max_age = 5s

// Offsets and lengths are drawn in quarters of a block, so that they suit every block size.
type Quarters = Int where 0 <= it <= 60
type Length = Int where 0 <= it <= 24
type Seconds = Int where 0 <= it <= 6
type DiskBlocks = Int where 0 <= it <= 48
type CacheBlocks = Int where 1 <= it <= 20

// Picks one of the files, counting round if there are fewer.
type Pick = Int where 0 <= it < 24

type Offset =
  | after_start(Quarters)
  | around_4_gib(Quarters)
  | before_limit(Quarters)
  | negative(Quarters)
  | lowest

type Call =
  | write(Offset, Length)
  | write_zeros(Offset, Length)
  | append(Length)
  | set_aside(Offset, Length)
  | free_range(Offset, Length)
  | free_between(Offset, Offset)
  | set_length(Offset)
  | trim(Length)
  | read(Offset, Length)
  | read_into(Offset, Length)
  | flush
  | delete

type Step = on_file(Pick, Call) | on_deleted(Pick, Call) | create | flush_all | advance(Seconds)

// A file's name in the plain version is its position in `ids`.
type Pair { real: Volume, plain: PlainVolume, ids: List<FileId> = [], last_byte: u8 = 0 }

fn Pair.new(disk_blocks: DiskBlocks, block_size: Int, cache_blocks: CacheBlocks) -> Pair {
  // The spare bytes aren't enough for another page.
  cache_bytes = cache_blocks * block_size + block_size - 1
  var pair = Pair {
    real: Volume(Options { disk_blocks, block_size, cache_bytes, max_age }),
    plain: PlainVolume(disk_blocks, block_size, cache_blocks, max_age),
  }

  for _ in 0..4 { pair.create() }
  pair
}

fn Pair.create(edit self) {
  id = @real.create()
  expect not @ids.has(id)
  @plain.files[@ids.size] = PlainFile {}
  @ids.push(id)
}

// The quarters fall on a block's first, second, middle and last bytes.
fn Pair.in_bytes(self, quarters: Int) -> Int {
  size = @plain.block_size
  quarters / 4 * size + [0, 1, size / 2, size - 1][quarters % 4]
}

fn Pair.locate(self, offset: Offset) -> Int {
  match offset {
    :after_start(quarters) => @in_bytes(quarters)
    :around_4_gib(quarters) => (1 << 32) - @in_bytes(24) + @in_bytes(quarters)
    :before_limit(quarters) => Int.max_value() - @in_bytes(quarters)
    :negative(quarters) => -1 - @in_bytes(quarters)
    :lowest => Int.min_value()
  }
}

// Each byte differs from those written just before it, and from the zeros in a hole.
fn Pair.fresh_bytes(edit self, length: Length) -> List<u8> {
  List.filled_by(@in_bytes(length), _ => {
    @last_byte = @last_byte % 255 + 1
    @last_byte
  })
}

// Without an offset, this appends.
fn Pair.send(edit self, id: FileId, offset: Int?, bytes: [u8]) {
  if offset is some(at) { @real.write(id, at, bytes) } else { @real.append(id, bytes) }
}

fn Pair.write(edit self, name: Int, offset: Int?, bytes: [u8]) {
  at = offset else @plain.files[name].size
  if is_bad_range(at, bytes.size) {
    expect @send(@ids[name], offset, bytes) fails :bad_offset(at)
    return
  }

  (needed, available) = (@plain.needed(name, at, bytes.size), @plain.available())
  if needed > available {
    expect @send(@ids[name], offset, bytes) fails :no_space(Shortage { needed, available })
  } else {
    @send(@ids[name], offset, bytes)
    @plain.write(name, at, bytes)
  }
}

fn is_bad_range(offset: Int, size: Int) -> Bool {
  offset < 0 or size < 0 or offset.checked_add(size) is none
}

fn Pair.set_aside(edit self, name: Int, offset: Int, size: Int) {
  if is_bad_range(offset, size) {
    expect @real.set_aside(@ids[name], offset, size) fails :bad_offset(offset)
    return
  }

  (needed, available) = (@plain.needed(name, offset, size), @plain.available())
  if needed > available {
    expect @real.set_aside(@ids[name], offset, size) fails :no_space(Shortage { needed, available })
  } else {
    @real.set_aside(@ids[name], offset, size)
    @plain.set_aside(name, offset, size)
  }
}

fn Pair.free_range(edit self, name: Int, offset: Int, size: Int) {
  if is_bad_range(offset, size) {
    expect @real.free_range(@ids[name], offset, size) fails :bad_offset(offset)
  } else {
    @real.free_range(@ids[name], offset, size)
    @plain.free(name, offset, offset + size)
  }
}

fn Pair.set_length(edit self, name: Int, size: Int) {
  if size < 0 {
    expect @real.set_length(@ids[name], size) fails :bad_offset(size)
  } else {
    @real.set_length(@ids[name], size)
    @plain.set_length(name, size)
  }
}

fn Pair.read(edit self, name: Int, offset: Int, size: Size) {
  if offset < 0 {
    expect @real.read(@ids[name], offset, size) fails :bad_offset(offset)
  } else {
    expect @real.read(@ids[name], offset, size) == @plain.read(name, offset, size)
  }
}

// The buffer doesn't start as zeros, so a hole that's skipped shows, and so does a write too far.
fn Pair.read_into(edit self, name: Int, offset: Int, size: Size) {
  var buffer = List.filled(size, u8('?')), expected = List<u8>()
  if offset < 0 {
    expect @real.read_into(@ids[name], offset, edit buffer) fails :bad_offset(offset)
  } else {
    expected = @plain.read(name, offset, size)
    expect @real.read_into(@ids[name], offset, edit buffer) == expected.size
  }

  expected.grow_to(size, '?')
  expect buffer == expected
}

fn Pair.call(edit self, name: Int, call: Call) {
  match call {
    :write(offset, length) => @write(name, @locate(offset), @fresh_bytes(length))
    :write_zeros(offset, length) => @write(name, @locate(offset), zeros(@in_bytes(length)))
    :append(length) => @write(name, none, @fresh_bytes(length))
    :set_aside(offset, length) => @set_aside(name, @locate(offset), @in_bytes(length))
    :free_range(offset, length) => @free_range(name, @locate(offset), @in_bytes(length))
    :free_between(from, to) => @free_range(name, @locate(from), @locate(to) -% @locate(from))
    :set_length(size) => @set_length(name, @locate(size))
    :trim(length) => @set_length(name, @plain.files[name].size - @in_bytes(length))
    :read(offset, length) => @read(name, @locate(offset), @in_bytes(length))
    :read_into(offset, length) => @read_into(name, @locate(offset), @in_bytes(length))
    :flush => {
      @real.flush(@ids[name])
      @plain.flush([name])
    }
    :delete => {
      @real.delete(@ids[name])
      @plain.delete(name)
    }
  }
}

// A deleted file's id is refused, whatever else is wrong with the call.
fn Pair.call_deleted(edit self, id: FileId, call: Call) {
  expect @real.size(id) fails :no_such_file
  expect @real.extents(id) fails :no_such_file
  match call {
    :write(offset, length) | :write_zeros(offset, length) => {
      expect @send(id, @locate(offset), @fresh_bytes(length)) fails :no_such_file
    }
    :append(length) => expect @send(id, none, @fresh_bytes(length)) fails :no_such_file
    :set_aside(offset, length) => {
      expect @real.set_aside(id, @locate(offset), length) fails :no_such_file
    }
    :free_range(offset, length) => {
      expect @real.free_range(id, @locate(offset), length) fails :no_such_file
    }
    :free_between(from, to) => {
      expect @real.free_range(id, @locate(from), @locate(to)) fails :no_such_file
    }
    :set_length(size) => expect @real.set_length(id, @locate(size)) fails :no_such_file
    :trim(length) => expect @real.set_length(id, length) fails :no_such_file
    :read(offset, length) => expect @real.read(id, @locate(offset), length) fails :no_such_file
    :read_into(offset, length) => {
      var buffer = List.filled(length, u8('?'))
      expect @real.read_into(id, @locate(offset), edit buffer) fails :no_such_file
      expect buffer.all(byte => byte == '?')
    }
    :flush => expect @real.flush(id) fails :no_such_file
    :delete => expect @real.delete(id) fails :no_such_file
  }
}

fn Pair.run(edit self, step: Step) {
  match step {
    :on_file(pick, call) => {
      if @plain.files.is_empty() { @create() }
      @call(@plain.files.keys()[pick % @plain.files.size], call)
    }
    :on_deleted(pick, call) => {
      deleted = List.filled_by(@ids.size, name => name).filter(name => not @plain.files.has(name))
      if not deleted.is_empty() { @call_deleted(@ids[deleted[pick % deleted.size]], call) }
    }
    :create => @create()
    :flush_all => {
      @real.flush_all()
      @plain.flush(copy @plain.queue)
    }
    :advance(seconds) => {
      @real.advance(seconds * 1s)
      @plain.advance(seconds * 1s)
    }
  }

  @compare()
}

fn cost_of(disk: PlainDisk, layouts: [Positions]) -> Cost {
  Cost {
    extents: layouts.sum(count_extents),
    write_requests: disk.requests,
    blocks_written: disk.blocks_written,
  }
}

// What to read back, as (offset, size). That's all of a file, apart from the middle of a long hole.
fn Pair.stretches(self, file: PlainFile) -> List<(Int, Int)> {
  (block_size, margin) = (@plain.block_size, 16)
  var stretches: List<(Int, Int)> = [(0, 1)]
  touched = file.owned.keys() + file.writes.map(write => (write.0 + write.1.size - 1) / block_size)
  for block in touched.sorted() {
    start = max(block - margin, 0) * block_size
    (last_start, last_size) = stretches[stretches.size - 1]
    if start - last_start > last_size { stretches.push((start, 0)) }
    edit last = stretches[stretches.size - 1]
    last.1 = block * block_size - last.0 + block_size + 1
  }

  stretches
}

fn Pair.compare(self) {
  expect @real.available_blocks() == @plain.available()
  expect @real.waiting_blocks == @plain.waiting_blocks()
  expect @real.waiting_blocks <= @plain.cache_blocks
  expect @real.waiting_files() == @plain.queue.map(name => @ids[name])

  stats = @real.stats()
  expect stats.delayed == cost_of(@plain.delayed, @plain.files.map((_, file) => file.delayed))
  expect stats.immediate == cost_of(@plain.immediate, @plain.files.map((_, file) => file.immediate))
  expect (stats.read_requests, stats.blocks_read) == (@plain.read_requests, @plain.blocks_read)

  // A cost that has only been put off isn't a saving.
  var finished = copy @plain
  finished.flush(@plain.queue)
  paid = cost_of(finished.delayed, finished.files.map((_, file) => file.delayed))
  expect stats.once_flushed == paid
  expect stats.extents_saved() == stats.immediate.extents - paid.extents
  expect stats.requests_saved() == stats.immediate.write_requests - paid.write_requests

  // Reading changes the counts, so the contents are checked on a copy.
  var reader = copy @real, owned = Set<Int>()
  for name, file in @plain.files {
    expect reader.size(@ids[name]) == file.size
    for (offset, size) in @stretches(file) {
      expect reader.read(@ids[name], offset, size) == file.bytes(offset, size)
    }

    var positions = Positions()
    for extent in @real.extents(@ids[name]) {
      for i in 0..extent.blocks { positions[extent.file_block + i] = extent.disk_block + i }
    }

    expect positions == file.delayed

    // Whatever the policy is, no block is off the disk or in two places.
    for _, position in positions {
      expect position < @plain.delayed.used.size and owned.add(position)
    }
  }
}

table BlockSize | bytes: Int {
  one           | 1
  two           | 2
  four          | 4
  sixty_four    | 64
}

test "a volume agrees with the plain version" (
  disk: DiskBlocks,
  block_size: BlockSize,
  cache: CacheBlocks,
  steps: List<Step>,
) {
  set_time_limit(120s)
  var pair = Pair(disk, block_size.bytes, cache)
  for step in steps { pair.run(step) }
  pair.run(:flush_all)
}

fn random_offset(edit rng: random.Rng) -> Offset {
  quarters = rng.below(61)
  match rng.below(20) {
    0 => :negative(quarters)
    1..=2 => :around_4_gib(quarters)
    3..=4 => :before_limit(quarters / 2)
    else => :after_start(quarters)
  }
}

// Some runs only write, since their files and free space take other shapes. Others make small
// changes to a few blocks, which often leaves one with only zeros.
type Mix = only_writes | all_calls | small_changes

fn small_change(edit rng: random.Rng) -> Call {
  (offset, length) = (Offset.after_start(rng.below(12)), 1 + rng.below(5))
  match rng.below(16) {
    0..=2 => :write(offset, length)
    3 => :write_zeros(offset, length)
    4..=5 => :set_aside(offset, length)
    6..=11 => :free_range(offset, length)
    12 => :set_length(offset)
    13 => :trim(length / 2)
    14 => :flush
    else => :delete
  }
}

fn random_call(edit rng: random.Rng, mix: Mix) -> Call {
  if mix == :small_changes { return small_change(edit rng) }
  (offset, length) = (random_offset(edit rng), rng.below(25))
  if mix == :all_calls {
    match rng.below(20) {
      0..=2 => return :set_aside(offset, length)
      3..=5 => return :free_range(offset, length)
      6 => return :free_between(offset, random_offset(edit rng))
      7 => return :set_length(offset)
      8 => return :trim(length / 4)
      else => {}
    }
  }

  match rng.below(18) {
    0..=6 => :write(offset, length / 2)
    7..=10 => :append(length)
    11..=12 => :read(offset, length)
    13..=14 => :read_into(offset, length)
    15 => :flush
    else => :delete
  }
}

// It keeps the number of files near `file_count`.
fn Pair.run_random(edit self, steps: Int, file_count: Int, mix: Mix, seed: u64) {
  var rng = random.new(seed)
  for _ in 0..steps {
    while @plain.files.size < file_count { @run(:create) }
    @run(match rng.below(22) {
      0 => :flush_all
      1..=2 => :advance(rng.below(4))
      3 => :on_deleted(rng.below(24), random_call(edit rng, mix))
      else => :on_file(rng.below(24), random_call(edit rng, mix))
    })
  }

  @run(:flush_all)
}

// A generated list is seldom long enough to break the free space into pieces.
test "it still agrees once the disk has aged" (
  disk: DiskBlocks,
  block_size: BlockSize,
  cache: CacheBlocks,
  mix: Mix,
  seed: u64,
) {
  set_time_limit(120s)
  var pair = Pair(disk, block_size.bytes, cache)
  pair.run_random(200, file_count: 4, mix: mix, seed: seed)
}

test "it agrees with many files, and with blocks of the default size" {
  set_time_limit(120s)
  (block_size, file_count) = each((4, 24), (4096, 4))
  var pair = Pair(48, block_size, each(1, 9, 20))
  pair.run_random(200, file_count: file_count, mix: each(Mix.all), seed: each(1, 2, 3))
}
