// Times some large workloads, and checks what they read back. Its one argument is how many MiB each
// should write, which is 256 if it's left out.

import delalloc { FileId, Options, Volume }
import random

const block_size = 4096

data WrongBytes { offset: Int }

// Every file holds the start of one endless pattern, whose period isn't a whole number of blocks.
const period = 251
const largest_piece = 1 << 20
type Pattern { bytes: List<u8> }

fn Pattern.new() -> Pattern {
  Pattern { bytes: List.filled_by(largest_piece + period, i => u8(i % period + 1)) }
}

fn Pattern.at(self, offset: Int, size: Size) -> [u8] {
  @bytes[offset % period..offset % period + size]
}

type Workload { volume: Volume, pattern: Pattern, files: List<FileId> = [], writes: Int = 0 }

fn Workload.write(edit self, file: FileId, offset: Int, size: Size) {
  @volume.write(file, offset, @pattern.at(offset, size))
  @writes += 1
}

// Files that grow in turns.
fn Workload.append(edit self, total: Int, file_count: Int, piece: Size) {
  files = List.filled_by(file_count, _ => @volume.create())
  for offset in 0..total / file_count by piece {
    for file in files { @write(file, offset, piece) }
  }

  @files = files
}

// One file, written a block at a time in random order.
fn Workload.scatter(edit self, total: Int, is_set_aside: Bool) {
  var blocks = List.filled_by(total / block_size, i => i), rng = random.new(1)
  rng.shuffle(edit blocks)
  file = @volume.create()
  if is_set_aside { @volume.set_aside(file, 0, total) }
  for block in blocks { @write(file, block * block_size, block_size) }
  @files.push(file)
}

// One file, with every other block freed in random order and then written again. Each block is
// written too long, and cut back.
fn Workload.punch(edit self, total: Int) {
  file = @volume.create()
  for offset in 0..total by block_size {
    @write(file, offset, block_size + 100)
    @volume.set_length(file, offset + block_size)
  }

  var offsets = List.filled_by(total / block_size / 2, i => 2 * i * block_size), rng = random.new(1)
  rng.shuffle(edit offsets)
  for offset in offsets { @volume.free_range(file, offset, block_size) }
  @volume.set_aside(file, 0, total)
  for offset in offsets { @write(file, offset, block_size) }
  @files.push(file)
}

// A log whose start is freed after each write, always from offset 0. At last it's emptied.
fn Workload.trim(edit self, total: Int) {
  file = @volume.create()
  for offset in 0..total by block_size {
    @write(file, offset, block_size)
    @volume.free_range(file, 0, max(offset - (32 << 20), 0))
  }

  @volume.set_length(file, 0)
}

// A log of 1,000-byte records, each of which is freed once it's 4 MB from the end. It's flushed now
// and then, so the edges of those frees are on the disk. At last it's emptied.
fn Workload.consume(edit self, total: Int) {
  (file, record, in_use) = (@volume.create(), 1000, 4_000_000)
  for offset in 0..total by record {
    @write(file, offset, record)
    if offset >= in_use { @volume.free_range(file, offset - in_use, record) }
    if @writes % 1000 == 0 { @volume.flush(file) }
  }

  offset = @volume.size(file) - record
  if @volume.read(file, offset, record) != @pattern.at(offset, record) {
    fail WrongBytes { offset }
  }

  @volume.set_length(file, 0)
}

// Small files, each of which replaces a random one as soon as the disk is nearly full.
fn Workload.churn(edit self, total: Int) {
  var rng = random.new(1), written = 0
  while written < total * 2 {
    while @volume.available_blocks() < 100 {
      @volume.delete(@files.swap_remove(rng.below(@files.size)))
    }

    (file, size) = (@volume.create(), 1 + rng.below(4 * block_size))
    @write(file, 0, size)
    @files.push(file)
    if @writes % 100 == 0 { @volume.advance(1s) }
    written += size
  }
}

fn Workload.check(edit self) {
  var buffer = List.filled(largest_piece, u8(0))
  for file in @files {
    for offset in 0..@volume.size(file) by largest_piece {
      size = @volume.read_into(file, offset, edit buffer)
      if buffer[..size] != @pattern.at(offset, size) { fail WrongBytes { offset } }
    }
  }
}

// The disk has room for `room` bytes, and 1,000 blocks more.
fn measure<E>(name: Str, room: Int, run: fn(edit Workload) fails E) {
  volume = Volume(Options { disk_blocks: room / block_size + 1000, block_size })
  var workload = Workload { volume, pattern: Pattern() }

  start = Clock.monotonic()
  run(edit workload)
  workload.volume.flush_all()
  written = Clock.monotonic()
  workload.check()
  checked = Clock.monotonic()

  stats = workload.volume.stats()
  Console.print(
    "{name}: {workload.writes} writes in {(written - start).ms()} ms, "
      + "{(written - start).micros() * 1000 / workload.writes} ns each, "
      + "read back in {(checked - written).ms()} ms\n"
      + "  {stats.delayed.extents} extents against {stats.immediate.extents}, "
      + "{stats.delayed.write_requests} requests against {stats.immediate.write_requests}"
  )
}

fn main() -> u8 {
  mebibytes = match Env.args() {
    [] => some(256)
    [text] => text.to_int()
    else => none
  }

  if mebibytes is some(count) and 1 <= count <= Int.max_value() >> 21 {
    total = count << 20
    measure("64-byte appends to 64 files", total, (edit work) => work.append(total, 64, 64))
    measure("1 MiB appends to one file", total, (edit work) => work.append(total, 1, 1 << 20))
    measure("random blocks of one file", total, (edit work) => work.scatter(total, false))
    measure(
      "one-block files",
      total,
      (edit work) => work.append(total, total / block_size, block_size),
    )
    measure("small files on a full disk", total, (edit work) => work.churn(total))
    measure("random blocks, set aside first", total, (edit work) => work.scatter(total, true))
    measure("holes punched and filled", total, (edit work) => work.punch(total))
    measure("a log that's trimmed", total, (edit work) => work.trim(total))
    measure("small records on an 8 MiB disk", 4 << 20, (edit work) => work.consume(total))
    return 0
  }

  Log.line("usage: bench [MIB]")
  2
}
