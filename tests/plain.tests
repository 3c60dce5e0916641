// A slow, plain version of the package, which shares none of its code. It keeps each file as the
// list of its writes, and the disk as a flag for each block.

// Where each of a file's blocks is on the disk.
pub type Positions = Map<Int, Int>

pub data PlainDisk { used: List<Bool>, requests: Int = 0, blocks_written: Int = 0 }

// Lists the free runs as (start, count).
fn PlainDisk.free_runs(self) -> List<(Int, Int)> {
  var runs = List<(Int, Int)>()
  for block, is_used in @used {
    if is_used { continue }
    if block == 0 or @used[block - 1] { runs.push((block, 0)) }
    runs[runs.size - 1].1 += 1
  }

  runs
}

// Gives a position to each of `blocks` that lacks one. The file has `total` blocks in all.
fn PlainDisk.place(edit self, edit positions: Positions, blocks: [Int], total: Int) {
  for block in blocks.sorted() {
    if positions.has(block) { continue }
    var count = 1
    while blocks.has(block + count) and not positions.has(block + count) { count += 1 }

    goal = positions.keys().filter(other => other < block).max().map(other => positions[other] + 1)
    runs = @free_runs().sorted_by(run => run.1)
    run = runs.first_where(run => run.0 == goal and run.1 >= count)
      else runs.first_where(run => run.1 >= total - positions.size)
      else runs[runs.size - 1]

    for i in 0..min(count, run.1) {
      positions[block + i] = run.0 + i
      @used[run.0 + i] = true
    }
  }
}

// Counts the stretches of a list that go up by one.
fn count_runs(numbers: [Int]) -> Int {
  var count = 0
  for i, number in numbers {
    if i == 0 or number != numbers[i - 1] + 1 { count += 1 }
  }

  count
}

fn PlainDisk.send(edit self, blocks: [Int]) {
  @requests += count_runs(blocks)
  @blocks_written += blocks.size
}

pub fn count_extents(positions: Positions) -> Int {
  positions.count((block, position) => positions.get(block - 1) != position - 1)
}

pub data PlainFile {
  size: Int = 0,
  writes: List<(Int, List<u8>)> = [],  // Each has its offset, and the latest is last.
  owned: Set<Int> = Set(),             // The blocks that are written or set aside.
  written: Set<Int> = Set(),
  set_aside: Set<Int> = Set(),
  set_aside_bytes: List<(Int, Int)> = [],  // Each is (from, to), and they may overlap.
  spared: Int? = none,  // A last block of zeros that only stayed for those bytes.
  waiting: Set<Int> = Set(),
  age: Duration = 0s,
  delayed: Positions = Map(),
  immediate: Positions = Map(),
}

// Plays the writes back over zeros.
pub fn PlainFile.bytes(self, offset: Int, wanted: Int) -> List<u8> {
  var out = List.filled(min(wanted, max(@size - offset, 0)), u8(0))
  for (start, bytes) in @writes {
    (from, to) = (max(start, offset), min(start + bytes.size, offset + out.size))
    if from < to {
      out[from - offset..to - offset].copy_from(bytes[from - start..to - start])
    }
  }

  out
}

// Files are known by a number that the test chooses.
pub data PlainVolume {
  block_size: Int,
  cache_blocks: Int,
  max_age: Duration,
  delayed: PlainDisk,
  immediate: PlainDisk,
  files: Map<Int, PlainFile> = Map(),
  queue: List<Int> = [],
  read_requests: Int = 0,
  blocks_read: Int = 0,
}

pub fn PlainVolume.new(
  disk_blocks: Size,
  block_size: Int,
  cache_blocks: Int,
  max_age: Duration,
) -> PlainVolume {
  disk = PlainDisk { used: List.filled(disk_blocks, false) }
  PlainVolume { block_size, cache_blocks, max_age, delayed: disk, immediate: disk }
}

pub fn PlainVolume.available(self) -> Int {
  @delayed.used.size - @files.values().sum(file => Int(file.owned.size))
}

pub fn PlainVolume.waiting_blocks(self) -> Int {
  @files.values().sum(file => Int(file.waiting.size))
}

fn PlainVolume.blocks_of(self, offset: Int, size: Int) -> List<Int> {
  var blocks = List<Int>()
  for byte in offset..offset + size {
    if blocks.last() != byte / @block_size { blocks.push(byte / @block_size) }
  }

  blocks
}

pub fn PlainVolume.needed(self, name: Int, offset: Int, size: Int) -> Int {
  @blocks_of(offset, size).count(block => not @files[name].owned.has(block))
}

pub fn PlainVolume.write(edit self, name: Int, offset: Int, bytes: [u8]) {
  blocks = @blocks_of(offset, bytes.size)
  edit file = @files[name]
  file.owned.extend(blocks)
  file.writes.push((offset, bytes.list()))
  if bytes.size > 0 { file.size = max(file.size, offset + bytes.size) }

  @immediate.place(edit file.immediate, blocks, file.owned.size)
  @immediate.send(blocks.map(block => file.immediate[block]))

  for block in blocks {
    if @files[name].waiting.has(block) { continue }
    if @waiting_blocks() == @cache_blocks { @relieve_pressure() }
    @start_waiting(name)

    start = block * @block_size
    is_whole = offset <= start and @block_size <= offset + bytes.size - start
    if not is_whole { @count_reads(name, [block]) }
    @files[name].waiting.add(block)
    @files[name].written.add(block)
  }
}

fn PlainVolume.start_waiting(edit self, name: Int) {
  if @queue.has(name) { return }
  @queue.push(name)
  @files[name].age = 0s
}

pub fn PlainVolume.set_aside(edit self, name: Int, offset: Int, size: Int) {
  new = @blocks_of(offset, size).filter(block => not @files[name].owned.has(block))
  edit file = @files[name]
  file.owned.extend(new)
  file.set_aside.extend(new)
  if size > 0 { file.set_aside_bytes.push((offset, offset + size)) }
  @immediate.place(edit file.immediate, new, file.owned.size)
  if not new.is_empty() { @start_waiting(name) }
}

// Zeroes the bytes from `from` up to `to`, and frees the blocks that they cover or leave empty.
pub fn PlainVolume.free(edit self, name: Int, from: i128, to: i128) {
  var left = List<(Int, Int)>()
  for (low, high) in @files[name].set_aside_bytes {
    if low < from { left.push((low, Int(min(i128(high), from)))) }
    if to < high { left.push((Int(max(i128(low), to)), high)) }
  }

  @files[name].set_aside_bytes = left

  var edges = List<(Int, Int)>()
  for block in @files[name].owned.keys().sorted() {
    start = i128(block) * @block_size
    (low, high) = (max(start, from), min(start + @block_size, to))
    zeroed = Int(min(high, @files[name].size) - low)
    is_wanted = @files[name].written.has(block) or @is_set_aside(name, block)
    if high - low == @block_size or not is_wanted {
      @give_back(name, block)
    } else if zeroed > 0 and @files[name].written.has(block) {
      edges.push((Int(low), zeroed))
    } else if low < high and @files[name].spared == block {
      edges.push((Int(low), 0))
    }
  }

  for (offset, size) in edges { @free_edge(name, offset, size) }
}

// Whether any byte of a block is set aside.
fn PlainVolume.is_set_aside(self, name: Int, block: Int) -> Bool {
  @files[name].set_aside_bytes.any(
    ((low, high)) => low / @block_size <= block <= (high - 1) / @block_size
  )
}

fn PlainVolume.free_edge(edit self, name: Int, offset: Int, size: Int) {
  block = offset / @block_size
  var bytes = @files[name].bytes(block * @block_size, @block_size)
  for i in 0..size { bytes[offset % @block_size + i] = 0 }
  is_blank = bytes.all(byte => byte == 0)
  if is_blank and not @is_set_aside(name, block) {
    @count_reads(name, [block])
    @give_back(name, block)
    return
  }

  if @files[name].spared == block { @files[name].spared = none }
  if is_blank and @files[name].size / @block_size == block { @files[name].spared = block }
  if size == 0 { @count_reads(name, [block]) }
  @write(name, offset, List.filled(size, u8(0)))
}

fn PlainVolume.give_back(edit self, name: Int, block: Int) {
  edit file = @files[name]
  zeroed = min(file.size - block * @block_size, @block_size)
  if zeroed > 0 {
    file.writes.push((block * @block_size, List.filled(zeroed, u8(0))))
  }

  file.owned.swap_remove(block)
  file.written.swap_remove(block)
  file.set_aside.swap_remove(block)
  file.waiting.swap_remove(block)
  if file.spared == block { file.spared = none }
  if file.delayed.swap_remove(block) is some(position) { @delayed.used[position] = false }
  if file.immediate.swap_remove(block) is some(position) { @immediate.used[position] = false }
  if file.waiting.is_empty() and file.owned.all(each => file.delayed.has(each)) {
    @queue.retain(other => other != name)
  }
}

pub fn PlainVolume.set_length(edit self, name: Int, size: Int) {
  if size <= @files[name].size { @free(name, size, i128(1) << 64) }
  @files[name].size = size
}

// Flushes the oldest files, until an eighth of the cache is free.
fn PlainVolume.relieve_pressure(edit self) {
  var count = 1
  while @queue[..count].sum(name => Int(@files[name].waiting.size)) * 8 < @cache_blocks {
    count += 1
  }

  @flush(@queue[..count].list())
}

pub fn PlainVolume.read(edit self, name: Int, offset: Int, size: Int) -> List<u8> {
  bytes = @files[name].bytes(offset, size)
  @count_reads(name, @blocks_of(offset, bytes.size))
  bytes
}

fn PlainVolume.count_reads(edit self, name: Int, blocks: [Int]) {
  file = @files[name]
  stored = file.delayed.filter((block, _) => {
    blocks.has(block) and file.written.has(block) and not file.waiting.has(block)
  })

  @read_requests += count_extents(stored)
  @blocks_read += stored.size
}

pub fn PlainVolume.flush(edit self, names: [Int]) {
  var sent = List<Int>()
  for name in names {
    edit file = @files[name]
    @delayed.place(edit file.delayed, file.waiting.union(file.set_aside).keys(), file.owned.size)
    for block in file.waiting { sent.push(file.delayed[block]) }
    file.waiting = Set()
  }

  @delayed.send(sent.sorted())
  @queue.retain(name => not names.has(name))
}

pub fn PlainVolume.advance(edit self, elapsed: Duration) {
  for name in @queue { @files[name].age += elapsed }
  @flush(@queue.filter(name => @files[name].age >= @max_age))
}

pub fn PlainVolume.delete(edit self, name: Int) {
  for _, position in @files[name].delayed { @delayed.used[position] = false }
  for _, position in @files[name].immediate { @immediate.used[position] = false }
  @files.swap_remove(name)
  @queue.retain(other => other != name)
}
