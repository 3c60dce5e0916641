// The simulated disk. It keeps whole blocks, and counts the requests that it's sent.

// The contents of one block.
pub type Page = List<u8>

// Consecutive blocks on the disk.
pub data Run { start: Size, count: Size } where count > 0

pub fn Run.end(self) -> Int { @start + @count }

pub spec fn Run.has(self, position: Int) -> Bool { @start <= position < @start + @count }

// No disk is larger, since its size is a Size.
pub const max_blocks = 1 << 56

// The requests that went in one direction, and the blocks that they carried.
pub data Traffic { requests: Size = 0, blocks: Size = 0 }

pub fn Traffic.add(edit self, requests: Size, blocks: Size) {
  claim @requests == old @requests + requests and @blocks == old @blocks + blocks

  @requests = add_to_count(@requests, requests)
  @blocks = add_to_count(@blocks, blocks)
}

// Counts what `Disk.write` would take to send these runs in one batch.
pub fn Traffic.add_batch(edit self, take runs: List<Run>) {
  runs.sort_by_int(run => run.start)
  var run_end: Int? = none
  for run in runs {
    @add(Int(run_end != run.start), run.count)
    run_end = run.end()
  }
}

// At a block each nanosecond, a count would take over two years to fill.
fn add_to_count(count: Size, more: Size) -> Size {
  Size.of(count + more) else panic("a count of requests or blocks has passed 2^56")
}

// Memory is only taken for the blocks that have been written and not discarded since, so a huge
// disk costs nothing until it fills.
pub type Disk {
  // A disk mostly fills from its start, and a list is faster than a map. The list only grows while
  // at least half of it is in use, so a log that moves along the disk soon leaves it behind.
  front: List<Page?> = [],
  in_front: Size = 0,
  past_front: Map<Int, Page> = Map(),
  pub readonly reads: Traffic = Traffic {},
  pub readonly writes: Traffic = Traffic {},
}
  claim @in_front == @front.count(slot => slot is not none)
  claim every position, _ in @past_front { position >= @front.size }

pub fn Disk.new() -> Disk { Disk {} }

spec fn Disk.slot(self, position: Int) -> Page? {
  if 0 <= position < @front.size { @front[position] } else { @past_front.get(position) }
}

pub spec fn Disk.holds(self, position: Int) -> Bool { @slot(position) is not none }

// What a block holds, which is nothing unless it has been written.
pub spec fn Disk.page(self, position: Int) -> [u8] {
  if @slot(position) is some(page) { page } else { [] }
}

pub spec fn Disk.has_same_pages(self, before: Disk) -> Bool {
  identical(@front, before.front) and identical(@past_front, before.past_front)
}

inline fn Disk.stored(self, position: Int) -> [u8] {
  proved require position >= 0 and @page(position).size > 0
  claim result == @page(position)

  if position >= @front.size { return @past_front[position] }
  @front[position] else never
}

fn Disk.store(edit self, position: Size, take page: Page) {
  claim every other: Int {
    @slot(other) == if other == position { some(old page) } else { (old self).slot(other) }
  }

  if position < @front.size {
    @in_front += Int(@front[position] is none)
    @front[position] = page
  } else if position == @front.size and @in_front * 2 >= @front.size {
    @front.push(page)
    @in_front += 1
    @past_front.swap_remove(position)
  } else {
    @past_front[position] = page
  }
}

fn Disk.forget(edit self, position: Int) {
  proved require position >= 0
  claim every other: Int {
    @slot(other) == if other == position { none } else { (old self).slot(other) }
  }

  if position >= @front.size {
    @past_front.swap_remove(position)
  } else if @front[position] is not none {
    @front[position] = none
    @in_front -= 1
  }
}

// Whether it has had no request since.
pub spec fn Disk.has_same_traffic(self, before: Disk) -> Bool {
  @reads == before.reads and @writes == before.writes
}

// Whether a block is either gone, or as it was before.
pub spec fn Disk.has_discarded(self, before: Disk, position: Int, is_gone: Bool) -> Bool {
  if is_gone {
    not @holds(position)
  } else {
    @holds(position) == before.holds(position) and @page(position) == before.page(position)
  }
}

// Forgets what a run of blocks holds. That's no request.
pub fn Disk.discard(edit self, run: Run) {
  claim every position: Int { @has_discarded(old self, position, run.has(position)) }
  claim @has_same_traffic(old self)

  for next in run.start..run.end() {
    // The blocks before `next` are gone, and no others.
    invariant every position: Int {
      @has_discarded(old self, position, run.start <= position < next)
    }

    @forget(next)
  }
}

// Reads a run of blocks that have been written, in one request, and lends each page to `receive`
// with its place in the run.
pub inline fn Disk.read(edit self, run: Run, receive: fn(Int, [u8])) {
  proved require every position in run.start..run.end() { @page(position).size > 0 }

  @reads.add(1, run.count)
  for i in 0..run.count { receive(i, @stored(run.start + i)) }
}

// Reads a copy of one block that has been written.
pub fn Disk.read_block(edit self, position: Size) -> Page {
  proved require @page(position).size > 0

  @reads.add(1, 1)
  @stored(position).list()
}

// A page on its way to a block of the disk.
pub data BlockWrite { block: Size, page: Page }

pub spec fn has_write_to(batch: [BlockWrite], position: Int) -> Bool {
  any write in batch { write.block == position }
}

// Whether the disk has what a batch wrote to a block, or else what it had before.
pub spec fn Disk.has_applied(self, before: Disk, batch: [BlockWrite], position: Int) -> Bool {
  if has_write_to(batch, position) {
    any write in batch { write.block == position and @page(position) == write.page }
  } else {
    @page(position) == before.page(position)
  }
}

// Writes the pages in disk order, with one request for each run of neighboring blocks. The pages
// are moved to the disk, and not copied.
pub fn Disk.write(edit self, take batch: List<BlockWrite>) {
  claim every position: Int { @has_applied(old self, batch, position) }
  claim every position: Int {
    if @holds(position) { (old self).holds(position) or has_write_to(batch, position) }
  }

  claim @writes.blocks == old @writes.blocks + batch.size
  claim if batch.is_empty() { @writes == old @writes }

  if not batch.is_sorted_by(write => write.block) { batch.sort_by_int(write => write.block) }

  var run_end: Int? = none
  spec sorted = batch
  prove every write in sorted { (old batch).has(write) }
  for at, write in take batch {
    invariant every position: Int { @has_applied(old self, sorted[..at], position) }

    // No block has appeared that the batch doesn't write.
    invariant every position: Int {
      if @holds(position) { (old self).holds(position) or has_write_to(sorted, position) }
    }

    @writes.add(Int(run_end != write.block), 1)
    run_end = write.block + 1
    @store(write.block, take write.page)
  }
}
