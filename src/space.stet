// The disk's free space. Blocks are first reserved, as a count, and given positions later.

import sorted { SortedMap }
import ./disk { Run, max_blocks }

// The free runs, none of which touches another. They're keyed by where they end, since that stays
// the same when blocks are taken from a run's front.
type FreeRuns {
  count_by_end: SortedMap<Int, Size> = SortedMap.new(),
  by_count: SortedMap<(Int, Int), ()> = SortedMap.new(),  // The keys are (count, end).
}
  // The two maps hold the same runs.
  claim @count_by_end.is_valid() and @by_count.is_valid()
  claim every entry in @count_by_end.entries() { @by_count.has((entry.value, entry.key)) }
  claim every entry in @by_count.entries() { @count_by_end.get(entry.key.1) == entry.key.0 }
  claim every entry in @count_by_end.entries() { 0 < entry.value <= entry.key <= max_blocks }

spec fn FreeRuns.total(self) -> Int { @count_by_end.entries().sum(entry => entry.value) }

spec fn FreeRuns.times_free(self, position: Int) -> Int {
  @count_by_end.entries().count(entry => entry.key - entry.value <= position < entry.key)
}

spec fn FreeRuns.has(self, run: Run) -> Bool {
  @count_by_end.get(run.start + run.count) == run.count
}

fn FreeRuns.add(edit self, run: Run) {
  proved require run.start + run.count <= max_blocks and @times_free(run.start + run.count - 1) == 0
  claim @total() == (old self).total() + run.count
  claim every position: Int {
    @times_free(position) == (old self).times_free(position) + Int(run.has(position))
  }

  _ = @count_by_end.put(run.end(), run.count)
  _ = @by_count.put((run.count, run.end()), ())
}

fn FreeRuns.remove(edit self, run: Run) {
  proved require @has(run)
  claim @total() == (old self).total() - run.count
  claim every position: Int {
    @times_free(position) == (old self).times_free(position) - Int(run.has(position))
  }

  _ = @count_by_end.remove(run.end())
  _ = @by_count.remove((run.count, run.end()))
}

fn run_ending_at(end: Int, count: Int) -> Run {
  proved require 0 < count <= end <= max_blocks

  Run { start: end - count, count }
}

fn FreeRuns.ending_at(self, end: Int) -> Run? { run_ending_at(end, try @count_by_end.get(end)) }

fn FreeRuns.starting_at(self, start: Int) -> Run? {
  entry = try @count_by_end.iter().greater_than(start).next()
  run = run_ending_at(entry.key, entry.value)
  if run.start == start { run } else { none }
}

// Of equal runs, this is the one nearest the start of the disk.
fn FreeRuns.smallest_holding(self, blocks: Int) -> Run? {
  (count, end) = (try @by_count.iter().at_least((blocks, 0)).next()).key
  run_ending_at(end, count)
}

// Of equal runs, this is the one nearest the end of the disk.
fn FreeRuns.largest(self) -> Run? {
  (count, end) = (try @by_count.last()).key
  run_ending_at(end, count)
}

// What a file needs next.
pub data Request {
  count: Size,     // The blocks to place now.
  expected: Size,  // Those, and the others that the file is about to ask for.
  goal: Size?,     // Where the file's previous extent ends on the disk.
} where 1 <= count <= expected

// A file carries on where it left off if there's room. Otherwise it gets the tightest run that will
// hold all of it, which saves the large runs for large files. If none will, the largest run leaves
// it in the fewest pieces.
fn FreeRuns.choose(self, request: Request) -> Run? {
  claim if result is some(run) { @has(run) } else { @total() == 0 }

  if request.goal is some(goal) and @starting_at(goal) is some(run) and run.count >= request.count {
    return run
  }

  @smallest_holding(request.expected) else @largest()
}

pub type Space {
  runs: FreeRuns,
  pub readonly size: ProofOnly<Size>,  // All of the disk's blocks.
  pub readonly free: Size,             // The blocks that no file has been placed in.
  pub readonly reserved: Size = 0,     // How many of those have been promised.
}
  // No more is ever promised than is free.
  claim @reserved <= @free
  claim @free == @runs.total()
  claim every method { @size == old @size }
  // Only the disk's blocks are free, and none is in two runs.
  claim @free <= @size
  claim every position: Int { @runs.times_free(position) <= Int(0 <= position < @size) }

// Whether a block of the disk is free, as 1 or 0, to be added to how often the files use it.
pub spec fn Space.times_free(self, position: Int) -> Int { @runs.times_free(position) }

pub fn Space.new(blocks: Size) -> Space {
  claim every position: Int { result.times_free(position) == Int(0 <= position < blocks) }
  claim result.size == blocks and result.free == blocks and result.reserved == 0

  var runs = FreeRuns {}
  if blocks > 0 { runs.add(Run { start: 0, count: blocks }) }
  Space { runs, size: proof_only(blocks), free: blocks }
}

// The blocks that can still be reserved.
pub fn Space.available(self) -> Size { @free - @reserved }

pub fn Space.reserve(edit self, blocks: Size) {
  require blocks <= @available()

  @reserved += blocks
}

// Gives up reserved blocks that won't be placed after all.
pub fn Space.cancel(edit self, blocks: Size) {
  require blocks <= @reserved

  @reserved -= blocks
}

// Turns reserved blocks into a run. It's shorter than was asked for if no free run is long enough,
// and the rest then stay reserved.
pub fn Space.allocate(edit self, request: Request) -> Run {
  require request.count <= @reserved

  // Placing blocks uses up their reservation, and takes nothing that a later write could have had.
  claim 1 <= result.count <= request.count
  claim @reserved == old @reserved - result.count and @available() == (old self).available()
  claim result.start + result.count <= max_blocks
  claim every position: Int {
    @times_free(position) == (old self).times_free(position) - Int(result.has(position))
  }

  source = @runs.choose(request) else never  // This is why a flush can't run out of space.
  taken = Run { start: source.start, count: min(request.count, source.count) }
  @runs.remove(source)
  if taken.count < source.count {
    @runs.add(Run { start: taken.end(), count: source.count - taken.count })
  }

  @free -= taken.count
  @reserved -= taken.count
  taken
}

// Frees blocks that were allocated.
pub fn Space.release(edit self, run: Run) {
  proved require run.start + run.count <= @size and @free + run.count <= @size
  proved require every position in run.start..run.start + run.count { @times_free(position) == 0 }
  claim every position: Int {
    @times_free(position) == (old self).times_free(position) + Int(run.has(position))
  }

  claim @free == old @free + run.count and @reserved == old @reserved

  var joined = run
  if @runs.ending_at(run.start) is some(before) {
    @runs.remove(before)
    joined = Run { start: before.start, count: before.count + joined.count }
  }

  if @runs.starting_at(run.end()) is some(after) {
    @runs.remove(after)
    joined.count += after.count
  }

  @runs.add(joined)
  @free += run.count
}
