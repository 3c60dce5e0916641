// A set of a file's blocks, whose cost goes by its ranges and not by their lengths.

import sorted { Entry, SortedMap }

// Ranges that touch are always joined.
pub type BlockSet { end_by_first: SortedMap<Int, Int> = SortedMap.new() }
  claim @end_by_first.is_valid()
  claim every range in @end_by_first.entries() { 0 <= range.key < range.value }
  claim every a in @end_by_first.entries() {
    every b in @end_by_first.entries() { a == b or a.value < b.key or b.value < a.key }
  }

pub spec fn BlockSet.has(self, block: Int) -> Bool {
  opaque
  any range in @end_by_first.entries() { range.key <= block < range.value }
}

pub fn BlockSet.new() -> BlockSet {
  claim result.is_empty() and every block: Int { not result.has(block) }

  BlockSet {}
}

pub fn BlockSet.is_empty(self) -> Bool {
  claim result == every block: Int { not @has(block) }

  prove if @end_by_first.first() is some(range) { @has(range.key) }
  @end_by_first.first() is none
}

// The last range that starts at or before a block.
fn BlockSet.range_up_to(self, block: Int) -> Entry<Int, Int>? {
  claim if result is some(found) { found.key <= block and @end_by_first.entries().has(found) }
  claim every range in @end_by_first.entries() {
    if range.key <= block { result is some(found) and range.key <= found.key }
  }

  try @end_by_first.iter().at_most(block).descending().next()
}

pub fn BlockSet.contains(self, block: Int) -> Bool {
  claim result == @has(block)

  not @is_empty() and @range_up_to(block) is some(range) and block < range.value
}

// Says whether the set has the block `first`, and how far that stays so, stopping at `end`.
pub fn BlockSet.stretch(self, first: Int, end: Int) -> (Bool, Int) {
  proved require first < end
  claim first < result.1 <= end
  claim every block in first..result.1 { @has(block) == result.0 }
  claim if not result.0 and result.1 < end { @has(result.1) }

  if @is_empty() { return (false, end) }
  if @range_up_to(first) is some(range) and first < range.value {
    return (true, min(range.value, end))
  }

  next = @end_by_first.iter().greater_than(first).next() else return (false, end)
  (false, min(next.key, end))
}

pub fn BlockSet.add(edit self, first: Int, end: Int) {
  proved require 0 <= first < end
  claim every block: Int {
    @has(block) == (first <= block < end or (old self).has(block))
  }

  // Most ranges touch no other, or just carry on from one.
  last = @range_up_to(end) else return @put_range(first, end)
  if last.value < first { return @put_range(first, end) }
  if last.key <= first { return @move_end(last, max(last.value, end)) }

  var low = first
  if @range_up_to(first) is some(range) and range.value >= first { low = range.key }
  high = max(last.value, end)
  @remove(low, high)
  @put_range(low, high)
}

pub fn BlockSet.remove(edit self, first: Int, end: Int) {
  proved require 0 <= first < end
  claim every block: Int {
    @has(block) == ((old self).has(block) and not first <= block < end)
  }

  var left = end
  while left > first and @range_up_to(left - 1) is some(range) and range.value > first {
    decreases left
    invariant 0 <= left <= end and every block: Int {
      @has(block) == ((old self).has(block) and not max(first, left) <= block < end)
    }

    if range.key < first { @move_end(range, first) } else { @remove_range(range) }
    if range.value > end { @put_range(end, range.value) }
    left = range.key
  }
}

// Adds a range that touches no other.
fn BlockSet.put_range(edit self, first: Int, end: Int) {
  proved require 0 <= first < end and every block in first - 1..=end { not @has(block) }
  claim every block: Int {
    @has(block) == (first <= block < end or (old self).has(block))
  }

  prove every other in @end_by_first.entries() { other.value < first or end < other.key } by {
    prove @has(max(other.key, first - 1)) or other.value < first
  }

  _ = @end_by_first.put(first, end)
}

// Shortens a range, or lengthens it without touching another.
fn BlockSet.move_end(edit self, range: Entry<Int, Int>, end: Int) {
  proved require @end_by_first.entries().has(range) and range.key < end
  proved require every block in range.value..=end { not @has(block) }
  claim every block: Int {
    @has(block)
      == (range.key <= block < end
        or ((old self).has(block) and not range.key <= block < range.value))
  }

  prove every other in @end_by_first.entries() {
    other == range or other.value < range.key or end < other.key
  } by {
    prove @has(other.key)
  }

  _ = @end_by_first.put(range.key, end)
}

fn BlockSet.remove_range(edit self, range: Entry<Int, Int>) {
  proved require @end_by_first.entries().has(range)
  claim every block: Int {
    @has(block) == ((old self).has(block) and not range.key <= block < range.value)
  }

  _ = @end_by_first.remove(range.key)
}
