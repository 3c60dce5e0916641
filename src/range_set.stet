// A set of numbers from 0 up, such as a file's blocks or the offsets of its bytes. Its cost goes by
// its ranges, and not by their lengths.

import sorted { Entry, SortedMap }

// Ranges that touch are always joined.
pub type RangeSet { end_by_first: SortedMap<Int, Int> = SortedMap.new() }
  claim @end_by_first.is_valid()
  claim every range in @end_by_first.entries() { 0 <= range.key < range.value }
  claim every a in @end_by_first.entries() {
    every b in @end_by_first.entries() { a == b or a.value < b.key or b.value < a.key }
  }

pub spec fn RangeSet.has(self, number: Int) -> Bool {
  opaque
  any range in @end_by_first.entries() { range.key <= number < range.value }
}

pub fn RangeSet.new() -> RangeSet {
  claim result.is_empty() and every number: Int { not result.has(number) }

  RangeSet {}
}

pub fn RangeSet.is_empty(self) -> Bool {
  claim result == every number: Int { not @has(number) }

  prove if @end_by_first.first() is some(range) { @has(range.key) }
  @end_by_first.first() is none
}

// The last range that starts at or before a number.
fn RangeSet.range_up_to(self, number: Int) -> Entry<Int, Int>? {
  claim if result is some(found) { found.key <= number and @end_by_first.entries().has(found) }
  claim every range in @end_by_first.entries() {
    if range.key <= number { result is some(found) and range.key <= found.key }
  }

  try @end_by_first.iter().at_most(number).descending().next()
}

pub fn RangeSet.contains(self, number: Int) -> Bool {
  claim result == @has(number)

  not @is_empty() and @range_up_to(number) is some(range) and number < range.value
}

// Says whether the set has `first`, and how far that stays so, stopping at `end`.
pub fn RangeSet.stretch(self, first: Int, end: Int) -> (Bool, Int) {
  proved require first < end
  claim first < result.1 <= end
  claim every number in first..result.1 { @has(number) == result.0 }
  claim if not result.0 and result.1 < end { @has(result.1) }

  if @is_empty() { return (false, end) }
  if @range_up_to(first) is some(range) and first < range.value {
    return (true, min(range.value, end))
  }

  next = @end_by_first.iter().greater_than(first).next() else return (false, end)
  (false, min(next.key, end))
}

pub fn RangeSet.add(edit self, first: Int, end: Int) {
  proved require 0 <= first < end
  claim every number: Int {
    @has(number) == (first <= number < end or (old self).has(number))
  }

  // Most ranges touch no other, or just carry on from one.
  last = @range_up_to(end) else return @put_range(first, end)
  if last.value < first { return @put_range(first, end) }
  if last.key <= first { return @move_end(last, max(last.value, end)) }

  var low = first
  if @range_up_to(first) is some(range) and range.value >= first { low = range.key }
  high = max(last.value, end)
  @remove(low, high)
  @put_range(low, high)
}

pub fn RangeSet.remove(edit self, first: Int, end: Int) {
  proved require 0 <= first < end
  claim every number: Int {
    @has(number) == ((old self).has(number) and not first <= number < end)
  }

  var left = end
  while left > first and @range_up_to(left - 1) is some(range) and range.value > first {
    decreases left
    invariant 0 <= left <= end and every number: Int {
      @has(number) == ((old self).has(number) and not max(first, left) <= number < end)
    }

    if range.key < first { @move_end(range, first) } else { @remove_range(range) }
    if range.value > end { @put_range(end, range.value) }
    left = range.key
  }
}

// Adds a range that touches no other.
fn RangeSet.put_range(edit self, first: Int, end: Int) {
  proved require 0 <= first < end and every number in first - 1..=end { not @has(number) }
  claim every number: Int {
    @has(number) == (first <= number < end or (old self).has(number))
  }

  prove every other in @end_by_first.entries() { other.value < first or end < other.key } by {
    prove @has(max(other.key, first - 1)) or other.value < first
  }

  _ = @end_by_first.put(first, end)
}

// Shortens a range, or lengthens it without touching another.
fn RangeSet.move_end(edit self, range: Entry<Int, Int>, end: Int) {
  proved require @end_by_first.entries().has(range) and range.key < end
  proved require every number in range.value..=end { not @has(number) }
  claim every number: Int {
    @has(number)
      == (range.key <= number < end
        or ((old self).has(number) and not range.key <= number < range.value))
  }

  prove every other in @end_by_first.entries() {
    other == range or other.value < range.key or end < other.key
  } by {
    prove @has(other.key)
  }

  _ = @end_by_first.put(range.key, end)
}

fn RangeSet.remove_range(edit self, range: Entry<Int, Int>) {
  proved require @end_by_first.entries().has(range)
  claim every number: Int {
    @has(number) == ((old self).has(number) and not range.key <= number < range.value)
  }

  _ = @end_by_first.remove(range.key)
}
