// Lemmas about sums, for the totals that a store keeps over its files.

import idmap { Id, IdMap }

// How a sum over an IdMap changes when a value is removed. It's proved from the map's own claims,
// since a caller's release doesn't find the proof that goes by its code.
pub proof fn sum_after_removal<T>(
  after: IdMap<T>,
  before: IdMap<T>,
  id: Id<T>,
  amount: fn(T) -> Int,
) {
  require before.has(id) and not after.has(id) and after.values.size == before.values.size - 1
  require every other: Id<T> {
    other == id or identical(after.get(other), before.get(other))
  }

  claim after.values.sum(amount) == before.values.sum(amount) - amount(before.at(id))

  // Where each value used to be.
  sources = range_list(0, after.values.size).map(i => Int(before.position_of(after.id_at(i))))

  // Each source has its own id, so no two are the same.
  prove every i, source in sources { before.id_at(source) == after.id_at(i) }

  // And that id has kept its value.
  prove every i, source in sources { identical(before.values[source], after.values[i]) }
  sum_of_moved(
    after.values + [before.at(id)],
    before.values,
    sources + [before.position_of(id)],
    amount,
  )
}

// Moving each item to a place of its own doesn't change their sum.
proof fn sum_of_moved<T: Exact>(after: [T], before: [T], sources: [Int], amount: fn(T) -> Int) {
  require after.size == before.size and sources.size == before.size
  require every i, source in sources {
    0 <= source < before.size and identical(before[source], after[i])
  }

  require every i in 0..sources.size {
    every j in 0..i { sources[i] != sources[j] }
  }

  decreases after.size
  claim after.sum(amount) == before.sum(amount)

  if after.size > 0 {
    last = after.size - 1
    gap = sources[last]
    rest = sources[..last].map(source => if source > gap { source - 1 } else { source })
    sum_of_moved(after[..last], before.without(gap), rest, amount)
    sum_without(before, gap, amount)  // The last item is the one that came from the gap.
  }
}

pub proof fn two_items_in_sum<T: Exact>(items: [T], i: Int, j: Int, amount: fn(T) -> Int) {
  require 0 <= i < items.size and 0 <= j < items.size and i != j
  require every item in items { amount(item) >= 0 }
  claim items.sum(amount) >= amount(items[i]) + amount(items[j])
}
