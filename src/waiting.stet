// The files that have pages in memory or blocks without a position, in the order that they began to
// wait.

import idmap { Id, IdMap }
import sorted { Entry, SortedMap, count_below, count_up_to, with_entry }
import ./file { File }

type Waiter { file: Id<File>, since: i128 }

// Each file takes a numbered ticket as it joins, and the lowest ticket is the oldest.
pub type WaitingFiles {
  by_ticket: SortedMap<Int, Waiter> = SortedMap.new(),
  tickets: Map<Id<File>, Int> = Map(),
  next_ticket: Int = 0,

  // In microseconds. A Duration would stop at its limit, and files would then never grow older.
  now: i128 = 0,
}
  claim @by_ticket.is_valid()
  claim every entry in @by_ticket.entries() { entry.key < @next_ticket }
  // The two maps hold the same files.
  claim every entry in @by_ticket.entries() { @tickets.get(entry.value.file) == entry.key }
  claim every file, ticket in @tickets {
    @by_ticket.get(ticket) is some(waiter) and waiter.file == file
  }
  // A lower ticket has waited at least as long.
  claim @now >= 0 and every entry in @by_ticket.entries() { 0 <= entry.value.since <= @now }
  claim every a in @by_ticket.entries() {
    every b in @by_ticket.entries() {
      if a.key <= b.key { a.value.since <= b.value.since }
    }
  }

pub spec fn WaitingFiles.has(self, file: Id<File>) -> Bool { @tickets.has(file) }

// A waiting file's ticket.
pub spec fn WaitingFiles.ticket(self, file: Id<File>) -> Int { @tickets.get(file) else 0 }

// How long a waiting file has waited, in microseconds.
pub spec fn WaitingFiles.age(self, file: Id<File>) -> Int {
  if @by_ticket.get(@ticket(file)) is some(waiter) { @now - waiter.since } else { 0 }
}

// Whether a file is waiting in both queues, with the same ticket and age.
pub spec fn WaitingFiles.has_kept(self, before: WaitingFiles, file: Id<File>) -> Bool {
  before.has(file)
    and @has(file)
    and @ticket(file) == before.ticket(file)
    and @age(file) == before.age(file)
}

// Whether these are the first files in the queue, in its order.
spec fn WaitingFiles.starts_with(self, files: [Id<File>]) -> Bool {
  files.size <= @by_ticket.entries().size
    and every i, file in files { file == @by_ticket.entries()[i].value.file }
}

// The first files in the queue are those with the lowest tickets.
proof fn front_of_queue(queue: WaitingFiles, files: [Id<File>]) {
  spec entries = queue.by_ticket.entries()

  require queue.starts_with(files)

  claim every i, file in files { queue.has(file) and queue.ticket(file) == entries[i].key }
  claim files.all_distinct(file => file)
  claim every i in 1..files.size { queue.ticket(files[i - 1]) < queue.ticket(files[i]) }
  claim every file in files { queue.ticket(file) <= queue.ticket(files[files.size - 1]) }
  claim every file: Id<File> {
    files.has(file)
      == (queue.has(file)
        and (files.size == entries.size or queue.ticket(file) < entries[files.size].key))
  }

  queue.by_ticket.is_ascending_when_valid()
  prove every i, file in files { queue.has(file) and queue.ticket(file) == entries[i].key }
  prove every i in 0..files.size { entries[i].key <= entries[files.size - 1].key }
}

pub spec fn WaitingFiles.has_kept_all(self, before: WaitingFiles) -> Bool {
  every file: Id<File> {
    if before.has(file) { @has_kept(before, file) }
  }
}

// Whether every file that's waiting joined the queue after the one that had this ticket.
pub spec fn WaitingFiles.is_all_after(self, ticket: Int) -> Bool {
  every file: Id<File> {
    if @has(file) { ticket < @ticket(file) }
  }
}

// Whether the files that have been flushed since `before` were the oldest. Each file has either
// kept its place and its age, or was ahead of all those that are waiting now.
pub spec fn WaitingFiles.has_only_lost_oldest(self, before: WaitingFiles) -> Bool {
  before.next_ticket <= @next_ticket and every file: Id<File> {
    if before.has(file) and not @has_kept(before, file) {
      every other: Id<File> {
        if @has(other) { before.ticket(file) < @ticket(other) }
      }
    }
  }
}

// Whether any files that have joined the queue did so at its back, at no age.
pub spec fn WaitingFiles.only_gained_youngest(self, before: WaitingFiles) -> Bool {
  before.next_ticket <= @next_ticket and every file: Id<File> {
    if @has(file) {
      @has_kept(before, file) or (@age(file) == 0 and @ticket(file) >= before.next_ticket)
    }
  }
}

// Whether the queue has only changed as writes may change it.
pub spec fn WaitingFiles.follows(self, before: WaitingFiles) -> Bool {
  opaque
  @has_only_lost_oldest(before) and @only_gained_youngest(before)
}

pub proof fn follows_in_turn(first: WaitingFiles, second: WaitingFiles, third: WaitingFiles) {
  require second.follows(first) and third.follows(second)
  claim third.follows(first)
}

pub fn WaitingFiles.new() -> WaitingFiles {
  claim every file: Id<File> { not result.has(file) }

  WaitingFiles {}
}

// An entry whose key is above all the others is put after them.
proof fn highest_goes_last(entries: [Entry<Int, Waiter>], new: Entry<Int, Waiter>) {
  require every entry in entries { entry.key < new.key }
  claim count_below(entries, new.key) == entries.size
    and count_up_to(entries, new.key) == entries.size
  claim with_entry(entries, new) == entries + [new]

  if entries.size > 0 { highest_goes_last(entries[1..], new) }
}

// Adds a file as the youngest.
pub fn WaitingFiles.add(edit self, file: Id<File>) {
  require not @tickets.has(file)
  claim @by_ticket.entries().map(entry => entry.value.file)
    == (old @by_ticket).entries().map(entry => entry.value.file) + [file]
  claim @has(file) and @age(file) == 0 and @follows(old self)
  claim every other: Id<File> { other == file or @has(other) == (old self).has(other) }
  claim every other: Id<File> {
    if (old self).has(other) {
      @has_kept(old self, other) and @ticket(other) < @ticket(file)
    }
  }

  @tickets[file] = @next_ticket
  _ = @by_ticket.put(@next_ticket, Waiter { file, since: @now })

  // The new ticket is the highest, so the others keep their places.
  proof highest_goes_last((old @by_ticket).entries(), Entry {
    key: @next_ticket,
    value: Waiter { file, since: @now },
  })

  @next_ticket += 1
}

// Takes a file out, if it's waiting.
pub fn WaitingFiles.remove(edit self, file: Id<File>) {
  claim every other: Id<File> { @has(other) == (other != file and (old self).has(other)) }
  claim every other: Id<File> {
    if @has(other) { @has_kept(old self, other) }
  }

  if @tickets.swap_remove(file) is some(ticket) { _ = @by_ticket.remove(ticket) }
}

// Lists the files, oldest first.
pub fn WaitingFiles.list(self) -> List<Id<File>> {
  claim every file: Id<File> { result.has(file) == @has(file) }
  claim result.all_distinct(file => file)
  claim every i in 1..result.size { @ticket(result[i - 1]) < @ticket(result[i]) }

  var files = List<Id<File>>()
  for entry in @by_ticket.iter() {
    // The list is the front of the queue, and the loop has the rest to go.
    invariant @starts_with(files) and _rest.entries() == @by_ticket.entries()[files.size..]

    files.push(entry.value.file)
  }

  // The front of the queue is now all of it.
  proof front_of_queue(self, files)
  files
}

// How many pages some files have between them.
pub spec fn pages_of(ids: [Id<File>], files: IdMap<File>) -> Int {
  ids.sum(id => if files.get(id) is some(file) { file.waiting_blocks() } else { 0 })
}

// Lists the fewest files, oldest first, that have at least `blocks` blocks in memory between them.
pub fn WaitingFiles.oldest_holding(self, blocks: Size, files: IdMap<File>) -> List<Id<File>> {
  proved require every file: Id<File> {
    if @has(file) { files.has(file) }
  }

  // No file is passed over for a younger one.
  claim @starts_with(result)
  claim result.all_distinct(file => file) and every file in result { @has(file) }
  claim every file in result {
    every other: Id<File> {
      if @has(other) and @ticket(other) < @ticket(file) { result.has(other) }
    }
  }

  claim every file in result { @ticket(file) <= @ticket(result[result.size - 1]) }

  // It takes enough files, if there are enough, and no more.
  claim pages_of(result, files) >= blocks or every file: Id<File> {
    if @has(file) { result.has(file) }
  }

  claim result.is_empty() or pages_of(result[..result.size - 1], files) < blocks

  var chosen = List<Id<File>>(), held = 0
  for entry in @by_ticket.iter() {
    // The chosen files are the front of the queue, and the loop has the rest to go.
    invariant @starts_with(chosen) and _rest.entries() == @by_ticket.entries()[chosen.size..]
    invariant held == pages_of(chosen, files)

    // The last one was needed.
    invariant chosen.is_empty() or pages_of(chosen[..chosen.size - 1], files) < blocks

    if held >= blocks { break }
    chosen.push(entry.value.file)
    held += files.at(entry.value.file).waiting_blocks()
  }

  proof front_of_queue(self, chosen)
  chosen
}

pub fn WaitingFiles.advance(edit self, elapsed: Duration) {
  require elapsed >= 0s
  claim every file: Id<File> {
    @has(file) == (old self).has(file) and @ticket(file) == (old self).ticket(file)
  }

  claim every file: Id<File> {
    if @has(file) { @age(file) == (old self).age(file) + elapsed.micros() }
  }

  @now += elapsed.micros()
}

// Lists the files that have waited for at least `age`, oldest first.
pub fn WaitingFiles.as_old_as(self, age: Duration) -> List<Id<File>> {
  claim every file: Id<File> {
    result.has(file) == (@has(file) and @age(file) >= age.micros())
  }

  claim @starts_with(result)

  var files = List<Id<File>>()
  for entry in @by_ticket.iter() {
    invariant @starts_with(files) and _rest.entries() == @by_ticket.entries()[files.size..]

    // None of those is too young.
    invariant every file in files { @age(file) >= age.micros() }

    if @now - entry.value.since < age.micros() { break }
    files.push(entry.value.file)
  }

  // The others all have later tickets, so they're no older than the one that stopped the loop.
  proof front_of_queue(self, files)
  files
}
