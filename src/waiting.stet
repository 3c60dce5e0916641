// The files that have pages in memory, in the order that they began to wait.

import idmap { Id, IdMap }
import sorted { SortedMap }
import ./file { File }

type Waiter { file: Id<File>, since: i128 }

// Each file takes a numbered ticket as it joins, and the lowest ticket is the oldest.
pub type WaitingFiles {
  by_ticket: SortedMap<Int, Waiter> = SortedMap.new(),
  tickets: Map<Id<File>, Int> = Map(),
  next_ticket: Int = 0,

  // In microseconds. A Duration would stop at its limit, and files would then never grow older.
  now: i128 = 0,
}
  claim @by_ticket.is_valid()
  claim every entry in @by_ticket.entries() { entry.key < @next_ticket }

// Whether these are the first files in the queue, in its order.
spec fn WaitingFiles.starts_with(self, files: [Id<File>]) -> Bool {
  files.size <= @by_ticket.entries().size
    and every i, file in files { file == @by_ticket.entries()[i].value.file }
}

pub fn WaitingFiles.new() -> WaitingFiles { WaitingFiles {} }

// Adds a file as the youngest.
pub fn WaitingFiles.add(edit self, file: Id<File>) {
  require not @tickets.has(file)
  claim @by_ticket.entries().map(entry => entry.value.file)
    == (old @by_ticket).entries().map(entry => entry.value.file) + [file]

  @tickets[file] = @next_ticket
  _ = @by_ticket.put(@next_ticket, Waiter { file, since: @now })
  @next_ticket += 1
}

// Takes a file out, if it's waiting.
pub fn WaitingFiles.remove(edit self, file: Id<File>) {
  if @tickets.swap_remove(file) is some(ticket) { _ = @by_ticket.remove(ticket) }
}

// Lists the files, oldest first.
pub fn WaitingFiles.list(self) -> List<Id<File>> {
  @by_ticket.iter().map((_, waiter) => waiter.file)
}

// Lists the fewest files, oldest first, that have at least `blocks` blocks in memory between them.
pub fn WaitingFiles.oldest_holding(self, blocks: Size, files: IdMap<File>) -> List<Id<File>> {
  // No file is passed over for a younger one.
  claim @starts_with(result)

  var chosen = List<Id<File>>(), held = 0
  for entry in @by_ticket.iter() {
    if held >= blocks { break }
    chosen.push(entry.value.file)
    held += files.at(entry.value.file).waiting_blocks()
  }

  chosen
}

pub fn WaitingFiles.advance(edit self, elapsed: Duration) {
  require elapsed >= 0s

  @now += elapsed.micros()
}

// Lists the files that have waited for at least `age`, oldest first.
pub fn WaitingFiles.as_old_as(self, age: Duration) -> List<Id<File>> {
  claim @starts_with(result)

  var files = List<Id<File>>()
  for entry in @by_ticket.iter() {
    if @now - entry.value.since < age.micros() { break }
    files.push(entry.value.file)
  }

  files
}
