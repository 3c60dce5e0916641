// The files that have pages in memory, in the order that they began to wait.

import idmap { Id }
import sorted { SortedMap }
import ./file { File }

// Each file takes a numbered ticket as it joins, and the lowest ticket is the oldest.
pub type WaitingFiles {
  by_ticket: SortedMap<Int, Id<File>> = SortedMap.new(),
  tickets: Map<Id<File>, Int> = Map(),
  next_ticket: Int = 0,
}

pub fn WaitingFiles.new() -> WaitingFiles { WaitingFiles {} }

// Adds a file as the youngest.
pub fn WaitingFiles.add(edit self, file: Id<File>) {
  require not @tickets.has(file)

  @tickets[file] = @next_ticket
  _ = @by_ticket.put(@next_ticket, file)
  @next_ticket += 1
}

// Takes a file out, if it's waiting.
pub fn WaitingFiles.remove(edit self, file: Id<File>) {
  if @tickets.swap_remove(file) is some(ticket) { _ = @by_ticket.remove(ticket) }
}

pub fn WaitingFiles.oldest(self) -> Id<File>? { (try @by_ticket.first()).value }

// Lists the files, oldest first.
pub fn WaitingFiles.list(self) -> List<Id<File>> { @by_ticket.values() }
