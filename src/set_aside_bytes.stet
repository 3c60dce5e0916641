// The bytes that each file has set aside and hasn't freed since, written or not. Space is kept in
// whole blocks, so only these can say whether the rest of a partly freed block is still wanted.

import idmap { Id }
import ./file { File }
import ./range_set { RangeSet }

// A file that has never set space aside has no entry.
pub type SetAsideBytes { by_file: Map<Id<File>, RangeSet> = Map() }

pub spec fn SetAsideBytes.has(self, file: Id<File>, at: Int) -> Bool {
  @by_file.get(file) is some(offsets) and offsets.has(at)
}

pub fn SetAsideBytes.new() -> SetAsideBytes {
  claim every file: Id<File> {
    every at: Int { not result.has(file, at) }
  }

  SetAsideBytes {}
}

pub fn SetAsideBytes.has_any(self, file: Id<File>, from: Int, to: Int) -> Bool {
  claim result == any at in from..to { @has(file, at) }

  if from >= to { return false }
  offsets = @by_file.get(file) else return false
  (has_first, stop) = offsets.stretch(from, to)
  has_first or stop < to
}

pub fn SetAsideBytes.add(edit self, file: Id<File>, from: Int, to: Int) {
  proved require 0 <= from < to
  claim every id: Id<File> {
    every at: Int {
      @has(id, at) == ((old self).has(id, at) or (id == file and from <= at < to))
    }
  }

  @by_file.get_or_insert(file, RangeSet.new()).add(from, to)
}

pub fn SetAsideBytes.remove(edit self, file: Id<File>, from: Int, to: Int) {
  proved require from >= 0
  claim every id: Id<File> {
    every at: Int {
      @has(id, at) == ((old self).has(id, at) and not (id == file and from <= at < to))
    }
  }

  if from < to and edit @by_file.get(file) is some(offsets) { offsets.remove(from, to) }
}

pub fn SetAsideBytes.delete(edit self, file: Id<File>) {
  claim every id: Id<File> {
    every at: Int { @has(id, at) == ((old self).has(id, at) and id != file) }
  }

  @by_file.swap_remove(file)
}
