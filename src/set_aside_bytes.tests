import idmap { IdMap }

type Offset = Int where 0 <= it < 12
type Pick = Int where 0 <= it < 2
type Change = add(Offset, Offset) | remove(Offset, Offset) | delete

test "it agrees with a flag for each byte of each file" (changes: List<(Pick, Change)>) {
  var files = IdMap<File>.new(), bytes = SetAsideBytes.new()
  ids = [files.add(File.new()), files.add(File.new())]
  var flags = [[false; 12]; 2]
  for (pick, change) in changes {
    match change {
      :add(a, b) => {
        bytes.add(ids[pick], min(a, b), max(a, b) + 1)
        flags[pick][min(a, b)..max(a, b) + 1].fill(true)
      }
      :remove(a, b) => {
        bytes.remove(ids[pick], min(a, b), max(a, b))
        flags[pick][min(a, b)..max(a, b)].fill(false)
      }
      :delete => {
        bytes.delete(ids[pick])
        flags[pick].fill(false)
      }
    }
  }

  for pick, id in ids {
    for from in 0..12 {
      for to in from + 1..=12 {
        expect bytes.has_any(id, from, to) == flags[pick][from..to].has(true)
      }
    }
  }
}
