# Reviews

## 2027-01-07, at e5ad8aa
One bug, of speed. I found no wrong bytes, lost space or wrong statistics.

### What I tried
All of it was from a caller outside the project.
- 1.2 million random calls against a model of my own, with no difference in bytes, errors, space,
  positions, flush order or statistics. They used blocks of 1 to 16 bytes, disks of 0 to 60 blocks,
  caches from one block up, data that's mostly zeros, offsets at the largest Int and deleted ids.
- The ticket's log: 200,000 records of 1,000 bytes on an 8 MiB disk. None was refused.
- Fifteen workloads at 250,000 and 1,000,000 steps, such as writing backward or at huge strides,
  punching holes, cutting files back a block at a time and deleting files in random order. Four
  times the steps took about six times as long at most.
- The same calls with one argument changed, which found the bug, and the gaps listed after it.

### Bug: setting aside from offset 0 as two files grow takes minutes
**Input.** Two files grow in turns to 128 MiB each. Before each append, the caller makes sure of the
space for the file's new size.
```stet
var volume = Volume(Options { disk_blocks: 1 << 40 })
(a, b) = (volume.create(), volume.create())
page = List.filled(4096, u8(7))
for i in 0..32768 {
  for file in [a, b] {
    volume.set_aside(file, 0, (i + 1) * 4096)
    volume.append(file, page)
  }
}
```
**The right answer** is a second or less. Each call reserves one new block, and the files end with 7
extents between them. README.md says that "the length of a range costs nothing", and so does rule 12
in NOTES.md. Setting aside only the new block, by `set_aside(file, i * 4096, 4096)`, gives the same
extents and write requests in 0.17 s. One file that grows alone to 256 MiB, setting aside from
offset 0, takes 0.11 s.

**What it did.** It took 163 s, and twice the size takes four times as long.

| Each file | From offset 0 | The same, with no appends | Only the new block |
|-|-:|-:|-:|
| 8 MiB | 0.56 s | 0.55 s | 0.02 s |
| 16 MiB | 2.3 s | 2.2 s | 0.03 s |
| 32 MiB | 9.1 s | 8.8 s | 0.04 s |
| 128 MiB | 163 s | 165 s | 0.17 s |

With no appends, nothing is ever written, and each file has one extent once it's flushed. So the
time doesn't go by what's written or by the files' own extents, though the statistics do count
65,536 extents for immediate placement.

### For the owner to decide
These look deliberate, but each could hurt a user. The first three use 100 blocks of 16 bytes.
1. **Should unwritten space come back when it's freed in small pieces?** Set aside 160 bytes, and
   free them 10 at a time. All 10 blocks stay taken, though no byte is set aside any more. One call
   gives them all back. The ticket only promises this for written blocks.
2. **Should bytes that are set aside keep a block of zeros?** This is the open question in NOTES.md.
   For each of 200 records, set aside a 16-byte slot, write 10 bytes and free those 10. No block
   comes back, and the last 100 records are refused. Without setting aside, none is.
3. **May an edge that goes be written first?** With a cache of one block, write 16 bytes, flush,
   append 4, and free 12 at 8. The upper block is written to make room for the lower, read back, and
   then given back. NOTES.md allows it, but the ticket says that its waiting data is dropped.
4. **Should the simulated disk forget freed blocks?** A log with 4 MB in use, on a disk of 2^40
   blocks, held 2.1 GiB of memory after 2 GiB had passed through it.
5. **Should a read's size be able to panic?** `read(file, 0, Int.max_value())` on a 5-byte file
   panics, as its size has to be from 0 to 2^56. So does a negative size, as in
   `read(file, 6, volume.size(file) - 6)`, though `set_aside` and `free_range` fail with
   `:bad_offset` for one.

Two limits that the owner has already settled are as NOTES.md says. Another volume's `FileId` read
and deleted an unrelated file, and reading all of a sparse file of 2^50 bytes ran out of memory.
