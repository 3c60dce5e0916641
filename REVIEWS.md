# Reviews

## 2027-01-07, at e5ad8aa
One bug, of speed. I found no wrong bytes, lost space or wrong statistics.

### What I tried
All of it was from a caller outside the project.
- 1.2 million random calls against a model of my own, with no difference in bytes, errors, space,
  positions, flush order or statistics. They used blocks of 1 to 16 bytes, disks of 0 to 60 blocks,
  caches from one block up, data that's mostly zeros, offsets at the largest Int and deleted ids.
- The ticket's log: 200,000 records of 1,000 bytes on an 8 MiB disk. None was refused.
- Fifteen workloads at 250,000 and 1,000,000 steps, such as writing backward or at huge strides,
  punching holes, cutting files back a block at a time and deleting files in random order. Four
  times the steps took about six times as long at most.
- The same calls with one argument changed, which found the bug, and the gaps listed after it.

### Bug: setting aside from offset 0 as two files grow takes minutes
**Input.** Two files grow in turns to 128 MiB each. Before each append, the caller makes sure of the
space for the file's new size.
```stet
var volume = Volume(Options { disk_blocks: 1 << 40 })
(a, b) = (volume.create(), volume.create())
page = List.filled(4096, u8(7))
for i in 0..32768 {
  for file in [a, b] {
    volume.set_aside(file, 0, (i + 1) * 4096)
    volume.append(file, page)
  }
}
```
**The right answer** is a second or less. Each call reserves one new block, and the files end with 7
extents between them. README.md says that "the length of a range costs nothing", and so does rule 12
in NOTES.md. Setting aside only the new block, by `set_aside(file, i * 4096, 4096)`, gives the same
extents and write requests in 0.17 s. One file that grows alone to 256 MiB, setting aside from
offset 0, takes 0.11 s.

**What it did.** It took 163 s, and twice the size takes four times as long.

| Each file | From offset 0 | The same, with no appends | Only the new block |
|-|-:|-:|-:|
| 8 MiB | 0.56 s | 0.55 s | 0.02 s |
| 16 MiB | 2.3 s | 2.2 s | 0.03 s |
| 32 MiB | 9.1 s | 8.8 s | 0.04 s |
| 128 MiB | 163 s | 165 s | 0.17 s |

With no appends, nothing is ever written, and each file has one extent once it's flushed. So the
time doesn't go by what's written or by the files' own extents, though the statistics do count
65,536 extents for immediate placement.

### For the owner to decide
These look deliberate, but each could hurt a user. The first three use 100 blocks of 16 bytes.
1. **Should unwritten space come back when it's freed in small pieces?** Set aside 160 bytes, and
   free them 10 at a time. All 10 blocks stay taken, though no byte is set aside any more. One call
   gives them all back. The ticket only promises this for written blocks.
2. **Should bytes that are set aside keep a block of zeros?** This is the open question in NOTES.md.
   For each of 200 records, set aside a 16-byte slot, write 10 bytes and free those 10. No block
   comes back, and the last 100 records are refused. Without setting aside, none is.
3. **May an edge that goes be written first?** With a cache of one block, write 16 bytes, flush,
   append 4, and free 12 at 8. The upper block is written to make room for the lower, read back, and
   then given back. NOTES.md allows it, but the ticket says that its waiting data is dropped.
4. **Should the simulated disk forget freed blocks?** A log with 4 MB in use, on a disk of 2^40
   blocks, held 2.1 GiB of memory after 2 GiB had passed through it.
5. **Should a read's size be able to panic?** `read(file, 0, Int.max_value())` on a 5-byte file
   panics, as its size has to be from 0 to 2^56. So does a negative size, as in
   `read(file, 6, volume.size(file) - 6)`, though `set_aside` and `free_range` fail with
   `:bad_offset` for one.

Two limits that the owner has already settled are as NOTES.md says. Another volume's `FileId` read
and deleted an unrelated file, and reading all of a sparse file of 2^50 bytes ran out of memory.

## 2027-01-07, at 08ff2d9
A second look at the same code, where the review above didn't look. Two bugs: a caller that reads
can't be released, and another slow case of `set_aside`. I found no wrong bytes, lost space or wrong
statistics.

### What I tried
All of it was from callers outside the project.
- Using the package as README.md says, through `stet add`, `run`, `test`, `build`, `prove` and
  `release`. That found bug 1.
- Disks that have been full, blocks of up to 1 MiB, and a million files. That found bug 2, and the
  questions after it.
- 750,000 random calls, each on four volumes that differ only in cache, age limit and flushes, with
  blocks of 8 to 1,024 bytes. Bytes, refusals, space and immediate placement's costs always agreed,
  and `once_flushed` was always what flushing a copy gave.
- 37 million ways to free a range in three pieces, with a flush, `advance`, another file's write or
  a greater length between them. Each gave back every written block that one call would.
- One nonzero byte, of every value and at every position, in blocks of 32, 64, 256 and 4,096 bytes.
  A free beside it never gave the block back, and a free of it always did.
- 4.4 billion files created and deleted in turn, which is past 2^32. The first id never came back.

### Bug 1: a program that adds the package and reads a file can't be released
**Input.** Make a project with `stet new caller tool`, and remove the starter's src/main.tests,
src/rules.stet and test/run.sh. Run `stet add PATH/TO/THIS/FOLDER local/delalloc`, put README.md's
example in src/main.stet, and run `stet release`.

**The right answer** is a release in out/. SPEC.md asks for "a package that other programs import",
and this is README.md's own example, added as it says. The caller has no claim or `must` line.

**What it did.** After 90 s it exited with 1, and built nothing.
```text
deps/local.delalloc/src/file.stet:858: not proved: the step on line 903 isn't proved. The search got
stuck across an iteration of the loop at line 898, on the path where `span is :placed` (line 907).
...
release: FAILED: the claim at deps/local.delalloc/src/file.stet:858 isn't proved.
```
- It fails the same way with STET_CACHE set to an empty folder, and so does the caller's
  `stet prove`, with or without `--thorough`.
- A caller that only creates, appends and flushes is released. Adding one `read` or one `read_into`
  makes it fail.
- I found no way for a caller to get its release. Running `stet prove deps` first doesn't help,
  though that passes. Nor does copying this project's proofs/found/, which `stet add` leaves out.
- The gate doesn't show it. In a clone of this project, `stet prove --thorough` passes from an empty
  cache, and bench/main.stet, which reads, is released. The caller's `stet run`, `stet test` and
  `stet build` work too, and the example prints what README.md shows.

Stet's message says that the claim is true, that a new search doesn't find the proof, and that "it
needs a step". It also says that a release accepts it, which isn't what happened, so the toolchain
may share the blame.

### Bug 2: on a disk that has been full, setting aside takes time for the range's length
**Input.** Two logs fill a 512 MiB disk, and one is deleted. Then each of 10,000 small uploads sets
aside the most that it might need, and gives back what it didn't use.
```stet
var volume = Volume(Options { disk_blocks: 131072 })
(a, b) = (volume.create(), volume.create())
page = List.filled(4096, u8(7))
for _ in 0..65536 {
  volume.append(a, page)
  volume.append(b, page)
}
volume.flush_all()
volume.delete(a)

for _ in 0..10_000 {
  file = volume.create()
  volume.set_aside(file, 0, 200 << 20)
  volume.append(file, page)
  volume.set_length(file, 4096)
}
volume.flush_all()
```
**The right answer** is well under a second for the uploads. Each writes one block and ends with one
extent, and its unused space is given back before it has a position. README.md says that "the length
of a range costs nothing", and rule 12 in NOTES.md says that the time is "never for a range's
length". The disk's free space isn't scattered: flushing all 200 MiB puts it in 5 extents.

**What it did.** The uploads took 216 s, and the time goes by the length that's set aside.

| Set aside for each upload | The logs grew in turns | One log was written after the other |
|-|-:|-:|
| 1 MiB | 1.0 s | |
| 10 MiB | 8.3 s | |
| 100 MiB | 97 s | 0.02 s |
| 200 MiB | 216 s | 0.02 s |

With 200 MiB more of disk that has never been used, the 100 MiB case takes 0.04 s. Unlike the bug in
the review above, no range here is set aside twice, or covers a block that its file already has.
Rule 12 allows time "for the extents", and immediate placement does count 51,200 for such a range.
If that's meant to include them, README.md's sentence is wrong instead.

### For the owner to decide
1. **Should a queue that's kept empty pay for a whole block on each record?** Append a 100-byte
   record and free it at once, a million times. That takes 0.4 s with the default blocks, and 32 s
   with blocks of 1 MiB. Staying one record behind takes 0.05 s with those.
2. **Should `stats()` take time when nothing is waiting?** README.md gives its cost as time for each
   waiting block. With a million files, all flushed, each call takes 10 ms.
