# delalloc
A file layer that holds new writes in memory, and chooses their positions on a simulated disk only
when it flushes them. By then it knows how large each file became, so files that grew in small
pieces land in long runs, and go out in large transfers. It counts what that saved against placing
each write at once.

## Using it
Add the package to your project with `stet add PATH/TO/THIS/FOLDER local/delalloc`.

```stet
import local/delalloc { Options, Volume }

fn main() {
  var volume = Volume(Options { disk_blocks: 1000 })
  (notes, log) = (volume.create(), volume.create())
  for line in 0..1000 {
    volume.append(notes, "note number {line}\n")
    volume.append(log, "log entry {line}\n")
  }

  // Nothing is on the disk yet, but reads see it all.
  Console.print(volume.read(log, 0, 11).utf8_lossy())

  volume.advance(30s)  // Both files reach the age limit, and are flushed.
  stats = volume.stats()
  Console.print("saved {stats.extents_saved()} extents and {stats.requests_saved()} requests")
}
```
```text
log entry 0
saved 6 extents and 2004 requests
```
demo/main.stet is a longer example. Build it with `stet build demo/main.stet -o tmp/demo`.

| Option | Default | What it sets |
|-|-|-|
| `disk_blocks` | | The disk's size. Its memory goes by the most written blocks that files have had at once, and not by how much has passed through. |
| `block_size` | 4096 | The bytes in a block, which is a power of two. |
| `cache_bytes` | 64 MiB | The memory for waiting blocks, not counting their index, which takes some 50 bytes for each. At least one block. |
| `max_age` | 30s | How long a file may wait, from when it began to. More than zero. |

| Call | What it does |
|-|-|
| `create()`, `delete(file)` | Makes a file and returns its `FileId`, or frees it and drops what it had waiting. |
| `write(file, offset, bytes)`, `append(file, bytes)` | Accepts all of the bytes and reserves space for them, or accepts none. A write past the end leaves a hole, which reads as zeros and takes no blocks. |
| `set_aside(file, offset, size)` | Reserves every block that the range touches and the file lacks, or none. It takes no cache, and the file's size and bytes stay. |
| `free_range(file, offset, size)` | Makes the range read as zeros, and gives back the blocks that are wholly inside it, and a block at either edge that's unwritten or left all zeros, unless other bytes there are still set aside. The size stays. |
| `set_length(file, size)` | A greater size adds a hole. Any other frees everything from there on, including what's set aside past the end. |
| `read(file, offset, size)`, `read_into(file, offset, edit buffer)` | Gives the latest bytes, stopping at the end of the file. |
| `advance(elapsed)` | Lets time pass, and flushes the files that reach `max_age`. There's no other clock, so call it regularly. |
| `flush(file)`, `flush_all()` | Flushes now. Neither can run out of space. |
| `size(file)`, `extents(file)` | The file's bytes, and where its flushed blocks are. |
| `available_blocks()`, `waiting_blocks`, `waiting_files()` | What's left on the disk, what's in memory, and the files that have something to flush. |
| `stats()` | Extents, requests and blocks, beside those of immediate placement. The savings count what's waiting as if it were flushed now. |

A call fails with `:no_space`, `:bad_offset` or `:no_such_file`, though `free_range` and
`set_length` never fail for space. Options outside their ranges and a negative `elapsed` are a
caller's mistakes, and panic. So does a `read` of a size that's negative or over 2^56. Use a
`FileId` only with the volume that made it, since in another it may name some other file.

In the statistics, `delayed` is what the disk has done so far, and `once_flushed` is what that would
be after `flush_all()`. The statistics take time for each file, even when nothing is waiting, and
for each waiting block, so don't call `stats()` after every write. `requests_saved()` compares write
requests only.

## How it decides
- **When.** A file is flushed when it reaches `max_age`. When a write needs memory and the cache is
  full, whole files are flushed, oldest first, until an eighth of it is free. A write may be larger
  than the cache.
- **Where.** New blocks carry on from the file's previous extent if they fit there. Otherwise they
  go in the smallest free run that holds all that the file has reserved, or failing that, in the
  largest runs. A block that's rewritten stays where it is.
- **In how many requests.** Everything that's flushed together is sorted by its position on the
  disk, and each run of neighboring blocks is one request, even across files.
- **Space that's set aside** has no position at first. The file waits as it would after a write, and
  its flush places those blocks together with its waiting ones, in the file's order. Until such a
  block is written, it's neither sent to the disk nor read from it.
- **The edges of a freed range.** A written block that's partly inside is given back if that would
  leave it all zeros, with no write and no cache. So a log can be trimmed a record at a time,
  however small its records are. Otherwise those bytes are zeroed, which costs what that write
  would. Either way, a block that's only on the disk is read once. An unwritten edge goes first,
  with the blocks that are wholly inside, and costs no read, write or cache. A write never gives a
  block back.
- **An edge that's still set aside.** A block that's unwritten or all zeros stays while any of its
  bytes are set aside and haven't been freed, so that a write there is never refused. Remembering
  those bytes takes an entry for each separate stretch of them.

## Speed
bench/main.stet times these on one core, with the default options. Each wrote 4 GiB, and the times
include the simulated disk and the statistics.

| Workload | Each write | Extents, delayed and immediate | Requests, delayed and immediate |
|-|-:|-:|-:|
| 64-byte appends to 64 files | 30 ns | 2,255 and 1,048,576 | 1,459 and 67,108,864 |
| 1 MiB appends to one file | 200 µs | 1 and 1 | 64 and 4,096 |
| Random blocks of one file | 3 µs | 1,032,358 and 1,048,576 | 64 and 1,048,576 |
| The same, set aside first | 2 µs | 1 and 1 | 1,032,358 and 1,048,576 |
| A million files of one block | 1 µs | 1,048,576 and 1,048,576 | 505 and 1,048,576 |
| 1,000-byte records, each freed in turn, on an 8 MiB disk | 700 ns, with its free | 0 and 0 | 8,986 and 8,578,070 |

Setting space aside trades requests for extents here. Each block goes to its own place in the file's
one run, so the random blocks in a flush are seldom neighbors.

**Setting aside, freeing and setting a length take time for each extent that they add or remove,**
on the disk and in immediate placement, and for each written block that they give back. Beyond that,
a range's length costs nothing. On a new disk, setting aside 2^50 bytes, writing the last one,
flushing and cutting the file back to nothing takes a few milliseconds in all.

- **You meet that limit when the free space is in many pieces,** as on a disk that has been full.
  Immediate placement's can be in pieces though the disk's own isn't, and it places a range at once
  to keep the statistics exact. Say that two logs fill 512 MiB in turns, and one is deleted. Setting
  aside 200 MiB then adds 51,200 extents there, and cutting back removes them, which takes about 20
  ms in all. So set aside little more than you'll use on such a disk.
- **The blocks that a file already has add no time to `set_aside`,** however many extents they're
  in, so you can set aside from offset 0 as a file grows. It does take a step for each hole in the
  range, even if it's then refused.
- **A free may look at the whole of a written edge block,** which shows with very large blocks.

## What's proved
These hold for any options and any series of calls. The claims are in delalloc.stet, src/volume/pieces.stet
and src/store.stet.

- **An accepted write never fails later.** Each block that's waiting has a position or is counted
  in its file's reservation, the files' reservations add up to the volume's, and a reserved block
  always finds a free run. The same goes for the space that's kept for immediate placement.
- **A write, an append or `set_aside` is refused for space just when it has more new blocks than are
  available,** and the error gives both numbers. Otherwise those calls, `free_range` and
  `set_length` all succeed, if the file exists and the range is valid. A call that fails changes
  nothing.
- **A write within space that's set aside is never refused for space.** `set_aside` gives the file
  every block that its range touches, and each byte of the range keeps its space until that byte is
  freed, cut off or deleted. `set_aside` takes no cache, chooses no positions and doesn't touch the
  disk.
- **No space is lost.** What's available is the disk's size, less the blocks that files have. A file
  only gets a block by writing it or setting it aside. `delete` gives back all of its blocks, and
  the only other calls that give back any are `free_range` and `set_length`.
- **An unwritten block stays taken just as long as some byte of it is set aside.**
- **A free gives back the blocks that are wholly inside its range,** at once, and an unwritten edge
  that it leaves with nothing set aside. It also gives back a written block at either edge, if the
  range has some of the file's bytes there, and leaves that block with only zeros and nothing set
  aside. A block of zeros that stayed for set-aside bytes can also go in a free that's past the
  file's end. `set_length` to an equal or smaller size does the same, for everything from there on.
  Neither call gives back any other block.
- **Freeing a range in pieces gives back every block that one call would,** written or not. The
  pieces may overlap and come in any order. With other calls between them, such as flushes, it's
  only tested.
- **A read gives the latest bytes,** as many as were asked for or as the file has. A new file is
  empty and its holes are zeros. A write or an append changes just its own bytes and the file's
  size. `free_range` turns just its range to zeros, and `set_length` sets the size and keeps the
  bytes below it. No other call changes a file that it doesn't delete.
- **Old data never shows.** A byte that was never written, or has been freed or cut off, reads as
  zero, even after its block is set aside or the file grows over it.
- **No block belongs to two files.** Each block of the disk is either free, or in one place in one
  file. `extents` reports just those places.
- **The disk only holds the bytes of written blocks that files still have.** It forgets a block as
  that's freed, cut off or deleted.
- **A file that's deleted before any flush causes no data writes.** Deleting it drops its pages with
  no request, and a flush only sends the pages that leave memory. `create` and reads write nothing,
  and nor does a write or an append if the cache has room for all the blocks that it touches. That
  it needs no room for those that are already in memory is only tested.
- **The pages in memory never exceed `cache_bytes`,** even partway through a write. `waiting_blocks`
  is the number that the files really hold. The indexes and the lists' spare room aren't counted.
- **Memory pressure flushes the oldest files first.** No file is flushed to make room while an older
  one stays, and none loses its place while it has pages in memory or set-aside blocks without a
  position. `waiting_files` lists just those files, in that order. The step that makes room stops at
  the file that leaves an eighth of the cache free. That a call flushes no more than this is only
  tested.
- **Nothing as old as `max_age` is ever left waiting.** `advance` ages each waiting file by just the
  time given, and flushes just those that reach the limit. No file gets younger without being
  flushed, or having all that it had waiting freed. `flush` and `flush_all` leave nothing of their
  files in memory or without a position.
- **Every loop ends, and no index, sum or contract in the package can fail,** apart from the checks
  below. The proofs take the claims of Stet's own libraries as given.

## What's checked at run time
- The options, that `elapsed` isn't negative, and that a `read`'s size is from 0 to 2^56, unless the
  caller's own code proves them.
- That three counters don't overflow: the requests and blocks at 2^56, the queue's tickets at 2^63,
  and the clock at 2^127 microseconds. `stet add` counts a few more panics, guards and loops than
  these, since it doesn't use the package's proofs.
- Running out of memory, which no proof covers. `read` makes a list of all that it returns, holes
  included, so read a very long file in pieces.

## What's only tested
Where blocks are placed, the order of the files in a flush, how blocks are joined into requests, the
statistics, that `extents` is in order with no repeats, and that a deleted file's id isn't given out
again. So are these:
- What the edges of a freed range cost. It's proved that each takes a page and a read at most, and
  that one that goes takes no page and no write of its own. Making room for the lower edge can still
  flush the upper one before it goes.
- That an unwritten edge goes before a written one is looked at.
- That a free past the file's end only looks at an edge block if it has stayed for set-aside bytes.
- That an unwritten block is never read from the disk.
- That time doesn't go by a range's length, or by the blocks that a file already has.
- That the disk's index goes by the most written blocks at once. The program's own memory, for long
  ranges and for a trimmed log, was measured by hand.

tests/model.tests runs generated calls on both the package and a plain version that shares none of
its code. After each call it compares the contents, block positions, flush order, counts and
savings. It uses blocks of 1 to 4096 bytes, up to 24 files, offsets up to the largest Int, bad
offsets and the ids of deleted files. tests/set_aside.tests has examples of setting space aside and
giving it back, tests/edges.tests of blocks that are left all zeros, and tests/unwritten.tests of
unwritten edges. tests/pieces.tests compares freeing in pieces with one call, on random files.
test/large.sh runs the benchmark on 256 MiB, and checks every byte that's read back.
tests/time.tests sets space aside in scattered files.

A program's release proves the claims that it relies on again, which takes a minute or two the first
time. slow/release.sh checks from outside that this works, for the example above and for a program
that makes every call. It takes some minutes and isn't part of `stet test`, so run it after changing
any code or proof.
