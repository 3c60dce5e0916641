# delalloc
Programs write files in small pieces, and placing each piece at once scatters them over the disk.
This Stet package holds new writes in memory, and chooses their positions on a simulated disk only
when it flushes them. By then it knows how large each file became, so the file lands in long runs of
blocks, called extents, and goes out in large requests. The package also counts what that saved
against immediate placement, which places and sends each write as it arrives.

## Using it
Add the package to your project with `stet add PATH/TO/THIS/FOLDER local/delalloc`. Then put this
program in src/main.stet, and run it with `stet run src/main.stet`. What it prints is shown below.

```stet
import local/delalloc { Options, Volume }

fn main() {
  var volume = Volume(Options { disk_blocks: 1000 })
  (notes, log) = (volume.create(), volume.create())
  for line in 0..1000 {
    volume.append(notes, "note number {line}\n")
    volume.append(log, "log entry {line}\n")
  }

  // Nothing is on the disk yet, but reads see it all.
  Console.print(volume.read(log, 0, 11).utf8_lossy())

  volume.advance(30s)  // Both files reach the age limit, and are flushed.
  stats = volume.stats()
  Console.print("saved {stats.extents_saved()} extents and {stats.requests_saved()} requests")
}
```
```text
log entry 0
saved 6 extents and 2004 requests
```
For a longer example, run `stet run demo/main.stet` in this folder.

| Option | Default | What it sets |
|-|-|-|
| `disk_blocks` | | The disk's size. Its memory goes by the most written blocks that files have had at once, and not by how much has passed through. |
| `block_size` | 4096 | The bytes in a block, which is a power of two. |
| `cache_bytes` | 64 MiB | The memory for waiting blocks, not counting their index, which takes some 50 bytes for each. At least one block. |
| `max_age` | 30s | How long a file may wait, from when it began to. More than zero. |

| Call | What it does |
|-|-|
| `create()`, `delete(file)` | Makes a file and returns its `FileId`, or frees it and drops what it had waiting. |
| `write(file, offset, bytes)`, `append(file, bytes)` | Accepts all of the bytes and reserves space for them, or accepts none. A write past the end leaves a hole, which reads as zeros and takes no blocks. |
| `set_aside(file, offset, size)` | Reserves every block that the range touches and the file lacks, or none. It takes no cache, and the file's size and bytes stay. |
| `free_range(file, offset, size)` | Makes the range read as zeros, and gives back the blocks that it leaves empty, as the section on freeing says. The size stays. |
| `set_length(file, size)` | A greater size adds a hole. Any other frees everything from there on, including what's set aside past the end. |
| `read(file, offset, size)`, `read_into(file, offset, edit buffer)` | Gives the latest bytes, stopping at the end of the file. |
| `advance(elapsed)` | Lets time pass, and flushes the files that reach `max_age`. There's no other clock, so call it regularly. |
| `flush(file)`, `flush_all()` | Flushes now. Neither can run out of space. |
| `size(file)`, `extents(file)` | The file's bytes, and where its flushed blocks are. |
| `available_blocks()`, `waiting_blocks`, `waiting_files()` | What's left on the disk, what's in memory, and the files that have something to flush. |
| `stats()` | Extents, requests and blocks, beside those of immediate placement. The savings count what's waiting as if it were flushed now. |

A call fails with `:no_space`, `:bad_offset` or `:no_such_file`, though `free_range` and
`set_length` never fail for space. Options outside their ranges and a negative `elapsed` are a
caller's mistakes, and panic. So does a `read` of a size that's negative or over 2^56. `read` makes
a list of all that it returns, holes included, so read a very long file in pieces. Use a `FileId`
only with the volume that made it, since in another it may name some other file.

In the statistics, `delayed` is what the disk has done so far, and `once_flushed` is what that would
be after `flush_all()`. The statistics take time for each file, even when nothing is waiting, and
for each waiting block, so don't call `stats()` after every write. `requests_saved()` compares write
requests only.

## How it decides
- **A file is flushed when it reaches `max_age`, or memory is short.** When a write needs memory and
  the cache is full, whole files are flushed, oldest first, until an eighth of it is free. A write
  may be larger than the cache.
- **A file's blocks are kept together.** New blocks carry on from the file's previous extent if they
  fit there. Otherwise they go in the smallest free run that holds all that the file has reserved,
  or failing that, in the largest runs. A block that's rewritten stays where it is.
- **Neighbors share a request.** Everything that's flushed together is sorted by its position on the
  disk, and each run of neighboring blocks is one request, even across files.
- **Space that's set aside** has no position at first. The file waits as it would after a write, and
  its flush places those blocks together with its waiting ones, in the file's order. Until such a
  block is written, it's neither sent to the disk nor read from it.

## Freeing
`free_range`, and a `set_length` that doesn't grow the file, give back the blocks that are wholly
inside the range. A block that's only partly inside is called an edge.
- **An edge stays while any of its bytes are still set aside,** so that a write there is never
  refused. Remembering those bytes takes an entry for each separate stretch of them.
- **Otherwise an edge goes if it's unwritten,** or if the range has some of the file's bytes there
  and leaves it all zeros. So a log can be trimmed a record at a time, however small its records
  are. A write never gives a block back, even a write of zeros.
- **An unwritten edge costs nothing,** and goes with the blocks that are wholly inside. A written
  one is read once if it's only on the disk. If it goes, it takes no write and no cache. If it
  stays, its bytes are zeroed, which costs what that write would.

NOTES.md has the finer rules: the order of the edges, and when a free past the file's end gives back
a written one.

## Speed
bench/main.stet times these on one core, with the default options. Each wrote 4 GiB, and the times
include the simulated disk and the statistics.

| Workload | Each write | Extents, delayed and immediate | Requests, delayed and immediate |
|-|-:|-:|-:|
| 64-byte appends to 64 files | 30 ns | 2,255 and 1,048,576 | 1,459 and 67,108,864 |
| 1 MiB appends to one file | 200 µs | 1 and 1 | 64 and 4,096 |
| Random blocks of one file | 3 µs | 1,032,358 and 1,048,576 | 64 and 1,048,576 |
| The same, set aside first | 2 µs | 1 and 1 | 1,032,358 and 1,048,576 |
| A million files of one block | 1 µs | 1,048,576 and 1,048,576 | 505 and 1,048,576 |
| 1,000-byte records, each freed in turn, on an 8 MiB disk | 700 ns, with its free | 0 and 0 | 8,986 and 8,578,070 |

Setting space aside trades requests for extents here. Each block goes to its own place in the file's
one run, so the random blocks in a flush are seldom neighbors.

**Setting aside, freeing and setting a length take time for each extent that they add or remove,**
on the disk and in immediate placement, and for each written block that they give back. Beyond that,
a range's length costs nothing. On a new disk, setting aside 2^50 bytes, writing the last one,
flushing and cutting the file back to nothing takes a few milliseconds in all.

- **You meet that limit when the free space is in many pieces,** as on a disk that has been full.
  Immediate placement's can be in pieces though the disk's own isn't, and it places a range at once
  to keep the statistics exact. Say that two logs fill 512 MiB in turns, and one is deleted. Setting
  aside 200 MiB then adds 51,200 extents there, and cutting back removes them, which takes about 20
  ms in all. So set aside little more than you'll use on such a disk.
- **The blocks that a file already has add no time to `set_aside`,** however many extents they're
  in, so you can set aside from offset 0 as a file grows. It does take a step for each hole in the
  range, even if it's then refused.
- **A free may look at the whole of a written edge block,** which shows with very large blocks.

## What's proved
These hold for any options and any series of calls. The proofs take the claims of Stet's own
libraries as given.
- **An accepted write never fails later.** A flush always finds room for it.
- **A call is refused for space only when it has to be.** A write or `set_aside` is refused just
  when it has more new blocks than are available, so a write within space that's set aside never is.
  Freeing never fails for space, and a call that fails changes nothing.
- **A read gives the latest bytes,** flushed or not. A byte that was never written, or has been
  freed or cut off, reads as zero. No call changes bytes other than those that it was asked to.
- **No space is lost or shared.** What's available is the disk's size less the blocks that files
  have. Each block of the disk is free or in one place in one file, which `extents` reports. The
  disk only holds the bytes of written blocks that files still have.
- **A free gives back the blocks inside its range and the edges that it empties,** and no others.
  Freeing a range in pieces, one straight after another, gives back every block that one call would.
- **A file that's deleted before any flush causes no data writes.**
- **The pages in memory never exceed `cache_bytes`,** not counting their indexes and the lists'
  spare room. When memory is short, no file is flushed to make room while an older one stays.
- **Nothing as old as `max_age` is left waiting,** and `advance` flushes nothing younger.
- **Every loop ends, and no index, sum or contract in the package can fail,** apart from the checks
  below.

The options, `elapsed` and a `read`'s size are checked at run time. So are three counters, for
overflow: the requests and blocks at 2^56, the queue's tickets at 2^63, and the clock at 2^127
microseconds. `stet add` counts a few more panics, guards and loops than these, since it doesn't use
the package's proofs. No proof covers running out of memory.

## What's only tested
- Tests check where blocks are placed, the order of the files in a flush, how blocks are joined into
  requests, and the statistics. They check that `extents` is in order with no repeats, and that a
  deleted file's id isn't given out again.
- They check that a call flushes no more than it needs to, that a write needs no room for blocks
  that are already in memory, and that an unwritten block is never read from the disk.
- For a free, they check the order of its edges, their exact cost, and which it looks at past the
  file's end. They also free in pieces with other calls in between.
- They check the limits on time, and that the disk's index goes by the most written blocks at once.
  The program's own memory, for long ranges and for a trimmed log, was measured by hand.

## Working on it
delalloc.stet has the public calls and their claims, and src/volume has the steps that they take.
Below those, src/store.stet holds all of the files, and src/file.stet lists the states of a block.

Run `stet prove --thorough`, and then `stet test --thorough --scripts`. Most files in tests/ have
the examples of one topic. tests/model.tests runs generated calls on both the package and a plain
version that shares none of its code, and compares all that a caller can see. test/large.sh runs the
benchmark on 256 MiB, and checks every byte that's read back.

A program's release proves the claims that it relies on again, which takes a minute or two the first
time. slow/release.sh checks from outside that this works, for the example above and for a program
that makes every call. It takes some minutes and isn't part of `stet test`, so run it after changing
any code or proof.
