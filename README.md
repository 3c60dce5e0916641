# delalloc
A file layer that holds new writes in memory, and chooses their positions on a simulated disk only
when it flushes them. By then it knows how large each file became, so files that grew in small
pieces land in long runs, and go out in large transfers. It counts what that saved against placing
each write at once.

## Using it
Add the package to your project with `stet add PATH/TO/THIS/FOLDER local/delalloc`.

```stet
import local/delalloc { Options, Volume }

fn main() {
  var volume = Volume(Options { disk_blocks: 1000 })
  (notes, log) = (volume.create(), volume.create())
  for line in 0..1000 {
    volume.append(notes, "note number {line}\n")
    volume.append(log, "log entry {line}\n")
  }

  // Nothing is on the disk yet, but reads see it all.
  Console.print(volume.read(log, 0, 11).utf8_lossy())

  volume.advance(30s)  // Both files reach the age limit, and are flushed.
  stats = volume.stats()
  Console.print("saved {stats.extents_saved()} extents and {stats.requests_saved()} requests")
}
```
```text
log entry 0
saved 6 extents and 2004 requests
```
demo/main.stet is a longer example. Build it with `stet build demo/main.stet -o tmp/demo`.

| Option | Default | What it sets |
|-|-|-|
| `disk_blocks` | | The disk's size. It takes memory only as it fills. |
| `block_size` | 4096 | The bytes in a block, which is a power of two. |
| `cache_bytes` | 64 MiB | The memory for waiting blocks, not counting their index. At least one block. |
| `max_age` | 30s | How long a file may wait, from its first unflushed write. More than zero. |

| Call | What it does |
|-|-|
| `create()`, `delete(file)` | Makes a file and returns its `FileId`, or frees it and drops what it had waiting. |
| `write(file, offset, bytes)`, `append(file, bytes)` | Accepts all of the bytes and reserves space for them, or accepts none. |
| `read(file, offset, size)`, `read_into(file, offset, edit buffer)` | Gives the latest bytes, stopping at the end of the file. |
| `advance(elapsed)` | Lets time pass, and flushes the files that reach `max_age`. There's no other clock, so call it regularly. |
| `flush(file)`, `flush_all()` | Flushes now. Neither can run out of space. |
| `size(file)`, `extents(file)` | The file's bytes, and where its flushed blocks are. |
| `available_blocks()`, `waiting_blocks`, `waiting_files()` | What's left on the disk, and what's in memory. |
| `stats()` | Extents, requests and blocks, beside those of immediate placement. Flush first for a fair comparison. |

A call fails with `:no_space`, `:bad_offset` or `:no_such_file`. Options outside their ranges and a
negative `elapsed` are a caller's mistakes, and panic.

## How it decides
- **When.** A file is flushed when it reaches `max_age`. When a write needs memory and the cache is
  full, whole files are flushed, oldest first, until an eighth of it is free. A write may be larger
  than the cache.
- **Where.** New blocks carry on from the file's previous extent if they fit there. Otherwise they
  go in the smallest free run that holds all that the file has reserved, or failing that, in the
  largest runs. A block that's rewritten stays where it is.
- **In how many requests.** Everything that's flushed together is sorted by its position on the
  disk, and each run of neighboring blocks is one request, even across files.

## Speed
bench/main.stet times these on one core, with the default options. Each wrote 4 GiB, and the times
include the simulated disk and the statistics.

| Workload | Each write | Extents, delayed and immediate | Requests, delayed and immediate |
|-|-:|-:|-:|
| 64-byte appends to 64 files | 30 ns | 2,255 and 1,048,576 | 1,459 and 67,108,864 |
| 1 MiB appends to one file | 200 µs | 1 and 1 | 64 and 4,096 |
| Random blocks of one file | 3 µs | 1,032,358 and 1,048,576 | 64 and 1,048,576 |
| A million files of one block | 1 µs | 1,048,576 and 1,048,576 | 505 and 1,048,576 |

## What's proved
- No more blocks are ever reserved than are free, and a reserved block always finds a free run,
  however scattered the space is. A flush leaves the available space as it was. That each write
  reserves the right number of blocks is only tested.
- A write or a delete that fails changes nothing. Which calls fail is only tested.
- Creating or deleting a file doesn't touch the disk. That a deleted file's data isn't written
  afterward is only tested.
- A file joins the queue at its back, and those chosen for age or memory pressure come from its
  front. How many are chosen, and when a file joins or leaves, are only tested.

Two things are checked at run time: that the count of waiting blocks never exceeds the cache, and
that no two free runs end at the same block, which the first proof relies on.

## What's only tested
Everything else, including that reads see the latest bytes, that no block belongs to two files, the
age limit and the statistics. tests/model.tests runs generated calls on both the package and a plain
version that shares none of its code. After each call it compares the contents, block positions,
flush order and counts. test/large.sh runs the benchmark on 256 MiB, and checks every byte that's
read back.
