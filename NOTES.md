# Notes

## Open questions about the spec
- **May a refused `set_aside` take a step for each hole in its range?** Here it does, since the
  error gives the exact number of blocks needed. It shows only if I keep retrying a refused range of
  a file with many thousands of holes, at about a millisecond for each 10,000. Avoiding it would
  take a tree of counts, which every write of a new block would pay for.

## Rules that must always hold
1. A write that was accepted never fails later for lack of space.
2. A write, or a call to set space aside, is refused for space only if the disk really can't hold it
   beside what files have written or set aside, and then nothing changes.
3. I always read the latest bytes that I wrote, flushed or not, and never another file's.
4. A file that I create and delete before any flush causes no data writes.
5. Unflushed pages never take more memory than I allowed, and when memory runs short, the file that
   has waited longest is flushed first.
6. No write stays in memory once it has reached the age that I set.
7. The statistics are what the disk really did, and what immediate placement really would have done.
   A cost that has only been put off is never counted as saved.
8. A write within space that I set aside, and haven't given back, is never refused for space,
   whatever other files do.
9. Bytes that I never wrote, or have freed or cut off, never show old data, whether mine or a
   deleted file's.
10. No space is lost: what's available is always the disk's size less the blocks that files still
    have, written or set aside.
11. Freeing a range and setting a length never fail for space.
12. Setting aside, freeing and setting a length take time and memory for the written blocks that
    they give back, and for each extent that they add or remove, in immediate placement too. So a
    long range is slow where either one's free space is in many pieces, as on a disk that has been
    full. Otherwise its length costs nothing. The blocks that a file already has add no time to
    setting aside, however many extents they're in.
13. Freeing a range in pieces, with no write or setting aside between them, gives back every block
    that one call would, written or not.
14. A free changes no byte outside its range.
15. A block that I haven't written stays taken just as long as some byte of it is set aside.
16. The simulated disk's memory goes by the most written blocks that files have had at once, and
    never by how much has passed through.
17. A program that adds the package can be released, whichever of its calls it makes.

## Other rules
- Immediate placement is the same allocator on a disk of the same size, with no cache: each write is
  placed and sent as it arrives, in one request for each extent that it touches. It places set-aside
  blocks at once, with no request, and frees the same blocks.
- Only write requests are compared with immediate placement.
- A file's age counts from when it began to wait. It keeps its age and its place in the flush order
  while it has data in memory or blocks without a position, and with neither it stops waiting.
  That happens at once, even partway through a free, so zeroing an edge afterward makes it the
  youngest.
- `cache_bytes` limits the pages and leaves out their index, which takes some 50 bytes for each.
- A `FileId` is only for its own volume. In another it can read, change or delete an unrelated file.
- `read` has no limit, so reading the whole of a huge sparse file runs out of memory.
- A write past the end of a file leaves a hole, which reads as zeros and takes no blocks.
- An empty write or range changes nothing, even past the end of the file.
- A file can be as long as the largest Int. Files have ids and no names.
- A range with a negative size fails with `:bad_offset` of its offset, and a negative length with
  `:bad_offset` of that length.
- A block that's set aside and not yet written is never sent to the disk or read from it.
- Memory pressure takes a file that has only set space aside in its turn, though that frees no memory.
- A free first gives back the blocks that are wholly inside its range. With them goes each unwritten
  edge block that has no byte still set aside, even past the file's end, at no read, write or cache.
  Then it takes each written edge block in which the range has bytes of the file, the lower one
  first. If that would be left all zeros, counting what's past the file's end as zeros, it's given
  back too, with no write and no cache. Otherwise it's zeroed, as a write of its own. Setting the
  length does the same.
- An edge block that's only on the disk is read once, whether it stays or goes. Making room for the
  lower edge can flush the upper one, which is then read like any other.
- An all-zero edge block is zeroed and kept if it has bytes that were set aside and haven't been
  freed or cut off. If it holds the file's end, the next free that touches it looks at it again,
  even one that's wholly past the end, as rule 13 needs.
- A write never gives a block back, even a write of zeros.
- The disk holds only file data. Sizes and extents are kept in memory, and cost no blocks or requests.
- Writing to part of a written block that's only on the disk reads that block at once. Such reads
  are counted in `read_requests`, but not in the comparison with immediate placement.
- Reads aren't cached, and a block leaves memory when it's flushed.
- Extents are counted for the files that exist now, and requests since the volume was made.
- Time only passes in `advance`, so a write is dated at the last call of it.
