# Notes

## Rules that must always hold
1. A write that was accepted never fails later for lack of space. A write within space that I set
   aside, and haven't given back, is never refused for space, whatever other files do.
2. Only a write or a call to set space aside can be refused for space, and only if the disk really
   can't hold it beside what files have written or set aside. Nothing changes then.
3. I always read the latest bytes that I wrote, flushed or not. Bytes that I never wrote, or have
   freed or cut off, read as zeros and never as old data, whether mine or another file's. A free
   changes no byte outside its range.
4. A file that I create and delete before any flush causes no data writes.
5. Unflushed pages never take more memory than I allowed, and when memory runs short, the file that
   has waited longest is flushed first.
6. No write stays in memory once it has reached the age that I set.
7. The statistics are what the disk really did, and what immediate placement really would have done.
   A cost that has only been put off is never counted as saved.
8. No space is lost: what's available is always the disk's size less the blocks that files still
   have, written or set aside. A block that I haven't written stays taken just as long as some byte
   of it is set aside.
9. Freeing a range in pieces, with no write or setting aside between them, gives back every block
   that one call would, written or not.
10. Setting aside, freeing and setting a length take time and memory for the written blocks that
    they give back, and for each extent that they add or remove, in immediate placement too. Setting
    aside may also take a step for each hole in its range, even if it's refused. Otherwise a range's
    length costs nothing, and the blocks that a file already has add no time to setting aside.
11. The simulated disk's memory goes by the most written blocks that files have had at once, and
    never by how much has passed through.
12. A program that adds the package can be released, whichever of its calls it makes.

## Other rules
- A file can be as long as the largest Int. Files have ids and no names.
- An empty write or range changes nothing, even past the end of the file.
- A range with a negative size fails with `:bad_offset` of its offset, and a negative length with
  `:bad_offset` of that length.
- A file waits, and keeps its age and its place in the flush order, while it has data in memory or
  blocks without a position. With neither it stops waiting at once, even partway through a free, so
  zeroing an edge afterward makes it the youngest. A write is dated at the last call of `advance`.
- Memory pressure takes a file that has only set space aside in its turn, though that frees no
  memory.
- A free takes its written edges last, the lower one first, and only those in which its range has
  bytes of the file. What's past the file's end counts as zeros. Making room for the lower edge can
  flush the upper one, which is then read like any other.
- If a free leaves the block at the file's end all zeros, and keeps it only for bytes that are set
  aside, the next free that touches it looks at it again, even one that's wholly past the end.
  Rule 9 needs that.
- Reads aren't cached, and a block leaves memory when it's flushed. Writing to part of a written
  block that's only on the disk reads that block at once, which counts in `read_requests`.
- The disk holds only file data. Sizes and extents are kept in memory, and cost no blocks or
  requests.
- Immediate placement is the same allocator on a disk of the same size, with no cache: each write is
  placed and sent as it arrives, in one request for each extent that it touches. It places set-aside
  blocks at once, with no request, and frees the same blocks.
- Extents are counted for the files that exist now, and requests since the volume was made.
