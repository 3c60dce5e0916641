# Notes

## Open questions about the spec
- **What is "immediate placement"?** The spec doesn't say. Here it is the same allocator on a disk of
  the same size, with no cache: each write is placed and sent as it arrives, in one request for each
  extent that it touches. Only write requests are compared.
- **Which file is "the oldest waiting"?** The one whose first unflushed write came earliest. Writing
  to it again doesn't make it younger, or a busy file could wait forever.

## Rules that must always hold
1. A write that was accepted never fails later for lack of space.
2. A write is refused for space only if the disk really can't hold it, and then nothing changes.
3. I always read the latest bytes that I wrote, flushed or not, and never another file's.
4. A file that I create and delete before any flush causes no data writes.
5. Unflushed data never takes more memory than I allowed, and when memory runs short, the file that
   has waited longest is flushed first.
6. No write stays in memory once it has reached the age that I set.
7. The statistics are what the disk really did, and what immediate placement really would have done.

## Other rules
- A write past the end of a file leaves a hole, which reads as zeros and takes no blocks.
- An empty write changes nothing, even past the end of the file.
- A file can be as long as the largest Int. Files have ids and no names, and can't be shortened.
- The disk holds only file data. Sizes and extents are kept in memory, and cost no blocks or requests.
- Writing to part of a block that's only on the disk reads that block at once. Such reads are counted
  in `read_requests`, but not in the comparison with immediate placement.
- Reads aren't cached, and a block leaves memory when it's flushed.
- Extents are counted for the files that exist now, and requests since the volume was made.
- Time only passes in `advance`, so a write is dated at the last call of it.
- A `FileId` means nothing to another volume, where it may refer to some other file.
