# Notes

## Open questions about the spec
- **What is "immediate placement"?** The spec doesn't say. Here it is the same allocator on a disk of
  the same size, with no cache: each write is placed and sent as it arrives, in one request for each
  extent that it touches.
- **Do the "device requests saved" include reads?** Here only writes are compared. Counting reads
  means deciding whether immediate placement has a read cache. It would usually add to the saving,
  but not always: reading a file of 100 blocks, with every other one waiting, takes 50 requests
  where immediate placement would take one.
- **Which file is "the oldest waiting"?** The one whose first unflushed write came earliest. Writing
  to it again doesn't make it younger, or a busy file could wait forever.
- **Should "bounded memory" count the index too?** `cache_bytes` limits only the pages, and each
  takes some 50 bytes more. That's about 1% with blocks of 4096 bytes, but a full cache of 16 MiB
  takes 66 MiB with blocks of 16 bytes, and 1 GiB with blocks of one. The alternative is to charge
  each page a fixed overhead, so that the cache holds fewer.
- **Should a volume refuse another volume's `FileId`?** It doesn't, so such an id can read, change
  or delete an unrelated file. To refuse it, each volume would need an identity, either from its
  caller or from random numbers that every importer would have to grant.
- **Should `read` have a limit?** It has none, and makes a list of all that it returns, so reading
  the whole of a huge sparse file runs out of memory and ends the program. `read_into` doesn't. The
  alternative is an option for the largest read, and a new error.

## Rules that must always hold
1. A write that was accepted never fails later for lack of space.
2. A write is refused for space only if the disk really can't hold it, and then nothing changes.
3. I always read the latest bytes that I wrote, flushed or not, and never another file's.
4. A file that I create and delete before any flush causes no data writes.
5. Unflushed pages never take more memory than I allowed, and when memory runs short, the file that
   has waited longest is flushed first.
6. No write stays in memory once it has reached the age that I set.
7. The statistics are what the disk really did, and what immediate placement really would have done.
   A cost that has only been put off is never counted as saved.

## Other rules
- A write past the end of a file leaves a hole, which reads as zeros and takes no blocks.
- An empty write changes nothing, even past the end of the file.
- A file can be as long as the largest Int. Files have ids and no names, and can't be shortened.
- The disk holds only file data. Sizes and extents are kept in memory, and cost no blocks or requests.
- Writing to part of a block that's only on the disk reads that block at once. Such reads are counted
  in `read_requests`, but not in the comparison with immediate placement.
- Reads aren't cached, and a block leaves memory when it's flushed.
- Extents are counted for the files that exist now, and requests since the volume was made.
- Time only passes in `advance`, so a write is dated at the last call of it.
