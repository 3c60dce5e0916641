# Notes

## Open questions about the spec
- **What is "immediate placement"?** The spec doesn't say. Here it is the same allocator on a disk of
  the same size, with no cache: each write is placed and sent as it arrives, in one request for each
  extent that it touches. Only write requests are compared.
- **Which file is "the oldest waiting"?** The one whose first unflushed write came earliest. Writing
  to it again doesn't make it younger, or a busy file could wait forever.

## Rules that must always hold
1. A write that was accepted never fails later for lack of space.
2. A write is refused for space only if the disk really can't hold it, and then nothing changes.
3. I always read the latest bytes that I wrote, flushed or not, and never another file's.
4. A file that I create and delete before any flush causes no data writes.
5. Unflushed data never takes more memory than I allowed, and when memory runs short, the file that
   has waited longest is flushed first.
6. No write stays in memory once it has reached the age that I set.
7. The statistics are what the disk really did, and what immediate placement really would have done.
