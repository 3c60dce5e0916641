# delalloc
A file layer that holds new writes in memory, and chooses their positions on a simulated disk only
when it flushes them. SPEC.md describes it, and NOTES.md lists the rules that it has to keep.
