// A file layer that holds new writes in memory, and chooses their positions on a simulated disk
// only when it flushes them.

pub module
