// Works out what the same writes would have cost if each had been placed and sent as it arrived.
// It uses the real allocator on free space of its own, and keeps no data.

import ./disk { Traffic }
import ./layout { Layout }
import ./space { Space }

// It has the same blocks in use as the volume has used or reserved, so it has room for any write
// that the volume accepts.
pub type Immediate { space: Space, pub readonly writes: Traffic = Traffic {} }

pub fn Immediate.new(disk_blocks: Size) -> Immediate { Immediate { space: Space.new(disk_blocks) } }

// Counts a write to a range of a file's blocks, of which `new_blocks` are written for the first
// time. It takes a request for each extent that it touches.
pub fn Immediate.write(edit self, edit layout: Layout, first: Int, end: Int, new_blocks: Size) {
  layout.reserve(edit @space, new_blocks)
  var block = first, run_end: Int? = none
  while block < end {
    decreases end - block

    run = layout.place(edit @space, block, end)
    if run_end != run.start { @writes.requests += 1 }
    @writes.blocks += run.count
    run_end = run.end()
    block += run.count
  }
}

// Counts a write inside one block that has been written before. It needn't look the block up.
pub fn Immediate.rewrite_block(edit self) { @writes.add_request(1) }

pub fn Immediate.delete(edit self, take layout: Layout) { layout.release(edit @space) }
