// Converts between a file's bytes and its blocks.

pub type BlockSize = Int where 1 <= it <= 1 << 48 and it.is_power_of_two()

// The block size is kept as a shift, to save two divisions in every write.
pub type Geometry { shift: Int } where 0 <= shift <= 48

pub fn Geometry.new(block_size: BlockSize) -> Geometry {
  claim result.block_size() == block_size

  Geometry { shift: u64(block_size).trailing_zeros() }
}

pub fn Geometry.block_size(self) -> Size { 1 << @shift }

// The offset of a block's first byte.
pub spec fn Geometry.start_of(self, block: Int) -> Int {
  opaque
  block * @block_size()
}

pub proof fn blocks_follow_each_other(geometry: Geometry, a: Int, b: Int) {
  about geometry.start_of(a), geometry.start_of(b)
  claim if a < b {
    geometry.start_of(a) + geometry.block_size() <= geometry.start_of(b)
  }

  claim if a + 1 == b {
    geometry.start_of(a) + geometry.block_size() == geometry.start_of(b)
  }
}

// The block that holds a byte of the file.
pub fn Geometry.block_of(self, offset: Int) -> Int {
  claim @start_of(result) <= offset < @start_of(result) + @block_size()
  claim if offset >= 0 { 0 <= result <= offset }

  offset >> @shift
}

// How far into its block a byte of the file is.
pub fn Geometry.within_block(self, offset: Int) -> Size {
  claim result == offset - @start_of(@block_of(offset)) and result < @block_size()

  offset & (@block_size() - 1)
}

// Every byte of a block has an offset, even in the last block that a file can have.
pub proof fn block_ends_in_range(geometry: Geometry, offset: Int) {
  spec start = geometry.start_of(geometry.block_of(offset))

  require 0 <= offset <= Int.max_value()

  claim start >= 0 and start + geometry.block_size() - 1 <= Int.max_value()
}

// Where the block that holds an offset starts and stops. The last block that a file can have is cut
// short at the largest Int, where no file has a byte.
pub fn Geometry.bounds_around(self, offset: Int) -> (Int, Int) {
  proved require offset >= 0
  claim result.0 == @start_of(@block_of(offset))
  claim result.1 == min(result.0 + @block_size(), Int.max_value())

  start = offset - @within_block(offset)
  (start, start + min(@block_size(), Int.max_value() - start))
}

// The first block that starts at or after an offset.
pub fn Geometry.block_from(self, offset: Int) -> Int {
  proved require offset >= 0
  claim offset <= @start_of(result) < offset + @block_size() and 0 <= result <= offset

  @block_of(offset - 1) + 1
}

// How many bytes there are from an offset to the start of that block.
pub fn Geometry.gap_to_block(self, offset: Int) -> Size {
  proved require offset >= 0
  claim result == @start_of(@block_from(offset)) - offset

  @block_size() - 1 - @within_block(offset - 1)
}

pub fn Geometry.is_in_one_block(self, offset: Int, size: Size) -> Bool {
  size <= @block_size() - @within_block(offset)
}

// The first block that `size` bytes touch, and the one after the last.
pub fn Geometry.blocks_of(self, offset: Int, size: Int) -> (Int, Int) {
  require size > 0
  proved require offset >= 0 and offset + size <= Int.max_value()
  claim result.0 == @block_of(offset) and result.1 == @block_of(offset + size - 1) + 1
  claim 0 <= result.0 < result.1 and result.1 - result.0 <= size

  (@block_of(offset), @block_of(offset + size - 1) + 1)
}
