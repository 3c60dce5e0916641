// Converts between a file's bytes and its blocks.

pub type BlockSize = Int where 1 <= it <= 1 << 48 and it.is_power_of_two()

// The block size is kept as a shift, to save two divisions in every write.
pub type Geometry { shift: Int } where 0 <= shift <= 48

pub fn Geometry.new(block_size: BlockSize) -> Geometry {
  Geometry { shift: u64(block_size).trailing_zeros() }
}

pub fn Geometry.block_size(self) -> Size { 1 << @shift }

// The block that holds a byte of the file.
pub fn Geometry.block_of(self, offset: Int) -> Int { offset >> @shift }

// How far into its block a byte of the file is.
pub fn Geometry.within_block(self, offset: Int) -> Size { offset & (@block_size() - 1) }

pub fn Geometry.is_in_one_block(self, offset: Int, size: Size) -> Bool {
  size <= @block_size() - @within_block(offset)
}

// The first block that `size` bytes touch, and the one after the last.
pub fn Geometry.blocks_of(self, offset: Int, size: Size) -> (Int, Int) {
  require size > 0

  (@block_of(offset), @block_of(offset + size - 1) + 1)
}
