// What the examples share.

import delalloc { Extent, FileId, Options, Volume }

// A volume with blocks of 16 bytes, and two new files.
pub fn two_files(disk_blocks: Size = 100, cache_bytes: Size = 1600) -> (Volume, FileId, FileId) {
  var volume = Volume(Options { disk_blocks, block_size: 16, cache_bytes, max_age: 30s })
  (a, b) = (volume.create(), volume.create())
  (volume, a, b)
}

pub fn filler(size: Size) -> List<u8> { List.filled_by(size, i => u8(i % 255 + 1)) }

pub fn zeros(size: Size) -> List<u8> { List.filled(size, u8(0)) }

pub fn extent(file_block: Int, disk_block: Size, blocks: Size) -> Extent {
  Extent { file_block, disk_block, blocks }
}
