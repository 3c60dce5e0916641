// What the examples share.

import delalloc { BlockSize, Extent, FileId, Options, Volume }

// A new volume, and two new files in it.
pub fn two_files(
  disk_blocks: Size = 100,
  cache_bytes: Size = 1600,
  block_size: BlockSize = 16,
) -> (Volume, FileId, FileId) {
  var volume = Volume(Options { disk_blocks, block_size, cache_bytes, max_age: 30s })
  (a, b) = (volume.create(), volume.create())
  (volume, a, b)
}

pub fn filler(size: Size) -> List<u8> { List.filled_by(size, i => u8(i % 255 + 1)) }

pub fn zeros(size: Size) -> List<u8> { List.filled(size, u8(0)) }

// Shows bytes as text, with a dot for each zero.
pub fn dotted(bytes: [u8]) -> Text {
  bytes.map(byte => if byte == 0 { u8('.') } else { byte }).into_text_lossy()
}

pub fn extent(file_block: Int, disk_block: Size, blocks: Size) -> Extent {
  Extent { file_block, disk_block, blocks }
}
