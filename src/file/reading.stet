// Reads a file's latest bytes, from its pages, the disk and its holes.

part of file

// Whether a buffer begins with `count` of the file's bytes, from `offset` on.
pub spec fn File.starts_at(
  self,
  disk: Disk,
  geometry: Geometry,
  offset: Int,
  out: [u8],
  count: Int,
) -> Bool {
  count <= out.size
    and offset + count <= Int.max_value()
    and offset >= 0
    and every i in 0..count { out[i] == @byte(disk, geometry, offset + i) }
}

// Fills `out` with the bytes from `offset` on, which have to be inside the file. Blocks that are
// neighbors on the disk are read in one request.
pub fn File.read(self, edit disk: Disk, geometry: Geometry, offset: Int, edit out: [u8]) {
  require out.size > 0
  proved require offset >= 0
    and offset + out.size <= Int.max_value()
    and @has_whole_blocks(disk, geometry)
  claim @starts_at(old disk, geometry, offset, out, out.size)
  claim disk.has_same_pages(old disk) and disk.writes == old disk.writes

  (first, end) = geometry.blocks_of(offset, out.size)
  var reader = Reader { skip: geometry.within_block(offset), block_size: geometry.block_size() }
  var block = first
  while block < end {
    invariant reader.is_at(geometry, block, offset, out.size)
      and @starts_at(old disk, geometry, offset, out, reader.filled)

    if @pages.get(block) is some(page) {
      spec (reader_before, out_before) = (reader, out)
      reader.copy_page(page, edit out)
      proof one_block_read(
        self,
        old disk,
        geometry,
        offset,
        block,
        reader_before,
        reader,
        out_before,
        out,
      )
      block += 1
      continue
    }

    var next_waiting = block + 1
    while next_waiting < end and not @pages.has(next_waiting) {
      invariant block < next_waiting <= end
        and every each in block..next_waiting { not @pages.has(each) }

      next_waiting += 1
    }

    spec resumed = block
    while block < next_waiting {
      decreases next_waiting - block
      invariant resumed <= block <= next_waiting
        and disk.has_same_pages(old disk)
        and disk.writes == old disk.writes
      invariant reader.is_at(geometry, block, offset, out.size)
        and @starts_at(old disk, geometry, offset, out, reader.filled)

      span = @stored_span(block, next_waiting)
      match span {
        :placed(run) => @read_run(edit disk, geometry, offset, block, run, edit reader, edit out)
        :hole(count) => for i in 0..count {
          // As for a run, the buffer holds all of the file's bytes up to this block.
          invariant reader.is_at(geometry, block + i, offset, out.size)
            and @starts_at(old disk, geometry, offset, out, reader.filled)

          prove @block(old disk, geometry, block + i) == repeated_byte(0, geometry.block_size())
          spec (reader_before, out_before) = (reader, out)
          reader.zero_page(edit out)
          proof one_block_read(
            self,
            old disk,
            geometry,
            offset,
            block + i,
            reader_before,
            reader,
            out_before,
            out,
          )
        }
      }

      block += span.count()
    }
  }

  prove geometry.start_of(end) == geometry.start_of(end - 1) + geometry.block_size()
}

// Carries a read from `offset` on through the blocks from `first` on, which are in a run on the
// disk.
fn File.read_run(
  self,
  edit disk: Disk,
  geometry: Geometry,
  offset: Int,
  first: Int,
  run: Run,
  edit reader: Reader,
  edit out: [u8],
) {
  proved require first >= 0
    and first + run.count <= Int.max_value()
    and offset + out.size <= Int.max_value()
  proved require every position in run.start..run.end() {
    disk.page(position) == @block(disk, geometry, first + position - run.start)
      and disk.page(position).size == geometry.block_size()
  }

  proved require reader.is_at(geometry, first, offset, out.size)
    and @starts_at(disk, geometry, offset, out, reader.filled)
  claim reader.is_at(geometry, first + run.count, offset, out.size)
    and @starts_at(old disk, geometry, offset, out, reader.filled)
  claim disk.has_same_pages(old disk) and disk.writes == old disk.writes

  disk.read(run, (i, page) => {
    // The buffer holds all of the file's bytes up to this block.
    invariant reader.is_at(geometry, first + i, offset, out.size)
      and @starts_at(old disk, geometry, offset, out, reader.filled)

    // The page is the file's next block.
    prove @block(old disk, geometry, first + i) == page
    spec (reader_before, out_before) = (reader, out)
    reader.copy_page(page, edit out)

    // So the buffer now holds the file's bytes up to the block after it.
    proof one_block_read(
      self,
      old disk,
      geometry,
      offset,
      first + i,
      reader_before,
      reader,
      out_before,
      out,
    )
  })
}

// Fills a buffer one block at a time. It skips the start of the first block, and the end of the
// last.
type Reader { skip: Size, block_size: Size, filled: Size = 0 } where skip < block_size

// Whether it has copied all that comes before a block, in a read of `size` bytes from `offset`.
spec fn Reader.is_at(self, geometry: Geometry, block: Int, offset: Int, size: Int) -> Bool {
  opaque
  start = geometry.start_of(block)
  @block_size == geometry.block_size()
    and @skip == max(offset - start, 0)
    and @filled == min(max(start - offset, 0), size)
}

// Whether it has copied what the buffer needs of one more block.
spec fn Reader.has_copied(self, before: Reader, page: [u8], out: [u8], out_before: [u8]) -> Bool {
  @skip == 0
    and @block_size == before.block_size
    and page.size == @block_size
    and out.size == out_before.size
    and @filled == min(before.filled + @block_size - before.skip, out.size)
    and every i in 0..@filled {
      out[i]
        == if i < before.filled { out_before[i] } else { page[before.skip + i - before.filled] }
    }
}

proof fn one_block_read(
  file: File,
  disk: Disk,
  geometry: Geometry,
  offset: Int,
  block: Int,
  before: Reader,
  after: Reader,
  out_before: [u8],
  out: [u8],
) {
  require 0 <= block < Int.max_value() and offset + out.size <= Int.max_value()
  require before.is_at(geometry, block, offset, out_before.size)
    and file.starts_at(disk, geometry, offset, out_before, before.filled)
  require after.has_copied(before, file.block(disk, geometry, block), out, out_before)
  claim after.is_at(geometry, block + 1, offset, out.size)
    and file.starts_at(disk, geometry, offset, out, after.filled)
}

fn Reader.copy_page(edit self, page: [u8], edit out: [u8]) {
  proved require page.size == @block_size and @filled <= out.size
  claim @has_copied(old self, page, out, old out)

  size = min(@block_size - @skip, out.size - @filled)
  out[@filled..@filled + size].copy_from(page[@skip..@skip + size])
  @filled += size
  @skip = 0
}

fn Reader.zero_page(edit self, edit out: [u8]) {
  proved require @filled <= out.size
  claim @has_copied(old self, repeated_byte(0, @block_size), out, old out)

  size = min(@block_size - @skip, out.size - @filled)
  out[@filled..@filled + size].fill(0)
  @filled += size
  @skip = 0
}
