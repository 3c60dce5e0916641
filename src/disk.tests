// How many blocks the disk has the bytes of.
pub fn held_blocks(disk: Disk) -> Int { disk.in_front + disk.past_front.size }

// How many blocks it keeps a place for, with or without their bytes.
pub fn slots(disk: Disk) -> Int { disk.front.size + disk.past_front.size }

// Each page holds its own block's number.
fn numbered(blocks: [u8]) -> List<BlockWrite> {
  blocks.map(block => BlockWrite { block, page: [block] })
}

fn Disk.read_pages(edit self, start: Size, count: Size) -> List<Page> {
  var pages = List<Page>()
  @read(Run { start, count }, (_, page) => pages.push(page.list()))
  pages
}

test "neighboring blocks share a request, in whatever order they're given" {
  var disk = Disk.new()
  disk.write(numbered([7, 1, 0, 8, 2, 5]))
  expect disk.writes == Traffic { requests: 3, blocks: 6 }

  expect disk.read_pages(0, 3) == [[0], [1], [2]]
  expect disk.reads == Traffic { requests: 1, blocks: 3 }
}

test "an empty batch sends no request" {
  var disk = Disk.new()
  disk.write([])
  expect disk.writes == Traffic {}
}

test "a later write replaces only its own blocks" {
  var disk = Disk.new()
  disk.write(numbered([0, 1, 2]))
  disk.write([BlockWrite { block: 1, page: [9] }])
  expect disk.read_pages(0, 3) == [[0], [9], [2]]
}

test "a batch takes one request for each block that doesn't follow another" (numbers: List<u8>) {
  blocks = Set.of(numbers).keys()
  var disk = Disk.new()
  disk.write(numbered(blocks))
  expect disk.writes.requests == blocks.count(block => block == 0 or not blocks.has(block - 1))
  expect blocks.all(block => disk.read_block(block) == [block])
}

test "the last block of the largest disk can be written first" {
  var disk = Disk.new()
  disk.write([BlockWrite { block: max_blocks - 1, page: [7] }])
  expect disk.read_block(max_blocks - 1) == [7]
}

test "blocks keep their latest bytes as the gap before them fills" {
  var disk = Disk.new()
  disk.write(numbered([2, 3]))
  disk.write(numbered([0, 1]))
  disk.write([BlockWrite { block: 2, page: [9] }])
  expect disk.read_pages(0, 4) == [[0], [1], [9], [3]] and disk.past_front.size == 1
}

test "a discarded run takes no memory and no request, and its neighbors stay" {
  var disk = Disk.new()
  disk.write(numbered([0, 1, 2, 4]))
  disk.discard(Run { start: 1, count: 3 })
  expect held_blocks(disk) == 2 and disk.writes.requests == 2 and disk.reads.requests == 0
  expect disk.read_block(0) == [0] and disk.read_block(4) == [4]
}
