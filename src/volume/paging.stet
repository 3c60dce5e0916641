// Copies accepted writes into pages, and makes room for them when the cache is full.

part of delalloc

// A full cache is flushed until an eighth of it is free. If it only made room for one page, a
// stream of small files would go out in one request each.
const pressure_divisor = 8

// Copies an accepted write into pages, and returns how many are then in memory. It makes room for
// one page at a time, so a write can be larger than the cache.
fn copy_to_pages(
  edit store: Store,
  in_memory: Size,
  cache_blocks: Size,
  id: Id<File>,
  offset: Int,
  bytes: [u8],
) -> Size {
  spec first = (old store.geometry).block_of(offset)
  spec last = (old store.geometry).block_of(offset + bytes.size - 1)

  proved require in_memory == store.pages() and in_memory <= cache_blocks and cache_blocks >= 1
  proved require offset >= 0 and bytes.size > 0 and offset + bytes.size <= Int.max_value()
  proved require every block in first..last + 1 { store.has_space(id, block) }
  proved require store.expects_only(id, first, last + 1)
  claim store.disk.writes.blocks + result
    <= old store.disk.writes.blocks + in_memory + last + 1 - first
  claim if in_memory + last + 1 - first <= cache_blocks {
    store.disk.writes == old store.disk.writes and store.waiting.has_kept_all(old store.waiting)
  }

  claim store.has_written(old store, id, offset, bytes)
  claim result == store.pages() and result <= cache_blocks
  claim store.has_same_space(old store) and store.expects_nothing()
  claim store.has_no_more_unwritten(old store)
  claim store.waiting.follows(old store.waiting)

  geometry = store.geometry
  var done = 0, pages = in_memory
  spec var next = first
  while done < bytes.size {
    // The cache keeps its limit after every page, and not only once the write is done.
    invariant pages == store.pages() and pages <= cache_blocks
    invariant if done < bytes.size {
      next == geometry.block_of(offset + done) and next <= last
    } else {
      next == last + 1
    }

    invariant store.has_written(old store, id, offset, bytes[..done])
    invariant store.disk.writes.blocks + pages
      <= old store.disk.writes.blocks + in_memory + next - first

    invariant store.has_same_space(old store)
      and store.expects_only(id, next, last + 1)
      and store.has_no_more_unwritten(old store)

    at = offset + done
    size = min(geometry.block_size() - geometry.within_block(at), bytes.size - done)
    spec before = store
    pages = copy_to_page(edit store, pages, cache_blocks, id, at, bytes[done..done + size])
    proof follows_in_turn(old store.waiting, before.waiting, store.waiting)
    prove geometry.start_of(next + 1) == geometry.start_of(next) + geometry.block_size()
    done += size
    spec next += 1
  }

  pages
}

// Copies the part of a write that lies in one block.
fn copy_to_page(
  edit store: Store,
  in_memory: Size,
  cache_blocks: Size,
  id: Id<File>,
  offset: Int,
  bytes: [u8],
) -> Size {
  spec block = (old store.geometry).block_of(offset)

  proved require in_memory == store.pages() and in_memory <= cache_blocks and cache_blocks >= 1
  proved require offset >= 0 and bytes.size > 0 and offset + bytes.size <= Int.max_value()
  proved require store.geometry.is_in_one_block(offset, bytes.size) and store.has_space(id, block)
  claim store.has_written(old store, id, offset, bytes)
  claim result == store.pages() and result <= cache_blocks
  claim store.has_same_space(old store) and store.expects_no_more(old store)
  claim store.has_no_more_unwritten(old store)
  claim result <= in_memory + 1
    and store.disk.writes.blocks + result <= old store.disk.writes.blocks + in_memory + 1
  claim if in_memory < cache_blocks {
    store.disk.writes == old store.disk.writes and store.waiting.has_kept_all(old store.waiting)
  }

  claim not store.is_expecting(id, block)
  claim store.waiting.follows(old store.waiting)

  if store.update_page(id, offset, bytes) { return in_memory }
  var pages = in_memory
  if pages == cache_blocks { pages -= relieve_pressure(edit store, cache_blocks) }
  spec relieved = store.waiting
  store.add_page(id, offset, bytes)
  proof follows_in_turn(old store.waiting, relieved, store.waiting)
  pages + 1
}

// Flushes the oldest files in a full cache, and returns how many pages that freed.
fn relieve_pressure(edit store: Store, cache_blocks: Size) -> Size {
  proved require store.pages() == cache_blocks
  claim store.disk.writes.blocks == old store.disk.writes.blocks + result
  claim store.has_same_files(old store) and store.has_same_written(old store)
  claim store.keeps_what_waits(old store) and store.disk.reads == old store.disk.reads
  claim store.pages() == cache_blocks - result and result * pressure_divisor >= cache_blocks
  claim store.waiting.follows(old store.waiting) by {
    unfold store.waiting.follows(old store.waiting)
  }

  claim store.has_same_space(old store) and store.expects_no_more(old store)
  claim store.has_no_more_unwritten(old store)
  claim every id: Id<File> {
    every block: Int {
      if store.has_page(id, block) { (old store).has_page(id, block) }
    }
  }

  // It stops as soon as it has enough, so without its youngest file it would have had too little.
  claim result == 0 or any last: Id<File> {
    is_last_flushed(store, old store, last)
      and (result - (old store.files).at(last).waiting_blocks()) * pressure_divisor < cache_blocks
  }

  oldest = store.waiting.oldest_holding(cache_blocks.ceil_div(pressure_divisor), store.files)
  freed = store.flush(oldest)
  prove oldest.is_empty() or is_last_flushed(store, old store, oldest[oldest.size - 1])
  freed
}

// Whether a file has left the queue, and no younger one has.
spec fn is_last_flushed(store: Store, before: Store, last: Id<File>) -> Bool {
  before.waiting.has(last) and not store.waiting.has(last) and every id: Id<File> {
    if before.waiting.has(id) and before.waiting.ticket(id) > before.waiting.ticket(last) {
      store.waiting.has(id)
    }
  }
}

// Whether a write added no more pages than it touched, and flushed only the oldest files, or
// nothing if the cache had room for those pages.
spec fn Volume.only_flushed_for_room(self, before: Volume, touched: Int) -> Bool {
  @store.waiting.follows(before.store.waiting)
    and @store.disk.writes.blocks + @waiting_blocks
      <= before.store.disk.writes.blocks + before.waiting_blocks + touched
    and if before.waiting_blocks + touched <= @cache_blocks {
      @store.disk.writes == before.store.disk.writes
        and @store.waiting.has_kept_all(before.store.waiting)
    }
}
