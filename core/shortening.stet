// How a file is shortened.
//
// No data block is changed, since a crash could tear it. The last one that's kept may go on past
// the file's end, and the records say how much of it counts.
//
// What's cut off keeps its stamps, and later appends have the same offsets. So those have a new
// writer, and the runs that are kept are closed.
//
// A recorder may shorten its file after every frame, so the work here goes by what's cut off and by
// its writer, and not by the file's size.

part of file

// The blocks from `start` up to `end`.
data Blocks { start: u32, end: u32 }

fn Blocks.overlaps(self, others: BitSet) -> Bool {
  claim result == any address in @start..@end { others.has(address) }

  for address in @start..@end {
    if others.has(address) { return true }
  }

  false
}

// Says that this is the first `size` bytes of `earlier`, with the same pointers to them.
pub spec fn StoredFile.is_start_of(self, earlier: StoredFile, size: Size) -> Bool {
  @id == earlier.id
    and @owner == earlier.owner
    and @name == earlier.name
    and @listing == earlier.listing
    and @tail_offset + @tail.size == size
    and every at in 0..size { @pointer_to(at) == earlier.pointer_to(at) }
}

// Says that no run can grow, whether by an append or by a rescue.
pub spec fn StoredFile.is_closed(self) -> Bool {
  @end.closed_runs == @runs.size and @end.state is not :growing(_)
}

// The writer that last shortened the file, or that created it, if it has had no run since.
pub spec fn StoredFile.closed_by(self) -> Id? {
  if @runs.size <= @end.closed_runs { @end.next_writer } else { none }
}

// Cuts the file to that size, writes its records, and frees what it no longer needs.
pub fn StoredFile.shorten(edit self, edit store: Store, size: Size) {
  require size < @size()
  claim if succeeds {
    @is_start_of(old self, size) and @is_closed() and @is_flushed()
  }

  claim if (old self).is_flushed() { @is_flushed() }
  claim store.keeps_places_of(old store, @owner)
  claim store.slots.holder(@owner) == (old store).slots.holder(@owner)

  // The card is given the kept bytes that were only in memory. Of the records that are kept, it's
  // given the last, those that were unfinished, and any that could lead a rescue past the new end.
  claim if succeeds {
    (size <= max(old @tail_offset, old @flushed_size) or Tail.write returned _)
      and every index in 0..@links.size {
        if index == @links.size - 1
            or index >= old @final_records
            or (old self).has_one_writer((index + 1) * store.layout.record_capacity, size) {
          StoredFile.save_record(index: index) returned _
        }
      }
  }

  // No block that the file still reads is freed.
  claim every image: List<Block> {
    if succeeds and card_holds(image) {
      @keeps_what_it_reads(image, (old store).blocks, store.blocks)
    }
  }

  if size > max(@tail_offset, @flushed_size) { @write_tail(store) }

  // A crash can end the file at any of its records, and a rescue would carry on from there with one
  // writer's blocks. So each record that the cut's writer wrote in or follows has to be closed.
  followed_run = max(@first_run_of_writer(size) - 1, 0)
  first = min(followed_run / store.layout.record_capacity, @final_records)
  blocks = @blocks_from(size)
  links = @cut_to(size, store.layout, new_id())
  for index in first..@final_records { @save_record(edit store, index) }

  // Flushes go on to rewrite the last, and a crash may tear the copies that they take.
  @save_record(edit store, @final_records, is_twice: true)

  @release_later_slots(edit store.slots, links)
  @release_cut_off(edit store.blocks, blocks)
}

// Says that the byte at `offset` has the same writer as all the runs before it from `first` on.
spec fn StoredFile.has_one_writer(self, first: Int, offset: Size) -> Bool {
  every i, run in @runs {
    if i >= first and run.offset <= offset { run.writer == @pointer_to(offset)?.writer }
  }
}

// Returns the index of the first run of this byte's writer.
fn StoredFile.first_run_of_writer(self, offset: Size) -> Size {
  require offset < @size()

  at = @run_with(offset)
  if @runs[..at].find_last_where(run => run.writer != @runs[at].writer) is some(other) {
    other + 1
  } else {
    0
  }
}

// Returns the blocks that the file points to for bytes from `offset` on, and for none before it.
fn StoredFile.blocks_from(self, offset: Size) -> List<Blocks> {
  var found = List<Blocks>()
  if offset >= @size() { return found }

  for index in @run_with(offset)..@runs.size {
    run = @runs[index]
    start = run.address + max(offset - run.offset, 0).ceil_div(payload_size)
    end = @extent(index).end()
    if start < end { found.push(Blocks { start: u32(start), end: u32(end) }) }
  }

  found
}

fn StoredFile.all_blocks(self) -> BitSet {
  claim every at in 0..@tail_offset + @tail.size {
    if @pointer_to(at) is some(pointer) { result.has(pointer.address) }
  }

  var blocks = BitSet.new()
  for index, run in @runs {
    invariant every at in 0..(@runs.get(index)?.offset else @size()) {
      if @pointer_to(at) is some(pointer) { blocks.has(pointer.address) }
    }

    _ = blocks.add_range(run.address, @extent(index).end())
  }

  blocks
}

// Shortens the file in memory, and returns the links to the records that it no longer has.
fn StoredFile.cut_to(edit self, size: Size, layout: Layout, writer: Id) -> List<Link> {
  proved require size < @size()
  claim @is_start_of(old self, size) and @is_closed() and @is_flushed()

  @runs.truncate(@runs.partition_point(run => run.offset < size))
  @tail = Tail.new()
  @tail_offset = size
  @flushed_size = size
  @end = End.fresh(writer, @runs.size)
  @final_records = max(@runs.size - 1, 0) / layout.record_capacity
  @links.split_off(@final_records + 1)
}

fn StoredFile.release_later_slots(self, edit pool: Pool, links: [Link]) {
  require links.all(link => link.slot != @owner)
  claim pool.keeps_places_of(old pool, @owner) and pool.holder(@owner) == (old pool).holder(@owner)

  for link in links { pool.release(link.slot, link.slot + 1, @owner) }
}

spec fn StoredFile.keeps_what_it_reads(self, image: [Block], before: Pool, after: Pool) -> Bool {
  every address: u32 {
    if @accepts(image, address) { after.holder(address) == before.holder(address) }
  }
}

// Frees the blocks that were cut off. A hole can point to any block, even one that the file reads
// elsewhere, so some of them may still be needed.
fn StoredFile.release_cut_off(self, edit pool: Pool, cut_off: [Blocks]) {
  claim pool.keeps_places_of(old pool, @owner)
  claim every image: List<Block> {
    if succeeds and card_holds(image) { @keeps_what_it_reads(image, old pool, pool) }
  }

  // For a small cut of a file in many pieces, it's quicker to read stamps than to list what's kept.
  if cut_off.sum(blocks => Int(blocks.end - blocks.start)) < @links.size {
    @release_by_stamps(edit pool, cut_off)
  } else {
    @release_by_pointers(edit pool, cut_off)
  }
}

// Reads every block that was cut off.
fn StoredFile.release_by_stamps(self, edit pool: Pool, cut_off: [Blocks]) {
  claim pool.keeps_places_of(old pool, @owner)
  claim every image: List<Block> {
    if succeeds and card_holds(image) { @keeps_what_it_reads(image, old pool, pool) }
  }

  for blocks in cut_off {
    for address in blocks.start..blocks.end {
      if not @reads_from(address) { pool.release(address, address + 1, @owner) }
    }
  }
}

// Reads only the blocks that what's kept points to as well, which is usually none.
fn StoredFile.release_by_pointers(self, edit pool: Pool, cut_off: [Blocks]) {
  claim pool.keeps_places_of(old pool, @owner)
  claim every image: List<Block> {
    if succeeds and card_holds(image) { @keeps_what_it_reads(image, old pool, pool) }
  }

  kept = @all_blocks()
  for blocks in cut_off {
    invariant every image: List<Block> {
      if card_holds(image) { @keeps_what_it_reads(image, old pool, pool) }
    }

    if not blocks.overlaps(kept) {
      pool.release(blocks.start, blocks.end, @owner)
      continue
    }

    for address in blocks.start..blocks.end {
      if kept.has(address) and @reads_from(address) { continue }
      pool.release(address, address + 1, @owner)
    }
  }
}

fn StoredFile.reads_from(self, address: u32) -> Bool {
  claim every image: List<Block> {
    if succeeds and card_holds(image) and @accepts(image, address) { result }
  }

  stamp_on_card(address) is some(stamp) and @points_to(address, stamp)
}
