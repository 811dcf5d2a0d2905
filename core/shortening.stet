// How a file is shortened.
//
// No data block is changed, since a crash could tear it. The last one that's kept may go on past
// the file's end, and the records say how much of it counts.
//
// What's cut off keeps its stamps, and later appends have the same offsets. So those are made in a
// new session, and the runs that are kept are closed.

part of file

// Cuts the file to that size, writes its records, and frees what it no longer needs.
pub fn StoredFile.shorten(edit self, edit store: Store, size: Size) {
  require size < @size()

  if size > max(@tail_offset, @flushed_size) { @write_tail(store) }

  blocks = @blocks_from(size)
  links = @cut_to(size, store.layout, new_id())

  // A crash can end the file at any of its records, so each of them has to say that it's closed.
  for index in 0..@links.size { @save_record(edit store, index) }

  for link in links { store.slots.release(link.slot, link.slot + 1, @owner) }
  @release_unless_read(edit store.blocks, blocks)
}

// Returns the blocks that the file points to for bytes from `start` on, and for none before it.
fn StoredFile.blocks_from(self, start: Size) -> BitSet {
  var blocks = BitSet.new()
  for index, run in @runs {
    first = run.address + max(start - run.offset, 0).ceil_div(payload_size)
    end = @extent(index).end()
    if first < end { _ = blocks.add_range(first, end) }
  }

  blocks
}

// Shortens the file in memory, and returns the links to the records that it no longer has.
fn StoredFile.cut_to(edit self, size: Size, layout: Layout, session: Id) -> List<Link> {
  @runs.truncate(@runs.partition_point(run => run.offset < size))
  @tail = Tail.new()
  @tail_offset = size
  @flushed_size = size
  @can_extend = false
  @has_old_end = false
  @own_session = session
  @final_records = max(@runs.size - 1, 0) / layout.record_capacity
  dropped = @links.split_off(@final_records + 1)
  @close(session)
  dropped
}

// A hole can point to any block, even one that the file reads elsewhere. So where what's kept and
// what's cut off point to the same one, its stamp decides.
fn StoredFile.release_unless_read(self, edit pool: Pool, cut_off: BitSet) {
  kept = @blocks_from(0)
  for place in cut_off.iter() {
    address = u32(place)
    if kept.has(address) and @reads_from(address) { continue }
    pool.release(address, address + 1, @owner)
  }
}

fn StoredFile.reads_from(self, address: u32) -> Bool {
  var block: Block = [0; block_size]
  Card.read(address, edit block)
  read_stamp(edit block, address) is some(stamp) and @points_to(address, stamp)
}
