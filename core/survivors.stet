// How a rescue rebuilds a file from the records and blocks that a crash has spared.
//
// A writer only ever adds to a file. So if it wrote the file's last byte, or began where the file
// now ends, all that it wrote further on follows from what the file has now. Another writer's
// blocks may follow from other bytes, even if they start at the right offset.
//
// What a closed run's own writer wrote after it has been cut off, and so doesn't come back.

part of file

// An intact block, and where it was found.
pub data Survivor { address: u32, stamp: Stamp }

// Returns the last run, unless it's closed.
fn StoredFile.open_run(self) -> Run? {
  if @runs.size > @end.closed_runs { @runs.last() } else { none }
}

fn StoredFile.last_writer(self) -> Id { @open_run()?.writer else @end.next_writer }

// Like `load`, for a file that no page links to. Its places are withheld, and stay so.
pub fn StoredFile.load_lost(
  edit store: Store,
  directory: Id,
  slot: u32,
  first: Record,
) -> StoredFile {
  listing = Listing { directory, era: first.era, home: first.home }
  link = Link { id: first.id, slot }
  StoredFile.from_records(edit store, listing, link, first, unclaimed: :withheld)
}

pub fn StoredFile.slots(self) -> List<u32> { @links.map(link => link.slot) }

// Where the file's next block would start, if an open run's last one were full.
fn StoredFile.next_block_offset(self) -> Size {
  start = @open_run()?.offset else @size()
  start + (@size() - start).round_up(payload_size)
}

// Says whether the block has bytes that carry on from the file's end, perhaps after a hole.
pub fn StoredFile.is_continued_by(self, survivor: Survivor) -> Bool {
  stamp = survivor.stamp
  match @end.state {
    // An append has given up whatever followed.
    :growing(_) => return false

    // Some earlier versions gave two mounts, or two files, one id if Random repeated. So the blocks
    // that they left past a file's end may have been given up, or be a deleted namesake's.
    :legacy => return false
    :inherited | :fresh => {}
  }

  if stamp.kind != :data or stamp.owner != @id or stamp.writer != @last_writer() { return false }
  if stamp.position + stamp.size <= @size() { return false }

  gap = stamp.position - @next_block_offset()
  if gap >= 0 { return gap % payload_size == 0 }
  @open_run() is not none and @points_to(survivor.address, stamp)
}

// Says that this is `earlier` with the same pointers, and perhaps more after its end. Those accept
// only blocks of its last byte's writer, or of the one that has created or shortened it since.
pub spec fn StoredFile.continues(self, earlier: StoredFile) -> Bool {
  end = earlier.tail_offset + earlier.tail.size
  writer = earlier.open_run()?.writer else earlier.end.next_writer
  @id == earlier.id
    and @owner == earlier.owner
    and @name == earlier.name
    and @end.next_writer == earlier.end.next_writer
    and @end.closed_runs == earlier.end.closed_runs
    and @tail_offset + @tail.size >= end
    and @runs.size >= earlier.runs.size
    and (earlier.open_run() is not none
      or (@runs.get(earlier.runs.size)?.offset else @tail_offset + @tail.size) == end)
    and every i, run in @runs {
      if i < earlier.runs.size {
        run == earlier.runs[i]
      } else {
        run.offset >= end and run.writer == writer
      }
    }
}

// Makes the file in memory end where the last of the blocks that continue it does.
pub fn StoredFile.regrow(edit self, layout: Layout, survivors: [Survivor]) {
  claim @continues(old self)

  // An end that this mount has given up, by appending, never comes back.
  claim if (old @end).state is :growing(_) { identical(self, old self) }

  for survivor in survivors.sorted_by(found => found.stamp.position) {
    if @is_continued_by(survivor) { @grow_to(layout, survivor) }
  }
}

// A hole can point to any blocks, since none will agree. It takes those before the survivor, and
// then those after the last extent, so that it seldom needs an extent of its own.
fn StoredFile.grow_to(edit self, layout: Layout, survivor: Survivor) {
  proved require not @end.is_growing()
  proved require survivor.stamp.writer == @last_writer()
  proved require survivor.stamp.position + survivor.stamp.size > @size()
  proved require survivor.stamp.position >= @size() or @open_run() is not none
  claim @continues(old self) and not @end.is_growing()

  Survivor { address, stamp } = survivor
  hole_start = @next_block_offset()
  if stamp.position < hole_start {
    @tail_offset = stamp.position + stamp.size
    return
  }

  missing = (stamp.position - hole_start) / payload_size
  before = min(missing, address - layout.data_start())
  after = missing - before
  reach = if @open_run() is none { none } else { some(@extent(@runs.size - 1).end() + after) }

  @tail_offset = stamp.position + stamp.size
  if after > 0 and not (reach is some(end) and end <= layout.block_count) {
    @runs.push(Run { address: layout.data_start(), writer: stamp.writer, offset: hole_start })
  }

  if reach != address - before {
    offset = hole_start + after * payload_size
    @runs.push(Run { address: u32(address - before), writer: stamp.writer, offset })
  }
}

// Returns how many bytes from `start` on a read of the file would get from this block.
pub fn StoredFile.bytes_in(self, survivor: Survivor, start: Size) -> Size {
  stamp = survivor.stamp
  if not @points_to(survivor.address, stamp) { return 0 }

  (_, block_end) = @locate(stamp.position)
  max(min(stamp.position + stamp.size, block_end) - max(stamp.position, start), 0)
}

// How many more slots its records would take, if it had that many more extents.
pub fn StoredFile.slots_lacked(self, layout: Layout, more_extents: Size = 0) -> Int {
  (@runs.size + more_extents).ceil_div(layout.record_capacity) - @links.size
}

// Gives a file that has regrown the places that it needs, and writes its records.
pub fn StoredFile.save_regrown(edit self, edit store: Store, survivors: [Survivor]) {
  claim store.keeps_places_of(old store, none)
  claim if succeeds {
    @is_flushed() and @continues(old self) and @size() == (old self).size()
  }

  claim if succeeds and (old store).slots.holder(@owner) == :withheld {
    store.slots.holder(@owner) == :file(@owner)
  }

  @take_places(edit store, survivors)
  @add_links(edit store)
  @flush(edit store)
}

fn StoredFile.take_places(self, edit store: Store, survivors: [Survivor]) {
  claim store.keeps_places_of(old store, none)
  claim if (old store).slots.holder(@owner) == :withheld {
    store.slots.holder(@owner) == :file(@owner)
  }

  for i, link in @links {
    invariant if (old store).slots.holder(@owner) == :withheld {
      store.slots.holder(@owner) == if i == 0 { Holder.withheld } else { Holder.file(@owner) }
    }

    @take_if_withheld(edit store.slots, link.slot)
  }

  for survivor in survivors { @take_if_withheld(edit store.blocks, survivor.address) }
}

fn StoredFile.add_links(edit self, edit store: Store) {
  claim store.keeps_places_of(old store, none)
  claim @continues(old self) and @size() == (old self).size()

  for _ in 0..@slots_lacked(store.layout) { @add_link(edit store) }
}

// `era` is that of the new name's page.
pub fn StoredFile.rename(edit self, edit store: Store, name: Str, era: Era) {
  @name = name
  @listing.era = era
  @save_record(edit store, 0)
}

fn StoredFile.take_if_withheld(self, edit pool: Pool, place: u32) {
  if pool.holder(place) == :withheld { pool.discover(place, :file(@owner)) }
}

// Returns the address of the file's last block, if that's known to be its own.
pub fn StoredFile.checked_last_block(self, store: Store) -> u32? {
  if @size() == 0 { return none }

  (pointer, _) = @locate(@size() - 1)
  if store.blocks.holder(pointer.address) == :file(@owner) { pointer.address } else { none }
}

// Returns the blocks that cutting the file to that size would free, though their stamps are unread.
pub fn StoredFile.unchecked_blocks(self, store: Store, size: Size) -> List<u32> {
  var addresses = List<u32>()
  for blocks in @blocks_from(size) {
    for address in blocks.start..blocks.end {
      if store.blocks.holder(address) == :doubtful(@owner) { addresses.push(address) }
    }
  }

  addresses
}
