// A file as it's kept in memory, and the chain of records that describes it on the card.
//
// A mount never writes to a data block that an earlier one left in a file, even if it has room.
// It starts a new extent, so a crash can't tear what was there at power-up.

part shortening, survivors

import bitset { BitSet }
import ../card { Block, Card, block_size, card_holds }
import ./birth { Birth }
import ./cells { copies }
import ./end { End }
import ./layout {
  Era, Extent, Layout, Link, Record, decode_record, deleted_era, encode_record, no_era,
}
import ./pieces { Piece, add_bytes, add_hole, alternates, laid_out }
import ./pool { Holder, Owner, Pool }
import ./problem { Problem }
import ./stamp { Id, Pointer, Stamp, accept, accepted, header_size, payload_size }
import ./store { Store, new_id, stamp_on_card }
import ./tail { Tail }

// A file is flushed by itself once this many bytes have been appended since its last flush.
pub const flush_interval = 256 << 10

// An extent, which ends in the file where the next one starts.
type Run { address: u32, writer: Id, offset: Size }

// Where a file is listed. A rescue that renames it may move it from the page that it was created
// in, which is the one that its handles name.
pub data Listing { directory: Id, era: Era, home: u32 }

pub type StoredFile {
  pub readonly id: Id,
  pub readonly owner: Owner,  // What the pools call it.
  tail: Tail = Tail.new(),    // The last block, if this mount started it and it still has room.
  tail_offset: Size = 0,      // The size of the file without its tail.
  pub readonly name: Text,
  pub readonly listing: Listing,
  pub readonly is_new: Bool = false,  // Whether this mount created it.
  links: List<Link>,                  // One for each record. All the records but the last are full.
  runs: List<Run> = [],
  end: End,
  flushed_size: Size = 0,
  final_records: Size = 0,  // How many records have been written with their link to the next.
}
  claim @links.first() is some(first) and first.id == @id and first.slot == @owner
  claim every run in @runs { run.offset <= @tail_offset + @tail.size }
  claim every j in 0..@runs.size {
    every i in 0..j { @runs[i].offset <= @runs[j].offset }
  }
  claim @flushed_size <= @tail_offset + @tail.size
  // A quick append never passes the point where the file has to flush itself.
  claim @tail.limit <= @tail.size or @tail_offset + @tail.limit <= @flushed_size + flush_interval
  // Only a growing end has a tail, and its run is never a closed one.
  claim if @end.state is :growing(_) {
    @end.closed_runs < @runs.size and @tail_has_its_own_block()
  } else {
    @end.closed_runs <= @runs.size and @tail.size == 0
  }

// Says that the tail's block in the last extent has none of the file's earlier bytes.
spec fn StoredFile.tail_has_its_own_block(self) -> Bool {
  @runs.last() is some(run)
    and run.offset <= @tail_offset
    and (@tail_offset - run.offset) % payload_size == 0
}

pub fn StoredFile.link(self) -> Link { @links[0] }
pub fn StoredFile.size(self) -> Size { @tail_offset + @tail.size }

// How many bytes have been appended since the file was last flushed or loaded.
pub spec fn StoredFile.unflushed_size(self) -> Int { @tail_offset + @tail.size - @flushed_size }

// Says that a flush has nothing to do, and that no quick append can change that.
pub spec fn StoredFile.is_flushed(self) -> Bool {
  @unflushed_size() == 0 and @tail.limit <= @tail.size
}

fn StoredFile.extent(self, index: Size) -> Extent {
  run = @runs[index]
  end = @runs.get(index + 1)?.offset else @size()
  Extent { address: run.address, size: end - run.offset, writer: run.writer }
}

// Says that the file's first slot was free, and is now held under the file's number.
pub spec fn StoredFile.took_its_slot(self, before: Store, after: Store) -> Bool {
  before.slots.holder(@owner) == :free and after.slots.holder(@owner) == :file(@owner)
}

// Makes an empty file, and writes its record.
pub fn StoredFile.create(edit store: Store, listing: Listing, id: Id, name: Str) -> StoredFile {
  claim store.keeps_places_of(old store, none)
  claim if succeeds {
    result.id == id and result.is_flushed() and result.took_its_slot(old store, store)
  }

  slot = store.slots.acquire(none) else fail Problem.too_many_files
  version = store.cells.next_version(store.layout.slot_cell(slot), store.layout.method)
  creator = Birth { home: listing.home, version }.creator(id, store.layout)
  file = StoredFile {
    id,
    owner: slot,
    name,
    listing,
    is_new: true,
    links: [Link { id, slot }],
    end: End.fresh(creator, run_count: 0),
  }

  file.save_record(edit store, 0)
  file
}

// Returns the record with that index, as if the file had just its first `run_count` runs.
fn StoredFile.record(self, layout: Layout, index: Size, run_count: Size) -> Record {
  first = index * layout.record_capacity
  end = min(first + layout.record_capacity, run_count)
  Record {
    id: @links[index].id,
    next: @links.get(index + 1),
    name: if index == 0 { @name } else { "" },
    extents: List.filled_by(end - first, i => @extent(first + i)),
    next_writer: @end.writer_after(end),
    era: @listing.era,
    home: @listing.home,
    is_closed: @end.is_closed_at(end),
  }
}

fn StoredFile.save_record(self, edit store: Store, index: Size, is_twice: Bool = false) {
  payload = encode_record(@record(store.layout, index, @runs.size))
  parent = if index == 0 { @listing.directory } else { @links[index - 1].id }
  cell = store.layout.slot_cell(@links[index].slot)
  if is_twice {
    store.cells.save_twice(cell, :record, parent, payload, store.layout.method)
  } else {
    store.cells.save(cell, :record, parent, payload, store.layout.method)
  }
}

// Returns the record that a link leads to, if it's that very record and it points back to `parent`.
pub fn follow(edit store: Store, link: Link, parent: Id) -> Record? {
  if store.slots.holder(link.slot) != :free { return none }

  linked_record(edit store, link, parent)
}

fn linked_record(edit store: Store, link: Link, parent: Id) -> Record? {
  (owner, record) = try record_in(edit store, link.slot)
  if owner == parent and record.id == link.id { record } else { none }
}

// Returns what the slot's record points back to, and the record.
pub fn record_in(edit store: Store, slot: u32) -> (Id, Record)? {
  contents = try store.cells.load(store.layout.slot_cell(slot), store.layout.method)
  if contents.kind != :record { return none }
  (contents.owner, try decode_record(contents.payload, store.layout))
}

// Returns an earlier mount's file as it was when that writer created it.
pub fn StoredFile.as_created(listing: Listing, link: Link, name: Str, creator: Id) -> StoredFile {
  end = End.inherited(next_writer: creator)
  StoredFile { id: link.id, owner: link.slot, name, listing, links: [link], end }
}

// Returns the file that begins with this record, as far as its links are believed. A link is only
// followed to a slot that has the holder `unclaimed`, and that the file hasn't been through.
fn StoredFile.from_records(
  edit store: Store,
  listing: Listing,
  link: Link,
  first: Record,
  unclaimed: Holder,
) -> StoredFile {
  claim if succeeds { result.is_flushed() and result.link() == link }

  var file = StoredFile.as_created(listing, link, first.name, first.next_writer)
  var record = first, passed = BitSet.new()
  loop {
    for extent in record.extents { file.add_extent(extent) }
    file.end.pass(record, file.runs.size)
    if record.extents.size < store.layout.record_capacity { break }

    next = record.next else break
    passed.add(file.links[file.links.size - 1].slot)
    if store.slots.holder(next.slot) != unclaimed or passed.has(next.slot) { break }
    record = linked_record(edit store, next, record.id) else break
    file.links.push(next)
  }

  file.flushed_size = file.size()
  file.final_records = file.links.size - 1
  file
}

// Takes in a file whose first record was found by following `link`. No data block is read.
pub fn StoredFile.load(
  edit store: Store,
  listing: Listing,
  link: Link,
  first: Record,
) -> StoredFile {
  proved require store.slots.holder(link.slot) == :free
  claim store.keeps_places_of(old store, none)
  claim if succeeds {
    result.is_flushed() and result.id == link.id and result.took_its_slot(old store, store)
  }

  claim if succeeds { result.is_protected_in(store.blocks) }

  file = StoredFile.from_records(edit store, listing, link, first, unclaimed: :free)
  for i, own in file.links {
    invariant i == 0 or store.slots.holder(file.owner) == :file(file.owner)

    store.slots.discover(own.slot, :file(file.owner))
  }

  file.doubt_blocks(edit store.blocks)
  file
}

// Keeps the blocks that the file points to from being allocated.
fn StoredFile.doubt_blocks(self, edit blocks: Pool) {
  claim blocks.keeps_places_of(old blocks, none) and @is_protected_in(blocks)

  for index in 0..@runs.size {
    invariant every at in 0..(@runs.get(index)?.offset else @size()) {
      if @pointer_to(at) is some(pointer) { blocks.holder(pointer.address) != :free }
    }

    extent = @extent(index)
    blocks.doubt(extent.address, u32(extent.end()), @owner)
  }
}

fn StoredFile.add_extent(edit self, extent: Extent) {
  proved require not @end.is_growing()

  @runs.push(Run { address: extent.address, writer: extent.writer, offset: @size() })
  @tail_offset += extent.size
}

// Says in the first record that the file is deleted, so that a rescue won't take it for lost. That
// goes in all the copies but the kept one, so a later torn write can't uncover an unmarked one.
//
// The record is otherwise as it was last flushed, since the file is back if the crash spares its
// link.
pub fn StoredFile.mark_deleted(self, edit store: Store) {
  var record = @first_record_as_flushed(store.layout)
  record.era = if @end.state == :legacy { no_era } else { deleted_era }
  payload = encode_record(record)
  cell = store.layout.slot_cell(@link().slot)
  for turn in 1..copies {
    store.cells.save(cell, :record, @listing.directory, payload, store.layout.method, turn)
  }
}

fn StoredFile.first_record_as_flushed(self, layout: Layout) -> Record {
  var record = @record(layout, 0, @runs.partition_point(run => run.offset < @flushed_size))
  for i, edit extent in record.extents {
    extent.size = min(extent.size, @flushed_size - @runs[i].offset)
  }

  if @final_records == 0 { record.next = none }
  record
}

// Frees what a deleted file held. Nothing is erased, since a stamp counts for nothing by itself.
pub fn StoredFile.release(self, edit store: Store) {
  claim store.keeps_places_of(old store, @owner)

  for link in @links { store.slots.release(link.slot, link.slot + 1, @owner) }
  for index in 0..@runs.size {
    extent = @extent(index)
    store.blocks.release(extent.address, u32(extent.end()), @owner)
  }
}

// Returns the pointer to the block that has this byte, and where in the file that block's bytes
// end.
fn StoredFile.locate(self, offset: Size) -> (Pointer, Size) {
  require offset < @size()
  claim result.0.offset <= offset < result.1 <= result.0.offset + payload_size
  claim every at in offset..result.1 { @pointer_to(at) == result.0 }

  index = @run_with(offset)
  pointer = @pointer_in(@runs[index], offset)
  (pointer, min(pointer.offset + payload_size, @runs[index].offset + @extent(index).size))
}

// Returns the index of the run that has this byte.
fn StoredFile.run_with(self, offset: Size) -> Size {
  @runs.partition_point(run => run.offset <= offset) - 1
}

fn StoredFile.pointer_in(self, run: Run, offset: Size) -> Pointer {
  blocks = (offset - run.offset) / payload_size
  Pointer {
    address: u32(blocks + run.address),
    file: @id,
    writer: run.writer,
    offset: run.offset + blocks * payload_size,
  }
}

// Says whether the file points to the block that was found at this address with this stamp.
pub fn StoredFile.points_to(self, address: u32, stamp: Stamp) -> Bool {
  // It's true if the file would read any byte from that block.
  claim every at in 0..@tail_offset + @tail.size {
    if @pointer_to(at) is some(pointer)
        and pointer.address == address
        and stamp.agrees_with(pointer) {
      result
    }
  }

  if stamp.position >= @size() { return false }

  (pointer, _) = @locate(stamp.position)
  pointer.address == address and stamp.agrees_with(pointer)
}

fn StoredFile.tail_room(self) -> Size {
  if @tail.size == 0 { 0 } else { payload_size - @tail.size }
}

pub fn StoredFile.blocks_needed(self, size: Size) -> Size {
  max(size - @tail_room(), 0).ceil_div(payload_size)
}

// Appends the data if that takes only a copy, as it does for most frames. Otherwise it returns
// false. It only succeeds for a file that's had an `append` since its last flush.
pub inline fn StoredFile.try_append(edit self, data: [u8]) -> Bool {
  claim if result {
    not (old self).is_flushed()
      and @size() == (old self).size() + data.size
      and @unflushed_size() < flush_interval
  } else {
    identical(self, old self)
  }

  @tail.try_add(data)
}

// Appends all of the data, or none of it. Blocks are set aside now, so a flush never lacks room.
pub fn StoredFile.append(edit self, edit store: Store, data: [u8]) {
  claim if succeeds { @size() == (old self).size() + data.size }
  claim if fails Problem(_) { identical(self, old self) }
  claim if succeeds and (old self).unflushed_size() < flush_interval {
    @unflushed_size() < flush_interval
  }

  claim store.keeps_places_of(old store, none)

  count = @blocks_needed(data.size)
  if count > 0 { @reserve(edit store, count) }
  fitting = data.first_items(@tail_room())
  if not fitting.is_empty() { @fill_tail(edit store, fitting) }

  for i in 0..count {
    invariant @size() == (old self).size() + min(fitting.size + i * payload_size, data.size)

    address = store.reserved[i]
    if address != @next_in_extent() { @start_extent(edit store, address) }
    @fill_tail(edit store, data[fitting.size..].chunk_up_to(i, payload_size))
  }

  @tail.allow(@flushed_size + flush_interval - @size())
}

// Returns the block that would continue the last extent, if this mount may continue it.
pub fn StoredFile.next_in_extent(self) -> Int? {
  if @end.is_growing() { @extent(@runs.size - 1).end() } else { none }
}

// Acquires blocks for the file, if there are also slots for the records that their extents will
// need, and lists them in `store.reserved`.
fn StoredFile.reserve(self, edit store: Store, count: Size) {
  claim store.keeps_places_of(old store, none)

  if count > store.blocks.free_count { fail Problem.full }

  store.reserved.clear()
  var extent_count = @runs.size, wish = @next_in_extent()
  for i in 0..count {
    invariant store.keeps_places_of(old store, none) and store.reserved.size == i
    invariant every address in store.reserved {
      (old store).blocks.holder(address) is not some(:file(_))
    }

    address = store.blocks.acquire(@owner, wish) else panic("enough blocks are free")
    if address != wish { extent_count += 1 }
    store.reserved.push(address)
    wish = Int(address) + 1
  }

  if extent_count > (@links.size + store.slots.free_count) * store.layout.record_capacity {
    for address in store.reserved { store.blocks.release(address, address + 1, @owner) }

    fail Problem.too_many_files
  }
}

fn StoredFile.start_extent(edit self, edit store: Store, address: u32) {
  require @tail.size == 0

  if @runs.size == @links.size * store.layout.record_capacity { @add_link(edit store) }
  writer = @end.start_run(mount: store.cells.writer)
  @runs.push(Run { address, writer, offset: @tail_offset })
}

fn StoredFile.add_link(edit self, edit store: Store) {
  slot = store.slots.acquire(@owner) else panic("the free slots have been counted")
  @links.push(Link { id: new_id(), slot })
}

fn StoredFile.fill_tail(edit self, edit store: Store, bytes: [u8]) {
  proved require @end.is_growing()
  claim if succeeds {
    @size() == (old self).size() + bytes.size and @unflushed_size() < flush_interval
  }

  @tail.add(bytes)
  if @tail.size == payload_size { @write_tail(store) }

  // This happens within a long append too, so that all of it doesn't hang on one write of a record.
  if @size() - @flushed_size >= flush_interval { @flush(edit store) }
}

fn StoredFile.write_tail(edit self, store: Store) {
  proved require @tail.size > 0
  claim @size() == (old self).size()

  // The block's stamp puts the tail's bytes where they are in the file, and not over earlier ones.
  claim before Tail.write(pointer: pointer) { pointer.offset == old @tail_offset }

  size = @size()
  @tail.write(@pointer_in(@runs[@runs.size - 1], @tail_offset), store.layout.method)
  @tail_offset = size - @tail.size
}

// Gives the card all that it hasn't been given. The order of these writes doesn't matter.
pub fn StoredFile.flush(edit self, edit store: Store) {
  claim if succeeds { @is_flushed() and @size() == (old self).size() }
  claim if (old self).is_flushed() { @is_flushed() }
  claim if succeeds and (old self).unflushed_size() > 0 {
    (old @tail.size == 0 or Tail.write returned _)
      and every index in old @final_records..@links.size {
        StoredFile.save_record(index: index) returned _
      }
  }

  @tail.allow(0)
  if @size() == @flushed_size { return }

  if @tail.size > 0 { @write_tail(store) }
  for index in @final_records..@links.size { @save_record(edit store, index) }
  @final_records = @links.size - 1
  @flushed_size = @size()
}

// The pointer to the block for this byte, which is in the last extent that starts no later.
pub spec fn StoredFile.pointer_to(self, at: Int) -> Pointer? {
  run = @runs[try @runs.find_last_where(run => run.offset <= at)]
  blocks = (at - run.offset) / payload_size
  Pointer {
    address: try u32.of(run.address + blocks),
    file: @id,
    writer: run.writer,
    offset: try Size.of(run.offset + blocks * payload_size),
  }
}

// Says that the byte is in the block that's still being filled, and so is read from memory.
pub spec fn StoredFile.is_in_tail(self, at: Int) -> Bool { @pointer_to(at)?.offset == @tail_offset }

// The file's byte at this offset, if the card holds `image`. It's none in a hole.
pub spec fn StoredFile.byte_at(self, image: [Block], at: Int) -> u8? {
  pointer = try @pointer_to(at)
  if @is_in_tail(at) { return @tail.bytes().get(at - pointer.offset) }
  bytes = try accepted(try image.get(pointer.address), pointer)
  bytes.get(at - pointer.offset)
}

// Says that none of the blocks that the file points to is free.
spec fn StoredFile.is_protected_in(self, blocks: Pool) -> Bool {
  every at in 0..@tail_offset + @tail.size {
    if @pointer_to(at) is some(pointer) { blocks.holder(pointer.address) != :free }
  }
}

// Says that a read of the file would accept the block that `image` has at this address.
pub spec fn StoredFile.accepts(self, image: [Block], address: u32) -> Bool {
  any at in 0..@tail_offset + @tail.size {
    @pointer_to(at) is some(pointer)
      and pointer.address == address
      and image.get(address) is some(block)
      and accepted(block, pointer) is not none
  }
}

// Says that `found` is all that the file has from `start` up to `end`, byte for byte.
pub spec fn StoredFile.has(self, image: [Block], start: Int, end: Int, found: [u8?]) -> Bool {
  found.size == max(end - start, 0)
    and every i, byte in found { byte == @byte_at(image, start + i) }
}

// Returns what the file has from `start` up to `end`. Bytes and holes alternate, and none is empty.
pub fn StoredFile.read(self, start: Size, end: Size) -> List<Piece> {
  require end <= @size()
  claim if succeeds { alternates(result) }
  claim every image: List<Block> {
    if succeeds and card_holds(image) { @has(image, start, end, laid_out(result)) }
  }

  var pieces = List<Piece>(), block: Block = [0; block_size], at = start
  while at < end {
    invariant alternates(pieces) and start <= at <= max(start, end)
    invariant every image: List<Block> {
      if card_holds(image) { @has(image, start, at, laid_out(pieces)) }
    }

    (pointer, block_end) = @locate(at)
    found = if pointer.offset == @tail_offset {
      @tail.bytes()
    } else {
      Card.read(pointer.address, edit block)
      size = accept(edit block, pointer) else 0
      block[header_size..header_size + size]
    }

    // A block that was written as it grew may have been saved with more or fewer bytes than the
    // record gives it.
    wanted = min(block_end, end) - at
    bytes = found.last_items(max(found.size - (at - pointer.offset), 0)).first_items(wanted)
    if bytes.size > 0 { add_bytes(edit pieces, bytes, end - at) }
    if bytes.size < wanted { add_hole(edit pieces, wanted - bytes.size) }
    at += wanted
  }

  pieces
}
