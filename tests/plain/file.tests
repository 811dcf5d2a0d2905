// core/file.stet as it was before tuning, without its comments and claims.

import ../../card { Block, Card, block_size }
import ./cells { Contents }
import ./layout { Extent, Link, Record, decode_record, encode_record }
import ../../core/problem { Problem }
import ./stamp { Id, Pointer, Stamp, accept, payload_size, read_stamp, seal }
import ./store { Store, new_id }

const flush_interval = 256 << 10

pub type Piece = bytes(List<u8>) | hole(Size)

pub type StoredFile {
  pub readonly name: Text,
  pub readonly size: Size = 0,
  directory: Id,
  links: List<Link>,
  extents: List<Extent> = [],
  offsets: List<Size> = [],
  tail: List<u8> = [],
  flushed_size: Size = 0,
  final_records: Size = 0,
  first_on_card: Record,
  session_since_shortening: Id? = none,
}

pub fn StoredFile.link(self) -> Link { @links[0] }
fn StoredFile.id(self) -> Id { @link().id }

pub fn StoredFile.create(edit store: Store, directory: Id, name: Str) -> StoredFile {
  id = new_id()
  slot = store.slots.acquire(id) else fail Problem.too_many_files
  first_on_card = Record { id, next: none, name, extents: [] }
  var file = StoredFile { name, directory, links: [Link { id, slot }], first_on_card }
  file.save_record(edit store, 0)
  file
}

fn StoredFile.save_record(edit self, edit store: Store, index: Size, is_twice: Bool = false) {
  record = Record {
    id: @links[index].id,
    next: @links.get(index + 1),
    name: if index == 0 { @name } else { "" },
    extents: @extents.chunk_up_to(index, store.layout.record_capacity),
  }

  if index == 0 { @first_on_card = record }
  parent = if index == 0 { @directory } else { @links[index - 1].id }
  contents = Contents { kind: :record, owner: parent, payload: encode_record(record) }
  cell = store.layout.slot_cell(@links[index].slot)
  if is_twice { store.cells.save_twice(cell, contents) } else { store.cells.save(cell, contents) }
}

pub fn follow(edit store: Store, link: Link, parent: Id) -> Record? {
  if store.slots.holder(link.slot) != :free { return none }

  contents = try store.cells.load(store.layout.slot_cell(link.slot))
  if contents.kind != :record or contents.owner != parent { return none }
  record = try decode_record(contents.payload, store.layout)
  if record.id == link.id { record } else { none }
}

pub fn StoredFile.load(edit store: Store, directory: Id, link: Link, first: Record) -> StoredFile {
  var file = StoredFile { name: first.name, directory, links: [link], first_on_card: first }
  var record = first
  loop {
    store.slots.discover(file.links[file.links.size - 1].slot, :file(link.id))
    for extent in record.extents { file.load_extent(edit store, extent) }
    if record.extents.size < store.layout.record_capacity { break }

    next = record.next else break
    record = follow(edit store, next, record.id) else break
    file.links.push(next)
  }

  // This wasn't in the package. A deletion doesn't write back a link that wasn't believed.
  file.first_on_card.next = file.links.get(1)

  file.flushed_size = file.size
  file.final_records = file.links.size - 1
  file
}

fn StoredFile.load_extent(edit self, edit store: Store, extent: Extent) {
  @extents.push(extent)
  @offsets.push(@size)
  @size += extent.size
  for address in extent.address..extent.end() { store.blocks.doubt(u32(address), @id()) }
}

// This wasn't in the package. A deletion now writes the first record again, as it was last flushed,
// to three of its copies. What marks it as deleted only matters to a rescue, and is left out.
pub fn StoredFile.mark_deleted(self, edit store: Store) {
  cell = store.layout.slot_cell(@link().slot)
  contents = Contents { kind: :record, owner: @directory, payload: encode_record(@first_on_card) }
  for turn in 1..=3 { store.cells.save(cell, contents, turn) }
}

// This wasn't in the package. What closes a record only matters to a rescue, and is left out.
pub fn StoredFile.shorten(edit self, edit store: Store, size: Size) {
  if size > @size { fail Problem.past_end }
  if size == @size { return }

  if size > @flushed_size and size > @size - @tail.size { @write_tail() }
  @tail.clear()
  @session_since_shortening = new_id()

  // The first record to be written has the last extent before those of the session that's cut.
  (cut, _) = @locate(size)
  var before = @offsets.count(offset => offset <= size) - 1
  while before > 0 and @extents[before].session == cut.session { before -= 1 }

  var cut_off = List<u32>()
  while @size > size {
    (pointer, _) = @locate(@size - 1)
    if pointer.offset >= size { cut_off.push(pointer.address) }
    @size = max(pointer.offset, size)
    if @offsets.last() == @size {
      _ = @offsets.pop()
      _ = @extents.pop()
    } else {
      @extents[@extents.size - 1].size = @size - @offsets[@offsets.size - 1]
    }
  }

  while @links.size > max(@extents.size.ceil_div(store.layout.record_capacity), 1) {
    store.slots.release(@links.remove(@links.size - 1).slot, @id())
  }

  for index in before / store.layout.record_capacity..@links.size {
    @save_record(edit store, index, index == @links.size - 1)
  }

  @final_records = @links.size - 1
  @flushed_size = size

  for address in cut_off {
    is_kept_too = @extents.any(extent => extent.address <= address < extent.end())
    if (is_kept_too or cut_off.size < @links.size) and @still_reads(address) { continue }
    store.blocks.release(address, @id())
  }
}

fn StoredFile.still_reads(self, address: u32) -> Bool {
  var block: Block = [0; block_size]
  Card.read(address, edit block)
  read_stamp(block, address) is some(stamp) and @points_to(address, stamp)
}

fn StoredFile.session(self, store: Store) -> Id {
  @session_since_shortening else store.cells.session
}

pub fn StoredFile.release(self, edit store: Store) {
  for link in @links { store.slots.release(link.slot, @id()) }
  for extent in @extents {
    for address in extent.address..extent.end() { store.blocks.release(u32(address), @id()) }
  }
}

fn StoredFile.locate(self, offset: Size) -> (Pointer, Size) {
  require offset < @size

  index = @offsets.partition_point(start => start <= offset) - 1
  extent = @extents[index]
  blocks = (offset - @offsets[index]) / payload_size
  pointer = Pointer {
    address: u32(blocks + extent.address),
    file: @id(),
    session: extent.session,
    offset: @offsets[index] + blocks * payload_size,
  }

  (pointer, min(pointer.offset + payload_size, @offsets[index] + extent.size))
}

pub fn StoredFile.points_to(self, address: u32, stamp: Stamp) -> Bool {
  if stamp.position >= @size { return false }

  (pointer, _) = @locate(stamp.position)
  pointer.address == address and stamp.agrees_with(pointer)
}

fn StoredFile.tail_room(self) -> Size {
  if @tail.is_empty() { 0 } else { payload_size - @tail.size }
}

pub fn StoredFile.blocks_needed(self, size: Size) -> Size {
  max(size - @tail_room(), 0).ceil_div(payload_size)
}

pub fn StoredFile.append(edit self, edit store: Store, data: [u8]) {
  addresses = @reserve(edit store, @blocks_needed(data.size))
  fitting = data.first_items(@tail_room())
  if not fitting.is_empty() {
    @extend_last_extent(fitting.size)
    @fill_tail(edit store, fitting)
  }

  for i, address in addresses {
    chunk = data[fitting.size..].chunk_up_to(i, payload_size)
    if address == @next_in_extent(store) {
      @extend_last_extent(chunk.size)
    } else {
      @start_extent(edit store, address, chunk.size)
    }

    @fill_tail(edit store, chunk)
  }
}

fn StoredFile.next_in_extent(self, store: Store) -> Int? {
  last = try @extents.last()
  if last.session == @session(store) { last.end() } else { none }
}

fn StoredFile.reserve(edit self, edit store: Store, count: Size) -> List<u32> {
  if count == 0 { return [] }
  if count > store.blocks.free_count { fail Problem.full }

  var addresses = List<u32>(), extent_count = @extents.size, wish = @next_in_extent(store)
  for _ in 0..count {
    address = store.blocks.acquire(@id(), wish) else panic("enough blocks are free")
    if address != wish { extent_count += 1 }
    addresses.push(address)
    wish = Int(address) + 1
  }

  new_records = extent_count.ceil_div(store.layout.record_capacity) - @links.size
  if new_records > store.slots.free_count {
    for address in addresses { store.blocks.release(address, @id()) }
    fail Problem.too_many_files
  }

  addresses
}

fn StoredFile.start_extent(edit self, edit store: Store, address: u32, size: Size) {
  if @extents.size == @links.size * store.layout.record_capacity {
    slot = store.slots.acquire(@id()) else panic("reserve saw enough free slots")
    @links.push(Link { id: new_id(), slot })
  }

  @extents.push(Extent { address, size, session: @session(store) })
  @offsets.push(@size)
}

fn StoredFile.extend_last_extent(edit self, size: Size) { @extents[@extents.size - 1].size += size }

fn StoredFile.fill_tail(edit self, edit store: Store, bytes: [u8]) {
  @tail.extend(bytes)
  @size += bytes.size
  if @tail.size == payload_size {
    @write_tail()
    @tail.clear()
  }

  if @size - @flushed_size >= flush_interval { @flush(edit store) }
}

fn StoredFile.write_tail(self) {
  (pointer, _) = @locate(@size - 1)
  Card.write(pointer.address, seal(pointer.stamp(@tail.size), @tail, pointer.address))
}

pub fn StoredFile.flush(edit self, edit store: Store) {
  if @size == @flushed_size { return }

  if not @tail.is_empty() { @write_tail() }
  for index in @final_records..@links.size { @save_record(edit store, index) }
  @final_records = @links.size - 1
  @flushed_size = @size
}

pub fn StoredFile.read(self, start: Size, end: Size) -> List<Piece> {
  require end <= @size

  var pieces = List<Piece>(), block: Block = [0; block_size], at = start
  while at < end {
    (pointer, block_end) = @locate(at)
    found = if pointer.offset == @size - @tail.size {
      @tail[..]
    } else {
      Card.read(pointer.address, edit block)
      accept(block, pointer) else []
    }

    wanted = min(block_end, end) - at
    bytes = found.last_items(max(found.size - (at - pointer.offset), 0)).first_items(wanted)
    if bytes.size > 0 { add_bytes(edit pieces, bytes) }
    if bytes.size < wanted { add_hole(edit pieces, wanted - bytes.size) }
    at += wanted
  }

  pieces
}

fn add_bytes(edit pieces: List<Piece>, bytes: [u8]) {
  if edit pieces.last() is some(:bytes(last)) {
    last.extend(bytes)
  } else {
    pieces.push(:bytes(bytes))
  }
}

fn add_hole(edit pieces: List<Piece>, size: Size) {
  if edit pieces.last() is some(:hole(last)) { last += size } else { pieces.push(:hole(size)) }
}
