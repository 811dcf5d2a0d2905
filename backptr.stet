// A file system for a card that loses power without warning, and saves its writes in any order.
//
// Every block is stamped with its owner, and a pointer is believed only when both ends agree. So
// nothing has to be repaired after a crash, and files can be read as soon as the card is mounted.

pub module

import ./card { Block, Card, Unreachable, card_holds }
import ./core/cells { Cells }
import ./core/directory { Directory }
import ./core/layout {
  Layout, RecordCapacity, decode_label, encode_label, label_cell, label_method, max_extents,
}
import ./core/pieces { alternates, laid_out, present, unbroken }
import ./core/problem
import ./core/rescue
import ./core/scan
import ./core/search { Search }
import ./core/space { Space }
import ./core/stamp { Id, payload_size }
import ./core/store { Store, new_id }
import ./core/tail { Tail }

pub type File = directory.File
pub type Piece = pieces.Piece
pub type Problem = problem.Problem
pub type Report = rescue.Report
pub type Rescued = rescue.Rescued
pub type Span = problem.Span

const blocks_per_slot = 128
const min_default_slots = 16

// Only these write to the card, so their claims are about every block that it's given.
claim never uses Card.write except [Cells.save, Tail.write]

// Random may repeat from one power-up to the next, so no id can come straight from it.
claim never uses Random except [new_id]

// A mounted card. Make all of its calls with the same Card, and mount that only once at a time.
pub unique type Volume {
  store: Store,
  directory: Directory,
  is_lost: Bool = false,
  space: Space = :scanning,
}
  claim @directory.holds_its_slots(@store)
  // No call takes a slot or a block from a file, unless it deletes or shortens that file.
  claim every pub method except [shorten] { @directory.keeps_its_places(old @store, @store) }

fn Volume.new(take store: Store, directory_id: Id) -> Volume {
  Volume { directory: Directory.new(directory_id, store.layout), store }
}

// Makes the card an empty file system, and mounts it. A file needs one slot, or more if it's in
// many pieces. By default there's a slot for every 512 KiB of the card, and at least 16.
pub fn Volume.format(slots: u32? = none) -> Volume fails Problem uses Random, Card {
  block_count = Card.block_count()
  slot_count = slots else max(block_count / blocks_per_slot, min_default_slots)
  new_layout = Layout.of(block_count, slot_count) else fail :card_too_small

  // The old files needn't be erased, since none of them points back to the new directory.
  drawn = new_id()
  var cells = Cells.new(new_id())
  old_label = cells.load(label_cell, label_method) catch Unreachable(_) { fail :card_lost }
  directory_id = if old_label is some(label) { id_after(label.owner, drawn) } else { drawn }
  payload = encode_label(new_layout)
  cells.save(label_cell, :label, directory_id, payload, label_method) catch Unreachable(_) {
    fail :card_lost
  }

  Volume.new(Store.new(new_layout, cells), directory_id)
}

// The step is odd, so even formats that all draw the same id bring back no earlier directory.
fn id_after(previous: Id, drawn: Id) -> Id {
  claim result != previous

  Id(u64(previous) +% (u64(drawn) | 1))
}

// Mounts the card, whether or not it crashed. This reads only the four blocks of its label.
pub fn Volume.mount() -> Volume fails Problem uses Random, Card {
  claim before Card.read(address, _) { address < 4 }
  claim never uses Card.write

  Volume.mount_with(max_extents)
}

internal fn Volume.mount_with(record_capacity: RecordCapacity) -> Volume fails Problem {
  if Layout.of(Card.block_count(), 1) is none { fail :not_formatted }

  var cells = Cells.new(new_id())
  found = cells.load(label_cell, label_method) catch Unreachable(_) { fail :card_lost }
  some(label) = found else fail :not_formatted
  var card_layout = decode_label(label.payload) else fail :not_formatted
  card_layout.record_capacity = record_capacity
  if label.kind != :label or card_layout.block_count > Card.block_count() { fail :not_formatted }
  Volume.new(Store.new(card_layout, cells), label.owner)
}

// Once the card has failed partway through a call, what's in memory may not match it any more.
fn Volume.on_card<T: Owned>(
  edit self,
  work: fn(edit Directory, edit Store, edit Space) -> T fails Problem | Unreachable,
) -> T fails Problem {
  if @is_lost { fail :card_lost }

  work(edit @directory, edit @store, edit @space) catch Unreachable(_) {
    @is_lost = true
    fail :card_lost
  }
}

// Creates an empty file. Its name can be any text of 1 to 255 bytes that no other file has.
pub fn Volume.create(edit self, name: Str) -> File fails Problem uses Random, Card {
  @on_card((edit files, edit store, edit space) => {
    space.find_slot(edit files, edit store)
    files.create(edit store, name)
  })
}

// Returns the file with this name, or none if there isn't one.
pub fn Volume.find(edit self, name: Str) -> File? fails Problem uses Card {
  claim never uses scan.step
  claim never uses Search.step
  claim never uses Card.write

  @on_card((edit files, edit store, edit _) => files.find(edit store, name))
}

// Returns the names of all the files, sorted.
pub fn Volume.list(edit self) -> List<Text> fails Problem uses Card {
  claim never uses scan.step
  claim never uses Search.step
  claim never uses Card.write

  @on_card((edit files, edit store, edit _) => files.names(edit store))
}

// Returns the file's size in bytes, including any holes.
pub fn Volume.size(edit self, file: File) -> Size fails Problem uses Card {
  claim never uses scan.step
  claim never uses Search.step
  claim never uses Card.write

  @on_card((edit files, edit store, edit _) => {
    at = files.open(edit store, file)
    files.file_at(at).size()
  })
}

// Adds all of the data to the end of the file, or none of it if there isn't room. It can be read at
// once, but up to 256 KiB of each file depends on memory until `flush` is called.
pub inline fn Volume.append(edit self, file: File, data: [u8]) fails Problem uses Random, Card {
  claim if succeeds { @directory.has_grown(old @directory, file, data.size) }

  if @is_lost or not @directory.try_append(file, data) { @append_on_card(file, data) }
}

fn Volume.append_on_card(edit self, file: File, data: [u8]) fails Problem {
  claim if succeeds { @directory.has_grown(old @directory, file, data.size) }

  @on_card((edit files, edit store, edit space) => {
    at = files.open(edit store, file)
    needed = files.file_at(at).blocks_needed(data.size)
    if needed > 0 { space.find_room(edit files, edit store, at, needed) }
    files.append(edit store, file, data)

    // An append that takes no block is empty, or follows one that has given up the end already.
    if needed > 0 { space.give_up_end(edit store, files.file_at(at).id) }
  })
}

// Hands the card everything that's been appended, which it then saves when it likes. Call this as
// often as a crash would hurt, and before you let go of the Volume.
pub fn Volume.flush(edit self) fails Problem uses Card {
  claim if succeeds { @directory.is_flushed() }

  @on_card((edit files, edit store, edit _) => files.flush(edit store))
}

// Returns `size` bytes from `offset` on, or fewer if the file ends first. By default that's the
// whole file. If a crash lost any of them, it fails with the first `hole`.
pub fn Volume.read(edit self, file: File, offset: Size = 0, size: Size? = none) -> List<u8>
    fails Problem uses Card {
  claim every image: List<Block> {
    if succeeds and card_holds(image) { @has(image, file, offset, size, present(result)) }
  }

  claim never uses scan.step
  claim never uses Search.step
  claim never uses Card.write

  unbroken(@salvage(file, offset, size), offset)
}

// Like `read`, but carries on past holes. The pieces are in order, and bytes and holes alternate.
pub fn Volume.salvage(edit self, file: File, offset: Size = 0, size: Size? = none) -> List<Piece>
    fails Problem uses Card {
  claim if succeeds { alternates(result) }
  claim every image: List<Block> {
    if succeeds and card_holds(image) { @has(image, file, offset, size, laid_out(result)) }
  }

  // It neither waits for the scan nor repairs anything, and so can't change what it's reading.
  claim never uses scan.step
  claim never uses Search.step
  claim never uses Card.write

  @on_card((edit files, edit store, edit _) => {
    at = files.open(edit store, file)
    stored = files.file_at(at)
    end = stored.size()
    stored.read(offset, if size is some(n) { min(offset + n, end) } else { end })
  })
}

// Says that `found` is all that the file has in that range, if the card holds `image`.
spec fn Volume.has(
  self,
  image: [Block],
  file: File,
  offset: Size,
  size: Size?,
  found: [u8?],
) -> Bool {
  stored = @directory.stored(file) else return false
  end = if size is some(n) { min(offset + n, stored.size()) } else { stored.size() }
  stored.has(image, offset, end, found)
}

// Cuts off all but the file's first `size` bytes, and frees the room that the rest took. Appends
// carry on from the new end. The card is handed the shorter file at once, with no need to flush.
// The file's present size changes nothing, and a larger one fails with `past_end`.
pub fn Volume.shorten(edit self, file: File, size: Size) fails Problem uses Random, Card {
  claim if succeeds { @directory.has_shortened(old @directory, file, size) }
  claim @directory.keeps_all_but(file, old @directory, old @store, @store)

  // A size that isn't smaller writes nothing, and changes no file.
  claim never uses Card.write except [Space.shorten]
  claim if (old @directory).stored(file) is some(was) and size >= was.size() {
    Space.shorten never called
      and @directory.keeps_files_of(old @directory)
      and (size == was.size() or fails)
  }

  @on_card((edit files, edit store, edit space) => {
    spec before = files
    at = files.open(edit store, file)
    if size > files.file_at(at).size() { fail Problem.past_end }
    if size == files.file_at(at).size() { return }
    prove if before.stored(file) is some(was) { size < was.size() }

    space.shorten(edit files, edit store, file, size)
  })
}

// Deletes a file. Any later call with its handle fails with `missing`. Its blocks then count in
// `free_bytes`, apart from any that a crash has left another pointer to.
pub fn Volume.delete(edit self, file: File) fails Problem uses Card {
  @on_card((edit files, edit store, edit space) => space.delete(edit files, edit store, file))
}

// Takes the scan for free space up to that many steps further, and returns true once it has
// finished. A step reads one data block, or one directory page with its files' records. Calling
// this is optional: it does in idle time what an append would otherwise do when it needs room.
// During a rescue it looks for safe room, but doesn't finish the rescue.
pub fn Volume.scan(edit self, steps: Size) -> Bool fails Problem uses Card {
  @on_card((edit files, edit store, edit space) => {
    _ = space.advance(edit files, edit store, steps)
    space.is_all_found(store)
  })
}

// Returns how many bytes the free blocks that have been found so far can hold. That's 0 until the
// directory has been read, and all of the free space once the scan has finished. During a rescue,
// only the blocks that are known to be safe count.
pub fn Volume.free_bytes(self) -> Size { @space.free_blocks(@directory, @store) * payload_size }

// Begins to rescue what crashes have left on the card, unless a rescue is under way already. Until
// it finishes, nothing that it would bring back is overwritten. Mounting again abandons it.
pub fn Volume.begin_rescue(edit self) uses nothing { @space.begin_rescue() }

// Takes the rescue up to that many steps further. A step reads about as much as one of `scan`'s.
// The call that finishes it changes the files, and returns the report. Any other returns none.
pub fn Volume.rescue(edit self, steps: Size) -> Report? fails Problem uses Random, Card {
  // Nothing changes until it finishes, and then every file keeps all that it had.
  claim if succeeds and result is none {
    Card.write never called and @directory.keeps_files_of(old @directory)
  }

  claim if succeeds { @directory.continues(old @directory) }

  @on_card((edit files, edit store, edit space) => space.rescue(edit files, edit store, steps))
}
