// backptr.stet as it was before tuning, without its comments and claims.

import ../../card { Card, Unreachable }
import ./cells { Cells, Contents }
import ./directory { Directory }
import ./file as stored_file
import ./layout { Layout, RecordCapacity, decode_label, encode_label, label_cell, max_extents }
import ../../core/problem
import ./scan
import ./stamp { Id, payload_size }
import ./store { Store, new_id }

pub type File = directory.File
pub type Piece = stored_file.Piece
pub type Problem = problem.Problem
pub type Span = problem.Span

const blocks_per_slot = 128
const min_default_slots = 16

pub unique type Volume { store: Store, directory: Directory, is_lost: Bool = false }

fn Volume.new(take store: Store, directory_id: Id) -> Volume {
  Volume { directory: Directory.new(directory_id, store.layout.page_count()), store }
}

pub fn Volume.format(slots: u32? = none) -> Volume fails Problem uses Random, Card {
  block_count = Card.block_count()
  slot_count = slots else max(block_count / blocks_per_slot, min_default_slots)
  new_layout = Layout.of(block_count, slot_count) else fail :card_too_small

  label = Contents { kind: :label, owner: new_id(), payload: encode_label(new_layout) }
  var cells = Cells.new(new_id())
  cells.save(label_cell, label) catch Unreachable(_) { fail :card_lost }
  Volume.new(Store.new(new_layout, cells), label.owner)
}

pub fn Volume.mount() -> Volume fails Problem uses Random, Card { Volume.mount_with(max_extents) }

// This wasn't in the package. The mount uses the card as today's does, and not as the first
// version.
pub fn Volume.mount_as_current(record_capacity: RecordCapacity) -> Volume fails Problem {
  var volume = Volume.mount_with(record_capacity)
  volume.store.is_current = true
  volume
}

pub fn Volume.mount_with(record_capacity: RecordCapacity) -> Volume fails Problem {
  if Layout.of(Card.block_count(), 1) is none { fail :not_formatted }

  var cells = Cells.new(new_id())
  found = cells.load(label_cell) catch Unreachable(_) { fail :card_lost }
  some(label) = found else fail :not_formatted
  var card_layout = decode_label(label.payload) else fail :not_formatted
  card_layout.record_capacity = record_capacity
  if label.kind != :label or card_layout.block_count > Card.block_count() { fail :not_formatted }
  Volume.new(Store.new(card_layout, cells), label.owner)
}

fn Volume.on_card<T: Owned>(
  edit self,
  work: fn(edit Directory, edit Store) -> T fails Problem | Unreachable,
) -> T fails Problem {
  if @is_lost { fail :card_lost }

  work(edit @directory, edit @store) catch Unreachable(_) {
    @is_lost = true
    fail :card_lost
  }
}

pub fn Volume.create(edit self, name: Str) -> File fails Problem uses Random, Card {
  @on_card((edit files, edit store) => files.create(edit store, name))
}

pub fn Volume.find(edit self, name: Str) -> File? fails Problem uses Card {
  @on_card((edit files, edit store) => files.find(edit store, name))
}

pub fn Volume.list(edit self) -> List<Text> fails Problem uses Card {
  @on_card((edit files, edit store) => files.names(edit store))
}

pub fn Volume.size(edit self, file: File) -> Size fails Problem uses Card {
  @on_card((edit files, edit store) => files.get(edit store, file).size)
}

pub fn Volume.append(edit self, file: File, data: [u8]) fails Problem uses Random, Card {
  @on_card((edit files, edit store) => {
    needed = files.get(edit store, file).blocks_needed(data.size)
    if needed > 0 { scan.find_room(edit files, edit store, needed) }
    files.get(edit store, file).append(edit store, data)
  })
}

pub fn Volume.flush(edit self) fails Problem uses Card {
  @on_card((edit files, edit store) => files.flush(edit store))
}

pub fn Volume.read(edit self, file: File, offset: Size = 0, size: Size? = none) -> List<u8>
    fails Problem uses Card {
  var bytes = List<u8>()
  for piece in take @salvage(file, offset, size) {
    match take piece {
      :bytes(found) => bytes = found
      :hole(lost) => fail :hole(Span { offset: offset + bytes.size, size: lost })
    }
  }

  bytes
}

pub fn Volume.salvage(edit self, file: File, offset: Size = 0, size: Size? = none) -> List<Piece>
    fails Problem uses Card {
  @on_card((edit files, edit store) => {
    stored = files.get(edit store, file)
    stored.read(offset, if size is some(n) { min(offset + n, stored.size) } else { stored.size })
  })
}

// This wasn't in the package.
pub fn Volume.shorten(edit self, file: File, size: Size) fails Problem uses Random, Card {
  @on_card((edit files, edit store) => files.get(edit store, file).shorten(edit store, size))
}

pub fn Volume.delete(edit self, file: File) fails Problem uses Card {
  @on_card((edit files, edit store) => files.delete(edit store, file))
}

pub fn Volume.scan(edit self, steps: Size) -> Bool fails Problem uses Card {
  @on_card((edit files, edit store) => {
    for _ in 0..steps {
      if not scan.step(edit files, edit store) { return true }
    }

    false
  })
}

// This wasn't in the package. Its `scan` only said so if a step of that very call found nothing to
// do.
pub fn Volume.has_finished_scan(self) -> Bool { @store.next_to_check == @store.layout.block_count }

pub fn Volume.free_bytes(self) -> Size {
  if @directory.is_loaded() { @store.blocks.free_count * payload_size } else { 0 }
}
