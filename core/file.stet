// A file as it's kept in memory, and the records that describe it on the card.

import ./cells { Contents }
import ./layout { Link, Record, decode_record, encode_record }
import ./problem { Problem }
import ./stamp { Id }
import ./store { Store, new_id }

pub type StoredFile { pub readonly name: Text, directory: Id, links: List<Link> }

pub fn StoredFile.link(self) -> Link { @links[0] }

// Makes an empty file, and writes its record.
pub fn StoredFile.create(edit store: Store, directory: Id, name: Str) -> StoredFile {
  id = new_id()
  slot = store.slots.acquire(id) else fail Problem.too_many_files
  file = StoredFile { name, directory, links: [Link { id, slot }] }
  file.save_record(edit store)
  file
}

fn StoredFile.save_record(self, edit store: Store) {
  record = Record { id: @link().id, next: none, name: @name, extents: [] }
  contents = Contents { kind: :record, owner: @directory, payload: encode_record(record) }
  store.cells.save(store.layout.slot_cell(@link().slot), contents)
}

// Returns the record that a link leads to, if it's that very record and it points back to `parent`.
pub fn follow(edit store: Store, link: Link, parent: Id) -> Record? {
  if store.slots.holder(link.slot) != :free { return none }

  contents = try store.cells.load(store.layout.slot_cell(link.slot))
  if contents.kind != :record or contents.owner != parent { return none }
  record = try decode_record(contents.payload, store.layout)
  if record.id == link.id { record } else { none }
}

// Takes in a file whose first record was found by following `link`.
pub fn StoredFile.load(edit store: Store, directory: Id, link: Link, first: Record) -> StoredFile {
  store.slots.discover(link.slot, :file(link.id))
  StoredFile { name: first.name, directory, links: [link] }
}

// Frees what a deleted file held. Nothing is erased, since a stamp counts for nothing by itself.
pub fn StoredFile.release(self, edit store: Store) {
  for link in @links { store.slots.release(link.slot, @link().id) }
}
