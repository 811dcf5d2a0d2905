// core/cells.stet as it was before tuning, without its comments and claims.

import splitmix
import ../../card { Block, Card, block_size }
import ./stamp { Id, Kind, Stamp, header_size, payload_size, read_stamp, seal }

pub const copies = 4
const checkpoint_interval = 16

pub type CellNumber = Int where 0 <= it < (1 << 32) / copies

pub type Payload = [u8; payload_size]
pub data Contents { kind: Kind, owner: Id, payload: Payload }

type CopyNumber = Int where 0 <= it < copies
type History { kept: CopyNumber, version: Size }

pub type Cells { pub readonly session: Id, histories: Map<Int, History> }

pub fn Cells.new(session: Id) -> Cells { Cells { session, histories: Map() } }

fn address_of(cell: CellNumber, copy_number: CopyNumber) -> u32 { u32(cell * copies + copy_number) }

pub fn Cells.load(edit self, cell: CellNumber) -> Contents? {
  var newest: Contents? = none, history = History { kept: 0, version: 0 }
  var block: Block = [0; block_size]
  for copy_number in 0..copies {
    Card.read(address_of(cell, copy_number), edit block)
    stamp = read_stamp(block, address_of(cell, copy_number)) else continue
    if stamp.kind == :data or stamp.position <= history.version { continue }

    history = History { kept: copy_number, version: stamp.position }
    var payload: Payload = [0; payload_size]
    payload.copy_from(block[header_size..])
    scramble(edit payload, stamp)
    newest = Contents { kind: stamp.kind, owner: stamp.owner, payload }
  }

  if not @histories.has(cell) { @histories[cell] = history }
  newest
}

pub fn Cells.save(edit self, cell: CellNumber, contents: Contents, chosen_turn: Int? = none) {
  if not @histories.has(cell) { _ = @load(cell) }
  edit history = @histories.get(cell) else panic("load remembers the cell")
  history.version = Size.of(history.version + 1) else panic("no card lasts for 2^56 writes")

  stamp = Stamp {
    kind: contents.kind,
    owner: contents.owner,
    session: @session,
    position: history.version,
    size: payload_size,
  }

  var payload = contents.payload
  scramble(edit payload, stamp)
  turn = if history.version % checkpoint_interval == 0 { 3 } else { 1 + history.version % 2 }
  address = address_of(cell, (history.kept + (chosen_turn else turn)) % copies)
  Card.write(address, seal(stamp, payload, address))
}

// This wasn't in the package. A shortening now saves its last record in two copies.
pub fn Cells.save_twice(edit self, cell: CellNumber, contents: Contents) {
  if not @histories.has(cell) { _ = @load(cell) }
  newest = @histories[cell].version
  steps = if newest % 16 == 0 { [14, 15] } else { [16, 17 + newest % 2] }
  for step in steps {
    @histories[cell].version = newest - newest % 16 + step - 1
    @save(cell, contents)
  }
}

fn scramble(edit payload: Payload, stamp: Stamp) {
  mask = splitmix.mix(u64(stamp.session) +% u64(stamp.position))
  for at in 0..payload_size by 8 { payload.store_le64(at, payload.load_le64(at) ^ mask) }
}
