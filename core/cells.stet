// A cell is a place for metadata that can be rewritten with no help from write order.
//
// It has four copies, of which the intact one with the highest version counts. The copy that
// counted at power-up is the only one known to be saved, so it isn't written again in that session.
// Most writes take turns at two of the others, so that tearing the latest seldom loses the one
// before it. The fourth is written rarely, so it's likely to be whole if a crash tears both of
// those.

must only panic explicitly

import splitmix
import ../card { Block, Card, block_size }
import ./stamp {
  Id, Kind, Method, Stamp, header_size, method_of, payload_size, read_stamp, seal_in_place,
}

pub const copies = 4
const checkpoint_interval = 16

// Cell n is the blocks from 4n on.
pub type CellNumber = Int where 0 <= it < (1 << 32) / copies

pub type Payload = [u8; payload_size]
pub data Contents { kind: Kind, owner: Id, payload: Payload }

type CopyNumber = Int where 0 <= it < copies
type History { kept: CopyNumber, version: Size }

// A cell's history is remembered for the whole session. Reading it again would show pending writes,
// and mistake one of those for the copy to keep.
pub type Cells { pub readonly session: Id, histories: Map<Int, History>, block: Box<Block> }
  claim every pub method {
    every cell, known in old @histories { @histories.get(cell)?.kept == known.kept }
  }

pub fn Cells.new(session: Id) -> Cells {
  Cells { session, histories: Map(), block: Box.of([0; block_size]) }
}

fn address_of(cell: CellNumber, copy_number: CopyNumber) -> u32 { u32(cell * copies + copy_number) }

// Returns none if no copy is intact. `method` is the one that the cell is saved with.
pub fn Cells.load(edit self, cell: CellNumber, method: Method = :crc64) -> Contents? {
  var newest: Contents? = none, history = History { kept: 0, version: 0 }
  for copy_number in 0..copies {
    Card.read(address_of(cell, copy_number), edit @block)

    // The package's first version can't see a copy with a CRC that an earlier format has left, and
    // so saves lower versions than that. On its cards such a copy mustn't count.
    if method == :xxh64 and method_of(@block) != :xxh64 { continue }

    stamp = read_stamp(edit @block, address_of(cell, copy_number)) else continue
    if stamp.kind == :data or stamp.position <= history.version { continue }

    history = History { kept: copy_number, version: stamp.position }
    newest = Contents { kind: stamp.kind, owner: stamp.owner, payload: copy @block[header_size..] }
    if edit newest is some(contents) { scramble(edit contents.payload, mask_for(stamp)) }
  }

  if not @histories.has(cell) { @histories[cell] = history }
  newest
}

// The payload is padded with zeros, which `load` returns too.
pub fn Cells.save(
  edit self,
  cell: CellNumber,
  kind: Kind,
  owner: Id,
  payload: [u8],
  method: Method = :xxh64,
) {
  require payload.size <= payload_size

  // A save writes only this cell, and never its kept copy.
  claim before Card.write(address, _) {
    address / copies == cell
      and if (old @histories).get(cell) is some(known) { address % copies != known.kept }
  }

  if not @histories.has(cell) { _ = @load(cell, method) }
  edit history = @histories.get(cell) else panic("load remembers the cell")
  history.version = Size.of(history.version + 1) else panic("no card lasts for 2^56 writes")

  stamp = Stamp { kind, owner, session: @session, position: history.version, size: payload_size }
  turn = if history.version % checkpoint_interval == 0 { 3 } else { 1 + history.version % 2 }
  address = address_of(cell, (history.kept + turn) % copies)
  store_scrambled(edit @block, payload, mask_for(stamp))
  seal_in_place(edit @block, stamp, address, method)
  Card.write(address, @block)
}

// A mask makes every sector differ from one write to the next. Without it, a torn write could
// supply just the sectors that an earlier torn write lacked, and bring back a version that was lost
// several crashes ago.
fn mask_for(stamp: Stamp) -> u64 { splitmix.mix(u64(stamp.session) +% u64(stamp.position)) }

// Applies the mask, or takes it off again.
simd fn scramble(edit payload: Payload, mask: u64) {
  for at in 0..payload_size by 8 { payload.store_le64(at, payload.load_le64(at) ^ mask) }
}

// Pads and scrambles the payload in one pass, and puts it in the block.
simd fn store_scrambled(edit block: Block, payload: [u8], mask: u64) {
  require payload.size <= payload_size

  var row = [u8(0); 64]
  for at in 0..row.size by 8 { row.store_le64(at, mask) }
  for at in 0..block_size by row.size { block[at..at + row.size].copy_from(row) }
  words = payload.size / 8
  for i in 0..words {
    block.store_le64(header_size + 8 * i, payload.load_le64(8 * i) ^ mask)
  }

  if 8 * words < payload.size {
    block.store_le64(header_size + 8 * words, payload[8 * words..].load_le64_padded() ^ mask)
  }
}
