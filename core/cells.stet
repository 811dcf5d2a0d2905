// A cell is a place for metadata that can be rewritten with no help from write order.
//
// It has four copies, of which the intact one with the highest version counts. The copy that
// counted at power-up is the only one known to be saved, so it isn't written again until the next.
// Each copy names the power-up that wrote it, so a mount can find that one among pending writes.
//
// Most writes take turns at two of the others, so that tearing the latest seldom loses the one
// before it. The fourth is written rarely, so it's likely to be whole if a crash tears both of
// those.

must only panic explicitly

import splitmix
import ../card { Block, Card, block_size, card_holds }
import ./stamp {
  Id, Kind, Method, Stamp, header_size, method_of, payload_size, read_stamp, seal_in_place,
  stamp_in,
}

pub const copies = 4
const checkpoint_interval = 16

// Cell n is the blocks from 4n on.
pub type CellNumber = Int where 0 <= it < (1 << 32) / copies

// A copy ends with its power-up (u64), which its stamp's size leaves out.
pub const cell_size = payload_size - 8
const power_up_at = header_size + cell_size

pub type Payload = [u8; cell_size]
pub data Contents { kind: Kind, owner: Id, payload: Payload }

type CopyNumber = Int where 0 <= it < copies
type History { kept: CopyNumber, version: Size }  // The version is the newest copy's.

// A cell's history is remembered for the whole mount, so that a save needn't read the cell again.
pub type Cells {
  pub readonly writer: Id,  // The mount's own.
  power_up: u64,
  histories: Map<Int, History>,
  block: Box<Block>,
}
  claim every pub method {
    @power_up == old @power_up and every cell, known in old @histories {
      @histories.get(cell) is some(now) and now.kept == known.kept and now.version >= known.version
    }
  }

pub fn Cells.new(writer: Id) -> Cells {
  Cells { writer, power_up: Card.power_up(), histories: Map(), block: Box.of([0; block_size]) }
}

// Earlier versions of this package named none, and left padding in its place.
fn power_up_of(block: Block, stamp: Stamp) -> u64? {
  if stamp.size == cell_size { block.load_le64(power_up_at) } else { none }
}

fn address_of(cell: CellNumber, copy_number: CopyNumber) -> u32 { u32(cell * copies + copy_number) }

// Returns none if no copy is intact. `method` is the one that the cell is saved with.
pub fn Cells.load(edit self, cell: CellNumber, method: Method) -> Contents? {
  // The first load of a cell returns the copy that counts. The one that it marks to keep is the
  // newest that this power-up didn't write.
  claim every image: List<Block> {
    if succeeds and card_holds(image) and not (old @histories).has(cell) {
      @histories.get(cell) is some(history)
        and history.kept == newest_copy(image, cell, method, copies, without: @power_up)
        and is_newest(result, history.version, image, cell, method, copies)
    }
  }

  claim Card.write never called

  var newest: Contents? = none, history = History { kept: 0, version: 0 }, kept_version = 0
  for copy_number in 0..copies {
    invariant every image: List<Block> {
      if card_holds(image) {
        history.kept == newest_copy(image, cell, method, copy_number, without: @power_up)
          and if copy_number == 0 {
            newest is none and history.version == 0 and kept_version == 0
          } else {
            is_newest(newest, history.version, image, cell, method, copy_number)
              and kept_version
                == version_at(image, address_of(cell, history.kept), method, without: @power_up)
          }
      }
    }

    Card.read(address_of(cell, copy_number), edit @block)

    // The package's first version can't see a copy with a CRC that an earlier format has left, and
    // so saves lower versions than that. On its cards such a copy mustn't count.
    if method == :xxh64 and method_of(@block) != :xxh64 { continue }

    stamp = read_stamp(edit @block, address_of(cell, copy_number)) else continue
    if stamp.kind == :data { continue }

    if stamp.position > kept_version and power_up_of(@block, stamp) != @power_up {
      history.kept = copy_number
      kept_version = stamp.position
    }

    if stamp.position <= history.version { continue }

    history.version = stamp.position
    payload: Payload = copy @block[header_size..power_up_at]
    newest = Contents { kind: stamp.kind, owner: stamp.owner, payload }
    if edit newest is some(contents) { scramble(edit contents.payload, mask_for(stamp)) }
  }

  if not @histories.has(cell) { @histories[cell] = history }
  newest
}

// Returns the version of the cell's newest copy, which is 0 if it has none.
pub fn Cells.version(self, cell: CellNumber) -> Size {
  @histories.get(cell)?.version else panic("the cell has been loaded")
}

// Returns the version that the cell's next save will have.
pub fn Cells.next_version(edit self, cell: CellNumber, method: Method) -> Int {
  if not @histories.has(cell) { _ = @load(cell, method) }
  @version(cell) + 1
}

// Which copy a save goes to, counting on from the one that's kept.
pub type Turn = Int where 1 <= it < copies

// An even version takes turn 1 and an odd one turn 2, except that a checkpoint takes turn 3.
fn turn_for(version: Int) -> Turn {
  require version >= 0

  if version % checkpoint_interval == 0 { 3 } else { 1 + version % 2 }
}

// The payload is padded with zeros, which `load` returns too. By default the copies take turns.
pub fn Cells.save(
  edit self,
  cell: CellNumber,
  kind: Kind,
  owner: Id,
  payload: [u8],
  method: Method,
  turn: Turn? = none,
) {
  require payload.size <= cell_size

  // A save writes only this cell, and never its kept copy.
  claim before Card.write(address, _) {
    address / copies == cell
      and if (old @histories).get(cell) is some(known) { address % copies != known.kept }
  }

  // If the cell hasn't been loaded, that's the newest copy which this power-up didn't write.
  claim before Card.write(address, _) {
    every image: List<Block> {
      if card_holds(image) and not (old @histories).has(cell) {
        address
          != address_of(cell, newest_copy(image, cell, method, copies, without: old @power_up))
      }
    }
  }

  claim every image: List<Block> {
    if succeeds and card_holds(image) and not (old @histories).has(cell) {
      @histories.get(cell)?.kept == newest_copy(image, cell, method, copies, without: @power_up)
    }
  }

  // What it writes is intact, names this power-up, and outranks every copy that this mount has seen
  // or written.
  claim before Card.write(address, block) {
    stamp_in(block, address) is some(stamp)
      and stamp.kind == kind
      and stamp.owner == owner
      and power_up_of(block, stamp) == old @power_up
      and if (old @histories).get(cell) is some(known) { stamp.position == known.version + 1 }
      and every image: List<Block> {
        if card_holds(image) and not (old @histories).has(cell) {
          every other in 0..copies {
            stamp.position > version_at(image, address_of(cell, other), method, without: none)
          }
        }
      }
  }

  claim if succeeds {
    Card.write.calls.size == 1
      and every Card.write(address, block) returned _ {
        stamp_in(block, address)?.position == @histories.get(cell)?.version
      }
  }

  if not @histories.has(cell) { _ = @load(cell, method) }
  edit history = @histories.get(cell) else panic("load remembers the cell")
  history.version = Size.of(history.version + 1) else panic("no card lasts for 2^56 writes")

  stamp = Stamp { kind, owner, writer: @writer, position: history.version, size: cell_size }
  address = address_of(cell, (history.kept + (turn else turn_for(history.version))) % copies)
  store_scrambled(edit @block, payload, mask_for(stamp))
  @block.store_le64(power_up_at, @power_up)
  seal_in_place(edit @block, stamp, address, method)
  Card.write(address, @block)
}

// Saves the payload in two copies, of which the next two saves leave one alone.
pub fn Cells.save_twice(
  edit self,
  cell: CellNumber,
  kind: Kind,
  owner: Id,
  payload: [u8],
  method: Method,
) {
  require payload.size <= cell_size

  if not @histories.has(cell) { _ = @load(cell, method) }
  (first, second) = lasting_versions(@version(cell))
  for version in [first, second] {
    @skip_to(cell, version)
    @save(cell, kind, owner, payload, method)
  }
}

// Returns the versions for a payload that's saved twice. They have to take the two turns that
// `newest` didn't, and the two saves after them mustn't take both of those again.
//
// A turn can only be chosen by skipping to a version that has it, since versions are all that a
// later mount goes by. Turn 3 only comes at a checkpoint, so the skip is to the next one, c:
//
//     turn of newest | versions      | their turns | the next two saves' | so this one lasts
//     1              | c,     c + 1  | 3, 2        | 1, 2                | c
//     2              | c,     c + 2  | 3, 1        | 2, 1                | c
//     3              | c - 2, c - 1  | 1, 2        | 3, 2                | c - 2
//
// In the last row `newest` is a checkpoint itself, so c - 2 is still after it.
fn lasting_versions(newest: Size) -> (Int, Int) {
  claim newest < result.0 < result.1

  // A crash that tears both still finds the copy that was newest.
  claim turn_for(result.0) != turn_for(newest) and turn_for(result.1) != turn_for(newest)

  // One of them outlasts the next two saves.
  claim [result.0, result.1].any(version => {
    turn_for(version) != turn_for(result.1 + 1) and turn_for(version) != turn_for(result.1 + 2)
  })

  checkpoint = (newest + 1).round_up(checkpoint_interval)
  match turn_for(newest) {
    1 => (checkpoint, checkpoint + 1)
    2 => (checkpoint, checkpoint + 2)
    else => (checkpoint - 2, checkpoint - 1)
  }
}

// Has the next save of a cell that's been loaded take at least that version.
pub fn Cells.skip_to(edit self, cell: CellNumber, version: Int) {
  edit history = @histories.get(cell) else panic("the cell has been loaded")
  if version <= history.version { return }
  history.version = Size.of(version - 1) else panic("no card lasts for 2^56 writes")
}

// A mask makes every sector differ from one write to the next. Without it, a torn write could
// supply just the sectors that an earlier torn write lacked, and bring back a version that was lost
// several crashes ago.
fn mask_for(stamp: Stamp) -> u64 { splitmix.mix(u64(stamp.writer) +% u64(stamp.position)) }

// Applies the mask, or takes it off again.
simd fn scramble(edit payload: Payload, mask: u64) {
  claim is_scrambled(payload, old payload, mask)

  for at in 0..cell_size by 8 {
    invariant every i in at..cell_size { payload[i] == (old payload)[i] }
    invariant every word in 0..at / 8 {
      payload.load_le64(8 * word) == (old payload).load_le64(8 * word) ^ mask
    }

    payload.store_le64(at, payload.load_le64(at) ^ mask)
  }
}

// Pads and scrambles the payload in one pass, and puts it in the block.
simd fn store_scrambled(edit block: Block, payload: [u8], mask: u64) {
  require payload.size <= cell_size

  var row = [u8(0); 64]
  for at in 0..row.size by 8 { row.store_le64(at, mask) }
  for at in 0..block_size by row.size { block[at..at + row.size].copy_from(row) }
  words = payload.size / 8
  for i in 0..words {
    block.store_le64(header_size + 8 * i, payload.load_le64(8 * i) ^ mask)
  }

  if 8 * words < payload.size {
    block.store_le64(header_size + 8 * words, payload[8 * words..].load_le64_padded() ^ mask)
  }
}

// The version of the copy at this address, or 0 if it doesn't count. Nor does one that was written
// in the power-up `without`.
spec fn version_at(image: [Block], address: u32, method: Method, without: u64?) -> Int {
  block = image.get(address) else return 0
  stamp = stamp_in(block, address) else return 0
  if stamp.kind == :data or method == :xxh64 and method_of(block) != :xxh64 { return 0 }
  if without is some(power_up) and power_up_of(block, stamp) == power_up { return 0 }
  stamp.position
}

// The copy with the highest version among the first `count`, or the first of them in a tie.
spec fn newest_copy(
  image: [Block],
  cell: CellNumber,
  method: Method,
  count: Int,
  without: u64?,
) -> CopyNumber {
  require count <= copies
  claim every other in 0..count {
    version_at(image, address_of(cell, other), method, without)
      <= version_at(image, address_of(cell, result), method, without)
  }

  claim every other in 0..result {
    version_at(image, address_of(cell, other), method, without)
      < version_at(image, address_of(cell, result), method, without)
  }

  if count <= 1 { return 0 }
  best = newest_copy(image, cell, method, count - 1, without)
  is_newer = version_at(image, address_of(cell, count - 1), method, without)
    > version_at(image, address_of(cell, best), method, without)
  if is_newer { count - 1 } else { best }
}

// Says that `contents` and `version` are those of the newest among the first `count` copies.
spec fn is_newest(
  contents: Contents?,
  version: Int,
  image: [Block],
  cell: CellNumber,
  method: Method,
  count: Int,
) -> Bool {
  require count <= copies

  address = address_of(cell, newest_copy(image, cell, method, count, without: none))
  if version != version_at(image, address, method, without: none) { return false }
  found = contents else return version == 0
  block = image.get(address) else return false
  stamp = stamp_in(block, address) else return false
  version > 0
    and found.kind == stamp.kind
    and found.owner == stamp.owner
    and is_scrambled(found.payload, block[header_size..power_up_at], mask_for(stamp))
}

spec fn is_scrambled(a: [u8], b: [u8], mask: u64) -> Bool {
  a.size == b.size == cell_size
    and every word in 0..cell_size / 8 { a.load_le64(8 * word) == b.load_le64(8 * word) ^ mask }
}

// However many mounts have saved a cell since power-up, the next one keeps the copy that counted
// then. `save` claims what this requires of them, as long as each of them kept that copy too.
pub proof fn every_mount_keeps_the_same_copy(
  at_power_up: [Block],
  now: [Block],
  cell: CellNumber,
  method: Method,
  power_up: u64,
) {
  spec kept = newest_copy(at_power_up, cell, method, copies, without: none)

  // The number hasn't been used before.
  require every other in 0..copies { not names(at_power_up, address_of(cell, other), power_up) }
  require every other in 0..copies {
    address = address_of(cell, other)
    now.get(address) == at_power_up.get(address) or other != kept and names(now, address, power_up)
  }

  claim newest_copy(now, cell, method, copies, without: power_up) == kept
}

// Says that the block at this address is intact, and names that power-up.
spec fn names(image: [Block], address: u32, power_up: u64) -> Bool {
  image.get(address) is some(block)
    and stamp_in(block, address) is some(stamp)
    and power_up_of(block, stamp) == power_up
}

// Whatever a crash does to the copies that a mount may write, the cell doesn't go back in time.
// The copy that then counts is the kept one, or one that has changed and has no lower version.
pub proof fn a_crash_brings_back_no_older_copy(
  before: [Block],
  after: [Block],
  cell: CellNumber,
  method: Method,
) {
  spec kept = address_of(cell, newest_copy(before, cell, method, copies, without: none))
  spec newest = address_of(cell, newest_copy(after, cell, method, copies, without: none))

  require after.get(kept) == before.get(kept)

  claim version_at(after, newest, method, without: none)
    >= version_at(before, kept, method, without: none)
  claim newest == kept or after.get(newest) != before.get(newest)
}
