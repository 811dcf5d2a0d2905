// One mount's view of the card: its layout, its cells, and who holds each slot and block.

import xxh
import ../card { Block, Card, block_size, card_holds }
import ./cells { Cells }
import ./layout { Layout }
import ./pool { Owner, Pool }
import ./stamp { Id, Stamp, read_stamp, stamp_in }

// A new extent is given room to grow to about a megabyte before it meets another.
pub const extent_spacing = 256

pub data Store {
  layout: Layout,
  cells: Cells,
  slots: Pool,
  blocks: Pool,
  next_to_check: u32,        // The scan has dealt with the data blocks before this one.
  reserved: List<u32> = [],  // The blocks for the append that's under way. It's reused for speed.
}

pub fn Store.new(layout: Layout, take cells: Cells) -> Store {
  Store {
    layout,
    cells,
    slots: Pool.new(0, layout.slot_count, spacing: 1),
    next_to_check: layout.data_start(),
    blocks: Pool.new(layout.data_start(), layout.block_count, extent_spacing),
  }
}

// Returns the next block that files point to and whose stamp is unread, and moves on past it.
pub fn Store.next_unchecked_block(edit self) -> u32? {
  found = @blocks.next_unchecked(@next_to_check)
  @next_to_check = if found is some(address) { address + 1 } else { @layout.block_count }
  found
}

pub fn Store.has_checked_all_blocks(self) -> Bool { @next_to_check == @layout.block_count }

// Says that no file but the `shrinking` one has lost a slot or a block since `earlier`.
pub spec fn Store.keeps_places_of(self, earlier: Store, shrinking: Owner?) -> Bool {
  @slots.keeps_places_of(earlier.slots, shrinking)
    and @blocks.keeps_places_of(earlier.blocks, shrinking)
}

// Reads a block from the card, just for its stamp.
pub fn stamp_on_card(address: u32) -> Stamp? {
  claim every image: List<Block> {
    if succeeds and card_holds(image) {
      image.get(address) is some(block) and result == stamp_in(block, address)
    }
  }

  var block: Block = [0; block_size]
  Card.read(address, edit block)
  read_stamp(edit block, address)
}

// Ids aren't counted. A counter on the card could be set back by a crash, and would then give a new
// file the id that's still stamped on a lost file's blocks.
//
// Random tells ids apart within a power-up, and the power-up's number does between them. They're
// hashed together since both may be counters, whose sums and XORs would repeat.
pub fn new_id() -> Id {
  Id(xxh.xxh64(concat([Card.power_up().le_bytes(), Random.bytes(8)])))
}
