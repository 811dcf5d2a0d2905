// core/store.stet as it was before tuning, without its comments and claims.

import ./cells { Cells }
import ./layout { Layout }
import ./pool { Pool }
import ./stamp { Id }

const extent_spacing = 256

pub data Store {
  layout: Layout,
  cells: Cells,
  slots: Pool,
  blocks: Pool,
  next_to_check: u32,
  is_current: Bool = false,  // See Volume.mount_as_current.
}

pub fn Store.new(layout: Layout, take cells: Cells) -> Store {
  Store {
    layout,
    cells,
    slots: Pool.new(0, layout.slot_count, spacing: 1),
    next_to_check: layout.data_start(),
    blocks: Pool.new(layout.data_start(), layout.block_count, extent_spacing),
  }
}

pub fn new_id() -> Id { Id(Random.bytes(8).load_le64(0)) }
