// What the tests share. Their card has 1,000 blocks and 32 slots, unless they say otherwise.

import random
import ../backptr { File, Volume }
import ../card { Block, Card, block_size }
import ../core/cells { Cells }
import ../core/layout { Layout, decode_label, label_cell, label_method }
import ../core/stamp { Id }
import ../simulated_card { Fate, SimulatedCard }
import ../support/recording { prepare }

pub const block_bytes = 4056

// The label is in blocks 0 to 3, the one page in 4 to 7, and the records come next.
pub const first_record_block = 8
pub const first_data_block = first_record_block + 4 * 32
pub const data_blocks = 1000 - first_data_block

// Its cache is large enough that it saves nothing by itself.
pub fn formatted_card(slots: u32 = 32, blocks: u32 = 1000) -> SimulatedCard {
  var flash = SimulatedCard.new(blocks, seed: 1, cache_size: 10_000)
  prepare(edit flash, slots)
  flash
}

pub fn noise(size: Size, seed: Int = 0) -> List<u8> {
  var rng = random.new(seed)
  rng.bytes(size)
}

pub fn saved_if(is_saved: Bool) -> Fate {
  if is_saved { :saved } else { :lost }
}

pub fn only_data(address: u32) -> Fate { saved_if(address >= first_data_block) }
pub fn all_but_the_page(address: u32) -> Fate { saved_if(address >= first_record_block) }

pub fn all_but_the_slots(address: u32) -> Fate {
  saved_if(not first_record_block <= address < first_data_block)
}

pub fn block_at(address: Int) -> Block {
  var block: Block = [0; block_size]
  Card.read(u32(address), edit block)
  block
}

// Creates a file with that data, and flushes it.
pub fn record(edit volume: Volume, name: Str, data: [u8]) -> File {
  file = volume.create(name)
  volume.append(file, data)
  volume.flush()
  file
}

// Returns the card's directory and its layout.
pub fn read_label() -> (Id, Layout) {
  var cells = Cells.new(Id(0))
  label = cells.load(label_cell, label_method) else panic("the card is formatted")
  (label.owner, decode_label(label.payload) else panic("a label can be decoded"))
}

// Returns the candidates that belong to the same directory page as the name.
pub fn on_page_of(name: Str, candidates: [Text]) -> List<Text> {
  (directory, layout) = read_label()
  page = layout.page_for(name, directory)
  candidates.filter(other => layout.page_for(other, directory) == page)
}

// Returns a name whose page isn't the one that `other` belongs to.
pub fn apart_from(other: Str) -> Text {
  candidates = List.filled_by(20, n => "stage {n}")
  same = on_page_of(other, candidates)
  candidates.first_where(name => not same.has(name)) else panic("there are two pages")
}
