// Loses a 500 MB file on a 1 GB card, and counts the blocks that are read before the next stage's
// first append returns. Then it compares the rescue with one that has the card to itself.

import backptr { File, Report, Volume }
import xxh
import ../card { Card, block_size }
import ../core/layout { Layout }
import ../simulated_card { SimulatedCard }
import ../support/recording { finish_rescue, prepare }

const block_count = 1_000_000_000 / block_size
const big_size = 500_000_000
const piece_size = 1_000_000

fn lose_big(edit flash: SimulatedCard) -> File {
  prepare(edit flash)
  big = with Card = edit flash {
    var volume = Volume.mount(), bytes = List.filled(big_size, u8(0))
    for at in 0..big_size by 8 { bytes.store_le64(at, u64(at)) }
    file = volume.create("big")
    volume.append(file, bytes)
    volume.flush()
    file
  }

  layout = Layout.of(block_count, block_count / 128) else panic("the slots fit")
  flash.cut_power_with(at => if at < 4 * layout.slot_cell(0) { :lost } else { :saved })
  big
}

// Returns the report, and a hash of all that `big` then has.
fn rescued(records_next: Bool) -> (Report, u64) {
  var flash = SimulatedCard.new(block_count, seed: 1, cache_size: 1_000_000)
  big = lose_big(edit flash)
  before = flash.reads
  var volume = with Card = edit flash { Volume.mount() }
  volume.begin_rescue()
  if records_next {
    with Card = edit flash { volume.append(volume.create("next"), [u8(1); 1000]) }
    Console.print("{flash.reads - before}")
  }

  with Card = edit flash {
    report = finish_rescue(edit volume)
    var hash: u64 = 0
    for at in 0..big_size by piece_size { hash = xxh.xxh64(volume.read(big, at, piece_size), hash) }
    if volume.size(big) != big_size { panic("the file isn't all there") }
    (report, hash)
  }
}

fn main() {
  if rescued(records_next: true) != rescued(records_next: false) {
    panic("recording changed what the rescue brought back")
  }
}
