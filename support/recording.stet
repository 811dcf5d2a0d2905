// What both the tests and the benchmarks do with a recording. The package itself doesn't use this.

import backptr { Piece, Report, Volume }
import ../card { Card }
import ../simulated_card { SimulatedCard }

// Formats the card, lets it settle and cuts its power.
pub fn prepare(edit flash: SimulatedCard, slots: u32? = none) {
  with Card = edit flash { _ = Volume.format(slots) }
  flash.settle()
  flash.cut_power()
}

pub fn finish_rescue(edit volume: Volume) -> Report {
  loop {
    if volume.rescue(100) is some(report) { return report }
  }
}

// Says that, holes apart, the pieces are the start of what was written.
pub fn is_start_of(pieces: [Piece], written: [u8]) -> Bool {
  var at = 0
  for piece in pieces {
    match piece {
      :bytes(bytes) if written[at..].starts_with(bytes) => at += bytes.size
      :hole(size) if at + size <= written.size => at += size
      else => return false
    }
  }

  true
}
