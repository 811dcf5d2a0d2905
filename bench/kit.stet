// What the programs in this folder share.

import backptr { Report, Volume }
import ../card { Card }
import ../simulated_card { SimulatedCard }

// Formats the card, lets it settle and cuts its power.
pub fn prepare(edit flash: SimulatedCard, slots: u32? = none) {
  with Card = edit flash { _ = Volume.format(slots) }
  flash.settle()
  flash.cut_power()
}

pub fn finish_rescue(edit volume: Volume) -> Report {
  loop {
    if volume.rescue(100) is some(report) { return report }
  }
}
