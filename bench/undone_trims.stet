// Counts the seeds for which an ordinary cut undoes a shortening that the card had saved, after 2,
// 20 and 100 more flushes.

import backptr { Volume }
import random
import ../card { Card }
import ../simulated_card { SimulatedCard }
import ../support/recording { finish_rescue, is_start_of, prepare }

const seeds = 2000
const kept_size = 4992
const frame_size = 640

fn is_undone(seed: Int, recorded: [u8], appended: [u8]) -> Bool {
  var flash = SimulatedCard.new(1000, seed, cache_size: 10_000)
  prepare(edit flash, slots: 32)
  gps = with Card = edit flash {
    var volume = Volume.mount()
    file = volume.create("gps")
    volume.append(file, recorded)
    volume.flush()
    file
  }

  flash.settle()
  flash.cut_power()
  var volume = with Card = edit flash { Volume.mount() }
  with Card = edit flash { volume.shorten(gps, kept_size) }
  flash.settle()
  with Card = edit flash {
    for frame in appended.chunks(frame_size) {
      volume.append(gps, frame)
      volume.flush()
    }
  }

  flash.cut_power()
  with Card = edit flash {
    volume = Volume.mount()
    volume.begin_rescue()
    _ = finish_rescue(edit volume)
    if volume.read(gps, 0, kept_size) != recorded[..kept_size] { panic("a kept byte was lost") }
    if is_start_of(volume.salvage(gps), recorded[..kept_size] + appended) { return false }
    if volume.size(gps) != recorded.size or not is_start_of(volume.salvage(gps), recorded) {
      panic("the file is neither as it was nor as it became")
    }

    true
  }
}

fn main() {
  var rng = random.new(1)
  recorded = rng.bytes(20_000)
  for flushes in [2, 20, 100] {
    appended = rng.bytes(flushes * frame_size)
    var undone = 0
    for seed in 0..seeds { undone += Int(is_undone(seed, recorded, appended)) }
    Console.print("{undone}")
  }
}
