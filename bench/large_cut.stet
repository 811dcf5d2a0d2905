// Times a shortening that cuts all but a few bytes off a file with half of a 1 GB card. It prints
// the best of five in microseconds.

import backptr { Volume }
import ../card { Card, block_size }
import ../simulated_card { SimulatedCard }
import ../support/recording { prepare }

fn main() {
  var flash = SimulatedCard.new(1_000_000_000 / block_size, seed: 1), times = List<Int>()
  prepare(edit flash)
  frame = List.filled(1_000_000, u8(1))
  with Card = edit flash {
    var volume = Volume.mount()
    gps = volume.create("gps")
    for _ in 0..5 {
      for _ in 0..479 { volume.append(gps, frame) }
      start = Clock.monotonic()
      volume.shorten(gps, 100)
      times.push((Clock.monotonic() - start).micros())
    }
  }

  Console.print("{times.min() else panic("five were timed")}")
}
