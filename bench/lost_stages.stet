// Records a stage with a flush after each frame, cuts the power and rescues it, for 5,000 seeds. It
// prints how many of the stages didn't come back.

import backptr { Volume }
import random
import ../card { Card }
import ../simulated_card { SimulatedCard }
import ../support/recording { finish_rescue, is_start_of, prepare }

const frame_size = 64

fn is_lost(seed: Int, recorded: [u8]) -> Bool {
  var flash = SimulatedCard.new(3000, seed)
  prepare(edit flash)
  gps = with Card = edit flash {
    var volume = Volume.mount()
    file = volume.create("gps")
    for frame in recorded.chunks(frame_size) {
      volume.append(file, frame)
      volume.flush()
    }

    file
  }

  flash.cut_power()
  with Card = edit flash {
    var volume = Volume.mount()
    volume.begin_rescue()
    _ = finish_rescue(edit volume)
    if volume.list().size != 1 or volume.size(gps) == 0 { return true }
    if not is_start_of(volume.salvage(gps), recorded) { panic("a wrong byte was read") }
    false
  }
}

fn main() {
  var rng = random.new(1), lost = 0
  recorded = rng.bytes(10_000 * frame_size)
  for seed in 0..5000 { lost += Int(is_lost(seed, recorded)) }
  Console.print("{lost} stages lost")
}
