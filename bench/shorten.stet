// Fills a 1 GB card with two files that grow together, shortens one of them in steps, and records
// over the room that it gave up.

import backptr { File, Volume }
import ../card { Card, block_size }
import ../simulated_card { SimulatedCard }
import ./frames { frame, frame_size }

const block_count = 1_000_000_000 / block_size
const steps = 100

// Appends a frame to each file in turn, until the card is full.
fn fill(edit volume: Volume, files: [(Size, File)]) {
  loop {
    for (number, file) in files {
      volume.append(file, frame(number, volume.size(file) / frame_size)) catch :full {
        return volume.flush()
      }
    }
  }
}

fn checked_frames(edit volume: Volume, file: File, number: Size) -> Size {
  count = volume.size(file) / frame_size
  for round in 0..count {
    if volume.read(file, round * frame_size, frame_size) != frame(number, round)[..] {
      panic("a wrong frame was read")
    }
  }

  count
}

fn main() {
  var flash = SimulatedCard.new(block_count, seed: 1)
  with Card = edit flash {
    var volume = Volume.format()
    gps = volume.create("gps")
    engine = volume.create("engine")
    fill(edit volume, [(0, gps), (1, engine)])

    size = volume.size(gps)
    start = Clock.monotonic()
    for step in reverse 1..steps { volume.shorten(gps, size * step / steps) }
    volume.shorten(gps, 1000 * frame_size)
    Log.line("{steps} shortenings took {(Clock.monotonic() - start).ms()} ms")

    fill(edit volume, [(1, engine)])
    volume = Volume.mount()
    Console.print("{checked_frames(edit volume, gps, 0)} frames kept")
    Console.print("{checked_frames(edit volume, engine, 1)} frames in the other file")
  }
}
