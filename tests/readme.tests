// The recorder and the trimming that README.md shows. test/readme.sh runs its first example.

import ../backptr { File, Volume }
import ../card { Card }
import ../simulated_card { SimulatedCard }
import ./kit { all_but_the_page, formatted_card, noise }
import ./rescue_kit { rescue }

fn record_stage(name: Str, frames: [Text]) {
  var volume = Volume.mount(), is_rescuing = true
  volume.begin_rescue()
  file = volume.create(name)
  for frame in frames {
    volume.append(file, frame)
    volume.flush()

    // There's idle time until the next frame.
    if is_rescuing and volume.rescue(steps: 20) is some(report) {
      is_rescuing = false
      for back in report.rescued { Console.print("{back.name} gained {back.gained} bytes") }
      for left in report.left_behind { Console.print("no room for {left}") }
    }
  }
}

test "the recorder gets back the stage that a crash lost, while it records the next"
    with Card = formatted_card() {
  record_stage("stage-1/gps", ["61.4978 N, 23.7610 E"])
  Card.cut_power_with(all_but_the_page)
  record_stage("stage-2/gps", List.filled(100, "61.4991 N, 23.7871 E"))

  var volume = Volume.mount()
  expect volume.list() == ["stage-1/gps", "stage-2/gps"]
  expect volume.read(try volume.find("stage-1/gps")) == "61.4978 N, 23.7610 E".bytes
}

fn trim_to_frames(edit volume: Volume, file: File, frame_size: Size) {
  size = volume.size(file)
  volume.shorten(file, size - size % frame_size)
}

test "frames stay in step through crashes, if the file is trimmed after each" (seed: u32) {
  var flash = SimulatedCard.new(200, seed, cache_size: 8)
  with Card = edit flash { _ = Volume.format() }
  flash.settle()
  frame = noise(64)
  for _ in 0..4 {
    with Card = edit flash {
      var volume = Volume.mount()
      _ = rescue(edit volume)
      gps = volume.find("gps") else volume.create("gps")
      trim_to_frames(edit volume, gps, frame.size)
      for _ in 0..300 { volume.append(gps, frame) }

      var at = 0
      for piece in volume.salvage(gps) {
        match piece {
          :hole(size) => at += size
          :bytes(bytes) => {
            expect bytes == List.filled_by(bytes.size, i => frame[(at + i) % frame.size])
            at += bytes.size
          }
        }
      }
    }

    flash.cut_power()
  }
}
