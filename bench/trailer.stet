// Records 480 MB to a 1 GB card, and cuts off an 8-byte trailer after every frame. It prints how
// many writes that took. Its arguments are the frame's size, and `rescue` to record during one.

import backptr { Report, Volume }
import ../card { Card, block_size }
import ../simulated_card { SimulatedCard }
import ../support/recording { finish_rescue, prepare }

const total_size = 480_000_000
const trailer_size = 8

data Usage {}

Usage is Shown {
  fn text(self) -> Text { "usage: trailer FRAME_SIZE [rescue]" }
}

fn with_trailer(number: Size, frame_size: Size) -> List<u8> {
  var bytes = List.filled(frame_size, u8.wrap(number))
  bytes.store_le64(0, u64(number))
  bytes + [u8(0xee); trailer_size][..]
}

fn main() {
  (frame_size, is_rescuing) = match Env.args() {
    [size] => (size.to_int() else fail Usage {}, false)
    [size, "rescue"] => (size.to_int() else fail Usage {}, true)
    else => fail Usage {}
  }

  frames = total_size / frame_size
  var flash = SimulatedCard.new(1_000_000_000 / block_size, seed: 1)
  prepare(edit flash)
  gps = with Card = edit flash {
    var volume = Volume.mount()
    if is_rescuing { volume.begin_rescue() }
    file = volume.create("gps")
    start = Clock.monotonic()
    for number in 0..frames {
      volume.append(file, with_trailer(number, frame_size))
      volume.shorten(file, volume.size(file) - trailer_size)
    }

    Log.line("{frames} frames took {(Clock.monotonic() - start).ms()} ms")
    file
  }

  Console.print("{flash.writes}")
  flash.settle()
  flash.cut_power()
  with Card = edit flash {
    var volume = Volume.mount()
    volume.begin_rescue()
    if finish_rescue(edit volume) != (Report {}) { panic("the rescue found something") }
    if volume.size(gps) != frames * frame_size { panic("the file has the wrong size") }
    for number in 0..frames {
      frame = volume.read(gps, number * frame_size, frame_size)
      if frame != with_trailer(number, frame_size)[..frame_size] { panic("a wrong frame was read") }
    }
  }
}
