// Saves 90 stages on a 1 GB card, and after a power cut deletes the oldest until there's room for
// ten more. With the argument `rescue` it does that during a rescue, and records over the room.

import backptr { File, Report, Volume }
import ../card { Card, block_size }
import ../simulated_card { SimulatedCard }
import ../support/recording { finish_rescue, prepare }

const stage_count = 90
const stage_size = 10_000_000
const wanted_room = 100_000_000

fn stage(number: Size, size: Size = stage_size) -> List<u8> {
  var bytes = List.filled(size, u8(0))
  for at in 0..size by 8 { bytes.store_le64(at, u64((number << 32) + at)) }
  bytes
}

fn record(edit volume: Volume, number: Size, size: Size = stage_size) -> File {
  file = volume.create("stage-{number}")
  volume.append(file, stage(number, size))
  volume.flush()
  file
}

fn main() {
  is_rescuing = Env.args() is ["rescue"]
  var flash = SimulatedCard.new(1_000_000_000 / block_size, seed: 1), files = List<File>()
  prepare(edit flash)
  with Card = edit flash {
    var volume = Volume.mount()
    for number in 0..stage_count { files.push(record(edit volume, number)) }
  }

  flash.settle()
  flash.cut_power()
  with Card = edit flash {
    var volume = Volume.mount(), oldest = 0
    if is_rescuing { volume.begin_rescue() }
    while volume.free_bytes() < wanted_room and oldest < stage_count {
      volume.delete(files[oldest])
      oldest += 1
    }

    Console.print("{oldest} files deleted")
    if is_rescuing {
      next = record(edit volume, stage_count, wanted_room)
      if finish_rescue(edit volume) != (Report {}) { panic("the rescue found something") }
      if volume.read(next) != stage(stage_count, wanted_room) { panic("a wrong byte was read") }
    }

    for number in oldest..stage_count {
      if volume.read(files[number]) != stage(number) { panic("a wrong byte was read") }
    }
  }
}
