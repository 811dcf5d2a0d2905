// Fills a 1 GB card in one power-up, loses most of what says where it all is, and rescues it.

import backptr { File, Volume }
import ../card { Card, block_size }
import ../core/layout { Layout }
import ../simulated_card { SimulatedCard }
import ../support/recording { finish_rescue }
import ./frames { frame, frame_size }

const block_count = 1_000_000_000 / block_size
const slots = 1900
const file_count = 1800

// Records until the card is full. It saves nothing after the first half of the files are created.
fn record(edit flash: SimulatedCard) -> List<File> {
  var volume = with Card = edit flash { Volume.format(slots) }, files = List<File>()
  for number in 0..file_count {
    if number == file_count / 2 { flash.settle() }
    files.push(with Card = edit flash { volume.create("channel-{number}") })
  }

  with Card = edit flash {
    var round = 0
    loop {
      for number, file in files {
        volume.append(file, frame(number, round)) catch :full { return files }
      }

      round += 1
    }
  }
}

fn checked_size(edit volume: Volume, file: File, number: Size) -> Size {
  bytes = volume.read(file)
  for round in 0..bytes.size / frame_size {
    if bytes.chunk(round, frame_size) != frame(number, round) { panic("a wrong frame was read") }
  }

  bytes.size
}

fn main() {
  var flash = SimulatedCard.new(block_count, seed: 1, cache_size: 2 * block_count)
  files = record(edit flash)
  layout = Layout.of(block_count, slots) else panic("the slots fit")
  flash.cut_power_with(at => if at < 4 * layout.slot_cell(0) { :lost } else { :saved })

  with Card = edit flash {
    var volume = Volume.mount()
    start = Clock.monotonic()
    volume.begin_rescue()
    report = finish_rescue(edit volume)
    Log.line("the rescue took {(Clock.monotonic() - start).ms()} ms")
    lost = report.rescued.count(file => file.was_lost)
    Console.print(
      "{report.rescued.size} files rescued, {lost} of them lost whole, {report.left_behind.size} left behind"
    )

    var size = 0
    for number, file in files { size += checked_size(edit volume, file, number) }
    Console.print("{size} bytes read, {volume.free_bytes()} free")
  }
}
