// Records a rally stage's telemetry to a simulated card, cuts the power, and checks every byte
// that's left. Its arguments are how many megabytes to record, and a seed for the card's
// misbehaviour.

import backptr { Volume }
import splitmix
import ../card { Card, block_size }
import ../simulated_card { SimulatedCard }

const channels: List<Text> = ["engine", "gps", "suspension"]
const frame_size = 64
const ticks_per_flush = 1000
const read_size = 1024 * frame_size

type Megabytes = Int where 1 <= it <= 1_000_000

data Usage {}
data WrongData { name: Text, offset: Size }

Usage is Shown {
  fn text(self) -> Text { "usage: demo [MEGABYTES [SEED]]" }
}

// Invents a frame: its tick, and then seven readings that no other frame has.
fn frame(channel: Size, tick: Size) -> [u8; frame_size] {
  var bytes = [u8(0); frame_size], state = splitmix.mix(u64(tick * channels.size + channel))
  bytes.store_le64(0, u64(tick))
  for at in 8..frame_size by 8 { bytes.store_le64(at, splitmix.next(edit state)) }
  bytes
}

// The recorder never gets to shut down, so its last frames aren't flushed.
fn record(ticks: Size) {
  var volume = Volume.format()
  files = channels.map(name => volume.create(name))
  for tick in 0..ticks {
    for channel, file in files { volume.append(file, frame(channel, tick)) }
    if tick % ticks_per_flush == 0 { volume.flush() }
  }
}

fn is_as_recorded(channel: Size, offset: Size, bytes: [u8]) -> Bool {
  var at = 0
  while at < bytes.size {
    expected = frame(channel, (offset + at) / frame_size)
    part = expected[(offset + at) % frame_size..].first_items(bytes.size - at)
    if not bytes[at..].starts_with(part) { return false }
    at += part.size
  }

  true
}

fn check_channel(edit volume: Volume, channel: Size, recorded: Size) {
  name = channels[channel]
  file = volume.find(name) else return Console.print("  {name}: lost")
  size = volume.size(file)
  var at = 0, lost = 0
  while at < size {
    for piece in volume.salvage(file, at, read_size) {
      match piece {
        :bytes(bytes) => {
          if not is_as_recorded(channel, at, bytes) { fail WrongData { name, offset: at } }
          at += bytes.size
        }
        :hole(hole_size) => {
          lost += hole_size
          at += hole_size
        }
      }
    }
  }

  intact = (size - lost).with_commas()
  cut = (recorded - size).with_commas()
  Console.print(
    "  {name}: {intact} bytes intact, {lost.with_commas()} in holes, {cut} cut off the end"
  )
}

fn check_card(recorded_each: Size) {
  start = Clock.monotonic()
  var volume = Volume.mount() catch :not_formatted {
    return Console.print("The card hadn't even saved its label, so nothing is left.")
  }

  for channel in 0..channels.size { check_channel(edit volume, channel, recorded_each) }
  Console.print("Read back with no wrong byte in {ms_since(start)} ms.")

  scan_start = Clock.monotonic()
  while not volume.scan(1000) {}
  Console.print(
    "The scan found {volume.free_bytes() / 1_000_000} MB free in {ms_since(scan_start)} ms."
  )
}

fn ms_since(start: MonotonicTime) -> Int { (Clock.monotonic() - start).ms() }

fn main() {
  numbers = Env.args().map(arg => arg.to_int() else fail Usage {})
  if numbers.size > 2 { fail Usage {} }
  megabytes = Megabytes.of(numbers.get(0) else 300) else fail Usage {}
  seed = numbers.get(1) else 1

  // The card is a quarter larger than the recording.
  ticks = megabytes * 1_000_000 / (frame_size * channels.size)
  var flash = SimulatedCard.new(u32(megabytes * 1_250_000 / block_size + 100), seed)
  start = Clock.monotonic()
  with Card = edit flash { record(ticks) }
  Console.print("Recorded {megabytes} MB in {frame_size}-byte frames in {ms_since(start)} ms.")

  Console.print("The power goes, with {flash.pending} writes pending.")
  flash.cut_power()
  with Card = edit flash { check_card(ticks * frame_size) }
}
