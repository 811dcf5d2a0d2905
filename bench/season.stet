// Records a rally season to a 1 GB simulated card, and ends each stage with a power cut. This is
// the load that the package is tuned on. Its arguments are how many stages to record, and `check`
// to compare every byte that's salvaged with what was recorded.

import backptr { File, Volume }
import random
import ../card { Card, block_size }
import ../simulated_card { SimulatedCard }
import ../support/seeded_random { SeededRandom }

const card_size = 1_000_000_000
const frame_sizes = [64, 16, 128, 24, 512, 40, 96, 16, 144, 32, 80, 48]
const rounds = 30_000
const rounds_per_flush = 100
const scan_steps = 4
const read_size = 64 << 10

// The telemetry is a loop of noise, and each file starts at a different place in it.
const tape_size = 8191

data Usage {}
data WrongData { name: Text, offset: Size }

Usage is Shown {
  fn text(self) -> Text { "usage: season [STAGES [check]]" }
}

type Season {
  tape: List<u8>,
  checks_bytes: Bool,
  oldest: Size = 0,  // Files are numbered through the season, and those before this are deleted.
  salvaged: Size = 0,
  lost: Size = 0,
}

type Channel { file: File, frame_size: Size, at: Size }

fn name_of(number: Size) -> Text {
  "stage-{number / frame_sizes.size}/channel-{number % frame_sizes.size}"
}

fn tape_position(number: Size, offset: Size) -> Size { (number * 677 + offset) % tape_size }

fn Season.salvage(edit self, edit volume: Volume, number: Size) {
  name = name_of(number)
  file = volume.find(name) else return
  size = volume.size(file)
  var at = 0
  while at < size {
    for piece in volume.salvage(file, at, read_size) {
      match piece {
        :bytes(bytes) => {
          if @checks_bytes and not @tape[tape_position(number, at)..].starts_with(bytes) {
            fail WrongData { name, offset: at }
          }

          @salvaged += bytes.size
          at += bytes.size
        }
        :hole(hole_size) => {
          @lost += hole_size
          at += hole_size
        }
      }
    }
  }
}

fn Season.make_room(edit self, edit volume: Volume) {
  _ = volume.list()  // Or it would take a deletion to learn that there's room already.
  while volume.free_bytes() < rounds * frame_sizes.sum() + frame_sizes.size * block_size {
    if volume.find(name_of(@oldest)) is some(file) { volume.delete(file) }
    @oldest += 1
  }
}

fn Season.record(self, edit volume: Volume, first: Size) {
  var channels = List<Channel>()
  for i, frame_size in frame_sizes {
    file = volume.create(name_of(first + i))
    channels.push(Channel { file, frame_size, at: tape_position(first + i, 0) })
  }

  for round in 1..=rounds {
    for edit channel in channels {
      end = channel.at + channel.frame_size
      volume.append(channel.file, @tape[channel.at..end])
      channel.at = if end < tape_size { end } else { end - tape_size }
    }

    if round % rounds_per_flush == 0 {
      volume.flush()
      _ = volume.scan(scan_steps)
    }
  }
}

fn Season.run_stage(edit self, stage: Size) {
  var volume = Volume.mount()
  first = stage * frame_sizes.size
  for number in max(first - frame_sizes.size, 0)..first { @salvage(edit volume, number) }
  @make_room(edit volume)
  @record(edit volume, first)
}

fn main() {
  (stages, checks_bytes) = match Env.args() {
    [] => (80, false)
    [count] => (count.to_int() else fail Usage {}, false)
    [count, "check"] => (count.to_int() else fail Usage {}, true)
    else => fail Usage {}
  }

  var rng = random.new(1)
  tape = rng.bytes(tape_size).repeat(2 + read_size.ceil_div(tape_size))
  var season = Season { tape, checks_bytes }
  var flash = SimulatedCard.new(card_size / block_size, seed: 1)
  with Random = SeededRandom { rng } {
    with Card = edit flash { _ = Volume.format() }
    flash.settle()
    for stage in 0..stages {
      with Card = edit flash { season.run_stage(stage) }
      flash.cut_power()
    }
  }

  Console.print("{season.salvaged} bytes salvaged, {season.lost} in holes")
  Console.print("{season.oldest} files deleted, {flash.reads} reads, {flash.writes} writes")
}
