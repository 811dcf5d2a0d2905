// A recorder whose Random gives the same values at every power-up.

import random
import ../backptr { File, Volume }
import ../card { Card }
import ../simulated_card { SimulatedCard }
import ./counting_random { CountingRandom }
import ./kit { first_data_block }

with Card = SimulatedCard.new(1000, seed: 1, cache_size: 10_000)

fn format() {
  with Random = CountingRandom {} { _ = Volume.format(slots: 32) }
}

fn replace_file(edit volume: Volume, name: Str, data: [u8]) -> File {
  if volume.find(name) is some(earlier) { volume.delete(earlier) }
  file = volume.create(name)
  volume.append(file, data)
  file
}

fn record_stage(data: [u8]) -> File {
  with Random = CountingRandom {} {
    var volume = Volume.mount()
    gps = replace_file(edit volume, "gps", data)
    volume.flush()
    gps
  }
}

test "a crash doesn't give a file its deleted namesake's bytes" {
  format()
  Card.settle_and_cut()
  first = record_stage("old stage")
  Card.settle_and_cut()
  second = record_stage("new stage, longer")
  Card.cut_power_with(at => if at == first_data_block { :lost } else { :saved })

  var volume = Volume.mount()
  expect volume.salvage(second) == [:hole(17)]
  expect volume.salvage(first) fails :missing
}

test "a format doesn't bring back the files of one whose label was lost" {
  with Random = CountingRandom {} {
    var volume = Volume.format(slots: 32)
    _ = volume.create("gps")
  }

  Card.cut_power_with(at => if at < 4 { :lost } else { :saved })
  format()
  var volume = Volume.mount()
  expect volume.list().is_empty()
}

data Recording { name: Text, data: List<u8> }

// Returns how many bytes could be read.
fn check_own_bytes(recordings: Map<File, Recording>) -> Size {
  var volume = Volume.mount(), bytes_read = 0
  for file, recording in recordings {
    if volume.find(recording.name) != file {
      expect volume.salvage(file) fails :missing
      continue
    }

    var at = 0
    for piece in volume.salvage(file) {
      match piece {
        :bytes(bytes) => {
          expect recording.data[at..].starts_with(bytes)
          at += bytes.size
          bytes_read += bytes.size
        }
        :hole(size) => at += size
      }
    }
  }

  bytes_read
}

test "files that are replaced through 200 power-ups keep their bytes and their handles apart" {
  format()
  Card.settle()
  var rng = random.new(each(1..=3)), recordings = Map<File, Recording>(), bytes_read = 0
  var names: List<Text> = ["gps", "engine", "brakes"]
  for power_up in 1..=200 {
    expect Card.power_up() == power_up
    rng.shuffle(edit names)

    // The format has had the first power-up's first two ids.
    with Random = CountingRandom { drawn: if power_up == 1 { 2 } else { 0 } } {
      var volume = Volume.mount()
      for name in names[..1 + rng.below(3)] {
        data = rng.bytes(1 + rng.below(10_000))
        file = replace_file(edit volume, name, data)
        expect not recordings.has(file)
        recordings[file] = Recording { name, data }
      }

      volume.flush()
    }

    Card.cut_power()
    bytes_read += check_own_bytes(recordings)
  }

  expect bytes_read > 0
}
