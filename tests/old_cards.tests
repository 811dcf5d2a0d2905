// Cards that earlier versions of the package wrote, whose cells name no power-up.

import ../backptr { Report, Volume }
import ../card { Block, Card, block_size }
import ../simulated_card { SimulatedCard }
import ./counting_random { CountingRandom }
import ./plain/backptr as plain
import ./renumbered_card { RenumberedCard }
import ./rescue_kit { block_bytes, noise, rescue }

with Card = SimulatedCard.new(1000, seed: 1, cache_size: 10_000)

// The second version had the CRC, but not Card.power_up.
type Version = first | second

// The blocks that it wrote for the calls in `record_yesterday`, each after its address (u32).
const second_version: [u8] = embed "golden/second_version.bin"

fn record_yesterday(version: Version) {
  match version {
    :first => {
      var volume = plain.Volume.format(slots: 32)
      volume.append(volume.create("yesterday"), "saved")
      volume.flush()
    }
    :second => for entry in second_version.chunks(4 + block_size) {
      block: Block = copy entry[4..]
      Card.write(entry.load_le32(0), block)
    }
  }
}

fn SimulatedCard.restart(edit self) {
  @settle()
  @cut_power()
}

test "an earlier version's card mounts, reads and takes appends" {
  record_yesterday(each(Version.all))
  Card.restart()
  var volume = Volume.mount()
  yesterday = try volume.find("yesterday")
  volume.append(yesterday, "more")
  volume.flush()
  Card.restart()

  volume = Volume.mount()
  expect volume.read(yesterday) == "savedmore".bytes
}

test "an earlier version's card is safe to mount again, without being formatted" {
  record_yesterday(each(Version.all))
  Card.restart()

  // The padding at the end of the page's one copy mustn't be taken for this power-up's number.
  var page: Block = [0; block_size]
  Card.read(6, edit page)
  with Card = RenumberedCard { number: each(u64(0), page.load_le64(block_size - 8)) } {
    for n in 0..30 {
      var volume = Volume.mount()
      _ = volume.create("today {n}")
      volume.append(try volume.find("yesterday"), "more")
      volume.flush()
    }
  }

  Card.cut_power_with(_ => :torn)
  var volume = Volume.mount()
  expect volume.read(try volume.find("yesterday"), 0, 5) == "saved".bytes
}

test "a rescue doesn't give a file the end of a namesake that had all the same ids" {
  _ = plain.Volume.format(slots: 32)
  for seed, blocks in [5, 1] {
    Card.restart()
    with Random = CountingRandom {} {
      var volume = plain.Volume.mount()
      if volume.find("gps") is some(earlier) { volume.delete(earlier) }
      volume.append(volume.create("gps"), noise(blocks * block_bytes, seed))
      volume.flush()
    }
  }

  Card.restart()
  var volume = Volume.mount()
  expect rescue(edit volume) == Report {}
  expect volume.read(try volume.find("gps")) == noise(block_bytes, 1)
}
