// Cards that earlier versions of the package wrote.

import ../backptr { Report, Volume }
import ../card { Block, Card, block_size }
import ../simulated_card { SimulatedCard }
import ../support/recording { finish_rescue }
import ./counting_random { CountingRandom }
import ./kit { all_but_the_page, block_at, block_bytes, noise, on_page_of, record, saved_if }
import ./plain/backptr as plain
import ./renumbered_card { RenumberedCard }
import ./rescue_kit { found, rescue }

with Card = SimulatedCard.new(1000, seed: 1, cache_size: 10_000)

// The second version had the CRC, but not Card.power_up. The third had that, but no rescue.
type Version = first | second | third

// The blocks that they wrote for the calls in `record_yesterday`, each after its address (u32).
const second_version: [u8] = embed "golden/second_version.bin"

// In its next power-up, this one also created `gps`, appended 20,000 bytes, flushed and deleted it.
const third_version: [u8] = embed "golden/third_version.bin"

fn record_yesterday(version: Version) {
  match version {
    :first => {
      var volume = plain.Volume.format(slots: 32)
      volume.append(volume.create("yesterday"), "saved")
      volume.flush()
    }
    :second | :third => {
      image = if version == :second { second_version } else { third_version }
      for entry in image.chunks(4 + block_size) {
        block: Block = copy entry[4..]
        Card.write(entry.load_le32(0), block)
      }
    }
  }
}

test "an earlier version's card mounts, reads and takes appends" {
  record_yesterday(each(Version.all))
  Card.settle_and_cut()
  var volume = Volume.mount()
  yesterday = try volume.find("yesterday")
  volume.append(yesterday, "more")
  volume.flush()
  Card.settle_and_cut()

  volume = Volume.mount()
  expect volume.read(yesterday) == "savedmore".bytes
}

test "an earlier version's card is safe to mount again, without being formatted" {
  // These name no power-up in their cells.
  record_yesterday(each(Version.first, Version.second))
  Card.settle_and_cut()

  // The padding at the end of the page's one copy mustn't be taken for this power-up's number.
  page = block_at(6)
  with Card = RenumberedCard { number: each(u64(0), page.load_le64(block_size - 8)) } {
    for n in 0..30 {
      var volume = Volume.mount()
      _ = volume.create("today {n}")
      volume.append(try volume.find("yesterday"), "more")
      volume.flush()
    }
  }

  Card.cut_power_with(_ => :torn)
  var volume = Volume.mount()
  expect volume.read(try volume.find("yesterday"), 0, 5) == "saved".bytes
}

test "a rescue doesn't give a file the end of a namesake that had all the same ids" {
  _ = plain.Volume.format(slots: 32)
  for seed, blocks in [5, 1] {
    Card.settle_and_cut()
    with Random = CountingRandom {} {
      var volume = plain.Volume.mount()
      if volume.find("gps") is some(earlier) { volume.delete(earlier) }
      volume.append(volume.create("gps"), noise(blocks * block_bytes, seed))
      volume.flush()
    }
  }

  Card.settle_and_cut()
  var volume = Volume.mount()
  expect rescue(edit volume) == Report {}
  expect volume.read(try volume.find("gps")) == noise(block_bytes, 1)
}

test "what the third version made and deleted stays gone" {
  record_yesterday(:third)
  Card.settle_and_cut()
  var volume = Volume.mount()
  expect rescue(edit volume) == Report {} and volume.list() == ["yesterday"]
}

test "a file that this version loses on an earlier one's card comes back" {
  record_yesterday(each(Version.all))
  Card.settle_and_cut()
  var volume = Volume.mount()
  today = record(edit volume, "today", noise(20_000))
  Card.cut_power_with(all_but_the_page)

  volume = Volume.mount()
  expect rescue(edit volume) == Report { rescued: [found("today", 20_000)] }
  expect volume.read(today) == noise(20_000)
}

test "a file of this version's that an earlier one has deleted stays gone" {
  if each(false, true) { record_yesterday(:first) } else { _ = plain.Volume.format(slots: 32) }
  Card.settle_and_cut()
  var volume = Volume.mount()
  files = ["engine", "gps"].map(name => record(edit volume, name, "saved"))
  Card.settle_and_cut()
  var earlier = plain.Volume.mount()
  earlier.delete(try earlier.find("gps"))
  Card.settle_and_cut()

  // This saves the page again, so it no longer shows who wrote it last.
  volume = Volume.mount()
  if each(false, true) { volume.delete(files[0]) }
  volume = Volume.mount()
  expect rescue(edit volume) == Report {} and volume.find("gps") is none
}

test "a file can be lost again after a rescue has moved it to an earlier version's page" {
  var earlier = plain.Volume.format(slots: 64)
  candidates = List.filled_by(20, n => "stage {n}")
  name = try candidates.first_where(name => on_page_of(name, ["{name}~1"]).is_empty())
  _ = earlier.create(on_page_of("{name}~1", List.filled_by(20, n => "lap {n}"))[0])
  Card.settle_and_cut()

  // The two pages are in blocks 4 to 11.
  var volume = Volume.mount()
  _ = record(edit volume, name, "lost")
  Card.cut_power_with(at => saved_if(at >= 12))
  volume = Volume.mount()
  volume.begin_rescue()
  _ = volume.create(name)
  Card.settle()
  expect finish_rescue(edit volume) == Report { rescued: [found("{name}~1", 4)] }
  Card.cut_power_with(at => saved_if(at >= 12))

  volume = Volume.mount()
  expect rescue(edit volume) == Report { rescued: [found("{name}~1", 4)] }
}

test "an earlier version's file is shortened, and what was cut off isn't rescued" {
  record_yesterday(each(Version.all))
  Card.settle_and_cut()
  var volume = Volume.mount()
  yesterday = try volume.find("yesterday")
  volume.shorten(yesterday, 4)
  Card.settle_and_cut()

  volume = Volume.mount()
  expect rescue(edit volume) == Report {} and volume.read(yesterday) == "save".bytes
}

test "the first version reads a file that's been shortened and appended to" {
  record_yesterday(:first)
  Card.settle_and_cut()
  var volume = Volume.mount()
  yesterday = try volume.find("yesterday")
  volume.shorten(yesterday, 4)
  volume.append(yesterday, "s")
  volume.flush()
  Card.settle_and_cut()

  var earlier = plain.Volume.mount()
  expect earlier.read(try earlier.find("yesterday")) == "saves".bytes
}
