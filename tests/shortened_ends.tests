// What a rescue makes of a file that's been shortened, before it or while it's under way.

import ../backptr { File, Report, Span, Volume }
import ../card { Card }
import ../simulated_card { SimulatedCard }
import ../support/recording { finish_rescue }
import ./kit {
  all_but_the_page, block_bytes, data_blocks, first_record_block, formatted_card, noise, only_data,
  record, saved_if,
}
import ./rescue_kit { found, longer, rescue }

with Card = formatted_card()

test "what was cut off doesn't come back" {
  var volume = Volume.mount()
  gps = volume.create("gps")
  volume.append(gps, noise(20_000))
  if each(false, true) { volume.flush() }
  size = each(0, 5000, 2 * block_bytes, 18_000)
  volume.shorten(gps, size)
  if each(false, true) {
    Card.settle_and_cut()
    volume = Volume.mount()
  }

  expect rescue(edit volume) == Report {} and volume.read(gps) == noise(20_000)[..size]
}

test "a lost file comes back as it was shortened" {
  var volume = Volume.mount()
  gps = volume.create("gps")
  volume.append(gps, noise(20_000))
  volume.shorten(gps, 5000)
  Card.cut_power_with(all_but_the_page)

  volume = Volume.mount()
  expect rescue(edit volume) == Report { rescued: [found("gps", 5000)] }
  expect volume.read(gps) == noise(20_000)[..5000]
}

test "what was appended after a shortening comes back, though it wasn't flushed" {
  var volume = Volume.mount()
  gps = record(edit volume, "gps", noise(20_000))
  if each(false, true) { volume = Volume.mount() }
  size = each(0, 5000, 2 * block_bytes)
  volume.shorten(gps, size)
  volume.append(gps, noise(10_000, 1))
  Card.settle_and_cut()

  volume = Volume.mount()
  expect rescue(edit volume) == Report { rescued: [longer("gps", 2 * block_bytes)] }
  Card.settle_and_cut()
  volume = Volume.mount()
  expect volume.read(gps) == noise(20_000)[..size] + noise(10_000, 1)[..2 * block_bytes]
}

test "if a crash loses a shortening, what was cut off isn't mixed with what replaced it" {
  var volume = Volume.mount()
  gps = record(edit volume, "gps", noise(20_000)[..block_bytes])
  volume.append(gps, noise(20_000)[block_bytes..2 * block_bytes])
  Card.settle()
  volume.shorten(gps, block_bytes)
  volume.append(gps, noise(20_000, 1))
  Card.cut_power_with(only_data)

  volume = Volume.mount()
  expect rescue(edit volume) == Report { rescued: [longer("gps", block_bytes)] }
  expect volume.read(gps) == noise(20_000)[..2 * block_bytes]
}

test "what was cut off stays gone if a crash loses the file's deletion" {
  var volume = Volume.mount()
  gps = record(edit volume, "gps", noise(20_000))
  size = each(0, 5000)
  volume.shorten(gps, size)
  Card.settle()
  volume.delete(gps)
  Card.cut_power_with(all_but_the_page)

  volume = Volume.mount()
  expect rescue(edit volume) == Report {} and volume.read(gps) == noise(20_000)[..size]
}

test "what was cut off stays gone if a crash loses the record that a later append began" {
  var volume = Volume.mount_with(record_capacity: 1)
  gps = record(edit volume, "gps", noise(20_000))
  volume.shorten(gps, 5000)
  Card.settle_and_cut()
  volume = Volume.mount_with(record_capacity: 1)
  volume.append(gps, "more")
  volume.flush()
  Card.cut_power_with(at => saved_if(at < first_record_block + 4))

  volume = Volume.mount_with(record_capacity: 1)
  expect rescue(edit volume) == Report {} and volume.read(gps) == noise(20_000)[..5000]
}

test "what was cut off stays gone if a second shortening is lost, and its slot reused"
    with Card = formatted_card(slots: 3, blocks: 40) {
  // The block of `engine` is in the way of `gps`, which so needs a second extent and record.
  var volume = Volume.mount_with(record_capacity: 1)
  gps = record(edit volume, "gps", noise(block_bytes))
  _ = record(edit volume, "engine", "x")
  volume.append(gps, noise(18 * block_bytes, 1))
  volume.shorten(gps, 18 * block_bytes)
  expect volume.create("tyres") fails :too_many_files
  Card.settle_and_cut()

  volume = Volume.mount_with(record_capacity: 1)
  volume.shorten(gps, 1)
  tyres = volume.create("tyres")
  Card.cut_power_with(at => saved_if(not first_record_block <= at < first_record_block + 4))

  volume = Volume.mount_with(record_capacity: 1)
  volume.delete(tyres)
  expect rescue(edit volume) == Report {} and volume.size(gps) == 16 * block_bytes
}

// Leaves `gps` with two of its five blocks.
fn SimulatedCard.cut_short(edit self) -> File {
  var volume = with Card = edit self { Volume.mount() }
  gps = with Card = edit self { record(edit volume, "gps", noise(2 * block_bytes)) }
  with Card = edit self { volume.append(gps, noise(3 * block_bytes, 1)) }
  @settle_and_cut()
  gps
}

test "a shortening gives up a lost end, at any point in a rescue" {
  gps = Card.cut_short()
  var volume = Volume.mount()
  if each(none, some(0), some(2), some(40), some(896)) is some(steps) {
    volume.begin_rescue()
    expect volume.rescue(steps) is none
  }

  volume.shorten(gps, 100)
  expect rescue(edit volume) == Report {} and volume.read(gps) == noise(2 * block_bytes)[..100]
  expect volume.free_bytes() == (data_blocks - 1) * block_bytes
}

test "the present size and a larger one give up nothing" {
  gps = Card.cut_short()
  var volume = Volume.mount()
  volume.begin_rescue()
  expect volume.scan(1000)
  volume.shorten(gps, 2 * block_bytes)
  expect volume.shorten(gps, 2 * block_bytes + 1) fails :past_end
  expect finish_rescue(edit volume) == Report { rescued: [longer("gps", 3 * block_bytes)] }
}

test "cutting off a hole doesn't free the lost bytes that it points to" {
  var volume = Volume.mount()
  holed = record(edit volume, "holed", noise(data_blocks * block_bytes))
  Card.settle()
  volume.shorten(holed, (data_blocks - 5) * block_bytes)
  gps = volume.create("gps")
  volume.append(gps, noise(5 * block_bytes, 1))
  Card.cut_power_with(at => saved_if(not first_record_block <= at < first_record_block + 4))

  volume = Volume.mount()
  volume.begin_rescue()
  _ = volume.rescue(each(0, 1, 2, 100))
  volume.shorten(holed, block_bytes)
  engine = record(edit volume, "engine", noise((data_blocks - 6) * block_bytes, 2))
  expect volume.append(engine, "x") fails :full
  expect finish_rescue(edit volume) == Report { rescued: [longer("gps", 5 * block_bytes)] }
  expect volume.read(gps) == noise(5 * block_bytes, 1)
}

test "a block that was taken before the rescue began, and is cut off, isn't left for a second one" {
  gps = Card.cut_short()
  var volume = Volume.mount()
  engine = volume.create("engine")
  volume.append(engine, "only in memory")
  volume.begin_rescue()
  expect volume.scan(1000)
  volume.shorten(engine, 0)
  expect finish_rescue(edit volume) == Report { rescued: [longer("gps", 2 * block_bytes)] }
  expect rescue(edit volume) == Report {}
  expect volume.read(gps) fails :hole(Span { offset: 2 * block_bytes, size: block_bytes })
}
