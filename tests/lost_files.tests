// A rescue of the files that a crash has unlinked.

import ../backptr { Report, Volume }
import ../card { Card, block_size }
import ../support/recording { finish_rescue }
import ./kit {
  all_but_the_page, block_bytes, first_data_block, first_record_block, formatted_card, noise,
  on_page_of, record, saved_if,
}
import ./rescue_kit { found, longer, rescue }

with Card = formatted_card()

test "a lost file comes back, and its old handle opens it" {
  var volume = Volume.mount()
  gps = record(edit volume, "gps", noise(20_000))
  Card.cut_power_with(all_but_the_page)

  volume = Volume.mount()
  expect volume.list().is_empty()
  expect rescue(edit volume) == Report { rescued: [found("gps", 20_000)] }
  expect volume.read(gps) == noise(20_000) and volume.find("gps") == gps
  expect rescue(edit volume) == Report {}

  Card.settle_and_cut()
  volume = Volume.mount()
  expect volume.read(gps) == noise(20_000)
}

test "a file that was deleted, or formatted over, stays gone" {
  var volume = Volume.mount()
  gps = record(edit volume, "gps", noise(20_000))
  Card.settle()
  if each(false, true) { volume.delete(gps) } else { volume = Volume.format(slots: 32) }
  if each(false, true) {
    Card.settle_and_cut()
    volume = Volume.mount()
  }

  expect rescue(edit volume) == Report {} and volume.list().is_empty()
}

test "the report is sorted, and has lost files with their ends, an empty one and a longer one" {
  var volume = Volume.mount()
  engine = volume.create("engine")
  Card.settle()
  _ = volume.create("tyres")
  brakes = record(edit volume, "brakes", noise(100))
  for file in [engine, brakes] { volume.append(file, noise(2 * block_bytes, 1)) }
  Card.cut_power_with(all_but_the_page)

  // The first block of `brakes` was written twice, and either write may have landed last.
  volume = Volume.mount()
  report = rescue(edit volume)
  readable =
    volume.salvage(brakes).sum(piece => if piece is :bytes(bytes) { bytes.size } else { 0 })
  expect volume.size(brakes) == 2 * block_bytes
  expect report.rescued
    == [found("brakes", readable), longer("engine", 2 * block_bytes), found("tyres", 0)]
}

test "a deleted file stays gone though a crash tears the later writes to its slot" {
  var volume = Volume.mount()
  gps = record(edit volume, "gps", noise(100))
  if each(false, true) { Card.settle_and_cut() }
  volume = Volume.mount()
  volume.delete(gps)

  // However many files come and go, they don't crowd it out of its page's memory.
  for _ in 0..each(0, 600) { volume.delete(volume.create("scratch")) }
  Card.settle()
  volume = Volume.mount()
  engine = volume.create("engine")
  for _ in 0..each(1, 2, 20) {
    volume.append(engine, "x")
    volume.flush()
  }

  // A torn write may save every sector, so `engine` could come back if any of its data did.
  Card.cut_power_with(at => if at < first_data_block { :torn } else { :lost })
  volume = Volume.mount()
  expect rescue(edit volume) == Report {} and volume.list().is_empty()
}

test "a lost file's later records are kept for it, wherever they are"
    with Card = formatted_card(slots: 4) {
  // Its first record is in the third slot, and those of its next two mounts come before it.
  var volume = Volume.mount_with(record_capacity: 1)
  others = ["a", "b"].map(name => volume.create(name))
  gps = record(edit volume, "gps", "one")
  for file in others { volume.delete(file) }
  for text in ["two", "three"] {
    volume = Volume.mount_with(record_capacity: 1)
    volume.append(gps, text)
    volume.flush()
  }

  lose_the_page()
  Card.settle_and_cut()
  volume = Volume.mount_with(record_capacity: 1)
  volume.begin_rescue()
  _ = volume.create("engine")
  expect volume.create("brakes") fails :too_many_files
  expect finish_rescue(edit volume) == Report { rescued: [found("gps", 11)] }
  expect volume.read(gps) == "onetwothree".bytes
}

// As if a crash had saved the latest write to every other block.
fn lose_the_page() {
  for address in 4..first_record_block { Card.write(u32(address), [0xff; block_size]) }
}

test "a create and an append look no further than they need, on a card with many slots"
    with Card = formatted_card(slots: 200, blocks: 2000) {
  var volume = Volume.mount()
  _ = record(edit volume, "gps", noise(5 * block_bytes))
  Card.cut_power_with(at => saved_if(at >= 4 + 4 * 7))

  // That's seven pages, two slots and fifteen blocks.
  volume = Volume.mount()
  before = Card.reads
  volume.begin_rescue()
  _ = record(edit volume, "engine", noise(10 * block_bytes, 1))
  expect Card.reads - before == 4 * 7 + 4 * 2 + 15
  expect finish_rescue(edit volume) == Report { rescued: [found("gps", 5 * block_bytes)] }
  expect volume.free_bytes() == (2000 - 4 * (1 + 7 + 200) - 15) * block_bytes
}

test "a lost file is left behind while its page is full"
    with Card = formatted_card(slots: 400, blocks: 2000) {
  var volume = Volume.mount()
  gps = record(edit volume, "gps", noise(100))
  Card.cut_power_with(at => saved_if(at >= 4 + 4 * 13))

  volume = Volume.mount()
  volume.begin_rescue()
  names = on_page_of("gps", List.filled_by(10_000, n => "stage {n}"))
  files = names[..337].map(name => volume.create(name))
  expect finish_rescue(edit volume) == Report { left_behind: ["gps"] }
  expect rescue(edit volume) == Report { left_behind: ["gps"] }
  expect volume.size(gps) fails :missing

  volume.delete(files[0])
  expect rescue(edit volume) == Report { rescued: [found("gps", 100)] }
}
