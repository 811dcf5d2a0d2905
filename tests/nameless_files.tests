// A rescue of files whose first record a crash has torn in every copy, so that their names are
// gone.

import ../backptr { Report, Volume }
import ../card { Card, block_size }
import ../simulated_card { Fate, SimulatedCard }
import ../support/recording { finish_rescue, is_start_of }
import ./kit {
  all_but_the_page, all_but_the_slots, apart_from, block_at, block_bytes, first_data_block,
  formatted_card, noise, read_label, record, saved_if,
}
import ./rescue_kit { found, rescue }

with Card = formatted_card()

fn tears_all_but_data(address: u32) -> Fate {
  if address < first_data_block { :torn } else { :saved }
}

// slow/lost_stages.sh tries every seed.
test "one ordinary cut doesn't lose a whole stage"
    with Card = SimulatedCard.new(3000, seed: each(29, 70, 402)) {
  _ = Volume.format()
  Card.settle_and_cut()
  var volume = Volume.mount()
  gps = volume.create("gps")
  recorded = noise(10_000 * 64)
  for frame in recorded.chunks(64) {
    volume.append(gps, frame)
    volume.flush()
  }

  Card.cut_power()
  volume = Volume.mount()
  _ = rescue(edit volume)
  expect volume.list() == ["lost"] and volume.size(gps) > 0
  expect is_start_of(volume.salvage(gps), recorded)
}

test "a file comes back without its name, while the next one is recorded" {
  var volume = Volume.mount()
  gps = volume.create("gps")
  Card.settle()
  for block in noise(162_240).chunks(block_bytes) {
    volume.append(gps, block)
    volume.flush()
  }

  Card.cut_power_with(tears_all_but_data)
  volume = Volume.mount()
  volume.begin_rescue()
  engine = volume.create("engine")
  volume.append(engine, noise(20_000, 1))
  expect finish_rescue(edit volume) == Report { rescued: [found("lost", 162_240)] }
  expect volume.read(gps) == noise(162_240) and volume.find("lost") == gps
  expect volume.read(engine) == noise(20_000, 1)

  writes = Card.writes
  expect rescue(edit volume) == Report {} and Card.writes == writes

  volume.delete(gps)
  Card.settle_and_cut()
  volume = Volume.mount()
  expect rescue(edit volume) == Report {} and volume.list() == ["engine"]
}

// Leaves no copy of a record in a slot that was blank at power-up, as if a cut had torn them.
fn erase_slot(slot: Size, pages: Size = 1) {
  first = 4 * (1 + pages + slot)
  for address in first..first + 4 { Card.write(u32(address), [0xff; block_size]) }
}

test "nameless files are numbered like any others, the longest first" {
  var volume = Volume.mount()
  files = [100, 300, 200].map(size => record(edit volume, "{size} bytes", noise(size)))
  is_taken = each(false, true)
  if is_taken { _ = volume.create("lost") }
  for slot in 0..3 { erase_slot(slot) }

  volume = Volume.mount()
  names = if is_taken { ["lost~1", "lost~2", "lost~3"] } else { ["lost", "lost~1", "lost~2"] }
  expect rescue(edit volume).rescued
    == [found(names[0], 300), found(names[1], 200), found(names[2], 100)]
  expect volume.read(files[0]) == noise(100)
}

test "a nameless file with no readable byte stays gone, and its slot is free"
    with Card = formatted_card(slots: 1) {
  var volume = Volume.mount()
  gps = volume.create("gps")
  Card.settle()
  volume.append(gps, noise(20_000))
  Card.cut_power_with(_ => :lost)
  erase_slot(0)

  volume = Volume.mount()
  volume.begin_rescue()
  is_early = each(false, true)
  if is_early { _ = volume.create("engine") }
  expect finish_rescue(edit volume) == Report {} and volume.size(gps) fails :missing

  // Nor does it hold up the next rescue's create.
  if not is_early {
    before = Card.reads
    volume = Volume.mount()
    volume.begin_rescue()
    _ = volume.create("engine")
    expect Card.reads - before == 4 * 3
  }
}

test "a nameless file's slot isn't given away during a rescue"
    with Card = formatted_card(slots: 1) {
  var volume = Volume.mount()
  _ = record(edit volume, "gps", noise(100))
  erase_slot(0)

  volume = Volume.mount()
  volume.begin_rescue()
  expect volume.create("engine") fails :too_many_files
  expect finish_rescue(edit volume) == Report { rescued: [found("lost", 100)] }
}

test "a file that was deleted, and whose slot was reused, isn't taken for a nameless one"
    with Card = formatted_card(slots: 33) {
  // These take the slot through more versions than it's given after the rescue.
  var volume = Volume.mount()
  for _ in 0..10 {
    volume.delete(volume.create("scratch"))
    volume = Volume.mount()
  }

  gps = record(edit volume, "gps", noise(20_000))
  if each(false, true) {
    erase_slot(0, pages: 2)
    volume = Volume.mount()
    expect rescue(edit volume) == Report { rescued: [found("lost", 20_000)] }
  }

  volume.shorten(gps, 5000)
  pages = List.filled_by(8, i => block_at(4 + i))
  volume.delete(gps)
  volume = Volume.mount()
  engine = volume.create("engine")
  if each(false, true) { volume.delete(engine) }

  // It's as if a cut had lost the writes to the pages, so the link to `gps` is still there.
  for i, block in pages { Card.write(u32(4 + i), block) }
  Card.settle_and_cut()
  volume = Volume.mount()
  _ = rescue(edit volume)
  expect volume.size(gps) fails :missing
}

test "a nameless file takes its slot back from the lost file that it had overwritten" {
  var volume = Volume.mount()
  _ = record(edit volume, "yesterday", noise(50 * block_bytes))
  Card.cut_power_with(at => saved_if(at >= 8))
  volume = Volume.mount()
  gps = volume.create("gps")
  Card.settle()
  for block in noise(20 * block_bytes, 1).chunks(block_bytes) {
    volume.append(gps, block)
    volume.flush()
  }

  Card.cut_power_with(tears_all_but_data)
  volume = Volume.mount()
  expect rescue(edit volume)
    == Report { rescued: [found("lost", 20 * block_bytes)], left_behind: ["yesterday"] }
  expect volume.read(gps) == noise(20 * block_bytes, 1) and rescue(edit volume) == Report {}
}

test "a rescued file that's deleted stays gone, though its first page still links to its slot"
    with Card = formatted_card(slots: 33) {
  var volume = Volume.mount()
  gps = record(edit volume, apart_from("lost"), noise(100))
  erase_slot(0, pages: 2)
  volume = Volume.mount()
  expect rescue(edit volume) == Report { rescued: [found("lost", 100)] }
  writes = Card.writes
  expect rescue(edit volume) == Report {} and Card.writes == writes
  Card.settle_and_cut()
  volume = Volume.mount()
  expect volume.read(gps) == noise(100) and volume.find("lost") == gps
  volume.delete(gps)

  // Another file's record replaces the mark.
  volume = Volume.mount()
  volume.delete(volume.create("lost"))
  Card.settle_and_cut()
  volume = Volume.mount()
  expect rescue(edit volume) == Report {} and volume.size(gps) fails :missing
}

test "a cut during a rescue doesn't let a nameless file hide the file that's called `lost`" {
  var volume = Volume.mount()
  _ = record(edit volume, "gps", noise(100))
  earlier = record(edit volume, "lost", noise(200, 1))
  erase_slot(0)
  Card.settle_and_cut()

  volume = Volume.mount()
  Card.stop_after(each(1, 2))
  expect rescue(edit volume) fails :card_lost
  Card.settle_and_cut()
  volume = Volume.mount()
  expect volume.find("lost") == earlier
  _ = rescue(edit volume)
  expect volume.list() == ["lost", "lost~1"]
}

test "a nameless file gets back what its shortening had cut off" {
  var volume = Volume.mount()
  gps = volume.create("gps")
  volume.append(gps, noise(20_000))
  volume.shorten(gps, 5000)
  Card.cut_power_with(all_but_the_slots)

  volume = Volume.mount()
  expect rescue(edit volume) == Report { rescued: [found("lost", 16_224)] }
  expect volume.read(gps) == noise(20_000)[..16_224]
}

test "a lost file that's called `lost` keeps its name from a longer nameless one" {
  var volume = Volume.mount()
  _ = record(edit volume, "lost", noise(100))
  Card.cut_power_with(all_but_the_page)
  volume = Volume.mount()
  volume.begin_rescue()
  gps = record(edit volume, "gps", noise(200, 1))
  Card.cut_power_with(all_but_the_slots)

  volume = Volume.mount()
  expect rescue(edit volume) == Report { rescued: [found("lost", 100), found("lost~1", 200)] }
  expect volume.find("lost~1") == gps
}

test "a create loses a nameless file for good, unless a rescue has begun" {
  var volume = Volume.mount()
  gps = record(edit volume, "gps", noise(20_000))
  Card.cut_power_with(all_but_the_slots)

  volume = Volume.mount()
  has_begun = each(false, true)
  if has_begun { volume.begin_rescue() }
  _ = volume.create("engine")
  report = rescue(edit volume)
  if has_begun {
    expect report == Report { rescued: [found("lost", 20_000)] }
    expect volume.read(gps) == noise(20_000)
  } else {
    expect report == Report {} and volume.list() == ["engine"]
    expect volume.size(gps) fails :missing
  }
}

test "an older file whose deletion was lost keeps its slot from a nameless one"
    with Card = formatted_card(slots: 33) {
  var volume = Volume.mount()
  yesterday = record(edit volume, "yesterday", noise(20_000))
  Card.settle_and_cut()
  volume = Volume.mount()
  volume.delete(yesterday)
  today = record(edit volume, apart_from("yesterday"), noise(4056, 1))

  // Of the cells, only the new file's page is saved.
  (directory, layout) = read_label()
  other_page = layout.page_cell(1 - layout.page_for("yesterday", directory))
  Card.cut_power_with(at => saved_if(at / 4 == other_page or at >= layout.data_start()))

  volume = Volume.mount()
  expect rescue(edit volume) == Report {} and volume.list() == ["yesterday"]
  expect volume.size(today) fails :missing
  expect volume.salvage(yesterday) == [:hole(4056), :bytes(noise(20_000)[4056..])]
}
