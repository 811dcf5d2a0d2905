// A rescue of the ends that a crash has cut off files.

import ../backptr { File, Report, Span, Volume }
import ../card { Card }
import ../simulated_card { SimulatedCard }
import ../support/recording { finish_rescue }
import ./kit {
  block_bytes, data_blocks, first_data_block, formatted_card, noise, only_data, record, saved_if,
}
import ./rescue_kit { longer, rescue }

with Card = formatted_card()

// Leaves `gps` with 1,000 of its 20,000 bytes. The cut saves its blocks, but for those in `lost`.
fn SimulatedCard.cut_short(edit self, lost: [Int] = []) -> File {
  var volume = with Card = edit self { Volume.mount() }
  gps = with Card = edit self { record(edit volume, "gps", noise(20_000)[..1000]) }
  @settle()
  with Card = edit self {
    volume.append(gps, noise(20_000)[1000..])
    volume.flush()
  }

  @cut_power_with(at => saved_if(at >= first_data_block and not lost.has(at - first_data_block)))
  gps
}

test "a lost end comes back, and appends carry on from it" {
  gps = Card.cut_short()
  var volume = Volume.mount()
  expect volume.size(gps) == 1000
  if each(false, true) { expect volume.scan(10) }
  expect rescue(edit volume) == Report { rescued: [longer("gps", 19_000)] }
  expect volume.read(gps) == noise(20_000)
  expect rescue(edit volume) == Report {}

  volume.append(gps, "more")
  volume.flush()
  Card.settle_and_cut()
  volume = Volume.mount()
  expect volume.read(gps) == noise(20_000) + "more".bytes
}

test "the file grows to its last surviving block, with a hole for one that's missing" {
  gps = Card.cut_short(lost: [2, 4])
  var volume = Volume.mount()
  expect rescue(edit volume) == Report { rescued: [longer("gps", 11_168)] }
  expect volume.size(gps) == 16_224
  expect volume.salvage(gps)
    == [:bytes(noise(20_000)[..8112]), :hole(4056), :bytes(noise(20_000)[12_168..16_224])]
}

test "an end that was given up by appending stays lost" {
  gps = Card.cut_short()
  var volume = Volume.mount()
  if each(false, true) { volume.begin_rescue() }
  volume.append(gps, noise(3056, 1))
  volume.flush()
  Card.settle_and_cut()

  volume = Volume.mount()
  expect rescue(edit volume) == Report {}
  expect volume.read(gps) == noise(20_000)[..1000] + noise(3056, 1)
}

test "full blocks come back though they were never flushed" {
  var volume = Volume.mount()
  gps = volume.create("gps")
  volume.append(gps, noise(20_000))
  Card.settle_and_cut()

  volume = Volume.mount()
  expect volume.size(gps) == 0
  expect rescue(edit volume) == Report { rescued: [longer("gps", 16_224)] }
  expect volume.read(gps) == noise(20_000)[..16_224]
}

test "an end comes back, and isn't mixed, if a crash lost the append that gave it up" {
  gps = Card.cut_short()
  var volume = Volume.mount()
  volume.begin_rescue()
  volume.append(gps, noise(10_000, 1))
  volume.flush()
  Card.cut_power_with(only_data)

  volume = Volume.mount()
  expect rescue(edit volume) == Report { rescued: [longer("gps", 19_000)] }
  expect volume.read(gps) == noise(20_000)
}

test "another mount's bytes don't come back, since nothing shows what they followed" {
  var volume = Volume.mount()
  gps = record(edit volume, "gps", noise(block_bytes))
  Card.settle_and_cut()
  volume = Volume.mount()
  volume.append(gps, noise(10_000, 1))
  Card.cut_power_with(only_data)

  volume = Volume.mount()
  expect rescue(edit volume) == Report {}
}

test "beginning touches no block, beginning again loses no progress, and files wait for the end" {
  gps = Card.cut_short()
  var volume = Volume.mount(), steps = 0
  (reads, writes) = (Card.reads, Card.writes)
  volume.begin_rescue()
  expect Card.reads == reads and volume.rescue(0) is none

  while volume.rescue(1) is none {
    expect volume.size(gps) == 1000 and Card.writes == writes
    volume.begin_rescue()
    steps += 1
    expect steps < 1000
  }

  expect volume.size(gps) == 20_000
}

test "there's no rescue to take forward until one is begun, or after a mount or its finish" {
  var volume = Volume.mount()
  expect volume.rescue(1) fails :no_rescue
  volume.begin_rescue()
  if each(false, true) { volume = Volume.mount() } else { _ = finish_rescue(edit volume) }
  expect volume.rescue(1) fails :no_rescue
}

test "only safe room is free during a rescue, and a scan finds it without finishing the rescue" {
  gps = Card.cut_short()
  var volume = Volume.mount()
  expect volume.scan(10) and volume.free_bytes() == (data_blocks - 1) * block_bytes
  volume.begin_rescue()
  expect not volume.scan(0) and volume.free_bytes() == 0
  expect volume.scan(1000) and volume.free_bytes() == (data_blocks - 5) * block_bytes
  expect volume.size(gps) == 1000

  engine = volume.create("engine")
  volume.append(engine, noise(volume.free_bytes(), 1))
  expect volume.append(engine, "x") fails :full

  // These appends give up nothing.
  expect volume.append(gps, "x") fails :full
  volume.append(gps, "")
  expect finish_rescue(edit volume) == Report { rescued: [longer("gps", 19_000)] }
  expect volume.read(gps) == noise(20_000) and volume.free_bytes() == 0
}

test "an end that's given up during a rescue is free at once" {
  gps = Card.cut_short()
  var volume = Volume.mount()
  volume.begin_rescue()
  expect volume.scan(1000)
  deletes = each(false, true)
  if deletes { volume.delete(gps) } else { volume.append(gps, "more") }
  expect volume.free_bytes() == (data_blocks - if deletes { 0 } else { 2 }) * block_bytes
  expect finish_rescue(edit volume) == Report {}
}

test "an append reads just the blocks that it takes, and files that grow together keep apart"
    with Card = formatted_card(slots: 4) {
  var volume = Volume.mount()
  _ = record(edit volume, "yesterday", noise(100 * block_bytes))
  Card.settle_and_cut()

  // A second extent would need a second slot, and there's only one to spare.
  volume = Volume.mount_with(record_capacity: 1)
  volume.begin_rescue()
  files = ["gps", "engine"].map(name => volume.create(name))
  before = Card.reads
  for _ in 0..50 {
    for file in files { volume.append(file, noise(block_bytes)) }
  }

  expect Card.reads - before <= 100 + 4
}

test "deleting a file doesn't free the lost bytes that its hole points to" {
  var volume = Volume.mount()
  holed = record(edit volume, "holed", noise((data_blocks - 5) * block_bytes))
  Card.settle()
  volume.append(holed, noise(5 * block_bytes))
  volume.flush()
  Card.cut_power_with(at => saved_if(at < 995))
  volume = Volume.mount()
  gps = volume.create("gps")
  Card.settle()
  volume.append(gps, noise(5 * block_bytes, 1))
  Card.settle_and_cut()

  volume = Volume.mount()
  volume.begin_rescue()
  _ = volume.rescue(each(0, 1, 2, 100))
  volume.delete(holed)
  engine = record(edit volume, "engine", noise((data_blocks - 5) * block_bytes, 2))
  expect volume.append(engine, "x") fails :full
  expect finish_rescue(edit volume) == Report { rescued: [longer("gps", 5 * block_bytes)] }
  expect volume.read(gps) == noise(5 * block_bytes, 1)
}

test "a block that was taken before the rescue began isn't left for a second one to find" {
  gps = Card.cut_short()
  var volume = Volume.mount()
  engine = volume.create("engine")
  volume.append(engine, "only in memory")
  volume.begin_rescue()
  expect volume.scan(1000)
  volume.delete(engine)
  expect finish_rescue(edit volume) == Report { rescued: [longer("gps", 19_000 - block_bytes)] }
  expect rescue(edit volume) == Report {}
  expect volume.read(gps) fails :hole(Span { offset: block_bytes, size: block_bytes })
}

test "a block that was taken before the rescue began is a hole at once, and not after a flush" {
  gps = Card.cut_short()
  var volume = Volume.mount()
  volume.append(volume.create("engine"), "only in memory")
  expect rescue(edit volume) == Report { rescued: [longer("gps", 19_000 - block_bytes)] }
  expect volume.read(gps) fails :hole(Span { offset: block_bytes, size: block_bytes })
}

test "an end that needs a slot is left behind until there is one"
    with Card = formatted_card(slots: 3, blocks: 40) {
  // The block of `engine` is in the way of `gps`, which so needs a second extent and record.
  var volume = Volume.mount_with(record_capacity: 1)
  gps = record(edit volume, "gps", noise(block_bytes))
  _ = record(edit volume, "engine", "x")
  Card.settle()
  volume.append(gps, noise(18 * block_bytes, 2))
  Card.settle_and_cut()

  volume = Volume.mount_with(record_capacity: 1)
  tyres = volume.create("tyres")
  for _ in 0..2 {
    expect rescue(edit volume) == Report { left_behind: ["gps"] }
  }

  expect volume.read(gps) == noise(block_bytes)

  volume.delete(tyres)
  expect rescue(edit volume) == Report { rescued: [longer("gps", 18 * block_bytes)] }
  Card.settle_and_cut()
  volume = Volume.mount_with(record_capacity: 1)
  expect volume.read(gps) == noise(block_bytes) + noise(18 * block_bytes, 2)
}
