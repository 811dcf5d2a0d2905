// Shortening a file.

import ../backptr { Report, Span, Volume }
import ../card { Card }
import ./kit { block_bytes, first_data_block, formatted_card, noise, record, saved_if }
import ./rescue_kit { longer, rescue }

with Card = formatted_card()

test "a file keeps its first bytes, and appends carry on from them" {
  var volume = Volume.mount()
  gps = volume.create("gps")
  volume.append(gps, noise(20_000))
  volume.shorten(gps, 5000)
  expect volume.size(gps) == 5000 and volume.read(gps) == noise(20_000)[..5000]
  expect volume.read(gps, 4950, 100) == noise(20_000)[4950..5000]

  volume.append(gps, "more")
  expect volume.read(gps) == noise(20_000)[..5000] + "more".bytes
  volume.flush()
  Card.settle_and_cut()
  volume = Volume.mount()
  expect volume.read(gps) == noise(20_000)[..5000] + "more".bytes
}

test "a rescued file is trimmed to whole frames" {
  var volume = Volume.mount()
  gps = volume.create("gps")
  volume.append(gps, noise(20_000))
  Card.settle_and_cut()

  volume = Volume.mount()
  expect rescue(edit volume) == Report { rescued: [longer("gps", 16_224)] }
  volume.shorten(gps, 253 * 64)
  volume.append(gps, noise(64, 1))
  volume.flush()
  Card.settle_and_cut()
  volume = Volume.mount()
  expect volume.read(gps) == noise(20_000)[..16_192] + noise(64, 1)
}

test "a larger size is refused, the present one changes nothing, and a deleted file is missing" {
  var volume = Volume.mount()
  gps = record(edit volume, "gps", noise(20_000))
  writes = Card.writes
  expect volume.shorten(gps, 20_001) fails :past_end
  volume.shorten(gps, 20_000)
  expect Card.writes == writes and volume.read(gps) == noise(20_000)

  volume.delete(gps)
  expect volume.shorten(gps, 0) fails :missing
}

test "shortening a file on a full card frees the blocks past its end" {
  var volume = Volume.mount()
  gps = volume.create("gps")
  volume.append(gps, noise(3_504_384))
  expect volume.append(gps, "x") fails :full

  volume.shorten(gps, 10_000)
  expect volume.scan(1000) and volume.free_bytes() == 3_492_216
  engine = volume.create("engine")
  volume.append(engine, noise(3_492_216, 1))
  expect volume.read(engine) == noise(3_492_216, 1)
  expect volume.read(gps) == noise(3_504_384)[..10_000]
}

test "a hole is kept as far as the new end" {
  var volume = Volume.mount()
  gps = record(edit volume, "gps", noise(20_000))
  Card.cut_power_with(at => saved_if(at != first_data_block + 2))

  volume = Volume.mount()
  volume.shorten(gps, 10_000)
  expect volume.salvage(gps) == [:bytes(noise(20_000)[..8112]), :hole(1888)]
  volume.shorten(gps, 8112)
  expect volume.read(gps) == noise(20_000)[..8112]
}

test "the card is handed the shorter file, even an empty one" {
  var volume = Volume.mount()
  gps = volume.create("gps")
  volume.append(gps, noise(20_000))
  volume.shorten(gps, 18_000)
  volume = Volume.mount()
  expect volume.read(gps) == noise(20_000)[..18_000]

  volume.shorten(gps, 0)
  volume = Volume.mount()
  expect volume.list() == ["gps"] and volume.find("gps") == gps and volume.read(gps).is_empty()
}

test "a crash can lose a shortening" {
  var volume = Volume.mount()
  gps = record(edit volume, "gps", noise(20_000))
  Card.settle_and_cut()
  volume = Volume.mount()
  volume.shorten(gps, 5000)
  Card.cut_power_with(_ => each(:lost, :torn))

  volume = Volume.mount()
  expect volume.read(gps) == noise(20_000)
}

test "a slot that the file no longer needs is free" {
  var volume = Volume.mount()
  gps = volume.create("gps")
  for byte in noise(189) {
    volume = Volume.mount()
    volume.append(gps, [byte])
    volume.flush()
  }

  for n in 0..30 { _ = volume.create("file {n}") }
  expect volume.create("engine") fails :too_many_files
  volume.shorten(gps, 100)
  expect volume.create("engine") succeeds
  expect volume.read(gps) == noise(189)[..100]
}

test "a lost card fails a shortening, and every one after it" {
  var volume = Volume.mount()
  gps = record(edit volume, "gps", noise(20_000))
  Card.stop_after(0)
  expect volume.shorten(gps, 5000) fails :card_lost
  Card.resume()
  expect volume.shorten(gps, each(0, 5000, 20_000, 20_001)) fails :card_lost

  volume = Volume.mount()
  expect volume.read(gps) == noise(20_000)
}

test "the present size doesn't flush the file" {
  var volume = Volume.mount()
  gps = volume.create("gps")
  volume.append(gps, "only in memory")
  writes = Card.writes
  volume.shorten(gps, volume.size(gps))
  expect Card.writes == writes
}

test "bytes that were cut off don't stand in for later ones that a crash has lost"
    with Card = formatted_card(blocks: first_data_block + 2) {
  // The card is so small that the second append has the first one's address, as well as its offset.
  var volume = Volume.mount()
  gps = record(edit volume, "gps", noise(2 * block_bytes))
  Card.settle()
  volume.shorten(gps, block_bytes)
  volume.append(gps, noise(block_bytes, 1))
  volume.flush()
  saves_records = each(false, true)
  Card.cut_power_with(at => saved_if((at >= first_data_block) != saves_records))

  volume = Volume.mount()
  expect volume.read(gps) fails :hole(Span { offset: block_bytes, size: block_bytes })
}

test "a block that a hole points to as well is freed just if its bytes are cut off"
    with Card = formatted_card(blocks: first_data_block + 2) {
  var volume = Volume.mount()
  gps = record(edit volume, "gps", noise(2 * block_bytes))
  Card.cut_power_with(at => saved_if(at != first_data_block))
  volume = Volume.mount()
  volume.append(gps, noise(block_bytes, 1))
  volume.flush()
  if each(false, true) { volume = Volume.mount() }

  volume.shorten(gps, 2 * block_bytes + 1)
  expect volume.scan(10) and volume.free_bytes() == 0
  volume.shorten(gps, 2 * block_bytes)
  expect volume.free_bytes() == block_bytes
}

test "a block that's kept isn't freed with a hole that points to it"
    with Card = formatted_card(blocks: first_data_block + 4) {
  // The blocks of `gps` are the card's third, first, second and fourth. It loses the middle two.
  var volume = Volume.mount()
  engine = record(edit volume, "engine", noise(2 * block_bytes))
  gps = record(edit volume, "gps", noise(block_bytes, 1))
  tyres = record(edit volume, "tyres", "x")
  volume.delete(engine)
  Card.settle()
  volume.append(gps, noise(2 * block_bytes, 2))
  volume.delete(tyres)
  volume.append(gps, noise(block_bytes, 3))
  Card.cut_power_with(at => saved_if(at < first_data_block or at == first_data_block + 3))

  // The rescue points its hole at the two blocks before the last.
  volume = Volume.mount()
  expect rescue(edit volume) == Report { rescued: [longer("gps", block_bytes)] }
  expect volume.size(gps) == 4 * block_bytes
  volume.shorten(gps, block_bytes)
  expect volume.free_bytes() == 3 * block_bytes
  _ = record(edit volume, "brakes", noise(3 * block_bytes, 4))
  expect volume.read(gps) == noise(block_bytes, 1)
}
