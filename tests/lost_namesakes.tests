// A rescue of files whose names have been taken.

import ../backptr { File, Report, Volume }
import ../card { Card }
import ../simulated_card { SimulatedCard }
import ../support/recording { finish_rescue }
import ./kit { block_bytes, formatted_card, noise, on_page_of, record, saved_if }
import ./rescue_kit { found, rescue }

with Card = formatted_card()

// Records a file during a rescue, so that it overwrites no lost one, and cuts the power. That loses
// only the write to the directory, which has that many pages.
fn SimulatedCard.lose(edit self, name: Str, data: [u8], pages: Size = 1) -> File {
  file = with Card = edit self {
    var volume = Volume.mount()
    volume.begin_rescue()
    record(edit volume, name, data)
  }

  @cut_power_with(at => saved_if(at >= 4 + 4 * pages))
  file
}

test "a recorder goes on at once, and its lost namesake comes back with a number" {
  first = Card.lose("gps", noise(20_000))
  before = Card.reads
  var volume = Volume.mount(), written = noise(50_000, 1)
  volume.begin_rescue()
  second = record(edit volume, "gps", written)
  expect Card.reads - before < 400

  if each(false, true) {
    loop {
      data = noise(block_bytes / 2, written.size)
      volume.append(second, data) catch :full { break }
      written.extend(data)
    }

    expect written.size > 858 * block_bytes
  }

  expect finish_rescue(edit volume) == Report { rescued: [found("gps~1", 20_000)] }
  expect volume.read(try volume.find("gps")) == written
  expect volume.read(try volume.find("gps~1")) == noise(20_000)

  Card.settle_and_cut()
  volume = Volume.mount()
  expect volume.read(first) == noise(20_000)
}

test "wherever the power goes in a rescue, no name is there twice, and another mends it" {
  _ = Card.lose("gps", noise(20_000))
  var volume = Volume.mount()
  volume.begin_rescue()
  _ = record(edit volume, "gps", noise(50_000, 1))
  Card.settle_and_cut()

  // The rescue writes the record and the page.
  writes = each(0..=2)
  volume = Volume.mount()
  Card.stop_after(writes)
  if writes < 2 { expect rescue(edit volume) fails :card_lost } else { _ = rescue(edit volume) }
  match each(0..4) {
    0 => Card.cut_power()
    1 => Card.cut_power_with(_ => :torn)
    2 => Card.cut_power_with(at => saved_if(at < 8))
    else => Card.cut_power_with(at => saved_if(at >= 8))
  }

  volume = Volume.mount()
  expect volume.read(try volume.find("gps")) == noise(50_000, 1)
  expect volume.list() == ["gps"] or volume.list() == ["gps", "gps~1"]
  _ = rescue(edit volume)
  expect volume.list() == ["gps", "gps~1"]
    and volume.read(try volume.find("gps~1")) == noise(20_000)
}

test "the longer namesake chooses first, and takes the lowest number that's free" {
  for size in each([10, 30, 20], [30, 20, 10]) { _ = Card.lose("gps", noise(size)) }
  _ = Card.lose("gps~2", "x")
  var volume = Volume.mount()
  volume.begin_rescue()
  _ = volume.create("gps~3")
  expect finish_rescue(edit volume).rescued
    == [found("gps", 30), found("gps~1", 20), found("gps~2", 1), found("gps~4", 10)]
}

test "a long name loses whole characters to make room for its number" {
  (name, renamed) = each(
    ("n".repeat(253), "n".repeat(253) + "~1"),
    ("n".repeat(255), "n".repeat(253) + "~1"),
    ("é".repeat(127), "é".repeat(126) + "~1"),
  )

  for size in [2, 1] { _ = Card.lose(name, noise(size)) }
  var volume = Volume.mount()
  report = rescue(edit volume)
  expect report.rescued.size == 2 and report.rescued.has(found(renamed, 1))
}

test "the old handle of a file that has moved to another page still opens, equals and deletes it"
    with Card = formatted_card(slots: 200) {
  candidates = List.filled_by(20, n => "stage {n}")
  name = try candidates.first_where(name => on_page_of(name, ["{name}~1"]).is_empty())
  first = Card.lose(name, noise(100), pages: 7)
  var volume = Volume.mount()
  volume.begin_rescue()
  _ = volume.create(name)
  expect finish_rescue(edit volume) == Report { rescued: [found("{name}~1", 100)] }
  Card.settle_and_cut()

  // That's the label, two pages, the namesake's record, its own twice, and its block.
  before = Card.reads
  volume = Volume.mount()
  expect volume.read(first) == noise(100) and Card.reads - before == 4 * 6 + 1
  expect volume.find("{name}~1") == first

  volume = Volume.mount()
  volume.delete(first)
  Card.settle_and_cut()
  volume = Volume.mount()
  expect volume.size(first) fails :missing
  expect rescue(edit volume) == Report {} and volume.list() == [name]
}
