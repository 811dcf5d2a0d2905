import ./simulated_card { SimulatedCard }

// Each test gets a new card, whose cache is large enough that it saves nothing by itself.
with Card = SimulatedCard.new(1000, seed: 1, cache_size: 10_000)

// A power cut that comes after the card has saved everything.
fn SimulatedCard.restart(edit self) {
  @settle()
  @cut_power()
}

test "a blank card has to be formatted" {
  expect Volume.mount() fails :not_formatted
  _ = Volume.format()
  Card.restart()
  var volume = Volume.mount()
  expect volume.list().is_empty()
}

test "a card needs room for its slots" {
  expect Volume.format(each(u32(0), u32(400))) fails :card_too_small
}

test "a tiny card is refused" with Card = SimulatedCard.new(2, seed: 1) {
  expect Volume.mount() fails :not_formatted
  expect Volume.format() fails :card_too_small
}

test "files are created, found and deleted, and a mount remembers that" {
  var volume = Volume.format()
  gps = volume.create("gps")
  engine = volume.create("engine")
  expect volume.create("gps") fails :exists
  expect volume.list() == ["engine", "gps"]

  volume.delete(engine)
  expect volume.delete(engine) fails :missing
  Card.restart()
  volume = Volume.mount()
  expect volume.find("gps") == gps and volume.find("engine") is none
  expect volume.list() == ["gps"]
}

test "a name has from 1 to 255 bytes" {
  var volume = Volume.format()
  expect volume.create("") fails :bad_name
  expect volume.create("é".repeat(128)) fails :bad_name
  longest = volume.create("n".repeat(255))
  Card.restart()
  volume = Volume.mount()
  expect volume.find("n".repeat(255)) == longest
}

test "a handle never reaches a namesake in the same slot" {
  var volume = Volume.format(slots: 1)
  first = volume.create("gps")
  expect volume.create("engine") fails :too_many_files
  volume.delete(first)
  second = volume.create("gps")
  expect second != first
  expect volume.delete(first) fails :missing
}

test "formatting again forgets the old files" {
  var volume = Volume.format()
  old_file = volume.create("gps")
  _ = Volume.format(each(u32(16), u32(100)))
  Card.restart()
  volume = Volume.mount()
  expect volume.list().is_empty()
  expect volume.delete(old_file) fails :missing
}

test "a file exists only if its link and its record were both saved" {
  var volume = Volume.format(slots: 1)
  Card.settle()
  _ = volume.create("gps")

  // With one slot, the page is in blocks 3 to 5, and the record is after it.
  saves_link = each(false, true)
  saves_record = each(false, true)
  Card.cut_power_with(at => if (if at < 6 { saves_link } else { saves_record }) {
    :saved
  } else {
    :lost
  })

  volume = Volume.mount()
  expect (volume.find("gps") is not none) == (saves_link and saves_record)
  if not (saves_link and saves_record) { expect volume.create("engine") succeeds }
}

test "once the card has stopped answering, it has to be mounted again" {
  var volume = Volume.format()
  Card.stop_after(1)
  expect volume.create("gps") fails :card_lost
  expect Volume.mount() fails :card_lost
  expect Volume.format() fails :card_lost

  Card.cut_power_with(_ => :saved)
  expect volume.list() fails :card_lost
  volume = Volume.mount()
  expect volume.list().is_empty()
}
