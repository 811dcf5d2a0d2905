// A recorder that restarts mounts the card again, while its earlier writes are still pending.

import ../backptr { Volume }
import ../card { Card }
import ../simulated_card { SimulatedCard }

with Card = card_with_yesterday()

fn card_with_yesterday() -> SimulatedCard {
  var flash = SimulatedCard.new(1000, seed: 1, cache_size: 10_000)
  with Card = edit flash {
    var volume = Volume.format(slots: 32)
    volume.append(volume.create("yesterday"), "saved")
    volume.flush()
  }

  flash.settle_and_cut()
  flash
}

fn mount_and_append() -> Volume {
  var volume = Volume.mount()
  volume.append(volume.find("yesterday") else panic("yesterday was lost"), "more")
  volume
}

fn append_in_mounts(count: Size) {
  for _ in 0..count {
    var volume = mount_and_append()
    volume.flush()
  }
}

fn read_yesterday(size: Size? = none) -> List<u8> {
  var volume = Volume.mount()
  expect volume.list().has("yesterday")
  volume.read(volume.find("yesterday") else panic("a listed file can be found"), 0, size)
}

test "mounts that each create a file don't let a crash lose an old one" {
  for n in 0..each(1, 3, 30) {
    var volume = Volume.mount()
    _ = volume.create("today {n}")
  }

  Card.cut_power_with(_ => :torn)
  expect read_yesterday() == "saved".bytes
}

test "mounts that each append to a file don't let a crash lose its start" {
  append_in_mounts(8)
  expect read_yesterday() == concat(["saved", "more".repeat(8)])
  Card.cut_power_with(_ => :torn)
  expect read_yesterday(5) == "saved".bytes
}

test "mounting again after card_lost doesn't let a crash lose a file's start" {
  for _ in 0..8 {
    var volume = mount_and_append()
    Card.stop_after(1)
    expect volume.flush() fails :card_lost
    Card.resume()
    append_in_mounts(1)
  }

  Card.cut_power_with(_ => :torn)
  expect read_yesterday(5) == "saved".bytes
}

test "what one power-up's mounts saved is safe from the next one's" {
  append_in_mounts(8)
  Card.settle_and_cut()
  before = read_yesterday()

  append_in_mounts(8)
  Card.cut_power_with(_ => :torn)
  expect before.size == 37 and read_yesterday(37) == before
}
