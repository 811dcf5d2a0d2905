// The free space that a deletion leaves, whatever the mount has read so far.

import random
import ../backptr { File, Report, Volume }
import ../card { Card }
import ../support/recording { finish_rescue }
import ./kit { block_bytes, formatted_card, noise, record, saved_if }
import ./rescue_kit { found }

const slots = 100
const pages = 4

data Saved { file: File, data: List<u8> }

// Any call that may read part of the card, and changes nothing on it.
fn look_around(edit volume: Volume, edit rng: random.Rng) {
  match rng.below(6) {
    0 => _ = volume.list()
    1 => _ = volume.find("stage {rng.below(12)}")
    2 | 3 => _ = volume.scan(rng.below([6, 600][rng.below(2)]))
    else => volume.begin_rescue()
  }
}

test "a deletion adds the file's blocks to the free space, and reads no other file's" (seed: u32)
    with Card = formatted_card(slots) {
  var rng = random.new(seed), volume = Volume.mount(), files = List<Saved>()
  for n in 0..12 {
    data = rng.bytes(rng.below(40 * block_bytes))
    files.push(Saved { file: record(edit volume, "stage {n}", data), data })
  }

  Card.settle_and_cut()
  volume = Volume.mount()
  rng.shuffle(edit files)
  for saved in files[..6] {
    for _ in 0..rng.below(3) { look_around(edit volume, edit rng) }

    (free, reads) = (volume.free_bytes(), Card.reads)
    volume.delete(saved.file)
    blocks = saved.data.size.ceil_div(block_bytes)
    expect volume.free_bytes() >= free + blocks * block_bytes
    expect Card.reads - reads <= 4 * (pages + slots) + blocks
  }

  // All of that room is really there.
  _ = record(edit volume, "next", rng.bytes(volume.free_bytes()))
  for saved in files[6..] { expect volume.read(saved.file) == saved.data }
}

test "the room that a deletion makes during a rescue is safe" with Card = formatted_card(slots) {
  var volume = Volume.mount()
  oldest = record(edit volume, "oldest", noise(100 * block_bytes))
  Card.settle()
  gps = record(edit volume, "gps", noise(20_000, 1))
  Card.cut_power_with(at => saved_if(at >= 4 + 4 * pages))

  volume = Volume.mount()
  volume.begin_rescue()
  volume.delete(oldest)
  expect volume.free_bytes() == 100 * block_bytes
  _ = record(edit volume, "next", noise(100 * block_bytes, 2))
  expect finish_rescue(edit volume) == Report { rescued: [found("gps", 20_000)] }
  expect volume.read(gps) == noise(20_000, 1)
}
