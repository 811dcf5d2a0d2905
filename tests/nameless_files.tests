// A rescue of files whose first record a crash has torn in every copy, so that their names are
// gone. The numbered cases are the owner's.

import ../backptr { Report, Volume }
import ../bench/kit { is_start_of }
import ../card { Card }
import ../simulated_card { Fate, SimulatedCard }
import ./rescue_kit {
  block_bytes, finish_rescue, first_data_block, formatted_card, found, noise, rescue,
}

with Card = formatted_card()

fn SimulatedCard.restart(edit self) {
  @settle()
  @cut_power()
}

fn tears_all_but_data(address: u32) -> Fate {
  if address < first_data_block { :torn } else { :saved }
}

// slow/lost_stages.sh tries every seed.
test "case 3: one ordinary cut doesn't lose a whole stage"
    with Card = SimulatedCard.new(3000, seed: each(29, 70, 402)) {
  _ = Volume.format()
  Card.restart()
  var volume = Volume.mount()
  gps = volume.create("gps")
  recorded = noise(10_000 * 64)
  for frame in recorded.chunks(64) {
    volume.append(gps, frame)
    volume.flush()
  }

  Card.cut_power()
  volume = Volume.mount()
  _ = rescue(edit volume)
  expect volume.list() == ["lost"] and volume.size(gps) > 0
  expect is_start_of(volume.salvage(gps), recorded)
}

test "case 4: a file comes back without its name, while the next one is recorded" {
  var volume = Volume.mount()
  gps = volume.create("gps")
  Card.settle()
  for block in noise(162_240).chunks(block_bytes) {
    volume.append(gps, block)
    volume.flush()
  }

  Card.cut_power_with(tears_all_but_data)
  volume = Volume.mount()
  volume.begin_rescue()
  engine = volume.create("engine")
  volume.append(engine, noise(20_000, 1))
  expect finish_rescue(edit volume) == Report { rescued: [found("lost", 162_240)] }
  expect volume.read(gps) == noise(162_240) and volume.find("lost") == gps
  expect volume.read(engine) == noise(20_000, 1)

  writes = Card.writes
  expect rescue(edit volume) == Report {} and Card.writes == writes

  volume.delete(gps)
  Card.restart()
  volume = Volume.mount()
  expect rescue(edit volume) == Report {} and volume.list() == ["engine"]
}
