// How much of the card an append reads during a rescue, to find room that has nothing to rescue.

import random
import ../backptr { File, Volume }
import ../card { Card, block_size }
import ../support/recording { finish_rescue }
import ./kit { block_at, block_bytes, first_data_block, first_record_block, formatted_card, record }

// The card is filled with twenty files, each of which then becomes one kind of part.
const part_count = 20
const part_blocks = 256
const part_size = part_blocks * block_bytes

type Part = live | lost | blank | deleted | holes

const taken: [Part; 2] = [:live, :lost]
const safe: [Part; 3] = [:blank, :deleted, :holes]

with Card = formatted_card(blocks: first_data_block + part_count * part_blocks)

// Leaves those parts on the card, in that order.
fn lay_out(parts: [Part]) {
  var volume = Volume.mount(), files = Map<Int, File>()
  for i, part in parts {
    if part != :lost { files[i] = volume.create("part {i}") }
  }

  page = List.filled_by(4, i => block_at(4 + i))
  data = List.filled(part_size, u8(1))
  for i, part in parts {
    if part == :lost { files[i] = volume.create("part {i}") }
    volume.append(files[i], data)
  }

  volume.flush()
  for i, block in page { Card.write(u32(4 + i), block) }
  volume = Volume.mount()
  for i, part in parts {
    if part is :blank | :deleted { volume.delete(files[i]) }
    if part is not :blank | :holes { continue }

    start = first_data_block + i * part_blocks
    for address in start..start + part_blocks { Card.write(u32(address), [0xff; block_size]) }
  }
}

test "a tenth of the card that's safe is soon found, wherever it is and whatever it was" (
  seed: u32,
) {
  set_time_limit(120s)
  var rng = random.new(seed)
  odds = [0.0, 0.5, 1.0][rng.below(3)]
  var parts = List.filled_by(part_count, _ => taken[Int(rng.chance(odds))])
  start = rng.below(part_count - 1)
  for i in start..start + 2 { parts[i] = safe[rng.below(safe.size)] }
  lay_out(parts)
  Card.settle_and_cut()

  // Apart from the cells, that's at most an eighth of the card.
  before = Card.reads
  var volume = Volume.mount()
  volume.begin_rescue()
  next = record(edit volume, "next", List.filled(1000, u8(2)))
  expect Card.reads - before < first_data_block + part_count * part_blocks / 8

  // It's refused only once it has had all the safe room, and it has taken no other.
  volume.append(next, List.filled(2 * part_size - 1000, u8(2)))
  expect volume.append(next, "x") fails :full
  report = finish_rescue(edit volume)
  expect report.rescued.map(file => file.gained)
    == List.filled(parts.count(part => part == :lost), part_size)
}

test "a blank slot that a link leads to is read once, however many there are" {
  var volume = Volume.mount()
  for n in 0..31 { _ = volume.create("stage {n}") }
  Card.settle()
  for address in first_record_block..first_data_block {
    Card.write(u32(address), [0xff; block_size])
  }

  before = Card.reads
  volume = Volume.mount()
  volume.begin_rescue()
  _ = record(edit volume, "next", "x")
  expect Card.reads - before == first_data_block + 1
}
