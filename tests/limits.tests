// Shows why NOTES.md has the limit that nobody hostile chooses the recorded bytes.

import ../backptr { Volume }
import ../card { Card }
import ../core/stamp { payload_size }
import ../simulated_card { SimulatedCard }
import ./kit { block_at }

with Card = SimulatedCard.new(1000, seed: 1, cache_size: 10_000)

// With one slot, the label, the page and the record come before this.
const first_data_block = 12

test "data that's chosen to suit the CRC lets a torn block be read" {
  // These differ from a blank card's bytes by the CRC's own polynomial.
  blank = List.filled(payload_size, u8(0xff))
  var data = copy blank
  data.store_le64(1000, ~((u64(0xd343_262b_8d17_0495) <<% 1) | 1))
  data[1008] = 0xfe

  var volume = Volume.format(slots: 1)
  gps = volume.create("gps")
  volume.append(gps, data)
  volume.flush()

  // The write is torn, and misses just the sector that has them.
  var block = block_at(first_data_block)
  block[1024..1536].fill(0xff)
  Card.write(first_data_block, block)
  Card.settle_and_cut()

  volume = Volume.mount()
  expect volume.read(gps) == blank
}
