// What it costs to shorten a file again and again while it grows.

import random
import ../backptr { Volume }
import ../card { Card }
import ./kit { block_bytes, formatted_card }

test "cutting off part of the latest append costs the same, however long the file has become" (
  seed: u32,
) with Card = formatted_card(slots: 200, blocks: 1400) {
  set_time_limit(120s)

  // With so few extents to a record, the file soon has dozens of records.
  var rng = random.new(seed), written = List<u8>()
  capacity = 2 + rng.below(2)
  var volume = Volume.mount_with(capacity)
  if rng.chance(0.3) { volume.begin_rescue() }
  gps = volume.create("gps")
  for _ in 0..100 {
    frame = rng.bytes(1 + rng.below([100, 2 * block_bytes][rng.below(2)]))
    volume.append(gps, frame)
    if rng.chance(0.3) { volume.flush() }
    written.extend(frame[..rng.below(frame.size)])

    // It may flush the frame, write the two records around it and look at the frame's blocks.
    (reads, writes) = (Card.reads, Card.writes)
    volume.shorten(gps, written.size)
    expect Card.writes - writes <= 6 and Card.reads - reads <= 4 + 2
  }

  volume = Volume.mount_with(capacity)
  expect volume.read(gps) == written
}
