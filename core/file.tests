import random

// Its data blocks are 24 to 99.
fn small() -> Layout { Layout.of(100, 4) else panic("4 slots fit in 100 blocks") }

fn empty_file() -> StoredFile {
  links: List<Link> = [Link { id: Id(1), slot: 0 }]
  StoredFile {
    id: Id(1),
    owner: 0,
    name: "gps",
    listing: Listing { directory: Id(9), era: Era(2), home: 0 },
    links,
    end: End.inherited(next_writer: Id(2)),
  }
}

// The file's block with that index, as its creator wrote it.
fn block(index: Size, address: u32, size: Size = payload_size) -> Survivor {
  pointer = Pointer { address, file: Id(1), writer: Id(2), offset: index * payload_size }
  Survivor { address, stamp: pointer.stamp(size) }
}

test "a file grows to its last survivor, in one extent if they're where it would put them" {
  var file = empty_file()
  file.regrow(small(), [block(4, 34, size: 10), block(1, 31), block(2, 32)])
  expect file.runs.size == 1
  expect file.extent(0) == Extent { address: 30, size: 4 * payload_size + 10, writer: Id(2) }
}

test "a last block that was saved with more bytes counts only those as gained" {
  var file = empty_file()
  file.regrow(small(), [block(0, 30, size: 10)])
  file.regrow(small(), [block(0, 30, size: 25)])
  expect file.size() == 25 and file.bytes_in(block(0, 30, size: 25), start: 10) == 15
}

test "another file's or writer's block doesn't continue a file, and nor does one out of step" {
  var file = empty_file()
  file.regrow(small(), [block(0, 30)])
  next = block(1, 31).stamp
  stamp = each(
    Stamp { ..next, owner: Id(7) },
    Stamp { ..next, writer: Id(7) },
    Stamp { ..next, kind: :record },
    Stamp { ..next, position: payload_size + 1 },
  )

  file.regrow(small(), [Survivor { address: 31, stamp }])
  expect file.size() == payload_size
}

test "a closed run stays as it is, and only the next writer's blocks carry on from it" {
  var file = empty_file()
  file.regrow(small(), [block(0, 30, size: 10)])
  closed = Record { ..file.record(small(), 0, 1), next_writer: Id(3), is_closed: true }
  file.end.pass(closed, run_count: 1)
  file.regrow(small(), [block(0, 30), block(1, 31)])
  expect file.size() == 10

  // Its blocks start where the file ends, though they're next to the closed run's on the card.
  missing = each(0, 1)
  stamp = Stamp { ..block(0, 31).stamp, writer: Id(3), position: 10 + missing * payload_size }
  file.regrow(small(), [Survivor { address: u32(31 + missing), stamp }])
  expect file.extent(0) == Extent { address: 30, size: 10, writer: Id(2) }
  expect file.extent(1) == Extent { address: 31, size: (missing + 1) * payload_size, writer: Id(3) }
}

test "wherever the survivors are, the file reads them all and its extents fit the card" (
  seed: u32,
) {
  var rng = random.new(seed), addresses = List.filled_by(76, i => u32(24 + i))
  rng.shuffle(edit addresses)
  odds = [0.03, 0.2, 0.9][rng.below(3)]
  survivors = List.filled_by(76, i => block(i, addresses[i])).filter(_ => rng.chance(odds))

  var file = empty_file()
  file.regrow(small(), survivors)
  expect survivors.all(survivor => file.bytes_in(survivor, 0) == payload_size)
  for index in 0..file.runs.size {
    expect file.extent(index).address >= 24 and file.extent(index).end() <= 100
  }
}
