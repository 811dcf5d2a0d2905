import random

test "files that grow together each get a run" {
  var pool = Pool.new(10, 30, spacing: 4)
  expect pool.acquire(1) == 10 and pool.acquire(2) == 14
  expect pool.acquire(1, 11) == 11 and pool.acquire(2, 15) == 15
  expect pool.acquire(1, 14) == 18
}

test "every free place is found, and a doubtful one is left alone" {
  var pool = Pool.new(10, 15, spacing: 3), taken = List<u32>()
  pool.doubt(12, 13, 2)
  while pool.acquire(1, 15) is some(place) { taken.push(place) }
  expect taken.sorted() == [10, 11, 13, 14]

  pool.discover(12, :free)
  expect pool.acquire(1) == 12
}

test "a file can only release what it holds" {
  var pool = Pool.new(0, 1, spacing: 1)
  expect pool.acquire(1) == 0
  pool.release(0, 1, 2)
  expect pool.free_count == 0
  pool.release(0, 1, 1)
  expect pool.free_count == 1
}

test "a doubtful place is released only by the one file that points to it" {
  var pool = Pool.new(0, 2, spacing: 1)
  pool.doubt(0, 1, 1)
  pool.doubt(1, 2, 1)
  pool.doubt(1, 2, 2)
  pool.release(0, 1, 2)
  pool.release(1, 2, each(1, 2))
  expect pool.free_count == 0
  pool.release(0, 1, 1)
  expect pool.holder(0) == :free
}

test "a range is doubted and released just as its places would be one by one" (
  ranges: List<(u8, u8, Bool)>,
) {
  var whole = Pool.new(0, 255, spacing: 1), single = Pool.new(0, 255, spacing: 1)
  for i, (a, b, is_release) in ranges {
    (start, end, file) = (min(a, b), max(a, b), i % 3)
    if is_release { whole.release(start, end, file) } else { whole.doubt(start, end, file) }
    for at in start..end {
      if is_release { single.release(at, at + 1, file) } else { single.doubt(at, at + 1, file) }
    }

    expect whole == single
  }
}

test "a new file's first slot is its own owner" {
  var pool = Pool.new(0, 3, spacing: 1)
  expect pool.acquire(none) == 0 and pool.acquire(none) == 1
  pool.release(0, 3, 1)
  expect pool.holder(0) == :file(0) and pool.holder(1) == :free
}

// This is a 16 GB card. The test runs out of time if each search looks at all of its places.
test "the last free places of a large pool are found quickly, wherever they are" {
  size: u32 = 1 << 22
  var pool = Pool.new(0, size, spacing: each(1, 256))
  pool.doubt(0, size, 1)
  layouts: List<List<u32>> = [[0], [size / 2, size / 2 + 1], [size - 1], [7, size - 300]]
  places = layouts[each(0..layouts.size)]
  for place in places { pool.discover(place, :free) }

  for _ in 0..50_000 {
    taken = places.map(_ => pool.acquire(2) else panic("a place is free"))
    expect taken.sorted() == places
    for place in taken { pool.release(place, place + 1, 2) }
  }
}

test "a new run starts at the next free place after the last one's spacing" (seed: u32) {
  var rng = random.new(seed), cursor = 0
  size = 1 + rng.below(2000)
  spacing = [1, 100, 256][rng.below(3)]
  var pool = Pool.new(10, u32(10 + size), spacing)
  pool.doubt(10, u32(10 + size), 1)

  for _ in 0..200 {
    start = 10 + rng.below(size)
    if rng.chance(0.2) {
      pool.release(u32(start), u32(min(start + rng.below(600), 10 + size)), 1 + rng.below(2))
    } else if rng.chance(0.2) and pool.holder(start) == :doubtful(1) {
      pool.discover(u32(start), :free)
    } else {
      in_turn = List.filled_by(size, step => u32(10 + (cursor + step) % size))
      expected = in_turn.first_where(place => pool.holder(place) == :free)
      expect pool.acquire(2) == expected
      if expected is some(place) { cursor = (place - 10 + spacing) % size }
    }
  }
}

test "a withheld place isn't given out until it's freed" {
  var pool = Pool.new(10, 14, spacing: 1)
  pool.doubt(11, 12, 2)
  expect pool.acquire(1) == 10 and pool.withhold_free().list() == [12, 13]
  expect pool.acquire(1, 12) is none

  pool.discover(13, :free)
  expect pool.acquire(1, 12) == 13
  pool.free_withheld()
  expect pool.free_count == 1 and pool.acquire(1) == 12
}
