test "files that grow together each get a run" {
  var pool = Pool.new(10, 30, spacing: 4)
  expect pool.acquire(Id(1)) == 10 and pool.acquire(Id(2)) == 14
  expect pool.acquire(Id(1), 11) == 11 and pool.acquire(Id(2), 15) == 15
  expect pool.acquire(Id(1), 14) == 18
}

test "every free place is found, and a doubtful one is left alone" {
  var pool = Pool.new(10, 15, spacing: 3), taken = List<u32>()
  pool.doubt(12, Id(2))
  while pool.acquire(Id(1), 15) is some(place) { taken.push(place) }
  expect taken.sorted() == [10, 11, 13, 14]

  pool.discover(12, :free)
  expect pool.acquire(Id(1)) == 12
}

test "a file can only release what it holds" {
  var pool = Pool.new(0, 1, spacing: 1)
  expect pool.acquire(Id(1)) == 0
  pool.release(0, Id(2))
  expect pool.free_count == 0
  pool.release(0, Id(1))
  expect pool.free_count == 1
}

test "a doubtful place is released only by the one file that points to it" {
  var pool = Pool.new(0, 2, spacing: 1)
  pool.doubt(0, Id(1))
  pool.doubt(1, Id(1))
  pool.doubt(1, Id(2))
  pool.release(0, Id(2))
  pool.release(1, each(Id(1), Id(2)))
  expect pool.free_count == 0
  pool.release(0, Id(1))
  expect pool.holder(0) == :free
}
