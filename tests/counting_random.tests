// A Random with no entropy, which gives the ids 1, 2, 3 and so on. Start a new one at each boot.

pub data CountingRandom { drawn: u64 = 0 }

pub CountingRandom is Random {
  fn below(self, _n: Int) -> Int { 0 }

  fn bytes(edit self, n: Int) -> List<u8> {
    @drawn += 1
    id = @drawn.le_bytes()
    List.filled_by(n, i => id[i % 8])
  }
}
