// A Random that always gives the same id, as one that has no entropy would just after each boot.

pub data StuckRandom {}

pub StuckRandom is Random {
  fn below(self, _n: Int) -> Int { 0 }
  fn bytes(self, n: Int) -> List<u8> { List.filled(n, u8(7)) }
}
