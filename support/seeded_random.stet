// A Random whose ids come from a seed. Every run is then the same, so two can be compared.

import random

pub data SeededRandom { rng: random.Rng }

pub SeededRandom is Random {
  fn below(edit self, n: Int) -> Int {
    if n > 0 { @rng.below(n) } else { 0 }
  }

  fn bytes(edit self, n: Int) -> List<u8> { @rng.bytes(n) }
}
