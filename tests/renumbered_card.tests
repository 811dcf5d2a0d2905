// The enclosing Card, but with a power-up number of the test's choosing.

import ../card { Card }

pub data RenumberedCard { number: u64 }

pub RenumberedCard is Card {
  forward block_count, read, write

  fn power_up(self) -> u64 { @number }
}
