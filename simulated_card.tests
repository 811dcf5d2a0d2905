import ./card { Block, Card, Unreachable, block_size }
import ./tests/kit { block_at }

fn filled(byte: u8) -> Block { [byte; block_size] }

test "with power, a read returns the latest write" (seed: u8, writes: List<(u8, u8)>) {
  var card = SimulatedCard.new(4, seed, cache_size: 3), model = [u8(0xff); 4]
  for (place, byte) in writes {
    address = u32(place % 4)
    model[address] = byte
    with Card = edit card {
      Card.write(address, filled(byte))
      for at, latest in model { expect block_at(u32(at)) == filled(latest) }
    }

    expect card.pending <= 3
  }

  card.settle_and_cut()
  with Card = edit card {
    for at, latest in model { expect block_at(u32(at)) == filled(latest) }
  }
}

test "a power cut can leave a block blank, torn or with either of two writes" {
  var seen = Set<Int>()
  for seed in 0..100 {
    var card = SimulatedCard.new(1, seed)
    with Card = edit card {
      Card.write(0, filled(1))
      Card.write(0, filled(2))
    }

    card.cut_power()
    block = with Card = edit card { block_at(0) }
    seen.add(if block == filled(block[0]) { Int(block[0]) } else { -1 })
  }

  expect seen == Set.of([0xff, -1, 1, 2])
}

test "a full cache may save a later write before an earlier one" {
  var overtaken = 0
  for seed in 0..20 {
    var card = SimulatedCard.new(2, seed, cache_size: 1)
    with Card = edit card {
      Card.write(0, filled(1))
      Card.write(1, filled(1))
    }

    card.cut_power_with(_ => :lost)
    with Card = edit card {
      overtaken += Int(block_at(0) == blank and block_at(1) == filled(1))
    }
  }

  expect 0 < overtaken < 20
}

test "a stopped card answers again once its power is back" {
  var card = SimulatedCard.new(1, 0)
  card.stop_after(1)
  with Card = edit card {
    Card.write(0, filled(1))
    expect Card.write(0, filled(2)) fails Unreachable {}
    expect block_at(0) fails Unreachable {}
  }

  card.cut_power_with(_ => :saved)
  with Card = edit card { expect block_at(0) == filled(1) }
}

test "a stopped card can resume, with its writes still pending" {
  var card = SimulatedCard.new(1, 0)
  card.stop_after(1)
  with Card = edit card { Card.write(0, filled(1)) }

  card.resume()
  with Card = edit card { expect block_at(0) == filled(1) }
  card.cut_power_with(_ => :lost)
  with Card = edit card { expect block_at(0) == blank }
}

test "only a power cut changes the power-up's number" with Card = SimulatedCard.new(1, 0) {
  for number in 1..=3 {
    expect Card.power_up() == number
    Card.stop_after(1)
    Card.write(0, filled(1))
    Card.resume()
    Card.settle()
    expect Card.power_up() == number
    Card.cut_power()
  }
}
