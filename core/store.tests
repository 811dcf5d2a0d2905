import splitmix
import ../simulated_card { SimulatedCard }
import ../tests/renumbered_card { RenumberedCard }

// Ways to make a number from a count, which a recorder might use for its power-ups or its Random.
type Sequence = counted | falling | shifted | strided | mixed | hashed

fn Sequence.at(self, n: u64) -> u64 {
  match self {
    :counted => n
    :falling => ~n
    :shifted => n << 56
    :strided => n *% splitmix.increment
    :mixed => splitmix.mix(n)
    :hashed => xxh.xxh64(n.le_bytes())
  }
}

test "ids differ if the power-ups or the draws do, whatever pattern each follows"
    with Card = SimulatedCard.new(1, seed: 1) {
  (numbers, draws) = (each(Sequence.all), each(Sequence.all))
  var ids = Set<Id>()
  for power_up in 0..40 {
    for draw in 0..40 {
      Random.bytes.answer_next(copy draws.at(u64(draw)).le_bytes()[..])
      ids.add(with Card = RenumberedCard { number: numbers.at(u64(power_up)) } { new_id() })
    }
  }

  expect ids.size == 40 * 40
}
