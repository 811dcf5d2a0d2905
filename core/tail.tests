import random
import ../simulated_card { SimulatedCard }
import ./stamp { Id }

const pointer = Pointer { address: 0, file: Id(1), writer: Id(2), offset: 0 }

test "a tail writes the block that sealing its bytes would give" (seed: u32)
    with Card = SimulatedCard.new(1, seed: 1) {
  var rng = random.new(seed), tail = Tail.new(), model = List<u8>()
  for _ in 0..40 {
    bytes = rng.bytes(min(rng.below([100, 3000][rng.below(2)]), payload_size - model.size))
    tail.allow(rng.below(200))
    if not tail.try_add(bytes) { tail.add(bytes) }
    model.extend(bytes)
    expect tail.bytes() == model
    if model.size < payload_size and rng.chance(0.5) { continue }

    tail.write(pointer, :crc64)
    var block: Block = [0; block_size]
    Card.read(0, edit block)
    expect block == seal(pointer.stamp(model.size), model, 0, :crc64)
    if model.size == payload_size { model.clear() }
  }
}
