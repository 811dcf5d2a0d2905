const pointer = Pointer { address: 7, file: Id(1), session: Id(2), offset: 3 }
const stamp = Stamp { kind: :data, owner: Id(1), session: Id(2), position: 3, size: 5 }

test "a stamp reads back" (any_stamp: Stamp, address: u32) {
  block = seal(any_stamp, List.filled(any_stamp.size, u8(9)), address)
  expect read_stamp(block, address) == any_stamp
}

test "a block is accepted only by the pointer that it was written for" {
  block = seal(stamp, "hello", 7)
  expect accept(block, pointer) == "hello".bytes
  expect accept(block, Pointer { ..pointer, address: 8 }) is none
  expect accept(block, Pointer { ..pointer, file: Id(9) }) is none
  expect accept(block, Pointer { ..pointer, session: Id(9) }) is none
  expect accept(block, Pointer { ..pointer, offset: 9 }) is none
  expect accept(seal(Stamp { ..stamp, kind: :record }, "hello", 7), pointer) is none
}

test "a change to any byte is noticed" {
  for at in 0..block_size {
    var block = seal(stamp, "hello", 7)
    block[at] ^= 1
    expect read_stamp(block, 7) is none
  }
}

test "a blank block has no stamp" {
  expect read_stamp([each(u8(0), u8(0xff)); block_size], 0) is none
}
