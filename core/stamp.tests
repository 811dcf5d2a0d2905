import random

const pointer = Pointer { address: 7, file: Id(1), writer: Id(2), offset: 3 }
const stamp = Stamp { kind: :data, owner: Id(1), writer: Id(2), position: 3, size: 5 }

fn stamp_of(block: Block, address: u32) -> Stamp? {
  var checked = copy block
  found = read_stamp(edit checked, address)
  expect checked == block
  found
}

fn bytes_of(block: Block, at: Pointer) -> List<u8>? {
  var checked = copy block
  size = try accept(edit checked, at)
  copy checked[header_size..header_size + size]
}

test "a stamp reads back" (any_stamp: Stamp, address: u32, method: Method) {
  block = seal(any_stamp, List.filled(any_stamp.size, u8(9)), address, method)
  expect stamp_of(block, address) == any_stamp
}

test "a block is accepted only by the pointer that it was written for" {
  method = each(Method.all)
  block = seal(stamp, "hello", 7, method)
  expect bytes_of(block, pointer) == "hello".bytes
  expect bytes_of(block, Pointer { ..pointer, address: 8 }) is none
  expect bytes_of(block, Pointer { ..pointer, file: Id(9) }) is none
  expect bytes_of(block, Pointer { ..pointer, writer: Id(9) }) is none
  expect bytes_of(block, Pointer { ..pointer, offset: 9 }) is none
  expect bytes_of(seal(Stamp { ..stamp, kind: :record }, "hello", 7, method), pointer) is none
}

test "a change to any byte is noticed" {
  method = each(Method.all)
  for at in 0..block_size {
    var block = seal(stamp, "hello", 7, method)
    block[at] ^= 1
    expect stamp_of(block, 7) is none
  }
}

test "a blank block has no stamp" {
  expect stamp_of([each(u8(0), u8(0xff)); block_size], 0) is none
}

fn plain_crc(bytes: [u8]) -> u64 {
  var register: u64 = 0
  for byte in bytes {
    register ^= byte
    for _ in 0..8 {
      register = (register >> 1) ^ ((register & 1) *% 0xd343_262b_8d17_0495)
    }
  }

  register
}

test "the CRC is the one that's computed a bit at a time" (seed: u32, address: u32) {
  var rng = random.new(seed)
  block = seal(Stamp { ..stamp, size: payload_size }, rng.bytes(payload_size), address, :crc64)
  expect block.load_le64(0) == plain_crc(concat([u64(address).le_bytes(), block[8..]]))
}

test "a tear is noticed though each sector ends in a standard CRC of its own" {
  standard = crc.Crc64.of(each(u64(0xc96c_5795_d787_0f42), u64(0x9a6c_9329_ac4b_c9b5)))
  blocks = [1, 2].map(seed => {
    var rng = random.new(seed), payload = rng.bytes(512 - header_size)
    while payload.size < payload_size {
      frame = rng.bytes(504)
      payload.extend(frame)
      payload.put_le64(standard.update_raw(0, frame))
    }

    seal(Stamp { ..stamp, size: payload_size }, payload, 7, :crc64)
  })

  var torn = copy blocks[0]
  torn[512..1024].copy_from(blocks[1][512..1024])
  expect stamp_of(torn, 7) is none
}
