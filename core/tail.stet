// The block that a file is filling. Its bytes are gathered where they'll be in the block, so that
// it can be sealed and written without another copy.

import ../card { Block, Card, block_size }
import ./stamp {
  Method, PayloadSize, Pointer, accepted, header_size, payload_size, seal, seal_in_place,
}

// Until it has more bytes than this, a tail makes do with a list, so tiny files take little memory.
const max_listed = 512

pub type Tail {
  pub readonly size: PayloadSize = 0,
  pub readonly limit: PayloadSize = 0,  // `try_add` keeps the size below this.
  block: Box<Block>? = none,
  is_padded: Bool = true,  // Whether the block has only zeros after the payload.
  listed: List<u8> = [],   // The bytes, while there's no block.
}
  // A quick append never starts a block, since none has been set aside for it.
  claim @size > 0 or @limit == 0
  claim if @block is none { @listed.size == @size <= max_listed }

pub fn Tail.new() -> Tail { Tail {} }

pub fn Tail.bytes(self) -> [u8] {
  if @block is some(block) { block[header_size..header_size + @size] } else { @listed }
}

// Lets `try_add` take fewer than `room` more bytes, as long as they don't start or fill the block.
pub fn Tail.allow(edit self, room: Size) {
  @limit = if @size == 0 { 0 } else { min(@size + room, payload_size) }
}

// Adds the bytes if that's allowed and takes only a copy. Otherwise it returns false.
pub inline fn Tail.try_add(edit self, bytes: [u8]) -> Bool {
  claim @bytes() == if result { (old self).bytes() + bytes } else { (old self).bytes() }
  claim if result { old @size > 0 and @size < @limit } else { identical(self, old self) }

  end = @size + bytes.size
  if end >= @limit { return false }

  edit block = @block else return false
  block[header_size + @size..header_size + end].copy_from(bytes)
  @size = end
  true
}

pub fn Tail.add(edit self, bytes: [u8]) {
  require @size + bytes.size <= payload_size
  claim @bytes() == (old self).bytes() + bytes

  end = @size + bytes.size
  if @block is none and end > max_listed { @move_to_block() }
  if edit @block is some(block) {
    block[header_size + @size..header_size + end].copy_from(bytes)
  } else {
    @listed.extend(bytes)
  }

  @size = end
}

fn Tail.move_to_block(edit self) {
  var block = Box.of([u8(0); block_size])
  block[header_size..header_size + @size].copy_from(@listed.take())
  @block = block
}

// Writes the block as it is so far. If it's full, the tail is then empty, ready for the next one.
pub fn Tail.write(edit self, pointer: Pointer, method: Method) {
  // A read by that pointer gets just the tail's bytes from the block.
  claim before Card.write(address, block) {
    address == pointer.address and accepted(block, pointer) == (old self).bytes()
  }

  claim if succeeds { Card.write.calls.size == 1 and @limit == 0 }
  claim if succeeds and old @size == payload_size {
    @size == 0
  } else {
    @bytes() == (old self).bytes()
  }

  stamp = pointer.stamp(@size)
  if edit @block is some(block) {
    if not @is_padded { block[header_size + @size..].fill(0) }
    seal_in_place(edit block, stamp, pointer.address, method)
    Card.write(pointer.address, block)
  } else {
    Card.write(pointer.address, seal(stamp, @listed, pointer.address, method))
  }

  @is_padded = @size < payload_size
  @limit = 0
  if @size == payload_size { @size = 0 }
}
