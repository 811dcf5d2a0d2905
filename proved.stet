// Laws that compare several calls. This file is only here for its proofs, and users can't import
// it.

import xxh
import ./card { Block }
import ./core/stamp { Method, Pointer, accepted, crc_table, payload_size, seal }

// Whatever bytes a block holds, it's accepted by one file at most, and at one place in that file.
pub proof fn no_block_has_two_owners(block: Block, a: Pointer, b: Pointer) {
  require accepted(block, a) is not none, accepted(block, b) is not none

  claim a.file == b.file and a.offset == b.offset and a.session == b.session
}

// This spells out the layout again, so that it doesn't rest on the code's own reading of a stamp.
pub proof fn accepted_bytes_are_checked_and_stamped(block: Block, pointer: Pointer) {
  claim if accepted(block, pointer) is some(bytes) {
    has_right_checksum(block, pointer.address)
      and block.load_le64(8) == u64(pointer.file)
      and block.load_le64(16) == u64(pointer.session)
      and block.load_le64(24) == pointer.offset
      and block[34] == 0
      and bytes == block[40..40 + block.load_le16(32)]
  }
}

spec fn has_right_checksum(block: Block, address: u32) -> Bool {
  var addressed = block
  addressed.store_le64(0, address)
  block[35] == 0 and block.load_le64(0) == xxh.xxh64(block[8..], address)
    or block[35] == 1 and block.load_le64(0) == crc_table.update_raw(0, addressed)
}

// A block that reaches the card whole is never taken for a hole, with either checksum.
pub proof fn sealed_bytes_are_accepted(pointer: Pointer, bytes: [u8], method: Method) {
  require bytes.size <= payload_size

  claim accepted(seal(pointer.stamp(bytes.size), bytes, pointer.address, method), pointer) == bytes
}
