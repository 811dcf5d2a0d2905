// Laws that compare several calls. This file is only here for its proofs, and users can't import
// it.

import xxh
import ./card { Block }
import ./core/stamp { Pointer, accept, crc_table }

// Whatever bytes a block holds, it's accepted by one file at most, and at one place in that file.
pub proof fn no_block_has_two_owners(block: Block, a: Pointer, b: Pointer) {
  require accept(block, a) is not none, accept(block, b) is not none

  claim a.file == b.file and a.offset == b.offset and a.session == b.session
}

// This spells out the layout again, so that it doesn't rest on the code's own reading of a stamp.
pub proof fn accepted_bytes_are_checked_and_stamped(block: Block, pointer: Pointer) {
  claim if accept(block, pointer) is some(bytes) {
    (block[35] == 0 and block.load_le64(0) == xxh.xxh64(block[8..], pointer.address)
        or block[35] == 1
          and block.load_le64(0)
            == crc_table.update_raw(block.load_le64(0) ^ pointer.address, block))
      and block.load_le64(8) == u64(pointer.file)
      and block.load_le64(16) == u64(pointer.session)
      and block.load_le64(24) == pointer.offset
      and bytes == block[40..40 + block.load_le16(32)]
  }
}
