// Laws that compare several calls. This file is only here for its proofs, and users can't import
// it. It imports both public modules, so that backptr.stet's rule on writes covers them together.

import xxh
import ./backptr as _backptr
import ./card { Block }
import ./core/cells { Payload }
import ./core/file { StoredFile }
import ./core/layout {
  Layout, Link, Record, decode_label, decode_page, decode_record, encode_label, encode_page,
  encode_record, max_links,
}
import ./core/stamp { Method, Pointer, accepted, crc_table, payload_size, seal }
import ./simulated_card as _simulated_card

// Whatever bytes a block holds, it's accepted by one file at most, and at one place in that file.
pub proof fn no_block_has_two_owners(block: Block, a: Pointer, b: Pointer) {
  require accepted(block, a) is not none, accepted(block, b) is not none

  claim a.file == b.file and a.offset == b.offset and a.writer == b.writer
}

// This spells out the layout again, so that it doesn't rest on the code's own reading of a stamp.
pub proof fn accepted_bytes_are_checked_and_stamped(block: Block, pointer: Pointer) {
  claim if accepted(block, pointer) is some(bytes) {
    has_right_checksum(block, pointer.address)
      and block.load_le64(8) == u64(pointer.file)
      and block.load_le64(16) == u64(pointer.writer)
      and block.load_le64(24) == pointer.offset
      and block[34] == 0
      and bytes == block[40..40 + block.load_le16(32)]
  }
}

spec fn has_right_checksum(block: Block, address: u32) -> Bool {
  var addressed = block
  addressed.store_le64(0, address)
  block[35] == 0 and block.load_le64(0) == xxh.xxh64(block[8..], address)
    or block[35] == 1 and block.load_le64(0) == crc_table.update_raw(0, addressed)
}

// A block that reaches the card whole is never taken for a hole, with either checksum.
pub proof fn sealed_bytes_are_accepted(pointer: Pointer, bytes: [u8], method: Method) {
  require bytes.size <= payload_size

  claim accepted(seal(pointer.stamp(bytes.size), bytes, pointer.address, method), pointer) == bytes
}

// A read returns `byte_at` for each offset. A byte that it takes from the card is in an intact
// block that's stamped with this very file, and the stamp puts it at this very offset.
pub proof fn a_byte_is_the_files_own(file: StoredFile, image: [Block], at: Size) {
  require not file.is_in_tail(at)

  claim if file.byte_at(image, at) is some(byte) {
    file.pointer_to(at) is some(pointer)
      and image.get(pointer.address) is some(block)
      and has_right_checksum(block, pointer.address)
      and block.load_le64(8) == u64(file.id)
      and 0 <= at - block.load_le64(24) < block.load_le16(32)
      and byte == block[40 + at - block.load_le64(24)]
  }
}

// However their pointers overlap after a crash, two files never both read from one block.
pub proof fn no_block_is_read_by_two_files(
  a: StoredFile,
  in_a: Size,
  b: StoredFile,
  in_b: Size,
  image: [Block],
) {
  require a.id != b.id, not a.is_in_tail(in_a), not b.is_in_tail(in_b)
  require a.byte_at(image, in_a) is not none, b.byte_at(image, in_b) is not none

  claim a.pointer_to(in_a)?.address != b.pointer_to(in_b)?.address
}

// What a cell is given to save is decoded as it was, whatever pads it.
pub proof fn a_label_reads_back(layout: Layout, payload: Payload) {
  claim if payload.starts_with(encode_label(layout)) {
    decode_label(payload) is some(found)
      and found.block_count == layout.block_count
      and found.slot_count == layout.slot_count
      and found.method == layout.method
  }
}

pub proof fn a_page_reads_back(links: [Link], payload: Payload) {
  require links.size <= max_links

  claim if payload.starts_with(encode_page(links)) { decode_page(payload) == links }
}

pub proof fn a_record_reads_back(record: Record, layout: Layout, payload: Payload) {
  require record.fits(layout)

  claim if payload.starts_with(encode_record(record)) { decode_record(payload, layout) == record }
}

// Whatever a rescue adds to a file, each byte that it had is still read from the same block.
pub proof fn a_rescue_moves_no_byte(before: StoredFile, after: StoredFile, at: Size) {
  require after.continues(before), at < before.size()

  claim after.pointer_to(at) == before.pointer_to(at)
}

// A byte that it adds can only be read from a block with the id of the file, and the writer of
// its last byte, unless the file has been shortened since.
pub proof fn a_rescue_mixes_no_writers(before: StoredFile, after: StoredFile, at: Size) {
  require after.continues(before), 0 < before.size() <= at, before.closed_by() is none

  claim if after.pointer_to(at) is some(added) and before.pointer_to(before.size()) is some(last) {
    added.file == before.id and added.writer == last.writer
  }
}

// If it has, the block has the shortening's writer, and no byte from before the new end.
pub proof fn a_rescue_adds_nothing_that_was_cut_off(
  before: StoredFile,
  after: StoredFile,
  at: Size,
) {
  require after.continues(before), before.size() <= at < after.size()

  claim if before.closed_by() is some(writer) and after.pointer_to(at) is some(added) {
    added.file == before.id and added.writer == writer and added.offset >= before.size()
  }
}
