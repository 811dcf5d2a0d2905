// Every block on the card begins with a checksum and a stamp that says whose it is.
//
//     0   checksum  u64  of all the rest, seeded with the block's address
//     8   owner     u64
//     16  writer    u64
//     24  position  u64
//     32  size      u16
//     34  kind      u8
//     35  method    u8   which checksum it is, and then four zeros
//     40  payload, padded with zeros
//
// A writer is an id for one unbroken stretch of writing. Each mount has one. A mount that creates
// or shortens a file makes another, and stamps that file's data with it from then on.

must not panic

import crc
import xxh
import ../card { Block, block_size }

pub const header_size = 40
pub const payload_size = block_size - header_size

// Names a directory, a record or a writer. A file's id is that of its first record.
pub type Id = distinct u64

pub type Kind = data | label | page | record
pub type PayloadSize = Int where 0 <= it <= payload_size

pub data Stamp {
  kind: Kind,
  owner: Id,  // The back-pointer: a data block's file, or the directory of a file's first record.
  writer: Id,
  position: Size,  // For data, the offset of its first byte in the file. For a cell, its version.
  size: PayloadSize,
}

// The forward end: a file's word that its bytes from `offset` on were written to `address`.
pub data Pointer { address: u32, file: Id, writer: Id, offset: Size }

// Returns the stamp for the block that this points to.
pub fn Pointer.stamp(self, size: PayloadSize) -> Stamp {
  claim result.agrees_with(self) and result.size == size

  Stamp { kind: :data, owner: @file, writer: @writer, position: @offset, size }
}

// A block of either method can be read. The CRC is about five times as fast.
pub type Method = xxh64 | crc64

// This mustn't be a standard polynomial. Frames that each ended in that same CRC could be swapped
// for one another by a torn write, and leave the block's CRC as it was. It's the first primitive
// one from the start of the SHA-256 of "backptr", with the top bit set.
pub const crc_table = crc.Crc64.of(0xd343_262b_8d17_0495)

// The CRC is of the whole block, with the address in the checksum's place. That's faster than the
// odd size after the checksum.
spec fn checksum_of(block: Block, address: u32, method: Method) -> u64 {
  var addressed = block
  addressed.store_le64(0, address)
  match method {
    :xxh64 => xxh.xxh64(block[8..], address)
    :crc64 => crc_table.update_raw(0, addressed)
  }
}

// This edits the block and restores it, since a copy would cost half as much again as the CRC.
fn checksum(edit block: Block, address: u32, method: Method) -> u64 {
  claim result == checksum_of(old block, address, method) and block == old block

  if method == :xxh64 { return xxh.xxh64(block[8..], address) }

  stored = block.load_le64(0)
  block.store_le64(0, address)
  sum = crc_table.update_raw(0, block)
  block.store_le64(0, stored)
  sum
}

pub fn seal(stamp: Stamp, payload: [u8], address: u32, method: Method) -> Block {
  require payload.size == stamp.size
  claim stamp_in(result, address) == stamp
  claim result[header_size..header_size + stamp.size] == payload

  var block: Block = [0; block_size]
  block[header_size..header_size + payload.size].copy_from(payload)
  seal_in_place(edit block, stamp, address, method)
  block
}

// Writes the header of a block that already has its payload and padding.
pub fn seal_in_place(edit block: Block, stamp: Stamp, address: u32, method: Method) {
  claim stamp_in(block, address) == stamp
  claim block[header_size..] == (old block)[header_size..]

  block.store_le64(8, u64(stamp.owner))
  block.store_le64(16, u64(stamp.writer))
  block.store_le64(24, u64(stamp.position))
  block.store_le64(32, u64(stamp.size + (Int(stamp.kind) << 16) + (Int(method) << 24)))
  sum = checksum(edit block, address, method)
  block.store_le64(0, sum)
}

pub fn method_of(block: Block) -> Method? { Method.all.get(block[35]) }

// This is none for a block that's blank, torn or was meant for another address.
pub spec fn stamp_in(block: Block, address: u32) -> Stamp? {
  method = try method_of(block)
  if block.load_le64(0) == checksum_of(block, address, method) { decode(block) } else { none }
}

pub fn read_stamp(edit block: Block, address: u32) -> Stamp? {
  claim result == stamp_in(old block, address) and block == old block

  method = try method_of(block)
  sum = checksum(edit block, address, method)
  if block.load_le64(0) == sum { decode(block) } else { none }
}

fn decode(block: Block) -> Stamp? {
  Stamp {
    kind: try Kind.all.get(block[34]),
    owner: Id(block.load_le64(8)),
    writer: Id(block.load_le64(16)),
    position: try Size.of(block.load_le64(24)),
    size: try PayloadSize.of(block.load_le16(32)),
  }
}

// A pointer is believed only when both ends agree. The writer has to match too: a crash can
// shorten a file, and what's appended then mustn't be confused with what was lost at the same
// offset.
pub fn Stamp.agrees_with(self, pointer: Pointer) -> Bool {
  @kind == :data
    and @owner == pointer.file
    and @writer == pointer.writer
    and @position == pointer.offset
}

// The file's bytes in the block that was read at the pointer, or none if it's a hole.
pub spec fn accepted(block: Block, pointer: Pointer) -> [u8]? {
  stamp = try stamp_in(block, pointer.address)
  if stamp.agrees_with(pointer) { block[header_size..header_size + stamp.size] } else { none }
}

// Returns how many of the file's bytes follow the block's header, or none if it's a hole.
pub fn accept(edit block: Block, pointer: Pointer) -> PayloadSize? {
  claim block == old block
  claim accepted(block, pointer)
    == if result is some(size) { some(block[header_size..][..size]) } else { none }

  stamp = try read_stamp(edit block, pointer.address)
  if stamp.agrees_with(pointer) { stamp.size } else { none }
}
