// core/stamp.stet as it was before tuning, without its comments and claims.

import xxh
import ../../card { Block, block_size }

pub const header_size = 40
pub const payload_size = block_size - header_size

pub type Id = distinct u64

pub type Kind = data | label | page | record
pub type PayloadSize = Int where 0 <= it <= payload_size

pub data Stamp { kind: Kind, owner: Id, session: Id, position: Size, size: PayloadSize }

pub data Pointer { address: u32, file: Id, session: Id, offset: Size }

pub fn Pointer.stamp(self, size: PayloadSize) -> Stamp {
  Stamp { kind: :data, owner: @file, session: @session, position: @offset, size }
}

fn checksum(block: Block, address: u32) -> u64 { xxh.xxh64(block[8..], address) }

pub fn seal(stamp: Stamp, payload: [u8], address: u32) -> Block {
  require payload.size == stamp.size

  var block: Block = [0; block_size]
  block.store_le64(8, u64(stamp.owner))
  block.store_le64(16, u64(stamp.session))
  block.store_le64(24, u64(stamp.position))
  block.store_le16(32, u16(stamp.size))
  block[34] = u8(Int(stamp.kind))
  block[header_size..header_size + payload.size].copy_from(payload)
  block.store_le64(0, checksum(block, address))
  block
}

pub fn read_stamp(block: Block, address: u32) -> Stamp? {
  if block.load_le64(0) != checksum(block, address) { return none }

  Stamp {
    kind: try Kind.all.get(block[34]),
    owner: Id(block.load_le64(8)),
    session: Id(block.load_le64(16)),
    position: try Size.of(block.load_le64(24)),
    size: try PayloadSize.of(block.load_le16(32)),
  }
}

pub fn Stamp.agrees_with(self, pointer: Pointer) -> Bool {
  @kind == :data
    and @owner == pointer.file
    and @session == pointer.session
    and @position == pointer.offset
}

pub fn accept(block: Block, pointer: Pointer) -> [u8]? {
  from block

  stamp = try read_stamp(block, pointer.address)
  if not stamp.agrees_with(pointer) { return none }
  block[header_size..header_size + stamp.size]
}
