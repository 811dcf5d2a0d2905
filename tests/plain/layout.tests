// core/layout.stet as it was before tuning, without its comments and claims.

import xxh
import ./cells { CellNumber, Payload, copies }
import ./stamp { Id, payload_size }

const magic = "backptr1"
const slots_per_page = 32

pub const max_name_size = 255

const link_size = 12
const links_start = 2
pub const max_links = (payload_size - links_start) / link_size

const no_slot: u32 = 0xffff_ffff
const name_start = 23
const extent_size = 20
const extents_start = name_start + max_name_size
pub const max_extents = (payload_size - extents_start) / extent_size

pub type RecordCapacity = Int where 1 <= it <= max_extents

pub type Layout {
  pub readonly block_count: u32,
  pub readonly slot_count: u32,
  pub record_capacity: RecordCapacity = max_extents,
} where slot_count >= 1, copies * cell_count(slot_count) < block_count

fn pages_for(slot_count: u32) -> Int { Int(slot_count).ceil_div(slots_per_page) }
fn cell_count(slot_count: u32) -> Int { 1 + pages_for(slot_count) + slot_count }

pub fn Layout.of(block_count: u32, slot_count: u32) -> Layout? {
  if slot_count == 0 or copies * cell_count(slot_count) >= block_count { return none }
  Layout { block_count, slot_count }
}

pub const label_cell: CellNumber = 0

pub fn Layout.page_count(self) -> Size { pages_for(@slot_count) }
pub fn Layout.data_start(self) -> u32 { u32(copies * cell_count(@slot_count)) }

pub fn Layout.page_cell(self, page: Size) -> CellNumber {
  require page < @page_count()

  1 + page
}

pub fn Layout.slot_cell(self, slot: u32) -> CellNumber {
  require slot < @slot_count

  1 + @page_count() + slot
}

pub fn Layout.page_for(self, name: Str, directory: Id) -> Size {
  Size(xxh.xxh64(name, u64(directory)) % u64(@page_count()))
}

pub fn encode_label(layout: Layout) -> Payload {
  var payload: Payload = [0; payload_size]
  payload[..8].copy_from(magic)
  payload.store_le32(8, layout.block_count)
  payload.store_le32(12, layout.slot_count)
  payload
}

pub fn decode_label(payload: Payload) -> Layout? {
  if not payload.starts_with(magic) { return none }
  Layout.of(payload.load_le32(8), payload.load_le32(12))
}

pub data Link { id: Id, slot: u32 }

fn store_link(edit bytes: [u8], link: Link) {
  require bytes.size >= link_size

  bytes.store_le64(0, u64(link.id))
  bytes.store_le32(8, link.slot)
}

fn load_link(bytes: [u8]) -> Link {
  require bytes.size >= link_size

  Link { id: Id(bytes.load_le64(0)), slot: bytes.load_le32(8) }
}

pub fn encode_page(links: [Link]) -> Payload {
  require links.size <= max_links

  var payload: Payload = [0; payload_size]
  payload.store_le16(0, u16(links.size))
  for i, link in links {
    store_link(edit payload[links_start + i * link_size..], link)
  }

  payload
}

pub fn decode_page(payload: Payload) -> List<Link>? {
  count = payload.load_le16(0)
  if count > max_links { return none }
  List.filled_by(count, i => load_link(payload[links_start + i * link_size..]))
}

pub type ExtentSize = Int where 1 <= it <= payload_size << 32

pub data Extent { address: u32, size: ExtentSize, session: Id }

pub fn Extent.end(self) -> Int { @address + @size.ceil_div(payload_size) }

pub data Record { id: Id, next: Link?, name: Text, extents: List<Extent> }
  where name.size <= max_name_size, extents.size <= max_extents

pub fn encode_record(record: Record) -> Payload {
  var payload: Payload = [0; payload_size]
  payload.store_le64(0, u64(record.id))
  store_link(edit payload[8..], record.next else Link { id: Id(0), slot: no_slot })
  payload.store_le16(20, u16(record.extents.size))
  payload[22] = u8(record.name.size)
  payload[name_start..name_start + record.name.size].copy_from(record.name)
  for i, extent in record.extents {
    at = extents_start + i * extent_size
    payload.store_le32(at, extent.address)
    payload.store_le64(at + 4, u64(extent.size))
    payload.store_le64(at + 12, u64(extent.session))
  }

  payload
}

pub fn decode_record(payload: Payload, layout: Layout) -> Record? {
  count = payload.load_le16(20)
  if count > layout.record_capacity { return none }

  var extents = List<Extent>()
  for i in 0..count {
    at = extents_start + Int(i) * extent_size
    extent = Extent {
      address: payload.load_le32(at),
      size: try ExtentSize.of(payload.load_le64(at + 4)),
      session: Id(payload.load_le64(at + 12)),
    }

    if extent.address < layout.data_start() or extent.end() > layout.block_count { return none }
    extents.push(extent)
  }

  next = load_link(payload[8..])
  Record {
    id: Id(payload.load_le64(0)),
    next: if next.slot == no_slot { none } else { next },
    name: try payload[name_start..name_start + Int(payload[22])].utf8(),
    extents,
  }
}
