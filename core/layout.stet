// Where things are on the card, and the bytes of each kind of cell. Numbers are little-endian.
//
//     | label | directory pages | record slots | data blocks |
//
// The label names the directory. A page links to the first record of each of its files. A record
// lists extents of data blocks, and when it's full it links to the file's next record.
//
// An encoder returns only the bytes that it uses, and a decoder gets them padded with zeros.

must only panic explicitly

import xxh
import ./cells { CellNumber, Payload, cell_size, copies }
import ./stamp { Id, Method, payload_size }

const slots_per_page = 32

pub const max_name_size = 255

const link_size = 12
const links_start = 2
pub const max_links = (cell_size - links_start) / link_size

const no_slot: u32 = 0xffff_ffff
const name_start = 23
const extent_size = 20
const extents_start = name_start + max_name_size
pub const max_extents = (cell_size - extents_start) / extent_size

// Tests lower this, so that a small file needs several records.
pub type RecordCapacity = Int where 1 <= it <= max_extents

pub type Layout {
  pub readonly block_count: u32,
  pub readonly slot_count: u32,
  pub method: Method = :crc64,  // How every block but the label is sealed.
  pub record_capacity: RecordCapacity = max_extents,
} where slot_count >= 1, copies * cell_count(slot_count) < block_count

fn pages_for(slot_count: u32) -> Int { Int(slot_count).ceil_div(slots_per_page) }
fn cell_count(slot_count: u32) -> Int { 1 + pages_for(slot_count) + slot_count }

// Returns none if there would be no room for a file or for data.
pub fn Layout.of(block_count: u32, slot_count: u32) -> Layout? {
  if slot_count == 0 or copies * cell_count(slot_count) >= block_count { return none }
  Layout { block_count, slot_count }
}

pub const label_cell: CellNumber = 0
pub const label_method: Method = :xxh64  // Every version of the package can read it.

pub fn Layout.page_count(self) -> Size { pages_for(@slot_count) }
pub fn Layout.data_start(self) -> u32 { u32(copies * cell_count(@slot_count)) }

pub fn Layout.page_cell(self, page: Size) -> CellNumber {
  require page < @page_count()

  1 + page
}

pub fn Layout.slot_cell(self, slot: u32) -> CellNumber {
  require slot < @slot_count

  1 + @page_count() + slot
}

// A name always belongs to the same page, so no crash can leave a file beside its namesake.
pub fn Layout.page_for(self, name: Str, directory: Id) -> Size {
  Size(xxh.xxh64(name, u64(directory)) % u64(@page_count()))
}

// The first version of this package only knows XXH64, and would take any other block for a torn
// one. So its cards keep that method, and a label always has it, with a magic that it can refuse.
table magic(method: Method) -> Str {
  :xxh64 => "backptr1"
  :crc64 => "backptr2"
}

// A label is the magic, the block count (u32) and the slot count (u32).
pub fn encode_label(layout: Layout) -> List<u8> {
  var payload = List.filled(16, u8(0))
  payload[..8].copy_from(magic(layout.method))
  payload.store_le32(8, layout.block_count)
  payload.store_le32(12, layout.slot_count)
  payload
}

pub fn decode_label(payload: Payload) -> Layout? {
  var layout = try Layout.of(payload.load_le32(8), payload.load_le32(12))
  layout.method = try Method.all.first_where(method => payload.starts_with(magic(method)))
  layout
}

// A forward pointer to a record. The id tells it from the other records that have had its slot.
pub data Link { id: Id, slot: u32 }

spec fn has_link(bytes: [u8], at: Int, link: Link) -> Bool {
  0 <= at <= bytes.size - link_size
    and bytes.load_le64(at) == u64(link.id)
    and bytes.load_le32(at + 8) == link.slot
}

fn store_link(edit bytes: [u8], link: Link) {
  require bytes.size >= link_size

  bytes.store_le64(0, u64(link.id))
  bytes.store_le32(8, link.slot)
}

fn load_link(bytes: [u8]) -> Link {
  require bytes.size >= link_size

  Link { id: Id(bytes.load_le64(0)), slot: bytes.load_le32(8) }
}

// A page is a count (u16) and that many links.
pub fn encode_page(links: [Link]) -> List<u8> {
  require links.size <= max_links
  claim result.size == links_start + links.size * link_size and result.load_le16(0) == links.size
  claim every i, link in links { has_link(result, links_start + i * link_size, link) }

  var payload = List.filled(links_start + links.size * link_size, u8(0))
  payload.store_le16(0, u16(links.size))
  for i, link in links {
    store_link(edit payload[links_start + i * link_size..], link)
  }

  payload
}

pub fn decode_page(payload: Payload) -> List<Link>? {
  count = payload.load_le16(0)
  if count > max_links { return none }
  List.filled_by(count, i => load_link(payload[links_start + i * link_size..]))
}

// Earlier versions of this package delete a file just by unlinking it, and can still use the card.
// So each time that one of them saves a page, the page is in a new era. A record names its page's
// era, and once that's over, the record is never taken for one that a crash has unlinked.
pub type Era = distinct u16

pub const no_era = Era(0)       // An earlier version wrote this.
pub const deleted_era = Era(1)  // No page is in it.
pub const first_era = Era(2)

// The era that begins when an earlier version saves that version of a page.
pub fn era_after(version: Size) -> Era {
  claim result != no_era and result != deleted_era and result != first_era

  Era(u16(3 + version % (Int(u16.max_value()) - 2)))
}

// What a page has after its links: its era (u16), and the ids (u64) of files that it has deleted.
pub data Past { era: Era, deleted: List<Id> = [] }

const era_size = 2
const id_size = 8

fn past_start(link_count: Size) -> Int { links_start + link_count * link_size }

// How many deletions a page with that many links can remember.
pub fn room_for_deleted(link_count: Size) -> Size {
  require link_count <= max_links

  (cell_size - past_start(link_count) - era_size) / id_size
}

pub fn encode_past(past: Past) -> List<u8> {
  require past.deleted.size <= room_for_deleted(0)

  var bytes = List.filled(era_size + past.deleted.size * id_size, u8(0))
  bytes.store_le16(0, u16(past.era))
  for i, id in past.deleted { bytes.store_le64(era_size + i * id_size, u64(id)) }
  bytes
}

pub fn decode_past(payload: Payload, link_count: Size) -> Past {
  require link_count <= max_links

  var past = Past { era: Era(payload.load_le16(past_start(link_count))) }
  for i in 0..room_for_deleted(link_count) {
    id = payload.load_le64(past_start(link_count) + era_size + i * id_size)
    if id == 0 { break }
    past.deleted.push(Id(id))
  }

  past
}

pub type ExtentSize = Int where 1 <= it <= payload_size << 32

// `size` bytes of a file from one writer, in consecutive blocks, all full but the last.
pub data Extent { address: u32, size: ExtentSize, writer: Id }

pub fn Extent.end(self) -> Int { @address + @size.ceil_div(payload_size) }

spec fn has_extent(bytes: [u8], index: Int, extent: Extent) -> Bool {
  at = extents_start + index * extent_size
  0 <= at <= bytes.size - extent_size
    and bytes.load_le32(at) == extent.address
    and bytes.load_le64(at + 4) == extent.size
    and bytes.load_le64(at + 12) == u64(extent.writer)
}

pub const unknown_writer = Id(0)

// Only a file's first record has its name.
pub data Record {
  id: Id,
  next: Link?,
  name: Text,
  extents: List<Extent>,
  next_writer: Id = unknown_writer,  // Whose blocks may follow, if it's empty or closed.
  era: Era = no_era,
  home: u32 = 0,  // The page that the file was created in. Earlier versions leave this out.
  // Whether the file has been shortened since its last extent was written.
  is_closed: Bool = false,
} where name.size <= max_name_size, extents.size <= max_extents

// Says that this code could write the record to a card with that layout.
pub spec fn Record.fits(self, layout: Layout) -> Bool {
  @extents.size <= layout.record_capacity
    and @next?.slot != no_slot
    and (@next is none or @next_writer == unknown_writer)
    and every extent in @extents {
      layout.data_start() <= extent.address and extent.end() <= layout.block_count
    }
}

spec fn has_header(bytes: [u8], record: Record) -> Bool {
  bytes.size >= extents_start
    and bytes.load_le64(0) == u64(record.id)
    and has_link(bytes, 8, record.next else Link { id: record.next_writer, slot: no_slot })
    and bytes.load_le16(20) == record.extents.size
    and bytes[22] == record.name.size
    and bytes[name_start..name_start + record.name.size] == record.name.bytes
}

const home_size = 4
const trailer_size = era_size + home_size + 1

fn extents_end(count: Size) -> Int { extents_start + count * extent_size }

spec fn has_trailer(bytes: [u8], record: Record) -> Bool {
  at = extents_start + record.extents.size * extent_size
  at + trailer_size <= bytes.size
    and bytes.load_le16(at) == u16(record.era)
    and bytes.load_le32(at + era_size) == record.home
    and bytes[at + era_size + home_size] == Int(record.is_closed)
}

//     0    id            u64
//     8    next          id (u64) and slot (u32), or if there's none, the next writer and all ones
//     20   extent count  u16
//     22   name size     u8, and then room for the longest name
//     278  extents       address (u32), size (u64) and writer (u64)
//     then era           u16
//          home          u32
//          is closed     u8, where earlier versions have padding
pub fn encode_record(record: Record) -> List<u8> {
  claim has_header(result, record) and has_trailer(result, record)
  claim every i, extent in record.extents { has_extent(result, i, extent) }

  end = extents_end(record.extents.size)
  var payload = List.filled(end + trailer_size, u8(0))
  payload.store_le16(end, u16(record.era))
  payload.store_le32(end + era_size, record.home)
  payload[end + era_size + home_size] = u8(Int(record.is_closed))
  payload.store_le64(0, u64(record.id))
  store_link(edit payload[8..], record.next else Link { id: record.next_writer, slot: no_slot })
  payload.store_le16(20, u16(record.extents.size))
  payload[22] = u8(record.name.size)
  payload[name_start..name_start + record.name.size].copy_from(record.name)
  for i, extent in record.extents {
    invariant has_header(payload, record) and has_trailer(payload, record)
    invariant every done in 0..i { has_extent(payload, done, record.extents[done]) }

    at = extents_start + i * extent_size
    payload.store_le32(at, extent.address)
    payload.store_le64(at + 4, u64(extent.size))
    payload.store_le64(at + 12, u64(extent.writer))
  }

  payload
}

// Returns none for a record that this code wouldn't have written, such as one with an extent that's
// outside the data blocks.
pub fn decode_record(payload: Payload, layout: Layout) -> Record? {
  claim every record: Record {
    if record.fits(layout)
        and has_header(payload, record)
        and has_trailer(payload, record)
        and every i, extent in record.extents { has_extent(payload, i, extent) } {
      result == record
    }
  }

  count = payload.load_le16(20)
  if count > layout.record_capacity { return none }

  var extents = List<Extent>()
  for i in 0..count {
    at = extents_start + Int(i) * extent_size
    extent = Extent {
      address: payload.load_le32(at),
      size: try ExtentSize.of(payload.load_le64(at + 4)),
      writer: Id(payload.load_le64(at + 12)),
    }

    if extent.address < layout.data_start() or extent.end() > layout.block_count { return none }
    extents.push(extent)
  }

  next = load_link(payload[8..])
  Record {
    id: Id(payload.load_le64(0)),
    next: if next.slot == no_slot { none } else { next },
    name: try payload[name_start..name_start + Int(payload[22])].utf8(),
    extents,
    next_writer: if next.slot == no_slot { next.id } else { unknown_writer },
    era: Era(payload.load_le16(extents_end(count))),
    home: payload.load_le32(extents_end(count) + era_size),
    is_closed: payload[extents_end(count) + era_size + home_size] != 0,
  }
}
