fn small() -> Layout { Layout.of(100, 4) else panic("4 slots fit in 100 blocks") }

fn padded(bytes: [u8]) -> Payload {
  var payload: Payload = [0; cell_size]
  payload[..bytes.size].copy_from(bytes)
  payload
}

fn record_with(extent: Extent) -> Record {
  Record { id: Id(1), next: none, name: "laps", extents: [extent] }
}

test "the regions follow each other" {
  layout = try Layout.of(1000, 33)
  expect layout.page_count() == 2 and layout.page_cell(0) == 1 and layout.page_cell(1) == 2
  expect layout.slot_cell(0) == 3 and layout.slot_cell(32) == 35 and layout.data_start() == 144
}

test "a layout needs a slot and a data block" {
  expect Layout.of(13, 1) is not none
  expect Layout.of(12, 1) is none and Layout.of(100, 0) is none
}

test "a label reads back" {
  var layout = small()
  layout.method = each(Method.all)
  expect decode_label(padded(encode_label(layout))) == layout
  expect decode_label([0; cell_size]) is none
}

test "a label has the bytes that the cards in use have" {
  expect encode_label(small()) == concat(["backptr2", u32(100).le_bytes(), u32(4).le_bytes()])
}

test "a page and a record hold as much as they do on the cards in use" {
  expect max_links == 337 and max_extents == 188
}

test "a page reads back, from empty to full" {
  links = List.filled_by(each(0, 1, max_links), i => Link { id: Id(u64(i) << 40), slot: u32(i) })
  expect decode_page(padded(encode_page(links))) == links
  expect decode_page([0xff; cell_size]) is none
}

test "a record reads back, from empty to full" {
  record = Record {
    id: Id(5),
    next: each(none, some(Link { id: Id(6), slot: 3 })),
    name: each("", "étape", "n".repeat(max_name_size)),
    extents: List.filled_by(each(0, max_extents), i => {
      Extent { address: u32(24 + i % 70), size: i + 1, writer: Id(u64(i) << 50) }
    }),
    era: each(no_era, Era(0xfedc)),
    home: 0x0102_0304,
    is_closed: each(false, true),
  }

  expect decode_record(padded(encode_record(record)), small()) == record
}

test "an extent has to be within the data blocks" {
  whole = Extent { address: 24, size: 76 * payload_size, writer: Id(1) }
  expect decode_record(padded(encode_record(record_with(whole))), small()) is not none

  outside = each(Extent { ..whole, address: 23 }, Extent { ..whole, size: whole.size + 1 })
  expect decode_record(padded(encode_record(record_with(outside))), small()) is none
}

test "a record can't claim more extents than it has room for" {
  extent = Extent { address: 24, size: 1, writer: Id(1) }
  var payload = padded(encode_record(Record {
    ..record_with(extent),
    extents: List.filled(max_extents, extent),
  }))

  payload.store_le16(20, max_extents + 1)
  expect decode_record(payload, small()) is none
}

test "a record is refused if it has more extents than the layout allows" {
  extent = Extent { address: 24, size: 1, writer: Id(1) }
  payload = padded(encode_record(Record { ..record_with(extent), extents: [extent, extent] }))
  var layout = small()
  layout.record_capacity = each(1, 2)
  expect (decode_record(payload, layout) is none) == (layout.record_capacity == 1)
}

test "an empty file's record names its creator" {
  record = Record { id: Id(5), next: none, name: "laps", extents: [], next_writer: Id(9) }
  expect decode_record(padded(encode_record(record)), small()) == record
}

test "a page's past reads back, with as many deletions as there's room for" {
  links = List.filled(each(0, 32, max_links - 1, max_links), Link { id: Id(1), slot: 0 })
  deleted = List.filled_by(each(0, room_for_deleted(links.size)), i => Id(u64(i + 1)))
  past = Past { era: Era(0xfedc), deleted }
  expect decode_past(padded(encode_page(links) + encode_past(past)), links.size) == past
}

test "an earlier version's page has no era" {
  expect decode_past(padded(encode_page([])), 0) == Past { era: no_era }
}
