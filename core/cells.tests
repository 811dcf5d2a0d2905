import ../simulated_card { Fate, SimulatedCard }

fn numbered(number: u8) -> Contents {
  Contents { kind: :page, owner: Id(1), payload: [number; cell_size] }
}

fn Cells.save_number(edit self, number: u8) {
  @save(1, :page, Id(1), numbered(number).payload, :crc64)
}

fn save_in_new_mount(edit card: SimulatedCard, writer: u64, numbers: [u8]) {
  with Card = edit card {
    var cells = Cells.new(Id(writer))
    for number in numbers {
      cells.save_number(number)
      expect cells.load(1, :crc64) == numbered(number)
    }
  }
}

fn number_on(edit card: SimulatedCard) -> u8? {
  with Card = edit card {
    var cells = Cells.new(Id(0))
    cells.load(1, :crc64).map(contents => contents.payload[0])
  }
}

test "a cell that was never saved is empty" {
  var card = SimulatedCard.new(8, 0)
  expect number_on(edit card) is none
}

test "a crash leaves what was there at power-up, or something newer" (seed: u16) {
  var card = SimulatedCard.new(8, seed)
  save_in_new_mount(edit card, 0, [0])
  card.settle()

  var before: u8 = 0
  for writer in 1..20 {
    written = List.filled_by(writer % 5, i => u8(10 * writer + i))
    save_in_new_mount(edit card, u64(writer), written)
    card.cut_power()
    after = try number_on(edit card)
    expect after == before or written.has(after)
    before = after
  }
}

test "tearing the latest write leaves the one before it" {
  var card = SimulatedCard.new(8, 0)
  var cells = with Card = edit card { Cells.new(Id(1)) }
  with Card = edit card { cells.save_number(1) }
  card.settle()
  with Card = edit card { cells.save_number(2) }
  card.cut_power_with(_ => :torn)
  expect number_on(edit card) == 1
}

test "tearing the last two writes doesn't lose a long mount's work" {
  var card = SimulatedCard.new(8, 0)
  var cells = with Card = edit card { Cells.new(Id(1)) }
  for number in 1..=40 {
    if number == 39 { card.settle() }
    with Card = edit card { cells.save_number(u8(number)) }
  }

  card.cut_power_with(_ => :torn)
  expect number_on(edit card) == 32
}

test "two writes of the same contents have no sector in common" {
  var a = numbered(0).payload, b = numbered(0).payload
  stamp = Stamp { kind: :page, owner: Id(1), writer: Id(1), position: 1, size: cell_size }
  scramble(edit a, mask_for(stamp))
  scramble(edit b, mask_for(each(Stamp { ..stamp, writer: Id(7) }, Stamp { ..stamp, position: 2 })))
  for at in 0..cell_size by 8 { expect a.load_le64(at) != b.load_le64(at) }
}

test "no mix of the sectors of two saves passes for a copy" (first_writer: u64)
    with Card = SimulatedCard.new(8, 0) {
  method = each(Method.all)
  saves = [first_writer, first_writer +% 2].map(writer => {
    for address in 4..8 { Card.write(u32(address), [0xff; block_size]) }
    var cells = Cells.new(Id(writer)), block: Block = [0; block_size]
    cells.save(1, :page, Id(1), numbered(1).payload, method)
    Card.read(6, edit block)
    expect read_stamp(edit block, 6) is not none
    block
  })

  for sectors in 1..255 {
    var torn = copy saves[0]
    for sector in 0..8 {
      if (sectors >> sector) & 1 == 1 {
        torn.chunk(sector, 512).copy_from(saves[1].chunk(sector, 512))
      }
    }

    expect read_stamp(edit torn, 6) is none
  }
}

test "a short payload is loaded with zeros after it" with Card = SimulatedCard.new(8, 0) {
  var cells = Cells.new(Id(1))
  cells.save_number(9)
  payload = List.filled(each(0, 1, 7, 8, 9, 298, cell_size - 1), u8(5))
  cells.save(1, :record, Id(2), payload, each(Method.all))
  contents = try cells.load(1, :crc64)
  expect contents.payload[..] == payload + List.filled(cell_size - payload.size, u8(0))
}
