import sim
import tasks
import ./card { Block, block_size }
import ./simulated_card { Fate, SimulatedCard }
import ./tests/kit { block_at, formatted_card, noise, record, saved_if }
import ./tests/renumbered_card { RenumberedCard }
import ./tests/stuck_random { StuckRandom }

// Each test gets a new card, whose cache is large enough that it saves nothing by itself.
with Card = SimulatedCard.new(1000, seed: 1, cache_size: 10_000)

test "a blank card has to be formatted" {
  expect Volume.mount() fails :not_formatted
  _ = Volume.format()
  Card.settle_and_cut()
  var volume = Volume.mount()
  expect volume.list().is_empty()
}

test "a card needs room for its slots" {
  expect Volume.format(each(u32(0), u32(400))) fails :card_too_small
}

test "a tiny card is refused" with Card = SimulatedCard.new(2, seed: 1) {
  expect Volume.mount() fails :not_formatted
  expect Volume.format() fails :card_too_small
}

test "72 blocks are too few for the default slots" with Card = SimulatedCard.new(72, seed: 1) {
  expect Volume.format() fails :card_too_small
}

test "73 blocks take 16 files, and one block of data"
    with Card = SimulatedCard.new(73, seed: 1, cache_size: 10_000) {
  _ = Volume.format()
  Card.settle_and_cut()
  var volume = Volume.mount()
  files = List.filled_by(16, n => volume.create("stage {n}"))
  expect volume.create("stage 16") fails :too_many_files

  volume.append(files[0], "x")
  expect volume.append(files[1], "x") fails :full
  volume.append(files[0], noise(4055))
  expect volume.append(files[0], "x") fails :full
}

test "files are created, found and deleted, and a mount remembers that" {
  var volume = Volume.format()
  gps = volume.create("gps")
  engine = volume.create("engine")
  expect volume.create("gps") fails :exists
  expect volume.list() == ["engine", "gps"]

  volume.delete(engine)
  expect volume.delete(engine) fails :missing
  Card.settle_and_cut()
  volume = Volume.mount()
  expect volume.find("gps") == gps and volume.find("engine") is none
  expect volume.list() == ["gps"]
}

test "a name has from 1 to 255 bytes" {
  var volume = Volume.format()
  expect volume.create("") fails :bad_name
  expect volume.create("é".repeat(128)) fails :bad_name
  longest = volume.create("n".repeat(255))
  Card.settle_and_cut()
  volume = Volume.mount()
  expect volume.find("n".repeat(255)) == longest
}

test "names are compared and listed by their bytes, and one that can't exist isn't found"
    with Card = formatted_card() {
  names: List<Text> = ["GPS", "a/b", "e\u{301}", "gps", "gps ", "\u{e9}"]
  var volume = Volume.mount()
  for name in names.reversed() { _ = volume.create(name) }
  Card.settle_and_cut()

  volume = Volume.mount()
  expect volume.list() == names
  expect volume.find(each("", "a", "n".repeat(256))) is none
}

test "a handle never reaches a namesake in the same slot" {
  var volume = Volume.format(slots: 1)
  first = volume.create("gps")
  expect volume.create("engine") fails :too_many_files
  volume.delete(first)
  second = volume.create("gps")
  expect second != first
  expect volume.delete(first) fails :missing
}

test "a deleted file's handle is refused without a look at the card" {
  var volume = Volume.format(slots: 64)
  gps = volume.create("gps")
  if each(false, true) { volume = Volume.mount() }
  volume.delete(gps)
  Card.stop_after(0)
  expect volume.size(gps) fails :missing
}

test "formatting again forgets the old files" {
  var volume = Volume.format()
  old_file = volume.create("gps")
  _ = Volume.format(each(u32(16), u32(100)))
  Card.settle_and_cut()
  volume = Volume.mount()
  expect volume.list().is_empty()
  expect volume.delete(old_file) fails :missing
}

test "a file exists only if its link and its record were both saved" {
  var volume = Volume.format(slots: 1)
  Card.settle()
  _ = volume.create("gps")

  // With one slot, the page is in blocks 4 to 7, and the record is after it.
  saves_link = each(false, true)
  saves_record = each(false, true)
  Card.cut_power_with(at => if (if at < 8 { saves_link } else { saves_record }) {
    :saved
  } else {
    :lost
  })

  volume = Volume.mount()
  expect (volume.find("gps") is not none) == (saves_link and saves_record)
  if not (saves_link and saves_record) { expect volume.create("engine") succeeds }
}

test "once the card has stopped answering, it has to be mounted again" {
  var volume = Volume.format()
  Card.stop_after(1)
  expect volume.create("gps") fails :card_lost
  expect Volume.mount() fails :card_lost
  expect Volume.format() fails :card_lost

  Card.cut_power_with(_ => :saved)
  expect volume.list() fails :card_lost
  volume = Volume.mount()
  expect volume.list().is_empty()
}

test "a lost card refuses even an append that would only be copied to memory" {
  var volume = Volume.format()
  gps = volume.create("gps")
  volume.append(gps, noise(600))
  Card.stop_after(0)
  expect volume.create("engine") fails :card_lost
  expect volume.append(gps, "more") fails :card_lost
}

test "what's appended reads back, before a flush and after a power cut" {
  first = noise(each(0, 1, payload_size - 1, payload_size, payload_size + 1), 1)
  second = noise(each(0, 1, payload_size, 3 * payload_size + 7), 2)
  var volume = Volume.format()
  gps = volume.create("gps")
  volume.append(gps, first)
  volume.append(gps, second)
  expect volume.read(gps) == first + second

  volume.flush()
  Card.settle_and_cut()
  volume = Volume.mount()
  volume.append(gps, first)
  expect volume.size(gps) == 2 * first.size + second.size
  expect volume.read(gps) == first + second + first
}

test "a read stops at the end of the file" {
  var volume = Volume.format()
  gps = volume.create("gps")
  volume.append(gps, "0123456789")
  expect volume.read(gps, 2, 3) == "234".bytes and volume.read(gps, 8, 1 << 56) == "89".bytes
  expect volume.read(gps, each(10, 11, 1 << 56)).is_empty() and volume.read(gps, 3, 0).is_empty()
}

test "a long recording reaches the card without a flush" {
  var volume = Volume.format()
  gps = volume.create("gps")
  for _ in 0..300 { volume.append(gps, noise(1024)) }
  Card.settle_and_cut()
  volume = Volume.mount()
  expect volume.read(gps) == noise(1024).repeat(256)
}

test "a flush reaches each file with quick appends, whichever other file was deleted" {
  var volume = Volume.format()
  files = ["gps", "engine", "brakes"].map(name => volume.create(name))
  for file in files { volume.append(file, noise(600)) }
  volume.flush()

  // The second append to a file takes the quick path, as does one after the delete.
  busy = each(0..3)
  for _ in 0..2 { volume.append(files[busy], "ab") }
  volume.delete(files[(busy + each(1, 2)) % 3])
  newest = volume.create("tyres")
  volume.append(files[busy], "cd")
  volume.flush()

  Card.settle_and_cut()
  volume = Volume.mount()
  expect volume.read(files[busy]) == noise(600) + "ababcd".bytes and volume.size(newest) == 0
}

test "a long append that's cut short keeps what came first" {
  data = noise(200 * payload_size)
  var volume = Volume.format()
  gps = volume.create("gps")
  Card.stop_after(150)
  expect volume.append(gps, data) fails :card_lost
  Card.settle_and_cut()
  volume = Volume.mount()
  expect volume.read(gps) == data[..130 * payload_size]
}

test "an append that doesn't fit changes nothing, and deleting a file makes room" {
  var volume = Volume.format(slots: 220)
  room = (1000 - 4 * (1 + 7 + 220)) * payload_size
  gps = volume.create("gps")
  expect volume.append(gps, noise(room + 1)) fails :full
  volume.append(gps, noise(room - 1))
  expect volume.append(gps, "ab") fails :full
  volume.append(gps, "a")
  expect volume.read(gps) == noise(room - 1) + "a".bytes

  volume.delete(gps)
  expect volume.append(volume.create("engine"), noise(room)) succeeds
}

test "a file with more extents than a record holds takes another slot" {
  var volume = Volume.format(slots: 2), written = List<u8>()
  gps = volume.create("gps")

  // Each mount starts a new extent.
  for mount in 0..2 * layout.max_extents {
    volume.append(gps, noise(3, mount))
    written += noise(3, mount)
    volume.flush()
    Card.settle_and_cut()
    volume = Volume.mount()
  }

  _ = volume.list()
  free = volume.free_bytes()
  expect volume.append(gps, "more") fails :too_many_files
  expect volume.free_bytes() == free
  expect volume.read(gps) == written
}

// With one slot, the page is in blocks 4 to 7, the record is in 8 to 11, and data starts here.
const first_data_block = 12

test "a lost or torn block is reported as a hole, and the rest is still there" {
  data = noise(3 * payload_size)
  var volume = Volume.format(slots: 1)
  gps = volume.create("gps")
  volume.append(gps, data)
  volume.flush()
  fate = each(Fate.lost, Fate.torn)
  Card.cut_power_with(at => if at == first_data_block + 1 { fate } else { :saved })

  volume = Volume.mount()
  expect volume.read(gps, 5) fails :hole(Span { offset: payload_size, size: payload_size })
  expect volume.read(gps, 2 * payload_size) == data[2 * payload_size..]
  expect volume.salvage(gps)
    == [:bytes(data[..payload_size]), :hole(payload_size), :bytes(data[2 * payload_size..])]
}

test "a hole is cut to the range that was asked for" with Card = formatted_card() {
  var volume = Volume.mount()
  gps = record(edit volume, "gps", noise(20_000))
  Card.cut_power_with(at => saved_if(at != kit.first_data_block + 1))

  volume = Volume.mount()
  expect volume.read(gps, 4000, 100) fails :hole(Span { offset: 4056, size: 44 })
  expect volume.read(gps, 5000, 100) fails :hole(Span { offset: 5000, size: 100 })
  expect volume.read(gps, 5000, 0).is_empty()
  expect volume.salvage(gps, 8100, 20) == [:hole(12), :bytes(noise(20_000)[8112..8120])]
}

test "a block that was saved before it had finished growing ends in a hole" {
  var volume = Volume.format(slots: 1)
  gps = volume.create("gps")
  volume.append(gps, "start")
  volume.flush()
  Card.settle()
  volume.append(gps, "finish")
  volume.flush()
  Card.cut_power_with(at => if at == first_data_block { :lost } else { :saved })

  volume = Volume.mount()
  expect volume.salvage(gps) == [:bytes("start".bytes), :hole(6)]
}

// Leaves the block as a torn write would that saved only its last sector, or only the others.
fn tear(address: u32, first_sectors: Block, last_sector: Block) {
  var torn = copy first_sectors
  torn[block_size - 512..].copy_from(last_sector[block_size - 512..])
  Card.write(address, torn)
}

test "a later torn write can mend a hole, which then has its own bytes and keeps its block"
    with Card = SimulatedCard.new(first_data_block + 1, seed: 1) {
  blank = block_at(first_data_block)
  var volume = Volume.format(slots: 1)
  gps = volume.create("gps")
  volume.append(gps, "start")
  volume.flush()
  tear(first_data_block, block_at(first_data_block), blank)
  Card.settle_and_cut()

  volume = Volume.mount()
  expect volume.salvage(gps) == [:hole(5)]

  // The hole's block is free, and the next write to it ends in the padding that it lacked.
  damaged = block_at(first_data_block)
  volume.append(gps, "finish")
  volume.flush()
  tear(first_data_block, damaged, block_at(first_data_block))
  Card.settle_and_cut()

  volume = Volume.mount()
  expect volume.salvage(gps) == [:bytes("start".bytes), :hole(6)]
  expect volume.append(gps, "more") fails :full
}

test "a deleted namesake's block isn't read, though it has the same slot and address"
    with Card = SimulatedCard.new(first_data_block + 1, seed: 1) {
  var volume = Volume.format(slots: 1)
  first = volume.create("gps")
  volume.append(first, "old stage")
  volume.flush()
  Card.settle()

  volume.delete(first)
  second = volume.create("gps")
  volume.append(second, "new stage")
  volume.flush()

  // Either the new data is lost, or everything else is.
  saves_data = each(false, true)
  Card.cut_power_with(at => if (at == first_data_block) == saves_data { :saved } else { :lost })
  volume = Volume.mount()
  survivor = if saves_data { first } else { second }
  expect volume.find("gps") == survivor and volume.salvage(survivor) == [:hole(9)]
}

test "a file whose deletion didn't reach its page is back as it was last flushed" {
  var volume = Volume.format(slots: 1)
  gps = volume.create("gps")
  volume.append(gps, "flushed")
  volume.flush()
  Card.settle()
  volume.append(gps, noise(2 * payload_size))
  volume.delete(gps)
  Card.cut_power_with(at => if at < 8 { :lost } else { :saved })

  volume = Volume.mount()
  expect volume.read(gps) == "flushed".bytes
}

test "what a crash lost doesn't turn up in place of a later append" {
  var volume = Volume.format(slots: 1)
  gps = volume.create("gps")
  Card.settle()
  volume.append(gps, "first try")
  volume.flush()
  Card.cut_power_with(at => if at == first_data_block { :saved } else { :lost })

  volume = Volume.mount()
  volume.append(gps, "other try")
  volume.flush()
  Card.cut_power_with(at => if at == first_data_block { :lost } else { :saved })

  volume = Volume.mount()
  expect volume.salvage(gps) == [:hole(9)]

  // The block has this file's id and its pointer, but they don't agree, so it's free.
  expect volume.scan(10) and volume.free_bytes() == (1000 - first_data_block) * payload_size
}

fn Volume.finish_scan(edit self) {
  while not @scan(100) {}
}

test "after a crash, a file is read without a scan, and the scan then goes a block at a time" {
  var volume = Volume.format(slots: 64)
  for name in ["gps", "engine"] {
    volume.append(volume.create(name), noise(200 * payload_size))
  }

  free = volume.free_bytes()
  volume.flush()
  Card.settle_and_cut()

  // That's the label, one page, at most two records, and the block itself.
  before = Card.reads
  volume = Volume.mount()
  expect volume.read(try volume.find("gps"), 0, 10) == noise(200 * payload_size)[..10]
  expect Card.reads - before <= 4 + 4 + 8 + 1 and volume.free_bytes() == 0

  expect not volume.scan(2)
  listed = Card.reads
  expect not volume.scan(10) and Card.reads == listed + 10
  volume.finish_scan()
  expect Card.reads == listed + 400 and volume.free_bytes() == free
}

test "a scan that has finished says so, even when it's given no steps" {
  var volume = Volume.format()
  expect not volume.scan(0)
  volume.finish_scan()
  expect volume.scan(0)
}

test "an append reads no data blocks while there are some that no file points to" {
  var volume = Volume.format(slots: 1)
  gps = volume.create("gps")
  volume.append(gps, noise(500 * payload_size))
  volume.flush()
  Card.settle_and_cut()

  before = Card.reads
  volume = Volume.mount()
  volume.append(gps, noise(488 * payload_size))
  expect Card.reads - before == 12 and volume.free_bytes() == 0
}

test "the blocks of holes and of deleted files are found again" {
  room = (1000 - 16) * payload_size
  var volume = Volume.format(slots: 2)
  gps = volume.create("gps")
  volume.append(gps, noise(room - 20 * payload_size))
  volume.flush()
  Card.settle()
  volume.append(gps, noise(20 * payload_size))
  volume.flush()
  Card.cut_power_with(at => if 985 <= at < 995 { :lost } else { :saved })

  volume = Volume.mount()
  engine = volume.create("engine")
  volume.append(engine, noise(10 * payload_size, 1))
  expect volume.append(engine, "x") fails :full
  expect volume.read(gps) fails :hole(Span { offset: 969 * payload_size, size: 10 * payload_size })
  volume.flush()
  Card.settle_and_cut()

  // Both files now point to the same ten blocks. Deleting one mustn't free the other's.
  volume = Volume.mount()
  if each(false, true) { volume.finish_scan() }
  volume.delete(gps)
  volume.finish_scan()
  expect volume.free_bytes() == room - 10 * payload_size
  volume.append(volume.create("gps"), noise(volume.free_bytes(), 2))
  expect volume.read(engine) == noise(10 * payload_size, 1)
}

fn Volume.method_for(self, cell: cells.CellNumber) -> stamp.Method {
  if cell == label_cell { label_method } else { @store.layout.method }
}

fn Volume.load_cell(edit self, cell: cells.CellNumber) -> cells.Contents? {
  @store.cells.load(cell, @method_for(cell))
}

fn Volume.save_cell(edit self, cell: cells.CellNumber, kind: stamp.Kind, owner: Id, payload: [u8]) {
  @store.cells.save(cell, kind, owner, payload, @method_for(cell))
}

fn directory_id(edit volume: Volume) -> Id {
  volume.load_cell(label_cell)?.owner else panic("the card is formatted")
}

test "a label is refused if it's unknown, or is for a larger card" {
  var volume = Volume.format()
  payload = each(encode_label(try Layout.of(1001, 16)), List<u8>())
  volume.save_cell(label_cell, :label, Id(1), payload)
  expect Volume.mount() fails :not_formatted
}

test "a file isn't believed in a directory or a page that it doesn't point back to" {
  var volume = Volume.format(slots: 64)
  gps = volume.create("gps")
  id = directory_id(edit volume)
  card_layout = volume.store.layout
  home = card_layout.page_for("gps", id)
  page = try volume.load_cell(card_layout.page_cell(home))

  if each(false, true) {
    // The link moves to the other page.
    volume.save_cell(card_layout.page_cell(1 - home), page.kind, page.owner, page.payload)
    volume.save_cell(card_layout.page_cell(home), page.kind, Id(1), page.payload)
  } else {
    record = try volume.load_cell(card_layout.slot_cell(0))
    volume.save_cell(card_layout.slot_cell(0), record.kind, Id(1), record.payload)
  }

  volume = Volume.mount()
  expect volume.list().is_empty()
  expect volume.size(gps) fails :missing
}

test "a cell isn't believed if it's of the wrong kind" {
  var volume = Volume.format(slots: 1)
  _ = volume.create("gps")

  // These are the label, the page and the record.
  cell = each(0, 1, 2)
  contents = try volume.load_cell(cell)
  kind = if contents.kind == :page { stamp.Kind.record } else { stamp.Kind.page }
  volume.save_cell(cell, kind, contents.owner, contents.payload)
  if cell == label_cell {
    expect Volume.mount() fails :not_formatted
  } else {
    volume = Volume.mount()
    expect volume.list().is_empty()
  }
}

// Saves a record as this package never would, to see what a mount makes of it.
fn Volume.save_record(edit self, slot: u32, parent: Id, record: layout.Record) {
  cell = @store.layout.slot_cell(slot)
  @save_cell(cell, :record, parent, layout.encode_record(record))
}

test "a record that isn't full ends its file, even if it links to another" {
  var volume = Volume.format(slots: 2)
  gps = volume.create("gps")
  volume.append(gps, "start")
  volume.flush()

  parent = directory_id(edit volume)
  contents = try volume.load_cell(volume.store.layout.slot_cell(0))
  first = try layout.decode_record(contents.payload, volume.store.layout)
  volume.save_record(0, parent, layout.Record { ..first, next: layout.Link { id: Id(1), slot: 1 } })
  volume.save_record(1, first.id, layout.Record { ..first, id: Id(1), name: "" })

  volume = Volume.mount()
  expect volume.read(gps) == "start".bytes
}

test "of two records with one id, only the first is believed" {
  var volume = Volume.format(slots: 2)
  parent = directory_id(edit volume)
  for slot, name in ["gps", "engine"] {
    volume.save_record(u32(slot), parent, layout.Record {
      id: Id(1),
      next: none,
      name,
      extents: [],
    })
  }

  links = List.filled_by(2, slot => layout.Link { id: Id(1), slot: u32(slot) })
  volume.save_cell(1, :page, parent, layout.encode_page(links))

  volume = Volume.mount()
  expect volume.list() == ["gps"]
}

test "a format that's lost can bring back a deleted file, with only its own bytes" {
  var volume = Volume.format(slots: 70)
  id = directory_id(edit volume)
  candidates = List.filled_by(100, n => "stage {n}")
  name = try candidates.first_where(name => volume.store.layout.page_for(name, id) == 2)
  deleted = volume.create(name)
  volume.append(deleted, "old stage")
  volume.flush()
  volume.delete(deleted)
  Card.settle_and_cut()

  // The third page was saved to block 14 with the file, and then to block 13 without it. Both are
  // now data blocks, and the card saves only the write to 13.
  volume = Volume.format(slots: 1)
  volume.append(volume.create(name), noise(3 * payload_size))
  volume.flush()
  Card.cut_power_with(at => if at == 13 { :saved } else { :lost })

  volume = Volume.mount()
  expect volume.find(name) == deleted and volume.read(deleted) == "old stage".bytes
}

test "a full page refuses another name" with Card = SimulatedCard.new(2000, seed: 1) {
  var volume = Volume.format(slots: 400)
  id = directory_id(edit volume)
  candidates = List.filled_by(10_000, n => "stage {n}")
  names = candidates.filter(name => volume.store.layout.page_for(name, id) == 12)
  files = names[..layout.max_links].map(name => volume.create(name))
  expect volume.create(names[layout.max_links]) fails :too_many_files
  Card.settle_and_cut()
  volume = Volume.mount()
  expect volume.list().size == layout.max_links

  // The next format has no such page.
  volume = Volume.format()
  expect volume.size(files[0]) fails :missing
}

test "deleting an old file makes room without reading its blocks" {
  var volume = Volume.format(slots: 1)
  gps = volume.create("gps")
  volume.append(gps, noise(volume.free_bytes()))
  volume.flush()
  Card.settle_and_cut()

  before = Card.reads
  volume = Volume.mount()
  volume.delete(gps)
  volume.append(volume.create("engine"), noise(988 * payload_size))
  expect Card.reads - before == 12
}

// Creates that many files on a new card, with a Random that always gives the same id.
fn create_with_one_id(count: Size) {
  with Random = StuckRandom {}, Card = SimulatedCard.new(100, seed: 1) {
    var volume = Volume.format()
    for n in 0..count { _ = volume.create("stage {n}") }
  }
}

test "a create panics if it's given the id of a file that exists" {
  expect tasks.isolated(() => create_with_one_id(1)) succeeds
  sim.allow_panics(1)
  expect tasks.isolated(() => create_with_one_id(2)) fails tasks.StopReport(_)
}

// An id only repeats at the next boot if the power-up's number is stuck, as well as Random.
fn stuck_or_not() -> RenumberedCard { RenumberedCard { number: each(u64(0), Card.power_up()) } }

test "an append leaves an earlier mount's bytes alone, even if Random repeats at each boot" {
  var volume = Volume.format()
  gps = volume.create("gps")
  for text in ["first;", "second;"] {
    Card.settle_and_cut()
    volume = with Random = StuckRandom {}, Card = stuck_or_not() { Volume.mount() }
    volume.append(gps, text)
    volume.flush()
  }

  expect volume.salvage(gps) == [:bytes("first;second;".bytes)]
}

test "a format forgets the old files, even if Random repeats at each boot" {
  var volume = with Random = StuckRandom {}, Card = stuck_or_not() { Volume.format() }
  _ = volume.create("gps")
  Card.settle_and_cut()
  volume = with Random = StuckRandom {}, Card = stuck_or_not() { Volume.format() }
  expect volume.list().is_empty()
}
