// Runs rescues among random calls, restarts and power cuts, on a small card that's often full.
//
// Every eight bytes that are appended say which file, writer and offset they belong to. So the
// model can tell whose bytes a file has, and what the card has left of it, without reading any
// extents.

import random
import ../backptr { File, Problem, Report, Rescued, Volume }
import ../card { Block, Card, Unreachable, block_size }
import ../core/cells { Cells }
import ../core/layout { Layout, decode_page }
import ../core/stamp { Id, header_size, read_stamp }
import ../core/store { new_id }
import ../simulated_card { SimulatedCard }
import ./counting_random { CountingRandom }
import ./kit { block_at, block_bytes }
import ./rescue_kit { rescue }

const names: List<Text> = ["gps", "gps~1", "engine"]
const data_blocks = 30

// Files and writers are numbered from 1. Each mount is a new writer, and so is each shortening.
data Origin { file: Size, writer: Size }

// Bytes that one writer wrote, from `start` up to `end`.
data Stretch { origin: Origin, start: Size, end: Size }

fn Stretch.bytes(self) -> List<u8> {
  var bytes = List<u8>()
  for at in @start..@end by 8 {
    bytes.put_le64(u64((@origin.file << 48) + (@origin.writer << 32) + at))
  }

  bytes
}

// Splits bytes by their writers, and expects them to be at the offset that they name.
fn add_stretches(edit found: List<Stretch>, bytes: [u8], offset: Size) {
  for at in 0..bytes.size by 8 {
    expect bytes.load_le32(at) == offset + at
    origin = Origin { file: bytes.load_le16(at + 6), writer: bytes.load_le16(at + 4) }
    add(edit found, Stretch { origin, start: offset + at, end: offset + at + 8 })
  }
}

fn add(edit stretches: List<Stretch>, next: Stretch) {
  if edit stretches.last() is some(last) and last.origin == next.origin and last.end == next.start {
    last.end = next.end
  } else {
    stretches.push(next)
  }
}

// What a file holds. It has holes between its stretches.
data Contents { size: Size = 0, stretches: List<Stretch> = [] }

fn contents_of(edit volume: Volume, file: File) -> Contents {
  var contents = Contents {}
  for piece in volume.salvage(file) {
    match piece {
      :bytes(bytes) => {
        add_stretches(edit contents.stretches, bytes, contents.size)
        contents.size += bytes.size
      }
      :hole(size) => contents.size += size
    }
  }

  contents
}

fn Contents.readable(self) -> Int { @stretches.sum(stretch => stretch.end - stretch.start) }

fn Contents.has(self, part: Stretch) -> Bool {
  @stretches.any(
    whole => whole.origin == part.origin and whole.start <= part.start and part.end <= whole.end
  )
}

fn Contents.has_all(self, other: Contents) -> Bool {
  @size >= other.size and other.stretches.all(part => @has(part))
}

// Says that, holes apart, this is the start of `other`.
fn Contents.is_start_of(self, other: Contents) -> Bool {
  @stretches.all(
    a => a.end <= other.size
      and other.stretches.all(b => { a.origin == b.origin or a.end <= b.start or b.end <= a.start })
  )
}

// Whatever a writer before this one wrote past `size` has been given up already.
fn Contents.oldest_past(self, size: Size) -> Size {
  if @stretches.first_where(stretch => stretch.end > size) is some(first) {
    return first.origin.writer
  }

  (@stretches.last()?.origin.writer else 0) + 1
}

fn Contents.cut_to(self, size: Size) -> Contents {
  kept = @stretches.filter(stretch => stretch.start < size)
  Contents {
    size: min(@size, size),
    stretches: kept.map(stretch => Stretch { ..stretch, end: min(stretch.end, size) }),
  }
}

// A shortening that no crash has lost a write of. `pending` has the addresses that one still could.
// It cut off what the writers from `oldest` up to its own had written past `size`.
data Cut { size: Size, oldest: Size, writer: Size, pending: List<u32> }

// The enclosing Card, with a list of where it's been written.
data WatchedCard { written: List<u32> = [] }

WatchedCard is Card {
  forward block_count, power_up, read

  fn write(edit self, address: u32, block: Block) {
    @written.push(address)
    Card.write(address, block)
  }
}

data ModelFile {
  number: Size,
  id: Id? = none,
  creator: Size? = none,
  now: Contents = Contents {},
  held: Map<Size, Contents> = Map(),  // What it held at each writer's last append.
  at_power_up: Contents? = none,
  was_ever_deleted: Bool = false,
  was_ever_lost: Bool = false,
  // A rescue may have left a hole for a block that was about to be replaced, and then wasn't.
  may_have_passed_a_block: Bool = false,
  deletion: Deletion = :unsure,
  last_shortening: Size = 0,
  cuts: List<Cut> = [],
}

// A crash can lose a `pending` deletion. `unsure` is for a file that a rescue may bring back.
type Deletion = unsure | pending | saved

fn ModelFile.expect_a_start_of_itself(self, contents: Contents) {
  expect contents.size == 0 or @held.any((_, held) => held.size >= contents.size)
  expect contents.stretches.all(stretch => stretch.origin.file == @number)
  if contents.stretches.last() is some(last) {
    expect contents.is_start_of(@held[last.origin.writer])
  }

  for cut in @cuts {
    expect contents.stretches.all(
      part => part.end <= cut.size or not cut.oldest <= part.origin.writer < cut.writer
    )
  }
}

// What's on the card, whether or not anything points to it.
data Remains { blocks: List<Stretch> = [], records: List<Id> = [] }

fn remains(card_layout: Layout) -> Remains {
  var found = Remains {}, cells = Cells.new(Id(0)), block: Block = [0; block_size]
  for slot in 0..card_layout.slot_count {
    record = cells.load(card_layout.slot_cell(slot), card_layout.method) else continue
    found.records.push(Id(record.payload.load_le64(0)))
  }

  for address in card_layout.data_start()..card_layout.block_count {
    Card.read(address, edit block)
    stamp = read_stamp(edit block, address) else continue
    origin = Origin {
      file: block.load_le16(header_size + 6),
      writer: block.load_le16(header_size + 4),
    }

    found.blocks.push(Stretch { origin, start: stamp.position, end: stamp.position + stamp.size })
  }

  found
}

// Returns the ids that the pages link to.
fn linked(card_layout: Layout) -> List<Id> {
  var ids = List<Id>(), cells = Cells.new(Id(0))
  for page in 0..card_layout.page_count() {
    contents = cells.load(card_layout.page_cell(page), card_layout.method) else continue
    for link in decode_page(contents.payload) else [] { ids.push(link.id) }
  }

  ids
}

data Counts { ends: Size = 0, files: Size = 0, renamed: Size = 0, left_behind: Size = 0 }

type Trial {
  rng: random.Rng,
  layout: Layout,
  shortens: Bool,
  mount: Size = 0,  // This mount's number as a writer.
  writers_made: Size = 0,
  files: Map<File, ModelFile> = Map(),
  live: Map<Text, File> = Map(),
  files_made: Size = 0,
  creates_cut_short: Size = 0,
  is_flushed: Bool = true,
  is_rescuing: Bool = false,
  // What was on the card when the rescue began. It's none if some of that was about to be replaced.
  at_beginning: Remains? = none,
  counts: Counts = Counts {},
}

fn Trial.mount_card(self) -> Volume { Volume.mount_with(@layout.record_capacity) }

fn Trial.act(edit self, edit volume: Volume) {
  if @shortens and @rng.chance(0.12) and @pick() is some(name) {
    return @shorten(edit volume, @live[name])
  }

  match @rng.below(20) {
    0..=2 => @create(edit volume)
    3 => if @pick() is some(name) { @delete(edit volume, name) }
    4..=10 => if @pick() is some(name) { @append(edit volume, @live[name]) }
    11..=13 => {
      volume.flush()
      @is_flushed = true
    }
    14 => _ = volume.scan(@rng.below(20))
    15 => @begin(edit volume)
    16 => if @pick() is some(name) {
      contents = contents_of(edit volume, @live[name])
      expect contents.has_all(@files[@live[name]].now)
    }
    else => if @is_rescuing { @advance(edit volume, @rng.below(60)) }
  }
}

fn Trial.pick(edit self) -> Text? { @rng.choice(@live.keys()) }

fn Trial.create(edit self, edit volume: Volume) {
  name = names[@rng.below(names.size)]
  if @live.has(name) { return @delete(edit volume, name) }

  @files_made += 1
  drawn = u64(@files_made)
  id = with Random = CountingRandom { drawn } { new_id() }
  file = with Random = CountingRandom { drawn } { volume.create(name) } catch e {
    if e is :too_many_files { return }
    @creates_cut_short += 1
    fail e
  }

  @files[file] = ModelFile { number: @files_made, id, creator: @mount }
  @live[name] = file
}

fn Trial.delete(edit self, edit volume: Volume, name: Str) {
  file = @live.swap_remove(name) else panic("it's a live file's name")
  edit model = @files[file]
  model.was_ever_deleted = true
  model.at_power_up = none
  volume.delete(file)
  model.deletion = :pending
}

fn Trial.append(edit self, edit volume: Volume, file: File) {
  size = [8 + 8 * @rng.below(20), block_bytes, 8 + 8 * @rng.below(2000)][@rng.below(3)]
  edit model = @files[file]
  origin = Origin { file: model.number, writer: max(@mount, model.last_shortening) }
  stretch = Stretch { origin, start: model.now.size, end: model.now.size + size }
  var longer = copy model.now
  longer.size = stretch.end
  add(edit longer.stretches, stretch)

  volume.append(file, stretch.bytes()) catch e {
    if e is :too_many_files or (e is :full and volume.free_bytes() < size) { return }
    model.held[origin.writer] = longer
    expect e is :card_lost
    fail e
  }

  model.held[origin.writer] = longer
  model.now = longer
  @is_flushed = false
}

fn Trial.shorten(edit self, edit volume: Volume, file: File) {
  edit model = @files[file]
  step = [8, block_bytes][@rng.below(2)]
  size = step * @rng.below(model.now.size / step + 1)
  if size == model.now.size { return volume.shorten(file, size) }

  @writers_made += 1
  model.last_shortening = @writers_made
  model.at_power_up = model.at_power_up.map(safe => safe.cut_to(size))
  var watched = WatchedCard {}
  with Card = edit watched { volume.shorten(file, size) }
  pending = watched.written.filter(address => address < @layout.data_start())
  model.cuts.push(Cut { size, oldest: model.now.oldest_past(size), writer: @writers_made, pending })
  model.now = model.now.cut_to(size)
}

fn Trial.remains(self) -> Remains {
  remains(@layout) catch Unreachable(_) { fail Problem.card_lost }
}

fn Trial.begin(edit self, edit volume: Volume) {
  volume.begin_rescue()
  if @is_rescuing { return }

  @is_rescuing = true
  @at_beginning = if @is_flushed { @remains() } else { none }
  for _, edit model in @files {
    if not @is_flushed { model.may_have_passed_a_block = true }
  }
}

// Returns the files that are listed, having checked each of them against all that it has held.
fn Trial.look(edit self, edit volume: Volume) -> Map<Text, File> {
  var listed = Map<Text, File>()
  for name in volume.list() {
    file = volume.find(name) else panic("a listed file can be found")
    expect not listed.has(name) and not listed.values().has(file)
    listed[name] = file
    if @files.has(file) { continue }

    size = volume.size(file)
    expect @creates_cut_short > 0 and size == 0
    @creates_cut_short -= 1
    @files_made += 1
    @files[file] = ModelFile { number: @files_made, was_ever_lost: true }
  }

  listed
}

fn Trial.advance(edit self, edit volume: Volume, steps: Size) {
  report = volume.rescue(steps) else return
  @is_rescuing = false
  listed = @look(edit volume)
  for name, file in @live { expect listed.get(name) == file }

  var changed = List<Rescued>()
  for name, file in listed {
    was_lost = not @live.has(name)
    before = if was_lost { Contents {} } else { copy @files[file].now }
    after = contents_of(edit volume, file)
    @files[file].expect_a_start_of_itself(after)
    expect after.has_all(before) and @files[file].deletion == :unsure
    if was_lost or after != before {
      changed.push(Rescued { name, was_lost, gained: after.readable() - before.readable() })
    }

    if not report.left_behind.has(name) { @expect_all_its_end(@files[file], before, after) }
    @files[file].now = after
  }

  expect report.rescued == changed
  if @at_beginning is some(then) {
    still_lost = @files.count((file, model) => {
      model.id is some(id)
        and then.records.has(id)
        and not model.was_ever_deleted
        and not listed.values().has(file)
    })

    expect still_lost <= report.left_behind.size
  }

  @live = listed
  @count(report)
  if @rng.chance(0.5) {
    second = rescue(edit volume)
    expect second.rescued.is_empty()
  }
}

// Whatever its last byte's writer had left on the card when the rescue began, the file now has.
fn Trial.expect_all_its_end(self, model: ModelFile, before: Contents, after: Contents) {
  then = @at_beginning else return
  last_writer = match after.stretches.last() {
    some(last) if last.end == after.size => last.origin.writer
    none if after.size == 0 and not model.was_ever_deleted => model.creator else return
    else => return
  }

  if last_writer < model.last_shortening { return }

  for block in then.blocks {
    if block.origin != (Origin { file: model.number, writer: last_writer }) { continue }

    expect block.end <= after.size
    if block.end > before.size and (before.size > 0 or not model.may_have_passed_a_block) {
      expect after.has(block)
    }
  }
}

fn Trial.count(edit self, report: Report) {
  @counts.ends += report.rescued.count(file => not file.was_lost)
  @counts.files += report.rescued.count(file => file.was_lost)
  @counts.renamed += report.rescued.count(file => not names.has(file.name))
  @counts.left_behind += report.left_behind.size
}

// Takes in what a restart or a crash has left. It uses a mount of its own, so that the next one
// still starts with nothing read.
fn Trial.recover(edit self, is_crash: Bool) {
  var volume = @mount_card()
  @live = @look(edit volume)
  links = linked(@layout)
  for file, edit model in @files {
    if not @live.values().has(file) {
      expect model.at_power_up is none

      // A crash can take a file back to how it was at power-up, which for this one may be lost.
      if is_crash and (model.deletion == :pending or model.was_ever_lost) {
        model.deletion = :unsure
      }

      // It can also tear a deletion out of its page, and so bring back the file's link.
      if is_crash and model.id is some(id) and links.has(id) { model.deletion = :unsure }

      if model.deletion == :unsure { model.was_ever_lost = true }
      continue
    }

    model.now = contents_of(edit volume, file)
    model.expect_a_start_of_itself(model.now)
    if model.at_power_up is some(safe) { expect model.now.has_all(safe) }
    expect is_crash or model.deletion == :unsure
    model.deletion = :unsure
    if is_crash { model.at_power_up = model.now }
  }
}

fn Trial.run_mount(edit self, edit flash: SimulatedCard) {
  @writers_made += 1
  @mount = @writers_made
  @is_flushed = true
  @is_rescuing = false
  if @rng.chance(0.3) { flash.stop_after(@rng.below(20)) }
  {
    var volume = with Card = edit flash { @mount_card() }
    if @rng.chance(0.6) {
      with Card = edit flash { @begin(edit volume) }
    }

    for _ in 0..@rng.below(30) {
      with Card = edit flash { @act(edit volume) }
      if @rng.chance(0.03) { @settle(edit flash) }
    }
  } catch :card_lost {}

  flash.resume()
}

fn Trial.settle(edit self, edit flash: SimulatedCard) {
  flash.settle()
  for _, edit model in @files {
    if model.deletion == :pending { model.deletion = :saved }
  }
}

fn Trial.crash(edit self, edit flash: SimulatedCard) {
  pending = @files.values().flat_map(model => model.cuts.flat_map(cut => cut.pending))
  given = with Card = edit flash { Map.of(pending, address => (address, block_at(address))) }
  first_record = 4 * @layout.slot_cell(0)
  match @rng.below(6) {
    0 => flash.cut_power_with(_ => :torn)
    1 => flash.cut_power_with(at => if at < first_record { :lost } else { :saved })
    2 => flash.cut_power_with(at => if at < @layout.data_start() { :lost } else { :saved })
    else => flash.cut_power()
  }

  lost = with Card = edit flash {
    pending.filter(address => block_at(address) != given[address])
  }

  for _, edit model in @files {
    model.cuts.retain(cut => not cut.pending.any(address => lost.has(address)))
    for edit cut in model.cuts { cut.pending.clear() }
  }
}

fn run_trial(seed: Int, power_ups: Size, shortens: Bool = false) -> Counts {
  var rng = random.new(seed)
  slots = u32([4, 7, 33][rng.below(3)])
  blocks = 4 * (1 + slots.ceil_div(32) + slots) + data_blocks
  var flash = SimulatedCard.new(blocks, seed, cache_size: [6, 1000, 1000][rng.below(3)])
  with Card = edit flash { _ = Volume.format(slots) }
  flash.settle()

  var trial = Trial { rng, shortens, layout: Layout.of(blocks, slots) else panic("the slots fit") }

  // With so few extents to a record, even these small files need chains, and run out of slots.
  trial.layout.record_capacity = 1 + trial.rng.below(2)
  for _ in 0..power_ups {
    trial.run_mount(edit flash)
    while trial.rng.chance(0.3) {
      with Card = edit flash { trial.recover(is_crash: false) }
      trial.run_mount(edit flash)
    }

    trial.crash(edit flash)
    with Card = edit flash { trial.recover(is_crash: true) }
  }

  // No rescue may leak a block or a slot.
  with Card = edit flash {
    var volume = trial.mount_card()
    _ = rescue(edit volume)
    for name in volume.list() { volume.delete(volume.find(name) else panic("it's listed")) }
    expect volume.free_bytes() == data_blocks * block_bytes
    for n in 0..slots { expect volume.create("file {n}") succeeds }
  }

  trial.counts
}

test "rescues bring back what they should and nothing else, through crash after crash" (seed: u32) {
  set_time_limit(120s)
  _ = run_trial(seed, power_ups: 12)
}

test "long runs rescue ends and files, rename some and leave some behind" {
  set_time_limit(120s)
  var runs = List.filled_by(20, seed => run_trial(seed, power_ups: 60))

  // Only about one run in 30 leaves a file behind.
  while runs.size < 200 and runs.all(run => run.left_behind == 0) {
    runs.push(run_trial(runs.size, power_ups: 60))
  }

  expect runs.any(run => run.ends > 0) and runs.any(run => run.files > 0)
  expect runs.any(run => run.renamed > 0) and runs.any(run => run.left_behind > 0)
}

test "a rescue brings back nothing that was cut off, unless a crash lost a write of that" (
  seed: u32,
) {
  set_time_limit(120s)
  _ = run_trial(seed, power_ups: 12, shortens: true)
}

test "a crash may undo one shortening though it saves a later one, of a later record" {
  _ = run_trial(each(6203, 17187, 35027), power_ups: 12, shortens: true)
}

// These fail if a shortening leaves out the record before the cut writer's, or that one's first.
test "a shortening writes every record that could lead a rescue to what it cuts off" {
  _ = run_trial(each(108, 15852), power_ups: 12, shortens: true)
}

test "a nameless file that a cut leaves half rescued doesn't take another's name" {
  _ = run_trial(36624, power_ups: 12)
}
