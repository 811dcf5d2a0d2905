// Runs random calls and power cuts on a small card, beside a plain model: each file's bytes in a
// list. The card is small enough that its blocks, slots and names are reused all the time.

import random
import ../backptr { File, Piece, Span, Volume }
import ../card { Card }
import ../core/stamp { Id }
import ../simulated_card { SimulatedCard }
import ../support/recording { is_start_of }
import ./counting_random { CountingRandom }
import ./kit { block_bytes, read_label }
import ./renumbered_card { RenumberedCard }
import ./stuck_random { StuckRandom }

const names: List<Text> = ["gps", "engine", "brakes", "tyres"]
const most_in_memory = 256 << 10

// What a format made of the card.
data Label { directory: Id, slots: u32, data_blocks: Int }

fn label_on_card() -> Label {
  (directory, layout) = read_label()
  Label {
    directory,
    slots: layout.slot_count,
    data_blocks: layout.block_count - layout.data_start(),
  }
}

data ModelFile {
  name: Text,
  written: List<u8> = [],
  before_shortenings: List<List<u8>> = [],  // What it held before each one that a crash could undo.
  long_ago: List<List<u8>> = [],            // The same, for those of earlier power-ups.
  size_at_power_up: Size = 0,
  safe: List<Span> = [],  // What could be read at power-up.
  must_survive: Bool = false,
  size_given: Size = 0,  // The card has been given at least this much, though it may not save it.
}

fn ModelFile.had_hole_at_power_up(self, at: Size, size: Size) -> Bool {
  at + size <= @size_at_power_up
    and @safe.all(span => span.offset >= at + size or span.offset + span.size <= at)
}

// What's cut off counts as deleted, so a crash has to spare only the rest.
fn ModelFile.shorten(edit self, size: Size) {
  @before_shortenings.push(@written)
  @written.truncate(size)
  @size_given = size
  @size_at_power_up = min(@size_at_power_up, size)
  @safe.retain(span => span.offset < size)
  for edit span in @safe { span.size = min(span.size, size - span.offset) }
}

// Goes back to the latest contents that the pieces are the start of, if there are any.
fn ModelFile.undo_shortenings(edit self, pieces: [Piece]) {
  while not is_start_of(pieces, @written) and @before_shortenings.pop() is some(earlier) {
    @written = earlier
  }
}

// A lost format or a wrong power-up number can undo even a shortening that was saved.
fn ModelFile.with_any_past(self) -> ModelFile {
  ModelFile { ..self, before_shortenings: @long_ago + @before_shortenings, long_ago: [] }
}

// The power-up numbers that mounts are given. Only the first two ways are right.
type Numbering =
  | counted
  | falling
  | stuck
  | one_for_each_mount
  | wavering  // It changes while the card has power, and comes back after a cut.

data Plan {
  power_ups: Size,
  remounts: Bool = false,  // Whether the recorder also restarts while the card keeps its power.
  is_large: Bool = false,  // Whether files grow enough between flushes to flush by themselves.
  formats: Bool = false,   // Whether a power-up may format the card over its files.
  // Whether every mount and format draws the same ids. The card then settles before each power cut.
  repeats_ids: Bool = false,
  lacks_entropy: Bool = false,  // Whether Random gives the same values at every power-up.
  numbering: Numbering = :counted,
  shortens: Bool = false,
}

fn Plan.has_wrong_numbers(self) -> Bool { @numbering is not :counted | :falling }

fn Plan.data_blocks(self) -> u32 {
  if @is_large { 300 } else { 24 }
}

type Trial {
  plan: Plan,
  rng: random.Rng,
  label: Label,                         // The one that the card had at power-up.
  new_slots: u32? = none,               // What this power-up formatted the card with, if it did.
  gone: Map<File, ModelFile> = Map(),   // This label's files that a crash or a format has removed.
  files: Map<File, ModelFile> = Map(),  // Every file that a crash could leave, deleted or not.
  live: Map<Text, File> = Map(),
  interrupted_name: Text? = none,  // A create that the power cut short may still have been saved.
  interrupted_delete: File? = none,
  interrupted_shortening: (File, Size)? = none,
  shortenings_lost: Size = 0,
  holes_seen: Size = 0,
  formats_lost: Size = 0,
  formats_saved: Size = 0,
  long_stretches: Size = 0,  // How many appends left a file relying on the automatic flush.
}

// With two extents to a record, even these small files need chains of records.
fn mount() -> Volume { Volume.mount_with(record_capacity: 2) }

fn Plan.mount(self) -> Volume {
  if @repeats_ids {
    with Random = StuckRandom {}, Card = RenumberedCard { number: 1 } { mount() }
  } else {
    mount()
  }
}

fn Plan.format(self, slots: u32) -> Volume {
  if @repeats_ids {
    with Random = StuckRandom {}, Card = RenumberedCard { number: 1 } { Volume.format(slots) }
  } else {
    Volume.format(slots)
  }
}

// Makes one call at random, and compares its answer with the model's.
fn Trial.act(edit self, edit volume: Volume) {
  if @plan.formats and @new_slots is none and @rng.chance(0.02) { @format(edit volume) }

  name = names[@rng.below(names.size)]
  found = volume.find(name)  // The power may go during this call.
  expect found == @live.get(name)
  file = @live.get(name) else return @create(edit volume, name)
  if @plan.shortens and @rng.chance(0.15) { return @shorten(edit volume, file) }

  match @rng.below(12) {
    0 => {
      @live.swap_remove(name)
      @interrupted_delete = file
      volume.delete(file)
      @files[file].must_survive = false
      @interrupted_delete = none
      expect volume.read(file) fails :missing
    }
    1..=5 => for size in @append_sizes() { @append(edit volume, file, size) }
    6..=8 => @flush(edit volume)
    9 => if volume.scan(@rng.below(10)) { expect_scan_stays_finished(edit volume) }
    else => @read(edit volume, file)
  }
}

// Once the scan says that it has finished, it finds nothing more, and never says otherwise.
fn expect_scan_stays_finished(edit volume: Volume) {
  free = volume.free_bytes()
  for steps in [0, 1, 1000] { expect volume.scan(steps) and volume.free_bytes() == free }
}

// With another number of slots, the new data blocks and the old cells overlap, or the other way.
fn Trial.format(edit self, edit volume: Volume) {
  slots = u32([1, 7, 33, 70][@rng.below(4)])
  _ = @plan.format(slots)
  @new_slots = slots
  @live.clear()
  for file, model in replace(edit @files, Map()) {
    @gone[file] = ModelFile { ..model.with_any_past(), must_survive: false }
  }

  volume = @plan.mount()
  expect volume.list().is_empty()
}

fn Trial.create(edit self, edit volume: Volume, name: Str) {
  @interrupted_name = name
  file = volume.create(name) catch :too_many_files {
    @interrupted_name = none
    return
  }

  expect not @files.has(file) and not @gone.has(file)
  @interrupted_name = none
  @files[file] = ModelFile { name }
  @live[name] = file
}

// A large file grows by one long append, or by a burst of frames, most of which take the quick
// path.
fn Trial.append_sizes(edit self) -> List<Size> {
  match @rng.below(if @plan.is_large { 5 } else { 3 }) {
    0 => [@rng.below(100)]
    1 => [block_bytes]
    2 => [@rng.below(4 * block_bytes)]
    3 => [@rng.below(2 * most_in_memory)]
    else => List.filled(@rng.below(500), 512 + @rng.below(512))
  }
}

fn Trial.append(edit self, edit volume: Volume, file: File, size: Size) {
  data = @rng.bytes(size)
  edit written = @files[file].written
  before = written.size
  written.extend(data)
  volume.append(file, data) catch e {
    if e is :card_lost { fail e }
    expect e is :too_many_files or (e is :full and volume.free_bytes() < data.size)
    written.truncate(before)
  }

  expect volume.size(file) == written.size
  edit model = @files[file]
  if model.written.size - model.size_given >= most_in_memory {
    model.size_given = model.written.size - most_in_memory + 1
    @long_stretches += 1
  }
}

fn Trial.shorten(edit self, edit volume: Volume, file: File) {
  was = @files[file].written.size
  size = match @rng.below(4) {
    0 => @rng.below(was / block_bytes + 1) * block_bytes
    1 => max(was - @rng.below(64), 0)
    else => @rng.below(was + 1)
  }

  expect volume.shorten(file, was + 1) fails :past_end | :card_lost
  if size < was { @interrupted_shortening = (file, size) }
  volume.shorten(file, size)
  @interrupted_shortening = none
  if size < was { @files[file].shorten(size) }
  expect volume.size(file) == size
}

fn Trial.flush(edit self, edit volume: Volume) {
  volume.flush()
  for _, file in @live { @files[file].size_given = @files[file].written.size }
}

// Without a crash nothing new is lost, so any hole has to be one that was there at power-up.
fn Trial.read(edit self, edit volume: Volume, file: File) {
  model = @files[file]
  start = @rng.below(model.written.size + 1)
  size = @rng.below(3 * block_bytes)
  var at = start
  for piece in volume.salvage(file, start, size) {
    if piece is :hole(lost) { expect model.had_hole_at_power_up(at, lost) }
    at += checked_size(piece, model.written[at..])
  }

  expect at == min(start + size, model.written.size)
}

// Returns the size of a piece, whose bytes have to be the ones that were written there.
fn checked_size(piece: Piece, written: [u8]) -> Size {
  match piece {
    :bytes(bytes) => {
      expect bytes.size > 0 and written.starts_with(bytes)
      bytes.size
    }
    :hole(size) => {
      expect 0 < size <= written.size
      size
    }
  }
}

// After a crash, the card has only the new format's files, or only the old one's. Those may be in
// any state that they've had, since the new format may have written over their latest records.
fn Trial.recover_label(edit self, is_settled: Bool) {
  label = label_on_card()
  slots = @new_slots.take() else {
    expect label == @label
    return
  }

  if label == @label {
    expect not is_settled
    swap(edit @files, edit @gone)
    @interrupted_name = none
    @formats_lost += 1
  } else {
    expect label.slots == slots
    @label = label
    @formats_saved += 1
  }

  // The other format's handles reach nothing.
  var volume = mount()
  for file, _ in replace(edit @gone, Map()) { expect volume.size(file) fails :missing }
}

// If the card saved all that it was given, the power cut loses only what was still in memory. After
// a flush that's nothing. `recover` then checks that the bytes are the right ones.
fn Trial.expect_nothing_given_is_lost(self) {
  var volume = mount()
  for name in volume.list() {
    file = volume.find(name)
    expect file == @live.get(name) or file == @interrupted_delete or name == @interrupted_name
  }

  for name, file in @live {
    model = @files[file]
    expect volume.find(name) == file and volume.size(file) >= model.size_given
    var at = 0
    for piece in volume.salvage(file) {
      if piece is :hole(lost) { expect model.had_hole_at_power_up(at, lost) }
      at += checked_size(piece, model.written[at..])
    }
  }
}

// The recorder restarts, and the card keeps its power. That loses only what was still in memory,
// and changes nothing about what has to survive the next crash.
fn Trial.restart_recorder(edit self) {
  @expect_nothing_given_is_lost()

  var volume = mount()
  for name in volume.list() {
    file = volume.find(name) else panic("a listed file can be found")
    edit model = @files.get_or_insert(file, ModelFile { name })
    model.size_given = volume.size(file)
    model.written.truncate(model.size_given)
    @live[name] = file
  }

  @interrupted_name = none
  @interrupted_delete = none
}

// Checks what a crash has left, and makes that the model's new start. It uses a mount of its own,
// so that the next power-up still starts with nothing read.
fn Trial.recover(edit self) {
  var volume = mount(), survivors = Map<File, ModelFile>()
  for file, model in @files {
    // With a wrong power-up number, a crash may go back to any earlier state of a file. It still
    // mustn't return wrong bytes.
    if @plan.has_wrong_numbers() {
      survivors[file] = model
      continue
    }

    if not model.must_survive or file == @interrupted_delete { continue }

    expect volume.find(model.name) == file and volume.size(file) >= model.size_at_power_up
    for span in model.safe {
      expect volume.read(file, span.offset, span.size).size == span.size
    }
  }

  @live.clear()
  for name in volume.list() {
    file = volume.find(name) else panic("a listed file can be found")
    if name == @interrupted_name and not @files.has(file) { @files[file] = ModelFile { name } }
    expect @files.has(file) and @files[file].name == name and not @live.has(name)

    var at = 0, safe = List<Span>()
    pieces = volume.salvage(file)
    past = @files[file].with_any_past().before_shortenings + [@files[file].written]
    if @plan.has_wrong_numbers() { @files[file] = @files[file].with_any_past() }
    if not is_start_of(pieces, @files[file].written) { @shortenings_lost += 1 }
    @files[file].undo_shortenings(pieces)
    for piece in pieces {
      size = checked_size(piece, @files[file].written[at..])
      if piece is :bytes(_) { safe.push(Span { offset: at, size }) } else { @holes_seen += 1 }
      at += size
    }

    expect volume.size(file) == at
    written = @files[file].written[..at]
    survivors[file] = ModelFile {
      name,
      written,
      long_ago: if @plan.shortens { past } else { [] },
      size_at_power_up: at,
      safe,
      must_survive: true,
      size_given: at,
    }

    @live[name] = file
  }

  for file, model in @files {
    if not survivors.has(file) { @gone[file] = model.with_any_past() }
  }

  for file, _ in @gone { expect volume.size(file) fails :missing }
  @files = survivors
  @interrupted_name = none
  @interrupted_delete = none
}

// No crash may leak a block or a slot.
fn Trial.expect_all_space_returns(self) {
  var volume = mount()
  for _, file in @live { volume.delete(file) }
  expect volume.scan(1000) and volume.free_bytes() == @label.data_blocks * block_bytes
  for n in 0..@label.slots { expect volume.create("file {n}") succeeds }
}

fn Trial.number_for(edit self, power_up: u64) -> u64 {
  match @plan.numbering {
    :counted => power_up
    :falling => 1 -% (power_up - 1)  // The format had 1. It goes on to 0, and then the largest.
    :stuck => 1
    :one_for_each_mount => @rng.bytes(8).load_le64(0)
    :wavering => u64(@rng.below(3))
  }
}

// Mounts the card, and makes calls until it has had enough or the card stops answering.
fn Trial.run_mount(edit self, edit flash: SimulatedCard, most_calls: Size, most_writes: Size) {
  if @rng.chance(0.3) { flash.stop_after(@rng.below(most_writes)) }
  with Card = edit flash {
    with Card = RenumberedCard { number: @number_for(Card.power_up()) } {
      {
        var volume = @plan.mount()
        for _ in 0..@rng.below(most_calls) { @act(edit volume) }
        if @rng.chance(if @plan.remounts { 0.5 } else { 0.25 }) { @flush(edit volume) }
      } catch :card_lost {}
    }
  }

  // A shortening that failed may have been done in full.
  if @interrupted_shortening.take() is some((file, size)) {
    flash.resume()
    var volume = with Card = edit flash { mount() }
    if (with Card = edit flash { volume.size(file) }) == size { @files[file].shorten(size) }
  }
}

// Uses the card from one power-up until just before the next cut.
fn Trial.run_power_up(edit self, edit flash: SimulatedCard) {
  if not @plan.remounts { return @run_mount(edit flash, 50, @plan.data_blocks() + 6) }

  for restarts in 0..=@rng.below(10) {
    if restarts > 0 {
      flash.resume()
      with Card = edit flash { @restart_recorder() }
    }

    @run_mount(edit flash, most_calls: 12, most_writes: 8)
  }
}

fn run_trial(seed: Int, plan: Plan) -> Trial {
  var rng = random.new(seed)

  // There's a directory page for every 32 slots. A later format's data can land on the third.
  slots = if plan.formats { u32(70) } else { u32([7, 33][rng.below(2)]) }
  blocks = 4 * (1 + slots.ceil_div(32) + slots) + plan.data_blocks()

  // A small cache would nearly always have saved a new label before the crash.
  cache_size = if plan.formats { 1000 } else { [2, 12, 1000][rng.below(3)] }
  var flash = SimulatedCard.new(blocks, seed, cache_size)
  with Card = edit flash { _ = plan.format(slots) }
  flash.settle()
  var trial = Trial { plan, rng, label: with Card = edit flash { label_on_card() } }
  expect trial.label.data_blocks == plan.data_blocks()

  for _ in 0..plan.power_ups {
    if plan.lacks_entropy {
      with Random = CountingRandom {} { trial.run_power_up(edit flash) }
    } else {
      trial.run_power_up(edit flash)
    }

    is_settled = plan.repeats_ids or trial.rng.chance(0.25)
    if is_settled { flash.settle() }
    tears_all = plan.remounts and trial.rng.chance(0.25)
    if tears_all { flash.cut_power_with(_ => :torn) } else { flash.cut_power() }
    with Card = edit flash {
      trial.recover_label(is_settled)
      if is_settled { trial.expect_nothing_given_is_lost() }
      trial.recover()
    }
  }

  with Card = edit flash { trial.expect_all_space_returns() }

  trial
}

test "files agree with the model through crash after crash" (seed: u32) {
  set_time_limit(120s)
  _ = run_trial(seed, Plan { power_ups: 16 })
}

test "a long run of crashes leaves holes, and breaks no rule" {
  expect run_trial(each(0..6), Plan { power_ups: 80 }).holes_seen > 0
}

test "files agree with the model however often the card is mounted between crashes" (seed: u32) {
  set_time_limit(120s)
  numbering: Numbering = if seed % 3 == 2 { :falling } else { :counted }
  _ = run_trial(seed, Plan { power_ups: 16, remounts: true, formats: seed % 4 == 3, numbering })
}

test "a wrong power-up number loses nothing until a crash, and never gives wrong bytes" (
  seed: u32,
) {
  set_time_limit(120s)
  numbering = [Numbering.stuck, :one_for_each_mount, :wavering][seed % 3]
  _ = run_trial(seed, Plan { power_ups: 12, remounts: true, numbering })
}

test "files that flush by themselves agree with the model too" (seed: u32) {
  set_time_limit(120s)
  _ = run_trial(seed, Plan { power_ups: 6, is_large: true })
}

test "a long run with large files relies on the automatic flush, and breaks no rule" {
  set_time_limit(120s)
  trial = run_trial(each(0..3), Plan { power_ups: 30, is_large: true })
  expect trial.long_stretches > 0 and trial.holes_seen > 0
}

test "a format over old files never mixes them with the new ones" (seed: u32) {
  set_time_limit(120s)
  _ = run_trial(seed, Plan { power_ups: 16, formats: true })
}

test "a long run of formats loses some of them, and breaks no rule" {
  trial = run_trial(each(0..3), Plan { power_ups: 80, formats: true })
  expect trial.formats_lost > 0 and trial.formats_saved > 0
}

test "while the card loses nothing, mounts and formats that draw the same ids do no harm" (
  seed: u32,
) {
  set_time_limit(120s)
  _ = run_trial(seed, Plan { power_ups: 8, formats: seed % 2 == 0, repeats_ids: true })
}

test "files agree with the model though Random starts again at every power-up" (seed: u32) {
  set_time_limit(120s)
  plan = Plan {
    power_ups: 12,
    lacks_entropy: true,
    remounts: seed % 2 == 1,
    formats: seed % 3 == 2,
  }

  _ = run_trial(seed, plan)
}

test "files that are shortened agree with the model too" (seed: u32) {
  set_time_limit(120s)
  plan = Plan {
    power_ups: 10,
    remounts: seed % 2 == 1,
    formats: seed % 5 == 4,
    lacks_entropy: seed % 3 == 2,
    numbering: if seed % 3 == 1 and seed % 5 == 1 { :wavering } else { :counted },
    shortens: true,
  }

  _ = run_trial(seed, plan)
}

test "a long run loses some shortenings, and breaks no rule" {
  set_time_limit(120s)
  plan = Plan { power_ups: 40, is_large: each(false, true), shortens: true }
  expect run_trial(each(0..3), plan).shortenings_lost > 0
}
