// Once the card has saved a file's creation, no cut among its appends and flushes loses it for
// good.

import random
import ../backptr { File, Volume }
import ../card { Card }
import ../simulated_card { Fate, SimulatedCard }
import ../support/recording { finish_rescue }
import ./kit { block_bytes, formatted_card }
import ./rescue_kit { rescue }

const slots = 100
const first_record_block = 4 * (1 + 4)
const first_data_block = first_record_block + 4 * slots

with Card = formatted_card(slots)

data Stage { file: File, written: List<u8> = [] }

type Recorder { rng: random.Rng, capacity: Int, volume: Volume, files_made: Size = 0 }

fn Recorder.new(seed: Int) -> Recorder {
  var rng = random.new(seed)
  capacity = [1, 2, 188][rng.below(3)]
  Recorder { rng, capacity, volume: Volume.mount_with(capacity) }
}

fn Recorder.mount(edit self) { @volume = Volume.mount_with(@capacity) }

fn Recorder.create_some(edit self) -> List<Stage> {
  var stages = List<Stage>()
  for _ in 0..=@rng.below(2) {
    @files_made += 1
    stages.push(Stage { file: @volume.create("stage {@files_made}") })
  }

  stages
}

// Each block is written just once, so a cut that saves the data leaves all of it.
fn Recorder.record(edit self, edit stages: [Stage]) {
  for _ in 0..=@rng.below(24) {
    for edit stage in stages {
      data = @rng.bytes(block_bytes)
      @volume.append(stage.file, data)
      stage.written.extend(data)
    }

    if @rng.chance(0.9) { @volume.flush() }
  }
}

fn Recorder.delete_some(edit self) {
  for name in @volume.list() {
    if @rng.chance(0.6) { @volume.delete(@volume.find(name) else panic("it's listed")) }
  }
}

// The cut saves the data. The pages and the slots each have one fate, or any for each write.
fn SimulatedCard.cut_cells(edit self, edit rng: random.Rng) {
  fates: [Fate?; 6] = [some(:torn), some(:torn), some(:torn), some(:lost), some(:saved), none]
  (for_pages, for_slots) = (fates[rng.below(6)], fates[rng.below(6)])
  @cut_power_with(address => {
    if address >= first_data_block { return :saved }
    fate = if address < first_record_block { for_pages } else { for_slots }
    fate else Fate.all[rng.below(3)]
  })
}

test "a rescue brings back all of a file whose creation was saved, whatever the cut did" (
  seed: u32,
) {
  set_time_limit(120s)

  // The slots may have had files that were deleted or lost, or lost their names, and no rescue.
  var recorder = Recorder.new(seed), stages = List<Stage>()
  for left in reverse 0..=recorder.rng.below(4) {
    recorder.delete_some()
    stages = recorder.create_some()
    if left == 0 or recorder.rng.chance(0.5) { Card.settle() }
    recorder.record(edit stages)
    Card.cut_cells(edit recorder.rng)
    recorder.mount()
  }

  // The power may go again during a rescue, or just after one.
  for _ in 0..recorder.rng.below(3) {
    recorder.volume.begin_rescue()
    var others = recorder.create_some()
    recorder.record(edit others)
    if recorder.rng.chance(0.5) {
      _ = finish_rescue(edit recorder.volume)
      _ = recorder.create_some()
    }

    Card.cut_cells(edit recorder.rng)
    recorder.mount()
  }

  _ = rescue(edit recorder.volume)
  Card.settle_and_cut()
  recorder.mount()
  for stage in stages { expect recorder.volume.read(stage.file) == stage.written }

  listed = recorder.volume.list().map(name => recorder.volume.find(name))
  expect stages.all(stage => listed.has(stage.file))
  expect rescue(edit recorder.volume).rescued.is_empty()
}
