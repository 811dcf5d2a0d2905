// What a power cut can do around a shortening, whatever the file's slots have been through before.

import random
import ../backptr { File, Volume }
import ../card { Card }
import ../simulated_card { SimulatedCard }
import ../support/recording { is_start_of }
import ./kit { formatted_card }
import ./rescue_kit { rescue }

with Card = formatted_card(slots: 100)

type Recorder { rng: random.Rng, capacity: Int, volume: Volume, file: File, written: List<u8> = [] }

fn Recorder.mount(edit self) { @volume = Volume.mount_with(@capacity) }

fn Recorder.append_and_flush(edit self) {
  data = @rng.bytes(1 + @rng.below(3000))
  @volume.append(@file, data)
  @volume.flush()
  @written.extend(data)
}

fn Recorder.shorten(edit self) {
  @written.truncate(@written.size - 1 - @rng.below(min(@written.size, 5000)))
  @volume.shorten(@file, @written.size)
}

fn Recorder.new(seed: Int) -> Recorder {
  var rng = random.new(seed)
  capacity = [1, 3, 188][rng.below(3)]
  var volume = Volume.mount_with(capacity)
  file = volume.create("gps")
  Recorder { rng, capacity, volume, file }
}

fn Recorder.act(edit self) {
  match @rng.below(20) {
    0 => @mount()
    1..=3 if @written.size > 0 => @shorten()
    else => @append_and_flush()
  }
}

// Returns a recorder whose file isn't empty, and is all saved.
fn SimulatedCard.with_any_history(edit self, seed: Int) -> Recorder {
  var recorder = with Card = edit self { Recorder.new(seed) }
  for _ in 0..recorder.rng.below(40) {
    if recorder.rng.chance(0.05) {
      @settle_and_cut()
      with Card = edit self { recorder.mount() }
    }

    with Card = edit self { recorder.act() }
  }

  if recorder.written.is_empty() {
    with Card = edit self { recorder.append_and_flush() }
  }

  @settle()
  recorder
}

test "no cut undoes a saved shortening that only two flushes have followed" (seed: u32) {
  var recorder = Card.with_any_history(seed)
  recorder.shorten()
  Card.settle()
  kept = recorder.written.size
  for _ in 0..2 {
    if recorder.rng.chance(0.2) { recorder.mount() }
    recorder.append_and_flush()
  }

  if recorder.rng.chance(0.7) { Card.cut_power_with(_ => :torn) } else { Card.cut_power() }
  recorder.mount()
  _ = rescue(edit recorder.volume)
  expect recorder.volume.read(recorder.file, 0, kept) == recorder.written[..kept]
  expect is_start_of(recorder.volume.salvage(recorder.file), recorder.written)
}

test "a cut that tears all of a shortening's writes loses nothing that was saved and kept" (
  seed: u32,
) {
  var recorder = Card.with_any_history(seed)
  saved = copy recorder.written
  recorder.shorten()
  Card.cut_power_with(_ => :torn)
  recorder.mount()

  // One torn write in 256 happens to save every sector.
  expect [saved, recorder.written].has(recorder.volume.read(recorder.file))
}
