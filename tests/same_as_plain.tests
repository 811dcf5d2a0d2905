// Compares the tuned package with plain/, which is the package as it was before tuning. Given the
// same ids and the same seed, they have to give the same answers and use the card in the same way.

import random
import xxh
import ../backptr { File, Problem, Volume }
import ../card { Block, Card, block_size }
import ../simulated_card { SimulatedCard }
import ../support/seeded_random { SeededRandom }
import ./kit { block_at, block_bytes }
import ./plain/backptr as plain
import ./plain/simulated_card as plain_card

const names: List<Text> = ["gps", "engine", "brakes", "tyres", "a"]

// A `handle` is a position among all the handles that were ever returned, so it may be stale.
type Call =
  | create(Text)
  | find(Text)
  | list
  | flush
  | scan(Size)
  | delete(Size)
  | append(Append)
  | shorten(Cut)
  | salvage(Range)
  | read(Range)

data Append { handle: Size, data: List<u8> }
data Cut { handle: Size, size: Size }
data Range { handle: Size, offset: Size, size: Size }
data PowerUp { calls: List<Call>, writes_until_outage: Size? = none }

data Trip {
  blocks: u32,
  slots: u32,
  record_capacity: Int,
  cache_size: Size,
  power_ups: List<PowerUp>,
}

type Answer = done | refused(Problem) | number(Int) | names(List<Text>) | bytes(List<u8>)

// The same handle in both packages, since a power-up may use either.
type Handles { tuned: List<File> = [], plain: List<plain.File> = [] }

fn call_tuned(edit volume: Volume, edit files: List<File>, call: Call) -> List<Answer> {
  match call {
    :create(name) => files.push(volume.create(name))
    :find(name) => files.push(volume.find(name) else fail Problem.missing)
    :list => return [:names(volume.list())]
    :flush => volume.flush()
    :scan(steps) => return [:number(Int(volume.scan(steps)))]
    :delete(handle) => volume.delete(pick(files, handle))
    :shorten(cut) => volume.shorten(pick(files, cut.handle), cut.size)
    :append(append) => {
      volume.append(pick(files, append.handle), append.data)
      return [:number(volume.size(pick(files, append.handle)))]
    }
    :read(range) =>
      return [:bytes(volume.read(pick(files, range.handle), range.offset, range.size))]
    :salvage(range) => {
      pieces = volume.salvage(pick(files, range.handle), range.offset, range.size)
      return pieces.map(piece => match piece {
        :bytes(bytes) => Answer.bytes(bytes)
        :hole(size) => Answer.number(size)
      })
    }
  }

  [:done]
}

fn call_plain(edit volume: plain.Volume, edit files: List<plain.File>, call: Call) -> List<Answer> {
  match call {
    :create(name) => files.push(volume.create(name))
    :find(name) => files.push(volume.find(name) else fail Problem.missing)
    :list => return [:names(volume.list())]
    :flush => volume.flush()
    :scan(steps) => return [:number(Int(volume.scan(steps) or volume.has_finished_scan()))]
    :delete(handle) => volume.delete(pick(files, handle))
    :shorten(cut) => volume.shorten(pick(files, cut.handle), cut.size)
    :append(append) => {
      volume.append(pick(files, append.handle), append.data)
      return [:number(volume.size(pick(files, append.handle)))]
    }
    :read(range) =>
      return [:bytes(volume.read(pick(files, range.handle), range.offset, range.size))]
    :salvage(range) => {
      pieces = volume.salvage(pick(files, range.handle), range.offset, range.size)
      return pieces.map(piece => match piece {
        :bytes(bytes) => Answer.bytes(bytes)
        :hole(size) => Answer.number(size)
      })
    }
  }

  [:done]
}

// Counts back from the newest handle.
fn pick<T: Copy + Owned>(files: [T], handle: Size) -> T {
  files.get(files.size - 1 - handle) else fail Problem.missing
}

// The plain package takes its ids straight from Random. This gives it the ones that the tuned
// package makes from the same draws.
data IdsOfPowerUp { number: u64 }

IdsOfPowerUp is Random {
  forward below

  fn bytes(self, n: Int) -> List<u8> {
    id = xxh.xxh64(concat([@number.le_bytes(), Random.bytes(n)])).le_bytes()
    List.filled_by(n, i => id[i])
  }
}

// Returns all that a caller could see. The plain package formats the card and runs the first
// `plain_power_ups`, unless that's 0, and the tuned one runs the rest. Handles can't pass from one
// to the other, so they're all forgotten after `forget_at` power-ups.
fn drive(trip: Trip, seed: Int, plain_power_ups: Size, forget_at: Size) -> List<List<Answer>> {
  var flash = SimulatedCard.new(trip.blocks, seed, trip.cache_size)
  var seen = List<List<Answer>>(), handles = Handles {}
  with Random = SeededRandom { rng: random.new(seed) } {
    with Card = edit flash {
      if plain_power_ups > 0 {
        with Random = IdsOfPowerUp { number: Card.power_up() } {
          _ = plain.Volume.format(trip.slots)
        }
      } else {
        _ = Volume.format(trip.slots)
      }
    }

    flash.settle()
    for i, power_up in trip.power_ups {
      if i == forget_at { handles = Handles {} }
      if power_up.writes_until_outage is some(writes) { flash.stop_after(writes + 1) }
      with Card = edit flash {
        if i < plain_power_ups {
          with Random = IdsOfPowerUp { number: Card.power_up() } {
            var volume = plain.Volume.mount_as_current(trip.record_capacity)
            for call in power_up.calls {
              seen.push(call_plain(edit volume, edit handles.plain, call) catch e { [:refused(e)] })
              seen.push([:number(volume.free_bytes())])
            }
          }
        } else {
          var volume = Volume.mount_with(trip.record_capacity)
          for call in power_up.calls {
            seen.push(call_tuned(edit volume, edit handles.tuned, call) catch e { [:refused(e)] })
            seen.push([:number(volume.free_bytes())])
          }
        }
      }

      seen.push([:number(flash.reads), :number(flash.writes), :number(flash.pending)])
      flash.cut_power()
    }
  }

  seen
}

// Runs the trip on the plain package, and again with the tuned one taking over the card partway.
fn expect_same_answers(trip: Trip, seed: Int, handover: Size) {
  expected = drive(trip, seed, trip.power_ups.size, handover)
  found = drive(trip, seed, handover, handover)
  expect found.size == expected.size
  for i, answer in found { expect answer == expected[i] }
}

fn any_size(edit rng: random.Rng, most_blocks: Size) -> Size {
  match rng.below(8) {
    0 => rng.below(3)
    1 => block_bytes - 2 + rng.below(5)
    2 => rng.below(most_blocks * block_bytes)
    3 => block_bytes / 4
    else => rng.below(600)
  }
}

fn any_call(edit rng: random.Rng, most_blocks: Size) -> Call {
  name = names[rng.below(names.size)]
  handle = rng.below(5)
  offset = any_size(edit rng, most_blocks)
  size = any_size(edit rng, most_blocks)
  match rng.below(34) {
    0..=2 => :create(name)
    3..=5 => :find(name)
    6 => :list
    7 => :delete(handle)
    8..=10 => :flush
    11 => :scan(rng.below(most_blocks * 3))
    12 => :read(Range { handle, offset, size })
    13 => :salvage(Range { handle, offset, size })
    14 => :salvage(Range { handle, offset: 0, size: 1 << 40 })
    15 | 16 => :shorten(Cut { handle, size })
    else => :append(Append { handle, data: rng.bytes(size) })
  }
}

// A small card is often full, and a large one has room for appends that flush by themselves.
fn any_trip(edit rng: random.Rng) -> Trip {
  cards: List<(u32, u32, Size)> = [(60, 7, 4), (168, 33, 4), (300, 20, 30), (900, 16, 80)]
  (blocks, slots, most_blocks) = cards[rng.below(cards.size)]
  power_ups = List.filled_by(8, _ => PowerUp {
    calls: List.filled_by(rng.below(100), _ => any_call(edit rng, most_blocks)),
    writes_until_outage: if rng.chance(0.3) { rng.below(10 * most_blocks) } else { none },
  })

  record_capacity = [1, 2, 188][rng.below(3)]
  Trip { blocks, slots, record_capacity, cache_size: [2, 12, 1000][rng.below(3)], power_ups }
}

test "random calls and power cuts get the plain package's answers" (seed: u32) {
  set_time_limit(120s)
  var rng = random.new(seed)
  expect_same_answers(any_trip(edit rng), seed, handover: 0)
}

test "a file that lost a later record, and then its deletion, takes as many reads in both" {
  seed = 1_073_741_825
  var rng = random.new(seed)
  expect_same_answers(any_trip(edit rng), seed, handover: 0)
}

test "a card that the plain package wrote carries on as if nothing had changed" (seed: u32) {
  set_time_limit(120s)
  var rng = random.new(seed)
  expect_same_answers(any_trip(edit rng), seed, handover: 1 + rng.below(6))
}

// A stage as in bench/season.stet, but shorter. The 512-byte frames pass 256 KiB between flushes.
fn stage(edit rng: random.Rng, number: Size) -> PowerUp {
  frame_sizes = [16, 100, 512]
  var calls = List<Call>()
  for channel in 0..frame_sizes.size {
    calls.push(:find("{number - 1}/{channel}"))
    for piece in 0..6 {
      calls.push(:salvage(Range { handle: 0, offset: piece << 16, size: 1 << 16 }))
    }

    calls.extend(
      [Call.find("{number - 2}/{channel}"), :delete(0)][..if number < 2 { 0 } else { 2 }]
    )
  }

  for channel in 0..frame_sizes.size { calls.push(:create("{number}/{channel}")) }
  for round in 0..750 {
    for handle, size in frame_sizes {
      calls.push(:append(Append { handle, data: rng.bytes(size) }))
    }

    if round < 200 and round % 20 == 0 { calls.extend([:flush, :scan(4)]) }
  }

  PowerUp { calls }
}

test "a short season gets the plain package's answers" {
  set_time_limit(120s)
  var rng = random.new(1)
  power_ups = List.filled_by(6, number => stage(edit rng, number))
  trip = Trip { blocks: 330, slots: 16, record_capacity: 188, cache_size: 8, power_ups }
  expect_same_answers(trip, seed: 1, handover: each(0, 3))
}

test "the plain package can still read its own card, and refuses a newly formatted one"
    with Card = SimulatedCard.new(100, seed: 1) {
  _ = plain.Volume.format()
  var volume = Volume.mount()
  volume.append(volume.create("gps"), "north".repeat(1000))
  volume.flush()
  var original = plain.Volume.mount()
  expect original.read(try original.find("gps")) == "north".repeat(1000).bytes

  _ = Volume.format()
  expect plain.Volume.mount() fails :not_formatted
}

test "a used card that the plain package has formatted again still opens"
    with Card = SimulatedCard.new(100, seed: 1) {
  var volume = Volume.format()
  for name in names { volume.append(volume.create(name), "old stage") }
  volume.flush()

  // It can't read the cells that are there, so it gives its own lower versions than they have.
  var original = plain.Volume.format()
  original.append(original.create("gps"), "new stage")
  original.flush()

  volume = Volume.mount()
  expect volume.list() == ["gps"] and volume.read(try volume.find("gps")) == "new stage".bytes
}

test "the simulated card misbehaves just as the plain one does" (seed: u32) {
  var rng = random.new(seed)
  blocks = u32(1 + rng.below(40))
  cache_size = [0, 1, 5, 1000][rng.below(4)]
  var tuned = SimulatedCard.new(blocks, seed, cache_size)
  var original = plain_card.SimulatedCard.new(blocks, seed, cache_size)
  for _ in 0..300 {
    address = u32(rng.below(blocks))
    match rng.below(40) {
      0 => {
        tuned.settle()
        original.settle()
      }
      1 | 2 => {
        tuned.cut_power()
        original.cut_power()
      }
      3..=20 => {
        found = with Card = edit tuned { block_at(address) }
        expected = with Card = edit original { block_at(address) }
        expect found == expected
      }
      else => {
        block: Block = copy rng.bytes(block_size)[..]
        with Card = edit tuned { Card.write(address, block) }
        with Card = edit original { Card.write(address, block) }
      }
    }

    expect tuned.pending == original.pending
  }
}
