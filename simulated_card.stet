// A cheap memory card, in memory. It holds writes in a cache, saves them in any order, and loses or
// tears the ones that are still there when the power goes. The same seed misbehaves the same way.

pub module

import random
import ./card { Block, Card, Unreachable, block_size }

// A torn write saves some of its sectors and not others.
const sector_size = 512

const lookahead = block_size / sector_size
const line_size = 64  // In the processor's cache.

const blank: Block = [0xff; block_size]

// What a power cut does to a write that's still in the cache.
pub type Fate = saved | lost | torn

// A write is copied once, into a buffer. Saving it only changes which buffer its address has.
type BufferNumber = u32

// Buffer 0 is never written. It stands for every block that wasn't saved, which so takes no memory.
const blank_buffer: BufferNumber = 0

type Place {
  latest: BufferNumber = blank_buffer,  // What a read returns.
  entry: u32 = 0,  // Which of the cache's entries is about this address, from 1. Or 0 if none is.
}

// An address that has writes in the cache, oldest first.
type Entry { address: u32, saved: BufferNumber, writes: List<BufferNumber> }

pub type SimulatedCard {
  places: List<Place>,
  buffers: List<Block> = [blank],
  spare: Deque<BufferNumber> = Deque(),  // In the order that they'll be reused.
  last_read: Int = -1,
  cache: List<Entry> = [],  // Those from `cached` on are only kept so that their lists are reused.
  cached: Size = 0,
  cache_size: Size,
  rng: random.Rng,
  writes_until_outage: Size? = none,
  power_ups: u64 = 1,
  pub readonly pending: Size = 0,
  pub readonly reads: Size = 0,
  pub readonly writes: Size = 0,
}

// Returns a blank card. `cache_size` is how many writes it can keep pending. Its power-ups are
// numbered 1, 2, 3 and so on.
pub fn SimulatedCard.new(block_count: u32, seed: Int, cache_size: Size = 64) -> SimulatedCard {
  SimulatedCard { places: List.filled(block_count, Place {}), cache_size, rng: random.new(seed) }
}

pub SimulatedCard is Card {
  fn block_count(self) -> u32 { u32(@places.size) }
  fn power_up(self) -> u64 { @power_ups }

  fn read(edit self, address: u32, edit block: Block) {
    @check_access(address)
    @reads += 1

    buffer = @places[address].latest
    if address == replace(edit @last_read, address) + 1
        and Int(address) + lookahead < @places.size {
      @load(buffer, edit block, upcoming_by(i => @places[Int(address) + 1 + i].latest))
    } else {
      block.copy_from(@buffers[buffer])
    }
  }

  fn write(edit self, address: u32, block: Block) {
    @check_access(address)
    if @writes_until_outage is some(left) { @writes_until_outage = left - 1 }
    @writes += 1

    if @places[address].entry == 0 { @add_entry(address) }
    buffer = @buffer_with(block)
    @places[address].latest = buffer
    @cache[@places[address].entry - 1].writes.push(buffer)
    @pending += 1
    if @pending > @cache_size { @save_any() }
  }
}

// Waiting for memory is most of what the card costs. So as it copies one buffer, it fetches a
// sector of each of the next few that it expects to use. That's far faster than fetching the next
// one whole, since the processor streams each page separately.
type Upcoming = [BufferNumber; lookahead]

inline fn upcoming_by(buffer_at: fn(Int) -> BufferNumber) -> Upcoming {
  var upcoming: Upcoming = [blank_buffer; lookahead]
  for i in 0..lookahead { upcoming[i] = buffer_at(i) }
  upcoming
}

simd fn SimulatedCard.load(self, buffer: BufferNumber, edit block: Block, upcoming: Upcoming) {
  for sector in 0..lookahead {
    @fetch(upcoming[lookahead - 1 - sector], sector)
    copy_sector(edit block, @buffers[buffer], sector)
  }
}

simd fn SimulatedCard.store(edit self, buffer: BufferNumber, block: Block, upcoming: Upcoming) {
  for sector in 0..lookahead {
    @fetch(upcoming[lookahead - 1 - sector], sector)
    copy_sector(edit @buffers[buffer], block, sector)
  }
}

inline fn SimulatedCard.fetch(self, buffer: BufferNumber, sector: Size) {
  block = @buffers[buffer]
  for at in 0..sector_size by line_size { block.prefetch(sector * sector_size + at) }
}

// A line at a time, this is compiled to the widest vector moves and not to a call.
inline fn copy_sector(edit target: Block, source: Block, sector: Size) {
  for offset in 0..sector_size by line_size {
    at = sector * sector_size + offset
    var line = [u8(0); line_size]
    for k in 0..line_size { line[k] = source[at + k] }
    for k in 0..line_size { target[at + k] = line[k] }
  }
}

fn SimulatedCard.buffer_with(edit self, block: Block) -> BufferNumber {
  if @spare.size > lookahead and @spare.pop_front() is some(buffer) {
    @store(buffer, block, upcoming_by(i => @spare[i]))
    return buffer
  }

  @buffers.push(block)
  u32(@buffers.size - 1)
}

fn SimulatedCard.free(edit self, buffer: BufferNumber) {
  if buffer != blank_buffer { @spare.push_back(buffer) }
}

fn SimulatedCard.add_entry(edit self, address: u32) {
  saved = @places[address].latest
  if @cached == @cache.size { @cache.push(Entry { address, saved, writes: [] }) }
  @cache[@cached].address = address
  @cache[@cached].saved = saved
  @cached += 1
  @places[address].entry = u32(@cached)
}

fn SimulatedCard.check_access(self, address: u32) {
  if address >= @places.size { panic("the address is past the end of the card") }
  if @writes_until_outage == 0 { fail Unreachable {} }
}

// Saves one pending write, chosen at random. Older writes to its address are then out of date.
fn SimulatedCard.save_any(edit self) {
  at = @rng.below(@cached)
  chosen = @rng.below(@cache[at].writes.size)
  @free(@cache[at].saved)
  for i in 0..chosen { @free(@cache[at].writes[i]) }
  @pending -= chosen + 1

  edit entry = @cache[at]
  entry.saved = entry.writes[chosen]
  if chosen + 1 < entry.writes.size { return entry.writes.remove_range(0, chosen + 1) }

  entry.writes.clear()
  address = entry.address
  @cached -= 1
  @cache.swap(at, @cached)
  @places[@cache[at].address].entry = u32(at + 1)
  @places[address].entry = 0
}

// Saves every pending write, as the card would if it were left idle for long enough.
pub fn SimulatedCard.settle(edit self) {
  while @cached > 0 { @save_any() }
}

// Makes the card stop answering after that many more writes, so that the power can go in the middle
// of a call. It answers again after `cut_power` or `resume`.
pub fn SimulatedCard.stop_after(edit self, writes: Size) { @writes_until_outage = writes }

// Makes the card answer again without losing power, so that its writes are still pending.
pub fn SimulatedCard.resume(edit self) { @writes_until_outage = none }

// Cuts the power and restores it. Each pending write is saved, lost or torn at random.
pub fn SimulatedCard.cut_power(edit self) {
  var rng = random.new(@rng.next())
  @cut_power_with(_ => match rng.below(8) {
    0 => :torn
    1..=3 => :lost
    else => :saved
  })
}

// A power cut that comes after the card has saved everything. It's for this package's tests.
internal fn SimulatedCard.settle_and_cut(edit self) {
  @settle()
  @cut_power()
}

// Cuts the power and restores it. `fate` gets the address of each pending write, and decides what
// happens to it. Writes to one address land in any order, so an old one can replace a newer one.
pub fn SimulatedCard.cut_power_with(edit self, fate: fn(u32) -> Fate) {
  for entry in @cache.take().first_items(@cached) {
    var saved = entry.saved, order = copy entry.writes
    @rng.shuffle(edit order)
    for write in order {
      match fate(entry.address) {
        :saved => @free(replace(edit saved, write))
        :torn => {
          @tear(saved, write)
          @free(replace(edit saved, write))
        }
        :lost => @free(write)
      }
    }

    @places[entry.address] = Place { latest: saved }
  }

  @cached = 0
  @pending = 0
  @writes_until_outage = none
  @power_ups += 1
}

// Turns a write into what tearing it leaves. Each sector keeps its old bytes, gets the new ones or,
// more rarely, is left as noise.
fn SimulatedCard.tear(edit self, saved: BufferNumber, write: BufferNumber) {
  before = @buffers[saved]
  for start in 0..block_size by sector_size {
    edit sector = @buffers[write][start..start + sector_size]
    match @rng.below(16) {
      0 => sector.copy_from(@rng.bytes(sector_size))
      1..=8 => {}
      else => sector.copy_from(before[start..start + sector_size])
    }
  }
}
