// A cheap memory card, in memory. It holds writes in a cache, saves them in any order, and loses or
// tears the ones that are still there when the power goes. The same seed misbehaves the same way.

pub module

import random
import ./card { Block, Card, Unreachable, block_size }

// A torn write saves some of its sectors and not others.
const sector_size = 512

const blank: Block = [0xff; block_size]

// What a power cut does to a write that's still in the cache.
pub type Fate = saved | lost | torn

pub type SimulatedCard {
  flash: List<Box<Block>?>,  // A block that was never saved is none, and takes no memory.
  cache: Map<u32, List<Box<Block>>> = Map(),  // Each address's pending writes, oldest first.
  cache_size: Size,
  rng: random.Rng,
  writes_until_outage: Size? = none,
  pub readonly pending: Size = 0,
  pub readonly reads: Size = 0,
  pub readonly writes: Size = 0,
}

// Returns a blank card. `cache_size` is how many writes it can keep pending.
pub fn SimulatedCard.new(block_count: u32, seed: Int, cache_size: Size = 64) -> SimulatedCard {
  SimulatedCard { flash: List.filled(block_count, none), cache_size, rng: random.new(seed) }
}

pub SimulatedCard is Card {
  fn block_count(self) -> u32 { u32(@flash.size) }

  fn read(edit self, address: u32, edit block: Block) {
    @check_access(address)
    @reads += 1
    if @cache.get(address) is some(writes) {
      block.copy_from(writes[writes.size - 1])
    } else if @flash[address] is some(saved) {
      block.copy_from(saved)
    } else {
      block.copy_from(blank)
    }
  }

  fn write(edit self, address: u32, block: Block) {
    @check_access(address)
    if @writes_until_outage is some(left) { @writes_until_outage = left - 1 }
    @writes += 1
    @cache.get_or_insert(address, []).push(Box.of(block))
    @pending += 1
    if @pending > @cache_size { @save_any() }
  }
}

fn SimulatedCard.check_access(self, address: u32) {
  if address >= @flash.size { panic("the address is past the end of the card") }
  if @writes_until_outage == 0 { fail Unreachable {} }
}

// Saves one pending write, chosen at random. Older writes to its address are then out of date.
fn SimulatedCard.save_any(edit self) {
  address = @cache.key_at(@rng.below(@cache.size))
  edit writes = @cache[address]
  chosen = @rng.below(writes.size)
  @flash[address] = writes.remove(chosen)
  writes.remove_range(0, chosen)
  @pending -= chosen + 1
  if writes.is_empty() { @cache.swap_remove(address) }
}

// Saves every pending write, as the card would if it were left idle for long enough.
pub fn SimulatedCard.settle(edit self) {
  while not @cache.is_empty() { @save_any() }
}

// Makes the card stop answering after that many more writes, so that the power can go in the middle
// of a call. It answers again after `cut_power`.
pub fn SimulatedCard.stop_after(edit self, writes: Size) { @writes_until_outage = writes }

// Cuts the power and restores it. Each pending write is saved, lost or torn at random.
pub fn SimulatedCard.cut_power(edit self) {
  var rng = random.new(@rng.next())
  @cut_power_with(_ => match rng.below(8) {
    0 => :torn
    1..=3 => :lost
    else => :saved
  })
}

// Cuts the power and restores it. `fate` gets the address of each pending write, and decides what
// happens to it. Writes to one address land in any order, so an old one can replace a newer one.
pub fn SimulatedCard.cut_power_with(edit self, fate: fn(u32) -> Fate) {
  for (address, writes) in replace(edit @cache, Map()).into_list() {
    var order = List.filled_by(writes.size, i => i)
    @rng.shuffle(edit order)
    for i in order {
      match fate(address) {
        :saved => @flash[address] = writes[i]
        :torn => @tear(address, writes[i])
        :lost => {}
      }
    }
  }

  @pending = 0
  @writes_until_outage = none
}

// Each sector keeps its old bytes, gets the new ones or, more rarely, is left as noise.
fn SimulatedCard.tear(edit self, address: u32, write: Block) {
  var block = @flash[address].take() else Box.of(blank)
  for start in 0..block_size by sector_size {
    end = start + sector_size
    match @rng.below(16) {
      0 => block[start..end].copy_from(@rng.bytes(sector_size))
      1..=8 => block[start..end].copy_from(write[start..end])
      else => {}
    }
  }

  @flash[address] = block
}
