// simulated_card.stet as it was before tuning, without its comments and claims.

import random
import ../../card { Block, Card, Unreachable, block_size }

const sector_size = 512

const blank: Block = [0xff; block_size]

pub type Fate = saved | lost | torn

pub type SimulatedCard {
  flash: List<Box<Block>?>,
  cache: Map<u32, List<Box<Block>>> = Map(),
  cache_size: Size,
  rng: random.Rng,
  writes_until_outage: Size? = none,
  pub readonly pending: Size = 0,
  pub readonly reads: Size = 0,
  pub readonly writes: Size = 0,
}

pub fn SimulatedCard.new(block_count: u32, seed: Int, cache_size: Size = 64) -> SimulatedCard {
  SimulatedCard { flash: List.filled(block_count, none), cache_size, rng: random.new(seed) }
}

pub SimulatedCard is Card {
  fn block_count(self) -> u32 { u32(@flash.size) }
  fn power_up(self) -> u64 { panic("the plain card had no such operation") }

  fn read(edit self, address: u32, edit block: Block) {
    @check_access(address)
    @reads += 1
    if @cache.get(address) is some(writes) {
      block.copy_from(writes[writes.size - 1])
    } else if @flash[address] is some(saved) {
      block.copy_from(saved)
    } else {
      block.copy_from(blank)
    }
  }

  fn write(edit self, address: u32, block: Block) {
    @check_access(address)
    if @writes_until_outage is some(left) { @writes_until_outage = left - 1 }
    @writes += 1
    @cache.get_or_insert(address, []).push(Box.of(block))
    @pending += 1
    if @pending > @cache_size { @save_any() }
  }
}

fn SimulatedCard.check_access(self, address: u32) {
  if address >= @flash.size { panic("the address is past the end of the card") }
  if @writes_until_outage == 0 { fail Unreachable {} }
}

fn SimulatedCard.save_any(edit self) {
  address = @cache.key_at(@rng.below(@cache.size))
  edit writes = @cache[address]
  chosen = @rng.below(writes.size)
  @flash[address] = writes.remove(chosen)
  writes.remove_range(0, chosen)
  @pending -= chosen + 1
  if writes.is_empty() { @cache.swap_remove(address) }
}

pub fn SimulatedCard.settle(edit self) {
  while not @cache.is_empty() { @save_any() }
}

pub fn SimulatedCard.stop_after(edit self, writes: Size) { @writes_until_outage = writes }

pub fn SimulatedCard.cut_power(edit self) {
  var rng = random.new(@rng.next())
  @cut_power_with(_ => match rng.below(8) {
    0 => :torn
    1..=3 => :lost
    else => :saved
  })
}

pub fn SimulatedCard.cut_power_with(edit self, fate: fn(u32) -> Fate) {
  for (address, writes) in replace(edit @cache, Map()).into_list() {
    var order = List.filled_by(writes.size, i => i)
    @rng.shuffle(edit order)
    for i in order {
      match fate(address) {
        :saved => @flash[address] = writes[i]
        :torn => @tear(address, writes[i])
        :lost => {}
      }
    }
  }

  @pending = 0
  @writes_until_outage = none
}

fn SimulatedCard.tear(edit self, address: u32, write: Block) {
  var block = @flash[address].take() else Box.of(blank)
  for start in 0..block_size by sector_size {
    end = start + sector_size
    match @rng.below(16) {
      0 => block[start..end].copy_from(@rng.bytes(sector_size))
      1..=8 => block[start..end].copy_from(write[start..end])
      else => {}
    }
  }

  @flash[address] = block
}
