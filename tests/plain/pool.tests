// core/pool.stet as it was before tuning, without its comments and claims.

import ./stamp { Id }

pub type Holder = free | file(Id) | doubtful(Id) | contested

pub type Pool {
  pub readonly holders: List<Holder>,
  pub readonly free_count: Size,
  first: u32,
  spacing: Size,
  cursor: Size = 0,
} where first + holders.size < 1 << 32

pub fn Pool.new(first: u32, end: u32, spacing: Size) -> Pool {
  require first < end

  Pool { holders: List.filled(end - first, Holder.free), free_count: end - first, first, spacing }
}

pub fn Pool.holder(self, place: Int) -> Holder? { @holders.get(place - @first) }

pub fn Pool.next_unchecked(self, start: u32) -> u32? {
  require @first <= start <= @first + @holders.size

  rest = @holders[start - @first..]
  u32(start + try rest.find_where(holder => holder is :doubtful(_) | :contested))
}

pub fn Pool.acquire(edit self, file: Id, wish: Int? = none) -> u32? {
  if @free_count == 0 { return none }
  place = if wish is some(near) and @holder(near) == :free { u32(near) } else { @start_run() }
  @set(place, :file(file))
  place
}

fn Pool.start_run(edit self) -> u32 {
  ahead = @holders[@cursor..].find(:free).map(at => @cursor + at)
  at = ahead else @holders.find(:free) else panic("free_count says that a place is free")
  @cursor = (at + @spacing) % @holders.size
  u32(@first + at)
}

pub fn Pool.release(edit self, place: u32, file: Id) {
  if @holder(place) == :file(file) or @holder(place) == :doubtful(file) { @set(place, :free) }
}

pub fn Pool.doubt(edit self, place: u32, file: Id) {
  @discover(place, if @holder(place) == :free { :doubtful(file) } else { :contested })
}

pub fn Pool.discover(edit self, place: u32, holder: Holder) {
  require @holder(place) is some(:free | :doubtful(_) | :contested)

  @set(place, holder)
}

fn Pool.set(edit self, place: u32, holder: Holder) {
  edit current = @holders[place - @first]
  @free_count += Int(holder == :free) - Int(current == :free)
  current = holder
}
