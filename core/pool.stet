// Who holds each of a range of places, which are either data blocks or record slots. It's only ever
// in memory, and is rebuilt after each mount.

import ./stamp { Id }

pub type Holder =
  | free
  | file(Id)
  | doubtful(Id)  // Only this file points to the place, but its stamp hasn't been read.
  | contested     // Several pointers lead to the place, and its stamp hasn't been read.

pub type Pool {
  pub readonly holders: List<Holder>,
  pub readonly free_count: Size,
  first: u32,  // The number of the place that holders[0] is about.
  spacing: Size,
  cursor: Size = 0,
} where first + holders.size < 1 << 32
  claim @free_count == @holders.count(holder => holder == :free)

// Returns a pool of the places from `first` up to `end`, which are all free. New runs start at
// least `spacing` apart where they can, so that files which grow together don't get in each other's
// way.
pub fn Pool.new(first: u32, end: u32, spacing: Size) -> Pool {
  require first < end

  Pool { holders: List.filled(end - first, Holder.free), free_count: end - first, first, spacing }
}

// Returns none for a place that's outside the pool.
pub fn Pool.holder(self, place: Int) -> Holder? { @holders.get(place - @first) }

// Returns the first doubtful or contested place from `start` on.
pub fn Pool.next_unchecked(self, start: u32) -> u32? {
  require @first <= start <= @first + @holders.size

  rest = @holders[start - @first..]
  u32(start + try rest.find_where(holder => holder is :doubtful(_) | :contested))
}

// Gives the file a free place, which is `wish` if that's free. Returns none if there are none.
pub fn Pool.acquire(edit self, file: Id, wish: Int? = none) -> u32? {
  claim (result is none) == (old @free_count == 0)
  claim if result is some(place) {
    (old self).holder(place) == :free and @holder(place) == :file(file)
  }

  claim every other: u32 {
    other == result or @holder(other) == (old self).holder(other)
  }

  if @free_count == 0 { return none }
  place = if wish is some(near) and @holder(near) == :free { u32(near) } else { @start_run() }
  @set(place, :file(file))
  place
}

// The search goes around the card, so a place that was just freed is usually the last to be reused.
fn Pool.start_run(edit self) -> u32 {
  ahead = @holders[@cursor..].find(:free).map(at => @cursor + at)
  at = ahead else @holders.find(:free) else panic("free_count says that a place is free")
  @cursor = (at + @spacing) % @holders.size
  u32(@first + at)
}

// Frees a place if this file holds it, or is the only one that might. After a crash, a file may
// point to a block that's now another's.
pub fn Pool.release(edit self, place: u32, file: Id) {
  claim every other: u32 {
    was = (old self).holder(other)
    is_freed = other == place and (was == :file(file) or was == :doubtful(file))
    @holder(other) == if is_freed { some(Holder.free) } else { was }
  }

  if @holder(place) == :file(file) or @holder(place) == :doubtful(file) { @set(place, :free) }
}

// Notes that a file on the card points to a place.
pub fn Pool.doubt(edit self, place: u32, file: Id) {
  @discover(place, if @holder(place) == :free { :doubtful(file) } else { :contested })
}

// Records what was found on the card about a place that no file holds.
pub fn Pool.discover(edit self, place: u32, holder: Holder) {
  require @holder(place) is some(:free | :doubtful(_) | :contested)
  claim @holder(place) == holder
  claim every other: u32 { other == place or @holder(other) == (old self).holder(other) }

  @set(place, holder)
}

fn Pool.set(edit self, place: u32, holder: Holder) {
  edit current = @holders[place - @first]
  @free_count += Int(holder == :free) - Int(current == :free)
  current = holder
}
