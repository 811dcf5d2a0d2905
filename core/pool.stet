// Who holds each of a range of places, which are either data blocks or record slots. It's only ever
// in memory, and is rebuilt after each mount.

import bitset { BitSet }

// Here a file goes by the slot of its first record, which is smaller than its id. Directory's
// claims say that no two files have that at once.
pub type Owner = Int where 0 <= it < 1 << 30

pub type Holder =
  | free
  | file(Owner)
  | doubtful(Owner)  // Only this file points to the place, but its stamp hasn't been read.
  | contested        // Several pointers lead to the place, and its stamp hasn't been read.
  | withheld         // No file holds the place, but it may have something that a rescue wants.

// A Holder in four bytes, so that vector code can go through them. It's odd if the stamp is unread.
type Code = u32 where it <= (1 << 31) + 2

const free_code: Code = 0
const contested_code: Code = 1
const withheld_code: Code = (1 << 31) + 2

fn encode(holder: Holder) -> Code {
  match holder {
    :free => free_code
    :contested => contested_code
    :withheld => withheld_code
    :file(owner) => u32(2 * owner + 2)
    :doubtful(owner) => u32(2 * owner + 3)
  }
}

fn decode(code: Code) -> Holder {
  if code == free_code { return :free }
  if code == contested_code { return :contested }
  if code == withheld_code { return :withheld }
  if code % 2 == 0 { :file(code / 2 - 1) } else { :doubtful(code / 2 - 1) }
}

// The search for a free place skips this many at a time where it knows that there's none.
const group_size = 256

pub type Pool {
  codes: List<Code>,
  open_groups: BitSet,  // The groups of codes that may have a free one.
  pub readonly free_count: Size,
  first: u32,  // The number of the place that codes[0] is about.
  spacing: Size,
  cursor: Size = 0,
} where first + codes.size < 1 << 32
  claim @free_count == @codes.count(code => code == free_code)
  claim every at, code in @codes {
    if code == free_code { @open_groups.has(at / group_size) }
  }

// Returns a pool of the places from `first` up to `end`, which are all free. New runs start at
// least `spacing` apart where they can, so that files which grow together don't get in each other's
// way.
pub fn Pool.new(first: u32, end: u32, spacing: Size) -> Pool {
  require first < end
  claim every place: u32 {
    result.holder(place) == if first <= place < end { some(Holder.free) } else { none }
  }

  size = end - first
  var open_groups = BitSet.new()
  open(edit open_groups, 0, size)
  Pool { codes: List.filled(size, free_code), open_groups, free_count: size, first, spacing }
}

// Adds the groups of the codes from `start` up to `end`.
fn open(edit groups: BitSet, start: Size, end: Size) {
  claim every at in start..end { groups.has(at / group_size) }
  claim every group: Int {
    if (old groups).has(group) { groups.has(group) }
  }

  if start >= end { return }
  for group in start / group_size..end.ceil_div(group_size) { groups.add(group) }
}

// Returns none for a place that's outside the pool.
pub fn Pool.holder(self, place: Int) -> Holder? { decode(try @codes.get(place - @first)) }

// Says that each place which a file held in `earlier` is still that file's. The exception is
// the `shrinking` file, which is being shortened or deleted.
pub spec fn Pool.keeps_places_of(self, earlier: Pool, shrinking: Owner?) -> Bool {
  every place: u32 {
    if earlier.holder(place) is some(:file(owner)) and owner != shrinking {
      @holder(place) == :file(owner)
    }
  }
}

// Returns the first doubtful or contested place from `start` on.
pub fn Pool.next_unchecked(self, start: u32) -> u32? {
  require @first <= start <= @first + @codes.size
  claim if result is some(place) {
    start <= place and @holder(place) is some(:doubtful(_) | :contested)
  }

  claim every place: u32 {
    if start <= place and @holder(place) is some(:doubtful(_) | :contested) {
      result is some(found) and found <= place
    }
  }

  u32(start + try @codes[start - @first..].find_where(code => code % 2 == 1))
}

// Gives the file a free place, which is `wish` if that's free. Returns none if there are none. If
// there's no `file`, the place is a new file's first slot, and so is its own owner.
pub fn Pool.acquire(edit self, file: Owner?, wish: Int? = none) -> u32? {
  require file is not none or @first + @codes.size <= 1 << 30
  claim (result is none) == (old @free_count == 0)
  claim if result is some(place) {
    (old self).holder(place) == :free and @holder(place) == :file(file else place)
  }

  claim every other: u32 {
    other == result or @holder(other) == (old self).holder(other)
  }

  if @free_count == 0 { return none }
  place = if wish is some(near) and @holder(near) == :free { u32(near) } else { @start_run() }
  @set(place, :file(file else place))
  place
}

// The search goes around the card, so a place that was just freed is usually the last to be reused.
fn Pool.start_run(edit self) -> u32 {
  at = @next_free(@cursor) else @next_free(0) else panic("free_count says that a place is free")
  @cursor = (at + @spacing) % @codes.size
  u32(@first + at)
}

// Returns the first free code from `start` on. A group that turns out to have none is closed, and
// isn't searched again until a place in it is freed.
fn Pool.next_free(edit self, start: Size) -> Size? {
  claim if result is some(at) { start <= at and @codes.get(at) == free_code }
  claim every at in start..(result else @codes.size) { @codes[at] != free_code }

  var from = start
  while @open_groups.first_from(from / group_size) is some(group) {
    // No free place has been passed over, whether its group was searched or skipped.
    invariant start <= from
      and every at in start..min(from, @codes.size) { @codes[at] != free_code }

    group_start = group * group_size
    from = max(from, group_start)
    end = min(group_start + group_size, @codes.size)
    if find_free(@codes[from..end]) is some(at) { return from + at }
    if from == group_start { @open_groups.remove(group) }
    from = group_start + group_size
  }

  none
}

simd fn find_free(codes: [Code]) -> Size? {
  for at, code in codes {
    if code == free_code { return at }
  }

  none
}

// Frees each place from `start` up to `end` that this file holds, or is the only one that might.
// After a crash, a file may point to a block that's now another's.
pub fn Pool.release(edit self, start: u32, end: u32, file: Owner) {
  require @first <= start <= end <= @first + @codes.size
  claim every place: u32 {
    was = (old self).holder(place)
    is_freed = start <= place < end and (was == :file(file) or was == :doubtful(file))
    @holder(place) == if is_freed { some(Holder.free) } else { was }
  }

  open(edit @open_groups, start - @first, end - @first)
  @free_count += release_codes(edit @codes[start - @first..end - @first], file)

  // Without this step, the claim takes a long search.
  prove every at, code in @codes {
    was = (old @codes)[at]
    is_own = was == encode(:file(file)) or was == encode(:doubtful(file))
    code == if start <= @first + at < end and is_own { free_code } else { was }
  }
}

// Returns how many were freed.
simd fn release_codes(edit codes: [Code], file: Owner) -> u32 {
  require codes.size < 1 << 32

  doubtful = encode(:doubtful(file))
  var freed: u32 = 0
  for edit code in codes {
    is_freed = code | 1 == doubtful
    code = if is_freed { free_code } else { code }
    freed += u32(Int(is_freed))
  }

  freed
}

// Notes that a file on the card points to the places from `start` up to `end`. That has to be done
// for every file before any place is given to one.
pub fn Pool.doubt(edit self, start: u32, end: u32, file: Owner) {
  require @first <= start <= end <= @first + @codes.size
  claim every place: u32 {
    was = (old self).holder(place)
    now = if was == :free { Holder.doubtful(file) } else { Holder.contested }
    @holder(place) == if start <= place < end { some(now) } else { was }
  }

  // It never takes a place from a file that holds it. It would panic first.
  claim @keeps_places_of(old self, none)

  @free_count -= doubt_codes(edit @codes[start - @first..end - @first], file)
}

// Returns how many had been free.
simd fn doubt_codes(edit codes: [Code], file: Owner) -> u32 {
  require codes.size < 1 << 32

  doubtful = encode(:doubtful(file))
  var taken: u32 = 0, held: u32 = 0
  for edit code in codes {
    taken += u32(Int(code == free_code))
    held += u32(Int(code != free_code) & Int(code % 2 == 0))
    code = if code == free_code { doubtful } else { contested_code }
  }

  if held != 0 {
    panic("no place is given to a file until all of them have been loaded")
  }

  taken
}

// Records what was found on the card about a place that no file holds.
pub fn Pool.discover(edit self, place: u32, holder: Holder) {
  require @holder(place) is some(:free | :doubtful(_) | :contested | :withheld)
  claim @holder(place) == holder
  claim every other: u32 { other == place or @holder(other) == (old self).holder(other) }

  @set(place, holder)
}

// Withholds every free place, and returns them.
pub fn Pool.withhold_free(edit self) -> BitSet {
  claim every place: u32 {
    was = (old self).holder(place)
    @holder(place) == if was == :free { some(Holder.withheld) } else { was }
  }

  var places = BitSet.new()
  for at, edit code in @codes {
    if code != free_code { continue }
    code = withheld_code
    places.add(@first + at)
  }

  @free_count = 0
  places
}

pub fn Pool.free_withheld(edit self) {
  claim every place: u32 {
    was = (old self).holder(place)
    @holder(place) == if was == :withheld { some(Holder.free) } else { was }
  }

  open(edit @open_groups, 0, @codes.size)
  for edit code in @codes {
    if code != withheld_code { continue }
    code = free_code
    @free_count += 1
  }
}

fn Pool.set(edit self, place: u32, holder: Holder) {
  if holder == :free { @open_groups.add((place - @first) / group_size) }
  edit code = @codes[place - @first]
  @free_count += Int(holder == :free) - Int(code == free_code)
  code = encode(holder)
}
