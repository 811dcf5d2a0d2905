// The places that a rescue has withheld, and has yet to read.

import bitset { BitSet }

pub type Unread { places: BitSet, pub readonly count: Size, cursor: Size = 0 }

pub fn Unread.new(take places: BitSet) -> Unread { Unread { count: places.count(), places } }

pub fn Unread.add(edit self, place: u32) {
  if @places.add(place) { @count += 1 }
}

// Returns false if it wasn't one of them.
pub fn Unread.remove(edit self, place: Int) -> Bool {
  if not @places.remove(place) { return false }
  @count -= 1
  true
}

// Removes and returns the next place, going around the card.
pub fn Unread.next(edit self) -> u32? {
  if @count == 0 { return none }

  place = @places.first_from(@cursor) else @places.first_from(0) else panic("count isn't 0")
  _ = @remove(place)
  @cursor = place + 1
  u32(place)
}

// Leaves that many places until the next time around.
pub fn Unread.skip(edit self, places: Size) { @cursor += places }
