// Steers a rescue's search to where there's likely to be safe room, so that a create or an append
// needn't wait for much of the card to be read.

import ./directory { Directory }
import ./file { StoredFile }
import ./search { Search }
import ./store { Store, extent_spacing }

// The search leaps ahead each time that it has read this many blocks that aren't safe. So it goes
// around the card in a few hundred reads, and lands in any stretch that's longer than a leap.
const misses_per_leap = 8
const leaps_per_lap = 64

pub type RoomFinder {
  next_sample: u32,  // Where to look next for holes, among the blocks that files point to.
}

pub fn RoomFinder.new(store: Store) -> RoomFinder {
  RoomFinder { next_sample: store.next_to_check }
}

// Searches no further than it takes to have that many safe slots.
pub fn find_slots(edit search: Search, files: Directory, edit store: Store, count: Int) {
  claim store.keeps_places_of(old store, none)

  while store.slots.free_count < count and search.check_next_slot(files, edit store) {}
  if store.slots.free_count < count { search.free_spare_slots(files, edit store) }
}

// Searches no further than it takes to find safe room for an append of that many blocks.
pub fn RoomFinder.find_room(
  edit self,
  edit search: Search,
  files: Directory,
  edit store: Store,
  file: StoredFile,
  count: Size,
) {
  claim store.keeps_places_of(old store, none)

  // At worst, each block starts an extent.
  find_slots(edit search, files, edit store, file.slots_lacked(store.layout, count))

  // So few blocks are free that files which grow together would take turns at them, and need an
  // extent for each. So the search follows the file's own extent, and leaves space after a new one.
  if file.next_in_extent() is some(next) {
    for address in next..next + count {
      search.check_early(files, edit store, address)
      if store.blocks.holder(address) != :free { break }
    }
  }

  if store.blocks.free_count >= count { return }

  @find_blocks(edit search, files, edit store, count)
  search.skip_blocks(extent_spacing)
}

fn leap_size(store: Store) -> u32 { store.layout.block_count / leaps_per_lap }

// What it leaps over is left for a later lap, so it only gives up once it has read every block.
fn RoomFinder.find_blocks(
  edit self,
  edit search: Search,
  files: Directory,
  edit store: Store,
  count: Size,
) {
  claim store.keeps_places_of(old store, none)

  var misses = 0
  while store.blocks.free_count < count {
    had = store.blocks.free_count
    if not search.check_next_block(files, edit store) { return }
    if store.blocks.free_count > had { continue }

    misses += 1
    if misses % misses_per_leap == 0 {
      search.skip_blocks(leap_size(store))
      @sample_for_holes(edit search, files, edit store, count)
    }
  }
}

// A file's holes may be the only safe room. This reads on for as long as it finds some, or leaps.
fn RoomFinder.sample_for_holes(
  edit self,
  edit search: Search,
  files: Directory,
  edit store: Store,
  count: Size,
) {
  claim store.keeps_places_of(old store, none)

  end = store.layout.block_count
  while store.blocks.free_count < count {
    address = store.blocks.next_unchecked(@next_sample) else {
      @next_sample = end
      return
    }

    search.check_block(files, edit store, address)
    is_hole = store.blocks.holder(address) == :free
    @next_sample = address + if is_hole { 1 } else { min(leap_size(store), end - address) }
    if not is_hole { return }
  }
}
