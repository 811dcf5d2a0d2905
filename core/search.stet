// A rescue's search of the card, which takes the place of the scan while it's under way.
//
// What a crash has lost is in places that no file points to, and which the scan takes for free. So
// the search first withholds all the free places, and then gives each back once it has read it and
// found nothing to rescue. It writes nothing, and changes no file.

import bitset { BitSet }
import ../card { Block, card_holds }
import ./directory { Directory, Nameless }
import ./file { StoredFile, Survivor, record_in }
import ./findings { Findings }
import ./pool { Holder }
import ./stamp { stamp_in }
import ./store { Store, stamp_on_card }
import ./unread { Unread }

pub type Search {
  slots: Unread,
  blocks: Unread,
  // The slots of records that aren't a file's first. Each may yet turn out to be a lost file's.
  later_records: BitSet = BitSet.new(),
  // Files' last blocks that the scan had already checked. They may have more than the records say.
  last_blocks: List<u32>,
  pub findings: Findings,
}

// Withholds all the free places. The directory has to have been read.
pub fn Search.start(edit files: Directory, edit store: Store) -> Search {
  claim store.keeps_places_of(old store, none)

  var search = Search {
    slots: Unread.new(store.slots.withhold_free()),
    blocks: Unread.new(store.blocks.withhold_free()),
    last_blocks: files.checked_last_blocks(store),
    findings: Findings { nameless: Nameless.new(edit files, store) },
  }

  for slot in search.findings.nameless.blank_slots(store) { _ = search.slots.remove(slot) }
  search
}

pub fn Search.is_finished(self, store: Store) -> Bool {
  @slots.count == 0
    and @blocks.count == 0
    and @last_blocks.is_empty()
    and store.has_checked_all_blocks()
}

// Reads one slot with any lost file's other records, or one block. Returns false if none was left.
pub fn Search.step(edit self, files: Directory, edit store: Store) -> Bool {
  claim store.keeps_places_of(old store, none)

  if @check_next_slot(files, edit store) or @check_next_block(files, edit store) { return true }

  @findings.nameless.free_spare_slots(edit store, @findings.lost)
  address = @last_blocks.pop() else return false

  // A last block that's still in memory hasn't yet replaced what's on the card.
  if survivor_at(address) is some(survivor)
      and files.owner_of(address, survivor.stamp) is not none {
    _ = @findings.keep_if_wanted(files, survivor)
  }

  true
}

pub fn Search.check_next_slot(edit self, files: Directory, edit store: Store) -> Bool {
  claim store.keeps_places_of(old store, none)

  slot = @slots.next() else return false
  match record_in(edit store, slot) {
    some((_, record)) if record.name.is_empty() => @later_records.add(slot)
    some((parent, record)) if files.has_lost(store.layout, parent, record) => {
      @keep_lost(StoredFile.load_lost(edit store, parent, slot, record))
    }
    else => @free_slot(edit store, slot)
  }

  if @slots.count == 0 {
    for spare in replace(edit @later_records, BitSet.new()).iter() {
      @free_slot(edit store, u32(spare))
    }
  }

  true
}

fn Search.free_slot(self, edit store: Store, slot: u32) {
  claim store.keeps_places_of(old store, none)

  if not @findings.nameless.reserves(slot) { store.slots.discover(slot, :free) }
}

// Once every slot has been read, this frees the reserved ones that no file needs. If there are any,
// it takes reading every block to tell.
pub fn Search.free_spare_slots(edit self, files: Directory, edit store: Store) {
  claim store.keeps_places_of(old store, none)

  if not @findings.nameless.reserves_any() { return }

  while @check_next_block(files, edit store) {}
  @findings.nameless.free_spare_slots(edit store, @findings.lost)
}

fn Search.keep_lost(edit self, take file: StoredFile) {
  for slot in file.slots() {
    _ = @slots.remove(slot)
    @later_records.remove(slot)
  }

  id = file.id
  @findings.lost[id] = file
}

// The blocks that no file points to come first, since they're the likeliest to be free.
pub fn Search.check_next_block(edit self, files: Directory, edit store: Store) -> Bool {
  claim store.keeps_places_of(old store, none)

  address = @blocks.next() else store.next_unchecked_block() else return false
  @check_block(files, edit store, address)
  true
}

// Checks that block out of turn, unless it has been checked already.
pub fn Search.check_early(edit self, files: Directory, edit store: Store, address: Int) {
  claim store.keeps_places_of(old store, none)

  if @blocks.remove(address) or store.blocks.holder(address) is some(:doubtful(_) | :contested) {
    @check_block(files, edit store, u32(address))
  }
}

// Leaves that many blocks until the next time around the card.
pub fn Search.skip_blocks(edit self, count: Size) { @blocks.skip(count) }

pub fn Search.check_block(edit self, files: Directory, edit store: Store, address: u32) {
  claim store.keeps_places_of(old store, none)

  // The block goes to the file that reads from it, and is only freed if no file would get it back.
  claim every image: List<Block> {
    if succeeds and card_holds(image) {
      holder = store.blocks.holder(address)
      files.agrees_on(image, address, holder)
        and if image.get(address) is some(block) and stamp_in(block, address) is some(stamp) {
          holder != :free or not @findings.wants(files, Survivor { address, stamp })
        }
    }
  }

  var holder = Holder.free
  if survivor_at(address) is some(survivor) {
    @findings.nameless.recognize(edit @findings.lost, files, store, survivor.stamp)

    // A file that isn't known yet may be a lost one, whose slot is still to be read.
    id = survivor.stamp.owner
    while files.with_id(id) is none and not @findings.lost.has(id) {
      if not @check_next_slot(files, edit store) { break }
    }

    if @findings.keep_if_wanted(files, survivor) { holder = :withheld }
    if files.owner_of(address, survivor.stamp) is some(owner) { holder = :file(owner) }
  }

  store.blocks.discover(address, holder)
}

// Returns none unless it's an intact data block.
fn survivor_at(address: u32) -> Survivor? {
  stamp = try stamp_on_card(address)
  if stamp.kind == :data { Survivor { address, stamp } } else { none }
}

// Takes back those of the blocks that a shortening has freed unread.
pub fn Search.withhold_freed(edit self, edit store: Store, unchecked: [u32]) {
  claim store.keeps_places_of(old store, none)

  for address in unchecked {
    if store.blocks.holder(address) != :free { continue }
    store.blocks.discover(address, :withheld)
    @blocks.add(address)
  }
}
