// Finds the card's free space again, a step at a time. No list of it is ever saved.
//
// The scan first reads the directory. A block that no file points to is then known to be free,
// without being read. Each of the others is read in turn, and is free unless its stamp agrees with
// a pointer.

import ../card { Block, card_holds }
import ./directory { Directory }
import ./pool { Holder }
import ./store { Store, stamp_on_card }

// Reads one directory page with its files' records, or one block. Returns false if none was left.
pub fn step(edit files: Directory, edit store: Store) -> Bool {
  proved require files.holds_its_slots(store)
  claim files.keeps_files_of(old files)
  claim files.holds_its_slots(store) and store.keeps_places_of(old store, none)

  // A block that it checks goes to the file that reads from it. It's only freed if there's none.
  claim every image: List<Block> {
    if card_holds(image) and (old files).is_loaded() {
      every address: u32 {
        holder = store.blocks.holder(address)
        holder == (old store).blocks.holder(address) or files.agrees_on(image, address, holder)
      }
    }
  }

  if not files.is_loaded() {
    files.load_next_page(edit store)
    return true
  }

  address = store.next_unchecked_block() else return false
  store.blocks.discover(address, holder_on_card(files, address))
  true
}

fn holder_on_card(files: Directory, address: u32) -> Holder {
  claim every image: List<Block> {
    if succeeds and card_holds(image) { files.agrees_on(image, address, result) }
  }

  stamp = stamp_on_card(address) else return :free
  if files.owner_of(address, stamp) is some(owner) { :file(owner) } else { :free }
}

// Scans no further than it takes to find that many free blocks.
pub fn find_room(edit files: Directory, edit store: Store, blocks: Size) {
  proved require files.holds_its_slots(store)
  claim files.keeps_files_of(old files)
  claim files.holds_its_slots(store) and store.keeps_places_of(old store, none)

  files.load_all(edit store)
  while store.blocks.free_count < blocks and step(edit files, edit store) {}
}
