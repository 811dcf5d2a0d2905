// How a mount finds free slots and blocks, and takes back those that a file lets go of.
//
// That's the scan's job, unless a rescue is under way, and then it's the search's. This is the only
// module that chooses between them.

import ../card { Card }
import ./directory { Directory, File }
import ./problem { Problem }
import ./rescue { Report, finish }
import ./safe_room { RoomFinder, find_slots }
import ./scan
import ./search { Search }
import ./stamp { Id }
import ./store { Store }

pub type Space =
  // There's no rescue, so any place that no file holds is free.
  | scanning
  // No place is known to be safe, since the search needs the whole directory before it can start.
  | rescue_begun
  // Only the places that the search has found safe are free.
  | searching(Search, RoomFinder)

pub fn Space.begin_rescue(edit self) {
  if self is :scanning { self = :rescue_begun }
}

// Starts the search, if a rescue is waiting for that.
fn Space.start_search(edit self, edit files: Directory, edit store: Store) {
  proved require files.holds_its_slots(store)
  claim files.keeps_files_of(old files)
  claim files.holds_its_slots(store) and store.keeps_places_of(old store, none)

  if self is not :rescue_begun { return }

  files.load_all(edit store)
  self = :searching(Search.start(edit files, edit store), RoomFinder.new(store))
}

// Returns how many blocks are known to be free.
pub fn Space.free_blocks(self, files: Directory, store: Store) -> Size {
  is_known = match self {
    :scanning => files.is_loaded()
    :rescue_begun => false
    :searching(_, _) => true
  }

  if is_known { store.blocks.free_count } else { 0 }
}

// Says whether all of the free space has been found.
pub fn Space.is_all_found(self, store: Store) -> Bool {
  match self {
    :scanning => store.has_checked_all_blocks()
    :rescue_begun => false
    :searching(search, _) => search.is_finished(store)
  }
}

// Takes that many steps. Returns false if there weren't that many left.
pub fn Space.advance(edit self, edit files: Directory, edit store: Store, steps: Size) -> Bool {
  proved require files.holds_its_slots(store)
  claim files.keeps_files_of(old files)
  claim files.holds_its_slots(store) and store.keeps_places_of(old store, none)
  claim never uses Card.write

  for _ in 0..steps {
    if not @step(edit files, edit store) { return false }
  }

  true
}

// Until a search starts, a rescue takes the scan's steps, which read the directory.
fn Space.step(edit self, edit files: Directory, edit store: Store) -> Bool {
  proved require files.holds_its_slots(store)
  claim files.keeps_files_of(old files)
  claim files.holds_its_slots(store) and store.keeps_places_of(old store, none)

  if files.is_loaded() { @start_search(edit files, edit store) }
  :searching(search, _) = edit self else return scan.step(edit files, edit store)
  search.step(files, edit store)
}

// Takes the rescue that many steps further, and finishes it if there weren't that many left.
pub fn Space.rescue(edit self, edit files: Directory, edit store: Store, steps: Size) -> Report? {
  proved require files.holds_its_slots(store)
  claim files.holds_its_slots(store) and store.keeps_places_of(old store, none)
  claim if succeeds and result is none {
    Card.write never called and files.keeps_files_of(old files)
  }

  claim if succeeds { files.continues(old files) }

  if self is :scanning { fail Problem.no_rescue }
  if @advance(edit files, edit store, steps) { return none }

  :searching(search, _) = self else panic("only a search runs out of steps during a rescue")
  report = finish(search.findings, edit files, edit store)
  self = :scanning
  report
}

// Looks for a new file's slot. With no rescue, reading the directory finds them all, and a create
// does that itself.
pub fn Space.find_slot(edit self, edit files: Directory, edit store: Store) {
  proved require files.holds_its_slots(store)
  claim files.keeps_files_of(old files)
  claim files.holds_its_slots(store) and store.keeps_places_of(old store, none)

  @start_search(edit files, edit store)
  if edit self is :searching(search, _) { find_slots(edit search, files, edit store, 1) }
}

// Looks for room for that many more blocks of the file that's at that position.
pub fn Space.find_room(edit self, edit files: Directory, edit store: Store, at: Size, count: Size) {
  proved require files.holds_its_slots(store)
  claim files.keeps_files_of(old files)
  claim files.holds_its_slots(store) and store.keeps_places_of(old store, none)

  @start_search(edit files, edit store)
  :searching(search, finder) = edit self else return scan.find_room(edit files, edit store, count)
  finder.find_room(edit search, files, edit store, files.file_at(at), count)
}

// Frees any lost end that's being kept for a file that has been appended to, shortened or deleted.
pub fn Space.give_up_end(edit self, edit store: Store, id: Id) {
  claim store.keeps_places_of(old store, none)

  if edit self is :searching(search, _) { search.findings.give_up_end(edit store, id) }
}

// Deletes a file, without freeing any place that may have another's lost bytes.
pub fn Space.delete(edit self, edit files: Directory, edit store: Store, file: File) {
  proved require files.holds_its_slots(store)
  claim files.holds_its_slots(store) and files.keeps_its_places(old store, store)

  at = files.open(edit store, file)
  id = files.file_at(at).id

  // No block is known to be free while there's an unread file that could hold it.
  files.load_all(edit store)
  @start_search(edit files, edit store)
  if edit self is :searching(search, _) {
    // Its holes may point to such places, so it only takes the blocks that prove to be its own.
    for address in files.file_at(at).unchecked_blocks(store, size: 0) {
      search.check_block(files, edit store, address)
    }

    // A place that it was given before the rescue began may not have been written yet. What's there
    // can't come back, and mustn't be left for a second rescue to find.
    files.flush_file(edit store, at)
  }

  files.delete(edit store, file)
  @give_up_end(edit store, id)
}

// Shortens a file, with the same care. The blocks that it frees unread are left for the search.
pub fn Space.shorten(edit self, edit files: Directory, edit store: Store, file: File, size: Size) {
  proved require files.holds_its_slots(store)
  claim files.holds_its_slots(store) and files.keeps_all_but(file, old files, old store, store)
  claim if succeeds { files.has_shortened(old files, file, size) }

  :searching(search, _) = edit self else return files.shorten(edit store, file, size)
  at = files.open(edit store, file)
  unchecked = files.file_at(at).unchecked_blocks(store, size)
  files.flush_file(edit store, at)
  files.shorten(edit store, file, size)
  search.findings.give_up_end(edit store, files.file_at(at).id)
  search.withhold_freed(edit store, unchecked)
}
