// The card's directory: a hash table of pages, each of which is read when it's first needed.

part nameless

import bitset { BitSet }
import ../card { Block, Unreachable }
import ./birth { Birth, birth_after }
import ./file { Listing, StoredFile, flush_interval, follow }
import ./layout {
  Era, Layout, Link, Past, Record, decode_page, decode_past, encode_page, encode_past, era_after,
  first_era, max_links, max_name_size, no_era, room_for_deleted,
}
import ./pool { Holder, Owner }
import ./problem { Problem }
import ./stamp { Id, Stamp }
import ./store { Store, new_id }

// Refers to one file, and never to a later one of the same name. It stays good from mount to mount,
// and if a rescue renames the file.
pub type File { id: Id, page: Size, slot: u32 }

pub File is Equal

fn handle_of(file: StoredFile) -> File {
  File { id: file.id, page: file.listing.home, slot: file.link().slot }
}

type Page { links: List<Link> = [], past: Past = Past { era: first_era } }

pub type Directory {
  id: Id,
  pages: List<Page?>,   // Each has the links that were believed, or is none if it's unread.
  next_page: Size = 0,  // All the pages before this one have been read.
  files: Map<Id, StoredFile> = Map(),
  positions: List<u32>,  // For the slot of a file's first record, where that file is in `files`.
  unflushed: BitSet = BitSet.new(),  // The positions of the files that a flush has to look at.
  dangling: DanglingLinks = DanglingLinks {},
}
  claim every id, file in @files { file.id == id }
  // A handle's slot leads to its file. So no two files have one first slot, which is their Owner.
  claim every at in 0..@files.size { @positions.get(@files.value_at(at).owner) == at }
  // A flush looks at every file that has had an append or could take a quick one, and only at files
  // that exist.
  claim every at in 0..@files.size { @unflushed.has(at) or @files.value_at(at).is_flushed() }
  claim every at: Size {
    if @unflushed.has(at) { at < @files.size }
  }

// Says that each file holds the slot that it goes by, so that no new file can be given its number.
pub spec fn Directory.holds_its_slots(self, store: Store) -> Bool {
  every _, file in @files { store.slots.holder(file.owner) == :file(file.owner) }
}

// Says that none of these files has lost a slot or a block that it held `before`.
pub spec fn Directory.keeps_its_places(self, before: Store, after: Store) -> Bool {
  every _, file in @files {
    every place: u32 {
      (before.slots.holder(place) != :file(file.owner)
          or after.slots.holder(place) == :file(file.owner))
        and (before.blocks.holder(place) != :file(file.owner)
          or after.blocks.holder(place) == :file(file.owner))
    }
  }
}

// Says that if any file would accept the block at this address, that file is the `holder`.
pub spec fn Directory.agrees_on(self, image: [Block], address: u32, holder: Holder?) -> Bool {
  every _, file in @files {
    if file.accepts(image, address) { holder == :file(file.owner) }
  }
}

// Says that every file which `earlier` had is still here, just as it was.
pub spec fn Directory.keeps_files_of(self, earlier: Directory) -> Bool {
  every id, file in earlier.files { @files.get(id) is some(now) and identical(now, file) }
}

// Says that every file which `earlier` had is still here, with the pointers that it had.
pub spec fn Directory.continues(self, earlier: Directory) -> Bool {
  every id, file in earlier.files { @files.get(id) is some(now) and now.continues(file) }
}

pub fn Directory.new(id: Id, layout: Layout) -> Directory {
  pages: List<Page?> = List.filled(layout.page_count(), none)
  Directory { id, pages, positions: List.filled(layout.slot_count, 0) }
}

fn Directory.add(edit self, take file: StoredFile) {
  proved require file.is_flushed() and not @files.has(file.id)
  proved require every _, other in @files { other.owner != file.owner }

  id = file.id
  @positions[file.owner] = u32(@files.size)
  @files[id] = file
}

// Returns where the file is in `files`, or none if it doesn't exist or its page hasn't been read.
inline fn Directory.position(self, file: File) -> Size? {
  at = try @positions.get(file.slot)
  if at < @files.size and @files.value_at(at).id == file.id { at } else { none }
}

// Reads a page and its files' records, unless that's been done. A link that isn't believed leaves
// the card when the page is next saved, unless a rescue needs it.
fn Directory.load_page(edit self, edit store: Store, page: Size) {
  proved require @holds_its_slots(store)
  claim @keeps_files_of(old self)
  claim @holds_its_slots(store) and store.keeps_places_of(old store, none)

  if @pages[page] is not none { return }

  Page { links, past } = take @page_on_card(edit store, page)
  var believed = List<Link>(), names = Set<Text>()
  for link in links {
    invariant @keeps_files_of(old self)
    invariant @holds_its_slots(store) and store.keeps_places_of(old store, none)

    record = follow(edit store, link, @id) else {
      @dangling.add(page, link)
      continue
    }

    if store.layout.page_for(record.name, @id) != page or @files.has(link.id) { continue }

    // A crash can save a rescued file's link and lose its new name. Its link is then the later one.
    if not names.add(record.name) { continue }

    home = if record.era == no_era { u32(page) } else { record.home }
    @add(StoredFile.load(edit store, Listing { directory: @id, era: past.era, home }, link, record))
    believed.push(link)
  }

  @pages[page] = Page { links: believed, past }
}

// A page is empty until it's first saved, so it may be blank, torn or left from an earlier format.
fn Directory.page_on_card(self, edit store: Store, page: Size) -> Page {
  cell = store.layout.page_cell(page)
  contents = store.cells.load(cell, store.layout.method) else return Page {}
  if contents.kind != :page or contents.owner != @id { return Page {} }

  links = decode_page(contents.payload) else return Page {}
  var past = decode_past(contents.payload, links.size)
  if past.era == no_era { past.era = era_after(store.cells.version(cell)) }
  Page { links, past }
}

fn Directory.page(self, page: Size) -> edit Page {
  @pages[page] else panic("the page has been read")
}

// A page that runs out of room forgets its oldest deletions.
fn Directory.save_page(edit self, edit store: Store, page: Size) {
  var links = copy @page(page).links
  links.extend(@dangling.kept_in(page).first_items(max_links - links.size))

  edit past = @page(page).past
  excess = past.deleted.size - room_for_deleted(links.size)
  if excess > 0 { past.deleted.remove_range(0, excess) }

  payload = encode_page(links) + encode_past(past)
  store.cells.save(store.layout.page_cell(page), :page, @id, payload, store.layout.method)
}

pub fn Directory.is_loaded(self) -> Bool { @next_page == @pages.size }

pub fn Directory.load_next_page(edit self, edit store: Store) {
  proved require @holds_its_slots(store)
  claim @keeps_files_of(old self)
  claim @holds_its_slots(store) and store.keeps_places_of(old store, none)

  @load_page(edit store, @next_page)
  @next_page += 1
}

// Nothing may be allocated before this is done, since an unread file could hold any place.
pub fn Directory.load_all(edit self, edit store: Store) {
  proved require @holds_its_slots(store)
  claim @keeps_files_of(old self)
  claim @holds_its_slots(store) and store.keeps_places_of(old store, none)

  while not @is_loaded() { @load_next_page(edit store) }
}

pub fn Directory.names(edit self, edit store: Store) -> List<Text> {
  proved require @holds_its_slots(store)
  claim @holds_its_slots(store) and store.keeps_places_of(old store, none)

  @load_all(edit store)
  @files.map((_, file) => file.name).sorted()
}

pub fn Directory.find(edit self, edit store: Store, name: Str) -> File? {
  claim @keeps_files_of(old self)
  proved require @holds_its_slots(store)
  claim @holds_its_slots(store) and store.keeps_places_of(old store, none)

  page = store.layout.page_for(name, @id)
  @load_page(edit store, page)
  link = try @page(page).links.first_where(link => @files[link.id].name == name)
  handle_of(@files[link.id])
}

// Returns the file's position, which is good until the next delete.
pub fn Directory.open(edit self, edit store: Store, file: File) -> Size
    fails Problem | Unreachable {
  proved require @holds_its_slots(store)
  claim @keeps_files_of(old self)
  claim if succeeds { result < @files.size and @files.key_at(result) == file.id }
  claim @holds_its_slots(store) and store.keeps_places_of(old store, none)

  if @position(file) is some(at) { return at }
  if file.page >= @pages.size { fail Problem.missing }
  @load_page(edit store, file.page)
  if @position(file) is some(at) { return at }
  if @is_loaded() or @pages.size == 1 or @page(file.page).past.deleted.has(file.id) {
    fail Problem.missing
  }

  // A rescue may have renamed it, and so moved it to a page that hasn't been read.
  record = follow(edit store, Link { id: file.id, slot: file.slot }, @id) else fail Problem.missing
  @load_page(edit store, store.layout.page_for(record.name, @id))
  @position(file) else fail Problem.missing
}

pub fn Directory.file_at(self, position: Size) -> read StoredFile { @files.value_at(position) }

pub fn Directory.with_id(self, id: Id) -> read StoredFile? { @files.get(id) }

// The file that has the handle's id, if it exists and its page has been read.
pub spec fn Directory.stored(self, file: File) -> StoredFile? {
  claim if result is some(found) { found.id == file.id }

  @files.get(file.id)
}

// Says that the file is longer by `size`, and that less than the limit of it is only in memory.
pub spec fn Directory.has_grown(self, before: Directory, file: File, size: Size) -> Bool {
  now = @stored(file) else return false
  was = before.stored(file) else return true
  now.size() == was.size() + size
    and (was.unflushed_size() >= flush_interval or now.unflushed_size() < flush_interval)
}

// Appends the data if that takes only a copy, and otherwise returns false.
pub inline fn Directory.try_append(edit self, file: File, data: [u8]) -> Bool {
  at = @position(file) else return false
  @files.value_at(at).try_append(data)
}

pub fn Directory.append(edit self, edit store: Store, file: File, data: [u8]) {
  proved require @holds_its_slots(store)
  claim if succeeds { @has_grown(old self, file, data.size) }
  claim @holds_its_slots(store) and store.keeps_places_of(old store, none)

  at = @open(edit store, file)
  @unflushed.add(at)
  @files.value_at(at).append(edit store, data)
}

// Says that the file has just its first `size` bytes, and that a flush needn't write any of that.
pub spec fn Directory.has_shortened(self, before: Directory, file: File, size: Size) -> Bool {
  now = @stored(file) else return false
  was = before.stored(file) else return now.size() == size
  now.is_start_of(was, size) and (size == was.size() or now.is_closed() and now.is_flushed())
}

// Says that each of the other files that `earlier` had is just as it was, and has its places.
pub spec fn Directory.keeps_all_but(
  self,
  file: File,
  earlier: Directory,
  before: Store,
  after: Store,
) -> Bool {
  shortened =
    @stored(file) else return @keeps_files_of(earlier) and after.keeps_places_of(before, none)
  after.keeps_places_of(before, shortened.owner) and every id, other in earlier.files {
    id == file.id
      or @files.get(id) is some(now) and identical(now, other) and other.owner != shortened.owner
  }
}

pub fn Directory.shorten(edit self, edit store: Store, file: File, size: Size) {
  proved require @holds_its_slots(store)
  claim @holds_its_slots(store) and @keeps_all_but(file, old self, old store, store)
  claim if succeeds { @has_shortened(old self, file, size) }

  at = @open(edit store, file)
  @files.value_at(at).shorten(edit store, size)
}

// Returns the file that the block's back-pointer leads to, if it points to the block in turn.
pub fn Directory.owner_of(self, address: u32, stamp: Stamp) -> Owner? {
  require @is_loaded()

  file = try @files.get(stamp.owner)
  if file.points_to(address, stamp) { file.owner } else { none }
}

// Says whether the name's page, which has been read, can take another link.
pub fn Directory.has_room_for(self, layout: Layout, name: Str) -> Bool {
  @page(layout.page_for(name, @id)).links.size < max_links
}

pub fn Directory.era_for(self, layout: Layout, name: Str) -> Era {
  @page(layout.page_for(name, @id)).past.era
}

fn Directory.listing_for(self, layout: Layout, name: Str, home: u32) -> Listing {
  Listing { directory: @id, era: @era_for(layout, name), home }
}

pub fn Directory.create(edit self, edit store: Store, name: Str) -> File {
  proved require @holds_its_slots(store)
  claim @holds_its_slots(store) and store.keeps_places_of(old store, none)

  if not 1 <= name.size <= max_name_size { fail Problem.bad_name }
  if @find(edit store, name) is not none { fail Problem.exists }
  page = store.layout.page_for(name, @id)
  if not @has_room_for(store.layout, name) { fail Problem.too_many_files }

  @load_all(edit store)
  id = new_id()
  if @files.has(id) {
    panic("Random has repeated an id, so two files would share their blocks")
  }

  file = StoredFile.create(edit store, @listing_for(store.layout, name, u32(page)), id, name)
  handle = handle_of(file)
  @enter(edit store, file)

  // If this file loses its name too, a rescue couldn't tell which of them had the slot last.
  @drop_dangling(edit store, link => link.slot == handle.slot)
  handle
}

// Adds a file whose records have been written, and links its page to it.
pub fn Directory.enter(edit self, edit store: Store, take file: StoredFile) {
  proved require file.is_flushed() and not @files.has(file.id)
  proved require @holds_its_slots(store) and store.slots.holder(file.owner) == :file(file.owner)
  proved require every _, other in @files { other.owner != file.owner }
  claim @keeps_files_of(old self)
  claim @holds_its_slots(store) and store.keeps_places_of(old store, none)

  page = store.layout.page_for(file.name, @id)
  @page(page).links.push(file.link())
  @dangling.replace(page, file.link().slot)
  @add(file)
  @save_page(edit store, page)
}

// Says whether a record that no page leads to is the first of a file that a crash has unlinked.
pub fn Directory.has_lost(self, layout: Layout, parent: Id, record: Record) -> Bool {
  require @is_loaded()

  parent == @id and record.era == @era_for(layout, record.name) and @lacks(record.id)
}

// Says that there's no such file, and that no page remembers deleting it.
fn Directory.lacks(self, id: Id) -> Bool {
  not @files.has(id) and not @pages.any(page => page is some(found) and found.past.deleted.has(id))
}

pub spec fn Directory.is_flushed(self) -> Bool {
  every _, file in @files { file.is_flushed() }
}

pub fn Directory.flush(edit self, edit store: Store) {
  claim if succeeds { @is_flushed() and @continues(old self) }

  var next = 0
  while @unflushed.first_from(next) is some(at) {
    invariant every done in 0..min(next, @files.size) { @files.value_at(done).is_flushed() }

    @files.value_at(at).flush(edit store)
    next = at + 1
  }

  @unflushed.clear()
}

pub fn Directory.flush_file(edit self, edit store: Store, position: Size) {
  @files.value_at(position).flush(edit store)
}

pub fn Directory.checked_last_blocks(self, store: Store) -> List<u32> {
  @files.filter_map((_, file) => file.checked_last_block(store))
}

// Puts a file that a rescue has made longer in the place of its shorter self.
pub fn Directory.replace(edit self, take file: StoredFile) {
  proved require file.is_flushed()
    and @files.get(file.id) is some(shorter)
    and file.continues(shorter)
  claim @continues(old self)

  id = file.id
  @files[id] = file
}

pub fn Directory.delete(edit self, edit store: Store, file: File) {
  proved require @holds_its_slots(store)
  claim @holds_its_slots(store) and @keeps_its_places(old store, store)

  at = @open(edit store, file)
  page = store.layout.page_for(@files.value_at(at).name, @id)
  @files.value_at(at).mark_deleted(edit store)
  @files.value_at(at).release(edit store)

  // An older file's record may be in the copy that's kept. That counts again if the slot is reused
  // and a crash tears the other three, so the page remembers the deletion as well.
  if not @files.value_at(at).is_new { @page(page).past.deleted.push(file.id) }

  // The last file moves into the gap.
  last = @files.size - 1
  @positions[@files.value_at(last).owner] = u32(at)
  if @unflushed.has(last) { @unflushed.add(at) }
  @unflushed.remove(last)
  @files.swap_remove(file.id)

  @page(page).links.retain(link => link.id != file.id)
  @save_page(edit store, page)
}
