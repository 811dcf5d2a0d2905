// core/directory.stet as it was before tuning, without its comments and claims.

import ../../card { Unreachable }
import ./cells { Contents }
import ./file { StoredFile, follow }
import ./layout { Link, decode_page, encode_page, max_links, max_name_size }
import ../../core/problem { Problem }
import ./stamp { Id, Stamp }
import ./store { Store }

pub type File { id: Id, page: Size, slot: u32 }

pub File is Equal

pub type Directory {
  id: Id,
  pages: List<List<Link>?>,
  next_page: Size = 0,
  files: Map<Id, StoredFile> = Map(),
  // This wasn't in the package. A page now remembers deleting a file that an earlier mount created.
  deleted: Map<Size, List<Id>> = Map(),
  created: Set<Id> = Set(),
  // Nor was this. A create now saves each page that had a link to its slot, which led to no record.
  dangling: List<(Size, u32)> = [],
}

pub fn Directory.new(id: Id, page_count: Size) -> Directory {
  Directory { id, pages: List.filled(page_count, none) }
}

fn Directory.load_page(edit self, edit store: Store, page: Size) {
  if @pages[page] is not none { return }

  var believed = List<Link>()
  for link in @links_on_card(edit store, page) {
    record = follow(edit store, link, @id) else {
      @dangling.push((page, link.slot))
      continue
    }

    if store.layout.page_for(record.name, @id) != page or @files.has(link.id) { continue }
    @files[link.id] = StoredFile.load(edit store, @id, link, record)
    believed.push(link)
  }

  @pages[page] = believed
}

fn Directory.links_on_card(edit self, edit store: Store, page: Size) -> List<Link> {
  contents = store.cells.load(store.layout.page_cell(page)) else return []
  if contents.kind != :page or contents.owner != @id { return [] }
  links = decode_page(contents.payload) else []
  ids = contents.payload[deleted_start(links)..].chunks(8).map(id => id.load_le64_padded())
  @deleted[page] = ids.filter(id => id != 0).map(id => Id(id))
  links
}

fn deleted_start(links: [Link]) -> Size { 2 + 12 * links.size + 2 }

fn Directory.deleted_from(self, page: Size) -> [Id] {
  if @deleted.get(page) is some(ids) { ids } else { [] }
}

fn Directory.links(self, page: Size) -> edit List<Link> {
  @pages[page] else panic("the page has been read")
}

fn Directory.save_page(self, edit store: Store, page: Size) {
  var contents = Contents { kind: :page, owner: @id, payload: encode_page(@links(page)) }
  for i, id in @deleted_from(page) {
    if store.is_current {
      contents.payload.store_le64(deleted_start(@links(page)) + 8 * i, u64(id))
    }
  }

  store.cells.save(store.layout.page_cell(page), contents)
}

pub fn Directory.is_loaded(self) -> Bool { @next_page == @pages.size }

pub fn Directory.load_next_page(edit self, edit store: Store) {
  @load_page(edit store, @next_page)
  @next_page += 1
}

pub fn Directory.load_all(edit self, edit store: Store) {
  while not @is_loaded() { @load_next_page(edit store) }
}

pub fn Directory.names(edit self, edit store: Store) -> List<Text> {
  @load_all(edit store)
  @files.map((_, file) => file.name).sorted()
}

pub fn Directory.find(edit self, edit store: Store, name: Str) -> File? {
  page = store.layout.page_for(name, @id)
  @load_page(edit store, page)
  link = try @links(page).first_where(link => @files[link.id].name == name)
  File { id: link.id, page, slot: link.slot }
}

pub fn Directory.get(edit self, edit store: Store, file: File) -> edit StoredFile
    fails Problem | Unreachable {
  if file.page >= @pages.size { fail Problem.missing }
  @load_page(edit store, file.page)

  // This wasn't in the package. A file that isn't in its page is now looked for in its slot too.
  is_known = @files.has(file.id) or @deleted_from(file.page).has(file.id)
  if store.is_current and not is_known and not @is_loaded() and @pages.size > 1 {
    _ = follow(edit store, Link { id: file.id, slot: file.slot }, @id)
  }

  @files.get(file.id) else fail Problem.missing
}

pub fn Directory.confirms(self, address: u32, stamp: Stamp) -> Bool {
  require @is_loaded()

  @files.get(stamp.owner) is some(file) and file.points_to(address, stamp)
}

pub fn Directory.create(edit self, edit store: Store, name: Str) -> File {
  if not 1 <= name.size <= max_name_size { fail Problem.bad_name }
  if @find(edit store, name) is not none { fail Problem.exists }
  page = store.layout.page_for(name, @id)
  if @links(page).size == max_links { fail Problem.too_many_files }

  @load_all(edit store)
  file = StoredFile.create(edit store, @id, name)
  link = file.link()
  @files[link.id] = file
  @created.add(link.id)
  @links(page).push(link)
  @save_page(edit store, page)
  for other in Set.of(@dangling.filter(((_, slot)) => slot == link.slot).map(((at, _)) => at)) {
    if store.is_current and other != page { @save_page(edit store, other) }
  }

  @dangling.retain(((_, slot)) => slot != link.slot)
  File { id: link.id, page, slot: link.slot }
}

pub fn Directory.flush(edit self, edit store: Store) {
  for _, edit file in @files { file.flush(edit store) }
}

pub fn Directory.delete(edit self, edit store: Store, file: File) {
  // This wasn't in the package. A deletion now reads the directory, so its free space is known.
  if store.is_current {
    _ = @get(edit store, file).size
    @load_all(edit store)
    @get(edit store, file).mark_deleted(edit store)
  }

  @get(edit store, file).release(edit store)
  @files.swap_remove(file.id)
  if not @created.has(file.id) { @deleted.get_or_insert(file.page, []).push(file.id) }
  @links(file.page).retain(link => link.id != file.id)
  @save_page(edit store, file.page)
}
