// A nameless file, from the crash that takes its name to the rescue that brings it back.
//
// A crash can tear every copy of a new file's first record. What's left is its data blocks and a
// dangling link, which is a link that leads to no record of its file. A link also dangles if its
// file has no blocks, or was deleted and its slot reused. So only the blocks can tell.
//
// 1. The directory notes each dangling link as it reads the pages.
// 2. A rescue's search keeps those links on the card, and reserves their slots.
// 3. A block from the file's creator shows that the file is nameless, and makes it a lost file.
// 4. Once every block has been read, the slots of the other links are freed.
// 5. The rescue's finish drops those other links, and brings the nameless files back last.

part of directory

const default_name = "lost"

data DanglingLink { page: Size, link: Link }

// A dangling link leaves the card when its page is next saved, until a search has them kept.
type DanglingLinks { all: List<DanglingLink> = [], are_kept: Bool = false }

// Step 1.
fn DanglingLinks.add(edit self, page: Size, link: Link) { @all.push(DanglingLink { page, link }) }

// Returns those that the page is to be saved with.
fn DanglingLinks.kept_in(self, page: Size) -> List<Link> {
  if not @are_kept { return [] }
  @all.filter(dangling => dangling.page == page).map(dangling => dangling.link)
}

// Forgets the page's links to a slot, since the page is about to link to the file that has it now.
fn DanglingLinks.replace(edit self, page: Size, slot: u32) {
  @all.retain(dangling => dangling.page != page or dangling.link.slot != slot)
}

// Takes those dangling links off the card. It spares that of a file which a rescue has moved to
// another page, since a crash may yet undo the rescue.
fn Directory.drop_dangling(edit self, edit store: Store, is_dropped: fn(Link) -> Bool) {
  var pages = Set<Size>()
  for dangling in @dangling.all.take() {
    if is_dropped(dangling.link) and not @files.has(dangling.link.id) {
      pages.add(dangling.page)
    } else {
      @dangling.all.push(dangling)
    }
  }

  for page in pages { @save_page(edit store, page) }
}

// A file that may be nameless. It has a birth once a block has shown that it is.
data Candidate { slot: u32, birth: Birth? = none }

// What one rescue has learned about the files that dangling links lead to.
pub type Nameless { candidates: Map<Id, Candidate> = Map(), reserved_slots: BitSet = BitSet.new() }

// Step 2, for a search that has just withheld the free slots. The links are kept so that a crash
// during this rescue leaves them for the next, and the slots since the files' handles name them.
pub fn Nameless.new(edit files: Directory, store: Store) -> Nameless {
  require files.is_loaded()

  files.dangling.are_kept = true
  var nameless = Nameless {}
  for dangling in files.dangling.all {
    link = dangling.link
    if not files.lacks(link.id) or store.slots.holder(link.slot) != :withheld { continue }

    nameless.candidates[link.id] = Candidate { slot: link.slot }
    nameless.reserved_slots.add(link.slot)
  }

  nameless
}

pub fn Nameless.reserves(self, slot: u32) -> Bool { @reserved_slots.has(slot) }
pub fn Nameless.reserves_any(self) -> Bool { not @reserved_slots.is_empty() }

// Returns the reserved slots that the directory found blank, and that so needn't be read again.
pub fn Nameless.blank_slots(self, store: Store) -> List<Size> {
  @reserved_slots.list().filter(slot => slot_version(store, u32(slot)) == 0)
}

fn slot_version(store: Store, slot: u32) -> Size {
  store.cells.version(store.layout.slot_cell(slot))
}

// Step 3. Adds the block's file to `lost`, if it's a candidate and its creator wrote the block.
pub fn Nameless.recognize(
  edit self,
  edit lost: Map<Id, StoredFile>,
  files: Directory,
  store: Store,
  stamp: Stamp,
) {
  id = stamp.owner
  edit candidate = @candidates.get(id) else return
  if lost.has(id) { return }

  birth = birth_after(slot_version(store, candidate.slot), stamp, store.layout) else return
  candidate.birth = birth
  listing = files.listing_for(store.layout, default_name, birth.home)
  link = Link { id, slot: candidate.slot }
  lost[id] = StoredFile.as_created(listing, link, default_name, creator: stamp.writer)
}

fn Nameless.birth_of(self, id: Id) -> Birth? { (try @candidates.get(id)).birth }

// Step 4. Frees the reserved slots that no lost file has, once every slot and block has been read.
pub fn Nameless.free_spare_slots(edit self, edit store: Store, lost: Map<Id, StoredFile>) {
  claim store.keeps_places_of(old store, none)

  if not @reserves_any() { return }

  var spare = replace(edit @reserved_slots, BitSet.new())
  for _, file in lost {
    for slot in file.slots() { spare.remove(slot) }
  }

  for slot in spare.iter() { store.slots.discover(u32(slot), :free) }
}

// Step 5. A link that led to no nameless file would hold up its slot in every later rescue.
pub fn Nameless.drop_other_links(self, edit files: Directory, edit store: Store) {
  claim files.keeps_files_of(old files) and store.keeps_places_of(old store, none)

  files.drop_dangling(edit store, link => @birth_of(link.id) is none)
}

// Its record has to be saved with at least the version that it was created with. Otherwise the
// slot's next file might be taken for an earlier one, and this one come back once it's deleted.
pub data NamelessFile { file: StoredFile, min_version: Size }

pub data LostFiles {
  named: List<StoredFile> = [],
  nameless: List<NamelessFile> = [],
  // The names of those whose record is in a nameless file's slot. It had overwritten them, so they
  // can't come back.
  overwritten: List<Text> = [],
}

// Divides the lost files into those three kinds, and keeps their order.
pub fn Nameless.divide(self, take files: List<StoredFile>) -> LostFiles {
  taken_over = Set.of(files.filter_map(file => @birth_of(file.id).map(_ => file.owner)))
  var lost = LostFiles {}
  for file in take files {
    if @birth_of(file.id) is some(birth) {
      lost.nameless.push(NamelessFile { file, min_version: birth.version })
    } else if taken_over.has(file.owner) {
      lost.overwritten.push(file.name)
    } else {
      lost.named.push(file)
    }
  }

  lost
}
