// A rescue's search of the card, which takes the place of the scan while it's under way.
//
// What a crash has lost is in places that no file points to, and which the scan takes for free. So
// the search first withholds all the free places, and then gives each back once it has read it and
// found nothing to rescue. It writes nothing, and changes no file.

import ../card { Block, Card, block_size }
import ./directory { Directory, File }
import ./file { Survivor }
import ./pool { Holder }
import ./stamp { Id, read_stamp }
import ./store { Store, extent_spacing }
import ./unread { Unread }

pub type Search {
  pub readonly has_withheld: Bool = false,  // Until then, the pools' free places aren't safe.
  blocks: Unread = Unread.new(),
  // Files' last blocks that the scan had already checked. They may have more than the records say.
  last_blocks: List<u32> = [],
  pub readonly survivors: Map<Id, List<Survivor>> = Map(),  // What each file would get back.
}

pub fn Search.new() -> Search { Search {} }

pub fn Search.is_finished(self, store: Store) -> Bool {
  @has_withheld
    and @blocks.count == 0
    and @last_blocks.is_empty()
    and store.next_to_check == store.layout.block_count
}

// Takes that many steps. Returns false if there weren't that many left.
pub fn Search.advance(edit self, edit files: Directory, edit store: Store, steps: Size) -> Bool {
  for _ in 0..steps {
    if not @step(edit files, edit store) { return false }
  }

  true
}

// Reads one directory page with its files' records, or one block. Returns false if none was left.
fn Search.step(edit self, edit files: Directory, edit store: Store) -> Bool {
  if not files.is_loaded() {
    files.load_next_page(edit store)
    return true
  }

  @withhold(edit files, edit store)
  if @check_next_block(files, edit store) { return true }

  address = @last_blocks.pop() else return false

  // A last block that's still in memory hasn't yet replaced what's on the card.
  if survivor_at(address) is some(survivor)
      and files.owner_of(address, survivor.stamp) is not none {
    _ = @keep_if_wanted(files, survivor)
  }

  true
}

fn Search.withhold(edit self, edit files: Directory, edit store: Store) {
  if @has_withheld { return }

  files.load_all(edit store)
  @blocks = Unread.new(store.blocks.withhold_free())
  @last_blocks = files.checked_last_blocks(store)
  @has_withheld = true
}

// The blocks that no file points to come first, since they're the likeliest to be free.
fn Search.check_next_block(edit self, files: Directory, edit store: Store) -> Bool {
  if @blocks.next() is some(address) {
    @check_block(files, edit store, address)
    return true
  }

  address = store.blocks.next_unchecked(store.next_to_check) else {
    store.next_to_check = store.layout.block_count
    return false
  }

  @check_block(files, edit store, address)
  store.next_to_check = address + 1
  true
}

fn Search.check_block(edit self, files: Directory, edit store: Store, address: u32) {
  var holder = Holder.free
  if survivor_at(address) is some(survivor) {
    if @keep_if_wanted(files, survivor) { holder = :withheld }
    if files.owner_of(address, survivor.stamp) is some(owner) { holder = :file(owner) }
  }

  store.blocks.discover(address, holder)
}

// Returns none unless it's an intact data block.
fn survivor_at(address: u32) -> Survivor? {
  var block: Block = [0; block_size]
  Card.read(address, edit block)
  stamp = try read_stamp(edit block, address)
  if stamp.kind == :data { Survivor { address, stamp } } else { none }
}

fn Search.keep_if_wanted(edit self, files: Directory, survivor: Survivor) -> Bool {
  id = survivor.stamp.owner
  is_wanted = files.with_id(id) is some(file) and file.is_continued_by(survivor)
  if is_wanted { @survivors.get_or_insert(id, []).push(survivor) }
  is_wanted
}

// Searches no further than it takes to find safe room for an append of that many blocks.
pub fn Search.find_room(
  edit self,
  edit files: Directory,
  edit store: Store,
  at: Size,
  count: Size,
) {
  @withhold(edit files, edit store)

  // So few blocks are free that files which grow together would take turns at them, and need an
  // extent for each. So the search follows the file's own extent, and leaves space after a new one.
  if files.file_at(at).next_in_extent() is some(next) {
    for address in next..next + count {
      if @blocks.remove(address) { @check_block(files, edit store, u32(address)) }
      if store.blocks.holder(address) != :free { break }
    }
  }

  if store.blocks.free_count >= count { return }

  while store.blocks.free_count < count and @check_next_block(files, edit store) {}
  @blocks.skip(extent_spacing)
}

// Frees the lost end of a file that's been appended to or deleted.
pub fn Search.give_up(edit self, edit store: Store, id: Id) {
  for survivor in @survivors.swap_remove(id) else [] {
    if store.blocks.holder(survivor.address) == :withheld {
      store.blocks.discover(survivor.address, :free)
    }
  }
}

// Deletes a file, without freeing any place that may have another's lost bytes.
pub fn Search.delete(edit self, edit files: Directory, edit store: Store, file: File) {
  if not @has_withheld { return files.delete(edit store, file) }

  at = files.open(edit store, file)
  id = files.file_at(at).id
  unchecked = files.file_at(at).unchecked_blocks(store)

  // A place that it was given before the rescue began may not have been written yet. What's there
  // can't come back, and mustn't be left for a second rescue to find.
  files.flush_file(edit store, at)
  files.delete(edit store, file)
  @give_up(edit store, id)
  for address in unchecked {
    store.blocks.discover(address, :withheld)
    @blocks.add(address)
  }
}
