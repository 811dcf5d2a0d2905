// What a rescue's search has found so far, and so what its finish will bring back.

import ./directory { Directory, Nameless }
import ./file { StoredFile, Survivor }
import ./layout { Layout }
import ./stamp { Id }
import ./store { Store }

pub data Findings {
  lost: Map<Id, StoredFile> = Map(),           // The lost files, as their records have them.
  survivors: Map<Id, List<Survivor>> = Map(),  // The blocks that each file would get back.
  nameless: Nameless,
}

pub fn Findings.survivors_of(self, id: Id) -> [Survivor] {
  if @survivors.get(id) is some(found) { found } else { [] }
}

// Says whether the block has bytes that a rescue would bring back.
pub fn Findings.wants(self, files: Directory, survivor: Survivor) -> Bool {
  if files.with_id(survivor.stamp.owner) is some(file) { return file.is_continued_by(survivor) }

  file = @lost.get(survivor.stamp.owner) else return false
  file.points_to(survivor.address, survivor.stamp) or file.is_continued_by(survivor)
}

pub fn Findings.keep_if_wanted(edit self, files: Directory, survivor: Survivor) -> Bool {
  is_wanted = @wants(files, survivor)
  if is_wanted {
    @survivors.get_or_insert(survivor.stamp.owner, []).push(survivor)
  }

  is_wanted
}

// Frees the lost end of a file that's been appended to, shortened or deleted.
pub fn Findings.give_up_end(edit self, edit store: Store, id: Id) {
  claim store.keeps_places_of(old store, none)

  for survivor in @survivors.swap_remove(id) else [] {
    if store.blocks.holder(survivor.address) == :withheld {
      store.blocks.discover(survivor.address, :free)
    }
  }
}

// Returns the lost files with their ends, the longest first.
pub fn Findings.regrown(self, layout: Layout) -> List<StoredFile> {
  var files = @lost.values()
  for edit file in files { file.regrow(layout, @survivors_of(file.id)) }
  files.sort_by(file => -file.size())
  files
}
