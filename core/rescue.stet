// The end of a rescue, which gives the files what its search has found.

import ./directory { Directory, LostFiles }
import ./file { StoredFile, Survivor }
import ./findings { Findings }
import ./layout { max_name_size }
import ./stamp { Id }
import ./store { Store }

// `gained` counts the bytes that can be read now and couldn't before, so it leaves out holes.
pub data Rescued { name: Text, was_lost: Bool, gained: Size }

// Both lists are sorted by name.
pub data Report {
  rescued: List<Rescued> = [],   // The files that were changed.
  left_behind: List<Text> = [],  // Those that needed a slot or directory room that wasn't there.
}

pub fn finish(findings: Findings, edit files: Directory, edit store: Store) -> Report {
  proved require files.holds_its_slots(store)
  claim files.holds_its_slots(store) and store.keeps_places_of(old store, none)
  claim if succeeds { files.continues(old files) }

  // A block that was given to a file before the rescue began may still have another's lost bytes.
  // They mustn't be readable until the next flush, and then vanish.
  files.flush(edit store)
  findings.nameless.drop_other_links(edit files, edit store)

  LostFiles { named, nameless, overwritten } =
    take findings.nameless.divide(findings.regrown(store.layout))
  var report = Report { left_behind: overwritten }
  for id, survivors in findings.survivors {
    invariant files.continues(old files)

    if not findings.lost.has(id) { report.give_end(edit files, edit store, id, survivors) }
  }

  // No file is given a number until all those whose own names are free have them.
  var namesakes = List<StoredFile>()
  for file in take named {
    invariant files.continues(old files)

    if files.find(edit store, file.name) is none {
      report.bring_back(findings, edit files, edit store, file)
    } else {
      namesakes.push(file)
    }
  }

  for file in take namesakes {
    invariant files.continues(old files)

    report.bring_back(findings, edit files, edit store, file)
  }

  for lost in take nameless {
    invariant files.continues(old files)

    report.bring_back(findings, edit files, edit store, take lost.file, lost.min_version)
  }

  store.slots.free_withheld()
  store.blocks.free_withheld()
  report.rescued.sort_by(rescued => rescued.name[..])
  report.left_behind.sort()
  report
}

fn Report.give_end(
  edit self,
  edit files: Directory,
  edit store: Store,
  id: Id,
  survivors: [Survivor],
) {
  proved require files.holds_its_slots(store)
  claim files.holds_its_slots(store) and store.keeps_places_of(old store, none)
  claim if succeeds { files.continues(old files) }

  var file = copy files.with_id(id) else panic("a deleted file's survivors are given up")
  start = file.size()
  file.regrow(store.layout, survivors)
  if not has_slots_for(store, file) { return @left_behind.push(file.name) }

  @rescued.push(Rescued { name: file.name, was_lost: false, gained: gain(file, survivors, start) })
  file.save_regrown(edit store, survivors)
  files.replace(file)
}

// The file's first record is saved with no lower version than `min_version`.
fn Report.bring_back(
  edit self,
  findings: Findings,
  edit files: Directory,
  edit store: Store,
  take file: StoredFile,
  min_version: Size = 0,
) {
  proved require files.holds_its_slots(store)
  claim files.holds_its_slots(store) and store.keeps_places_of(old store, none)
  claim files.keeps_files_of(old files)

  name = free_name(edit files, edit store, file.name)
  has_own_slot = store.slots.holder(file.owner) == :withheld
  if not (has_own_slot and has_slots_for(store, file) and files.has_room_for(store.layout, name)) {
    return @left_behind.push(file.name)
  }

  if files.with_id(file.id) is not none { panic("a lost file has an id that no other file has") }

  survivors = findings.survivors_of(file.id)
  @rescued.push(Rescued { name, was_lost: true, gained: gain(file, survivors, 0) })
  store.cells.skip_to(store.layout.slot_cell(file.link().slot), min_version)

  // A page may link to it already, so its record mustn't be saved with another file's name.
  if name != file.name {
    file.rename(edit store, name, files.era_for(store.layout, name))
  }

  file.save_regrown(edit store, survivors)
  files.enter(edit store, file)
}

fn free_name(edit files: Directory, edit store: Store, wanted: Str) -> Text {
  proved require files.holds_its_slots(store)
  claim files.keeps_files_of(old files)
  claim files.holds_its_slots(store) and store.keeps_places_of(old store, none)

  var name: Text = wanted, number = 0
  while files.find(edit store, name) is not none {
    number += 1
    name = numbered(wanted, number)
  }

  name
}

fn numbered(name: Str, number: Int) -> Text {
  claim 1 <= result.size <= max_name_size

  suffix = "~{number}"
  "{name.first_bytes(max_name_size - suffix.size)}{suffix}"
}

fn has_slots_for(store: Store, file: StoredFile) -> Bool {
  file.slots_lacked(store.layout) <= store.slots.free_count
}

fn gain(file: StoredFile, survivors: [Survivor], start: Size) -> Size {
  survivors.sum(survivor => file.bytes_in(survivor, start))
}
