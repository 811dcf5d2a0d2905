// The end of a rescue, which gives the files what its search has found.

import ./directory { Directory }
import ./search { Search }
import ./store { Store }

// `gained` counts the bytes that can be read now and couldn't before, so it leaves out holes.
pub data Rescued { name: Text, was_lost: Bool, gained: Size }

// Both lists are sorted by name.
pub data Report {
  rescued: List<Rescued> = [],   // The files that were changed.
  left_behind: List<Text> = [],  // Those that needed a slot or directory room that wasn't there.
}

pub fn finish(search: Search, edit files: Directory, edit store: Store) -> Report {
  var report = Report {}
  for id, survivors in search.survivors {
    before = files.with_id(id) else continue
    var file = copy before
    file.regrow(store.layout, survivors)
    if file.slots_lacked(store.layout) > store.slots.free_count {
      report.left_behind.push(file.name)
      continue
    }

    gained = survivors.sum(survivor => file.bytes_in(survivor, start: before.size()))
    report.rescued.push(Rescued { name: file.name, was_lost: false, gained })
    file.save_regrown(edit store, survivors)
    files.replace(file)
  }

  store.blocks.free_withheld()
  report.rescued.sort_by(rescued => rescued.name[..])
  report.left_behind.sort()
  report
}
