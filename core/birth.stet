// Where and when a file was created. A crash can tear every copy of a new file's record, so the
// file's first writer, which is called its creator, says this too. That's the file's id plus a
// small number, and so is no likelier to repeat than the id is.

import ./layout { Layout }
import ./stamp { Id, Stamp }

// A crash can't take a slot back by more versions than one power-up has given it. The bound is what
// tells the creator from the file's other writers, which are random.
const max_versions_lost = 1 << 32

// The file's first page, and the first version of its slot that had its record.
pub data Birth { home: u32, version: Size }

pub fn Birth.creator(self, file: Id, layout: Layout) -> Id {
  Id(u64(file) +% u64(@version) *% u64(layout.page_count()) +% u64(@home))
}

// Returns the birth of the block's file, if its creator wrote the block and its slot has gone back
// to a version from before then. A later version is that of a file that took the slot over.
pub fn birth_after(slot_version: Size, stamp: Stamp, layout: Layout) -> Birth? {
  number = u64(stamp.writer) -% u64(stamp.owner)
  pages = u64(layout.page_count())
  version = try Size.of(number / pages)
  if not 0 < version - slot_version <= max_versions_lost { return none }
  Birth { home: u32(number % pages), version }
}
