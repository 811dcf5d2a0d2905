// Who may carry on from a file's end, whether by appending or in a rescue.
//
// An end has two parts. Its state says what this mount has done there. A file that's loaded starts
// as `legacy` or `inherited`, and one that's created as `fresh`. From any state, an append makes it
// `growing`, and a shortening makes it `fresh`.
//
// The other part is saved in the records, and can go with any state. It's the writer that created
// the file or last shortened it, and how many runs the file had then. Those runs are closed: a
// rescue adds nothing to them, and only that writer's blocks can follow the last of them.

import ./layout { Record, no_era, unknown_writer }
import ./stamp { Id }

pub type State =
  | legacy       // A version of the package that had no rescue wrote the last record.
  | inherited    // Any other earlier mount did.
  | fresh        // This mount created or shortened the file, and hasn't appended since.
  | growing(Id)  // This mount started the last run, with that writer, and so may add to it.

pub type End {
  pub readonly state: State,
  pub readonly closed_runs: Size,
  pub readonly next_writer: Id,  // It's only known, or needed, while every run is closed.
}

// The end of a file that this writer has just created, or shortened to that many runs.
pub fn End.fresh(writer: Id, run_count: Size) -> End {
  End { state: :fresh, closed_runs: run_count, next_writer: writer }
}

// The end of an earlier mount's file, before any of its runs have been taken in.
pub fn End.inherited(next_writer: Id) -> End {
  End { state: :inherited, closed_runs: 0, next_writer }
}

// Moves on to the end of the file's next record, which brings it to that many runs.
pub fn End.pass(edit self, record: Record, run_count: Size) {
  @state = if record.era == no_era { :legacy } else { :inherited }
  if record.is_closed {
    @closed_runs = run_count
    @next_writer = record.next_writer
  }
}

// Returns the writer for a run that an append is starting. `mount` is this mount's own.
pub fn End.start_run(edit self, mount: Id) -> Id {
  writer = match @state {
    :legacy | :inherited => mount
    :fresh => @next_writer
    :growing(same) => same
  }

  @state = :growing(writer)
  writer
}

pub fn End.is_growing(self) -> Bool { @state is :growing(_) }

// These are what a record has to say, if it ends after that many of the file's runs.
pub fn End.is_closed_at(self, run_count: Size) -> Bool { 0 < run_count <= @closed_runs }

pub fn End.writer_after(self, run_count: Size) -> Id {
  if run_count == @closed_runs { @next_writer } else { unknown_writer }
}
