// Shows what a removal would take up, and takes it up.

import ./board { Board }
import ./fit { Blocker }
import ./grid { Cell, Run }
import ./leftover { Change, change_at }

// The preview of taking up a line.
pub data Removal {
  // What was asked for.
  run: Run,
  network: Text,
  // Only the cells that would change, in the order of the run.
  changes: Map<Cell, Change> = Map(),
  // The total of the changes' refunds.
  refund: Int = 0,
  // The cells that prevent removing.
  blockers: Map<Cell, Blocker> = Map(),
}

pub fn Removal.can_remove(self) -> Bool { @blockers.is_empty() }

// Works out what taking up the line that the run follows would do, whichever way that line flows.
pub fn Removal.new(board: Board, run: Run, network: Str) -> Removal {
  var removal = Removal { run, network }
  for cell in [run.start, run.end] {
    if not board.has(cell) { removal.blockers[cell] = :off_board }
  }

  if not removal.can_remove() { return removal }

  for stop in run.stops() {
    if change_at(board, network, stop) is some(change) { removal.changes[stop.cell] = change }
  }

  for _, change in removal.changes { removal.refund += change.refund }
  removal
}

// `stale` means that the same removal would now be previewed differently.
pub type RemovalError = blocked | stale

RemovalError is Shown {
  fn text(self) -> Text {
    match self {
      :blocked => "something prevents removing this line"
      :stale => "this preview no longer matches the board"
    }
  }
}

// Makes the changes, and returns the refund. If it fails, nothing has changed.
pub fn Removal.commit(self, edit board: Board) -> Int fails RemovalError {
  // As in laying, no preview is trusted: it may be old, edited or another board's.
  current = Removal(board, @run, @network)
  if current != self { fail :stale }
  if not current.can_remove() { fail :blocked }

  for cell, change in current.changes {
    if change.leaves is some(piece) {
      board.place(cell, piece) catch _ { panic("what's left is a catalog piece, on the board") }
    } else {
      board.clear(cell)
    }
  }

  current.refund
}
