// Says what it is for a line to cross a removal's drag, and shows that such a line survives.

import ../board { Board }
import ../grid { Cell, Run, Side }
import ../leftover { Change, is_changed, is_sound_change }
import ./connections { connection_is_mutual, is_connected }

// Whether a line comes into the cell by one side and goes out by another.
pub spec fn runs_through(board: Board, cell: Cell, entry: Side, exit: Side) -> Bool {
  board.piece_at(cell) is some(piece)
    and entry != exit
    and piece.opening(entry).takes_in
    and piece.opening(exit).gives_out
    and (any from: Cell { is_connected(board, cell, entry, from) })
    and any to: Cell { is_connected(board, cell, exit, to) }
}

// Whether every line that only crosses the run still runs through that cell, with the same flow.
pub spec fn keeps_crossers(before: Board, run: Run, after: Board) -> Bool {
  every cell: Cell {
    every entry: Side {
      every exit: Side {
        if run.covers(cell)
            and not run.passes(cell, entry)
            and not run.passes(cell, exit)
            and runs_through(before, cell, entry, exit) {
          still_leads(before, run, after, cell, entry)
            and still_leads(before, run, after, cell, exit)
        }
      }
    }
  }
}

// Whether the side flows as it did, and is connected to the same cell. That cell may only have been
// emptied if it held a crossing back to another cell of the run, so the line did more than cross.
spec fn still_leads(before: Board, run: Run, after: Board, cell: Cell, side: Side) -> Bool {
  after.piece_at(cell)?.opening(side) == before.piece_at(cell)?.opening(side) and every to: Cell {
    if is_connected(before, cell, side, to) {
      is_connected(after, cell, side, to)
        or (after.piece_at(to) is none
          and any end: Cell { end != cell and run.covers(end) and is_pair(before, to, end) })
    }
  }
}

pub spec fn is_pair(board: Board, cell: Cell, other: Cell) -> Bool {
  board.piece_at(cell)?.span is some(span) and is_connected(board, cell, span.side, other)
}

// Whether each change is on the run, or at the far end of a crossing whose near end is taken from
// it.
pub spec fn stays_on_line(board: Board, run: Run, changes: Map<Cell, Change>) -> Bool {
  every cell, _ in changes { run.covers(cell) or is_far_end(board, run, changes, cell) }
}

pub spec fn is_far_end(board: Board, run: Run, changes: Map<Cell, Change>, cell: Cell) -> Bool {
  any near: Cell {
    run.covers(near)
      and is_pair(board, cell, near)
      and changes.get(near) is some(change)
      and change.leaves?.span is none
  }
}

// Whether the run goes through this side, or it's the side of the span in a cell that's off the
// run.
pub spec fn may_lose(board: Board, run: Run, cell: Cell, side: Side) -> Bool {
  if run.covers(cell) { run.passes(cell, side) } else { board.piece_at(cell)?.span?.side == side }
}

// Whether the change keeps the cell's other connections, or else empties it when no line runs
// through those.
pub spec fn keeps_others(board: Board, run: Run, cell: Cell, change: Change) -> Bool {
  if change.leaves is some(piece) {
    every side: Side {
      every to: Cell {
        if is_connected(board, cell, side, to) and not may_lose(board, run, cell, side) {
          piece.opening(side) != :closed
        }
      }
    }
  } else {
    run.start == run.end or every entry: Side {
      every exit: Side {
        if runs_through(board, cell, entry, exit) {
          may_lose(board, run, cell, entry) or may_lose(board, run, cell, exit)
        }
      }
    }
  }
}

pub proof fn crossers_survive(
  before: Board,
  run: Run,
  network: Str,
  changes: Map<Cell, Change>,
  after: Board,
) {
  require run.start != run.end,
    is_changed(before, changes, after),
    stays_on_line(before, run, changes)
  require every cell, change in changes {
    is_sound_change(before, network, cell, change) and keeps_others(before, run, cell, change)
  }

  claim keeps_crossers(before, run, after)

  prove every cell: Cell {
    every entry: Side {
      every exit: Side {
        if run.covers(cell)
            and not run.passes(cell, entry)
            and not run.passes(cell, exit)
            and runs_through(before, cell, entry, exit) {
          still_leads(before, run, after, cell, entry)
            and still_leads(before, run, after, cell, exit)
        }
      }
    }
  } by {
    prove after.piece_at(cell) is not none
    side_survives(before, run, network, changes, after, cell, entry)
    side_survives(before, run, network, changes, after, cell, exit)
  }
}

proof fn side_survives(
  before: Board,
  run: Run,
  network: Str,
  changes: Map<Cell, Change>,
  after: Board,
  cell: Cell,
  side: Side,
) {
  require is_changed(before, changes, after), stays_on_line(before, run, changes)
  require every at, change in changes {
    is_sound_change(before, network, at, change) and keeps_others(before, run, at, change)
  }

  require run.covers(cell), not run.passes(cell, side), after.piece_at(cell) is not none
  require any to: Cell { is_connected(before, cell, side, to) }

  claim still_leads(before, run, after, cell, side)

  prove after.piece_at(cell)?.opening(side) == before.piece_at(cell)?.opening(side)
  prove after.piece_at(cell)?.spans_toward(side) == before.piece_at(cell)?.spans_toward(side)
  prove every to: Cell {
    if is_connected(before, cell, side, to) {
      is_connected(after, cell, side, to)
        or (after.piece_at(to) is none
          and any end: Cell { end != cell and run.covers(end) and is_pair(before, to, end) })
    }
  } by {
    connection_is_mutual(before, cell, side, to)
    prove not run.covers(to)
    prove every near: Cell {
      if is_pair(before, to, near) and before.piece_at(to)?.span?.side == side.opposite() {
        near == cell
      }
    }

    prove if changes.has(to) { before.piece_at(to)?.span?.side != side.opposite() }
    prove if after.piece_at(to) is not none { is_connected(after, cell, side, to) } by {
      kept_sides_stay_connected(before, network, changes, after, cell, side, to)
    }
  }
}

proof fn kept_sides_stay_connected(
  before: Board,
  network: Str,
  changes: Map<Cell, Change>,
  after: Board,
  from: Cell,
  side: Side,
  to: Cell,
) {
  require is_changed(before, changes, after), is_connected(before, from, side, to)
  require every cell, change in changes { is_sound_change(before, network, cell, change) }
  require after.piece_at(from) is some(near) and near.opening(side) != :closed
  require after.piece_at(to) is some(far) and far.opening(side.opposite()) != :closed

  claim is_connected(after, from, side, to)
}
