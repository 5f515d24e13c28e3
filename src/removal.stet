// Shows what a removal would take up, and takes it up.

part proofs/removal

import ./blocker { Blocker, are_off_board_ends, off_board_ends }
import ./board { Board }
import ./grid { Cell, Run, Stop, cell_has_stop }
import ./leftover { Change, change_at, is_changed, is_sound_change, is_taken_up }
import ./pairing { is_separator, separators }
import ./spec/connections { adds_no_connection }
import ./spec/crossers {
  crossers_survive, is_pair, keeps_crossers, keeps_others, may_lose, stays_on_line,
}

// The preview of taking up a line.
pub data Removal {
  // What was asked for.
  run: Run,
  network: Text,
  // Only the cells that would change, in the order of the run, and then the far ends of crossings.
  changes: Map<Cell, Change> = Map(),
  // The total of the changes' refunds.
  refund: Int = 0,
  // The cells that prevent removing.
  blockers: Map<Cell, Blocker> = Map(),
}

pub fn Removal.can_remove(self) -> Bool { @blockers.is_empty() }

// Works out what taking up the line that the run follows would do, whichever way that line flows.
pub fn Removal.new(board: Board, run: Run, network: Str) -> Removal {
  claim result.run == run and result.network == network
  claim result.refund == result.changes.values().sum(change => change.refund)
  claim every cell, change in result.changes { is_sound_change(board, network, cell, change) }
  claim stays_on_line(board, run, result.changes)
  claim every cell, change in result.changes { keeps_others(board, run, cell, change) }

  // The line is taken up, wherever the run isn't passing along one of the network's crossings.
  claim every stop: Stop {
    if board.has(run.start) and board.has(run.end) and run.has_stop(stop) {
      is_under_crossing(board, run, network, stop.cell)
        or is_taken_up(board, network, stop, result.changes.get(stop.cell))
    }
  }

  // An end that's off the board is blocked. Then nothing else is, and there are no changes.
  claim if not (board.has(run.start) and board.has(run.end)) {
    result.changes.is_empty() and are_off_board_ends(board, run, result.blockers)
  }

  // Otherwise the blockers are just the ends that are taken from between a new pair.
  claim every after: Board {
    if board.has(run.start) and board.has(run.end) and is_changed(board, result.changes, after) {
      every cell: Cell {
        result.blockers.get(cell)
          == if is_separator(board, after, cell) { some(Blocker.crossing) } else { none }
      }
    }
  }

  claim every after: Board {
    if result.can_remove() and is_changed(board, result.changes, after) {
      adds_no_connection(board, after)
    }
  }

  var removal = Removal { run, network, blockers: off_board_ends(board, run) }
  if not removal.can_remove() { return removal }

  removal.changes = changes_along(board, run, network)
  blocked = separators(board, network, removal.changes)
  for at, cell in blocked {
    invariant every other: Cell {
      removal.blockers.get(other)
        == if blocked[..at].has(other) { some(Blocker.crossing) } else { none }
    }

    removal.blockers[cell] = :crossing
  }

  for _, change in removal.changes { removal.refund += change.refund }
  removal
}

// Whether the cell is between the ends of one of the network's crossings, and one end is on the
// run.
spec fn is_under_crossing(board: Board, run: Run, network: Str, cell: Cell) -> Bool {
  any near: Cell {
    any far: Cell {
      run.covers(near)
        and board.piece_at(near)?.network == network
        and is_pair(board, near, far)
        and cell.is_between(near, far)
    }
  }
}

fn changes_along(board: Board, run: Run, network: Str) -> Map<Cell, Change> {
  claim every cell, change in result { is_sound_change(board, network, cell, change) }
  claim every cell, change in result { keeps_others(board, run, cell, change) }
  claim stays_on_line(board, run, result)
  claim every stop: Stop {
    if run.has_stop(stop) {
      is_under_crossing(board, run, network, stop.cell)
        or is_taken_up(board, network, stop, result.get(stop.cell))
    }
  }

  followed = followed_stops(board, run, network)
  var changes = Map<Cell, Change>(), far_ends = List<Stop>()
  for cell, stop in followed {
    invariant every at, done in followed {
      _rest.has(at) or is_taken_up(board, network, done, changes.get(at))
    }

    invariant every at, made in changes {
      followed.has(at)
        and not _rest.has(at)
        and is_sound_change(board, network, at, made)
        and keeps_others(board, run, at, made)
    }

    invariant every far in far_ends {
      not followed.has(far.cell) and is_far_stop(board, run, followed, changes, far)
    }

    change = change_at(board, network, stop) else continue
    changes[cell] = change

    // If the drag follows both ends of a crossing, each has lost its span's side already.
    if far_stop(board, cell, change) is some(far) and not followed.has(far.cell) {
      far_ends.push(far)
    }
  }

  for stop in far_ends {
    invariant every at, done in followed { is_taken_up(board, network, done, changes.get(at)) }
    invariant every at, made in changes {
      is_sound_change(board, network, at, made) and keeps_others(board, run, at, made)
    }

    invariant every far in far_ends { is_far_stop(board, run, followed, changes, far) }
    invariant every at, _ in changes {
      followed.has(at) or any far in far_ends { far.cell == at }
    }

    if change_at(board, network, stop) is some(change) {
      proof far_stop_keeps_others(board, run, stop)
      changes[stop.cell] = change
    }
  }

  changes
}

// Lists the run's stops by their cells, without those that a drag from either end would pass on one
// of the network's spans.
fn followed_stops(board: Board, run: Run, network: Str) -> Map<Cell, Stop> {
  claim every cell, stop in result { stop.cell == cell and run.has_stop(stop) }
  claim every cell: Cell {
    if run.covers(cell) {
      result.has(cell) or is_under_crossing(board, run, network, cell)
    }
  }

  stops = run.stops()
  forward = passed_stops(board, run, network, stops, is_backward: false)
  backward = passed_stops(board, run, network, stops, is_backward: true)
  var followed = Map<Cell, Stop>()
  for at, stop in stops {
    invariant every done in 0..at {
      followed.has(stops[done].cell) or is_under_crossing(board, run, network, stops[done].cell)
    }

    if not forward[at] and not backward[at] { followed[stop.cell] = stop }
  }

  prove every cell: Cell {
    if run.covers(cell) {
      followed.has(cell) or is_under_crossing(board, run, network, cell)
    }
  } by {
    cell_has_stop(run, stops, cell)
  }

  followed
}

// Says of each stop whether a drag in this direction passes it on one of the network's spans. An
// end that's passed leads nowhere.
fn passed_stops(
  board: Board,
  run: Run,
  network: Str,
  stops: [Stop],
  is_backward: Bool,
) -> List<Bool> {
  proved require every stop in stops { run.covers(stop.cell) }

  claim result.size == stops.size and every at, is_passed in result {
    if is_passed { is_under_crossing(board, run, network, stops[at].cell) }
  }

  var passed = List.filled(stops.size, false), crossing: (Cell, Cell)? = none
  for step in 0..stops.size {
    invariant if crossing is some((near, far)) {
      run.covers(near) and board.piece_at(near)?.network == network and is_pair(board, near, far)
    }

    at = if is_backward { stops.size - 1 - step } else { step }
    stop = stops[at]
    if crossing is some((near, far)) and stop.cell.is_between(near, far) {
      passed[at] = true
      continue
    }

    onward = if is_backward { stop.entry } else { stop.exit }
    if onward is some(side) and board.far_end(stop.cell, network, side) is some(far) {
      crossing = (stop.cell, far)
    }
  }

  passed
}

// If the change takes one end of a connected crossing, the other end loses its span's side, just as
// if a drag had come along the span and stopped there. This returns that stop.
fn far_stop(board: Board, cell: Cell, change: Change) -> Stop? {
  claim if result is some(far) and board.piece_at(cell) == change.removes {
    change.leaves?.span is none
      and is_pair(board, far.cell, cell)
      and far.exit is none
      and far.entry == board.piece_at(far.cell)?.span?.side
  }

  span = try change.taken_span()
  Stop { cell: try board.partner(cell), entry: span.side.opposite(), exit: none }
}

// `stale` means that the same removal would now be previewed differently.
pub type RemovalError = blocked | stale

RemovalError is Shown {
  fn text(self) -> Text {
    match self {
      :blocked => "something prevents removing this line"
      :stale => "this preview no longer matches the board"
    }
  }
}

// Makes the changes, and returns the refund. If it fails, nothing has changed.
pub fn Removal.commit(self, edit board: Board) -> Int fails RemovalError {
  // A line that only crosses the drag still runs through that cell.
  claim if succeeds and @run.start != @run.end { keeps_crossers(old board, @run, board) }

  // No two pieces are connected that weren't before.
  claim adds_no_connection(old board, board)

  // The board gets exactly the changes, and the refund is the one that was shown.
  claim if succeeds { result == @refund and is_changed(old board, @changes, board) }
  claim every cell: Cell { board.obstacle_at(cell) == (old board).obstacle_at(cell) }
  claim board.catalog == (old board).catalog

  // Only the network's pieces change, and each new one is from the catalog.
  claim if succeeds {
    every cell, change in @changes { is_sound_change(old board, @network, cell, change) }
  }

  // The refund is exactly what the board has lost, so removing makes no money.
  claim if succeeds { result == (old board).worth() - board.worth() }

  // An up-to-date preview with no blockers is always carried out, and a refusal changes nothing.
  claim succeeds == (@can_remove() and Removal(old board, @run, @network) == self)
  claim if fails { identical(board, old board) }

  // As in laying, no preview is trusted: it may be old, edited or another board's.
  current = Removal(board, @run, @network)
  if current != self { fail :stale }
  if not current.can_remove() { fail :blocked }

  for cell, change in current.changes {
    invariant board.catalog == (old board).catalog
    invariant board.worth() - _rest.entry_list().sum(each => each.value.refund)
      == (old board).worth() - current.refund

    invariant every other: Cell {
      board.obstacle_at(other) == (old board).obstacle_at(other)
        and board.piece_at(other)
          == if current.changes.get(other) is some(made) and not _rest.has(other) {
            made.leaves
          } else {
            (old board).piece_at(other)
          }
    }

    if change.leaves is some(piece) {
      board.place(cell, piece) catch _ { panic("what's left is a catalog piece, on the board") }
    } else {
      board.clear(cell)
    }
  }

  prove if @run.start != @run.end { keeps_crossers(old board, @run, board) } by {
    crossers_survive(old board, @run, @network, current.changes, board)
  }

  current.refund
}
