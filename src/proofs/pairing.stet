// Shows that a removal can only make a connection by taking a separator, and that each is found.

part of pairing

spec fn are_separators(board: Board, changes: Map<Cell, Change>, found: [Cell]) -> Bool {
  every after: Board {
    every cell: Cell {
      if is_changed(board, changes, after) and found.has(cell) { is_separator(board, after, cell) }
    }
  }
}

// Whether the cell had the nearest of the ends that separated a pair, whose first end has this
// span.
spec fn was_first(
  before: Board,
  after: Board,
  network: Str,
  span: Span,
  from: Cell,
  to: Cell,
  cell: Cell,
) -> Bool {
  separated(before, after, from, to, cell)
    and after.piece_at(from)?.network == network
    and after.piece_at(from)?.span == span
    and is_clear(before, from, network, span, distance_toward(from, span.side, cell))
}

// Whether the row of separators that begins with this cell, and goes the span's way, has been
// found.
spec fn has_row(
  board: Board,
  network: Str,
  changes: Map<Cell, Change>,
  first: Cell,
  span: Span,
  found: [Cell],
) -> Bool {
  every after: Board {
    every from: Cell {
      every to: Cell {
        every cell: Cell {
          if is_changed(board, changes, after)
              and was_first(board, after, network, span, from, to, first)
              and separated(board, after, from, to, cell) {
            found.has(cell)
          }
        }
      }
    }
  }
}

spec fn has_rows(
  board: Board,
  network: Str,
  changes: Map<Cell, Change>,
  first: Cell,
  change: Change,
  found: [Cell],
) -> Bool {
  if change.taken_span() is some(span) {
    has_row(board, network, changes, first, span, found)
      and has_row(board, network, changes, first, span.reversed(), found)
  }
}

proof fn pair_has_separators(
  board: Board,
  changes: Map<Cell, Change>,
  from: Cell,
  to: Cell,
  taken: [Cell],
) {
  require every after: Board {
    every cell: Cell {
      if is_changed(board, changes, after) and taken.has(cell) {
        separated(board, after, from, to, cell)
      }
    }
  }

  claim are_separators(board, changes, taken)
}

proof fn rows_are_all(
  board: Board,
  network: Str,
  changes: Map<Cell, Change>,
  after: Board,
  found: [Cell],
) {
  require every cell, change in changes { is_sound_change(board, network, cell, change) }
  require is_changed(board, changes, after), are_separators(board, changes, found)
  require every first, change in changes { has_rows(board, network, changes, first, change, found) }

  claim every cell: Cell { found.has(cell) == is_separator(board, after, cell) }
  claim if found.is_empty() { adds_no_connection(board, after) }

  prove every from: Cell {
    every to: Cell {
      every cell: Cell {
        if separated(board, after, from, to, cell) { found.has(cell) }
      }
    }
  } by {
    row_is_found(board, network, changes, after, found, from, to, cell, cell)
  }

  prove every from: Cell {
    every side: Side {
      every to: Cell {
        if found.is_empty() and is_connected(after, from, side, to) {
          is_connected(board, from, side, to)
        }
      }
    }
  } by {
    unseparated_pair_was_connected(board, network, changes, after, from, side, to)
  }
}

// This goes back from one separator, `probe`, to the first in its row.
proof fn row_is_found(
  board: Board,
  network: Str,
  changes: Map<Cell, Change>,
  after: Board,
  found: [Cell],
  from: Cell,
  to: Cell,
  cell: Cell,
  probe: Cell,
) {
  require every at, change in changes { is_sound_change(board, network, at, change) }
  require every first, change in changes { has_rows(board, network, changes, first, change, found) }
  require is_changed(board, changes, after)
  require separated(board, after, from, to, cell), separated(board, after, from, to, probe)

  claim found.has(cell)

  decreases (probe.x - from.x).abs() + (probe.y - from.y).abs()

  span = after.piece_at(from)?.span else return
  prove has_row(board, network, changes, probe, span, found)
  prove every nearer: Cell {
    if 0 < distance_toward(from, span.side, nearer) < distance_toward(from, span.side, probe)
        and ends_span(board, nearer, network, span) {
      found.has(cell)
    }
  } by {
    row_is_found(board, network, changes, after, found, from, to, cell, nearer)
  }
}

proof fn unseparated_pair_was_connected(
  board: Board,
  network: Str,
  changes: Map<Cell, Change>,
  after: Board,
  from: Cell,
  side: Side,
  to: Cell,
) {
  require every cell, change in changes { is_sound_change(board, network, cell, change) }
  require is_changed(board, changes, after), is_connected(after, from, side, to)
  require every cell: Cell { not separated(board, after, from, to, cell) }

  claim is_connected(board, from, side, to)
}
