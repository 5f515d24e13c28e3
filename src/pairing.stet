// Finds where a removal would let two ends pair up, by taking the ends that kept them apart.

part proofs/pairing

import ./board { Board }
import ./grid { Cell, Side, distance_toward }
import ./leftover { Change, is_changed, is_sound_change }
import ./piece { Piece, Span }
import ./spec/connections { adds_no_connection, ends_span, is_clear, is_connected }

// Whether two ends are a connected pair on the second board, and the cell between them had an end
// of their kind on the first.
internal spec fn separated(before: Board, after: Board, from: Cell, to: Cell, cell: Cell) -> Bool {
  after.piece_at(from) is some(near)
    and near.span is some(span)
    and is_connected(after, from, span.side, to)
    and 0 < distance_toward(from, span.side, cell) < distance_toward(from, span.side, to)
    and ends_span(before, cell, near.network, span)
}

internal spec fn is_separator(before: Board, after: Board, cell: Cell) -> Bool {
  any from: Cell {
    any to: Cell { separated(before, after, from, to, cell) }
  }
}

// Lists the ends that the changes take from between two others, which would then be a connected
// pair. A row of such ends is only walked from the ends that stay, so a long one is quick.
// A cell may be listed more than once.
internal fn separators(board: Board, network: Str, changes: Map<Cell, Change>) -> List<Cell> {
  proved require every cell, change in changes { is_sound_change(board, network, cell, change) }

  claim every after: Board {
    if is_changed(board, changes, after) {
      every cell: Cell { result.has(cell) == is_separator(board, after, cell) }
    }
  }

  claim every after: Board {
    if is_changed(board, changes, after) and result.is_empty() { adds_no_connection(board, after) }
  }

  var found = List<Cell>()
  for cell, change in changes {
    invariant every first, made in changes {
      _rest.has(first) or has_rows(board, network, changes, first, made, found)
    }

    span = change.taken_span() else continue
    found.extend(row_starting_at(board, network, changes, cell, span))
    found.extend(row_starting_at(board, network, changes, cell, span.reversed()))
  }

  prove every after: Board {
    if is_changed(board, changes, after) {
      (every cell: Cell { found.has(cell) == is_separator(board, after, cell) })
        and if found.is_empty() { adds_no_connection(board, after) }
    }
  } by {
    rows_are_all(board, network, changes, after, found)
  }

  found
}

// Lists the separators that an end with this span would pass, if the first of them is in this cell.
fn row_starting_at(
  board: Board,
  network: Str,
  changes: Map<Cell, Change>,
  first: Cell,
  span: Span,
) -> List<Cell> {
  proved require every cell, change in changes { is_sound_change(board, network, cell, change) }

  claim are_separators(board, changes, result)
  claim has_row(board, network, changes, first, span, result)

  from = board.next_span_end(first, network, span.reversed())
  prove every after: Board {
    every start: Cell {
      every to: Cell {
        if is_changed(board, changes, after)
            and was_first(board, after, network, span, start, to, first) {
          from == start
        }
      }
    }
  }

  separators_from(board, network, changes, from else return [])
}

// Lists the ends that are taken from between the one that's left here and its new partner.
fn separators_from(
  board: Board,
  network: Str,
  changes: Map<Cell, Change>,
  from: Cell,
) -> List<Cell> {
  proved require every cell, change in changes { is_sound_change(board, network, cell, change) }

  claim are_separators(board, changes, result)
  claim every after: Board {
    every to: Cell {
      every cell: Cell {
        if is_changed(board, changes, after) and separated(board, after, from, to, cell) {
          result.has(cell)
        }
      }
    }
  }

  near = piece_after(board, changes, from) else return []
  span = near.span else return []
  var taken = List<Cell>(), cell = from
  loop {
    decreases board.width + board.height - distance_toward(from, span.side, cell)
    invariant board.has(cell) and (cell == from or distance_toward(from, span.side, cell) > 0)
    invariant every other: Cell {
      taken.has(other)
        == (0 < distance_toward(from, span.side, other) <= distance_toward(from, span.side, cell)
          and ends_span(board, other, near.network, span))
    }

    invariant every other in taken {
      changes.get(other) is some(change) and change.leaves?.span is none
    }

    cell = board.next_span_end(cell, near.network, span) else return []
    if piece_after(board, changes, cell) is some(far) and far.span is not none {
      back = span.side.opposite()
      is_pair = far.spans_toward(back)
        and near.opening(span.side).meets(far.opening(back))
        and from.distance_to(cell) <= span.reach + 1
      if not is_pair { return [] }
      proof pair_has_separators(board, changes, from, cell, taken)
      return taken
    }

    taken.push(cell)
  }
}

fn piece_after(board: Board, changes: Map<Cell, Change>, cell: Cell) -> Piece? {
  if changes.get(cell) is some(change) { change.leaves } else { board.piece_at(cell) }
}
