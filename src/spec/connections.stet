// Says what a connection is, and which changes leave every one intact.

import ../board { Board }
import ../grid { Cell, Side, distance_toward }
import ../piece { Piece, Span }

// Whether the piece at `from` is connected, by this side, to the piece at `to`.
pub spec fn is_connected(board: Board, from: Cell, side: Side, to: Cell) -> Bool {
  board.piece_at(from) is some(near) and would_connect(board, near, from, side, to)
}

// The same, if this piece stood at `from`.
pub spec fn would_connect(board: Board, near: Piece, from: Cell, side: Side, to: Cell) -> Bool {
  far = board.piece_at(to) else return false
  back = side.opposite()
  near.network == far.network
    and near.opening(side).meets(far.opening(back))
    and if near.span is some(span) and span.side == side {
      far.span == span.reversed()
        and 1 <= distance_toward(from, side, to) <= span.reach + 1
        and is_clear(board, from, near.network, span, distance_toward(from, side, to))
    } else {
      distance_toward(from, side, to) == 1 and not far.spans_toward(back)
    }
}

// Whether nothing would end a span from this cell before it had gone `length` cells.
pub spec fn is_clear(board: Board, from: Cell, network: Str, span: Span, length: Int) -> Bool {
  every cell: Cell {
    if 0 < distance_toward(from, span.side, cell) < length {
      not ends_span(board, cell, network, span)
    }
  }
}

// This doesn't call the code's `stops_span`, so that a slip there can't change what's claimed.
pub spec fn ends_span(board: Board, cell: Cell, network: Str, span: Span) -> Bool {
  board.piece_at(cell) is some(piece)
    and piece.network == network
    and (piece.span == span or piece.span == span.reversed())
}

// Whether no connected pair of this kind has the cell between its ends.
pub spec fn is_outside_pairs(board: Board, cell: Cell, network: Str, span: Span) -> Bool {
  every from: Cell {
    every side: Side {
      every to: Cell {
        if is_connected(board, from, side, to) and ends_span(board, from, network, span) {
          not (0 < distance_toward(from, side, cell) < distance_toward(from, side, to))
        }
      }
    }
  }
}

// Whether putting the piece in this cell harms nothing. Any number of such changes can be made
// together, so each is judged on the board as it was before them all.
pub spec fn is_harmless(board: Board, cell: Cell, piece: Piece) -> Bool {
  board.obstacle_at(cell) is none
    and (if board.piece_at(cell) is some(before) { can_replace(board, cell, before, piece) })
    and if piece.span is some(span) and board.piece_at(cell)?.span != span {
      is_outside_pairs(board, cell, piece.network, span)
    }
}

spec fn can_replace(board: Board, cell: Cell, before: Piece, after: Piece) -> Bool {
  before.network == after.network
    and not before.is_fixed
    and (before.span is none or after.span == before.span)
    and every side: Side {
      every to: Cell {
        if is_connected(board, cell, side, to) {
          after.opening(side) == before.opening(side)
            and after.spans_toward(side) == before.spans_toward(side)
        }
      }
    }
}

// Whether every connection on one board is also on the other, and flows the same way.
pub spec fn keeps_connections(before: Board, after: Board) -> Bool {
  every from: Cell {
    every side: Side {
      every to: Cell {
        if is_connected(before, from, side, to) {
          is_connected(after, from, side, to)
            and after.piece_at(from)?.opening(side) == before.piece_at(from)?.opening(side)
        }
      }
    }
  }
}

// Whether every connection on the second board was also on the first.
pub spec fn adds_no_connection(before: Board, after: Board) -> Bool {
  every from: Cell {
    every side: Side {
      every to: Cell {
        if is_connected(after, from, side, to) { is_connected(before, from, side, to) }
      }
    }
  }
}

pub proof fn harmless_changes_keep_connections(before: Board, after: Board) {
  require every cell: Cell { is_kept_or_harmless(before, after, cell) }

  claim keeps_connections(before, after)

  prove every from: Cell {
    every side: Side {
      every to: Cell {
        if is_connected(before, from, side, to) {
          is_connected(after, from, side, to)
            and after.piece_at(from)?.opening(side) == before.piece_at(from)?.opening(side)
        }
      }
    }
  } by {
    connection_survives(before, after, from, side, to)
  }
}

pub spec fn is_kept_or_harmless(before: Board, after: Board, cell: Cell) -> Bool {
  after.piece_at(cell) == before.piece_at(cell)
    or (after.piece_at(cell) is some(piece) and is_harmless(before, cell, piece))
}

proof fn connection_survives(before: Board, after: Board, from: Cell, side: Side, to: Cell) {
  require every cell: Cell { is_kept_or_harmless(before, after, cell) }
  require is_connected(before, from, side, to)

  claim is_connected(after, from, side, to)
  claim after.piece_at(from)?.opening(side) == before.piece_at(from)?.opening(side)

  connection_is_mutual(before, from, side, to)
  if before.piece_at(from) is some(near) and near.span is some(span) and span.side == side {
    prove every cell: Cell {
      if 0 < distance_toward(from, side, cell) < distance_toward(from, side, to) {
        not ends_span(after, cell, near.network, span)
      }
    } by {
      // Nothing between the ends stopped the span before, and a harmless piece there can't now.
      prove is_kept_or_harmless(before, after, cell)
    }
  }
}

pub proof fn connection_is_mutual(board: Board, from: Cell, side: Side, to: Cell) {
  require is_connected(board, from, side, to)

  claim is_connected(board, to, side.opposite(), from)
}
