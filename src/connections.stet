// Says what a connection is, and which changes leave every one intact. This is only used by claims.

import ./board { Board }
import ./grid { Cell, Side }
import ./piece { Piece, Span }

// How many cells lie from `from` to `to` in this direction. It's less than 1 if `to` isn't that
// way.
pub spec fn distance(from: Cell, side: Side, to: Cell) -> Int {
  match side {
    :north => if to.x == from.x { from.y - to.y } else { 0 }
    :south => if to.x == from.x { to.y - from.y } else { 0 }
    :west => if to.y == from.y { from.x - to.x } else { 0 }
    :east => if to.y == from.y { to.x - from.x } else { 0 }
  }
}

// Whether the piece at `from` is connected, by this side, to the piece at `to`.
pub spec fn is_connected(board: Board, from: Cell, side: Side, to: Cell) -> Bool {
  near = board.piece_at(from) else return false
  far = board.piece_at(to) else return false
  back = side.opposite()
  near.network == far.network
    and near.opening(side).meets(far.opening(back))
    and if near.span is some(span) and span.side == side {
      far.span == span.reversed()
        and 1 <= distance(from, side, to) <= span.reach + 1
        and is_clear(board, from, near.network, span, distance(from, side, to))
    } else {
      distance(from, side, to) == 1 and not far.spans_toward(back)
    }
}

// Whether nothing would end a span from this cell before it had gone `length` cells.
pub spec fn is_clear(board: Board, from: Cell, network: Str, span: Span, length: Int) -> Bool {
  every cell: Cell {
    if 0 < distance(from, span.side, cell) < length { not ends_span(board, cell, network, span) }
  }
}

pub spec fn ends_span(board: Board, cell: Cell, network: Str, span: Span) -> Bool {
  board.piece_at(cell) is some(piece) and piece.stops_span(network, span)
}
