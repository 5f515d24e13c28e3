// Says what joining open ends may change.

import ../board { Board }
import ../fit { Fit }
import ../grid { Cell, Side, distance_toward }
import ../piece { Piece }
import ./connections { is_connected }

// Whether the piece would connect to a neighbor that this cell isn't connected to yet, and neither
// it nor the piece that it replaces is the end of a crossing.
pub spec fn is_joiner(board: Board, cell: Cell, piece: Piece) -> Bool {
  piece.span is none and board.piece_at(cell)?.span is none and any side: Side {
    any to: Cell {
      distance_toward(cell, side, to) == 1
        and board.piece_at(to) is some(neighbor)
        and neighbor.network == piece.network
        and piece.opening(side).meets(neighbor.opening(side.opposite()))
        and not neighbor.spans_toward(side.opposite())
        and not is_connected(board, cell, side, to)
    }
  }
}

// Whether joining may put the second choice in place of the first.
pub spec fn is_joined_fit(board: Board, cell: Cell, off: Fit, on: Fit) -> Bool {
  off is not :blocked(_)
    and (if off is :lay(before) { board.catalog.get(before)?.span is none })
    and on is :lay(index)
    and board.catalog.get(index) is some(piece)
    and is_joiner(board, cell, piece)
}
