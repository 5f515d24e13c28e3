// What can prevent laying or removing a run.

import ./board { Board }
import ./grid { Cell, Run }

// Why a cell prevents laying or removing.
pub table Blocker | message: Str {
  off_board       | "is off the board"
  obstacle        | "has an obstacle"
  other_network   | "has a piece of another network"
  wrong_way       | "flows the other way"
  crossing        | "has a crossing that the run can't follow"
  no_piece        | "needs a piece that the catalog doesn't have"
}

// Whether the blocker fits what the cell holds. This doesn't tell the last three kinds apart.
internal spec fn is_cause(board: Board, network: Str, cell: Cell, blocker: Blocker) -> Bool {
  opaque

  (blocker == :off_board) != board.has(cell)
    and (blocker == :obstacle) == (board.obstacle_at(cell) is not none)
    and (blocker == :other_network)
      == (board.piece_at(cell) is some(piece) and piece.network != network)
}

// Blocks each end of the run that's off the board. If there's one, a preview shows nothing else.
internal fn off_board_ends(board: Board, run: Run) -> Map<Cell, Blocker> {
  claim are_off_board_ends(board, run, result)
  claim result.is_empty() == (board.has(run.start) and board.has(run.end))

  var blockers = Map<Cell, Blocker>()
  if not board.has(run.start) { blockers[run.start] = :off_board }
  if not board.has(run.end) { blockers[run.end] = :off_board }
  blockers
}

// Whether each end that's off the board is blocked for that reason, and nothing else is blocked.
internal spec fn are_off_board_ends(board: Board, run: Run, blockers: Map<Cell, Blocker>) -> Bool {
  every cell: Cell {
    blockers.get(cell)
      == if (cell == run.start or cell == run.end) and not board.has(cell) {
        some(Blocker.off_board)
      } else {
        none
      }
  }
}
