// A drag may start or stop partway along a crossing that's already there. That part of it is
// complete, and isn't a request to build on the ground below.

import ./board { Board }
import ./grid { Cell, Run, Side }

// Shortens the run to the end of any such crossing that it passes through.
internal fn trim(board: Board, network: Str, run: Run) -> Run {
  claim if board.piece_at(run.start)?.network == network
      and board.piece_at(run.end)?.network == network {
    result == run
  }

  var trimmed = run
  if board.piece_at(run.start)?.network != network {
    for stop in run.stops() {
      if stop.entry is some(side)
          and far_end(board, network, stop.cell, side) is some(takeoff)
          and run.start.is_between(takeoff, stop.cell)
          and flows(board, takeoff, stop.cell) {
        trimmed.start = stop.cell
        break
      }
    }
  }

  if board.piece_at(run.end)?.network != network {
    for stop in trimmed.stops() {
      if stop.exit is some(side)
          and far_end(board, network, stop.cell, side) is some(landing)
          and run.end.is_between(stop.cell, landing)
          and flows(board, stop.cell, landing) {
        trimmed.end = stop.cell
        break
      }
    }
  }

  trimmed
}

// Returns where a crossing of the network leads from this side of the cell.
fn far_end(board: Board, network: Str, cell: Cell, side: Side) -> Cell? {
  piece = try board.piece_at(cell)
  if piece.network == network and piece.spans_toward(side) { board.partner(cell) } else { none }
}

// Whether a pair can be passed in this direction.
fn flows(board: Board, takeoff: Cell, landing: Cell) -> Bool {
  board.piece_at(takeoff) is some(near)
    and board.piece_at(landing) is some(far)
    and near.span is some(span)
    and near.opening(span.side).gives_out
    and far.opening(span.side.opposite()).takes_in
}
