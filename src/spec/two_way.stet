// Says that a two-way run makes no one-way link to a two-way opening.

import ../board { Board }
import ../fit { Need }
import ../grid { Cell, Run, Side, Stop, distance_toward }
import ../piece { Piece }
import ./connections { is_connected, would_connect }
import ./plans { has_need, is_plan, is_step }

// A run is two-way unless it's asked not to be, or its network has no two-way pieces to lay.
pub spec fn is_two_way_run(catalog: [Piece], network: Str, is_one_way: Bool) -> Bool {
  not is_one_way and any piece in catalog {
    piece.network == network
      and not piece.is_fixed
      and any side: Side { piece.opening(side) == :two_way }
  }
}

// Whether each side that meets a two-way opening on the second board is two-way too, or else is as
// it was on the first.
pub spec fn narrows_nothing(before: Board, after: Board) -> Bool {
  opaque

  every from: Cell {
    every side: Side {
      every to: Cell {
        if is_connected(after, from, side, to)
            and after.piece_at(to)?.opening(side.opposite()) == :two_way {
          opening = after.piece_at(from)?.opening(side)
          opening == :two_way or opening == before.piece_at(from)?.opening(side)
        }
      }
    }
  }
}

// Whether each one-way side that the piece would add is off the run, and meets no two-way opening.
pub spec fn opens_fairly(board: Board, stop: Stop, piece: Piece) -> Bool {
  opaque

  every side: Side {
    opening = piece.opening(side)
    if opening is :inlet | :outlet and board.piece_at(stop.cell)?.opening(side) != opening {
      not stop.has_side(side) and every to: Cell {
        if would_connect(board, piece, stop.cell, side, to) {
          board.piece_at(to)?.opening(side.opposite()) != :two_way
        }
      }
    }
  }
}

pub proof fn fair_plan_narrows_nothing(
  before: Board,
  after: Board,
  network: Str,
  run: Run,
  needs: [Need],
) {
  require is_plan(before, network, run, needs)
  require every cell: Cell {
    has_need(needs, cell) or after.piece_at(cell) == before.piece_at(cell)
  }

  require every need in needs {
    after.piece_at(need.stop.cell) == before.piece_at(need.stop.cell)
      or (after.piece_at(need.stop.cell) is some(piece) and opens_fairly(before, need.stop, piece))
  }

  claim narrows_nothing(before, after)

  // Nothing changes in line with a spare side, so that meets what it would have met before.
  prove every at in 0..needs.size {
    every side: Side {
      every cell: Cell {
        if distance_toward(needs[at].stop.cell, side, cell) > 0
            and not needs[at].stop.has_side(side) {
          after.piece_at(cell) == before.piece_at(cell)
        }
      }
    }
  } by {
    spare_side_faces_no_need(before, network, run, needs, at, side, cell)
  }
}

proof fn spare_side_faces_no_need(
  board: Board,
  network: Str,
  run: Run,
  needs: [Need],
  at: Int,
  side: Side,
  cell: Cell,
) {
  require is_plan(board, network, run, needs), 0 <= at < needs.size
  require distance_toward(needs[at].stop.cell, side, cell) > 0, not needs[at].stop.has_side(side)

  claim not has_need(needs, cell)

  prove if at > 0 { is_step(board, network, needs[at - 1], needs[at]) }
  prove if at + 1 < needs.size { is_step(board, network, needs[at], needs[at + 1]) }
}
