// Says what a route has to be like for its pieces to make a path.

import ../board { Board }
import ../fit { Need }
import ../grid { Cell, Run, distance_toward }
import ../piece { Piece }
import ./complete { is_path, leads }
import ./connections { is_clear, is_connected, is_outside_pairs }

// Whether the needs go along the run from its start to its end, and skip only what they span.
pub spec fn is_plan(board: Board, network: Str, run: Run, needs: [Need]) -> Bool {
  opaque

  needs.size > 0
    and needs[0].stop.cell == run.start
    and needs[needs.size - 1].stop.cell == run.end
    and is_chain(board, network, run, needs)
}

pub spec fn is_chain(board: Board, network: Str, run: Run, needs: [Need]) -> Bool {
  (every need in needs { run.covers(need.stop.cell) })
    and (every at in 1..needs.size { is_step(board, network, needs[at - 1], needs[at]) })
    and every later in 0..needs.size {
      every at in 0..later {
        run.position(needs[at].stop.cell) < run.position(needs[later].stop.cell)
      }
    }
}

// Whether any two pieces that met these needs would be connected.
pub spec fn is_step(board: Board, network: Str, from: Need, to: Need) -> Bool {
  opaque

  side = from.stop.exit else return false
  length = distance_toward(from.stop.cell, side, to.stop.cell)
  to.stop.entry == side.opposite()
    and if from.span is some(span) and span.side == side {
      to.span == span.reversed()
        and 1 <= length <= span.reach + 1
        and is_clear(board, from.stop.cell, network, span, length)
    } else {
      length == 1 and to.span?.side != side.opposite()
    }
}

// Whether the piece lets the run in and out, and leaves the ground just where it's asked to.
pub spec fn meets_need(piece: Piece, network: Str, need: Need) -> Bool {
  piece.network == network
    and (if need.stop.entry is some(side) { piece.opening(side).takes_in })
    and (if need.stop.exit is some(side) { piece.opening(side).gives_out })
    and if need.span is none {
      if piece.span is some(span) { need.stop.entry != span.side and need.stop.exit != span.side }
    } else {
      piece.span == need.span
    }
}

pub spec fn is_met(board: Board, network: Str, need: Need) -> Bool {
  board.piece_at(need.stop.cell) is some(piece) and meets_need(piece, network, need)
}

pub spec fn all_met(board: Board, network: Str, needs: [Need]) -> Bool {
  every need in needs { is_met(board, network, need) }
}

// Whether the need can be met without taking a span away, cutting a line or splitting a pair.
pub spec fn cuts_nothing(board: Board, network: Str, need: Need) -> Bool {
  opaque

  cell = need.stop.cell
  if need.span is some(span) {
    (board.piece_at(cell) is some(piece) and piece.network == network and piece.span == span)
      or (is_outside_pairs(board, cell, network, span)
        and every to: Cell { not is_connected(board, cell, span.side, to) })
  } else {
    if board.piece_at(cell)?.span is some(own) { need.stop.exit != own.side }
  }
}

pub spec fn has_need(needs: [Need], cell: Cell) -> Bool {
  any need in needs { need.stop.cell == cell }
}

// A plan leads from end to end once its needs are met, as long as nothing else has changed.
pub proof fn met_plan_is_path(before: Board, after: Board, network: Str, run: Run, needs: [Need]) {
  require is_plan(before, network, run, needs), every need in needs { is_met(after, network, need) }
  require every cell: Cell {
    has_need(needs, cell) or after.piece_at(cell) == before.piece_at(cell)
  }

  claim is_path(after, network, run, needs.map(need => need.stop.cell))

  prove every at in 1..needs.size {
    leads(after, network, needs[at - 1].stop.cell, needs[at].stop.cell)
  } by {
    met_step_leads(before, after, network, run, needs[at - 1], needs[at])
  }
}

proof fn met_step_leads(
  before: Board,
  after: Board,
  network: Str,
  run: Run,
  near: Need,
  far: Need,
) {
  spec from = near.stop.cell
  spec to = far.stop.cell

  require run.covers(from), run.covers(to), run.position(from) < run.position(to)
  require is_step(before, network, near, far),
    is_met(after, network, near),
    is_met(after, network, far)
  require every cell: Cell {
    if run.position(from) < run.position(cell) < run.position(to) {
      after.piece_at(cell) == before.piece_at(cell)
    }
  }

  claim leads(after, network, from, to)
}
