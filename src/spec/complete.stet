// Says what it means for a run to be complete.

import ../board { Board }
import ../grid { Cell, Run, Side, Stop, distance_toward, next_stop_is_adjacent }
import ./connections { connection_is_mutual, is_connected, keeps_connections }

// Whether the network leads along the run from end to end, in the direction that it was dragged.
pub spec fn is_complete(board: Board, network: Str, run: Run) -> Bool {
  opaque

  any reading: Run {
    is_reading(board, network, run, reading) and has_path(board, network, reading)
  }
}

// Whether it does so from the run's very first cell to its very last.
pub spec fn has_path(board: Board, network: Str, run: Run) -> Bool {
  opaque

  any path: List<Cell> { is_path(board, network, run, path) }
}

// Whether these cells hold the network's pieces, and each leads to the next, from the run's start
// to its end.
pub spec fn is_path(board: Board, network: Str, run: Run, path: [Cell]) -> Bool {
  opaque

  path.size > 0
    and path[0] == run.start
    and path[path.size - 1] == run.end
    and (every cell in path {
      run.covers(cell) and board.piece_at(cell)?.network == network
    })
    and every at in 1..path.size {
      run.position(path[at - 1]) < run.position(path[at])
        and leads(board, network, path[at - 1], path[at])
    }
}

// Whether the reading is the whole run, less any stretch at either end that lies along a crossing.
pub spec fn is_reading(board: Board, network: Str, run: Run, reading: Run) -> Bool {
  opaque

  reading.bend == run.bend
    and run.covers(reading.start)
    and run.covers(reading.end)
    and run.position(reading.start) <= run.position(reading.end)
    and (reading.start == run.start or any takeoff: Cell {
      leads_past(board, network, takeoff, run.start, reading.start)
    })
    and (reading.end == run.end
      or any landing: Cell { leads_past(board, network, reading.end, run.end, landing) })
}

// Whether a crossing leads past the cell, and the network has no piece of its own there.
pub spec fn leads_past(
  board: Board,
  network: Str,
  takeoff: Cell,
  cell: Cell,
  landing: Cell,
) -> Bool {
  opaque

  side = direction(takeoff, landing)
  leads(board, network, takeoff, landing)
    and 0 < distance_toward(takeoff, side, cell) < distance_toward(takeoff, side, landing)
    and board.piece_at(cell)?.network != network
}

// Whether two of the network's pieces are connected, and something can flow from the first to the
// second.
pub spec fn leads(board: Board, network: Str, from: Cell, to: Cell) -> Bool {
  opaque

  near = board.piece_at(from) else return false
  far = board.piece_at(to) else return false
  side = direction(from, to)
  near.network == network
    and is_connected(board, from, side, to)
    and near.opening(side) is :outlet | :two_way
    and far.opening(side.opposite()) is :inlet | :two_way
}

// Whether a piece of the network is already there, and lets the run in and out on the ground.
pub spec fn is_laid(board: Board, network: Str, stop: Stop) -> Bool {
  board.piece_at(stop.cell) is some(piece)
    and piece.network == network
    and (if stop.entry is some(side) { piece.ground_opening(side).takes_in })
    and (if stop.exit is some(side) { piece.ground_opening(side).gives_out })
}

// The side of `from` that faces a cell in its row or column.
pub spec fn direction(from: Cell, to: Cell) -> Side {
  if to.y < from.y {
    :north
  } else if to.y > from.y {
    :south
  } else if to.x < from.x {
    :west
  } else {
    :east
  }
}

// Any run whose every cell lets it through on the ground is complete, and so costs nothing.
pub proof fn laid_run_is_complete(board: Board, network: Str, run: Run, stops: [Stop]) {
  require run.has_stops(stops), stops.size <= 1 << 48
  require every stop in stops { is_laid(board, network, stop) }

  claim is_complete(board, network, run)

  prove every at in 1..stops.size { leads(board, network, stops[at - 1].cell, stops[at].cell) } by {
    // Each stop is next to the one before, so their pieces meet on the ground.
    next_stop_is_adjacent(run, stops, at)
  }

  prove is_path(board, network, run, stops.map(stop => stop.cell))
}

pub proof fn reading_survives(before: Board, after: Board, network: Str, run: Run, reading: Run) {
  require is_reading(before, network, run, reading), keeps_connections(before, after)
  require every cell: Cell {
    reading.covers(cell) or after.piece_at(cell) == before.piece_at(cell)
  }

  claim is_reading(after, network, run, reading)

  prove every from: Cell {
    every cell: Cell {
      every to: Cell {
        if leads_past(before, network, from, cell, to) and not reading.covers(cell) {
          leads_past(after, network, from, cell, to)
        }
      }
    }
  } by {
    connection_is_mutual(before, from, direction(from, to), to)
  }
}
