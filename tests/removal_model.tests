// A slow, plain version of "Removing" in NOTES.md. It only asks the package what a cell holds, so
// keep it apart from the code, however alike they look.

import random
import track { Board, Cell, Change, Piece, Removal, Run, Side, Span }
import ./generators {
  board_of_crossings, busy_board, lane_of_ends, long_run, networks, pick, random_removal,
}
import ./links { destination, links }

// Returns the cell that's connected to this one by this side, whichever way it flows.
pub fn linked_to(board: Board, cell: Cell, side: Side) -> Cell? {
  destination(board, cell, side) else board.occupied_cells()
    .first_where(from => destination(board, from, side.opposite()) == cell)
}

fn other_end(board: Board, cell: Cell) -> Cell? {
  linked_to(board, cell, (try board.piece_at(cell)?.span).side)
}

fn cells_between(from: Cell, to: Cell) -> List<Cell> {
  Run { start: from, end: to }.stops().map(stop => stop.cell).filter(at => at != from and at != to)
}

fn open_sides(piece: Piece) -> List<Side> {
  Side.all.filter(side => piece.opening(side) != :closed)
}

fn span_on(piece: Piece, side: Side) -> Span? {
  if piece.span?.side == side { piece.span } else { none }
}

// Returns the piece that's in the cell once it has lost these sides, which may be the old one.
fn left_in(board: Board, network: Str, cell: Cell, lost: [Side]) -> Piece? {
  before = try board.piece_at(cell)
  if before.network != network or before.is_fixed { return before }
  if lost.size == 4 { return none }

  kept = open_sides(before).filter(side => not lost.has(side))
  if kept == open_sides(before) { return before }
  others = kept.filter(side => linked_to(board, cell, side) is not none)
  if others.is_empty() { return none }

  var fits = board.catalog.filter(piece => piece.network == network and not piece.is_fixed)
  fits.retain(piece => piece.price <= before.price)
  fits.retain(piece => others.all(side => open_sides(piece).has(side)))
  fits.retain(piece => open_sides(piece).all(side => {
    kept.has(side)
      and piece.opening(side) == before.opening(side)
      and span_on(piece, side) == span_on(before, side)
  }))

  fits.retain(
    piece => piece.span is none
      or (piece.span == before.span and lost.all(side => span_on(piece, side) is none))
  )

  // Sorts are stable, so the last one matters most.
  fits.sort_by(piece => piece.price)
  fits.sort_by(piece => open_sides(piece).size)
  if fits.first() is some(best) { return best }

  for entry in others {
    for exit in others {
      if entry != exit and before.opening(entry) != :outlet and before.opening(exit) != :inlet {
        return before
      }
    }
  }

  none
}

// Lists the cells that are ignored on the way through these, in this order.
fn ignored_along(board: Board, network: Str, cells: [Cell]) -> List<Cell> {
  var ignored = List<Cell>()
  for at, cell in cells {
    if ignored.has(cell) { continue }
    piece = board.piece_at(cell) else continue
    far = other_end(board, cell) else continue
    if piece.network == network
        and piece.span is some(span)
        and cells.get(at + 1) == cell.toward(span.side) {
      ignored += cells_between(cell, far)
    }
  }

  ignored
}

fn lost_sides(board: Board, run: Run, network: Str) -> Map<Cell, List<Side>> {
  cells = run.stops().map(stop => stop.cell)
  ignored = ignored_along(board, network, cells) + ignored_along(board, network, cells.reversed())
  var lost = Map<Cell, List<Side>>()
  for stop in run.stops() {
    if ignored.has(stop.cell) { continue }
    lost[stop.cell] =
      Side.all.filter(side => run.start == run.end or stop.entry == side or stop.exit == side)
  }

  for cell, sides in copy lost {
    far = other_end(board, cell) else continue
    span = board.piece_at(far)?.span else panic("a crossing's end has a span")
    if left_in(board, network, cell, sides)?.span is none {
      lost.get_or_insert(far, []).push_unique(span.side)
    }
  }

  lost
}

fn expected_removal(board: Board, run: Run, network: Str) -> Removal {
  var removal = Removal { run, network }, after = copy board
  for cell, sides in lost_sides(board, run, network) {
    removes = board.piece_at(cell) else continue
    leaves = left_in(board, network, cell, sides)
    if leaves == removes { continue }

    refund = removes.price - (leaves?.price else 0)
    removal.changes[cell] = Change { removes, leaves, refund }
    removal.refund += refund
    if leaves is some(piece) { after.place(cell, piece) } else { after.clear(cell) }
  }

  for link in links(after).difference(links(board)) {
    end = board.piece_at(link.from) else panic("a removal fills no empty cell")
    for cell in cells_between(link.from, link.to) {
      taken = board.piece_at(cell) else continue
      span = taken.span else continue
      if taken.network == end.network and (end.span == span or end.span == span.reversed()) {
        removal.blockers[cell] = :crossing
      }
    }
  }

  removal
}

test "a removal is previewed as the plain version says" (seed: u32) {
  var rng = random.new(seed)
  board = busy_board(edit rng)
  for _ in 0..60 {
    run = random_removal(edit rng)
    network = pick(edit rng, networks)
    expect Removal(board, run, network) == expected_removal(board, run, network)
  }
}

test "a removal along a lane that's full of ends is previewed as the plain version says" (
  seed: u32,
) {
  var rng = random.new(seed)
  board = lane_of_ends(edit rng)
  cells = Run {
    start: Cell { x: 0, y: 0 },
    end: Cell { x: board.width - 1, y: board.height - 1 },
  }.stops().map(stop => stop.cell)

  for start in cells {
    for end in cells {
      run = Run { start, end }
      expect Removal(board, run, "road") == expected_removal(board, run, "road")
    }
  }
}

test "a removal along overlapping crossings is previewed as the plain version says" (seed: u32) {
  var rng = random.new(seed)
  line = long_run(edit rng)
  board = board_of_crossings(edit rng, line)
  for start in line.stops() {
    for end in line.stops() {
      run = Run { ..line, start: start.cell, end: end.cell }
      expect Removal(board, run, "road") == expected_removal(board, run, "road")
    }
  }
}
