// Checks the rules for a line's loose tip, on random catalogs, boards and drags.

import random
import track { Board, Cell, Piece, Preview, Run, Side, Stop }
import ./generators { crowded_catalog, disturb, long_run, networks, pick, size }
import ./links { destination, is_complete, is_laid }
import ./turns { Turn, outcome, random_turns }

// Returns the side of the opening that a run needn't keep, if it has a loose tip at this stop in
// its middle.
fn unused_side(board: Board, stop: Stop) -> Side? {
  piece = try board.piece_at(stop.cell)
  used = [try stop.entry, try stop.exit]
  open = Side.all.filter(side => piece.opening(side) != :closed)
  if open.size != 2 or piece.is_fixed or piece.span is not none { return none }

  [side] = open.filter(each => not used.has(each)) else return none
  neighbor = stop.cell.toward(side)
  is_connected = destination(board, stop.cell, side) is not none
    or destination(board, neighbor, side.opposite()) == stop.cell
  if is_connected { none } else { side }
}

fn with_side_closed(piece: Piece, side: Side) -> Piece {
  match side {
    :north => Piece { ..piece, north: :closed }
    :east => Piece { ..piece, east: :closed }
    :south => Piece { ..piece, south: :closed }
    :west => Piece { ..piece, west: :closed }
  }
}

// Copies the board, with more pieces in its catalog.
fn with_pieces(board: Board, pieces: [Piece]) -> Board {
  var wider = Board(board.width, board.height, board.catalog + pieces)
  for cell in board.occupied_cells() {
    if board.piece_at(cell) is some(piece) { wider.place(cell, piece) }
    if board.obstacle_at(cell) is some(obstacle) { wider.obstruct(cell, obstacle) }
  }

  wider
}

fn check_tips_are_bent(board: Board, run: Run, network: Str, is_one_way: Bool) {
  var stubs = Map<Cell, Piece>()
  for stop in run.stops() {
    if unused_side(board, stop) is some(side) and board.piece_at(stop.cell) is some(tip) {
      stubs[stop.cell] = with_side_closed(tip, side)
    }
  }

  with_tips = with_pieces(board, stubs.values())
  var with_stubs = copy with_tips
  for cell, stub in stubs { with_stubs.place(cell, stub) }
  expect outcome(Preview(with_tips, run, network, is_one_way))
    == outcome(Preview(with_stubs, run, network, is_one_way))
}

test "a run is planned as if the tips in its middle had never had their unused openings" (
  seed: u32,
) {
  for Turn { before, preview, .. } in random_turns(seed) {
    check_tips_are_bent(before, preview.run, preview.network, preview.is_one_way)
  }
}

fn check_other_openings_are_kept(board: Board, run: Run, network: Str, is_one_way: Bool) {
  ghosts = Preview(board, run, network, is_one_way).ghosts
  for stop in run.stops() {
    if stop.cell == run.start or stop.cell == run.end { continue }
    ghost = ghosts.get(stop.cell) else continue
    before = ghost.replaces else continue
    for side in Side.all {
      if before.opening(side) != :closed and side != unused_side(board, stop) {
        expect ghost.piece.opening(side) == before.opening(side)
      }
    }
  }
}

test "a run keeps every other opening in its middle, even one that meets nothing" (seed: u32) {
  for Turn { before, preview, .. } in random_turns(seed) {
    check_other_openings_are_kept(before, preview.run, preview.network, preview.is_one_way)
  }
}

fn check_any_press_will_do(board: Board, run: Run, network: Str, is_one_way: Bool) {
  stops = run.stops()
  for at, tip in stops {
    if not is_laid(board, network, tip.cell) { continue }
    side = unused_side(board, tip) else continue
    from_tip = Preview(board, Run { ..run, start: tip.cell }, network, is_one_way)
    if board.piece_at(tip.cell)?.opening(side) == :inlet or not from_tip.can_build() { continue }
    for pressed in stops[..at] {
      if is_complete(board, network, Run { ..run, start: pressed.cell, end: tip.cell }) {
        from_line = Preview(board, Run { ..run, start: pressed.cell }, network, is_one_way)
        expect outcome(from_line) == outcome(from_tip)
      }
    }
  }
}

test "what a press on a line's tip builds, a press further back on the line builds too" (
  seed: u32,
) {
  for Turn { before, preview, .. } in random_turns(seed) {
    check_any_press_will_do(before, preview.run, preview.network, preview.is_one_way)
  }
}

// Puts a line's last two pieces at one end of a run, with the tip at `inner`. The tip's other
// opening flows the run's way, and may face any side. It returns false if the catalog has no such
// pieces.
fn lay_tip(
  edit rng: random.Rng,
  edit board: Board,
  network: Str,
  outer: Stop,
  inner: Stop,
) -> Bool {
  is_start = outer.entry is none
  inward = outer.exit else outer.entry else panic("a long run has two ends")
  plain = board.catalog.filter(
    piece => piece.network == network and piece.span is none and not piece.is_fixed
  )

  lines = plain.filter(piece => flows(piece, inward, is_start))
  tips = plain.filter(piece => {
    others = Side.all.filter(side => side != inward.opposite() and piece.opening(side) != :closed)
    flows(piece, inward.opposite(), not is_start)
      and others is [other]
      and flows(piece, other, is_start)
  })

  if lines.is_empty() or tips.is_empty() { return false }
  board.place(outer.cell, pick(edit rng, lines))
  board.place(inner.cell, pick(edit rng, tips))
  true
}

fn flows(piece: Piece, side: Side, is_outward: Bool) -> Bool {
  if is_outward { piece.opening(side).gives_out } else { piece.opening(side).takes_in }
}

test "starting or stopping on a line's tip builds what going further along the line does" (
  seed: u32,
) {
  var rng = random.new(seed)
  catalog = crowded_catalog(edit rng)
  for _ in 0..40 {
    var board = Board(size, size, catalog)
    run = long_run(edit rng)
    stops = run.stops()
    for stop in stops {
      if rng.below(2) == 0 { disturb(edit rng, edit board, stop.cell) }
    }

    network = pick(edit rng, networks)
    last = stops.size - 1
    (outer, inner, shorter) = if rng.below(2) == 0 {
      (stops[0], stops[1], Run { ..run, start: stops[1].cell })
    } else {
      (stops[last], stops[last - 1], Run { ..run, end: stops[last - 1].cell })
    }

    if not lay_tip(edit rng, edit board, network, outer, inner) { continue }
    is_one_way = rng.below(2) == 0
    expect outcome(Preview(board, shorter, network, is_one_way))
      == outcome(Preview(board, run, network, is_one_way))
  }
}
