// Checks the rules in NOTES.md on random catalogs, boards and drags.

import random
import track { Blocker, Board, Cell, Piece, Preview, Run, Side, Span, Stop }
import ./generators {
  busy_board, crowded_catalog, disturb, long_run, networks, pick, random_catalog, random_cell,
  random_run, scatter_beside, size,
}
import ./links { Link, destination, is_complete, is_laid, links }

fn check_drag(
  edit board: Board,
  run: Run,
  network: Str,
  is_one_way: Bool,
  is_joining: Bool = false,
) {
  check_tips_are_bent(board, run, network, is_one_way)
  check_any_press_will_do(board, run, network, is_one_way)
  check_other_openings_are_kept(board, run, network, is_one_way)

  before = copy board
  preview = Preview(board, run, network, is_one_way, is_joining)
  if is_complete(before, network, run) {
    expect preview.can_build() and preview.ghosts.is_empty() and preview.price == 0
  }

  if not preview.can_build() {
    expect preview.commit(edit board) fails :blocked
    expect board == before
    return
  }

  expect preview.commit(edit board) == preview.price
  expect links(board).has_all(links(before))
  expect is_complete(board, network, run)
  for link in links(board).difference(links(before)) { expect was_asked_for(preview, link) }
  check_matches(preview, before, board)
  check_two_way_stays_so(preview, before, board)

  // The whole run is now complete, and so is nearly any part of it.
  for stop in run.stops() {
    for part in [Run { ..run, end: stop.cell }, Run { ..run, start: stop.cell }] {
      if part != run and not is_complete(board, network, part) { continue }
      again = Preview(board, part, network, is_one_way, is_joining)
      expect again.can_build() and again.ghosts.is_empty() and again.price == 0
    }
  }
}

// A run may join only the cells that it goes through, and whatever faces its ends. With joining
// on, it may also join a neighbor of any of those cells.
fn was_asked_for(preview: Preview, link: Link) -> Bool {
  run = preview.run
  cells = run.stops().map(stop => stop.cell)
  ends = [link.from, link.to]
  if preview.is_joining and link.cells().size == 2 and ends.any(end => cells.has(end)) {
    return true
  }

  cells.has(link.from) and cells.has(link.to) or ends.has(run.start) or ends.has(run.end)
}

// Where a two-way run opens a side that meets a two-way opening, traffic can go both ways.
fn check_two_way_stays_so(preview: Preview, before: Board, after: Board) {
  has_two_way = before.catalog.any(piece => {
    piece.network == preview.network
      and not piece.is_fixed
      and Side.all.any(side => piece.opening(side) == :two_way)
  })

  if preview.is_one_way or not has_two_way { return }
  for from in after.occupied_cells() {
    for side in Side.all {
      to = destination(after, from, side) else continue
      if destination(after, to, side.opposite()) == from { continue }
      ends = [(from, side), (to, side.opposite())]
      if ends.all(((cell, facing)) => after.piece_at(cell)?.opening(facing) != :two_way) {
        continue
      }

      for (cell, facing) in ends {
        opening = after.piece_at(cell)?.opening(facing)
        expect opening == :two_way or opening == before.piece_at(cell)?.opening(facing)
      }
    }
  }
}

fn check_matches(preview: Preview, before: Board, after: Board) {
  var price = 0
  for at in 0..size * size {
    cell = Cell { x: at % size, y: at / size }
    expect after.obstacle_at(cell) == before.obstacle_at(cell)
    ghost = preview.ghosts.get(cell) else {
      expect after.piece_at(cell) == before.piece_at(cell)
      continue
    }

    expect after.piece_at(cell) == ghost.piece and ghost.replaces == before.piece_at(cell)
    expect before.catalog.has(ghost.piece) and not ghost.piece.is_fixed
    expect preview.run.stops().any(stop => stop.cell == cell)
    if ghost.replaces is some(gone) { expect gone.network == preview.network and not gone.is_fixed }
    price += max(ghost.piece.price - (ghost.replaces?.price else 0), 0)
  }

  expect preview.price == price
}

// Returns the side of the opening that a run needn't keep, if it has a loose tip at this stop in
// its middle.
fn unused_side(board: Board, stop: Stop) -> Side? {
  piece = try board.piece_at(stop.cell)
  used = [try stop.entry, try stop.exit]
  open = Side.all.filter(side => piece.opening(side) != :closed)
  if open.size != 2 or piece.is_fixed or piece.span is not none { return none }

  [side] = open.filter(each => not used.has(each)) else return none
  neighbor = stop.cell.toward(side)
  is_connected = destination(board, stop.cell, side) is not none
    or destination(board, neighbor, side.opposite()) == stop.cell
  if is_connected { none } else { side }
}

fn with_side_closed(piece: Piece, side: Side) -> Piece {
  match side {
    :north => Piece { ..piece, north: :closed }
    :east => Piece { ..piece, east: :closed }
    :south => Piece { ..piece, south: :closed }
    :west => Piece { ..piece, west: :closed }
  }
}

// Copies the board, with more pieces in its catalog.
fn with_pieces(board: Board, pieces: [Piece]) -> Board {
  var wider = Board(board.width, board.height, board.catalog + pieces)
  for cell in board.occupied_cells() {
    if board.piece_at(cell) is some(piece) { wider.place(cell, piece) }
    if board.obstacle_at(cell) is some(obstacle) { wider.obstruct(cell, obstacle) }
  }

  wider
}

// What a preview would lay and charge, and what blocks it.
fn outcome(preview: Preview) -> (List<(Cell, Piece, Int)>, Map<Cell, Blocker>) {
  (preview.ghosts.map((cell, ghost) => (cell, ghost.piece, Int(ghost.price))), preview.blockers)
}

// A run is planned just as if the tips in its middle had never had their unused openings.
fn check_tips_are_bent(board: Board, run: Run, network: Str, is_one_way: Bool) {
  var stubs = Map<Cell, Piece>()
  for stop in run.stops() {
    if unused_side(board, stop) is some(side) and board.piece_at(stop.cell) is some(tip) {
      stubs[stop.cell] = with_side_closed(tip, side)
    }
  }

  with_tips = with_pieces(board, stubs.values())
  var with_stubs = copy with_tips
  for cell, stub in stubs { with_stubs.place(cell, stub) }
  expect outcome(Preview(with_tips, run, network, is_one_way))
    == outcome(Preview(with_stubs, run, network, is_one_way))
}

// No other opening in the middle of a run is closed or changed, even if it meets nothing.
fn check_other_openings_are_kept(board: Board, run: Run, network: Str, is_one_way: Bool) {
  ghosts = Preview(board, run, network, is_one_way).ghosts
  for stop in run.stops() {
    if stop.cell == run.start or stop.cell == run.end { continue }
    ghost = ghosts.get(stop.cell) else continue
    before = ghost.replaces else continue
    for side in Side.all {
      if before.opening(side) != :closed and side != unused_side(board, stop) {
        expect ghost.piece.opening(side) == before.opening(side)
      }
    }
  }
}

// What can be built by pressing on a line's tip is also built by pressing further back on the line.
fn check_any_press_will_do(board: Board, run: Run, network: Str, is_one_way: Bool) {
  stops = run.stops()
  for at, tip in stops {
    if not is_laid(board, network, tip.cell) { continue }
    side = unused_side(board, tip) else continue
    from_tip = Preview(board, Run { ..run, start: tip.cell }, network, is_one_way)
    if board.piece_at(tip.cell)?.opening(side) == :inlet or not from_tip.can_build() { continue }
    for pressed in stops[..at] {
      if is_complete(board, network, Run { ..run, start: pressed.cell, end: tip.cell }) {
        from_line = Preview(board, Run { ..run, start: pressed.cell }, network, is_one_way)
        expect outcome(from_line) == outcome(from_tip)
      }
    }
  }
}

test "every drag keeps the rules" (seed: u32) {
  var rng = random.new(seed)
  var board = Board(size, size, random_catalog(edit rng))
  for _ in 0..30 {
    cell = random_cell(edit rng)
    disturb(edit rng, edit board, cell)
    run = random_run(edit rng)
    check_drag(edit board, run, pick(edit rng, networks), rng.below(4) == 0)
  }
}

test "a drag keeps the rules when it's repeated as the cells along it change" (seed: u32) {
  var rng = random.new(seed)
  var board = Board(size, size, random_catalog(edit rng))
  run = random_run(edit rng)
  network = pick(edit rng, networks)
  for _ in 0..30 {
    cell = pick(edit rng, run.stops()).cell
    disturb(edit rng, edit board, cell)
    check_drag(edit board, run, network, false)
  }
}

// Joining keeps a run's blockers and crossings, and the links that it would have made anyway.
fn check_joining_only_adds(board: Board, run: Run, network: Str, is_one_way: Bool) {
  off = Preview(board, run, network, is_one_way)
  on = Preview(board, run, network, is_one_way, is_joining: true)
  expect on.blockers == off.blockers
  expect on.ghosts.filter((_, ghost) => ghost.piece.span is not none)
    == off.ghosts.filter((_, ghost) => ghost.piece.span is not none)

  if not off.can_build() { return }
  var with_off = copy board, with_on = copy board
  _ = off.commit(edit with_off)
  _ = on.commit(edit with_on)

  // A one-way run may lose a way back along itself, if the piece that joins is one-way there.
  cells = run.stops().map(stop => stop.cell)
  for lost in links(with_off).difference(links(with_on)) {
    expect is_one_way and cells.find(lost.to) is some(at) and cells.get(at + 1) == lost.from
  }

  expect (links(with_on) == links(with_off)) == (outcome(on) == outcome(off))
}

test "every drag with joining on keeps the rules" (seed: u32) {
  var rng = random.new(seed)
  var board = busy_board(edit rng)
  for _ in 0..15 {
    run = random_run(edit rng)
    network = pick(edit rng, networks)
    is_one_way = rng.below(4) == 0
    scatter_beside(edit rng, edit board, run, network)
    check_joining_only_adds(board, run, network, is_one_way)
    check_drag(edit board, run, network, is_one_way, is_joining: true)
  }
}

// Puts a line's last two pieces at one end of a run, with the tip at `inner`. The tip's other
// opening flows the run's way, and may face any side. It returns false if the catalog has no such
// pieces.
fn lay_tip(
  edit rng: random.Rng,
  edit board: Board,
  network: Str,
  outer: Stop,
  inner: Stop,
) -> Bool {
  is_start = outer.entry is none
  inward = outer.exit else outer.entry else panic("a long run has two ends")
  plain = board.catalog.filter(
    piece => piece.network == network and piece.span is none and not piece.is_fixed
  )

  lines = plain.filter(piece => flows(piece, inward, is_start))
  tips = plain.filter(piece => {
    others = Side.all.filter(side => side != inward.opposite() and piece.opening(side) != :closed)
    flows(piece, inward.opposite(), not is_start)
      and others is [other]
      and flows(piece, other, is_start)
  })

  if lines.is_empty() or tips.is_empty() { return false }
  board.place(outer.cell, pick(edit rng, lines))
  board.place(inner.cell, pick(edit rng, tips))
  true
}

fn flows(piece: Piece, side: Side, is_outward: Bool) -> Bool {
  if is_outward { piece.opening(side).gives_out } else { piece.opening(side).takes_in }
}

test "starting or stopping on a line's tip builds what going further along the line does" (
  seed: u32,
) {
  var rng = random.new(seed)
  catalog = crowded_catalog(edit rng)
  for _ in 0..40 {
    var board = Board(size, size, catalog)
    run = long_run(edit rng)
    stops = run.stops()
    for stop in stops {
      if rng.below(2) == 0 { disturb(edit rng, edit board, stop.cell) }
    }

    network = pick(edit rng, networks)
    last = stops.size - 1
    (outer, inner, shorter) = if rng.below(2) == 0 {
      (stops[0], stops[1], Run { ..run, start: stops[1].cell })
    } else {
      (stops[last], stops[last - 1], Run { ..run, end: stops[last - 1].cell })
    }

    if not lay_tip(edit rng, edit board, network, outer, inner) { continue }
    is_one_way = rng.below(2) == 0
    expect outcome(Preview(board, shorter, network, is_one_way))
      == outcome(Preview(board, run, network, is_one_way))
  }
}

test "a complete run is free, however the crossings along it overlap" (seed: u32) {
  var rng = random.new(seed)
  straight = Piece { name: "straight", network: "road", price: 1, west: :two_way, east: :two_way }
  ramps = ["bridge", "tunnel", "viaduct"].map(kind => {
    Piece { ..straight, name: "ramp", span: Span { kind, reach: size, side: :east } }
  })

  // One cell of a row stays bare, and the rest get pairs of ramps or of straights.
  pairs = ramps.map(ramp => [ramp, ramp.rotations()[2]]) + [[straight, straight]]
  var board = Board(size, 1, pairs.flat_map(pair => copy pair[..]))
  var cells = List.filled_by(size, x => Cell { x, y: 0 })
  rng.shuffle(edit cells)
  for two in cells[1..].chunks(2) {
    pair = pick(edit rng, pairs)
    for at, cell in two.sorted_by(each => each.x) { board.place(cell, pair[at]) }
  }

  for start in cells {
    for end in cells {
      if is_complete(board, "road", Run { start, end }) {
        preview = Preview(board, Run { start, end }, "road")
        expect preview.can_build() and preview.ghosts.is_empty()
      }
    }
  }
}
