// Checks the rules in NOTES.md on random catalogs, boards and drags. What's connected is worked out
// here from the pieces alone, and not by asking the package.

import random
import track {
  Bend, Blocker, Board, Cell, Obstacle, Opening, Piece, Preview, Run, Side, Span, Stop,
}
import ../demo/sample

const size = 7
const networks: List<Text> = ["road", "belt"]

// Something can move from one cell straight to another.
data Link { from: Cell, to: Cell }

fn links(board: Board) -> Set<Link> {
  var links = Set<Link>()
  for from in board.occupied_cells() {
    for side in Side.all {
      if destination(board, from, side) is some(to) { links.add(Link { from, to }) }
    }
  }

  links
}

fn destination(board: Board, from: Cell, side: Side) -> Cell? {
  piece = try board.piece_at(from)
  if piece.opening(side) is :closed | :inlet { return none }
  back = side.opposite()
  span = span_toward(piece, side)
  for gap in 0..=min(span?.reach else 0, size) {
    to = from.toward(side, gap + 1)
    other = board.piece_at(to) else continue
    if other.network != piece.network { continue }
    if span is some(own) and span_toward(other, side) == own { return none }
    if span_toward(other, back) == span.map(own => Span { ..own, side: back }) {
      return if other.opening(back) is :inlet | :two_way { to } else { none }
    }
  }

  none
}

fn span_toward(piece: Piece, side: Side) -> Span? {
  if piece.span?.side == side { piece.span } else { none }
}

// Lists the cells that a link covers, in order.
fn Link.cells(self) -> List<Cell> {
  Run { start: @from, end: @to }.stops().map(stop => stop.cell)
}

// Whether the network's links lead along the run from its start to its end. If the start or the end
// has no piece of the network, it may lie partway along a link.
fn is_complete(board: Board, network: Str, run: Run) -> Bool {
  cells = run.stops().map(stop => stop.cell)
  paths = links(board).filter(link => is_laid(board, network, link.from)).map(link => link.cells())
  var reached = List<Size>()
  for at, cell in cells {
    is_reached = if at == 0 {
      is_laid(board, network, cell)
    } else {
      reached.any(from => paths.has(cells[from..=at]))
        or (not is_laid(board, network, run.start)
          and paths.any(path => path.last_items(at + 1) == cells[..=at]))
    }

    if is_reached { reached.push(at) }
  }

  reached.has(cells.size - 1)
    or (not is_laid(board, network, run.end)
      and reached.any(
        from => paths.any(path => path.first_items(cells.size - from) == cells[from..])
      ))
}

fn is_laid(board: Board, network: Str, cell: Cell) -> Bool {
  board.piece_at(cell)?.network == network
}

fn pick<T: Copy + Owned>(edit rng: random.Rng, items: [T]) -> T { items[rng.below(items.size)] }

fn random_cell(edit rng: random.Rng) -> Cell { Cell { x: rng.below(size), y: rng.below(size) } }

fn random_run(edit rng: random.Rng) -> Run {
  Run { start: random_cell(edit rng), end: random_cell(edit rng), bend: pick(edit rng, Bend.all) }
}

fn odd_piece(edit rng: random.Rng) -> Piece {
  span = Span { kind: pick(edit rng, ["bridge", "tunnel"]), reach: rng.below(5), side: :east }
  Piece {
    name: "odd",
    network: pick(edit rng, networks),
    price: rng.below(30),
    north: pick(edit rng, Opening.all),
    east: pick(edit rng, Opening.all),
    south: pick(edit rng, Opening.all),
    west: pick(edit rng, Opening.all),
    span: if rng.below(3) == 0 { span } else { none },
    is_fixed: rng.below(8) == 0,
  }
}

// The sample catalog with some pieces missing, some free and some odd ones added.
fn random_catalog(edit rng: random.Rng) -> List<Piece> {
  var catalog = List<Piece>()
  for piece in sample.catalog() {
    match rng.below(12) {
      0 => {}
      1 => catalog.push(Piece { ..piece, price: 0 })
      else => catalog.push(piece)
    }
  }

  for _ in 0..rng.below(12) { catalog.append(odd_piece(edit rng).rotations()) }
  catalog
}

// Leaves obstacles, stray pieces and gaps, as a level's author and a bulldozer would.
fn disturb(edit rng: random.Rng, edit board: Board, cell: Cell) {
  match rng.below(6) {
    0 => board.obstruct(cell, :solid)
    1 | 2 => board.obstruct(cell, :spannable)
    3 => board.place(cell, board.catalog[rng.below(board.catalog.size)])
    else => board.clear(cell)
  }
}

fn check_drag(edit board: Board, run: Run, network: Str, is_one_way: Bool) {
  check_tips_are_bent(board, run, network, is_one_way)
  check_any_press_will_do(board, run, network, is_one_way)
  check_other_openings_are_kept(board, run, network, is_one_way)

  before = copy board
  preview = Preview(board, run, network, is_one_way)
  if is_complete(before, network, run) {
    expect preview.can_build() and preview.ghosts.is_empty() and preview.price == 0
  }

  if not preview.can_build() {
    expect preview.commit(edit board) fails :blocked
    expect board == before
    return
  }

  expect preview.commit(edit board) == preview.price
  expect links(board).has_all(links(before))
  expect is_complete(board, network, run)
  for link in links(board).difference(links(before)) { expect was_asked_for(run, link) }
  check_matches(preview, before, board)

  // The whole run is now complete, and so is nearly any part of it.
  for stop in run.stops() {
    for part in [Run { ..run, end: stop.cell }, Run { ..run, start: stop.cell }] {
      if part != run and not is_complete(board, network, part) { continue }
      again = Preview(board, part, network, is_one_way)
      expect again.can_build() and again.ghosts.is_empty() and again.price == 0
    }
  }
}

// A run may join only the cells that it goes through, and whatever faces its ends.
fn was_asked_for(run: Run, link: Link) -> Bool {
  cells = run.stops().map(stop => stop.cell)
  ends = [link.from, link.to]
  cells.has(link.from) and cells.has(link.to) or ends.has(run.start) or ends.has(run.end)
}

fn check_matches(preview: Preview, before: Board, after: Board) {
  var price = 0
  for at in 0..size * size {
    cell = Cell { x: at % size, y: at / size }
    expect after.obstacle_at(cell) == before.obstacle_at(cell)
    ghost = preview.ghosts.get(cell) else {
      expect after.piece_at(cell) == before.piece_at(cell)
      continue
    }

    expect after.piece_at(cell) == ghost.piece and ghost.replaces == before.piece_at(cell)
    expect before.catalog.has(ghost.piece) and not ghost.piece.is_fixed
    expect preview.run.stops().any(stop => stop.cell == cell)
    if ghost.replaces is some(gone) { expect gone.network == preview.network and not gone.is_fixed }
    price += max(ghost.piece.price - (ghost.replaces?.price else 0), 0)
  }

  expect preview.price == price
}

// Returns the side of the opening that a run needn't keep, if it has a loose tip at this stop in
// its middle.
fn unused_side(board: Board, stop: Stop) -> Side? {
  piece = try board.piece_at(stop.cell)
  used = [try stop.entry, try stop.exit]
  open = Side.all.filter(side => piece.opening(side) != :closed)
  if open.size != 2 or piece.is_fixed or piece.span is not none { return none }

  [side] = open.filter(each => not used.has(each)) else return none
  neighbor = stop.cell.toward(side)
  is_connected = destination(board, stop.cell, side) is not none
    or destination(board, neighbor, side.opposite()) == stop.cell
  if is_connected { none } else { side }
}

fn with_side_closed(piece: Piece, side: Side) -> Piece {
  match side {
    :north => Piece { ..piece, north: :closed }
    :east => Piece { ..piece, east: :closed }
    :south => Piece { ..piece, south: :closed }
    :west => Piece { ..piece, west: :closed }
  }
}

// Copies the board, with more pieces in its catalog.
fn with_pieces(board: Board, pieces: [Piece]) -> Board {
  var wider = Board(board.width, board.height, board.catalog + pieces)
  for cell in board.occupied_cells() {
    if board.piece_at(cell) is some(piece) { wider.place(cell, piece) }
    if board.obstacle_at(cell) is some(obstacle) { wider.obstruct(cell, obstacle) }
  }

  wider
}

// What a preview would lay and charge, and what blocks it.
fn outcome(preview: Preview) -> (List<(Cell, Piece, Int)>, Map<Cell, Blocker>) {
  (preview.ghosts.map((cell, ghost) => (cell, ghost.piece, Int(ghost.price))), preview.blockers)
}

// A run is planned just as if the tips in its middle had never had their unused openings.
fn check_tips_are_bent(board: Board, run: Run, network: Str, is_one_way: Bool) {
  var stubs = Map<Cell, Piece>()
  for stop in run.stops() {
    if unused_side(board, stop) is some(side) and board.piece_at(stop.cell) is some(tip) {
      stubs[stop.cell] = with_side_closed(tip, side)
    }
  }

  with_tips = with_pieces(board, stubs.values())
  var with_stubs = copy with_tips
  for cell, stub in stubs { with_stubs.place(cell, stub) }
  expect outcome(Preview(with_tips, run, network, is_one_way))
    == outcome(Preview(with_stubs, run, network, is_one_way))
}

// No other opening in the middle of a run is closed or changed, even if it meets nothing.
fn check_other_openings_are_kept(board: Board, run: Run, network: Str, is_one_way: Bool) {
  ghosts = Preview(board, run, network, is_one_way).ghosts
  for stop in run.stops() {
    if stop.cell == run.start or stop.cell == run.end { continue }
    ghost = ghosts.get(stop.cell) else continue
    before = ghost.replaces else continue
    for side in Side.all {
      if before.opening(side) != :closed and side != unused_side(board, stop) {
        expect ghost.piece.opening(side) == before.opening(side)
      }
    }
  }
}

// What can be built by pressing on a line's tip is also built by pressing further back on the line.
fn check_any_press_will_do(board: Board, run: Run, network: Str, is_one_way: Bool) {
  stops = run.stops()
  for at, tip in stops {
    if not is_laid(board, network, tip.cell) { continue }
    side = unused_side(board, tip) else continue
    from_tip = Preview(board, Run { ..run, start: tip.cell }, network, is_one_way)
    if board.piece_at(tip.cell)?.opening(side) == :inlet or not from_tip.can_build() { continue }
    for pressed in stops[..at] {
      if is_complete(board, network, Run { ..run, start: pressed.cell, end: tip.cell }) {
        from_line = Preview(board, Run { ..run, start: pressed.cell }, network, is_one_way)
        expect outcome(from_line) == outcome(from_tip)
      }
    }
  }
}

test "every drag keeps the rules" (seed: u32) {
  var rng = random.new(seed)
  var board = Board(size, size, random_catalog(edit rng))
  for _ in 0..30 {
    cell = random_cell(edit rng)
    disturb(edit rng, edit board, cell)
    run = random_run(edit rng)
    check_drag(edit board, run, pick(edit rng, networks), rng.below(4) == 0)
  }
}

test "a drag keeps the rules when it's repeated as the cells along it change" (seed: u32) {
  var rng = random.new(seed)
  var board = Board(size, size, random_catalog(edit rng))
  run = random_run(edit rng)
  network = pick(edit rng, networks)
  for _ in 0..30 {
    cell = pick(edit rng, run.stops()).cell
    disturb(edit rng, edit board, cell)
    check_drag(edit board, run, network, false)
  }
}

test "a complete run is free, however the crossings along it overlap" (seed: u32) {
  var rng = random.new(seed)
  straight = Piece { name: "straight", network: "road", price: 1, west: :two_way, east: :two_way }
  ramps = ["bridge", "tunnel", "viaduct"].map(kind => {
    Piece { ..straight, name: "ramp", span: Span { kind, reach: size, side: :east } }
  })

  // One cell of a row stays bare, and the rest get pairs of ramps or of straights.
  pairs = ramps.map(ramp => [ramp, ramp.rotations()[2]]) + [[straight, straight]]
  var board = Board(size, 1, pairs.flat_map(pair => copy pair[..]))
  var cells = List.filled_by(size, x => Cell { x, y: 0 })
  rng.shuffle(edit cells)
  for two in cells[1..].chunks(2) {
    pair = pick(edit rng, pairs)
    for at, cell in two.sorted_by(each => each.x) { board.place(cell, pair[at]) }
  }

  for start in cells {
    for end in cells {
      if is_complete(board, "road", Run { start, end }) {
        preview = Preview(board, Run { start, end }, "road")
        expect preview.can_build() and preview.ghosts.is_empty()
      }
    }
  }
}
