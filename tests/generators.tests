// Random catalogs, boards and runs.

import random
import track { Bend, Board, Cell, Opening, Piece, Preview, Run, Side, Span }
import ../demo/sample
import ./extras { street }

pub const size = 7
pub const networks: List<Text> = ["road", "belt"]

pub fn pick<T: Copy + Owned>(edit rng: random.Rng, items: [T]) -> T { items[rng.below(items.size)] }

pub fn random_cell(edit rng: random.Rng) -> Cell { Cell { x: rng.below(size), y: rng.below(size) } }

pub fn random_run(edit rng: random.Rng) -> Run {
  Run { start: random_cell(edit rng), end: random_cell(edit rng), bend: pick(edit rng, Bend.all) }
}

fn odd_piece(edit rng: random.Rng) -> Piece {
  span = Span { kind: pick(edit rng, ["bridge", "tunnel"]), reach: rng.below(5), side: :east }
  Piece {
    name: "odd",
    network: pick(edit rng, networks),
    price: rng.below(30),
    north: pick(edit rng, Opening.all),
    east: pick(edit rng, Opening.all),
    south: pick(edit rng, Opening.all),
    west: pick(edit rng, Opening.all),
    span: if rng.below(3) == 0 { span } else { none },
    is_fixed: rng.below(8) == 0,
  }
}

// The sample catalog with some pieces missing, some free and some odd ones added.
pub fn random_catalog(edit rng: random.Rng) -> List<Piece> {
  var catalog = List<Piece>()
  for piece in sample.catalog() {
    match rng.below(12) {
      0 => {}
      1 => catalog.push(Piece { ..piece, price: 0 })
      else => catalog.push(piece)
    }
  }

  for _ in 0..rng.below(12) { catalog.append(odd_piece(edit rng).rotations()) }
  catalog
}

// Leaves obstacles, stray pieces and gaps, as a level's author and a bulldozer would.
pub fn disturb(edit rng: random.Rng, edit board: Board, cell: Cell) {
  match rng.below(6) {
    0 => board.obstruct(cell, :solid)
    1 | 2 => board.obstruct(cell, :spannable)
    3 => board.place(cell, board.catalog[rng.below(board.catalog.size)])
    else => board.clear(cell)
  }
}

// Lays some or all of a run, and then puts stray pieces of its network beside it.
pub fn scatter_beside(edit rng: random.Rng, edit board: Board, run: Run, network: Str) {
  cells = run.stops().map(stop => stop.cell)
  for cell in cells {
    if rng.below(4) > 0 { board.clear(cell) }
  }

  for cell, ghost in Preview(board, run, network).ghosts {
    if rng.below(3) > 0 { board.place(cell, ghost.piece) }
  }

  strays = board.catalog.filter(piece => piece.network == network)
  for cell in cells {
    beside = cell.toward(pick(edit rng, Side.all))
    if board.has(beside) and not cells.has(beside) { board.place(beside, pick(edit rng, strays)) }
  }
}

// A catalog in which many pieces would do for a cell. Some differ from another in one side, and
// some only in name, and there are few prices, so that every rule has ties to break.
pub fn crowded_catalog(edit rng: random.Rng) -> List<Piece> {
  var catalog = random_catalog(edit rng)
  for number in 0..30 {
    var piece = Piece { ..pick(edit rng, catalog), name: "variant {number}" }
    opening = pick(edit rng, Opening.all)
    match rng.below(6) {
      0 => piece.north = opening
      1 => piece.east = opening
      2 => piece.south = opening
      3 => piece.west = opening
      else => {}
    }

    catalog.push(piece)
  }

  for edit piece in catalog { piece.price = rng.below(4) }
  rng.shuffle(edit catalog)
  catalog
}

// A run from one edge of the board to the opposite one. Half of them are straight.
pub fn long_run(edit rng: random.Rng) -> Run {
  x = rng.below(size)
  var ends = [
    Cell { x, y: 0 },
    Cell { x: if rng.below(2) == 0 { x } else { rng.below(size) }, y: size - 1 },
  ]
  if rng.below(2) == 0 {
    for edit end in ends { end = Cell { x: end.y, y: end.x } }
  }

  rng.shuffle(edit ends)
  Run { start: ends[0], end: ends[1], bend: pick(edit rng, Bend.all) }
}

// A board with crossings along the run, which often overlap. Some differ only in network or reach.
pub fn board_of_crossings(edit rng: random.Rng, run: Run) -> Board {
  ramps = [("road", "viaduct"), ("road", "viaduct"), ("road", "ferry"), ("belt", "ferry")].map(
    ((network, kind)) => {
      span = Span { kind, reach: 3 + rng.below(3), side: :north }
      Piece {
        name: kind,
        network,
        price: rng.below(50),
        north: :two_way,
        south: :two_way,
        span,
      }.rotations()
    }
  )

  var board = Board(size, size, random_catalog(edit rng) + ramps.flat_map(each => copy each))
  stops = run.stops()
  for stop in stops {
    if rng.below(2) == 0 { disturb(edit rng, edit board, stop.cell) }
  }

  for _ in 0..4 {
    at = rng.below(stops.size - 1)
    side = stops[at].exit else panic("only the last stop has no exit")
    landing = pick(edit rng, stops[at + 1..].filter(stop => stop.entry == side.opposite()))
    facings = pick(edit rng, ramps)
    board.place(stops[at].cell, facings[Int(side)])
    board.place(landing.cell, facings[Int(side.opposite())])
  }

  board
}

// A row of road with crossings of three kinds, which are often woven together. Some are one-way,
// and some have an end that can't be reached from the ground.
pub fn woven_row(edit rng: random.Rng) -> Board {
  kinds = ["viaduct", "ferry", "subway"].map(kind => {
    span = Span { kind, reach: 2 + rng.below(5), side: :east }
    (west, east) = pick(edit rng, [(Opening.two_way, Opening.two_way), (:inlet, :outlet)])
    near = Piece { ..street, name: kind, price: rng.below(50), west, east, span }
    [near, Piece { ..near, span: span.reversed() }, Piece { ..near, west: :closed }]
  })

  ends = kinds.flat_map(pieces => pieces.flat_map(piece => piece.rotations()))
  var board = Board(size + 2, 1, sample.catalog() + street.rotations() + ends)
  var cells = List.filled_by(board.width, x => Cell { x, y: 0 })
  rng.shuffle(edit cells)
  disturb(edit rng, edit board, cells[0])
  for at in 0..2 + rng.below(2) {
    (from, to) = (cells[2 * at + 1], cells[2 * at + 2])
    turns = if from.x < to.x { 0 } else { 2 }
    board.place(from, kinds[at][if rng.below(6) == 0 { 2 } else { 0 }].rotations()[turns])
    board.place(to, kinds[at][1].rotations()[turns])
  }

  board
}

// Ends of one kind of crossing. Some are junctions too, or fixed, and each has plainer versions.
fn odd_ends(edit rng: random.Rng, network: Str) -> List<Piece> {
  span = Span { kind: "viaduct", reach: 2 + rng.below(4), side: :east }
  var ends = List<Piece>()
  for _ in 0..3 {
    east = pick(edit rng, [Opening.two_way, :two_way, :inlet, :outlet])
    end = Piece { ..odd_piece(edit rng), network, east, span }
    for version in [end, Piece { ..end, north: :closed }, Piece { ..end, west: :closed }] {
      ends.append(Piece { ..version, price: rng.below(30) }.rotations())
    }
  }

  ends
}

// Fills most of a row or a column with ends that face either way along it.
fn add_ends(edit rng: random.Rng, edit board: Board, ends: [Piece], through: Cell, side: Side) {
  in_line = ends.filter(end => end.spans_toward(side) or end.spans_toward(side.opposite()))
  for step in -size..size {
    cell = through.toward(side, step)
    if board.has(cell) and rng.below(5) > 0 { board.place(cell, pick(edit rng, in_line)) }
  }
}

// A board of one row or one column, which is mostly a road's ends.
pub fn lane_of_ends(edit rng: random.Rng) -> Board {
  ends = odd_ends(edit rng, "road")
  (width, height, side) = pick(edit rng, [(size, 1, Side.east), (1, size, Side.south)])
  var board = Board(width, height, random_catalog(edit rng) + ends)
  add_ends(edit rng, edit board, ends, Cell { x: 0, y: 0 }, side)
  board
}

// A board of lines that cross each other, and two rows or columns of ends.
pub fn busy_board(edit rng: random.Rng) -> Board {
  ends = odd_ends(edit rng, pick(edit rng, networks))
  catalog = if rng.below(2) == 0 { random_catalog(edit rng) } else { crowded_catalog(edit rng) }
  var board = Board(size, size, catalog + ends)
  for _ in 0..2 {
    add_ends(edit rng, edit board, ends, random_cell(edit rng), pick(edit rng, Side.all))
  }

  for _ in 0..30 {
    cell = random_cell(edit rng)
    if rng.below(2) == 0 { disturb(edit rng, edit board, cell) }
    preview = Preview(board, random_run(edit rng), pick(edit rng, networks), rng.below(4) == 0)
    for at, ghost in preview.ghosts { board.place(at, ghost.piece) }
  }

  board
}

// Half of these runs are straight, and some of those are clicks.
pub fn random_removal(edit rng: random.Rng) -> Run {
  var run = random_run(edit rng)
  match rng.below(4) {
    0 => run.end.x = run.start.x
    1 => run.end.y = run.start.y
    else => {}
  }

  run
}
