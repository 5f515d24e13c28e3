// Random catalogs, boards and runs.

import random
import track { Bend, Board, Cell, Opening, Piece, Run, Span }
import ../demo/sample

pub const size = 7
pub const networks: List<Text> = ["road", "belt"]

pub fn pick<T: Copy + Owned>(edit rng: random.Rng, items: [T]) -> T { items[rng.below(items.size)] }

pub fn random_cell(edit rng: random.Rng) -> Cell { Cell { x: rng.below(size), y: rng.below(size) } }

pub fn random_run(edit rng: random.Rng) -> Run {
  Run { start: random_cell(edit rng), end: random_cell(edit rng), bend: pick(edit rng, Bend.all) }
}

fn odd_piece(edit rng: random.Rng) -> Piece {
  span = Span { kind: pick(edit rng, ["bridge", "tunnel"]), reach: rng.below(5), side: :east }
  Piece {
    name: "odd",
    network: pick(edit rng, networks),
    price: rng.below(30),
    north: pick(edit rng, Opening.all),
    east: pick(edit rng, Opening.all),
    south: pick(edit rng, Opening.all),
    west: pick(edit rng, Opening.all),
    span: if rng.below(3) == 0 { span } else { none },
    is_fixed: rng.below(8) == 0,
  }
}

// The sample catalog with some pieces missing, some free and some odd ones added.
pub fn random_catalog(edit rng: random.Rng) -> List<Piece> {
  var catalog = List<Piece>()
  for piece in sample.catalog() {
    match rng.below(12) {
      0 => {}
      1 => catalog.push(Piece { ..piece, price: 0 })
      else => catalog.push(piece)
    }
  }

  for _ in 0..rng.below(12) { catalog.append(odd_piece(edit rng).rotations()) }
  catalog
}

// Leaves obstacles, stray pieces and gaps, as a level's author and a bulldozer would.
pub fn disturb(edit rng: random.Rng, edit board: Board, cell: Cell) {
  match rng.below(6) {
    0 => board.obstruct(cell, :solid)
    1 | 2 => board.obstruct(cell, :spannable)
    3 => board.place(cell, board.catalog[rng.below(board.catalog.size)])
    else => board.clear(cell)
  }
}

// A catalog in which many pieces would do for a cell. Some differ from another in one side, and
// some only in name, and there are few prices, so that every rule has ties to break.
pub fn crowded_catalog(edit rng: random.Rng) -> List<Piece> {
  var catalog = random_catalog(edit rng)
  for number in 0..30 {
    var piece = Piece { ..pick(edit rng, catalog), name: "variant {number}" }
    opening = pick(edit rng, Opening.all)
    match rng.below(6) {
      0 => piece.north = opening
      1 => piece.east = opening
      2 => piece.south = opening
      3 => piece.west = opening
      else => {}
    }

    catalog.push(piece)
  }

  for edit piece in catalog { piece.price = rng.below(4) }
  rng.shuffle(edit catalog)
  catalog
}

// A run from one edge of the board to the opposite one. Half of them are straight.
pub fn long_run(edit rng: random.Rng) -> Run {
  x = rng.below(size)
  var ends = [
    Cell { x, y: 0 },
    Cell { x: if rng.below(2) == 0 { x } else { rng.below(size) }, y: size - 1 },
  ]
  if rng.below(2) == 0 {
    for edit end in ends { end = Cell { x: end.y, y: end.x } }
  }

  rng.shuffle(edit ends)
  Run { start: ends[0], end: ends[1], bend: pick(edit rng, Bend.all) }
}

// A board with crossings along the run, which often overlap. Some differ only in network or reach.
pub fn board_of_crossings(edit rng: random.Rng, run: Run) -> Board {
  ramps = [("road", "viaduct"), ("road", "viaduct"), ("road", "ferry"), ("belt", "ferry")].map(
    ((network, kind)) => {
      span = Span { kind, reach: 3 + rng.below(3), side: :north }
      Piece {
        name: kind,
        network,
        price: rng.below(50),
        north: :two_way,
        south: :two_way,
        span,
      }.rotations()
    }
  )

  var board = Board(size, size, random_catalog(edit rng) + ramps.flat_map(each => copy each))
  stops = run.stops()
  for stop in stops {
    if rng.below(2) == 0 { disturb(edit rng, edit board, stop.cell) }
  }

  for _ in 0..4 {
    at = rng.below(stops.size - 1)
    side = stops[at].exit else panic("only the last stop has no exit")
    landing = pick(edit rng, stops[at + 1..].filter(stop => stop.entry == side.opposite()))
    facings = pick(edit rng, ramps)
    board.place(stops[at].cell, facings[Int(side)])
    board.place(landing.cell, facings[Int(side.opposite())])
  }

  board
}
