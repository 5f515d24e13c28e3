const road = Piece { name: "straight", network: "road", price: 1, west: :two_way, east: :two_way }
const belt = Piece { name: "belt", network: "belt", price: 1, west: :inlet, east: :outlet }
const belt_back = Piece { ..belt, west: :outlet, east: :inlet }

fn at(x: Int) -> Cell { Cell { x, y: 0 } }

// Makes a board of one row, whose catalog is the pieces in it.
fn row(pieces: [Piece?]) -> Board {
  var board = Board(pieces.size, 1, pieces.filter_map(piece => piece))
  for x, slot in pieces {
    if slot is some(piece) { board.place(at(x), piece) }
  }

  board
}

test "a cell holds the last thing that was put there" {
  var board = row([road, none])
  expect board.piece_at(at(0)) == road and board.occupied_cells() == [at(0)]
  board.obstruct(at(0), :solid)
  expect board.piece_at(at(0)) is none and board.obstacle_at(at(0)) == :solid
  board.clear(at(0))
  expect board.occupied_cells().is_empty()
}

test "nothing goes off the board, or comes from outside the catalog" {
  var board = row([road, none])
  expect board.place(at(each(-1, 2)), road) fails :off_board
  expect board.obstruct(Cell { x: 0, y: each(-1, 1) }) fails :off_board
  expect board.place(at(1), belt) fails :not_in_catalog
  expect board.occupied_cells() == [at(0)]
}

test "neighbors connect if they share a network and something can flow between them" {
  board = row([road, road, belt, belt, belt_back, none])
  expect board.connection(at(0), :east) == at(1) and board.connection(at(1), :west) == at(0)
  expect board.connection(at(2), :east) == at(3) and board.connection(at(3), :west) == at(2)
  expect board.connection(at(each(1, 3, 4, 5)), :east) is none
}

const tunnel = Span { kind: "tunnel", reach: 2, side: :east }
const way_down = Piece { ..belt, span: tunnel }
const way_up = Piece { ..belt, span: tunnel.reversed() }

test "a pair connects across its reach, and not to what it passes" {
  board = row([belt, way_down, belt, none, way_up, belt])
  expect board.connection(at(1), :east) == at(4) and board.connection(at(4), :west) == at(1)
  expect board.connection(at(1), :west) == at(0) and board.connection(at(2), :west) is none
  expect row([way_down, way_up]).partner(at(0)) == at(1)
  expect row([way_down, none, none, none, way_up]).partner(at(each(0, 4))) is none
}

test "an end pairs only with the nearest end of its kind" {
  board = row([way_down, way_down, way_up])
  expect board.partner(at(0)) is none and board.partner(at(1)) == at(2)

  ramp = Piece { ..way_up, span: Span { kind: "bridge", reach: 2, side: :west } }
  expect row([way_down, ramp, way_up]).partner(at(0)) == at(2)
}

test "two entrances don't make a pair" {
  expect row([way_down, Piece { ..belt_back, span: tunnel.reversed() }]).partner(at(0)) is none
}

test "an end of another network or reach neither pairs with one nor gets in its way" {
  stranger = each(
    Piece { ..way_up, network: "pipe" },
    Piece { ..way_up, span: Span { ..tunnel.reversed(), reach: 3 } },
  )
  expect row([way_down, stranger]).partner(at(each(0, 1))) is none
  expect row([way_down, stranger, way_up]).partner(at(0)) == at(2)
}
