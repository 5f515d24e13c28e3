// Previews have to be quick, since a game makes one after each move of the pointer. These tests
// fail by going over the limit on a test's steps.

import track { Board, Piece, Preview, Span }
import ../demo/sample
import ./helpers { cell, run }

fn catalog_with_reach(reach: Size) -> List<Piece> {
  sample.catalog()
    .map(piece => Piece { ..piece, span: piece.span.map(span => Span { ..span, reach }) })
}

// Puts a bridge along the top row, from one edge of the board to the other.
fn add_bridge(edit board: Board) {
  ramps = board.catalog.filter(piece => piece.name == "ramp")
  board.place(cell((0, 0)), ramps[0])
  board.place(cell((board.width - 1, 0)), ramps[2])
}

test "a road under a long bridge is soon found to be blocked by a stream" {
  width = 2048
  var town = Board(width, 1, catalog_with_reach(width))
  add_bridge(edit town)
  town.obstruct(cell((width / 2, 0)))
  expect Preview(town, run((1, 0), (width - 2, 0)), "road").blockers.keys()
    == [cell((width / 2, 0))]
}

test "a short drag is quick on a vast board, even if bridges can be of any length" {
  side = 1 << 40
  var town = Board(side, side, catalog_with_reach(side))
  town.obstruct(cell((1, 0)))
  expect Preview(town, run((0, 0), (2, 0)), "road").commit(edit town) == 80
}
