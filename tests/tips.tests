// Runs that have the loose tip of a line in their middle. tip_rules.tests checks the same rules on
// random boards.

import track { Piece, Preview, Span }
import ../demo/sample
import ./extras { street, way_off, way_on }
import ./helpers { board, cell, laid, run, shown }

test "a drag that follows a line bends its tip, wherever it began" {
  along = run((each(0, 1, 2), 0), (2, 2))
  expect laid("→→→ ... ...", "belt", along) == ("→→↴ ..↓ ..↓", 2)
  expect laid("╶── ... ...", "road", along) == ("╶─┐ ..│ ..╵", 20)
}

test "a drag that comes in by a tip bends it, wherever it ends" {
  x = each(0, 1, 2)
  expect laid("╶── ... ...", "road", run((2, 2), (x, 0), :vertical_first)) == ("╶─┐ ..│ ..╵", 20)
  expect laid("... ... →→→", "belt", run((0, 0), (x, 2), :vertical_first)) == ("↓.. ↓.. ↳→→", 2)
}

test "a corner at a tip is straightened" {
  expect laid("→↴..", "belt", run((0, 0), (3, 0))) == ("→→→→", 2)
}

test "a corner at a tip can become either end of a crossing" {
  expect laid("→↴~..", "belt", run((0, 0), (4, 0))) == ("→▷~▶→", 10)
  expect laid("..~↳→", "belt", run((0, 0), (4, 0))) == ("→▷~▶→", 10)
}

test "a straight at a tip can become the end of a crossing that turns" {
  span = Span { kind: "tunnel", reach: 3, side: :south }
  chute = Piece { name: "way down", network: "belt", price: 7, west: :inlet, south: :outlet, span }
  preview = Preview(board("→→ .~ ..", sample.catalog() + [chute]), run((0, 0), (1, 2)), "belt")
  expect preview.can_build() and preview.price == 6 + 5
  expect preview.ghosts[cell((1, 0))].piece == chute
}

test "a piece that's loose at both ends is bent too" {
  expect laid(".─ ..", "road", run((0, 0), (1, 1))) == ("╶┐ .╵", 18)
}

test "an opening that's connected is kept" {
  along = run((0, 0), (2, 2))
  expect shown("→→→→ .... ....", "belt", along) == "→→X→ ..↓. ..↓."
  expect laid("╶──╴ .... ....", "road", along) == ("╶─┬╴ ..│. ..╵.", 26)
}

test "a run that uses neither of a tip's openings keeps both" {
  expect laid(".. ╶─ ..", "road", run((1, 0), (1, 2))) == (".╷ ╶┼ .╵", 31)
}

test "a junction keeps its loose arms" {
  expect shown(".. ╶┴ ..", "road", run((0, 1), (1, 2))) == ".. ╶┼ .╵"
}

test "a one-way street is carried over a river, wherever on it a two-way drag began or ended" {
  catalog = sample.catalog() + [street, way_on, way_off]
  expect shown(">>~..", "road", run((each(0, 1), 0), (4, 0)), catalog) == ">n~╡╴"
  expect shown("..~>>", "road", run((0, 0), (each(3, 4), 0)), catalog) == "╶╞~f>"
}
