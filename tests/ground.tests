// Runs that stay on the ground.

import track { Board, Piece, Preview }
import ../demo/sample
import ./extras { paved, street }
import ./helpers { board, catalog_with, catalog_without, cell, laid, removed, run, shown }

test "a run gets ends, straights and a corner" {
  expect shown("... ... ...", "road", run((0, 0), (2, 2))) == "╶─┐ ..│ ..╵"
  expect shown("... ... ...", "road", run((0, 0), (2, 2), :vertical_first)) == "╷.. │.. └─╴"
  expect Preview(board("... ... ..."), run((0, 0), (2, 2)), "road").price == 8 + 10 + 12 + 10 + 8
}

test "belts flow the way that they were dragged" {
  expect shown("... ...", "belt", run((0, 0), (2, 1))) == "→→↴ ..↓"
  expect shown("... ...", "belt", run((2, 1), (0, 0))) == "↑.. ⬑←←"
}

test "a click lays the simplest piece, and leaves alone one that's there" {
  expect shown(".", "road", run((0, 0), (0, 0))) == "╶"
  expect shown("│", "road", run((0, 0), (0, 0))) == "│"
}

test "pieces that a run meets become junctions, for the difference in price" {
  expect shown(".│. .│. .│.", "road", run((0, 1), (2, 1))) == ".│. ╶┼╴ .│."
  expect shown(".│. .│. .│.", "road", run((0, 1), (1, 1))) == ".│. ╶┤. .│."
  expect shown(".↓ .↓ .↓", "belt", run((0, 1), (1, 1))) == ".↓ →⇊ .↓"

  preview = Preview(board(".│."), run((0, 0), (2, 0)), "road")
  ghost = preview.ghosts[cell((1, 0))]
  expect ghost.replaces?.name == "straight" and ghost.price == 15 and preview.price == 31
}

test "an upgrade to a cheaper piece is free, and not a refund" {
  catalog = sample.catalog()
    .map(piece => if piece.name == "tee" { Piece { ..piece, price: 1 } } else { piece })
  expect Preview(board("│ │ │", catalog), run((0, 1), (0, 1)), "road").price == 0
  expect Preview(board("│. │. │.", catalog), run((0, 1), (1, 1)), "road").price == 8
}

test "an upgrade doesn't keep a dearer grade, and a removal doesn't bring it back" {
  catalog = sample.catalog() + [paved]
  along = run((1, 0), (1, 2))
  expect laid("... ╶━╴ ...", "road", along, catalog) == (".╷. ╶┼╴ .╵.", 16)
  expect removed(".╷. ╶┼╴ .╵.", "road", along, catalog) == ("... ╶─╴ ...", 31)
}

test "a total can be more than the highest price of a piece" {
  catalog = sample.catalog().map(piece => Piece { ..piece, price: 4_294_967_295 })
  along = run((0, 0), (2, 0))
  expect laid("...", "road", along, catalog) == ("╶─╴", 12_884_901_885)
  expect removed("╶─╴", "road", along, catalog) == ("...", 12_884_901_885)
}

test "of pieces with the same shape, the cheapest is laid" {
  gravel = Piece { name: "gravel", network: "road", price: 3, west: :two_way, east: :two_way }
  preview = Preview(Board(3, 1, sample.catalog() + [gravel]), run((0, 0), (2, 0)), "road")
  expect preview.ghosts[cell((1, 0))].piece == gravel
}

test "a complete run has no ghosts and no price" {
  preview = Preview(board("─┼┐ ..│"), each(run((0, 0), (2, 1)), run((1, 0), (0, 0))), "road")
  expect preview.ghosts.is_empty() and preview.price == 0 and preview.can_build()
}

test "a run's ends join open ends that face them, but its middle doesn't" {
  expect shown("╶..╴", "road", run((1, 0), (2, 0))) == "╶──╴"
  expect shown("→. ..", "belt", run((1, 0), (1, 1))) == "→↴ .↓"
  expect shown(".╷. ...", "road", run((0, 1), (2, 1))) == ".╷. ╶─╴"
}

test "a larger piece stands in for a missing one, unless it would join something by accident" {
  catalog = catalog_without(["corner", "crossroads"])
  expect shown("... ... ...", "road", run((0, 1), (1, 2)), catalog) == "... ╶┬. .╵."
  expect shown("... ..╴ ...", "road", run((0, 1), (1, 2)), catalog) == "... ╶┤╴ .╵."
  expect shown(".╷. ..╴ ...", "road", run((0, 1), (1, 2)), catalog) == ".╷. ╶X╴ .╵."
}

test "a fixed piece is joined but never replaced" {
  expect shown("D..", "road", run((0, 0), (2, 0))) == "D─╴"
  expect shown("D .", "road", run((0, 0), (0, 1))) == "X ╵"
}

test "each cell that prevents building says why" {
  blockers = Preview(board(".#─←↑."), run((0, 0), (5, 0)), "belt").blockers
  expect blockers.keys() == [cell((1, 0)), cell((2, 0)), cell((3, 0)), cell((4, 0))]
  expect blockers.values() == [:obstacle, :other_network, :wrong_way, :no_piece]
  expect Preview(board("."), run((0, 0), (0, 0)), "canal").blockers.values() == [:no_piece]
}

test "an end that's off the board prevents building, however far off it is" {
  outside = each((-1, 0), (2, 0), (0, 1), (Int.max_value(), Int.min_value()))
  preview = Preview(board(".."), each(run((0, 0), outside), run(outside, (0, 0))), "road")
  expect preview.blockers == Map.of_pairs([(cell(outside), :off_board)])
  expect preview.ghosts.is_empty()
}

test "a network with both kinds of piece is one-way only when asked" {
  empty = Board(3, 1, catalog_with([street]))
  middle = cell((1, 0))
  expect Preview(empty, run((0, 0), (2, 0)), "road").ghosts[middle].piece.name == "straight"
  expect Preview(empty, run((0, 0), (2, 0)), "road", is_one_way: true).ghosts[middle].piece
    == street
}

test "a run from the loose tip of a line bends it" {
  expect shown("╶─ ..", "road", run((1, 0), (1, 1))) == "╶┐ .╵"
  expect shown("→→ ..", "belt", run((1, 0), (1, 1))) == "→↴ .↓"
  expect shown("→→ ..", "belt", run((0, 1), (0, 0))) == "↱→ ↑."
  expect shown("→ .", "belt", run((0, 0), (0, 1))) == "↴ ↓"
}

test "only a tip that the run carries on from is bent" {
  expect shown("╶─╴ ...", "road", run((1, 0), (1, 1))) == "╶┬╴ .╵."
  expect shown("─ .", "road", run((0, 0), (0, 1))) == "┬ ╵"
  expect shown("→→ ..", "belt", run((1, 1), (1, 0))) == "→⇉ .↑"
  expect shown(".. ╶─ ..", "road", run((1, 0), (1, 2))) == ".╷ ╶┼ .╵"
}
