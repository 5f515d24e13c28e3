// Runs that join the open ends that they pass.

import track { Preview }
import ../demo/sample
import ./extras { street }
import ./helpers { board, catalog_without, cell, laid, picture_of, run }

test "a street joins two depots and a side street, but only when asked" {
  before = "... D.. ... D.╴ ..."
  along = run((1, 0), (1, 4))
  expect laid(before, "road", along, is_joining: true) == (".╷. D┤. .│. D┼╴ .╵.", 69)
  expect laid(before, "road", along) == (".╷. D│. .│. D│╴ .╵.", 46)
  expect Preview(board(before), along, "road").price == 46
}

test "a belt joins as many feeders as the catalog and the flows allow" {
  expect laid(".↓.↑.↓. ....... ..↑..↑.", "belt", run((0, 1), (6, 1)), is_joining: true)
    == (".↓.↑.↓. →⇒⇉→→⇉→ ..↑..↑.", 16)
}

test "making a road longer upgrades the pieces that already carry it" {
  before = ".╷... ╶──╴."
  along = run((0, 1), (4, 1))
  expect laid(before, "road", along, is_joining: true) == (".╷... ╶┴──╴", 18)
  expect laid(before, "road", along) == (".╷... ╶───╴", 10)

  ghosts = Preview(board(before), along, "road", is_joining: true).ghosts
  expect ghosts.map((at, ghost) => (at.x, Int(ghost.price))) == [(1, 8), (3, 2), (4, 8)]
}

test "a run's corner joins too" {
  expect laid("...╴ ....", "road", run((0, 0), (2, 1)), is_joining: true) == ("╶─┬╴ ..╵.", 44)
}

test "a ramp joins nothing, and doesn't move to make room" {
  expect laid(".╷..╷. ..~...", "road", run((0, 1), (5, 1)), is_joining: true)
    == (".╷..╷. ╶╞~╡┴╴", 114)
}

test "a belt, a span's side and a road that lies alongside aren't open ends" {
  expect laid(".↓╥─. .....", "road", run((0, 1), (4, 1)), is_joining: each(true, false))
    == (".↓╥─. ╶───╴", 46)
}

test "a larger piece stands in for a missing junction, or else nothing is joined" {
  along = run((0, 1), (2, 1))
  expect laid(".╷. ...", "road", along, is_joining: true) == (".╷. ╶┴╴", 34)
  expect laid(".╷. ...", "road", along, catalog_without(["tee"]), is_joining: true)
    == (".╷. ╶┼╴", 41)
  expect laid(".╷. ...", "road", along, catalog_without(["tee", "crossroads"]), is_joining: true)
    == (".╷. ╶─╴", 26)
}

test "a preview is stale once an open end that it joins has gone" {
  var town = board(".╷. ...")
  preview = Preview(town, run((0, 1), (2, 1)), "road", is_joining: true)
  expect Preview { ..preview, is_joining: false }.commit(edit town) fails :stale

  town.clear(cell((1, 0)))
  expect preview.commit(edit town) fails :stale
  expect town.occupied_cells().is_empty()
}

test "a blocked run shows what it would join, and builds nothing" {
  var town = board(".╷... ...#.")
  preview = Preview(town, run((0, 1), (4, 1)), "road", is_joining: true)
  expect preview.blockers == Map.of_pairs([(cell((3, 1)), :obstacle)]) and preview.price == 44
  expect picture_of(town, preview) == ".╷... ╶┴─X╴"
  expect preview.commit(edit town) fails :blocked
  expect town == board(".╷... ...#.")
}

test "a complete run joins nothing, and is free" {
  before = ".╷..... ╶──╞~╡╴"
  expect laid(before, "road", run((each(0, 1), 1), (each(1, 2, 4, 6), 1)), is_joining: true)
    == (before, 0)
}

test "a run that's blocked isn't complete, even if it has nothing else to lay" {
  expect laid(".╷.. ╶──#", "road", run((0, 1), (3, 1)), is_joining: true) == (".╷.. ╶┴─X", 8)
}

test "a cell stays blocked even if a piece that joins would fit there" {
  catalog = catalog_without(["corner", "crossroads"])
  expect laid(".╷. ..╴ ...", "road", run((0, 1), (1, 2)), catalog, is_joining: true)
    == (".╷. ╶X╴ .╵.", 16)
}

test "a fixed piece joins nothing, and nor does a road that the run passes on a span" {
  expect laid("╷.. D..", "road", run((0, 1), (2, 1)), is_joining: true) == ("╷.. D─╴", 18)
  expect laid("..╷.. .╞─╡.", "road", run((0, 1), (4, 1)), is_joining: true) == ("..╷.. ╶╞─╡╴", 16)
}

test "the back of a ramp is an open end" {
  expect laid(".╨. ... ...", "road", run((0, 1), (2, 1)), is_joining: true) == (".╨. ╶┴╴ ...", 34)
}

test "a piece that can join nothing new isn't swapped for a plainer one" {
  expect laid(".╷. ─┴.", "road", run((0, 1), (2, 1)), is_joining: true) == (".╷. ─┴╴", 8)
  expect laid("... .╶─", "road", run((0, 1), (2, 1)), is_joining: true) == ("... ╶──", 10)
}

test "a loose tip at the run's end is bent to join, and a connected opening is kept" {
  expect laid("..╷. .╶─.", "road", run((0, 1), (2, 1)), is_joining: true) == ("..╷. ╶─┘.", 12)
  expect laid("..╷. .╶─╴", "road", run((0, 1), (2, 1)), is_joining: true) == ("..╷. ╶─┴╴", 18)
}

test "a one-way run doesn't take two-way sides in order to join" {
  catalog = sample.catalog() + [street]
  expect laid(".╷. ...", "road", run((0, 1), (2, 1)), catalog, is_one_way: true, is_joining: true)
    == (".╷. >>>", 18)
}
