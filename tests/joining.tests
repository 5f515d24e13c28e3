// Runs that join the open ends that they pass.

import track { Board, Piece, Preview, Run }
import ../demo/sample
import ./helpers { board, catalog_without, cell, run }

// Commits a run, and returns a picture of the board, and the price.
fn built(take town: Board, network: Str, along: Run, is_joining: Bool) -> (Text, Int) {
  price = Preview(town, along, network, is_joining: is_joining).commit(edit town)
  (sample.draw(town).replace("\n", " "), price)
}

fn on(picture: Str, network: Str, along: Run, catalog: [Piece] = sample.catalog()) -> (Text, Int) {
  built(board(picture, catalog), network, along, true)
}

fn off(picture: Str, network: Str, along: Run) -> (Text, Int) {
  built(board(picture), network, along, false)
}

test "a street joins two depots and a side street, but only when asked" {
  before = "... D.. ... D.╴ ..."
  along = run((1, 0), (1, 4))
  expect on(before, "road", along) == (".╷. D┤. .│. D┼╴ .╵.", 69)
  expect off(before, "road", along) == (".╷. D│. .│. D│╴ .╵.", 46)
  expect Preview(board(before), along, "road").price == 46
}

test "a belt joins as many feeders as the catalog and the flows allow" {
  expect on(".↓.↑.↓. ....... ..↑..↑.", "belt", run((0, 1), (6, 1)))
    == (".↓.↑.↓. →⇒⇉→→⇉→ ..↑..↑.", 16)
}

test "making a road longer upgrades the pieces that already carry it" {
  before = ".╷... ╶──╴."
  along = run((0, 1), (4, 1))
  expect on(before, "road", along) == (".╷... ╶┴──╴", 18)
  expect off(before, "road", along) == (".╷... ╶───╴", 10)

  ghosts = Preview(board(before), along, "road", is_joining: true).ghosts
  expect ghosts.map((at, ghost) => (at.x, Int(ghost.price))) == [(1, 8), (3, 2), (4, 8)]
}

test "a run's corner joins too" {
  expect on("...╴ ....", "road", run((0, 0), (2, 1))) == ("╶─┬╴ ..╵.", 44)
}

test "a ramp joins nothing, and doesn't move to make room" {
  expect on(".╷..╷. ..~...", "road", run((0, 1), (5, 1))) == (".╷..╷. ╶╞~╡┴╴", 114)
}

test "a belt, a span's side and a road that lies alongside aren't open ends" {
  town = board(".↓╥─. .....")
  expect built(town, "road", run((0, 1), (4, 1)), each(true, false)) == (".↓╥─. ╶───╴", 46)
}

test "a larger piece stands in for a missing junction, or else nothing is joined" {
  along = run((0, 1), (2, 1))
  expect on(".╷. ...", "road", along) == (".╷. ╶┴╴", 34)
  expect on(".╷. ...", "road", along, catalog_without(["tee"])) == (".╷. ╶┼╴", 41)
  expect on(".╷. ...", "road", along, catalog_without(["tee", "crossroads"])) == (".╷. ╶─╴", 26)
}

test "a preview is stale once an open end that it joins has gone" {
  var town = board(".╷. ...")
  preview = Preview(town, run((0, 1), (2, 1)), "road", is_joining: true)
  expect Preview { ..preview, is_joining: false }.commit(edit town) fails :stale

  town.clear(cell((1, 0)))
  expect preview.commit(edit town) fails :stale
  expect town.occupied_cells().is_empty()
}

test "a blocked run shows what it would join, and builds nothing" {
  var town = board(".╷... ...#.")
  preview = Preview(town, run((0, 1), (4, 1)), "road", is_joining: true)
  expect preview.blockers == Map.of_pairs([(cell((3, 1)), :obstacle)]) and preview.price == 44
  expect sample.draw(town, preview) == ".╷...\n╶┴─X╴"
  expect preview.commit(edit town) fails :blocked
  expect town == board(".╷... ...#.")
}

test "a complete run joins nothing, and is free" {
  before = ".╷..... ╶──╞~╡╴"
  expect on(before, "road", run((each(0, 1), 1), (each(1, 2, 4, 6), 1))) == (before, 0)
}

test "a run that's blocked isn't complete, even if it has nothing else to lay" {
  town = board(".╷.. ╶──#")
  preview = Preview(town, run((0, 1), (3, 1)), "road", is_joining: true)
  expect sample.draw(town, preview) == ".╷..\n╶┴─X"
}

test "a cell stays blocked even if a piece that joins would fit there" {
  town = board(".╷. ..╴ ...", catalog_without(["corner", "crossroads"]))
  preview = Preview(town, run((0, 1), (1, 2)), "road", is_joining: true)
  expect sample.draw(town, preview) == ".╷.\n╶X╴\n.╵."
}

test "a fixed piece joins nothing, and nor does a road that the run passes on a span" {
  expect on("╷.. D..", "road", run((0, 1), (2, 1))) == ("╷.. D─╴", 18)
  expect on("..╷.. .╞─╡.", "road", run((0, 1), (4, 1))) == ("..╷.. ╶╞─╡╴", 16)
}

test "the back of a ramp is an open end" {
  expect on(".╨. ... ...", "road", run((0, 1), (2, 1))) == (".╨. ╶┴╴ ...", 34)
}

test "a piece that can join nothing new isn't swapped for a plainer one" {
  expect on(".╷. ─┴.", "road", run((0, 1), (2, 1))) == (".╷. ─┴╴", 8)
  expect on("... .╶─", "road", run((0, 1), (2, 1))) == ("... ╶──", 10)
}

test "a loose tip at the run's end is bent to join, and a connected opening is kept" {
  expect on("..╷. .╶─.", "road", run((0, 1), (2, 1))) == ("..╷. ╶─┘.", 12)
  expect on("..╷. .╶─╴", "road", run((0, 1), (2, 1))) == ("..╷. ╶─┴╴", 18)
}

test "a one-way run doesn't take two-way sides in order to join" {
  street = Piece { name: "straight", network: "road", price: 1, west: :inlet, east: :outlet }
  town = board(".╷. ...", sample.catalog() + [street])
  preview = Preview(town, run((0, 1), (2, 1)), "road", is_one_way: true, is_joining: true)
  expect preview.ghosts[cell((1, 1))].piece == street
}
