// Networks that have both one-way and two-way pieces.

import random
import track { Piece, Preview, Run, Side }
import ../demo/sample
import ./extras { link_road, machine, slip_road, street }
import ./generators { busy_board, networks, pick, random_cell }
import ./helpers { board, catalog_with, catalog_without, cell, laid, run }

test "a two-way drag passes a one-way piece that goes its way, and can't be repeated backward" {
  catalog = sample.catalog() + [street]
  expect laid("..>..", "road", run((0, 0), (4, 0)), catalog) == ("╶─>─╴", 36)
  expect Preview(board("╶─>─╴", catalog), run((4, 0), (0, 0)), "road").blockers
    == Map.of_pairs([(cell((2, 0)), :wrong_way)])
}

test "a belt is one-way without being asked, so it can feed a machine's two-way side or leave it" {
  catalog = sample.catalog() + [machine]
  expect laid("..M", "belt", run((0, 0), (2, 0)), catalog) == ("→→M", 2)
  expect laid("..M", "belt", run((2, 0), (0, 0)), catalog) == ("←←M", 2)
}

test "a two-way click lays a two-way piece, though a one-way piece is cheaper" {
  click = run((2, 0), (2, 0))
  expect laid("╶─.─╴", "road", click, catalog_with([street])) == ("╶───╴", 10)
  expect laid(">>.>>", "road", click, catalog_with([street])) == (">>─>>", 10)
}

test "a one-way click lays a one-way piece, though a two-way piece is cheaper" {
  click = run((2, 0), (2, 0))
  catalog = catalog_with([Piece { ..street, price: 14 }])
  expect laid(">>.>>", "road", click, catalog, is_one_way: true) == (">>>>>", 14)
}

test "a click chooses among all the pieces if there's none of its kind" {
  expect laid("╶─.─╴", "road", run((2, 0), (2, 0)), is_one_way: true) == ("╶───╴", 10)
  expect laid("→.→", "belt", run((1, 0), (1, 0))) == ("→→→", 1)
}

fn is_all_of_kind(piece: Piece, is_one_way: Bool) -> Bool {
  openings = Side.all.map(side => piece.opening(side)).filter(opening => opening != :closed)
  openings.all(opening => (opening == :two_way) != is_one_way)
}

test "a click lays the kind of piece that was asked for, whenever there's one on sale" (seed: u32) {
  var rng = random.new(seed)
  var town = busy_board(edit rng)
  for _ in 0..40 {
    at = random_cell(edit rng)
    town.clear(at)
    network = pick(edit rng, networks)
    is_one_way = rng.below(2) == 0
    on_sale = town.catalog.filter(piece => {
      piece.network == network
        and not piece.is_fixed
        and piece.span is none
        and is_all_of_kind(piece, is_one_way)
    })

    preview = Preview(town, Run { start: at, end: at }, network, is_one_way, rng.below(2) == 0)
    expect on_sale.is_empty() or on_sale.has(preview.ghosts[at].piece)
  }
}

// Lays a street from north to south, with joining on, past what's at the left of the middle row.
fn street_past(picture: Str, missing: [Str] = []) -> (Text, Int) {
  catalog = catalog_without(missing) + slip_road.rotations() + street.rotations()
  laid(picture, "road", run((1, 0), (1, 2)), catalog, is_joining: true)
}

test "a two-way street joins a depot by a two-way side, or not at all" {
  expect street_past("... D.. ...") == (".╷. D┤. .╵.", 34)
  expect street_past("... D.. ...", ["tee"]) == (".╷. D┼. .╵.", 41)
  expect street_past("... D.. ...", ["tee", "crossroads"]) == (".╷. D│. .╵.", 26)
}

test "a two-way street may join a one-way street by a one-way side" {
  expect street_past("... <.. ...") == (".╷. <s. .╵.", 30)
}

test "a two-way run's end joins a two-way road by a two-way side" {
  expect laid("╶─...", "road", run((2, 0), (4, 0)), catalog_with([link_road])) == ("╶───╴", 28)
}

test "a two-way run's end is blocked if it could only join by a one-way side" {
  town = board("D..", sample.catalog().filter(piece => piece.is_fixed) + link_road.rotations())
  expect Preview(town, run((1, 0), (2, 0)), "road").blockers
    == Map.of_pairs([(cell((1, 0)), :no_piece)])
}
