// Networks that have both one-way and two-way pieces.

import random
import track { Piece, Preview, Run, Side }
import ./extras { built_with, one_way_street }
import ./generators { busy_board, networks, pick, random_cell }
import ./helpers { run }

test "a two-way click lays a two-way piece, though a one-way piece is cheaper" {
  click = run((2, 0), (2, 0))
  expect built_with("╶─.─╴", [one_way_street(6)], "road", click) == ("╶───╴", 10)
  expect built_with(">>.>>", [one_way_street(6)], "road", click) == (">>─>>", 10)
}

test "a one-way click lays a one-way piece, though a two-way piece is cheaper" {
  click = run((2, 0), (2, 0))
  expect built_with(">>.>>", [one_way_street(14)], "road", click, is_one_way: true) == (">>>>>", 14)
}

test "a click chooses among all the pieces if there's none of its kind" {
  expect built_with("╶─.─╴", [], "road", run((2, 0), (2, 0)), is_one_way: true) == ("╶───╴", 10)
  expect built_with("→.→", [], "belt", run((1, 0), (1, 0))) == ("→→→", 1)
}

fn is_all_of_kind(piece: Piece, is_one_way: Bool) -> Bool {
  openings = Side.all.map(side => piece.opening(side)).filter(opening => opening != :closed)
  openings.all(opening => (opening == :two_way) != is_one_way)
}

test "a click lays the kind of piece that was asked for, whenever there's one on sale" (seed: u32) {
  var rng = random.new(seed)
  var board = busy_board(edit rng)
  for _ in 0..40 {
    cell = random_cell(edit rng)
    board.clear(cell)
    network = pick(edit rng, networks)
    is_one_way = rng.below(2) == 0
    on_sale = board.catalog.filter(piece => {
      piece.network == network
        and not piece.is_fixed
        and piece.span is none
        and is_all_of_kind(piece, is_one_way)
    })

    preview = Preview(board, Run { start: cell, end: cell }, network, is_one_way, rng.below(2) == 0)
    expect on_sale.is_empty() or on_sale.has(preview.ghosts[cell].piece)
  }
}
