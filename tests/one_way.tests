// Networks that have both one-way and two-way pieces.

import ./extras { built_with, one_way_street }
import ./helpers { run }

test "a two-way click lays a two-way piece, though a one-way piece is cheaper" {
  click = run((2, 0), (2, 0))
  expect built_with("╶─.─╴", [one_way_street(6)], "road", click) == ("╶───╴", 10)
  expect built_with(">>.>>", [one_way_street(6)], "road", click) == (">>─>>", 10)
}

test "a one-way click lays a one-way piece, though a two-way piece is cheaper" {
  click = run((2, 0), (2, 0))
  expect built_with(">>.>>", [one_way_street(14)], "road", click, is_one_way: true) == (">>>>>", 14)
}

test "a click chooses among all the pieces if there's none of its kind" {
  expect built_with("╶─.─╴", [], "road", run((2, 0), (2, 0)), is_one_way: true) == ("╶───╴", 10)
  expect built_with("→.→", [], "belt", run((1, 0), (1, 0))) == ("→→→", 1)
}
