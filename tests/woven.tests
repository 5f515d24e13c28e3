// Drags along a row that has two kinds of crossing, woven together.

import track { Preview, Removal }
import ./extras { board_with, built_with, long_tunnel, viaduct }
import ./helpers { cell, run }

test "a belt passes one tunnel's end in another, to start or stop on the ground above the first" {
  (before, from, to, after, price) = each(
    (".[.▷].▶", 0, 5, "→[.▷]→▶", 2),
    (".[.▷]..▶", 0, 6, "→[.▷]→→▶", 3),
    ("→[▷].▶", 0, 4, "→[▷]→▶", 1),
    ("▷.[▶]→", 1, 5, "▷→[▶]→", 1),
  )

  along = run((from, 0), (to, 0))
  expect built_with(before, long_tunnel(), "belt", along, is_joining: each(false, true))
    == (after, price)
}

test "repeating a drag mends a road whose bridge is woven with a viaduct" {
  var town = board_with("....~.~.....", [viaduct])
  first = run((1, 0), (10, 0))
  for along in [first, run((5, 0), (5, 0)), run((0, 0), (5, 0))] {
    _ = Preview(town, along, "road").commit(edit town)
  }

  _ = Removal(town, run((1, 0), (1, 0)), "road").commit(edit town)
  repair = Preview(town, first, "road")
  expect repair.can_build() and repair.price == 8
  expect repair.ghosts.keys() == [cell((1, 0))]
  expect repair.ghosts[cell((1, 0))].piece == board_with("╶", []).piece_at(cell((0, 0)))
}
