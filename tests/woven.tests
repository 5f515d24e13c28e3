// Drags along a row that has two kinds of crossing, woven together.

import random
import track { Board, Piece, Preview, Removal, Run }
import ./extras { long_down, long_up, viaduct }
import ./generators { board_of_crossings, long_run, woven_row }
import ./helpers { board, catalog_with, cell, laid, run }
import ./links { destination }
import ./piece_model { choice_at }

fn two_tunnels() -> List<Piece> { catalog_with([long_down, long_up]) }

test "a belt passes one tunnel's end in another, to start or stop on the ground above the first" {
  (before, from, to, after, price) = each(
    (".[.▷].▶", 0, 5, "→[.▷]→▶", 2),
    (".[.▷]..▶", 0, 6, "→[.▷]→→▶", 3),
    ("→[▷].▶", 0, 4, "→[▷]→▶", 1),
    ("▷.[▶]→", 1, 5, "▷→[▶]→", 1),
  )

  along = run((from, 0), (to, 0))
  expect laid(before, "belt", along, two_tunnels(), is_joining: each(false, true)) == (after, price)
}

test "repeating a drag mends a road whose bridge is woven with a viaduct" {
  var town = board("....~.~.....", catalog_with([viaduct(reach: 6)]))
  first = run((1, 0), (10, 0))
  for along in [first, run((5, 0), (5, 0)), run((0, 0), (5, 0))] {
    _ = Preview(town, along, "road").commit(edit town)
  }

  _ = Removal(town, run((1, 0), (1, 0)), "road").commit(edit town)
  repair = Preview(town, first, "road")
  expect repair.can_build() and repair.price == 8
  expect repair.ghosts.keys() == [cell((1, 0))]
  expect repair.ghosts[cell((1, 0))].piece == board("╶").piece_at(cell((0, 0)))
}

// Whether ground pieces and the crossings that are already there can connect the run's first cell
// to its last. This knows nothing of how a drag is read, or of which route is best.
fn can_connect(town: Board, along: Run, is_one_way: Bool) -> Bool {
  stops = along.stops()
  var reached = Set.of([0])
  for at, stop in stops {
    if not reached.has(at) { continue }
    if choice_at(town, "road", is_one_way, stop, none) is not :blocked(_) { reached.add(at + 1) }

    span = town.piece_at(stop.cell)?.span else continue
    to = destination(town, stop.cell, span.side) else continue
    landing = stops.find_where(each => each.cell == to) else continue
    if landing > at
        and choice_at(town, "road", is_one_way, stop, span) is not :blocked(_)
        and choice_at(town, "road", is_one_way, stops[landing], span.reversed())
          is not :blocked(_) {
      reached.add(landing + 1)
    }
  }

  reached.has(stops.size)
}

// Tries each drag from one of the line's cells to another.
fn check_old_crossings_are_enough(town: Board, line: Run, is_one_way: Bool) {
  for start in line.stops() {
    for end in line.stops() {
      along = Run { ..line, start: start.cell, end: end.cell }
      if not can_connect(town, along, is_one_way) { continue }
      for is_joining in [false, true] {
        preview = Preview(town, along, "road", is_one_way, is_joining)
        expect preview.can_build()
        for _, ghost in preview.ghosts { expect ghost.piece.span == ghost.replaces?.span }
      }
    }
  }
}

test "a drag that needs no new crossing gets none, and isn't blocked" (seed: u32) {
  var rng = random.new(seed)
  row = woven_row(edit rng)
  check_old_crossings_are_enough(row, run((0, 0), (row.width - 1, 0)), rng.below(2) == 0)

  line = long_run(edit rng)
  check_old_crossings_are_enough(board_of_crossings(edit rng, line), line, false)
}

test "a drag that's complete along a tunnel stays so, though it could reach the ground above it" {
  before = "▷[▶▷].▶"
  expect laid(before, "belt", run((0, 0), (5, 0)), two_tunnels()) == (before, 0)
}

test "a drag doesn't build a new crossing to get past the end of one that it stops along" {
  town = board("..╞~.╡", catalog_with([viaduct(reach: 6)]))
  expect Preview(town, run((0, 0), (4, 0)), "road").ghosts.keys() == [cell((0, 0)), cell((1, 0))]
}

test "a drag that starts or stops on water between a tunnel's ends doesn't mean that cell" {
  (row, from, to, blocked) = each(("→[▷]~▶", 0, 4, 1), ("▷~[▶]→", 1, 5, 4))
  preview = Preview(board(row, two_tunnels()), run((from, 0), (to, 0)), "belt")
  expect preview.blockers == Map.of_pairs([(cell((blocked, 0)), :crossing)])
}

test "if the ground leaves as much to do, a drag keeps to the tunnel that it stops along" {
  preview = Preview(board("[.▷]#.▶", two_tunnels()), run((0, 0), (5, 0)), "belt")
  expect preview.blockers.keys() == [cell((0, 0))] and preview.ghosts.keys() == [cell((1, 0))]
}
