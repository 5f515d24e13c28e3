// Taking up lines on the ground.

import track { Piece, Removal }
import ../demo/sample
import ./helpers { board, catalog_without, cell, removed, run }

const crossroads = "..╷.. ╶─┼─╴ ..╵.."

test "a crossroads keeps the arms that the drag doesn't follow" {
  expect removed(crossroads, "road", run((0, 1), (4, 1))) == ("..╷.. ..│.. ..╵..", 51)
  expect removed(crossroads, "road", run((2, 1), (2, 2))) == ("..╷.. ╶─┴─╴ .....", 15)
  expect removed(crossroads, "road", run((0, 1), (2, 2))) == ("..╷.. ..└─╴ .....", 39)
}

test "a click empties its cell, unless the piece is fixed or another network's" {
  expect removed(crossroads, "road", run((2, 1), (2, 1))) == ("..╷.. ╶─.─╴ ..╵..", 25)
  x = each(0..4)
  expect removed("D→#.", "road", run((x, 0), (x, 0))) == ("D→#.", 0)
}

test "a gap in a road gets two dead ends, and each cell shows its refund" {
  along = run((2, 0), (4, 0))
  expect removed("╶─────╴", "road", along) == ("╶─╴.╶─╴", 14)

  changes = Removal(board("╶─────╴"), along, "road").changes
  expect changes.keys() == [cell((2, 0)), cell((3, 0)), cell((4, 0))]
  expect changes.values().map(change => Int(change.refund)) == [2, 10, 2]
  expect changes.values().all(change => change.removes.name == "straight")
}

test "a belt is taken up whichever way it flows" {
  expect removed("→→→→→", "belt", each(run((3, 0), (1, 0)), run((1, 0), (3, 0)))) == ("→...→", 3)
}

test "a merge becomes a belt without one inlet, and goes without its outlet" {
  merge = "..↓.. →→⇒→→"
  expect removed(merge, "belt", run((2, 0), (2, 1))) == ("..... →→→→→", 4)
  expect removed(merge, "belt", run((2, 1), (4, 1))) == ("..↓.. →→...", 6)
}

test "what isn't the line is passed" {
  expect removed("D──.│.→#", "road", run((0, 0), (7, 0))) == ("D...│.→#", 20)
}

test "an opening that meets nothing isn't kept" {
  expect removed("─┼─", "road", run((0, 0), (2, 0))) == ("...", 45)
  expect removed(".╷. ─┼─", "road", run((0, 1), (2, 1))) == (".╷. .╵.", 37)
}

test "an end that's off the board is the only blocker, and nothing changes" {
  town = board("D──.│.→#")
  removal = Removal(town, run((0, 0), (8, 0)), "road")
  expect removal.blockers.keys() == [cell((8, 0))] and removal.blockers[cell((8, 0))] == :off_board
  expect removal.changes.is_empty() and removal.refund == 0
  expect Removal(town, run((-1, 0), (1 << 60, 0)), "road").blockers.size == 2
}

test "a junction stays as it is if no piece would keep its other lines" {
  expect removed(crossroads, "road", run((2, 1), (2, 2)), catalog_without(["tee"]))
    == ("..╷.. ╶─┼─╴ .....", 8)
}

fn priced(name: Str, price: u8) -> List<Piece> {
  sample.catalog().map(piece => if piece.name == name { Piece { ..piece, price } } else { piece })
}

test "a piece is never swapped for a dearer one" {
  along = run((2, 0), (4, 0))
  expect removed("─────────", "road", along, priced("dead end", 20)) == ("──...────", 30)
  expect removed("─────────", "road", along, priced("dead end", 10)) == ("──╴.╶────", 10)
}

test "the fewest openings win over the lowest price" {
  expect removed(".╷. ─┼─", "road", run((0, 1), (2, 1)), priced("straight", 1)) == (".╷. .╵.", 19)
}
