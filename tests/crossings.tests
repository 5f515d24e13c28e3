// Runs that span what's in their way. The sample's bridges reach 4 cells, and its tunnels 3.

import track { Board, Piece, Preview, Span }
import ../demo/sample
import ./extras { open_ramp, shut_ramp, street, viaduct }
import ./helpers { board, catalog_with, catalog_without, cell, laid, run, shown }

// Drags from the left end of a single row to its right end.
fn across(row: Str, network: Str) -> Text {
  shown(row, network, run((0, 0), (row.char_count() - 1, 0)))
}

test "a pair spans an obstacle, as tightly as it can" {
  expect across("...~~...", "road") == "╶─╞~~╡─╴"
  expect across(".~.", "belt") == "▷~▶"
  expect shown(". ~ .", "belt", run((0, 2), (0, 0))) == "▲ ~ △"
  expect Preview(board("..~~.."), run((0, 0), (5, 0)), "road").price == 8 + 40 + 40 + 8
}

test "other networks are spanned, and so are lines that have no junction" {
  expect across("..↓..", "road") == "╶╞↓╡╴"
  expect across("..↓..", "belt") == "→▷↓▶→"
  expect shown("..│..", "road", run((0, 0), (4, 0)), catalog_without(["crossroads"])) == "╶╞│╡╴"
}

test "an obstacle that can't be spanned prevents building" {
  expect across(".~~~.", "belt") == "▷~~~▶"
  expect across(".~~~~.", "belt") == "→XXXX→"
  expect across("..#..", "belt") == "→→X→→"
  expect across("..~", "belt") == "→→X"
  expect across("~..", "belt") == "X→→"
}

test "a span doesn't turn a corner" {
  expect shown("..~ ...", "belt", run((0, 0), (2, 1))) == "→→X ..↓"
  expect shown(".~. ...", "belt", run((0, 0), (2, 1))) == "→X↴ ..↓"
}

test "a crossing starts early or covers several obstacles where it has to" {
  expect across("..~.~..", "belt") == "→▷~.~▶→"
  expect across(".~..~.", "belt") == "▷~▶▷~▶"
  expect across("..│~..", "road") == "╶╞│~╡╴"
}

test "a run stays on the ground even where a crossing is cheaper" {
  catalog = sample.catalog()
    .map(piece => if piece.span is none { piece } else { Piece { ..piece, price: 0 } })
  expect shown("......", "road", run((0, 0), (5, 0)), catalog) == "╶────╴"
}

test "the cheapest kind of crossing that reaches is used" {
  span = Span { kind: "plank", reach: 1, side: :east }
  plank = Piece { name: "plank", network: "road", price: 2, west: :two_way, east: :two_way, span }
  var town = Board(7, 1, sample.catalog() + plank.rotations())
  for x in [1, 4, 5] { town.obstruct(cell((x, 0))) }
  ghosts = Preview(town, run((0, 0), (6, 0)), "road").ghosts
  expect ghosts.values().map(ghost => ghost.piece.name) == ["plank", "plank", "ramp", "ramp"]
}

test "a line that stops at the bank is carried on across" {
  expect across("→→~..", "belt") == "→▷~▶→"
  expect across("╶╴~╶╴", "road") == "╶╞~╡╴"
}

test "a crossing that's there is used, and one that has lost an end is mended" {
  expect Preview(board("→▷.~.▶→"), run((0, 0), (6, 0)), "belt").ghosts.is_empty()
  expect across(".▷.~.▶.", "belt") == "→▷.~.▶→"
  expect across("▷~..", "belt") == "▷~▶→"
  expect across("..~.▶", "belt") == "→▷~.▶"
}

test "a crossing that's there is followed even over a solid obstacle, but isn't mended over one" {
  expect across("╶╞#╡╴", "road") == "╶╞#╡╴"
  expect across(".▷#.#▶.", "belt") == "→▷#.#▶→"
  expect shown("╶╞#╡── ......", "road", run((0, 0), (5, 1))) == "╶╞#╡─┐ .....╵"
  expect across("▷#..", "belt") == "XX→→"
  expect across("▷#▶.#.", "belt") == "▷#▶→X→"
}

test "a new crossing never splits a pair, or cuts a line on the ground" {
  expect shown("▷.~.▶", "belt", run((1, 0), (3, 0))) == "▷→X→▶"
  expect shown("▷.~.▶", "belt", run((3, 0), (1, 0))) == "▷←X←▶"
  expect shown("╶──~. ...~.", "road", run((1, 0), (4, 0))) == "╶─╞~╡ ...~."
  expect shown("─┬~. .│~.", "road", run((0, 0), (3, 0))) == "─┬X╴ .│~."
}

test "crossings pass each other at right angles" {
  expect shown("... ▷~▶ ...", "belt", run((1, 0), (1, 2))) == ".▽. ▷~▶ .▼."
}

test "an end that has nowhere to land prevents building" {
  expect Preview(board(".▷#."), run((0, 0), (3, 0)), "belt").blockers.values()
    == [:crossing, :obstacle]
}

test "a drag that starts or stops partway along a crossing finds that part complete" {
  preview =
    Preview(board("╶╞.~.╡╴"), each(run((0, 0), (each(2, 3, 4), 0)), run((3, 0), (6, 0))), "road")
  expect preview.can_build() and preview.ghosts.is_empty()
  expect shown("▷.~▶..", "belt", run((1, 0), (5, 0))) == "▷.~▶→→"
  expect shown("▷.~▶..", "belt", run((2, 0), (0, 0))) == "X←X▶.."
}

test "a drag that stays between a bridge's ends builds on the ground below" {
  expect laid("╶╞...╡╴", "road", run((2, 0), (4, 0))) == ("╶╞╶─╴╡╴", 26)
}

test "a drag along a bridge is blocked if it stops where another road passes below" {
  expect Preview(board("...╷... ╶╞.│.╡╴ ...╵..."), run((0, 1), (3, 1)), "road").blockers
    == Map.of_pairs([(cell((1, 1)), :crossing)])
}

fn viaducts() -> List<Piece> { catalog_with([viaduct(reach: 4)]) }

test "a drag that starts or stops partway along two crossings is complete by either" {
  (row, x) = each(("(╞.╡)", 4), ("(╞.╡╞)╡", 6))
  preview = Preview(board(row, viaducts()), each(run((2, 0), (x, 0)), run((x, 0), (2, 0))), "road")
  expect preview.can_build() and preview.ghosts.is_empty()
}

test "a drag that starts or stops along two crossings takes the one that leaves less to do" {
  along = each(run((2, 0), (8, 0)), run((8, 0), (2, 0)))
  preview = Preview(board("(╞.╡.)...", viaducts()), along, "road")
  expect preview.can_build() and preview.ghosts.keys().map(at => at.x).sorted() == [6, 7, 8]
  expect Preview(board("(╞.╡#).#.", viaducts()), along, "road").blockers.keys() == [cell((7, 0))]
}

// It starts along the viaduct and stops along the bridge, but can't get from one to the other.
test "a drag that can follow only one of two crossings takes the one that isn't blocked" {
  along = each(run((1, 0), (4, 0)), run((4, 0), (1, 0)))
  preview = Preview(board("(.╞)~╡", viaducts()), along, "road")
  expect preview.can_build() and preview.ghosts.keys() == [cell((1, 0))]
}

test "an upgrade doesn't open a crossing that the run only passes" {
  // If opening it would join the far end, the run bridges over it instead.
  (picture, left) = each(("... c.╡ ...", shut_ramp), ("... c.. ...", open_ramp))
  var town = board(picture, sample.catalog() + [shut_ramp, open_ramp])
  _ = Preview(town, run((0, 0), (0, 2)), "road").commit(edit town)
  expect town.piece_at(cell((0, 1))) == left
  expect town.partner(cell((0, 1))) is none
}

test "a run uses a crossing that's there, and doesn't tunnel under its ends" {
  span = Span { kind: "tunnel", reach: 2, side: :east }
  mouth = Piece { name: "mouth", network: "road", price: 60, west: :two_way, east: :two_way, span }
  expect laid("..╞....╡..", "road", run((0, 0), (9, 0)), catalog_with([mouth]))
    == ("╶─╞....╡─╴", 8 + 10 + 10 + 8)
}

test "a belt that's dragged backward tunnels under the old one, if there's room" {
  along = run((4, 0), (0, 0))
  expect shown(".→→→.", "belt", along) == "◀→→→◁"
  expect Preview(board(".→→→→"), along, "belt").blockers.values() == List.filled(4, :wrong_way)
}

test "a one-way run gets the cheapest kind of crossing, even a two-way one" {
  (price, kind) = each((50, "bridge"), (30, "tunnel"))
  span = Span { kind: "tunnel", reach: 3, side: :east }
  one_way =
    [none, some(span), some(span.reversed())].map(own => Piece { ..street, price, span: own })
  town = board("..~..", sample.catalog() + one_way)
  ghosts = Preview(town, run((0, 0), (4, 0)), "road", is_one_way: true).ghosts
  expect ghosts[cell((1, 0))].piece.span?.kind == kind
}
