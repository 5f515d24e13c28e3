// Taking up lines that have bridges and tunnels.

import track { Piece, Removal, Run }
import ../demo/sample
import ./extras { long_down, long_up, merging_exit, ramp_to_east, ramp_to_west }
import ./helpers { board, catalog_with, catalog_without, cell, removed, run }

test "a belt that turns above a tunnel is left alone" {
  along = each(run((0, 1), (5, 1)), run((5, 1), (0, 1)))
  expect removed("..↓... →▷↳↴▶→ ...↓..", "belt", along) == ("..↓... ..↳↴.. ...↓..", 12)
}

test "taking up half of a bridge leaves a dead end at the other" {
  along = run((0, 0), (3, 0))
  expect removed("╶─╞~~╡─╴", "road", along) == ("...~~╶─╴", 90)

  far = Removal(board("╶─╞~~╡─╴"), along, "road").changes[cell((5, 0))]
  expect far.leaves?.name == "dead end" and far.refund == 32
}

test "a bridge goes with the road that leads to it, or with a click on one end" {
  expect removed("╶─╞~~╡─╴", "road", run((0, 0), (2, 0))) == ("...~~╶─╴", 90)
  expect removed("╶─╞~~╡─╴", "road", run((5, 0), (5, 0))) == ("╶─╴~~.─╴", 72)
}

test "a drag between a bridge's ends takes up the road below, and one across a ramp nothing" {
  expect removed("╞╶─╴╡", "road", run((1, 0), (3, 0))) == ("╞...╡", 26)
  expect removed(".... ╞~~╡ ....", "road", run((0, 0), (0, 2))) == (".... ╞~~╡ ....", 0)
}

test "a drag that starts or stops partway along a bridge leaves the road below" {
  x = each(2, 3)
  along = each(run((x, 0), (6, 0)), run((6, 0), (x, 0)))
  expect removed("╶╞~╶╴╡╴", "road", along) == ("╶╴~╶╴..", 80)
  expect removed("╶╞~╶╴╡╴", "road", run((3, 0), (4, 0))) == ("╶╞~..╡╴", 16)
}

test "along woven tunnels, a drag ignores what it would pass in either direction" {
  (before, from, to, after, refund) =
    each(("→[▷]→▶", 0, 4, "..▷..▶", 20), ("[.▷].▶", 1, 4, "[.▷].▶", 0))
  along = each(run((from, 0), (to, 0)), run((to, 0), (from, 0)))
  expect removed(before, "belt", along, catalog_with([long_down, long_up])) == (after, refund)
}

test "a drag that turns off a bridge ignores only the cells between its ends" {
  expect removed("╞.╷.╡ ..│.. ..╵..", "road", run((0, 0), (2, 2))) == ("..╷.. ..... .....", 98)
}

test "a line that crosses the drag may lose its next piece, if that's a ramp back onto the run" {
  (missing, after, refund) = each(("", ".│.. .│.. .╵..", 119), ("dead end", ".│.. .│.. ....", 127))
  catalog = catalog_without([missing]) + [ramp_to_east, ramp_to_west]
  expect removed(".│.. ─┼─┐ .╘.╛", "road", run((0, 1), (3, 2)), catalog) == (after, refund)
}

test "nothing is ignored after a lone end, or along another network's crossing" {
  expect removed("╞──.", "road", run((0, 0), (3, 0))) == ("....", 60)
  expect removed("▷──▶", "road", run((0, 0), (3, 0))) == ("▷..▶", 20)
}

// The sample catalog, with its belts' tunnels for roads too.
fn with_road_tunnels() -> List<Piece> {
  sample.catalog().map(piece => {
    if piece.span?.kind != "tunnel" { return piece }
    Piece { ..piece, network: "road" }
  })
}

test "an ignored end goes with its other end, and makes the drag ignore nothing more" {
  expect removed("╞▷╡─▶", "road", run((0, 0), (3, 0)), with_road_tunnels()) == (".▷..▶", 90)

  // The way back from the tunnel's exit passes the road and the ramp, so they're ignored too.
  expect removed("╞▷╡─▶", "road", run((0, 0), (4, 0)), with_road_tunnels()) == ("..╶─.", 82)
}

test "a fixed end stays when its other end goes" {
  catalog = sample.catalog()
    .map(piece => Piece { ..piece, is_fixed: piece.name == "ramp" and piece.turns == 2 })
  expect removed("╞──╡", "road", run((0, 0), (3, 0)), catalog) == (".──╡", 40)
}

test "an end that's emptied isn't judged again when its other end goes" {
  sink = Piece { name: "sink", network: "belt", price: 1, north: :inlet }
  catalog = sample.catalog() + [sink, merging_exit]
  expect removed("..↓. ▷.m→", "belt", run((2, 1), (3, 1)), catalog) == ("..↓. ....", 7)
}

// Lists the cells that block a removal of belt, all of which have to be blocked as `crossing`.
fn blocked(picture: Str, along: Run) -> List<(Int, Int)> {
  blockers = Removal(board(picture), along, "belt").blockers
  expect blockers.values().all(blocker => blocker == :crossing)
  blockers.keys().map(at => (at.x, at.y)).sorted()
}

test "a pair can't be taken from between two lone ends, unless they go too" {
  expect blocked("▷▷▶▶", run((1, 0), (2, 0))) == [(1, 0), (2, 0)]
  var town = board("▷▷▶▶")
  expect Removal(town, run((1, 0), (2, 0)), "belt").commit(edit town) fails :blocked
  expect sample.draw(town) == "▷▷▶▶"

  expect removed("▷▷▶▶", "belt", run((0, 0), (3, 0))) == ("....", 20)
}

test "an end between them is blocked even if it's off the run, or faces the other way" {
  expect blocked("▷▷▶▶", run((1, 0), (1, 0))) == [(1, 0), (2, 0)]
  expect blocked("▷◁◀▶", run((1, 0), (2, 0))) == [(1, 0), (2, 0)]
}

test "only the ends between them are blocked, and the changes are still shown" {
  along = run((1, 0), (3, 0))
  expect blocked("▷→▷▶▶", along) == [(2, 0), (3, 0)]
  expect Removal(board("▷→▷▶▶"), along, "belt").refund == 11
}

test "lone ends that wouldn't pair don't block" {
  expect removed("▷▷▶..▶", "belt", run((1, 0), (2, 0))) == ("▷....▶", 10)
  expect removed("▷▷▶◁", "belt", run((1, 0), (2, 0))) == ("▷..◁", 10)
  expect removed("▷▷▶◀", "belt", run((1, 0), (2, 0))) == ("▷..◀", 10)
}
