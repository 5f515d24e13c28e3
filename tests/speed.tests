// Previews have to be quick, since a game makes one after each move of the pointer. These tests
// fail by going over the limit on a test's steps.

import random
import track { Board, Cell, Piece, Preview, Removal, Run, Side, Span }
import ../demo/sample
import ./generators { disturb, networks, pick }
import ./helpers { cell, run }

fn catalog_with_reach(reach: Size) -> List<Piece> {
  sample.catalog()
    .map(piece => Piece { ..piece, span: piece.span.map(span => Span { ..span, reach }) })
}

// Puts a bridge along the top row, from one edge of the board to the other.
fn add_bridge(edit board: Board) {
  ramps = board.catalog.filter(piece => piece.name == "ramp")
  board.place(cell((0, 0)), ramps[0])
  board.place(cell((board.width - 1, 0)), ramps[2])
}

test "a road under a long bridge is soon found to be blocked by a stream" {
  width = 2048
  var town = Board(width, 1, catalog_with_reach(width))
  add_bridge(edit town)
  town.obstruct(cell((width / 2, 0)))
  expect Preview(town, run((1, 0), (width - 2, 0)), "road").blockers.keys()
    == [cell((width / 2, 0))]
}

test "a short drag is quick on a vast board, even if bridges can be of any length" {
  side = 1 << 40
  var town = Board(side, side, catalog_with_reach(side))
  town.obstruct(cell((1, 0)))
  expect Preview(town, run((0, 0), (2, 0)), "road").commit(edit town) == 80
}

// At this length, work that grows with its square, or with the reach, goes over the limit.
const long = 50_000

test "a long drag takes time in proportion to its length, whatever is in its way" (seed: u32) {
  var rng = random.new(seed)
  side = 1 << 40
  var town = Board(side, side, catalog_with_reach(side))
  heading = pick(edit rng, Side.all)
  start = Cell { x: side / 2, y: side / 2 }

  // The run goes through a few stretches, each of which repeats a short pattern.
  var pattern = Board(3, 1, town.catalog)
  for at in 0..long {
    if at % (long / 4) == 0 {
      for x in 0..pattern.width { disturb(edit rng, edit pattern, cell((x, 0))) }
    }

    source = cell((at % pattern.width, 0))
    here = start.toward(heading, at)
    if pattern.piece_at(source) is some(piece) { town.place(here, piece) }
    if pattern.obstacle_at(source) is some(obstacle) { town.obstruct(here, obstacle) }
  }

  // Half of the time, a bridge passes over all of it.
  if rng.below(2) == 0 {
    ramps = town.catalog.filter(piece => piece.name == "ramp")
    for (at, facing) in [(-1, heading), (long, heading.opposite())] {
      ramp =
        ramps.first_where(piece => piece.spans_toward(facing)) else panic("ramps face each way")
      town.place(start.toward(heading, at), ramp)
    }
  }

  along = Run { start, end: start.toward(heading, long - 1) }
  preview = Preview(town, along, pick(edit rng, networks))
  expect preview.ghosts.size + preview.blockers.size <= long
}

test "a long drag that has four readings takes time in proportion to its length" {
  catalog = catalog_with_reach(1 << 40)
  bridge = catalog.filter(piece => piece.name == "ramp")
  viaduct = bridge.map(piece => {
    Piece { ..piece, span: piece.span.map(span => Span { ..span, kind: "viaduct" }) }
  })

  // It starts and stops under a bridge, and a viaduct passes over each bridge's inner end.
  var town = Board(long, 1, catalog + viaduct)
  for (ramps, from, to) in [
    (bridge, 0, 3),
    (viaduct, 2, 4),
    (viaduct, long - 5, long - 3),
    (bridge, long - 4, long - 1),
  ] {
    town.place(cell((from, 0)), ramps[0])
    town.place(cell((to, 0)), ramps[2])
  }

  preview = Preview(town, run((1, 0), (long - 2, 0)), "road")
  expect preview.can_build() and preview.ghosts.size == long - 8
}

test "a long street joins the depots along it in time that's in proportion to its length" {
  side = 1 << 40
  var town = Board(side, side, catalog_with_reach(side))
  depot = town.catalog.first_where(piece => piece.is_fixed) else panic("the sample has depots")
  for y in 0..long { town.place(cell((0, y)), depot) }

  // All but the last cell is laid already, so it's only there that the run is seen to be
  // incomplete.
  _ = Preview(town, run((1, 0), (1, long - 2)), "road").commit(edit town)
  preview = Preview(town, run((1, 0), (1, long - 1)), "road", is_joining: true)
  expect preview.ghosts.size == long - 1
}

test "a short removal is quick on a vast board, even if its bridge spans all of it" {
  side = 1 << 40
  var town = Board(side, side, catalog_with_reach(side))
  add_bridge(edit town)
  expect Removal(town, run((0, 0), (2, 0)), "road").commit(edit town) == 80
  expect town.occupied_cells().is_empty()
}

// A row of bridges that have nothing under them, between two lone ramps that could reach each
// other.
fn row_of_bridges(bridges: Size) -> Board {
  var town = Board(2 * bridges + 2, 1, catalog_with_reach(1 << 40))
  add_bridge(edit town)
  ramps = town.catalog.filter(piece => piece.name == "ramp")
  for x in 1..=2 * bridges {
    town.place(cell((x, 0)), ramps[if x % 2 == 1 { 0 } else { 2 }])
  }

  town
}

test "a long removal takes time in proportion to its length, however many ends it takes" {
  town = row_of_bridges(long)
  expect Removal(town, run((1, 0), (2 * long, 0)), "road").blockers.size == 2 * long
  expect Removal(town, run((2 * long, 0), (0, 0)), "road").refund == 40 * (2 * long + 1)
}

test "a click's time doesn't grow with the ends that are in line with it" {
  town = row_of_bridges(long)
  for x in 1..=2 * long {
    expect Removal(town, run((x, 0), (x, 0)), "road").changes.size == 2
  }
}
