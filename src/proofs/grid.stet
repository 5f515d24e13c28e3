// What the other proofs need to know about the shape of a run.

part of grid

// How many cells lie from `from` to `to` in this direction. It's less than 1 if `to` isn't that
// way.
internal spec fn distance_toward(from: Cell, side: Side, to: Cell) -> Int {
  match side {
    :north => if to.x == from.x { from.y - to.y } else { 0 }
    :south => if to.x == from.x { to.y - from.y } else { 0 }
    :west => if to.y == from.y { from.x - to.x } else { 0 }
    :east => if to.y == from.y { to.x - from.x } else { 0 }
  }
}

spec fn Run.entry_to(self, cell: Cell) -> Side? {
  horizontal = heading(cell.x, @start.x, :west, :east)
  vertical = heading(cell.y, @start.y, :north, :south)
  match @bend {
    :horizontal_first => vertical else horizontal
    :vertical_first => horizontal else vertical
  }
}

internal spec fn Run.has_stop(self, stop: Stop) -> Bool {
  opaque

  @covers(stop.cell)
    and stop.entry == @entry_to(stop.cell)
    and stop.exit == @heading_from(stop.cell)
}

// Whether these are all of the run's stops, in order.
internal spec fn Run.has_stops(self, stops: [Stop]) -> Bool {
  opaque

  stops.size == @position(@end) + 1
    and every at, stop in stops { @has_stop(stop) and @position(stop.cell) == at }
}

internal proof fn stop_is_on_run(run: Run, stops: [Stop], at: Int) {
  require run.has_stops(stops), 0 <= at < stops.size

  claim run.covers(stops[at].cell) and run.position(stops[at].cell) == at
  claim (stops[at].entry is none) == (at == 0) and (stops[at].cell == run.start) == (at == 0)
  claim (stops[at].exit is none) == (at == stops.size - 1)
  claim (stops[at].cell == run.end) == (at == stops.size - 1)
  claim stops[at].entry is none or stops[at].entry != stops[at].exit
}

internal proof fn cell_has_stop(run: Run, stops: [Stop], cell: Cell) {
  require run.has_stops(stops), run.covers(cell)

  claim 0 <= run.position(cell) < stops.size and stops[run.position(cell)].cell == cell
}

internal proof fn next_stop_is_adjacent(run: Run, stops: [Stop], at: Int) {
  require run.has_stops(stops), 0 < at < stops.size

  claim stops[at - 1].exit is some(side)
    and stops[at].entry == side.opposite()
    and distance_toward(stops[at - 1].cell, side, stops[at].cell) == 1
}

// A run has just one corner, so it's straight between any two stops where it heads the same way.
internal proof fn straight_between(run: Run, stops: [Stop], from: Int, side: Side, to: Int) {
  require run.has_stops(stops), 0 <= from < to < stops.size

  spec length = distance_toward(stops[from].cell, side, stops[to].cell)

  claim (length > 0) == (stops[from].exit == side and stops[to].entry == side.opposite())
  claim if length > 0 { length == to - from }
}
