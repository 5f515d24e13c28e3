fn positions(run: Run) -> List<(Int, Int)> { run.stops().map(stop => (stop.cell.x, stop.cell.y)) }

test "the bend says which leg comes first" {
  run = Run { start: Cell { x: 2, y: 0 }, end: Cell { x: 0, y: 1 } }
  expect positions(run) == [(2, 0), (1, 0), (0, 0), (0, 1)]
  expect positions(Run { ..run, bend: :vertical_first }) == [(2, 0), (2, 1), (1, 1), (0, 1)]
}

test "a run takes a shortest way, with at most one corner" (
  from: (i8, i8),
  to: (i8, i8),
  bend: Bend,
) {
  start = Cell { x: from.0, y: from.1 }
  end = Cell { x: to.0, y: to.1 }
  stops = Run { start, end, bend }.stops()
  expect stops.size == (end.x - start.x).abs() + (end.y - start.y).abs() + 1
  expect stops.first() is some(first) and first.cell == start and first.entry is none
  expect stops.last() is some(last) and last.cell == end and last.exit is none

  var corners = 0
  for at in 1..stops.size {
    side = stops[at - 1].exit else panic("only the last stop has no exit")
    expect stops[at].cell == stops[at - 1].cell.toward(side)
    expect stops[at].entry == side.opposite()
    if stops[at].exit is some(next) and next != side { corners += 1 }
  }

  expect corners <= 1
}
