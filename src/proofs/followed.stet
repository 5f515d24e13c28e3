// Shows that along a run that already has a path, the best route is the one that's there. That
// one has no blockers, and any other would have to cut it.

part of route

spec fn Route.is_open(self) -> Bool { @cost.blockers == 0 }

// Whether the crossing is already built, and lands on this stop.
spec fn is_bridge(board: Board, network: Str, stops: [Stop], crossing: Crossing, at: Int) -> Bool {
  opaque

  span = crossing.span
  can_land(board, network, stops, crossing, at)
    and (every left in crossing.takeoff..at { stops[left].exit == span.side })
    and is_met(board, network, Need { stop: stops[crossing.takeoff], span })
    and is_met(board, network, Need { stop: stops[at], span: span.reversed() })
    and is_connected(board, stops[crossing.takeoff].cell, span.side, stops[at].cell)
}

// Whether the crossing gets to this stop, and takes off with any built one of its kind that's still
// to land.
spec fn is_longest(board: Board, network: Str, stops: [Stop], longest: Crossing, at: Int) -> Bool {
  opaque

  gets_to(board, network, stops, longest, at) and every built: Crossing {
    every landing in at..stops.size {
      if built.span == longest.span
          and built.takeoff < at
          and is_bridge(board, network, stops, built, landing) {
        built == longest
      }
    }
  }
}

spec fn has_every_span(board: Board, network: Str, spans: [Span]) -> Bool {
  every piece in board.catalog {
    if piece.network == network and piece.span is some(span) { spans.has(span) }
  }
}

proof fn bridges_are_longest(
  board: Board,
  network: Str,
  stops: [Stop],
  longest: [Crossing],
  at: Int,
) {
  require every crossing in longest { is_longest(board, network, stops, crossing, at) }
  require has_every_span(board, network, longest.map(crossing => crossing.span))

  claim every built: Crossing {
    if is_bridge(board, network, stops, built, at) { longest.has(built) }
  }
}

// Whether the route has a blocker if the one that it extends has, or if it would cut something.
spec fn counts_blockers(
  board: Board,
  network: Str,
  stops: [Stop],
  earlier: [Route],
  next: Route,
) -> Bool {
  opaque

  at = earlier.size - 1
  0 <= at < stops.size
    and next.cost.blockers >= 0
    and if next.is_open() {
      if next.crossing is some(last) {
        last.takeoff < at
          and earlier[last.takeoff].is_open()
          and cuts_nothing(board, network, Need { stop: stops[last.takeoff], span: last.span })
          and cuts_nothing(board, network, Need { stop: stops[at], span: last.span.reversed() })
      } else {
        earlier[at].is_open() and cuts_nothing(board, network, Need { stop: stops[at] })
      }
    }
}

// Whether the route has no blocker if it could get here by what's built from one that has none.
spec fn avoids_blockers(
  board: Board,
  network: Str,
  stops: [Stop],
  earlier: [Route],
  next: Route,
) -> Bool {
  opaque

  at = earlier.size - 1
  0 <= at < stops.size
    and (if earlier[at].is_open() and is_met(board, network, Need { stop: stops[at] }) {
      next.is_open()
    })
    and every built: Crossing {
      if built.takeoff < at
          and is_bridge(board, network, stops, built, at)
          and earlier[built.takeoff].is_open() {
        next.is_open()
      }
    }
}

spec fn all_weigh_blockers(board: Board, network: Str, stops: [Stop], routes: [Route]) -> Bool {
  opaque

  routes.size > 0 and routes[0].is_open() and every covered in 1..routes.size {
    counts_blockers(board, network, stops, routes[..covered], routes[covered])
      and avoids_blockers(board, network, stops, routes[..covered], routes[covered])
  }
}

spec fn has_no_negative_cost(routes: [Route]) -> Bool {
  every each in routes { each.cost.blockers >= 0 and each.cost.distance_spanned >= 0 }
}

// Whether the route has spanned no more than the one that it extends, unless its crossing is new.
spec fn counts_distance(
  board: Board,
  network: Str,
  stops: [Stop],
  earlier: [Route],
  next: Route,
) -> Bool {
  opaque

  at = earlier.size - 1
  at >= 0
    and next.cost.distance_spanned >= 0
    and if next.crossing is some(last) {
      if last.takeoff < at and is_bridge(board, network, stops, last, at) {
        next.cost.distance_spanned == earlier[last.takeoff].cost.distance_spanned
      }
    } else {
      next.cost.distance_spanned == earlier[at].cost.distance_spanned
    }
}

spec fn all_count_distance(board: Board, network: Str, stops: [Stop], routes: [Route]) -> Bool {
  opaque

  routes.size > 0 and routes[0].cost.distance_spanned == 0 and every covered in 1..routes.size {
    counts_distance(board, network, stops, routes[..covered], routes[covered])
  }
}

// Whether the path is on the ground after this many stops.
spec fn is_grounded(board: Board, stops: [Stop], path: [Cell], covered: Int) -> Bool {
  opaque

  covered == stops.size
    or (0 <= covered < stops.size
      and path.has(stops[covered].cell)
      and if board.piece_at(stops[covered].cell)?.span is some(span) {
        stops[covered].entry != span.side
      })
}

// Returns the span by which the piece that's at a stop leaves the ground.
spec fn span_from(board: Board, stop: Stop) -> Span? {
  if board.piece_at(stop.cell)?.span is some(span) and stop.exit == span.side { span } else { none }
}

// Returns the position of the stop that the path goes to from this cell.
spec fn next_on_path(run: Run, path: [Cell], cell: Cell) -> Int {
  if path.find(cell) is some(at) and at + 1 < path.size { run.position(path[at + 1]) } else { 0 }
}

// Whether the piece at one stop leads straight to the piece at a later one.
spec fn is_hop(board: Board, network: Str, stops: [Stop], from: Int, to: Int) -> Bool {
  0 <= from < to < stops.size
    and stops[from].exit is some(side)
    and stops[to].entry == side.opposite()
    and distance_toward(stops[from].cell, side, stops[to].cell) == to - from
    and is_connected(board, stops[from].cell, side, stops[to].cell)
    and board.piece_at(stops[from].cell) is some(near)
    and near.network == network
    and near.opening(side).gives_out
    and board.piece_at(stops[to].cell) is some(far)
    and far.opening(side.opposite()).takes_in
}

proof fn path_hops(board: Board, network: Str, run: Run, stops: [Stop], path: [Cell], at: Int) {
  require run.has_stops(stops), is_path(board, network, run, path), 0 < at < path.size

  spec from = run.position(path[at - 1])
  spec to = run.position(path[at])

  claim is_hop(board, network, stops, from, to)
    and stops[from].cell == path[at - 1]
    and stops[to].cell == path[at]

  cell_has_stop(run, stops, path[at - 1])
  straight_between(run, stops, from, direction(path[at - 1], path[at]), to)
}

proof fn path_passes(board: Board, network: Str, run: Run, stops: [Stop], path: [Cell], at: Int) {
  require run.has_stops(stops), is_path(board, network, run, path), 0 <= at < path.size

  claim stops.get(run.position(path[at])) is some(stop)
    and stop.cell == path[at]
    and (stop.exit is none) == (at == path.size - 1)
    and board.piece_at(stop.cell) is some(piece)
    and piece.network == network
    and (if stop.entry is some(side) { piece.opening(side).takes_in })
    and (if stop.exit is some(side) { piece.opening(side).gives_out })

  cell_has_stop(run, stops, path[at])
  if at > 0 { path_hops(board, network, run, stops, path, at) }
  if at + 1 < path.size { path_hops(board, network, run, stops, path, at + 1) }
}

proof fn hop_passes(
  board: Board,
  network: Str,
  run: Run,
  stops: [Stop],
  crossing: Crossing,
  to: Int,
) {
  require run.has_stops(stops), is_hop(board, network, stops, crossing.takeoff, to)
  require span_from(board, stops[crossing.takeoff]) == crossing.span

  claim can_land(board, network, stops, crossing, to)
  claim every left in crossing.takeoff..to { stops[left].exit == crossing.span.side }

  spec from = crossing.takeoff
  spec side = crossing.span.side
  prove every passed in from + 1..to {
    stops[passed].entry == side.opposite()
      and stops[passed].exit == side
      and not ends_span(board, stops[passed].cell, network, crossing.span)
  }
}

// From the ground, the path goes on by one stop on the ground or by a whole crossing.
proof fn path_goes_on(board: Board, network: Str, run: Run, stops: [Stop], path: [Cell], at: Size) {
  require run.has_stops(stops), is_path(board, network, run, path)
  require at < stops.size, is_grounded(board, stops, path, at)

  spec next = next_on_path(run, path, stops[at].cell)

  claim if span_from(board, stops[at]) is some(span) {
    is_bridge(board, network, stops, Crossing { takeoff: at, span }, next)
      and is_grounded(board, stops, path, next + 1)
  } else {
    is_met(board, network, Need { stop: stops[at] })
      and is_grounded(board, stops, path, at + 1)
      and if at + 1 < stops.size { is_hop(board, network, stops, at, at + 1) }
  }

  stop_is_on_run(run, stops, at)
  if path.find(stops[at].cell) is some(index) {
    path_passes(board, network, run, stops, path, index)
    if index + 1 < path.size {
      path_hops(board, network, run, stops, path, index + 1)
      path_passes(board, network, run, stops, path, index + 1)
      stop_is_on_run(run, stops, next)
      if span_from(board, stops[at]) is some(span) {
        hop_passes(board, network, run, stops, Crossing { takeoff: at, span }, next)
        if index + 2 < path.size { path_hops(board, network, run, stops, path, index + 2) }
      }
    }
  }
}

proof fn last_route_is_open(
  board: Board,
  network: Str,
  run: Run,
  stops: [Stop],
  path: [Cell],
  routes: [Route],
  at: Size,
) {
  require run.has_stops(stops), is_path(board, network, run, path)
  require all_weigh_blockers(board, network, stops, routes), routes.size == stops.size + 1
  require at <= stops.size <= 1 << 48, is_grounded(board, stops, path, at), routes[at].is_open()
  decreases stops.size - at

  claim routes[stops.size].is_open()

  if at < stops.size {
    path_goes_on(board, network, run, stops, path, at)
    spec last = if span_from(board, stops[at]) is none {
      at
    } else {
      next_on_path(run, path, stops[at].cell)
    }

    last_route_is_open(board, network, run, stops, path, routes, last + 1)
  }
}

// A crossing that takes off with a built one can't land short of it, or pass it.
proof fn lands_with_bridge(
  board: Board,
  network: Str,
  run: Run,
  stops: [Stop],
  crossing: Crossing,
  built: Int,
  at: Int,
) {
  require run.has_stops(stops), is_bridge(board, network, stops, crossing, built)
  require can_land(board, network, stops, crossing, at)
  require cuts_nothing(board, network, Need { stop: stops[at], span: crossing.span.reversed() })

  claim at == built

  straight_between(run, stops, crossing.takeoff, crossing.span.side, at)
}

proof fn open_route_follows_path(
  board: Board,
  network: Str,
  run: Run,
  stops: [Stop],
  path: [Cell],
  routes: [Route],
  covered: Size,
) {
  require run.has_stops(stops), is_path(board, network, run, path)
  require all_weigh_blockers(board, network, stops, routes), all_land(board, network, stops, routes)
  require all_count_distance(board, network, stops, routes)
  require routes.size == stops.size + 1, covered <= stops.size, routes[covered].is_open()
  decreases covered

  claim is_grounded(board, stops, path, covered)
  claim every need in needs_through(routes, stops, covered) { is_met(board, network, need) }
  claim routes[covered].cost.distance_spanned == 0

  if covered == 0 {
    stop_is_on_run(run, stops, 0)
  } else {
    spec from = routes[covered].crossing?.takeoff else (covered - 1)
    prove counts_blockers(board, network, stops, routes[..covered], routes[covered])
    prove counts_distance(board, network, stops, routes[..covered], routes[covered])
    open_route_follows_path(board, network, run, stops, path, routes, from)
    path_goes_on(board, network, run, stops, path, from)
    if routes[covered].crossing is some(last) {
      crossing_is_step(board, network, run, stops, last, covered - 1)
      prove span_from(board, stops[from]) == last.span
      lands_with_bridge(
        board,
        network,
        run,
        stops,
        last,
        next_on_path(run, path, stops[from].cell),
        covered - 1,
      )
    } else {
      prove span_from(board, stops[from]) is none
    }
  }
}

proof fn best_route_follows_path(board: Board, network: Str, stops: [Stop], routes: [Route]) {
  require all_weigh_blockers(board, network, stops, routes), all_land(board, network, stops, routes)
  require all_count_distance(board, network, stops, routes)
  require routes.size == stops.size + 1, stops.size <= 1 << 48

  spec needs = needs_through(routes, stops, stops.size)
  spec cost = routes[stops.size].cost

  claim every run: Run {
    if run.has_stops(stops) and has_path(board, network, run) {
      all_met(board, network, needs) and cost.blockers == 0 and cost.distance_spanned == 0
    }
  }

  prove every run: Run {
    every path: List<Cell> {
      if run.has_stops(stops) and is_path(board, network, run, path) {
        all_met(board, network, needs) and cost.blockers == 0 and cost.distance_spanned == 0
      }
    }
  } by {
    last_route_is_open(board, network, run, stops, path, routes, 0)
    open_route_follows_path(board, network, run, stops, path, routes, stops.size)
  }
}
