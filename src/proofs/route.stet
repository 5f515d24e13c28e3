// Shows that following the routes back gives a plan.

part of route

// What the best route through this many stops needs.
spec fn needs_through(routes: [Route], stops: [Stop], covered: Int) -> [Need] {
  decreases covered

  if not (0 < covered <= stops.size and covered < routes.size) { return [] }
  stop = stops[covered - 1]
  if routes[covered].crossing is some(last) and last.takeoff < covered {
    needs_through(routes, stops, last.takeoff)
      + [Need { stop: stops[last.takeoff], span: last.span }]
      + [Need { stop, span: last.span.reversed() }]
  } else {
    needs_through(routes, stops, covered - 1) + [Need { stop }]
  }
}

// Whether the crossing's span can pass every stop between its takeoff and this one.
spec fn gets_to(board: Board, network: Str, stops: [Stop], crossing: Crossing, at: Int) -> Bool {
  at <= stops.size and every passed in crossing.takeoff + 1..at {
    stops[passed].entry == crossing.span.side.opposite()
      and not ends_span(board, stops[passed].cell, network, crossing.span)
  }
}

spec fn can_land(board: Board, network: Str, stops: [Stop], crossing: Crossing, at: Int) -> Bool {
  crossing.takeoff < at < stops.size
    and at - crossing.takeoff <= crossing.span.reach + 1
    and stops[at].entry == crossing.span.side.opposite()
    and gets_to(board, network, stops, crossing, at)
}

spec fn all_land(board: Board, network: Str, stops: [Stop], routes: [Route]) -> Bool {
  every covered, each in routes {
    if each.crossing is some(last) { can_land(board, network, stops, last, covered - 1) }
  }
}

proof fn crossing_is_step(
  board: Board,
  network: Str,
  run: Run,
  stops: [Stop],
  crossing: Crossing,
  at: Int,
) {
  require run.has_stops(stops), can_land(board, network, stops, crossing, at)

  spec near = Need { stop: stops[crossing.takeoff], span: crossing.span }

  claim near.stop.exit == crossing.span.side
  claim is_step(board, network, near, Need { stop: stops[at], span: crossing.span.reversed() })

  spec side = crossing.span.side
  next_stop_is_adjacent(run, stops, crossing.takeoff + 1)
  straight_between(run, stops, crossing.takeoff, side, at)
  prove every cell: Cell {
    if 0 < distance_toward(near.stop.cell, side, cell) < at - crossing.takeoff {
      not ends_span(board, cell, network, crossing.span)
    }
  } by {
    cell_has_stop(run, stops, cell)
  }
}

// Whether the needs are a plan for this many stops, which the next stop can follow on the ground.
spec fn is_plan_through(
  board: Board,
  network: Str,
  run: Run,
  stops: [Stop],
  needs: [Need],
  covered: Int,
) -> Bool {
  0 <= covered <= stops.size
    and is_chain(board, network, run, needs)
    and (every need in needs { run.position(need.stop.cell) < covered })
    and if covered == 0 {
      needs.size == 0
    } else {
      needs.size > 0
        and needs[0].stop == stops[0]
        and needs[needs.size - 1].stop == stops[covered - 1]
        and if needs[needs.size - 1].span is some(span) { stops[covered - 1].exit != span.side }
    }
}

proof fn routes_give_plans(
  board: Board,
  network: Str,
  run: Run,
  stops: [Stop],
  routes: [Route],
  covered: Int,
) {
  require run.has_stops(stops), all_land(board, network, stops, routes)
  require routes.size == stops.size + 1, 0 <= covered <= stops.size
  decreases covered

  claim is_plan_through(board, network, run, stops, needs_through(routes, stops, covered), covered)

  if covered > 0 {
    spec from = routes[covered].crossing?.takeoff else (covered - 1)
    routes_give_plans(board, network, run, stops, routes, from)
    stop_is_on_run(run, stops, from)
    stop_is_on_run(run, stops, covered - 1)
    if from > 0 { next_stop_is_adjacent(run, stops, from) }
    if routes[covered].crossing is some(last) {
      crossing_is_step(board, network, run, stops, last, covered - 1)
    }
  }
}

proof fn best_route_is_plan(board: Board, network: Str, stops: [Stop], routes: [Route]) {
  require all_land(board, network, stops, routes), routes.size == stops.size + 1

  claim every run: Run {
    if run.has_stops(stops) {
      is_plan(board, network, run, needs_through(routes, stops, stops.size))
    }
  } by {
    routes_give_plans(board, network, run, stops, routes, stops.size)
  }
}
