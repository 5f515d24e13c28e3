// Decides where a run stays on the ground, and where it crosses what's in its way.
//
// Crossing each obstacle as it comes isn't enough, since one crossing may have to start early or
// cover several. So this finds the best route through the first stop, then through the first two,
// and so on. Each one extends an earlier route by a stop on the ground or by a whole crossing.
// Each kind of span keeps a heap of the stops that it could leave from, with the best on top.

part proofs/followed, proofs/route

import ./board { Board }
import ./fit { Brush, Fit, Need, fit, price_to_lay }
import ./grid {
  Cell, Run, Stop, cell_has_stop, distance_toward, next_stop_is_adjacent, stop_is_on_run,
  straight_between,
}
import ./piece { Span }
import ./spec/complete { direction, has_path, is_path }
import ./spec/connections { ends_span, is_connected }
import ./spec/plans { all_met, cuts_nothing, is_chain, is_met, is_plan, is_step }

// The fields are in order of importance, and less is better. So a run leaves the ground only where
// it has to, even if a crossing would be cheaper. Only new crossings add to the distance, or a long
// one that's already there would lose to two short ones past its ends.
internal data Cost { blockers: Int = 0, distance_spanned: Int = 0, price: Int = 0 }

Cost is Ordered

// A crossing, by the position of the stop where it leaves the ground, and that end's span.
data Crossing { takeoff: Size, span: Span }

// The best way through some first stops. It ends with its crossing, or else on the ground.
data Route { cost: Cost, crossing: Crossing? = none }

// A stop that a new crossing might leave from, and the cost of getting there. Choosing the piece
// for that end is slow, so its price is only added once it might be part of the best route.
data Takeoff { at: Size, cost: Cost, is_priced: Bool = false }

// The stops that need a piece, in order, and what they cost. Those that a crossing passes are left
// out.
internal data Plan { needs: List<Need>, cost: Cost }

internal fn route(board: Board, brush: Brush, stops: [Stop]) -> Plan {
  claim result.cost.blockers >= 0 and result.cost.distance_spanned >= 0

  // No stop is left out unless a crossing passes it.
  claim every run: Run {
    if run.has_stops(stops) { is_plan(board, brush.network, run, result.needs) }
  }

  // A run that already has a path needs only what's there.
  claim every run: Run {
    if run.has_stops(stops) and has_path(board, brush.network, run) {
      all_met(board, brush.network, result.needs)
        and result.cost.blockers == 0
        and result.cost.distance_spanned == 0
    }
  }

  // For each kind of span, this holds the longest crossing that nothing has cut short so far.
  spans = spans_of(board, brush)
  var longest = spans.map(span => Crossing { takeoff: 0, span })
  var takeoffs = spans.map(_ => Heap<Takeoff>())
  var routes: List<Route> = [Route { cost: Cost {} }]
  for at in 0..stops.size {
    // Each route's crossing can be built, and it has a blocker only if what's there gives no way
    // through.
    invariant all_land(board, brush.network, stops, routes)
      and all_weigh_blockers(board, brush.network, stops, routes)
    invariant all_count_distance(board, brush.network, stops, routes)

    best = next_route(board, brush, stops, routes, longest, edit takeoffs)
    routes.push(best)
    for done, edit crossing in longest {
      invariant longest.size == spans.size and every kind, each in longest {
        each.span == spans[kind]
          and is_longest(board, brush.network, stops, each, if kind < done { at + 1 } else { at })
      }

      crossing.pass(board, brush, stops, at)
    }
  }

  proof best_route_is_plan(board, brush.network, stops, routes)
  proof best_route_follows_path(board, brush.network, stops, routes)
  Plan { needs: needs_of(routes, stops), cost: routes[stops.size].cost }
}

// Finds the best route through the first stop that has none.
fn next_route(
  board: Board,
  brush: Brush,
  stops: [Stop],
  routes: [Route],
  longest: [Crossing],
  edit takeoffs: [Heap<Takeoff>],
) -> Route {
  proved require 0 < routes.size <= stops.size, has_no_negative_cost(routes)
  proved require every crossing in longest {
    is_longest(board, brush.network, stops, crossing, routes.size - 1)
  }

  proved require has_every_span(board, brush.network, longest.map(crossing => crossing.span))

  claim if result.crossing is some(last) {
    can_land(board, brush.network, stops, last, routes.size - 1)
  }

  claim counts_blockers(board, brush.network, stops, routes, result)
  claim counts_distance(board, brush.network, stops, routes, result)
  claim avoids_blockers(board, brush.network, stops, routes, result)

  at = routes.size - 1
  stop = stops[at]
  on_ground = fit(board, brush, Need { stop })
  var best = Route { cost: routes[at].cost.plus(board, stop.cell, on_ground) }
  spec first = best
  for tried, crossing in longest {
    invariant 0 <= best.cost.blockers <= first.cost.blockers
    invariant counts_distance(board, brush.network, stops, routes, best)
    invariant every built in longest[..tried] {
      if built.takeoff < at
          and is_bridge(board, brush.network, stops, built, at)
          and routes[built.takeoff].is_open() {
        best.is_open()
      }
    }

    if stop.entry == crossing.span.side.opposite() {
      try_landing(board, brush, stops, routes, crossing, edit takeoffs[tried], edit best)
    }
  }

  proof bridges_are_longest(board, brush.network, stops, longest, at)
  best
}

// Carries the crossing past a stop, or else starts it again from there.
fn Crossing.pass(edit self, board: Board, brush: Brush, stops: [Stop], at: Size) {
  proved require at < stops.size, is_longest(board, brush.network, stops, self, at)

  claim @span == old @span and is_longest(board, brush.network, stops, self, at + 1)

  if not can_pass(board, brush, stops[@takeoff].cell, stops[at], @span) { @takeoff = at }
}

fn spans_of(board: Board, brush: Brush) -> List<Span> {
  claim has_every_span(board, brush.network, result)

  var spans = List<Span>()
  for piece in board.catalog {
    if piece.network == brush.network and piece.span is some(span) { spans.push_unique(span) }
  }

  spans
}

// A span goes straight, and would pair with any end of its own kind that it met. A solid obstacle
// stops a new one, but doesn't disconnect a pair that's already there.
fn can_pass(board: Board, brush: Brush, takeoff: Cell, stop: Stop, span: Span) -> Bool {
  stop.entry == span.side.opposite()
    and stop.exit == span.side
    and (board.obstacle_at(stop.cell) != :solid or is_built(board, brush, takeoff, span))
    and not (board.piece_at(stop.cell) is some(piece) and piece.stops_span(brush.network, span))
}

// Whether a connected crossing with this span already leaves from the cell.
fn is_built(board: Board, brush: Brush, cell: Cell, span: Span) -> Bool {
  board.piece_at(cell)?.span == span and board.far_end(cell, brush.network, span.side) is not none
}

// Improves on `best`, if it can, with a crossing that lands on the first stop that has no route.
fn try_landing(
  board: Board,
  brush: Brush,
  stops: [Stop],
  routes: [Route],
  longest: Crossing,
  edit takeoffs: Heap<Takeoff>,
  edit best: Route,
) {
  proved require 0 < routes.size <= stops.size, has_no_negative_cost(routes)
  proved require counts_blockers(board, brush.network, stops, routes, best)
  proved require counts_distance(board, brush.network, stops, routes, best)
  proved require is_longest(board, brush.network, stops, longest, routes.size - 1)

  claim counts_blockers(board, brush.network, stops, routes, best)
  claim counts_distance(board, brush.network, stops, routes, best)
  claim best.cost.blockers <= (old best).cost.blockers
  claim if is_bridge(board, brush.network, stops, longest, routes.size - 1) {
    best.cost.blockers <= routes[longest.takeoff].cost.blockers
  }

  claim best == old best
    or (best.crossing is some(last)
      and last.span == longest.span
      and longest.takeoff <= last.takeoff < routes.size - 1 <= last.takeoff + last.span.reach + 1)

  span = longest.span
  landing = routes.size - 1
  earliest = max(longest.takeoff, landing - span.reach - 1)
  if earliest >= landing { return }
  takeoffs.push(Takeoff { at: landing - 1, cost: routes[landing - 1].cost }, is_better)

  // No new crossing can start inside a pair of its own kind.
  is_old = is_built(board, brush, stops[earliest].cell, span)
  takeoff = if is_old {
    earliest
  } else {
    best_takeoff(board, brush, stops[..landing], span, earliest, best.cost, edit takeoffs)
      else return
  }

  near = fit(board, brush, Need { stop: stops[takeoff], span })
  far = fit(board, brush, Need { stop: stops[landing], span: span.reversed() })
  if near is :blocked(_) or far is :blocked(_) { return }

  var cost = routes[takeoff].cost
  if not is_old { cost.distance_spanned += landing - takeoff }
  cost = cost.plus(board, stops[takeoff].cell, near).plus(board, stops[landing].cell, far)
  if cost < best.cost { best = Route { cost, crossing: Crossing { takeoff, span } } }
}

// Finds the best start for a new crossing that lands just after these stops, if it might beat the
// cost so far. Each takeoff is priced at most once, and dropped when it's of no more use.
fn best_takeoff(
  board: Board,
  brush: Brush,
  passed: [Stop],
  span: Span,
  earliest: Size,
  to_beat: Cost,
  edit takeoffs: Heap<Takeoff>,
) -> Size? {
  claim if result is some(at) { earliest <= at < passed.size }
  claim terminates

  loop {
    decreases takeoffs.items().sum(each => if each.is_priced { 1 } else { 2 })

    next = copy try takeoffs.peek()
    if next.cost_to(passed.size) >= to_beat { return none }
    is_in_reach = earliest <= next.at < passed.size
    if is_in_reach and next.is_priced { return next.at }

    takeoffs.pop(is_better)
    if not is_in_reach { continue }
    stop = passed[next.at]
    near = fit(board, brush, Need { stop, span })
    if near is :blocked(_) { continue }
    cost = next.cost.plus(board, stop.cell, near)
    takeoffs.push(Takeoff { ..next, cost, is_priced: true }, is_better)
  }
}

fn Takeoff.cost_to(self, landing: Int) -> Cost {
  Cost { ..@cost, distance_spanned: @cost.distance_spanned + landing - @at }
}

// The order is the same for every landing. In a tie, the shorter span wins.
fn is_better(a: Takeoff, b: Takeoff) -> Bool { (a.cost_to(0), b.at) < (b.cost_to(0), a.at) }

fn Cost.plus(self, board: Board, cell: Cell, choice: Fit) -> Cost {
  match choice {
    :keep => self
    :lay(index) => Cost { ..self, price: @price + price_to_lay(board, cell, board.catalog[index]) }
    :blocked(_) => Cost { ..self, blockers: @blockers + 1 }
  }
}

// Follows the best route back from the last stop.
fn needs_of(routes: [Route], stops: [Stop]) -> List<Need> {
  require routes.size == stops.size + 1
  require every covered, each in routes {
    if each.crossing is some(last) { last.takeoff < covered }
  }

  claim result == needs_through(routes, stops, stops.size)

  var needs = List<Need>(), left = stops.size
  while left > 0 {
    decreases left
    invariant needs_through(routes, stops, stops.size)
      == needs_through(routes, stops, left) + needs.reversed()

    if routes[left].crossing is some(crossing) {
      needs.push(Need { stop: stops[left - 1], span: crossing.span.reversed() })
      needs.push(Need { stop: stops[crossing.takeoff], span: crossing.span })
      left = crossing.takeoff
    } else {
      needs.push(Need { stop: stops[left - 1] })
      left -= 1
    }
  }

  needs.reverse()
  needs
}
