// Decides where a run stays on the ground, and where it crosses what's in its way.
//
// Crossing each obstacle as it comes isn't enough, since one crossing may have to start early or
// cover several. So this finds the best route through the first stop, then through the first two,
// and so on. Each one extends an earlier route by a stop on the ground or by a whole crossing.

part proofs/route

import ./board { Board }
import ./connections { ends_span, is_laid }
import ./fit { Brush, Fit, Need, fit, price_to_lay }
import ./grid {
  Cell, Run, Stop, cell_between, cell_has_stop, distance, next_stop_is_adjacent, stop_is_on_run,
  straight_between,
}
import ./piece { Span }
import ./plans { is_chain, is_plan, is_step }

// The fields are in order of importance, and less is better. So a run leaves the ground only where
// it has to, even if a crossing would be cheaper.
data Cost { blockers: Int = 0, distance_spanned: Int = 0, price: Int = 0 }

Cost is Ordered

// A crossing, by the position of the stop where it leaves the ground, and that end's span.
data Crossing { takeoff: Size, span: Span }

// The best way through some first stops. It ends with its crossing, or else on the ground.
data Route { cost: Cost, crossing: Crossing? = none }

spec fn Route.is_free(self) -> Bool { @cost == Cost {} and @crossing is none }

// Lists, in order, the stops that need a piece. Those that a crossing passes are left out.
internal fn route(board: Board, brush: Brush, stops: [Stop]) -> List<Need> {
  spec is_complete = every stop in stops { is_laid(board, brush.network, stop) }

  claim if is_complete {
    every need in result { need.span is none and stops.has(need.stop) }
  }

  claim every run: Run {
    if run.has_stops(stops) { is_plan(board, brush.network, run, result) }
  }

  // For each kind of span, this holds the longest crossing that nothing has cut short so far.
  var longest = spans_of(board, brush).map(span => Crossing { takeoff: 0, span })
  var routes: List<Route> = [Route { cost: Cost {} }]
  for at, stop in stops {
    invariant if is_complete {
      every each in routes { each.is_free() }
    }

    invariant all_land(board, brush.network, stops, routes)
    invariant every crossing in longest { gets_to(board, brush.network, stops, crossing, at) }

    on_ground = fit(board, brush, Need { stop })
    var best = Route { cost: routes[at].cost.plus(board, stop.cell, on_ground) }
    for crossing in longest {
      invariant if is_complete { best.is_free() }
      invariant if best.crossing is some(last) { can_land(board, brush.network, stops, last, at) }

      if stop.entry == crossing.span.side.opposite() {
        try_landing(board, brush, stops, routes, crossing, edit best)
      }
    }

    for kind, edit crossing in longest {
      invariant every each in 0..longest.size {
        gets_to(board, brush.network, stops, longest[each], if each < kind { at + 1 } else { at })
      }

      takeoff = stops[crossing.takeoff].cell
      if not can_pass(board, brush, takeoff, stop, crossing.span) { crossing.takeoff = at }
    }

    routes.push(best)
  }

  prove every run: Run {
    if run.has_stops(stops) {
      is_plan(board, brush.network, run, needs_through(routes, stops, stops.size))
    }
  } by {
    routes_give_plans(board, brush.network, run, stops, routes, stops.size)
    stop_is_on_run(run, stops, 0)
    stop_is_on_run(run, stops, stops.size - 1)
  }

  needs_of(routes, stops)
}

fn spans_of(board: Board, brush: Brush) -> List<Span> {
  var spans = List<Span>()
  for piece in board.catalog {
    if piece.network == brush.network and piece.span is some(span) { spans.push_unique(span) }
  }

  spans
}

// A span goes straight, and would pair with any end of its own kind that it met. A solid obstacle
// stops a new one, but doesn't disconnect a pair that's already there.
fn can_pass(board: Board, brush: Brush, takeoff: Cell, stop: Stop, span: Span) -> Bool {
  stop.entry == span.side.opposite()
    and stop.exit == span.side
    and (board.obstacle_at(stop.cell) != :solid or is_paired(board, brush, takeoff, span))
    and not (board.piece_at(stop.cell) is some(piece) and piece.stops_span(brush.network, span))
}

// Whether a connected crossing with this span already leaves from the cell.
fn is_paired(board: Board, brush: Brush, cell: Cell, span: Span) -> Bool {
  board.piece_at(cell) is some(piece)
    and piece.network == brush.network
    and piece.span == span
    and board.partner(cell) is not none
}

// Improves on `best`, if it can, with a crossing that lands on the first stop that has no route.
fn try_landing(
  board: Board,
  brush: Brush,
  stops: [Stop],
  routes: [Route],
  longest: Crossing,
  edit best: Route,
) {
  claim if (old best).is_free() and every each in routes { each.is_free() } { best.is_free() }
  claim best == old best
    or (best.crossing is some(last)
      and last.span == longest.span
      and longest.takeoff <= last.takeoff < routes.size - 1 <= last.takeoff + last.span.reach + 1)

  span = longest.span
  landing = routes.size - 1
  for takeoff in reverse max(longest.takeoff, landing - span.reach - 1)..landing {
    var cost = routes[takeoff].cost
    cost.distance_spanned += landing - takeoff
    if cost >= best.cost { continue }  // This spares nearly every call of `fit`.

    near = fit(board, brush, Need { stop: stops[takeoff], span })
    if near is :blocked(_) { continue }
    far = fit(board, brush, Need { stop: stops[landing], span: span.reversed() })
    if far is :blocked(_) { return }

    cost = cost.plus(board, stops[takeoff].cell, near).plus(board, stops[landing].cell, far)
    if cost < best.cost { best = Route { cost, crossing: Crossing { takeoff, span } } }
  }
}

fn Cost.plus(self, board: Board, cell: Cell, choice: Fit) -> Cost {
  match choice {
    :keep => self
    :lay(index) => Cost { ..self, price: @price + price_to_lay(board, cell, board.catalog[index]) }
    :blocked(_) => Cost { ..self, blockers: @blockers + 1 }
  }
}

// Follows the best route back from the last stop.
fn needs_of(routes: [Route], stops: [Stop]) -> List<Need> {
  require routes.size == stops.size + 1
  require every covered, each in routes {
    if each.crossing is some(last) { last.takeoff < covered }
  }

  claim if every each in routes { each.is_free() } {
    every need in result { need.span is none and stops.has(need.stop) }
  }

  claim result == needs_through(routes, stops, stops.size)

  var needs = List<Need>(), left = stops.size
  while left > 0 {
    decreases left
    invariant needs_through(routes, stops, stops.size)
      == needs_through(routes, stops, left) + needs.reversed()

    if routes[left].crossing is some(crossing) {
      needs.push(Need { stop: stops[left - 1], span: crossing.span.reversed() })
      needs.push(Need { stop: stops[crossing.takeoff], span: crossing.span })
      left = crossing.takeoff
    } else {
      needs.push(Need { stop: stops[left - 1] })
      left -= 1
    }
  }

  needs.reverse()
  needs
}
