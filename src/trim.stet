// A drag may start or stop partway along a crossing that's already there. That part of it is
// complete, and isn't a request to build on the ground below, unless another crossing leads there.

part proofs/trim

import ./board { Board }
import ./fit { Brush, Need, fit }
import ./grid { Cell, Run, Stop, cell_has_stop, stop_is_on_run, straight_between }
import ./route { Plan, route }
import ./spec/complete { direction, has_path, is_complete, is_main_part, leads, leads_past }
import ./spec/plans { all_met, met_plan_is_path }

// Chooses the part of the run that the drag means. Crossings of different kinds can overlap, and
// then it takes the reading that leaves the least to do. In a tie, it keeps to a crossing.
internal fn trim(board: Board, brush: Brush, run: Run) -> Run {
  claim is_main_part(board, brush.network, run, result)
  claim if is_complete(board, brush.network, run) { has_path(board, brush.network, result) }

  var choices = trimmings(board, brush.network, run)
  if choices.size > 1 { choices.retain(choice => is_reading(board, brush, choice)) }
  if choices is [only] { return only }
  choices.min_by(choice => {
    (work_left(board, brush, choice), ends_in_way(board, brush.network, choice).size)
  }) else panic("there's always a choice")
}

// Lists each way of shortening the run, and then the whole run.
fn trimmings(board: Board, network: Str, run: Run) -> List<Run> {
  claim every choice in result { is_main_part(board, network, run, choice) }

  claim every part: Run {
    if is_main_part(board, network, run, part) and has_path(board, network, part) {
      result.has(part)
    }
  }

  proof trims_combine(board, network, run)
  starts = trim_start(board, network, run)
  var choices = List<Run>()
  for at, half in starts {
    invariant every done in starts[..at] {
      choices.has(done) and every end: Cell {
        if can_end_at(board, network, done, end) { choices.has(Run { ..done, end }) }
      }
    }

    choices.append(trim_end(board, network, half))
  }

  prove every part: Run {
    if is_main_part(board, network, run, part) and has_path(board, network, part) {
      choices.has(part)
    }
  } by {
    // The part's start is one of the starts, and its end is then one of that half's ends.
    joined_part_is_choice(board, network, run, part)
  }

  choices
}

// Lists the run from the far end of each crossing that it starts along, and then the whole run.
fn trim_start(board: Board, network: Str, run: Run) -> List<Run> {
  claim every choice in result { is_start_choice(board, network, run, choice) }
  claim result.has(run)
  claim every start: Cell {
    if can_start_at(board, network, run, start) { result.has(Run { ..run, start }) }
  }

  if board.piece_at(run.start)?.network == network { return [run] }
  stops = run.stops()
  landings = stops.filter(stop => lands_past(board, network, run.start, stop))
  prove every start: Cell {
    if can_start_at(board, network, run, start) {
      any stop in landings { stop.cell == start }
    }
  } by {
    landing_is_found(board, network, run, stops, start)
    prove landings.has(stops[run.position(start)])
  }

  landings.map(stop => Run { ..run, start: stop.cell }) + [run]
}

// Lists the run up to the near end of each crossing that it stops along, and then the whole run.
fn trim_end(board: Board, network: Str, run: Run) -> List<Run> {
  claim every choice in result { is_end_choice(board, network, run, choice) }
  claim result.has(run)
  claim every end: Cell {
    if can_end_at(board, network, run, end) { result.has(Run { ..run, end }) }
  }

  if board.piece_at(run.end)?.network == network { return [run] }
  stops = run.stops()
  takeoffs = stops.filter(stop => takes_off_before(board, network, run.end, stop))
  prove every end: Cell {
    if can_end_at(board, network, run, end) {
      any stop in takeoffs { stop.cell == end }
    }
  } by {
    takeoff_is_found(board, network, run, stops, end)
    prove takeoffs.has(stops[run.position(end)])
  }

  takeoffs.map(stop => Run { ..run, end: stop.cell }) + [run]
}

// Whether a drag may mean this run. If it starts or stops under a crossing, that has to be on bare
// ground, and it has to be able to pass that crossing's end on another one.
fn is_reading(board: Board, brush: Brush, run: Run) -> Bool {
  claim if has_path(board, brush.network, run) { result }

  stops = run.stops()
  ends_in_way(board, brush.network, run).all(((ground, end)) => {
    board.piece_at(ground) is none
      and board.obstacle_at(ground) is none
      and stops.any(stop => can_cross(board, brush, stops, stop, end))
  })
}

// Lists the crossings that the run starts or stops under, each as that cell and the end that's on
// the run.
fn ends_in_way(board: Board, network: Str, run: Run) -> List<(Cell, Cell)> {
  claim if has_path(board, network, run) { result.is_empty() }

  starts = trim_start(board, network, run).map(part => (run.start, part.start))
  ends = trim_end(board, network, run).map(part => (run.end, part.end))
  (starts + ends).filter(((ground, end)) => ground != end)
}

// Whether the run can get past the cell on a crossing that already leaves from this stop.
fn can_cross(board: Board, brush: Brush, stops: [Stop], takeoff: Stop, cell: Cell) -> Bool {
  takeoff.exit is some(side)
    and board.far_end(takeoff.cell, brush.network, side) is some(far)
    and cell.is_between(takeoff.cell, far)
    and stops.first_where(stop => stop.cell == far) is some(landing)
    and [takeoff, landing].all(stop => {
      fit(board, brush, Need { stop, span: board.piece_at(stop.cell)?.span }) is not :blocked(_)
    })
}

// Whether the run comes in to this stop by a crossing that passes its start.
fn lands_past(board: Board, network: Str, start: Cell, stop: Stop) -> Bool {
  claim if result and board.piece_at(start)?.network != network {
    any takeoff: Cell { leads_past(board, network, takeoff, start, stop.cell) }
  }

  stop.entry is some(side)
    and board.far_end(stop.cell, network, side) is some(takeoff)
    and start.is_between(takeoff, stop.cell)
    and flows(board, takeoff, stop.cell)
}

// Whether the run leaves this stop by a crossing that passes its end.
fn takes_off_before(board: Board, network: Str, end: Cell, stop: Stop) -> Bool {
  claim if result and board.piece_at(end)?.network != network {
    any landing: Cell { leads_past(board, network, stop.cell, end, landing) }
  }

  stop.exit is some(side)
    and board.far_end(stop.cell, network, side) is some(landing)
    and end.is_between(stop.cell, landing)
    and flows(board, stop.cell, landing)
}

// What it would take to build a run. The fields are in order of importance, and less is better.
data Work {
  blockers: Int = 0,
  distance_spanned: Int = 0,
  // Blocked cells count here too, which changes no order, since they've been compared already.
  missing_pieces: Int = 0,
}

Work is Ordered

fn work_left(board: Board, brush: Brush, run: Run) -> Work {
  claim result.blockers >= 0 and result.distance_spanned >= 0 and result.missing_pieces >= 0
  claim (result == Work {}) == has_path(board, brush.network, run)

  Plan { needs, cost } = route(board, brush, run.stops())
  prove if all_met(board, brush.network, needs) { has_path(board, brush.network, run) } by {
    met_plan_is_path(board, board, brush.network, run, needs)
  }

  Work {
    blockers: cost.blockers,
    distance_spanned: cost.distance_spanned,
    missing_pieces: needs.count(need => fit(board, brush, need) is not :keep),
  }
}

// Whether a pair can be passed in this direction.
fn flows(board: Board, takeoff: Cell, landing: Cell) -> Bool {
  board.piece_at(takeoff) is some(near)
    and board.piece_at(landing) is some(far)
    and near.span is some(span)
    and near.opening(span.side).gives_out
    and far.opening(span.side.opposite()).takes_in
}
