// Works out which stretch of its run a drag means, which is called a reading.
//
// A drag may start or stop partway along a crossing that's already there. That stretch is complete,
// and isn't a request to build on the ground below, unless another crossing leads there. Crossings
// of different kinds can overlap, so a drag may have several readings.

part proofs/reading

import ./board { Board }
import ./fit { Brush, Need, fit }
import ./grid { Cell, Run, Stop, cell_has_stop, stop_is_on_run, straight_between }
import ./route { Plan, route }
import ./spec/complete { direction, has_path, is_complete, is_reading, leads, leads_past }
import ./spec/plans { all_met, met_plan_is_path }

data Reading {
  run: Run,
  // Where the crossings that this run starts under come down on it.
  landings: List<Cell>,
  // Where the crossings that it stops under leave it.
  takeoffs: List<Cell>,
}

// Returns the run of the reading that leaves the least to do. In a tie, it keeps to a crossing.
internal fn best_reading(board: Board, brush: Brush, run: Run) -> Run {
  claim is_reading(board, brush.network, run, result)
  claim if is_complete(board, brush.network, run) { has_path(board, brush.network, result) }

  var readings = readings_of(board, brush.network, run)
  readings.retain(reading => reading.is_allowed(board, brush))

  // Comparing readings means finding a route for each, and nearly every drag has just one.
  if readings is [only] { return only.run }
  best = readings.min_by(reading => {
    (work_left(board, brush, reading.run), reading.landings.size + reading.takeoffs.size)
  }) else panic("a reading that's under no crossing is always allowed")

  best.run
}

// Lists the run from each landing and from its start, to each takeoff and to its end.
fn readings_of(board: Board, network: Str, run: Run) -> List<Reading> {
  claim every reading in result { reading.is_of(board, network, run) }
  claim if is_complete(board, network, run) {
    any reading in result { has_path(board, network, reading.run) }
  }

  whole = Reading {
    run,
    landings: landings_past_start(board, network, run),
    takeoffs: takeoffs_before_end(board, network, run),
  }

  starts = whole.landings.map(landing => whole.starting_at(landing)) + [whole]
  prove every start in starts { start.is_start_of(board, network, run) }

  var readings = List<Reading>()
  for at, start in starts {
    invariant every reading in readings { reading.is_of(board, network, run) }
    invariant every done in starts[..at] { has_each_end(readings, done) }

    shorter = start.takeoffs.map(takeoff => start.ending_at(takeoff))
    prove every index, reading in shorter { reading.is_of(board, network, run) } by {
      ending_gives_reading(board, network, run, start, start.takeoffs[index], reading)
    }

    readings.append(shorter)
    readings.push(start)
  }

  proof readings_with_paths_are_listed(board, network, run, starts, readings)
  readings
}

fn Reading.starting_at(self, landing: Cell) -> Reading {
  takeoffs = @takeoffs.filter(takeoff => @is_in_order(landing, takeoff))
  Reading { run: Run { ..@run, start: landing }, landings: [], takeoffs }
}

fn Reading.ending_at(self, takeoff: Cell) -> Reading {
  claim result.is_ending_of(self, takeoff)

  landings = @landings.filter(landing => @is_in_order(landing, takeoff))
  Reading { run: Run { ..@run, end: takeoff }, landings, takeoffs: [] }
}

fn Reading.is_in_order(self, first: Cell, second: Cell) -> Bool {
  @run.start.distance_to(first) <= @run.start.distance_to(second)
}

// A reading may only start or stop under a crossing on bare ground, and if it can pass that
// crossing's end on another one.
fn Reading.is_allowed(self, board: Board, brush: Brush) -> Bool {
  claim if @lists_its_crossings(board, brush.network) and has_path(board, brush.network, @run) {
    result
  }

  proof run_with_path_is_under_nothing(board, brush.network, self)
  @can_reach(board, brush, @run.start, @landings) and @can_reach(board, brush, @run.end, @takeoffs)
}

fn Reading.can_reach(self, board: Board, brush: Brush, ground: Cell, ends_in_way: [Cell]) -> Bool {
  claim if ends_in_way.is_empty() { result }

  if ends_in_way.is_empty() { return true }
  if board.piece_at(ground) is not none or board.obstacle_at(ground) is not none { return false }
  stops = @run.stops()
  ends_in_way.all(end => stops.any(stop => can_cross(board, brush, stops, stop, end)))
}

// Whether the run can get past the cell on a crossing that already leaves from this stop.
fn can_cross(board: Board, brush: Brush, stops: [Stop], takeoff: Stop, cell: Cell) -> Bool {
  takeoff.exit is some(side)
    and board.far_end(takeoff.cell, brush.network, side) is some(far)
    and cell.is_between(takeoff.cell, far)
    and stops.first_where(stop => stop.cell == far) is some(landing)
    and [takeoff, landing].all(stop => {
      fit(board, brush, Need { stop, span: board.piece_at(stop.cell)?.span }) is not :blocked(_)
    })
}

fn landings_past_start(board: Board, network: Str, run: Run) -> List<Cell> {
  claim every cell: Cell { result.has(cell) == can_start_at(board, network, run, cell) }

  if board.piece_at(run.start)?.network == network { return [] }
  stops = run.stops()
  landings = stops.filter(stop => lands_past(board, network, run.start, stop))
  prove every start: Cell {
    if can_start_at(board, network, run, start) {
      any stop in landings { stop.cell == start }
    }
  } by {
    landing_is_found(board, network, run, stops, start)
    prove landings.has(stops[run.position(start)])
  }

  landings.map(stop => stop.cell)
}

// Whether the run comes in to this stop by a crossing that passes its start.
fn lands_past(board: Board, network: Str, start: Cell, stop: Stop) -> Bool {
  claim if result and board.piece_at(start)?.network != network {
    any takeoff: Cell { leads_past(board, network, takeoff, start, stop.cell) }
  }

  stop.entry is some(side)
    and board.far_end(stop.cell, network, side) is some(takeoff)
    and start.is_between(takeoff, stop.cell)
    and flows(board, takeoff, stop.cell)
}

fn takeoffs_before_end(board: Board, network: Str, run: Run) -> List<Cell> {
  claim every cell: Cell { result.has(cell) == can_end_at(board, network, run, cell) }

  if board.piece_at(run.end)?.network == network { return [] }
  stops = run.stops()
  takeoffs = stops.filter(stop => takes_off_before(board, network, run.end, stop))
  prove every end: Cell {
    if can_end_at(board, network, run, end) {
      any stop in takeoffs { stop.cell == end }
    }
  } by {
    takeoff_is_found(board, network, run, stops, end)
    prove takeoffs.has(stops[run.position(end)])
  }

  takeoffs.map(stop => stop.cell)
}

// Whether the run leaves this stop by a crossing that passes its end.
fn takes_off_before(board: Board, network: Str, end: Cell, stop: Stop) -> Bool {
  claim if result and board.piece_at(end)?.network != network {
    any landing: Cell { leads_past(board, network, stop.cell, end, landing) }
  }

  stop.exit is some(side)
    and board.far_end(stop.cell, network, side) is some(landing)
    and end.is_between(stop.cell, landing)
    and flows(board, stop.cell, landing)
}

// Whether a pair can be passed in this direction.
fn flows(board: Board, takeoff: Cell, landing: Cell) -> Bool {
  board.piece_at(takeoff) is some(near)
    and board.piece_at(landing) is some(far)
    and near.span is some(span)
    and near.opening(span.side).gives_out
    and far.opening(span.side.opposite()).takes_in
}

// What it would take to build a run. The fields are in order of importance, and less is better.
data Work {
  blockers: Int = 0,
  distance_spanned: Int = 0,
  // Blocked cells count here too, which changes no order, since they've been compared already.
  missing_pieces: Int = 0,
}

Work is Ordered

fn work_left(board: Board, brush: Brush, run: Run) -> Work {
  claim result.blockers >= 0 and result.distance_spanned >= 0 and result.missing_pieces >= 0
  claim (result == Work {}) == has_path(board, brush.network, run)

  Plan { needs, cost } = route(board, brush, run.stops())
  prove if all_met(board, brush.network, needs) { has_path(board, brush.network, run) } by {
    met_plan_is_path(board, board, brush.network, run, needs)
  }

  Work {
    blockers: cost.blockers,
    distance_spanned: cost.distance_spanned,
    missing_pieces: needs.count(need => fit(board, brush, need) is not :keep),
  }
}
