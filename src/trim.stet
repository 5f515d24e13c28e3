// A drag may start or stop partway along a crossing that's already there. That part of it is
// complete, and isn't a request to build on the ground below.

part proofs/trim

import ./board { Board }
import ./complete { direction, is_complete, is_joined, is_main_part, is_spanned, leads }
import ./fit { Brush, fit }
import ./grid { Cell, Run, Side, Stop, cell_has_stop, straight_between, stop_is_on_run }
import ./plans { all_met, is_met, met_plan_is_path }
import ./route { route }

// Shortens the run to the end of any such crossing that it passes through. Crossings of different
// kinds can overlap, and then it follows those that leave the least to do.
internal fn trim(board: Board, brush: Brush, run: Run) -> Run {
  claim is_main_part(board, brush.network, run, result)
  claim if is_complete(board, brush.network, run) { is_joined(board, brush.network, result) }

  choices = trimmings(board, brush.network, run)
  if choices is [only] { return only }
  choices.min_by(choice => work_left(board, brush, choice)) else panic("there's always a choice")
}

// Lists each way of shortening the run.
fn trimmings(board: Board, network: Str, run: Run) -> List<Run> {
  claim every choice in result { is_main_part(board, network, run, choice) }

  claim every part: Run {
    if is_main_part(board, network, run, part) and is_joined(board, network, part) {
      result.has(part)
    }
  }

  proof trims_combine(board, network, run)
  starts = trim_start(board, network, run)
  var choices = starts.flat_map(choice => trim_end(board, network, choice))
  prove every choice in choices { is_main_part(board, network, run, choice) }
  prove every part: Run {
    if is_main_part(board, network, run, part) and is_joined(board, network, part) {
      choices.has(part)
    }
  } by {
    spec half = Run { ..run, start: part.start }
    joined_part_is_choice(board, network, run, part)
    prove starts.has(half)
    prove trim_end(board, network, half).has(Run { ..half, end: part.end })
  }

  spec first = choices
  if starts == [run] { return choices }

  // The start's crossing may pass over the way onto the end's, and then either can be followed.
  for shorter in trim_end(board, network, run) {
    invariant every each in choices { is_main_part(board, network, run, each) }
    invariant every each in first { choices.has(each) }

    for choice in trim_start(board, network, shorter) {
      invariant every each in choices { is_main_part(board, network, run, each) }
      invariant every each in first { choices.has(each) }

      choices.push_unique(choice)
    }
  }

  choices
}

// Lists the run from the far end of each crossing that it starts along, or else the whole run.
fn trim_start(board: Board, network: Str, run: Run) -> List<Run> {
  claim every choice in result { is_start_choice(board, network, run, choice) }
  claim if board.piece_at(run.start)?.network == network { result.has(run) }
  claim every start: Cell {
    if can_start_at(board, network, run, start) { result.has(Run { ..run, start }) }
  }

  if board.piece_at(run.start)?.network == network { return [run] }
  stops = run.stops()
  landings = stops.filter(stop => lands_past(board, network, run.start, stop))
  prove every start: Cell {
    if can_start_at(board, network, run, start) {
      any stop in landings { stop.cell == start }
    }
  } by {
    landing_is_found(board, network, run, stops, start)
    prove landings.has(stops[run.position(start)])
  }

  if landings.is_empty() { [run] } else { landings.map(stop => Run { ..run, start: stop.cell }) }
}

// Lists the run up to the near end of each crossing that it stops along, or else the whole run.
fn trim_end(board: Board, network: Str, run: Run) -> List<Run> {
  claim every choice in result { is_end_choice(board, network, run, choice) }
  claim if board.piece_at(run.end)?.network == network { result.has(run) }
  claim every end: Cell {
    if can_end_at(board, network, run, end) { result.has(Run { ..run, end }) }
  }

  if board.piece_at(run.end)?.network == network { return [run] }
  stops = run.stops()
  takeoffs = stops.filter(stop => takes_off_before(board, network, run.end, stop))
  prove every end: Cell {
    if can_end_at(board, network, run, end) {
      any stop in takeoffs { stop.cell == end }
    }
  } by {
    takeoff_is_found(board, network, run, stops, end)
    prove takeoffs.has(stops[run.position(end)])
  }

  if takeoffs.is_empty() { [run] } else { takeoffs.map(stop => Run { ..run, end: stop.cell }) }
}

// Whether the run comes in to this stop by a crossing that passes its start.
fn lands_past(board: Board, network: Str, start: Cell, stop: Stop) -> Bool {
  claim if result and board.piece_at(start)?.network != network {
    any takeoff: Cell { is_spanned(board, network, takeoff, start, stop.cell) }
  }

  stop.entry is some(side)
    and far_end(board, network, stop.cell, side) is some(takeoff)
    and start.is_between(takeoff, stop.cell)
    and flows(board, takeoff, stop.cell)
}

// Whether the run leaves this stop by a crossing that passes its end.
fn takes_off_before(board: Board, network: Str, end: Cell, stop: Stop) -> Bool {
  claim if result and board.piece_at(end)?.network != network {
    any landing: Cell { is_spanned(board, network, stop.cell, end, landing) }
  }

  stop.exit is some(side)
    and far_end(board, network, stop.cell, side) is some(landing)
    and end.is_between(stop.cell, landing)
    and flows(board, stop.cell, landing)
}

// Counts the run's blockers, and then the pieces that it would lay.
fn work_left(board: Board, brush: Brush, run: Run) -> (Int, Int) {
  claim result.0 >= 0 and result.1 >= 0
  claim (result == (0, 0)) == is_joined(board, brush.network, run)

  needs = route(board, brush, run.stops())
  prove if all_met(board, brush.network, needs) { is_joined(board, brush.network, run) } by {
    met_plan_is_path(board, board, brush.network, run, needs)
  }

  fits = needs.map(need => fit(board, brush, need))
  (fits.count(each => each is :blocked(_)), fits.count(each => each is :lay(_)))
}

// Returns where a crossing of the network leads from this side of the cell.
fn far_end(board: Board, network: Str, cell: Cell, side: Side) -> Cell? {
  piece = try board.piece_at(cell)
  if piece.network == network and piece.spans_toward(side) { board.partner(cell) } else { none }
}

// Whether a pair can be passed in this direction.
fn flows(board: Board, takeoff: Cell, landing: Cell) -> Bool {
  board.piece_at(takeoff) is some(near)
    and board.piece_at(landing) is some(far)
    and near.span is some(span)
    and near.opening(span.side).gives_out
    and far.opening(span.side.opposite()).takes_in
}
