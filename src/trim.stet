// A drag may start or stop partway along a crossing that's already there. That part of it is
// complete, and isn't a request to build on the ground below.

part proofs/trim

import ./board { Board }
import ./complete { is_main_part, is_spanned }
import ./fit { Brush, fit }
import ./grid { Cell, Run, Side, Stop }
import ./route { route }

// Shortens the run to the end of any such crossing that it passes through. Crossings of different
// kinds can overlap, and then it follows those that leave the least to do.
internal fn trim(board: Board, brush: Brush, run: Run) -> Run {
  claim if board.piece_at(run.start)?.network == brush.network
      and board.piece_at(run.end)?.network == brush.network {
    result == run
  }

  claim is_main_part(board, brush.network, run, result)

  choices = trimmings(board, brush.network, run)
  if choices is [only] { return only }
  choices.min_by(choice => work_left(board, brush, choice)) else panic("there's always a choice")
}

// Lists each way of shortening the run.
fn trimmings(board: Board, network: Str, run: Run) -> List<Run> {
  claim every choice in result { is_main_part(board, network, run, choice) }

  proof trims_combine(board, network, run)
  starts = trim_start(board, network, run)
  var choices = starts.flat_map(choice => trim_end(board, network, choice))
  prove every choice in choices { is_main_part(board, network, run, choice) }
  if starts == [run] { return choices }

  // The start's crossing may pass over the way onto the end's, and then either can be followed.
  for shorter in trim_end(board, network, run) {
    invariant every each in choices { is_main_part(board, network, run, each) }

    for choice in trim_start(board, network, shorter) {
      invariant every each in choices { is_main_part(board, network, run, each) }

      choices.push_unique(choice)
    }
  }

  choices
}

// Lists the run from the far end of each crossing that it starts along, or else the whole run.
fn trim_start(board: Board, network: Str, run: Run) -> List<Run> {
  claim every choice in result { is_start_choice(board, network, run, choice) }

  if board.piece_at(run.start)?.network == network { return [run] }
  stops = run.stops()
  landings = stops.filter(stop => lands_past(board, network, run.start, stop))
  if landings.is_empty() { [run] } else { landings.map(stop => Run { ..run, start: stop.cell }) }
}

// Lists the run up to the near end of each crossing that it stops along, or else the whole run.
fn trim_end(board: Board, network: Str, run: Run) -> List<Run> {
  claim every choice in result { is_end_choice(board, network, run, choice) }

  if board.piece_at(run.end)?.network == network { return [run] }
  stops = run.stops()
  takeoffs = stops.filter(stop => takes_off_before(board, network, run.end, stop))
  if takeoffs.is_empty() { [run] } else { takeoffs.map(stop => Run { ..run, end: stop.cell }) }
}

// Whether the run comes in to this stop by a crossing that passes its start.
fn lands_past(board: Board, network: Str, start: Cell, stop: Stop) -> Bool {
  claim if result and board.piece_at(start)?.network != network {
    any takeoff: Cell { is_spanned(board, network, takeoff, start, stop.cell) }
  }

  stop.entry is some(side)
    and far_end(board, network, stop.cell, side) is some(takeoff)
    and start.is_between(takeoff, stop.cell)
    and flows(board, takeoff, stop.cell)
}

// Whether the run leaves this stop by a crossing that passes its end.
fn takes_off_before(board: Board, network: Str, end: Cell, stop: Stop) -> Bool {
  claim if result and board.piece_at(end)?.network != network {
    any landing: Cell { is_spanned(board, network, stop.cell, end, landing) }
  }

  stop.exit is some(side)
    and far_end(board, network, stop.cell, side) is some(landing)
    and end.is_between(stop.cell, landing)
    and flows(board, stop.cell, landing)
}

// Counts the run's blockers, and then the pieces that it would lay.
fn work_left(board: Board, brush: Brush, run: Run) -> (Int, Int) {
  fits = route(board, brush, run.stops()).map(need => fit(board, brush, need))
  (fits.count(each => each is :blocked(_)), fits.count(each => each is :lay(_)))
}

// Returns where a crossing of the network leads from this side of the cell.
fn far_end(board: Board, network: Str, cell: Cell, side: Side) -> Cell? {
  piece = try board.piece_at(cell)
  if piece.network == network and piece.spans_toward(side) { board.partner(cell) } else { none }
}

// Whether a pair can be passed in this direction.
fn flows(board: Board, takeoff: Cell, landing: Cell) -> Bool {
  board.piece_at(takeoff) is some(near)
    and board.piece_at(landing) is some(far)
    and near.span is some(span)
    and near.opening(span.side).gives_out
    and far.opening(span.side.opposite()).takes_in
}
