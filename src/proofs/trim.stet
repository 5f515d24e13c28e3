// Shows that each choice is a main part of the run, and that one that's joined up isn't missed.

part of trim

spec fn can_start_at(board: Board, network: Str, run: Run, cell: Cell) -> Bool {
  opaque

  run.covers(cell) and any takeoff: Cell { leads_past(board, network, takeoff, run.start, cell) }
}

spec fn can_end_at(board: Board, network: Str, run: Run, cell: Cell) -> Bool {
  opaque

  run.covers(cell) and any landing: Cell { leads_past(board, network, cell, run.end, landing) }
}

spec fn is_start_choice(board: Board, network: Str, run: Run, choice: Run) -> Bool {
  choice == run
    or (choice == Run { ..run, start: choice.start }
      and can_start_at(board, network, run, choice.start))
}

spec fn is_end_choice(board: Board, network: Str, run: Run, choice: Run) -> Bool {
  choice == run
    or (choice == Run { ..run, end: choice.end } and can_end_at(board, network, run, choice.end))
}

proof fn trims_combine(board: Board, network: Str, run: Run) {
  claim every half: Run {
    every part: Run {
      if is_start_choice(board, network, run, half) and is_end_choice(board, network, half, part) {
        is_main_part(board, network, run, part)
      }
    }
  }
}

proof fn joined_part_is_choice(board: Board, network: Str, run: Run, part: Run) {
  require is_main_part(board, network, run, part), has_path(board, network, part)

  claim board.piece_at(part.start)?.network == network
    and board.piece_at(part.end)?.network == network
  claim part.start == run.start or can_start_at(board, network, run, part.start)
  claim part.end == run.end
    or can_end_at(board, network, Run { ..run, start: part.start }, part.end)
  claim part.bend == run.bend
}

proof fn landing_is_found(board: Board, network: Str, run: Run, stops: [Stop], cell: Cell) {
  require run.has_stops(stops), can_start_at(board, network, run, cell)

  spec at = run.position(cell)

  claim stops.get(at) is some(stop)
    and stop.cell == cell
    and lands_past(board, network, run.start, stop)

  cell_has_stop(run, stops, cell)
  stop_is_on_run(run, stops, 0)
  prove every takeoff: Cell {
    if leads_past(board, network, takeoff, run.start, cell) {
      lands_past(board, network, run.start, stops[at])
    }
  } by {
    prove leads(board, network, takeoff, cell)
    straight_between(run, stops, 0, direction(takeoff, cell), at)
  }
}

proof fn takeoff_is_found(board: Board, network: Str, run: Run, stops: [Stop], cell: Cell) {
  require run.has_stops(stops), can_end_at(board, network, run, cell)

  spec at = run.position(cell)

  claim stops.get(at) is some(stop)
    and stop.cell == cell
    and takes_off_before(board, network, run.end, stop)
}
