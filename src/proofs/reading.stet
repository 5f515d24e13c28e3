// Shows that each reading lists the crossings that it's under, and that one with a path isn't
// missed.

part of reading

spec fn can_start_at(board: Board, network: Str, run: Run, cell: Cell) -> Bool {
  opaque

  run.covers(cell) and any takeoff: Cell { leads_past(board, network, takeoff, run.start, cell) }
}

spec fn can_end_at(board: Board, network: Str, run: Run, cell: Cell) -> Bool {
  opaque

  run.covers(cell) and any landing: Cell { leads_past(board, network, cell, run.end, landing) }
}

spec fn Reading.lists_its_crossings(self, board: Board, network: Str) -> Bool {
  every cell: Cell {
    @landings.has(cell) == can_start_at(board, network, @run, cell)
      and @takeoffs.has(cell) == can_end_at(board, network, @run, cell)
  }
}

proof fn run_with_path_is_under_nothing(board: Board, network: Str, reading: Reading) {
  claim if reading.lists_its_crossings(board, network) and has_path(board, network, reading.run) {
    reading.landings.is_empty() and reading.takeoffs.is_empty()
  } by {
    // Both of its ends hold the network's pieces.
    prove board.piece_at(reading.run.start)?.network == network
    prove board.piece_at(reading.run.end)?.network == network
  }
}

spec fn Reading.is_of(self, board: Board, network: Str, whole: Run) -> Bool {
  is_reading(board, network, whole, @run) and @lists_its_crossings(board, network)
}

// Whether this is a reading of the whole run that still goes to its end.
spec fn Reading.is_start_of(self, board: Board, network: Str, whole: Run) -> Bool {
  @run == Run { ..whole, start: @run.start }
    and (@run.start == whole.start or can_start_at(board, network, whole, @run.start))
    and @lists_its_crossings(board, network)
}

spec fn Reading.is_ending_of(self, longer: Reading, end: Cell) -> Bool {
  @run == Run { ..longer.run, end } and @takeoffs.is_empty() and every cell: Cell {
    @landings.has(cell)
      == (longer.landings.has(cell) and longer.run.position(cell) <= longer.run.position(end))
  }
}

proof fn ending_gives_reading(
  board: Board,
  network: Str,
  run: Run,
  start: Reading,
  takeoff: Cell,
  reading: Reading,
) {
  require start.is_start_of(board, network, run), start.takeoffs.has(takeoff)
  require reading.is_ending_of(start, takeoff)

  claim reading.is_of(board, network, run)
}

spec fn has_run(readings: [Reading], run: Run) -> Bool {
  any reading in readings { reading.run == run }
}

spec fn has_each_end(readings: [Reading], start: Reading) -> Bool {
  has_run(readings, start.run)
    and every end in start.takeoffs { has_run(readings, Run { ..start.run, end }) }
}

proof fn readings_with_paths_are_listed(
  board: Board,
  network: Str,
  run: Run,
  starts: [Reading],
  readings: [Reading],
) {
  require has_run(starts, run),
    every start: Cell {
      if can_start_at(board, network, run, start) { has_run(starts, Run { ..run, start }) }
    }

  require every start in starts {
    start.lists_its_crossings(board, network) and has_each_end(readings, start)
  }

  claim if is_complete(board, network, run) {
    any reading in readings { has_path(board, network, reading.run) }
  }

  prove every meant: Run {
    if is_reading(board, network, run, meant) and has_path(board, network, meant) {
      has_run(readings, meant)
    }
  } by {
    // Its start is one of the starts, and its end is then one of that start's ends.
    reading_is_cut_at_crossings(board, network, run, meant)
    prove has_run(starts, Run { ..run, start: meant.start })
  }
}

proof fn reading_is_cut_at_crossings(board: Board, network: Str, run: Run, reading: Run) {
  require is_reading(board, network, run, reading)

  claim reading.start == run.start or can_start_at(board, network, run, reading.start)
  claim reading.end == run.end
    or can_end_at(board, network, Run { ..run, start: reading.start }, reading.end)
  claim reading.bend == run.bend
}

proof fn landing_is_found(board: Board, network: Str, run: Run, stops: [Stop], cell: Cell) {
  require run.has_stops(stops), can_start_at(board, network, run, cell)

  spec at = run.position(cell)

  claim stops.get(at) is some(stop)
    and stop.cell == cell
    and lands_past(board, network, run.start, stop)

  cell_has_stop(run, stops, cell)
  stop_is_on_run(run, stops, 0)
  prove every takeoff: Cell {
    if leads_past(board, network, takeoff, run.start, cell) {
      lands_past(board, network, run.start, stops[at])
    }
  } by {
    prove leads(board, network, takeoff, cell)
    straight_between(run, stops, 0, direction(takeoff, cell), at)
  }
}

proof fn takeoff_is_found(board: Board, network: Str, run: Run, stops: [Stop], cell: Cell) {
  require run.has_stops(stops), can_end_at(board, network, run, cell)

  spec at = run.position(cell)

  claim stops.get(at) is some(stop)
    and stop.cell == cell
    and takes_off_before(board, network, run.end, stop)
}
