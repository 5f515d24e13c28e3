// Shows that a preview's ghosts stay on its run and complete it, and which runs are complete.

part of preview

// Whether the piece that the cell is left with meets the need.
spec fn is_answered(board: Board, network: Str, ghosts: Map<Cell, Ghost>, need: Need) -> Bool {
  if ghosts.get(need.stop.cell) is some(ghost) {
    meets_need(ghost.piece, network, need)
  } else {
    is_met(board, network, need)
  }
}

// Whether a two-way run's ghost for this need adds no one-way side that could meet a two-way one.
spec fn is_fair(board: Board, brush: Brush, ghosts: Map<Cell, Ghost>, need: Need) -> Bool {
  if not brush.is_one_way and ghosts.get(need.stop.cell) is some(ghost) {
    opens_fairly(board, need.stop, ghost.piece)
  }
}

proof fn ghosts_complete_run(
  board: Board,
  network: Str,
  run: Run,
  reading: Run,
  needs: List<Need>,
  ghosts: Map<Cell, Ghost>,
  after: Board,
) {
  require is_reading(board, network, run, reading), is_plan(board, network, reading, needs)
  require needs.size <= 1 << 48
  require every need in needs { is_answered(board, network, ghosts, need) }
  require every cell, ghost in ghosts {
    is_sound_ghost(board, network, cell, ghost) and has_need(needs, cell)
  }

  require is_built(board, ghosts, after)

  claim is_complete(after, network, run)

  harmless_changes_keep_connections(board, after)

  met_plan_is_path(board, after, network, reading, needs)
  reading_survives(board, after, network, run, reading)
}

proof fn complete_run_is_on_board(board: Board, network: Str, run: Run) {
  claim if is_complete(board, network, run) { board.has(run.start) and board.has(run.end) }
}

proof fn laid_run_is_complete(board: Board, network: Str, run: Run, stops: [Stop]) {
  require run.has_stops(stops), stops.size <= 1 << 48
  require every stop in stops { is_laid(board, network, stop) }

  claim is_complete(board, network, run)

  prove every at in 1..stops.size { leads(board, network, stops[at - 1].cell, stops[at].cell) } by {
    // Each stop is next to the one before, so their pieces meet on the ground.
    next_stop_is_adjacent(run, stops, at)
  }

  prove is_path(board, network, run, stops.map(stop => stop.cell))
}

proof fn plan_stays_on_run(board: Board, network: Str, run: Run, reading: Run, needs: [Need]) {
  require is_reading(board, network, run, reading), is_plan(board, network, reading, needs)
  require board.has(run.start), board.has(run.end)

  claim every need in needs { run.covers(need.stop.cell) and board.has(need.stop.cell) }
}
