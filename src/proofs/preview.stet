// Shows that a preview's ghosts stay on its run, complete it, and keep a two-way run two-way.

part of preview

// Whether the piece that the cell is left with meets the need.
spec fn is_answered(board: Board, network: Str, ghosts: Map<Cell, Ghost>, need: Need) -> Bool {
  if ghosts.get(need.stop.cell) is some(ghost) {
    meets_need(ghost.piece, network, need)
  } else {
    is_met(board, network, need)
  }
}

// Whether a two-way run's ghost for this need adds no one-way side that could meet a two-way one.
spec fn is_fair(board: Board, brush: Brush, ghosts: Map<Cell, Ghost>, need: Need) -> Bool {
  if not brush.is_one_way and ghosts.get(need.stop.cell) is some(ghost) {
    opens_fairly(board, need.stop, ghost.piece)
  }
}

spec fn are_separate_cells(board: Board, needs: [Need]) -> Bool {
  every later in 0..needs.size {
    board.has(needs[later].stop.cell)
      and every at in 0..later { needs[at].stop.cell != needs[later].stop.cell }
  }
}

// Whether the ghosts and blockers are right for this many of the needs, and there are no others.
spec fn Preview.answers(self, board: Board, brush: Brush, needs: [Need], count: Int) -> Bool {
  count <= needs.size
    and (every cell, ghost in @ghosts {
      is_sound_ghost(board, brush.network, cell, ghost)
        and any at in 0..count { needs[at].stop.cell == cell }
    })
    and (every cell, blocker in @blockers {
      is_cause(board, brush.network, cell, blocker)
        and any at in 0..count { needs[at].stop.cell == cell }
    })
    and (every at in 0..count { is_fair(board, brush, @ghosts, needs[at]) })
    and (if @can_build() {
      every at in 0..count { is_answered(board, brush.network, @ghosts, needs[at]) }
    })
    and if all_met(board, brush.network, needs) { @can_build() and @ghosts.is_empty() }
}

proof fn ghosts_complete_run(
  board: Board,
  brush: Brush,
  run: Run,
  reading: Run,
  needs: List<Need>,
  preview: Preview,
) {
  spec network = brush.network

  require is_reading(board, network, run, reading), is_plan(board, network, reading, needs)
  require needs.size <= 1 << 48, preview.answers(board, brush, needs, needs.size)

  claim every after: Board {
    if preview.can_build() and is_built(board, preview.ghosts, after) {
      is_complete(after, network, run)
    }
  } by {
    harmless_changes_keep_connections(board, after)
    met_plan_is_path(board, after, network, reading, needs)
    reading_survives(board, after, network, run, reading)
  }
}

proof fn ghosts_narrow_nothing(
  board: Board,
  brush: Brush,
  reading: Run,
  needs: List<Need>,
  preview: Preview,
) {
  require is_plan(board, brush.network, reading, needs)
  require preview.answers(board, brush, needs, needs.size)

  claim every after: Board {
    if not brush.is_one_way and is_built(board, preview.ghosts, after) {
      narrows_nothing(board, after)
    }
  } by {
    fair_plan_narrows_nothing(board, after, brush.network, reading, needs)
  }
}

proof fn complete_run_is_on_board(board: Board, network: Str, run: Run) {
  claim if is_complete(board, network, run) { board.has(run.start) and board.has(run.end) }
}

proof fn plan_stays_on_run(board: Board, network: Str, run: Run, reading: Run, needs: [Need]) {
  require is_reading(board, network, run, reading), is_plan(board, network, reading, needs)
  require board.has(run.start), board.has(run.end)

  claim every need in needs { run.covers(need.stop.cell) }
  claim are_separate_cells(board, needs)
}
