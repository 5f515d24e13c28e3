// Shows that laying a preview's ghosts completes its run.

part of preview

// Whether the piece that the cell is left with meets the need.
spec fn is_answered(board: Board, network: Str, ghosts: Map<Cell, Ghost>, need: Need) -> Bool {
  if ghosts.get(need.stop.cell) is some(ghost) {
    meets_need(ghost.piece, network, need)
  } else {
    is_met(board, network, need)
  }
}

proof fn ghosts_complete_run(
  board: Board,
  network: Str,
  run: Run,
  part: Run,
  needs: List<Need>,
  ghosts: Map<Cell, Ghost>,
  after: Board,
) {
  require is_main_part(board, network, run, part), is_plan(board, network, part, needs)
  require needs.size <= 1 << 48
  require every need in needs { is_answered(board, network, ghosts, need) }
  require every cell, ghost in ghosts {
    is_sound(board, network, cell, ghost) and has_need(needs, cell)
  }

  require is_built(board, ghosts, after)

  claim is_complete(after, network, run)

  harmless_changes_keep_connections(board, after)
  prove every cell: Cell {
    has_need(needs, cell) or after.piece_at(cell) == board.piece_at(cell)
  }

  met_plan_is_path(board, after, network, part, needs)
  main_part_survives(board, after, network, run, part)
}
