// Shows how a preview with joining on differs from the same one with it off.

part of preview

// Joining blocks nothing and unblocks nothing. It changes a cell's ghost only to join an open end,
// and never where a crossing ends.
pub proof fn joining_only_joins(board: Board, run: Run, network: Str, is_one_way: Bool) {
  claim if Preview(board, run, network, is_one_way, false) returns off {
    if Preview(board, run, network, is_one_way, true) returns on { only_joins(board, off, on) }
  }
}

spec fn only_joins(board: Board, off: Preview, on: Preview) -> Bool {
  (every cell: Cell { on.blockers.get(cell) == off.blockers.get(cell) })
    and on.can_build() == off.can_build()
    and every cell: Cell {
      on.ghosts.get(cell) == off.ghosts.get(cell)
        or (on.ghosts.get(cell) is some(ghost)
          and off.ghosts.get(cell)?.piece.span is none
          and is_joiner(board, cell, ghost.piece))
    }
}

// Whether the preview shows just this choice in the cell.
spec fn shows(board: Board, preview: Preview, cell: Cell, choice: Fit) -> Bool {
  preview.blockers.get(cell) == (if choice is :blocked(blocker) { some(blocker) } else { none })
    and match choice {
      :lay(index) =>
        preview.ghosts.get(cell) is some(ghost) and board.catalog.get(index) == ghost.piece
      else => not preview.ghosts.has(cell)
    }
}

// Whether the preview shows this choice in the cell, or else what joining may put in its place.
spec fn follows(board: Board, preview: Preview, cell: Cell, off: Fit) -> Bool {
  shows(board, preview, cell, off)
    or (preview.is_joining and any on: Fit {
      is_joined_fit(board, cell, off, on) and shows(board, preview, cell, on)
    })
}
