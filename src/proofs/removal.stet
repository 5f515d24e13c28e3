// What the proofs need to know about the far ends of a removal's crossings.

part of removal

// Whether the stop has just the side of a span, whose other end the changes take from the run.
spec fn is_far_stop(
  board: Board,
  run: Run,
  followed: Map<Cell, Stop>,
  changes: Map<Cell, Change>,
  stop: Stop,
) -> Bool {
  stop.exit is none and stop.entry == board.piece_at(stop.cell)?.span?.side and any near: Cell {
    run.covers(near)
      and followed.has(near)
      and is_pair(board, stop.cell, near)
      and changes.get(near) is some(change)
      and change.leaves?.span is none
  }
}

proof fn far_stop_keeps_others(board: Board, run: Run, stop: Stop) {
  require stop.exit is none, stop.entry == board.piece_at(stop.cell)?.span?.side
  require any near: Cell { run.covers(near) and is_pair(board, stop.cell, near) }

  claim stop.entry is some(side) and may_lose(board, run, stop.cell, side)
}
