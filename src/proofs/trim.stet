// Shows that each choice is a main part of the run.

part of trim

spec fn can_start_at(board: Board, network: Str, run: Run, cell: Cell) -> Bool {
  opaque

  run.covers(cell) and any takeoff: Cell { is_spanned(board, network, takeoff, run.start, cell) }
}

spec fn can_end_at(board: Board, network: Str, run: Run, cell: Cell) -> Bool {
  opaque

  run.covers(cell) and any landing: Cell { is_spanned(board, network, cell, run.end, landing) }
}

spec fn is_start_choice(board: Board, network: Str, run: Run, choice: Run) -> Bool {
  choice == run
    or (choice == Run { ..run, start: choice.start }
      and can_start_at(board, network, run, choice.start))
}

spec fn is_end_choice(board: Board, network: Str, run: Run, choice: Run) -> Bool {
  choice == run
    or (choice == Run { ..run, end: choice.end } and can_end_at(board, network, run, choice.end))
}

proof fn trims_combine(board: Board, network: Str, run: Run) {
  claim every half: Run {
    every part: Run {
      if (is_start_choice(board, network, run, half) and is_end_choice(board, network, half, part))
          or (is_end_choice(board, network, run, half)
            and is_start_choice(board, network, half, part)) {
        is_main_part(board, network, run, part)
      }
    }
  }
}
