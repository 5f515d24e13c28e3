// Shows what a run would build, and builds it.

part proofs/joining, proofs/preview

import ./blocker { Blocker, are_off_board_ends, is_cause, off_board_ends }
import ./board { Board }
import ./fit { Brush, Fit, Need, fit, fit_joining, price_to_lay }
import ./grid { Cell, Run }
import ./piece { Piece, Price }
import ./reading { best_reading }
import ./route { route }
import ./spec/complete { is_complete, is_reading, reading_survives }
import ./spec/connections { harmless_changes_keep_connections, is_harmless, keeps_connections }
import ./spec/joining { is_joined_fit, is_joiner }
import ./spec/plans { all_met, has_need, is_met, is_plan, meets_need, met_plan_is_path }
import ./spec/two_way { fair_plan_narrows_nothing, is_two_way_run, narrows_nothing, opens_fairly }

// A piece that a run would lay.
pub data Ghost { piece: Piece, replaces: Piece?, price: Price }

pub data Preview {
  // What was asked for.
  run: Run,
  network: Text,
  is_one_way: Bool,
  is_joining: Bool = false,
  // Only the cells that would change, in the order of the run.
  ghosts: Map<Cell, Ghost> = Map(),
  // The total of the ghosts' prices.
  price: Int = 0,
  // The cells that prevent building.
  blockers: Map<Cell, Blocker> = Map(),
}

pub fn Preview.can_build(self) -> Bool { @blockers.is_empty() }

// Works out what laying the run would do. `is_one_way` matters only in a network that has both
// one-way and two-way pieces. With `is_joining`, a run that isn't complete yet also joins the open
// ends that it passes.
pub fn Preview.new(
  board: Board,
  run: Run,
  network: Str,
  is_one_way: Bool = false,
  is_joining: Bool = false,
) -> Preview {
  claim result.run == run and result.network == network and result.is_one_way == is_one_way
  claim result.is_joining == is_joining
  claim result.price == result.ghosts.values().sum(ghost => ghost.price)
  claim every cell, ghost in result.ghosts { is_sound_ghost(board, network, cell, ghost) }

  // Nothing is laid off the run or off the board, and each blocker is on the run and gives its
  // cause.
  claim every cell, _ in result.ghosts { run.covers(cell) and board.has(cell) }
  claim every cell, blocker in result.blockers {
    run.covers(cell) and is_cause(board, network, cell, blocker)
  }

  // An end that's off the board is blocked. Then nothing else is, and there are no ghosts.
  claim if not (board.has(run.start) and board.has(run.end)) {
    result.ghosts.is_empty() and are_off_board_ends(board, run, result.blockers)
  }

  // A run that's already complete changes nothing and costs nothing.
  claim if is_complete(board, network, run) {
    result.can_build() and result.ghosts.is_empty() and result.price == 0
  }

  // If nothing blocks the run, its ghosts are all that it takes to complete it.
  claim every after: Board {
    if result.can_build() and is_built(board, result.ghosts, after) {
      is_complete(after, network, run)
    }
  }

  // A two-way run's ghosts never meet a two-way opening with a new one-way side.
  claim every after: Board {
    if is_two_way_run(board.catalog, network, is_one_way)
        and is_built(board, result.ghosts, after) {
      narrows_nothing(board, after)
    }
  }

  // Whatever the setting, the preview follows the same route, and only joining departs from `fit`.
  spec asked = Brush(board.catalog, network, is_one_way)
  spec planned = route(board, asked, best_reading(board, asked, run).stops()).needs
  claim if board.has(run.start) and board.has(run.end) {
    (every need in planned {
      follows(board, result, need.stop.cell, fit(board, asked, need))
    }) and every cell: Cell { has_need(planned, cell) or shows(board, result, cell, :keep) }
  }

  proof complete_run_is_on_board(board, network, run)

  var preview = Preview {
    run,
    network,
    is_one_way,
    is_joining,
    blockers: off_board_ends(board, run),
  }

  if not preview.can_build() { return preview }

  brush = Brush(board.catalog, network, is_one_way)
  reading = best_reading(board, brush, run)
  needs = route(board, brush, reading.stops()).needs
  proof plan_stays_on_run(board, network, run, reading, needs)
  preview.show(board, brush, needs)
  proof ghosts_complete_run(board, brush, run, reading, needs, preview)
  proof ghosts_narrow_nothing(board, brush, reading, needs, preview)
  for _, ghost in preview.ghosts { preview.price += ghost.price }
  preview
}

// Adds a ghost or a blocker for each need that isn't met already.
fn Preview.show(edit self, board: Board, brush: Brush, needs: [Need]) {
  proved require @ghosts.is_empty(), @blockers.is_empty(), are_separate_cells(board, needs)

  claim identical(self, Preview { ..old self, ghosts: @ghosts, blockers: @blockers })
  claim @answers(board, brush, needs, needs.size)
  claim every need in needs {
    follows(board, self, need.stop.cell, fit(board, brush, need))
  }

  // A complete run changes nothing, so it joins nothing either.
  should_join = @is_joining and needs.any(need => fit(board, brush, need) is not :keep)
  for at, need in needs {
    invariant @answers(board, brush, needs, at)
    invariant every done in 0..at {
      follows(board, self, needs[done].stop.cell, fit(board, brush, needs[done]))
    }

    cell = need.stop.cell
    choice = if should_join { fit_joining(board, brush, need) } else { fit(board, brush, need) }
    match choice {
      :keep => {}
      :lay(index) => @ghosts[cell] = ghost_of(board, cell, board.catalog[index])
      :blocked(blocker) => @blockers[cell] = blocker
    }
  }
}

// Whether the ghost is one that a run of this network may lay there, and is priced as it should be.
spec fn is_sound_ghost(board: Board, network: Str, cell: Cell, ghost: Ghost) -> Bool {
  board.catalog.has(ghost.piece)
    and ghost.piece.network == network
    and not ghost.piece.is_fixed
    and is_harmless(board, cell, ghost.piece)
    and ghost.replaces == board.piece_at(cell)
    and ghost.price == max(ghost.piece.price - (ghost.replaces?.price else 0), 0)
}

// Whether one board has the pieces of the other, with the ghosts laid.
spec fn is_built(before: Board, ghosts: Map<Cell, Ghost>, after: Board) -> Bool {
  every cell: Cell {
    after.piece_at(cell) == (ghosts.get(cell)?.piece else before.piece_at(cell))
  }
}

fn ghost_of(board: Board, cell: Cell, piece: Piece) -> Ghost {
  Ghost { piece, replaces: board.piece_at(cell), price: price_to_lay(board, cell, piece) }
}

// `stale` means that the same run would now be previewed differently.
pub type CommitError = blocked | stale

CommitError is Shown {
  fn text(self) -> Text {
    match self {
      :blocked => "something prevents building this run"
      :stale => "this preview no longer matches the board"
    }
  }
}

// Lays the ghosts, and returns the price to charge. If it fails, nothing has changed.
pub fn Preview.commit(self, edit board: Board) -> Int fails CommitError {
  // No connection is broken, or changes its flow.
  claim keeps_connections(old board, board)

  // A two-way run never meets a two-way opening with a new one-way side.
  claim if succeeds and is_two_way_run(board.catalog, @network, @is_one_way) {
    narrows_nothing(old board, board)
  }

  // A run that's paid for is connected from end to end, in the direction that it was dragged.
  claim if succeeds { is_complete(board, @network, @run) }

  // The board gets exactly the ghosts, and the price is the one that was shown.
  claim if succeeds {
    result == @price and @can_build() and every cell: Cell {
      board.piece_at(cell) == (@ghosts.get(cell)?.piece else (old board).piece_at(cell))
        and board.obstacle_at(cell) == (old board).obstacle_at(cell)
    }
  }

  // Each piece is from the catalog, and replaces nothing but a piece of its own network.
  claim if succeeds {
    every cell, ghost in @ghosts { is_sound_ghost(old board, @network, cell, ghost) }
  }

  claim board.catalog == (old board).catalog

  // The board gains no more than was paid, so laying makes no money.
  claim if succeeds { board.worth() - (old board).worth() <= result }

  // An up-to-date preview with no blockers is always built, and a refusal changes nothing.
  claim succeeds
    == (@can_build() and Preview(old board, @run, @network, @is_one_way, @is_joining) == self)
  claim if fails { identical(board, old board) }

  // The run is planned again, so that no preview is trusted: it may be old, edited or another
  // board's. A change elsewhere on the board doesn't spoil it.
  current = Preview(board, @run, @network, @is_one_way, @is_joining)
  if current != self { fail :stale }
  if not current.can_build() { fail :blocked }

  for cell, ghost in current.ghosts {
    invariant board.catalog == (old board).catalog
    invariant board.worth() + _rest.entry_list().sum(each => each.value.price)
      <= (old board).worth() + current.price

    invariant every other: Cell {
      board.obstacle_at(other) == (old board).obstacle_at(other)
        and board.piece_at(other)
          == if current.ghosts.get(other) is some(laid) and not _rest.has(other) {
            some(laid.piece)
          } else {
            (old board).piece_at(other)
          }
    }

    board.place(cell, ghost.piece) catch _ { panic("a ghost is a catalog piece, on the board") }
  }

  proof harmless_changes_keep_connections(old board, board)
  current.price
}
