// Shows what a run would build, and builds it.

import ./board { Board }
import ./fit { Blocker, Brush, fit, price_to_lay }
import ./grid { Cell, Run }
import ./piece { Piece, Price }
import ./route { route }
import ./trim { trim }

// A piece that a run would lay.
pub data Ghost { piece: Piece, replaces: Piece?, price: Price }

pub data Preview {
  // What was asked for.
  run: Run,
  network: Text,
  is_one_way: Bool,
  // Only the cells that would change, in the order of the run.
  ghosts: Map<Cell, Ghost> = Map(),
  // The total of the ghosts' prices.
  price: Int = 0,
  // The cells that prevent building.
  blockers: Map<Cell, Blocker> = Map(),
}

pub fn Preview.can_build(self) -> Bool { @blockers.is_empty() }

// Works out what laying the run would do. `is_one_way` matters only in a network that has both
// one-way and two-way pieces.
pub fn Preview.new(board: Board, run: Run, network: Str, is_one_way: Bool = false) -> Preview {
  var preview = Preview { run, network, is_one_way }
  for cell in [run.start, run.end] {
    if not board.has(cell) { preview.blockers[cell] = :off_board }
  }

  if not preview.can_build() { return preview }

  brush = Brush(board.catalog, network, is_one_way)
  for need in route(board, brush, trim(board, network, run).stops()) {
    cell = need.stop.cell
    match fit(board, brush, need) {
      :keep => {}
      :lay(index) => preview.ghosts[cell] = ghost_of(board, cell, board.catalog[index])
      :blocked(blocker) => preview.blockers[cell] = blocker
    }
  }

  for _, ghost in preview.ghosts { preview.price += ghost.price }
  preview
}

fn ghost_of(board: Board, cell: Cell, piece: Piece) -> Ghost {
  Ghost { piece, replaces: board.piece_at(cell), price: price_to_lay(board, cell, piece) }
}

// `stale` means that the same run would now be previewed differently.
pub type CommitError = blocked | stale

CommitError is Shown {
  fn text(self) -> Text {
    match self {
      :blocked => "something prevents building this run"
      :stale => "this preview no longer matches the board"
    }
  }
}

// Lays the ghosts, and returns the price to charge. If it fails, nothing has changed.
pub fn Preview.commit(self, edit board: Board) -> Int fails CommitError {
  // The run is planned again, so that no preview is trusted: it may be old, edited or another
  // board's. A change elsewhere on the board doesn't spoil it.
  current = Preview(board, @run, @network, @is_one_way)
  if current != self { fail :stale }
  if not current.can_build() { fail :blocked }

  for cell, ghost in current.ghosts {
    board.place(cell, ghost.piece) catch _ { panic("a ghost is a catalog piece, on the board") }
  }

  current.price
}
