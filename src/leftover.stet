// Chooses what a removal leaves in one cell.

import ./board { Board }
import ./grid { Cell, Side, Stop }
import ./piece { Piece, Price, Span }
import ./spec/connections { is_connected }
import ./spec/crossers { runs_through }

// What a removal would do to a cell. If it leaves no piece, the cell is emptied.
pub data Change { removes: Piece, leaves: Piece?, refund: Price }

// Returns the old piece's span, if that was a crossing's end and what's left isn't.
internal fn Change.taken_span(self) -> Span? {
  if @leaves?.span is none { @removes.span } else { none }
}

// Whether a removal of this network may make the change there, and its refund is as it should be.
internal spec fn is_sound_change(board: Board, network: Str, cell: Cell, change: Change) -> Bool {
  board.piece_at(cell) == change.removes
    and change.removes.network == network
    and not change.removes.is_fixed
    and change.refund == change.removes.price - (change.leaves?.price else 0)
    and if change.leaves is some(piece) {
      board.catalog.has(piece) and is_cut_down(piece, change.removes)
    }
}

// Whether the piece has no opening or span but those of the old one.
spec fn is_cut_down(piece: Piece, before: Piece) -> Bool {
  piece.network == before.network
    and not piece.is_fixed
    and (piece.span is none or piece.span == before.span)
    and every side: Side {
      if piece.opening(side) != :closed {
        piece.opening(side) == before.opening(side)
          and piece.spans_toward(side) == before.spans_toward(side)
      }
    }
}

// Whether a piece of the network that isn't fixed is left with no opening on the stop's sides,
// unless it stays for a line that runs through its other sides. A click has to empty the cell.
internal spec fn is_taken_up(board: Board, network: Str, stop: Stop, change: Change?) -> Bool {
  before = board.piece_at(stop.cell) else return true
  if before.network != network or before.is_fixed { return true }

  left = if change is some(made) { made.leaves } else { some(before) }
  piece = left else return true
  not stop.is_click()
    and ((every side: Side {
      if stop.has_side(side) { piece.opening(side) == :closed }
    })
      or (change is none and any entry: Side {
        any exit: Side {
          runs_through(board, stop.cell, entry, exit)
            and not stop.has_side(entry)
            and not stop.has_side(exit)
        }
      }))
}

// Whether one board has the pieces of the other, with the changes made.
internal spec fn is_changed(before: Board, changes: Map<Cell, Change>, after: Board) -> Bool {
  every cell: Cell {
    after.piece_at(cell)
      == if changes.get(cell) is some(change) { change.leaves } else { before.piece_at(cell) }
  }
}

// Works out what's left once the stop's sides are taken up. Returns none if the cell stays as it
// is.
internal fn change_at(board: Board, network: Str, stop: Stop) -> Change? {
  claim if result is some(change) { is_sound_change(board, network, stop.cell, change) }

  // A new piece keeps the other connections, and only a click empties a cell that a line runs
  // through by those.
  claim if result?.leaves is some(piece) {
    every side: Side {
      every to: Cell {
        if is_connected(board, stop.cell, side, to) and not stop.has_side(side) {
          piece.opening(side) != :closed
        }
      }
    }
  }

  claim if result is some(change) and change.leaves is none and not stop.is_click() {
    every entry: Side {
      every exit: Side {
        if runs_through(board, stop.cell, entry, exit) {
          stop.has_side(entry) or stop.has_side(exit)
        }
      }
    }
  }

  claim is_taken_up(board, network, stop, result)

  before = try board.piece_at(stop.cell)
  if before.network != network or before.is_fixed { return none }

  emptied = Change { removes: before, leaves: none, refund: before.price }
  if stop.is_click() { return emptied }
  if not Side.all.any(side => stop.has_side(side) and before.opening(side) != :closed) {
    return none
  }

  others = Side.all.filter(
    side => not stop.has_side(side) and board.connection(stop.cell, side) is not none
  )
  if others.is_empty() { return emptied }

  candidates = board.catalog.filter(piece => can_stand_in(piece, before, stop, others))
  if candidates.min_by(piece => (piece.count_openings(), piece.price)) is some(piece) {
    return Change { removes: before, leaves: piece, refund: before.price - piece.price }
  }

  if flows_through(before, others) { none } else { emptied }
}

// Whether the piece may take the old one's place, where that has other connections on these sides.
fn can_stand_in(piece: Piece, before: Piece, stop: Stop, others: [Side]) -> Bool {
  piece.network == before.network
    and not piece.is_fixed
    and piece.price <= before.price
    and others.all(side => piece.opening(side) != :closed)
    and (piece.span is none or piece.span == before.span)
    and Side.all.all(side => {
      is_unused = piece.opening(side) == :closed and not piece.spans_toward(side)
      is_unused or (not stop.has_side(side) and is_alike(piece, before, side))
    })
}

fn is_alike(piece: Piece, other: Piece, side: Side) -> Bool {
  piece.opening(side) == other.opening(side)
    and piece.spans_toward(side) == other.spans_toward(side)
}

// Whether the piece takes in at one of these sides, and gives out at a different one.
fn flows_through(piece: Piece, sides: [Side]) -> Bool {
  sides.any(entry => {
    piece.opening(entry).takes_in
      and sides.any(exit => exit != entry and piece.opening(exit).gives_out)
  })
}
