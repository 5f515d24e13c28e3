// Finds where a removal would let two ends pair up, by taking the ends that kept them apart.

import ./board { Board }
import ./grid { Cell }
import ./leftover { Change }
import ./piece { Piece }

// Lists the ends that the changes take from between two others, which would then be a connected
// pair. A row of such ends is only walked from the ends that stay, so a long one is quick.
internal fn separators(board: Board, changes: Map<Cell, Change>) -> Set<Cell> {
  var found = Set<Cell>()
  for cell, change in changes {
    span = change.taken_span() else continue
    for way in [span, span.reversed()] {
      if board.next_span_end(cell, change.removes.network, way) is some(neighbor) {
        found.extend(separators_from(board, changes, neighbor))
      }
    }
  }

  found
}

// Lists the ends that are taken from between the one that's left here and its new partner.
fn separators_from(board: Board, changes: Map<Cell, Change>, from: Cell) -> List<Cell> {
  near = piece_after(board, changes, from) else return []
  span = near.span else return []
  var taken = List<Cell>(), cell = from
  loop {
    cell = board.next_span_end(cell, near.network, span) else return []
    if piece_after(board, changes, cell) is some(far) and far.span is not none {
      back = span.side.opposite()
      is_pair = far.spans_toward(back)
        and near.opening(span.side).meets(far.opening(back))
        and (cell.x - from.x).abs() + (cell.y - from.y).abs() <= span.reach + 1
      return if is_pair { taken } else { [] }
    }

    taken.push(cell)
  }
}

fn piece_after(board: Board, changes: Map<Cell, Change>, cell: Cell) -> Piece? {
  if changes.get(cell) is some(change) { change.leaves } else { board.piece_at(cell) }
}
