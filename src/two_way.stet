// Says that a two-way run makes no one-way link to a two-way opening. This is only used by claims.

import ./board { Board }
import ./connections { is_connected }
import ./grid { Cell, Side }
import ./piece { Piece }

// A run is two-way unless it's asked not to be, or its network has no two-way pieces to lay.
pub spec fn is_two_way_run(catalog: [Piece], network: Str, is_one_way: Bool) -> Bool {
  not is_one_way and any piece in catalog {
    piece.network == network
      and not piece.is_fixed
      and any side: Side { piece.opening(side) == :two_way }
  }
}

// Whether each side that meets a two-way opening on the second board is two-way too, or else is as
// it was on the first.
pub spec fn narrows_nothing(before: Board, after: Board) -> Bool {
  opaque

  every from: Cell {
    every side: Side {
      every to: Cell {
        if is_connected(after, from, side, to)
            and after.piece_at(to)?.opening(side.opposite()) == :two_way {
          opening = after.piece_at(from)?.opening(side)
          opening == :two_way or opening == before.piece_at(from)?.opening(side)
        }
      }
    }
  }
}
