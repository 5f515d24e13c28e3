// Says what each side of a stop asks of the piece that's laid there.

import ./board { Board }
import ./grid { Cell, Side, Stop }
import ./piece { Opening, Piece }

// A spare side is one that the run doesn't use, and that has no opening to keep.
type Rule = exactly(Opening) | any_opening | spare(Joins)

// Which of a spare side's openings may join the neighbor that it faces.
type Joins = nothing | two_way_only | anything

internal type Sides { cell: Cell, rules: [Rule; 4] }

// `may_join` lets the spare sides join the open ends that face them.
internal fn Sides.new(board: Board, stop: Stop, is_one_way: Bool, may_join: Bool) -> Sides {
  tip = loose_tip(board, stop)
  before = board.piece_at(stop.cell)
  var rules = [Rule.any_opening; 4]
  for side in Side.all {
    opening = before?.opening(side) else :closed
    rules[Int(side)] = if opening != :closed and side != tip {
      :exactly(opening)
    } else if stop.has_side(side) {
      if is_one_way { :any_opening } else { :exactly(:two_way) }
    } else if not may_join {
      // Unless it's asked to, a spare opening mustn't join a line that's only dragged past.
      :spare(:nothing)
    } else if not is_one_way and faces_two_way(board, stop, side) {
      // A two-way run only joins a two-way open end by a two-way side.
      :spare(:two_way_only)
    } else {
      :spare(:anything)
    }
  }

  Sides { cell: stop.cell, rules }
}

internal fn Sides.allow(self, board: Board, piece: Piece) -> Bool {
  Side.all.all(side => match @rules[Int(side)] {
    :exactly(opening) => piece.opening(side) == opening
    :any_opening => true
    :spare(_) if piece.spans_toward(side) => board.partner_for(@cell, piece) is none
    :spare(joins) => joins.permit(piece.opening(side)) or not board.would_join(@cell, side, piece)
  })
}

table Joins.permit(self, opening: Opening) -> Bool {
  :anything     | _        => true
  :two_way_only | :two_way => true
  _             | _        => false
}

fn faces_two_way(board: Board, stop: Stop, side: Side) -> Bool {
  board.piece_at(stop.cell.toward(side))?.opening(side.opposite()) == :two_way
}

// A run that carries on from the tip of a line bends it, and doesn't make a junction with a loose
// arm. This returns the side of the opening that may move to the run, if just one could and the run
// doesn't use it already.
fn loose_tip(board: Board, stop: Stop) -> Side? {
  claim if result is some(side) { board.connection(stop.cell, side) is none }

  piece = try board.piece_at(stop.cell)
  if piece.span is not none { return none }
  if piece.count_openings() != 2 { return none }

  loose = Side.all.filter(
    side => could_move(piece, stop, side) and board.connection(stop.cell, side) is none
  )
  if loose is [side] and not stop.has_side(side) { side } else { none }
}

// Whether the run could move this one of a piece's two openings, if it meets nothing. At an end of
// the run, it has to flow the run's way. In the middle, the run has to use just the other one.
fn could_move(piece: Piece, stop: Stop, side: Side) -> Bool {
  opening = piece.opening(side)
  entry = stop.entry else return opening.gives_out
  exit = stop.exit else return opening.takes_in
  opening != :closed
    and not stop.has_side(side)
    and (piece.opening(entry) != :closed or piece.opening(exit) != :closed)
}
