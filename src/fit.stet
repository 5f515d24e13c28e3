// Chooses the piece for one cell of a run.

import ./blocker { Blocker, is_cause }
import ./board { Board }
import ./grid { Cell, Side, Stop }
import ./piece { Piece, Price, Span }
import ./sides { Sides }
import ./spec/connections { is_harmless }
import ./spec/joining { is_joined_fit }
import ./spec/plans { cuts_nothing, is_met, meets_need }
import ./spec/two_way { is_two_way_run, opens_fairly }

// What a run is laying.
internal data Brush { network: Text, is_one_way: Bool }

// A stop that needs a piece. With a span, that piece is one end of a crossing.
internal data Need { stop: Stop, span: Span? = none }

// `lay` holds a position in the catalog.
internal type Fit = keep | lay(Size) | blocked(Blocker)

// A network with no two-way pieces to lay, such as belts, is one-way without being asked.
internal fn Brush.new(catalog: [Piece], network: Str, is_one_way: Bool) -> Brush {
  claim result.network == network
    and result.is_one_way != is_two_way_run(catalog, network, is_one_way)

  has_two_way = catalog.any(piece => can_lay(piece, network) and has_two_way_side(piece))
  Brush { network, is_one_way: is_one_way or not has_two_way }
}

// Whether a piece that's chosen is one to lay, meets the need and does no harm. In a two-way run,
// it also meets no two-way opening with a new one-way side.
spec fn is_sound_fit(board: Board, brush: Brush, need: Need, choice: Fit) -> Bool {
  if choice is :lay(index) {
    board.catalog.get(index) is some(piece)
      and can_lay(piece, brush.network)
      and is_harmless(board, need.stop.cell, piece)
      and meets_need(piece, brush.network, need)
      and if not brush.is_one_way and board.has(need.stop.cell) {
        opens_fairly(board, need.stop, piece)
      }
  }
}

// Says what a stop gets with joining off.
internal fn fit(board: Board, brush: Brush, need: Need) -> Fit {
  claim is_sound_fit(board, brush, need, result)
  claim if result is :blocked(blocker) and board.has(need.stop.cell) {
    is_cause(board, brush.network, need.stop.cell, blocker)
  }

  claim result is :blocked(_) or cuts_nothing(board, brush.network, need)
  claim (result is :keep) == is_met(board, brush.network, need)

  stop = need.stop
  if board.obstacle_at(stop.cell) is not none { return :blocked(:obstacle) }
  if board.piece_at(stop.cell) is some(existing) {
    if existing.network != brush.network { return :blocked(:other_network) }
    if carries(existing, need) { return :keep }
    if opposes(existing, stop) { return :blocked(:wrong_way) }
    if existing.span is some(span) and stop.has_side(span.side) and need.span != span {
      return :blocked(:crossing)
    }

    if existing.is_fixed { return :blocked(:no_piece) }
  }

  index = best_piece(board, brush, need, is_free_end(board, stop)) else return :blocked(:no_piece)
  if need.span is some(span) and would_cut(board, brush, stop.cell, span) {
    return :blocked(:crossing)
  }

  :lay(index)
}

// Like `fit`, but a cell on the ground also joins the open ends that face it, if it can.
internal fn fit_joining(board: Board, brush: Brush, need: Need) -> Fit {
  claim is_sound_fit(board, brush, need, result)
  claim if fit(board, brush, need) returns off {
    result == off or is_joined_fit(board, need.stop.cell, off, result)
  }

  plain = fit(board, brush, need)
  if plain is :blocked(_) or need.span is not none { return plain }
  if board.piece_at(need.stop.cell) is some(existing) {
    if existing.is_fixed or existing.span is not none { return plain }
  }

  index = best_piece(board, brush, need, may_join: true) else return plain
  if joins_open_end(board, need.stop, board.catalog[index]) { :lay(index) } else { plain }
}

// Whether the piece would make a new connection on the ground, by a side that the run doesn't use.
fn joins_open_end(board: Board, stop: Stop, piece: Piece) -> Bool {
  Side.all.any(side => {
    not stop.has_side(side)
      and board.would_join(stop.cell, side, piece)
      and board.connection(stop.cell, side) is none
  })
}

// Finds the piece to lay, by its position in the catalog. `may_join` lets its spare openings join
// the open ends that face them.
fn best_piece(board: Board, brush: Brush, need: Need, may_join: Bool) -> Size? {
  claim if result is some(index) and not brush.is_one_way and board.has(need.stop.cell) {
    board.catalog.get(index) is some(piece) and opens_fairly(board, need.stop, piece)
  }

  sides = Sides(board, need.stop, brush.is_one_way, may_join)
  var best: (Rank, Size)? = none
  for index, piece in board.catalog {
    invariant if best is some((_, chosen)) {
      chosen < board.catalog.size and suits(board, brush, need, sides, board.catalog[chosen])
    }

    if not suits(board, brush, need, sides, piece) { continue }
    candidate = (rank(board, brush, need.stop, piece), index)
    if best is none or (best is some(leader) and candidate < leader) { best = candidate }
  }

  (_, index) = try best
  index
}

// An upgrade costs the difference. It's never a refund, so no drag can earn money.
internal fn price_to_lay(board: Board, cell: Cell, piece: Piece) -> Price {
  max(piece.price - (board.piece_at(cell)?.price else 0), 0)
}

// Whether a new span from this cell would cut a connection: the one on the ground that it replaces,
// or that of a pair which passes over the cell.
fn would_cut(board: Board, brush: Brush, cell: Cell, span: Span) -> Bool {
  if board.piece_at(cell)?.span == span { return false }
  board.connection(cell, span.side) is not none or board.is_inside_pair(cell, brush.network, span)
}

fn can_lay(piece: Piece, network: Str) -> Bool { piece.network == network and not piece.is_fixed }

fn has_two_way_side(piece: Piece) -> Bool { Side.all.any(side => piece.opening(side) == :two_way) }

fn has_one_way_side(piece: Piece) -> Bool {
  Side.all.any(side => piece.opening(side) is :inlet | :outlet)
}

// Whether the run can pass through the piece, in the direction that it was dragged.
fn carries(piece: Piece, need: Need) -> Bool {
  if need.stop.entry is some(side) and not piece.opening(side).takes_in { return false }
  if need.stop.exit is some(side) and not piece.opening(side).gives_out { return false }
  if need.span is not none { return piece.span == need.span }
  not (piece.span is some(span) and need.stop.has_side(span.side))
}

fn opposes(piece: Piece, stop: Stop) -> Bool {
  (stop.entry is some(entry) and piece.opening(entry) == :outlet)
    or (stop.exit is some(exit) and piece.opening(exit) == :inlet)
}

// Whether the piece may be laid at this stop.
fn suits(board: Board, brush: Brush, need: Need, sides: Sides, piece: Piece) -> Bool {
  carries(piece, need)
    and can_lay(piece, brush.network)
    and piece.span == (board.piece_at(need.stop.cell)?.span else need.span)
    and sides.allow(board, piece)
}

// Whether the run starts or ends here on bare ground, where it may join open ends that face it.
fn is_free_end(board: Board, stop: Stop) -> Bool {
  stop.is_end() and board.piece_at(stop.cell) is none
}

// Orders the pieces that suit a stop. The fields are in order of importance, and less is better.
data Rank {
  // A click prefers the kind of piece that was asked for, one-way or two-way.
  is_wrong_kind: Bool,
  // Sides that would carry a one-way run both ways.
  two_way_sides: Int,
  // Sides where the piece wouldn't join a neighbor that the run doesn't reach.
  unjoined_sides: Int,
  open_sides: Int,
  // If an end has to have a spare opening, that should point along the run.
  veers: Bool,
  price: Int,
}

Rank is Ordered

fn rank(board: Board, brush: Brush, stop: Stop, piece: Piece) -> Rank {
  Rank {
    is_wrong_kind: stop.is_click() and not suits_click(brush, piece),
    two_way_sides: Side.all.count(side => {
      brush.is_one_way and stop.has_side(side) and piece.opening(side) == :two_way
    }),
    unjoined_sides: Side.all.count(side => {
      not stop.has_side(side) and not board.would_join(stop.cell, side, piece)
    }),
    open_sides: piece.count_openings(),
    veers: Side.all.any(side => {
      piece.opening(side) != :closed
        and not stop.has_side(side)
        and not stop.has_side(side.opposite())
    }),
    price: piece.price,
  }
}

// A click has no sides of its own to be one-way or two-way, so all of the piece's openings count.
fn suits_click(brush: Brush, piece: Piece) -> Bool {
  if brush.is_one_way { not has_two_way_side(piece) } else { not has_one_way_side(piece) }
}
