// A slow, plain version of "Choosing a piece" and "Joining" in NOTES.md. It only asks the package
// what a cell holds, so keep it apart from src/fit.stet, however alike they look.

import random
import track { Blocker, Board, Opening, Piece, Preview, Side, Span, Stop }
import ./generators { crowded_catalog, disturb, networks, pick, random_cell, random_run, size }
import ./links { Link, destination }

pub type Choice = keep | lay(Piece) | blocked(Blocker)

// Says what a stop gets, on the ground or as the end of a crossing with this span.
pub fn choice_at(board: Board, network: Str, is_one_way: Bool, stop: Stop, span: Span?) -> Choice {
  if board.obstacle_at(stop.cell) is not none { return :blocked(:obstacle) }
  if board.piece_at(stop.cell) is some(there) {
    if there.network != network { return :blocked(:other_network) }
    if lets_through(there, stop, span) { return :keep }
    if stop.entry is some(side) and there.opening(side) == :outlet { return :blocked(:wrong_way) }
    if stop.exit is some(side) and there.opening(side) == :inlet { return :blocked(:wrong_way) }
    if span is none and used_span(there, stop) is not none { return :blocked(:crossing) }
    if there.is_fixed { return :blocked(:no_piece) }
  }

  if span is some(wanted) and cuts_a_link(board, network, stop, wanted) {
    return :blocked(:crossing)
  }

  if piece_for(board, network, is_one_way, stop, span, is_bare_end(board, stop)) is some(piece) {
    :lay(piece)
  } else {
    :blocked(:no_piece)
  }
}

// Says what a stop gets with joining on, in a run that isn't complete, from what it gets with it
// off.
pub fn joined_choice_at(
  board: Board,
  network: Str,
  is_one_way: Bool,
  stop: Stop,
  off: Choice,
) -> Choice {
  left = match off {
    :blocked(_) => return off
    :lay(piece) => piece
    :keep => board.piece_at(stop.cell) else panic("only a piece can be kept")
  }

  if left.is_fixed or left.span is not none { return off }
  piece = piece_for(board, network, is_one_way, stop, none, true) else return off
  is_joined = Side.all.any(side => {
    faces_open_end(board, network, stop, side) and would_link(board, stop, side, piece)
  })

  if is_joined { :lay(piece) } else { off }
}

fn faces_open_end(board: Board, network: Str, stop: Stop, side: Side) -> Bool {
  neighbor = board.piece_at(stop.cell.toward(side)) else return false
  neighbor.network == network
    and neighbor.opening(side.opposite()) != :closed
    and not used_sides(stop).has(side)
    and not is_linked(board, stop, side)
    and neighbor.span?.side != side.opposite()
}

fn piece_for(
  board: Board,
  network: Str,
  is_one_way: Bool,
  stop: Stop,
  span: Span?,
  joins: Bool,
) -> Piece? {
  on_sale = board.catalog.filter(piece => piece.network == network and not piece.is_fixed)
  is_two_way = not is_one_way and on_sale.any(piece => count_sides(piece, Side.all, :two_way) > 0)
  candidates = on_sale.filter(piece => {
    lets_through(piece, stop, span)
      and piece.span == (board.piece_at(stop.cell)?.span else span)
      and has_fair_sides(board, stop, is_two_way, joins, piece)
  })

  winner(board, stop, is_two_way, joins, candidates)
}

// Each rule in turn drops all but the pieces that do best by it.
fn winner(board: Board, stop: Stop, is_two_way: Bool, joins: Bool, candidates: [Piece]) -> Piece? {
  used = used_sides(stop)
  spare = Side.all.filter(side => not used.has(side))
  sideways = spare.filter(side => not used.has(side.opposite()))

  var left = copy candidates
  if used.is_empty() {
    unwanted: List<Opening> = if is_two_way { [:inlet, :outlet] } else { [:two_way] }
    wanted = left.filter(piece => Side.all.all(side => not unwanted.has(piece.opening(side))))
    if not wanted.is_empty() { left = wanted }
  }

  if not is_two_way {
    keep_least(edit left, piece => count_sides(piece, used, :two_way))
  }

  if joins {
    keep_least(edit left, piece => -spare.count(side => would_link(board, stop, side, piece)))
  }

  keep_least(edit left, piece => -count_sides(piece, Side.all, :closed))
  keep_least(edit left, piece => if count_sides(piece, sideways, :closed) == sideways.size {
    0
  } else {
    1
  })

  keep_least(edit left, piece => piece.price)
  left.first()
}

fn keep_least(edit pieces: List<Piece>, score: fn(Piece) -> Int) {
  least = pieces.map(score).min() else return
  pieces.retain(piece => score(piece) == least)
}

fn count_sides(piece: Piece, sides: [Side], opening: Opening) -> Int {
  sides.count(side => piece.opening(side) == opening)
}

fn used_sides(stop: Stop) -> List<Side> { [stop.entry, stop.exit].filter_map(side => side) }

fn used_span(piece: Piece, stop: Stop) -> Span? {
  span = try piece.span
  if used_sides(stop).has(span.side) { span } else { none }
}

fn lets_through(piece: Piece, stop: Stop, span: Span?) -> Bool {
  if stop.entry is some(side) and piece.opening(side) is :closed | :outlet { return false }
  if stop.exit is some(side) and piece.opening(side) is :closed | :inlet { return false }
  used_span(piece, stop) == span
}

fn is_bare_end(board: Board, stop: Stop) -> Bool {
  used_sides(stop).size < 2 and board.piece_at(stop.cell) is none
}

// Whether the piece keeps what's open, opens the run's sides its way, and joins only if it may.
fn has_fair_sides(board: Board, stop: Stop, is_two_way: Bool, joins: Bool, piece: Piece) -> Bool {
  Side.all.all(side => {
    before = board.piece_at(stop.cell)?.opening(side) else :closed
    if before != :closed and side != movable_side(board, stop) {
      piece.opening(side) == before
    } else if used_sides(stop).has(side) {
      not is_two_way or piece.opening(side) == :two_way
    } else if would_link(board, stop, side, piece) {
      faced = board.piece_at(stop.cell.toward(side))?.opening(side.opposite())
      joins and not (is_two_way and faced == :two_way and piece.opening(side) != :two_way)
    } else {
      true
    }
  })
}

// Returns the side of a loose tip that needn't be kept.
fn movable_side(board: Board, stop: Stop) -> Side? {
  tip = try board.piece_at(stop.cell)
  open = Side.all.filter(side => tip.opening(side) != :closed)
  if open.size != 2 or tip.span is not none { return none }

  loose = open.filter(side => not is_linked(board, stop, side))
  if used_sides(stop).size == 2 {
    [unused] = open.filter(side => not used_sides(stop).has(side)) else return none
    return if loose.has(unused) { unused } else { none }
  }

  against: Opening = if stop.entry is none { :inlet } else { :outlet }
  [only] = loose.filter(side => tip.opening(side) != against) else return none
  if used_sides(stop).has(only) { none } else { only }
}

// Whether anything comes in or goes out by this side of the stop's cell.
fn is_linked(board: Board, stop: Stop, side: Side) -> Bool {
  if destination(board, stop.cell, side) is not none { return true }
  for distance in 1..max(board.width, board.height) {
    from = stop.cell.toward(side, distance)
    if destination(board, from, side.opposite()) == stop.cell { return true }
  }

  false
}

fn would_link(board: Board, stop: Stop, side: Side, piece: Piece) -> Bool {
  piece.opening(side) != :closed and is_linked(with_piece(board, stop, piece), stop, side)
}

fn with_piece(board: Board, stop: Stop, piece: Piece) -> Board {
  var after = board
  after.place(stop.cell, piece) catch _ { panic("it's a catalog piece, on the board") }
  after
}

// Whether a new end here would take over a side that's in use, or split a pair of its own kind.
fn cuts_a_link(board: Board, network: Str, stop: Stop, span: Span) -> Bool {
  if board.piece_at(stop.cell)?.span == span { return false }
  is_linked(board, stop, span.side) or board.occupied_cells().any(from => {
    board.piece_at(from) is some(piece)
      and piece.network == network
      and piece.span is some(own)
      and (own == span or own == Span { ..span, side: span.side.opposite() })
      and destination(board, from, own.side) is some(to)
      and Link { from, to }.cells().has(stop.cell)
  })
}

test "each cell on the ground gets the piece, or the blocker, that the notes say" (seed: u32) {
  var rng = random.new(seed)
  catalog = crowded_catalog(edit rng).filter(piece => piece.span is none)
  var board = Board(size, size, catalog)
  for _ in 0..20 {
    cell = random_cell(edit rng)
    disturb(edit rng, edit board, cell)
    run = random_run(edit rng)
    network = pick(edit rng, networks)
    preview = Preview(board, run, network, is_one_way: rng.below(3) == 0)
    for stop in run.stops() {
      choice = choice_at(board, network, preview.is_one_way, stop, none)
      expect preview.ghosts.get(stop.cell)?.piece
        == if choice is :lay(piece) { some(piece) } else { none }
      expect preview.blockers.get(stop.cell)
        == if choice is :blocked(why) { some(why) } else { none }
    }

    if preview.can_build() { _ = preview.commit(edit board) }
  }
}
