// Checks the rules in NOTES.md on random catalogs, boards and drags. What's connected is worked out
// here from the pieces alone, and not by asking the package.

import random
import track { Bend, Board, Cell, Obstacle, Opening, Piece, Preview, Run, Side, Span }
import ../demo/sample

const size = 7
const networks: List<Text> = ["road", "belt"]

// Something can move from one cell straight to another.
data Link { from: Cell, to: Cell }

fn links(board: Board) -> Set<Link> {
  var links = Set<Link>()
  for from in board.occupied_cells() {
    for side in Side.all {
      if destination(board, from, side) is some(to) { links.add(Link { from, to }) }
    }
  }

  links
}

fn destination(board: Board, from: Cell, side: Side) -> Cell? {
  piece = try board.piece_at(from)
  if piece.opening(side) is :closed | :inlet { return none }
  back = side.opposite()
  span = span_toward(piece, side)
  for gap in 0..=min(span?.reach else 0, size) {
    to = from.toward(side, gap + 1)
    other = board.piece_at(to) else continue
    if other.network != piece.network { continue }
    if span is some(own) and span_toward(other, side) == own { return none }
    if span_toward(other, back) == span.map(own => Span { ..own, side: back }) {
      return if other.opening(back) is :inlet | :two_way { to } else { none }
    }
  }

  none
}

fn span_toward(piece: Piece, side: Side) -> Span? {
  if piece.span?.side == side { piece.span } else { none }
}

// Whether links lead along the run from its start to its end.
fn is_complete(board: Board, run: Run) -> Bool {
  cells = run.stops().map(stop => stop.cell)
  all_links = links(board)
  var reached: List<Cell> = [run.start]
  for to in cells {
    if reached.any(from => all_links.has(Link { from, to })) { reached.push(to) }
  }

  board.piece_at(run.start) is not none and reached.has(run.end)
}

fn pick<T: Copy + Owned>(edit rng: random.Rng, items: [T]) -> T { items[rng.below(items.size)] }

fn random_cell(edit rng: random.Rng) -> Cell { Cell { x: rng.below(size), y: rng.below(size) } }

fn odd_piece(edit rng: random.Rng) -> Piece {
  span = Span { kind: pick(edit rng, ["bridge", "tunnel"]), reach: rng.below(5), side: :east }
  Piece {
    name: "odd",
    network: pick(edit rng, networks),
    price: rng.below(30),
    north: pick(edit rng, Opening.all),
    east: pick(edit rng, Opening.all),
    south: pick(edit rng, Opening.all),
    west: pick(edit rng, Opening.all),
    span: if rng.below(3) == 0 { span } else { none },
    is_fixed: rng.below(8) == 0,
  }
}

// The sample catalog with some pieces missing, some free and some odd ones added.
fn random_catalog(edit rng: random.Rng) -> List<Piece> {
  var catalog = List<Piece>()
  for piece in sample.catalog() {
    match rng.below(12) {
      0 => {}
      1 => catalog.push(Piece { ..piece, price: 0 })
      else => catalog.push(piece)
    }
  }

  for _ in 0..rng.below(12) { catalog.append(odd_piece(edit rng).rotations()) }
  catalog
}

// Leaves obstacles, stray pieces and gaps, as a level's author and a bulldozer would.
fn disturb(edit rng: random.Rng, edit board: Board) {
  cell = random_cell(edit rng)
  match rng.below(6) {
    0 => board.obstruct(cell, :solid)
    1 | 2 => board.obstruct(cell, :spannable)
    3 => board.place(cell, board.catalog[rng.below(board.catalog.size)])
    else => board.clear(cell)
  }
}

fn check_drag(edit board: Board, run: Run, network: Str, is_one_way: Bool) {
  before = copy board
  preview = Preview(board, run, network, is_one_way)
  if is_complete(before, run) and before.piece_at(run.start)?.network == network {
    expect preview.can_build() and preview.ghosts.is_empty() and preview.price == 0
  }

  if not preview.can_build() {
    expect preview.commit(edit board) fails :blocked
    expect board == before
    return
  }

  expect preview.commit(edit board) == preview.price
  expect links(board).has_all(links(before))
  expect is_complete(board, run)
  check_matches(preview, before, board)

  again = Preview(board, run, network, is_one_way)
  expect again.can_build() and again.ghosts.is_empty() and again.price == 0
}

fn check_matches(preview: Preview, before: Board, after: Board) {
  var price = 0
  for at in 0..size * size {
    cell = Cell { x: at % size, y: at / size }
    expect after.obstacle_at(cell) == before.obstacle_at(cell)
    ghost = preview.ghosts.get(cell) else {
      expect after.piece_at(cell) == before.piece_at(cell)
      continue
    }

    expect after.piece_at(cell) == ghost.piece and ghost.replaces == before.piece_at(cell)
    expect before.catalog.has(ghost.piece) and not ghost.piece.is_fixed
    expect preview.run.stops().any(stop => stop.cell == cell)
    if ghost.replaces is some(gone) { expect gone.network == preview.network and not gone.is_fixed }
    price += max(ghost.piece.price - (ghost.replaces?.price else 0), 0)
  }

  expect preview.price == price
}

test "every drag keeps the rules" (seed: u32) {
  var rng = random.new(seed)
  var board = Board(size, size, random_catalog(edit rng))
  for _ in 0..30 {
    disturb(edit rng, edit board)
    run = Run {
      start: random_cell(edit rng),
      end: random_cell(edit rng),
      bend: pick(edit rng, Bend.all),
    }

    check_drag(edit board, run, pick(edit rng, networks), rng.below(4) == 0)
  }
}
