// Works out what's connected from the pieces alone, and not by asking the package.

import track { Board, Cell, Piece, Run, Side, Span }

// Something can move from one cell straight to another.
pub data Link { from: Cell, to: Cell }

pub fn links(board: Board) -> Set<Link> {
  var links = Set<Link>()
  for from in board.occupied_cells() {
    for side in Side.all {
      if destination(board, from, side) is some(to) { links.add(Link { from, to }) }
    }
  }

  links
}

pub fn destination(board: Board, from: Cell, side: Side) -> Cell? {
  piece = try board.piece_at(from)
  if piece.opening(side) is :closed | :inlet { return none }
  back = side.opposite()
  span = span_toward(piece, side)
  for gap in 0..=min(span?.reach else 0, max(board.width, board.height)) {
    to = from.toward(side, gap + 1)
    other = board.piece_at(to) else continue
    if other.network != piece.network { continue }
    if span is some(own) and span_toward(other, side) == own { return none }
    if span_toward(other, back) == span.map(own => Span { ..own, side: back }) {
      return if other.opening(back) is :inlet | :two_way { to } else { none }
    }
  }

  none
}

fn span_toward(piece: Piece, side: Side) -> Span? {
  if piece.span?.side == side { piece.span } else { none }
}

// Lists the cells that a link covers, in order.
pub fn Link.cells(self) -> List<Cell> {
  Run { start: @from, end: @to }.stops().map(stop => stop.cell)
}

// Whether the network's links lead along the run from its start to its end. If the start or the end
// has no piece of the network, it may lie partway along a link.
pub fn is_complete(board: Board, network: Str, run: Run) -> Bool {
  cells = run.stops().map(stop => stop.cell)
  paths = links(board).filter(link => is_laid(board, network, link.from)).map(link => link.cells())
  var reached = List<Size>()
  for at, cell in cells {
    is_reached = if at == 0 {
      is_laid(board, network, cell)
    } else {
      reached.any(from => paths.has(cells[from..=at]))
        or (not is_laid(board, network, run.start)
          and paths.any(path => path.last_items(at + 1) == cells[..=at]))
    }

    if is_reached { reached.push(at) }
  }

  reached.has(cells.size - 1)
    or (not is_laid(board, network, run.end)
      and reached.any(
        from => paths.any(path => path.first_items(cells.size - from) == cells[from..])
      ))
}

pub fn is_laid(board: Board, network: Str, cell: Cell) -> Bool {
  board.piece_at(cell)?.network == network
}
