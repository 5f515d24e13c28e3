// Drags along a line that was built earlier, and has since lost some of its pieces.

import random
import track { Bend, Board, Cell, Piece, Preview, Run, Span }
import ./generators { networks, pick, random_catalog }

const size = 24

// Gives each crossing a shorter or longer sister, as games do that have several grades of them.
fn graded_catalog(edit rng: random.Rng) -> List<Piece> {
  catalog = random_catalog(edit rng)
  reach = rng.below(10)
  sisters = catalog.filter_map(piece => {
    piece.span.map(span => Piece { ..piece, span: Span { ..span, kind: "sister", reach } })
  })

  catalog + sisters
}

test "repeating a drag only fills the gaps in its line, even if the water has gone" (seed: u32) {
  var rng = random.new(seed)
  catalog = graded_catalog(edit rng)
  for _ in 0..10 {
    var board = Board(size, size, catalog)
    ends = List.filled_by(2, _ => Cell { x: rng.below(size), y: rng.below(size) })
    run = Run { start: ends[0], end: ends[1], bend: pick(edit rng, Bend.all) }
    cells = run.stops().map(stop => stop.cell)
    first = rng.below(cells.size)
    lake = cells[first..].first_items(rng.below(9))
    for cell in lake { board.obstruct(cell) }

    network = pick(edit rng, networks)
    built = Preview(board, run, network)
    if not built.can_build() { continue }
    _ = built.commit(edit board)

    gaps =
      built.ghosts.keys().filter(cell => built.ghosts[cell].piece.span is none and rng.below(3) > 0)
    for cell in gaps { board.clear(cell) }
    for cell in lake {
      if rng.below(4) > 0 { board.clear(cell) }
    }

    repair = Preview(board, run, network)
    expect repair.can_build() and repair.ghosts.keys() == gaps
  }
}
