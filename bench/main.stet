// Times laying, joining and removing the longest drag on a large, crowded board.

import track { Board, Cell, Piece, Preview, Removal, Run, Span }
import ../demo/sample

const side = 4096

// Every eighth row and column is a river, and about a million cells hold belts.
fn crowded_board(reach: Size) -> Board {
  catalog = sample.catalog()
    .map(piece => Piece { ..piece, span: piece.span.map(span => Span { ..span, reach }) })
  belt = catalog.first_where(piece => piece.name == "belt") else panic("the sample has belts")
  var board = Board(side, side, catalog)
  for at in 4..side by 8 {
    board.obstruct(Cell { x: at, y: 0 })
    board.obstruct(Cell { x: side - 1, y: at })
  }

  for y in 1..=256 {
    for x in 0..side - 1 { board.place(Cell { x, y }, belt) }
  }

  board
}

// Times the run with joining on, and a side street beside each cell of its first leg.
fn time_joining(take board: Board, run: Run) {
  street = board.catalog.first_where(piece => piece.name == "dead end" and piece.north == :two_way)
    else panic("the sample has dead ends")
  for x in 0..side - 1 { board.place(Cell { x, y: 1 }, street) }
  started = Clock.monotonic()
  preview = Preview(board, run, "road", is_joining: true)
  previewed = Clock.monotonic()
  _ = preview.commit(edit board)
  Console.print(
    "  joining: previewed in {previewed - started}, committed in {Clock.monotonic() - previewed}"
  )
}

fn main() {
  run = Run { start: Cell { x: 0, y: 0 }, end: Cell { x: side - 1, y: side - 1 } }
  for reach in [4, 64, side] {
    var board = crowded_board(reach)
    started = Clock.monotonic()
    preview = Preview(board, run, "road")
    previewed = Clock.monotonic()
    _ = preview.commit(edit board)
    Console.print(
      "reach {reach}: {preview.ghosts.size} ghosts, previewed in {previewed - started}, committed in {Clock.monotonic() - previewed}"
    )

    pressed = Clock.monotonic()
    removal = Removal(board, run, "road")
    shown = Clock.monotonic()
    _ = removal.commit(edit board)
    Console.print(
      "  removal: {removal.changes.size} changes, previewed in {shown - pressed}, committed in {Clock.monotonic() - shown}"
    )

    time_joining(board, run)
  }
}
