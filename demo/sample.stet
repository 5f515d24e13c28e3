// A small catalog of roads and belts, and a way to write its boards as text.

import track { Board, Cell, Piece, Preview, Span }

const road = Piece { name: "", network: "road", price: 0, east: :two_way }
const belt = Piece { name: "belt", network: "belt", price: 1, west: :inlet, east: :outlet }
const tunnel = Span { kind: "tunnel", reach: 3, side: :east }
const bridge = Span { kind: "bridge", reach: 4, side: :east }

// A piece, and the mark that shows each of its rotations. Any piece with that name gets those
// marks.
pub type Design = (Piece, Text)

pub const designs: List<Design> = [
  (Piece { ..road, name: "dead end", price: 8 }, "╶╷╴╵"),
  (Piece { ..road, name: "straight", price: 10, west: :two_way }, "─│"),
  (Piece { ..road, name: "corner", price: 12, south: :two_way }, "┌┐┘└"),
  (Piece { ..road, name: "tee", price: 18, south: :two_way, west: :two_way }, "┬┤┴├"),
  (
    Piece {
      ..road,
      name: "crossroads",
      price: 25,
      south: :two_way,
      west: :two_way,
      north: :two_way,
    },
    "┼",
  ),
  (Piece { ..road, name: "ramp", price: 40, west: :two_way, span: bridge }, "╞╥╡╨"),
  (Piece { ..road, name: "depot", price: 500, is_fixed: true }, "DDDD"),
  (belt, "→↓←↑"),
  (Piece { ..belt, name: "right turn", west: :closed, south: :inlet }, "↱↴↲⬑"),
  (Piece { ..belt, name: "left turn", west: :closed, north: :inlet }, "↳⬐↰⬏"),
  (Piece { ..belt, name: "right merge", price: 4, south: :inlet }, "⇉⇊⇇⇈"),
  (Piece { ..belt, name: "left merge", price: 4, north: :inlet }, "⇒⇓⇐⇑"),
  (Piece { ..belt, name: "way down", price: 5, span: tunnel }, "▷▽◁△"),
  (Piece { ..belt, name: "way up", price: 5, span: tunnel.reversed() }, "▶▼◀▲"),
]

pub fn catalog() -> List<Piece> { designs.flat_map(((piece, _)) => piece.rotations()) }

// Returns none for a piece that's neither the sample's nor one of the extras.
fn glyph_of(piece: Piece, extras: [Design]) -> Char? {
  all = designs + extras
  (_, marks) = try all.first_where(((design, _)) => design.name == piece.name)
  marks.char_list()[piece.turns]
}

fn glyph(piece: Piece, extras: [Design]) -> Char {
  glyph_of(piece, extras) else panic("{piece.name} has no design")
}

pub data UnknownMark { mark: Char }

// In a picture, "." is bare ground, "~" is water, which can be spanned, and "#" is solid rock.
// `extras` gives the marks of any pieces that aren't the sample's.
pub fn board_from(picture: Str, pieces: [Piece] = catalog(), extras: [Design] = []) -> Board {
  rows = picture.lines().map(row => row.char_list())
  var board = Board(rows.map(row => row.size).max() else 0, rows.size, pieces)
  for y, row in rows {
    for x, mark in row {
      cell = Cell { x, y }
      match mark {
        '.' => {}
        '~' => board.obstruct(cell, :spannable)
        '#' => board.obstruct(cell, :solid)
        else => {
          piece = pieces.first_where(each => glyph_of(each, extras) == mark)
            else fail UnknownMark { mark }
          board.place(cell, piece)
        }
      }
    }
  }

  board
}

// Draws the board under a preview's ghosts, with an "X" on each cell that prevents building.
pub fn draw(board: Board, preview: read Preview? = none, extras: [Design] = []) -> Text {
  var picture = ""
  for y in 0..board.height {
    if y > 0 { picture.push('\n') }
    for x in 0..board.width {
      picture.push_char(mark_at(board, preview, extras, Cell { x, y }))
    }
  }

  picture
}

fn mark_at(board: Board, preview: read Preview?, extras: [Design], cell: Cell) -> Char {
  if preview is some(shown) {
    if shown.blockers.has(cell) { return 'X' }
    if shown.ghosts.get(cell) is some(ghost) { return glyph(ghost.piece, extras) }
  }

  if board.piece_at(cell) is some(piece) { return glyph(piece, extras) }
  match board.obstacle_at(cell) {
    some(:spannable) => '~'
    some(:solid) => '#'
    none => '.'
  }
}
