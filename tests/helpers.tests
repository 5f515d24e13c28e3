import track { Bend, Board, Cell, Piece, Preview, Removal, Run }
import ../demo/sample

pub fn cell(at: (Int, Int)) -> Cell { Cell { x: at.0, y: at.1 } }

pub fn run(from: (Int, Int), to: (Int, Int), bend: Bend = :horizontal_first) -> Run {
  Run { start: cell(from), end: cell(to), bend }
}

// Makes a board from a picture that has a space between its rows.
pub fn board(picture: Str, catalog: [Piece] = sample.catalog()) -> Board {
  sample.board_from(picture.replace(" ", "\n"), catalog)
}

// Draws a run's preview in the same form.
pub fn shown(picture: Str, network: Str, along: Run, catalog: [Piece] = sample.catalog()) -> Text {
  before = board(picture, catalog)
  sample.draw(before, Preview(before, along, network)).replace("\n", " ")
}

// Commits a removal, and returns a picture of what's left, and the refund.
pub fn removed(
  picture: Str,
  network: Str,
  along: Run,
  catalog: [Piece] = sample.catalog(),
) -> (Text, Int) {
  var town = board(picture, catalog)
  refund = Removal(town, along, network).commit(edit town)
  (sample.draw(town).replace("\n", " "), refund)
}

pub fn catalog_without(names: [Str]) -> List<Piece> {
  sample.catalog().filter(piece => not names.has(piece.name))
}
