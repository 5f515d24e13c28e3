// Plays drags on pictures. A picture has a space between its rows, and may show the pieces of
// demo/sample.stet and of extras.tests.

import track { Bend, Board, Cell, Piece, Preview, Removal, Run }
import ../demo/sample
import ./extras

pub fn cell(at: (Int, Int)) -> Cell { Cell { x: at.0, y: at.1 } }

pub fn run(from: (Int, Int), to: (Int, Int), bend: Bend = :horizontal_first) -> Run {
  Run { start: cell(from), end: cell(to), bend }
}

// The sample's catalog, and then each of these pieces with its rotations.
pub fn catalog_with(pieces: [Piece]) -> List<Piece> {
  sample.catalog() + pieces.flat_map(piece => piece.rotations())
}

pub fn catalog_without(names: [Str]) -> List<Piece> {
  sample.catalog().filter(piece => not names.has(piece.name))
}

pub fn board(picture: Str, catalog: [Piece] = sample.catalog()) -> Board {
  sample.board_from(picture.replace(" ", "\n"), catalog, extras.designs())
}

pub fn picture_of(town: Board, preview: read Preview? = none) -> Text {
  sample.draw(town, preview, extras.designs()).replace("\n", " ")
}

// Returns a picture of a run's preview, and its price. Unless that shows a blocker, a commit has to
// give the same picture and price.
pub fn laid(
  picture: Str,
  network: Str,
  along: Run,
  catalog: [Piece] = sample.catalog(),
  is_one_way: Bool = false,
  is_joining: Bool = false,
) -> (Text, Int) {
  var town = board(picture, catalog)
  preview = Preview(town, along, network, is_one_way, is_joining)
  previewed = picture_of(town, preview)
  if not previewed.contains("X") {
    expect preview.commit(edit town) == preview.price
    expect picture_of(town) == previewed
  }

  (previewed, preview.price)
}

// The same, for a test that isn't about the price.
pub fn shown(picture: Str, network: Str, along: Run, catalog: [Piece] = sample.catalog()) -> Text {
  laid(picture, network, along, catalog).0
}

// Commits a removal, and returns a picture of what's left, and the refund.
pub fn removed(
  picture: Str,
  network: Str,
  along: Run,
  catalog: [Piece] = sample.catalog(),
) -> (Text, Int) {
  var town = board(picture, catalog)
  refund = Removal(town, along, network).commit(edit town)
  (picture_of(town), refund)
}
