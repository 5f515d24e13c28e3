// Pieces that the sample's catalog lacks, and pictures that can show them.

import track { Board, Piece, Preview, Run, Span }
import ../demo/sample
import ./helpers { board, cell }

// A piece for the end of the catalog, and the character that shows each of its rotations.
pub data Extra { piece: Piece, marks: Text }

pub fn one_way_street(price: Int) -> Extra {
  piece = Piece { name: "one-way", network: "road", price, west: :inlet, east: :outlet }
  Extra { piece, marks: ">v<^" }
}

const road = Piece { name: "", network: "road", price: 0, west: :two_way, east: :two_way }

pub const slip_road = Extra {
  piece: Piece { ..road, name: "slip", price: 14, south: :outlet },
  marks: "ssss",
}

pub const link_road = Extra {
  piece: Piece { ..road, name: "link", price: 8, west: :inlet },
  marks: "llll",
}

pub fn long_tunnel() -> List<Extra> {
  span = Span { kind: "long tunnel", reach: 6, side: :east }
  down = Piece { name: "long down", network: "belt", price: 9, west: :inlet, east: :outlet, span }
  up = Piece { ..down, name: "long up", span: span.reversed() }
  [Extra { piece: down, marks: "[[[[" }, Extra { piece: up, marks: "]]]]" }]
}

pub const viaduct = Extra {
  piece: Piece {
    ..road,
    name: "viaduct",
    price: 60,
    span: Span { kind: "viaduct", reach: 6, side: :east },
  },
  marks: "(∩)∪",
}

fn pieces_by_mark(extras: [Extra]) -> List<(Char, Piece)> {
  extras.flat_map(extra => {
    extra.piece.rotations().map(piece => (extra.marks.char_list()[piece.turns], piece))
  })
}

// Makes a board from a picture that has a space between its rows.
pub fn board_with(picture: Str, extras: [Extra], catalog: [Piece] = sample.catalog()) -> Board {
  added = pieces_by_mark(extras)
  var plain = copy picture
  for (mark, _) in added { plain = plain.replace("{mark}", ".") }

  var town = board(plain, catalog + added.map(((_, piece)) => piece))
  for y, row in picture.split(' ').list() {
    for x, mark in row.char_list() {
      if added.first_where(((own, _)) => own == mark) is some((_, piece)) {
        town.place(cell((x, y)), piece)
      }
    }
  }

  town
}

pub fn picture_of(take town: Board, extras: [Extra]) -> Text {
  var marks = Map<Int, Char>()
  for at in town.occupied_cells() {
    (mark, _) =
      pieces_by_mark(extras).first_where(((_, piece)) => town.piece_at(at) == piece) else continue
    marks[at.y * (town.width + 1) + at.x] = mark
    town.clear(at)
  }

  var picture = ""
  for at, mark in sample.draw(town).replace("\n", " ").char_list() {
    picture.push_char(marks.get(at) else mark)
  }

  picture
}

// Commits a run, and returns a picture of the board, and the price.
pub fn built_with(
  picture: Str,
  extras: [Extra],
  network: Str,
  along: Run,
  is_one_way: Bool = false,
  is_joining: Bool = false,
  catalog: [Piece] = sample.catalog(),
) -> (Text, Int) {
  var town = board_with(picture, extras, catalog)
  price = Preview(town, along, network, is_one_way, is_joining).commit(edit town)
  (picture_of(town, extras), price)
}
