// Pieces that the sample's catalog lacks, and the marks that show them in the tests' pictures.

import track { Piece, Span }
import ../demo/sample { Design }

const road = Piece { name: "", network: "road", price: 0, west: :two_way, east: :two_way }
const belt = Piece { name: "", network: "belt", price: 0, west: :inlet, east: :outlet }
const bridge = Span { kind: "bridge", reach: 4, side: :east }
const tunnel = Span { kind: "tunnel", reach: 3, side: :east }
const long_tunnel = Span { kind: "long tunnel", reach: 6, side: :east }

pub const paved = Piece { ..road, name: "paved", price: 50 }
pub const street = Piece { ..road, name: "one-way street", price: 6, west: :inlet, east: :outlet }
pub const way_on = Piece { ..street, name: "way on", span: bridge }
pub const way_off = Piece { ..street, name: "way off", span: bridge.reversed() }
pub const slip_road = Piece { ..road, name: "slip road", price: 14, south: :outlet }
pub const link_road = Piece { ..road, name: "link road", price: 8, west: :inlet }

pub fn viaduct(reach: Size) -> Piece {
  Piece { ..road, name: "viaduct", price: 60, span: Span { ..bridge, kind: "viaduct", reach } }
}

// Nothing can get onto the shut ramp's span. The open one is a crossroads too.
pub const shut_ramp = Piece { ..road, name: "shut ramp", price: 1, east: :closed, span: bridge }

pub const open_ramp = Piece {
  ..road,
  name: "open ramp",
  price: 1,
  north: :two_way,
  south: :two_way,
  span: bridge,
}

const turning_span = Span { ..bridge, kind: "turning bridge" }
const turning_ramp = Piece { name: "", network: "road", price: 40, north: :two_way }

pub const ramp_to_east = Piece {
  ..turning_ramp,
  name: "ramp to east",
  east: :two_way,
  span: turning_span,
}

pub const ramp_to_west = Piece {
  ..turning_ramp,
  name: "ramp to west",
  west: :two_way,
  span: turning_span.reversed(),
}

pub const machine = Piece {
  name: "machine",
  network: "belt",
  price: 500,
  west: :two_way,
  is_fixed: true,
}

pub const long_down = Piece { ..belt, name: "long down", price: 9, span: long_tunnel }
pub const long_up = Piece { ..belt, name: "long up", price: 9, span: long_tunnel.reversed() }

pub const merging_exit = Piece {
  ..belt,
  name: "merging exit",
  price: 1,
  north: :inlet,
  span: tunnel.reversed(),
}

// A mark means the same piece in every test.
pub fn designs() -> List<Design> {
  [
    (paved, "━┃"),
    (street, ">v<^"),
    (way_on, "nnnn"),
    (way_off, "ffff"),
    (slip_road, "ssss"),
    (link_road, "llll"),
    (viaduct(1), "(∩)∪"),
    (shut_ramp, "cccc"),
    (open_ramp, "oooo"),
    (ramp_to_east, "╘╘╘╘"),
    (ramp_to_west, "╛╛╛╛"),
    (machine, "MMMM"),
    (long_down, "[[[["),
    (long_up, "]]]]"),
    (merging_exit, "mmmm"),
  ]
}

test "no two designs share a name or a mark" {
  all = sample.designs + designs()
  for at, (piece, marks) in all {
    for (other, others) in all[..at] {
      expect piece.name != other.name
        and not marks.char_list().any(mark => others.contains("{mark}"))
    }
  }
}
