// What a catalog is made of.

import ./grid { Side }

// The limit is there so that the price of any run that fits in memory fits in an Int.
pub type Price = Int where 0 <= it <= 0xffff_ffff

// What one side of a piece lets through.
pub table Opening | takes_in: Bool | gives_out: Bool {
  closed          | false          | false
  inlet           | true           | false
  outlet          | false          | true
  two_way         | true           | true
}

// Whether anything can pass, in either direction, between two openings that face each other.
pub fn Opening.meets(self, other: Opening) -> Bool {
  claim result == (self != :closed and other != :closed and (self != other or self == :two_way))

  (@gives_out and other.takes_in) or (@takes_in and other.gives_out)
}

// Makes a piece one end of a crossing, such as a bridge's ramp or a tunnel's mouth. Its opening on
// `side` skips the neighboring cells, and leads to the next end of the same kind and reach.
pub data Span {
  kind: Text,
  // The most cells that can lie between the two ends.
  reach: Size,
  side: Side,
}

// Returns the span that the other end has.
pub fn Span.reversed(self) -> Span { Span { ..self, side: @side.opposite() } }

// One piece, facing one way. All of its open sides are joined to each other.
pub data Piece {
  name: Text,
  // Only pieces of the same network connect. To any other, this piece is an obstacle.
  network: Text,
  price: Price,
  north: Opening = :closed,
  east: Opening = :closed,
  south: Opening = :closed,
  west: Opening = :closed,
  span: Span? = none,
  // A fixed piece, such as a station or a pump, can be joined, but a run never lays or replaces it.
  is_fixed: Bool = false,
  // How many quarter turns clockwise its picture needs.
  turns: Int where 0 <= it < 4 = 0,
}

pub fn Piece.opening(self, side: Side) -> Opening {
  match side {
    :north => @north
    :east => @east
    :south => @south
    :west => @west
  }
}

internal fn Piece.count_openings(self) -> Int { Side.all.count(side => @opening(side) != :closed) }

pub fn Piece.spans_toward(self, side: Side) -> Bool { @span is some(span) and span.side == side }

// Returns what a neighbor on this side sees. A span passes it by.
pub fn Piece.ground_opening(self, side: Side) -> Opening {
  if @spans_toward(side) { :closed } else { @opening(side) }
}

// Whether this piece would end such a span of the network, facing either way along it.
internal fn Piece.stops_span(self, network: Str, span: Span) -> Bool {
  @network == network
    and @span is some(own)
    and own.kind == span.kind
    and own.reach == span.reach
    and (own.side == span.side or own.side == span.side.opposite())
}

// Returns this piece, and each quarter turn of it that connects differently.
pub fn Piece.rotations(self) -> List<Piece> {
  var rotations: List<Piece> = [self], next = @turned()
  for _ in 1..4 {
    if Piece { ..next, turns: @turns } == self { break }
    rotations.push(next)
    next = next.turned()
  }

  rotations
}

fn Piece.turned(self) -> Piece {
  Piece {
    ..self,
    north: @west,
    east: @north,
    south: @east,
    west: @south,
    span: @span.map(span => Span { ..span, side: span.side.clockwise() }),
    turns: (@turns + 1) % 4,
  }
}
