// The grid and what stands on it, and which of its pieces are connected.

import ./ends { Ends }
import ./grid { Cell, Side, distance_toward }
import ./piece { Piece, Span }
import ./spec/connections { ends_span, is_clear, is_connected, is_outside_pairs }

// A pair of crossing pieces can pass over or under a spannable obstacle, but not a solid one.
pub type Obstacle = spannable | solid

// A piece is stored as its position in the catalog.
type Tile = obstacle(Obstacle) | piece(Size)

// Only the cells that hold something take memory, so a board can be as large as you like.
pub type Board {
  pub readonly width: Size,
  pub readonly height: Size,
  pub readonly catalog: List<Piece>,
  tiles: Map<Cell, Tile>,
  ends: Ends,
}
  claim every cell, tile in @tiles {
    0 <= cell.x < @width
      and 0 <= cell.y < @height
      and if tile is :piece(index) { index < @catalog.size }
  }

  // The index of crossings' ends is never out of date.
  claim every cell: Cell {
    every network: Text {
      every span: Span {
        @ends.has(cell, network, span)
          == (@tiles.get(cell) is some(:piece(index))
            and @catalog.get(index) is some(piece)
            and piece.stops_span(network, span))
      }
    }
  }

pub type PlaceError = off_board | not_in_catalog

PlaceError is Shown {
  fn text(self) -> Text {
    match self {
      :off_board => "that cell isn't on the board"
      :not_in_catalog => "that piece isn't in the board's catalog"
    }
  }
}

// Makes an empty board, whose top left cell is (0, 0).
pub fn Board.new(width: Size, height: Size, take catalog: List<Piece>) -> Board {
  Board { width, height, catalog, tiles: Map(), ends: Ends() }
}

pub fn Board.has(self, cell: Cell) -> Bool { 0 <= cell.x < @width and 0 <= cell.y < @height }

pub fn Board.piece_at(self, cell: Cell) -> read Piece? {
  from self

  // No board ever holds a piece from outside its catalog.
  claim if result is some(piece) { @catalog.has(piece) }

  :piece(index) = try @tiles.get(cell) else return none
  @catalog[index]
}

pub fn Board.obstacle_at(self, cell: Cell) -> Obstacle? {
  if @tiles.get(cell) is some(:obstacle(obstacle)) { obstacle } else { none }
}

// Lists the cells that hold a piece or an obstacle, in no particular order.
pub fn Board.occupied_cells(self) -> List<Cell> { @tiles.keys() }

// The prices of all the pieces on the board.
internal spec fn Board.worth(self) -> Int { @tiles.values().sum(tile => price_of(@catalog, tile)) }

spec fn price_of(catalog: [Piece], tile: Tile) -> Int {
  if tile is :piece(index) and catalog.get(index) is some(piece) { piece.price } else { 0 }
}

// Puts a piece down for free, in place of whatever was there, as when a level is loaded. Unlike a
// run, this can break connections.
pub fn Board.place(edit self, cell: Cell, piece: Piece) fails PlaceError {
  claim succeeds == (@has(cell) and @catalog.has(piece))
  claim if fails { identical(self, old self) }
  claim @width == old @width and @height == old @height and @catalog == old @catalog
  claim if succeeds { @piece_at(cell) == piece and @obstacle_at(cell) is none }
  claim if succeeds {
    @worth() == (old self).worth() + piece.price - ((old self).piece_at(cell)?.price else 0)
  }

  claim every other: Cell {
    other == cell
      or (@piece_at(other) == (old self).piece_at(other)
        and @obstacle_at(other) == (old self).obstacle_at(other))
  }

  if not @has(cell) { fail :off_board }
  index = @catalog.find(piece) else fail :not_in_catalog
  @set(cell, :piece(index))
}

// Puts an obstacle down, in place of whatever was there.
pub fn Board.obstruct(edit self, cell: Cell, obstacle: Obstacle = :spannable) fails PlaceError {
  if not @has(cell) { fail :off_board }
  @set(cell, :obstacle(obstacle))
}

pub fn Board.clear(edit self, cell: Cell) {
  claim @width == old @width and @height == old @height and @catalog == old @catalog
  claim @piece_at(cell) is none and @obstacle_at(cell) is none
  claim @worth() == (old self).worth() - ((old self).piece_at(cell)?.price else 0)
  claim every other: Cell {
    other == cell
      or (@piece_at(other) == (old self).piece_at(other)
        and @obstacle_at(other) == (old self).obstacle_at(other))
  }

  @set(cell, none)
}

fn Board.set(edit self, cell: Cell, tile: Tile?) {
  proved require tile is none or @has(cell)
  proved require if tile is some(:piece(index)) { index < @catalog.size }

  before = if tile is some(next) { @tiles.put(cell, next) } else { @tiles.swap_remove(cell) }
  if before is some(:piece(index)) and @catalog[index].span is some(span) {
    @ends.set(cell, @catalog[index].network, span, false)
  }

  if tile is some(:piece(index)) and @catalog[index].span is some(span) {
    @ends.set(cell, @catalog[index].network, span, true)
  }
}

// Returns the cell that the piece here is connected to through this side, whichever way it flows.
// That's its neighbor, or the other end of its span.
pub fn Board.connection(self, cell: Cell, side: Side) -> Cell? {
  claim every to: Cell { (result == to) == is_connected(self, cell, side, to) }

  piece = try @piece_at(cell)
  if piece.spans_toward(side) { return @partner(cell) }
  if @would_join(cell, side, piece) { cell.toward(side) } else { none }
}

// Returns the other end of a crossing, if this cell holds one end of a connected pair.
pub fn Board.partner(self, cell: Cell) -> Cell? {
  claim if @piece_at(cell)?.span is some(span) {
    every to: Cell { (result == to) == is_connected(self, cell, span.side, to) }
  } else {
    result is none
  }

  @partner_for(cell, try @piece_at(cell))
}

// Returns where a connected crossing of the network leads, if one leaves the cell by this side.
internal fn Board.far_end(self, cell: Cell, network: Str, side: Side) -> Cell? {
  piece = try @piece_at(cell)
  if piece.network == network and piece.spans_toward(side) { @partner(cell) } else { none }
}

// Returns the end that the piece would pair with, if it stood in this cell.
internal fn Board.partner_for(self, cell: Cell, piece: Piece) -> Cell? {
  span = try piece.span
  far_cell = try @next_span_end(cell, piece.network, span)
  far = try @piece_at(far_cell)
  back = span.side.opposite()
  if far.spans_toward(back) and piece.opening(span.side).meets(far.opening(back)) {
    far_cell
  } else {
    none
  }
}

// Whether the piece, if it stood in this cell, would connect to its neighbor on this side.
internal fn Board.would_join(self, cell: Cell, side: Side, piece: Piece) -> Bool {
  @piece_at(cell.toward(side)) is some(neighbor)
    and neighbor.network == piece.network
    and piece.ground_opening(side).meets(neighbor.ground_opening(side.opposite()))
}

// Whether the cell lies between a connected pair with this span, which a new end here would split.
internal fn Board.is_inside_pair(self, cell: Cell, network: Str, span: Span) -> Bool {
  claim if not result { is_outside_pairs(self, cell, network, span) }

  @next_span_end(cell, network, span) is some(far_cell)
    and @piece_at(far_cell) is some(far)
    and far.spans_toward(span.side.opposite())
    and @partner(far_cell) is not none
}

// Finds the nearest piece in reach that would end a span from this cell.
internal fn Board.next_span_end(self, cell: Cell, network: Str, span: Span) -> Cell? {
  claim if result is some(far) {
    ends_span(self, far, network, span)
      and 1 <= distance_toward(cell, span.side, far) <= span.reach + 1
      and is_clear(self, cell, network, span, distance_toward(cell, span.side, far))
  } else {
    if @has(cell) { is_clear(self, cell, network, span, span.reach + 2) }
  }

  far = try @ends.next(cell, network, span)
  if cell.distance_to(far) <= span.reach + 1 { far } else { none }
}
