// Follows the pointer while its button is down, and works out which run the player means.

import ./grid { Bend, Cell, Run }

// A position in pixels, measured from the top left corner of cell (0, 0).
pub data Point { x: Int, y: Int }

// A tile's width and height in pixels.
pub type TileSize = Int where it >= 1

pub type Drag {
  tile_size: TileSize,
  start: Cell,
  // Where the movement that decides the bend is measured from.
  origin: Point,
  pointer: Point,
  // This is none until the pointer has shown which way it's going.
  bend: Bend? = none,
  // Whether the player has come back to the starting cell to choose again.
  has_returned: Bool = false,
}

// Starts a drag where the button went down. With the default tile size, points are simply cells.
pub fn Drag.new(pressed: Point, tile_size: TileSize = 1) -> Drag {
  claim is_in_cell(pressed, tile_size, result.run().start)
    and result.run().end == result.run().start
  claim result.bend is none and result.origin == pressed and result.tile_size == tile_size

  Drag { tile_size, start: cell_at(pressed, tile_size), origin: pressed, pointer: pressed }
}

// The first clear movement out of the starting cell decides the bend. Going back to that cell lets
// the player choose again.
pub fn Drag.move_to(edit self, pointer: Point) {
  spec is_away = not is_in_cell(pointer, old @tile_size, old @start)
  spec across = (pointer.x - (old @origin).x).abs()
  spec down = (pointer.y - (old @origin).y).abs()

  // The run goes from the cell that was pressed to the one under the pointer.
  claim @run().start == (old self).run().start and is_in_cell(pointer, old @tile_size, @run().end)

  // The corner never jumps to the other side while the pointer is away from the starting cell.
  claim if is_away and old @bend is some(decided) { @bend == decided and @run().bend == decided }

  // Until then the longer direction goes first, and just a clear movement decides it.
  claim if is_away and old @bend is none {
    (@run().bend == :vertical_first) == (down > across)
      and (@bend is not none) == (across != down and 2 * max(across, down) >= @tile_size)
  }

  // Coming back undecides it.
  claim if not is_away and (old self).run().end != @start { @bend is none }

  was_away = @end() != @start
  @pointer = pointer
  if @end() != @start {
    if @bend is none and @has_moved_clearly() { @bend = @likeliest_bend() }
  } else if @has_returned or (was_away and @bend is not none) {
    // The way back isn't part of the next movement, so that's measured from the last point here.
    @has_returned = true
    @origin = pointer
    @bend = none
  }
}

// Moves the corner to the other side, as many games do when a key is pressed.
pub fn Drag.flip(edit self) {
  claim @run().bend != (old self).run().bend and @bend is not none
  claim @run().start == (old self).run().start and @run().end == (old self).run().end
  claim if old @bend is none and @run().end == @run().start { @run().bend == :vertical_first }

  @bend = match @run().bend {
    :horizontal_first => :vertical_first
    :vertical_first => :horizontal_first
  }
}

pub fn Drag.run(self) -> Run {
  // A one-cell preview doesn't show the bend, so there it mustn't depend on the pointer.
  claim if @bend is none and result.end == result.start { result.bend == :horizontal_first }

  Run { start: @start, end: @end(), bend: @bend else @likeliest_bend() }
}

fn Drag.end(self) -> Cell { cell_at(@pointer, @tile_size) }

// A press near a tile's edge slips over it easily, so less than half a tile shows nothing. Nor does
// an exact diagonal.
fn Drag.has_moved_clearly(self) -> Bool {
  (across, down) = @travel()
  across != down and 2 * max(across, down) >= @tile_size
}

fn Drag.likeliest_bend(self) -> Bend {
  (across, down) = @travel()
  if @end() != @start and down > across { :vertical_first } else { :horizontal_first }
}

// The distance between two Ints may not fit in one.
fn Drag.travel(self) -> (i128, i128) {
  (pixels_between(@origin.x, @pointer.x), pixels_between(@origin.y, @pointer.y))
}

fn pixels_between(a: Int, b: Int) -> i128 { i128(max(a, b)) - i128(min(a, b)) }

fn cell_at(point: Point, tile_size: TileSize) -> Cell {
  Cell { x: point.x.floor_div(tile_size), y: point.y.floor_div(tile_size) }
}

spec fn is_in_cell(point: Point, tile_size: Int, cell: Cell) -> Bool {
  0 <= point.x - cell.x * tile_size < tile_size and 0 <= point.y - cell.y * tile_size < tile_size
}
