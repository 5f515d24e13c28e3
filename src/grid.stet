// The geometry of a tile grid, and of the runs that a drag makes across it.

part proofs/grid

// North is toward smaller y, as on a screen.
pub table Side | dx: Int | dy: Int {
  north        | 0       | -1
  east         | 1       | 0
  south        | 0       | 1
  west         | -1      | 0
}

pub table Side.clockwise(self) -> Side {
  :north => :east
  :east  => :south
  :south => :west
  :west  => :north
}

pub fn Side.opposite(self) -> Side { @clockwise().clockwise() }

pub data Cell { x: Int, y: Int }

pub fn Cell.toward(self, side: Side, distance: Int = 1) -> Cell {
  Cell { x: @x + side.dx * distance, y: @y + side.dy * distance }
}

// How many steps apart two cells are, along rows and columns.
internal fn Cell.distance_to(self, other: Cell) -> Int {
  (other.x - @x).abs() + (other.y - @y).abs()
}

// Whether the cell lies strictly between two others, in their row or column.
internal fn Cell.is_between(self, a: Cell, b: Cell) -> Bool {
  (a.y == @y == b.y and min(a.x, b.x) < @x < max(a.x, b.x))
    or (a.x == @x == b.x and min(a.y, b.y) < @y < max(a.y, b.y))
}

pub type Bend = horizontal_first | vertical_first

// A line of cells with at most one corner. One-way pieces flow from its start to its end.
pub data Run { start: Cell, end: Cell, bend: Bend = :horizontal_first }

// One cell of a run, and the sides that the run comes in and goes out by. The first stop has no
// entry, and the last has no exit.
pub data Stop { cell: Cell, entry: Side?, exit: Side? }

internal fn Stop.has_side(self, side: Side) -> Bool { @entry == side or @exit == side }

internal fn Stop.is_end(self) -> Bool { @entry is none or @exit is none }

internal fn Stop.is_click(self) -> Bool { @entry is none and @exit is none }

// Whether the cell is on one of the run's two legs.
internal spec fn Run.covers(self, cell: Cell) -> Bool {
  min(@start.x, @end.x) <= cell.x <= max(@start.x, @end.x)
    and min(@start.y, @end.y) <= cell.y <= max(@start.y, @end.y)
    and match @bend {
      :horizontal_first => cell.y == @start.y or cell.x == @end.x
      :vertical_first => cell.x == @start.x or cell.y == @end.y
    }
}

// Whether the run enters or leaves a cell that it covers by this side.
internal spec fn Run.passes(self, cell: Cell, side: Side) -> Bool {
  @entry_to(cell) == side or @heading_from(cell) == side
}

// How many steps the run takes to reach a cell that it covers.
internal spec fn Run.position(self, cell: Cell) -> Int {
  (cell.x - @start.x).abs() + (cell.y - @start.y).abs()
}

// Lists the run's cells in order.
pub fn Run.stops(self) -> List<Stop> {
  claim result.size > 0 and result[0].cell == @start and result[result.size - 1].cell == @end
  claim @has_stops(result) and every stop in result { @covers(stop.cell) }

  var stops = List<Stop>(), cell = @start, entry: Side? = none
  loop {
    decreases (@end.x - cell.x).abs() + (@end.y - cell.y).abs()
    invariant @covers(cell) and @position(cell) == stops.size and entry == @entry_to(cell)

    exit = @heading_from(cell)
    stops.push(Stop { cell, entry, exit })
    side = exit else return stops
    cell = cell.toward(side)
    entry = side.opposite()
  }
}

fn Run.heading_from(self, cell: Cell) -> Side? {
  horizontal = heading(cell.x, @end.x, :west, :east)
  vertical = heading(cell.y, @end.y, :north, :south)
  match @bend {
    :horizontal_first => horizontal else vertical
    :vertical_first => vertical else horizontal
  }
}

fn heading(from: Int, to: Int, falling: Side, rising: Side) -> Side? {
  if to < from { falling } else if to > from { rising } else { none }
}
