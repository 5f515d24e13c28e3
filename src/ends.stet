// An index of where crossings' ends are, so that finding the next one doesn't mean visiting every
// cell in reach.

import ./grid { Cell, Side, distance_toward }
import ./piece { Span }

// One row or column, as one network's spans of one kind and reach see it. The span is to the east
// or the south.
data Lane { network: Text, span: Span, offset: Int }

// Each lane that has any ends lists their positions along it, in order.
internal type Ends { lanes: Map<Lane, List<Int>> }
  claim every _, positions in @lanes { is_rising(positions) }

spec fn is_rising(positions: [Int]) -> Bool {
  every later in 0..positions.size {
    every at in 0..later { positions[at] < positions[later] }
  }
}

internal fn Ends.new() -> Ends {
  claim every cell: Cell {
    every network: Text {
      every span: Span { not result.has(cell, network, span) }
    }
  }

  Ends { lanes: Map() }
}

// Whether the cell has an end of this kind, facing either way.
internal spec fn Ends.has(self, cell: Cell, network: Str, span: Span) -> Bool {
  @lanes.get(lane_of(cell, network, span)) is some(positions)
    and positions.has(position_of(cell, span.side))
}

internal fn Ends.set(edit self, cell: Cell, network: Str, span: Span, is_there: Bool) {
  claim every other: Cell {
    every each: Text {
      every kind: Span {
        @has(other, each, kind)
          == if other == cell and each == network and (kind == span or kind == span.reversed()) {
            is_there
          } else {
            (old self).has(other, each, kind)
          }
      }
    }
  }

  lane = lane_of(cell, network, span)
  var positions = @lanes.swap_remove(lane) else List<Int>()
  set_position(edit positions, position_of(cell, span.side), is_there)
  if not positions.is_empty() { @lanes[lane] = positions }
}

fn set_position(edit positions: List<Int>, position: Int, is_there: Bool) {
  proved require is_rising(positions)

  claim is_rising(positions)
  claim every other: Int {
    positions.has(other) == if other == position { is_there } else { (old positions).has(other) }
  }

  at = positions.partition_point(each => each < position)
  was_there = positions.get(at) == position
  if is_there and not was_there { positions.insert(at, position) }
  if was_there and not is_there { _ = positions.remove(at) }
}

// Finds the first end of this kind that a span from the cell would come to, however far off it is.
internal fn Ends.next(self, cell: Cell, network: Str, span: Span) -> Cell? {
  claim if result is some(far) {
    @has(far, network, span) and distance_toward(cell, span.side, far) > 0
  }

  claim every other: Cell {
    if @has(other, network, span) and distance_toward(cell, span.side, other) > 0 {
      result is some(far)
        and distance_toward(cell, span.side, far) <= distance_toward(cell, span.side, other)
    }
  }

  positions = try @lanes.get(lane_of(cell, network, span))
  here = position_of(cell, span.side)
  at = match span.side {
    :east | :south => positions.partition_point(each => each <= here)
    :west | :north => positions.partition_point(each => each < here) - 1
  }

  position = try positions.get(at)
  if is_across(span.side) { Cell { ..cell, x: position } } else { Cell { ..cell, y: position } }
}

fn is_across(side: Side) -> Bool { side is :east | :west }

fn lane_of(cell: Cell, network: Str, span: Span) -> Lane {
  if is_across(span.side) {
    Lane { network, span: Span { ..span, side: :east }, offset: cell.y }
  } else {
    Lane { network, span: Span { ..span, side: :south }, offset: cell.x }
  }
}

fn position_of(cell: Cell, side: Side) -> Int {
  if is_across(side) { cell.x } else { cell.y }
}
