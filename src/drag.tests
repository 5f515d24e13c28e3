import random

// Presses at the first point, and moves through the rest.
fn dragged(points: [(Int, Int)], tile_size: TileSize = 1) -> Drag {
  var drag = Drag(Point { x: points[0].0, y: points[0].1 }, tile_size)
  for (x, y) in points[1..] { drag.move_to(Point { x, y }) }
  drag
}

test "the first movement decides the bend, wherever the pointer goes next" {
  expect dragged([(0, 0), (1, 0), (2, 9)]).run().bend == :horizontal_first
  expect dragged([(0, 0), (0, -1), (9, 2)]).run().bend == :vertical_first
}

test "a jump counts as its longer direction, and an exact diagonal decides nothing" {
  expect dragged([(0, 0), (2, 3), (9, 3)]).run().bend == :vertical_first
  expect dragged([(0, 0), (1, 1), (1, 2), (9, 2)]).run().bend == :vertical_first
}

test "slipping over the edge of a tile doesn't decide the bend" {
  expect dragged([(31, 10), (33, 10), (34, 40), (200, 70)], 32).run()
    == Run { start: Cell { x: 0, y: 0 }, end: Cell { x: 6, y: 2 }, bend: :vertical_first }
}

test "going back to the starting cell lets the player choose again" {
  expect dragged([(0, 0), (3, 0), (0, 0), (0, 1), (5, 1)]).run().bend == :vertical_first

  // This comes back in at the east edge, crosses the tile, and leaves by the south.
  there_and_back = [(16, 16), (90, 16), (31, 20), (4, 20), (4, 38), (200, 70)]
  expect dragged(there_and_back, 32).run().bend == :vertical_first
}

test "a flip outlasts later movement" {
  var drag = dragged([(0, 0), (1, 0), (4, 4)])
  drag.flip()
  drag.move_to(Point { x: 9, y: 1 })
  expect drag.run().bend == :vertical_first
  drag.flip()
  expect drag.run().bend == :horizontal_first
}

test "a flip outlasts movement even before the pointer has left the starting cell" {
  var drag = dragged([(16, 16)], 32)
  drag.flip()
  drag.move_to(Point { x: 18, y: 16 })
  drag.move_to(Point { x: 200, y: 40 })
  expect drag.run().bend == :vertical_first
}

test "one flip in the starting cell gives vertical first, however the pointer has jittered" {
  var drag = dragged([(16, 16)], 32)
  if each(true, false) {
    (x, y) = each((16, 17), (17, 16))
    drag.move_to(Point { x, y })
  }

  flips = each(1, 0, 2)
  for _ in 0..flips { drag.flip() }
  drag.move_to(Point { x: 100, y: 20 })
  drag.move_to(Point { x: 140, y: 90 })
  expect drag.run().bend == if flips == 1 { :vertical_first } else { :horizontal_first }
}

test "a flip after coming back to the starting cell lasts unless the pointer moves inside it" {
  var drag = dragged([(16, 16), (90, 16), (20, 16)], 32)
  drag.flip()
  has_jittered = each(false, true)
  if has_jittered { drag.move_to(Point { x: 21, y: 16 }) }
  drag.move_to(Point { x: 100, y: 20 })
  drag.move_to(Point { x: 140, y: 90 })
  expect drag.run().bend == if has_jittered { :horizontal_first } else { :vertical_first }
}

expect dragged([(-1, -33)], 32).run().start == Cell { x: -1, y: -2 }

test "a run goes from the press to the pointer" (pressed: Point, moves: List<Point>) {
  var drag = Drag(pressed)
  for point in moves {
    drag.move_to(point)
    expect drag.run().start == Cell { x: pressed.x, y: pressed.y }
    expect drag.run().end == Cell { x: point.x, y: point.y }
  }
}

// Works out the bend from the pointer's whole path, as NOTES.md describes it.
fn expected_bend(path: [Point], tile_size: Int) -> Bend {
  last_home = path.find_last_where(point => is_same_tile(point, path[0], tile_size))
    else panic("a path starts with its press")
  if last_home == path.size - 1 { return :horizontal_first }

  // Once a decided drag has come back, only what follows its last visit counts.
  is_restarted = first_clear_move(path[..=last_home], tile_size) is not none
  rest = path[if is_restarted { last_home } else { 0 }..]
  to = first_clear_move(rest, tile_size) else rest[rest.size - 1]
  if (to.y - rest[0].y).abs() > (to.x - rest[0].x).abs() {
    :vertical_first
  } else {
    :horizontal_first
  }
}

fn first_clear_move(path: [Point], tile_size: Int) -> Point? {
  path.first_where(point => {
    (across, down) = ((point.x - path[0].x).abs(), (point.y - path[0].y).abs())
    not is_same_tile(point, path[0], tile_size)
      and across != down
      and max(across, down) >= tile_size.ceil_div(2)
  })
}

fn is_same_tile(a: Point, b: Point, tile_size: Int) -> Bool {
  a.x.floor_div(tile_size) == b.x.floor_div(tile_size)
    and a.y.floor_div(tile_size) == b.y.floor_div(tile_size)
}

test "the bend is the one that the pointer's whole path gives" (seed: u32) {
  var rng = random.new(seed)
  for tile_size in 1..=8 {
    // The pointer stays near, so that it often comes back or moves exactly diagonally.
    path = List.filled_by(30, _ => {
      Point {
        x: rng.below(2 * tile_size + 1) - tile_size,
        y: rng.below(2 * tile_size + 1) - tile_size,
      }
    })

    var drag = Drag(path[0], tile_size)
    for at in 1..path.size {
      drag.move_to(path[at])
      expect drag.run().bend == expected_bend(path[..=at], tile_size)
    }
  }
}
