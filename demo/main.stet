// Plays a few drags on a small map, as a game's input handlers would, and prints each preview.

import track { Board, Drag, Point, Preview }
import ./sample

const tile_size = 32

const valley = """
  .......~~.......
  .D.....~~.......
  ........~~......
  ........~~...##.
  .........~~..##.
  .........~~.....
  """

// Presses at the first point, moves through the others, and lets go.
fn play(edit board: Board, title: Str, network: Str, path: [(Int, Int)]) {
  points = path.map(((x, y)) => Point { x, y })
  var drag = Drag(points[0], tile_size)
  for point in points[1..] { drag.move_to(point) }

  // A game would make a preview after every move, and draw its ghosts and blockers.
  preview = Preview(board, drag.run(), network)
  Console.print("{title}\n{sample.draw(board, preview)}")
  for cell, blocker in preview.blockers { Console.print("({cell.x}, {cell.y}) {blocker.message}") }

  price = preview.commit(edit board) catch problem {
    Console.print("Not built: {problem}.\n")
    return
  }

  Console.print("Laid {preview.ghosts.size.with_noun("piece", "pieces")} for {price}.\n")
}

fn main() {
  var board = sample.board_from(valley)
  east_then_south = [(48, 48), (80, 52), (400, 176)]
  play(edit board, "A road from the depot, setting off east:", "road", east_then_south)
  play(edit board, "A side road, setting off south:", "road", [(144, 16), (146, 50), (48, 144)])
  play(edit board, "A belt into the rocks:", "belt", [(16, 112), (496, 112)])
  play(edit board, "A belt that stops short:", "belt", [(16, 112), (368, 112)])
  play(edit board, "The first road again:", "road", east_then_south)
}
