import ../demo/sample
import ./grid { Run }
import ./piece { Piece }

// Tries every way of dividing a row into stops on the ground and eastward crossings.
fn least_cost(board: Board, brush: Brush, stops: [Stop]) -> (Int, Int, Int) {
  if stops.is_empty() { return (0, 0, 0) }
  var choices: List<List<Need>> = [[Need { stop: stops[0] }]]
  for landing in 1..stops.size {
    is_built = board.partner(stops[0].cell) == stops[landing].cell
    for span in board.catalog.filter_map(piece => piece.span) {
      is_clear = stops[1..landing].all(stop => {
        other = board.piece_at(stop.cell)?.span
        (is_built or board.obstacle_at(stop.cell) != :solid)
          and other != span
          and other != span.reversed()
      })

      ends = [Need { stop: stops[0], span }, Need { stop: stops[landing], span: span.reversed() }]
      if span.side == :east
          and landing - 1 <= span.reach
          and is_clear
          and total(board, brush, ends).0 == 0 {
        choices.push_unique(ends)
      }
    }
  }

  costs = choices.map(needs => {
    first = total(board, brush, needs)
    covered = needs[needs.size - 1].stop.cell.x - stops[0].cell.x + 1
    rest = least_cost(board, brush, stops[covered..])
    (first.0 + rest.0, first.1 + rest.1, first.2 + rest.2)
  })

  costs.sorted()[0]
}

// Adds up the blockers, the distance of new spans and the price.
fn total(board: Board, brush: Brush, needs: [Need]) -> (Int, Int, Int) {
  var blockers = 0, spanned = 0, price = 0
  for need in needs {
    cell = need.stop.cell
    if need.span is some(span)
        and (board.piece_at(cell)?.span != span or board.partner(cell) is none) {
      spanned -= span.side.dx * cell.x
    }

    match fit(board, brush, need) {
      :keep => {}
      :lay(index) => price += price_to_lay(board, need.stop.cell, board.catalog[index])
      :blocked(_) => blockers += 1
    }
  }

  (blockers, spanned, price)
}

const marks = "......~~~#│─→↓╞╡▷▶"

test "no other route is better, and its cost is that of its needs" (picks: [u8; 9], is_road: Bool) {
  var picture = ""
  for pick in picks {
    picture.push_char(marks.char_list()[Int(pick) % marks.char_count()])
  }

  span = Span { kind: "plank", reach: 1, side: :east }
  plank = Piece { name: "plank", network: "road", price: 2, west: :two_way, east: :two_way, span }
  board = sample.board_from(picture, sample.catalog() + plank.rotations())
  brush = Brush(board.catalog, if is_road { "road" } else { "belt" }, false)
  stops = Run { start: Cell { x: 0, y: 0 }, end: Cell { x: 8, y: 0 } }.stops()
  Plan { needs, cost } = route(board, brush, stops)
  expect total(board, brush, needs) == least_cost(board, brush, stops)
  expect total(board, brush, needs) == (cost.blockers, cost.distance_spanned, cost.price)
}
