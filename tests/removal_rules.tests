// Checks what must always hold of removing, as a player lays and removes at random.

import random
import track { Bend, Board, Cell, Preview, Removal, Run, Side }
import ./generators {
  board_of_crossings, busy_board, lane_of_ends, long_run, networks, pick, random_removal,
  random_run, size,
}
import ./links { Link, destination, links }

// The prices of all the pieces on the board.
fn worth(board: Board) -> Int {
  board.occupied_cells().sum(cell => Int(board.piece_at(cell)?.price else 0))
}

// Commits the removal if it can, and returns what that refunded.
fn checked_removal(edit board: Board, run: Run, network: Str) -> Int {
  before = copy board
  removal = Removal(board, run, network)
  if not removal.can_remove() {
    expect removal.commit(edit board) fails :blocked
    expect board == before
    return 0
  }

  refund = removal.commit(edit board)
  expect refund == removal.refund and refund == worth(before) - worth(board)
  expect links(before).has_all(links(board))
  check_matches(removal, before, board)
  if run.start != run.end { check_lines_still_cross(run, before, board) }
  refund
}

fn check_matches(removal: Removal, before: Board, after: Board) {
  for at in 0..size * size {
    cell = Cell { x: at % size, y: at / size }
    expect after.obstacle_at(cell) == before.obstacle_at(cell)
    change = removal.changes.get(cell) else {
      expect after.piece_at(cell) == before.piece_at(cell)
      continue
    }

    expect before.piece_at(cell) == change.removes and after.piece_at(cell) == change.leaves
    expect change.removes.network == removal.network and not change.removes.is_fixed
    if change.leaves is some(piece) { expect before.catalog.has(piece) }
  }
}

// What came into one of the run's cells from beside the run, and went out beside it, still does. A
// line that goes straight on to a crossing whose other end is on the run does more than cross it.
fn check_lines_still_cross(run: Run, before: Board, after: Board) {
  cells = run.stops().map(stop => stop.cell)
  links_before = links(before)
  links_after = links(after)
  for stop in run.stops() {
    sides = Side.all.filter(side => side != stop.entry and side != stop.exit)
    outs = sides.filter_map(side => destination(before, stop.cell, side))
    ins = before.occupied_cells()
      .filter(from => sides.any(side => destination(before, from, side.opposite()) == stop.cell))

    for from in ins {
      for to in outs.filter(each => each != from) {
        for (link, neighbor) in [
          (Link { from, to: stop.cell }, from),
          (Link { from: stop.cell, to }, to),
        ] {
          rejoins = cells.any(cell => {
            cell != stop.cell
              and (links_before.has(Link { from: neighbor, to: cell })
                or links_before.has(Link { from: cell, to: neighbor }))
          })

          expect links_after.has(link) or (rejoins and after.piece_at(neighbor) is none)
        }
      }
    }
  }
}

test "every removal keeps the rules, and no mix with laying makes money" (seed: u32) {
  var rng = random.new(seed)
  var board = busy_board(edit rng), money = 0
  for _ in 0..40 {
    wealth = money + worth(board)
    network = pick(edit rng, networks)
    if rng.below(2) == 0 {
      money += checked_removal(edit board, random_removal(edit rng), network)
    } else {
      preview = Preview(board, random_run(edit rng), network, rng.below(4) == 0)
      if preview.can_build() { money -= preview.commit(edit board) }
    }

    expect money + worth(board) <= wealth
  }
}

test "every removal along a lane that's full of ends keeps the rules" (seed: u32) {
  var rng = random.new(seed)
  lane = lane_of_ends(edit rng)
  for start in lane.occupied_cells() {
    for end in lane.occupied_cells() {
      var board = copy lane
      _ = checked_removal(edit board, Run { start, end }, "road")
    }
  }
}

fn check_either_end_will_do(board: Board, run: Run, network: Str) {
  bend: Bend = if run.bend == :horizontal_first { :vertical_first } else { :horizontal_first }
  back = Run { start: run.end, end: run.start, bend }
  expect back.stops().map(stop => stop.cell) == run.stops().map(stop => stop.cell).reversed()
  expect Removal { ..Removal(board, back, network), run } == Removal(board, run, network)
}

test "a removal is the same from either end of its cells" (seed: u32) {
  var rng = random.new(seed)
  board = busy_board(edit rng)
  for _ in 0..40 {
    check_either_end_will_do(board, random_removal(edit rng), pick(edit rng, networks))
  }
}

test "a removal along overlapping crossings is the same from either end of its cells" (seed: u32) {
  var rng = random.new(seed)
  line = long_run(edit rng)
  board = board_of_crossings(edit rng, line)
  stops = line.stops()
  for at, start in stops {
    for end in stops[at..] {
      check_either_end_will_do(board, Run { ..line, start: start.cell, end: end.cell }, "road")
    }
  }
}

test "of several players' removals, each gets what it showed or is refused" (seed: u32) {
  var rng = random.new(seed)
  var board = busy_board(edit rng)
  removals =
    List.filled_by(8, _ => Removal(board, random_removal(edit rng), pick(edit rng, networks)))
  for removal in removals {
    before = copy board
    refund = removal.commit(edit board) catch _ {
      expect board == before
      continue
    }

    expect refund == removal.refund and links(before).has_all(links(board))
    check_matches(removal, before, board)
  }
}
