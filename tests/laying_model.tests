// A slow, plain version of "Crossings" in NOTES.md, which tries every way of building a run. Its
// pieces come from piece_model.tests, so it shares no choice with the package.

import random
import track { Blocker, Board, Cell, Piece, Preview, Run, Side, Span, Stop }
import ./generators {
  board_of_crossings, busy_board, crowded_catalog, disturb, long_run, networks, pick, random_cell,
  random_run, scatter_beside, size, woven_row,
}
import ./links { Link, destination, is_complete, is_laid, links }
import ./piece_model { Choice, choice_at, joined_choice_at }

type Outcome = (List<(Cell, Piece)>, List<(Cell, Blocker)>, Int)

data Request { network: Text, is_one_way: Bool }

// One way of building some stops. Those that a crossing passes have no choice.
data Plan { choices: List<(Cell, Choice)> = [], distance_spanned: Int = 0 }

fn Plan.pieces(self) -> List<(Cell, Piece)> {
  @choices.filter_map(((cell, choice)) => if choice is :lay(piece) {
    some((cell, piece))
  } else {
    none
  })
}

fn Plan.blockers(self) -> List<(Cell, Blocker)> {
  @choices.filter_map(((cell, choice)) => if choice is :blocked(why) {
    some((cell, why))
  } else {
    none
  })
}

fn Plan.price(self, board: Board) -> Int {
  @pieces().sum(((cell, piece)) => max(piece.price - (board.piece_at(cell)?.price else 0), 0))
}

fn Plan.cost(self, board: Board) -> (Int, Int, Int) {
  (@blockers().size, @distance_spanned, @price(board))
}

fn Plan.work(self) -> (Int, Int, Int) { (@blockers().size, @distance_spanned, @pieces().size) }

// Lists the crossings that could be built from the first of these stops to the last.
fn crossings(board: Board, request: Request, stops: [Stop]) -> List<Plan> {
  (first, last) = (stops[0], stops[stops.size - 1])
  var plans = List<Plan>()
  for span in Set.of(board.catalog.filter_map(piece => piece.span)) {
    back = Span { ..span, side: span.side.opposite() }
    if last.cell != first.cell.toward(span.side, stops.size - 1) { continue }
    if stops.size - 2 > span.reach { continue }

    near = choice_at(board, request.network, request.is_one_way, first, span)
    far = choice_at(board, request.network, request.is_one_way, last, back)
    if near is :blocked(_) or far is :blocked(_) { continue }

    is_new = destination(board, first.cell, span.side) != last.cell
    is_stopped = stops[1..stops.size - 1].any(stop => {
      other = board.piece_at(stop.cell)?.span
      (is_new and board.obstacle_at(stop.cell) == :solid)
        or (is_laid(board, request.network, stop.cell) and (other == span or other == back))
    })

    if is_stopped { continue }
    plans.push(Plan {
      choices: [(first.cell, near), (last.cell, far)],
      distance_spanned: if is_new { stops.size - 1 } else { 0 },
    })
  }

  plans
}

// Lists every plan that no other one beats. The notes don't say which of those is built.
fn best_plans(board: Board, request: Request, run: Run) -> List<Plan> {
  stops = run.stops()

  // Item n has all the plans for the first n stops, however bad.
  var plans: List<List<Plan>> = [[Plan {}]]
  for at, stop in stops {
    on_ground = choice_at(board, request.network, request.is_one_way, stop, none)
    var longer = plans[at].map(plan => plan.then(Plan { choices: [(stop.cell, on_ground)] }))
    for takeoff in 0..at {
      for crossing in crossings(board, request, stops[takeoff..=at]) {
        longer.append(plans[takeoff].map(plan => plan.then(crossing)))
      }
    }

    plans.push(longer)
  }

  least = plans[stops.size].map(plan => plan.cost(board)).sorted()[0]
  plans[stops.size].filter(plan => plan.cost(board) == least)
}

fn Plan.then(self, next: Plan) -> Plan {
  Plan {
    choices: @choices + next.choices,
    distance_spanned: @distance_spanned + next.distance_spanned,
  }
}

// Lists the crossings that are already there and that a run can use, by their ends' positions.
fn old_crossings(board: Board, request: Request, stops: [Stop]) -> List<(Int, Int)> {
  var found = List<(Int, Int)>()
  for near, stop in stops {
    side = stop.exit else continue
    to = destination(board, stop.cell, side) else continue
    far = stops.find_where(each => each.cell == to) else continue
    if crossings(board, request, stops[near..=far]).any(plan => plan.distance_spanned == 0) {
      found.push((near, far))
    }
  }

  found
}

// Lists what may be left of the run, without the parts that start or stop along a crossing.
fn parts_to_build(board: Board, request: Request, run: Run) -> List<Run> {
  network = request.network
  stops = run.stops()
  cells = stops.map(stop => stop.cell)
  last = cells.size - 1
  var landings = List<Int>(), takeoffs = List<Int>()
  for link in links(board).filter(link => is_laid(board, network, link.from)) {
    path = link.cells()
    for at in 1..path.size - 1 {
      if not is_laid(board, network, run.start)
          and cells.first_items(path.size - at) == path[at..] {
        landings.push(path.size - at - 1)
      }

      if not is_laid(board, network, run.end) and cells.last_items(at + 1) == path[..=at] {
        takeoffs.push(last - at)
      }
    }
  }

  // An end is only built on the ground if it has no crossing that the rest of the run can reach, or
  // if it's bare and the run can pass each such crossing's end on another.
  is_start_bare = not board.occupied_cells().has(run.start)
  is_end_bare = not board.occupied_cells().has(run.end)
  var parts = List<Run>()
  for from in landings + [0] {
    for to in takeoffs + [last] {
      if from > to { continue }
      passable = old_crossings(board, request, stops[from..=to]).flat_map(((near, far)) => {
        List.filled_by(far - near - 1, step => from + near + 1 + step)
      })

      if from == 0 and landings.any(at => at <= to and not (is_start_bare and passable.has(at))) {
        continue
      }

      if to == last and takeoffs.any(at => at >= from and not (is_end_bare and passable.has(at))) {
        continue
      }

      parts.push(Run { ..run, start: cells[from], end: cells[to] })
    }
  }

  parts
}

// Returns what the plan for a run becomes with joining on.
fn Plan.joined(self, board: Board, request: Request, run: Run) -> Plan {
  if is_complete(board, request.network, run) { return self }
  stops = Map.of(run.stops(), stop => (stop.cell, stop))
  choices = @choices.map(((cell, off)) => {
    (cell, joined_choice_at(board, request.network, request.is_one_way, stops[cell], off))
  })

  Plan { ..self, choices }
}

fn Plan.outcome(self, board: Board) -> Outcome { (@pieces(), @blockers(), @price(board)) }

fn outcome_of(preview: Preview) -> Outcome {
  pieces = preview.ghosts.map((cell, ghost) => (cell, ghost.piece))
  (pieces, preview.blockers.map((cell, why) => (cell, why)), preview.price)
}

// Checks a preview that has joining off, and then the same one with it on.
fn check_preview(board: Board, preview: Preview) {
  request = Request { network: preview.network, is_one_way: preview.is_one_way }
  by_part =
    parts_to_build(board, request, preview.run).map(part => best_plans(board, request, part))

  // Whichever of its best plans another part gets, the one that's followed leaves no more work.
  most_work =
    by_part.map(plans => plans.map(plan => plan.work()).sorted().reversed()[0]).sorted()[0]
  allowed = by_part.flat_map(plans => plans.filter(plan => plan.work() <= most_work))

  expect allowed.map(plan => plan.outcome(board)).has(outcome_of(preview))

  followed = allowed.filter(plan => plan.outcome(board) == outcome_of(preview))
  joining = Preview(board, preview.run, preview.network, preview.is_one_way, is_joining: true)
  expect followed
    .map(plan => plan.joined(board, request, preview.run).outcome(board))
    .has(outcome_of(joining))
}

test "a preview is one of the best plans, in any direction and around a corner" (seed: u32) {
  var rng = random.new(seed)
  var board = Board(size, size, crowded_catalog(edit rng))
  run = long_run(edit rng)
  for _ in 0..12 {
    cell = pick(edit rng, run.stops()).cell
    disturb(edit rng, edit board, cell)
    preview = Preview(board, run, pick(edit rng, networks), is_one_way: rng.below(4) == 0)
    check_preview(board, preview)
    if preview.can_build() and rng.below(3) == 0 { _ = preview.commit(edit board) }
  }
}

test "among open ends, a preview joins those that the notes say" (seed: u32) {
  var rng = random.new(seed)
  var board = busy_board(edit rng)
  for _ in 0..10 {
    run = random_run(edit rng)
    network = pick(edit rng, networks)
    scatter_beside(edit rng, edit board, run, network)
    check_preview(board, Preview(board, run, network, is_one_way: rng.below(4) == 0))
  }
}

test "a click lays the piece that the notes say, whatever is around it" (seed: u32) {
  var rng = random.new(seed)
  var board = busy_board(edit rng)
  for _ in 0..20 {
    cell = random_cell(edit rng)
    board.clear(cell)
    click = Run { start: cell, end: cell }
    check_preview(board, Preview(board, click, pick(edit rng, networks), rng.below(2) == 0))
  }
}

test "among overlapping crossings, a drag follows those that leave the least to do" (seed: u32) {
  var rng = random.new(seed)
  line = long_run(edit rng)
  board = board_of_crossings(edit rng, line)
  for start in line.stops() {
    for end in line.stops() {
      check_preview(board, Preview(board, Run { ..line, start: start.cell, end: end.cell }, "road"))
    }
  }
}

test "among woven crossings, a drag is read in the way that leaves the least to do" (seed: u32) {
  var rng = random.new(seed)
  board = woven_row(edit rng)
  is_one_way = rng.below(2) == 0
  for from in 0..board.width {
    for to in 0..board.width {
      run = Run { start: Cell { x: from, y: 0 }, end: Cell { x: to, y: 0 } }
      check_preview(board, Preview(board, run, "road", is_one_way))
    }
  }
}

test "a preview is a best plan on every short row of crossings, water and bare ground" {
  straight = Piece { name: "straight", network: "road", price: 1, west: :two_way, east: :two_way }
  ramps = ["bridge", "viaduct"].flat_map(kind => {
    [Side.east, :west].map(side => Piece { ..straight, span: Span { kind, reach: 3, side } })
  })

  marks = ramps.size + 2
  for row in 0..marks.pow(6) {
    var board = Board(6, 1, ramps + [straight])
    for x in 0..6 {
      mark = row / marks.pow(x) % marks
      if ramps.get(mark) is some(ramp) { board.place(Cell { x, y: 0 }, ramp) }
      if mark == ramps.size { board.obstruct(Cell { x, y: 0 }) }
    }

    run = Run { start: Cell { x: 1, y: 0 }, end: Cell { x: 4, y: 0 } }
    check_preview(board, Preview(board, run, "road"))
  }
}
