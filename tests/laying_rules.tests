// Checks what must always hold of laying, on random catalogs, boards and drags.

import random
import track { Board, Cell, Piece, Preview, Run, Side, Span }
import ./generators { pick, size }
import ./links { Link, destination, is_complete, links }
import ./turns { Turn, joining_turns, outcome, random_turns }

fn built_turns(seed: u32) -> List<Turn> {
  random_turns(seed).filter(turn => turn.preview.can_build())
}

test "laying never breaks a connection" (seed: u32) {
  for turn in built_turns(seed) { expect links(turn.after).has_all(links(turn.before)) }
}

fn check_matches(preview: Preview, before: Board, after: Board) {
  var price = 0
  for at in 0..size * size {
    cell = Cell { x: at % size, y: at / size }
    expect after.obstacle_at(cell) == before.obstacle_at(cell)
    ghost = preview.ghosts.get(cell) else {
      expect after.piece_at(cell) == before.piece_at(cell)
      continue
    }

    expect after.piece_at(cell) == ghost.piece and ghost.replaces == before.piece_at(cell)
    expect before.catalog.has(ghost.piece) and not ghost.piece.is_fixed
    expect preview.run.stops().any(stop => stop.cell == cell)
    if ghost.replaces is some(gone) { expect gone.network == preview.network and not gone.is_fixed }
    price += max(ghost.piece.price - (ghost.replaces?.price else 0), 0)
  }

  expect preview.price == price
}

test "a commit lays just its preview's catalog pieces, at its price, or changes nothing" (
  seed: u32,
) {
  for Turn { before, preview, after } in random_turns(seed) {
    if preview.can_build() {
      check_matches(preview, before, after)
    } else {
      var board = copy before
      expect preview.commit(edit board) fails :blocked
      expect board == before
    }
  }
}

fn is_free(preview: Preview) -> Bool {
  preview.can_build() and preview.ghosts.is_empty() and preview.price == 0
}

test "a run that's already complete changes nothing and costs nothing" (seed: u32) {
  for Turn { before, preview, .. } in random_turns(seed) {
    if is_complete(before, preview.network, preview.run) { expect is_free(preview) }
  }
}

test "a drag that was just built is free, and so is any part of it that's complete" (seed: u32) {
  for Turn { preview, after, .. } in built_turns(seed) {
    Preview { run, network, is_one_way, is_joining, .. } = preview
    for stop in run.stops() {
      for part in [Run { ..run, end: stop.cell }, Run { ..run, start: stop.cell }] {
        if part != run and not is_complete(after, network, part) { continue }
        expect is_free(Preview(after, part, network, is_one_way, is_joining))
      }
    }
  }
}

test "a complete run is free, however the crossings along it overlap" (seed: u32) {
  var rng = random.new(seed)
  straight = Piece { name: "straight", network: "road", price: 1, west: :two_way, east: :two_way }
  ramps = ["bridge", "tunnel", "viaduct"].map(kind => {
    Piece { ..straight, name: "ramp", span: Span { kind, reach: size, side: :east } }
  })

  // One cell of a row stays bare, and the rest get pairs of ramps or of straights.
  pairs = ramps.map(ramp => [ramp, ramp.rotations()[2]]) + [[straight, straight]]
  var board = Board(size, 1, pairs.flat_map(pair => copy pair[..]))
  var cells = List.filled_by(size, x => Cell { x, y: 0 })
  rng.shuffle(edit cells)
  for two in cells[1..].chunks(2) {
    pair = pick(edit rng, pairs)
    for at, cell in two.sorted_by(each => each.x) { board.place(cell, pair[at]) }
  }

  for start in cells {
    for end in cells {
      if is_complete(board, "road", Run { start, end }) {
        preview = Preview(board, Run { start, end }, "road")
        expect preview.can_build() and preview.ghosts.is_empty()
      }
    }
  }
}

test "a run that's paid for is connected from end to end" (seed: u32) {
  for Turn { preview, after, .. } in built_turns(seed) {
    expect is_complete(after, preview.network, preview.run)
  }
}

// A run may join only the cells that it goes through, and whatever faces its ends. With joining
// on, it may also join a neighbor of any of those cells.
fn was_asked_for(preview: Preview, link: Link) -> Bool {
  run = preview.run
  cells = run.stops().map(stop => stop.cell)
  ends = [link.from, link.to]
  if preview.is_joining and link.cells().size == 2 and ends.any(end => cells.has(end)) {
    return true
  }

  cells.has(link.from) and cells.has(link.to) or ends.has(run.start) or ends.has(run.end)
}

test "a run makes no connection that wasn't asked for" (seed: u32) {
  for Turn { before, preview, after } in built_turns(seed) {
    for link in links(after).difference(links(before)) { expect was_asked_for(preview, link) }
  }
}

// Joining keeps a run's blockers and crossings, and the links that it would have made anyway.
fn check_joining_only_adds(board: Board, run: Run, network: Str, is_one_way: Bool) {
  off = Preview(board, run, network, is_one_way)
  on = Preview(board, run, network, is_one_way, is_joining: true)
  expect on.blockers == off.blockers
  expect on.ghosts.filter((_, ghost) => ghost.piece.span is not none)
    == off.ghosts.filter((_, ghost) => ghost.piece.span is not none)

  if not off.can_build() { return }
  var with_off = copy board, with_on = copy board
  _ = off.commit(edit with_off)
  _ = on.commit(edit with_on)

  // A one-way run may lose a way back along itself, if the piece that joins is one-way there.
  cells = run.stops().map(stop => stop.cell)
  for lost in links(with_off).difference(links(with_on)) {
    expect is_one_way and cells.find(lost.to) is some(at) and cells.get(at + 1) == lost.from
  }

  expect (links(with_on) == links(with_off)) == (outcome(on) == outcome(off))
}

test "joining keeps a run's blockers and crossings, and only adds connections" (seed: u32) {
  var rng = random.new(seed)
  for Turn { before, preview, .. } in joining_turns(edit rng) {
    check_joining_only_adds(before, preview.run, preview.network, preview.is_one_way)
  }
}

// Where a two-way run opens a side that meets a two-way opening, traffic can go both ways.
fn check_two_way_stays_so(preview: Preview, before: Board, after: Board) {
  has_two_way = before.catalog.any(piece => {
    piece.network == preview.network
      and not piece.is_fixed
      and Side.all.any(side => piece.opening(side) == :two_way)
  })

  if preview.is_one_way or not has_two_way { return }
  for from in after.occupied_cells() {
    for side in Side.all {
      to = destination(after, from, side) else continue
      if destination(after, to, side.opposite()) == from { continue }
      ends = [(from, side), (to, side.opposite())]
      if ends.all(((cell, facing)) => after.piece_at(cell)?.opening(facing) != :two_way) {
        continue
      }

      for (cell, facing) in ends {
        opening = after.piece_at(cell)?.opening(facing)
        expect opening == :two_way or opening == before.piece_at(cell)?.opening(facing)
      }
    }
  }
}

test "a two-way run never meets a two-way opening with a new one-way side" (seed: u32) {
  for turn in built_turns(seed) {
    check_two_way_stays_so(turn.preview, turn.before, turn.after)
  }
}
