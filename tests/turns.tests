// Random games, played a drag at a time, for the tests that check a rule of every drag.

import random
import track { Blocker, Board, Cell, Piece, Preview }
import ./generators {
  busy_board, disturb, networks, pick, random_catalog, random_cell, random_run, scatter_beside,
  size,
}

// A drag's preview, and the board before and after it. It was committed unless it was blocked.
pub data Turn { before: Board, preview: Preview, after: Board }

fn play(edit board: Board, take preview: Preview) -> Turn {
  before = copy board
  if preview.can_build() { expect preview.commit(edit board) == preview.price }
  Turn { before, preview, after: board }
}

// A slow test gets few seeds, so each one plays several games of each kind.
pub fn random_turns(seed: u32) -> List<Turn> {
  var rng = random.new(seed), turns = List<Turn>()
  for _ in 0..2 { turns.append(scattered_turns(edit rng)) }
  for _ in 0..4 { turns.append(repeated_turns(edit rng)) }
  for _ in 0..2 { turns.append(joining_turns(edit rng)) }
  turns
}

// Drags all over a board.
fn scattered_turns(edit rng: random.Rng) -> List<Turn> {
  var board = Board(size, size, random_catalog(edit rng)), turns = List<Turn>()
  for _ in 0..30 {
    cell = random_cell(edit rng)
    disturb(edit rng, edit board, cell)
    preview = Preview(board, random_run(edit rng), pick(edit rng, networks), rng.below(4) == 0)
    turns.push(play(edit board, preview))
  }

  turns
}

// One drag, which is repeated as the cells along it change.
fn repeated_turns(edit rng: random.Rng) -> List<Turn> {
  var board = Board(size, size, random_catalog(edit rng)), turns = List<Turn>()
  run = random_run(edit rng)
  network = pick(edit rng, networks)
  for _ in 0..30 {
    cell = pick(edit rng, run.stops()).cell
    disturb(edit rng, edit board, cell)
    preview = Preview(board, run, network)
    turns.push(play(edit board, preview))
  }

  turns
}

// Drags past open ends, with joining on.
pub fn joining_turns(edit rng: random.Rng) -> List<Turn> {
  var board = busy_board(edit rng), turns = List<Turn>()
  for _ in 0..15 {
    run = random_run(edit rng)
    network = pick(edit rng, networks)
    is_one_way = rng.below(4) == 0
    scatter_beside(edit rng, edit board, run, network)
    preview = Preview(board, run, network, is_one_way, is_joining: true)
    turns.push(play(edit board, preview))
  }

  turns
}

// What a preview would lay and charge, and what blocks it.
pub fn outcome(preview: Preview) -> (List<(Cell, Piece, Int)>, Map<Cell, Blocker>) {
  (preview.ghosts.map((cell, ghost) => (cell, ghost.piece, Int(ghost.price))), preview.blockers)
}
