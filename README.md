# track

This package is for building games and schematic editors, in which a player lays a whole road, pipe or belt with one drag across a tile grid. You supply a catalog of pieces. The package picks the straights, corners, junctions and crossings, and gives you a preview with ghosts to draw, a price, and the cells that prevent building. A drag can also take a line up again, for a refund.

Laying never breaks a connection that's already there, the player gets exactly what the preview showed, and dragging over a finished line costs nothing.

    .......~~.......        ....╷..~~.......
    .D.....~~.......        .D──┼─╞~~╡──┐...
    ........~~......   →    ....│...~~..│...
    ........~~...##.        →→→▷│▶→▷~~▶→│##.
    .........~~..##.        .╶──┘....~~.│##.

To see the drags that build this picture, run `stet run demo/main.stet` in this folder. The demo's catalog of roads and belts is in demo/sample.stet.

## Laying and removing a run

Add the package with `stet add PATH/TO/THIS/FOLDER games/track`.

A run is the line of cells that a drag covers, which has at most one corner. To lay one, make a `Preview` after each move of the pointer, and commit it when the button comes up. To take one up, do the same with a `Removal`.

```stet
import games/track { Board, Cell, Drag, Piece, Point, Preview, Removal, Run, Span }

fn main() {
  // List each piece once, by the sides that it connects. `rotations` adds its other facings.
  straight = Piece { name: "straight", network: "road", price: 10, west: :two_way, east: :two_way }
  designs = [
    straight,
    Piece { ..straight, name: "corner", price: 12, west: :closed, south: :two_way },
    Piece { ..straight, name: "tee", price: 18, south: :two_way },
    Piece { ..straight, name: "ramp", price: 40, span: Span { kind: "bridge", reach: 4, side: :east } },
  ]

  var board = Board(20, 20, designs.flat_map(piece => piece.rotations()))
  board.obstruct(Cell { x: 2, y: 0 })

  // The button goes down, and the pointer moves right and then down.
  var drag = Drag(Point { x: 16, y: 16 }, tile_size: 32)
  drag.move_to(Point { x: 50, y: 18 })
  drag.move_to(Point { x: 140, y: 50 })

  // After each move, make a preview and draw it.
  preview = Preview(board, drag.run(), "road")
  for cell, ghost in preview.ghosts {
    Console.print("({cell.x}, {cell.y}) {ghost.piece.name}, turned {ghost.piece.turns}")
  }

  for cell, blocker in preview.blockers { Console.print("({cell.x}, {cell.y}) {blocker.message}") }

  // The button comes up.
  var money = 500
  if preview.can_build() and preview.price <= money { money -= preview.commit(edit board) }
  Console.print("{money} left")

  // A drag with the bulldozer is previewed and committed in the same way.
  removal = Removal(board, Run { start: Cell { x: 0, y: 0 }, end: Cell { x: 1, y: 0 } }, "road")
  for cell, change in removal.changes {
    Console.print("({cell.x}, {cell.y}) {change.leaves?.name else "emptied"}, {change.refund} back")
  }

  if removal.can_remove() { money += removal.commit(edit board) }
  Console.print("{money} left")
}
```

This program lays a straight, two ramps, a corner and another straight, and leaves 388. The removal takes up the first straight and the first ramp. The far ramp goes too, and its cell is emptied, since this catalog has no dead end. That makes 478.

A removal keeps the lines that only cross it. With the demo's catalog, removing the road from west to east here refunds 51:

    ..╷..       ..╷..
    ╶─┼─╴   →   ..│..
    ..╵..       ..╵..

### Joining

A run normally joins only what it goes through, and the open ends that face its own ends on bare ground. With `Preview(board, run, "road", is_joining: true)`, it also joins the open ends that it passes, such as depots, side streets and feeder belts. Here a street is dragged from north to south, for 46 with joining off and 69 with it on:

    before   off   on
    ...      .╷.   .╷.
    D..      D│.   D┤.
    ...      .│.   .│.
    D.╴      D│╴   D┼╴
    ...      .╵.   .╵.

Each cell on the ground joins as many as the catalog and the flows allow, and a piece that's already there is upgraded for the difference in price. Fixed pieces and the ends of crossings are treated as they are with joining off. A run that's already complete is still free, so it joins nothing.

### The types

| Name | What it's for |
|-|-|
| `Piece` | Each side of a piece is `:closed`, `:two_way`, `:inlet` or `:outlet`, and only pieces of one `network` connect. A `span` makes the piece one end of a crossing, such as a bridge or a tunnel. The span's side has to be open, and a one-way crossing needs an entrance and an exit. Mark a station or a machine `is_fixed`, so that runs join it but never lay or replace it. |
| `Board` | `place`, `obstruct` and `clear` set cells directly, as when a level is loaded, and may cut lines. An obstacle is `:spannable` or `:solid`. `piece_at`, `obstacle_at` and `occupied_cells` read cells. `connection(cell, side)` says where a side leads, and `partner(cell)` finds a crossing's other end. |
| `Drag` | `move_to` follows the pointer, `flip` moves the corner to the other side, and `run` returns the run. The first clear movement decides the bend, and going back to the starting cell undecides it. Without a `tile_size`, points are cells. |
| `Run` | A run has a start, an end and a bend, and you can write one yourself. North is toward smaller y. |
| `Preview` | A preview has `ghosts`, a `price` and `blockers`. Its run is two-way unless you pass `is_one_way: true`, or the network has no two-way pieces to lay, as with belts. It joins the open ends that it passes only if you pass `is_joining: true`. |
| `preview.commit` | This lays the whole run and returns its price, or else changes nothing. It fails with `:blocked`, or with `:stale` if the run would now be previewed differently. It goes by the preview's own settings. |
| `Removal` | A removal previews taking up the line that a run follows, whichever way that flows. It has `changes`, a `refund` and `blockers`. Each `Change` has the piece that it `removes`, any that it `leaves`, and its `refund`. A change or a blocker can be off the run, at a crossing's far end. |
| `removal.commit` | This makes all the changes and returns the refund, or else changes nothing. It fails with a `RemovalError`, which is `:blocked` or `:stale` as in laying. |

NOTES.md says how a piece is chosen when several would do, and what a removal leaves.

## Limits

An upgrade doesn't keep a dearer grade of piece. A street that's dragged across a paved road gets the cheapest crossroads, paved or not, and nothing is refunded.

A two-way drag that passes a one-way piece leads only one way. The piece is left alone if it goes the drag's way, and nothing in the preview says so.

## Speed

The time for a preview, of laying or of removing, grows with the run's length and the size of the catalog, but not with the board's size or a crossing's reach. The benchmark drags across 8,191 cells and 1,024 rivers, on a board with a million pieces. Its preview nearly always took from 11 to 27 ms, with joining on or off, and its removal's preview took about 3 ms. Times vary by machine, and from one run to the next. To measure your own, run `stet build bench/main.stet -o tmp/bench` and then `tmp/bench`.

Committing a westward run with very many crossings is slow, since its time grows with the square of their number. Laying 100,000 bridges took 6 seconds going west, against 2 going east, and laying 400,000 going west took 100 seconds. Committing a removal slows down in the same way going east, where taking up 100,000 bridges took 4 seconds.

## What's proved

These promises hold for every catalog, board and run, in any call that returns. The files in src/spec/ define their terms, such as a connection and a complete run.

**Laying,** with joining on or off

- A commit never breaks a connection or changes its flow, on the ground or across a span. `connection` and `partner` find exactly those connections.
- A commit lays exactly the preview's ghosts, changes no other cell, and returns the preview's price, which is the total of the ghosts' prices.
- An up-to-date preview with no blockers is always built. A commit that's refused changes nothing.
- A run lays only catalog pieces of its own network, and only on its own cells. It never builds off the board, or on an obstacle, a fixed piece or another network's piece.
- A committed run is complete, which means that its network's pieces lead along it from end to end, in the direction of the drag. It may not lead back, even if the run is two-way. A complete run may start or stop partway along a crossing that it goes through, on a cell with no piece of the network.
- A run that's already complete has no ghosts, no blockers and no price, so repeating a committed drag is free. That holds however its crossings overlap and whatever they pass. A drag that stays between a crossing's two ends isn't made complete by that crossing.
- A two-way run never meets a two-way opening with a new one-way side, on the ground or across a span. A one-way side that an upgrade keeps isn't new.
- Every blocker is on the run, and an end that's off the board is always blocked. A blocked cell's reason is `off_board`, `obstacle` or `other_network` exactly when that's true of the cell.

**Joining**

- Joining changes no piece that's off the run.
- The blockers and the crossings are exactly those of the same run with joining off, so joining never blocks a run that could be built without it.
- Joining gives a cell a different piece only if that piece connects to a new neighbor. The proof would accept the run's own next cell as that neighbor, so it's only tested that the piece joins an open end.

**Removing**

- A commit makes exactly the preview's changes, changes no other cell, and returns the preview's refund. That's the total of the cells' refunds, each of which is the old piece's price less the new one's.
- An up-to-date preview with no blockers is always carried out. A commit that's refused changes nothing.
- A removal never connects two pieces that weren't connected.
- A line that only crosses the drag still runs through that cell, with the same flow. That's a line which comes in and goes out by sides that the run doesn't use. There are two exceptions. A click empties its cell, and if the line's next piece is the end of a crossing that leads back onto the run, that piece may be taken up.
- A removal does take up its line. Of the network's pieces that aren't fixed, a click removes the one in its cell, and a drag closes each one's openings along the run. A piece may stay whole for a line that crosses there. The promise also leaves out the cells between a crossing's ends, if the crossing is the network's and has an end on the run.
- Only the network's pieces change, and never a fixed one. Each is on the run, or is the far end of a crossing whose near end is taken.
- A piece that's left in place of another is from the catalog, isn't fixed, and costs no more. It has no new openings, and stays open wherever the old one was connected, except on the sides that are taken up.
- Just two things block a removal, and they always do. If an end of the run is off the board, only such ends are blocked, and there are no changes. Otherwise it's blocked where it takes a crossing's end from between two others, which would then pair up.

**Money**

- No mix of laying and removing raises a player's money plus the prices of the pieces on the board. Laying adds no more to those prices than it charges, and a removal refunds exactly what it takes from them. A piece that was put down for free with `place` is still refunded in full, unless it's fixed.

**Drags**

- A drag's run goes from the cell that was pressed to the one under the pointer, and its stops are the cells of its two legs, in order.
- A bend that's decided stays while the pointer is out of the starting cell. Coming back undecides it, and a flip always changes it.
- While the pointer is in the starting cell and the bend is undecided, it's horizontal first, so one flip there gives vertical first.

Some indexes and sums are checked at run time, and `Cell.toward` panics if a coordinate leaves the range of an Int.

## What's only tested

For a run that isn't complete yet, the proofs don't say that it gets the best pieces, that it uses what's there, or that it's built whenever it could be. Nor do they say which piece a removal leaves. Slow, plain models of NOTES.md make those choices for themselves, and tests compare them with the package on random catalogs and boards.

- tests/piece_model.tests checks which piece a cell gets when several would do, whether it's blocked, and whether that's for `wrong_way`, `crossing` or `no_piece`.
- tests/laying_model.tests tries every route, in any direction and around a corner. It checks that the package takes a best one, and that no new span passes a solid obstacle. It also checks which crossing a run follows when it starts or stops along several, and when it means the ground below instead. With joining on, it checks which open ends each cell joins and by which piece, and that the cells along a span are left alone.
- tests/removal_model.tests checks which piece a removal leaves, and that it leaves one whenever one would do. It also checks which cells are ignored along a crossing, that a piece with no opening along the run is left alone, and that a crossing's far end does lose its span.

These rules are only tested too:

- If ground pieces and the crossings that are already there can connect a drag's first cell to its last, it isn't blocked and gets no new crossing (tests/woven.tests).
- A removal takes up the same pieces, for the same refund, from either end of its cells (tests/removal_rules.tests).
- With joining off, a run joins nothing that it only passes (tests/laying_rules.tests).
- A run bends a line's loose tip, wherever on the line it began, and keeps every other opening in its middle (tests/tip_rules.tests).
- A click gets a one-way or a two-way piece, as it was asked, whenever the catalog has one (tests/one_way.tests).
- Repeating a drag after some of its ground pieces were cleared lays just those again (tests/repairs.tests).
- A drag's first clear movement decides its bend. One move is proved to follow the rule, but the point that it's measured from is only tested, on random paths. Examples test what becomes of a flip when the pointer then moves inside the starting cell (src/drag.tests).
- A preview, of laying or removing, stays quick on a long run, on a vast board and with any reach (tests/speed.tests).
- A piece's rotations are its quarter turns (src/piece.tests), and `obstruct` puts an obstacle in place of whatever was there (src/board.tests).

The claims share a few small helpers with the code, such as those that read a cell or a piece's side, and those are only tested. So tests/laying_rules.tests and tests/removal_rules.tests check the main promises again, with a separate model of connections.
