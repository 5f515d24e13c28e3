# track

Turns a drag across a tile grid into a run of roads, pipes or belts. You supply a catalog of pieces. It picks the straights, corners, junctions and crossings, and gives you ghosts to draw, a price, and the cells that prevent building. A drag can also take a line up again, for a refund.

    .......~~.......        ....╷..~~.......
    .D.....~~.......        .D──┼─╞~~╡──┐...
    ........~~......   →    ....│...~~..│...
    ........~~...##.        →→→▷│▶→▷~~▶→│##.
    .........~~..##.        .╶──┘....~~.│##.

## Using it

Add the package with `stet add PATH/TO/THIS/FOLDER games/track`.

```stet
import games/track { Board, Cell, Drag, Piece, Point, Preview, Removal, Run, Span }

fn main() {
  // List each piece once, by the sides that it connects. `rotations` adds its other facings.
  straight = Piece { name: "straight", network: "road", price: 10, west: :two_way, east: :two_way }
  designs = [
    straight,
    Piece { ..straight, name: "corner", price: 12, west: :closed, south: :two_way },
    Piece { ..straight, name: "tee", price: 18, south: :two_way },
    Piece { ..straight, name: "ramp", price: 40, span: Span { kind: "bridge", reach: 4, side: :east } },
  ]

  var board = Board(20, 20, designs.flat_map(piece => piece.rotations()))
  board.obstruct(Cell { x: 2, y: 0 })

  // The button goes down, and the pointer moves right and then down.
  var drag = Drag(Point { x: 16, y: 16 }, tile_size: 32)
  drag.move_to(Point { x: 50, y: 18 })
  drag.move_to(Point { x: 140, y: 50 })

  // After each move, make a preview and draw it.
  preview = Preview(board, drag.run(), "road")
  for cell, ghost in preview.ghosts {
    Console.print("({cell.x}, {cell.y}) {ghost.piece.name}, turned {ghost.piece.turns}")
  }

  for cell, blocker in preview.blockers { Console.print("({cell.x}, {cell.y}) {blocker.message}") }

  // The button comes up.
  var money = 500
  if preview.can_build() and preview.price <= money { money -= preview.commit(edit board) }
  Console.print("{money} left")

  // A drag with the bulldozer is previewed and committed in the same way.
  removal = Removal(board, Run { start: Cell { x: 0, y: 0 }, end: Cell { x: 1, y: 0 } }, "road")
  for cell, change in removal.changes {
    Console.print("({cell.x}, {cell.y}) {change.leaves?.name else "emptied"}, {change.refund} back")
  }

  if removal.can_remove() { money += removal.commit(edit board) }
  Console.print("{money} left")
}
```

That lays a straight, two ramps, a corner and another straight, and leaves 388. The removal takes up the first straight and the first ramp. The far ramp goes too, and its cell is emptied, since this catalog has no dead end. That makes 478.

demo/main.stet plays the drags in the picture, and demo/sample.stet has a fuller catalog, with belts. With that catalog, removing the road from west to east here refunds 51, and keeps the one that crosses it:

    ..╷..       ..╷..
    ╶─┼─╴   →   ..│..
    ..╵..       ..╵..

A run normally joins only what it goes through, and the open ends that face its own ends on bare ground. With `Preview(board, run, "road", is_joining: true)`, it also joins the open ends that it passes, such as depots, side streets and feeder belts. Here a street is dragged from north to south, for 46 with joining off and 69 with it on:

    before   off   on
    ...      .╷.   .╷.
    D..      D│.   D┤.
    ...      .│.   .│.
    D.╴      D│╴   D┼╴
    ...      .╵.   .╵.

Each cell on the ground joins as many as the catalog and the flows allow, and a piece that's already there is upgraded for the difference in price. Fixed pieces and the ends of crossings are treated as they are with joining off, and the route and the blockers are the same. A run that's already complete is still free, so it joins nothing.

| Name | What it's for |
|-|-|
| `Piece` | Each side is `:closed`, `:two_way`, `:inlet` or `:outlet`. Only pieces of one `network` connect. A `span` makes the piece one end of a bridge or tunnel. The span's side has to be open, and one-way pieces need an entrance and an exit. Mark a station or a machine `is_fixed`, so that runs join it but never lay or replace it. |
| `Board` | `place`, `obstruct` and `clear` set cells directly, as when a level is loaded, and may cut lines. An obstacle is `:spannable` or `:solid`. `piece_at`, `obstacle_at` and `occupied_cells` read cells. `connection(cell, side)` says where a side leads, and `partner(cell)` finds a crossing's other end. |
| `Drag` | `move_to` follows the pointer, `flip` moves the corner to the other side, and `run` returns the run. The first clear movement decides the bend, and going back to the starting cell undecides it. Without a `tile_size`, points are cells. |
| `Run` | A start, an end and a bend, which you can also write yourself. North is toward smaller y. |
| `Preview` | Has `ghosts`, `price` and `blockers`. If a network has both one-way and two-way pieces, pass `is_one_way: true` to lay the one-way ones. Pass `is_joining: true` to join the open ends that the run passes. |
| `preview.commit` | Lays the whole run and returns its price, or changes nothing. It fails with `:blocked`, or with `:stale` if the run would now be previewed differently. It goes by the preview's own settings. |
| `Removal` | Previews taking up the line that a run follows, whichever way it flows. Has `changes`, `refund` and `blockers`. Each `Change` has the piece that it `removes`, any that it `leaves`, and its `refund`. A change or a blocker can be off the run, at a crossing's far end. |
| `removal.commit` | Makes all the changes and returns the refund, or changes nothing. It fails with a `RemovalError`, which is `:blocked` or `:stale` as in laying. |

NOTES.md says how a piece is chosen when several would do, and what a removal leaves. Two limits follow from that:

- An upgrade doesn't keep a dearer grade of piece. A street that's dragged across a paved road gets the cheapest crossroads, paved or not, and nothing is refunded.
- A two-way drag that passes a one-way piece leads only one way. The piece is left alone if it goes the drag's way, and nothing in the preview says so.

A preview's time grows with the run's length and the size of the catalog, but not with the board's size or a crossing's reach. In bench/main.stet, a run of 8,191 cells over 1,024 rivers, on a board with a million pieces, takes about 10 ms, with joining on or off. The same holds for a removal's preview, which takes about 3 ms there. Committing one also takes longer the more ends of one kind share a row or a column: about a second to take up 100,000 of them. Committing a westward run with very many crossings is slow too, since its time grows with the square of their number.

## What's proved

These hold for every catalog, board and run, in any call that returns.

**Laying,** with joining on or off

- A commit never breaks a connection or changes its flow, on the ground or across a span. src/spec/connections.stet defines a connection, and `connection` and `partner` find exactly those.
- A two-way run never meets a two-way opening with a new one-way side, on the ground or across a span. A one-way side that an upgrade keeps isn't new. A run is two-way unless it's asked not to be, or its network has no two-way pieces to lay. src/spec/two_way.stet defines this.
- A run lays only catalog pieces of its own network, and only on its own cells. It never builds off the board, or on an obstacle, a fixed piece or another network's piece.
- A commit lays exactly the preview's ghosts, changes no other cell, and returns the preview's price, which is the total of the ghosts' prices.
- An up-to-date preview with no blockers is always built. A commit that's refused changes nothing.
- A committed run is complete: its network's pieces lead along it from end to end, in the direction of the drag. It may not lead back, even if the run is two-way. The drag may also start or stop partway along a crossing that it goes through, on a cell with no piece of the network. src/spec/complete.stet defines this.
- A run that's already complete has no ghosts, no blockers and no price, however its crossings overlap and whatever they pass. So repeating a committed drag is free. A drag that stays between a crossing's two ends doesn't count as complete, and builds on the ground.
- A run's stops are the cells of its two legs, in order.
- Every blocker is on the run. A blocked cell's reason is `off_board`, `obstacle` or `other_network` exactly when that's true of the cell. An end that's off the board is always blocked.
- A drag's run goes from the cell that was pressed to the one under the pointer. A bend that's decided stays while the pointer is out of the starting cell, coming back undecides it, and a flip always changes it. While the pointer is in the starting cell and the bend is undecided, it's horizontal first, so one flip there gives vertical first.

**Joining**

- Joining changes no piece that's off the run. The blockers are exactly those of the same run with joining off, so it never blocks a run that could be built without it.
- The same crossings are laid as with joining off.
- Joining gives a cell a different piece only if that piece connects to a new neighbor. The proof would accept the run's own next cell as that neighbor. So it's only tested that the piece joins an open end, and that a run joins all that it can.

**Removing**

- A line that only crosses the drag still runs through that cell, with the same flow. That's a line which comes in and goes out by sides that the run doesn't use. There are two exceptions. A click empties its cell. And if the line's next piece is the end of a crossing that leads back onto the run, that piece may be taken up. src/spec/crossers.stet defines this.
- A removal never connects two pieces that weren't connected.
- A commit makes exactly the preview's changes, changes no other cell, and returns the preview's refund. That's the total of the cells' refunds, each of which is the old piece's price less the new one's.
- Only the network's pieces change, and never a fixed one. Each is on the run, or is the far end of a crossing whose near end is taken.
- A piece that's left in place of another is from the catalog, isn't fixed, and costs no more. It has no new openings, and stays open wherever the old one was connected, except on the sides that are taken up.
- A removal does take up its line. Of the network's pieces that aren't fixed, a click removes the one in its cell. A drag closes each one's openings along the run, unless the piece stays whole for a line that crosses there. The cells between a crossing's ends are left out of this, if the crossing is the network's and has an end on the run.
- Just two things block a removal, and they always do. One is an end of the run that's off the board, and then there are no changes. The other is taking a crossing's end from between two others, which would then pair up.
- An up-to-date preview with no blockers is always carried out. A commit that's refused changes nothing.

**Money**

- Laying adds no more to the prices of the board's pieces than it charges, and a removal refunds exactly what it takes from them. So no mix of the two raises a player's money plus the prices of the pieces on the board. A piece that was put down for free with `place` is still refunded in full, unless it's fixed.

## What's only tested

For a run that isn't complete yet, the proofs don't say that it gets the best pieces, that it uses what's there, or that it's built whenever it could be. The first three items below check that on random catalogs and boards, against a plain version of NOTES.md that makes its own choices.

- Which piece a cell gets when several would do, whether it's blocked, and whether that's for `wrong_way`, `crossing` or `no_piece` (tests/piece_model.tests).
- The route is a best one, compared with trying every route in any direction and around a corner, and no new span passes a solid obstacle (tests/laying_model.tests).
- Which crossing an incomplete run follows when it starts or stops along several, and when it means the ground below instead (tests/laying_model.tests).
- If ground pieces and the crossings that are already there can connect a drag's first cell to its last, it isn't blocked and gets no new crossing (tests/woven.tests).
- A click gets a one-way or a two-way piece, as it was asked, whenever the catalog has one (tests/one_way.tests).
- Repeating a drag after some of its ground pieces were cleared lays just those again (tests/repairs.tests).
- With joining on, which open ends each cell joins and by which piece, and that the cells along a span are left alone. tests/laying_model.tests checks whole previews against the plain version.
- With joining off, a run joins nothing that it only passes. It bends a line's loose tip, wherever on the line it began, and keeps every other opening in its middle (tests/laying_rules.tests and tests/tip_rules.tests).
- Which movement decides a drag's bend. One move is proved to follow the rule, but the point that it's measured from is only tested, on random paths. That a flip outlasts movement inside the starting cell is only tested too, by one example (src/drag.tests).
- Which piece a removal leaves when several would do, and that it leaves one whenever one would. Which cells it ignores along a crossing, that it leaves alone a piece with no opening along the run, and that a crossing's far end does lose its span. tests/removal_model.tests checks whole previews against a plain version of NOTES.md.
- A removal takes up the same pieces, for the same refund, from either end of its cells (tests/removal_rules.tests).
- The small helpers that the claims share with the code are right, such as those that read a cell or a piece's side. tests/laying_rules.tests and tests/removal_rules.tests check the main rules again, with a separate model of connections.
- A preview, of laying or removing, stays quick on a long run, a vast board and with any reach (tests/speed.tests).
- A piece's rotations, and what `obstruct` does.

Some indexes and sums are checked at run time, and `Cell.toward` panics if a coordinate leaves the range of an Int.
