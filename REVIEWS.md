# Reviews

## 2027-01-09, at 6480ab5

**Tried,** from a caller that isn't committed: catalogs that mix one-way and two-way pieces, clicks, joining, lone and overlapping ramps, the gaps that README.md and NOTES.md name, an empty board and catalog, the largest board, reach, price and pointer, 300 kinds of crossing, a run over 400,000 rivers, README.md's example and the benchmark. I also made 300,000 random drags with the sample's catalog, and compared each with the same one turned a quarter, reversed and repeated, and some with their own removal. Those showed only question 1 below.

Both bugs need a network that has one-way and two-way pieces, which README.md allows. Cells are (x, y), and pictures and prices are those of demo/sample.stet.

### Bugs

**1. A click ignores `is_one_way`, so mending a two-way road can make it one-way.**
- Input: the sample's catalog, plus the rotations of `Piece { name: "one-way", network: "road", price: 6, west: :inlet, east: :outlet }`. On `╶─.─╴`, click the gap: road from (2, 0) to (2, 0), with `is_one_way` left false.
- Right answer: the two-way straight, for 10, which is what a drag from (1, 0) to (3, 0) lays. README.md says that one-way pieces are laid when `is_one_way: true` is passed. NOTES.md says that the sides that a two-way run opens are two-way, and that a click's piece is chosen in the same way.
- What it did: it laid the one-way piece, facing east, for 6, with no blocker. After that commit, a drag from (0, 0) to (4, 0) is complete and changes nothing, and one from (4, 0) to (0, 0) is blocked as `wrong_way` at (2, 0). So no drag mends it until the piece is removed.
- It goes wrong the other way too. Price the one-way piece at 14, put it at x = 0, 1, 3 and 4, and click (2, 0) with `is_one_way: true`. That lays the two-way straight, though a one-way run "uses two-way sides only if it has to".

**2. A two-way run joins a two-way open end by a one-way side, though the catalog has a two-way piece for it.**
- Input: the sample's catalog, plus the rotations of a slip road, `Piece { name: "slip", network: "road", price: 14, west: :two_way, east: :two_way, south: :outlet }`. On the rows `...`, `D..` and `...`, lay road from (1, 0) to (1, 2), with `is_joining: true` and `is_one_way` left false.
- Right answer: the tee `┤` at (1, 1), for 34 in all. NOTES.md says that the sides that a two-way run opens are two-way, and the depot's opening is two-way.
- What it did: it laid the slip road there, with an outlet to the west, for 30 in all. Traffic can enter the depot and can't leave. A drag from the depot to (1, 2) is then blocked as `wrong_way` at (1, 1).
- A run's end does the same with joining off. Add the rotations of `Piece { name: "link", network: "road", price: 8, west: :inlet, east: :two_way }` to the sample's catalog, and on `╶─...` lay road from (2, 0) to (4, 0). It lays the link at (2, 0) and not the straight, so the longer road can only be driven east.

### For the owner to decide

Each of these follows a rule in NOTES.md or a gap that README.md names, but could hurt a player.

1. **Should a removal that starts partway along a bridge take the road below too?** On `╶╞~╶╴╡╴`, removing road from (2, 0) to (6, 0) takes the bridge and the separate road under it, for 96. From (6, 0) to (2, 0), it takes just the bridge, for 80.
2. **Should a drag between a bridge's ends be free?** On `╶╞...╡╴`, road from (2, 0) to (4, 0) builds a second road under the bridge, for 26. SPEC.md says that dragging over a complete run costs nothing. And if a road passes under the bridge at (3, 0), a drag along the bridge that stops there is blocked as `crossing`.
3. **Should a one-way run prefer a one-way crossing?** With one-way streets, and one-way tunnel ends at 50 each, a one-way road across `..~..` gets the sample's two-way ramps, at 40 each. NOTES.md says both that the cheapest route wins and that a one-way run uses two-way sides only if it has to.
4. **Should a two-way drag say when it passes a one-way piece?** With an eastward one-way straight in the middle of five bare cells, a two-way road dragged east is built for 36, with no blocker. It can't be driven west.
5. **Should joining work on a finished street?** This is NOTES.md's first open question. With `.╷.` above `╶─╴`, a joining drag along the street joins nothing, so the player still needs a drag for each depot.
6. **Is rule 7 meant to have an exception?** Take the rows `.│..`, `─┼─┐` and `....`, with a bridge from (1, 2) to (3, 2) whose ramps both open to the north, and no dead end in the catalog. Removing road from (0, 1) to (3, 2) empties both ramps, so the road that crosses at (1, 1) now stops there. README.md names this gap, but NOTES.md says that the rule always holds.

Also noticed: committing a laid run takes time that grows with the square of its crossings, if it goes west. Over 400,000 rivers it took 30 s, against 1.6 s going east. No player's drag is that long. README.md says this only of removals.

## 2027-01-09, at 293840f

The code is the same as in the review above, so its two bugs and six questions are still open.

**Tried,** from a caller that isn't committed: networks with two kinds of crossing in one row, two grades of road, pipes with no dead end or crossroads, duplicate pieces, names that aren't ASCII, previews committed after another player's change, flips, drags against a belt and through a depot, a catalog of 6,300 pieces, and the demo. I also made a million random drags and removals. I split each blocked drag in two to see whether it could be built, and cleared each ground piece of each finished line to see whether repeating its drag mends it. The 500,000 repairs with the sample's catalog were all right. A second kind of crossing showed the bug below.

### Bug

**A drag that passes one crossing's end on another crossing's span is blocked, or builds the wrong line.** It happens where the drag starts or stops on bare ground between the ends of the crossing that it only passes, as with two grades of tunnel woven in one row.

The catalog is the sample's, plus a long tunnel for belts. Its entrance `[` is `Piece { name: "long down", network: "belt", price: 9, west: :inlet, east: :outlet, span: Span { kind: "long tunnel", reach: 6, side: :east } }`, and its exit `]` is the same with the span reversed. Both have their rotations. The boards are set with `place`.

- Input: on `→[.▷]→▶`, belt from (0, 0) to (5, 0) is complete, by the long tunnel. Remove the belts at (0, 0) and (5, 0) by clicks, which leaves `.[.▷].▶`, and repeat the drag.
- Right answer: those two belts again, for 2. README.md says that repeating a drag after some of its ground pieces were cleared lays just those. NOTES.md says that a run always uses a crossing that's already there, unless that leaves more blockers or needs more new spans. Its rule about stopping partway along a crossing is for a drag that goes through one of that crossing's ends, and this line passes under `▷`.
- What it did: it built a new short tunnel, `▷[▶▷].▶`, for 10, with no blocker. The belt now feeds the other line, and comes out at (6, 0). (5, 0) is still bare, and the same drag is now complete, so repeating it mends nothing.
- With no room for a new tunnel, it's blocked. On `→[▷].▶`, belt from (0, 0) to (4, 0) should lay one belt at (4, 0), for 1. It has no ghosts, and is blocked as `crossing` at (1, 0), with joining on or off. Yet a drag from (3, 0) to (4, 0) lays that belt, and then the first drag is complete.
- A drag's start does the same. On `▷.[▶]→`, belt from (1, 0) to (5, 0) should lay one belt at (1, 0), and is blocked as `crossing` at (4, 0).
- Drags alone can get there, and so can roads. Add a copy of the sample's ramp with the kind "viaduct", a reach of 6 and a price of 60. On `....~.~.....`, lay road from (1, 0) to (10, 0), click (5, 0), and lay road from (0, 0) to (5, 0). Remove (1, 0) by a click, and repeat the first drag. It should lay one dead end, for 8. It's blocked as `obstacle` at (6, 0) and `crossing` at (7, 0), though its own bridge still spans that water.

The tests pass with this bug. tests/repairs.tests never has a second line in the run's row, and the plain version in tests/plans.tests shortens the run in the same way as the package.

### For the owner to decide

1. **Should a belt that's dragged backward, a cell past each end, be blocked?** On `.→→→.`, belt from (4, 0) to (0, 0) builds a tunnel under the old belt, `◀→→→◁`, for 10. That's the route with the fewest blockers, but NOTES.md also says that a belt laid over backward is blocked as `wrong_way`.
2. **Should an upgrade keep a piece's grade?** Add a paved copy of each road piece to the sample's catalog, at five times the price. A street dragged across a paved straight, worth 50, swaps it for the plain crossroads, worth 25, and refunds nothing. Removing the street then leaves a plain straight. The cheapest piece wins, as NOTES.md says, so no drag can put the paved one back.
3. **Should a flip in the starting cell depend on a pixel of jitter?** With tiles of 32, press at (16, 16), move to (17, 16), flip, and drag east: the run goes vertically first. Move to (16, 17) instead, and it goes horizontally first. The player sees the same one-cell preview before both flips.

Also noticed: `place` slows with the catalog's size. Loading a million pieces from the end of a catalog of 6,300 took 7 s. A preview of 2,000 cells with that catalog took 70 ms.
