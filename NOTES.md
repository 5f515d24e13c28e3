# Notes

## Open questions
- **What does an upgrade cost?** SPEC.md doesn't say. It costs the new piece's price less the old one's, and never less than nothing.
- **Is an opening that meets nothing a connection?** It's taken not to be. A connection is between two pieces.
- **Is a crossing always a pair?** It's taken to be. All of a piece's sides are joined to each other, so there's no one-cell piece in which two lines pass without meeting.
- **Is a drag along part of a bridge "already complete"?** Only if it goes through one of the bridge's ends. A drag between them is taken to mean the ground below, so it's charged for a second road there, or is blocked by the water. One that stops where another road passes under the bridge is blocked. Counting these as complete would make them free, but nobody could then lay a road along the ground under a bridge.
- **Is a belt complete when it's dragged backward?** It's taken not to be. The drag is blocked as `wrong_way`, and changes nothing.
- **Should a run always use a crossing that's already there?** It's taken to, unless that leaves more blockers or needs more new spans. So it keeps to an old bridge even where the water below has gone.

## Rules that must always hold
1. Laying a run never breaks a connection that I already had, on the ground or across a span.
2. Only pieces from my catalog are ever laid.
3. I get exactly the pieces that the preview showed, at the price that it showed, or else nothing changes.
4. Dragging over a run that's already complete changes nothing and costs nothing.
5. A run that I've paid for is connected from end to end, in the direction that I dragged.
6. Nothing is built on an obstacle, on another network's piece or off the board.

## Other rules

**Drags**
- A movement decides the bend once it has left the starting cell, is at least half a tile long, and isn't exactly diagonal. Until then the longer direction goes first, or the horizontal one in a tie.
- A flip decides the bend too, even before the pointer has left the starting cell. Once a decided drag has come back to that cell, each move inside it undecides the bend, and the next movement is measured from the last point there.
- If either end of a run is off the board, its preview has just those blockers, and no ghosts.
- A blocked cell gives the first reason that applies, of `obstacle`, `other_network`, `wrong_way`, `crossing` and `no_piece`.
- A blocked preview still has ghosts, and a price, for the cells that could be built.

**Choosing a piece**
- A piece that already carries the run is left alone, even a one-way piece under a two-way drag that goes its way.
- An upgrade keeps each opening of the old piece, with the same flow. So a run can't reverse a belt, or make a one-way street two-way.
- The exception is the loose tip of a line: a piece with exactly two openings that's neither fixed nor one end of a crossing. A run that carries on from there bends the tip, and doesn't make a junction, wherever on the line the drag began or ended. So a straight can become a corner, a corner a straight, and either one the end of a crossing.
- In the middle of a run, a tip's opening needn't be kept if it isn't connected, the run doesn't use it, and the run does use the other one.
- Where a run starts or ends, a tip's opening needn't be kept if it's the only one that isn't connected and can flow the run's way, and the run doesn't use it.
- The sides that a two-way run opens are two-way. A one-way run uses two-way sides only if it has to.
- A run's end on bare ground joins the open ends that face it, if the catalog has a piece for that. Nowhere else does a spare opening join anything, on the ground or across a span.
- After that, the piece with the fewest openings wins, then one whose unused openings, old or new, all point along the run, then the cheapest, and then the first in the catalog. So a tee can stand in for a missing corner.
- A click lays one piece, chosen in the same way.
- A price is from 0 to 4,294,967,295, so that a total fits in an Int.

**Crossings**
- A route has the fewest blockers, then the least distance in new spans, and then the lowest price. So a junction, or a crossing that's already there, is preferred to a new crossing, and a crossing is never used just to save money.
- A new span is straight, and passes anything but a solid obstacle or an end of its own kind in line with it. Spans of different kinds, or at right angles, don't get in each other's way.
- A connected pair stays connected if a solid obstacle is put between its ends, and a run can follow it.
- An end pairs with the nearest end of the same network, kind and reach in line with it, if that faces back. A lone end is paired again by a run that goes through it.
- A drag that goes through one end of a crossing, and starts or stops partway along it, counts that part as complete, unless that cell has a piece of the run's network. If several crossings overlap there, it follows the one that leaves the fewest blockers, and then the fewest pieces to lay. The same goes if it starts along one crossing and stops along another, and the first passes over the way onto the second.
