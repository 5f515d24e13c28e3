# Notes

## Open questions
None.

## Rules that must always hold
1. Laying a run never breaks a connection that I already had, on the ground or across a span.
2. Only pieces from my catalog are ever laid, or left by a removal.
3. I get exactly the changes that a preview showed, at the price or for the refund that it showed, or else nothing changes. That goes for laying and for removing.
4. Laying a run that's already complete changes nothing and costs nothing, even with joining on.
5. A run that I've paid for is connected from end to end, in the direction that I dragged.
6. Nothing is built on an obstacle, on another network's piece or off the board.
7. A line that only crosses a removal's drag still runs through that cell, with the same flow. A click isn't crossed: it empties its cell. And if the line's next piece is the end of a crossing that leads back onto the run, that piece may be taken up.
8. A removal never connects two pieces that weren't connected.
9. No mix of laying and removing makes money: my money plus the prices of all the pieces on the board never goes up.
10. Joining changes no piece that's off my run, and the route, its crossings and the blockers are those of the same run with joining off. So it never blocks a run that I could build without it, and a cell stays blocked even if a piece that joins would fit there.
11. A two-way run never meets a two-way opening with a new one-way side, at its ends or with joining on. If no piece has a two-way side for such an open end, it stays unjoined, and a cell where no other piece fits is blocked as `no_piece`. A one-way open end may be joined by either kind of side.
12. If ground pieces and the crossings that are already there can connect my drag's first cell to its last, it isn't blocked and gets no new crossing.
13. A removal takes up the same pieces, for the same refund, whichever end of its cells I drag from.

## Other rules
These are the ones that neither SPEC.md nor README.md gives.

**Connections**
- A connection is between two pieces. An opening that meets nothing isn't one.
- All of a piece's sides are joined to each other. So a crossing is always a pair, and there's no one-cell piece in which two lines pass without meeting.

**Drags**
- A movement decides the bend once it has left the starting cell, is at least half a tile long, and isn't exactly diagonal. Until then, outside that cell, the longer direction goes first, or the horizontal one in a tie.
- A flip decides the bend too, even before the pointer has left the starting cell. Once a decided drag has come back to that cell, each move inside it undecides the bend, and the next movement is measured from the last point there.
- A drag that stays between a crossing's ends means the ground below, in laying and in removing. So laying there is charged for a second road, or is blocked by the water, and a run that stops where another road passes under the bridge is blocked.

**Blockers**
- If either end of a run is off the board, its preview has just those blockers, and no ghosts.
- A blocked cell gives the first reason that applies, of `obstacle`, `other_network`, `wrong_way`, `crossing` and `no_piece`. It's `wrong_way` if its piece flows against the drag.
- A blocked preview still has ghosts, and a price, for the cells that could be built.
- If a removal would make a connected pair of two ends that weren't one, each end of their kind that it takes from between them is blocked as `crossing`, even if it's off the run. The preview still shows all of its changes and their refund, even in the blocked cells.

**Choosing a piece**
- A piece that already carries the run is left alone. Only joining upgrades it.
- An upgrade keeps each opening of the old piece, with the same flow. So a run can't reverse a belt, or make a one-way street two-way.
- The exception is the loose tip of a line: a piece with exactly two openings that's neither fixed nor one end of a crossing. A run that carries on from there bends the tip, and doesn't make a junction, wherever on the line the drag began or ended. So a straight can become a corner, a corner a straight, and either one the end of a crossing.
- In the middle of a run, a tip's opening needn't be kept if it isn't connected, the run doesn't use it, and the run does use the other one.
- Where a run starts or ends, a tip's opening needn't be kept if it's the only one that isn't connected and can flow the run's way, and the run doesn't use it.
- The sides that a two-way run opens along itself are two-way. A one-way run's piece has two-way sides along the run only if it has to, and never just to join an open end.
- A run's end on bare ground joins the open ends that face it, if the catalog has a piece for that. With joining off, nowhere else does a spare opening join anything, on the ground or across a span.
- Of the pieces that join the most, the one with the fewest openings wins, then one whose unused openings, old or new, all point along the run, then the cheapest, and then the first in the catalog. So a tee can stand in for a missing corner.
- A click lays one piece, chosen in the same way. A two-way click chooses among the pieces whose openings are all two-way, and a one-way click among those with no two-way opening. If there's no such piece to lay, it chooses among them all.
- An upgrade costs the new piece's price less the old one's, and never less than nothing.
- A price is from 0 to 4,294,967,295, so that a total fits in an Int.

**Joining**
- An open end is an opening of a piece of the run's network, fixed or not. It faces one of the run's cells from a side that the run doesn't use, isn't connected, and isn't a span's side.
- With joining on, each cell that the run passes on the ground joins the open ends that face it, by the same choice of piece as a run's end on bare ground.
- That goes for pieces that already carry the run too, as long as some part of the run isn't complete. Such an upgrade bends a loose tip, as any other does.
- A cell that can join none is treated as it is with joining off. So are the cells that the run passes on a span, and a crossing's end even if it has no partner.

**Crossings**
- Any run's route has the fewest blockers, then the least distance in new spans, and then the lowest price. So a junction, or a crossing that's already there, is preferred to a new crossing, and a crossing is never used just to save money.
- A run always uses a crossing that's already there, unless that leaves more blockers or needs more new spans. So it keeps to an old bridge even where the water below has gone.
- A new span is straight, and passes anything but a solid obstacle or an end of its own kind in line with it. Spans of different kinds, or at right angles, don't get in each other's way.
- A connected pair stays connected if a solid obstacle is put between its ends, and a run can follow it.
- An end pairs with the nearest end of the same network, kind and reach in line with it, if that faces back. A lone end is paired again by a run that goes through it.
- A drag that goes through one end of a crossing, and starts or stops partway along it, counts that part as complete, unless that cell has a piece of the run's network. If several crossings overlap there, it may follow any of them. If it starts along one crossing and stops along another, and the first passes over the way onto the second, it may follow either.
- If that cell is bare, the drag may mean the ground there instead, provided that it can pass each such end on another crossing that's already there. That crossing has both of its ends on the run, and the run can go in at one and out at the other. The route to that ground is then chosen like any other.
- Wherever a drag has several readings, it takes the one with the fewest blockers, then the least distance in new spans, and then the fewest pieces to lay. In a tie, it follows a crossing rather than passing its end.

**Removing**
- A removal passes empty cells, obstacles and other networks, and refunds 0 if it finds nothing.
- A piece on the run loses its openings on the sides by which the run enters and leaves its cell. One with no such opening is left alone. A click empties its cell, whatever that piece's openings.
- Each piece is judged on the board as it was. Its "other connections" are those on the sides that it doesn't lose.
  1. With no other connections, the cell is emptied.
  2. Otherwise it gets a catalog piece of the network that keeps them all, isn't fixed, and costs no more than the old one. That has only openings that the old one had and doesn't lose, each with the same flow, and each with the same span or lack of one. It has no span but the old one's, on a side that isn't lost. The fewest openings wins, then the cheapest, and then the first in the catalog.
  3. If there's no such piece, the old one stays as it is, provided that it takes in at one of its other connections and gives out at a different one. That goes by its own openings, so a two-way side does both. Otherwise the cell is emptied.
- Where the drag leaves an end of a connected crossing by its span's side, it ignores the cells between that crossing's ends. An end that's ignored makes it ignore nothing more. Nor does another network's crossing, so removing road along a belt's tunnel takes up the road that lies above it.
- A removal also ignores each cell that the same drag reversed would ignore in that way. Each direction is worked out by itself, so where crossings overlap there may be nothing left to take up.
- When one end of a connected crossing is emptied, or gets a piece with no span, the other end loses the opening on its span's side too, even if it's off the run or ignored. What's left there is chosen in the same way.
- An end isn't judged again once its other end has gone because of it. Say that a tunnel's exit also takes in from the side, and loses its outlet. It's emptied if no piece keeps both inlets, even if one would keep the side inlet alone.
