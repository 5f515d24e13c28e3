# Notes

## Open questions
- **What does an upgrade cost?** SPEC.md doesn't say. It costs the new piece's price less the old one's, and never less than nothing.
- **Is an opening that meets nothing a connection?** It's taken not to be. A connection is between two pieces.
- **Is a crossing always a pair?** It's taken to be. All of a piece's sides are joined to each other, so there's no one-cell piece in which two lines pass without meeting.

## Rules that must always hold
1. Laying a run never breaks a connection that I already had, on the ground or across a span.
2. Only pieces from my catalog are ever laid.
3. I get exactly the pieces that the preview showed, at the price that it showed, or else nothing changes.
4. Dragging over a run that's already complete changes nothing and costs nothing.
5. A run that I've paid for is connected from end to end, in the direction that I dragged.
6. Nothing is built on an obstacle, on another network's piece or off the board.
