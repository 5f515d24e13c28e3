// Turns a drag across a tile grid into a previewed run of roads, pipes or belts, or takes one up.

pub module

import ./src/blocker
import ./src/board
import ./src/drag
import ./src/grid
import ./src/leftover
import ./src/piece
import ./src/preview
import ./src/removal

pub type Side = grid.Side
pub type Cell = grid.Cell
pub type Bend = grid.Bend
pub type Run = grid.Run
pub type Stop = grid.Stop

pub type Point = drag.Point
pub type TileSize = drag.TileSize
pub type Drag = drag.Drag

pub type Price = piece.Price
pub type Opening = piece.Opening
pub type Span = piece.Span
pub type Piece = piece.Piece

pub type Obstacle = board.Obstacle
pub type PlaceError = board.PlaceError
pub type Board = board.Board

pub type Blocker = blocker.Blocker
pub type Ghost = preview.Ghost
pub type Preview = preview.Preview
pub type CommitError = preview.CommitError

pub type Change = leftover.Change
pub type Removal = removal.Removal
pub type RemovalError = removal.RemovalError
