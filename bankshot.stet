// An engine for games about throwing sticky berries into a hanging hexagonal cluster.

pub module

import ./src/board
import ./src/grid

pub type Grid = grid.Grid
pub type ColumnCount = grid.ColumnCount
pub type RowCount = grid.RowCount
pub type Cell = grid.Cell
pub type Point = grid.Point

pub type Board = board.Board
pub type Color = board.Color
pub type DrawingError = board.DrawingError
