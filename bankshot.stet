// An engine for games about throwing sticky berries into a hanging hexagonal cluster.

pub module

must only panic explicitly
must terminate

import ./src/board
import ./src/grid
import ./src/hint
import ./src/launcher
import ./src/outcome
import ./src/ray
import ./src/settle

// An alias is enough for a game in Stet, but a phone app can only be handed a type whose own module
// says `pub module`. So each of these does. Games still can't import one, since it's in a
// subfolder.
pub type Grid = grid.Grid
pub type ColumnCount = grid.ColumnCount
pub type RowCount = grid.RowCount
pub type TopRow = grid.TopRow
pub type Cell = grid.Cell
pub type Point = grid.Point

pub type Board = board.Board
pub type Color = board.Color
pub type Berry = board.Berry
pub type DrawingError = board.DrawingError
pub type Push = board.Push
pub type PushError = board.PushError

pub type Launcher = launcher.Launcher
pub type Angle = ray.Angle
pub type Rules = launcher.Rules
pub type Reach = ray.Reach
pub type MatchSize = settle.MatchSize
pub type EffectLimit = outcome.EffectLimit
pub type Preview = launcher.Preview
pub type Outcome = outcome.Outcome
pub type Effect = outcome.Effect
pub type NoRoom = launcher.NoRoom
pub type Hint = hint.Hint
