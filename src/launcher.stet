// What a game calls: previews, throws and hints, all from one table of flights.
import ./angles { Angles }
import ./board { Board }
import ./flight { Flight }
import ./grid { Cell, Grid, Point }
import ./ray { Angle, Reach }

pub data Rules { reach: Reach = 0.8 }

// It holds no berries, so one launcher serves every board that has its grid.
pub type Launcher { pub readonly grid: Grid, angles: Angles, flights: List<Flight> }
  where flights.size == angles.values.size

pub data Preview {
  // The allowed angle that the aim selects.
  angle: Angle,
  // The berry's center at the start, at each bounce and at its first contact.
  path: List<Point>,
  // It's none if there's no room, because the berry would stick below the last row.
  landing: Cell?,
}

// Precomputes a flight for each allowed angle. They may be in any order.
pub fn Launcher.new(grid: Grid, allowed: [Angle], rules: Rules = Rules {}) -> Launcher {
  require allowed.size > 0

  angles = Angles(allowed)
  flights = angles.values.map(angle => Flight(grid, angle, rules.reach))
  Launcher { grid, angles, flights }
}

// Returns the cell that a berry would land in, or none if there's no room. An aim is in the same
// units as an Angle, and selects the nearest allowed one.
pub fn Launcher.landing(self, board: Board, aim: Int) -> Cell? {
  require board.grid == @grid

  cell = @flights[@angles.nearest(aim)].landing(board.occupied)
  if cell.row == @grid.rows { none } else { cell }
}

// Returns what a game needs to draw the aiming line.
pub fn Launcher.preview(self, board: Board, aim: Int) -> Preview {
  require board.grid == @grid

  index = @angles.nearest(aim)
  Preview {
    angle: @angles.values[index],
    path: @flights[index].path(board.occupied),
    landing: @landing(board, aim),
  }
}
