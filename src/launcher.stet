// What a game calls: previews, throws and hints, all from masks of the flights.

pub module

part proofs/launcher

import ./angles { Angles }
import ./board { Berry, Board, Color }
import ./cell_set { Mask }
import ./connection { hangs_from_branch }
import ./flight { Flight, Flights, bad_landing }
import ./grid { Cell, Grid, Point, Side, neighbor }
import ./hint { Hint, best_hint }
import ./outcome { EffectLimit, Outcome, room_for_bounces }
import ./play_rules { is_cut_off, is_group, is_matched }
import ./ray { Angle, Reach }
import ./settle { MatchSize, settle }
import ./shadow { Shadows }
import ./stop { Stop }

// With no `effect_limit`, a throw lists all of its effects.
pub data Rules { reach: Reach = 0.8, match_size: MatchSize = 3, effect_limit: EffectLimit? = none }

// It holds no berries, so one launcher serves every board that has its grid.
pub type Launcher {
  pub readonly grid: Grid,
  match_size: MatchSize,
  effect_limit: EffectLimit?,
  flights: Flights,
  shadows: Shadows,
}
  claim @flights.grid() == @grid and @shadows.grid == @grid
  claim @shadows.angle_count == @flights.angles.size

pub data Preview {
  // The allowed angle that the aim selects.
  angle: Angle,
  // The berry's center at the start, at each bounce and at its first contact.
  path: List<Point>,
  // It's none if there's no room, because the berry would stick below the last row.
  landing: Cell?,
}

// The berry would have stuck below the last row.
pub data NoRoom {}

pub NoRoom is Shown {
  fn text(self) -> Text { "there's no room on the board for that throw" }
}

// Precomputes the cells that the allowed angles' flights pass. The angles may be in any order.
pub fn Launcher.new(grid: Grid, allowed: [Angle], rules: Rules = Rules {}) -> Launcher {
  require allowed.size > 0
  claim never panics
  claim result.grid == grid and result.match_size == rules.match_size
  claim result.effect_limit == rules.effect_limit
  claim every angle: Angle { result.flights.angles.has(angle) == allowed.has(angle) }

  angles = Angles(allowed)
  Launcher {
    grid,
    match_size: rules.match_size,
    effect_limit: rules.effect_limit,
    shadows: Shadows(grid, angles, rules.reach),
    flights: Flights(grid, angles, rules.reach),
  }
}

// Returns the cell that a berry would land in, or none if there's no room. An aim is in the same
// units as an Angle, and selects the nearest allowed one.
pub fn Launcher.landing(self, board: Board, aim: Int) -> Cell? {
  require board.grid == @grid
  claim never panics except [bad_landing]
  claim terminates
  claim result == @preview(board, aim).landing

  @on_board(@flights.landing(@flights.angles.nearest(aim), board.cluster(), board.top_row))
}

// Returns what a game needs to draw the aiming line.
pub simd fn Launcher.preview(self, board: Board, aim: Int) -> Preview {
  require board.grid == @grid
  claim never panics except [bad_landing]
  claim terminates
  claim @flights.angles.is_nearest(result.angle, aim)
  claim result.path.size >= 2

  // It lands in an empty cell of the board, and there's always room while the last row is empty.
  claim if result.landing is some(cell) {
    board.has(cell) and board.get(cell) is none and cell.row <= board.cluster().size
  } else {
    board.occupied[@grid.rows - 1] != 0
  }

  // It never sticks in midair.
  claim if result.landing is some(cell) {
    cell.row == 0 or any side: Side { board.get(neighbor(cell, side, board.top_row)) is not none }
  }

  Flight { ray, path, landing, .. } = @fly(board, aim, with_path: true)
  Preview { angle: ray.angle, path, landing: @on_board(landing) }
}

// Throws a berry, and removes what it matches and whatever no longer hangs from the branch.
pub simd fn Launcher.throw(self, edit board: Board, aim: Int, color: Color) -> Outcome
    fails NoRoom {
  require board.grid == @grid
  claim never panics except [bad_landing]
  claim terminates
  claim board.grid == @grid and board.top_row == (old board).top_row

  // The berry lands where the preview showed. If that showed no room, nothing changes.
  claim @preview(old board, aim).landing == if succeeds { some(result.landing) } else { none }
  claim if succeeds { result.sticks_only(Berry { cell: result.landing, color }) }
  claim if fails { board == old board }

  // The claim about every berry below implies this. But a game's prover can't tell, and needs it to
  // reason about whole rows, as in test/games.sh.
  claim if succeeds {
    cell_set.gains_only((old board).occupied, board.occupied, result.landing)
  }

  // A match is the thrown berry's whole group, if that's large enough, and nothing else.
  claim if succeeds {
    spec stuck = Berry { cell: result.landing, color }
    any group: List<Mask> {
      is_group(group, old board, stuck) and every berry: Berry {
        result.has_matched(berry) == is_matched(berry, group, stuck, @match_size)
      }
    }
  }

  // No berry is left floating, and none drops that touches the branch or a berry that stays.
  claim if succeeds { hangs_from_branch(board.occupied, board.top_row) }
  claim if succeeds {
    every berry: Berry {
      if result.has_dropped(berry) { is_cut_off(berry.cell, board) }
    }
  }

  // No berry appears or vanishes. Each one stays in its cell with its color, or is matched, or
  // drops.
  claim if succeeds {
    (old board).berry_count() + 1
      == board.berry_count() + result.matched_count() + result.dropped_count()
  }

  claim if succeeds {
    every berry: Berry {
      Int((old board).holds(berry)) + Int(berry == Berry { cell: result.landing, color })
        == Int(board.holds(berry)) + Int(result.has_matched(berry)) + Int(result.has_dropped(berry))
    }
  }

  // The bounces that are listed are the preview's first ones, in order. They're all there, unless
  // that would break the limit, and then there are as many as fit beside the berries' effects.
  claim if succeeds {
    spec line = @preview(old board, aim).path
    spec others = 1 + result.matched_count() + result.dropped_count()
    spec listed = if @effect_limit is some(limit) and line.size - 2 + others > limit {
      max(limit - others, 0)
    } else {
      line.size - 2
    }

    result.effects.size == listed + others and result.bounces_only(line[1..1 + listed])
  }

  Flight { ray, contact, landing, .. } = @fly(board, aim)
  cell = @on_board(landing) else fail NoRoom {}
  thrown = Berry { cell, color }
  removal = settle(edit board, thrown, @match_size)

  // How many bounces fit in a limit isn't known until the berry has settled, so they're traced
  // last.
  bounce_count = ray.bounce_count(contact.distance, room_for_bounces(@effect_limit, removal))
  Outcome(ray, bounce_count, thrown, removal, board.top_row)
}

// Of all the allowed angles, returns the most forgiving one that makes a match, if any does.
pub fn Launcher.hint(self, board: Board, color: Color) -> Hint? {
  require board.grid == @grid
  claim never panics except [bad_landing, Stop.new]
  claim terminates

  // It names an allowed angle, and the cell that the preview of that angle shows. That there's
  // room for that throw, and all that's said of the match and the margin, is only tested.
  claim if result is some(hint) {
    if @preview(board, hint.angle) returns preview {
      preview.angle == hint.angle and preview.landing == @on_board(hint.landing)
    }
  }

  best_hint(@flights, @shadows, board, color, @match_size)
}

inline fn Launcher.fly(self, board: Board, aim: Int, with_path: Bool = false) -> Flight {
  proved require board.grid == @grid

  @flights.fly(@flights.angles.nearest(aim), board.cluster(), board.top_row, with_path)
}

inline fn Launcher.on_board(self, landing: Cell) -> Cell? {
  if landing.row == @grid.rows { none } else { landing }
}
