// Three slow ways to work out a hint, or its margin. None shares code with the package's search.
import bankshot { Angle, Board, Cell, Color, Effect, Hint, Launcher }
import ./plain { Game }

// Throws at every angle, and widens each margin by the smallest step until the match changes.
pub fn plain_hint(game: Game, allowed: [Angle], color: Color) -> Hint? {
  trials = Map.of(allowed, angle => (Int(angle), try_throw(game, angle, color)))
  var hints = List<Hint>()
  for angle, trial in trials {
    if trial.matched.size == 0 { continue }
    var margin = 0
    while [angle - margin - 1, angle + margin + 1].all(aim => {
      is_in_range = allowed.any(other => other <= aim) and allowed.any(other => other >= aim)
      is_in_range and trials.get(plain.nearest_angle(allowed, aim)) == trial
    }) {
      margin += 1
    }

    hints.push(Hint {
      angle,
      margin,
      landing: game.landing(angle) else panic("a berry that matched has landed"),
      matched_count: trial.matched.size + 1,
      dropped_count: trial.dropped_count,
    })
  }

  best_of(hints)
}

// This is quick enough for thousands of angles. It asks the package for every angle's landing and
// throws once into each cell, so it checks only the search.
pub fn hint_from_throws(thrower: Launcher, board: Board, allowed: [Angle], color: Color) -> Hint? {
  var trials: List<Trial> = [Trial {}], trial_at = Map<Cell, Int>()
  numbers = allowed.map(angle => {
    cell = thrower.landing(board, angle) else return 0
    trial_at.get_or_insert_by(cell, () => {
      var after = copy board
      effects = (thrower.throw(edit after, angle, color).effects) catch _ { panic("it has room") }
      trial = trial_of(effects, cell)
      trials.push_unique(trial)
      trials.find(trial) else panic("it was just added")
    })
  })

  var hints = List<Hint>(), first = 0
  for last, number in numbers {
    if numbers.get(last + 1) == number { continue }
    leftmost = if first == 0 {
      allowed[0]
    } else {
      (allowed[first - 1] + allowed[first]).floor_div(2) + 1
    }

    rightmost = (allowed[last] + (allowed.get(last + 1) else allowed[last])).floor_div(2)
    for angle in allowed[first..last + 1] {
      if trials[number].matched.size == 0 { break }
      hints.push(Hint {
        angle,
        margin: min(angle - leftmost, rightmost - angle),
        landing: thrower.landing(board, angle) else panic("a berry that matched has landed"),
        matched_count: trials[number].matched.size + 1,
        dropped_count: trials[number].dropped_count,
      })
    }

    first = last + 1
  }

  best_of(hints)
}

// The widest margin of any aim that makes a match, whether or not it's an allowed angle. The angles
// have to be in order.
pub fn widest_margin_of_any_aim(game: Game, allowed: [Angle], color: Color) -> Int? {
  trials = Map.of(allowed, angle => (Int(angle), try_throw(game, angle, color)))
  var margins = List<Int>(), start = 0, previous = Trial {}
  for aim in Int(allowed[0])..=allowed[allowed.size - 1] {
    trial = trials.get(plain.nearest_angle(allowed, aim)) else panic("that angle is allowed")
    if trial != previous { (start, previous) = (aim, trial) }
    if trial.matched.size > 0 { margins.push((aim - start) / 2) }
  }

  margins.max()
}

// What one throw clears. The thrown berry is left out of `matched`.
data Trial { matched: Set<Cell> = Set(), dropped_count: Int = 0 }

fn try_throw(game: Game, angle: Int, color: Color) -> Trial {
  landing = game.landing(angle) else return Trial {}
  var after = copy game
  trial_of(after.throw(angle, color) else [], landing)
}

fn trial_of(effects: [Effect], landing: Cell) -> Trial {
  var trial = Trial {}
  for effect in effects {
    if effect is :matched(berry) and berry.cell != landing { trial.matched.add(berry.cell) }
    if effect is :dropped(_) { trial.dropped_count += 1 }
  }

  trial
}

fn best_of(hints: [Hint]) -> Hint? {
  hints.max_by(
    hint => (hint.margin, hint.matched_count + hint.dropped_count, -hint.angle.abs(), -hint.angle)
  )
}
