// Short ways for a test to write its boards and angles, and the effects that it expects.
import bankshot { Angle, Berry, Board, Color, Grid, Outcome }

// Reads a drawing in which a slash separates lines.
pub fn drawn(grid: Grid, drawing: Str) -> Board { Board.parse(grid, drawing.replace("/", "\n")) }

// Reads the rows of a push. Unlike a board's, they keep their length, which may be too long.
pub fn rows_of(drawing: Str) -> List<List<Color?>> {
  drawing.split('/')
    .map(line => line.words().map(word => if word == "." { none } else { some(word[0]) }))
}

pub fn evenly_spaced(first: Int, step: Int, count: Int) -> List<Angle> {
  List.filled_by(count, index => Angle(first + step * index))
}

// Returns the angles from `widest` to the left to at most as far to the right.
pub fn every_step_of(step: Int, widest: Int) -> List<Angle> {
  evenly_spaced(-widest, step, 2 * widest / step + 1)
}

pub fn story(outcome: Outcome) -> Text {
  outcome.effects
    .map(effect => match effect {
      :bounced(point) => "bounced {point.x.to_fixed(3)} {point.y.to_fixed(3)}"
      :stuck(berry) => "stuck {describe([berry])}"
      :matched(berry) => "matched {describe([berry])}"
      :dropped(berry) => "dropped {describe([berry])}"
    })
    .join(", ")
}

// A red berry in row 1 and column 3 is "R13".
pub fn describe(berries: [Berry]) -> Text {
  berries.map(berry => "{Char(berry.color)}{berry.cell.row}{berry.cell.column}").join(" ")
}
