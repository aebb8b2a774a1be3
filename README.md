# bankshot

A Stet package for games about throwing sticky berries into a hanging hexagonal cluster. You supply the board, the colors and the allowed angles. It returns where each throw lands, what matches and drops, and the most forgiving of the allowed angles that make a match. It also pushes new rows in from the branch. It does no input or output.

## Start here
Add the package with `stet add PATH/TO/THIS/FOLDER games/bankshot`.

```stet
import games/bankshot { Angle, Board, Grid, Launcher }

const level = """
  R R G G B B Y
   . R . . . Y
  . . B . . . .
  """

fn main() {
  grid = Grid { columns: 7, rows: 8 }
  var board = Board.parse(grid, level)

  // Make the launcher once. This one allows each degree from 70 left to 70 right.
  launcher = Launcher(grid, List.filled_by(141, step => Angle(1_00 * step - 70_00)))

  hint = launcher.hint(board, 'R') else return
  preview = launcher.preview(board, hint.angle)
  Console.print("Aim at {hint.angle}, along a line with {preview.path.size} points")

  outcome = launcher.throw(edit board, hint.angle, 'R')
  for effect in outcome.effects {
    match effect {
      :bounced(point) => Console.print("Bounce at x = {point.x.to_fixed(1)}")
      :stuck(berry) => Console.print("Stick at {berry.cell}")
      :matched(berry) => Console.print("Pop {berry.cell}")
      :dropped(berry) => Console.print("Drop {berry.cell}")
    }
  }

  // A new row comes in at the branch, and pushes the rest down. `none` is a gap.
  if board.room() > 0 {
    push = board.push([['G', 'G', none, 'B', 'B']])
    for berry in push.added { Console.print("Add at x = {board.center(berry.cell).x}") }
    for berry in push.dropped { Console.print("Lose {berry.cell}") }
  }

  Console.print("{board}")
}
```

demo/main.stet plays a whole level with a push in it, and draws each flight. Build it with `stet build demo/main.stet -o tmp/demo`, and run `tmp/demo`.

## In a phone app
Keep the board and the launcher in a library of your own, and return the package's answers as they are. Create it with `stet new . package empty --name game`, add this package, and put this in game.stet.

```stet
import games/bankshot
import games/bankshot { Angle, Board, Cell, Color, Grid, Hint, Launcher, Outcome, Preview, Push }

pub type Game { board: Board, launcher: Launcher } where board.grid == launcher.grid

export fn Game.new(level: Str) -> Game fails bankshot.DrawingError {
  grid = Grid { columns: 4, rows: 5 }
  angles = List.filled_by(179, step => Angle(1_00 * step - 89_00))
  Game { board: Board.parse(grid, level), launcher: Launcher(grid, angles) }
}

export fn Game.hint(self, color: Color) -> Hint? { @launcher.hint(@board, color) }

export fn Game.preview(self, aim: Int) -> Preview { @launcher.preview(@board, aim) }

export fn Game.landing(self, aim: Int) -> Cell? { @launcher.landing(@board, aim) }

export fn Game.play(edit self, aim: Int, color: Color) -> Outcome fails bankshot.NoRoom {
  @launcher.throw(edit @board, aim, color)
}

export fn Game.push(edit self, rows: [List<Color?>]) -> Push fails bankshot.PushError {
  @board.push(rows)
}
```

Release it with `stet release game.stet --lib kotlin -o dist/kotlin` for Android, or with `swift` for iPhone or `js` for a web page. The app holds a `Game`, and gets the rest as its own language's records, as in Kotlin's `Game("R R G Y\nB").hint(82u)?.landing?.row`, where 82 is `'R'`. Every type but `Board` and `Launcher` can be passed like that, in either direction, and a failure is thrown.

## Calls
| Call | What it does |
|-|-|
| `Board(grid)`, `Board(grid, :short)` | Makes an empty board, whose top row is long or short. `board.top_row` says which. |
| `Board.parse(grid, drawing)` | Reads a board, and `"{board}"` draws it again. If the top row is short, the drawing begins with the line `short`. |
| `board.get(cell)`, `board.set(cell, color)`, `board.berry_count()` | Reads or edits the berries. A color is any byte, and `none` empties the cell. |
| `board.columns_in(row)`, `board.has(cell)`, `board.center(cell)` | Says how many cells a row has, whether a cell is on the board, and where to draw it. |
| `board.room()` | Says how many rows can be pushed in, which is how many are empty below the lowest berry. |
| `board.push(rows)` | Pushes rows in from the branch, and returns the berries `added` and those `dropped`. It fails with a `PushError`, which is `:row_too_long(row)` or else `:no_room`, and then changes nothing. |
| `Launcher(grid, angles, rules)` | Precomputes the flights. It serves any board that has that grid, of either kind. |
| `launcher.landing(board, aim)` | Returns the landing cell, or none if the berry would stick below the last row. |
| `launcher.preview(board, aim)` | Returns that cell, the angle that the aim selects, and the line to draw. |
| `launcher.throw(edit board, aim, color)` | Plays the throw, and returns its effects in order. If there's no landing cell, it fails with `NoRoom`. |
| `launcher.hint(board, color)` | Returns the allowed angle that you can miss by the most and still match the same berries, with that margin and what it clears. It's none if no allowed angle makes a match. |

- **The grid** has 2 to 64 columns. Row 0 hangs from the branch. Long and short rows alternate, and a short one has one cell fewer and is half a cell in from both walls. The launcher is centered just below the last row, so count the empty rows too.
- **A push** takes any number of rows, top row first. Each lists colors or gaps from the left, and the rest of it is empty. The old berries move straight down, so an odd push switches the top row between long and short. Nothing matches, but whatever then doesn't hang from the branch drops. The new berries are listed in reading order, and the dropped ones from the lowest row up, all at their cells after the move.
- **`grid.columns_in(row)`, `grid.has(cell)` and `cell.center()` are for a long top row only.** They don't apply to a board whose top row is short, so a game that pushes rows should ask the board instead.
- **Points** are in berry diameters, from the left wall and down from the branch.
- **Angles** are hundredths of a degree from straight up, and positive to the right. An aim can be any Int, and selects the nearest allowed angle.
- **A hint is the best of the allowed angles,** since a launcher can only point at one of those. With evenly spaced angles, an aim between two of them can have up to half a step more margin. With uneven ones, the hint may point at a match that's much narrower than another.
- **Rules** are optional. By default, a match takes three berries (`match_size`), and berries stick when their centers come within 0.8 diameters (`reach`, from 0.6 to 1). There's no `effect_limit`.
- **Effects** come in this order: the bounces, the berry sticking, the match from that berry outward, and the drops from the lowest row up.
- **An effect limit,** as in `Rules { effect_limit: 32 }`, is the most effects that a throw lists, from 1 up. A throw that has more loses its last bounces, and only as many as it has to. Previews still give the whole line, and nothing else changes.
- **Only bounces are ever left out,** so that no berry vanishes without an effect. If the sticking, the matches and the drops alone are more than the limit, the throw lists them all, with no bounces, and **is over the limit.** A game whose queue has a fixed size has to allow for that. It can't happen if the limit is more than the board has cells.
- **A caller's mistake panics:** a rule or a grid size that's out of its range, an allowed angle of 90° or more to either side, no angles, a board whose grid isn't the launcher's, or setting a cell that's off the board.

## Speed
Each row of the board is one word. Floods fill whole runs of a row at once, and shift them to the staggered rows above and below.

- **A flight** has a precomputed mask of the cells that it passes in each row, so one AND rules out a row, and only the berries that are left get measured. With more than 128 angles, neighboring flights share their masks.
- **A hint** accounts for every angle, but usually flies only a dozen or so. Each cell has masks of the angles that can reach it and that it stops, which rule out most of them. Two flights that stop side by side then settle all the angles between them.

bench/levels.stet plays 2,000 levels, each with a new launcher, and with two hints, 60 previews and a throw in each turn. That takes about 2 s and 1 MB. bench/main.stet measured the calls below, with half-full boards, and they take about as long with either top row. Both ran on one core of an x86-64 server, and neither has been timed on a phone. A frame at 60 Hz is 16,700 µs.

| Grid | Angles | Precomputing | Hint | Preview | Throw |
|-|-:|-:|-:|-:|-:|
| 11 by 16, four colors | 1,601 | 0.1 ms | 1.3 µs | 0.05 µs | 0.3 µs |
| 64 by 64, four colors | 17,999 | 1.3 ms | 7 µs | 0.07 µs | 0.9 µs |
| 64 by 1,000, one color | 17,999 | 10 ms | 4,500 µs | 0.4 µs | 1,600 µs |

Those previews and throws are aimed within 80° of straight up. Both list every bounce, so a nearly level one costs far more. At 89.99°, a preview of an empty board has 8,000 points on the first of those grids, and on one of 2 by 1,000 it has 5 million, which take 80 MB and 90 ms. `landing` and `hint` don't list bounces.

With an effect limit, a throw doesn't trace the bounces that it leaves out, so a nearly level one costs about what a straight one does. With a limit of 3, those two throws take 0.2 µs and 3 µs, which includes copying the board, and not 45 µs and 65 ms.

A launcher has the masks for both kinds of board, so a push precomputes nothing. It takes up to 256 bytes for each cell, 2 KB for each row and 2 bytes for each angle. That's about 75 KB for the first grid in the table, and 17 MB for the last. The package also has a 144 KB table of sines and cosines.

## What's proved
These hold for every board of either kind, and every launcher and aim, in each call that doesn't panic.

**Aiming**
- An aim selects the nearest allowed angle, and a tie goes to the left.
- `landing`, `preview` and `throw` all give the same cell.
- That cell touches the branch or a berry, so nothing sticks in midair.
- That cell is empty and on the board, and there's always room while the last row is empty. This is checked on every call, which panics if it's false. That the check never fails is only tested.
- A throw is refused exactly when the preview shows no room, and then the board is unchanged.

**A throw**
- It matches the whole group of its color that it joins, if that's large enough, and nothing else.
- Afterward, every remaining berry is connected to the branch. No berry drops that touches the branch, or a berry that stays.
- Each berry, including the one thrown, has just one fate: it stays in its cell with its color, or the effects list it as matched or as dropped. No other berry appears, on the board or in the effects, and the counts add up.
- The bounces that it lists are the preview's first ones, in order and at the same points, and come before its other effects.
- With an effect limit, it lists as many bounces as fit beside its other effects. Those others are always listed, even over the limit. With no limit, it lists every bounce.
- An effect limit never changes whether it's refused, where the berry lands or the board that's left.

**A push**
- It's refused exactly when a row is too long or there are more rows than empty ones below the lowest berry, and then the board is unchanged. The refusal names the topmost row that's too long, if any is. A push never panics.
- The new berries are those that the rows list. Each old one moves straight down with its color, and keeps its distance from the left wall and its neighbor on each side.
- Each berry, old or new, either stays or is listed as dropped. No other berry appears, and the counts add up.
- Afterward, every remaining berry is connected to the branch. No berry drops that touches the branch, or a berry that stays.

**A board**
- `set` changes only its own cell, and boards with the same grid, top row and berries are equal.
- No berry is ever off the board.

**A hint**
- Its angle is an allowed one. If the preview of that angle shows a cell, it's the hint's.
- Its match, its counts and its margin are only tested, though two inner steps of the search for it are proved.

**Panics and loops**
- Every loop ends, and no index, sum or conversion in the package can fail.
- Apart from the caller's mistakes that are listed above and running out of memory, only two checks can panic: the one on the landing cell, and a hint's check that a flight bounces at most 2^45 times.

**In your own program**
- It can be proved and released whichever calls it uses. That's only tested: test/games.sh releases some small games, and slow/every_call.sh one for each call, and for every choice of `landing`, `preview`, `throw`, `hint` and `push`.
- It can say `must terminate`, which those scripts try too, but not `must not panic`.
- `stet add` reports 3 calls of `panic`, which are the two checks above and the one in `set`. It also reports 7 guards and 1 loop, since it doesn't use the package's proofs.

## What's only tested
Most of this is compared with a plain version of the game in tests/.
- **The geometry:** the line that a berry flies, what it touches first, and that its cell is the nearest one and lies against that. The masks' margins are tried with berries that are only just grazed.
- **The rest of a hint:** that you get one whenever a match can be made, that its throw has room and does what it promises anywhere in its margin, and that no allowed angle has a wider margin. That includes which angles it skips. Hints are compared with a throw at every allowed angle. The limit of half a step is only tested too.
- **The rest of an effect limit:** that it changes no preview's line, no hint, and nothing in the effects that follow the bounces, and that the bounces which are left out take no time.
- **Phone apps:** test/phone.sh releases the library above for Kotlin, Swift and JavaScript, and reads its answers from Python. test/names.sh releases one that passes every type. No Kotlin or Swift has been compiled, and nothing has been run on a phone.
- **The order of the effects after the bounces, and of a push's berries,** and reading and writing drawings.
