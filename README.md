# bankshot

Bankshot is a Stet package for games in which the player bounces sticky berries off the walls into a hanging hexagonal cluster. It tells your game where a throw lands, which berries match and drop, and which aim is the most forgiving. It does no drawing, input or output.

A **board** holds the berries in staggered rows, and row 0 hangs from a branch. A **launcher** sits centered below the last row, and can point at any of the **angles** that you allow. An angle is in hundredths of a degree from straight up, so `30_00` is 30° to the right and `-30_00` is 30° to the left. The player's **aim** is any number in those units. It selects the nearest allowed angle, or the left one in a tie.

A thrown berry sticks to the first thing that it touches. If that makes a large enough group of its color, the group is **matched** and removed, and whatever no longer hangs from the branch **drops**.

## Start here
In an empty folder, make a program and add this package to it.

```sh
stet new . tool empty
stet add PATH/TO/BANKSHOT games/bankshot
```

Replace src/main.stet with this. It asks for a hint, throws a red berry, and pushes in a new row.

```stet
import games/bankshot { Angle, Board, Grid, Launcher }

const level = """
  R R G G B B Y
   . R . . . Y
  . . B . . . .
  """

fn main() {
  grid = Grid { columns: 7, rows: 8 }
  var board = Board.parse(grid, level)

  // Make the launcher once. This one allows each degree from 70 left to 70 right.
  launcher = Launcher(grid, List.filled_by(141, step => Angle(1_00 * step - 70_00)))

  hint = launcher.hint(board, 'R') else return
  preview = launcher.preview(board, hint.angle)
  Console.print("Aim at {hint.angle}, along a line with {preview.path.size} points")

  outcome = launcher.throw(edit board, hint.angle, 'R')
  for effect in outcome.effects {
    match effect {
      :bounced(point) => Console.print("Bounce at x = {point.x.to_fixed(1)}")
      :stuck(berry) => Console.print("Stick at {berry.cell}")
      :matched(berry) => Console.print("Pop {berry.cell}")
      :dropped(berry) => Console.print("Drop {berry.cell}")
    }
  }

  // A new row comes in at the branch, and pushes the rest down. `none` is a gap.
  if board.room() > 0 {
    push = board.push([['G', 'G', none, 'B', 'B']])
    for berry in push.added { Console.print("Add at x = {board.center(berry.cell).x}") }
    for berry in push.dropped { Console.print("Lose {berry.cell}") }
  }

  Console.print("{board}")
}
```

Then `stet run` prints the following. The line `short` says that the push has left a short row at the top.

```text
Aim at -3000, along a line with 3 points
Bounce at x = 0.5
Stick at Cell { row: 1, column: 0 }
Pop Cell { row: 1, column: 0 }
Pop Cell { row: 0, column: 0 }
Pop Cell { row: 0, column: 1 }
Pop Cell { row: 1, column: 1 }
Drop Cell { row: 2, column: 2 }
Add at x = 1
Add at x = 2
Add at x = 4
Add at x = 5
short
 G G . B B .
. . G G B B Y
 . . . . . Y
. . . . . . .
 . . . . . .
. . . . . . .
 . . . . . .
. . . . . . .
```

To watch a whole level, run `stet run demo/main.stet` in the package's own folder.

## Using it in a game
`stet doc games/bankshot` lists every call. These are the main ones.

| Call | What it does |
|-|-|
| `Board(grid)`, `Board.parse(grid, drawing)` | Makes an empty board, or reads one as `"{board}"` draws it. |
| `board.get(cell)`, `board.set(cell, color)` | Reads or edits a cell. A color is any byte, and `none` is empty. |
| `board.push(rows)` | Adds rows at the branch, if `board.room()` allows that many. |
| `Launcher(grid, angles, rules)` | Precomputes the flights, for every board that has this grid. |
| `launcher.preview(board, aim)` | Returns the line to draw and the landing cell. `landing` returns just the cell. |
| `launcher.throw(edit board, aim, color)` | Plays a throw, or fails with `NoRoom` if it would stick below the last row. |
| `launcher.hint(board, color)` | Returns the allowed angle that you can miss by the most and still match the same berries, if any makes a match. |

A throw returns its **effects** in the order that you'd show them: the bounces, the berry sticking, the match from that berry outward, and the drops from the lowest row up. Points are in berry diameters, from the left wall and down from the branch.

A **push** takes new rows from the top down, each with its colors or gaps from the left. The old berries move straight down. Nothing matches, but whatever is cut off drops.

The rules are optional. By default a match takes three berries (`match_size`, at least 2), and berries stick when their centers come within 0.8 diameters (`reach`, from 0.6 to 1). `Rules { effect_limit: 32 }` limits a throw's effects, by leaving out its last bounces and no more of them than it has to.

## Limits that a game has to know
- A grid has 2 to 64 columns, and its rows include the empty ones above the launcher. Long rows alternate with short ones, which have one cell fewer.
- Pushing an odd number of rows switches the top row between long and short. `grid.columns_in`, `grid.has` and `cell.center` assume a long one, so a game that pushes should use the board's calls of the same names.
- A throw can exceed its effect limit, since only bounces are ever left out. If its sticking, matches and drops alone are too many, it lists them all, with no bounces. That can't happen if the limit is more than the board has cells.
- A preview lists every bounce, and so does a throw that has no limit. At 89.99°, that's 8,000 points on an empty grid of 11 by 16, and 5 million, or 80 MB, on one of 2 by 1,000.
- A hint is only the best of the allowed angles. If they're evenly spaced, an aim between two can have up to half a step more margin. If they aren't, the hint may name a much narrower match than another.
- A caller's mistake panics. The mistakes are a grid size or a rule that's out of range, an effect limit below 1, no angles, an angle of 90° or more to either side, a board whose grid isn't the launcher's, and setting a cell that's off the board.
- Your game can say `must terminate`, but not `must not panic`. `stet add` reports 3 calls of `panic`, which are the one in `set` and the two checks described below. It also reports 7 guards and 1 loop, since it doesn't use the package's proofs.

## In a phone app
Keep the board and the launcher in a library of your own. Create it with `stet new . package empty --name game`, add this package, and put this in game.stet.

```stet
import games/bankshot
import games/bankshot { Angle, Board, Cell, Color, Grid, Hint, Launcher, Outcome, Preview, Push }

pub type Game { board: Board, launcher: Launcher } where board.grid == launcher.grid

export fn Game.new(level: Str) -> Game fails bankshot.DrawingError {
  grid = Grid { columns: 4, rows: 5 }
  angles = List.filled_by(179, step => Angle(1_00 * step - 89_00))
  Game { board: Board.parse(grid, level), launcher: Launcher(grid, angles) }
}

export fn Game.hint(self, color: Color) -> Hint? { @launcher.hint(@board, color) }

export fn Game.preview(self, aim: Int) -> Preview { @launcher.preview(@board, aim) }

export fn Game.landing(self, aim: Int) -> Cell? { @launcher.landing(@board, aim) }

export fn Game.play(edit self, aim: Int, color: Color) -> Outcome fails bankshot.NoRoom {
  @launcher.throw(edit @board, aim, color)
}

export fn Game.push(edit self, rows: [List<Color?>]) -> Push fails bankshot.PushError {
  @board.push(rows)
}
```

Release it with `stet release game.stet --lib kotlin -o dist/kotlin` for Android, or with `swift` for iPhone or `js` for a web page. The app holds a `Game`, and gets the rest as its own language's records, as in Kotlin's `Game("R R G Y\nB").hint(82u)?.landing?.row`, where 82 is `'R'`. Every type but `Board` and `Launcher` can be passed like that, in either direction, and a failure is thrown.

## Speed
On a half-full board of 11 by 16 with 1,601 angles, a hint takes about 1 µs, and a preview or a throw takes less, where a frame has 16,700 µs. The launcher takes 0.1 ms to make and 75 KB to keep. On 64 by 1,000 with 17,999 angles and one color, a hint takes 2 ms and the launcher 17 MB. bench/main.stet measured those times on one core of an x86-64 server.

## What's proved
These hold for every board, launcher and aim, in each call that doesn't panic.

- **Aiming.** An aim selects the nearest allowed angle. `landing`, `preview` and `throw` give the same cell, which touches the branch or a berry. A throw is refused exactly when the preview shows no room.
- **Matching.** A throw matches the whole group of its color that it joins, if that's large enough, and nothing else.
- **Dropping.** After a throw or a push, every remaining berry is connected to the branch. No berry drops that touches the branch or a berry that stays.
- **Counting.** Each berry, old or new, either stays with its color or is listed as matched or as dropped. No other appears, and the counts add up. A refused throw or push changes nothing.
- **Bounces.** A throw lists the preview's first bounces, in order, and as many as fit in its limit. A limit never changes whether it's refused, where it lands or the board that it leaves.
- **Pushing.** A push adds the berries that its rows list, and moves the old ones straight down with the same neighbors. It's refused exactly when a row is too long or there's no room, and it never panics.
- **Boards.** `set` changes only its own cell, no berry is ever off the board, and boards that look the same are equal.
- **Hints.** A hint's angle is an allowed one, and if its preview shows a cell, that's the hint's.
- **Safety.** Every loop ends, and no index, sum or conversion can fail.

Two rules are checked on every call instead, which panics if one is false. The landing cell is empty and on the board, with room for it whenever the last row is empty, and a hint's flights bounce at most 2^45 times. Nothing else panics, apart from a caller's mistake or running out of memory.

## What's only tested
Most of this is compared with slow, plain versions of the game.

- **The geometry** is only tested. That covers the line that a berry flies, what it touches first, that it takes the nearest cell, and that those two checks never fail.
- **The rest of a hint** is only tested. That covers getting one whenever a match can be made, its counts, its promise anywhere in its margin, that no allowed angle has a wider margin, and the bound of half a step.
- **The order** of a throw's effects after the bounces and of a push's berries is only tested. So are drawings, and that an effect limit changes nothing else and saves the time of the bounces left out.
- **Releasing a game** is tried with each call, and the phone library is released for Kotlin, Swift and JavaScript and called from Python. No Kotlin or Swift has been compiled, and nothing has run on a phone.

`stet prove` checks the proofs. tests/ has Stet tests of the public calls (`stet test`), test/ has scripts that add the package to new projects (`stet test --scripts`), and slow/ has longer ones to run by hand with `sh`.
