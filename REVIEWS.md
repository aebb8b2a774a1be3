# Reviews

## 2027-01-08, at c076bf7
One bug, in how a game imports the package. I found no wrong landing, throw, push or hint.

### Bug: a game that calls neither `hint` nor `landing` can't be released
**Input.** In an empty folder, run `stet new . tool empty`, remove src/main.tests, and run `stet add PATH/TO/THIS/FOLDER games/bankshot`. Make this src/main.stet, and run `stet release`.

```stet
import games/bankshot { Board, Grid, Launcher }

fn main() {
  grid = Grid { columns: 7, rows: 8 }
  var board = Board.parse(grid, "R R")
  launcher = Launcher(grid, [0, 1_00])
  _ = launcher.preview(board, 0)
  _ = launcher.throw(edit board, 0, 'R')
  Console.print("{board} {launcher.grid}")
}
```

**The right answer** is a release. SPEC.md asks for a package that other programs import, and a game that draws the aiming line and throws, with no hints, is an ordinary use of it. The README gave calling `landing` or `hint` only as a condition for saying `must terminate`, and this game has no `must` line.

**What it did.** It exited with 1, and built no release:

```
deps/games.bankshot/src/hint.stet:54: not proved: the prover wasn't run on it, because it assumes a claim that isn't confirmed
9 other claims are proved.
The release wasn't built.
release: FAILED: the claim at deps/games.bankshot/src/hint.stet:54 isn't proved.
```

- The game's `stet prove` fails on the same claim, though `stet build`, `stet run` and `stet prove deps` pass.
- So does the release of a game that only previews, only throws or only pushes, and of the README's example with a fixed aim in place of its hint.
- With one call of `landing` or `hint` added, the release passes, with or without `must terminate`.
- It fails at f45fc36 too, so it's older than the effect limit.

### For the owner to decide
The README or NOTES.md names each of these, so they aren't counted as bugs.
1. **A throw can list far more effects than its limit.** On 11 by 16 with eight full rows of red, a straight red throw with a limit of 32 lists 86. On `R R G Y / B`, red at 75° left lists 5 with a limit of 1. The ticket says that a throw "is cut down to the limit", and a game that sizes its queue by the limit would overflow it on a big clear. This is the open question in NOTES.md.
2. **Nothing limits a preview's line.** On an empty board of 2 by 10,000, a preview at 89.99° has 49.6 million points, and takes 0.6 s and 760 MB, even with an effect limit of 3. A game can only avoid that by not allowing such angles.
3. **After an odd push, `cell.center()` and `grid.has(cell)` are wrong with no warning.** On 4 columns, after one row is pushed, `cell.center()` puts (0, 0) at x = 0.5, where the board has it at 1. `grid.has` accepts (0, 3), and `board.set` then panics on it.

### What I tried
- **Hints:** 880,000, each compared with the landings at every allowed angle. The boards had 2 to 64 columns, up to 3,000 rows and either top row, and many were mirrored or had floating berries. There were 1 to 17,999 angles, some shuffled and repeated, reaches from 0.6 to 1, and match sizes from 2 to 13. None differed.
- **Play:** 27 million previews, with throws, pushes, effect limits and drawings read back, compared with the plain version in tests/. About 1,000 flights differed, all at exactly 60° with a reach of exactly √3/2. That's a graze, which NOTES.md leaves to rounding. Nothing panicked.
- **Size:** hints among 17,999 angles on grids up to 64 by 10,000, where the slowest took 0.3 s, and limited throws at 89.99° on 3 million rows.
- **Odd input:** limits of 0, 1 and the largest Int, cells at the ends of Int's range, and drawings with CR LF, tabs, a byte order mark, bad symbols or a misplaced `short`.
- **Importing:** releases of small games that each make a different set of calls.
