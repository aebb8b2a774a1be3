# Reviews

## 2027-01-08, at cff0c69
A second review, of what the one below left out. I found one small bug, in what a hint promises, and no wrong landing, throw or push. The bug below is still there, and also stops the release of a program that only reads and prints a board.

### Bug: another aim often has a wider margin than the hint
**Input.** The grid has 7 columns and 8 rows, and the rules are the defaults. Ask for a hint for red. A slash separates lines.
1. Allow every 3.75° from 75° left to 75° right, on `B R Y Y B G R / B R B B G R`.
2. Allow every 5° from 70° left to 70° right, on `B B G B G G R / Y G B G G R`.

**The right answer.** Rule 6 in NOTES.md says that "no aim has a wider margin" than the hint, and the README says that an aim can be any Int. Throwing at each aim shows that:
1. Every aim from 16.88° to 39.37° right matches the two reds on the right, so an aim of 28.12° has a margin of 11.24°.
2. Every aim from 17.51° to 37.5° right matches the two reds, so an aim of 27.5° has a margin of 9.99°.

**What it did.**
1. It hinted 15° left, with a margin of 9.37°. That's the two reds on the left, which clear no more berries and are harder to hit: their aims cover 18.74°, against 22.49°.
2. It hinted 30° right, with a margin of 7.5°.

Of 699 hints on random boards of that size, 310 were beaten by another aim when each whole degree was allowed, though by no more than half a degree. With 15 unevenly spaced angles, 566 were beaten, and 104 pointed at a harder match than the easiest.

Each hint did what it promised within its margin, and was the best of the *allowed angles*. The README does say that a hint's angle is an allowed one. If that's all the owner wants, then the fault is in rule 6 and the README's "no aim is better".

### For the owner to decide
The three points in the review below still stand, and there's one more. Nothing promises this, so it isn't counted as a bug.

**A phone game can't hand the package's records to Kotlin or Swift.** In a library that adds the package, an `export fn` that returns a `Hint`, an `Outcome` or a `Push` is refused for Kotlin, Swift, Python, Rust and Go, with "Its result has Hint, which isn't pub, or is in a private module". The same exports release for C, JavaScript and Wasm, and a record that another package declares in its `pub module` builds for Kotlin, Swift and Python. A game can return the fields in tuples instead, but the README doesn't mention it.

### What I tried
- **Other builds:** 1,500 games of 12 turns, with hints, previews, throws, pushes and limits, on 2 to 64 columns. They printed the same bytes from JavaScript, Wasm and native builds, optimized or not, and with `--no-avx512`. An ARM Linux build compiled, but I ran nothing on ARM or on a phone.
- **Tall grids:** 865 boards of 5,000 to 400,000 rows. I compared 101,000 landings with a separate model that follows the long part of each flight to 50 digits, and each board's hint with the landings at every allowed angle. None differed.
- **The slowest hint:** I timed striped and random boards, and then kept each change that made the hint slower. The worst took 0.04 ms on 11 by 16 with 1,601 angles, 1.1 ms on 64 by 64 with 17,999, and 9 ms on 64 by 1,000.
- **Importing:** games with a `const` launcher, a grid from their arguments, a record that holds the board and launcher, or `must terminate` with only `landing`. All released, as did one that proves its own claim from the package's, and the package itself. The demo, both benchmarks and slow/importer.sh ran.

## 2027-01-08, at c076bf7
One bug, in how a game imports the package. I found no wrong landing, throw, push or hint.

### Bug: a game that calls neither `hint` nor `landing` can't be released
**Input.** In an empty folder, run `stet new . tool empty`, remove src/main.tests, and run `stet add PATH/TO/THIS/FOLDER games/bankshot`. Make this src/main.stet, and run `stet release`.

```stet
import games/bankshot { Board, Grid, Launcher }

fn main() {
  grid = Grid { columns: 7, rows: 8 }
  var board = Board.parse(grid, "R R")
  launcher = Launcher(grid, [0, 1_00])
  _ = launcher.preview(board, 0)
  _ = launcher.throw(edit board, 0, 'R')
  Console.print("{board} {launcher.grid}")
}
```

**The right answer** is a release. SPEC.md asks for a package that other programs import, and a game that draws the aiming line and throws, with no hints, is an ordinary use of it. The README gave calling `landing` or `hint` only as a condition for saying `must terminate`, and this game has no `must` line.

**What it did.** It exited with 1, and built no release:

```
deps/games.bankshot/src/hint.stet:54: not proved: the prover wasn't run on it, because it assumes a claim that isn't confirmed
9 other claims are proved.
The release wasn't built.
release: FAILED: the claim at deps/games.bankshot/src/hint.stet:54 isn't proved.
```

- The game's `stet prove` fails on the same claim, though `stet build`, `stet run` and `stet prove deps` pass.
- So does the release of a game that only previews, only throws or only pushes, and of the README's example with a fixed aim in place of its hint.
- With one call of `landing` or `hint` added, the release passes, with or without `must terminate`.
- It fails at f45fc36 too, so it's older than the effect limit.

### For the owner to decide
The README or NOTES.md names each of these, so they aren't counted as bugs.
1. **A throw can list far more effects than its limit.** On 11 by 16 with eight full rows of red, a straight red throw with a limit of 32 lists 86. On `R R G Y / B`, red at 75° left lists 5 with a limit of 1. The ticket says that a throw "is cut down to the limit", and a game that sizes its queue by the limit would overflow it on a big clear. This is the open question in NOTES.md.
2. **Nothing limits a preview's line.** On an empty board of 2 by 10,000, a preview at 89.99° has 49.6 million points, and takes 0.6 s and 760 MB, even with an effect limit of 3. A game can only avoid that by not allowing such angles.
3. **After an odd push, `cell.center()` and `grid.has(cell)` are wrong with no warning.** On 4 columns, after one row is pushed, `cell.center()` puts (0, 0) at x = 0.5, where the board has it at 1. `grid.has` accepts (0, 3), and `board.set` then panics on it.

### What I tried
- **Hints:** 880,000, each compared with the landings at every allowed angle. The boards had 2 to 64 columns, up to 3,000 rows and either top row, and many were mirrored or had floating berries. There were 1 to 17,999 angles, some shuffled and repeated, reaches from 0.6 to 1, and match sizes from 2 to 13. None differed.
- **Play:** 27 million previews, with throws, pushes, effect limits and drawings read back, compared with the plain version in tests/. About 1,000 flights differed, all at exactly 60° with a reach of exactly √3/2. That's a graze, which NOTES.md leaves to rounding. Nothing panicked.
- **Size:** hints among 17,999 angles on grids up to 64 by 10,000, where the slowest took 0.3 s, and limited throws at 89.99° on 3 million rows.
- **Odd input:** limits of 0, 1 and the largest Int, cells at the ends of Int's range, and drawings with CR LF, tabs, a byte order mark, bad symbols or a misplaced `short`.
- **Importing:** releases of small games that each make a different set of calls.
