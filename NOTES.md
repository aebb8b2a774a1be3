# Notes

## Open questions about the spec
- **What is a "useful" aim, and what makes it "forgiving"?** Here an aim is useful if it makes a match. The most forgiving one lets the finger stray furthest to both sides and still match the same berries. So an easy small match beats a hard large one.
- **What if the caller's board has berries that are already cut off?** The board is accepted, and the next throw drops them, even if it matches nothing.
- **What if a berry would stick below the last row?** The throw is refused and changes nothing, even if it would have matched. Whether that ends the game is up to the caller.
- **How wide can a board be?** The spec gives no size. A row is one machine word, so it's 2 to 64 columns.
- **Does each flight need masks of its own?** The spec has the package precompute the cells that each flight passes. With more than 128 angles, neighboring flights share masks that hold all of their cells, and the berries in them are measured when a flight is asked for. The answers are the same.
- **What if a bug sends a berry to a cell that's taken?** The call panics, so the bug is noticed, but a game can't prove that its own aiming code never panics. The alternative is to take the nearest free cell and play on. No flight is known to get there.
- **Should nearly level angles be allowed?** Any up to 89.99° is, and a preview or a throw lists all of its bounces, which on a tall, narrow grid can be millions. The alternative is a limit on the angle or on the list.

## Rules that must always hold
1. My berry lands in the cell that the preview showed.
2. After my throw, every berry that's left hangs from the branch, and none that still hung from it has dropped.
3. No berry appears or vanishes: those before my throw, plus the one I threw, are those left, matched and dropped. Those that are left keep their cells and colors.
4. My berry sticks in an empty cell, against the first thing that it touches.
5. A match takes the whole group of my berry's color that it joins, if that's large enough, and nothing else.
6. A hint does what it promises anywhere within its margin, no aim has a wider margin, and I get a hint whenever a match can be made.

## Other rules
- A berry bounces when its edge meets a wall, and takes the empty cell that's nearest to its center when it first touches something.
- A berry that passes another at exactly the reach doesn't touch it, so at a reach of 1, a straight throw fits through a gap of one cell. At any other angle, rounding decides such a graze, in the same way for the preview and the throw.
- A tie goes to the left, both between two cells and between two allowed angles.
- Allowed angles may come in any order, and repeats are ignored.
- Only the group that the thrown berry joins can match, however large any other group is.
- A berry that sticks only to berries that are cut off drops with them, unless it matches.
- A hint's margin ends at the outermost allowed angles.
- Of hints with equal margins, the one that clears the most berries wins, then the straightest, and then the left one.
- A drawing is refused if it has a cell outside the grid, even an empty one.
