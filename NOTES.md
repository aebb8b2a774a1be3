# Notes

## Open questions about the spec
None.

## Rules that must always hold
They hold whether the top row is long or short, and however many rows have come in.

1. My berry lands in the cell that the preview showed.
2. After a throw or a push, every berry that's left hangs from the branch, and none that still hung from it has dropped.
3. No berry appears or vanishes: those that were there, plus those that I threw or pushed in, are those left, matched and dropped. Those that are left keep their colors. A throw moves none of them, and a push matches nothing and only lowers them, so berries that touched before still touch.
4. My berry sticks in an empty cell, against the first thing that it touches.
5. A match takes the whole group of my berry's color that it joins, if that's large enough, and nothing else, however large any other group is.
6. A hint does what it promises anywhere within its margin, no allowed angle has a wider margin, and I get a hint whenever a match can be made.
7. A limit on effects never changes where my berry lands, or the board that my throw leaves.
8. The bounces that I'm shown are the first ones of my flight, in order.
9. My game can be released whichever of the package's calls it uses, with or without a promise to terminate.

## Other rules
- A berry bounces when its edge meets a wall, and takes the empty cell that's nearest to its center when it first touches something. Of two cells that are equally near, it takes the left one.
- A berry that passes another at exactly the reach doesn't touch it, so at a reach of 1, a straight throw fits through a gap of one cell. At any other angle, rounding decides such a graze, in the same way for the preview and the throw.
- Allowed angles may come in any order, and repeats are ignored.
- A board may have berries that are already cut off. The next throw or push drops them, even if nothing matches, and a hint counts them. A throw can still match them, and a berry that sticks only to them drops with them unless it does.
- A throw that would stick below the last row is refused, even if it would have matched. Whether that ends the game is up to the caller.
- A hint goes by its margin first, so an easy small match beats a hard large one. Of equal margins, the one that clears the most berries wins, then the straightest, and then the left one.
- A hint's margin ends at the outermost allowed angles.
- A push of more rows than there's room for is refused, even if the berries that wouldn't fit would have dropped.
- A new row with more cells than fit is refused, even if the extra ones are gaps. The refusal names the topmost such row, and comes before one for lack of room. A row with fewer cells is empty on the right.
- A push lists its new berries in reading order and its drops from the lowest row up, all at their cells after the move.
- Berries drop only once all of a push's rows are in. A new berry that drops at once is listed both as new and as dropped.
- A drawing is refused if it has a cell outside the grid, even an empty one.
- Only a drawing's first line can be `short`, alone but for spaces. That line isn't counted as a row in errors.
- A game can't reach inside a board or a launcher.
