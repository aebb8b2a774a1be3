# Notes

## Open questions about the spec
None.

## Rules that must always hold
1. My berry lands in the cell that the preview showed.
2. After my throw, every berry that's left hangs from the branch, and none that still hung from it has dropped.
3. No berry appears or vanishes: those before my throw, plus the one I threw, are those left, matched and dropped. Those that are left keep their cells and colors.
4. My berry sticks in an empty cell, against the first thing that it touches.
5. A match takes the whole group of my berry's color that it joins, if that's large enough, and nothing else.
6. A hint does what it promises anywhere within its margin, no allowed angle has a wider margin, and I get a hint whenever a match can be made.
7. A push only lowers my berries: those before it, plus the new ones, are those left and dropped, and berries that touched before still touch.
8. After a push, every berry that's left hangs from the branch, and none that still hung from it has dropped.
9. However many rows have come in, my berry lands where the preview showed, and a hint keeps its promise. Rules 1 to 6 hold whether the top row is long or short.
10. A limit on effects never changes where my berry lands, or the board that my throw leaves.
11. The bounces that I'm shown are the first ones of my flight, in order.
12. My game can be released whichever of the package's calls it uses, with or without a promise to terminate.

## Other rules
- A berry bounces when its edge meets a wall, and takes the empty cell that's nearest to its center when it first touches something.
- A berry that passes another at exactly the reach doesn't touch it, so at a reach of 1, a straight throw fits through a gap of one cell. At any other angle, rounding decides such a graze, in the same way for the preview and the throw.
- A tie goes to the left, both between two cells and between two allowed angles.
- Allowed angles may come in any order, and repeats are ignored.
- Only the group that the thrown berry joins can match, however large any other group is.
- A berry that sticks only to berries that are cut off drops with them, unless it matches.
- A board may have berries that are already cut off. The next throw or push drops them, even if nothing matches.
- A throw that would stick below the last row is refused, even if it would have matched. Whether that ends the game is up to the caller.
- Any angle up to 89.99° is allowed. A preview always lists every bounce, and so does a throw unless the rules limit its effects.
- A throw with more effects than the limit loses its last bounces, and no more of them than it has to. It never loses anything else.
- A throw whose sticking, matches and drops alone are over the effect limit lists them all, with no bounces.
- A hint names the best of the allowed angles, since a launcher can only point at one of those. An aim between two of them may have a wider margin.
- A hint goes by its margin first, so an easy small match beats a hard large one.
- A hint's margin ends at the outermost allowed angles.
- Of hints with equal margins, the one that clears the most berries wins, then the straightest, and then the left one.
- A drawing is refused if it has a cell outside the grid, even an empty one.
- A push of more rows than there's room for is refused, even if the berries that wouldn't fit would have dropped.
- A new row with more cells than fit is refused, even if the extra ones are gaps. The refusal names the topmost such row, and comes before one for lack of room.
- Berries drop only once all of a push's rows are in. A new berry that drops at once is listed both as new and as dropped.
- Only a drawing's first line can be `short`, alone but for spaces. That line isn't counted as a row in errors.
- A library can pass any of the package's types to or from a phone app as plain data, failures included, apart from a board and a launcher. A game can't reach inside those.
