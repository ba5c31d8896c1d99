# Notes

## Open questions
- **A `Frozen` in a cell can't be counted truly,** since Stet can't say whether two are shared, or what spare room one has. It's counted for each cell. So a tile whose cells all share a sprite of 16 KB counts as 67 MB, and with a budget of 50 MB a small stroke on it drops the whole history. Counting it once, or not at all, would break the budget for cells that don't share. And a `Frozen` of a Text that was cut from 20 KB to a few bytes isn't counted at 20 KB, so such cells can go far over the budget. Storing a copy would mend that, but would end all sharing.
- **What's kept for redo.** The budget covers what the history adds to the newest version's cells. So a picture of 256 MB that was painted on a blank grid and then undone is kept, whatever the budget. Memory is then no more than it was before the undo. Counting it would make such an undo lose its redo, and older steps too.
- **An open stroke isn't limited by the budget.**
- **Small things are counted high.** A step of a few uniform tiles, or a cell's small Map or Set, is counted at up to three times its size, so a history of those is shorter than it could be. A closer count would rely on more of the runtime's layout.
- **A step that's larger than the whole budget.** The spec says to stay within the budget, so the step is dropped with all before it, and can't be undone. Keeping it would break the budget instead.
- **Restoring where the earlier grid had no cell,** because it has grown since. Those cells are left as they are, rather than cleared.
- **The grant for `Random`.** Two grids that are made alike are the same value, so only something from outside can tell their versions apart. Each version has a random tag of 63 bits, and so a program that imports the package has to grant it `may use Random`. An id from the caller would need no grant, but wouldn't tell a grid from its copy.
- **Redo.** The spec doesn't mention it. It's offered, and a version that was undone counts as retained until the next step replaces it.

## Rules that must always hold
1. Undo gives me back every cell exactly, even those that a resize cut off.
2. Restoring through a mask changes nothing outside it, and I can undo it.
3. A version that I restore from gives me the cells as they were then. If it has been dropped, or is another grid's, I'm refused, and never given another.
4. A stroke that leaves a tile as it was stores no copy of that tile, and a uniform tile is stored as one value.
5. The history stays within my budget, and loses no more steps than it must: no step to undo is lost if it would fit beside those that are kept. A tile that several versions share is counted once.
6. If I redraw the areas that are reported, my screen matches the grid.
7. Covering an area in one color takes little memory, however small the edits that I do it with.

## Other rules
- Edits ignore cells that are out of bounds, and a cell that is given the value it has doesn't count as changed.
- A stroke that leaves every cell as it was isn't a step, and doesn't stop a redo.
- Undo and redo first end an open stroke. So undo takes that stroke back, and redo finds nothing to do if it changed anything. If the stroke is larger than the whole budget, undo cancels it, so it can't be redone and the history is left alone.
- A resize to the same bounds isn't a step, though it ends an open stroke.
- A copy of a grid accepts the versions that it was copied with, and neither accepts those that the other makes afterward.
- A lowered budget first keeps as many steps to redo as would fit if there were none to undo, and the others go from the far end. Beside those, it keeps as many of the newest steps to undo as fit. It leaves the cells, an open stroke and the current version alone.
- "Fit" goes by what the history would count for the steps that are kept. So older steps can cost more once an undone version has gone, if it shared restored tiles with them.
