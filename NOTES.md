# Notes

## Open questions
- **A step that's larger than the whole budget.** The spec says to stay within the budget, so the step is dropped with all before it, and can't be undone. Keeping it would break the budget instead.
- **Restoring where the earlier grid had no cell,** because it has grown since. Those cells are left as they are, rather than cleared.
- **The grant for `Random`.** Two grids that are made alike are the same value, so only something from outside can tell their versions apart. Each version has a random tag of 63 bits, and so a program that imports the package has to grant it `may use Random`. An id from the caller would need no grant, but wouldn't tell a grid from its copy.
- **Redo.** The spec doesn't mention it. It's offered, and a version that was undone counts as retained until the next step replaces it.

## Rules that must always hold
1. Undo gives me back every cell exactly, even those that a resize cut off.
2. Restoring through a mask changes nothing outside it, and I can undo it.
3. A version that I restore from gives me the cells as they were then. If it has been dropped, or is another grid's, I'm refused, and never given another.
4. A stroke that leaves a tile as it was stores no copy of that tile, and a uniform tile is stored as one value.
5. The history stays within my budget, and loses only its oldest steps, and no more of them than it must. Steps that I've undone go last. A tile that several versions share is counted once.
6. If I redraw the areas that are reported, my screen matches the grid.

## Other rules
- Edits ignore cells that are out of bounds, and a cell that is given the value it has doesn't count as changed.
- A stroke that leaves every cell as it was isn't a step, and doesn't stop a redo.
- Undo and redo first end an open stroke. So undo takes that stroke back, and redo finds nothing to do if it changed anything. If the stroke is larger than the whole budget, undo cancels it, so it can't be redone and the history is left alone.
- A resize to the same bounds isn't a step, though it ends an open stroke.
- A copy of a grid accepts the versions that it was copied with, and neither accepts those that the other makes afterward.
- Dropping the newest undone step can raise the history's size, if that version shared restored tiles with older ones. More steps then go, until the rest fit.
