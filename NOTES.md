# Notes

## Open questions
- Does the order of a call's areas matter? It's taken not to. A joined step lists its older step's areas first, unless the newer one has over 64 tiles more, and then it lists the newer one's first, since that's what makes the join quick. The areas themselves are the same.

## Rules that must always hold
1. Undo gives me back every cell exactly, even those that a resize cut off.
2. Restoring through a mask changes nothing outside it, and I can undo it.
3. A version that I restore from gives me the cells as they were then. If it's no longer retained, or is another grid's, I'm refused, and never given another.
4. A stroke that leaves a tile as it was stores no copy of that tile, and a uniform tile is stored as one value.
5. In a native or a Wasm build, the history stays within my budget, and loses no more steps than it must: no step to undo is lost if it would fit beside those that are kept. A tile that several versions share is counted once.
6. If I redraw the areas that are reported, my screen matches the grid.
7. Covering an area in one color takes little memory, however small the edits that I do it with.
8. A pinned version gives me its bounds and every cell exactly as they were, whatever I do, until I unpin it.
9. A pin never costs me a step to undo or redo.
10. Reverting gives me exactly that version, and undoing it gives me exactly what I had.
11. After a join, one undo gives me exactly what two would have, however many joins came before, and one redo brings it all back.
12. Joining changes no cell of the grid.
13. In a page that's made as README.md shows, the history stays within my budget.
14. Unpinning one version leaves every other pinned version exact, and frees what only that one held.

## Other rules
- Edits ignore cells that are out of bounds, and a cell that is given the value it has doesn't count as changed.
- A stroke that leaves every cell as it was isn't a step, and doesn't stop a redo.
- Undo and redo first end an open stroke. So undo takes that stroke back, and redo finds nothing to do if it changed anything. If the stroke is larger than the whole budget, undo cancels it, so it can't be redone and the history is left alone.
- A version is retained exactly when undo and redo reach it, or it's pinned. So one that was undone is retained until the next step replaces it, and can be pinned until then.
- Pinning twice is the same as once. Pinning and unpinning aren't steps, and leave the cells, an open stroke and redo alone.
- Looking at a version goes by its own bounds, and never shows an open stroke.
- A revert first ends an open stroke, and works even if that drops its version. One that's refused leaves the stroke open.
- A revert to the same bounds and cells isn't a step, and doesn't stop a redo. Any other is a step like the rest, so it can't be undone if it's larger than the whole budget.
- Pins are outside the budget. Their bytes are what they add to the grid's cells and the history, without an open stroke, and follow the tiles that have been changed since their versions.
- A uniform tile is just a value, so a restore or a revert copies it, as does a join for a pin between its two steps, and the copy counts by itself. A pin's copy of one that has come back to the grid is freed some time after that step has been dropped, unless a later pin needs another tile in that place.
- A restore leaves alone the cells that its version didn't have, because the grid has grown since.
- A resize to the same bounds isn't a step, though it ends an open stroke.
- A copy of a grid accepts the versions that it was copied with, and neither accepts those that the other makes afterward. It starts with the same pins, and each then has its own.
- A lowered budget first keeps as many steps to redo as would fit if there were none to undo, and the others go from the far end. Beside those, it keeps as many of the newest steps to undo as fit. It leaves the cells, an open stroke and the current version alone.
- "Fit" goes by what the history would count for the steps that are kept. So older steps can cost more once an undone version has gone, if it shared restored tiles with them.
- A join makes one step of the two newest steps to undo, even if they cancel each other. With fewer than two it says no. It isn't a step, can't be taken back, and leaves the current version, an open stroke and the steps to redo alone.
- The version between two joined steps is no longer listed, so it stays retained only if it's pinned.
- A joined step stores no copy of a tile that its second step put back as it was. On the grid's edge, that includes the tile's cells that are out of bounds.
- If a joined step takes more than the two did, the oldest steps are dropped until the rest fit, as after any step. If the budget would drop the joined step itself, the call says no and changes nothing.
