# Notes

## Rules that must always hold
1. Undo gives me back every cell exactly, even those that a resize cut off.
2. Restoring through a mask changes nothing outside it, and I can undo it.
3. A version that I restore from gives me the cells as they were then. If it's no longer retained, or is another grid's, I'm refused, and never given another.
4. A stroke that leaves a tile as it was stores no copy of that tile.
5. A uniform tile is stored as one value, and covering an area in one color takes little memory, however small the edits that I do it with.
6. In a native or a Wasm build, including a page that's made as README.md shows, the history stays within my budget. It loses no more steps than it must: no step to undo is lost if it would fit beside those that are kept. A tile that several versions share is counted once.
7. If I redraw the areas that are reported, my screen matches the grid.
8. A pinned version gives me its bounds and every cell exactly as they were, whatever I do, until I unpin it. Unpinning it frees what only that version held, and leaves the other pins exact.
9. A pin never costs me a step to undo or redo.
10. Reverting gives me exactly that version, and undoing it gives me exactly what I had.
11. Joining changes no cell of the grid. Afterward, one undo gives me exactly what two would have, however many joins came before, and one redo brings it all back.

## Other rules
- Edits ignore cells that are out of bounds, and a cell that is given the value it has doesn't count as changed.
- A stroke, a resize or a revert that leaves the bounds and every cell as they were isn't a step, and doesn't stop a redo.
- A resize ends an open stroke, even if it's to the same bounds.
- Undo and redo first end an open stroke, so redo finds nothing to do if the stroke changed anything. If the stroke is larger than the whole budget, undo cancels it instead, and leaves the history alone.
- A revert works even if ending the open stroke drops its version.
- Pinning twice is the same as once.
- `pin_bytes` leaves out an open stroke.
- A copy of a grid accepts the versions that it was copied with, and neither accepts those that the other makes afterward. It starts with the same pins, and each then has its own.
- Whether steps fit the budget goes by what the history would count for those that are kept. So older steps can cost more once an undone version has gone, if it shared restored tiles with them.
- Two steps that cancel each other are still joined into one step.
