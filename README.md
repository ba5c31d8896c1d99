# tilegrid

Undo for very large grids of any cell type. SPEC.md says what it's for.
