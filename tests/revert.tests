// Goes back to a version as a step of its own.

import ../tilegrid { Area, Grid, NotRetained }
import ./helpers { blank, dab, invert, kib, mib, photo, photo_cell, whole }

test "a revert ends an open stroke unless it's refused, and works even if that drops its version" {
  var grid = blank()
  undone = dab(edit grid, 1, 1, 5)
  grid.undo()
  grid.set(2, 2, 6)
  expect grid.get_from(grid.version(), 2, 2) == 0

  expect grid.revert(blank().version()) fails NotRetained {}
  expect grid.get(2, 2) == 6 and grid.undo_count() == 0 and grid.redo_count() == 1

  grid.revert(undone)
  expect grid.get(1, 1) == 5 and grid.get(2, 2) == 0 and grid.undo_count() == 2
  expect grid.revert(undone) fails NotRetained {}

  grid.undo()
  expect grid.get(1, 1) == 0 and grid.get(2, 2) == 6
  expect grid.revert(grid.version()).is_empty()
  expect grid.undo_count() == 1 and grid.redo_count() == 1
}

test "a revert works if the stroke that it ends pushes its version out of the budget" {
  var grid = photo(mib)
  original = grid.version()
  grid.paint(whole, (_, _, cell) => ~cell)
  grid.revert(original)
  grid.each(whole, (x, y, cell) => { expect cell == photo_cell(x, y) })
  expect grid.versions().size == 1 and grid.version() != original
}

test "a revert to another version with the same cells makes no step, and doesn't stop a redo" {
  var grid = photo()
  original = grid.version()
  invert(edit grid)
  same = invert(edit grid)
  dab(edit grid, 0, 0)
  grid.undo()
  expect grid.revert(original).is_empty() and grid.version() == same and grid.redo_count() == 1
}

test "a revert stores no copy of a tile that it leaves as it was" {
  var grid = photo()
  original = grid.version()
  invert(edit grid)
  invert(edit grid)
  dab(edit grid, 70, 3)
  grid.resize(Area(0, 0, 1024, 1000))
  bytes = grid.history_bytes()
  expect grid.revert(original) == [Area(0, 1000, 1024, 24), Area(70, 3, 1, 1)]

  // It saves the dabbed tile, and takes back the one that the first inversion saved.
  expect grid.history_bytes() - bytes < kib
}

test "a revert brings back cells that were cut off, and none that its version had lost" {
  var grid = blank()
  grid.fill(Area(0, 0, 100, 100), 3)
  wide = dab(edit grid, 20, 0, 4)
  grid.resize(Area(0, 0, 10, 10))
  narrow = grid.version()
  grid.resize(Area(0, 0, 100, 100))

  grid.revert(wide)
  expect grid.get(20, 0) == 4 and grid.get(99, 99) == 3
  grid.revert(narrow)
  grid.resize(Area(0, 0, 100, 100))
  expect grid.get(9, 0) == 3 and grid.get(20, 0) == 0 and grid.get(99, 99) == 0
}

test "a revert from one empty area to another is a step" {
  var grid = Grid<u32>.new(Area(0, 0, 0, 5), 0, mib)
  first = grid.version()
  grid.resize(Area(0, 0, 5, 0))
  expect grid.revert(first).is_empty() and grid.bounds() == Area(0, 0, 0, 5)
  expect grid.undo_count() == 2
}
