// Brushes a version's cells back.

import ../tilegrid { Area, Grid }
import ./helpers { blank, dab, everywhere, mib, plenty }

test "a restore changes nothing if the grid has moved clear of the version's bounds" {
  var grid = blank()
  kept = dab(edit grid, 70, 70, 5)
  both_bounds = Set.of([grid.bounds(), Area(-300, 200, 10, 20)])
  moved = grid.resize(Area(-300, 200, 10, 20))
  expect moved.size == 2 and Set.of(moved) == both_bounds

  expect grid.restore(kept, Area(-1000, -1000, 2000, 2000)).is_empty()
  grid.end_stroke()
  expect grid.undo_count() == 2

  moved_back = grid.undo() else []
  expect moved_back.size == 2 and Set.of(moved_back) == both_bounds and grid.get(70, 70) == 5
}

test "the whole of the largest grid can be restored through a mask, and that can be cancelled" {
  var grid = Grid<u32>.new(everywhere, 0, 64 * mib)
  first = grid.version()
  y = 1 << 60
  grid.set(-7, y, 1)
  grid.set(-8, y, 2)
  grid.end_stroke()

  expect grid.restore_through(first, grid.bounds(), (x, _) => x % 2 == 0) == [Area(-8, y, 1, 1)]
  expect grid.get(-8, y) == 0 and grid.get(-7, y) == 1
  expect grid.cancel_stroke() == [Area(-8, y, 1, 1)]
  expect grid.get(-8, y) == 2 and grid.undo_count() == 1
}

fn first_row(grid: Grid<Char>) -> Text {
  var row = ""
  grid.each(Area(0, 0, 1000, 1), (_, _, cell) => row.push_char(cell))
  row
}

test "restoring through a mask changes only what it accepts, and can be undone" {
  var grid = Grid<Char>.new(Area(62, 0, 5, 1), 'a', plenty)
  grid.fill(grid.bounds(), 'b')
  earlier = grid.end_stroke()
  grid.fill(grid.bounds(), 'c')
  grid.end_stroke()

  changes = grid.restore_through(earlier, Area(63, 0, 9, 1), (x, _) => x % 2 == 0)
  expect changes == [Area(64, 0, 3, 1)] and first_row(grid) == "ccbcb"
  grid.undo()
  expect first_row(grid) == "ccccc"
}

test "restoring leaves alone the cells that the version didn't have" {
  var grid = Grid<Char>.new(Area(0, 0, 2, 1), 'a', plenty)
  narrow = grid.version()
  grid.resize(everywhere)
  grid.fill(Area(0, 0, 4, 1), 'b')
  grid.restore(narrow, everywhere)
  expect first_row(grid).starts_with("aabba")
}
