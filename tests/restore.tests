// Brushes a version's cells back.

import ../tilegrid { Area, Grid }
import ./helpers { blank, dab, mib }

test "a restore changes nothing if the grid has moved clear of the version's bounds" {
  var grid = blank()
  kept = dab(edit grid, 70, 70, 5)
  both_bounds = Set.of([grid.bounds(), Area(-300, 200, 10, 20)])
  moved = grid.resize(Area(-300, 200, 10, 20))
  expect moved.size == 2 and Set.of(moved) == both_bounds

  expect grid.restore(kept, Area(-1000, -1000, 2000, 2000)).is_empty()
  grid.end_stroke()
  expect grid.undo_count() == 2

  moved_back = grid.undo() else []
  expect moved_back.size == 2 and Set.of(moved_back) == both_bounds and grid.get(70, 70) == 5
}

test "the whole of the largest grid can be restored through a mask, and that can be cancelled" {
  var grid = Grid<u32>.new(Area(-(1 << 61), -(1 << 61), 1 << 62, 1 << 62), 0, 64 * mib)
  first = grid.version()
  y = 1 << 60
  grid.set(-7, y, 1)
  grid.set(-8, y, 2)
  grid.end_stroke()

  expect grid.restore_through(first, grid.bounds(), (x, _) => x % 2 == 0) == [Area(-8, y, 1, 1)]
  expect grid.get(-8, y) == 0 and grid.get(-7, y) == 1
  expect grid.cancel_stroke() == [Area(-8, y, 1, 1)]
  expect grid.get(-8, y) == 2 and grid.undo_count() == 1
}
