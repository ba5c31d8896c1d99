// Edits and resizes a grid, and undoes and redoes that.

import ../tilegrid { Area, Grid }
import ./helpers { everywhere, plenty }

test "edits are clipped to the grid, and report what they changed in each tile" {
  var grid = Grid<Text>.new(Area(0, 0, 100, 10), "sea", plenty)
  expect grid.fill(Area(60, 8, 500, 500), "sand") == [Area(60, 8, 4, 2), Area(64, 8, 36, 2)]
  expect grid.fill(Area(59, 8, 9, 1), "sand") == [Area(59, 8, 1, 1)]
  expect grid.set(0, 0, "ship") and not grid.set(0, 0, "ship") and not grid.set(-1, 0, "ship")
  expect grid.get(99, 9) == "sand" and grid.get(99, 7) == "sea" and grid.get(100, 9) is none
  expect grid.get(Int.max_value(), Int.min_value()) is none
}

test "a brush is called once for each cell" {
  var grid = Grid<Int>.new(Area(0, 0, 70, 70), 0, plenty), calls = 0
  grid.paint(everywhere, (_, _, cell) => {
    calls += 1
    cell + 1
  })

  expect calls == 70 * 70 and grid.get(69, 69) == 1
}

test "the largest grid can be painted at its corners, and cleared" {
  far = 1 << 61
  var grid = Grid<u8>.new(everywhere, 0, plenty)
  expect grid.set(-far, -far, 1) and grid.set(far - 1, far - 1, 2) and not grid.set(far, far, 3)
  expect grid.fill(everywhere, 0) == [Area(-far, -far, 1, 1), Area(far - 1, far - 1, 1, 1)]
}

test "a stroke is undone and redone as one step" {
  var grid = Grid<u8>.new(Area(0, 0, 200, 200), 0, plenty)
  grid.set(1, 1, 5)
  grid.set(1, 1, 6)
  grid.set(199, 199, 7)
  grid.end_stroke()
  expect grid.undo() == [Area(1, 1, 1, 1), Area(199, 199, 1, 1)]
  expect grid.get(1, 1) == 0 and grid.undo() is none
  expect grid.redo() == [Area(1, 1, 1, 1), Area(199, 199, 1, 1)]
  expect grid.get(1, 1) == 6 and grid.redo() is none
}

test "undo keeps the sign of a zero, and a NaN doesn't count as a change" {
  nan = 0.0 / 0.0
  var grid = Grid<F64>.new(Area(0, 0, 3, 1), 0.0, plenty)
  grid.set(1, 0, -0.0)
  grid.end_stroke()
  grid.fill(grid.bounds(), nan)
  grid.end_stroke()
  expect grid.fill(grid.bounds(), nan).is_empty()

  grid.undo()
  expect grid.get(0, 0)?.bits() == 0 and grid.get(1, 0)?.bits() == 1 << 63
}

test "undo brings back what a resize cut off, and growing again doesn't" {
  var grid = Grid<u8>.new(Area(0, 0, 200, 10), 0, plenty)
  grid.fill(grid.bounds(), 3)
  grid.set(20, 5, 4)
  expect grid.resize(Area(0, 0, 10, 10)) == [Area(10, 0, 190, 10)]
  expect grid.get(20, 5) is none

  expect grid.resize(Area(-5, 0, 205, 10)) == [Area(-5, 0, 5, 10), Area(10, 0, 190, 10)]
  expect [-1, 9, 10, 20, 199].map(x => grid.get(x, 5) else 99) == [0, 3, 0, 0, 0]

  grid.undo()
  grid.undo()
  expect [-1, 9, 10, 20, 199].map(x => grid.get(x, 5) else 99) == [99, 3, 3, 4, 3]
}

test "a grid can shrink to nothing from the largest size" {
  var grid = Grid<u8>.new(everywhere, 0, plenty)
  grid.set(-7, 1 << 60, 1)
  expect grid.resize(Area(0, 0, 0, 0)) == [everywhere]
  expect grid.fill(everywhere, 2).is_empty()
  expect grid.undo() == [everywhere] and grid.get(-7, 1 << 60) == 1
}
