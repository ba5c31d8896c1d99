// Looks at versions, and checks which of them are retained.

import ../tilegrid { Area, Grid, NotRetained }
import ./helpers { everywhere, plenty, scribbled }

test "a version can be restored from while it's undone, but not once it's replaced" {
  var grid = scribbled(2, plenty)
  newest = grid.version()
  grid.undo()
  grid.restore(newest, everywhere)
  expect grid.get(0, 0) == 2 and grid.end_stroke() != newest
  expect grid.restore(newest, everywhere) fails NotRetained {}
}

test "a version that the budget dropped is refused" {
  var grid = scribbled(5, plenty)
  versions = grid.versions()
  grid.set_budget(40_000)
  expect grid.versions() == versions[3..]
  expect grid.restore_through(versions[2], everywhere, (_, _) => true) fails NotRetained {}
  expect grid.get(0, 0) == 5
  grid.restore(versions[3], everywhere)
  expect grid.get(0, 0) == 3
}

test "another grid's versions are refused, even if it was made in the same way" {
  var grid = scribbled(3, plenty)
  for foreign in scribbled(3, plenty).versions() {
    expect grid.restore(foreign, everywhere) fails NotRetained {}
    expect grid.restore_through(foreign, everywhere, (_, _) => true) fails NotRetained {}
  }

  expect grid.get(0, 0) == 3
}

test "a copy of a grid accepts the versions that it was copied with, and no later ones" {
  var grid = scribbled(1, plenty)
  common = grid.version()
  var twin = copy grid
  grid.set(0, 0, 2)
  twin.set(0, 0, 3)
  mine = grid.end_stroke()
  theirs = twin.end_stroke()
  expect grid.restore(theirs, everywhere) fails NotRetained {}
  expect twin.restore(mine, everywhere) fails NotRetained {}

  twin.restore(common, everywhere)
  expect twin.get(0, 0) == 1 and grid.get(0, 0) == 2
}

test "a version is looked at by its own bounds, and without the open stroke" {
  var grid = Grid<Char>.new(Area(62, 0, 4, 1), 'a', plenty)
  grid.set(65, 0, 'b')
  wide = grid.end_stroke()
  grid.resize(Area(60, 0, 4, 1))
  grid.fill(everywhere, 'c')

  var row = ""
  grid.each_from(wide, everywhere, (_, _, cell) => row.push_char(cell))
  expect row == "aaab" and grid.bounds_of(wide) == Area(62, 0, 4, 1)
  expect grid.get_from(wide, 65, 0) == 'b' and grid.get_from(wide, 61, 0) is none
  expect grid.get_from(wide, Int.max_value(), Int.min_value()) is none
  expect grid.get_from(grid.version(), 61, 0) == 'a' and grid.get(61, 0) == 'c'
}

test "looking at another grid's version is refused, even out of bounds" {
  grid = scribbled(1, plenty)
  foreign = scribbled(1, plenty).version()
  expect grid.bounds_of(foreign) fails NotRetained {}
  expect grid.get_from(foreign, each(0, -1), 0) fails NotRetained {}
  expect grid.each_from(foreign, Area(0, 0, 0, 0), (_, _, _) => {}) fails NotRetained {}
}
