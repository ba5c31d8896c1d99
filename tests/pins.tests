// Pins versions, and then loses the steps that led to them.

import ../tilegrid { Area, Grid, NotRetained, Version }
import ./helpers { blank, dab, invert, kib, mib, photo, photo_cell, whole }

test "a pinned version outlasts the budget, until it's unpinned" {
  var grid = photo(mib)
  original = grid.version()
  grid.pin(original)
  grid.pin(original)
  inverted = invert(edit grid)
  expect grid.undo_count() == 0 and grid.history_bytes() == 0
  expect grid.versions() == [inverted] and grid.pins() == [original]
  expect 4 * mib <= grid.pin_bytes() <= 4 * mib + 512 * kib
  expect grid.get_from(original, 3, 2) == 233_215

  grid.restore_through(original, whole, (x, y) => x < y)
  expect grid.get(2, 3) == 330_025 and grid.get(3, 2) == 4_294_734_080

  expect grid.unpin(original) and grid.pin_bytes() == 0
  expect grid.get_from(original, 3, 2) fails NotRetained {}
  expect grid.restore(original, whole) fails NotRetained {}
  expect grid.revert(original) fails NotRetained {}
  expect grid.pin(original) fails NotRetained {}
  expect not grid.unpin(original)
}

test "pins share their tiles, and a copy of a grid has pins of its own" {
  var grid = photo()
  original = grid.version()
  grid.pin(original)
  dabbed = dab(edit grid, 0, 0)
  grid.pin(dabbed)
  invert(edit grid)
  expect grid.pin_bytes() < 256 * kib
  grid.set_budget(0)
  expect 4 * mib <= grid.pin_bytes() <= 4 * mib + 512 * kib

  var twin = copy grid
  expect twin.unpin(original)
  expect twin.get_from(original, 0, 0) fails NotRetained {}
  expect twin.get_from(dabbed, 0, 0) == 1 and twin.get_from(dabbed, 3, 2) == 233_215
  expect grid.get_from(original, 0, 0) == 0
}

fn diagonal(grid: Grid<u32>) -> List<u32?> { [1, 2, 3].map(n => grid.get(n, n)) }

test "an undone version can be pinned, and reverted to once it has been replaced" {
  var grid = blank()
  start = grid.version()
  first = dab(edit grid, 1, 1, 5)
  second = dab(edit grid, 2, 2, 6)
  for _ in 0..2 { grid.undo() }
  grid.pin(second)
  grid.pin(start)
  expect grid.pins() == [start, second] and grid.redo_count() == 2

  dab(edit grid, 3, 3, 7)
  expect grid.bounds_of(first) fails NotRetained {}
  expect grid.revert(second) == [Area(1, 1, 3, 3)] and diagonal(grid) == [5, 6, 0]
  expect grid.undo_count() == 2 and grid.version() != second
  grid.undo()
  expect diagonal(grid) == [0, 0, 7]
}

test "a pinned version keeps its bounds, and the cells that have since been cut off" {
  var grid = photo()
  original = grid.version()
  grid.pin(original)
  grid.resize(Area(0, 0, 100, 100))
  cropped = grid.version()
  grid.pin(cropped)
  grid.resize(Area(-10, 0, 60, 50))
  grid.fill(grid.bounds(), 9)
  grid.end_stroke()
  grid.set_budget(0)
  grid.set_budget(64 * mib)

  expect grid.bounds_of(original) == whole and grid.get_from(original, 1023, 1023) == 115_238_904
  expect grid.get_from(original, -1, 0) is none
  var visits = 0
  grid.each_from(original, Area(-2000, -2000, 4000, 4000), (_, _, _) => visits += 1)
  expect visits == 1_048_576

  grid.revert(original)
  expect grid.bounds() == whole
  grid.each(whole, (x, y, cell) => { expect cell == photo_cell(x, y) })
  grid.undo()
  expect grid.bounds() == Area(-10, 0, 60, 50)
  grid.each(grid.bounds(), (_, _, cell) => { expect cell == 9 })

  grid.revert(cropped)
  grid.resize(Area(0, 0, 200, 200))
  expect grid.get(99, 99) == 11_152_152 and grid.get(100, 99) == 0
}

test "pins never change the history's bytes, or which steps are kept" {
  var grid = photo(mib), unpinned = photo(mib)
  for n in 0..1000 {
    version = dab(edit grid, n, n)
    dab(edit unpinned, n, n)
    if n % 100 == 99 { grid.pin(version) }
    expect grid.undo_count() == unpinned.undo_count()
    expect grid.history_bytes() == unpinned.history_bytes()
  }

  expect grid.pins().size == 10
  for at, version in grid.pins() {
    var right = 0
    grid.each_from(version, whole, (x, y, cell) => {
      right += Int(cell == if x == y and x < 100 * (at + 1) { 1 } else { photo_cell(x, y) })
    })

    expect right == 1024 * 1024
  }
}

test "another grid's version can't be pinned, or unpin the one with its number" {
  var grid = blank(), other = blank()
  mine = dab(edit grid, 0, 0)
  foreign = dab(edit other, 0, 0)
  grid.pin(mine)
  grid.set_budget(0)
  dab(edit grid, 1, 1)
  expect grid.pin(foreign) fails NotRetained {}
  expect grid.get_from(foreign, 0, 0) fails NotRetained {}
  expect not grid.unpin(foreign) and grid.pins() == [mine]
}

test "a pin's memory doesn't follow the number of steps" {
  var grid = photo(0)
  original = grid.version()
  grid.pin(original)
  for n in 1..=20_000 { dab(edit grid, 0, 0, u32(n)) }
  expect grid.pin_bytes() < 64 * kib and grid.get_from(original, 0, 0) == 0
}

test "a pin holds nothing for tiles that are outside its bounds" {
  var grid = blank()
  grid.pin(grid.version())
  grid.set_budget(0)
  grid.resize(Area(0, 0, 6400, 6400))
  grid.fill(grid.bounds(), 7)
  grid.end_stroke()
  expect grid.pin_bytes() < 2 * kib
}

fn flood(edit grid: Grid<Text>, letter: Str) -> ignorable Version {
  grid.fill(grid.bounds(), letter.repeat(mib))
  grid.end_stroke()
}

test "a uniform tile counts once for all the pins that have it, and not while a step does" {
  var grid = Grid<Text>.new(Area(0, 0, 65, 1), "", 64 * mib)
  grid.fill(Area(0, 0, 64, 1), "a".repeat(mib))
  grid.end_stroke()

  // Each of these replaces the one before.
  for n in 0..10 {
    grid.set(64, 0, "{n}")
    grid.pin(grid.end_stroke())
    grid.undo()
  }

  flood(edit grid, "b")
  expect grid.pin_bytes() < 64 * kib
  grid.set_budget(0)
  expect mib < grid.pin_bytes() < mib + 64 * kib
}

test "a uniform tile that has come back to the grid stops counting once its step is dropped" {
  var grid = Grid<u32>.new(Area(0, 0, 6400, 6400), 0, each(0, 64 * mib))
  grid.fill(grid.bounds(), 7)
  flat = grid.end_stroke()
  grid.pin(flat)
  grid.pin(dab(edit grid, 0, 0))
  grid.fill(grid.bounds(), 8)
  grid.revert(flat)
  dab(edit grid, 64, 0)
  grid.set_budget(0)
  expect grid.pin_bytes() < 32 * kib
  expect grid.pins().map(version => grid.get_from(version, 0, 0)) == [7, 1]
  expect grid.get_from(flat, 64, 0) == 7 and grid.get_from(flat, 6399, 6399) == 7
}
