// Checks which steps the budget keeps, as steps are made and as it's lowered.

import ../tilegrid { Area, Grid, NotRetained }
import ./helpers { dab, invert, mib, photo, plenty, scribbled, whole }

// Its 101 steps take 1.7 MB.
fn retouched_photo() -> Grid<u32> {
  var grid = photo()
  for x in 0..1000 by 10 { dab(edit grid, x, 0) }
  grid
}

test "an undone step that's over a new budget goes, and the steps before it stay" {
  var grid = retouched_photo()
  bytes = grid.history_bytes()
  inverted = invert(edit grid)
  grid.undo()
  grid.set_budget(3 * mib)
  expect grid.undo_count() == 101 and grid.redo_count() == 0 and grid.history_bytes() == bytes
  expect grid.restore(inverted, whole) fails NotRetained {}

  for _ in 0..101 { grid.undo() }
  grid.each(whole, (_, _, cell) => { expect cell == 0 })
}

test "an undone step that has to go costs no step to undo" {
  var grid = retouched_photo(), never_inverted = retouched_photo()
  invert(edit grid)
  grid.undo()
  grid.set_budget(mib)
  never_inverted.set_budget(mib)
  expect grid.undo_count() == 61 and never_inverted.undo_count() == 61 and grid.redo_count() == 0
  expect grid.history_bytes() == never_inverted.history_bytes()
}

test "an undone step that fits a new budget stays, with the newest steps that fit beside it" {
  var grid = retouched_photo()
  inverted = invert(edit grid)
  grid.undo()
  grid.set_budget(5 * mib)
  expect grid.undo_count() == 57 and grid.redo_count() == 1
  expect grid.redo() is not none and grid.version() == inverted and grid.get(0, 0) == ~u32(1)
}

test "redo is cut off at the step that doesn't fit, and the steps to undo stay" {
  var grid = retouched_photo()
  dab(edit grid, 0, 1)
  invert(edit grid)
  dab(edit grid, 0, 2)
  for _ in 0..3 { grid.undo() }
  grid.set_budget(3 * mib)
  expect grid.undo_count() == 101 and grid.redo_count() == 1
  expect grid.redo() is not none and grid.get(0, 1) == 1
  expect grid.redo() is none
}

test "a step to undo has to fit with the tiles that a dropped version shared" {
  var grid = photo()
  original = grid.version()
  grid.fill(whole, 0)
  grid.end_stroke()
  grid.paint(whole, (x, y, _) => u32(x + y))
  grid.end_stroke()
  grid.restore(original, whole)
  grid.end_stroke()
  for _ in 0..2 { grid.undo() }
  grid.set_budget(3 * mib)
  expect grid.undo_count() == 0 and grid.redo_count() == 1
}

test "undoing an open stroke makes room for it as a step, and cancelling it doesn't" {
  var grid = Grid<u32>.new(whole, 0, mib)
  grid.paint(whole, (x, y, _) => u32(x + y))
  grid.end_stroke()
  for n in 1..=50 { dab(edit grid, n, 0, 9999) }
  expect grid.undo_count() == 51
  grid.fill(Area(0, 0, 640, 384), 7)

  var undone = copy grid
  undone.undo()
  expect undone.undo_count() == 2 and undone.redo_count() == 1
  expect undone.get(50, 0) == 9999 and undone.get(51, 0) == 51

  grid.cancel_stroke()
  expect grid.undo_count() == 51 and grid.redo_count() == 0
  expect grid.get(50, 0) == 9999 and grid.get(51, 0) == 51
}

test "the oldest steps are dropped to stay within the budget" {
  var grid = scribbled(10, 60_000)
  expect grid.undo_count() == 3 and 3 * 16_384 < grid.history_bytes() <= 60_000
  while grid.undo() is not none {}
  expect grid.get(0, 0) == 7 and grid.redo_count() == 3
}

test "a step that doesn't fit alone is made, but can't be undone" {
  var grid = scribbled(2, 10_000)
  expect grid.history_bytes() == 0 and grid.undo() is none and grid.get(0, 0) == 2
}

test "a smaller budget takes old steps first, and then the far end of redo" {
  var grid = scribbled(6, plenty)
  for _ in 0..3 { grid.undo() }
  grid.set_budget(70_000)
  expect grid.undo_count() == 1 and grid.redo_count() == 3
  grid.set_budget(40_000)
  expect grid.undo_count() == 0 and grid.redo_count() == 2 and grid.budget() == 40_000
  while grid.redo() is not none {}
  expect grid.get(0, 0) == 5
}

test "an open stroke can be undone even if it's over the budget, and older steps survive" {
  var grid = scribbled(1, 10_000)
  grid.set(0, 0, 2)
  expect grid.undo() == [Area(0, 0, 1, 1)] and grid.get(0, 0) == 1
  expect grid.undo_count() == 1 and grid.redo_count() == 0
}
