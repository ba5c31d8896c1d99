// Counts the tiles that a restore has made several versions share.

import ../tilegrid { Grid }
import ./helpers { block, everywhere, noisy, plenty }

fn clear_and_restore(edit grid: Grid<u32>) {
  picture = grid.version()
  grid.fill(everywhere, 0)
  grid.end_stroke()
  grid.restore(picture, everywhere)
  grid.end_stroke()
}

test "tiles that several versions share are counted once, and the newest version's not at all" {
  var grid = noisy(12 * block)
  for _ in 0..4 { clear_and_restore(edit grid) }
  expect grid.undo_count() == 9 and grid.history_bytes() < block

  grid.fill(everywhere, 0)
  grid.end_stroke()
  expect grid.undo_count() == 10 and 10 * block < grid.history_bytes() <= 12 * block
}

test "a restored tile is counted again once it has been changed" {
  var grid = noisy(plenty)
  picture = grid.version()
  grid.fill(everywhere, 0)
  grid.end_stroke()
  grid.restore(picture, everywhere)
  grid.set(0, 0, 7)
  grid.end_stroke()
  expect block < grid.history_bytes() < 2 * block
}

test "the history pays for shared tiles once the version that had them is replaced" {
  var grid = noisy(plenty)
  clear_and_restore(edit grid)
  grid.undo()
  expect grid.history_bytes() < block
  grid.set(0, 0, 7)
  grid.end_stroke()
  expect 10 * block < grid.history_bytes() < 11 * block
}

test "a tile is counted if the step that it was restored from is dropped during the stroke" {
  var grid = noisy(plenty)
  picture = grid.version()
  grid.fill(everywhere, 0)
  grid.end_stroke()
  grid.restore(picture, everywhere)
  grid.set_budget(0)
  grid.set_budget(plenty)
  grid.end_stroke()
  expect grid.history_bytes() < block

  grid.fill(everywhere, 0)
  grid.end_stroke()
  expect 10 * block < grid.history_bytes() < 11 * block
}

test "redo loses every step that's over the budget once the newest has gone" {
  var grid = noisy(plenty)
  grid.set_budget(0)
  grid.set_budget(plenty)
  clear_and_restore(edit grid)
  while grid.undo() is not none {}
  grid.set_budget(grid.history_bytes() - 1)
  expect grid.redo_count() == 0 and grid.history_bytes() == 0 and grid.get(9, 0) == 9
}

test "what's kept for redo is counted as the newest version's cells, and not as history" {
  var grid = noisy(block)
  grid.undo()
  expect grid.redo_count() == 1 and grid.history_bytes() < block
}
