// Joins the two newest steps to undo into one.

import ../tilegrid { Area, Grid, NotRetained }
import ./helpers {
  Color, Column, Edit, blank, dab, empty_step_bytes, everywhere, invert, kib, make_edit, mib, photo,
  photo_cell, plenty, whole,
}

fn counts(grid: Grid<u32>) -> (Int, Int) { (grid.undo_count(), grid.redo_count()) }

test "two dabs become one step, and the version between them goes" {
  var grid = blank()
  start = grid.version()
  between = dab(edit grid, 1, 1, 5)
  last = dab(edit grid, 2, 2, 6)
  expect grid.join_steps() and counts(grid) == (1, 0)
  expect grid.version() == last and grid.versions() == [start, last]
  expect grid.restore(between, grid.bounds()) fails NotRetained {}
  expect grid.undo() == [Area(1, 1, 2, 2)] and grid.get(1, 1) == 0 and grid.get(2, 2) == 0
  expect grid.redo() == [Area(1, 1, 2, 2)] and grid.get(1, 1) == 5 and grid.get(2, 2) == 6
}

test "joining says no with fewer than two steps to undo" {
  var grid = blank()
  expect not grid.join_steps()
  dab(edit grid, 1, 1)
  expect not grid.join_steps()
  dab(edit grid, 2, 2)
  grid.undo()
  expect not grid.join_steps() and counts(grid) == (1, 1)
}

test "joining leaves the steps to redo alone" {
  var grid = blank()
  for value in 1..=4 { dab(edit grid, 1, 1, u32(value)) }
  grid.undo()
  expect grid.join_steps() and grid.get(1, 1) == 3 and counts(grid) == (2, 1)
  expect grid.undo() is not none and grid.get(1, 1) == 1
  expect grid.redo() is not none and grid.get(1, 1) == 3
  expect grid.redo() is not none and grid.get(1, 1) == 4
}

test "a resize and the stroke that fills its strips are undone as one" {
  var grid = blank()
  dab(edit grid, 0, 0, 5)
  for strip in grid.resize(Area(-2, -2, 104, 104)) { grid.fill(strip, 9) }
  grid.end_stroke()
  expect grid.join_steps() and grid.undo_count() == 2

  grid.undo()
  expect grid.bounds() == Area(0, 0, 100, 100) and grid.get(0, 0) == 5
  grid.redo()
  expect grid.bounds() == Area(-2, -2, 104, 104)
  expect grid.get(-2, -2) == 9 and grid.get(101, 50) == 9 and grid.get(0, 0) == 5
}

test "joining leaves an open stroke open" {
  var grid = blank()
  dab(edit grid, 1, 1, 5)
  dab(edit grid, 2, 2, 6)
  grid.set(70, 70, 7)
  expect grid.join_steps() and grid.get(70, 70) == 7 and grid.undo_count() == 1
  grid.end_stroke()
  expect grid.undo_count() == 2
  grid.undo()
  expect [1, 2, 70].map(n => grid.get(n, n)) == [5, 6, 0]
}

test "a thousand joined dabs cost one step, and push no older one out of the budget" {
  var grid = photo(mib)
  dab(edit grid, 0, 0, 1)
  for n in 2..=1000 {
    dab(edit grid, 0, 0, u32(n))
    expect grid.join_steps()
  }

  expect grid.undo_count() == 2 and grid.history_bytes() < 64 * kib
  grid.undo()
  expect grid.get(0, 0) == 0 and grid.get(3, 2) == 233_215
}

test "two steps that cancel each other make a step that reports no area" {
  var grid = blank()
  dab(edit grid, 1, 1, 5)
  dab(edit grid, 1, 1, 0)
  expect grid.join_steps() and counts(grid) == (1, 0)
  expect grid.undo() == [] and grid.redo() == []
}

test "a joined step stores no copy of a tile that it leaves as it was" {
  var grid = photo()
  bytes = grid.history_bytes()
  for _ in 0..2 { invert(edit grid) }
  grid.set(0, 0, 7)
  expect grid.join_steps() and grid.history_bytes() - bytes < kib

  grid.cancel_stroke()
  expect grid.undo() == [] and grid.undo_count() == 1
  grid.each(whole, (x, y, cell) => { expect cell == photo_cell(x, y) })
}

test "a joined step keeps a tile that only looks as it did, for the cells that a crop hid" {
  var grid = blank()
  grid.set(1, 1, 5)
  dab(edit grid, 20, 0, 4)
  grid.resize(Area(0, 0, 10, 10))
  grid.fill(grid.bounds(), 3)
  grid.end_stroke()
  grid.fill(grid.bounds(), 0)
  dab(edit grid, 1, 1, 5)
  expect grid.join_steps() and grid.undo() == []
  grid.undo()
  expect grid.get(20, 0) == 4 and grid.get(21, 0) == 0
}

test "a crop and a resize back to the same bounds report just the cells that were lost" {
  var grid = blank()
  dab(edit grid, 70, 3, 5)
  grid.resize(Area(0, 0, 10, 10))
  grid.resize(Area(0, 0, 100, 100))
  expect grid.join_steps() and grid.get(70, 3) == 0
  expect grid.undo() == [Area(70, 3, 1, 1)] and grid.get(70, 3) == 5
}

fn two_rows_of_tiles() -> Grid<u32> { Grid<u32>.new(Area(0, 0, 64 * 1024, 128), 0, 64 * mib) }

// This step's map of 1,024 tiles has no room to spare, so with one more it's a size larger.
fn fill_top_row(edit grid: Grid<u32>) {
  grid.fill(Area(0, 0, 64 * 1024, 64), 7)
  grid.end_stroke()
}

fn fill_and_dab(edit grid: Grid<u32>) {
  fill_top_row(edit grid)
  dab(edit grid, 0, 64)
}

test "a joined step that takes more than the two did pushes out the oldest steps, and no more" {
  var grid = two_rows_of_tiles()
  for value in 1..=3 { dab(edit grid, 64, 64, u32(value)) }
  grid.pin(grid.versions()[1])
  fill_and_dab(edit grid)
  dab(edit grid, 128, 64)
  grid.undo()
  var roomy = copy grid
  grid.set_budget(grid.history_bytes())

  expect roomy.join_steps() and roomy.history_bytes() > grid.budget()
  roomy.set_budget(grid.budget())
  expect grid.join_steps() and counts(grid) == (2, 1)
  expect grid.versions() == roomy.versions() and grid.history_bytes() == roomy.history_bytes()
  expect grid.get_from(grid.pins()[0], 64, 64) == 1
}

test "a join is refused, and loses nothing, just when the budget would drop the joined step" {
  var grid = two_rows_of_tiles()
  fill_and_dab(edit grid)
  for value in 0..each(0, 2) { dab(edit grid, 0, 64, u32(value + 2)) }
  while grid.undo_count() > 2 { grid.undo() }
  var roomy = copy grid
  roomy.join_steps()
  (versions, bytes) = (grid.versions(), grid.history_bytes())

  grid.set_budget(roomy.history_bytes() - 1)
  expect not grid.join_steps() and grid.versions() == versions and grid.history_bytes() == bytes
  grid.set_budget(roomy.history_bytes())
  expect grid.join_steps() and grid.versions() == roomy.versions()
}

// Restores make these steps share their blocks, so that dropping one may free little.
type Touch = dab(Color) | clear | restore(u8)
type Touches = List<Touch> where it.size <= 4
type Slack = Int where 0 <= it <= 10_000

fn touch_up(edit grid: Grid<u32>, touches: [Touch]) {
  tile = Area(64, 64, 64, 64)
  for touch in touches {
    match touch {
      :dab(color) => grid.set(64, 64, color)
      :clear => grid.fill(tile, 0)
      :restore(pick) => grid.restore(grid.versions()[Int(pick) % grid.versions().size], tile)
    }

    grid.end_stroke()
  }
}

test "a join in a full history keeps the steps that a roomy one would, cut down to that budget" (
  before: Touches,
  last: Touch,
  undone: Touches,
  kept: u8,
  slack: Slack,
) {
  var grid = two_rows_of_tiles()
  touch_up(edit grid, before)
  fill_top_row(edit grid)
  touch_up(edit grid, [last])
  version = grid.version()
  touch_up(edit grid, undone)
  while grid.version() != version { grid.undo() }
  while grid.undo_count() > 2 + kept % 4 { grid.set_budget(grid.history_bytes() - 1) }

  budget = grid.history_bytes() + slack
  var roomy = copy grid
  roomy.set_budget(64 * mib)
  has_two = roomy.join_steps()
  roomy.set_budget(budget)
  grid.set_budget(budget)
  expected = if has_two and roomy.undo_count() > 0 { copy roomy } else { copy grid }
  expect grid.join_steps() == (has_two and roomy.undo_count() > 0)
  expect grid.versions() == expected.versions() and grid.history_bytes() == expected.history_bytes()
}

test "a join says no if its two steps fill the budget, and one would take more" {
  var grid = two_rows_of_tiles()
  fill_and_dab(edit grid)
  grid.set_budget(grid.history_bytes())
  expect not grid.join_steps() and grid.undo_count() == 2
}

type Afterward = nothing | undo | replace_step | drop_steps | join_again

test "a pin between the two steps stays exact, and so does one that was undone from there" {
  var grid = blank()
  dab(edit grid, 70, 70, 4)
  between = dab(edit grid, 1, 1, 5)
  replaced = dab(edit grid, 70, 1, 8)
  for version in [between, replaced] { grid.pin(version) }
  grid.undo()
  dab(edit grid, 1, 70, 6)
  expect grid.join_steps() and not grid.versions().has(between)

  match each(Afterward.all) {
    :nothing => {}
    :undo => grid.undo()
    :replace_step => {
      grid.undo()
      dab(edit grid, 70, 70, 9)
    }
    :drop_steps => grid.set_budget(0)
    :join_again => { expect grid.join_steps() }
  }

  corners = [(70, 70), (1, 1), (70, 1), (1, 70)]
  expect corners.map(((x, y)) => grid.get_from(between, x, y)) == [4, 5, 0, 0]
  expect corners.map(((x, y)) => grid.get_from(replaced, x, y)) == [4, 5, 8, 0]
}

test "a pin between the two steps takes only the tiles that the second one changed" {
  var grid = Grid<u32>.new(Area(0, 0, 6400, 6400), 0, 64 * mib)
  grid.fill(grid.bounds(), 7)
  flat = grid.end_stroke()
  grid.pin(flat)
  dab(edit grid, 0, 0)
  expect grid.join_steps() and grid.pin_bytes() < kib
  grid.set_budget(0)
  expect grid.pin_bytes() < kib and grid.get_from(flat, 0, 0) == 7
}

// Strokes of one tile and of very many, which often put tiles back as they were.
type Place = Int where 0 <= it < 200  // In tiles.
type Change = fill(Place, Place, Color) | fill_one(Place, Color) | dab(Place, Color) | join

// A tile's first cell is the only one that's ever set by itself.
fn cells_of(grid: Grid<u32>) -> List<(u32?, u32?)> {
  List.filled_by(200, column => (grid.get(64 * column, 0), grid.get(64 * column + 1, 0)))
}

// The bytes of a step that makes the same change in one stroke.
fn bytes_as_one_stroke(before: Grid<u32>, after: Grid<u32>) -> Size {
  var grid = copy before
  grid.set_budget(0)
  grid.set_budget(64 * mib)
  grid.paint(grid.bounds(), (x, y, _) => after.get(x, y) else panic("they have the same bounds"))
  grid.end_stroke()
  if grid.undo_count() == 0 { empty_step_bytes } else { grid.history_bytes() }
}

test "steps of any sizes, joined in any order, are undone and counted as single strokes are" (
  changes: List<Change>,
) {
  var grid = Grid<u32>.new(Area(0, 0, 64 * 200, 1), 0, 64 * mib)
  var listed: List<Grid<u32>> = [grid]
  for change in changes {
    match change {
      :fill(left, width, color) => grid.fill(Area(64 * left, 0, 64 * width, 1), color)
      :fill_one(column, color) => grid.fill(Area(64 * column, 0, 64, 1), color)
      :dab(column, color) => grid.set(64 * column, 0, color)
      :join => if grid.join_steps() { listed.remove(listed.size - 2) }
    }

    if grid.end_stroke() != listed[listed.size - 1].version() { listed.push(grid) }
  }

  var bytes = 0
  for at in reverse 1..listed.size {
    bytes += bytes_as_one_stroke(listed[at - 1], listed[at])
    expect grid.undo() is not none and cells_of(grid) == cells_of(listed[at - 1])
  }

  expect grid.history_bytes() == bytes
  for after in listed[1..] {
    expect grid.redo() is not none and cells_of(grid) == cells_of(after)
  }
}

test "a join in a copy of a grid leaves the original its steps and versions" {
  var grid = Grid<u32>.new(Area(0, 0, 6400, 128), 0, 64 * mib)
  between = dab(edit grid, 0, 64, 5)
  grid.fill(Area(0, 0, 6400, 64), 7)
  grid.end_stroke()
  var twin = copy grid
  expect twin.join_steps() and twin.undo_count() == 1 and twin.history_bytes() == 9264
  expect grid.undo_count() == 2 and grid.history_bytes() == 9640

  expect twin.bounds_of(between) fails NotRetained {}
  expect "{NotRetained {}}" == "that version of the grid is no longer in its history"
  expect grid.get_from(between, 0, 64) == 5

  expect twin.undo()?.size == 101 and twin.get(0, 64) == 0
  expect grid.undo()?.size == 100 and grid.get(0, 64) == 5
}

test "strokes that are joined cost what they would as one stroke" (
  edits: List<(Edit, Column, Column)>,
) {
  var joined = Grid<u32>.new(Area(0, 0, 192, 64), 0, plenty)
  joined.paint(everywhere, (x, _, _) => u32(x >= 96))
  earlier = joined.end_stroke()
  var single = copy joined
  for (change, left, width) in edits {
    area = Area(32 * left, 0, 32 * width, 64)
    make_edit(edit single, change, area, earlier)
    make_edit(edit joined, change, area, earlier)
    joined.end_stroke()
    if joined.undo_count() == 3 { expect joined.join_steps() }
  }

  // Strokes that cancel each other still leave a step, with no tiles.
  single.end_stroke()
  expect joined.history_bytes()
    == single.history_bytes() + empty_step_bytes * (joined.undo_count() - single.undo_count())
}
