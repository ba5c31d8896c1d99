// This file is only here for its proofs, and the package's users can't import it.

import ./tilegrid { Area, Grid, Version }

// The prover checks a generic function for the types and closures that it's called with, so this
// lists every call.
pub type Call =
  | edit_cells(Edit)
  | end_stroke
  | cancel_stroke
  | resize(Area)
  | undo
  | redo
  | join_steps
  | set_budget(Size)
  | pin(Version)
  | unpin(Version)
  | revert(Version)

// A brush or a mask is a table here, so it can have any answer for any cell.
pub type Edit =
  | set(Int, Int, u32)
  | fill(Area, u32)
  | paint(Area, Map<(Int, Int, u32), u32>)
  | restore(Version, Area)
  | restore_through(Version, Area, Set<(Int, Int)>)

fn make_edit(edit grid: Grid<u32>, change: Edit) {
  match change {
    :set(x, y, color) => grid.set(x, y, color)
    :fill(area, color) => grid.fill(area, color)
    :paint(area, brush) => grid.paint(area, (x, y, color) => brush.get((x, y, color)) else color)
    :restore(version, area) => _ = grid.restore(version, area) catch _ { return }
    :restore_through(version, area, mask) => {
      _ = grid.restore_through(version, area, (x, y) => mask.has((x, y))) catch _ { return }
    }
  }
}

fn make_calls(edit grid: Grid<u32>, calls: [Call]) {
  claim grid.remembers(old grid)
  claim every version: Version {
    if (old grid).is_pinned(version) and not calls.has(:unpin(version)) { grid.is_pinned(version) }
  }

  for call in calls {
    match call {
      :edit_cells(change) => make_edit(edit grid, change)
      :end_stroke => grid.end_stroke()
      :cancel_stroke => grid.cancel_stroke()
      :resize(area) => grid.resize(area)
      :undo => grid.undo()
      :redo => grid.redo()
      :join_steps => grid.join_steps()
      :set_budget(bytes) => grid.set_budget(bytes)
      :pin(version) => grid.pin(version) catch _ { continue }
      :unpin(version) => grid.unpin(version)
      :revert(version) => _ = grid.revert(version) catch _ { continue }
    }
  }
}

pub fn any_session(bounds: Area, background: u32, budget: Size, calls: [Call]) -> Grid<u32> {
  var grid = Grid(bounds, background, budget)
  make_calls(edit grid, calls)
  grid
}

// Whatever calls come in between, a restore brings back the cells that `get` gave in that version.
// It's refused only if the version is no longer retained.
pub fn restore_after(edit grid: Grid<u32>, calls: [Call], area: Area) {
  proved require grid.is_between_strokes()
  claim succeeds == grid.retains((old grid).version())
  claim if succeeds {
    every x: Int, y: Int {
      if area.has(x, y) and grid.bounds().has(x, y) and (old grid).get(x, y) is some(then) {
        grid.get(x, y) == then
      }
    }
  }

  version = grid.version()
  make_calls(edit grid, calls)
  grid.restore(version, area)
}

pub fn restore_through_after(
  edit grid: Grid<u32>,
  calls: [Call],
  area: Area,
  mask: Set<(Int, Int)>,
) {
  proved require grid.is_between_strokes()
  claim succeeds == grid.retains((old grid).version())
  claim if succeeds {
    every x: Int, y: Int {
      if area.has(x, y)
          and mask.has((x, y))
          and grid.bounds().has(x, y)
          and (old grid).get(x, y) is some(then) {
        grid.get(x, y) == then
      }
    }
  }

  version = grid.version()
  make_calls(edit grid, calls)
  grid.restore_through(version, area, (x, y) => mask.has((x, y)))
}

// Whatever calls come in between, short of unpinning it, a pinned version gives the bounds and the
// cells that `bounds` and `get` gave in that version.
pub fn look_at_pin_after(edit grid: Grid<u32>, calls: [Call], x: Int, y: Int) -> (Area, u32?) {
  proved require grid.is_between_strokes() and not calls.has(:unpin(grid.version()))
  claim succeeds and result == ((old grid).bounds(), (old grid).get(x, y))

  version = grid.version()
  grid.pin(version)
  make_calls(edit grid, calls)
  (grid.bounds_of(version), grid.get_from(version, x, y))
}

// Whatever calls come in between, a revert brings back the bounds and the cells of that version.
pub fn revert_after(edit grid: Grid<u32>, calls: [Call]) {
  proved require grid.is_between_strokes()
  claim if succeeds {
    grid.has_same_cells(old grid)
  } else {
    not grid.retains((old grid).version())
  }

  version = grid.version()
  make_calls(edit grid, calls)
  grid.revert(version)
}

// Any calls that lead back to a version, by undo or redo, lead back to its bounds and cells.
pub fn come_back(edit grid: Grid<u32>, calls: [Call]) {
  proved require grid.is_between_strokes()
  claim if grid.is_between_strokes() and grid.version() == (old grid).version() {
    grid.has_same_cells(old grid)
  }

  make_calls(edit grid, calls)
}

// After a join, one undo gives the bounds and cells that two would have, and one redo brings back
// those that the grid had. Returns the three grids, or none if there's no joined step.
pub fn join_undo_and_redo(grid: Grid<u32>) -> (Grid<u32>, Grid<u32>, Grid<u32>)? {
  proved require grid.is_between_strokes()
  claim if result is some((once, twice, redone)) {
    once.has_same_cells(twice)
      and once.version() == twice.version()
      and redone.has_same_cells(grid)
      and redone.version() == grid.version()
  }

  var once = copy grid, twice = copy grid
  if not once.join_steps() or once.undo() is none { return none }
  twice.undo()
  twice.undo()
  var redone = copy once
  redone.redo()
  prove once.version() == twice.version() and redone.version() == grid.version()
  proof once.shows_its_version()
  proof twice.shows_its_version()
  proof redone.shows_its_version()
  proof grid.shows_its_version()
  prove once.remembers(grid) and twice.remembers(grid) and redone.remembers(grid)
  prove once.shows(twice.version()) and redone.shows(grid.version())
  prove every x: Int, y: Int {
    once.get_in(twice.version(), x, y) == twice.get_in(twice.version(), x, y)
  }

  prove once.has_same_cells(twice)
  (once, twice, redone)
}

pub type Step = stroke(List<Edit>) | resize(Area) | revert(Version)

// Takes any steps, and then undoes them all. Returns false if the budget has dropped one.
// allow(deep-input): it's only proved, and never run
pub fn do_and_undo(edit grid: Grid<u32>, steps: [Step]) -> Bool {
  proved require grid.is_between_strokes()
  claim if result { grid.has_same_cells(old grid) }
  claim if result { grid.is_back_at(old grid) } else { grid.undo_count() == 0 }

  decreases steps.size

  [first, ..] = steps else return true
  is_recorded = take_step(edit grid, first)
  if not do_and_undo(edit grid, steps[1..]) { return false }
  not is_recorded or grid.undo() is not none
}

// Returns whether it added a step to the history.
fn take_step(edit grid: Grid<u32>, step: Step) -> Bool {
  proved require grid.is_between_strokes()
  claim grid.is_between_strokes()
  claim if result { grid.is_step_after(old grid) } else { grid.is_back_at(old grid) }

  match step {
    :stroke(edits) => {
      for change in edits { make_edit(edit grid, change) }

      before = grid.version()
      grid.end_stroke() != before
    }
    :resize(bounds) => {
      before = grid.bounds()
      grid.resize(bounds)
      bounds != before
    }
    :revert(version) => {
      before = grid.version()
      _ = grid.revert(version) catch _ { return false }
      grid.version() != before
    }
  }
}
