// This file is only here for its proofs, and the package's users can't import it.

import ./tilegrid { Area, Grid, Version }

// The prover checks a generic function for the types and closures that it's called with, so this
// lists every call.
pub type Call =
  | edit_cells(Edit)
  | end_stroke
  | cancel_stroke
  | resize(Area)
  | undo
  | redo
  | set_budget(Size)

// A brush or a mask is a table here, so it can have any answer for any cell.
pub type Edit =
  | set(Int, Int, u32)
  | fill(Area, u32)
  | paint(Area, Map<(Int, Int, u32), u32>)
  | restore(Version, Area)
  | restore_through(Version, Area, Set<(Int, Int)>)

fn make_edit(edit grid: Grid<u32>, change: Edit) {
  match change {
    :set(x, y, color) => grid.set(x, y, color)
    :fill(area, color) => grid.fill(area, color)
    :paint(area, brush) => grid.paint(area, (x, y, color) => brush.get((x, y, color)) else color)
    :restore(version, area) => _ = grid.restore(version, area) catch _ { return }
    :restore_through(version, area, mask) => {
      _ = grid.restore_through(version, area, (x, y) => mask.has((x, y))) catch _ { return }
    }
  }
}

pub fn any_session(bounds: Area, background: u32, budget: Size, calls: [Call]) -> Grid<u32> {
  var grid = Grid(bounds, background, budget)
  for call in calls {
    match call {
      :edit_cells(change) => make_edit(edit grid, change)
      :end_stroke => grid.end_stroke()
      :cancel_stroke => grid.cancel_stroke()
      :resize(area) => grid.resize(area)
      :undo => grid.undo()
      :redo => grid.redo()
      :set_budget(bytes) => grid.set_budget(bytes)
    }
  }

  grid
}
