// Covers large grids in one color by small edits, and watches the whole program's memory.

import runtime
import tilegrid { Area, Grid }
import ../support/checks { check, print_result }

const budget = 64 << 20
const most_memory = 64 << 20
const side = 16_000
const whole = Area(0, 0, side, side)

// Edits each of `count` rows or columns in turn.
fn watch(name: Str, count: Int, edit_line: fn(Int)) {
  var peak = 0
  for line in 0..count {
    edit_line(line)
    if line % 1000 != 0 and line != count - 1 { continue }
    _ = Timer.sleep(15ms)  // The runtime's figure is a sample, which is up to 10 ms old.
    peak = max(peak, runtime.read(:resident) else panic("a native program knows its memory"))
  }

  print_result(name, "{peak >> 20} MiB")
  check(peak < most_memory, "{name} take little memory")
}

fn row(y: Int) -> Area { Area(0, y, side, 1) }

fn is_all(grid: Grid<u32>, color: u32) -> Bool {
  var right = 0
  grid.each(grid.bounds(), (_, _, cell) => right += Int(cell == color))
  right == grid.bounds().width() * grid.bounds().height()
}

fn filled_at_once() -> Grid<u32> {
  var grid = Grid<u32>.new(whole, 0, budget)
  grid.fill(whole, 7)
  grid.end_stroke()
  grid
}

fn bucket(name: Str, fill_line: fn(edit Grid<u32>, Int)) {
  var grid = Grid<u32>.new(whole, 0, budget)
  watch(name, side, line => fill_line(edit grid, line))
  grid.end_stroke()
  check(is_all(grid, 7) and grid.undo_count() == 1, "{name} fill the grid in one step")
  check(grid.history_bytes() == filled_at_once().history_bytes(), "it's the size of one fill")
  grid.undo()
  check(is_all(grid, 0), "undo")
}

fn restore_by_rows() {
  var grid = filled_at_once()
  blank = grid.versions()[0]
  watch("restored rows", side, y => {
    grid.restore(blank, row(y)) catch e { panic("{e}") }
  })

  check(is_all(grid, 0), "restore")
}

// The last tiles of each row and column are only partly in bounds.
fn set_each_cell() {
  var grid = Grid<u32>.new(Area(0, 0, 8010, 8010), 0, budget)
  watch("single cells", 8010, y => for x in 0..8010 { grid.set(x, y, 7) })
  check(grid.get(8009, 8009) == 7 and is_all(grid, 7), "set")
  grid.cancel_stroke()
  check(is_all(grid, 0), "cancel")
}

fn fill_and_clear() {
  var grid = Grid<u32>.new(whole, 0, budget)
  grid.set(0, 0, 1)
  grid.end_stroke()
  grid.undo()
  watch("rows after an undo", side, y => grid.fill(row(y), 7))
  watch("cleared rows", side, y => grid.fill(row(y), 0))
  grid.end_stroke()
  check(grid.undo_count() == 0, "a stroke that's cleared again isn't a step")
  check(grid.redo() is not none and grid.get(0, 0) == 1, "redo")
}

fn main() {
  bucket("rows", (edit grid, y) => grid.fill(row(y), 7))
  bucket("columns", (edit grid, line) => grid.fill(Area(side - 1 - line, 0, 1, side), 7))
  bucket("brushed rows", (edit grid, y) => grid.paint(row(y), (_, _, _) => 7))
  restore_by_rows()
  set_each_cell()
  fill_and_clear()
}
