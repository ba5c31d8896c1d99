// Checks how many bytes a step is counted at.

import ../tilegrid { Area, Cell, Grid }
import ./helpers { mib }

test "a tile with differing cells costs as much if only one of its rows is in bounds" {
  var grid = Grid<u32>.new(Area(0, 0, 6400, each(1, 64)), 0, 64 * mib)
  grid.paint(grid.bounds(), (x, _, _) => u32(x))
  grid.end_stroke()
  grid.fill(grid.bounds(), 0)
  grid.end_stroke()
  expect grid.history_bytes() == 1_677_632
}

data Padded { is_wet: Bool = false, height: F64, is_solid: Bool = false }
data Packed { height: F64, is_wet: Bool = false, is_solid: Bool = false }

fn dabs_kept<T: Cell>(cell: fn(F64) -> T) -> Size {
  var grid = Grid(Area(0, 0, 64, 64), cell(0.0), 50_000_000)
  for n in 1..=2000 {
    grid.set(n % 64, n / 64, cell(F64(n)))
    grid.end_stroke()
  }

  grid.undo_count()
}

test "a record is counted with its padding, so the order of its fields matters" {
  expect dabs_kept(height => Padded { height }) == 505
  expect dabs_kept(height => Packed { height }) == 755
}
