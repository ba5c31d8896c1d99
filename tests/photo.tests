// The picture and the strokes that the tickets' cases use.

import ../tilegrid { Area, Grid, Version }

pub const kib = 1 << 10
pub const mib = 1 << 20
pub const whole = Area(0, 0, 1024, 1024)

pub fn blank() -> Grid<u32> { Grid<u32>.new(Area(0, 0, 100, 100), 0, 64 * mib) }

pub fn photo_cell(x: Int, y: Int) -> u32 { u32(7919 * x + 104_729 * y) }

pub fn photo(budget: Size = 64 * mib) -> Grid<u32> {
  var grid = Grid<u32>.new(whole, 0, budget)
  grid.paint(whole, (x, y, _) => photo_cell(x, y))
  grid.end_stroke()
  grid
}

pub fn dab(edit grid: Grid<u32>, x: Int, y: Int, value: u32 = 1) -> ignorable Version {
  grid.set(x, y, value)
  grid.end_stroke()
}

// This step takes 4.3 MB.
pub fn invert(edit grid: Grid<u32>) -> ignorable Version {
  grid.paint(whole, (_, _, cell) => ~cell)
  grid.end_stroke()
}
