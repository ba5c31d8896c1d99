// The grids, strokes and sizes that several files of tests use. It has no test of its own.

import ../tilegrid { Area, Grid, Version }

pub const kib = 1 << 10
pub const mib = 1 << 20
pub const whole = Area(0, 0, 1024, 1024)  // The photo's bounds.
pub const everywhere = Area(-(1 << 61), -(1 << 61), 1 << 62, 1 << 62)
pub const plenty = 1 << 30  // A budget that no test fills.

// What the history counts. These are written out, so that a slip in the package's own shows.
pub const block = 64 * 64 * 4   // A tile's cells of u32.
pub const block_overhead = 208  // What a tile with differing cells takes beside them.
pub const empty_step_bytes = 320

pub fn blank() -> Grid<u32> { Grid<u32>.new(Area(0, 0, 100, 100), 0, 64 * mib) }

pub fn photo_cell(x: Int, y: Int) -> u32 { u32(7919 * x + 104_729 * y) }

pub fn photo(budget: Size = 64 * mib) -> Grid<u32> {
  var grid = Grid<u32>.new(whole, 0, budget)
  grid.paint(whole, (x, y, _) => photo_cell(x, y))
  grid.end_stroke()
  grid
}

pub fn dab(edit grid: Grid<u32>, x: Int, y: Int, value: u32 = 1) -> ignorable Version {
  grid.set(x, y, value)
  grid.end_stroke()
}

// This step takes 4.3 MB.
pub fn invert(edit grid: Grid<u32>) -> ignorable Version {
  grid.paint(whole, (_, _, cell) => ~cell)
  grid.end_stroke()
}

// Each stroke after the first saves one tile of 16 KiB.
pub fn scribbled(strokes: Int, budget: Size) -> Grid<u32> {
  var grid = Grid<u32>.new(Area(0, 0, 640, 640), 0, budget)
  for stroke in 1..=strokes {
    grid.set(0, 0, u32(stroke))
    grid.end_stroke()
  }

  grid
}

// Ten tiles, in which no two neighbors are alike.
pub fn noisy(budget: Size) -> Grid<u32> {
  var grid = Grid<u32>.new(Area(0, 0, 640, 64), 0, budget)
  grid.paint(everywhere, (x, y, _) => u32(x + 640 * y))
  grid.end_stroke()
  grid
}

pub type Column = Int where 0 <= it <= 4  // In half tiles.

pub type Color = u32 where it <= 2
pub type Edit = fill(Color) | paint(Color, Column) | restore | restore_through(Column)

// A brush or a mask starts at its column, and its pattern repeats every three tiles.
pub fn make_edit(
  edit grid: Grid<u32>,
  change: Edit,
  area: Area,
  earlier: Version,
) -> ignorable List<Area> {
  match change {
    :fill(color) => grid.fill(area, color)
    :paint(color, from) =>
      grid.paint(area, (x, _, cell) => if x % 192 >= 32 * from { color } else { cell })
    :restore => grid.restore(earlier, area)
    :restore_through(from) => grid.restore_through(earlier, area, (x, _) => x % 192 >= 32 * from)
  }
}
