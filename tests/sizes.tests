// Checks how many bytes a step is counted at.

import ../tilegrid { Area, Cell, Grid }
import ./helpers { everywhere, mib, plenty, scribbled }

test "a tile with differing cells costs as much if only one of its rows is in bounds" {
  var grid = Grid<u32>.new(Area(0, 0, 6400, each(1, 64)), 0, 64 * mib)
  grid.paint(grid.bounds(), (x, _, _) => u32(x))
  grid.end_stroke()
  grid.fill(grid.bounds(), 0)
  grid.end_stroke()
  expect grid.history_bytes() == 1_677_632
}

data Padded { is_wet: Bool = false, height: F64, is_solid: Bool = false }
data Packed { height: F64, is_wet: Bool = false, is_solid: Bool = false }

fn dabs_kept<T: Cell>(cell: fn(F64) -> T) -> Size {
  var grid = Grid(Area(0, 0, 64, 64), cell(0.0), 50_000_000)
  for n in 1..=2000 {
    grid.set(n % 64, n / 64, cell(F64(n)))
    grid.end_stroke()
  }

  grid.undo_count()
}

test "a record is counted with its padding, so the order of its fields matters" {
  expect dabs_kept(height => Padded { height }) == 505
  expect dabs_kept(height => Packed { height }) == 755
}

test "a stroke costs only the tiles that it changed, and little for uniform ones" {
  var grid = scribbled(1, plenty)
  before = grid.history_bytes()
  grid.paint(grid.bounds(), (_, _, cell) => cell)
  grid.set(0, 0, 9)
  grid.set(0, 0, 1)
  grid.end_stroke()
  expect grid.history_bytes() == before

  grid.fill(Area(64, 0, 576, 640), 5)
  grid.end_stroke()
  expect before + 90 * 64 < grid.history_bytes() < before + 90 * 100
}

test "what cells own counts against the budget" {
  var grid = Grid<Text>.new(Area(0, 0, 2, 1), "", plenty)
  grid.set(0, 0, "x".repeat(1_000_000))
  grid.end_stroke()
  grid.set(0, 0, "")
  grid.end_stroke()
  expect grid.history_bytes() > 1_000_000
}

test "what a uniform tile's value owns counts too, once for each tile" {
  var grid = Grid<Text>.new(Area(0, 0, 128, 64), "", plenty)
  grid.fill(everywhere, "x".repeat(1_000_000))
  grid.end_stroke()
  grid.fill(everywhere, "")
  grid.end_stroke()
  expect 2_000_000 < grid.history_bytes() < 2_200_000
}

test "a Frozen is counted for each cell that shares it" {
  var grid = Grid(Area(0, 0, 64, 64), Frozen<Text>.of("x".repeat(1000)), plenty)
  for name in ["ship", "wreck"] {
    grid.set(0, 0, Frozen<Text>.of(name))
    grid.end_stroke()
  }

  expect grid.history_bytes() > 64 * 64 * 1000
}

type Layers = bare | layer([Int; 32], Layers)

test "a cell of a variant that holds itself takes the room of its largest case" {
  var grid = Grid(Area(0, 0, 64, 64), Layers.bare, plenty)
  for stroke in 1..=2 {
    grid.set(0, 0, :layer([stroke; 32], :bare))
    grid.end_stroke()
  }

  expect grid.history_bytes() > 64 * 64 * 32 * 8
}

const ints_in_4_kib = 4096 / 8

test "a step is counted at what the allocator takes for its tiles, and for each cell's blocks" {
  // Eight tiles of one 4 KiB value are just over 32 KiB with their keys, and so take 40.
  var arrays = Grid(Area(0, 0, 8 * 64, 64), [0; ints_in_4_kib], plenty)
  arrays.fill(everywhere, [1; ints_in_4_kib])
  arrays.end_stroke()
  expect arrays.history_bytes() > 40 * 1024

  // A Frozen of 1 KiB is just over that with its count of owners, and so takes 1,280 bytes.
  var frozen = Grid(Area(0, 0, 64, 64), Frozen.of([0; 128]), plenty)
  for stroke in 1..=2 {
    frozen.paint(everywhere, (x, _, _) => Frozen.of([stroke + x; 128]))
    frozen.end_stroke()
  }

  expect frozen.history_bytes() > 64 * 64 * 1280
}
