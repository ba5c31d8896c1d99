// Compares the bytes that the history and the pins count with what the process's heap really holds.

import tilegrid { Area, Cell, Grid }
import ./support/checks { check_heap, heap_bytes }

const budget = 50_000_000

// The heap is measured in whole pages, and some of those are partly empty.
const tolerance = budget / 10

// Runs a session on a new grid, whose own cells have to end up taking next to nothing. The heap
// mustn't grow by more than was counted, or by less than `least_percent` of that.
fn measure<T: Cell>(name: Str, take background: T, least_percent: Int, session: fn(edit Grid<T>)) {
  var grid = Grid(Area(0, 0, 100_000, 100_000), background, budget)
  before = heap_bytes()
  session(edit grid)
  real = heap_bytes() - before
  counted = grid.history_bytes() + grid.pin_bytes()
  least = counted * least_percent / 100 - tolerance
  check_heap(name, counted, real, least, most: counted + tolerance)
}

// Each stroke saves one whole tile.
fn scribble<T: Cell>(edit grid: Grid<T>, strokes: Int, value: fn(Int) -> T) {
  for stroke in 1..=strokes {
    grid.set(0, 0, value(stroke))
    grid.end_stroke()
  }
}

// Each stroke saves a row of uniform tiles.
fn recolor<T: Cell>(edit grid: Grid<T>, strokes: Int, tiles: Int, value: fn(Int) -> T) {
  for stroke in 1..=strokes {
    grid.fill(Area(0, 0, 64 * tiles, 64), value(stroke))
    grid.end_stroke()
  }
}

fn clear_and_restore(edit grid: Grid<u32>) {
  picture = Area(0, 0, 3200, 3200)
  grid.paint(picture, (x, y, _) => u32(x + y))
  for _ in 0..4 {
    painted = grid.end_stroke()
    grid.fill(picture, 0)
    grid.end_stroke()
    grid.restore(painted, picture) catch e { panic("{e}") }
  }

  grid.end_stroke()
  grid.fill(picture, 0)
  grid.end_stroke()
  if grid.undo_count() != 10 { panic("a step was dropped, though the picture fits once") }
}

// Each way for tiles to leave a grid.
type Removal = cancel | same_stroke | later_stroke | many_strokes | restore | crop | undo | redo

fn fill_and_remove(edit grid: Grid<u32>, removal: Removal) {
  filled = Area(0, 0, 38_400, 38_400)
  blank = grid.version()
  grid.set_budget(1 << 30)
  grid.fill(filled, 1)
  if removal is not (:cancel | :same_stroke) { grid.end_stroke() }
  match removal {
    :cancel => grid.cancel_stroke()
    :same_stroke | :later_stroke => grid.fill(filled, 0)
    // One row is left, so that the map is never empty.
    :many_strokes => for top in 0..filled.bottom - 64 by 64 {
      grid.fill(Area(0, top, filled.width(), 64), 0)
      grid.end_stroke()
    }
    :restore => _ = grid.restore(blank, filled) catch e { panic("{e}") }
    :crop => grid.resize(Area(0, 0, 100, 100))
    :undo => grid.undo()
    :redo => {
      grid.fill(filled, 0)
      grid.undo()
      grid.redo()
    }
  }
}

fn with_spare_room(size: Int) -> Text {
  var text = "x".repeat(20_000)
  text.truncate(size)
  text
}

// Pins the grid as it is, and then leaves the pins as all that holds any tiles.
fn pin_and_clear<T: Cell>(edit grid: Grid<T>, background: T) {
  grid.pin(grid.end_stroke()) catch e { panic("{e}") }
  grid.fill(grid.bounds(), background)
  grid.end_stroke()
  grid.set_budget(0)
}

fn pin_pictures(edit grid: Grid<u32>) {
  for picture in 1..=4 {
    grid.paint(Area(0, 0, 1920, 1920), (x, y, _) => u32(picture * x + y))
    grid.pin(grid.end_stroke()) catch e { panic("{e}") }
    grid.set(0, 0, 1)
    pin_and_clear(edit grid, 0)
  }
}

fn pin_fills(edit grid: Grid<u32>, fills: Int, side: Int) {
  for color in 1..=fills {
    grid.fill(Area(0, 0, 64 * side, 64 * side), u32(color))
    pin_and_clear(edit grid, 0)
  }
}

fn measure_pins() {
  measure("pinned pictures", u32(0), 100, (edit grid) => pin_pictures(edit grid))
  measure("pinned pictures, half of them unpinned", u32(0), 100, (edit grid) => {
    pin_pictures(edit grid)
    for version in grid.pins()[1..6] { grid.unpin(version) }
  })

  // The pins' map is just full at 512 x 512 tiles, and has just grown at 513 x 513.
  for side in [512, 513] {
    measure(
      "a pinned fill of {side} x {side} tiles",
      u32(0),
      50,
      (edit grid) => pin_fills(edit grid, 1, side),
    )
  }

  measure("many pinned fills", u32(0), 80, (edit grid) => pin_fills(edit grid, 33, 200))
  measure("pinned fills, all unpinned", u32(0), 100, (edit grid) => {
    pin_fills(edit grid, 2, 600)
    for version in grid.pins() { grid.unpin(version) }
  })

  measure<Text>(
    "pinned fills with a long text",
    "",
    100,
    (edit grid) => for n in 1..=40 {
      grid.fill(Area(0, 0, 640, 64), "x".repeat(130_000 + n))
      pin_and_clear(edit grid, "")
    },
  )
}

// Each joined step puts a picture's top half back as it was, and saves the bottom half.
fn join_pictures(edit grid: Grid<u32>) {
  for picture in 1..=12 {
    grid.paint(Area(0, 0, 1280, 1280), (x, y, cell) => cell +% u32(picture * x + y))
    between = grid.end_stroke()
    if picture % 4 == 0 {
      grid.pin(between) catch e { panic("{e}") }
    }

    grid.paint(Area(0, 0, 1280, 640), (x, y, cell) => cell -% u32(picture * x + y))
    grid.end_stroke()
    grid.join_steps()
  }

  grid.fill(grid.bounds(), 0)
  grid.end_stroke()
}

fn measure_joins() {
  measure(
    "joined pictures, with pins between",
    u32(0),
    100,
    (edit grid) => join_pictures(edit grid),
  )
  measure(
    "joined fills that mostly cancel",
    u32(0),
    40,
    (edit grid) => for n in 1..=2000 {
      recolor(edit grid, 1, 1025, _ => u32(n))
      recolor(edit grid, 1, 896, _ => 0)
      grid.join_steps()
    },
  )

  measure("small steps that are all joined", u32(0), 100, (edit grid) => {
    recolor(edit grid, 200_000, 1, n => u32(n))
    while grid.join_steps() {}
  })
}

fn main() {
  measure_pins()
  measure_joins()
  measure("tiles of u8", u8(0), 100, (edit grid) => scribble(edit grid, 12_000, n => u8.wrap(n)))
  measure("tiles of u32", u32(0), 100, (edit grid) => scribble(edit grid, 4000, n => u32(n)))
  measure<Text>(
    "tiles of short texts",
    "sea",
    90,
    (edit grid) => scribble(edit grid, 300, n => "{n}"),
  )
  measure(
    "a picture that's cleared and restored",
    u32(0),
    100,
    (edit grid) => clear_and_restore(edit grid),
  )

  // A step is counted as if the deque and its own map had as much spare room as they can. A map
  // has the most just after it has grown, as it does at 1,025 tiles.
  measure(
    "resizes",
    u32(0),
    30,
    (edit grid) => for width in 0..200_000 { grid.resize(Area(0, 0, width, 1)) },
  )
  for tiles in [1, 9, 129, 1025] {
    measure(
      "strokes of {tiles.with_noun("uniform tile", "uniform tiles")}",
      u32(0),
      40,
      (edit grid) => recolor(edit grid, 700_000 / (tiles + 4), tiles, n => u32(n)),
    )
  }

  measure<Text>(
    "fills with a long text",
    "",
    100,
    (edit grid) => recolor(edit grid, 500, 1, n => "x".repeat(130_000 + n)),
  )

  measure<Text>(
    "fills with a text just over a round size",
    "",
    100,
    (edit grid) => recolor(edit grid, 2000, 1, n => "x".repeat(32_768 + n)),
  )
  measure<Text>(
    "tiles of texts that are mostly empty",
    "",
    100,
    (edit grid) => scribble(edit grid, 600, n => "{n}"),
  )

  measure("small steps that a large one pushes out", u32(0), 100, (edit grid) => {
    recolor(edit grid, 200_000, 1, n => u32(n))
    grid.paint(Area(0, 0, 3392, 3392), (x, y, _) => u32(x + y))
    grid.end_stroke()
    grid.fill(grid.bounds(), 0)
    grid.end_stroke()
  })

  measure("small steps, and then a small budget", u32(0), 100, (edit grid) => {
    recolor(edit grid, 200_000, 1, n => u32(n))
    grid.set_budget(1000)
  })

  for removal in Removal.all {
    measure("a large fill, removed by {removal.name}", u32(0), 100, (edit grid) => {
      fill_and_remove(edit grid, removal)
      grid.end_stroke()
      grid.set_budget(0)
    })
  }

  measure<Text>(
    "texts that a brush has shortened",
    "sea",
    90,
    (edit grid) => for n in 1..=400 {
      grid.paint(Area(0, 0, 10, 1), (_, _, _) => with_spare_room(n))
      grid.end_stroke()
    },
  )
}
