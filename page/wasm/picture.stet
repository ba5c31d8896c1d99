// A grid that stays in Wasm, where its cells take what the budget counts. The page holds a handle
// to it, and only a call's arguments and result are copied.

import random
import local/tilegrid { Area, Grid, NotRetained, Version }

pub data Color { red: u8, green: u8, blue: u8, alpha: u8 }

// A grid draws a tag for each version, but Wasm can't use the browser's Random, so this stands in.
type Tags { generator: random.Rng }

Tags is Random {
  fn below(edit self, n: Int) -> Int {
    if n > 0 { @generator.below(n) } else { 0 }
  }

  fn bytes(edit self, n: Int) -> List<u8> { @generator.bytes(n) }
}

// It's `unique` so that it's passed as a handle, and so that no copy draws the same tags.
pub unique type Picture { grid: Grid<Color>, tags: Tags }

// An export can't take or return a Version, so the page holds one by a handle too.
pub unique type Mark { version: Version }

// Draw a new seed for each picture. Two that had the same one would accept each other's versions.
export fn Picture.new(bounds: Area, background: Color, budget: Size, seed: u64) -> Picture {
  var tags = Tags { generator: random.new(seed) }
  grid = with Random = edit tags { Grid(bounds, background, budget) }
  Picture { grid, tags }
}

// Returns the colors of an area, row by row. It has to be in bounds.
export fn Picture.colors(self, area: Area) -> List<Color> {
  var colors = List<Color>()
  for y in area.top..area.bottom {
    for x in area.left..area.right { colors.push(@grid.get(x, y) else panic("it's in bounds")) }
  }

  colors
}

export fn Picture.set(edit self, x: Int, y: Int, color: Color) { @grid.set(x, y, color) }

// Gives an area these colors, row by row.
export fn Picture.paint(edit self, area: Area, colors: [Color]) {
  require colors.size == area.width() * area.height()

  @grid.paint(area, (x, y, _) => colors[(y - area.top) * area.width() + x - area.left])
}

export fn Picture.restore(edit self, mark: Mark) fails NotRetained {
  @grid.restore(mark.version, @grid.bounds())
}

// Each call that says `uses Random` needs this `with`. The others are resize and revert.
export fn Picture.end_stroke(edit self) {
  with Random = edit @tags { @grid.end_stroke() }
}

export fn Picture.undo(edit self) {
  with Random = edit @tags { @grid.undo() }
}

export fn Picture.redo(edit self) {
  with Random = edit @tags { @grid.redo() }
}

export fn Picture.mark(self) -> Mark { Mark { version: @grid.version() } }
export fn Picture.undo_count(self) -> Size { @grid.undo_count() }
export fn Picture.history_bytes(self) -> Size { @grid.history_bytes() }
