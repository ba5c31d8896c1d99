// A grid of colors, and the calls that the page makes on it.

import local/tilegrid { Area, Grid, NotRetained, Version }

pub data Color { red: u8, green: u8, blue: u8, alpha: u8 }

pub unique type Picture { grid: Grid<Color> }

pub unique type Mark { version: Version }

pub fn Picture.new(bounds: Area, background: Color, budget: Size) -> Picture {
  Picture { grid: Grid(bounds, background, budget) }
}

// Returns the colors of an area, row by row. It has to be in bounds.
pub fn Picture.colors(self, area: Area) -> List<Color> {
  var colors = List<Color>()
  for y in area.top..area.bottom {
    for x in area.left..area.right { colors.push(@grid.get(x, y) else panic("it's in bounds")) }
  }

  colors
}

pub fn Picture.set(edit self, x: Int, y: Int, color: Color) { @grid.set(x, y, color) }

// Gives an area these colors, row by row.
pub fn Picture.paint(edit self, area: Area, colors: [Color]) {
  require colors.size == area.width() * area.height()

  @grid.paint(area, (x, y, _) => colors[(y - area.top) * area.width() + x - area.left])
}

pub fn Picture.restore(edit self, mark: Mark) fails NotRetained {
  @grid.restore(mark.version, @grid.bounds())
}

pub fn Picture.end_stroke(edit self) { @grid.end_stroke() }

pub fn Picture.undo(edit self) { @grid.undo() }

pub fn Picture.redo(edit self) { @grid.redo() }

pub fn Picture.mark(self) -> Mark { Mark { version: @grid.version() } }
pub fn Picture.undo_count(self) -> Size { @grid.undo_count() }
pub fn Picture.history_bytes(self) -> Size { @grid.history_bytes() }
