// A map editor's session, on a map of a million cells each way. Only one corner is shown.

import tilegrid { Area, Grid }

table Terrain | symbol: Char {
  sea         | '~'
  sand        | '.'
  forest      | '^'
  lava        | '#'
}

// The view is 44 cells wide, and has a tile's edge down its middle.
const view = Area(42, 0, 44, 9)

fn is_in_oval(x: Int, y: Int, center_x: Int, width: Int, height: Int) -> Bool {
  (2 * (x - center_x) * height).pow(2) + (2 * (y - 4) * width).pow(2) <= (width * height).pow(2)
}

fn island_brush(x: Int, y: Int, terrain: Terrain) -> Terrain {
  if is_in_oval(x, y, 66, 17, 3) { return :forest }
  if is_in_oval(x, y, 64, 35, 7) { :sand } else { terrain }
}

fn show(map: Grid<Terrain>, title: Str, changes: [Area]) {
  redrawn = changes.map(area => "{area.width()} x {area.height()} at ({area.left}, {area.top})")
  Console.print("{title}\nRedraw {redrawn.join(", ")}")
  for y in view.top..view.bottom {
    var row = ""
    for x in view.left..view.right { row.push_char(map.get(x, y)?.symbol else ' ') }
    Console.print(row.trim_end())
  }

  Console.print("")
}

fn main() {
  var map = Grid<Terrain>.new(Area(0, 0, 1_000_000, 1_000_000), :sea, budget: 1 << 20)

  var changes = map.paint(view, island_brush)
  island = map.end_stroke()
  show(map, "Draw an island.", changes)

  changes = map.fill(Area(46, 2, 36, 5), :lava)
  map.end_stroke()
  show(map, "Pour lava over it.", changes)

  changes = map.restore_through(island, view, (x, y) => is_in_oval(x, y, 59, 15, 7))
  map.end_stroke()
  show(map, "Brush the island back through a round mask.", changes)

  changes = map.resize(Area(0, 0, 60, 1_000_000))
  show(map, "Crop the map.", changes)

  changes = map.undo() else panic("the crop fits the budget")
  show(map, "Undo the crop.", changes)

  Console.print("{map.versions().size} versions take {map.history_bytes().with_commas()} bytes.")
}
