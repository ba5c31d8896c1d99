// Counts the bytes of cells that hold their own kind.

import ../tilegrid { Area, Grid }

data Point { x: i32, y: i32 }
data Look { sprite: u16, tint: (u8, u8, u8), offset: Point }
data Stats { hp: u16, attack: u16, defense: u16, speed: u16 }
type Item = coin(Int) | weapon(Stats, Look) | armor(Stats, Look) | potion(Stats)
data Spot { look: Look, item: Item?, stack: List<Spot> }

fn spot(n: Int, take stack: List<Spot> = []) -> Spot {
  look = Look { sprite: u16(n), tint: (0, 0, 0), offset: Point { x: 0, y: 0 } }
  Spot { look, item: none, stack }
}

test "spots are counted with all the spots in their stacks" {
  var grid = Grid(Area(0, 0, 64, 64), spot(0), 1 << 30)
  grid.paint(grid.bounds(), (x, y, _) => spot(x + y, [spot(0, [spot(0)]), spot(0)]))
  grid.end_stroke()
  grid.fill(grid.bounds(), spot(0))
  grid.end_stroke()
  expect grid.history_bytes() == 1_442_992
}
