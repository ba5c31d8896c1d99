// A grid's cells as they are now.

import ./area { Area }
import ./cells { Cell }
import ./tile { Tile, TileKey, keys_among, keys_in }

pub type Tiles<T: Cell> = Map<TileKey, Tile<T>>

// A tile that isn't stored is all background. A tile on the edge may hold anything in the cells
// that are out of bounds, so that it can be one value whatever the grid's size.
pub type Canvas<T: Cell> { pub readonly bounds: Area, background: T, pub readonly tiles: Tiles<T> }

pub fn Canvas.new(bounds: Area, take background: T) -> Canvas<T> {
  Canvas { bounds, background, tiles: Map() }
}

pub fn Canvas.get(self, x: Int, y: Int) -> read T? {
  if not @bounds.has(x, y) { return none }
  if @tiles.get(TileKey.at(x, y)) is some(tile) { tile.cell(x, y) } else { @background }
}

pub fn Canvas.each(self, area: Area, visit: fn(Int, Int, T)) {
  inside = area.overlap(@bounds) else return
  for key in keys_in(inside) {
    tile = @tile(key)
    part = part_in(key, inside)
    for y in part.top..part.bottom {
      for x in part.left..part.right { visit(x, y, tile.cell(x, y)) }
    }
  }
}

pub fn Canvas.set(edit self, x: Int, y: Int, value: T) -> Bool {
  if not @bounds.has(x, y) { return false }
  changed =
    @edit_tile(TileKey.at(x, y), (edit tile) => tile.paint(Area(x, y, 1, 1), (_, _, _) => value))
  changed is not none
}

pub fn Canvas.paint(edit self, area: Area, brush: fn(Int, Int, T) -> T) -> List<Area> {
  var changes = List<Area>()
  inside = area.overlap(@bounds) else return changes
  for key in keys_in(inside) {
    part = part_in(key, inside)
    if @edit_tile(key, (edit tile) => tile.paint(part, brush)) is some(changed) {
      changes.push(changed)
    }
  }

  changes
}

pub fn Canvas.fill(edit self, area: Area, value: T) -> List<Area> {
  var changes = List<Area>()
  inside = area.overlap(@bounds) else return changes
  source = Tile.uniform(value)
  keys = if value.is_same(@background) { keys_among(@tiles, inside) } else { keys_in(inside) }
  for key in keys {
    if @copy_part(key, source, part_in(key, inside)) is some(changed) { changes.push(changed) }
  }

  changes
}

fn Canvas.copy_part(edit self, key: TileKey, source: Tile<T>, part: Area) -> Area? {
  visible = part_in(key, @bounds)
  @edit_tile(key, (edit tile) => tile.copy_part(source, part, visible))
}

// Every edit of a cell goes through here. `change` returns the area that it changed, if any.
fn Canvas.edit_tile(edit self, key: TileKey, change: fn(edit Tile<T>) -> Area?) -> Area? {
  if edit @tiles.get(key) is some(tile) { return change(edit tile) }
  var tile = @tile(key)
  changed = try change(edit tile)
  @tiles[key] = tile
  changed
}

fn Canvas.tile(self, key: TileKey) -> Tile<T> { @tiles.get(key) else :uniform(@background) }

fn part_in(key: TileKey, area: Area) -> Area {
  key.area().overlap(area) else panic("the key is of a tile that the area touches")
}
