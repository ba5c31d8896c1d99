const whole = Area(-64, 64, 64, 64)

fn Tile.set(edit self, x: Int, y: Int, value: T) {
  _ = @paint(Area(x, y, 1, 1), (_, _, _) => value)
}

test "negative coordinates belong to the tiles before the origin" {
  expect TileKey.at(-1, 64) == TileKey { column: -1, row: 1 }
  expect TileKey.at(-64, 127).area() == whole
  expect keys_in(whole) == [TileKey { column: -1, row: 1 }]
  expect keys_in(Area(-1, -1, 66, 2)).size == 6
  expect keys_in(Area(5, 5, 0, 200)).is_empty()
}

test "painting reports just the cells that changed" {
  var tile = Tile<u8>.uniform(0)
  expect tile.paint(whole, (_, _, cell) => cell) is none
  expect tile is :uniform(0)

  changed =
    tile.paint(whole, (x, y, cell) => if (x, y) is (-60, 100) | (-3, 70) { 7 } else { cell })
  expect changed == Area { left: -60, top: 70, right: -2, bottom: 101 }
  expect tile.differences(:uniform(0), whole) == changed
  expect tile.cell(-60, 100) == 7 and tile.cell(-60, 70) == 0
}

test "changing a copy leaves the original alone" {
  var original = Tile<Text>.uniform("sea")
  original.set(-1, 64, "ship")
  var other = copy original
  other.set(-1, 64, "wreck")
  expect original.cell(-1, 64) == "ship"
  expect original.differences(other, whole) == Area(-1, 64, 1, 1)
  expect original.differences(other, Area(-64, 64, 63, 64)) is none
}

test "a tile is one value if its visible cells are the same" {
  var tile = Tile<u32>.uniform(0)
  tile.set(-1, 127, 5)
  tile.compact(whole)
  expect tile is :mixed(_) and tile.owned_bytes() >= 64 * 64 * 4

  tile.compact(Area(-64, 64, 64, 63))
  expect tile is :uniform(0) and tile.owned_bytes() == 0
}
