const second = TileKey { column: 1, row: 0 }

fn speckled() -> Canvas<u8> {
  var canvas = Canvas<u8>.new(Area(0, 0, 150, 64), 0)
  _ = canvas.paint(canvas.bounds, (x, y, _) => u8((x + y) % 2))
  _ = canvas.end_stroke(1)
  canvas
}

test "a tile is saved only when a stroke first changes it" {
  var canvas = speckled()
  _ = canvas.paint(canvas.bounds, (_, _, cell) => cell)
  expect canvas.saved.is_empty()

  expect canvas.set(64, 0, 8) and canvas.set(64, 0, 9)
  expect canvas.saved.keys() == [second] and canvas.saved[second].cell(64, 0) == 0
}

test "a tile that's changed and changed back isn't kept" {
  var canvas = speckled()
  expect canvas.set(0, 0, 9) and canvas.set(64, 0, 9) and canvas.set(0, 0, 0)
  expect canvas.end_stroke(1)?.tiles.keys() == [second]

  expect canvas.set(0, 0, 9) and canvas.set(0, 0, 0)
  expect canvas.end_stroke(1) is none
}

test "tiles that a stroke makes uniform are one value, even on the edge" {
  var canvas = speckled()
  _ = canvas.paint(canvas.bounds, (x, _, _) => if x < 64 { 0 } else { 4 })
  _ = canvas.end_stroke(1)
  expect canvas.tiles.size == 2 and canvas.tiles.all((_, tile) => tile is :uniform(4))

  _ = canvas.set(149, 0, 9)
  patch = canvas.end_stroke(1) else panic("a cell changed")
  expect patch.tiles.values() is [:uniform(4)]
}

test "a resize keeps only the tiles that it cuts off, clears or makes uniform" {
  canvas = speckled()
  third = TileKey { column: 2, row: 0 }
  expect canvas.patch_to_resize(Area(0, 0, 100, 64), 2).tiles.keys() == [third]
  expect canvas.patch_to_resize(Area(0, 0, 9000, 9000), 2).tiles.is_empty()
  expect canvas.patch_to_resize(Area(1, 0, 1, 1), 2).tiles.all((_, tile) => tile is :uniform(_))
}

test "a tile that a crop leaves with one color is stored as one value" {
  var canvas = speckled()
  _ = canvas.fill(Area(64, 0, 10, 64), 4)
  _ = canvas.end_stroke(1)
  expect canvas.tiles[second] is :mixed(_)
  expect canvas.patch_to_resize(Area(0, 0, 74, 64), 2).tiles.get(second) is :uniform(4)
}

test "a revert takes a version's tile if it's one value, though no cell in its bounds differs" {
  var canvas = speckled()
  _ = canvas.fill(Area(64, 0, 10, 64), 4)
  _ = canvas.end_stroke(1)
  cropped = canvas.patch_to_resize(Area(0, 0, 74, 64), 2)
  expect canvas.patch_to_revert(cropped)?.tiles.get(second) is :uniform(4)
}

test "a tile that's all background once it has grown isn't stored" {
  var canvas = Canvas<u8>.new(Area(0, 0, 64, 64), 0)
  _ = canvas.set(0, 0, 4)
  _ = canvas.end_stroke(1)

  // This cuts off the only cell that isn't background, and uncovers others.
  var patch = canvas.patch_to_resize(Area(1, 0, 100, 64), 2)
  _ = canvas.exchange(edit patch)
  expect canvas.tiles.is_empty()
}
