// Looks at how a grid stores its tiles, which only this file can see. The tests that need nothing
// but a grid's public calls are in tests/, by subject.

import ./tests/helpers {
  Color, Column, Edit, block, block_overhead, empty_step_bytes, everywhere, make_edit, plenty,
}
import ./tile { BlockId, Tile, keys_in }

// The blocks that the history and the pins count, against a recount from scratch.

type Change =
  | set(Column, Bool)
  | fill(Column, Column)
  | restore(u8)
  | resize(Column)
  | undo
  | redo
  | join
  | drop_one
  | pin(u8)
  | unpin(u8)
  | revert(u8)

type Stroke = List<Change> where it.size <= 2

fn retained(grid: Grid<u32>, pick: u8) -> Version {
  versions = grid.versions() + grid.pins()
  versions[Int(pick) % versions.size]
}

fn make_changes(edit grid: Grid<u32>, stroke: Stroke) {
  for change in stroke {
    match change {
      :set(column, is_set) => grid.set(32 * column, 0, u32(is_set))
      :fill(column, width) => grid.fill(Area(32 * column, 0, 32 * width, 64), 1)
      :restore(pick) => grid.restore(retained(grid, pick), everywhere)
      :pin(pick) => grid.pin(retained(grid, pick))
      :unpin(pick) => grid.unpin(retained(grid, pick))
      :revert(pick) => grid.revert(retained(grid, pick))
      :resize(width) => grid.resize(Area(0, 0, 32 * width, 2))
      :undo => grid.undo()
      :redo => grid.redo()
      :join => grid.join_steps()
      :drop_one => {
        grid.set_budget(max(grid.history_bytes() - 1, 0))
        grid.set_budget(plenty)
      }
    }
  }

  grid.end_stroke()
}

// The most that a step or a pin takes for itself and one or two tiles, apart from their blocks.
const most_record_bytes = 512

test "the history counts each block once that the newest version doesn't have" (
  strokes: List<Stroke>,
) {
  var grid = Grid<u32>.new(Area(0, 0, 128, 2), 0, plenty)
  grid.paint(everywhere, (x, _, _) => u32(x))
  for stroke in strokes {
    make_changes(edit grid, stroke)

    var blocks = Map<BlockId, Tile<u32>>(), in_newest = 0
    for version in grid.versions() {
      patch = grid.history.patch_to(version, grid.canvas, everywhere) else panic("it's retained")
      in_newest = 0
      for key in keys_in(Area(0, 0, 128, 2)) {
        tile = patch.tiles.get(key) else grid.canvas.tiles.get(key) else continue
        if tile is :uniform(_) { continue }
        id = tile.block_id(key) else panic("a finished step stamps its blocks")
        expect blocks.get_or_insert(id, tile).differences(tile, key.area()) is none
        in_newest += 1
      }
    }

    steps = grid.versions().size - 1
    overhead = grid.history_bytes() - (blocks.size - in_newest) * (block + block_overhead)
    expect empty_step_bytes * steps <= overhead <= most_record_bytes * steps
  }
}

// The blocks of some versions' tiles, within their own bounds.
fn blocks_of(grid: Grid<u32>, versions: [Version]) -> Set<BlockId> {
  var blocks = Set<BlockId>()
  for version in versions {
    patch = grid.history.patch_to(version, grid.canvas, everywhere) else panic("it's retained")
    for key in keys_in(patch.bounds) {
      tile = patch.tiles.get(key) else grid.canvas.tiles.get(key) else continue
      if tile.block_id(key) is some(id) { blocks.add(id) }
    }
  }

  blocks
}

test "the pins count each block once that no listed version has, and keep no others" (
  strokes: List<(Stroke, Bool, Bool)>,
) {
  var grid = Grid<u32>.new(Area(0, 0, 128, 2), 0, plenty)
  grid.paint(everywhere, (x, _, _) => u32(x))
  for (stroke, is_pinned, drops_steps) in strokes {
    make_changes(edit grid, stroke)
    if is_pinned { grid.pin(grid.version()) }
    if drops_steps { grid.set_budget(0) }
    grid.set_budget(plenty)

    own = blocks_of(grid, grid.pins()).difference(blocks_of(grid, grid.versions()))
    bytes = grid.pin_bytes()
    expect 0 <= bytes - own.size * (block + block_overhead) <= most_record_bytes * grid.pins().size

    grid.fill(everywhere, 9)
    for version in grid.pins() { grid.restore(version, everywhere) }
    expect grid.pin_bytes() == bytes
    grid.cancel_stroke()
  }
}

// Which of an open stroke's tiles are stored as one value.

test "a mask over a flat area keeps its tiles as one value, even while the stroke is open" {
  var grid = Grid<u32>.new(Area(0, 0, 640, 640), 0, plenty)
  grid.fill(everywhere, 1)
  earlier = grid.end_stroke()
  grid.fill(everywhere, 2)
  grid.restore_through(earlier, everywhere, (x, y) => x < y)

  // Only those on the mask's edge have two colors.
  expect grid.canvas.tiles.count((_, tile) => tile is :mixed(_)) == 10
}

test "an edit of a whole tile that leaves it one color stores it as one value at once" (
  edits: List<(Edit, Column, Column)>,
) {
  // The last tile is only partly in bounds.
  var grid = Grid<u32>.new(Area(0, 0, 150, 2), 0, plenty)
  grid.paint(everywhere, (x, _, _) => u32(x >= 96))
  earlier = grid.end_stroke()
  for (change, left, width) in edits {
    area = Area(32 * left, 0, 32 * width, 2)
    changes = make_edit(edit grid, change, area, earlier)
    for key in changes.flat_map(changed => keys_in(changed)) {
      visible = key.area().overlap(grid.bounds()) else panic("a changed cell is in bounds")
      var colors = Set<u32>()
      grid.each(visible, (_, _, color) => colors.add(color))
      if area.overlap(visible) == visible and colors.size == 1 {
        expect grid.canvas.tiles.get(key) is none | some(:uniform(_))
      }
    }
  }
}

// Each of these covers a tile of two rows, and no edit in it covers more than half.
type Cover = cells(Color) | rows(Edit) | halves(Edit)

// `look` is called after each edit, or each row of single cells.
fn cover_tile(
  edit grid: Grid<u32>,
  cover: Cover,
  column: Int,
  earlier: Version,
  look: fn(Grid<u32>),
) {
  left = 64 * column
  for half in 0..2 {
    match cover {
      :cells(color) => for x in left..left + 64 { grid.set(x, half, color) }
      :rows(change) => make_edit(edit grid, change, Area(left, half, 64, 1), earlier)
      :halves(change) => make_edit(edit grid, change, Area(left + 32 * half, 0, 32, 2), earlier)
    }

    look(grid)
  }
}

const strip_tiles = 151  // It's prime, so that any stride reaches every tile.

type Stride = Int where 1 <= it < strip_tiles
type Passes = List<(Cover, Stride)> where it.size <= 3

test "an open stroke's blocks follow the most tiles that have held differing cells at once" (
  passes: Passes,
  speckled: Column,
) {
  var grid = Grid<u32>.new(Area(0, 0, 64 * strip_tiles - 10, 2), 0, plenty)
  grid.fill(everywhere, 1)
  earlier = grid.end_stroke()
  grid.undo()

  var differing = Set<Int>(), most_differing = 0
  for column in 0..5 * speckled {
    grid.set(64 * column, 0, 2)
    differing.add(column)
    most_differing += 1
  }

  for (cover, stride) in passes {
    for turn in 1..=strip_tiles {
      column = turn * stride % strip_tiles
      cover_tile(edit grid, cover, column, earlier, now => {
        corner = now.get(64 * column, 0)
        var differs = false
        now.each(Area(64 * column, 0, 64, 2), (_, _, color) => if color != corner {
          differs = true
        })

        if differs { differing.add(column) } else { differing.swap_remove(column) }
        most_differing = max(most_differing, differing.size)
        expect now.canvas.tiles.count((_, tile) => tile is :mixed(_)) <= 2 * most_differing + 64
      })
    }
  }
}

test "a flat tile keeps its block while one of its cells is flipped back and forth" {
  var grid = Grid<u32>.new(Area(0, 0, 64, 64), 0, plenty)
  for flip in 1..=1000 {
    grid.set(63, 63, u32(flip % 2))
    expect grid.canvas.tiles.values() is [:mixed(_)]
  }
}
