// A square of cells, and where it lies in a grid.
//
// A tile's functions take the grid's own coordinates, so a tile doesn't have to know its place.

import ./area { Area, Coordinate }
import ./cells { Cell, block_bytes }
import ./trim { trimmed }

const side = 64

type TileIndex = Int where -(1 << 55) <= it < 1 << 55
pub data TileKey { column: TileIndex, row: TileIndex }

// The tile that has the cell at (x, y).
pub fn TileKey.at(x: Coordinate, y: Coordinate) -> TileKey {
  require x < 1 << 61, y < 1 << 61

  TileKey { column: x.floor_div(side), row: y.floor_div(side) }
}

pub fn TileKey.area(self) -> Area { Area(@column * side, @row * side, side, side) }

// The tiles that an area touches, row by row.
pub fn keys_in(area: Area) -> List<TileKey> {
  claim every key: TileKey { result.has(key) == key.touches(area) }
  claim is_in_order(result)

  var keys = List<TileKey>()
  if area.is_empty() { return keys }
  first = TileKey.at(area.left, area.top)
  last = TileKey.at(area.right - 1, area.bottom - 1)
  for row in first.row..last.row + 1 {
    for column in first.column..last.column + 1 {
      invariant every key: TileKey {
        keys.has(key) == (key.touches(area) and key.comes_before(column, row))
      }

      keys.push(TileKey { column, row })
    }
  }

  keys
}

// The keys of a map whose tiles an area touches. It goes through the smaller of the two, so a huge
// area costs no more than the map's size.
pub fn keys_among<V>(tiles: Map<TileKey, V>, area: Area) -> List<TileKey> {
  claim every key: TileKey { result.has(key) == (tiles.has(key) and key.touches(area)) }

  if tile_count(area) <= tiles.size { return keys_in(area).filter(key => tiles.has(key)) }
  tiles.filter_map((key, _) => if key.area().overlap(area) is none { none } else { key })
}

// How many tiles an area touches.
pub fn tile_count(area: Area) -> i128 {
  if area.is_empty() { return 0 }
  first = TileKey.at(area.left, area.top)
  last = TileKey.at(area.right - 1, area.bottom - 1)
  i128(last.column - first.column + 1) * i128(last.row - first.row + 1)
}

type Cells<T> = List<T> where it.size == side * side

// `origin` is the number of the version that a block was made for. It's none from when a cell is
// changed until that step ends.
type Block<T> { cells: Cells<T>, origin: Int? }

// A step makes at most one block for each place, and a block never moves to another. So tiles with
// the same id share their memory, which Frozen has no way to ask.
pub data BlockId { key: TileKey, origin: Int }

// Copies of a mixed tile share its block, until one of them is changed.
pub type Tile<T: Cell> = uniform(T) | mixed(Frozen<Block<T>>)

fn index_of(x: Int, y: Int) -> Int { y.floor_mod(side) * side + x.floor_mod(side) }

pub fn Tile.cell(self, x: Int, y: Int) -> read T {
  match self {
    :uniform(value) => value
    :mixed(block) => block.cells[index_of(x, y)]
  }
}

// Gives each cell of `part` the brush's value for it. Returns the smallest area around the cells
// that changed. If none did, the tile hasn't been expanded or copied.
pub fn Tile.paint(edit self, part: Area, brush: nonblocking fn(Int, Int, T) -> T) -> Area? {
  require is_in_one_tile(part)
  claim every x: Int, y: Int {
    if is_in_tile_of(part, x, y) and not (result is some(changed) and changed.has(x, y)) {
      identical(@cell(x, y), (old self).cell(x, y))
    }
  }

  claim every x: Int, y: Int {
    if is_in_tile_of(part, x, y) {
      before = (old self).cell(x, y)
      identical(@cell(x, y), if part.has(x, y) { brush(x, y, before) } else { before })
    }
  }

  var changed: Area? = none
  for y in part.top..part.bottom {
    invariant if changed is some(so_far) {
      part.left <= so_far.left
        and so_far.right <= part.right
        and part.top <= so_far.top
        and so_far.bottom <= y
    }

    invariant every x: Int, row: Int {
      if is_in_tile_of(part, x, row) and not (changed is some(so_far) and so_far.has(x, row)) {
        identical(@cell(x, row), (old self).cell(x, row))
      }
    }

    invariant every x: Int, row: Int {
      if part.has(x, row) and row < y {
        identical(@cell(x, row), brush(x, row, (old self).cell(x, row)))
      }
    }

    if @paint_row(y, part.left, part.right, brush) is some((first, last)) {
      changed = grown(grown(changed, first, y), last, y)
    }
  }

  changed
}

// Returns the x of the first and last cells that changed. It only reads until the first, and then
// takes hold of the cells once for the rest of the row, which is much faster than once for each.
fn Tile.paint_row(
  edit self,
  y: Int,
  left: Int,
  right: Int,
  brush: nonblocking fn(Int, Int, T) -> T,
) -> (Int, Int)? {
  require left <= right, left == right or left.floor_div(side) == (right - 1).floor_div(side)
  claim if result is some((first, last)) { left <= first <= last < right }
  claim every x: Int, row: Int {
    if x.floor_div(side) == left.floor_div(side)
        and row.floor_div(side) == y.floor_div(side)
        and not (row == y and result is some((first, last)) and first <= x <= last) {
      identical(@cell(x, row), (old self).cell(x, row))
    }
  }

  claim every x in left..right { identical(@cell(x, y), brush(x, y, (old self).cell(x, y))) }

  for first in left..right {
    invariant identical(self, old self)
    invariant every x in left..first { identical(@cell(x, y), brush(x, y, @cell(x, y))) }

    first_value = brush(first, y, @cell(first, y))
    if first_value.is_same(@cell(first, y)) { continue }

    var last = first
    @edit_cells((edit cells) => {
      spec before = cells

      cells[index_of(first, y)] = trimmed(first_value)
      for x in first + 1..right {
        invariant first <= last < x
        invariant every at in 0..side * side {
          index_of(first, y) <= at <= index_of(last, y) or identical(cells[at], before[at])
        }

        invariant every done in first..x {
          identical(cells[index_of(done, y)], brush(done, y, before[index_of(done, y)]))
        }

        edit cell = cells[index_of(x, y)]
        value = brush(x, y, cell)
        if not value.is_same(cell) {
          cell = trimmed(value)
          last = x
        }
      }
    })

    return (first, last)
  }

  none
}

fn Tile.edit_cells(edit self, change: nonblocking fn(edit Cells<T>)) {
  if self is :uniform(value) {
    self = :mixed(Frozen.of(Block { cells: List.filled(side * side, value), origin: none }))
  }

  if edit self is :mixed(shared) {
    shared.edit_value((edit block) => {
      block.origin = none
      change(edit block.cells)
    })
  }
}

// Whether it has a block that was made for a step that hasn't ended.
pub fn Tile.is_draft(self) -> Bool { self is :mixed(block) and block.origin is none }

// Gives a new block its origin. One that a restore has brought back keeps the one that it has.
pub fn Tile.stamp(edit self, origin: Int) {
  claim every x: Int, y: Int { identical(@cell(x, y), (old self).cell(x, y)) }
  claim (self is :uniform(_)) == ((old self) is :uniform(_))

  if edit self is :mixed(shared) and shared.origin is none {
    shared.edit_value((edit block) => block.origin = origin)
  }
}

pub fn Tile.block_id(self, key: TileKey) -> BlockId? {
  :mixed(block) = self else return none
  BlockId { key, origin: try block.origin }
}

// Gives each cell of `part` the value that it has in `source`, and returns what `paint` would. If
// that's all of the tile that's visible, the two then share their cells.
pub fn Tile.copy_part(edit self, source: Tile<T>, part: Area, visible: Area) -> Area? {
  require is_in_one_tile(visible), visible.overlap(part) == part
  claim every x: Int, y: Int {
    if visible.has(x, y) {
      identical(@cell(x, y), if part.has(x, y) { source.cell(x, y) } else { (old self).cell(x, y) })
    }
  }

  claim every x: Int, y: Int {
    if visible.has(x, y) and not (result is some(changed) and changed.has(x, y)) {
      identical(@cell(x, y), (old self).cell(x, y))
    }
  }

  if part != visible { return @paint(part, (x, y, _) => source.cell(x, y)) }
  changed = try @differences(source, part)
  self = source
  changed
}

// The smallest area around the cells of `part` in which two tiles differ, if there are any.
pub fn Tile.differences(self, other: Tile<T>, part: Area) -> Area? {
  claim every x: Int, y: Int {
    if part.has(x, y) and not (result is some(found) and found.has(x, y)) {
      identical(@cell(x, y), other.cell(x, y))
    }
  }

  claim if result is not none { @differs(other, part) }

  if self is :uniform(mine) and other is :uniform(theirs) {
    prove identical(@cell(part.left, part.top), mine)
      and identical(other.cell(part.left, part.top), theirs)
    return if mine.is_same(theirs) or part.is_empty() { none } else { part }
  }

  var found: Area? = none
  for y in part.top..part.bottom {
    invariant every x: Int, row: Int {
      if part.has(x, row) and row < y and not (found is some(so_far) and so_far.has(x, row)) {
        identical(@cell(x, row), other.cell(x, row))
      }
    }

    // Only a row's first and last differences matter, so each is looked for from its own end.
    var first = part.left, last = part.right - 1
    while first <= last and @cell(first, y).is_same(other.cell(first, y)) { first += 1 }
    while first < last and @cell(last, y).is_same(other.cell(last, y)) { last -= 1 }
    if first <= last { found = grown(grown(found, first, y), last, y) }
  }

  found
}

// Whether either tile could stand in for the other. Here and in the claims, "like" means the same
// apart from blocks' origins. Cells that are out of bounds count, since an undo or a redo may
// uncover them.
pub fn Tile.is_like(self, other: Tile<T>) -> Bool {
  claim result == identical(@unstamped(), other.unstamped())

  match self {
    :uniform(mine) => other is :uniform(theirs) and mine.is_same(theirs)
    :mixed(mine) => other is :mixed(theirs) and mine.cells.is_same(theirs.cells)
  }
}

fn grown(area: Area?, x: Coordinate, y: Coordinate) -> Area {
  so_far = area else return Area(x, y, 1, 1)
  Area {
    left: min(so_far.left, x),
    top: min(so_far.top, y),
    right: max(so_far.right, x + 1),
    bottom: max(so_far.bottom, y + 1),
  }
}

// Keeps just one value if all the visible cells are the same. The other cells then get it too.
pub fn Tile.compact(edit self, visible: Area) {
  require not visible.is_empty()
  claim not @differs(old self, visible)
  claim @is_compact(visible)

  if self is :uniform(_) { return }
  corner = @cell(visible.left, visible.top)
  for y in visible.top..visible.bottom {
    for x in visible.left..visible.right {
      if not @cell(x, y).is_same(corner) { return }
    }
  }

  self = :uniform(corner)
}

// A block's record and its count of owners, and its entry in the history's table of blocks.
const mixed_overhead = 192

// The memory that a tile holds outside its slot, whether or not it shares it.
pub fn Tile.owned_bytes(self) -> Int {
  match self {
    :uniform(value) => value.heap_bytes()
    :mixed(block) => mixed_overhead + block_bytes(block.cells)
  }
}

fn is_in_one_tile(area: Area) -> Bool {
  not area.is_empty()
    and TileKey.at(area.left, area.top) == TileKey.at(area.right - 1, area.bottom - 1)
}

// The claims above are written in these terms, which are never compiled.

// Whether (x, y) is in the same tile as the part's first cell.
pub spec fn is_in_tile_of(part: Area, x: Int, y: Int) -> Bool {
  x.floor_div(side) == part.left.floor_div(side) and y.floor_div(side) == part.top.floor_div(side)
}

// The tile without its block's origin, which is all that sets apart two tiles with the same cells.
pub spec fn Tile.unstamped(self) -> Tile<T> {
  :mixed(block) = self else return self
  :mixed(Frozen.of(Block { cells: block.cells, origin: none }))
}

pub spec fn Tile.differs(self, other: Tile<T>, part: Area) -> Bool {
  any x: Int, y: Int {
    part.has(x, y) and not identical(@cell(x, y), other.cell(x, y))
  }
}

// Whether it's one value, unless two of the visible cells are different.
pub spec fn Tile.is_compact(self, visible: Area) -> Bool {
  self is :uniform(_) or @differs(:uniform(@cell(visible.left, visible.top)), visible)
}

pub spec fn TileKey.touches(self, area: Area) -> Bool { @area().overlap(area) is not none }

spec fn TileKey.comes_before(self, column: Int, row: Int) -> Bool {
  @row < row or (@row == row and @column < column)
}

// Whether the keys go row by row, so that none is there twice.
pub spec fn is_in_order(keys: [TileKey]) -> Bool {
  every later in 0..keys.size {
    every at in 0..later { keys[at].comes_before(keys[later].column, keys[later].row) }
  }
}

// A tile's position in a row-by-row list that starts at `first`.
spec fn TileKey.position_from(self, first: TileKey, columns: Int) -> Int {
  (@row - first.row) * columns + @column - first.column
}

proof fn positions_rise(key: TileKey, later: TileKey, first: TileKey, columns: Int) {
  require 0 <= key.column - first.column < columns, 0 <= later.column - first.column < columns
  require key.comes_before(later.column, later.row)
  claim key.position_from(first, columns) < later.position_from(first, columns)
}

// If there are as many keys as an area has tiles, and each is one of those, then none is missing.
pub proof fn has_every_key(keys: [TileKey], area: Area) {
  require keys.size == tile_count(area), keys.all_distinct(key => key)
  require every key in keys { key.touches(area) }
  claim every key: TileKey {
    if key.touches(area) { keys.has(key) }
  }

  if not area.is_empty() {
    first = TileKey.at(area.left, area.top)
    last = TileKey.at(area.right - 1, area.bottom - 1)
    columns = last.column - first.column + 1
    prove every key: TileKey, later: TileKey {
      if key.touches(area) and later.touches(area) and key.comes_before(later.column, later.row) {
        key.position_from(first, columns) < later.position_from(first, columns)
      }
    } by {
      positions_rise(key, later, first, columns)
    }

    prove first.touches(area) and last.touches(area) and first.position_from(first, columns) == 0
    prove every key: TileKey {
      if key.touches(area) { 0 <= key.position_from(first, columns) < keys.size }
    }

    pigeonhole_in_range(keys, key => key.position_from(first, columns), 0, keys.size)
  }
}
