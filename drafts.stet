// Keeps an open stroke's memory in step with the tiles that really hold differing cells.
//
// A draft is a tile that the stroke has given a block of its own. Small edits can leave its cells
// all the same, but looking for that after each would be slow. So the drafts are only looked at
// once their number has doubled, which takes at most two looks for each block that's made.

import ./area { Area }
import ./canvas { Tiles }
import ./cells { Cell }
import ./tile { Tile, TileKey }

// This lets a stroke change a few flat tiles back and forth without making their blocks again.
const spare_drafts = 64

pub type Drafts<T: Cell> {
  pub readonly keys: Set<TileKey>,
  limit: Size = spare_drafts,

  // What each draft on the grid's edge was made from. Compacting it loses its cells that are out of
  // bounds, and it gets them back from here if it's expanded again. Nobody sees those cells, but
  // the sizes of later steps depend on them, and shouldn't depend on when drafts were looked at.
  margins: Tiles<T>,
}

pub fn Drafts.new() -> Drafts<T> { Drafts { keys: Set(), margins: Map() } }

// Changes a tile, and notes whether that makes it a draft. Returns what `change` does.
pub fn Drafts.track(
  edit self,
  key: TileKey,
  edit tile: Tile<T>,
  bounds: Area,
  change: fn(edit Tile<T>) -> Area?,
) -> Area? {
  was_draft = tile.is_draft()
  margin: Tile<T>? = if was_draft or key.area().overlap(bounds) == key.area() { none } else { tile }
  changed = try change(edit tile)
  if not tile.is_draft() {
    // An edit of the whole tile has replaced it, even in the cells that are out of bounds.
    @keys.swap_remove(key)
    @margins.swap_remove(key)
  } else if not was_draft {
    @add(key, edit tile, bounds, margin)
  }

  changed
}

fn Drafts.add(edit self, key: TileKey, edit tile: Tile<T>, bounds: Area, take margin: Tile<T>?) {
  claim every other: TileKey { @keys.has(other) == (other == key or (old @keys).has(other)) }
  claim every x: Int, y: Int {
    if key.area().has(x, y) and bounds.has(x, y) {
      identical(tile.cell(x, y), (old tile).cell(x, y))
    }
  }

  @keys.add(key)
  if @margins.get(key) is some(first) {
    _ = tile.paint(key.area(), (x, y, cell) => if bounds.has(x, y) {
      cell
    } else {
      first.cell(x, y)
    })
  } else if margin is some(first) {
    @margins[key] = first
  }
}

pub fn Drafts.are_too_many(self) -> Bool { @keys.size >= @limit }

// Stores each draft as one value if its cells in bounds are all the same.
pub fn Drafts.compact(edit self, edit tiles: Tiles<T>, bounds: Area) {
  claim every key in @keys { (old @keys).has(key) }
  claim have_same_cells(tiles, old tiles, bounds)
  claim every key: TileKey {
    (old @keys).has(key) or identical(tiles.get(key), (old tiles).get(key))
  }

  keys = replace(edit @keys, Set())
  for key in keys {
    invariant every kept in @keys { keys.has(kept) }
    invariant have_same_cells(tiles, old tiles, bounds)
    invariant every other: TileKey {
      keys.has(other) or identical(tiles.get(other), (old tiles).get(other))
    }

    if edit tiles.get(key) is some(tile) and key.area().overlap(bounds) is some(visible) {
      tile.compact(visible)
      if tile.is_draft() { @keys.add(key) }
    }
  }

  @limit = 2 * @keys.size + spare_drafts
}

// The claims above are written in these terms, which are never compiled.

pub spec fn have_same_cells<T: Cell>(these: Tiles<T>, those: Tiles<T>, bounds: Area) -> Bool {
  every x: Int, y: Int {
    if bounds.has(x, y) {
      key = TileKey.at(x, y)
      identical(these.get(key)?.cell(x, y), those.get(key)?.cell(x, y))
    }
  }
}
