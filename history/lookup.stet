// Finds a version's bounds and tiles, among the pins and the steps between it and the canvas.

part of history

// Returns none if the version isn't retained.
pub fn History.bounds_of(self, version: Version, canvas: Canvas<T>) -> Area? {
  claim (result is not none) == @retains(version)
  claim if @matches(canvas) and result is some(bounds) {
    bounds == @pictures[version.number].bounds
  }

  @bounds_above(@position_beneath(version), version, canvas)
}

// As `bounds_of`, given the position that's beneath the version.
fn History.bounds_above(self, position: Int, version: Version, canvas: Canvas<T>) -> Area? {
  if @version_after(position) != version { return @pins.find(version)?.bounds }
  if position == @done { canvas.bounds } else { @patch_on_way(position, 0).bounds }
}

// The version has to be retained, and to have the cell in its bounds.
pub fn History.cell_of(self, version: Version, canvas: Canvas<T>, x: Int, y: Int) -> read T {
  claim if @matches(canvas) and @retains(version) and @get_in(version, x, y) is some(then) {
    identical(result, then)
  }

  key = TileKey.at(x, y)
  position = @position_beneath(version)
  proof if @matches(canvas) and @retains(version) { @keeps_retained(version) }
  if @pins.tile(version.number, key) is some(tile) { return tile.cell(x, y) }
  for distance in 0..(position - @done).abs() {
    invariant if @matches(canvas) {
      identical(
        @picture_on_way(position, distance).start_tile(key).unstamped(),
        @picture_at(position).start_tile(key).unstamped(),
      )
    }

    if @patch_on_way(position, distance).tiles.get(key) is some(tile) { return tile.cell(x, y) }
  }

  canvas.start_cell(x, y)
}

// Returns a patch that leads from the canvas to a version, as far as an area's tiles go, or none if
// the version isn't retained. The patch shares its cells with the history.
pub fn History.patch_to(self, version: Version, canvas: Canvas<T>, area: Area) -> Patch<T>? {
  claim (result is not none) == @retains(version)
  claim if @matches(canvas) and result is some(patch) {
    canvas.reaches(@pictures[version.number], patch, area)
  }

  position = @position_beneath(version)
  bounds = try @bounds_above(position, version, canvas)

  // A pin holds no tiles for a version that's still listed, and there may be many to look through.
  is_listed = @version_after(position) == version
  var tiles = if is_listed { Tiles<T>() } else { @pins.tiles_in(version.number, area) }
  for distance in 0..(position - @done).abs() {
    invariant every key, _ in tiles { key.touches(area) }
    invariant every key: TileKey {
      reached = @picture_on_way(position, distance)
      if @matches(canvas) and key.touches(area) {
        identical(
          (tiles.get(key) else reached.start_tile(key)).unstamped(),
          (@pins.tile(version.number, key) else @picture_at(position).start_tile(key)).unstamped(),
        )
      }
    }

    add_missing(edit tiles, @patch_on_way(position, distance).tiles, area)
    if tiles.size == tile_count(area) {
      proof has_every_key(tiles.keys(), area)
      break
    }
  }

  add_missing(edit tiles, canvas.saved, area)
  Patch { bounds, tiles }
}

// As `patch_to`, for all of the version's bounds.
pub fn History.whole_patch_to(self, version: Version, canvas: Canvas<T>) -> Patch<T>? {
  claim (result is not none) == @retains(version)
  claim if @matches(canvas) and result is some(patch) {
    canvas.reaches(@pictures[version.number], patch, patch.bounds)
  }

  @patch_to(version, canvas, try @bounds_of(version, canvas))
}

fn add_missing<T: Cell>(edit found: Tiles<T>, tiles: Tiles<T>, area: Area) {
  claim every key: TileKey {
    identical(
      found.get(key),
      (old found).get(key) else if key.touches(area) { tiles.get(key) } else { none },
    )
  }

  keys = keys_among(tiles, area)
  for at, key in keys {
    invariant every other: TileKey {
      identical(
        found.get(other),
        (old found).get(other) else if keys[..at].has(other) { tiles.get(other) } else { none },
      )
    }

    if not found.has(key) { found[key] = tiles[key] }
  }
}

// How many steps come before a version, or before the listed one that it lies on top of. A step is
// only replaced by a newer one, so that's the last whose first number isn't higher, if any is.
fn History.position_beneath(self, version: Version) -> Int {
  claim @is_beneath(result, version)

  var low = 0, high = @steps.size
  while low < high {
    // The answer is always in `low..=high`.
    invariant low == 0 or @steps[low - 1].first_number <= version.number

    // The steps from `high` on all come after the version.
    invariant high == @steps.size or version.number < @steps[high].first_number

    middle = (low + high) / 2
    if @steps[middle].first_number <= version.number { low = middle + 1 } else { high = middle }
  }

  low
}

// Each step holds its tiles as they are on the side that's further from the canvas. So on the way
// from a position to the canvas, the first step to have a tile has it as it was at that position.
fn History.patch_on_way(self, position: Int, distance: Int) -> read Patch<T> {
  @steps[if position < @done { position + distance } else { position - 1 - distance }].patch
}

// The claims above are written in these terms, which are never compiled.

pub spec fn History.retains(self, version: Version) -> Bool {
  @lists(version) or @is_pinned(version)
}

// A cell as it was when a version was made, or none if the grid didn't have it.
pub spec fn History.get_in(self, version: Version, x: Int, y: Int) -> T? {
  (try @pictures.get(version.number)).get(x, y)
}

pub spec fn History.bounds_in(self, version: Version) -> Area? {
  @pictures.get(version.number)?.bounds
}

// Whether a version is the one that's listed at this position, or lies on top of that one.
spec fn History.is_beneath(self, position: Int, version: Version) -> Bool {
  0 <= position <= @steps.size
    and (position == 0 or @steps[position - 1].first_number <= version.number)
    and (position == @steps.size or version.number < @steps[position].first_number)
}

// The picture that's this many steps from a position, on the way to the canvas.
spec fn History.picture_on_way(self, position: Int, distance: Int) -> Canvas<T> {
  require 0 <= position <= @steps.size, 0 <= distance <= (position - @done).abs()

  @picture_at(if position < @done { position + distance } else { position - distance })
}
