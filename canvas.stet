// A grid's cells as they are now, and the stroke that's changing them.

import ./area { Area, is_in_any }
import ./cells { Cell }
import ./drafts { Drafts }
import ./high_water { HighWater }
import ./tile { Tile, TileKey, keys_among, keys_in }
import ./trim { trimmed }

pub type Tiles<T: Cell> = Map<TileKey, Tile<T>>

// A tile that isn't stored is all background. A tile on the edge may hold anything in the cells
// that are out of bounds, so that it can be one value whatever the grid's size.
pub type Canvas<T: Cell> {
  pub readonly bounds: Area,
  pub readonly background: T,
  pub readonly tiles: Tiles<T>,
  high_water: HighWater = HighWater(),  // Of `tiles`.

  // The tiles that the open stroke has changed, as they were before it.
  pub readonly saved: Tiles<T>,
  drafts: Drafts<T>,
}
  claim every key in @drafts.keys { @saved.has(key) }

// What a canvas needs to cross one step: the bounds on the other side, and the tiles that are
// different there.
pub data Patch<T: Cell> { bounds: Area, tiles: Tiles<T> }

pub fn Canvas.new(bounds: Area, background: T) -> Canvas<T> {
  Canvas { bounds, background: trimmed(background), tiles: Map(), saved: Map(), drafts: Drafts() }
}

pub fn Canvas.get(self, x: Int, y: Int) -> read T? {
  if not @bounds.has(x, y) { return none }
  if @tiles.get(TileKey.at(x, y)) is some(tile) { tile.cell(x, y) } else { @background }
}

// A cell as it was before the open stroke, whether or not it's in bounds.
pub fn Canvas.start_cell(self, x: Int, y: Int) -> read T {
  key = TileKey.at(x, y)
  if @saved.get(key) is some(tile) { return tile.cell(x, y) }
  if @tiles.get(key) is some(tile) { tile.cell(x, y) } else { @background }
}

pub fn Canvas.each(self, area: Area, visit: fn(Int, Int, T)) {
  inside = area.overlap(@bounds) else return
  each_cell(inside, key => @tile(key), visit)
}

// Visits an area's cells as they would be after an exchange with the patch.
pub fn Canvas.each_across(self, patch: Patch<T>, area: Area, visit: fn(Int, Int, T)) {
  inside = area.overlap(patch.bounds) else return
  each_cell(inside, key => patch.tiles.get(key) else @tile(key), visit)
}

fn each_cell<T: Cell>(inside: Area, tile_at: fn(TileKey) -> Tile<T>, visit: fn(Int, Int, T)) {
  for key in keys_in(inside) {
    tile = tile_at(key)
    part = part_in(key, inside)
    for y in part.top..part.bottom {
      for x in part.left..part.right { visit(x, y, tile.cell(x, y)) }
    }
  }
}

pub fn Canvas.set(edit self, x: Int, y: Int, value: T) -> Bool {
  claim @differs_only_in(if result { [Area(x, y, 1, 1)] } else { [] }, old self)
  claim @has_same_start(old self)
  claim every column: Int, row: Int {
    identical(
      @get(column, row),
      if column == x and row == y and @bounds.has(x, y) {
        some(value)
      } else {
        (old self).get(column, row)
      },
    )
  }

  claim result == ((old self).get(x, y) is some(before) and not identical(before, value))

  if not @bounds.has(x, y) { return false }
  key = TileKey.at(x, y)
  cell = Area(x, y, 1, 1)

  // Most calls change nothing or change a draft, and those needn't pay for keeping track of drafts.
  if edit @tiles.get(key) is some(tile) {
    if value.is_same(tile.cell(x, y)) { return false }
    if tile.is_draft() and @saved.has(key) {
      return tile.paint(cell, (_, _, _) => value) is not none
    }
  } else if value.is_same(@background) {
    return false
  }

  @paint_part(key, cell, (_, _, _) => value) is not none
}

pub fn Canvas.paint(edit self, area: Area, brush: nonblocking fn(Int, Int, T) -> T) -> List<Area> {
  claim @has_same_start(old self)
  claim @differs_only_in(result, old self)
  claim every x: Int, y: Int {
    if (old self).get(x, y) is some(before) {
      identical(@get(x, y), some(if area.has(x, y) { brush(x, y, before) } else { before }))
    }
  }

  var changes = List<Area>()
  inside = area.overlap(@bounds) else return changes
  keys = keys_in(inside)
  for at, key in keys {
    invariant every x: Int, y: Int {
      if (old self).get(x, y) is some(before) {
        is_done = area.has(x, y) and keys[..at].has(TileKey.at(x, y))
        identical(@get(x, y), some(if is_done { brush(x, y, before) } else { before }))
      }
    }

    if @paint_part(key, part_in(key, inside), brush) is some(changed) { changes.push(changed) }
  }

  changes
}

pub fn Canvas.fill(edit self, area: Area, value: T) -> List<Area> {
  claim @has_same_start(old self)
  claim @differs_only_in(result, old self)
  claim every x: Int, y: Int {
    if (old self).get(x, y) is some(before) {
      identical(@get(x, y), some(if area.has(x, y) { value } else { before }))
    }
  }

  var changes = List<Area>()
  inside = area.overlap(@bounds) else return changes
  source = Tile.uniform(trimmed(value))
  keys = if value.is_same(@background) { keys_among(@tiles, inside) } else { keys_in(inside) }
  for at, key in keys {
    invariant every x: Int, y: Int {
      if (old self).get(x, y) is some(before) {
        is_done = area.has(x, y) and keys[..at].has(TileKey.at(x, y))
        identical(@get(x, y), some(if is_done { value } else { before }))
      }
    }

    if @copy_part(key, source, part_in(key, inside)) is some(changed) { changes.push(changed) }
  }

  changes
}

// Copies an area's cells from a patch, where both have them.
pub fn Canvas.restore(edit self, from: Patch<T>, area: Area) -> List<Area> {
  claim @has_same_start(old self)
  claim @differs_only_in(result, old self)
  claim every x: Int, y: Int {
    area.has(x, y) or identical(@get(x, y), (old self).get(x, y))
  }

  claim every x: Int, y: Int {
    if area.has(x, y) and (old self).get(x, y) is some(before) {
      identical(@get(x, y), some((old self).get_across(from, x, y) else before))
    }
  }

  var changes = List<Area>()
  inside = area.overlap(@bounds)?.overlap(from.bounds) else return changes
  for key, source in from.tiles {
    invariant @differs_only_in(changes, old self)
    invariant every x: Int, y: Int {
      if (old self).get(x, y) is some(before) {
        is_done = area.has(x, y) and not _rest.has(TileKey.at(x, y))
        identical(
          @get(x, y),
          some(if is_done { (old self).get_across(from, x, y) else before } else { before }),
        )
      }
    }

    part = key.area().overlap(inside) else continue
    if @copy_part(key, source, part) is some(changed) { changes.push(changed) }
  }

  changes
}

pub fn Canvas.restore_through(
  edit self,
  from: Patch<T>,
  area: Area,
  mask: pure fn(Int, Int) -> Bool,
) -> List<Area> {
  claim @has_same_start(old self)
  claim @differs_only_in(result, old self)
  claim every x: Int, y: Int {
    (area.has(x, y) and mask(x, y)) or identical(@get(x, y), (old self).get(x, y))
  }

  claim every x: Int, y: Int {
    if area.has(x, y) and mask(x, y) and (old self).get(x, y) is some(before) {
      identical(@get(x, y), some((old self).get_across(from, x, y) else before))
    }
  }

  var changes = List<Area>()
  inside = area.overlap(@bounds)?.overlap(from.bounds) else return changes
  for key, source in from.tiles {
    invariant @differs_only_in(changes, old self)
    invariant every x: Int, y: Int {
      if (old self).get(x, y) is some(before) {
        is_done = area.has(x, y) and mask(x, y) and not _rest.has(TileKey.at(x, y))
        identical(
          @get(x, y),
          some(if is_done { (old self).get_across(from, x, y) else before } else { before }),
        )
      }
    }

    part = key.area().overlap(inside) else continue
    changed =
      @paint_part(key, part, (x, y, cell) => if mask(x, y) { source.cell(x, y) } else { cell })
    if changed is some(found) { changes.push(found) }
  }

  changes
}

fn Canvas.paint_part(
  edit self,
  key: TileKey,
  part: Area,
  brush: nonblocking fn(Int, Int, T) -> T,
) -> Area? {
  require key.area().overlap(part) == part
  claim @has_same_start(old self)
  claim @differs_only_in(if result is some(changed) { [changed] } else { [] }, old self)
  claim every x: Int, y: Int {
    if (old self).get(x, y) is some(before) {
      identical(@get(x, y), some(if part.has(x, y) { brush(x, y, before) } else { before }))
    }
  }

  // Waiting for the end of the stroke would have a wide brush expand every tile of a flat area.
  is_whole = key.area().overlap(@bounds) == part
  painted = @edit_tile(key, (edit tile) => {
    changed = try tile.paint(part, brush)
    if is_whole { tile.compact(part) }
    changed
  })

  prove every x: Int, y: Int {
    key.area().has(x, y) or identical(@get(x, y), (old self).get(x, y))
  }

  prove every x: Int, y: Int {
    if key.area().has(x, y) and @bounds.has(x, y) {
      before = (old self).tile(key).cell(x, y)
      identical(@tile(key).cell(x, y), if part.has(x, y) { brush(x, y, before) } else { before })
    }
  }

  painted
}

fn Canvas.copy_part(edit self, key: TileKey, source: Tile<T>, part: Area) -> Area? {
  require key.area().overlap(part) == part, @bounds.overlap(part) == part
  claim @has_same_start(old self)
  claim @differs_only_in(if result is some(changed) { [changed] } else { [] }, old self)
  claim every x: Int, y: Int {
    if (old self).get(x, y) is some(before) {
      identical(@get(x, y), some(if part.has(x, y) { source.cell(x, y) } else { before }))
    }
  }

  visible = part_in(key, @bounds)
  @edit_tile(key, (edit tile) => tile.copy_part(source, part, visible))
}

// Every edit goes through here, apart from a `set` in a draft. `change` returns the area that it
// changed, if any.
fn Canvas.edit_tile(edit self, key: TileKey, change: fn(edit Tile<T>) -> Area?) -> Area? {
  if @drafts.are_too_many() { @compact_drafts() }
  if @saved.has(key) and edit @tiles.get(key) is some(tile) {
    return @drafts.track(key, edit tile, @bounds, change)
  }

  // This shares its cells with the stored tile, so they're only copied if one is changed.
  var tile = @tile(key)
  changed = try @drafts.track(key, edit tile, @bounds, change)
  if not @saved.has(key) { @saved[key] = @tiles.get(key) else :uniform(@background) }
  @put(key, tile)
  changed
}

fn Canvas.compact_drafts(edit self) {
  claim @has_same_start(old self)
  claim every x: Int, y: Int { identical(@get(x, y), (old self).get(x, y)) }
  claim identical(self, Canvas { ..old self, tiles: @tiles, drafts: @drafts })

  @drafts.compact(edit @tiles, @bounds)
}

// Returns the patch that undoes the open stroke, or none if it left every cell as it was.
// `origin` is the number of the version that it makes.
pub fn Canvas.end_stroke(edit self, origin: Int) -> Patch<T>? {
  claim @saved.is_empty() and @bounds == old @bounds
  claim every x: Int, y: Int { identical(@get(x, y), (old self).get(x, y)) }
  claim if result is some(patch) { patch.bounds == @bounds and not old @saved.is_empty() }
  claim every key: TileKey {
    identical(result?.tiles.get(key) else @tile(key), (old self).start_tile(key))
  }

  // No tile is kept that the stroke left as it was.
  claim if result is some(patch) {
    every key, before in patch.tiles { @tile(key).differs(before, part_in(key, @bounds)) }
  }

  claim if result is some(patch) {
    any x: Int, y: Int { not identical(@get(x, y), @get_across(patch, x, y)) }
  }

  claim @keeps_unsaved_tiles(old self)
  claim if (old self).is_compact() { @is_compact() }
  claim if old @saved.is_empty() { identical(self, old self) }

  if @saved.is_empty() { return none }
  saved = @close_stroke()
  var changed = Tiles<T>()
  for key, before in saved {
    invariant every other: TileKey {
      if _rest.has(other) {
        not changed.has(other)
      } else {
        identical(changed.get(other) else @tile(other), (old self).start_tile(other))
      }
    }

    invariant every other, kept in changed { @tile(other).differs(kept, part_in(other, @bounds)) }

    invariant every other, _ in changed { @tile(other).is_compact(part_in(other, @bounds)) }

    visible = part_in(key, @bounds)
    var after = @tile(key)
    if after.differences(before, visible) is none {
      // The earlier tile goes back, since an older step may share it or need its hidden cells.
      @put(key, before)
    } else {
      after.compact(visible)
      @put(key, after)

      // Only now is the stored tile its block's sole owner, so that stamping it copies nothing.
      if edit @tiles.get(key) is some(stored) { stored.stamp(origin) }
      changed[key] = before
    }
  }

  if changed.is_empty() { return none }
  prove @tile(changed.key_at(0)).differs(changed.value_at(0), part_in(changed.key_at(0), @bounds))
  Patch { bounds: @bounds, tiles: changed }
}

// Puts back what the open stroke changed.
pub fn Canvas.cancel_stroke(edit self) -> List<Area> {
  claim @saved.is_empty() and @bounds == old @bounds
  claim @differs_only_in(result, old self)
  claim every key: TileKey { identical(@tile(key), (old self).start_tile(key)) }

  var patch = Patch { bounds: @bounds, tiles: @close_stroke() }
  @exchange(edit patch)
}

// Forgets the open stroke, and returns the tiles that it saved.
fn Canvas.close_stroke(edit self) -> Tiles<T> {
  @drafts = Drafts()
  replace(edit @saved, Map())
}

// Returns the patch that leads to other bounds, in the version whose number is `origin`.
pub fn Canvas.patch_to_resize(self, bounds: Area, origin: Int) -> Patch<T> {
  claim result.bounds == bounds
  claim if @saved.is_empty() and @is_compact() {
    every key: TileKey {
      if key.area().overlap(bounds) is some(visible) {
        @tile_across(result, key).is_compact(visible)
      }
    }
  }

  claim every x: Int, y: Int {
    if bounds.has(x, y) {
      identical(@get_across(result, x, y), some(@get(x, y) else @background))
    }
  }

  var tiles = Tiles<T>()
  for key, tile in @tiles {
    invariant every other: TileKey { not (tiles.has(other) and _rest.has(other)) }
    invariant every x: Int, y: Int {
      if bounds.has(x, y) and not _rest.has(TileKey.at(x, y)) {
        here = TileKey.at(x, y)
        identical((tiles.get(here) else @tile(here)).cell(x, y), @get(x, y) else @background)
      }
    }

    invariant every other: TileKey {
      if @saved.is_empty()
          and @is_compact()
          and not _rest.has(other)
          and other.area().overlap(bounds) is some(visible) {
        (tiles.get(other) else @tile(other)).is_compact(visible)
      }
    }

    var fitted = @refitted(key, tile, bounds) else continue
    fitted.stamp(origin)
    tiles[key] = fitted
  }

  Patch { bounds, tiles }
}

// What a tile has to become for other bounds, or none if it can stay as it is.
fn Canvas.refitted(self, key: TileKey, tile: Tile<T>, bounds: Area) -> Tile<T>? {
  claim every x: Int, y: Int {
    if bounds.has(x, y) and key.area().has(x, y) {
      identical(
        (result else tile).cell(x, y),
        if @bounds.has(x, y) { tile.cell(x, y) } else { @background },
      )
    }
  }

  claim if key.area().overlap(bounds) is some(visible) {
    if key.area().overlap(@bounds) == visible {
      result is none
    } else {
      (result else tile).is_compact(visible)
    }
  }

  blank = Tile.uniform(@background)
  visible = key.area().overlap(bounds) else return blank
  if visible == part_in(key, @bounds) { return none }

  var fitted = copy tile, was_cleared = false
  strips = visible.without(@bounds)
  for at, uncovered in strips {
    invariant was_cleared or not fitted.differs(tile, visible)
    invariant every x: Int, y: Int {
      if visible.has(x, y) {
        identical(
          fitted.cell(x, y),
          if is_in_any(strips[..at], x, y) { @background } else { tile.cell(x, y) },
        )
      }
    }

    if fitted.copy_part(blank, uncovered, visible) is not none { was_cleared = true }
  }

  fitted.compact(visible)
  if was_cleared or (tile is :mixed(_) and fitted is :uniform(_)) { fitted } else { none }
}

// Returns a patch that leads to the same bounds and cells as `target` does, without the tiles that
// can stay as they are, or none if nothing would change.
pub fn Canvas.patch_to_revert(self, target: Patch<T>) -> Patch<T>? {
  claim (result?.bounds else @bounds) == target.bounds
  claim every x: Int, y: Int {
    identical(
      if result is some(patch) { @get_across(patch, x, y) } else { @get(x, y) },
      @get_across(target, x, y),
    )
  }

  claim if result is some(patch) and @is_compact_across(target) { @is_compact_across(patch) }
  claim if @saved.is_empty()
      and @is_compact()
      and target.bounds == @bounds
      and result is some(patch) {
    not patch.tiles.is_empty() and every key, tile in patch.tiles {
      key.area().overlap(@bounds) is some(visible) and @tile(key).differs(tile, visible)
    }
  }

  claim if @saved.is_empty() and @is_compact() { (result is none) == @is_same_across(target) }

  var tiles = Tiles<T>()
  if target.bounds != @bounds {
    for key, _ in @tiles {
      invariant every other, _ in tiles { not other.touches(target.bounds) }

      if key.area().overlap(target.bounds) is none { tiles[key] = :uniform(@background) }
    }
  }

  for key, tile in target.tiles {
    invariant every other: TileKey {
      if other.area().overlap(target.bounds) is some(visible) {
        if tiles.has(other) {
          identical(tiles.get(other), target.tiles.get(other))
        } else if target.tiles.get(other) is some(wanted) and not _rest.has(other) {
          not @tile(other).differs(wanted, visible)
            and (@tile(other) is :uniform(_) or wanted is :mixed(_))
        } else {
          true
        }
      }
    }

    visible = key.area().overlap(target.bounds) else continue
    current = @tile(key)

    // As in a crop, a tile has to become one value if only its cells that are cut off differ.
    if current.differences(tile, visible) is not none
        or (current is :mixed(_) and tile is :uniform(_)) {
      tiles[key] = tile
    }
  }

  if target.bounds == @bounds and tiles.is_empty() { return none }
  prove if @saved.is_empty() and @is_compact() and target.bounds == @bounds {
    @tile(tiles.key_at(0)).differs(tiles.value_at(0), part_in(tiles.key_at(0), @bounds))
  }

  Patch { bounds: target.bounds, tiles }
}

// Trades bounds and tiles with a patch, which then leads back again. Returns the areas that
// changed.
pub fn Canvas.exchange(edit self, edit patch: Patch<T>) -> List<Area> {
  require @saved.is_empty()
  claim @saved.is_empty() and @bounds == old patch.bounds and patch.bounds == old @bounds
  claim @differs_only_in(result, old self)
  claim every key: TileKey {
    identical(@tile(key), (old self).tile_across(old patch, key))
  }

  claim every key: TileKey { identical(@tile_across(patch, key), (old self).tile(key)) }
  claim every key: TileKey { patch.tiles.has(key) == (old patch.tiles).has(key) }
  claim patch.tiles.size == old patch.tiles.size

  var changes = @bounds.without(patch.bounds) + patch.bounds.without(@bounds)
  common = @bounds.overlap(patch.bounds)
  swap(edit @bounds, edit patch.bounds)
  for at in 0..patch.tiles.size {
    invariant every x: Int, y: Int {
      identical(@get(x, y), (old self).get(x, y)) or is_in_any(changes, x, y)
    }

    invariant every x: Int, y: Int {
      @bounds.has(x, y) == patch.bounds.has(x, y) or is_in_any(changes, x, y)
    }

    invariant patch.tiles.size == old patch.tiles.size
    invariant every other: TileKey {
      patch.tiles.position(other) == (old patch.tiles).position(other)
    }

    invariant every other: TileKey {
      if patch.tiles.position(other) is some(position) and position < at {
        identical(@tile(other), (old patch.tiles)[other])
          and identical(patch.tiles[other], (old self).tile(other))
      } else {
        identical(@tile(other), (old self).tile(other))
          and identical(patch.tiles.get(other), (old patch.tiles).get(other))
      }
    }

    key = patch.tiles.key_at(at)
    edit tile = patch.tiles.value_at(at)
    if common?.overlap(key.area()) is some(part)
        and tile.differences(@tile(key), part) is some(changed) {
      changes.push(changed)
    }

    tile = @put(key, tile)
  }

  changes
}

pub fn Canvas.tile(self, key: TileKey) -> Tile<T> { @tiles.get(key) else :uniform(@background) }

// A tile as it was before the open stroke.
pub fn Canvas.start_tile(self, key: TileKey) -> Tile<T> { @saved.get(key) else @tile(key) }

// Returns the tile that was there.
fn Canvas.put(edit self, key: TileKey, take tile: Tile<T>) -> ignorable Tile<T> {
  claim identical(result, (old self).tile(key)) and identical(@tile(key), old tile)
  claim every other: TileKey {
    other == key or identical(@tile(other), (old self).tile(other))
  }

  claim identical(self, Canvas { ..old self, tiles: @tiles, high_water: @high_water })

  is_blank = tile is :uniform(value) and value.is_same(@background)
  previous = if is_blank { @tiles.swap_remove(key) } else { @tiles.put(key, tile) }
  if @high_water.has_fallen(@tiles.size, one_in: 2) { @tiles.shrink_to_fit() }
  previous else :uniform(@background)
}

fn part_in(key: TileKey, area: Area) -> Area {
  key.area().overlap(area) else panic("the key is of a tile that the area touches")
}

// The claims above are written in these terms, which are never compiled.

// A tile as it would be after an exchange with the patch.
pub spec fn Canvas.tile_across(self, patch: Patch<T>, key: TileKey) -> Tile<T> {
  patch.tiles.get(key) else @tile(key)
}

pub spec fn Canvas.has_same_start(self, other: Canvas<T>) -> Bool {
  @bounds == other.bounds
    and every key: TileKey { identical(@start_tile(key), other.start_tile(key)) }
}

// Whether it still has the tiles that another's open stroke hadn't changed.
pub spec fn Canvas.keeps_unsaved_tiles(self, other: Canvas<T>) -> Bool {
  every key: TileKey {
    other.saved.has(key) or identical(@tile(key), other.tile(key))
  }
}

// Whether each tile whose cells in bounds are all the same is one value, apart from an open stroke.
pub spec fn Canvas.is_compact(self) -> Bool {
  every key: TileKey {
    if key.area().overlap(@bounds) is some(visible) { @start_tile(key).is_compact(visible) }
  }
}

pub spec fn Canvas.is_same_across(self, patch: Patch<T>) -> Bool {
  patch.bounds == @bounds
    and every x: Int, y: Int { identical(@get(x, y), @get_across(patch, x, y)) }
}

pub spec fn Canvas.is_compact_across(self, patch: Patch<T>) -> Bool {
  every key: TileKey {
    if key.area().overlap(patch.bounds) is some(visible) {
      @tile_across(patch, key).is_compact(visible)
    }
  }
}

pub spec fn Canvas.leads_to_start(self, patch: Patch<T>, other: Canvas<T>) -> Bool {
  patch.bounds == other.bounds
    and every key: TileKey { identical(@tile_across(patch, key), other.start_tile(key)) }
}

// These two are `has_same_start` and `leads_to_start`, apart from where the blocks came from.
pub spec fn Canvas.has_like_start(self, other: Canvas<T>) -> Bool {
  @bounds == other.bounds and every key: TileKey {
    identical(@start_tile(key).unstamped(), other.start_tile(key).unstamped())
  }
}

pub spec fn Canvas.leads_to_like(self, patch: Patch<T>, other: Canvas<T>) -> Bool {
  patch.bounds == other.bounds and every key: TileKey {
    identical(@tile_across(patch, key).unstamped(), other.start_tile(key).unstamped())
  }
}

// Whether a patch leads to another canvas's bounds, and to its tiles in an area, however the open
// stroke goes on or ends.
pub spec fn Canvas.reaches(self, other: Canvas<T>, patch: Patch<T>, area: Area) -> Bool {
  patch.bounds == other.bounds and every key: TileKey {
    if key.touches(area) and key.touches(other.bounds) {
      identical(@tile_across(patch, key).unstamped(), other.start_tile(key).unstamped())
        and (patch.tiles.has(key) or not @saved.has(key))
    }
  }
}

// These two say that whether a tile is compact doesn't depend on its block's origin.
pub proof fn Canvas.is_as_compact(self, other: Canvas<T>) {
  require @has_like_start(other), other.is_compact()
  claim @is_compact()
}

pub proof fn Canvas.is_as_compact_across(self, patch: Patch<T>, other: Canvas<T>) {
  require @reaches(other, patch, patch.bounds), other.is_compact()
  claim @is_compact_across(patch)
}

pub spec fn Canvas.get_across(self, patch: Patch<T>, x: Int, y: Int) -> T? {
  if patch.bounds.has(x, y) { @tile_across(patch, TileKey.at(x, y)).cell(x, y) } else { none }
}

// Whether two patches have the same bounds and tiles, down to their blocks' origins. Only their
// maps' order and spare room may differ.
pub spec fn Patch.is_same(self, other: Patch<T>) -> Bool {
  @bounds == other.bounds
    and every key: TileKey { identical(@tiles.get(key), other.tiles.get(key)) }
}

pub spec fn Canvas.differs_only_in(self, areas: [Area], other: Canvas<T>) -> Bool {
  every x: Int, y: Int {
    identical(@get(x, y), other.get(x, y)) or is_in_any(areas, x, y)
  }
}
