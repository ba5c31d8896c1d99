// The pinned versions, and those of their tiles that the history no longer has.
//
// A pin holds nothing while the steps still lead to its version. As each of those is dropped, or
// joined to the one before, the pins that lay beyond it take the tiles that they don't have yet. So
// a pinned version is its own tiles, on top of the nearest version that undo and redo still reach.

import ./area { Area }
import ./blocks { Blocks }
import ./canvas { Canvas, Patch, Tiles }
import ./cells { Cell, allocated, table_bytes }
import ./tile { BlockId, Tile, TileKey, keys_among }
import ./version { Version }

pub data Pin { version: Version, bounds: Area }

fn Pin.shows(self, key: TileKey) -> Bool { key.area().overlap(@bounds) is not none }

// A tile, stored once for all the pins whose versions are numbered from `first` to `last`.
data Held<T: Cell> { first: Int, last: Int, tile: Tile<T> }

fn Held.covers(self, number: Int) -> Bool { @first <= number <= @last }

// Of the tiles that are held for one place, a pin has the first that covers it.
fn position_for<T: Cell>(held: [Held<T>], number: Int) -> Int? {
  held.find_where(candidate => candidate.covers(number))
}

pub type Pins<T: Cell> {
  pub readonly list: List<Pin>,
  places: Map<TileKey, List<Held<T>>>,
  unswept_bytes: Size = 0,  // Of the steps that the pins have inherited from since the last sweep.
}
  claim every later in 0..@list.size {
    every at in 0..later { @list[at].version.number < @list[later].version.number }
  }

pub fn Pins.new() -> Pins<T> { Pins { list: [], places: Map() } }

// How many of these pins have a version with a lower number.
fn count_before(pins: [Pin], number: Int) -> Int {
  claim 0 <= result <= pins.size
  claim if are_in_order(pins) {
    every at, pin in pins { (at < result) == (pin.version.number < number) }
  }

  pins.partition_point(pin => pin.version.number < number)
}

// The pins whose versions are numbered in `from..to`.
fn numbered_in(pins: [Pin], from: Int, to: Int) -> [Pin] {
  pins[count_before(pins, from)..count_before(pins, to)]
}

pub fn Pins.find(self, version: Version) -> Pin? {
  claim (result is not none) == @has(version)
  claim if result is some(pin) { pin.version == version and @list.has(pin) }

  pin = try @list.get(count_before(@list, version.number))
  if pin.version == version { pin } else { none }
}

pub fn Pins.add(edit self, pin: Pin) {
  spec is_new = every other in old @list { other.version.number != pin.version.number }

  claim every other: Pin {
    @list.has(other) == ((old @list).has(other) or (is_new and other == pin))
  }

  claim @has_same_tiles(old self)

  at = count_before(@list, pin.version.number)
  if @list.get(at)?.version.number != pin.version.number { @list.insert(at, pin) }
}

// Frees the tiles that no other pin has. Returns whether the version was pinned.
pub fn Pins.remove(edit self, version: Version) -> Bool {
  claim result == (old self).has(version)
  claim every pin: Pin {
    @list.has(pin) == ((old @list).has(pin) and pin.version != version)
  }

  claim @has_no_more_than(old self)
  claim every pin in @list {
    every key: TileKey {
      if pin.shows(key) {
        identical(@tile(pin.version.number, key), (old self).tile(pin.version.number, key))
      }
    }
  }

  claim if result {
    every key: TileKey {
      @count_at(key) == (old self).count_without(version, key, @list)
    }
  }

  if @find(version) is none { return false }
  @list.remove(count_before(@list, version.number))
  @list.shrink_to_fit()
  for index in 0..@places.size {
    invariant every other: TileKey {
      if @places.position(other) is some(position) and position < index {
        @count_at(other) == (old self).count_without(version, other, @list)
      } else {
        identical(@places.get(other), (old @places).get(other))
      }
    }

    key = @places.key_at(index)
    edit held = @places.value_at(index)
    at = position_for(held, version.number) else continue
    heirs = numbered_in(@list, held[at].first, held[at].last + 1)
    if heirs.is_empty() or not is_needed(key, held[..at], heirs) {
      held.remove(at)
      held.shrink_to_fit()
    }
  }

  @free_empty_places()
  true
}

fn Pins.free_empty_places(edit self) {
  claim identical(@list, old @list) and @has_same_tiles(old self)
  claim every key: TileKey { @count_at(key) == (old self).count_at(key) }

  @places.retain((_, held) => not held.is_empty())
  @places.shrink_to_fit()
}

// Takes what's needed of a step's tiles, for the pins that are numbered in `from..to`. The step no
// longer leads to those pins, because it's being dropped, or joined to the one before.
pub fn Pins.inherit(edit self, tiles: Tiles<T>, step_bytes: Size, from: Int, to: Int) {
  require from <= to
  claim identical(@list, old @list)
  claim every number: Int, key: TileKey {
    from <= number < to or identical(@tile(number, key), (old self).tile(number, key))
  }

  claim every pin in @list {
    every key: TileKey {
      number = pin.version.number
      if from <= number < to and pin.shows(key) {
        identical(@tile(number, key), (old self).tile(number, key) else tiles.get(key))
      }
    }
  }

  heirs = numbered_in(@list, from, to)
  if heirs.is_empty() { return }
  @unswept_bytes += step_bytes
  first = heirs[0].version.number
  last = heirs[heirs.size - 1].version.number
  for key, tile in tiles {
    invariant every number: Int, other: TileKey {
      (first <= number <= last and not _rest.has(other))
        or identical(@tile(number, other), (old self).tile(number, other))
    }

    invariant every pin in heirs {
      every other: TileKey {
        number = pin.version.number
        if pin.shows(other) and not _rest.has(other) {
          identical(@tile(number, other), (old self).tile(number, other) else tiles.get(other))
        }
      }
    }

    if is_needed(key, @places.get(key) else [], heirs) {
      edit held = @places.get_or_insert(key, [])
      held.push(Held { first, last, tile })
      held.shrink_to_fit()
    }
  }
}

// This many searches of a place's tiles take about as long as sorting them.
const searches_before_sorting = 8

// Whether any of a run of pins shows a place, and has no tile for it yet.
fn is_needed<T: Cell>(key: TileKey, held: [Held<T>], heirs: [Pin]) -> Bool {
  require not heirs.is_empty()
  claim if are_in_order(heirs) {
    result == any pin in heirs { pin.lacks(key, held) }
  }

  // This keeps a stroke quick when there are many pins.
  if held.last() is some(latest)
      and latest.covers(heirs[0].version.number)
      and latest.covers(heirs[heirs.size - 1].version.number) {
    return false
  }

  // Later tiles cover longer runs of pins, so a few of them usually cover all that have one.
  var left = heirs
  for _ in 0..searches_before_sorting {
    invariant left.size <= heirs.size and identical(left, heirs[..left.size])
    invariant if are_in_order(heirs) {
      every at in left.size..heirs.size { not heirs[at].lacks(key, held) }
    }

    newest = left.last_where(pin => pin.shows(key)) else return false
    latest = held.last_where(each => each.covers(newest.version.number)) else return true
    left = left[..count_before(left, latest.first)]
  }

  has_gap(key, held, left)
}

// As `is_needed`, in one pass over the pins however many tiles they have between them.
fn has_gap<T: Cell>(key: TileKey, held: [Held<T>], pins: [Pin]) -> Bool {
  claim if are_in_order(pins) {
    result == any pin in pins { pin.lacks(key, held) }
  }

  var runs = held.map(each => (each.first, each.last))
  runs.sort_by_int(run => run.0)
  var begun = 0, covered_to: Int? = none
  for at, pin in pins {
    // `covered_to` is the furthest that any run reaches, of those that have begun.
    invariant every run in runs[..begun] { covered_to is some(last) and run.1 <= last }
    invariant if covered_to is some(last) {
      any run in runs[..begun] { run.1 == last }
    }

    invariant if are_in_order(pins) {
      (every done in 0..at { not pins[done].lacks(key, held) })
        and every run in runs[..begun] { at > 0 and run.0 <= pins[at - 1].version.number }
    }

    number = pin.version.number
    while begun < runs.size and runs[begun].0 <= number {
      invariant if are_in_order(pins) {
        every run in runs[..begun] { run.0 <= number }
      }

      covered_to = max(covered_to else runs[begun].1, runs[begun].1)
      begun += 1
    }

    if not (covered_to is some(last) and number <= last) and pin.shows(key) { return true }
  }

  false
}

// A sweep looks at every step and place, so it waits until about as much has been dropped or
// joined.
pub fn Pins.needs_sweep(self, history_bytes: Size) -> Bool {
  not @places.is_empty() and @unswept_bytes > history_bytes + @places.size * place_bytes
}

// Frees the uniform tiles that have come back to the grid, as by a revert. Unlike a block, each is
// a copy. `nearest` leads to the version that the pins numbered below `to` lie on top of.
pub fn Pins.sweep(edit self, canvas: Canvas<T>, nearest: Patch<T>, to: Int) {
  claim identical(@list, old @list)
  claim every number: Int, key: TileKey {
    identical(@tile(number, key), (old self).tile(number, key))
      or (@tile(number, key) is none
        and number < to
        and key.touches(nearest.bounds)
        and identical((old self).tile(number, key), some(canvas.tile_across(nearest, key))))
  }

  for index in 0..@places.size {
    key = @places.key_at(index)
    edit held = @places.value_at(index)

    // Only the last can go, since the pins of an earlier one would then get a later one.
    latest = held.last() else continue
    if latest.last < to
        and key.area().overlap(nearest.bounds) is not none
        and latest.tile is :uniform(value)
        and (nearest.tiles.get(key) else canvas.tile(key)) is :uniform(beneath)
        and value.is_same(beneath) {
      held.pop()
      held.shrink_to_fit()
    }
  }

  @free_empty_places()
  @unswept_bytes = 0
}

// The tile that's held at a place for the version with this number, if there is one.
pub fn Pins.tile(self, number: Int, key: TileKey) -> read Tile<T>? {
  held = try @places.get(key)
  held[try position_for(held, number)].tile
}

// All such tiles that an area touches.
pub fn Pins.tiles_in(self, number: Int, area: Area) -> Tiles<T> {
  claim every key: TileKey {
    identical(result.get(key), if key.touches(area) { @tile(number, key) } else { none })
  }

  var tiles = Tiles<T>()
  keys = keys_among(@places, area)
  for at, key in keys {
    invariant every other: TileKey {
      identical(tiles.get(other), if keys[..at].has(other) { @tile(number, other) } else { none })
    }

    if @tile(number, key) is some(tile) { tiles[key] = tile }
  }

  tiles
}

// A pin's record, and its share of the list's spare room.
const pin_overhead = 128

// A place's key and list take 40 bytes. The rest is for the map's spare room, which is more than
// `table_bytes` allows just after it has grown.
const place_bytes = 56

// The most that a held tile takes beside its value, or its pointer to a block.
const range_and_tag_bytes = 24

// The memory that the pins add to that of the history, whose blocks these are.
pub fn Pins.bytes(self, in_history: Blocks) -> Size {
  var total = @list.size * pin_overhead + table_bytes(@places.size, place_bytes)
  for key, held in @places {
    total += allocated(held.size * (range_and_tag_bytes + T.slot().bytes).round_up(8))

    // A block is held twice if it was restored between one pin and another.
    var counted = Set<BlockId>()
    for each in held {
      if each.tile.block_id(key) is some(id) {
        if in_history.has(id) or counted.has(id) { continue }
        counted.add(id)
      }

      total += each.tile.owned_bytes()
    }
  }

  total
}

// The claims above are written in these terms, which are never compiled.

spec fn are_in_order(pins: [Pin]) -> Bool {
  every later in 0..pins.size {
    every at in 0..later { pins[at].version.number < pins[later].version.number }
  }
}

// Whether a pin shows a place, and has none of these tiles for it.
spec fn Pin.lacks<T: Cell>(self, key: TileKey, held: [Held<T>]) -> Bool {
  @shows(key) and every each in held { not each.covers(@version.number) }
}

spec fn Pins.count_at(self, key: TileKey) -> Int { @places.get(key)?.size else 0 }

// How many tiles a place should hold once a version has gone, and only the other pins are left.
spec fn Pins.count_without(self, version: Version, key: TileKey, others: [Pin]) -> Int {
  held = @places.get(key) else return 0
  at = position_for(held, version.number) else return held.size
  is_shared = any pin in others {
    pin.shows(key) and position_for(held, pin.version.number) == at
  }

  if is_shared { held.size } else { held.size - 1 }
}

pub spec fn Pins.has(self, version: Version) -> Bool {
  any pin in @list { pin.version == version }
}

pub spec fn Pins.has_same_tiles(self, other: Pins<T>) -> Bool {
  every number: Int, key: TileKey { identical(@tile(number, key), other.tile(number, key)) }
}

// Whether it holds a tile only where the other does.
pub spec fn Pins.has_no_more_than(self, other: Pins<T>) -> Bool {
  every number: Int, key: TileKey {
    @tile(number, key) is none or other.tile(number, key) is not none
  }
}
