// Makes one step of the two newest to undo.
//
// `History.join` first works out a `Join`, which changes nothing, and asks whether the budget could
// hold it. `replace_last_two` then settles the pins and the bytes, and `Step.join` moves the tiles.

part of history

// Makes one step of the two newest to undo, and drops the oldest until the rest fit. Returns false
// if there aren't two, or the joined step would have to go too.
pub fn History.join(edit self, canvas: Canvas<T>) -> Bool {
  claim if (old self).matches(canvas) { @matches(canvas) }
  claim @budget == old @budget and (not result or @bytes <= @budget)
  claim if result { old @done >= 2 } else { identical(self, old self) }
  claim if (old self).matches(canvas) and old @done >= 2 {
    if result { @is_joined_from(old self, canvas) } else { @lacks_room_to_join(self, canvas) }
  }

  if @done < 2 { return false }
  join = Join(@steps[@done - 2], @steps[@done - 1], canvas)
  proof if @matches(canvas) { @sizes_join(join, canvas) }
  if not @could_hold_joined(join) { return false }
  @replace_last_two(join, canvas)
  spec joined = self
  @fit_budget()
  prove every at in 0..=@steps.size {
    @version_at(at) == joined.version_at(at + joined.done - @done)
  }

  prove if (old self).matches(canvas) { @is_joined_from(old self, canvas) }
  @sweep_pins(canvas)
  true
}

// What joining two steps would come to.
data Join<T: Cell> { redundant: Redundant<T>, tile_count: Size, bytes: Size }

fn Join.new(older: Step<T>, newer: Step<T>, canvas: Canvas<T>) -> Join<T> {
  claim result.is_of(older, newer, canvas)

  redundant = Redundant(older.patch, newer.patch, canvas)
  tile_count = older.patch.tiles.size
    + newer.patch.tiles.size
    - redundant.between.size
    - redundant.put_back.size
  owned = older.owned_bytes()
    + newer.owned_bytes()
    - owned_bytes(redundant.between)
    - owned_bytes(redundant.put_back)
  prove every patch: Patch<T> {
    if older.is_as_recorded()
        and newer.is_as_recorded()
        and undoes_both(patch, older.patch, newer.patch, canvas) {
      patch.tiles.size == tile_count and total_owned(patch.tiles) == owned
    }
  } by {
    totals_add_up(patch.tiles, redundant, older.recorded, newer.recorded)
  }

  Join { redundant, tile_count, bytes: bare_step_bytes<T>(tile_count) + owned }
}

// The tiles that two steps saved, and that they wouldn't need as one step. Where both changed a
// tile, that's the newer one's, and the older one's too if the newer one put it back as it was.
data Redundant<T: Cell> { between: Tiles<T>, put_back: Tiles<T> }

// Takes the patches of the two steps before the open stroke, and goes through the smaller.
fn Redundant.new(older: Patch<T>, newer: Patch<T>, canvas: Canvas<T>) -> Redundant<T> {
  claim every key: TileKey { result.is_right_at(key, older, newer, canvas) }

  var redundant = Redundant { between: Tiles<T>(), put_back: Tiles<T>() }
  smaller = if older.tiles.size < newer.tiles.size { older } else { newer }
  for key, _ in smaller.tiles {
    invariant every other: TileKey {
      if _rest.has(other) {
        not redundant.between.has(other) and not redundant.put_back.has(other)
      } else {
        redundant.is_right_at(other, older, newer, canvas)
      }
    }

    before = older.tiles.get(key) else continue
    redundant.between[key] = newer.tiles.get(key) else continue
    if before.is_like(canvas.start_tile(key)) { redundant.put_back[key] = before }
  }

  redundant
}

// Whether a joined step would fit beside the steps to redo. It has no tile that the two didn't, but
// its map may be rounded up to more than both of theirs. This only looks at the steps that would
// go.
fn History.could_hold_joined(self, join: Join<T>) -> Bool {
  require @done >= 2
  claim result or @bytes + join.bytes > @budget

  if @bytes + join.bytes <= @budget { return true }
  var released = Released()
  var bytes = @bytes + join.bytes - @steps[@done - 2].bytes - @steps[@done - 1].bytes
  bytes += @blocks.try_release(join.redundant.between, edit released)
  bytes += @blocks.try_release(join.redundant.put_back, edit released)
  for at in 0..@done - 2 {
    if bytes <= @budget { break }
    bytes -= @try_drop(at, edit released)
  }

  bytes <= @budget
}

// Puts the joined step in place of the two, whether or not it fits the budget.
fn History.replace_last_two(edit self, join: Join<T>, canvas: Canvas<T>) {
  require @done >= 2
  spec is_right = (old self).matches(canvas)
    and join.is_of((old @steps)[old @done - 2], (old @steps)[old @done - 1], canvas)

  claim if is_right { @matches(canvas) and @is_joined_from(old self, canvas) }

  claim @budget == old @budget and @done == old @done - 1

  @done -= 1
  newer = @steps.remove(@done)
  edit older = @steps[@done - 1]

  // The pins that lay on the version between the two move onto the later one, so that they take
  // only the tiles that have been changed since.
  @pins.inherit(newer.patch.tiles, newer.bytes, from: older.first_number, to: newer.first_number)
  still_held = @blocks.release(join.redundant.between) + @blocks.release(join.redundant.put_back)
  @bytes += join.bytes - older.bytes - newer.bytes + still_held
  older.join(newer, join)

  // The rest is proof. First, `bytes` is still the sum of the steps' sizes, less the repeats.
  spec joined = @steps[@done - 1]
  spec rest = (old @steps).items().without(@done)
  prove identical(@steps.items(), rest.with_item_at(@done - 1, joined))
  proof sum_without((old @steps).items(), @done, each => each.bytes)
  proof sum_with(rest, @done - 1, joined, each => each.bytes)

  // The joined step undoes both of the old ones, and is counted at the size of its tiles.
  prove if is_right {
    undoes_both(joined.patch, (old self).patch_at(@done - 1), (old self).patch_at(@done), canvas)
  }

  proof if is_right { (old self).sizes_join(join, canvas) }

  // The other steps and pictures are as they were, but the later ones have moved down a place.
  prove every at in 0..@done - 1 { identical(@steps[at], (old @steps)[at]) }
  prove every at in @done..@steps.size { identical(@steps[at], (old @steps)[at + 1]) }
  prove every at in 0..@done { identical(@picture_at(at), (old self).picture_at(at)) }
  prove every at in @done..=@steps.size {
    identical(@picture_at(at), (old self).picture_at(at + 1))
  }

  // So the history is still sound. The joined step links the pictures on either side of it, each
  // pin has its picture, and the step's size is that of the tiles in the picture before it.
  prove if is_right {
    @picture_at(@done).leads_to_like(@patch_at(@done - 1), @picture_at(@done - 1))
  }

  prove if is_right { @keeps_pins() }
  prove if is_right { joined.is_sized_for(@picture_at(@done - 1)) }

  // Among each block's holders, the joined step has taken the place of the two.
  prove if is_right {
    every id: BlockId {
      @steps.items().count(each => has_block(each.patch.tiles, id))
        == (old @steps).items().count(each => has_block(each.patch.tiles, id))
          + Int(has_block(joined.patch.tiles, id))
          - Int(has_block((old @steps)[@done - 1].patch.tiles, id))
          - Int(has_block((old @steps)[@done].patch.tiles, id))
    }
  }
}

// The newer step's tiles go after the older one's, unless it has over this many more. So the areas
// of small steps stay in the order in which they were drawn.
const most_extra_appended = 64

// Takes in the next step, in time that follows the smaller of the two.
fn Step.join(edit self, take newer: Step<T>, join: Join<T>) {
  claim @patch.bounds == old @patch.bounds and every key: TileKey {
    identical(
      @patch.tiles.get(key),
      merged_tile(old @patch, old newer.patch, join.redundant.put_back, key),
    )
  }

  claim @bytes == join.bytes and identical(@recorded, @patch.tiles)
  claim @first_number == old @first_number and @leads_to == old newer.leads_to

  smaller_size = min(@patch.tiles.size, newer.patch.tiles.size)
  if newer.patch.tiles.size <= @patch.tiles.size + most_extra_appended {
    append(edit @patch, newer.patch, join.redundant.put_back)
  } else {
    older = replace(edit @patch, take newer.patch)
    prepend(edit @patch, older, join.redundant.put_back)
    @reserved = newer.reserved
  }

  @bytes = join.bytes
  @leads_to = newer.leads_to
  @fit_room(peak_size: join.tile_count + join.redundant.put_back.size, smaller_size)
  @recorded = proof_only(@patch.tiles)
}

// Makes a patch undo the step after its own too. It takes time in proportion to the newer patch.
fn append<T: Cell>(edit patch: Patch<T>, newer: Patch<T>, put_back: Tiles<T>) {
  claim patch.bounds == old patch.bounds
  claim every key: TileKey {
    identical(patch.tiles.get(key), merged_tile(old patch, newer, put_back, key))
  }

  for key, between in newer.tiles {
    invariant every other: TileKey {
      identical(
        patch.tiles.get(other),
        if _rest.has(other) {
          (old patch.tiles).get(other)
        } else {
          merged_tile(old patch, newer, put_back, other)
        },
      )
    }

    if not patch.tiles.has(key) {
      patch.tiles[key] = between
    } else if put_back.has(key) {
      patch.tiles.swap_remove(key)
    }
  }
}

// Makes a patch undo the step before its own too. It takes time in proportion to the older patch.
fn prepend<T: Cell>(edit patch: Patch<T>, older: Patch<T>, put_back: Tiles<T>) {
  claim patch.bounds == older.bounds
  claim every key: TileKey {
    identical(patch.tiles.get(key), merged_tile(older, old patch, put_back, key))
  }

  patch.bounds = older.bounds
  for key, before in older.tiles {
    invariant every other: TileKey {
      identical(
        patch.tiles.get(other),
        if _rest.has(other) {
          (old patch.tiles).get(other)
        } else {
          merged_tile(older, old patch, put_back, other)
        },
      )
    }

    if put_back.has(key) and patch.tiles.has(key) {
      patch.tiles.swap_remove(key)
    } else {
      patch.tiles[key] = before
    }
  }
}

// Keeps the map's spare room small after a join, since nothing counts it. `peak_size` is the most
// tiles that the map may have held during the join, and `smaller_size` is the smaller step's.
fn Step.fit_room(edit self, peak_size: Size, smaller_size: Size) {
  claim @patch.is_same(old @patch)
    and identical(self, Step { ..old self, patch: @patch, reserved: @reserved })

  size = @patch.tiles.size
  few = size / entries_per_spare

  // A map that outgrows its room doubles it, and one that loses tiles keeps their room.
  may_have_doubled = peak_size > @reserved
  if not may_have_doubled and @reserved <= room_for<T>(size + few) { return }

  // Either way of refitting goes through every tile. That's in proportion to a large join, but a
  // small one has to leave room for those that may follow, or each would pay for it again.
  if smaller_size >= few {
    @patch.tiles.shrink_to_fit()
    @reserved = size
  } else {
    @reserved = room_for<T>(size)
    @patch.tiles = with_room(@patch.tiles, @reserved)
  }
}

// The room to reserve for a map of this many tiles, which is a little more than they need.
fn room_for<T: Cell>(tile_count: Size) -> Size {
  table_room(tile_count, key_and_tag_bytes + T.slot().bytes)
}

// Only a new map reserves no more than it's asked for.
fn with_room<T: Cell>(take tiles: Tiles<T>, room: Size) -> Tiles<T> {
  claim every key: TileKey { identical(result.get(key), (old tiles).get(key)) }

  var roomy = Tiles<T>()
  roomy.reserve(room)
  for at, (key, tile) in take tiles.into_list() {
    invariant every other: TileKey {
      is_done = (old tiles).position(other) is some(position) and position < at
      identical(roomy.get(other), if is_done { (old tiles).get(other) } else { none })
    }

    roomy[key] = tile
  }

  roomy
}

// The claims above are written in these terms, which are never compiled.

// Whether this is an earlier history with one step for its two newest to undo, and the same steps
// on either side, less only what had to go to fit the budget.
pub spec fn History.is_joined_from(self, earlier: History<T>, canvas: Canvas<T>) -> Bool {
  dropped = earlier.done - 1 - @done
  keeps_the_rest = dropped >= 0
    and @redo_count() == earlier.redo_count()
    and identical(@pictures, earlier.pictures)
    and (every at in 0..@done - 1 { identical(@steps[at], earlier.steps[at + dropped]) })
    and (every at in @done..@steps.size { identical(@steps[at], earlier.steps[at + dropped + 1]) })
    and every at in 0..=@steps.size {
      @version_at(at) == earlier.version_at(at + dropped + Int(at >= @done))
    }

  if @done == 0 {
    return keeps_the_rest and @lacks_room_to_join(earlier, canvas)
  }

  keeps_the_rest
    and earlier.is_joined_by(@patch_at(@done - 1), canvas)
    and @steps[@done - 1].bytes == bytes_to_hold(@patch_at(@done - 1).tiles)
    and (dropped == 0 or @bytes + @cost_of(earlier.steps[dropped - 1]) > @budget)
}

// Whether a patch is what a join would record.
spec fn History.is_joined_by(self, patch: Patch<T>, canvas: Canvas<T>) -> Bool {
  @done >= 2 and undoes_both(patch, @patch_at(@done - 2), @patch_at(@done - 1), canvas)
}

// Whether another history's joined step wouldn't fit beside these steps, if it shared nothing.
pub spec fn History.lacks_room_to_join(self, other: History<T>, canvas: Canvas<T>) -> Bool {
  every patch: Patch<T> {
    if other.is_joined_by(patch, canvas) { @bytes + bytes_to_hold(patch.tiles) > @budget }
  }
}

// Whether a patch undoes the two steps before the open stroke, without the tiles that the newer one
// put back as they were.
spec fn undoes_both<T: Cell>(
  patch: Patch<T>,
  older: Patch<T>,
  newer: Patch<T>,
  canvas: Canvas<T>,
) -> Bool {
  patch.bounds == older.bounds and every key: TileKey {
    identical(patch.tiles.get(key), joined_tile(older, newer, canvas, key))
  }
}

// The rule for what a joined step holds in one place: the earlier of the tiles that its two steps
// saved, or none if they both changed it and the canvas has it as it was.
spec fn joined_tile<T: Cell>(
  older: Patch<T>,
  newer: Patch<T>,
  canvas: Canvas<T>,
  key: TileKey,
) -> Tile<T>? {
  before = older.tiles.get(key) else return newer.tiles.get(key)
  is_back =
    newer.tiles.has(key) and identical(before.unstamped(), canvas.start_tile(key).unstamped())
  if is_back { none } else { before }
}

// Whether it has just the tiles that `joined_tile` leaves out in one place.
spec fn Redundant.is_right_at(
  self,
  key: TileKey,
  older: Patch<T>,
  newer: Patch<T>,
  canvas: Canvas<T>,
) -> Bool {
  is_back = joined_tile(older, newer, canvas, key) is none
  identical(@between.get(key), if older.tiles.has(key) { newer.tiles.get(key) } else { none })
    and identical(@put_back.get(key), if is_back { older.tiles.get(key) } else { none })
}

// What `append` and `prepend` leave in one place. They don't see the canvas, so they take the word
// of `put_back` for which tiles are as they were. If that's right, this is `joined_tile`.
spec fn merged_tile<T: Cell>(
  older: Patch<T>,
  newer: Patch<T>,
  put_back: Tiles<T>,
  key: TileKey,
) -> Tile<T>? {
  before = older.tiles.get(key) else return newer.tiles.get(key)
  if newer.tiles.has(key) and put_back.has(key) { none } else { before }
}

// Whether it has these two steps' redundant tiles, and the size of the step that joins them.
spec fn Join.is_of(self, older: Step<T>, newer: Step<T>, canvas: Canvas<T>) -> Bool {
  (every key: TileKey {
    @redundant.is_right_at(key, older.patch, newer.patch, canvas)
  })
    and every patch: Patch<T> {
      if older.is_as_recorded()
          and newer.is_as_recorded()
          and undoes_both(patch, older.patch, newer.patch, canvas) {
        @bytes == bytes_to_hold(patch.tiles)
      }
    }
}

// In a sound history, a Join has the size of the step that it would make.
proof fn History.sizes_join(self, join: Join<T>, canvas: Canvas<T>) {
  require @is_sound(), @done >= 2, join.is_of(@steps[@done - 2], @steps[@done - 1], canvas)
  claim every patch: Patch<T> {
    if @is_joined_by(patch, canvas) { join.bytes == bytes_to_hold(patch.tiles) }
  }

  // A step to undo holds the tiles of the picture before it, which are those that it was sized for.
  prove @steps[@done - 2].is_sized_for(@picture_at(@done - 2))
  prove @steps[@done - 2].is_as_recorded()
  prove @steps[@done - 1].is_sized_for(@picture_at(@done - 1))
  prove @picture_at(@done).leads_to_like(@patch_at(@done - 1), @picture_at(@done - 1))

  // So the newer step is as it was recorded too, which is what a Join's size relies on.
  prove @steps[@done - 1].is_as_recorded()
}

// If three maps have as much as two others in each place, then they have as much in all.
proof fn totals_add_up<T: Cell>(
  joined: Tiles<T>,
  redundant: Redundant<T>,
  older: Tiles<T>,
  newer: Tiles<T>,
) {
  spec between = redundant.between
  spec put_back = redundant.put_back

  require every key: TileKey {
    count_at(joined, key) + count_at(between, key) + count_at(put_back, key)
        == count_at(older, key) + count_at(newer, key)
      and owned_at(joined, key) + owned_at(between, key) + owned_at(put_back, key)
        == owned_at(older, key) + owned_at(newer, key)
  }

  claim joined.size + between.size + put_back.size == older.size + newer.size
  claim total_owned(joined) + total_owned(between) + total_owned(put_back)
    == total_owned(older) + total_owned(newer)

  decreases older.size + newer.size

  if older.is_empty() and newer.is_empty() {
    prove joined.is_empty() or count_at(joined, joined.key_at(0)) == 1
    prove between.is_empty() or count_at(between, between.key_at(0)) == 1
    prove put_back.is_empty() or count_at(put_back, put_back.key_at(0)) == 1
  } else {
    key = if older.is_empty() { newer.key_at(0) } else { older.key_at(0) }
    rest = Redundant { between: without(between, key), put_back: without(put_back, key) }
    totals_add_up(without(joined, key), rest, without(older, key), without(newer, key))
  }
}

spec fn count_at<T: Cell>(tiles: Tiles<T>, key: TileKey) -> Int { Int(tiles.has(key)) }

spec fn owned_at<T: Cell>(tiles: Tiles<T>, key: TileKey) -> Int {
  tiles.get(key)?.owned_bytes() else 0
}

spec fn without<T: Cell>(tiles: Tiles<T>, key: TileKey) -> Tiles<T> {
  claim total_owned(result) == total_owned(tiles) - owned_at(tiles, key)

  var rest = tiles
  rest.swap_remove(key)
  rest
}
