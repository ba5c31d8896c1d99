// Finds the memory that would be counted twice, because several tiles share one block of cells.

import ./canvas { Canvas, Patch, Tiles }
import ./cells { Cell }
import ./high_water { HighWater }
import ./tile { BlockId, Tile, TileKey }

// How many tiles hold a block, and what one copy of it takes.
data Share { holders: Size, bytes: Size } where holders >= 1

// The blocks that are held by a history's steps, and by its canvas apart from an open stroke. Undo
// and redo only trade tiles between those, so they change nothing here.
pub type Blocks {
  shares: Map<BlockId, Share>,
  high_water: HighWater = HighWater(),  // Of `shares`.
  pub readonly repeated_bytes: Size,
}
  claim @repeated_bytes == @shares.values().sum(share => (share.holders - 1) * share.bytes)

pub fn Blocks.new() -> Blocks { Blocks { shares: Map(), repeated_bytes: 0 } }

pub fn Blocks.has(self, id: BlockId) -> Bool { @shares.has(id) }

// Counts the canvas's tiles in the places where a new step has saved the earlier ones. Returns the
// bytes of the blocks that were held already.
pub fn Blocks.hold<T: Cell>(edit self, saved: Tiles<T>, current: Tiles<T>) -> Size {
  claim @repeated_bytes == old @repeated_bytes + result
  claim every id: BlockId {
    @holders(id) == (old self).holders(id) + Int(saved.has(id.key) and has_block(current, id))
  }

  before = @repeated_bytes
  for key, _ in saved {
    invariant every id: BlockId {
      is_done = saved.has(id.key) and not _rest.has(id.key)
      @holders(id) == (old self).holders(id) + Int(is_done and has_block(current, id))
    }

    tile = current.get(key) else continue
    id = tile.block_id(key) else continue
    if edit @shares.get(id) is some(share) {
      share.holders += 1
      @repeated_bytes += share.bytes
    } else {
      @shares[id] = Share { holders: 1, bytes: tile.owned_bytes() }
    }
  }

  @repeated_bytes - before
}

// Stops counting the tiles of a step that's dropped, or those that a join has made redundant.
// Returns the bytes of the blocks that are still held.
pub fn Blocks.release<T: Cell>(edit self, tiles: Tiles<T>) -> Size {
  claim @repeated_bytes == old @repeated_bytes - result
  claim every id: BlockId {
    @holders(id) == (old self).holders(id) - Int(has_block(tiles, id))
  }

  claim result == @held_bytes(tiles) and (old self).has_sizes_of(@shares)

  @high_water.note(@shares.size)
  before = @repeated_bytes
  for at in 0..tiles.size {
    invariant every id: BlockId {
      is_done = tiles.position(id.key) is some(position) and position < at
      @holders(id) == (old self).holders(id) - Int(is_done and has_block(tiles, id))
    }

    invariant every id, share in @shares { (old @shares).get(id)?.bytes == share.bytes }
    invariant before - @repeated_bytes
      == tiles.entry_list()[..at].sum(entry => (old self).bytes_if_held(entry.key, entry.value, 2))

    key = tiles.key_at(at)
    tile = tiles.value_at(at)
    id = tile.block_id(key) else continue
    edit share = @shares[id]
    if share.holders == 1 {
      @shares.swap_remove(id)
    } else {
      share.holders -= 1
      @repeated_bytes -= share.bytes
    }
  }

  if @high_water.has_fallen(@shares.size, one_in: 2) { @shares.shrink_to_fit() }

  prove every entry in tiles.entry_list() {
    @bytes_if_held(entry.key, entry.value, 1) == (old self).bytes_if_held(entry.key, entry.value, 2)
  }

  before - @repeated_bytes
}

// The counts that some calls of `try_release` would have changed. A block keeps its last holder
// here, since losing that one changes nothing that's repeated.
pub type Released = Map<BlockId, Share>

// Returns what `release` would, but only notes the change in `released`. So asking what the history
// would count without some steps takes time for just those, however many blocks there are.
pub fn Blocks.try_release<T: Cell>(self, tiles: Tiles<T>, edit released: Released) -> Size {
  claim if @has_sizes_of(old released) {
    @has_sizes_of(released)
      and @repeated_bytes_after(released) == @repeated_bytes_after(old released) - result
  }

  claim every id: BlockId {
    @repeats_after(released, id)
      == max(@repeats_after(old released, id) - Int(has_block(tiles, id)), 0)
  }

  var still_held: Size = 0
  for key, tile in tiles {
    invariant if @has_sizes_of(old released) {
      @has_sizes_of(released)
        and @repeated_bytes_after(released) == @repeated_bytes_after(old released) - still_held
    }

    invariant every id: BlockId {
      is_done = has_block(tiles, id) and not _rest.has(id.key)
      @repeats_after(released, id) == max(@repeats_after(old released, id) - Int(is_done), 0)
    }

    id = tile.block_id(key) else continue
    spec before = released
    if edit released.get(id) is some(share) {
      if share.holders == 1 { continue }
      share.holders -= 1
      still_held += share.bytes
    } else {
      share = @shares[id]
      if share.holders == 1 { continue }
      released[id] = Share { ..share, holders: share.holders - 1 }
      still_held += share.bytes
    }

    proof if @has_sizes_of(before) {
      change_one_block(
        @shares,
        id,
        each => 1 + @repeats_after(before, each),
        each => 1 + @repeats_after(released, each),
      )
    }
  }

  still_held
}

// The claims above are written in these terms, which are never compiled.

pub spec fn Blocks.holders(self, id: BlockId) -> Int { @shares.get(id)?.holders else 0 }

pub spec fn has_block<T: Cell>(tiles: Tiles<T>, id: BlockId) -> Bool {
  tiles.get(id.key)?.block_id(id.key) == id
}

// The bytes of the tiles' blocks that something holds, and that they could share for nothing.
pub spec fn Blocks.held_bytes<T: Cell>(self, tiles: Tiles<T>) -> Int {
  claim result >= 0

  tiles.entry_list().sum(entry => @bytes_if_held(entry.key, entry.value, 1))
}

spec fn Blocks.bytes_if_held<T: Cell>(self, key: TileKey, tile: Tile<T>, holders: Int) -> Int {
  id = tile.block_id(key) else return 0
  share = @shares.get(id) else return 0
  if share.holders >= holders { share.bytes } else { 0 }
}

// What `repeated_bytes` would be if each block had this many holders.
pub spec fn Blocks.repeated_bytes_if(self, holders: fn(BlockId) -> Int) -> Int {
  repeats(@shares, holders)
}

spec fn repeats(shares: Map<BlockId, Share>, holders: fn(BlockId) -> Int) -> Int {
  shares.entry_list().sum(entry => max(holders(entry.key) - 1, 0) * entry.value.bytes)
}

// Whether each of some blocks is one of these, with the same size.
pub spec fn Blocks.has_sizes_of(self, shares: Map<BlockId, Share>) -> Bool {
  every id, share in shares { @shares.get(id)?.bytes == share.bytes }
}

// How many holders a block would have left, apart from its last.
pub spec fn Blocks.repeats_after(self, released: Released, id: BlockId) -> Int {
  max((released.get(id)?.holders else @holders(id)) - 1, 0)
}

// What `repeated_bytes` would be once those repeats had gone.
pub spec fn Blocks.repeated_bytes_after(self, released: Released) -> Int {
  claim result >= 0

  @repeated_bytes_if(id => 1 + @repeats_after(released, id))
}

// What's repeated depends only on the holders that are left, and not on how the others went.
pub proof fn Blocks.repeats_follow_holders(self, released: Released, holders: fn(BlockId) -> Int) {
  require every id: BlockId { @repeats_after(released, id) == max(holders(id) - 1, 0) }
  claim @repeated_bytes_after(released) == @repeated_bytes_if(holders)
}

// If only one block's holders change, then the sum changes by just that block's repeats.
proof fn change_one_block(
  shares: Map<BlockId, Share>,
  id: BlockId,
  before: fn(BlockId) -> Int,
  after: fn(BlockId) -> Int,
) {
  require shares.has(id), before(id) >= 1, after(id) >= 1
  require every other: BlockId { other == id or before(other) == after(other) }
  claim repeats(shares, before) - repeats(shares, after)
    == (before(id) - after(id)) * shares[id].bytes

  prove repeats(without(shares, id), before) == repeats(without(shares, id), after)
}

spec fn without(shares: Map<BlockId, Share>, id: BlockId) -> Map<BlockId, Share> {
  var rest = shares
  rest.swap_remove(id)
  rest
}

// An undo or a redo leaves a canvas and a patch with the same blocks between them.
pub proof fn trade_keeps_holders<T: Cell>(
  from: Canvas<T>,
  there: Patch<T>,
  to: Canvas<T>,
  back: Patch<T>,
) {
  require from.saved.is_empty() and from.leads_to_start(there, to)
  require to.saved.is_empty() and to.leads_to_start(back, from)
  require every key: TileKey { there.tiles.has(key) == back.tiles.has(key) }
  claim every id: BlockId {
    Int(has_block(from.tiles, id)) + Int(has_block(there.tiles, id))
      == Int(has_block(to.tiles, id)) + Int(has_block(back.tiles, id))
  }
}
