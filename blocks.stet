// Finds the memory that would be counted twice, because several tiles share one block of cells.

import ./canvas { Tiles }
import ./cells { Cell }
import ./tile { BlockId, Tile, TileKey }

// How many tiles hold a block, and what one copy of it takes.
data Share { holders: Size, bytes: Size } where holders >= 1

// The blocks that are held by a history's steps, and by its canvas apart from an open stroke. Undo
// and redo only trade tiles between those, so they change nothing here.
pub type Blocks {
  shares: Map<BlockId, Share>,
  most_shares: Size = 0,  // Since the map was last shrunk.
  pub readonly repeated_bytes: Size,
}
  claim @repeated_bytes == @shares.values().sum(share => (share.holders - 1) * share.bytes)

pub fn Blocks.new() -> Blocks { Blocks { shares: Map(), repeated_bytes: 0 } }

// Counts the canvas's tiles in the places where a new step has saved the earlier ones. Returns the
// bytes of the blocks that were held already.
pub fn Blocks.hold<T: Cell>(edit self, saved: Tiles<T>, current: Tiles<T>) -> Size {
  claim @repeated_bytes == old @repeated_bytes + result

  before = @repeated_bytes
  for key, _ in saved {
    tile = current.get(key) else continue
    id = tile.block_id(key) else continue
    if edit @shares.get(id) is some(share) {
      share.holders += 1
      @repeated_bytes += share.bytes
    } else {
      @shares[id] = Share { holders: 1, bytes: tile.owned_bytes() }
    }
  }

  @repeated_bytes - before
}

// Stops counting the tiles of a step that's dropped. Returns the bytes of the blocks that are still
// held.
pub fn Blocks.release<T: Cell>(edit self, tiles: Tiles<T>) -> Size {
  claim @repeated_bytes == old @repeated_bytes - result

  @most_shares = max(@most_shares, @shares.size)
  before = @repeated_bytes
  for key, tile in tiles {
    id = tile.block_id(key) else continue
    edit share = @shares[id]
    if share.holders == 1 {
      @shares.swap_remove(id)
    } else {
      share.holders -= 1
      @repeated_bytes -= share.bytes
    }
  }

  if 2 * @shares.size < @most_shares {
    @shares.shrink_to_fit()
    @most_shares = @shares.size
  }

  before - @repeated_bytes
}
