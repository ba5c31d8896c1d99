// One step, and the bytes that it's counted at.

part of history

// `bytes` is what the patch took when it was recorded or joined, as if it shared nothing. Undo and
// redo only trade its tiles with the canvas, so the two together never take more than they did
// then, and the figure isn't updated.
//
// The pins that are numbered from `first_number` up to the next step's lie on top of `leads_to`.
// That's its own number, unless it was joined from several steps, and then it's the first one's.
type Step<T: Cell> {
  patch: Patch<T>,

  // How many tiles the patch's map was last given room for. A copy of a map has no spare room, so
  // in a copy of a grid this can be too high, and a join may then double the map unnoticed.
  reserved: Size,

  bytes: Size,
  first_number: Int,
  leads_to: Version,
  recorded: ProofOnly<Tiles<T>>,  // The tiles that `bytes` is for.
}

fn Step.new(take patch: Patch<T>, leads_to: Version) -> Step<T> {
  claim result.patch.is_same(old patch) and result.bytes == step_bytes(old patch)
  claim result.first_number == leads_to.number and result.leads_to == leads_to
  claim result.is_as_recorded()

  var step = Step {
    reserved: patch.tiles.size,
    bytes: step_bytes(patch),
    recorded: proof_only(patch.tiles),
    patch,
    first_number: leads_to.number,
    leads_to,
  }

  step.patch.tiles.shrink_to_fit()
  step
}

// A step's own record and blocks, and its share of the deque's spare room.
const step_overhead = 320

// What a tile takes in a map beside its value, or its pointer to a block.
const key_and_tag_bytes = 24

fn step_bytes<T: Cell>(patch: Patch<T>) -> Size {
  claim result == bytes_to_hold(patch.tiles)

  bare_step_bytes<T>(patch.tiles.size) + owned_bytes(patch.tiles)
}

// What a step takes apart from the memory that its tiles own.
fn bare_step_bytes<T: Cell>(tile_count: Size) -> Int {
  step_overhead + table_bytes(tile_count, key_and_tag_bytes + T.slot().bytes)
}

fn owned_bytes<T: Cell>(tiles: Tiles<T>) -> Size {
  claim result == total_owned(tiles)

  var total: Size = 0
  for _, tile in tiles { total += tile.owned_bytes() }
  total
}

fn Step.owned_bytes(self) -> Int { @bytes - bare_step_bytes<T>(@patch.tiles.size) }

// The claims above are written in these terms, which are never compiled.

spec fn total_owned<T: Cell>(tiles: Tiles<T>) -> Int {
  tiles.values().sum(tile => tile.owned_bytes())
}

spec fn bytes_to_hold<T: Cell>(tiles: Tiles<T>) -> Int {
  bare_step_bytes<T>(tiles.size) + total_owned(tiles)
}

// Whether its bytes are those of the tiles that it has now, as they are until it's undone.
spec fn Step.is_as_recorded(self) -> Bool {
  @bytes == bytes_to_hold(@recorded)
    and @recorded.size == @patch.tiles.size
    and every key: TileKey {
      identical(@recorded.get(key)?.unstamped(), @patch.tiles.get(key)?.unstamped())
    }
}

// Whether its bytes are those of a picture's tiles, in the places that it changes.
spec fn Step.is_sized_for(self, before: Canvas<T>) -> Bool {
  @bytes == bytes_to_hold(@recorded)
    and @recorded.size == @patch.tiles.size
    and every key: TileKey {
      identical(
        @recorded.get(key)?.unstamped(),
        if @patch.tiles.has(key) { some(before.start_tile(key).unstamped()) } else { none },
      )
    }
}
