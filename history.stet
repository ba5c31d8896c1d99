// The steps that can be undone and redone, within a budget of memory, and the pins outside it.
//
// This file records a step, moves through the steps, and says what makes a history sound. Each of
// its other jobs has a part in history/.

part history/budget, history/join, history/lookup, history/pinning, history/step

import ./area { Area }
import ./blocks { Blocks, Released, has_block, trade_keeps_holders }
import ./canvas { Canvas, Patch, Tiles }
import ./cells { Cell, entries_per_spare, table_bytes, table_room }
import ./high_water { HighWater }
import ./pins { Pin, Pins }
import ./tile { BlockId, Tile, TileKey, has_every_key, keys_among, tile_count }
import ./version { Version }

// The steps are oldest first. The first `done` of them hold what undo needs, and the rest hold what
// redo needs.
pub type History<T: Cell> {
  steps: Deque<Step<T>>,
  high_water: HighWater = HighWater(),  // Of `steps`.
  done: Size,
  oldest: Version,
  last_issued: Version,
  blocks: Blocks,
  pins: Pins<T>,
  pub readonly bytes: Size,
  pub readonly budget: Size,

  // The canvas as it was when each version was made, by the version's number. Only proofs see it.
  pub readonly pictures: ProofOnly<List<Canvas<T>>>,

  // The canvas without its open stroke. It has the cells of the current version's picture, but an
  // undo of a joined step may leave them in a later block.
  current: ProofOnly<Canvas<T>>,
} where done <= steps.size
  claim @bytes == @steps.map(step => step.bytes).sum() - @blocks.repeated_bytes

  // Versions' numbers rise, which lets a binary search find one.
  claim 0 <= @oldest.number <= @last_issued.number
  claim every step in @steps {
    @oldest.number < step.first_number <= step.leads_to.number <= @last_issued.number
  }

  claim every later in 0..@steps.size {
    every at in 0..later { @steps[at].leads_to.number < @steps[later].first_number }
  }

  claim @pictures.size == @last_issued.number + 1

  // Those that are left out only keep it if they're given the right canvas. They say so with an
  // `if`, since every program that imports the package would have to prove a `proved require`.
  claim every method except [
    record,
    push,
    join,
    replace_last_two,
    undo,
    redo,
    move_to,
    set_budget,
    sweep_pins,
    pin,
  ] {
    if (old self).is_sound() { @is_sound() }
  }

  claim every method except [pin, unpin] { identical(@pins.list, old @pins.list) }

pub fn History.new(budget: Size, canvas: Canvas<T>) -> History<T> {
  claim if canvas.saved.is_empty() and canvas.tiles.is_empty() { result.matches(canvas) }

  first = Version.issue(0)
  History {
    steps: Deque(),
    done: 0,
    oldest: first,
    last_issued: first,
    blocks: Blocks(),
    pins: Pins(),
    bytes: 0,
    budget,
    pictures: proof_only([canvas]),
    current: proof_only(canvas),
  }
}

pub fn History.undo_count(self) -> Size { @done }
pub fn History.redo_count(self) -> Size { @steps.size - @done }

// The number that the next step's version will have.
pub fn History.next_number(self) -> Int { @last_issued.number + 1 }

// Adds a step in place of those that were undone, and drops the oldest until the rest fit. The
// canvas is as the step left it.
pub fn History.record(edit self, take patch: Patch<T>, canvas: Canvas<T>) {
  claim if (old self).is_followed_by(old patch, canvas) { @matches(canvas) }
  claim identical(@pictures, old @pictures + [canvas])
  claim @budget == old @budget and @bytes <= @budget
  claim @is_extended_from(old self, old patch)

  @drop_undone(keep: 0)
  @push(patch, canvas)
  is_too_large = @steps[@done - 1].bytes > @budget

  // Sharing can't make room for a step that doesn't fit alone, since it differs from the canvas in
  // every tile.
  if is_too_large { @drop_done() }
  @fit_budget()
  @sweep_pins(canvas)

  // The size that was recorded is the one that `could_hold` goes by.
  prove is_too_large == not (old self).could_hold(old patch)

  // With no steps left, the new one would have been kept unless it was too large alone.
  prove if @done == 0 { @bytes == 0 and is_too_large }
}

fn History.push(edit self, take patch: Patch<T>, canvas: Canvas<T>) {
  require @done == @steps.size
  claim if (old self).is_followed_by(old patch, canvas) { @matches(canvas) }
  claim identical(@pictures, old @pictures + [canvas])
  claim @budget == old @budget and @done == old @done + 1 and @done == @steps.size
  claim every at in 0..old @done { identical(@steps[at], (old @steps)[at]) }
  claim @steps[old @done].patch.is_same(old patch)
    and @steps[old @done].bytes == step_bytes(old patch)
  claim @version().number > old @last_issued.number

  @last_issued = Version.issue(@next_number())
  @pictures = proof_only(@pictures + [canvas])
  @current = proof_only(canvas)
  step = Step(patch, leads_to: @last_issued)
  @bytes += step.bytes - @blocks.hold(step.patch.tiles, canvas.tiles)
  @steps.push_back(step)
  @done += 1
  prove every at in 0..@done { identical(@picture_at(at), (old self).picture_at(at)) }
  prove identical(@picture_at(@done), canvas)
}

pub fn History.undo(edit self, edit canvas: Canvas<T>) -> List<Area>? {
  claim if (old self).matches(old canvas) { @matches(canvas) }
  claim if (old self).matches(old canvas) and result is not none { canvas.is_compact() }
  claim @has_same_versions(old self)
  claim (result is none) == (old @done == 0)
  claim if result is not none {
    @done == old @done - 1 and @shares_past(old self, @done, @done)
  }

  if @done == 0 { return none }
  @move_to(@done - 1, edit canvas)
}

pub fn History.redo(edit self, edit canvas: Canvas<T>) -> List<Area>? {
  claim if (old self).matches(old canvas) { @matches(canvas) }
  claim if (old self).matches(old canvas) and result is not none { canvas.is_compact() }
  claim @has_same_versions(old self)
  claim (result is none) == ((old self).redo_count() == 0)
  claim if result is not none { @done == old @done + 1 }

  if @done == @steps.size { return none }
  @move_to(@done + 1, edit canvas)
}

// Crosses one step in either direction, so that `done` of the steps are done. The step trades its
// tiles with the canvas, and then leads back again.
fn History.move_to(edit self, done: Size, edit canvas: Canvas<T>) -> List<Area> {
  require done <= @steps.size, done == @done - 1 or done == @done + 1
  claim if (old self).matches(old canvas) { @matches(canvas) and canvas.is_compact() }
  claim @done == done and @has_same_versions(old self)

  at = min(@done, done)
  @done = done
  changes = canvas.exchange(edit @steps[at].patch)
  @current = proof_only(canvas)
  prove identical(@steps.items(), (old @steps).items().with_item_at(at, @steps[at]))
  prove every position in 0..=@steps.size {
    identical(@picture_at(position), (old self).picture_at(position))
  }

  prove if (old self).matches(old canvas) { canvas.has_like_start(@picture_at(@done)) }
  prove if (old self).matches(old canvas) {
    @picture_at(@done).leads_to_like(@patch_at(at), @picture_at(old @done))
  }

  proof if (old self).matches(old canvas) {
    canvas.is_as_compact(@picture_at(@done))
    trade_keeps_holders(old @current, (old @steps)[at].patch, @current, @steps[at].patch)
  }

  changes
}

pub fn History.version(self) -> Version { @version_after(@done) }

pub fn History.versions(self) -> List<Version> {
  claim every version: Version { result.has(version) == @lists(version) }

  List.filled_by(@steps.size + 1, count => @version_after(count))
}

fn History.version_after(self, step_count: Int) -> Version {
  if step_count == 0 { @oldest } else { @steps[step_count - 1].leads_to }
}

// The claims above are written in these terms, which are never compiled.

// Whether this is an earlier history with a new step, less only what had to go to fit the budget.
pub spec fn History.is_extended_from(self, earlier: History<T>, patch: Patch<T>) -> Bool {
  // Its version is none that there has ever been, and it's kept unless it's too large alone.
  is_new = @version().number > earlier.last_issued.number and @redo_count() == 0
  if not earlier.could_hold(patch) { return is_new and @done == 0 }

  // If any older step was dropped, the newest of those didn't fit.
  is_new
    and @done > 0
    and @patch_at(@done - 1).is_same(patch)
    and @shares_past(earlier, @done - 1, earlier.done)
    and (@done == earlier.done + 1
      or @bytes + @cost_of(earlier.steps[earlier.done - @done]) > @budget)
}

pub spec fn History.patch_at(self, at: Int) -> Patch<T> {
  require 0 <= at < @steps.size

  @steps[at].patch
}

// Whether this history's first `count` patches are the last of the other's first `other_count`.
pub spec fn History.shares_past(self, other: History<T>, count: Int, other_count: Int) -> Bool {
  0 <= count <= @steps.size and count <= other_count <= other.steps.size and every at in 0..count {
    identical(@patch_at(at), other.patch_at(at + other_count - count))
  }
}

spec fn History.version_at(self, position: Int) -> Version {
  require 0 <= position <= @steps.size

  if position == 0 { @oldest } else { @steps[position - 1].leads_to }
}

pub spec fn History.has_same_versions(self, other: History<T>) -> Bool {
  @steps.size == other.steps.size
    and @bytes == other.bytes
    and every position in 0..=@steps.size { @version_at(position) == other.version_at(position) }
}

pub spec fn History.lists(self, version: Version) -> Bool {
  any position in 0..=@steps.size { @version_at(position) == version }
}

// The canvas as it was after this many of the steps.
spec fn History.picture_at(self, position: Int) -> Canvas<T> {
  require 0 <= position <= @steps.size

  @pictures[@version_at(position).number]
}

// Whether the steps, the counts of blocks and the pins agree with the pictures.
pub spec fn History.is_sound(self) -> Bool {
  // No version has a uniform tile that's stored as more than one value.
  are_compact = every picture in @pictures { picture.saved.is_empty() and picture.is_compact() }

  // Each patch leads from the picture on the canvas's side of its step to the one on the other.
  are_linked = every at, step in @steps {
    if at < @done {
      @picture_at(at + 1).leads_to_like(step.patch, @picture_at(at))
    } else {
      @picture_at(at).leads_to_like(step.patch, @picture_at(at + 1))
    }
  }

  // Each block's count of holders is true, so none is charged twice, or left out for being shared.
  are_counted = every id: BlockId {
    in_steps = @steps.items().count(step => has_block(step.patch.tiles, id))
    @blocks.holders(id) == in_steps + Int(has_block(@current.tiles, id))
  }

  // A join works out its step's size from those of its two.
  are_sized = every at, step in @steps { step.is_sized_for(@picture_at(at)) }

  is_current = @current.saved.is_empty() and @current.has_like_start(@picture_at(@done))
  is_current and are_compact and are_linked and are_counted and are_sized and @keeps_pins()
}

// Whether it's sound, and the canvas without its open stroke is the current version's picture.
pub spec fn History.matches(self, canvas: Canvas<T>) -> Bool {
  @is_sound() and canvas.has_same_start(@current)
}

// Whether it's sound, and the patch leads back from the canvas to the current version's picture.
pub spec fn History.is_followed_by(self, patch: Patch<T>, canvas: Canvas<T>) -> Bool {
  @is_sound()
    and canvas.saved.is_empty()
    and canvas.is_compact()
    and canvas.leads_to_start(patch, @current)
}
