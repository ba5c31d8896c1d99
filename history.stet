// The steps that can be undone and redone, within a budget of memory.

import ./area { Area }
import ./canvas { Canvas, Patch }
import ./cells { Cell }

// `bytes` is what the patch took when it was recorded. Undo and redo only trade its tiles with the
// canvas, so the two together never take more than they did then, and the figure isn't updated.
type Step<T: Cell> { patch: Patch<T>, bytes: Size }

// The steps are oldest first. The first `done` of them hold what undo needs, and the rest hold what
// redo needs.
pub type History<T: Cell> {
  steps: Deque<Step<T>>,
  done: Size,
  pub readonly bytes: Size,
  pub readonly budget: Size,
} where done <= steps.size

pub fn History.new(budget: Size) -> History<T> {
  History { steps: Deque(), done: 0, bytes: 0, budget }
}

pub fn History.undo_count(self) -> Size { @done }
pub fn History.redo_count(self) -> Size { @steps.size - @done }

pub fn History.could_hold(self, patch: Patch<T>) -> Bool { step_bytes(patch) <= @budget }

// Adds a step in place of those that were undone, and drops the oldest until the rest fit.
pub fn History.record(edit self, take patch: Patch<T>) {
  while @steps.size > @done { @drop_newest() }
  var step = Step { bytes: step_bytes(patch), patch }
  step.patch.tiles.shrink_to_fit()
  @bytes += step.bytes
  @steps.push_back(step)
  @done += 1
  @fit_budget()
}

pub fn History.set_budget(edit self, budget: Size) {
  @budget = budget
  @fit_budget()
}

// Redo has to start from the step that was last undone, so undone steps go from the far end.
fn History.fit_budget(edit self) {
  while @bytes > @budget {
    if @done > 0 { @drop_oldest() } else { @drop_newest() }
  }
}

fn History.drop_oldest(edit self) {
  require @done > 0

  @done -= 1
  @bytes -= @steps[0].bytes
  @steps.pop_front()
}

fn History.drop_newest(edit self) {
  require @done < @steps.size

  @bytes -= @steps[@steps.size - 1].bytes
  @steps.pop_back()
}

// A step's own record and blocks, with as much again for the deque's spare room.
const step_overhead = 320

// A tile's key, its tag or pointer, and its share of the map's index.
const tile_overhead = 64

fn step_bytes<T: Cell>(patch: Patch<T>) -> Size {
  var total = step_overhead
  for _, tile in patch.tiles { total += tile_overhead + T.slot().bytes + tile.owned_bytes() }
  total
}

pub fn History.undo(edit self, edit canvas: Canvas<T>) -> List<Area>? {
  if @done == 0 { return none }
  @done -= 1
  canvas.exchange(edit @steps[@done].patch)
}

pub fn History.redo(edit self, edit canvas: Canvas<T>) -> List<Area>? {
  if @done == @steps.size { return none }
  @done += 1
  canvas.exchange(edit @steps[@done - 1].patch)
}
