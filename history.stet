// The steps that can be undone and redone.

import ./area { Area }
import ./canvas { Canvas, Patch }
import ./cells { Cell }

type Step<T: Cell> { patch: Patch<T> }

// The steps are oldest first. The first `done` of them hold what undo needs, and the rest hold what
// redo needs.
pub type History<T: Cell> { steps: Deque<Step<T>>, done: Size } where done <= steps.size

pub fn History.new() -> History<T> { History { steps: Deque(), done: 0 } }

pub fn History.undo_count(self) -> Size { @done }
pub fn History.redo_count(self) -> Size { @steps.size - @done }

// Adds a step in place of those that were undone.
pub fn History.record(edit self, take patch: Patch<T>) {
  while @steps.size > @done { @steps.pop_back() }
  @steps.push_back(Step { patch })
  @done += 1
}

pub fn History.undo(edit self, edit canvas: Canvas<T>) -> List<Area>? {
  if @done == 0 { return none }
  @done -= 1
  canvas.exchange(edit @steps[@done].patch)
}

pub fn History.redo(edit self, edit canvas: Canvas<T>) -> List<Area>? {
  if @done == @steps.size { return none }
  @done += 1
  canvas.exchange(edit @steps[@done - 1].patch)
}
