// Undo for very large grids of any cell type.

pub module

import ./area
import ./canvas { Canvas, Patch }
import ./cells
import ./history { History }
import ./tile { TileKey }
import ./trim
import ./version

pub type Area = area.Area
pub type Coordinate = area.Coordinate
pub trait Cell = cells.Cell
pub trait Trimmable = trim.Trimmable
pub type Slot = cells.Slot
pub type Version = version.Version

// The version isn't pinned, and was dropped to keep the budget, was undone and then replaced by a
// new step, lay between two steps that were joined, or is another grid's.
pub data NotRetained {}

NotRetained is Shown {
  fn text(self) -> Text { "that version of the grid is no longer in its history" }
}

// Edits ignore whatever is out of bounds. They return the areas that they changed: for each tile,
// the smallest one around its changed cells. All the edits up to the next `end_stroke` are one
// stroke, which is undone as one step.
pub type Grid<T: Cell> { canvas: Canvas<T>, history: History<T> }
  claim @history_bytes() <= @budget()
  claim @history.matches(@canvas) and @canvas.is_compact()
  claim every method { @remembers(old self) }
  claim every method { identical(@background(), (old self).background()) }
  claim every method except [set_budget] { @budget() == (old self).budget() }
  claim every method except [pin, unpin] { @has_same_pins(old self) }

// Every cell starts as the background, which takes no memory however large the grid is.
// `budget` is the most bytes that the history may take.
pub fn Grid.new(bounds: Area, take background: T, budget: Size) -> Grid<T> uses Random {
  claim result.bounds() == bounds and identical(result.background(), old background)
  claim every x: Int, y: Int {
    if bounds.has(x, y) { identical(result.get(x, y), some(old background)) }
  }

  claim result.budget() == budget and result.undo_count() == 0 and result.redo_count() == 0
  claim every version: Version { not result.is_pinned(version) }

  canvas = Canvas(bounds, background)
  Grid { history: History(budget, canvas), canvas }
}

pub fn Grid.bounds(self) -> Area { @canvas.bounds }

// Returns none if (x, y) is out of bounds.
pub fn Grid.get(self, x: Int, y: Int) -> read T? {
  claim (result is not none)
    == (@bounds().left <= x < @bounds().right and @bounds().top <= y < @bounds().bottom)

  @canvas.get(x, y)
}

// Calls `visit` with the x, y and value of each cell in an area, a tile at a time. It's much faster
// than a `get` for each.
pub fn Grid.each(self, area: Area, visit: fn(Int, Int, T)) { @canvas.each(area, visit) }

// These three look at a version as `bounds`, `get` and `each` do at the grid. They go by the
// version's own bounds, and never show an open stroke.
pub fn Grid.bounds_of(self, version: Version) -> Area fails NotRetained {
  claim fails == not @retains(version)
  claim if succeeds { result == @bounds_in(version) }

  @history.bounds_of(version, @canvas) else fail NotRetained {}
}

pub fn Grid.get_from(self, version: Version, x: Int, y: Int) -> read T? fails NotRetained {
  claim fails == not @retains(version)
  claim if succeeds { identical(result, @get_in(version, x, y)) }

  if not @bounds_of(version).has(x, y) { return none }
  @history.cell_of(version, @canvas, x, y)
}

pub fn Grid.each_from(self, version: Version, area: Area, visit: fn(Int, Int, T))
    fails NotRetained {
  patch = @history.patch_to(version, @canvas, area) else fail NotRetained {}
  @canvas.each_across(patch, area, visit)
}

// Returns whether the cell changed.
pub fn Grid.set(edit self, x: Int, y: Int, value: T) -> ignorable Bool {
  claim @has_same_past(old self)
  claim @differs_only_in(if result { [Area(x, y, 1, 1)] } else { [] }, old self)
  claim result == ((old self).get(x, y) is some(before) and not identical(before, value))
  claim every column: Int, row: Int {
    if (old self).get(column, row) is some(before) {
      identical(@get(column, row), some(if column == x and row == y { value } else { before }))
    }
  }

  @canvas.set(x, y, value)
}

pub fn Grid.fill(edit self, area: Area, value: T) -> ignorable List<Area> {
  claim @has_same_past(old self)
  claim @differs_only_in(result, old self)
  claim every x: Int, y: Int {
    if (old self).get(x, y) is some(before) {
      identical(@get(x, y), some(if area.has(x, y) { value } else { before }))
    }
  }

  @canvas.fill(area, value)
}

// Calls `brush` once with the x, y and value of each cell in an area, a tile at a time, and gives
// the cell the value that it returns.
pub fn Grid.paint(
  edit self,
  area: Area,
  brush: nonblocking fn(Int, Int, T) -> T,
) -> ignorable List<Area> {
  claim @has_same_past(old self)
  claim @differs_only_in(result, old self)
  claim every x: Int, y: Int {
    if (old self).get(x, y) is some(before) {
      identical(@get(x, y), some(if area.has(x, y) { brush(x, y, before) } else { before }))
    }
  }

  @canvas.paint(area, brush)
}

// Gives an area's cells the values that they had in a version. It's part of the open stroke, like
// any edit, so it can be undone. Cells that the version didn't have are left alone.
pub fn Grid.restore(edit self, version: Version, area: Area) -> ignorable List<Area>
    fails NotRetained {
  claim @has_same_past(old self)
  claim if succeeds { @differs_only_in(result, old self) } else { identical(self, old self) }
  claim every x: Int, y: Int {
    area.has(x, y) or identical(@get(x, y), (old self).get(x, y))
  }

  claim fails == not (old self).retains(version)
  claim if succeeds {
    every x: Int, y: Int {
      if area.has(x, y) and (old self).get(x, y) is some(before) {
        identical(@get(x, y), some(@get_in(version, x, y) else before))
      }
    }
  }

  patch = @history.patch_to(version, @canvas, area) else fail NotRetained {}
  @canvas.restore(patch, area)
}

// As `restore`, but only for the cells of the area whose x and y the mask accepts. The mask isn't
// asked about tiles that haven't changed since that version.
pub fn Grid.restore_through(
  edit self,
  version: Version,
  area: Area,
  mask: pure fn(Int, Int) -> Bool,
) -> ignorable List<Area> fails NotRetained {
  claim @has_same_past(old self)
  claim if succeeds { @differs_only_in(result, old self) } else { identical(self, old self) }
  claim every x: Int, y: Int {
    (area.has(x, y) and mask(x, y)) or identical(@get(x, y), (old self).get(x, y))
  }

  claim fails == not (old self).retains(version)
  claim if succeeds {
    every x: Int, y: Int {
      if area.has(x, y) and mask(x, y) and (old self).get(x, y) is some(before) {
        identical(@get(x, y), some(@get_in(version, x, y) else before))
      }
    }
  }

  patch = @history.patch_to(version, @canvas, area) else fail NotRetained {}
  @canvas.restore_through(patch, area, mask)
}

// Makes one step of the edits since the last one, in place of any steps that were undone. If the
// edits left every cell as it was, the history stays as it was too. The oldest steps are then
// dropped until the rest fit the budget, and so is this one if it doesn't fit alone.
// Returns the version that the grid is then at.
pub fn Grid.end_stroke(edit self) -> ignorable Version uses Random {
  claim @is_between_strokes() and @has_same_cells(old self)
  claim if result == (old self).version() {
    @is_back_at(old self)
  } else {
    @is_step_after(old self)
  }

  claim if (old self).is_between_strokes() { identical(self, old self) }
  claim @canvas.keeps_unsaved_tiles(old @canvas)
  claim result == @version()
  claim (result != (old self).version()) == (old self).has_open_changes()
  claim if (old self).stroke_patch() is some(patch) {
    @history.is_extended_from(old @history, patch)
  } else {
    identical(@history, old @history)
  }

  if @canvas.end_stroke(@history.next_number()) is some(patch) { @history.record(patch, @canvas) }
  @version()
}

// Takes back the edits since the last step, and leaves the history alone.
pub fn Grid.cancel_stroke(edit self) -> ignorable List<Area> {
  claim @is_between_strokes() and identical(@history, old @history)
  claim @differs_only_in(result, old self)
  claim every x: Int, y: Int { identical(@get(x, y), (old self).get_before_stroke(x, y)) }

  @canvas.cancel_stroke()
}

// Ends any open stroke, and moves the grid's edges, as a step of its own. Cells keep their
// coordinates, and new ones are background. Returns the areas that were cut off or added.
pub fn Grid.resize(edit self, bounds: Area) -> ignorable List<Area> uses Random {
  claim @is_between_strokes() and @bounds() == bounds
  claim every x: Int, y: Int {
    if bounds.has(x, y) {
      identical(@get(x, y), some((old self).get(x, y) else @background()))
    }
  }

  claim @differs_only_in(result, old self)
  claim if (old self).is_between_strokes() {
    if bounds == (old self).bounds() { @is_back_at(old self) } else { @is_step_after(old self) }
  }

  claim if (old self).is_between_strokes() {
    if bounds == (old self).bounds() {
      identical(@history, old @history)
    } else {
      any patch: Patch<T> {
        (old self).is_resize_patch(patch, bounds) and @history.is_extended_from(old @history, patch)
      }
    }
  }

  @end_stroke()
  if bounds == @canvas.bounds { return [] }
  var patch = @canvas.patch_to_resize(bounds, @history.next_number())
  changes = @canvas.exchange(edit patch)
  @history.record(patch, @canvas)
  changes
}

// Ends any open stroke, and gives the grid a version's bounds and cells, as a step of its own
// unless it has them already. Returns the strips that were cut off or added, and for each tile, the
// smallest area around its other changed cells.
pub fn Grid.revert(edit self, version: Version) -> ignorable List<Area> fails NotRetained
    uses Random {
  claim fails == not (old self).retains(version)
  claim if fails { identical(self, old self) }
  claim if succeeds {
    @is_between_strokes() and @shows(version) and @differs_only_in(result, old self)
  }

  claim if succeeds and (old self).is_between_strokes() {
    if (old self).shows(version) {
      identical(self, old self)
    } else {
      @is_step_after(old self) and @version() != (old self).version()
    }
  }

  // An undo gives back what the grid had, including an open stroke's cells.
  claim if succeeds and not (old self).shows(version) and @undo_count() > 0 {
    @bounds_after_undo() == (old self).bounds()
      and every x: Int, y: Int { identical(@get_after_undo(x, y), (old self).get(x, y)) }
  }

  // The version's tiles are found first, since ending the stroke may drop it.
  target = @history.whole_patch_to(version, @canvas) else fail NotRetained {}
  @end_stroke()

  // The patch still leads to the version's picture.
  spec picture = @history.pictures[version.number]
  prove @canvas.reaches(picture, target, target.bounds)
  proof @canvas.is_as_compact_across(target, picture)
  prove every x: Int, y: Int {
    identical(@canvas.get_across(target, x, y), picture.get(x, y))
      and identical(@get_in(version, x, y), picture.get(x, y))
      and identical((old self).get_in(version, x, y), picture.get(x, y))
  }

  prove @canvas.is_same_across(target) == (old self).shows(version)

  spec ended = self
  var patch = @canvas.patch_to_revert(target) else return []
  changes = @canvas.exchange(edit patch)
  prove every x: Int, y: Int { identical(@canvas.get(x, y), picture.get(x, y)) }
  prove @canvas.differs_only_in(changes, old @canvas)
  prove ended.history.is_followed_by(patch, @canvas)
  @history.record(patch, @canvas)
  prove @is_step_after(ended) and @version() != ended.version()
  changes
}

// Ends any open stroke, and takes back the latest step. Returns none if there isn't one.
pub fn Grid.undo(edit self) -> ignorable List<Area>? uses Random {
  claim @is_between_strokes()
  claim @differs_only_in(result else [], old self)
  claim if (old self).is_between_strokes() { @history.has_same_versions(old @history) }
  claim if (old self).is_between_strokes() { (result is none) == ((old self).undo_count() == 0) }
  claim if result is none { @undo_count() == 0 }
  claim if (old self).is_between_strokes() and result is not none {
    @redo_count() > 0 and every x: Int, y: Int {
      identical(@get(x, y), (old self).get_after_undo(x, y))
        and identical(@get_after_redo(x, y), (old self).get(x, y))
    }
  }

  claim if (old self).is_between_strokes() and result is not none {
    (old self).is_step_after(self) and @undo_count() == (old self).undo_count() - 1
  }

  // An open stroke that has changed any cell is always taken back, whatever the budget.
  claim if (old self).has_open_changes() {
    result is not none
      and every x: Int, y: Int { identical(@get(x, y), (old self).get_before_stroke(x, y)) }
  }

  if @canvas.end_stroke(@history.next_number()) is some(stroke) {
    // The stroke's patch leads back to the cells as they were before it.
    prove every x: Int, y: Int {
      identical(@canvas.get_across(stroke, x, y), (old self).get_before_stroke(x, y))
    }

    // Recording a stroke that's over the budget would lose it, and every step before it.
    var patch = stroke
    if not @history.could_hold(patch) { return @canvas.exchange(edit patch) }
    @history.record(patch, @canvas)
    prove @undo_count() > 0 and every x: Int, y: Int {
      identical(@get_after_undo(x, y), (old self).get_before_stroke(x, y))
    }
  }

  // If no patch was made, no cell had changed.
  prove if (old self).has_open_changes() {
    @undo_count() > 0 and every x: Int, y: Int {
      identical(@get_after_undo(x, y), (old self).get_before_stroke(x, y))
    }
  }

  spec ended = self
  changes = @history.undo(edit @canvas)
  prove if ended.undo_count() > 0 {
    changes is not none
      and every x: Int, y: Int { identical(@get(x, y), ended.get_after_undo(x, y)) }
  }

  changes
}

// Ends any open stroke, and repeats the step that was last undone. Returns none if there isn't one.
pub fn Grid.redo(edit self) -> ignorable List<Area>? uses Random {
  claim @is_between_strokes()
  claim @differs_only_in(result else [], old self)
  claim if (old self).is_between_strokes() { @history.has_same_versions(old @history) }
  claim if (old self).is_between_strokes() { (result is none) == ((old self).redo_count() == 0) }
  claim if (old self).is_between_strokes() and result is not none {
    @undo_count() > 0 and every x: Int, y: Int {
      identical(@get(x, y), (old self).get_after_redo(x, y))
        and identical(@get_after_undo(x, y), (old self).get(x, y))
    }
  }

  claim if (old self).is_between_strokes() and result is not none {
    @undo_count() == (old self).undo_count() + 1
  }

  @end_stroke()
  @history.redo(edit @canvas)
}

// Makes one step of the two newest steps to undo, so that the version between them is no longer
// listed. It can't be taken back, and leaves the cells, an open stroke and the steps to redo alone.
// Returns false, and changes nothing, if there aren't two, or if the joined step wouldn't fit the
// budget even as the only one to undo.
pub fn Grid.join_steps(edit self) -> ignorable Bool {
  claim identical(@canvas, old @canvas) and @version() == (old self).version()
  claim result or identical(self, old self)
  claim if (old self).undo_count() < 2 {
    not result
  } else if result {
    @history.is_joined_from(old @history, @canvas)
  } else {
    @history.lacks_room_to_join(@history, @canvas)
  }

  @history.join(@canvas)
}

// The version that the grid is at, without any open stroke.
pub fn Grid.version(self) -> Version { @history.version() }

// The versions that undo and redo reach, oldest first. Those and the pinned ones are retained.
pub fn Grid.versions(self) -> List<Version> {
  claim every version: Version { result.has(version) == @history.lists(version) }
  claim every version: Version {
    (result.has(version) or @is_pinned(version)) == @retains(version)
  }

  @history.versions()
}

// Keeps a version retained until it's unpinned, outside the budget. It isn't a step, and leaves an
// open stroke alone.
pub fn Grid.pin(edit self, version: Version) fails NotRetained {
  claim @differs_only_in_pins(old self)
  claim fails == not (old self).retains(version)
  claim every other: Version {
    @is_pinned(other) == ((old self).is_pinned(other) or (succeeds and other == version))
  }

  if not @history.pin(version, @canvas) { fail NotRetained {} }
}

// Returns whether the version was pinned.
pub fn Grid.unpin(edit self, version: Version) -> ignorable Bool {
  claim @differs_only_in_pins(old self) and result == (old self).is_pinned(version)
  claim every other: Version {
    @is_pinned(other) == ((old self).is_pinned(other) and other != version)
  }

  @history.unpin(version)
}

// The pinned versions, in the order in which they were made.
pub fn Grid.pins(self) -> List<Version> {
  claim every version: Version { result.has(version) == @is_pinned(version) }

  @history.pinned()
}

// How many steps can be undone or redone. An open stroke isn't a step yet.
pub fn Grid.undo_count(self) -> Size { @history.undo_count() }
pub fn Grid.redo_count(self) -> Size { @history.redo_count() }

// The memory that the history adds to that of the newest version's cells. Tiles that a restore has
// made several versions share are counted once. It leaves out an open stroke, and is never over the
// budget.
pub fn Grid.history_bytes(self) -> Size { @history.bytes }

// The memory that the pins add to that of the cells and the history. A tile that several of them
// share is counted once. It leaves out an open stroke, and goes through every tile that they hold.
pub fn Grid.pin_bytes(self) -> Size { @history.pin_bytes() }

pub fn Grid.budget(self) -> Size { @history.budget }

// Keeps as many steps to redo as would fit if there were none to undo, and drops the others from
// the far end. Beside those, it keeps as many of the newest steps to undo as fit.
pub fn Grid.set_budget(edit self, budget: Size) {
  claim @budget() == budget and identical(@canvas, old @canvas)
  claim @history.is_trimmed_from(old @history)
  claim (old @history).fits_no_more_redo(@redo_count(), budget)

  @history.set_budget(budget, @canvas)
}

// The claims above are written in these terms, which are never compiled.

pub spec fn Grid.background(self) -> T { @canvas.background }
pub spec fn Grid.is_between_strokes(self) -> Bool { @canvas.saved.is_empty() }

pub spec fn Grid.has_same_cells(self, other: Grid<T>) -> Bool {
  @bounds() == other.bounds() and every x: Int, y: Int { identical(@get(x, y), other.get(x, y)) }
}

pub spec fn Grid.differs_only_in(self, areas: [Area], other: Grid<T>) -> Bool {
  @canvas.differs_only_in(areas, other.canvas)
}

// Whether two grids differ only in their open strokes.
pub spec fn Grid.has_same_past(self, other: Grid<T>) -> Bool {
  identical(@history, other.history) and @canvas.has_same_start(other.canvas)
}

// Whether this has the tiles that another grid had before its open stroke, and the same steps to
// undo, apart from any of the oldest that it has dropped.
pub spec fn Grid.is_back_at(self, earlier: Grid<T>) -> Bool {
  @is_between_strokes()
    and @canvas.has_same_start(earlier.canvas)
    and @history.shares_past(earlier.history, @undo_count(), earlier.undo_count())
}

// Whether an undo, if there's a step to undo, would lead back to another grid in that way.
pub spec fn Grid.is_step_after(self, earlier: Grid<T>) -> Bool {
  if @undo_count() == 0 { return true }
  last = @undo_count() - 1
  @canvas.leads_to_start(@history.patch_at(last), earlier.canvas)
    and @history.shares_past(earlier.history, last, earlier.undo_count())
}

pub spec fn Grid.get_before_stroke(self, x: Int, y: Int) -> T? {
  @canvas.get_across(Patch { bounds: @bounds(), tiles: @canvas.saved }, x, y)
}

pub spec fn Grid.has_open_changes(self) -> Bool {
  any x: Int, y: Int { not identical(@get(x, y), @get_before_stroke(x, y)) }
}

// What ending the open stroke would record.
spec fn Grid.stroke_patch(self) -> Patch<T>? {
  var canvas = @canvas
  canvas.end_stroke(@history.next_number())
}

// Whether a patch is what a resize would record: the tiles that it replaces, as they are now.
spec fn Grid.is_resize_patch(self, patch: Patch<T>, bounds: Area) -> Bool {
  replaced = @canvas.patch_to_resize(bounds, @history.next_number()).tiles
  every key: TileKey {
    identical(
      patch.tiles.get(key),
      if replaced.has(key) { some(@canvas.start_tile(key)) } else { none },
    )
  }
}

pub spec fn Grid.get_after_undo(self, x: Int, y: Int) -> T? {
  require @undo_count() > 0

  @canvas.get_across(@history.patch_at(@undo_count() - 1), x, y)
}

pub spec fn Grid.bounds_after_undo(self) -> Area {
  require @undo_count() > 0

  @history.patch_at(@undo_count() - 1).bounds
}

pub spec fn Grid.get_after_redo(self, x: Int, y: Int) -> T? {
  require @redo_count() > 0

  @canvas.get_across(@history.patch_at(@undo_count()), x, y)
}

pub spec fn Grid.is_pinned(self, version: Version) -> Bool { @history.is_pinned(version) }
pub spec fn Grid.retains(self, version: Version) -> Bool { @history.retains(version) }

// A cell as it was when a version was made, or none if the grid didn't have it.
pub spec fn Grid.get_in(self, version: Version, x: Int, y: Int) -> T? {
  @history.get_in(version, x, y)
}

// The bounds that the grid had when a version was made.
pub spec fn Grid.bounds_in(self, version: Version) -> Area? { @history.bounds_in(version) }

// Between strokes, the grid has the bounds and cells that its version was made with.
pub proof fn Grid.shows_its_version(self) {
  require @is_between_strokes()
  claim @shows(@version())
}

// Whether the grid has a version's bounds and cells.
pub spec fn Grid.shows(self, version: Version) -> Bool {
  @bounds() == @bounds_in(version)
    and every x: Int, y: Int { identical(@get(x, y), @get_in(version, x, y)) }
}

pub spec fn Grid.has_same_pins(self, other: Grid<T>) -> Bool {
  every version: Version { @is_pinned(version) == other.is_pinned(version) }
}

// Whether two grids have the same cells, open stroke, steps and history's bytes.
pub spec fn Grid.differs_only_in_pins(self, other: Grid<T>) -> Bool {
  identical(@canvas, other.canvas) and @history.differs_only_in_pins(other.history)
}

// Whether each version that another grid had made stands for the same cells in this one.
pub spec fn Grid.remembers(self, earlier: Grid<T>) -> Bool {
  count = earlier.history.pictures.size
  count <= @history.pictures.size and every at in 0..count {
    identical(@history.pictures[at], earlier.history.pictures[at])
  }
}
