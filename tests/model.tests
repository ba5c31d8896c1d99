// Runs generated actions on a Grid and on a plain model, and compares the two after each.

import ../tilegrid { Area, Grid, NotRetained, Version }

// The model, which knows nothing of tiles, and keeps a whole picture for each step.

const background: u8 = 1

data Picture { bounds: Area, cells: List<u8> }

fn is_in(area: Area, x: Int, y: Int) -> Bool {
  area.left <= x < area.right and area.top <= y < area.bottom
}

fn picture_of(bounds: Area, color_at: fn(Int, Int) -> u8) -> Picture {
  var cells = List<u8>()
  for y in bounds.top..bounds.bottom {
    for x in bounds.left..bounds.right { cells.push(color_at(x, y)) }
  }

  Picture { bounds, cells }
}

fn Picture.get(self, x: Int, y: Int) -> u8? {
  if not is_in(@bounds, x, y) { return none }
  @cells[(y - @bounds.top) * (@bounds.right - @bounds.left) + x - @bounds.left]
}

data Model { now: Picture, pictures: List<Picture>, at: Int = 0, budget: Size = 1 << 30 }

fn Model.paint(edit self, area: Area, brush: fn(Int, Int, u8) -> u8) {
  @now = picture_of(@now.bounds, (x, y) => {
    color = @now.get(x, y) else panic("it's in bounds")
    if is_in(area, x, y) { brush(x, y, color) } else { color }
  })
}

fn Model.restore(edit self, earlier: Picture, area: Area, mask: fn(Int, Int) -> Bool) {
  @paint(area, (x, y, color) => if mask(x, y) { earlier.get(x, y) else color } else { color })
}

fn Model.end_stroke(edit self) {
  if @now == @pictures[@at] { return }
  @pictures.truncate(@at + 1)
  @pictures.push(@now)
  @at += 1
}

fn Model.resize(edit self, bounds: Area) {
  @end_stroke()
  @now = picture_of(bounds, (x, y) => @now.get(x, y) else background)
  @end_stroke()
}

fn Model.revert(edit self, picture: Picture) {
  @end_stroke()
  @now = picture
  @end_stroke()
}

// Returns false if there aren't two steps to undo.
fn Model.join(edit self) -> Bool {
  if @at < 2 { return false }
  @at -= 1
  @pictures.remove(@at)
  true
}

// Returns false if there's no picture that far away.
fn Model.move(edit self, steps: Int) -> Bool {
  @now = @pictures.get(@at + steps) else return false
  @at += steps
  true
}

// The model doesn't know what a step costs, so it's told how many pictures to forget.
fn Model.forget(edit self, oldest: Int, newest: Int) {
  expect oldest <= @at < @pictures.size - newest
  @pictures.truncate(@pictures.size - newest)
  @pictures.remove_range(0, oldest)
  @at -= oldest
}

// The actions. With few colors and edges, they often cover or cancel each other.

type Color = u8 where it <= 2
type Edge = Int where 0 <= it <= 5
type Budget = Int where 0 <= it <= 40  // In thousands of bytes, and a mixed tile takes four.
data Corners { x1: Edge, y1: Edge, x2: Edge, y2: Edge }

type Action =
  | set(Edge, Edge, Color)
  | fill(Corners, Color)
  | stripe(Corners)
  | restore(u8, Corners)
  | restore_through(u8, Corners)
  | look(u8, Corners)
  | end_stroke
  | cancel_stroke
  | resize(Corners)
  | revert(u8)
  | pin(u8)
  | unpin(u8)
  | set_budget(Budget)
  | undo
  | redo
  | join

// The coordinates that the six edges stand for.
data World { xs: [Int; 6], ys: [Int; 6] }

fn World.area(self, corners: Corners) -> Area {
  Area {
    left: @xs[min(corners.x1, corners.x2)],
    top: @ys[min(corners.y1, corners.y2)],
    right: @xs[max(corners.x1, corners.x2)],
    bottom: @ys[max(corners.y1, corners.y2)],
  }
}

fn World.whole(self) -> Area { @area(Corners { x1: 0, y1: 0, x2: 5, y2: 5 }) }

fn striped(x: Int, y: Int, color: u8) -> u8 {
  if (x + y) % 3 == 0 { 2 - color } else { color }
}

fn is_checkered(x: Int, y: Int) -> Bool { (x + y) % 2 == 0 }

data Trial {
  world: World,
  grid: Grid<u8>,
  model: Model,

  // Every version that the grid has listed, with the picture that it stood for.
  seen: Map<Version, Picture> = Map(),
  pinned: Set<Version> = Set(),

  // What a history counts if it ends at a version, by how many steps it has.
  sizes: Map<Version, List<Size>> = Map(),
}

// A pick counts back from the newest version that there has been.
fn Trial.picked(self, pick: u8) -> Version { @seen.key_at(@seen.size - 1 - Int(pick) % @seen.size) }

fn Trial.is_retained(self, version: Version) -> Bool {
  @grid.versions().has(version) or @pinned.has(version)
}

fn Trial.restore(edit self, pick: u8, area: Area, is_masked: Bool) -> List<Area> {
  version = @picked(pick)
  if not @is_retained(version) {
    expect @grid.restore(version, area) fails NotRetained {}
    expect @grid.restore_through(version, area, is_checkered) fails NotRetained {}
    return []
  }

  @model.restore(@seen[version], area, (x, y) => not is_masked or is_checkered(x, y))
  if is_masked {
    @grid.restore_through(version, area, is_checkered)
  } else {
    @grid.restore(version, area)
  }
}

fn Trial.revert(edit self, version: Version) -> List<Area> {
  if not @is_retained(version) {
    expect @grid.revert(version) fails NotRetained {}
    return []
  }

  @model.revert(@seen[version])
  @grid.revert(version)
}

fn Trial.pin(edit self, version: Version) {
  if @is_retained(version) {
    @grid.pin(version)
    @pinned.add(version)
  } else {
    expect @grid.pin(version) fails NotRetained {}
  }
}

// A version stands for one picture for good.
fn Trial.expect_steady_versions(edit self) {
  versions = @grid.versions()
  expect versions.size == @model.pictures.size and @grid.version() == versions[@model.at]
  for at, version in versions {
    expect @seen.get_or_insert(version, @model.pictures[at]) == @model.pictures[at]
  }
}

fn Trial.is_stroke_over_budget(self) -> Bool {
  var ended = copy @grid
  ended.end_stroke()
  @model.now != @model.pictures[@model.at] and ended.undo_count() == 0
}

// Takes an action in both, and returns the areas that the grid reported.
fn Trial.act(edit self, action: Action) -> List<Area> {
  match action {
    :set(column, row, color) => {
      cell = Area(@world.xs[column], @world.ys[row], 1, 1)
      @model.paint(cell, (_, _, _) => color)
      if @grid.set(cell.left, cell.top, color) { [cell] } else { [] }
    }
    :fill(corners, color) => {
      @model.paint(@world.area(corners), (_, _, _) => color)
      @grid.fill(@world.area(corners), color)
    }
    :stripe(corners) => {
      @model.paint(@world.area(corners), striped)
      @grid.paint(@world.area(corners), striped)
    }
    :restore(pick, corners) => @restore(pick, @world.area(corners), false)
    :restore_through(pick, corners) => @restore(pick, @world.area(corners), true)
    :look(pick, corners) => {
      @look(@picked(pick), @world.area(corners))
      []
    }
    :end_stroke => {
      @model.end_stroke()
      @grid.end_stroke()
      []
    }
    :cancel_stroke => {
      expect @model.move(0)
      @grid.cancel_stroke()
    }
    :resize(corners) => {
      @model.resize(@world.area(corners))
      @grid.resize(@world.area(corners))
    }
    :revert(pick) => @revert(@picked(pick))
    :pin(pick) => {
      @pin(@picked(pick))
      []
    }
    :unpin(pick) => {
      expect @grid.unpin(@picked(pick)) == @pinned.has(@picked(pick))
      @pinned.swap_remove(@picked(pick))
      []
    }
    :set_budget(thousands) => {
      @model.budget = thousands * 1000
      @grid.set_budget(@model.budget)
      []
    }
    :join => {
      expect @grid.join_steps() == @model.join()
      []
    }
    :undo if @is_stroke_over_budget() => {
      expect @model.move(0)
      @grid.undo() else panic("an open stroke can always be undone")
    }
    :undo | :redo => {
      @model.end_stroke()
      has_moved = @model.move(if action is :undo { -1 } else { 1 })
      areas = if action is :undo { @grid.undo() } else { @grid.redo() }
      expect (areas is not none) == has_moved
      areas else []
    }
  }
}

fn Trial.expect_same_cells(self) {
  expect @grid.bounds() == @model.now.bounds
  var visits = 0
  @grid.each(@world.whole(), (x, y, color) => {
    expect color == @model.now.get(x, y)
    visits += 1
  })

  expect visits == @model.now.cells.size
  for y in @world.ys {
    for x in @world.xs { expect @grid.get(x, y) == @model.now.get(x, y) }
  }
}

// Looks at a version, whether or not it's still retained.
fn Trial.look(self, version: Version, area: Area) {
  if not @is_retained(version) {
    expect @grid.bounds_of(version) fails NotRetained {}
    expect @grid.get_from(version, 0, 0) fails NotRetained {}
    expect @grid.each_from(version, area, (_, _, _) => {}) fails NotRetained {}
    return
  }

  picture = @seen[version]
  expect @grid.bounds_of(version) == picture.bounds
  var visited = Set<(Int, Int)>()
  @grid.each_from(version, area, (x, y, color) => {
    expect is_in(area, x, y) and color == picture.get(x, y) and not visited.has((x, y))
    visited.add((x, y))
  })

  expect visited.size
    == (area.overlap(picture.bounds).map(both => both.width() * both.height()) else 0)
  for y in @world.ys {
    for x in @world.xs { expect @grid.get_from(version, x, y) == picture.get(x, y) }
  }
}

// Each changed cell is in one area, and each area has a changed cell on all four of its edges.
fn expect_exact_report(areas: [Area], before: Picture, after: Picture, whole: Area) {
  var changed = List<(Int, Int)>()
  for y in whole.top..whole.bottom {
    for x in whole.left..whole.right {
      if before.get(x, y) != after.get(x, y) { changed.push((x, y)) }
    }
  }

  expect changed.all(((x, y)) => areas.count(area => is_in(area, x, y)) == 1)
  for area in areas {
    inside = changed.filter(((x, y)) => is_in(area, x, y))
    expect inside.any(((x, _)) => x == area.left) and inside.any(((x, _)) => x == area.right - 1)
    expect inside.any(((_, y)) => y == area.top) and inside.any(((_, y)) => y == area.bottom - 1)
  }
}

// How many steps should go from each end of the history, and what the rest should take.
data Loss { oldest: Int, newest: Int = 0, bytes: Int }

// Keeps as many steps to redo as would fit alone, and as many steps to undo as fit beside those.
fn Trial.loss_to_budget(self, budget: Size) -> Loss {
  ends = @grid.versions()[@model.at..].map(version => @sizes[version])
  var redos = 0, undos = 0
  for count, sizes in ends {
    if sizes[count] <= budget { redos = count }
  }

  for count in 0..=@model.at {
    if ends[redos][count + redos] <= budget { undos = count }
  }

  Loss {
    oldest: @model.at - undos,
    newest: ends.size - 1 - redos,
    bytes: ends[redos][undos + redos],
  }
}

// For an action that may make a step, this takes it on a copy that has room for everything, and
// then drops one step at a time until the rest would have fitted.
fn Trial.expected_loss(self, action: Action) -> Loss {
  budget = @model.budget
  var grid = copy @grid, dropped = 0
  grid.set_budget(1 << 30)
  match action {
    :set_budget(thousands) => return @loss_to_budget(thousands * 1000)
    :undo if @is_stroke_over_budget() => {}
    :end_stroke | :undo | :redo => grid.end_stroke()
    :join => grid.join_steps()
    :resize(corners) => {
      grid.end_stroke()
      dropped += drop_to_fit(edit grid, budget)
      grid.resize(@world.area(corners))
    }
    :revert(pick) if @is_retained(@picked(pick)) => {
      // The steps that ending the stroke would drop go afterward, since the version may be one.
      var ended = copy grid
      ended.end_stroke()
      dropped += drop_to_fit(edit ended, budget)
      grid.revert(@picked(pick))
      for _ in 0..dropped { expect drop_to_fit(edit grid, grid.history_bytes() - 1) == 1 }
    }
    else => {}
  }

  dropped += drop_to_fit(edit grid, budget)
  Loss { oldest: dropped, bytes: grid.history_bytes() }
}

// Returns how many steps it dropped.
fn drop_to_fit(edit grid: Grid<u8>, budget: Size) -> Int {
  versions = grid.versions().size
  while grid.history_bytes() > budget {
    done = grid.undo_count()
    grid.set_budget(grid.history_bytes() - 1)
    expect grid.undo_count() == max(done - 1, 0)
  }

  grid.set_budget(1 << 30)
  versions - grid.versions().size
}

// What a grid's history counts for its newest steps, by how many of them it has.
fn sizes_of(take grid: Grid<u8>) -> List<Size> {
  grid.set_budget(1 << 30)
  grid.end_stroke()
  while grid.redo() is not none {}
  var sizes: List<Size> = [grid.history_bytes()]
  while grid.undo_count() > 0 {
    expect drop_to_fit(edit grid, grid.history_bytes() - 1) == 1
    sizes.push(grid.history_bytes())
  }

  sizes.reversed()
}

// Each version is measured as it's made, so that no step to redo has to be dropped for that. A new
// one that isn't the current one is of the stroke that a resize or a revert ended.
fn Trial.measure_new_versions(edit self, earlier: Grid<u8>) {
  for version in @grid.versions() {
    if @sizes.has(version) { continue }
    @sizes[version] = sizes_of(if version == @grid.version() { @grid } else { earlier })
  }
}

// A join changes what each history that has its step counts, so they're all measured again.
fn Trial.measure_all_versions(edit self) {
  var grid = copy @grid
  grid.cancel_stroke()
  grid.set_budget(1 << 30)
  while grid.redo() is not none {}
  loop {
    // The steps to redo are replaced by one that has no tiles, and that's then left out.
    var ended = copy grid
    ended.resize(Area(1000, 1000, 0, 0))
    ended.revert(grid.version())
    expect ended.join_steps()
    sizes = sizes_of(ended)
    @sizes[grid.version()] = sizes[1..].map(size => size - sizes[1])
    if grid.undo() is none { return }
  }
}

fn Trial.check(edit self, action: Action) {
  before = @model.now
  earlier = @grid
  loss = @expected_loss(action)
  areas = @act(action)
  @expect_same_cells()
  expect_exact_report(areas, before, @model.now, @world.whole())

  expect @grid.history_bytes() == loss.bytes and loss.bytes <= @model.budget
  @model.forget(loss.oldest, loss.newest)
  expect @grid.undo_count() == @model.at
  expect @grid.redo_count() == @model.pictures.size - 1 - @model.at
  @expect_steady_versions()
  if action is :join { @measure_all_versions() } else { @measure_new_versions(earlier) }

  expect @grid.pins() == @seen.keys().filter(version => @pinned.has(version))
  expect (@grid.pin_bytes() == 0) == @pinned.is_empty()
  for version in @pinned { @look(version, @world.whole()) }
}

fn run(world: World, actions: [Action]) {
  bounds = world.area(Corners { x1: 0, y1: 0, x2: 4, y2: 4 })
  blank = picture_of(bounds, (_, _) => background)
  var trial = Trial {
    world,
    grid: Grid(bounds, background, 1 << 30),
    model: Model { now: blank, pictures: [blank] },
  }

  trial.expect_steady_versions()
  trial.sizes[trial.grid.version()] = [0]
  for action in actions { trial.check(action) }

  // Then go through all of the history in both directions, and try every version from each end.
  trial.check(:end_stroke)
  for move in [Action.undo, :redo] {
    for _ in 0..trial.model.pictures.size { trial.check(move) }
    for pick in 0..min(trial.seen.size, 256) {
      trial.check(:restore(u8(pick), Corners { x1: 0, y1: 0, x2: 5, y2: 5 }))
      trial.look(trial.picked(u8(pick)), world.whole())
    }

    trial.check(:cancel_stroke)
  }
}

const around_origin = [-3, -1, 0, 1, 2, 4]
const across_tiles = [-1, 0, 1, 63, 64, 66]

test "it agrees with the model where four tiles meet" (actions: List<Action>) {
  run(World { xs: around_origin, ys: around_origin }, actions)
}

test "it agrees with the model across a tile's width" (actions: List<Action>) {
  run(World { xs: across_tiles, ys: around_origin }, actions)
}

test "it agrees with the model across a tile's height" (actions: List<Action>) {
  run(World { xs: around_origin, ys: across_tiles }, actions)
}

// Most areas here cover the whole of the middle tile or none of it, so that it's often replaced or
// shared as a whole. A picture has over 4,000 cells, so these runs are shorter.
const around_tile = [-1, 0, 0, 64, 64, 65]
const over_tile = [-1, 0, 0, 63, 64, 65]

type FewActions = List<Action> where it.size <= 20

test "it agrees with the model on a whole tile" (actions: FewActions) {
  set_time_limit(120s)
  run(World { xs: around_tile, ys: over_tile }, actions)
}

test "it agrees with the model when a whole tile is restored within a tight budget" {
  tile = Corners { x1: 1, y1: 1, x2: 4, y2: 4 }
  cleared_and_restored = [Action.fill(tile, 1), :end_stroke, :restore(1, tile), :end_stroke]
  start = [Action.set_budget(each(0, 1, 5, 6)), :stripe(tile), :end_stroke]
  ending = [Action.undo, :set_budget(1), :set(1, 1, 2)]
  run(
    World { xs: around_tile, ys: over_tile },
    start[..] + cleared_and_restored + cleared_and_restored + ending,
  )
}

// Steps of very different sizes. A restore makes versions share their tiles.
type Stroke = dab(Edge, Color) | stripe | clear | restore(u8)
type Strokes = List<Stroke> where it.size <= 6

fn steps_of(strokes: Strokes) -> List<Action> {
  all = Corners { x1: 0, y1: 0, x2: 5, y2: 5 }
  var actions = List<Action>()
  for stroke in strokes {
    actions.push(match stroke {
      :dab(edge, color) => :set(edge, edge, color)
      :stripe => :stripe(all)
      :clear => :fill(all, background)
      :restore(pick) => :restore(pick, all)
    })

    actions.push(:end_stroke)
  }

  actions
}

test "it agrees with the model when the budget is lowered with steps to undo and to redo" (
  done: Strokes,
  undone: Strokes,
  between: Action,
  budget: Budget,
) {
  undos = List.filled(undone.size, Action.undo)
  run(
    World { xs: around_origin, ys: around_origin },
    steps_of(done)
      + steps_of(undone)
      + undos
      + [between, :set_budget(budget), :set_budget(budget / 2)],
  )
}

// Pinned versions are often undone and replaced here, or dropped, so that they form a tree.
type Fate =
  | keep
  | pin
  | pin_and_undo
  | pin_and_undo_twice
  | unpin(u8)
  | revert(u8)
  | drop_steps
  | join
  | join_beneath

type Fates = List<(Stroke, Fate)> where it.size <= 40

test "it agrees with the model when many versions are pinned, replaced, joined and dropped" (
  strokes: Fates,
  budget: Budget,
) {
  var actions: List<Action> = [:set_budget(budget)]
  for (stroke, fate) in strokes {
    actions += steps_of([stroke])
    match fate {
      :keep => {}
      :pin => actions += [:pin(0)]
      :pin_and_undo => actions += [:pin(0), :undo]
      :pin_and_undo_twice => actions += [:pin(0), :undo, :undo]
      :unpin(pick) => actions += [:unpin(pick)]
      :revert(pick) => actions += [:revert(pick)]
      :drop_steps => actions += [:set_budget(0), :set_budget(budget)]
      :join => actions += [:join]
      :join_beneath => actions += [:undo, :join, :redo]
    }
  }

  run(World { xs: around_origin, ys: around_origin }, actions)
}

// Each action here is followed by the end of a stroke, so that most joins have two steps to join.
type Joins = List<(Action, Action, Action)> where it.size <= 8

test "it agrees with the model when steps of every kind are joined" (joins: Joins) {
  actions = joins.flat_map(((first, second, open)) => {
    [first, Action.end_stroke, second, :end_stroke, open, :join]
  })

  run(World { xs: across_tiles, ys: around_origin }, actions)
}
