// Times the jobs that call the grid thousands of times, where one slow call freezes an editor.

import tilegrid { Area, Grid, Version }
import ../support/checks { check, print_result, time_of, timed }

const pin_count = 1000

fn fill_and_pin(edit grid: Grid<u32>, color: Int) {
  grid.fill(grid.bounds(), u32(color))
  grid.pin(grid.end_stroke()) catch e { panic("{e}") }
}

fn pinned_fills() -> Grid<u32> {
  var grid = Grid<u32>.new(Area(0, 0, 2048, 2048), 0, 1 << 20)
  for color in 1..=pin_count { fill_and_pin(edit grid, color) }
  grid
}

fn unpin_each(name: Str, edit grid: Grid<u32>, versions: [Version]) {
  var slowest = 0s
  timed(
    "unpin {name}",
    () => for version in versions { slowest = max(slowest, time_of(() => grid.unpin(version))) },
    limit: 10s,
  )

  print_result("  the slowest call", "{slowest}")
  check(slowest < 50ms, "no one unpin takes 50 ms")
}

fn scattered(pins: [Version]) -> List<Version> {
  List.filled_by(pins.size, n => pins[7 * n % pins.size])
}

fn unpin_fills() {
  pinned = pinned_fills()
  pins = pinned.pins()
  for (name, order) in [("oldest first", pins), ("newest first", pins.reversed())] {
    var grid = copy pinned
    unpin_each("1,000 fills, {name}", edit grid, order)
    check(grid.pin_bytes() == 0 and grid.undo_count() == 11, "only the pins go")
  }

  var grid = copy pinned
  unpin_each("all but one, scattered", edit grid, scattered(pins).filter(pin => pin != pins[499]))
  var right = 0
  grid.each_from(pins[499], grid.bounds(), (_, _, cell) => right += Int(cell == 500)) catch e {
    panic("{e}")
  }

  check(right == 2048 * 2048 and grid.pin_bytes() == 163_984, "the last pin has just its own tiles")
}

// The ways in which pins come to lie off the steps. Each leaves their tiles in another arrangement.
type Fate =
  | dropped
  | replaced
  | replaced_over_a_pin
  | half_replaced
  | revisited
  | joined_at_once
  | joined_later
  | cropped

fn pinned_by(fate: Fate) -> Grid<u32> {
  whole = Area(0, 0, 1024, 1024)
  var grid = Grid<u32>.new(whole, 0, 1 << 30)
  if fate is not :replaced { fill_and_pin(edit grid, 1) }
  for n in 2..=(if fate is :revisited { pin_count / 2 } else { pin_count }) {
    if fate is :cropped {
      grid.resize(if n % 2 == 0 { Area(0, 0, 1, 1) } else { whole })
    }

    fill_and_pin(edit grid, n)
    if fate is :replaced | :replaced_over_a_pin { grid.undo() }
    if fate is :half_replaced and n % 2 == 0 { grid.undo() }
    if fate is :joined_at_once { grid.join_steps() }
  }

  while fate is :joined_later and grid.join_steps() {}

  // Each of these pins shares all but one tile with an earlier one.
  while fate is :revisited and grid.undo_count() > 0 {
    grid.set(0, 0, 0)
    grid.pin(grid.end_stroke()) catch e { panic("{e}") }
    for _ in 0..2 { grid.undo() }
  }

  grid.fill(whole, 0)
  grid.end_stroke()
  grid.set_budget(0)
  grid
}

// A step that's dropped has to ask which tiles the pins need, as an unpin does.
fn use_pins(fate: Fate) {
  var pinned = pinned_by(fate)
  timed(
    "20 fills beside pins that were {fate.name}",
    () => for color in 1..=20 {
      pinned.fill(pinned.bounds(), u32(color))
      pinned.end_stroke()
    },
    limit: 500ms,
  )

  pins = pinned.pins()
  for (name, order) in [("oldest", pins), ("newest", pins.reversed()), ("any", scattered(pins))] {
    var grid = copy pinned
    unpin_each("them, {name} first", edit grid, order)
    check(grid.pin_bytes() == 0, "the pins' tiles go")
  }
}

const script_steps = 40_000

fn tile_area(n: Int) -> Area { Area(64 * (n % 1000), 64 * (n / 1000), 64, 64) }
fn wide_map() -> Grid<u32> { Grid<u32>.new(Area(0, 0, 65_000, 65_000), 0, 256 << 20) }

fn fill_tile(edit grid: Grid<u32>, n: Int, color: u32) {
  grid.fill(tile_area(n), color)
  grid.end_stroke()
}

fn check_joined_script(edit grid: Grid<u32>) {
  check(grid.undo_count() == 1 and grid.history_bytes() >> 10 == 3439, "the joined step's bytes")
  areas = grid.undo() else []
  check(Set.of(areas) == Set.of(List.filled_by(script_steps, tile_area)), "undo's areas")
  check(areas.size == script_steps and grid.fill(grid.bounds(), 0).is_empty(), "undo")
}

fn join_script() {
  var later = wide_map(), at_once = wide_map()
  for n in 0..script_steps { fill_tile(edit later, n, 1) }
  timed("join 40,000 steps", () => while later.join_steps() {}, limit: 3s)
  check_joined_script(edit later)

  timed(
    "make 40,000 steps, and join each",
    () => for n in 0..script_steps {
      fill_tile(edit at_once, n, 1)
      at_once.join_steps()
    },
    limit: 3s,
  )

  check_joined_script(edit at_once)
}

const small_strokes = 10_000
const large_area = Area(0, 0, 64_000, 6400)  // It has the first 100,000 tiles.

type Order = large_first | large_last
type SmallStroke = elsewhere | inside | putting_back | to_and_fro
type Setting = plain | painted | pinned | full

fn make_small_stroke(edit grid: Grid<u32>, stroke: SmallStroke, order: Order, n: Int) {
  match stroke {
    :elsewhere => fill_tile(edit grid, 100_000 + n, 1)
    :inside => fill_tile(edit grid, n, 1)
    :putting_back => fill_tile(edit grid, n, if order is :large_first { 0 } else { 1 })
    :to_and_fro => fill_tile(edit grid, 100_000, u32(1 - n % 2))
  }
}

fn make_large_step(edit grid: Grid<u32>, setting: Setting) {
  grid.fill(large_area, 7)
  if setting is :painted {
    grid.paint(Area(0, 6400 - 128, 64_000, 128), (x, _, _) => u32(x))
  }

  grid.end_stroke()
}

// The limit is far less than it would take to go through the large step, or the history, each time.
fn join_to_large_step(order: Order, stroke: SmallStroke, setting: Setting) {
  var grid = wide_map()
  if setting is :full {
    for n in 0..100_000 { fill_tile(edit grid, 500_000, u32(n + 1)) }
  }

  if order is :large_first { make_large_step(edit grid, setting) }
  if order is :large_last and stroke is :putting_back {
    grid.fill(Area(0, 0, 64_000, 640), 7)
    grid.end_stroke()
  }

  if setting is :pinned {
    grid.pin(grid.version()) catch e { panic("{e}") }
  }

  if order is :large_last {
    for n in 0..small_strokes { make_small_stroke(edit grid, stroke, order, n) }
    make_large_step(edit grid, setting)
  }

  if setting is :full { grid.set_budget(grid.history_bytes()) }
  timed(
    "join {order.name}, {stroke.name}, {setting.name}",
    () => for n in 0..small_strokes {
      if order is :large_first { make_small_stroke(edit grid, stroke, order, n) }
      check(grid.join_steps(), "join")
    },
    limit: 500ms,
  )
}

fn main() {
  join_script()
  for order in Order.all {
    for stroke in SmallStroke.all {
      for setting in Setting.all { join_to_large_step(order, stroke, setting) }
    }
  }

  unpin_fills()
  for fate in Fate.all { use_pins(fate) }
}
