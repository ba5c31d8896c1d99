// Takes large grids through each call, checks their cells, and prints how long each part took.

import tilegrid { Area, Grid }
import ./support/checks { check, timed }

fn noise(x: Int, y: Int) -> u32 { u32.wrap(x * 7919 + y * 104_729) }

fn has_cells(grid: Grid<u32>, expected: fn(Int, Int) -> u32) -> Bool {
  var right = 0
  grid.each(grid.bounds(), (x, y, cell) => right += Int(cell == expected(x, y)))
  right == grid.bounds().width() * grid.bounds().height()
}

// No two neighbors are alike, so every tile is stored in full.
fn photograph() {
  whole = Area(0, 0, 8000, 8000)
  var grid = Grid<u32>.new(whole, 0, 1 << 30)
  timed("paint 8,000 x 8,000 cells of noise", () => grid.paint(whole, (x, y, _) => noise(x, y)))
  original = grid.end_stroke()
  timed("read them", () => check(has_cells(grid, noise), "paint"))

  bytes = grid.history_bytes()
  timed("paint them as they are", () => grid.paint(whole, (_, _, cell) => cell))
  check(grid.end_stroke() == original and grid.history_bytes() == bytes, "nothing is saved")

  timed("invert them", () => grid.paint(whole, (_, _, cell) => ~cell))
  grid.end_stroke()
  timed("restore every other row", () => {
    grid.restore_through(original, whole, (_, y) => y % 2 == 0) catch e { panic("{e}") }
  })

  check(has_cells(grid, (x, y) => if y % 2 == 0 { noise(x, y) } else { ~noise(x, y) }), "mask")
  timed("crop to 100 x 100", () => grid.resize(Area(4000, 4000, 100, 100)))
  timed("undo those three steps", () => for _ in 0..3 { grid.undo() })
  check(has_cells(grid, noise), "undo")
}

fn long_session() {
  budget = 256 << 20
  var grid = Grid<u32>.new(Area(0, 0, 1_000_000, 1_000_000), 0, budget)
  timed(
    "20,000 strokes of 50 dabs, each 16 x 16",
    () => for stroke in 0..20_000 {
      for dab in 0..50 {
        grid.fill(
          Area(stroke * 37 % 4000 + dab * 4, stroke * 91 % 4000 + dab, 16, 16),
          u32(stroke + 1),
        )
      }

      grid.end_stroke()
      check(grid.history_bytes() <= budget, "budget")
    },
  )

  oldest = grid.versions()[0]
  timed(
    "1,000 dabs from {grid.undo_count()} steps ago",
    () => for dab in 0..1000 {
      grid.restore_through(
        oldest,
        Area(dab * 4, dab * 4, 32, 32),
        (x, y) => (x + y) % 2 == 0,
      ) catch e {
        panic("{e}")
      }
    },
  )

  timed(
    "set 4,000,000 cells one at a time",
    () => for y in 0..2000 {
      for x in 0..2000 { grid.set(x, y, noise(x, y)) }
    },
  )

  grid.cancel_stroke()
  timed("undo all that's retained", () => while grid.undo() is not none {})
  check(grid.version() == oldest, "undo stops at the oldest version")
}

fn flat_map() {
  whole = Area(0, 0, 65_000, 65_000)
  var grid = Grid<u32>.new(whole, 0, 128 << 20)
  timed("fill 65,000 x 65,000 cells", () => {
    grid.fill(whole, 7)
    grid.end_stroke()
  })

  check(grid.get(64_999, 64_999) == 7, "fill")
  timed("undo that", () => check(grid.undo() is not none, "uniform tiles are small"))
  check(grid.get(64_999, 64_999) == 0, "undo")
}

// The picture takes 64 MB, and every version that has it shares the one copy.
fn shared_picture() {
  whole = Area(0, 0, 4000, 4000)
  var grid = Grid<u32>.new(whole, 0, 200_000_000)
  grid.paint(whole, (x, y, _) => noise(x, y))
  timed(
    "clear and restore 4,000 x 4,000 cells, four times",
    () => for _ in 0..4 {
      painted = grid.end_stroke()
      grid.fill(whole, 0)
      grid.end_stroke()
      grid.restore(painted, whole) catch e { panic("{e}") }
    },
  )

  grid.end_stroke()
  check(has_cells(grid, noise), "restore")
  check(grid.undo_count() == 9 and grid.history_bytes() < 4_000_000, "shared tiles cost nothing")
}

fn pinned_flat_map() {
  whole = Area(0, 0, 65_000, 65_000)
  var grid = Grid<u32>.new(whole, 0, 0)
  grid.fill(whole, 7)
  grid.end_stroke()
  start = Clock.monotonic()
  timed(
    "pin 100 dabs on 65,000 x 65,000 cells",
    () => for n in 0..100 {
      grid.set(64 * n, 0, 1)
      grid.pin(grid.end_stroke())
    },
  )

  check(Clock.monotonic() - start < 1s and grid.pin_bytes() < 4 << 20, "pins don't follow the size")
  first = grid.pins()[0]
  check(grid.get_from(first, 0, 0) == 1 and grid.get_from(first, 64, 0) == 7, "look")
  areas = grid.revert(first)
  check(areas.size == 99 and areas.all(area => area.width() == 1 and area.height() == 1), "revert")

  timed("fill them all, with 100 pins", () => {
    grid.fill(whole, 8)
    grid.end_stroke()
  })

  check(grid.pin_bytes() < 200 << 20, "the pins share the uniform tiles")
  timed("revert that", () => grid.revert(first))
  check(grid.get(64_999, 64_999) == 7, "revert")
  timed("unpin them", () => for version in grid.pins() { grid.unpin(version) })
  check(grid.pin_bytes() == 0, "unpin")
}

// The owner's session, in which the budget drops the picture as it was opened.
fn pinned_photograph() {
  whole = Area(0, 0, 6000, 6000)
  var grid = Grid<u32>.new(whole, 0, 256 << 20)
  grid.paint(whole, (x, y, _) => noise(x, y))
  opened = grid.end_stroke()
  grid.pin(opened)
  timed(
    "2,000 strokes on 6,000 x 6,000 cells, with 21 pins",
    () => for stroke in 1..=2000 {
      grid.paint(
        Area(stroke * 371 % 5800, stroke * 913 % 5800, 200, 200),
        (_, _, cell) => cell +% 1,
      )
      version = grid.end_stroke()
      if stroke % 100 == 0 { grid.pin(version) }
    },
  )

  check(not grid.versions().has(opened), "the budget dropped the first version")
  timed(
    "read 100 x 100 of the first pin's cells",
    () => for y in 0..6000 by 60 {
      for x in 0..6000 by 60 { check(grid.get_from(opened, x, y) == noise(x, y), "look") }
    },
  )

  var right = 0
  timed(
    "visit all of them",
    () => grid.each_from(opened, whole, (x, y, cell) => right += Int(cell == noise(x, y))),
  )
  timed("revert to it", () => grid.revert(opened))
  check(right == 6000 * 6000 and has_cells(grid, noise), "a pinned version stays as it was")
}

fn joined_photograph() {
  whole = Area(0, 0, 8000, 8000)
  var grid = Grid<u32>.new(whole, 0, 1 << 30)
  grid.paint(whole, (x, y, _) => noise(x, y))
  for _ in 0..2 {
    grid.end_stroke()
    grid.paint(whole, (_, _, cell) => ~cell)
  }

  grid.end_stroke()
  timed("join two inversions of 8,000 x 8,000 cells", () => check(grid.join_steps(), "join"))
  check(grid.history_bytes() < 2 << 20, "tiles that are as they were aren't kept")
  timed(
    "1,000 nudges of 200 x 200 cells, each joined",
    () => for nudge in 0..1000 {
      grid.paint(Area(10 * nudge % 7800, 5 * nudge, 200, 200), (_, _, cell) => cell +% 1)
      grid.end_stroke()
      check(grid.join_steps(), "join")
    },
  )

  grid.undo()
  check(grid.undo_count() == 1 and has_cells(grid, noise), "one undo takes back all of them")
}

fn joined_flat_map() {
  whole = Area(0, 0, 65_000, 65_000)
  var grid = Grid<u32>.new(whole, 0, 256 << 20)
  grid.fill(whole, 7)
  between = grid.end_stroke()
  grid.pin(between)
  grid.fill(whole, 8)
  grid.end_stroke()
  timed("join two fills of 65,000 x 65,000 cells, with a pin", () => grid.join_steps())
  grid.set(0, 0, 9)
  grid.end_stroke()
  timed("join a dab to that", () => grid.join_steps())
  grid.undo()
  check(grid.undo_count() == 0 and grid.get(0, 0) == 0 and grid.get(64_999, 64_999) == 0, "undo")
  check(grid.get_from(between, 64_999, 64_999) == 7, "the pin between them stays as it was")
}

fn main() {
  photograph()
  shared_picture()
  long_session()
  flat_map()
  pinned_flat_map()
  pinned_photograph()
  joined_photograph()
  joined_flat_map()
}
