// Times the jobs that call the grid thousands of times, where one slow call freezes an editor.

import tilegrid { Area, Grid, Version }
import unix

fn check(holds: Bool, rule: Str) {
  if not holds { panic("broken: {rule}") }
}

// The processor's time, which other scripts disturb less than the clock's.
fn time_of(work: fn()) -> Duration {
  start = unix.Process.read_clock(:thread)
  work()
  Duration.from_ms((unix.Process.read_clock(:thread) - start) / 1_000_000)
}

fn timed(name: Str, limit: Duration, work: fn()) {
  time = time_of(work)
  Console.print("{name.pad_end(60)} {time}")
  check(time < limit, "the job takes less than its limit")
}

const pin_count = 1000

fn fill_and_pin(edit grid: Grid<u32>, color: Int) {
  grid.fill(grid.bounds(), u32(color))
  grid.pin(grid.end_stroke()) catch e { panic("{e}") }
}

fn pinned_fills() -> Grid<u32> {
  var grid = Grid<u32>.new(Area(0, 0, 2048, 2048), 0, 1 << 20)
  for color in 1..=pin_count { fill_and_pin(edit grid, color) }
  grid
}

fn unpin_each(name: Str, edit grid: Grid<u32>, versions: [Version]) {
  var slowest = 0s
  timed(
    "unpin {name}",
    10s,
    () => for version in versions { slowest = max(slowest, time_of(() => grid.unpin(version))) },
  )

  Console.print("{"  the slowest call".pad_end(60)} {slowest}")
  check(slowest < 50ms, "no one unpin takes 50 ms")
}

fn scattered(pins: [Version]) -> List<Version> {
  List.filled_by(pins.size, n => pins[7 * n % pins.size])
}

fn unpin_fills() {
  pinned = pinned_fills()
  pins = pinned.pins()
  for (name, order) in [("oldest first", pins), ("newest first", pins.reversed())] {
    var grid = copy pinned
    unpin_each("1,000 fills, {name}", edit grid, order)
    check(grid.pin_bytes() == 0 and grid.undo_count() == 11, "only the pins go")
  }

  var grid = copy pinned
  unpin_each("all but one, scattered", edit grid, scattered(pins).filter(pin => pin != pins[499]))
  var right = 0
  grid.each_from(pins[499], grid.bounds(), (_, _, cell) => right += Int(cell == 500)) catch e {
    panic("{e}")
  }

  check(right == 2048 * 2048 and grid.pin_bytes() == 163_984, "the last pin has just its own tiles")
}

fn main() { unpin_fills() }
