#!/bin/sh
# Times cells that can hold their own kind against cells that can't. It's a program of its own for
# the same reason as cell_memory.sh.
set -eu
package=$PWD
folder=$(mktemp -d)
trap 'rm -rf "$folder"' EXIT
cd "$folder"
stet new app tool empty
cd app
stet add "$package" local/tilegrid
echo '  may use Random' >> package.stet
rm -f src/main.tests
cat > src/main.stet <<'END'
import unix
import local/tilegrid { Area, Cell, Grid }

data Point { x: i32, y: i32 }
data Look { sprite: u16, tint: (u8, u8, u8), offset: Point }
data Stats { hp: u16, attack: u16, defense: u16, speed: u16 }
type Item = coin(Int) | weapon(Stats, Look) | armor(Stats, Look) | potion(Stats)
data Spot { look: Look, item: Item? = none, stack: List<Spot> = [] }
data FlatSpot { look: Look, item: Item? = none, stack: List<Look> = [] }

fn look(n: Int) -> Look { Look { sprite: u16(n), tint: (0, 0, 0), offset: Point { x: 0, y: 0 } } }

fn check(holds: Bool, rule: Str) {
  if not holds { panic("broken: {rule}") }
}

// The processor's time, which other scripts disturb less than the clock's.
fn milliseconds(work: fn()) -> Int {
  start = unix.Process.read_clock(:thread)
  work()
  (unix.Process.read_clock(:thread) - start) / 1_000_000
}

fn edited_map<T: Cell>(side: Int, cell: fn(Int) -> T) -> Grid<T> {
  var grid = Grid(Area(0, 0, side, side), cell(0), 8 << 30)
  for pass in 0..2 {
    grid.paint(grid.bounds(), (x, y, _) => cell(x + y + pass))
    grid.end_stroke()
  }

  for n in 0..10 {
    grid.set(n, 0, cell(n + 50))
    grid.end_stroke()
    check(grid.join_steps(), "join")
  }

  grid
}

// Takes the best of three turns, and fails if the first kind takes over twice as long.
fn compare(name: Str, nested: fn(), flat: fn()) {
  var slow = Int.max_value(), quick = Int.max_value()
  for _ in 0..3 {
    slow = min(slow, milliseconds(nested))
    quick = min(quick, milliseconds(flat))
  }

  Console.print("{name.pad_end(36)} {slow} ms, against {quick} ms")
  check(slow <= 2 * quick, "{name} take about as long as their like that can't nest")
}

fn edit_spots() {
  var grid = edited_map(2000, n => Spot { look: look(n) })
  check(grid.undo_count() == 2 and grid.history_bytes() >> 10 == 328_208, "the steps' bytes")
  check(grid.get(3, 0)?.look.sprite == 53, "the dab")
  grid.undo()
  check(grid.get(3, 0)?.look.sprite == 3, "undo")
}

fn edit_flat_spots() {
  var grid = edited_map(2000, n => FlatSpot { look: look(n) })
  grid.undo()
}

fn main() {
  compare("spots", edit_spots, edit_flat_spots)
}
END
stet build
tmp/main
