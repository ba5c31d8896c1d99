// Times cells that can hold their own kind against cells that can't.

import local/tilegrid { Area, Cell, Grid }
import ../support/checks { check, print_result, time_of }

data Point { x: i32, y: i32 }
data Look { sprite: u16, tint: (u8, u8, u8), offset: Point }
data Stats { hp: u16, attack: u16, defense: u16, speed: u16 }
type Item = coin(Int) | weapon(Stats, Look) | armor(Stats, Look) | potion(Stats)
data Spot { look: Look, item: Item? = none, stack: List<Spot> = [] }
data FlatSpot { look: Look, item: Item? = none, stack: List<Look> = [] }

fn look(n: Int) -> Look {
  Look { sprite: u16(n), tint: (0, 0, 0), offset: Point { x: 0, y: 0 } }
}

fn edited_map<T: Cell>(side: Int, cell: fn(Int) -> T) -> Grid<T> {
  var grid = Grid(Area(0, 0, side, side), cell(0), 8 << 30)
  for pass in 0..2 {
    grid.paint(grid.bounds(), (x, y, _) => cell(x + y + pass))
    grid.end_stroke()
  }

  for n in 0..10 {
    grid.set(n, 0, cell(n + 50))
    grid.end_stroke()
    check(grid.join_steps(), "join")
  }

  grid
}

// Takes the best of five turns, and fails if the first kind takes over twice as long.
fn compare(name: Str, nested: fn(), flat: fn()) {
  var slow = time_of(nested), quick = time_of(flat)
  for _ in 1..5 {
    slow = min(slow, time_of(nested))
    quick = min(quick, time_of(flat))
  }

  print_result(name, "{slow}, against {quick}")
  check(slow <= quick * 2, "{name} take about as long as their like that can't nest")
}

fn edit_spots() {
  var grid = edited_map(2000, n => Spot { look: look(n) })
  check(grid.undo_count() == 2 and grid.history_bytes() >> 10 == 328_208, "the steps' bytes")
  check(grid.get(3, 0)?.look.sprite == 53, "the dab")
  grid.undo()
  check(grid.get(3, 0)?.look.sprite == 3, "undo")
}

fn edit_flat_spots() {
  var grid = edited_map(2000, n => FlatSpot { look: look(n) })
  grid.undo()
}

data Stacked { look: Look, item: Item? = none, stack: List<FlatSpot> }

// Each way in which a type can hold its own kind, and then its like, which takes the same memory.
data Boxed { look: Look, item: Item? = none, next: Box<Boxed>? = none }
data FlatBoxed { look: Look, item: Item? = none, next: Box<Look>? = none }

data Shared { look: Look, item: Item? = none, next: Frozen<Shared>? = none }
data FlatShared { look: Look, item: Item? = none, next: Frozen<Look>? = none }

data Keyed { look: Look, item: Item? = none, slots: Map<u8, Keyed> = Map() }
data FlatKeyed { look: Look, item: Item? = none, slots: Map<u8, Look> = Map() }

data Linked { look: Look, item: Item? = none, next: Linked? = none }  // This is kept in a box.

data Pile<T> { top: T, item: Item? = none, rest: List<Pile<T>> = [] }

type Layer = ground(Look, Item?) | over(Look, Layer) | fork([Layer; 2]) | all(List<Layer>)
type FlatLayer = ground(Look, Item?) | over(Look, Box<Look>) | all(List<Look>)

data Room { look: Look, content: Content }
type Content = loot(Item?) | rooms(List<Room>)
data FlatRoom { look: Look, content: FlatContent }
type FlatContent = loot(Item?) | rooms(List<Look>)

fn compare_kinds<Nested: Cell, Flat: Cell>(
  name: Str,
  nested: fn(Look) -> Nested,
  flat: fn(Look) -> Flat,
) {
  compare(
    name,
    () => _ = edited_map(1000, n => nested(look(n))),
    () => _ = edited_map(1000, n => flat(look(n))),
  )
}

fn main() {
  compare_kinds("records with a Box", top => Boxed { look: top }, top => FlatBoxed { look: top })
  compare_kinds(
    "records with a Frozen",
    top => Shared { look: top },
    top => FlatShared { look: top },
  )
  compare_kinds("records with a Map", top => Keyed { look: top }, top => FlatKeyed { look: top })
  compare_kinds(
    "linked records",
    top => Linked { look: top },
    top => Box.of(FlatBoxed { look: top }),
  )
  compare_kinds("generic records", top => Pile { top }, top => FlatSpot { look: top })
  compare_kinds("variants", top => Layer.ground(top, none), top => FlatLayer.ground(top, none))
  compare_kinds(
    "a record and a variant",
    top => Room { look: top, content: :loot(none) },
    top => FlatRoom { look: top, content: :loot(none) },
  )

  compare_kinds(
    "spots with stacks",
    top => Spot { look: top, stack: [Spot { look: top }] },
    top => Stacked { look: top, stack: [FlatSpot { look: top }] },
  )

  compare("spots", edit_spots, edit_flat_spots)
}
