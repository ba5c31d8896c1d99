// Compares the history with the heap, as test/memory.stet does, but for cells of many shapes.

import local/tilegrid { Area, Cell, Grid, Trimmable }
import ../support/checks { check_heap, heap_bytes }

const budget = 50_000_000

// Makes numbered strokes until the budget drops one, and then clears the grid. The heap mustn't
// have grown by a tenth more than was counted, or by less than a third of it.
fn measure<T: Cell>(name: Str, background: T, stroke: fn(edit Grid<T>, Int)) {
  var grid = Grid(Area(0, 0, 100_000, 64), background, budget), strokes = 0
  before = heap_bytes()
  while grid.undo_count() == strokes {
    strokes += 1
    stroke(edit grid, strokes)
    grid.end_stroke()
  }

  grid.fill(grid.bounds(), background)
  grid.end_stroke()
  real = heap_bytes() - before
  counted = grid.history_bytes()
  check_heap(name, counted, real, least: counted / 3, most: counted + budget / 10)
}

// Each stroke gives every cell of one tile a value of its own.
fn measure_painted<T: Cell>(name: Str, value: fn(Int) -> T) {
  measure(name, value(0), (edit grid, stroke) => {
    grid.paint(Area(0, 0, 64, 64), (x, _, _) => value(stroke + x))
  })
}

// Each stroke gives a row of tiles one value.
fn measure_filled<T: Cell>(name: Str, tiles: Int, value: fn(Int) -> T) {
  measure(
    name,
    value(0),
    (edit grid, stroke) => grid.fill(Area(0, 0, 64 * tiles, 64), value(stroke)),
  )
}

// Anything that's stored with a value of a round size puts its block in the allocator's next size.
fn values_of_round_sizes<T: Cell + Key>(name: Str, value: fn(Int) -> T) {
  for tiles in [8, 64] {
    measure_filled("{name} in {tiles} uniform tiles", tiles, value)
  }

  measure_painted("{name} in a Box", n => Box.of(value(n)))
  measure_painted("{name} in a Frozen", n => Frozen.of(value(n)))
  measure_painted("{name} in a List", n => List.filled(1, value(n)))
  measure_painted("{name} in a Map", n => Map.of_pairs([(u8(0), value(n))]))
  measure_painted("{name} in a Set", n => Set.of([value(n)]))
}

// Each step is joined from strokes of one tile, and then from others that put some of those back.
fn measure_joined(tiles: Int, put_back: Int) {
  measure("1 KiB in {tiles} joined tiles, less {put_back}", [0; 128], (edit grid, stroke) => {
    for n in 0..tiles + put_back {
      grid.fill(Area(64 * (n % tiles), 0, 64, 64), [if n < tiles { stroke } else { 0 }; 128])
      grid.end_stroke()
      if n > 0 { grid.join_steps() }
    }
  })
}

type Wide = [Int; 32]
type Chain = end | link(Wide, Chain)
type Group = single(Wide) | many(List<Group>)
type Spiral = end | turn(Wide, Spiral?)
type Pairs = end | pair((Wide, Pairs))
type Chains = one(Chain) | more(Chains) | count(Int)
type Odd = end | odd(Int, Even)
type Even = end | even(Wide, Odd)
data Node { wide: Wide, next: Node? }
data Branch { wide: Wide, rest: Twig }
type Twig = end | branch(Branch)

fn types_that_hold_themselves() {
  measure_painted("a chain", n => Chain.link([n; 32], :end))
  measure_painted("a variant with a list of itself", n => Group.many([:single([n; 32])]))
  measure_painted("a variant with an optional of itself", n => Spiral.turn([n; 32], none))
  measure_painted("a variant with a tuple of itself", n => Pairs.pair(([n; 32], :end)))
  measure_painted("one such variant inside another", n => Chains.count(n))
  measure_painted("two variants that hold each other", n => Odd.odd(n, :even([n; 32], :end)))
  measure_painted("a record that holds itself", n => Node { wide: [n; 32], next: none })
  measure_painted("a record and a variant", n => Twig.branch(Branch { wide: [n; 32], rest: :end }))
}

// A copy of a Map or a Set keeps the index of all the entries that it once had.
fn emptied_map(n: Int) -> Map<Int, Int> {
  var map = Map<Int, Int>()
  for key in 0..200 { map[key] = n }
  for key in 1..200 { map.swap_remove(key) }
  map
}

fn emptied_set(n: Int) -> Set<Int> {
  var set = Set.of(List.filled_by(200, at => n + at))
  for at in 1..200 { set.swap_remove(n + at) }
  set
}

fn roomy_list(n: Int) -> List<Int> {
  var list = List.filled(200, n)
  list.truncate(1)
  list
}

data Spot { height: u8, items: Map<Int, Int> }
type Ground = bare | pile(Map<Int, Int>)

// The package can't edit these unless they say how.
type Bag = distinct Map<Int, Int>

Bag is Trimmable {
  fn trim_room(edit self) { @value.shrink_to_fit() }
}

type Pocket = Map<Int, Int> where it.size <= 5

Pocket is Trimmable {
  fn trim_room(edit self) { @shrink_to_fit() }
}

type Chest { items: Map<Int, Int> }
Chest is Cell { may read }
Chest is Trimmable { may read, edit }

// Tries each way into the grid.
fn spare_room<T: Cell>(name: Str, value: fn(Int) -> T) {
  measure_filled("{name}, filled", 32, value)
  measure_painted("{name}, painted", value)
  measure("{name}, as the background", value(0), (edit grid, stroke) => {
    grid.fill(Area(0, 0, 64 * 32, 64), value(stroke % 2))
  })
}

fn spare_room_inside() {
  measure_filled("an emptied Map, in a record", 32, n => Spot { height: 0, items: emptied_map(n) })
  measure_filled("an emptied Map, in a variant", 32, n => Ground.pile(emptied_map(n)))
  measure_filled("an emptied Map, in an optional tuple", 32, n => some((n, emptied_map(n))))
  measure_filled("an emptied Map, in a boxed array", 32, n => Box.of([emptied_map(n)]))
  measure_filled("an emptied Map, in a List", 32, n => List.filled(1, emptied_map(n)))
  measure_filled("an emptied Map, in a Map", 32, n => Map.of_pairs([(0, emptied_map(n))]))
  measure_filled("an emptied Map, in a distinct type", 32, n => Bag(emptied_map(n)))
  measure_filled<Pocket>("an emptied Map, in a refined type", 32, n => emptied_map(n))
  measure_filled("an emptied Map, in a private field", 32, n => Chest { items: emptied_map(n) })
}

fn main() {
  spare_room("an emptied Map", n => emptied_map(n))
  spare_room("an emptied Set", n => emptied_set(n))
  spare_room("a truncated List", n => roomy_list(n))
  spare_room_inside()
  values_of_round_sizes("128 bytes", n => [n; 16])
  values_of_round_sizes("1 KiB", n => [n; 128])
  types_that_hold_themselves()

  // The table of 124 such tiles is just under one of the allocator's sizes.
  for tiles in [9, 124, 129, 1025] { measure_joined(tiles, 0) }
  measure_joined(1025, 512)
}
