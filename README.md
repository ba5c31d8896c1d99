# tilegrid

Undo for very large grids of any cell type, for painting programs and map editors written in Stet.

A grid is divided into tiles of 64 x 64 cells. A stroke saves a tile only when it first changes it, a uniform tile is stored as one value, and background takes no memory. You can undo strokes and resizes, or brush an earlier version back through a mask. The oldest steps are dropped to stay within a memory budget.

Add it to your project with `stet add PATH/TO/THIS/FOLDER local/tilegrid`, and write `may use Random` below its entry in your package.stet. It draws a random tag for each version, so that it can refuse another grid's.

```stet
import local/tilegrid { Area, Grid }

fn main() {
  var canvas = Grid<u32>.new(Area(0, 0, 100_000, 100_000), 0xffffff, budget: 256 << 20)

  // All the edits up to end_stroke are one step.
  canvas.fill(Area(10, 10, 200, 100), 0xff0000)
  canvas.set(5, 5, 0xff0000)
  red = canvas.end_stroke()

  canvas.paint(Area(0, 0, 300, 300), (_x, _y, color) => color ^ 0xffffff)
  canvas.end_stroke()

  // Brush the earlier version back, on one side of a diagonal. Each edit says what to redraw.
  changes = canvas.restore_through(red, Area(0, 0, 50, 50), (x, y) => x < y)
  canvas.end_stroke()
  for area in changes { Console.print("redraw {area.width()} x {area.height()}") }  // 49 x 49

  canvas.resize(Area(0, 0, 8, 8))
  canvas.undo()
  Console.print((canvas.get(20, 30) else panic("the crop was undone")).hex(6))  // ff0000
}
```

demo/main.stet shows a map editor's session. Build it with `stet build demo/main.stet -o tmp/demo`, and run `tmp/demo`.

## Calls

| Call | What it does |
|-|-|
| `Grid.new(bounds, background, budget)` | Makes a grid. `Area(x, y, width, height)` gives its bounds, and coordinates run from -2^61 to 2^61. |
| `get(x, y)`, `each(area, visit)`, `bounds()` | Read it. |
| `set(x, y, value)`, `fill(area, value)`, `paint(area, brush)` | Edit it, as part of the open stroke. |
| `restore(version, area)`, `restore_through(version, area, mask)` | Bring back a version's cells, as part of the open stroke. They fail with `NotRetained` if it has been dropped, or is another grid's. |
| `end_stroke()`, `cancel_stroke()` | Make one step of the open stroke and return the new version, or take the stroke back. |
| `resize(bounds)` | Moves any of the edges, as one step. Cells keep their coordinates, so growing to the left makes negative ones. New cells are background. |
| `undo()`, `redo()`, `undo_count()`, `redo_count()` | Move through the history. The first two return none if there's no step to take. |
| `version()`, `versions()` | Return the current version, and all that are retained. |
| `history_bytes()`, `budget()`, `set_budget(bytes)` | Report and limit the history's memory. |

A call that changes cells returns the areas to redraw: for each tile, the smallest one around its changed cells, and for a resize, the strips that were cut off or added. `set` just returns whether its cell changed. A brush takes a cell's x, y and value, and returns its new value. A mask takes x and y, returns whether to restore that cell, and can't have effects.

## Cell types

Numbers, Bools, Chars, Texts and times work as they are, and so do variants, `data` records, tuples, optionals, arrays, Lists, Maps and Sets of them. Floats are compared by their bits, so -0.0 and NaN come back exactly. For a record with private fields, import `Cell` and write `Pixel is Cell { may read }`. For anything else, wrap it in a type of your own, and give that the members of `Cell` in cells.stet.

## Memory and time

The budget covers what the history adds to the newest version's cells, so undo and redo never drop a step. An open stroke is counted when it ends. A step that's larger than the whole budget can't be undone once it has ended. Sizes are estimated from the cell type, including what each cell owns. With a budget of 200 MB, measured memory was at most about 1% over it.

Each tile that isn't background takes memory, so a grid can have any size, but a fill with another color takes about 60 bytes for each tile that it covers, and as much again in the history. test/large.stet gave these times on one core, with u32 cells:

| Work | Time |
|-|-|
| Paint every cell of an 8,000 x 8,000 picture, or restore half of them through a mask | 0.1 s |
| Fill 65,000 x 65,000 cells | 0.2 s |
| A stroke of 50 dabs, each 16 x 16 | 50 µs |
| Restore a dab of 32 x 32 from 2,600 steps ago | 20 µs |

## What's proved

These are proved for grids of u32, for calls that return. Brushes and masks can be any table of answers.

- After any strokes and resizes, undoing them all gives back the bounds and every cell exactly, unless the budget has dropped one of them (proved.stet). Redo takes back an undo exactly.
- A restore changes nothing outside its area and its mask, and is undone like any other edit. One that's refused changes nothing.
- A finished stroke keeps no tile whose cells it left as they were.
- The sizes recorded for the steps add up to no more than the budget. Steps are dropped for it oldest first, and no more of them than it takes. Undone steps go last, from the far end. That those sizes match real memory is only tested and measured.
- Every cell that a call changes is in an area that it returns.

## What's only tested

tests/model.tests compares the grid with a plain model that keeps a whole picture for each step. That covers the rest: that edits and resizes write the right values, that a restore finds the right version's cells and refuses a dropped one, that the reported areas are as small as can be, undo during an open stroke, and long mixtures of all the calls. Plain tests cover other cell types, and storing uniform tiles as one value. Indexes and sums that aren't proved are checked at run time.
