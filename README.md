# tilegrid

tilegrid gives undo to very large grids of any cell type. It's for painting programs and map editors written in Stet, which can't copy the whole canvas for every stroke.

It divides a grid into tiles of 64 x 64 cells, and saves a tile only when a stroke first changes it. A tile of one color is stored as one value, and background takes no memory. You can undo strokes and resizes, or brush an earlier version back through a mask. The oldest steps are dropped to stay within a memory budget that you choose.

**A web page should keep its grid in Wasm, because the budget and the times hold only for native and Wasm builds.** A page is JavaScript by default. There, a history of records can take many times its budget without reporting it, until the page dies and loses the picture. Setting cells one at a time can take minutes too. [The example page](#in-a-web-page) shows what to do.

## A first program

Add the package to your project with `stet add PATH/TO/THIS/FOLDER local/tilegrid`. Then write `may use Random` below its entry in your package.stet, since a grid tags each version at random to tell it from another grid's.

```stet
import local/tilegrid { Area, Grid }

fn show(canvas: Grid<u32>, x: Int, y: Int) {
  color = canvas.get(x, y) else panic("it's in bounds")
  Console.print("({x}, {y}) is {color.hex(6)}")
}

fn main() {
  var canvas = Grid<u32>.new(Area(0, 0, 100_000, 100_000), 0xffffff, budget: 256 << 20)

  // All the edits up to end_stroke are one step.
  canvas.fill(Area(10, 10, 200, 100), 0xff0000)
  canvas.set(5, 5, 0xff0000)
  red = canvas.end_stroke()

  canvas.paint(Area(0, 0, 300, 300), (_x, _y, color) => color ^ 0xffffff)
  canvas.end_stroke()

  // Brush the red version back on one side of a diagonal.
  changes = canvas.restore_through(red, Area(0, 0, 50, 50), (x, y) => x < y)
  canvas.end_stroke()
  for area in changes { Console.print("redraw {area.width()} x {area.height()}") }
  show(canvas, 20, 30)

  canvas.undo()
  show(canvas, 20, 30)
}
```

It prints:

```text
redraw 49 x 49
(20, 30) is ff0000
(20, 30) is 00ffff
```

Your edits gather in an *open stroke*. `end_stroke` makes them one *step* to undo, and returns a *version*, which names the picture at that moment. A new step replaces any that were undone.

A call that changes cells returns the areas to redraw, in no set order. You get the smallest area around each tile's changed cells, and any strips that a resize or a revert cut off or added.

You can use a version for as long as it's *retained*, which means that undo or redo can reach it, or that you have pinned it. A call that takes a version fails with `NotRetained` for any other, including another grid's. The exception is `unpin`, which returns false.

demo/main.stet shows a longer session in a map editor. Build it with `stet build demo/main.stet -o tmp/demo`, and run `tmp/demo`.

## Keeping a snapshot

A pin keeps a version until you unpin it, whatever happens to its steps. Pins are outside the budget, and don't change which steps are kept.

```stet
import local/tilegrid { Area, Grid }

fn main() {
  var photo = Grid<u32>.new(Area(0, 0, 1024, 1024), 0, budget: 1 << 20)
  photo.paint(photo.bounds(), (x, y, _) => u32(x + y))
  opened = photo.end_stroke()
  photo.pin(opened)

  // This step is over the budget, so it can't be undone.
  photo.resize(Area(0, 0, 100, 100))
  Console.print("{photo.undo_count()} steps to undo, and {photo.pin_bytes() >> 20} MiB pinned")

  photo.revert(opened)
  photo.unpin(opened)
  Console.print("{photo.bounds().width()} cells wide again")
}
```

It prints:

```text
0 steps to undo, and 4 MiB pinned
1024 cells wide again
```

## Calls

| Call | What it does |
|-|-|
| `Grid.new(bounds, background, budget)` | Makes a grid. `Area(x, y, width, height)` gives its bounds, and coordinates run from -2^61 to 2^61. |
| `get(x, y)`, `each(area, visit)`, `bounds()` | Read the grid. `get` returns none for a cell that's out of bounds. |
| `set(x, y, value)`, `fill(area, value)`, `paint(area, brush)` | Edit cells in the open stroke. `set` just returns whether its cell changed. A brush takes a cell's x, y and value, and returns its new value. |
| `restore(version, area)`, `restore_through(version, area, mask)` | Bring back a version's cells in the open stroke. A mask takes x and y, returns whether to restore that cell, and can't have effects. |
| `end_stroke()`, `cancel_stroke()` | Make one step of the open stroke, or take it back. |
| `resize(bounds)` | Moves any of the edges, as one step. Cells keep their coordinates, and new ones are background. |
| `revert(version)` | Ends an open stroke, and gives the grid a version's bounds and cells, as one step. |
| `undo()`, `redo()`, `undo_count()`, `redo_count()` | Move through the steps, or count them. The first two return none if there's no step to take. |
| `join_steps()` | Makes one step of the two newest to undo, and returns whether it did. It can't be taken back, and the version between them leaves `versions()`. |
| `version()`, `versions()` | Return the current version, and all that undo and redo reach. |
| `pin(version)`, `unpin(version)`, `pins()` | Keep a version, let it go, and list the pins with the oldest version first. `unpin` returns whether there was a pin. |
| `bounds_of(version)`, `get_from(version, x, y)`, `each_from(version, area, visit)` | Read a version in the same way, by its own bounds and without an open stroke. |
| `budget()`, `set_budget(bytes)` | Read and change the budget. That leaves the cells, an open stroke and the current version alone. |
| `history_bytes()`, `pin_bytes()` | Report the memory that the history adds to the cells, and that the pins add to both. |

## Cell types

A cell can be a number, a Bool, a Char, a Text, a Duration, a Moment or a MonotonicTime. It can also be a variant, a `data` record, a tuple, an optional, an array, a List, a Map or a Set of those, and it can hold its own kind. Floats are compared by their bits, so -0.0 and NaN come back exactly.

For a record with private fields, import `Cell` and write `Pixel is Cell { may read }`. For anything else, wrap it in a type of your own, and give that the members of `Cell` in cells.stet.

## Limits

- A step that's larger than the whole budget is dropped as it ends, along with all the steps before it.
- A brush can't read its own grid. A blur should first read the area into a List with `each`, and have its brush read that.
- A tile with differing cells takes the memory of 64 x 64 cells, however few are in bounds. So a grid that's one cell high can take 64 times its own cells' memory.
- A record is counted with its padding, even where an optimized build packs it. Putting its largest fields first can keep more steps.

## In a web page

page/ is a small painting page. Copy that folder, add the package to the copy as above, and try it with `stet test` or `stet run --watch`. As you change it, keep these three things:

- **Every call on the grid is in wasm/picture.stet,** which site/src/app.stet names in its `site.Config`. Without that line, the grid runs as JavaScript. Arguments and results are copied, so pass many cells in one call where you can.
- **That module provides its own `Random`,** since Wasm can't use the browser's. Draw a new seed for each picture, or two could accept each other's versions. `stet release` lists the provider as a risk, but the tags that it makes aren't secrets.
- **That module is outside site/,** on the `shared` line of package.stet, since it can't be built under the page's limits. The page keeps its `may connect to self`, and the module can't connect to anything.

## What's proved

These rules are proved for grids of u32, and for brushes and masks whose answers depend only on their arguments. The proofs don't show that a call never panics, or how long it takes, and they assume that adding up a step's size doesn't overflow. "Between strokes" means that no stroke is open.

Edits:
- A new grid is all background. `set`, `fill` and `paint` give each cell in their area its new value, and change no other. A resize keeps the cells that are still in bounds, and makes new ones background.
- Every cell that a call changes is in an area that it returns.
- `end_stroke` makes a step exactly when a cell differs, and saves no tile whose cells are as they were. Apart from an open stroke, a tile whose cells are all the same is stored as one value.

Undo and redo:
- Undoing any run of strokes, resizes and reverts gives back the bounds and every cell, unless the history runs out of steps first. So does any other mixture of calls that leads back to a version.
- Redo exactly takes back an undo that was made between strokes.
- Undo takes back an open stroke, whatever the budget.

Versions and pins, whatever calls have been made since the version:
- A restore gives each cell in its area and its mask the value that it had in that version. It changes no other cell, nor one that the version didn't have, and is undone like any other edit.
- A revert gives the grid that version's bounds and cells. Between strokes, it makes a step exactly when those differ. If its step is kept, undo gives back the bounds and every cell, including an open stroke's.
- `bounds_of` and `get_from` give the bounds and cells that the version had.
- Those calls and `pin` are refused exactly when the version isn't retained. A restore or a revert that's refused changes nothing.
- A version stays pinned until you unpin it. `pin` and `unpin` leave the other pins, the cells, an open stroke, the steps and `history_bytes` as they were.
- `unpin` drops each tile that the pins held only for that version, and no other.

Joins:
- Between strokes, if the joined step is kept, one undo gives the bounds and cells that two would have, and one redo brings them all back.
- A join leaves the cells, an open stroke, the current version, the steps to redo and the pinned versions as they were. The only versions that leave `versions()` are the one between its steps, and the oldest that no longer fit.
- The joined step is counted in place of its two, at the size of the tiles that it saves. It saves no tile that the second step put back as it was, including any cells out of bounds.
- A join is refused with fewer than two steps to undo. Otherwise it goes ahead if the budget has room to spare for the joined step, and that step is kept if it fits beside the steps to redo. A refusal changes nothing.

The budget, going by the package's own estimate of each step's size:
- `history_bytes` is never over the budget. It's the sum of the steps' sizes, less the repeats of each tile that's shared.
- `end_stroke`, `set_budget` and a resize between strokes drop the oldest steps to undo first, and the last to go wouldn't fit beside those that are kept.
- A stroke or a resize that makes a step replaces those that were undone. `set_budget` drops undone steps from the far end, and only those that wouldn't fit even if there were none to undo.
- Edits drop no step, and nor do undo and redo between strokes.

## What's only tested

- **The sizes are real memory.** Tests compare `history_bytes` and `pin_bytes` with the heap, and fail if it grows by a tenth of the budget more. Others recount the shared tiles from scratch. Nothing about `pin_bytes` is proved.
- **A join never loses its own step.** In a history that's nearly full, as is usual in a long session, it's refused only if it would.
- **An open stroke takes little memory.** Tests check the bound that's given below, and that an edit which leaves a whole tile in one color stores it as one value at once.
- **Another grid's version is refused.** It would have to have the same random tag, which has a chance of 1 in 2^63.
- **Cell types other than u32 work,** including the rule for when two of their values are the same.
- **Joins, unpins and cells that hold their own kind are quick.** Tests of large jobs have limits on their times.
- **The example page works, and keeps to its budget.** It's tested in Stet's simulated browser, which runs its real JavaScript and Wasm. It hasn't been tried in a real one.
- **The calls agree with a plain model** that keeps a whole picture for each step. That covers `each` and `each_from`, the order of `pins()`, that the reported areas are as small as can be, and what an open stroke does to redo. It also covers which steps are dropped by a revert, or when a resize, an undo or a redo ends a stroke.
- **A revert stores no tile that it leaves as it was.**

Indexes and sums that aren't proved are checked at run time, as are the `panic` in canvas.stet and the one in history/pinning.stet.

## The fine points of memory

**The budget** covers what the history adds to the newest version's cells, even if that version has been undone. So undo and redo drop no step, unless they end an open stroke that needs the room. A tile that a restore brings back whole is counted once, and not at all while the newest version has it. When you lower the budget, the grid keeps as many steps to redo as would fit by themselves, and then as many of the newest steps to undo as fit beside them.

**A fill** with a color other than the background takes about 60 bytes for each tile, and as much again in the history.

**An open stroke** isn't counted until it ends. A tile that its small edits have left in one color may keep all its cells for a while. If at most n of its tiles have held differing cells at once, then at most 2n + 64 have all their cells, at 16 KiB each for u32. So filling 16,000 x 16,000 cells a row at a time needs at most 9 MiB of them.

**A joined step** can take a little more than its two did, because memory comes in rounded sizes. The oldest steps are then dropped as usual. If the joined step itself would have to go, `join_steps` returns false.

A large step that small ones are joined to keeps room for a few more tiles, which isn't counted. That's up to 3% of its table of tiles, or one of the allocator's sizes if it has just shrunk past one. A copy of the grid loses that room, so joining to that step in the copy can double its table, until the step outgrows the room or is dropped.

**A pin** holds no tiles while the steps still lead to its version. As those go, it takes the tiles that they changed, at about 160 bytes each beside their cells. A tile that several pins share is counted once, and its cells aren't counted while the grid or a step has them.

A tile of one color is copied and not shared by a restore, a revert, or a join for a pin between its steps. So a pin goes on counting its own copy of one that has come back to the grid. That's freed some time after the step that brought it back has been dropped, unless a later pin has another tile in that place.

**A Map or a Set in a cell** keeps room for all the entries that it has had. The grid frees that room, except inside a private field, or a refined or distinct type, where it goes uncounted. To have it freed there too, import `Trimmable` and write `Chest is Trimmable { may read, edit }`, or give the type its own `trim_room`.

**A `Frozen`** is counted for each cell that shares it, so a tile whose cells all share a sprite of 16 KB counts as 67 MB. Put an index in the cell instead. Spare room inside a `Frozen` isn't counted or freed, so one that holds a Text that was cut short can go far over the budget.

**Sizes are estimates.** In the tests, the heap is at most about 5% over the count, and the worst that has been seen is 11%. For a block over 1 MiB, the heap may reserve up to a quarter more than the pages that are used and counted. Some things are counted too high: very small steps and a cell's small Map or Set by up to three times, and a pin's tiles of one color by up to twice.

## Times

These are for an optimized build on one core, with u32 cells.

| Work | Time |
|-|-|
| Paint every cell of an 8,000 x 8,000 picture, or restore half of them through a mask | 0.1 s |
| Fill 65,000 x 65,000 cells | 0.2 s |
| Make a stroke of 50 dabs, each 16 x 16 | 50 µs |
| Restore a dab of 32 x 32 from 2,600 steps ago | 20 µs |
| Visit every cell of a pinned 6,000 x 6,000 picture, or revert to it | 0.1 s |
| Unpin one of 1,000 pins that differ in all of 2,048 x 2,048 cells | 3 ms |
| Join two steps that each changed every cell of an 8,000 x 8,000 picture | 50 ms |
| Join 40,000 steps that each filled another tile | 30 ms |

A look at a version may have to go through every step since it, so `each_from` is much faster than a `get_from` for each cell. `unpin` and `pin_bytes` go through all the tiles that the pins hold. On average, a join takes time in proportion to the smaller of its steps. A pin between the two adds a pass over the newer step, and steps to redo add about 5 µs for each thousand.

## Where the code and the tests are

| Place | What's there |
|-|-|
| tilegrid.stet | The calls above, each with its claims. proved.stet has the claims about several calls. |
| canvas.stet, tile.stet, drafts.stet | The cells as they are now, and the open stroke. |
| history.stet, history/ | The steps, with a file each for their sizes, the budget, joins, pinning and looking up a version. |
| blocks.stet, pins.stet, cells.stet | Which tiles are shared, the tiles that pins hold, and what a cell takes. |
| tests/ | Tests of the public calls, by subject. A .tests file beside a module looks inside that module. `stet test` runs both kinds. |
| test/ | Whole programs that check memory, times, importing the package and the example page. `stet test --scripts` runs them too, and looks for them only in a folder of this name. It lists the programs in its subfolders as not tested, but the scripts build and run those. |

Before a change lands, it has to pass `stet prove --thorough` and `stet test --thorough --scripts`.
