# tilegrid

Undo for very large grids of any cell type, for painting programs and map editors written in Stet.

A grid is divided into tiles of 64 x 64 cells. A stroke saves a tile only when it first changes it, a uniform tile is stored as one value, and background takes no memory. You can undo strokes and resizes, or brush an earlier version back through a mask. The oldest steps are dropped to stay within a memory budget, but a version that you pin stays until you unpin it.

**The budget and the times hold for native and Wasm builds, so a web page should keep its grid in Wasm.** Copy [the example page](#in-a-web-page), which does. A page is JavaScript by default, where only the browser knows what a cell takes. With records as cells, the history there takes many times its budget, though `history_bytes` never says so, until the page dies and loses the picture. Setting cells one at a time takes minutes too.

Add it to your project with `stet add PATH/TO/THIS/FOLDER local/tilegrid`, and write `may use Random` below its entry in your package.stet. It draws a random tag for each version, so that it can refuse another grid's.

```stet
import local/tilegrid { Area, Grid }

fn main() {
  var canvas = Grid<u32>.new(Area(0, 0, 100_000, 100_000), 0xffffff, budget: 256 << 20)

  // All the edits up to end_stroke are one step.
  canvas.fill(Area(10, 10, 200, 100), 0xff0000)
  canvas.set(5, 5, 0xff0000)
  red = canvas.end_stroke()

  canvas.paint(Area(0, 0, 300, 300), (_x, _y, color) => color ^ 0xffffff)
  canvas.end_stroke()

  // Brush the earlier version back, on one side of a diagonal. Each edit says what to redraw.
  changes = canvas.restore_through(red, Area(0, 0, 50, 50), (x, y) => x < y)
  canvas.end_stroke()
  for area in changes { Console.print("redraw {area.width()} x {area.height()}") }  // 49 x 49

  canvas.resize(Area(0, 0, 8, 8))
  canvas.undo()
  Console.print((canvas.get(20, 30) else panic("the crop was undone")).hex(6))  // ff0000
}
```

A pin keeps a version whatever happens to its steps, as a panel of snapshots needs:

```stet
import local/tilegrid { Area, Grid }

fn main() {
  var photo = Grid<u32>.new(Area(0, 0, 1024, 1024), 0, budget: 1 << 20)
  photo.paint(photo.bounds(), (x, y, _) => u32(x + y))
  opened = photo.end_stroke()
  photo.pin(opened)

  // This step is over the budget, so it can't be undone.
  photo.resize(Area(0, 0, 100, 100))

  // Look at each snapshot, as you would to draw its thumbnail.
  for snapshot in photo.pins() {
    bounds = photo.bounds_of(snapshot)
    var brightest: u32 = 0
    photo.each_from(snapshot, bounds, (_, _, color) => brightest = max(brightest, color))
    Console.print("{bounds.width()} wide, up to {brightest}")  // 1024 wide, up to 2046
  }

  Console.print("{photo.pin_bytes() >> 20} MiB")  // 4 MiB
  photo.revert(opened)
  photo.unpin(opened)
}
```

demo/main.stet shows a map editor's session. Build it with `stet build demo/main.stet -o tmp/demo`, and run `tmp/demo`.

## In a web page

page/ is a small painting page. Copy that folder, and in the copy run `stet add PATH/TO/THIS/FOLDER local/tilegrid`, write `may use Random` below the new entry in package.stet, and try it with `stet test` or `stet run --watch`. As you change it, keep these:

- **Every call on the grid is in wasm/picture.stet,** which site/src/app.stet names in its `site.Config`. Without that line the page still works, but as JavaScript. The page holds a handle to the grid, and one to each version that it keeps. Arguments and results are copied, so pass many cells in one call where you can.
- **That module provides its own `Random`,** since Wasm is refused the browser's. The page draws a new seed for each picture, and two with the same seed would accept each other's versions. `stet release` lists the provider as a risk, but it only makes versions' tags, which aren't secrets.
- **That module is outside site/,** on the `shared` line of package.stet. Inside site/ it would be refused for the page's limits, which can't be checked in such a module. The page keeps its `may connect to self`, and Wasm can't use a port, so the module can't connect to anything.

## Calls

| Call | What it does |
|-|-|
| `Grid.new(bounds, background, budget)` | Makes a grid. `Area(x, y, width, height)` gives its bounds, and coordinates run from -2^61 to 2^61. |
| `get(x, y)`, `each(area, visit)`, `bounds()` | Read it. |
| `set(x, y, value)`, `fill(area, value)`, `paint(area, brush)` | Edit it, as part of the open stroke. |
| `restore(version, area)`, `restore_through(version, area, mask)` | Bring back a version's cells, as part of the open stroke. |
| `end_stroke()`, `cancel_stroke()` | Make one step of the open stroke and return the new version, or take the stroke back. |
| `resize(bounds)` | Moves any of the edges, as one step. Cells keep their coordinates, so growing to the left makes negative ones. New cells are background. |
| `revert(version)` | Ends an open stroke, and gives the grid a version's bounds and cells, as one step. It makes no step if they're the same already. |
| `undo()`, `redo()`, `undo_count()`, `redo_count()` | Move through the history. The first two return none if there's no step to take. |
| `join_steps()` | Makes one step of the two newest steps to undo, such as a resize and the stroke that fills its new strips, and returns whether it did. The version between them leaves `versions()`. It can't be taken back, and leaves the cells, an open stroke and the steps to redo alone. |
| `version()`, `versions()` | Return the current version, and all that undo and redo reach. |
| `pin(version)`, `unpin(version)`, `pins()` | Keep a version outside the budget, let it go, and list the pins in the order in which their versions were made. `unpin` returns whether there was a pin. |
| `bounds_of(version)`, `get_from(version, x, y)`, `each_from(version, area, visit)` | Read a version, by its own bounds and without an open stroke. `get_from` returns none for a cell that's out of those bounds. |
| `history_bytes()`, `budget()`, `set_budget(bytes)` | Report and limit the history's memory. |
| `pin_bytes()` | Reports the memory that the pins add to the cells and the history. |

A version is *retained* if it's in `versions()` or is pinned. Each call that takes a version, apart from `unpin`, fails with `NotRetained` for any other, including another grid's.

A call that changes cells returns the areas to redraw: for each tile, the smallest one around its changed cells, and for a resize or a revert, the strips that were cut off or added. They come in no set order. `set` just returns whether its cell changed. A brush takes a cell's x, y and value, and returns its new value. A mask takes x and y, returns whether to restore that cell, and can't have effects.

## Cell types

Numbers, Bools, Chars, Texts, Durations, Moments and MonotonicTimes work as they are, and so do variants, `data` records, tuples, optionals, arrays, Lists, Maps and Sets of them, including types that hold their own kind. Floats are compared by their bits, so -0.0 and NaN come back exactly. For a record with private fields, import `Cell` and write `Pixel is Cell { may read }`. For anything else, wrap it in a type of your own, and give that the members of `Cell` in cells.stet.

A Map or a Set keeps room for all the entries that it has had. The grid frees that as it stores a cell, but it can't reach into a private field, or a refined or distinct type. If one of those holds a Map or a Set, import `Trimmable` and write `Chest is Trimmable { may read, edit }`, or give the type its own `trim_room`. Otherwise that room isn't counted.

If many cells have the same large value, put its index in the cell, and not a `Frozen` of it. A `Frozen` is counted for each cell that shares it, so a tile whose cells all share a sprite of 16 KB counts as 67 MB. Spare room inside one isn't counted or freed, so a `Frozen` of a Text that was cut short can go far over the budget.

## Memory and time

The budget covers what the history adds to the newest version's cells, so undo and redo drop no step, unless they end an open stroke that needs the room. What's kept for redo counts as those cells, so a large picture that was painted and then undone is kept even on a small budget. The budget doesn't limit an open stroke, which is counted when it ends. A step that's larger than the whole budget is dropped as it ends, with all before it. A tile that a restore brings back whole is shared with the version that it came from, so it's counted once, and not at all while the newest version has it.

When you lower the budget, as many steps to redo are kept as would fit by themselves, and then as many of the newest steps to undo as fit beside them.

A joined step is counted in place of its two, and stores no copy of a tile that the second put back as it was, unless it's on the grid's edge and differs in cells that are out of bounds. But memory comes in rounded sizes, so joining steps of many tiles can add a little, and the oldest steps are then dropped as usual. If the joined step itself would have to go, `join_steps` returns false and changes nothing. A large step that small ones are joined to keeps room for a few more tiles, which isn't counted. That's up to 3% of its table of tiles, or one of the allocator's sizes if it has just shrunk past one. A copy of the grid loses that room, so joining to that step in the copy can double its table, until the step outgrows the room or is dropped.

Pins are outside the budget, and don't change which steps are kept. A pin holds no tiles while the steps still lead to its version. As those go, it takes the tiles that they changed, each once and at about 160 bytes beside its cells. A tile that several pins share is counted once, and its cells aren't counted while the grid or a step has them. But a uniform tile is just a value, so a restore or a revert copies it, as does a join for a pin between its steps, and the pin goes on counting its own. That one is freed some time after the step that brought it back has been dropped, unless a later pin has another tile in that place.

Sizes are estimated from the cell type, including what each cell owns. In test/memory.stet and test/cell_memory.sh the heap is at most about 5% over the count. The worst that was seen is 11%, when large steps slowly pushed out very many small ones and left the allocator's pages partly empty. A block over 1 MiB, such as a large step's table of tiles, is counted by the pages that it uses, and the heap may reserve up to a quarter more for it. Steps that save just a few uniform tiles, and a cell's small Map or Set, are counted at up to three times their size, and a pin's uniform tiles at up to twice.

An open stroke keeps the tiles that it has changed as they were before it. As for the new tiles, one that small edits have left in one color may keep all its cells for a while. If at most n of them have held differing cells at any one time, at most 2n + 64 have all their cells, at 16 KiB each for u32, and the rest are one value each. So filling 16,000 x 16,000 cells a row at a time has at most 564 full tiles, or 9 MiB. Expanding a tile and making it one value again takes a few microseconds, which shows if a stroke keeps flipping cells back and forth in more than 64 flat tiles.

Each tile that isn't background takes memory, so a grid can have any size, but a fill with another color takes about 60 bytes for each tile that it covers, and as much again in the history. test/large.stet and test/optimized/times.stet gave these times on one core, with u32 cells:

| Work | Time |
|-|-|
| Paint every cell of an 8,000 x 8,000 picture, or restore half of them through a mask | 0.1 s |
| Fill 65,000 x 65,000 cells | 0.2 s |
| A stroke of 50 dabs, each 16 x 16 | 50 µs |
| Restore a dab of 32 x 32 from 2,600 steps ago | 20 µs |
| Visit every cell of a pinned 6,000 x 6,000 picture, or revert to it | 0.1 s |
| Unpin one of 1,000 pins that differ in all of 2,048 x 2,048 cells | 3 ms |
| Unpin all of those, in any order | 1.5 s |
| Join two steps that each changed every cell of an 8,000 x 8,000 picture | 50 ms |
| Join 40,000 steps that each filled another tile, as they're made or afterward | 30 ms |
| Join a dab to a step of 100,000 tiles, whichever came first | 2 µs on average |

A restore, a revert or a look at a version may have to go through every step since it, which takes about 5 ms for 120,000 of them. So `each_from` is much faster than a `get_from` for each cell. A join takes time in proportion to the smaller of its steps, on average, at up to 0.2 s for a million uniform tiles. Now and then one has to make more room in the larger step, which takes about 50 ms for a million. A pin between the two adds a pass over the newer step, and steps to redo add about 5 µs for each thousand. `unpin` and `pin_bytes` go through all the tiles that the pins hold, at up to 30 ms for a million. If 1,000 pins all differ in one tile, a stroke there or an `unpin` takes a few microseconds more.

## What's proved

These rules are proved for grids of u32, and for brushes and masks whose answers depend only on their arguments. It isn't proved that a call never panics, or how long it takes, and the proofs assume that adding up a step's size doesn't overflow. "Between strokes" means that no stroke is open.

Edits:
- A new grid is all background. `set`, `fill` and `paint` give each cell in their area its new value, and change no other. A resize keeps the cells that are still in bounds, and makes new ones background.
- Every cell that a call changes is in an area that it returns.
- `end_stroke` makes a step exactly when a cell differs, and saves no tile whose cells are as they were. Apart from an open stroke, a tile whose cells are all the same is stored as one value.

Undo and redo:
- Undoing any run of strokes, resizes and reverts gives back the bounds and every cell exactly, unless the history runs out of steps first. So does any other mixture of calls that leads back to a version.
- Redo takes back an undo exactly, if that undo was made between strokes.
- Undo takes back an open stroke, whatever the budget. That redo then brings it back is only tested, and it can't if the stroke is larger than the whole budget.

Versions and pins, whatever calls have been made since the version:
- A restore gives each cell in its area and its mask the value that it had in that version. It changes no other cell, nor one that the version didn't have, and is undone like any other edit.
- A revert gives the grid that version's bounds and every cell. Between strokes, it makes a step exactly when those differ. If its step is kept, undo gives back the bounds and every cell, including an open stroke's.
- `bounds_of` and `get_from` give the bounds and cells that the version had.
- Those calls and `pin` are refused exactly when the version is in neither `versions()` nor `pins()`. A restore or a revert that's refused changes nothing.
- A version stays pinned, and so stays exact, until you unpin it. `pin` and `unpin` leave the other pins, the cells, an open stroke, the steps and `history_bytes` as they were.
- `unpin` drops each tile that the pins held only for that version, and no other. That `pin_bytes` and the heap follow is only tested.

Joins:
- Between strokes, if the joined step is kept, one undo gives the bounds and every cell that two would have, and one redo brings them all back.
- A join leaves the cells, an open stroke, the current version, the steps to redo and the pinned versions as they were. The only versions that leave `versions()` are the one between its steps, and the oldest that no longer fit.
- The joined step is counted in place of its two, at the size of the tiles that it saves, however many joins came before. It saves no tile that the second step put back as it was, including any cells out of bounds.
- With fewer than two steps to undo, a join is refused. With two or more, it goes ahead if the budget has room to spare for the joined step, and that step is kept if it fits beside the steps to redo. What happens in a fuller history, as is usual in a long session, is only tested. A refusal changes nothing.

The budget, whatever is pinned. These go by the package's own estimate of each step's size, and it's only tested that the estimate follows real memory:
- `history_bytes` is never over the budget. It's the sum of the steps' sizes, less the repeats of each tile that's shared.
- `end_stroke` and `set_budget` drop steps to undo oldest first, and the last to go wouldn't fit beside those that are kept. So does a resize between strokes. Which steps a revert drops is only tested, even whether it keeps its own.
- A stroke or a resize that makes a step replaces those that were undone. `set_budget` drops undone steps from the far end, and only those that wouldn't fit even if there were none to undo.
- Edits drop no step, and nor do undo and redo between strokes.

The claims for single calls are in tilegrid.stet, and those about several calls are in proved.stet.

## What's only tested

- **That the recorded sizes are real memory,** and that tiles which are counted as shared really are. test/memory.stet and test/cell_memory.sh compare `history_bytes` with the heap, the first with `pin_bytes` too, and fail if the heap has grown by a tenth of the budget more. That also covers giving back the memory of tiles that have gone. Generated tests recount the history's and the pins' shared tiles from scratch. Nothing about `pin_bytes` is proved.
- **The example page.** test/page.py copies it and runs its tests, which include refusing another picture's version, and checks that its limits still refuse another site. It fails if 20,000 dabs on a budget of 256 MiB take 400 MiB, or if setting 1,024 x 1,024 cells one at a time takes 3 s. That's in Stet's simulated browser, which runs the page's real JavaScript and Wasm. It hasn't been tried in a real one.
- **The times of joins and unpins.** test/optimized/times.stet joins small strokes of each kind to a large step, either way round, and unpins 1,000 pins of each arrangement in three orders. It fails if they take time with the square of their number.
- **That a join never loses its own step,** and in a history that's nearly full, is refused only if it would.
- **That an edit of a whole tile stores it as one value at once,** if it leaves the cells all the same, while the stroke is still open.
- **The bound on an open stroke's tiles.** A generated test counts them after each kind of edit, in drawn orders, and another checks that areas and sizes don't depend on when tiles become one value. test/optimized/peak.stet covers large grids by rows, columns and single cells, and fails if the whole program reaches 64 MiB.
- **That another grid's version is refused.** It isn't retained unless its random tag matches, which has a chance of 1 in 2^63.
- **Other cell types,** including when two of their values count as the same. test/importer.sh also builds and proves a new program with a type of its own, and test/cell_times.sh fails if a cell that can hold its own kind takes over twice as long as its like that can't.
- **The rest of the calls' behavior.** tests/model.tests compares the grid with a plain model that keeps a whole picture for each step, where tiles meet and over a whole tile. That covers `each` and `each_from`, the order of `pins()`, that the reported areas are as small as can be, what an open stroke does to redo, and which steps are dropped by a revert, or when a resize, an undo or a redo ends a stroke. Plain tests check that a revert stores no tile that it leaves as it was.

Indexes and sums that aren't proved are checked at run time, as are the `panic` in canvas.stet and the one in history.stet.
