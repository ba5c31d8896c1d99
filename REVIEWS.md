# Reviews

## 2027-01-07, at 0405260

### What I tried
All of it was from a separate program that adds the package as README.md says, built with `stet build`.

- 7,500 random sessions of 300 calls each, against a plain model of my own. They used grids of up to 3 x 3 tiles, at the origin and at both ends of the coordinates, with u32, float and Text cells. They mixed every kind of edit with resizes, reverts, pins, copies, tight budgets and 44,000 joins. Cells, bounds, versions, refusals and reported areas all agreed, and nothing panicked.
- `history_bytes` against the heap, for 35 kinds of cell. The heap was at most 9% over the count.
- The same work with one thing changed, to compare times: the cell type, the distance between tiles, and the number of joins or pins.
- Both examples in README.md, which print what they say.

I found no wrong cell or area, and one bug of speed.

### Bug: ending a stroke or joining is 100 times slower if a cell can hold cells of its own type
**Input.** A map whose spots can have others stacked below them:

```stet
data Point { x: i32, y: i32 }
data Look { sprite: u16, tint: (u8, u8, u8), offset: Point }
data Stats { hp: u16, attack: u16, defense: u16, speed: u16 }
type Item = coin(Int) | weapon(Stats, Look) | armor(Stats, Look) | potion(Stats)
data Spot { look: Look, item: Item?, below: List<Spot> }

fn spot(n: Int) -> Spot {
  look = Look { sprite: u16.wrap(n), tint: (0, 0, 0), offset: Point { x: 0, y: 0 } }
  Spot { look, item: none, below: [] }
}

fn main() {
  var grid = Grid(Area(0, 0, 4000, 4000), spot(0), 1 << 33)
  for pass in 0..2 {
    grid.paint(grid.bounds(), (x, y, _) => spot(x + y + pass))
    grid.end_stroke()
  }

  for n in 0..10 {
    grid.set(n, 0, spot(n + 50))
    grid.end_stroke()
    grid.join_steps()
  }
}
```

**The right answer.** It should take about as long as with `below: List<Look>`. Every list is empty, so the cells hold just the same, and README.md says that records and Lists work as they are.

**What it did.** The program took 187 s, and 4 s with `List<Look>`. In another run, on a busier machine, the calls took:

| | `below: List<Look>` | `below: List<Spot>` |
|-|-|-|
| Each `paint` | 1.3 s | 1.5 s |
| The first `end_stroke` | 0.2 s | 19 s |
| The second | 0.4 s | 38 s |
| Ten dabs, each joined | 1.6 s | 192 s |

On 1,024 x 1,024 cells, a similar record took 2.5 s to end a stroke and 1 s for each join. A variant of six cases that holds itself was about 10 times slower than one that doesn't. A record as small as `{ id: u32, below: List<Tiny> }` was hardly slower.

### For the owner to decide
README.md or NOTES.md allows each of these, but they could hurt a user.

1. **Joining many steps takes time with the square of their number.** On 65,000 x 65,000 u32 cells, make steps that each fill another tile, and then run `while grid.join_steps() {}`. That took 1.7 s for 10,000 steps, 34 s for 40,000 and 311 s for 100,000.
2. **Clearing a long panel of snapshots takes minutes.** On 2,048 x 2,048 u32 cells with a budget of 1 MiB, fill the grid with 1,000 colors in turn, and pin each version. The pins take only 34 MB, but unpinning the oldest took 0.6 s, and unpinning them all, oldest first, took 177 s. With 250 pins it took 3 s. README.md's half a millisecond is for each tile in which they differ.
3. **Undo or redo can cost the older steps, if a stroke is open.** With a budget of 1 MiB, paint 1,024 x 1,024 u32 cells with x + y, and make 50 dabs, so that there are 51 steps to undo. Fill 640 x 384 cells, leave the stroke open, and undo. Only 2 steps to undo are left, where `cancel_stroke` drops none. If the open stroke fills the whole grid, `redo` returns none and leaves no step to undo.
4. **The order of a record's fields changes how many steps are kept.** With a budget of 50 MB, `{ is_wet: Bool, height: F64, is_solid: Bool }` kept 505 dabs, and the same fields with `height` first kept 755, though a step took about the same heap in both. Other types were counted at twice their size, such as an optional `Box`. README.md names only small steps, Maps, Sets and `Frozen` values as counted too high.
5. **A join can say no with two steps to undo.** This is the open question in NOTES.md. On 65,536 x 128 u32 cells, fill the top half, dab (0, 64), and set the budget to `history_bytes()`. The join is refused, and nothing is lost.

I also saw two limits that the owner has already settled, and they're as described. A crop that's over the budget leaves nothing to undo, and so does a dab among cells that share a `Frozen` of 16 KB, with a budget of 50 MB.

## 2027-01-07, at 8c9c869

A second review of the same code, which looks where the first didn't. The first one's bug is still open.

### What I tried
Apart from the package's own tests, all of it was from separate programs that add the package.

- 10,700 random sessions of 200 calls each, against a plain model of my own, with optional cells. The grids had up to 376 tiles, so that an open stroke passes the 64 full tiles at which it starts making them one value again. They were 12,000 x 6, 6 x 12,000 and 830 x 830 at their largest. Cells, versions, pins, refusals and reported areas all agreed, the bytes went back to 0 with the last step or pin, and nothing panicked.
- Undo and `get_from` for 26 kinds of cell, including nested optionals, generic types inside themselves, records with a `where`, a variant of 300 cases and a `Cell` written by hand. All came back exactly.
- The counted bytes against memory, for those kinds, for cells of up to 1,800 bytes, and for cells that own up to 4 MB.
- Growing a grid by one row 100,000 times, which took 13 s against 9 s at a fixed size, and `stet release` of an importer.
- The other targets. The package's tests pass with `--js` and `--wasm`, and a page from `stet new DIR web` builds with a grid in it.

I found no wrong cell or area, and no bug in a native or a Wasm build. There are two in a JavaScript build, which is what a Stet page is by default. SPEC.md, README.md and NOTES.md don't rule that target out. I saw both with `stet run src/main.stet --js`, and didn't try a browser. Both programs begin:

```stet
import local/tilegrid { Area, Grid }

data Rgba { r: u8, g: u8, b: u8, a: u8 }

fn color(n: Int) -> Rgba { Rgba { r: u8.wrap(n), g: u8.wrap(n >> 8), b: 0, a: 255 } }
```

### Bug 1: in JavaScript, a history of records takes many times its budget, and the program dies
**Input.**

```stet
fn main() {
  var grid = Grid(Area(0, 0, 1024, 1024), color(0), 256 << 20)
  for n in 1..=20_000 {
    grid.set(n % 1024, n / 1024, color(n))
    grid.end_stroke()
  }
}
```

**The right answer.** It should finish in about 256 MiB, by dropping the oldest steps. That's what SPEC.md and rule 5 in NOTES.md say, and README.md says that `data` records work as they are.

**What it did.** It died with "JavaScript heap out of memory", so an editor would lose the picture. `history_bytes()` never said more than 256 MiB.

| Build | Cell | Budget | Peak resident memory | End |
|-|-|-|-|-|
| Native | Rgba | 256 MiB | 255 MiB | finished |
| Wasm | Rgba | 256 MiB | 345 MiB | finished |
| JavaScript | u32 | 256 MiB | 409 MiB | finished |
| JavaScript | Rgba | 64 MiB | 2.6 GiB | finished |
| JavaScript | Rgba | 256 MiB | 4.1 GiB | died, after more than 16,000 dabs |

A few large steps go the same way. Painting every cell of 2,048 x 2,048 fourteen times took 4 GiB, with 211 MiB counted. I stopped that run at 200 s, where Wasm made twenty such steps in 6 s.

### Bug 2: in JavaScript, setting a picture's records one at a time takes minutes
**Input.** A flood fill or a file's decoder would do the same.

```stet
fn main() {
  var grid = Grid(Area(0, 0, 1024, 1024), color(0), 256 << 20)
  grid.paint(grid.bounds(), (x, y, _) => color(x + y + 1))
  grid.end_stroke()
  for y in 0..1024 {
    for x in 0..1024 { grid.set(x, y, color(x + y)) }
  }
}
```

**The right answer.** The loop should take a few seconds at most. It's one stroke, which has to save each of its 256 tiles only once.

**What it did.** The loop took 111 s. In the same JavaScript run, the `paint` of those cells took 2 s, the same loop over a plain List took 0.3 s, and over a grid of u32, 5 s. It took 0.03 s natively, and 0.3 s as Wasm.

### For the owner to decide
1. **Is JavaScript a target?** If it isn't, README.md should say so, and the two bugs go away. A page can run a module as Wasm (`stet doc BROWSER`).
2. **A thin grid takes up to 64 times its cells' memory.** Painting 4,000,000 x 1 cells of u32 with x took 989 MiB, for 15 MiB of cells. It follows from tiles of 64 x 64, but README.md says that a grid can have any size, and doesn't warn of it.
3. **A brush can't read other cells of its own grid,** as a blur or a smudge has to. The compiler refuses it, and suggests a copy, which copies the list of steps too. With 10,000 steps, 1,000 such dabs of 16 x 16 took 0.7 s, against under 1 ms for plain ones. Reading the area first with `each` avoids that, but README.md doesn't say so.
4. **The heap can be 24% over the count, where README.md's worst is 11%.** That's for blocks of some sizes over 1 MiB, such as tiles of `[Int; 66]`, or a cell's List of 2,160,000 bytes, with a budget of 400 MB. Resident memory was within 4% of the count in those runs, so it only matters under a limit that goes by the heap.
