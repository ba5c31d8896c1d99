# Reviews

## 2027-01-07, at 0405260

### What I tried
All of it was from a separate program that adds the package as README.md says, built with `stet build`.

- 7,500 random sessions of 300 calls each, against a plain model of my own. They used grids of up to 3 x 3 tiles, at the origin and at both ends of the coordinates, with u32, float and Text cells. They mixed every kind of edit with resizes, reverts, pins, copies, tight budgets and 44,000 joins. Cells, bounds, versions, refusals and reported areas all agreed, and nothing panicked.
- `history_bytes` against the heap, for 35 kinds of cell. The heap was at most 9% over the count.
- The same work with one thing changed, to compare times: the cell type, the distance between tiles, and the number of joins or pins.
- Both examples in README.md, which print what they say.

I found no wrong cell or area, and one bug of speed.

### Bug: ending a stroke or joining is 100 times slower if a cell can hold cells of its own type
**Input.** A map whose spots can have others stacked below them:

```stet
data Point { x: i32, y: i32 }
data Look { sprite: u16, tint: (u8, u8, u8), offset: Point }
data Stats { hp: u16, attack: u16, defense: u16, speed: u16 }
type Item = coin(Int) | weapon(Stats, Look) | armor(Stats, Look) | potion(Stats)
data Spot { look: Look, item: Item?, below: List<Spot> }

fn spot(n: Int) -> Spot {
  look = Look { sprite: u16.wrap(n), tint: (0, 0, 0), offset: Point { x: 0, y: 0 } }
  Spot { look, item: none, below: [] }
}

fn main() {
  var grid = Grid(Area(0, 0, 4000, 4000), spot(0), 1 << 33)
  for pass in 0..2 {
    grid.paint(grid.bounds(), (x, y, _) => spot(x + y + pass))
    grid.end_stroke()
  }

  for n in 0..10 {
    grid.set(n, 0, spot(n + 50))
    grid.end_stroke()
    grid.join_steps()
  }
}
```

**The right answer.** It should take about as long as with `below: List<Look>`. Every list is empty, so the cells hold just the same, and README.md says that records and Lists work as they are.

**What it did.** The program took 187 s, and 4 s with `List<Look>`. In another run, on a busier machine, the calls took:

| | `below: List<Look>` | `below: List<Spot>` |
|-|-|-|
| Each `paint` | 1.3 s | 1.5 s |
| The first `end_stroke` | 0.2 s | 19 s |
| The second | 0.4 s | 38 s |
| Ten dabs, each joined | 1.6 s | 192 s |

On 1,024 x 1,024 cells, a similar record took 2.5 s to end a stroke and 1 s for each join. A variant of six cases that holds itself was about 10 times slower than one that doesn't. A record as small as `{ id: u32, below: List<Tiny> }` was hardly slower.

### For the owner to decide
README.md or NOTES.md allows each of these, but they could hurt a user.

1. **Joining many steps takes time with the square of their number.** On 65,000 x 65,000 u32 cells, make steps that each fill another tile, and then run `while grid.join_steps() {}`. That took 1.7 s for 10,000 steps, 34 s for 40,000 and 311 s for 100,000.
2. **Clearing a long panel of snapshots takes minutes.** On 2,048 x 2,048 u32 cells with a budget of 1 MiB, fill the grid with 1,000 colors in turn, and pin each version. The pins take only 34 MB, but unpinning the oldest took 0.6 s, and unpinning them all, oldest first, took 177 s. With 250 pins it took 3 s. README.md's half a millisecond is for each tile in which they differ.
3. **Undo or redo can cost the older steps, if a stroke is open.** With a budget of 1 MiB, paint 1,024 x 1,024 u32 cells with x + y, and make 50 dabs, so that there are 51 steps to undo. Fill 640 x 384 cells, leave the stroke open, and undo. Only 2 steps to undo are left, where `cancel_stroke` drops none. If the open stroke fills the whole grid, `redo` returns none and leaves no step to undo.
4. **The order of a record's fields changes how many steps are kept.** With a budget of 50 MB, `{ is_wet: Bool, height: F64, is_solid: Bool }` kept 505 dabs, and the same fields with `height` first kept 755, though a step took about the same heap in both. Other types were counted at twice their size, such as an optional `Box`. README.md names only small steps, Maps, Sets and `Frozen` values as counted too high.
5. **A join can say no with two steps to undo.** This is the open question in NOTES.md. On 65,536 x 128 u32 cells, fill the top half, dab (0, 64), and set the budget to `history_bytes()`. The join is refused, and nothing is lost.

I also saw two limits that the owner has already settled, and they're as described. A crop that's over the budget leaves nothing to undo, and so does a dab among cells that share a `Frozen` of 16 KB, with a budget of 50 MB.
