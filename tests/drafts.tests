// Checks that no answer depends on when an open stroke's tiles become one value.

import ../tilegrid { Area, Grid }
import ./helpers { Edit, everywhere, make_edit, plenty }

// Expands enough flat tiles below the first row that every draft is looked at.
fn crowd(edit grid: Grid<u32>) {
  for row in 1..=70 {
    grid.set(0, 64 * row, 1)
    grid.set(0, 64 * row, 0)
  }
}

// The first tile only has two rows in bounds.
const crowded_bounds = Area(0, 62, 64, 71 * 64)

type TileEdit = top(Edit) | bottom(Edit) | both(Edit) | whole(Edit) | end_stroke
type TileEdits = List<TileEdit> where it.size <= 8

// Returns the areas that are reported and the history's sizes, as the tile is edited and uncovered.
fn edit_edge_tile(edits: TileEdits, is_crowded: Bool) -> (List<Area>, List<Int>) {
  var grid = Grid<u32>.new(crowded_bounds, 0, plenty), areas = List<Area>(), sizes = List<Int>()
  grid.set(0, 62, 1)
  earlier = grid.end_stroke()
  (top, bottom) = (Area(0, 62, 64, 1), Area(0, 63, 64, 1))
  for tile_edit in edits {
    match tile_edit {
      :top(change) => areas += make_edit(edit grid, change, top, earlier)
      :bottom(change) => areas += make_edit(edit grid, change, bottom, earlier)
      :both(change) => for row in [top, bottom] {
        areas += make_edit(edit grid, change, row, earlier)
      }
      :whole(change) => areas += make_edit(edit grid, change, Area(0, 62, 64, 2), earlier)
      :end_stroke => grid.end_stroke()
    }

    if is_crowded { crowd(edit grid) }
    sizes.push(grid.history_bytes())
  }

  areas += grid.resize(everywhere)
  sizes.push(grid.history_bytes())
  (areas, sizes)
}

test "a tile on the edge that's compacted and expanded again makes steps of the same sizes" {
  edits: TileEdits = [:both(:fill(1)), :top(:fill(2))]
  expect edit_edge_tile(edits, true) == edit_edge_tile(edits, false)
}

test "areas and sizes don't depend on when an open stroke's tiles are compacted" (
  edits: TileEdits,
) {
  expect edit_edge_tile(edits, true) == edit_edge_tile(edits, false)
}
