import ./tilegrid { Grid }

fn some_versions(count: Int) -> List<Version> {
  var grid = Grid<u32>.new(Area(0, 0, 1, 1), 0, 1 << 20)
  for color in 1..count {
    grid.set(0, 0, u32(color))
    grid.end_stroke()
  }

  grid.versions()
}

const version_count = 40

type Number = Int where 0 <= it < version_count
type Column = Int where 0 <= it < 2

// An inheritance gives a tile to a run of pins. Short ones leave many small ranges side by side.
type Change = inherit(Column, Number, Number) | inherit_each(Column, List<Number>) | unpin(Number)

fn key_in(column: Int) -> TileKey { TileKey.at(64 * column, 0) }

// The model keeps a color for each pin and place, and each inheritance has a color of its own.
data Trial { pins: Pins<u32>, model: Map<(Int, Int), u32> = Map(), last_color: u32 = 0 }

fn Trial.inherit(edit self, column: Int, from: Int, to: Int) {
  @last_color += 1
  @pins.inherit(Map.of_pairs([(key_in(column), Tile.uniform(@last_color))]), 0, from, to)
  for pin in @pins.list {
    if from <= pin.version.number < to and 64 * column < pin.bounds.right {
      _ = @model.get_or_insert((pin.version.number, column), @last_color)
    }
  }
}

test "the pins hold just the tiles that one of them has, and each has its own" (
  narrow: Set<Number>,
  changes: List<Change>,
) {
  versions = some_versions(version_count)
  var trial = Trial { pins: Pins() }
  for at, version in versions {
    trial.pins.add(Pin { version, bounds: Area(0, 0, if narrow.has(at) { 64 } else { 128 }, 1) })
  }

  for change in changes {
    match change {
      :inherit(column, one, other) => trial.inherit(column, min(one, other), max(one, other) + 1)
      :inherit_each(column, numbers) => for n in numbers { trial.inherit(column, n, n + 1) }
      :unpin(number) => {
        _ = trial.pins.remove(versions[number])
        trial.model.retain(((pinned, _), _) => pinned != number)
      }
    }

    for (number, column), color in trial.model {
      expect trial.pins.tile(number, key_in(column))?.cell(0, 0) == color
    }

    held = trial.pins.places.values().flatten().map(each => each.tile.cell(0, 0))
    expect Set.of(held) == Set.of(trial.model.values()) and held.size == Set.of(held).size
  }
}
