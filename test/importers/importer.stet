// Makes most of the package's calls on a cell type of its own, and prints one cell's name.

import local/tilegrid { Area, Grid }

data Spot { height: F32, name: Text, items: List<u8> }

// Each kind of type that the README lists has to be a cell as it is.
data Listed {
  integers: (u8, u16, u32, u64, i8, i16, i32, Int, i128),
  fractions: (F32, F64, Price),
  others: (Bool, Char, Text),
  times: (Duration, Moment, MonotonicTime),
  holders: (Spot?, [u8; 2], List<u8>, Map<Text, u8>, Set<u8>, Box<u8>, Frozen<u8>),
}

type Price = Decimal(2)

fn main() {
  _ = Grid<Listed?>.new(Area(0, 0, 1, 1), none, 0)

  sea = Spot { height: 0.0, name: "sea", items: [] }
  var map = Grid(Area(0, 0, 100, 100), sea, 1 << 20)
  map.set(1, 1, Spot { ..sea, name: "reef" })
  drawn = map.end_stroke()
  map.fill(map.bounds(), sea)
  map.resize(Area(0, 0, 5, 5))
  map.join_steps()
  map.undo()
  map.redo()
  map.pin(drawn)
  map.set_budget(0)
  map.revert(drawn)
  map.fill(map.bounds(), sea)
  map.restore(drawn, map.bounds())
  if map.get_from(drawn, 1, 1)?.name != "reef" or map.pin_bytes() == 0 { panic("it's pinned") }
  map.unpin(drawn)
  Console.print((map.get(1, 1) else panic("it's in bounds")).name)
}
