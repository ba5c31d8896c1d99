type Small = Int where 0 <= it <= 4
data Sample { x: Small, y: Small, width: Small, height: Small }

fn Sample.area(self) -> Area { Area(@x - 2, @y - 2, @width, @height) }

test "an area has its left and top edges, but not its right and bottom ones" {
  area = Area(-1, 2, 3, 4)
  expect area.width() == 3 and area.height() == 4
  expect area.has(-1, 2) and area.has(1, 5)
  expect not area.has(2, 5) and not area.has(1, 6) and not area.has(-2, 2) and not area.has(-1, 1)
}

test "areas that only touch don't overlap" {
  expect Area(0, 0, 2, 2).overlap(Area(2, 0, 2, 2)) is none
  expect Area(0, 0, 2, 2).overlap(Area(1, 1, 2, 2)) == Area(1, 1, 1, 1)
}

test "`without` has each remaining cell once" (whole: Sample, hole: Sample) {
  rest = whole.area().without(hole.area())
  expect not rest.any(area => area.is_empty())
  for y in -3..7 {
    for x in -3..7 {
      remains = whole.area().has(x, y) and not hole.area().has(x, y)
      expect rest.count(area => area.has(x, y)) == Int(remains)
    }
  }
}

test "the largest area can be measured" {
  expect Area(-(1 << 61), -(1 << 61), 1 << 62, 1 << 62).width() == 1 << 62
}
