// Rectangles of cells.

// The range leaves room for the distance between any two coordinates to fit in an Int.
pub type Coordinate = Int where -(1 << 61) <= it <= 1 << 61

// The cells with left <= x < right and top <= y < bottom.
pub data Area { left: Coordinate, top: Coordinate, right: Coordinate, bottom: Coordinate }
  where left <= right, top <= bottom

// The area whose top left cell is at (x, y).
pub fn Area.new(x: Coordinate, y: Coordinate, width: Int, height: Int) -> Area {
  require 0 <= width <= (1 << 61) - x, 0 <= height <= (1 << 61) - y

  Area { left: x, top: y, right: x + width, bottom: y + height }
}

pub fn Area.width(self) -> Int { @right - @left }
pub fn Area.height(self) -> Int { @bottom - @top }
pub fn Area.is_empty(self) -> Bool { @left == @right or @top == @bottom }
pub fn Area.has(self, x: Int, y: Int) -> Bool { @left <= x < @right and @top <= y < @bottom }

// Returns the cells that are in both areas, or none if there aren't any.
pub fn Area.overlap(self, other: Area) -> Area? {
  claim every x: Int, y: Int {
    (result is some(both) and both.has(x, y)) == (@has(x, y) and other.has(x, y))
  }

  claim if result is some(both) { not both.is_empty() }

  left = max(@left, other.left)
  top = max(@top, other.top)
  right = min(@right, other.right)
  bottom = min(@bottom, other.bottom)
  if left < right and top < bottom { Area { left, top, right, bottom } } else { none }
}

// Returns the cells that aren't in the other area, as up to four areas that don't overlap.
pub fn Area.without(self, other: Area) -> List<Area> {
  claim every x: Int, y: Int {
    is_in_any(result, x, y) == (@has(x, y) and not other.has(x, y))
  }

  hole = @overlap(other) else return if @is_empty() { [] } else { [self] }
  sides = [
    Area { ..self, bottom: hole.top },
    Area { ..hole, left: @left, right: hole.left },
    Area { ..hole, left: hole.right, right: @right },
    Area { ..self, top: hole.bottom },
  ]

  sides.filter(side => not side.is_empty())
}

pub spec fn is_in_any(areas: [Area], x: Int, y: Int) -> Bool { areas.any(area => area.has(x, y)) }
