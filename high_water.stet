// Says when a map or a deque should give back its spare room.
//
// They keep the room of the items that have gone, which nothing would count. Shrinking one goes
// through all that are left, so waiting for a share of them to go takes constant time for each.

// The most items that a collection has held since it was last shrunk.
pub type HighWater { most: Size }

pub fn HighWater.new() -> HighWater { HighWater { most: 0 } }

pub fn HighWater.note(edit self, size: Size) { @most = max(@most, size) }

// Notes the collection's size, and returns whether more than one item in `one_in` has gone. If so,
// the mark starts again from this size, and the caller has to shrink the collection.
pub fn HighWater.has_fallen(edit self, size: Size, one_in: Size) -> Bool {
  @note(size)
  if one_in * (@most - size) <= @most { return false }
  @most = size
  true
}
