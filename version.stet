// Names a moment in a grid's history.

// A moment between two steps. A grid never uses a number twice, so a version that it has dropped
// can't be taken for another. Other grids use the same numbers, so a random tag tells theirs apart.
// Each version has its own tag, since a copy of a grid goes on to make different versions.
pub type Version { internal readonly number: Int, tag: Int }
Version is Equal

internal fn Version.issue(number: Int) -> Version {
  Version { number, tag: Random.below(Int.max_value()) }
}
