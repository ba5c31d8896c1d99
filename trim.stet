// Rids a value of its spare room before it's stored, since nothing can measure that room, and so
// the budget can't count it.

import type_parts { Array }

// Every type meets this. It's apart from Cell, which would otherwise refuse any type that it can't
// edit.
pub trait Trimmable edits {
  // Frees the room that a copy keeps, which is the index of a Map or a Set that has had more
  // entries. It mustn't change the value.
  trim_room(edit self) uses nothing {}
}

// The copy itself leaves behind the spare room of each Text and List.
pub fn trimmed<T: Copy + Trimmable>(value: T) -> T {
  var result = copy value
  result.trim_room()
  result
}

Map<K: Key, V: Trimmable> is Trimmable {
  fn trim_room(edit self) {
    @shrink_to_fit()
    for at in 0..@size { @value_at(at).trim_room() }
  }
}

Set<T: Key> is Trimmable {
  fn trim_room(edit self) { @shrink_to_fit() }
}

List<T: Trimmable> is Trimmable {
  fn trim_room(edit self) {
    for edit item in self { item.trim_room() }
  }
}

Array<T: Trimmable, n> is Trimmable {
  fn trim_room(edit self) {
    for edit item in self { item.trim_room() }
  }
}

Box<T: Trimmable> is Trimmable {
  fn trim_room(edit self) { Trimmable.trim_room(edit @value) }
}

every record of Trimmable is Trimmable {
  fn trim_room(edit self) {
    for part in Self { self[part].trim_room() }
  }
}

every variant of Trimmable is Trimmable {
  fn trim_room(edit self) {
    match edit self {
      for case(values) => for part in case { values[part].trim_room() }
    }
  }
}

// That leaves the types with nothing to trim, and those that can't be edited here, such as a
// Frozen.
every other type is Trimmable {}
