// What a grid needs to know about its cell type: when two cells are the same, and how much memory
// one takes. Most types get both from their parts.

import type_parts { Array, Optional }
import ./trim { Trimmable }

pub trait Cell: Copy + Owned + Trimmable reads {
  // True only if either value could stand in for the other, since the grid may then keep just one.
  // `==` won't do, because it takes -0.0 for 0.0, and says that a NaN isn't itself.
  is_same(self, other: Self) -> Bool uses nothing

  // The room that any value takes in a list.
  slot() -> Slot uses nothing

  // The memory that this value owns outside its slot.
  heap_bytes(self) -> Int uses nothing { 0 }

  // Whether this is the named type, or has it among its parts with no List, Map or Box between.
  // `path` names the types that the search is already inside. It's slow, so only constants ask it.
  internal embeds(_name: Str, _path: [Str]) -> Bool uses nothing { false }
}

pub data Slot { bytes: Int, alignment: Int } where bytes >= 0, alignment >= 1

const no_fields = Slot { bytes: 0, alignment: 1 }
const pointer_slot = Slot { bytes: 8, alignment: 8 }
const list_slot = Slot { bytes: 24, alignment: 8 }
const hash_table_slot = Slot { bytes: 56, alignment: 8 }

// The least that's allowed for each block, beyond its contents.
const block_overhead = 16

// Up to this, the allocator has four sizes for each doubling.
const largest_rounded = 1 << 20

// What the allocator takes for a block.
pub fn allocated(bytes: Size) -> Int {
  if bytes == 0 { return 0 }
  step = if bytes > largest_rounded { 4096 } else { 1 << max((bytes - 1).bit_width() - 3, 0) }
  max(bytes.round_up(step), bytes + block_overhead)
}

// An entry's share of a hash table's index, just after the index has grown.
const index_overhead = 48
const hash_bytes = 8

// The memory of a Map or a Set that has no spare room, apart from what its entries own.
pub fn table_bytes(entries: Size, entry_bytes: Size) -> Int {
  allocated(entries * (entry_bytes.round_up(8) + hash_bytes)) + entries * index_overhead
}

// A large table that grows a little at a time gets one spare entry for each this many. So it wastes
// under 2%, and is only rebuilt once it has grown by that much.
pub const entries_per_spare = 64

// How many entries such a table can make room for at little cost: those that its block is rounded
// up to, or a few spare ones if it's too large for that.
pub fn table_room(entries: Size, entry_bytes: Size) -> Size {
  each = entry_bytes.round_up(8) + hash_bytes
  if entries * each > largest_rounded {
    entries + entries / entries_per_spare
  } else {
    allocated(entries * each) / each
  }
}

fn scalar(bytes: Int) -> Slot { Slot { bytes, alignment: bytes } }

fn Slot.followed_by(self, field: Slot) -> Slot {
  Slot {
    bytes: @bytes.round_up(field.alignment) + field.bytes,
    alignment: max(@alignment, field.alignment),
  }
}

fn Slot.padded(self) -> Slot { Slot { ..self, bytes: @bytes.round_up(@alignment) } }

// The memory of a block that holds these items, and all that they own.
pub fn block_bytes<T: Cell>(items: [T]) -> Int {
  allocated(items.size * T.slot().bytes) + items.sum(item => item.heap_bytes())
}

fn boxed_bytes<T: Cell>(value: T) -> Int { allocated(T.slot().bytes) + value.heap_bytes() }

fn are_same<T: Cell>(these: [T], those: [T]) -> Bool {
  if these.size != those.size { return false }
  for at, item in these {
    if not item.is_same(those[at]) { return false }
  }

  true
}

Bool is Cell {
  fn is_same(self, other: Self) -> Bool { self == other }
  fn slot() -> Slot { scalar(1) }
}

Char is Cell {
  fn is_same(self, other: Self) -> Bool { self == other }
  fn slot() -> Slot { scalar(4) }
}

u8 is Cell {
  fn is_same(self, other: Self) -> Bool { self == other }
  fn slot() -> Slot { scalar(1) }
}

u16 is Cell {
  fn is_same(self, other: Self) -> Bool { self == other }
  fn slot() -> Slot { scalar(2) }
}

u32 is Cell {
  fn is_same(self, other: Self) -> Bool { self == other }
  fn slot() -> Slot { scalar(4) }
}

u64 is Cell {
  fn is_same(self, other: Self) -> Bool { self == other }
  fn slot() -> Slot { scalar(8) }
}

i8 is Cell {
  fn is_same(self, other: Self) -> Bool { self == other }
  fn slot() -> Slot { scalar(1) }
}

i16 is Cell {
  fn is_same(self, other: Self) -> Bool { self == other }
  fn slot() -> Slot { scalar(2) }
}

i32 is Cell {
  fn is_same(self, other: Self) -> Bool { self == other }
  fn slot() -> Slot { scalar(4) }
}

Int is Cell {
  fn is_same(self, other: Self) -> Bool { self == other }
  fn slot() -> Slot { scalar(8) }
}

i128 is Cell {
  fn is_same(self, other: Self) -> Bool { self == other }
  fn slot() -> Slot { scalar(16) }
}

F32 is Cell {
  fn is_same(self, other: Self) -> Bool { @bits() == other.bits() }
  fn slot() -> Slot { scalar(4) }
}

F64 is Cell {
  fn is_same(self, other: Self) -> Bool { @bits() == other.bits() }
  fn slot() -> Slot { scalar(8) }
}

every Decimal is Cell {
  fn is_same(self, other: Self) -> Bool { self == other }
  fn slot() -> Slot { scalar(8) }
}

Duration is Cell {
  fn is_same(self, other: Self) -> Bool { self == other }
  fn slot() -> Slot { scalar(8) }
}

Moment is Cell {
  fn is_same(self, other: Self) -> Bool { self == other }
  fn slot() -> Slot { scalar(8) }
}

MonotonicTime is Cell {
  fn is_same(self, other: Self) -> Bool { self == other }
  fn slot() -> Slot { scalar(8) }
}

Text is Cell {
  fn is_same(self, other: Self) -> Bool { self == other }
  fn slot() -> Slot { list_slot }
  fn heap_bytes(self) -> Int { allocated(@size) }
}

List<T: Cell> is Cell {
  fn is_same(self, other: Self) -> Bool { are_same(self, other) }
  fn slot() -> Slot { list_slot }
  fn heap_bytes(self) -> Int { block_bytes(self) }
}

Array<T: Cell, n> is Cell {
  fn is_same(self, other: Self) -> Bool { are_same(self, other) }
  fn slot() -> Slot { Slot { ..T.slot(), bytes: n * T.slot().bytes } }
  fn heap_bytes(self) -> Int { @sum(item => item.heap_bytes()) }
  fn embeds(name: Str, path: [Str]) -> Bool { T.embeds(name, path) }
}

// Unlike a variant, it never puts its value in a box.
Optional<T: Cell> is Cell {
  fn is_same(self, other: Self) -> Bool {
    mine = self else return other is none
    other is some(theirs) and mine.is_same(theirs)
  }

  fn slot() -> Slot { scalar(1).followed_by(T.slot()).padded() }

  fn heap_bytes(self) -> Int {
    if self is some(value) { value.heap_bytes() } else { 0 }
  }

  fn embeds(name: Str, path: [Str]) -> Bool { T.embeds(name, path) }
}

// A loop sees the order of a Map or a Set, so that has to be the same too, unlike with `==`.
Map<K: Cell + Key, V: Cell> is Cell {
  fn is_same(self, other: Self) -> Bool {
    if @size != other.size { return false }
    for at in 0..@size {
      if not @key_at(at).is_same(other.key_at(at)) { return false }
      if not @value_at(at).is_same(other.value_at(at)) { return false }
    }

    true
  }

  fn slot() -> Slot { hash_table_slot }

  fn heap_bytes(self) -> Int {
    var total = block_overhead + table_bytes(@size, K.slot().followed_by(V.slot()).bytes)
    for key, value in self { total += key.heap_bytes() + value.heap_bytes() }
    total
  }
}

Set<T: Cell + Key> is Cell {
  fn is_same(self, other: Self) -> Bool { are_same(@keys(), other.keys()) }
  fn slot() -> Slot { hash_table_slot }

  fn heap_bytes(self) -> Int {
    var total = block_overhead + table_bytes(@size, T.slot().bytes)
    for item in self { total += item.heap_bytes() }
    total
  }
}

Box<T: Cell> is Cell {
  fn is_same(self, other: Self) -> Bool { Cell.is_same(@value, other.value) }
  fn slot() -> Slot { pointer_slot }
  fn heap_bytes(self) -> Int { boxed_bytes<T>(@value) }
}

// A Frozen's count of its owners, which is in the same block as its value.
const owners_bytes = 16

// The value is counted for each cell that shares it, since the history may be its last owner.
Frozen<T: Cell> is Cell {
  fn is_same(self, other: Self) -> Bool { Cell.is_same(@value, other.value) }
  fn slot() -> Slot { pointer_slot }
  fn heap_bytes(self) -> Int {
    allocated(owners_bytes + T.slot().bytes) + Cell.heap_bytes(@value)
  }
}

// A record that holds itself is kept in a box, wherever it is.
every record of Cell is Cell {
  fn is_same(self, other: Self) -> Bool {
    for part in Self {
      if not self[part].is_same(other[part]) { return false }
    }

    true
  }

  fn slot() -> Slot {
    if is_boxed { pointer_slot } else { fields_slot() }
  }

  fn heap_bytes(self) -> Int {
    var total = if is_boxed { allocated(fields_slot().bytes) } else { 0 }
    for part in Self { total += self[part].heap_bytes() }
    total
  }

  fn embeds(name: Str, path: [Str]) -> Bool {
    if Self.facts.full_name == name { return true }
    not path.has(Self.facts.full_name) and has_in_fields(name, path + [Self.facts.full_name])
  }

  fn has_in_fields(name: Str, path: [Str]) -> Bool {
    for part<F> in Self {
      if F.embeds(name, path) { return true }
    }

    false
  }

  const is_boxed: Bool =
    Self.facts.nests and not Self.facts.is_tuple and has_in_fields(Self.facts.full_name, [])

  fn fields_slot() -> Slot {
    var fields = no_fields
    for part<F> in Self { fields = fields.followed_by(F.slot()) }
    fields.padded()
  }
}

// A refined or distinct type, which has one part.
every wrapper of Cell is Cell {
  fn is_same(self, other: Self) -> Bool {
    for part in Self {
      if not self[part].is_same(other[part]) { return false }
    }

    true
  }

  fn slot() -> Slot {
    var inner = no_fields
    for part<F> in Self { inner = F.slot() }
    inner
  }

  fn heap_bytes(self) -> Int {
    var total = 0
    for part in Self { total += self[part].heap_bytes() }
    total
  }

  fn embeds(name: Str, path: [Str]) -> Bool {
    var is_found = false
    for part<F> in Self { is_found = F.embeds(name, path) }
    is_found
  }
}

// In a variant that holds itself, each part that leads back to it is kept in a box.
every variant of Cell is Cell {
  fn is_same(self, other: Self) -> Bool {
    match self {
      for case(mine) => {
        case(theirs) = other else return false
        for part in case {
          if not mine[part].is_same(theirs[part]) { return false }
        }

        true
      }
    }
  }

  fn slot() -> Slot {
    var largest = no_fields
    for case in Self {
      var fields = no_fields
      for part<F> in case {
        fields = fields.followed_by(if is_link<F, Self> { pointer_slot } else { F.slot() })
      }

      largest.bytes = max(largest.bytes, fields.bytes)
      largest.alignment = max(largest.alignment, fields.alignment)
    }

    tag = scalar(if Self.facts.size <= 256 { 1 } else { 2 })
    tag.followed_by(largest).padded()
  }

  fn heap_bytes(self) -> Int {
    var total = 0
    match self {
      for case(values) => for part<F> in case {
        total += if is_link<F, Self> {
          boxed_bytes(values[part])
        } else {
          values[part].heap_bytes()
        }
      }
    }

    total
  }

  fn embeds(name: Str, path: [Str]) -> Bool {
    if Self.facts.full_name == name { return true }
    if path.has(Self.facts.full_name) { return false }
    inside = path + [Self.facts.full_name]
    for case in Self {
      for part<F> in case {
        if F.embeds(name, inside) { return true }
      }
    }

    false
  }
}

// Whether a variant's part of type F leads back to it.
const is_link<F: Cell, V: variant of Cell>: Bool = V.facts.nests and F.embeds(V.facts.full_name, [])
