import bytes

data Pixel { color: [F32; 3], alpha: u8 }
data Padded { flag: Bool, id: Int, kind: u8 }
type Terrain = grass | water | sign(Text) | hill(F64)
type Direction = north | south
type Stack = bare | on(u8, Stack)
type Layer = distinct u16
type Price = Decimal(2)
type Level = Int where 0 <= it < 10

data Mixture {
  terrain: Terrain,
  items: List<(Char, Layer)>,
  level: Level?,
  stack: Stack,
  note: Frozen<Text>,
  extra: Box<i32>,
  price: Price,
  timing: (Moment, Duration),
}

test "floats are the same only if their bits are" {
  nan = 0.0 / 0.0
  expect nan.is_same(nan) and not F64(0).is_same(-0.0)
  expect not Cell.is_same(Terrain.hill(0.0), :hill(-0.0))

  black = Pixel { color: [0.0, 0.0, 0.0], alpha: 1 }
  expect Cell.is_same(black, black)
  expect not Cell.is_same(black, Pixel { ..black, color: [0.0, 0.0, -0.0] })
}

test "a difference in any one part is noticed" (a: Mixture, b: Mixture) {
  first = Mixture { ..a, terrain: :sign("north") }
  second = each(
    first,
    Mixture { ..first, terrain: :sign("south") },
    Mixture { ..first, terrain: :grass },
    Mixture { ..first, items: b.items },
    Mixture { ..first, level: b.level },
    Mixture { ..first, stack: b.stack },
    Mixture { ..first, note: b.note },
    Mixture { ..first, extra: b.extra },
    Mixture { ..first, price: b.price },
    Mixture { ..first, timing: b.timing },
  )

  expect Cell.is_same(first, second) == (first == second)
}

// What a thousand copies take, by std's own measure, for each copy.
fn measured<T: Cell>(value: T) -> Int {
  (bytes.memory_size(List.filled(1000, value)) else panic("a cell can be measured")) / 1000
}

fn estimated<T: Cell>(value: T) -> Int { T.slot().bytes + value.heap_bytes() }

test "a plain value's size is exact, with its padding" {
  pixel = Pixel { color: [0.0, 0.0, 0.0], alpha: 1 }
  padded = Padded { flag: true, id: 1, kind: 2 }
  expect estimated(pixel) == measured(pixel)
  expect estimated(padded) == measured(padded)
  expect estimated(Terrain.grass) == measured(Terrain.grass)
  expect estimated(Direction.north) == measured(Direction.north)
  expect estimated(Layer(1)) == measured(Layer(1))
  expect estimated<Price>(1) == measured<Price>(1)
  expect estimated((Moment.epoch(), 1s)) == measured((Moment.epoch(), 1s))
  expect estimated(some(u32(1))) == measured(some(u32(1)))
}

test "the memory that a value owns is counted" {
  sign = Terrain.sign("x".repeat(1000))
  signs: List<Terrain> = [sign, sign, :grass]
  stack = Stack.on(1, :on(2, :on(3, :bare)))
  expect measured(sign) - 16 <= estimated(sign) <= measured(sign) + 16
  expect measured(signs) - 48 <= estimated(signs) <= measured(signs) + 48
  expect measured(stack) <= estimated(stack) <= 3 * measured(stack)
}

// The ways in which a type can hold itself, each with more beside it than a pointer.
type Wide = [Int; 32]
type Chain = end | link(Wide, Chain)
type Tree = empty | leaf(Wide) | fork(Tree, Tree)
type Group = empty | single(Wide) | many(List<Group>)
type Spiral = end | turn(Wide, Spiral?)
type Pairs = end | pair((Wide, Pairs))
type Quad = flat(u8) | split([Quad; 4])
type Chains = one(Chain) | more(Chains) | several(List<Chains>)
type Odd = end | odd([Int; 8], Even)
type Even = end | even(Wide, Odd)
data Node { wide: Wide, next: Node? }
data BoxedNode { wide: Wide, next: Box<BoxedNode>? }
data Branch { wide: Wide, rest: Twig }
type Twig = end | bud(Wide) | branch(Branch)

// std rounds a block's size otherwise than the allocator does, so test/cell_memory.sh has the
// closer check, against the heap.
fn expect_close_estimate<T: Cell>(value: T) {
  expect measured(value) / 2 <= estimated(value) <= measured(value) * 3 / 2
}

test "a variant that holds itself is counted at about its size, whatever its case" (
  values: (Chain, Tree, Group, Spiral, Pairs, Quad, Chains, Odd, Even),
) {
  expect_close_estimate(values.0)
  expect_close_estimate(values.1)
  expect_close_estimate(values.2)
  expect_close_estimate(values.3)
  expect_close_estimate(values.4)
  expect_close_estimate(values.5)
  expect_close_estimate(values.6)
  expect_close_estimate(values.7)
  expect_close_estimate(values.8)
}

test "so is a record that holds itself" (values: (Node, Node?, BoxedNode, Branch, Twig)) {
  expect_close_estimate(values.0)
  expect_close_estimate(values.1)
  expect_close_estimate(values.2)
  expect_close_estimate(values.3)
  expect_close_estimate(values.4)
}

test "maps and sets are the same only with the same entries in the same order" {
  map = Map.of_pairs([(1, 0.0), (2, 0.0)])
  expect Cell.is_same(map, map)
  expect not Cell.is_same(map, Map.of_pairs([(2, 0.0), (1, 0.0)]))
  expect not Cell.is_same(map, Map.of_pairs([(1, 0.0), (2, -0.0)]))
  expect not Cell.is_same(map, Map.of_pairs([(1, 0.0)]))
  expect Cell.is_same(Set.of([1, 2]), Set.of([1, 2]))
  expect not Cell.is_same(Set.of([1, 2]), Set.of([2, 1]))
}

test "a map's or a set's size errs on the high side" {
  numbers = List.filled_by(each(0, 1, 9, 100), n => n)
  map = Map.of(numbers, n => (n, n))
  set = Set.of(numbers)
  expect measured(map) <= estimated(map) <= 3 * measured(map)
  expect measured(set) <= estimated(set) <= 3 * measured(set)
}

test allocated {
  0         => 0
  3         => 19
  1025      => 1280
  16_384    => 16_400
  16_385    => 20_480
  100_000   => 114_688
  1_048_577 => 1_052_672
}
