import ./cells { Cell }

type Pile = empty | items(Map<u8, Set<u8>>) | piles(List<Pile>)
data Spot { pile: Pile, under: Box<Pile>?, marks: [Set<Text>; 2], height: F32 }

test "trimming changes nothing in a value, not even the order of its entries" (spot: Spot) {
  expect Cell.is_same(trimmed(spot), spot)
}
