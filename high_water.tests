test "a collection is shrunk each time that more than its share has gone" {
  for (one_in, expected) in [(2, [49, 24, 11]), (4, [74, 55, 41])] {
    var high_water = HighWater(), shrunk_at = List<Int>()
    for size in reverse 0..=100 {
      if high_water.has_fallen(size, one_in) { shrunk_at.push(size) }
    }

    expect shrunk_at.first_items(3) == expected
  }
}

test "a size that was only noted counts as the most, and an empty collection is left alone" {
  var high_water = HighWater()
  expect not high_water.has_fallen(0, one_in: 2)
  high_water.note(100)
  expect high_water.has_fallen(10, one_in: 2) and not high_water.has_fallen(10, one_in: 2)
}
