fn after(showers: Int, is_aired: Bool) -> Growth {
  var rng = random.new(1)
  var growth = Growth.new(:pink, edit rng)
  for _ in 0..showers { growth.dampen(is_aired, edit rng) }
  growth
}

test "mildew needs damp, takes a year or two, and weighs something" {
  expect after(2000, true).mildew.extent == 0
  expect not after(250, false).is_intolerable()
  expect after(800, false).is_intolerable()
  expect after(800, false).grams() > after(250, false).grams() > after(0, false).grams()
  expect after(0, false).mildew.hue != :pink
}
