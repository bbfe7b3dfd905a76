expect Ratio.one().scaled(4, 6).scaled(9, 10).to_ints() == (3, 5)
expect Ratio.one().scaled(Int.max_value(), 1).scaled(2, 1).to_ints() is none
expect Ratio.one().scaled(1, Int.max_value()).scaled(1, 4).to_ints() is none

test "undoing each scaling, in the same order, gives exactly one" (rates: List<(Rate, Rate)>) {
  var ratio = Ratio.one()
  for (up, down) in rates { ratio = ratio.scaled(up, down) }
  for (up, down) in rates { ratio = ratio.scaled(down, up) }
  expect ratio == Ratio.one()
}
