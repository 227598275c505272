// The first lot suits both requirements, and the second suits only requirement 0.
const two_lots: List<Lot> = [Lot { quantity: 2, suits: [0, 1] }, Lot { quantity: 1, suits: [0] }]

fn share(lot: Int, requirement: Int, units: Count) -> Share { Share { lot, requirement, units } }

test "a valid assignment leaves the places that it doesn't fill" {
  expect unfilled_places(two_lots, [1, 5], []) == [1, 5]
  expect unfilled_places(two_lots, [1, 5], [share(1, 0, 1), share(0, 1, 2)]) == [0, 3]
}

test "a unit can't be used twice" {
  expect unfilled_places(two_lots, [1, 5], [share(0, 0, 1), share(0, 1, 2)]) is none
}

test "a place can't be filled twice" {
  expect unfilled_places(two_lots, [1, 5], [share(0, 0, 1), share(1, 0, 1)]) is none
}

test "a unit can't go where it doesn't fit, or come from nowhere" {
  expect unfilled_places(two_lots, [1, 5], [each(share(1, 1, 1), share(2, 0, 1))]) is none
}

test "scarce requirements are limited by their lots, and the others by their places" {
  expect fill_limit(two_lots, [1, 5], [false, false]) == 6
  expect fill_limit(two_lots, [1, 5], [false, true]) == 3
  expect fill_limit(two_lots, [1, 5], [true, false]) == 8
}

test "a unit goes to a requirement that it suits, or else the earlier one, if the other is short" {
  lots = [Lot { quantity: 1, suits: [1, 3], stands_in_for: [0, 2] }]
  by_right = [1, 3, 0, 2]
  holder = each(0..4)
  short = each(0..4)
  unfilled = List<Count>.filled_by(4, at => Int(at == by_right[short]))
  expect has_rightful_holders(lots, [share(0, by_right[holder], 1)], unfilled) == (holder <= short)
}
