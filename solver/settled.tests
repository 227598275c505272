import ./assignment { has_rightful_holders }

fn distance(substitutes: Count, start: Int) -> Distance { Distance { substitutes, start } }

fn share(lot: Int, requirement: Int) -> Share { Share { lot, requirement, units: 1 } }

// Tries all the distances that three requirements could need, if all of them are scarce.
fn can_be_shown(lots: [Lot], shares: [Share], unfilled: [Count]) -> Bool {
  choices = List.filled_by(16, at => distance(at / 4, at % 4))
  choices.any(a => choices.any(b => choices.any(c => {
    has_right_ends(unfilled, [a, b, c]) and has_no_shortcut(lots, shares, [true; 3], [a, b, c])
  })))
}

// In both tests, requirements 1 and 2 compete only by way of 0. Whichever of them goes short, no
// single unit is in the wrong hands, so the check of fairness can't tell the answers apart.
test "no distances excuse a chain that would favor an earlier requirement" {
  lots = [Lot { quantity: 1, suits: [0, 1] }, Lot { quantity: 1, suits: [0, 2] }]
  expect can_be_shown(lots, [share(0, 1), share(1, 0)], [0, 0, 1])
  wrong = [share(0, 0), share(1, 2)]
  expect has_rightful_holders(lots, wrong, [0, 1, 0]) and not can_be_shown(lots, wrong, [0, 1, 0])
}

test "no distances excuse a chain that would save a substitute" {
  lots = [Lot { quantity: 1, suits: [0], stands_in_for: [1] }, Lot { quantity: 1, suits: [0, 2] }]
  expect can_be_shown(lots, [share(0, 0), share(1, 2)], [0, 1, 0])
  wrong = [share(0, 1), share(1, 0)]
  expect has_rightful_holders(lots, wrong, [0, 0, 1]) and not can_be_shown(lots, wrong, [0, 0, 1])
}
