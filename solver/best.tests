import random
import ./drawn_lots { draw_lot }

fn single(suits: [Int]) -> Lot { Lot { quantity: 1, suits } }

test "a lot that suits two requirements goes where it's needed" {
  found = best_assignment([single([0, 1]), single([0])], [1, 1])
  expect found.shortfall == 0
  expect found.shares
    == [Share { lot: 0, requirement: 1, units: 1 }, Share { lot: 1, requirement: 0, units: 1 }]
}

test "the last requirement can make all the others move" {
  lots = List.filled_by(500, at => single([at, at + 1])) + [single([0])]
  expect best_assignment(lots, List<Count>.filled(501, 1)).shortfall == 0
}

test "of two requirements that compete, the later one goes short" {
  expect best_assignment([Lot { quantity: 3, suits: [1, 0] }], [2, 2]).unfilled == [0, 1]
}

test "huge quantities are moved in one step" {
  many = Int.max_value() / 2
  lots = [Lot { quantity: many, suits: [0, 1] }, Lot { quantity: Int.max_value(), suits: [0] }]
  expect best_assignment(lots, [many, many + 1]).unfilled == [0, 1]
}

test "huge quantities go back to the requirements that they suit in one step" {
  many = Int.max_value() / 4
  lots = [
    Lot { quantity: many, suits: [1], stands_in_for: [0] },
    Lot { quantity: many, suits: [], stands_in_for: [1] },
  ]
  expect best_assignment(lots, [many, 2 * many - 1]).unfilled == [many - 1, 0]
}

// These are too large for a model, but `best_assignment` panics unless its answer is a best one,
// and is fair and settled.
test "tight problems are solved, and the same places stay unfilled in any order" (seed: u64) {
  var rng = random.new(seed)
  needs = List<Count>.filled_by(1 + rng.below(30), _ => rng.below(9))
  var lots = List.filled_by(rng.below(3 * needs.size), _ => {
    draw_lot(edit rng, needs.size, fit_counts: [0, 1, 2, 3], quantities: [0, 1, 2, 3, 4, 5])
  })

  unfilled = best_assignment(lots, needs).unfilled
  rng.shuffle(edit lots)
  expect best_assignment(lots, needs).unfilled == unfilled
}

test "sets are limited by requirements that compete, though each alone has plenty" {
  lots = [Lot { quantity: 10, suits: [0, 1] }, Lot { quantity: 1000, suits: [2] }]
  expect most_sets(lots, [1, 2, 1]) == 3
}

test "sets are counted up to the largest Int" {
  lots = [Lot { quantity: Int.max_value(), suits: [0, 1] }]
  expect most_sets(lots, [1, 0]) == Int.max_value()
  expect most_sets(lots, [1, 1]) == Int.max_value() / 2
  expect most_sets(lots, [1, 1, 1]) == 0
}

// Each digit says whether a requirement refuses the lot, prefers it or takes it as a substitute.
fn lot_with_terms(digits: Int) -> Lot {
  terms = [digits % 3, digits / 3 % 3, digits / 9]
  Lot {
    quantity: 1,
    suits: [0, 1, 2].filter(r => terms[r] == 1),
    stands_in_for: [0, 1, 2].filter(r => terms[r] == 2),
  }
}

// That the search passes its checks isn't proved, so this leaves no small case to chance.
test "every problem of three lots and three requirements is solved" {
  needs: [Count] = each([1, 1, 1], [2, 1, 1], [1, 2, 1], [1, 1, 2], [0, 2, 2])
  for code in 0..27 * 27 * 27 {
    lots = [code % 27, code / 27 % 27, code / 729].map(lot_with_terms)
    expect (most_sets(lots, needs) != 0) == (best_assignment(lots, needs).shortfall == 0)
  }
}
