import random
import ./assignment { Lot }
import ./best { best_assignment }
import ./drawn_lots { draw_lot }

fn catalog_of(groups: [List<Lot>]) -> Catalog {
  var listed = Catalog.new()
  for lots in groups { listed.add(lots, lots.size) }
  listed
}

test "a later group's unit can make all the earlier ones move" {
  ladder = List.filled_by(50, at => Lot { quantity: 1 << 50, suits: [at, at + 1] })
  listed = catalog_of([ladder, [Lot { quantity: 1 << 51, suits: [], stands_in_for: [0] }]])
  first = Tally.new(listed, List<Count>.filled(51, 1 << 50)).plus([0])
  expect first.plus([1]).shortfall == 0 and first.shortfall == 1 << 50
}

fn draw_groups(edit rng: random.Rng, requirement_count: Int) -> List<List<Lot>> {
  List.filled_by(12, _ => List.filled_by(rng.below(requirement_count), _ => {
    draw_lot(edit rng, requirement_count, fit_counts: [0, 1, 2, 3], quantities: [1, 2, 3, 4])
  }))
}

// `best_assignment` checks its own answer, so it can judge problems that are too large for a model.
test "after each group, the shortfall is that of all the lots so far" (seed: u64) {
  var rng = random.new(seed)

  // The larger problems need more than one word for a bit set.
  most_needs = [30, 150][rng.below(2)]
  needs = List<Count>.filled_by(1 + rng.below(most_needs), _ => rng.below(9))
  groups = draw_groups(edit rng, needs.size)
  listed = catalog_of(groups)
  var tally = Tally.new(listed, needs), lots = List<Lot>()
  for group, own in groups {
    tally.add([group])
    lots.extend(own)
    expect tally.shortfall == best_assignment(lots, needs).shortfall
  }
}

test "whatever was tried before, a gain is never above its estimate" (seed: u64) {
  var rng = random.new(seed)
  needs = List<Count>.filled_by(1 + rng.below(12), _ => rng.below(9))
  listed = catalog_of(draw_groups(edit rng, needs.size))
  var tally = Tally.new(listed, needs), counted = List<Int>()
  for next in 0..10 {
    for _ in 0..6 {
      tried = Set.of(List.filled_by(1 + rng.below(2), _ => next + rng.below(12 - next))).keys()
      shortfall = best_assignment(listed.lots(counted + tried), needs).shortfall
      expect tally.most_gain(tried) >= tally.shortfall - shortfall
      expect tally.is_completed_by(tried, shortfall)
      expect shortfall == 0 or not tally.is_completed_by(tried, shortfall - 1)
    }

    tally.add([next])
    counted.push(next)
  }
}
