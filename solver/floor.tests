import random
import ./best { best_assignment }
import ./catalog { Catalog }
import ./drawn_lots { draw_lot }
import ./search { fewest_substitutes }

test "a floor is never too high, and is exact for a choice whose bids it was given" (seed: u64) {
  var rng = random.new(seed), listed = Catalog.new()
  scale = [1, 1 << 54][rng.below(2)]
  needs = List<Count>.filled_by(1 + rng.below(8), _ => scale * rng.below(4))
  for _ in 0..6 {
    lots = List.filled_by(rng.below(2 * needs.size), _ => {
      draw_lot(edit rng, needs.size, fit_counts: [1, 2, 3], quantities: [scale, 2 * scale])
    })

    listed.add(lots, lots.size)
  }

  given = if rng.below(2) == 0 { listed.merged([5]) } else { Map() }
  all = [0, 1, 2, 3, 4]
  five = Pool { catalog: listed, needs, groups: all, given }
  shortfall = best_assignment(five.lots(all), needs).shortfall
  enough = List
    .filled_by(32, bits => all.filter(group => ((bits >> group) & 1) == 1))
    .filter(groups => best_assignment(five.lots(groups), needs).shortfall == shortfall)

  var bounded = Floor.new(five, shortfall)
  for groups in enough {
    bounded.add_bound(fewest_substitutes(five.lots(groups), needs).1)
  }

  for groups in enough {
    (substitutes, _) = fewest_substitutes(five.lots(groups), needs)
    expect bounded.least(groups) == substitutes
  }
}
