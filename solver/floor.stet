// Shows that a choice of groups needs at least so many substitutes, far faster than a search could
// count them. Every choice here leaves the same shortfall.

import ./assignment { Count }
import ./catalog { Catalog }

// A choice needs at least as many substitutes as the target, less what its groups are worth.
type Valuation { target: i128, worths: List<i128> }

pub type Floor {
  catalog: read Catalog,
  needs: [Count],
  shortfall: Count,
  // For each group, how many of its units suit each requirement.
  suited: List<List<Count>>,
  valuations: List<Valuation> = [],
}

pub fn Floor.new(catalog: Catalog, needs: [Count], shortfall: Count) -> Floor {
  suited = catalog.offers.map(offer => {
    var supply = List<Count>.filled(needs.size, 0)
    for kind, units in offer {
      for requirement in catalog.kind(kind).suits { supply[requirement] += units }
    }

    supply
  })

  Floor { catalog, needs, shortfall, suited }
}

// Returns true only if the groups need this many substitutes, or more.
pub fn Floor.reaches(self, groups: [Int], substitutes: Count) -> Bool {
  max(@unsuited_places(groups) - @shortfall, 0) >= substitutes
    or @valuations.any(
      valuation => valuation.target - groups.sum(group => valuation.worths[group]) >= substitutes
    )
}

// Returns how many places would have no unit that suits them, even if requirements didn't compete.
fn Floor.unsuited_places(self, groups: [Int]) -> Count {
  var places = 0
  for requirement, need in @needs {
    places += max(need - groups.sum(group => @suited[group][requirement]), 0)
  }

  places
}

// Learns from the bids that ended the search of one choice, which do show how requirements compete.
//
// Price each unit at the highest bid for it, where a substitute gets a bid of one less. Then a
// filled place's own bid is at most its unit's price, plus one if that's a substitute. So the bids
// for the filled places, less the prices of all the units, are a floor. That holds for any bids,
// and is exact for the choice that they came from.
pub fn Floor.learn(edit self, bids: [Count]) {
  var target = -i128(@shortfall) * (bids.max() else 0)
  for requirement, need in @needs { target += i128(need) * bids[requirement] }
  prices = List.filled_by(@catalog.kind_count(), number => {
    kind = @catalog.kind(number)
    var price = 0
    for requirement in kind.suits { price = max(price, bids[requirement]) }
    for requirement in kind.stands_in_for { price = max(price, bids[requirement] - 1) }
    price
  })

  worths = @catalog.offers.map(offer => {
    var worth: i128 = 0
    for kind, units in offer { worth += i128(units) * prices[kind] }
    worth
  })

  @valuations.push(Valuation { target, worths })
}
