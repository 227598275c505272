// Shows that a choice of groups needs at least so many substitutes, far faster than a search could
// count them. Every choice here leaves the same shortfall.

import ./assignment { Count }
import ./catalog { Offer }
import ./pool { Pool }

// A choice needs at least as many substitutes as the target, less what its groups are worth.
type Valuation { target: i128, worths: Map<Int, i128> }

// How many units suit each requirement. Most of a small group's would be 0, and are left out.
type Supply = Map<Int, Count>

pub type Floor {
  pool: read Pool,
  shortfall: Count,
  suited_given: Supply,
  suited: Map<Int, Supply>,
  valuations: List<Valuation> = [],
}

pub fn Floor.new(pool: Pool, shortfall: Count) -> Floor {
  suited = Map.of(pool.groups, group => (group, suited_units(pool, pool.catalog.offers[group])))
  Floor { pool, shortfall, suited_given: suited_units(pool, pool.given), suited }
}

fn suited_units(pool: Pool, offer: Offer) -> Supply {
  var supply = Map<Int, Count>()
  for kind, units in offer {
    for requirement in pool.catalog.kind(kind).suits {
      supply.get_or_insert(requirement, 0) += units
    }
  }

  supply
}

pub fn Floor.lesson_count(self) -> Size { @valuations.size }

// Returns a number of substitutes that the groups can't do with fewer than. A caller that has asked
// before can skip the lessons that there were then, and keep the larger answer.
pub fn Floor.least(self, groups: [Int], skipped: Size = 0) -> i128 {
  var least: i128 = if skipped == 0 { max(@unsuited_places(groups) - @shortfall, 0) } else { 0 }
  for valuation in @valuations[skipped..] {
    least = max(least, valuation.target - groups.sum(group => valuation.worths[group]))
  }

  least
}

// Returns how many places would have no unit that suits them, even if requirements didn't compete.
fn Floor.unsuited_places(self, groups: [Int]) -> Count {
  var left: List<Int> = @pool.needs.map(need => need)
  for requirement, units in @suited_given { left[requirement] -= units }
  for group in groups {
    for requirement, units in @suited[group] { left[requirement] -= units }
  }

  left.sum(places => max(places, 0))
}

// Learns from the bids that ended the search of one choice, which do show how requirements compete.
//
// Price each unit at the highest bid for it, where a substitute gets a bid of one less. Then a
// filled place's own bid is at most its unit's price, plus one if that's a substitute. So the bids
// for the filled places, less the prices of all the units, are a floor. That holds for any bids,
// and is exact for the choice that they came from.
pub fn Floor.learn(edit self, bids: [Count]) {
  catalog = @pool.catalog
  var target = -i128(@shortfall) * (bids.max() else 0)
  for requirement, need in @pool.needs { target += i128(need) * bids[requirement] }
  prices = List.filled_by(catalog.kind_count(), number => {
    kind = catalog.kind(number)
    var price = 0
    for requirement in kind.suits { price = max(price, bids[requirement]) }
    for requirement in kind.stands_in_for { price = max(price, bids[requirement] - 1) }
    price
  })

  worths = Map.of(@pool.groups, group => (group, worth_of(catalog.offers[group], prices)))
  @valuations.push(Valuation { target: target - worth_of(@pool.given, prices), worths })
}

fn worth_of(offer: Offer, prices: [Int]) -> i128 {
  var worth: i128 = 0
  for kind, units in offer { worth += i128(units) * prices[kind] }
  worth
}
