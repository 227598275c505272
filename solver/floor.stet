// Shows that a choice of groups needs at least so many substitutes, far faster than a search could
// count them. Every choice here leaves the same shortfall.

import ./assignment { Count }
import ./catalog { Offer }
import ./pool { Pool }

// One reason why a choice needs substitutes. The floor is the highest of its bounds.
type Bound =
  // A place that no unit suits takes a substitute, unless it stays unfilled.
  | unsuited_places
  // A choice needs at least as many substitutes as the target, less what its groups are worth.
  | priced(PricedBound)

type PricedBound { target: i128, worths: Map<Int, i128> }

// How many units suit each requirement. Most of a small group's would be 0, and are left out.
type Supply = Map<Int, Count>

pub type Floor {
  pool: read Pool,
  shortfall: Count,
  suited_given: Supply,
  suited: Map<Int, Supply>,
  bounds: List<Bound> = [:unsuited_places],
}

pub fn Floor.new(pool: Pool, shortfall: Count) -> Floor {
  suited = Map.of(pool.groups, group => (group, suited_units(pool, pool.catalog.offers[group])))
  Floor { pool, shortfall, suited_given: suited_units(pool, pool.given), suited }
}

fn suited_units(pool: Pool, offer: Offer) -> Supply {
  var supply = Map<Int, Count>()
  for kind, units in offer {
    for requirement in pool.catalog.kind(kind).suits {
      supply.get_or_insert(requirement, 0) += units
    }
  }

  supply
}

pub fn Floor.bound_count(self) -> Size { @bounds.size }

// Returns a number of substitutes that the groups can't do with fewer than. A caller that has asked
// before can skip the bounds that there were then, and keep the larger answer.
pub fn Floor.least(self, groups: [Int], skipped: Size = 0) -> i128 {
  var least: i128 = 0
  for bound in @bounds[skipped..] { least = max(least, @least_by(bound, groups)) }
  least
}

fn Floor.least_by(self, bound: Bound, groups: [Int]) -> i128 {
  match bound {
    :unsuited_places => @unsuited_places(groups) - @shortfall
    :priced(priced) => priced.target - groups.sum(group => priced.worths[group])
  }
}

// Returns how many places would have no unit that suits them, even if requirements didn't compete.
fn Floor.unsuited_places(self, groups: [Int]) -> Count {
  var left: List<Int> = @pool.needs.map(need => need)
  for requirement, units in @suited_given { left[requirement] -= units }
  for group in groups {
    for requirement, units in @suited[group] { left[requirement] -= units }
  }

  left.sum(places => max(places, 0))
}

// Adds a bound from the bids that ended the search of one choice, which do show how requirements
// compete.
//
// Price each unit at the highest bid for it, where a substitute gets a bid of one less. Then a
// filled place's own bid is at most its unit's price, plus one if that's a substitute. So the bids
// for the filled places, less the prices of all the units, are a bound. That holds for any bids,
// and is exact for the choice that they came from.
pub fn Floor.add_bound(edit self, bids: [Count]) {
  catalog = @pool.catalog
  var target = -i128(@shortfall) * (bids.max() else 0)
  for requirement, need in @pool.needs { target += i128(need) * bids[requirement] }
  prices = List.filled_by(catalog.kind_count(), number => {
    kind = catalog.kind(number)
    var price = 0
    for requirement in kind.suits { price = max(price, bids[requirement]) }
    for requirement in kind.stands_in_for { price = max(price, bids[requirement] - 1) }
    price
  })

  worths = Map.of(@pool.groups, group => (group, worth_of(catalog.offers[group], prices)))
  @bounds.push(:priced(PricedBound { target: target - worth_of(@pool.given, prices), worths }))
}

fn worth_of(offer: Offer, prices: [Int]) -> i128 {
  var worth: i128 = 0
  for kind, units in offer { worth += i128(units) * prices[kind] }
  worth
}
