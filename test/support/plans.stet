// Reads a plan whose groups have numbers as their keys.

import fullset { Plan }

pub fn numbers(first: Int, count: Int) -> List<Int> { List.filled_by(count, at => first + at) }

pub fn keys(plan: Plan<Int>) -> List<Int> { plan.groups.map(group => group.key) }

// Returns the keys of the plan's groups that weren't named.
pub fn added(plan: Plan<Int>, named: [Int]) -> List<Int> {
  known = Set.of(named)
  keys(plan).filter(key => not known.has(key))
}

pub fn substitutes(plan: Plan<Int>) -> Int {
  plan.groups
    .flat_map(group => group.placements)
    .filter(placement => placement.is_substitute)
    .sum(placement => placement.count)
}

pub fn has_everything(plan: Plan<Int>, group_count: Int) -> Bool {
  plan.shortfall == 0 and plan.groups.size == group_count
}

pub fn has_no_substitute(plan: Plan<Int>) -> Bool {
  plan.groups.all(group => group.placements.all(placement => not placement.is_substitute))
}
