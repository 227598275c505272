// Says what a plan should hold, by trying every choice of groups and every swap. The model of
// reports vouches for `check_groups`, so this one asks it what each choice can do.

import fullset { Plan, check_groups }
import ./cases { Case, Item }
import ./report_model { expect_placed }

// Returns the shortfall and the substitutes of these groups, taken as one.
fn Case.together(self, groups: [Int]) -> (Int, Int) {
  report = check_groups(@items.filter(item => groups.has(item.group)), _ => 0, @checklist)
  placements = report.qualifying.flat_map(group => group.placements)
    + report.near_misses.flat_map(miss => miss.placements)

  places = @checklist.requirements.sum(requirement => requirement.count)
  (
    places - placements.sum(placement => placement.count),
    placements.filter(placement => placement.is_substitute).sum(placement => placement.count),
  )
}

// Lists the ways to choose this many of the groups, with the earliest first.
fn choices(groups: [Int], size: Int) -> List<List<Int>> {
  decreases groups.size

  if size == 0 { return [[]] }
  if groups.is_empty() { return [] }
  choices(groups[1..], size - 1).map(rest => groups[..1] + rest) + choices(groups[1..], size)
}

// Returns the best choice of up to `largest` groups to add that leaves this shortfall. Every case
// here is modest, so with up to four named groups, it's the substitutes really ordered that count.
fn Case.best_choice(self, shortfall: Int, largest: Int) -> List<Int>? {
  named = @named_helpers()
  for size in 0..=largest {
    enough =
      choices(@unnamed(@helpers()), size).filter(groups => @together(named + groups).0 == shortfall)
    best = enough.min_by(groups => {
      if named.size > 4 { return @together(named + groups).1 }
      @fewest_substitutes_beside(groups, shortfall) else panic("these are enough")
    })

    if best is some(groups) { return groups }
  }

  none
}

// Returns the fewest substitutes of any plan that adds these groups, and has no needless named one.
fn Case.fewest_substitutes_beside(self, added: [Int], shortfall: Int) -> Int? {
  named = @named_helpers()
  enough = List
    .filled_by(named.size + 1, size => size)
    .flat_map(size => choices(named, size))
    .filter(kept => @together(kept + added).0 == shortfall)

  enough
    .filter(kept => kept.all(left_out => not enough.has(kept.filter(key => key != left_out))))
    .map(kept => @together(kept + added).1)
    .min()
}

fn without(groups: [Int], left_out: Int) -> List<Int> { groups.filter(group => group != left_out) }

pub fn has_needless(case: Case, groups: [Int], shortfall: Int) -> Bool {
  groups.any(left_out => case.together(without(groups, left_out)).0 <= shortfall)
}

// Lists what these groups could become, with fewer substitutes, by swapping an added group for an
// unnamed one. The result has to be enough, and have no needless group.
fn Case.saving_swaps(self, groups: [Int], shortfall: Int) -> List<List<Int>> {
  substitutes = @together(groups).1
  outside = @unnamed(@helpers()).filter(group => not groups.has(group))
  @unnamed(groups)
    .flat_map(left_out => outside.map(group => without(groups, left_out) + [group]))
    .filter(swapped => {
      (unfilled, needed) = @together(swapped)
      unfilled == shortfall and needed < substitutes and not has_needless(self, swapped, shortfall)
    })
}

fn Case.greedy_size(self, shortfall: Int) -> Int {
  var groups = @named_helpers()
  while @together(groups).0 > shortfall {
    groups.push(@helpers().min_by(group => @together(groups + [group]).0) else panic("one helps"))
  }

  @unnamed(groups).size
}

pub fn expect_plan(case: Case) {
  plan = case.plan()
  keys = plan.groups.map(group => group.key)
  helpers = case.helpers()
  expect keys == helpers.filter(group => keys.has(group))
  expect plan.shortfall == case.together(helpers).0
  expect not has_needless(case, keys, plan.shortfall)
  (named, added, unnamed) = (case.named_helpers(), case.unnamed(keys), case.unnamed(helpers))
  expect added.size <= case.greedy_size(plan.shortfall)
  expect added.all(left_out => case.together(named + without(added, left_out)).0 > plan.shortfall)

  n = unnamed.size
  promised = if n <= 12 { n } else if n <= 40 { 3 } else if n <= 100 { 2 } else { 1 }
  if case.best_choice(plan.shortfall, promised) is some(best) {
    expect added == best and plan.is_sure
  } else {
    expect not plan.is_sure
      or choices(unnamed, added.size - 1)
        .all(fewer => case.together(named + fewer).0 > plan.shortfall)
    if added.size <= 12 { expect case.saving_swaps(keys, plan.shortfall) == [] }
  }

  if named.size <= 12 {
    expect case.together(keys).1 == case.fewest_substitutes_beside(added, plan.shortfall)
  }

  expect plan.groups.all(group => {
    group.placements.all(placement => case.items[placement.item].group == group.key)
  })

  case.expect_as_one(plan)
}

// Expects the plan to say what checking would, if its groups were one.
fn Case.expect_as_one(self, plan: Plan<Int>) {
  var merged = copy self
  for edit item in merged.items {
    item.group = if plan.groups.any(group => group.key == item.group) { 0 } else { 1 }
  }

  // This is there to make the group appear, even if the plan has none.
  merged.items.push(Item { group: 0, tags: [], quantity: 0 })
  placements =
    plan.groups.flat_map(group => group.placements).sorted_by(placement => placement.item)
  expect_placed(merged, 0, placements, plan.lacks)
  report = merged.report()
  if report.qualifying.first_where(group => group.key == 0) is some(whole) {
    expect (plan.shortfall, plan.sets, placements) == (0, whole.sets, whole.placements)
  } else {
    whole = report.near_misses.first_where(miss => miss.key == 0) else panic("it's reported")
    expect (plan.shortfall, plan.lacks, placements)
      == (whole.shortfall, whole.lacks, whole.placements)
    expect plan.sets is none
  }
}
