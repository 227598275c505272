// Finds a few groups that have as much as can be had between them.

part of fullset

// A group in a plan, and its part of one set.
pub data Contribution<K> { key: K, placements: List<Placement> }

// A few groups that together fill as many places as all the groups that can help would. The
// placements, the shortfall, the lacks and the sets are what they'd be if these were one group.
pub data Plan<K> {
  // These are in the order in which their keys first appear, and none of them is needless.
  groups: List<Contribution<K>>,
  shortfall: Int,
  lacks: List<Lack>,
  // This is none if the plan lacks something, or if a set has no places to fill.
  sets: Int?,
  // Whether it's sure that no fewer added groups would do, which are those that weren't named.
  is_sure: Bool,
}

// Groups the items by their keys, and picks as few of the groups as it can to fill the checklist. A
// group can help if it holds nothing forbidden, and has an item in stock that some requirement with
// places accepts.
//
// It turns first to the groups whose keys are in `named`, and adds as few others as it can. A named
// group is still left out if it can't help, or is needless.
//
// It fails as `check_groups` does, and also with `:too_many_units` if the groups that can help have
// too large a total for one group.
pub fn plan_groups<Item, K: Key + Copy>(
  items: [Item],
  key: fn(Item) -> K,
  checklist: Checklist<Item>,
  named: [K] = [],
) -> Plan<K> fails InputError {
  spec helping = checklist.helping_members(items, key)

  // Only groups that can help are used.
  claim if succeeds {
    every group in result.groups { checklist.can_help(items, members_of(items, key, group.key)) }
  }

  // The groups share placements that would be right for one group with all of their items, and all
  // the groups that can help couldn't fill more places.
  claim if succeeds {
    members = members_of_any(items, key, result.groups.map(group => group.key))
    any placements: List<Placement> {
      divides(items, key, placements, result.groups)
        and checklist.is_as_one_group(items, members, placements, result)
        and checklist.fills_most(items, helping, placements)
    }
  }

  // It lacks just what all the groups that can help would, as one. This is only a step toward
  // `plans_lack_the_same`. It speaks of the solver's lots, so it's defined in
  // proofs/plan_order.stet.
  claim if succeeds { checklist.are_settled_lacks(items, helping, result.lacks) }

  // It refuses what checking does, and too large a total, with the true reason, and nothing else.
  claim succeeds
    == (checklist.has_good_counts()
      and checklist.total_weight(items, helping) <= Int.max_value()
      and every item in items {
        checklist.has_good_quantities(items, members_of(items, key, key(item)))
      })

  claim if fails error {
    checklist.explains_counts(error)
      or checklist.explains_quantities(items, helping, error)
      or any item in items {
        checklist.explains_quantities(items, members_of(items, key, key(item)), error)
      }
  }

  needs = checklist.needs()
  (helpers, catalog) = checklist.helpers(items, key, needs)
  choice = choose_groups(catalog, needs, Set.of(named.filter_map(k => helpers.position(k))))
  chosen = Set.of(choice.groups.map(group => copy helpers.key_at(group)))

  // The chosen groups are judged as one, which needs no key of its own.
  members = members_among(items, key, chosen)
  proof chosen_can_help(checklist, items, key, helpers, chosen)
  (verdict, is_scarce) = checklist.judge(0, items, members, needs)

  // The choice isn't proved. But a further place could only be filled by a scarce requirement
  // getting another unit.
  if checklist.could_supply(items, key, helpers.difference(chosen), is_scarce) {
    panic("the search left out a group that could fill another place")
  }

  spec keys = chosen
  plan = plan_from(verdict, items, key, chosen, choice.is_sure)
  proof plan_is_right(checklist, items, key, helpers, keys, verdict, is_scarce, plan)
  plan
}

// A plan lacks just the same if the items come in another order, or if other groups are named.
pub proof fn plans_lack_the_same<Item, K: Key + Copy>(
  items: [Item],
  shuffled: [Item],
  key: fn(Item) -> K,
  checklist: Checklist<Item>,
  named: [K],
  other_named: [K],
) {
  require is_permutation(items, shuffled)
  claim if plan_groups(items, key, checklist, named) returns plan
      and plan_groups(shuffled, key, checklist, other_named) returns again {
    again.lacks == plan.lacks
  }

  if plan_groups(items, key, checklist, named) returns plan
      and plan_groups(shuffled, key, checklist, other_named) returns again {
    same_settled_lacks(checklist, items, shuffled, key, plan.lacks, again.lacks)
  }
}

// Returns the keys of the groups that can help, and what each of them offers.
fn Checklist.helpers<Item, K: Key + Copy>(
  self,
  items: [Item],
  key: fn(Item) -> K,
  needs: [Count],
) -> (Set<K>, Catalog) fails InputError {
  from items, key
  proved require @has_needs(needs)
  spec helping = @helping_members(items, key)
  claim if succeeds { @are_helpers(items, key, result.0) }
  claim succeeds
    == (@total_weight(items, helping) <= Int.max_value() and every item in items {
      @has_good_quantities(items, members_of(items, key, key(item)))
    })

  claim if fails error {
    @explains_quantities(items, helping, error) or any item in items {
      @explains_quantities(items, members_of(items, key, key(item)), error)
    }
  }

  groups = members_by_key(items, key)
  var keys = Set<K>(), catalog = Catalog.new(), units: i128 = 0
  for group_key, members in groups {
    invariant every k in keys {
      groups.has(k) and not _rest.has(k) and @can_help(items, groups[k])
    }

    invariant every k, own in groups { _rest.has(k) or keys.has(k) or not @can_help(items, own) }
    invariant every k, own in groups { _rest.has(k) or @has_good_quantities(items, own) }
    invariant units == @total_weight(items, members_of_any(items, key, keys.keys()))

    prove group_key == key(items[members[0]])
    prove members == members_of(items, key, key(items[members[0]]))
    group = @group(items, members)
    proof lots_can_help(self, items, members, group, needs)
    if not group.can_help(needs) { continue }
    proof weigh_one_more(self, items, key, keys.keys(), group_key)
    keys.add(group_key)
    units += group.units
    row_count = group.fitting_row_count(needs)
    catalog.add(take group.lots, row_count)
  }

  prove @are_helpers(items, key, keys)
  proof helpers_are_helping(self, items, key, keys)

  // This comes last, so that any one group's fault is reported as `check_groups` would report it.
  if units > Int.max_value() { fail :too_many_units }
  (keys, catalog)
}

fn Group.can_help(self, needs: [Count]) -> Bool {
  claim result == (@forbidden.is_empty() and @fits_a_place(needs))

  @forbidden.is_empty() and @lots.any(lot => has_a_place(lot, needs))
}

// Returns how many items could fill a place. With reuse, one item has several lots in a row.
fn Group.fitting_row_count(self, needs: [Count]) -> Int {
  var count = 0, last: Int? = none
  for at, lot in @lots {
    if last == @sources[at] or not has_a_place(lot, needs) { continue }
    count += 1
    last = @sources[at]
  }

  count
}

fn has_a_place(lot: Lot, needs: [Count]) -> Bool {
  lot.suits.any(r => needs[r] > 0) or lot.stands_in_for.any(r => needs[r] > 0)
}

// Returns the indexes of the items that have one of these keys.
fn members_among<Item, K: Key + Copy>(
  items: [Item],
  key: fn(Item) -> K,
  keys: Set<K>,
) -> List<Int> {
  claim result == members_of_any(items, key, keys.keys()), are_members(items, result)

  var members = List<Int>()
  for at, item in items {
    invariant members == range_list(0, at).filter(i => keys.keys().has(key(items[i])))
    invariant are_members(items[..at], members)

    if keys.has(key(item)) { members.push(at) }
  }

  members
}

// Returns whether a marked requirement accepts an item that's in stock in one of these groups.
fn Checklist.could_supply<Item, K: Key>(
  self,
  items: [Item],
  key: fn(Item) -> K,
  keys: Set<K>,
  marks: [Bool],
) -> Bool {
  claim result or every item in items { not keys.has(key(item)) or @is_useless(item, marks) }

  marks.has(true) and items.any(item => keys.has(key(item)) and @is_useful(item, marks))
}

// Returns whether the item is in stock, and a marked requirement accepts it.
fn Checklist.is_useful(self, item: Item, marks: [Bool]) -> Bool {
  claim result or @is_useless(item, marks)

  if @quantity(item) <= 0 { return false }
  for at, requirement in @requirements {
    if marks.get(at) != true { continue }
    if requirement.test(item) or passes_any(requirement.substitutes, item) { return true }
  }

  false
}

// Makes a plan from the verdict on the chosen groups as one.
fn plan_from<Item, K: Key + Copy>(
  verdict: Verdict<Int>,
  items: [Item],
  key: fn(Item) -> K,
  take chosen: Set<K>,
  is_sure: Bool,
) -> Plan<K> {
  from chosen
  claim result.groups.map(group => group.key) == (old chosen).keys(), verdict.agrees_with(result)
  claim divides(items, key, verdict.placements(), result.groups)

  (placements, shortfall, lacks, sets): ([Placement], Int, List<Lack>, Int?) = match verdict {
    :qualified(all) => (all.placements, 0, [], all.sets)
    :near_miss(all) => (all.placements, all.shortfall, all.lacks, none)
  }

  Plan { groups: contributions(items, key, chosen, placements), shortfall, lacks, sets, is_sure }
}

// Gives each placement to the group that its item is in.
fn contributions<Item, K: Key + Copy>(
  items: [Item],
  key: fn(Item) -> K,
  take keys: Set<K>,
  placements: [Placement],
) -> List<Contribution<K>> {
  from keys
  claim result.map(group => group.key) == (old keys).keys()
  claim divides(items, key, placements, result)

  var groups = keys.keys().map(group_key => Contribution { key: group_key, placements: [] })
  for placement in placements {
    at = keys.position(key(items[placement.item])) else panic("only chosen groups are placed")
    groups[at].placements.push(placement)
  }

  groups
}
