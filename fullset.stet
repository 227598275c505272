// Finds which groups of items meet a list of requirements, and says what each of the others lacks.

pub module

part fullset_plan
part fullset_rules
part proofs/table
part proofs/verdicts
part proofs/order
part proofs/plans
part proofs/plan_order

import ./solver/assignment {
  Count, Lot, Share, fits_marked, is_best, is_fair, is_in_stock, is_most_sets, is_valid, makes_sets,
  marked_limit, marked_within_supply, total_units, units_for, units_from, unmarked_needs,
}
import ./solver/best { Assignment, best_assignment, most_sets }
import ./solver/catalog { Catalog }
import ./solver/choice { choose_groups }
import ./solver/settled { settles_beside, settles_on, settles_one_way, settles_with }

// Asks for `count` items that pass `test`. Each of those is one place to fill.
//
// A test is a named function, with `_` for the item if it has other arguments, as in
// `is_part(_, "bolt")`.
pub data Requirement<Item> {
  name: Text,
  test: fn(Item) -> Bool,
  count: Int = 1,
  // An item that passes one of these will do instead, if that lets the group fill more places.
  substitutes: List<fn(Item) -> Bool> = [],
}

// What a group has to have.
pub data Checklist<Item> {
  requirements: List<Requirement<Item>>,
  // An item that passes one of these tests keeps its group from qualifying, and fills no place.
  forbidden: List<fn(Item) -> Bool> = [],
  // Lets an item count toward several requirements, though still only once toward each.
  allows_reuse: Bool = false,
  // For an item that stands for several identical ones, as a row of stock does. Each of its units
  // counts as an item, so a quantity of 0 counts as none.
  quantity: fn(Item) -> Int = just_one,
}

fn just_one<Item>(_item: Item) -> Int { 1 }

// Says that an item fills some of a requirement's places. `item` is an index into the list that was
// passed to `check_groups` or `plan_groups`, and `requirement` is one into the checklist's
// requirements.
pub data Placement { item: Int, requirement: Int, count: Int, is_substitute: Bool = false }

// Says that `count` of a requirement's places stay unfilled.
pub data Lack { requirement: Int, name: Text, count: Int }

// A group that has everything.
pub data Qualified<K> {
  key: K,
  // How many complete sets it could supply at once. This is none if a set has no places to fill.
  // With reuse, they're counted for each requirement by itself, so one item may serve in two sets.
  sets: Int?,
  // One complete set.
  placements: List<Placement>,
}

// A group that doesn't qualify. It would if it got what it lacks, and lost what's forbidden.
pub data NearMiss<K> {
  key: K,
  // The fewest places that must stay unfilled.
  shortfall: Int,
  // Which places those are. If requirements compete for an item, one that would only take it as a
  // substitute goes short, or else the later one.
  lacks: List<Lack>,
  // How the other places are filled.
  placements: List<Placement>,
  // The indexes of its forbidden items.
  forbidden: List<Int>,
}

// Each group is in one of the two lists. The qualifying ones are in the order in which their keys
// first appear. The near misses have the smallest shortfall first, then the fewest forbidden items,
// and then are in that same order.
pub data Report<K> { qualifying: List<Qualified<K>>, near_misses: List<NearMiss<K>> }

pub type InputError =
  | negative_count(Text)    // This holds the requirement's name.
  | negative_quantity(Int)  // This holds the item's index.
  | too_many_places
  | too_many_units

InputError is Shown {
  fn text(self) -> Text {
    match self {
      :negative_count(name) => "the requirement \"{name}\" has a negative count"
      :negative_quantity(item) => "item {item} has a negative quantity"
      :too_many_places => "the requirements' counts add up to more than an Int can hold"
      :too_many_units => "a group's quantities add up to more than an Int can hold"
    }
  }
}

// Groups the items by their keys, and checks each group against the checklist.
pub fn check_groups<Item, K: Key + Copy>(
  items: [Item],
  key: fn(Item) -> K,
  checklist: Checklist<Item>,
) -> Report<K> fails InputError {
  // Each group is reported exactly once.
  claim if succeeds {
    every item in items {
      result.qualifying.count(group => group.key == key(item))
          + result.near_misses.count(miss => miss.key == key(item))
        == 1
    }
  }

  // No other group is reported.
  claim if succeeds {
    (every group in result.qualifying { members_of(items, key, group.key).size > 0 })
      and every miss in result.near_misses { members_of(items, key, miss.key).size > 0 }
  }

  // Each group is judged on its own items, and what the report says of it is true.
  claim if succeeds {
    every group in result.qualifying {
      checklist.has_everything(items, members_of(items, key, group.key), group)
    }
  }

  claim if succeeds {
    every miss in result.near_misses {
      checklist.falls_short(items, members_of(items, key, miss.key), miss)
    }
  }

  // No near miss comes after one that lacks more, or lacks as much and has more that's forbidden.
  claim if succeeds {
    every i, miss in result.near_misses {
      every earlier in result.near_misses[..i] {
        earlier.shortfall < miss.shortfall
          or (earlier.shortfall == miss.shortfall and earlier.forbidden.size <= miss.forbidden.size)
      }
    }
  }

  // Bad input is refused, with the true reason, and nothing else is.
  claim succeeds
    == (checklist.has_good_counts() and every item in items {
      checklist.has_good_quantities(items, members_of(items, key, key(item)))
    })

  claim if fails error {
    checklist.explains_counts(error) or any item in items {
      checklist.explains_quantities(items, members_of(items, key, key(item)), error)
    }
  }

  needs = checklist.needs()
  groups = members_by_key(items, key)
  var qualifying = List<Qualified<K>>(), near_misses = List<NearMiss<K>>()
  for group_key, members in groups {
    invariant every k, _ in groups {
      qualifying.count(group => group.key == k) + near_misses.count(miss => miss.key == k)
        == Int(not _rest.has(k))
    }

    invariant every group in qualifying {
      groups.has(group.key) and checklist.has_everything(items, groups[group.key], group)
    }

    invariant every miss in near_misses {
      groups.has(miss.key) and checklist.falls_short(items, groups[miss.key], miss)
    }

    invariant every k, own in groups { _rest.has(k) or checklist.has_good_quantities(items, own) }

    prove group_key == key(items[members[0]])
    prove members == members_of(items, key, key(items[members[0]]))
    match checklist.judge(group_key, items, members, needs).0 {
      :qualified(group) => qualifying.push(group)
      :near_miss(miss) => near_misses.push(miss)
    }
  }

  near_misses.sort_by(miss => (miss.shortfall, miss.forbidden.size))
  Report { qualifying, near_misses }
}

// A near miss is still one, and lacks just the same, if the items come in another order.
pub proof fn order_changes_no_lack<Item, K: Key + Copy>(
  items: [Item],
  shuffled: [Item],
  key: fn(Item) -> K,
  checklist: Checklist<Item>,
) {
  require is_permutation(items, shuffled)
  claim if check_groups(items, key, checklist) returns report
      and check_groups(shuffled, key, checklist) returns again {
    every miss in report.near_misses {
      (every other in again.near_misses { other.key != miss.key or other.lacks == miss.lacks })
        and every other in again.qualifying { other.key != miss.key }
    }
  }

  if check_groups(items, key, checklist) returns report
      and check_groups(shuffled, key, checklist) returns again {
    prove every miss in report.near_misses {
      every other in again.near_misses {
        if other.key == miss.key { other.lacks == miss.lacks }
      }
    } by {
      same_units_placed(
        checklist, items, shuffled, key, miss.key, miss.placements, other.placements,
      )
      same_filled_same_lacks(checklist, miss.placements, other.placements, miss.lacks, other.lacks)
    }

    prove every miss in report.near_misses {
      every other in again.qualifying { other.key != miss.key }
    } by {
      stays_near_miss(checklist, items, shuffled, key, miss, other)
    }
  }
}

// Returns the indexes of each key's items.
fn members_by_key<Item, K: Key + Copy>(items: [Item], key: fn(Item) -> K) -> Map<K, List<Int>> {
  claim every item in items { result.has(key(item)) }
  claim every k, members in result {
    members == members_of(items, key, k) and members.size > 0 and are_members(items, members)
  }

  var groups = Map<K, List<Int>>()
  for at, item in items {
    invariant every earlier in items[..at] { groups.has(key(earlier)) }
    invariant every _, members in groups { members.size > 0 and are_members(items[..at], members) }
    invariant every k, members in groups {
      members == range_list(0, at).filter(i => key(items[i]) == k)
    }

    prove if not groups.has(key(item)) {
      range_list(0, at).filter(i => key(items[i]) == key(item)).is_empty()
    }

    groups.get_or_insert(key(item), []).push(at)
  }

  groups
}

type Verdict<K> = qualified(Qualified<K>) | near_miss(NearMiss<K>)

// Decides whether one group qualifies, and marks the requirements that it has too few units for.
fn Checklist.judge<Item, K: Copy>(
  self,
  take key: K,
  items: [Item],
  members: [Int],
  needs: [Count],
) -> (Verdict<K>, List<Bool>) fails InputError {
  proved require are_members(items, members), @has_needs(needs)
  claim succeeds == @has_good_quantities(items, members)
  claim if fails error { @explains_quantities(items, members, error) }
  claim if succeeds {
    match result.0 {
      :qualified(found) => identical(found.key, key) and @has_everything(items, members, found)
      :near_miss(miss) => identical(miss.key, key) and @falls_short(items, members, miss)
    }
  }

  claim if succeeds {
    @is_bottleneck(items, members, total_filled(result.0.placements()), result.1)
  }

  claim if succeeds {
    @settles_with(items, members, result.0.placements(), result.1)
  }

  group = @group(items, members)
  best = best_assignment(group.lots, needs)
  placements = best.shares.map(share => group.placement(share))
  proof as_placements(self, items, members, group, best.shares, placements)
  prove every r, count in best.unfilled { count == @unfilled(placements, r) }
  prove needs == @counts()
  prove @filled_counts(placements) == range_list(0, needs.size).map(r => units_for(best.shares, r))
  prove @is_settled(items, members, placements)
  proof scarce_is_bottleneck(
    self,
    items,
    members,
    group,
    needs,
    total_filled(placements),
    best.is_scarce,
  )
  if best.shortfall == 0 and group.forbidden.is_empty() {
    sets = most_sets(group.lots, needs)
    proof if sets is some(count) {
      most_sets_are_counted(self, items, members, group, needs, count)
    }

    prove every count in best.unfilled { count == 0 }
    return (:qualified(Qualified { key, sets, placements }), best.is_scarce)
  }

  proof best_fills_most(self, items, members, group, needs, best.shares, placements)
  proof if not @allows_reuse {
    fair_shares_are_fair(self, items, members, group, needs, best.shares, placements)
  }

  prove needs == @requirements.map(requirement => requirement.count)
  lacks = @lacks(best)
  miss = NearMiss { key, shortfall: best.shortfall, lacks, placements, forbidden: group.forbidden }
  (:near_miss(miss), best.is_scarce)
}

// A group as the solver sees it. `sources` has the index of the item that each lot came from.
type Group {
  lots: List<Lot> = [],
  sources: List<Int> = [],
  units: Count = 0,
  forbidden: List<Int> = [],
}

fn Group.add(edit self, source: Int, take lot: Lot) fails InputError {
  @units = @units.checked_add(lot.quantity) else fail :too_many_units
  @lots.push(lot)
  @sources.push(source)
}

fn Group.placement(self, share: Share) -> Placement {
  Placement {
    item: @sources[share.lot],
    requirement: share.requirement,
    count: share.units,
    is_substitute: @lots[share.lot].stands_in_for.has(share.requirement),
  }
}

// Returns the number of places of each requirement.
fn Checklist.needs(self) -> List<Count> fails InputError {
  claim succeeds == @has_good_counts()
  claim if fails error { @explains_counts(error) }
  claim if succeeds { @has_needs(result) }

  var needs = List<Count>(), total = 0
  for done, requirement in @requirements {
    invariant total == @requirements[..done].sum(other => max(other.count, 0))

    need = Count.of(requirement.count) else fail :negative_count(requirement.name)
    total = total.checked_add(need) else fail :too_many_places
    needs.push(need)
  }

  needs
}

// Gathers the items whose indexes are in `members`.
fn Checklist.group(self, items: [Item], members: [Int]) -> Group fails InputError {
  require members.all(at => 0 <= at < items.size)
  proved require is_rising(members)
  claim succeeds == @has_good_quantities(items, members)
  claim if fails error { @explains_quantities(items, members, error) }
  claim if succeeds { result.forbidden == @forbidden_among(items, members) }
  claim if succeeds { result.units == @total_weight(items, members) }
  claim if succeeds { @describes(result, items, members) }
  claim if succeeds { result.lots == @table_of(items, members) }
  claim if succeeds and not @allows_reuse {
    result.sources == members.filter(at => @can_use(items[at]))
  }

  var group = Group {}
  for done, at in members {
    // The claims hold of the members so far.
    invariant group.forbidden == @forbidden_among(items, members[..done])
    invariant group.units == @total_weight(items, members[..done])
    invariant every i in members[..done] { @units(items[i]) >= 0 }
    invariant @describes(group, items, members[..done])
    invariant group.lots == @table_of(items, members[..done])
    invariant @allows_reuse or group.sources == members[..done].filter(i => @can_use(items[i]))

    prove @total_weight(items, members) >= group.units + @weight(items[at])
    spec before = group
    @gather(edit group, at, items[at])
    proof describes_one_more(
      self,
      items,
      members,
      done,
      before,
      group.lots[before.lots.size..],
      group,
    )
  }

  group
}

// Adds the item whose index is `at`.
fn Checklist.gather(self, edit group: Group, at: Int, item: Item) fails InputError {
  spec total = old group.units + @weight(item)
  claim if succeeds { @units(item) >= 0 and group.units == total }
  claim if fails error {
    if @units(item) < 0 {
      error == :negative_quantity(at)
    } else {
      error == :too_many_units and total > Int.max_value()
    }
  }

  claim if succeeds {
    group.forbidden
      == if @forbids(item) and @units(item) > 0 {
        old group.forbidden + [at]
      } else {
        old group.forbidden
      }
  }

  claim if succeeds {
    group.lots.size >= old group.lots.size
      and group.has_gained(old group, at, group.lots[old group.lots.size..])
      and @are_lots_of(group.lots[old group.lots.size..], item)
  }

  claim if succeeds { group.lots == old group.lots + @lots_of(item) }

  prove @units(item) == @quantity(item)
  quantity = Count.of(@quantity(item)) else fail :negative_quantity(at)
  if quantity == 0 { return }
  if passes_any(@forbidden, item) {
    group.forbidden.push(at)
    return
  }

  lot = @lot(item, quantity)
  prove lot == @lot_of(item)
  if @allows_reuse {
    copies = copies_for_reuse(lot)
    proof copies_are_lots(self, item, lot, copies)
    for done, own in take copies {
      invariant group.units == old group.units + done * quantity

      group.add(at, own)
    }
  } else {
    group.add(at, lot)
  }
}

fn Checklist.lot(self, item: Item, quantity: Count) -> Lot {
  claim result.quantity == quantity
  claim result.suits == @preferring(item, @requirements.size)
  claim result.stands_in_for == @substituting(item, @requirements.size)
  claim @lists_terms(result, item, @requirements.size)
  claim result.suits.size + result.stands_in_for.size
    == @requirements.count(requirement => requirement.accepts(item))

  var lot = Lot { quantity, suits: [] }
  for at, requirement in @requirements {
    invariant lot.suits == @preferring(item, at)
    invariant lot.stands_in_for == @substituting(item, at)
    invariant @lists_terms(lot, item, at)
    invariant lot.suits.size + lot.stands_in_for.size
      == @requirements[..at].count(other => other.accepts(item))

    prove requirement.prefers(item) == requirement.test(item)
    if requirement.test(item) {
      lot.suits.push(at)
    } else if passes_any(requirement.substitutes, item) {
      lot.stands_in_for.push(at)
    }
  }

  lot
}

fn passes_any<Item>(tests: [fn(Item) -> Bool], item: Item) -> Bool {
  claim result == passes_one_of(tests, item)

  for at, test in tests {
    invariant every i in 0..at { not passes(tests, i, item) }

    prove passes(tests, at, item) == test(item) by { unfold passes(tests, at, item) }
    if test(item) { return true }
  }

  false
}

// Gives each requirement its own copy of a lot, so that they don't compete for it.
fn copies_for_reuse(lot: Lot) -> List<Lot> {
  claim are_copies(result, lot), result == copies_of(lot)

  lot.suits.map(requirement => Lot { quantity: lot.quantity, suits: [requirement] })
    + lot.stands_in_for.map(requirement => Lot {
      quantity: lot.quantity,
      suits: [],
      stands_in_for: [requirement],
    })
}

fn Checklist.lacks(self, best: Assignment) -> List<Lack> {
  claim @names_lacks(result, best.unfilled, best.unfilled.size)

  var lacks = List<Lack>()
  for requirement, count in best.unfilled {
    invariant @names_lacks(lacks, best.unfilled, requirement)

    if count > 0 {
      lacks.push(Lack { requirement, name: @requirements[requirement].name, count })
    }
  }

  lacks
}
