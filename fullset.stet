// Finds which groups of items meet a list of requirements, and says what each of the others lacks.

pub module

import ./solver/assignment { Count, Lot, Share }
import ./solver/best { Assignment, best_assignment, most_sets }

// Asks for `count` items that pass `test`. Each of those is one place to fill.
//
// A test is a named function, with `_` for the item if it has other arguments, as in
// `is_part(_, "bolt")`.
pub data Requirement<Item> {
  name: Text,
  test: fn(Item) -> Bool,
  count: Int = 1,
  // An item that passes one of these will do instead, if that lets the group fill more places.
  substitutes: List<fn(Item) -> Bool> = [],
}

// What a group has to have.
pub data Checklist<Item> {
  requirements: List<Requirement<Item>>,
  // An item that passes one of these tests keeps its group from qualifying, and fills no place.
  forbidden: List<fn(Item) -> Bool> = [],
  // Lets an item count toward several requirements, though still only once toward each.
  allows_reuse: Bool = false,
  // For an item that stands for several identical ones, as a row of stock does. Each of its units
  // counts as an item, so a quantity of 0 counts as none.
  quantity: fn(Item) -> Int = just_one,
}

fn just_one<Item>(_item: Item) -> Int { 1 }

// Says that an item fills some of a requirement's places. `item` is an index into the list that was
// passed to `check_groups`, and `requirement` is one into the checklist's requirements.
pub data Placement { item: Int, requirement: Int, count: Int, is_substitute: Bool = false }

// Says that `count` of a requirement's places stay unfilled.
pub data Lack { requirement: Int, name: Text, count: Int }

// A group that has everything.
pub data Qualified<K> {
  key: K,
  // How many complete sets it could supply at once. This is none if a set has no places to fill.
  sets: Int?,
  // One complete set.
  placements: List<Placement>,
}

// A group that doesn't qualify. It would if it got what it lacks, and lost what's forbidden.
pub data NearMiss<K> {
  key: K,
  // The fewest places that must stay unfilled.
  shortfall: Int,
  // Which places those are. If requirements compete for an item, one that would only take it as a
  // substitute goes short, or else the later one.
  lacks: List<Lack>,
  // How the other places are filled.
  placements: List<Placement>,
  // The indexes of its forbidden items.
  forbidden: List<Int>,
}

// Each group is in one of the two lists. The qualifying ones are in the order in which their keys
// first appear. The near misses have the smallest shortfall first, then the fewest forbidden items,
// and then are in that same order.
pub data Report<K> { qualifying: List<Qualified<K>>, near_misses: List<NearMiss<K>> }

pub type InputError =
  | negative_count(Text)    // This holds the requirement's name.
  | negative_quantity(Int)  // This holds the item's index.
  | too_many_places
  | too_many_units

InputError is Shown {
  fn text(self) -> Text {
    match self {
      :negative_count(name) => "the requirement \"{name}\" has a negative count"
      :negative_quantity(item) => "item {item} has a negative quantity"
      :too_many_places => "the requirements' counts add up to more than an Int can hold"
      :too_many_units => "a group's quantities add up to more than an Int can hold"
    }
  }
}

// Groups the items by their keys, and checks each group against the checklist.
pub fn check_groups<Item, K: Key + Copy + Owned>(
  items: [Item],
  key: fn(Item) -> K,
  checklist: Checklist<Item>,
) -> Report<K> fails InputError {
  needs = checklist.needs()
  var groups = Map<K, List<Int>>()
  for at, item in items { groups.get_or_insert(key(item), []).push(at) }

  var report = Report<K> { qualifying: [], near_misses: [] }
  for group_key, members in groups {
    group = checklist.group(items, members)
    best = best_assignment(group.lots, needs)
    placements = best.shares.map(share => group.placement(share))
    if best.shortfall == 0 and group.forbidden.is_empty() {
      report.qualifying.push(Qualified {
        key: group_key,
        sets: most_sets(group.lots, needs),
        placements,
      })
    } else {
      report.near_misses.push(NearMiss {
        key: group_key,
        shortfall: best.shortfall,
        lacks: checklist.lacks(best),
        placements,
        forbidden: group.forbidden,
      })
    }
  }

  report.near_misses.sort_by(miss => (miss.shortfall, miss.forbidden.size))
  report
}

// A group as the solver sees it. `sources` has the index of the item that each lot came from.
type Group {
  lots: List<Lot> = [],
  sources: List<Int> = [],
  units: Count = 0,
  forbidden: List<Int> = [],
}

fn Group.add(edit self, source: Int, take lot: Lot) fails InputError {
  @units = @units.checked_add(lot.quantity) else fail :too_many_units
  @lots.push(lot)
  @sources.push(source)
}

fn Group.placement(self, share: Share) -> Placement {
  Placement {
    item: @sources[share.lot],
    requirement: share.requirement,
    count: share.units,
    is_substitute: @lots[share.lot].stands_in_for.has(share.requirement),
  }
}

// Returns the number of places of each requirement.
fn Checklist.needs(self) -> List<Count> fails InputError {
  var needs = List<Count>(), total = 0
  for requirement in @requirements {
    need = Count.of(requirement.count) else fail :negative_count(requirement.name)
    total = total.checked_add(need) else fail :too_many_places
    needs.push(need)
  }

  needs
}

fn Checklist.group(self, items: [Item], members: [Int]) -> Group fails InputError {
  var group = Group {}
  for at in members {
    item = items[at]
    quantity = Count.of(@quantity(item)) else fail :negative_quantity(at)
    if quantity == 0 { continue }
    if @forbidden.any(is_forbidden => is_forbidden(item)) {
      group.forbidden.push(at)
    } else if @allows_reuse {
      for lot in copies_for_reuse(@lot(item, quantity)) { group.add(at, lot) }
    } else {
      group.add(at, @lot(item, quantity))
    }
  }

  group
}

fn Checklist.lot(self, item: Item, quantity: Count) -> Lot {
  var lot = Lot { quantity, suits: [] }
  for at, requirement in @requirements {
    if requirement.test(item) {
      lot.suits.push(at)
    } else if requirement.substitutes.any(will_do => will_do(item)) {
      lot.stands_in_for.push(at)
    }
  }

  lot
}

// Gives each requirement its own copy of a lot, so that they don't compete for it.
fn copies_for_reuse(lot: Lot) -> List<Lot> {
  lot.suits.map(requirement => Lot { quantity: lot.quantity, suits: [requirement] })
    + lot.stands_in_for.map(requirement => Lot {
      quantity: lot.quantity,
      suits: [],
      stands_in_for: [requirement],
    })
}

fn Checklist.lacks(self, best: Assignment) -> List<Lack> {
  var lacks = List<Lack>()
  for requirement, count in best.unfilled {
    if count > 0 {
      lacks.push(Lack { requirement, name: @requirements[requirement].name, count })
    }
  }

  lacks
}
