// Finds a few groups that have as much as can be had between them.

part of fullset

// A group in a plan, and its part of one set.
pub data Contribution<K> { key: K, placements: List<Placement> }

// A few groups that together fill as many places as all the groups that can help would. The
// placements, the shortfall, the lacks and the sets are what they'd be if these were one group.
pub data Plan<K> {
  // These are in the order in which their keys first appear, and none of them is needless.
  groups: List<Contribution<K>>,
  shortfall: Int,
  lacks: List<Lack>,
  // This is none if the plan lacks something, or if a set has no places to fill.
  sets: Int?,
  // Whether it's sure that no fewer groups would do.
  is_sure: Bool,
}

// Groups the items by their keys, and picks as few of the groups as it can to fill the checklist. A
// group can help if it holds nothing forbidden, and has an item in stock that some requirement with
// places accepts.
//
// It fails as `check_groups` does, and also with `:too_many_units` if the groups that can help have
// too large a total for one group.
pub fn plan_groups<Item, K: Key + Copy>(
  items: [Item],
  key: fn(Item) -> K,
  checklist: Checklist<Item>,
) -> Plan<K> fails InputError {
  needs = checklist.needs()
  (helpers, catalog) = checklist.helpers(items, key, needs)
  choice = choose_groups(catalog, needs)
  keys = Set.of(choice.groups.map(group => helpers[group]))

  // The chosen groups are judged as one, which needs no key of its own.
  match checklist.judge(0, items, members_among(items, key, keys), needs) {
    :qualified(all) => Plan {
      groups: contributions(items, key, keys, all.placements),
      shortfall: 0,
      lacks: [],
      sets: all.sets,
      is_sure: choice.is_sure,
    }
    :near_miss(all) => Plan {
      groups: contributions(items, key, keys, all.placements),
      shortfall: all.shortfall,
      lacks: all.lacks,
      sets: none,
      is_sure: choice.is_sure,
    }
  }
}

// Returns the keys of the groups that can help, and what each of them offers.
fn Checklist.helpers<Item, K: Key + Copy>(
  self,
  items: [Item],
  key: fn(Item) -> K,
  needs: [Count],
) -> (List<K>, Catalog) fails InputError {
  from items, key

  var keys = List<K>(), catalog = Catalog.new(), units: i128 = 0
  for group_key, members in members_by_key(items, key) {
    group = @group(items, members)
    if not group.can_help(needs) { continue }
    keys.push(group_key)
    units += group.units
    catalog.add(take group.lots)
  }

  // This comes last, so that any one group's fault is reported as `check_groups` would report it.
  if units > Int.max_value() { fail :too_many_units }
  (keys, catalog)
}

fn Group.can_help(self, needs: [Count]) -> Bool {
  @forbidden.is_empty()
    and @lots.any(
      lot => lot.suits.any(r => needs[r] > 0) or lot.stands_in_for.any(r => needs[r] > 0)
    )
}

// Returns the indexes of the items that have one of these keys.
fn members_among<Item, K: Key>(items: [Item], key: fn(Item) -> K, keys: Set<K>) -> List<Int> {
  var members = List<Int>()
  for at, item in items {
    if keys.has(key(item)) { members.push(at) }
  }

  members
}

// Gives each placement to the group that its item is in.
fn contributions<Item, K: Key + Copy>(
  items: [Item],
  key: fn(Item) -> K,
  take keys: Set<K>,
  placements: [Placement],
) -> List<Contribution<K>> {
  from keys

  var groups = keys.map(group_key => Contribution { key: group_key, placements: [] })
  for placement in placements {
    at = keys.position(key(items[placement.item])) else panic("only chosen groups are placed")
    groups[at].placements.push(placement)
  }

  groups
}
