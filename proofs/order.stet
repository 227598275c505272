// Proves that the order of the items changes no lack. Another order only shuffles a group's table,
// and the solver settles on the same numbers for any order of that.

part of fullset

// The lot that the solver is given for an item, without reuse.
spec fn Checklist.lot_of(self, item: Item) -> Lot {
  opaque

  Lot {
    quantity: max(@units(item), 0),
    suits: @preferring(item, @requirements.size),
    stands_in_for: @substituting(item, @requirements.size),
  }
}

spec fn Checklist.preferring(self, item: Item, end: Int) -> List<Int> {
  range_list(0, end)
    .filter(r => @requirements.get(r) is some(requirement) and requirement.prefers(item))
}

spec fn Checklist.substituting(self, item: Item, end: Int) -> List<Int> {
  range_list(0, end).filter(
    r => @requirements.get(r) is some(requirement)
      and requirement.accepts(item)
      and not requirement.prefers(item)
  )
}

spec fn Checklist.lots_of(self, item: Item) -> List<Lot> {
  opaque

  if not @can_use(item) { return [] }
  lot = @lot_of(item)
  if @allows_reuse { copies_of(lot) } else { [lot] }
}

spec fn copies_of(lot: Lot) -> List<Lot> {
  lot.suits.map(r => Lot { quantity: lot.quantity, suits: [r] })
    + lot.stands_in_for.map(r => Lot { quantity: lot.quantity, suits: [], stands_in_for: [r] })
}

// A group's table. Each item's part of it depends on that item alone.
spec fn Checklist.table_of(self, items: [Item], members: [Int]) -> List<Lot> {
  members.flat_map(at => if items.get(at) is some(item) { @lots_of(item) } else { [] })
}

spec fn Checklist.counts(self) -> List<Count> {
  @requirements.map(requirement => max(requirement.count, 0))
}

spec fn Checklist.filled_counts(self, placements: [Placement]) -> List<Int> {
  range_list(0, @requirements.size).map(r => filled(placements, r))
}

// The placements give each requirement as many units as a settled assignment of the table does. The
// limit on its size is the one that every List has.
spec fn Checklist.is_settled(self, items: [Item], members: [Int], placements: [Placement]) -> Bool {
  opaque

  @table_of(items, members).size <= 1 << 48
    and settles_on(@table_of(items, members), @counts(), @filled_counts(placements))
}

// How often the item at this index puts the lot in a table.
spec fn Checklist.count_at(self, items: [Item], at: Int, lot: Lot) -> Int {
  if items.get(at) is some(item) { @lots_of(item).count_of(lot) } else { 0 }
}

proof fn count_by_member<Item>(
  checklist: Checklist<Item>,
  items: [Item],
  members: [Int],
  lot: Lot,
) {
  require every at in members { 0 <= at < items.size }
  decreases members.size
  claim checklist.table_of(items, members).count_of(lot)
    == members.sum(at => checklist.count_at(items, at, lot))

  last = members.last() else return
  earlier = members[..members.size - 1]
  count_by_member(checklist, items, earlier, lot)
  prove checklist.table_of(items, members)
    == checklist.table_of(items, earlier) + checklist.lots_of(items[last])
}

// Picking the same items from another order only shuffles their table.
proof fn same_table<Item>(
  checklist: Checklist<Item>,
  items: [Item],
  shuffled: [Item],
  is_picked: fn(Item) -> Bool,
) {
  spec members = range_list(0, items.size).filter(at => is_picked(items[at]))
  spec others = range_list(0, shuffled.size).filter(at => is_picked(shuffled[at]))
  spec table = checklist.table_of(items, members)
  spec other_table = checklist.table_of(shuffled, others)

  require is_permutation(items, shuffled)

  claim is_permutation(table, other_table)

  prove every lot in table + other_table { table.count_of(lot) == other_table.count_of(lot) } by {
    count_of_picked(checklist, items, is_picked, lot)
    count_of_picked(checklist, shuffled, is_picked, lot)
    permutation_sum(items, shuffled, item => checklist.count_if(is_picked(item), item, lot))
  }
}

spec fn Checklist.count_if(self, is_picked: Bool, item: Item, lot: Lot) -> Int {
  if is_picked { @lots_of(item).count_of(lot) } else { 0 }
}

// This turns the sum over the members into one over the items, which another order doesn't change.
proof fn count_of_picked<Item>(
  checklist: Checklist<Item>,
  items: [Item],
  is_picked: fn(Item) -> Bool,
  lot: Lot,
) {
  spec members = range_list(0, items.size).filter(at => is_picked(items[at]))
  claim checklist.table_of(items, members).count_of(lot)
    == items.sum(item => checklist.count_if(is_picked(item), item, lot))

  count_by_member(checklist, items, members, lot)
  filter_sum(
    range_list(0, items.size),
    at => is_picked(items[at]),
    at => checklist.count_at(items, at, lot),
  )
  prove members.sum(at => checklist.count_at(items, at, lot))
    == range_list(0, items.size).sum(at => checklist.count_if(is_picked(items[at]), items[at], lot))
}

proof fn same_units_placed<Item, K: Key>(
  checklist: Checklist<Item>,
  items: [Item],
  shuffled: [Item],
  key: fn(Item) -> K,
  group_key: K,
  placements: [Placement],
  other: [Placement],
) {
  require is_permutation(items, shuffled)
  require checklist.is_settled(items, members_of(items, key, group_key), placements)
  require checklist.is_settled(shuffled, members_of(shuffled, key, group_key), other)
  claim checklist.filled_counts(placements) == checklist.filled_counts(other)

  same_table(checklist, items, shuffled, item => key(item) == group_key)
  settles_one_way(
    checklist.table_of(items, members_of(items, key, group_key)),
    checklist.table_of(shuffled, members_of(shuffled, key, group_key)),
    checklist.counts(),
    checklist.filled_counts(placements),
    checklist.filled_counts(other),
  )
}

proof fn same_filled_same_lacks<Item>(
  checklist: Checklist<Item>,
  a: [Placement],
  b: [Placement],
  lacks: [Lack],
  other: [Lack],
) {
  require checklist.filled_counts(a) == checklist.filled_counts(b)
  require checklist.lists_lacks(a, lacks), checklist.lists_lacks(b, other)
  claim lacks == other

  filter_same(
    range_list(0, checklist.requirements.size),
    r => checklist.unfilled(a, r) > 0,
    r => checklist.unfilled(b, r) > 0,
  )
}

// A near miss can't qualify in another order. It would have to lack nothing, so it holds a
// forbidden item, and that's still there.
proof fn stays_near_miss<Item, K: Key>(
  checklist: Checklist<Item>,
  items: [Item],
  shuffled: [Item],
  key: fn(Item) -> K,
  miss: NearMiss<K>,
  other: Qualified<K>,
) {
  require is_permutation(items, shuffled)
  require checklist.falls_short(items, members_of(items, key, miss.key), miss)
  claim not checklist.has_everything(shuffled, members_of(shuffled, key, miss.key), other)

  if not checklist.has_everything(shuffled, members_of(shuffled, key, miss.key), other) { return }
  same_units_placed(checklist, items, shuffled, key, miss.key, miss.placements, other.placements)
  prove every r in 0..checklist.requirements.size { checklist.unfilled(miss.placements, r) == 0 }
  at = miss.forbidden[0]
  prove 0 <= at < items.size
    and key(items[at]) == miss.key
    and checklist.forbids(items[at])
    and checklist.units(items[at]) > 0

  prove every item in shuffled {
    not (key(item) == miss.key and checklist.forbids(item) and checklist.units(item) > 0)
  }
}
