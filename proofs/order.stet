// Proves that the order of the items changes no lack. Another order only shuffles a group's table,
// and the solver settles on the same numbers for any order of that.

part of fullset

// The lot that the solver is given for an item, without reuse.
spec fn Checklist.lot_of(self, item: Item) -> Lot {
  opaque

  Lot {
    quantity: max(@units(item), 0),
    suits: @preferring(item, @requirements.size),
    stands_in_for: @substituting(item, @requirements.size),
  }
}

spec fn Checklist.preferring(self, item: Item, end: Int) -> List<Int> {
  range_list(0, end)
    .filter(r => @requirements.get(r) is some(requirement) and requirement.prefers(item))
}

spec fn Checklist.substituting(self, item: Item, end: Int) -> List<Int> {
  range_list(0, end).filter(
    r => @requirements.get(r) is some(requirement)
      and requirement.accepts(item)
      and not requirement.prefers(item)
  )
}

spec fn Checklist.lots_of(self, item: Item) -> List<Lot> {
  opaque

  if not @can_use(item) { return [] }
  lot = @lot_of(item)
  if @allows_reuse { copies_of(lot) } else { [lot] }
}

spec fn copies_of(lot: Lot) -> List<Lot> {
  lot.suits.map(r => Lot { quantity: lot.quantity, suits: [r] })
    + lot.stands_in_for.map(r => Lot { quantity: lot.quantity, suits: [], stands_in_for: [r] })
}

// A group's table. Each item's part of it depends on that item alone.
spec fn Checklist.table_of(self, items: [Item], members: [Int]) -> List<Lot> {
  members.flat_map(at => if items.get(at) is some(item) { @lots_of(item) } else { [] })
}

spec fn Checklist.counts(self) -> List<Count> {
  @requirements.map(requirement => max(requirement.count, 0))
}

// The placements give each requirement as many units as a settled assignment of the table does. The
// limit on its size is the one that every List has.
spec fn Checklist.is_settled(self, items: [Item], members: [Int], placements: [Placement]) -> Bool {
  opaque

  @table_of(items, members).size <= 1 << 48
    and settles_on(
      @table_of(items, members),
      @counts(),
      range_list(0, @requirements.size).map(r => filled(placements, r)),
    )
}

// How often a lot is in a group's table can be added up over all the items.
proof fn count_in_table<Item, K: Key>(
  checklist: Checklist<Item>,
  items: [Item],
  key: fn(Item) -> K,
  group_key: K,
  lot: Lot,
  end: Int,
) {
  require 0 <= end <= items.size
  decreases end
  claim checklist.table_of(items, range_list(0, end).filter(at => key(items[at]) == group_key))
      .count_of(lot)
    == items[..end].sum(item => if key(item) == group_key {
      checklist.lots_of(item).count_of(lot)
    } else {
      0
    })

  if end == 0 { return }
  count_in_table(checklist, items, key, group_key, lot, end - 1)
  earlier = range_list(0, end - 1).filter(at => key(items[at]) == group_key)
  members = range_list(0, end).filter(at => key(items[at]) == group_key)
  if key(items[end - 1]) == group_key {
    prove members == earlier + [end - 1]
    prove checklist.table_of(items, members)
      == checklist.table_of(items, earlier) + checklist.lots_of(items[end - 1])
  } else {
    prove members == earlier
  }
}

proof fn same_units_placed<Item, K: Key>(
  checklist: Checklist<Item>,
  items: [Item],
  shuffled: [Item],
  key: fn(Item) -> K,
  group_key: K,
  placements: [Placement],
  other: [Placement],
) {
  require is_permutation(items, shuffled)
  require checklist.is_settled(items, members_of(items, key, group_key), placements)
  require checklist.is_settled(shuffled, members_of(shuffled, key, group_key), other)
  claim every r in 0..checklist.requirements.size { filled(placements, r) == filled(other, r) }

  lots = checklist.table_of(items, members_of(items, key, group_key))
  other_lots = checklist.table_of(shuffled, members_of(shuffled, key, group_key))
  prove every lot in lots + other_lots { lots.count_of(lot) == other_lots.count_of(lot) } by {
    count_in_table(checklist, items, key, group_key, lot, items.size)
    count_in_table(checklist, shuffled, key, group_key, lot, shuffled.size)
    permutation_sum(items, shuffled, item => if key(item) == group_key {
      checklist.lots_of(item).count_of(lot)
    } else {
      0
    })
  }

  units = range_list(0, checklist.requirements.size).map(r => filled(placements, r))
  other_units = range_list(0, checklist.requirements.size).map(r => filled(other, r))

  settles_one_way(lots, other_lots, checklist.counts(), units, other_units)
}

proof fn same_lacks<Item, K: Key>(
  checklist: Checklist<Item>,
  items: [Item],
  shuffled: [Item],
  key: fn(Item) -> K,
  miss: NearMiss<K>,
  other: NearMiss<K>,
) {
  require is_permutation(items, shuffled)
  require checklist.falls_short(items, members_of(items, key, miss.key), miss)
  require checklist.falls_short(shuffled, members_of(shuffled, key, miss.key), other)
  claim miss.lacks == other.lacks

  same_units_placed(checklist, items, shuffled, key, miss.key, miss.placements, other.placements)
  prove checklist.lists_lacks(miss.placements, miss.lacks)
    and checklist.lists_lacks(other.placements, other.lacks)
  filter_same(
    range_list(0, checklist.requirements.size),
    r => checklist.unfilled(miss.placements, r) > 0,
    r => checklist.unfilled(other.placements, r) > 0,
  )
}

// A near miss can't qualify in another order. It would have to lack nothing, so it holds a
// forbidden item, and that's still there.
proof fn stays_near_miss<Item, K: Key>(
  checklist: Checklist<Item>,
  items: [Item],
  shuffled: [Item],
  key: fn(Item) -> K,
  miss: NearMiss<K>,
  other: Qualified<K>,
) {
  require is_permutation(items, shuffled)
  require checklist.falls_short(items, members_of(items, key, miss.key), miss)
  claim not checklist.has_everything(shuffled, members_of(shuffled, key, miss.key), other)

  if not checklist.has_everything(shuffled, members_of(shuffled, key, miss.key), other) { return }
  same_units_placed(checklist, items, shuffled, key, miss.key, miss.placements, other.placements)
  prove every r in 0..checklist.requirements.size { checklist.unfilled(miss.placements, r) == 0 }
  prove miss.lacks.is_empty()
  at = miss.forbidden[0]
  prove 0 <= at < items.size
    and key(items[at]) == miss.key
    and checklist.forbids(items[at])
    and checklist.units(items[at]) > 0

  prove every item in shuffled {
    not (key(item) == miss.key and checklist.forbids(item) and checklist.units(item) > 0)
  }
}
