// Proves that a plan's lacks don't depend on which groups it chose. Those that it leaves out have
// nothing for a scarce requirement, so its placements are settled for all the groups that can help.
// Another order of the items only shuffles their table.

part of fullset

spec fn Checklist.filled_counts(self, placements: [Placement]) -> List<Int> {
  range_list(0, @requirements.size).map(r => filled(placements, r))
}

// The placements are settled, and these are the scarce requirements.
spec fn Checklist.settles_with(
  self,
  items: [Item],
  members: [Int],
  placements: [Placement],
  marks: [Bool],
) -> Bool {
  opaque

  settles_with(@table_of(items, members), @counts(), @filled_counts(placements), marks)
}

// With reuse, the table of all the groups that can help may be longer than a List of the code's.
spec data Settlement { lots: List<Lot>, placements: List<Placement> }

// These are the lacks of a settled assignment of the members' table, in some order.
spec fn Checklist.are_settled_lacks(self, items: [Item], members: [Int], lacks: [Lack]) -> Bool {
  opaque

  any settlement: Settlement { @shows_lacks(items, members, lacks, settlement) }
}

spec fn Checklist.shows_lacks(
  self,
  items: [Item],
  members: [Int],
  lacks: [Lack],
  settlement: Settlement,
) -> Bool {
  opaque

  is_permutation(settlement.lots, @table_of(items, members))
    and settles_on(settlement.lots, @counts(), @filled_counts(settlement.placements))
    and @lists_lacks(settlement.placements, lacks)
}

proof fn others_change_no_lack<Item, K>(
  checklist: Checklist<Item>,
  items: [Item],
  members: [Int],
  everyone: [Int],
  placements: [Placement],
  marks: [Bool],
  plan: Plan<K>,
) {
  require are_members(items, members), are_members(items, everyone)
  require every at in members { everyone.has(at) }
  require every at in everyone {
    members.has(at) or (items.get(at) is some(item) and checklist.is_useless(item, marks))
  }

  require checklist.settles_with(items, members, placements, marks)
  require checklist.is_as_one_group(items, members, placements, plan)
  claim checklist.are_settled_lacks(items, everyone, plan.lacks)

  others = everyone.filter(at => not members.has(at))
  (own, further) = (checklist.table_of(items, members), checklist.table_of(items, others))
  useless_table(checklist, items, others, marks)
  settles_beside(own, further, checklist.counts(), checklist.filled_counts(placements), marks)
  table_splits(checklist, items, members, everyone)
  prove checklist.shows_lacks(items, everyone, plan.lacks, Settlement {
    lots: own + further,
    placements,
  })
}

// Everyone's table is the members' and the others', in some order.
proof fn table_splits<Item>(
  checklist: Checklist<Item>,
  items: [Item],
  members: [Int],
  everyone: [Int],
) {
  spec others = everyone.filter(at => not members.has(at))
  spec split = checklist.table_of(items, members) + checklist.table_of(items, others)
  spec whole = checklist.table_of(items, everyone)

  require are_members(items, members), are_members(items, everyone)
  require every at in members { everyone.has(at) }

  claim is_permutation(split, whole)

  same_rising(members, everyone.filter(at => members.has(at)))
  prove every lot in split + whole { split.count_of(lot) == whole.count_of(lot) } by {
    count_by_member(checklist, items, members, lot)
    count_by_member(checklist, items, others, lot)
    filter_sum(everyone, at => members.has(at), at => checklist.count_at(items, at, lot))
  }
}

proof fn same_rising(a: [Int], b: [Int]) {
  require is_rising(a), is_rising(b), every x in a { b.has(x) }, every x in b { a.has(x) }
  decreases a.size
  claim a == b

  if a.is_empty() or b.is_empty() { return }
  same_rising(a[..a.size - 1], b[..b.size - 1])
}

proof fn useless_table<Item>(
  checklist: Checklist<Item>,
  items: [Item],
  members: [Int],
  marks: [Bool],
) {
  require every at in members {
    items.get(at) is some(item) and checklist.is_useless(item, marks)
  }

  decreases members.size
  claim every lot in checklist.table_of(items, members) { not fits_marked(lot, marks) }

  last = members.last() else return
  earlier = members[..members.size - 1]
  useless_table(checklist, items, earlier, marks)
  useless_lots(checklist, items[last], marks)
}

proof fn useless_lots<Item>(checklist: Checklist<Item>, item: Item, marks: [Bool]) {
  require checklist.is_useless(item, marks)
  claim every lot in checklist.lots_of(item) { not fits_marked(lot, marks) }
}

spec fn Checklist.count_at(self, items: [Item], at: Int, lot: Lot) -> Int {
  if items.get(at) is some(item) { @lots_of(item).count_of(lot) } else { 0 }
}

proof fn count_by_member<Item>(
  checklist: Checklist<Item>,
  items: [Item],
  members: [Int],
  lot: Lot,
) {
  require every at in members { 0 <= at < items.size }
  decreases members.size
  claim checklist.table_of(items, members).count_of(lot)
    == members.sum(at => checklist.count_at(items, at, lot))

  last = members.last() else return
  earlier = members[..members.size - 1]
  count_by_member(checklist, items, earlier, lot)
  prove checklist.table_of(items, members)
    == checklist.table_of(items, earlier) + checklist.lots_of(items[last])
}

// Whether a group can help only depends on which items have its key.
proof fn helps_by_items<Item, K: Key>(
  checklist: Checklist<Item>,
  items: [Item],
  key: fn(Item) -> K,
  group_key: K,
) {
  claim checklist.can_help(items, members_of(items, key, group_key))
    == ((every item in items {
      not (key(item) == group_key and checklist.forbids(item) and checklist.units(item) > 0)
    })
      and any item in items {
        key(item) == group_key
          and checklist.units(item) > 0
          and any requirement in checklist.requirements {
            requirement.count > 0 and requirement.accepts(item)
          }
      })
}

proof fn same_helping_table<Item, K: Key>(
  checklist: Checklist<Item>,
  items: [Item],
  shuffled: [Item],
  key: fn(Item) -> K,
  lot: Lot,
) {
  require is_permutation(items, shuffled)
  claim checklist.table_of(items, checklist.helping_members(items, key)).count_of(lot)
    == checklist.table_of(shuffled, checklist.helping_members(shuffled, key)).count_of(lot)

  prove every item in shuffled {
    checklist.can_help(items, members_of(items, key, key(item)))
      == checklist.can_help(shuffled, members_of(shuffled, key, key(item)))
  } by {
    helps_by_items(checklist, items, key, key(item))
    helps_by_items(checklist, shuffled, key, key(item))
  }

  // So both counts are the same sum over the items, in two orders.
  count_in_helping(checklist, items, key, lot)
  count_in_helping(checklist, shuffled, key, lot)
  prove shuffled.sum(item => checklist.helping_count(items, key, item, lot))
    == shuffled.sum(item => checklist.helping_count(shuffled, key, item, lot))
  permutation_sum(items, shuffled, item => checklist.helping_count(items, key, item, lot))
}

// How often the item puts this lot in the table of the groups that can help.
spec fn Checklist.helping_count<Item, K: Key>(
  self,
  items: [Item],
  key: fn(Item) -> K,
  item: Item,
  lot: Lot,
) -> Int {
  if @can_help(items, members_of(items, key, key(item))) { @lots_of(item).count_of(lot) } else { 0 }
}

proof fn count_in_helping<Item, K: Key>(
  checklist: Checklist<Item>,
  items: [Item],
  key: fn(Item) -> K,
  lot: Lot,
) {
  claim checklist.table_of(items, checklist.helping_members(items, key)).count_of(lot)
    == items.sum(item => checklist.helping_count(items, key, item, lot))

  count_by_member(checklist, items, checklist.helping_members(items, key), lot)
  prove checklist.helping_members(items, key).sum(at => checklist.count_at(items, at, lot))
    == range_list(0, items.size).sum(at => checklist.helping_count(items, key, items[at], lot))
}

proof fn same_settled_lacks<Item, K: Key>(
  checklist: Checklist<Item>,
  items: [Item],
  shuffled: [Item],
  key: fn(Item) -> K,
  lacks: [Lack],
  other: [Lack],
) {
  spec helping = checklist.helping_members(items, key)
  spec other_helping = checklist.helping_members(shuffled, key)

  require is_permutation(items, shuffled)
  require checklist.are_settled_lacks(items, helping, lacks)
  require checklist.are_settled_lacks(shuffled, other_helping, other)

  claim lacks == other

  table = checklist.table_of(items, helping)
  other_table = checklist.table_of(shuffled, other_helping)
  prove every lot in table + other_table { table.count_of(lot) == other_table.count_of(lot) } by {
    same_helping_table(checklist, items, shuffled, key, lot)
  }

  prove every a: Settlement {
    every b: Settlement {
      if checklist.shows_lacks(items, helping, lacks, a)
          and checklist.shows_lacks(shuffled, other_helping, other, b) {
        lacks == other
      }
    }
  } by {
    // Both settle the same lots, in two orders.
    permutation_transitive(a.lots, table, other_table)
    permutation_transitive(a.lots, other_table, b.lots)
    settles_one_way(
      a.lots,
      b.lots,
      checklist.counts(),
      checklist.filled_counts(a.placements),
      checklist.filled_counts(b.placements),
    )
    same_filled_same_lacks(checklist, a.placements, b.placements, lacks, other)
  }
}

proof fn same_filled_same_lacks<Item>(
  checklist: Checklist<Item>,
  a: [Placement],
  b: [Placement],
  lacks: [Lack],
  other: [Lack],
) {
  require checklist.filled_counts(a) == checklist.filled_counts(b)
  require checklist.lists_lacks(a, lacks), checklist.lists_lacks(b, other)
  claim lacks == other

  filter_same(
    range_list(0, checklist.requirements.size),
    r => checklist.unfilled(a, r) > 0,
    r => checklist.unfilled(b, r) > 0,
  )
}
