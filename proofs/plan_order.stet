// Proves that a plan's lacks don't depend on which groups it chose. Those that it leaves out have
// nothing for a scarce requirement, so its placements are settled for all the groups that can help.
// Another order of the items only shuffles their table.

part of fullset

// The placements are settled, and these are the scarce requirements.
spec fn Checklist.settles_with(
  self,
  items: [Item],
  members: [Int],
  placements: [Placement],
  marks: [Bool],
) -> Bool {
  opaque

  settles_with(@table_of(items, members), @counts(), @filled_counts(placements), marks)
}

// With reuse, the table of all the groups that can help may be longer than a List of the code's.
spec data Settlement { lots: List<Lot>, placements: List<Placement> }

// These are the lacks of a settled assignment of the members' table, in some order.
spec fn Checklist.are_settled_lacks(self, items: [Item], members: [Int], lacks: [Lack]) -> Bool {
  opaque

  any settlement: Settlement { @shows_lacks(items, members, lacks, settlement) }
}

spec fn Checklist.shows_lacks(
  self,
  items: [Item],
  members: [Int],
  lacks: [Lack],
  settlement: Settlement,
) -> Bool {
  opaque

  is_permutation(settlement.lots, @table_of(items, members))
    and settles_on(settlement.lots, @counts(), @filled_counts(settlement.placements))
    and @lists_lacks(settlement.placements, lacks)
}

proof fn others_change_no_lack<Item, K>(
  checklist: Checklist<Item>,
  items: [Item],
  members: [Int],
  everyone: [Int],
  placements: [Placement],
  marks: [Bool],
  plan: Plan<K>,
) {
  require are_members(items, members), are_members(items, everyone)
  require every at in members { everyone.has(at) }
  require every at in everyone {
    members.has(at) or (items.get(at) is some(item) and checklist.is_useless(item, marks))
  }

  require checklist.settles_with(items, members, placements, marks)
  require checklist.is_as_one_group(items, members, placements, plan)
  claim checklist.are_settled_lacks(items, everyone, plan.lacks)

  others = everyone.filter(at => not members.has(at))
  (own, further) = (checklist.table_of(items, members), checklist.table_of(items, others))
  useless_table(checklist, items, others, marks)
  settles_beside(own, further, checklist.counts(), checklist.filled_counts(placements), marks)
  table_splits(checklist, items, members, everyone)
  prove checklist.shows_lacks(items, everyone, plan.lacks, Settlement {
    lots: own + further,
    placements,
  })
}

// Everyone's table is the members' and the others', in some order.
proof fn table_splits<Item>(
  checklist: Checklist<Item>,
  items: [Item],
  members: [Int],
  everyone: [Int],
) {
  spec others = everyone.filter(at => not members.has(at))
  spec split = checklist.table_of(items, members) + checklist.table_of(items, others)
  spec whole = checklist.table_of(items, everyone)

  require are_members(items, members), are_members(items, everyone)
  require every at in members { everyone.has(at) }

  claim is_permutation(split, whole)

  same_rising(members, everyone.filter(at => members.has(at)))
  prove every lot in split + whole { split.count_of(lot) == whole.count_of(lot) } by {
    count_by_member(checklist, items, members, lot)
    count_by_member(checklist, items, others, lot)
    filter_sum(everyone, at => members.has(at), at => checklist.count_at(items, at, lot))
  }
}

proof fn same_rising(a: [Int], b: [Int]) {
  require is_rising(a), is_rising(b), every x in a { b.has(x) }, every x in b { a.has(x) }
  decreases a.size
  claim a == b

  if a.is_empty() or b.is_empty() { return }
  same_rising(a[..a.size - 1], b[..b.size - 1])
}

proof fn useless_table<Item>(
  checklist: Checklist<Item>,
  items: [Item],
  members: [Int],
  marks: [Bool],
) {
  require every at in members {
    items.get(at) is some(item) and checklist.is_useless(item, marks)
  }

  decreases members.size
  claim every lot in checklist.table_of(items, members) { not fits_marked(lot, marks) }

  last = members.last() else return
  earlier = members[..members.size - 1]
  useless_table(checklist, items, earlier, marks)
  useless_lots(checklist, items[last], marks)
}

proof fn useless_lots<Item>(checklist: Checklist<Item>, item: Item, marks: [Bool]) {
  require checklist.is_useless(item, marks)
  claim every lot in checklist.lots_of(item) { not fits_marked(lot, marks) }
}

// Whether a group can help only depends on which items have its key.
proof fn helps_by_items<Item, K: Key>(
  checklist: Checklist<Item>,
  items: [Item],
  key: fn(Item) -> K,
  group_key: K,
) {
  claim checklist.can_help(items, members_of(items, key, group_key))
    == ((every item in items {
      not (key(item) == group_key and checklist.forbids(item) and checklist.units(item) > 0)
    })
      and any item in items {
        key(item) == group_key
          and checklist.units(item) > 0
          and any requirement in checklist.requirements {
            requirement.count > 0 and requirement.accepts(item)
          }
      })
}

proof fn same_helping_table<Item, K: Key>(
  checklist: Checklist<Item>,
  items: [Item],
  shuffled: [Item],
  key: fn(Item) -> K,
) {
  require is_permutation(items, shuffled)
  claim is_permutation(
    checklist.table_of(items, checklist.helping_members(items, key)),
    checklist.table_of(shuffled, checklist.helping_members(shuffled, key)),
  )

  prove every item in shuffled {
    checklist.can_help(items, members_of(items, key, key(item)))
      == checklist.can_help(shuffled, members_of(shuffled, key, key(item)))
  } by {
    helps_by_items(checklist, items, key, key(item))
    helps_by_items(checklist, shuffled, key, key(item))
  }

  // So one test picks the helping items from both orders.
  filter_same(
    range_list(0, shuffled.size),
    at => checklist.can_help(items, members_of(items, key, key(shuffled[at]))),
    at => checklist.can_help(shuffled, members_of(shuffled, key, key(shuffled[at]))),
  )
  same_table(
    checklist,
    items,
    shuffled,
    item => checklist.can_help(items, members_of(items, key, key(item))),
  )
}

proof fn same_settled_lacks<Item, K: Key>(
  checklist: Checklist<Item>,
  items: [Item],
  shuffled: [Item],
  key: fn(Item) -> K,
  lacks: [Lack],
  other: [Lack],
) {
  spec helping = checklist.helping_members(items, key)
  spec other_helping = checklist.helping_members(shuffled, key)

  require is_permutation(items, shuffled)
  require checklist.are_settled_lacks(items, helping, lacks)
  require checklist.are_settled_lacks(shuffled, other_helping, other)

  claim lacks == other

  table = checklist.table_of(items, helping)
  other_table = checklist.table_of(shuffled, other_helping)
  same_helping_table(checklist, items, shuffled, key)

  prove every a: Settlement {
    every b: Settlement {
      if checklist.shows_lacks(items, helping, lacks, a)
          and checklist.shows_lacks(shuffled, other_helping, other, b) {
        lacks == other
      }
    }
  } by {
    // Both settle the same lots, in two orders.
    permutation_transitive(a.lots, table, other_table)

    // The second table in turn is a shuffle of the second settlement's lots.
    permutation_transitive(a.lots, other_table, b.lots)
    settles_one_way(
      a.lots,
      b.lots,
      checklist.counts(),
      checklist.filled_counts(a.placements),
      checklist.filled_counts(b.placements),
    )
    same_filled_same_lacks(checklist, a.placements, b.placements, lacks, other)
  }
}
