// Defines the words that the claims use for the caller's items, checklist and answer. None of this
// is compiled, and it's written apart from the code, so that one slip can't change both.
//
// The definitions that call a caller's function are opaque, since the prover would otherwise try
// each function that a program stores, at every mention. The larger ones are opaque for speed.

part of fullset

spec fn passes<Item>(tests: [fn(Item) -> Bool], at: Int, item: Item) -> Bool {
  opaque

  require 0 <= at < tests.size

  tests[at](item)
}

spec fn passes_one_of<Item>(tests: [fn(Item) -> Bool], item: Item) -> Bool {
  opaque
  any at in 0..tests.size { passes(tests, at, item) }
}

spec fn Requirement.prefers(self, item: Item) -> Bool {
  opaque
  @test(item)
}

spec fn Requirement.accepts(self, item: Item) -> Bool {
  @prefers(item) or passes_one_of(@substitutes, item)
}

spec fn Checklist.forbids(self, item: Item) -> Bool { passes_one_of(@forbidden, item) }

spec fn Checklist.units(self, item: Item) -> Int {
  opaque

  @quantity(item)
}

spec fn Checklist.can_use(self, item: Item) -> Bool { @units(item) > 0 and not @forbids(item) }

// The indexes of the items that have this key.
spec fn members_of<Item, K: Key>(items: [Item], key: fn(Item) -> K, group_key: K) -> List<Int> {
  range_list(0, items.size).filter(at => key(items[at]) == group_key)
}

// `members` has a group's items, as indexes into `items`.
spec fn are_members<Item>(items: [Item], members: [Int]) -> Bool {
  (every at in members { 0 <= at < items.size }) and is_rising(members)
}

spec fn is_rising(numbers: [Int]) -> Bool {
  every j in 0..numbers.size {
    every i in 0..j { numbers[i] < numbers[j] }
  }
}

spec fn filled(placements: [Placement], requirement: Int) -> Int {
  placements.sum(placement => if placement.requirement == requirement {
    placement.count
  } else {
    0
  })
}

spec fn total_filled(placements: [Placement]) -> Int {
  placements.sum(placement => placement.count)
}

// How many of an item's units are spoken for, as far as one requirement is concerned. With reuse,
// what the other requirements have doesn't count.
spec fn Checklist.used(self, placements: [Placement], item: Int, requirement: Int) -> Int {
  placements.sum(placement => {
    competes = placement.requirement == requirement or not @allows_reuse
    if placement.item == item and competes { placement.count } else { 0 }
  })
}

// Only the group's own usable items are placed, only where they're accepted, and no unit twice.
spec fn Checklist.can_place(self, items: [Item], members: [Int], placements: [Placement]) -> Bool {
  opaque

  every placement in placements {
    members.has(placement.item)
      and 0 <= placement.item < items.size
      and 0 <= placement.requirement < @requirements.size
      and placement.count >= 0
      and @can_use(items[placement.item])
      and @requirements[placement.requirement].accepts(items[placement.item])
      and @used(placements, placement.item, placement.requirement) <= @units(items[placement.item])
  }
}

// The group can make these placements, and they fill no place twice.
spec fn Checklist.allows(self, items: [Item], members: [Int], placements: [Placement]) -> Bool {
  @can_place(items, members, placements)
    and every r, requirement in @requirements { filled(placements, r) <= requirement.count }
}

// The group can make these placements, and they meet each requirement this many times.
spec fn Checklist.supplies(
  self,
  items: [Item],
  members: [Int],
  placements: [Placement],
  sets: Int,
) -> Bool {
  @can_place(items, members, placements)
    and every r, requirement in @requirements { filled(placements, r) >= sets * requirement.count }
}

// The group can supply this many sets, and not one more.
spec fn Checklist.counts_sets(self, items: [Item], members: [Int], sets: Int) -> Bool {
  opaque

  (any placements: List<Placement> { @supplies(items, members, placements, sets) })
    and every placements: List<Placement> { not @supplies(items, members, placements, sets + 1) }
}

// The placements are allowed, and no others that are allowed fill more places.
spec fn Checklist.fills_most(self, items: [Item], members: [Int], placements: [Placement]) -> Bool {
  opaque

  @allows(items, members, placements) and every other: List<Placement> {
    if @allows(items, members, other) { total_filled(other) <= total_filled(placements) }
  }
}

// A placement is marked as a substitute exactly if its item fails the requirement's own test.
spec fn Checklist.marks_substitutes(self, items: [Item], placements: [Placement]) -> Bool {
  opaque

  every placement in placements {
    items.get(placement.item) is some(item)
      and @requirements.get(placement.requirement) is some(requirement)
      and placement.is_substitute != requirement.prefers(item)
  }
}

// There's a lack for each requirement that the placements leave short, in order, with its name and
// the number of its unfilled places.
spec fn Checklist.lists_lacks(self, placements: [Placement], lacks: [Lack]) -> Bool {
  opaque

  lacks.map(lack => lack.requirement)
      == range_list(0, @requirements.size).filter(r => @unfilled(placements, r) > 0)
    and every lack in lacks {
      @requirements.get(lack.requirement) is some(requirement)
        and lack.name == requirement.name
        and lack.count == @unfilled(placements, lack.requirement)
    }
}

spec fn Checklist.unfilled(self, placements: [Placement], r: Int) -> Int {
  if @requirements.get(r) is some(requirement) {
    requirement.count - filled(placements, r)
  } else {
    0
  }
}

// A requirement that goes short loses no item that passes its own test to another's substitute, and
// no item to a later requirement that takes it on the same terms.
spec fn Checklist.is_fair(self, items: [Item], placements: [Placement]) -> Bool {
  opaque

  every placement in placements {
    every r, short in @requirements {
      if @unfilled(placements, r) > 0
          and items.get(placement.item) is some(item)
          and short.accepts(item) {
        not (short.prefers(item) and placement.is_substitute)
          and not (short.prefers(item) != placement.is_substitute and placement.requirement > r)
      }
    }
  }
}

spec fn Checklist.forbidden_among(self, items: [Item], members: [Int]) -> List<Int> {
  members.filter(at => items.get(at) is some(item) and @forbids(item) and @units(item) > 0)
}

// All that's promised of a group that qualifies. Here and in `falls_short`, `is_settled` is only a
// step toward `order_changes_no_lack`. It speaks of the solver's lots, so it's in
// proofs/order.stet.
spec fn Checklist.has_everything<Item, K>(
  self,
  items: [Item],
  members: [Int],
  group: Qualified<K>,
) -> Bool {
  opaque

  @forbidden_among(items, members).is_empty()
    and @allows(items, members, group.placements)
    and @marks_substitutes(items, group.placements)
    and @is_settled(items, members, group.placements)
    and (every r, requirement in @requirements { filled(group.placements, r) == requirement.count })
    and (group.sets is none) == @requirements.all(requirement => requirement.count == 0)
    and if group.sets is some(sets) { @counts_sets(items, members, sets) } else { true }
}

// All that's promised of a near miss.
spec fn Checklist.falls_short<Item, K>(
  self,
  items: [Item],
  members: [Int],
  miss: NearMiss<K>,
) -> Bool {
  opaque

  (miss.shortfall > 0 or not miss.forbidden.is_empty())
    and miss.forbidden == @forbidden_among(items, members)
    and @fills_most(items, members, miss.placements)
    and @marks_substitutes(items, miss.placements)
    and @is_settled(items, members, miss.placements)
    and miss.shortfall
      == @requirements.sum(requirement => requirement.count) - total_filled(miss.placements)
    and miss.shortfall == miss.lacks.sum(lack => lack.count)
    and @lists_lacks(miss.placements, miss.lacks)
    and (@allows_reuse or @is_fair(items, miss.placements))
}

// No count is negative, and their sum fits in an Int.
spec fn Checklist.has_good_counts(self) -> Bool {
  @requirements.all(requirement => requirement.count >= 0) and @total_places() <= Int.max_value()
}

spec fn Checklist.total_places(self) -> Int {
  @requirements.sum(requirement => max(requirement.count, 0))
}

spec fn Checklist.explains_counts(self, error: InputError) -> Bool {
  match error {
    :negative_count(name) => any requirement in @requirements {
      requirement.name == name and requirement.count < 0
    }
    :too_many_places => @total_places() > Int.max_value()
    else => false
  }
}

// None of a group's quantities is negative, and its total fits in an Int.
spec fn Checklist.has_good_quantities(self, items: [Item], members: [Int]) -> Bool {
  opaque

  (every at in members { items.get(at) is some(item) and @units(item) >= 0 })
    and @total_weight(items, members) <= Int.max_value()
}

spec fn Checklist.total_weight(self, items: [Item], members: [Int]) -> Int {
  members.sum(at => if items.get(at) is some(item) { @weight(item) } else { 0 })
}

// What an item adds to its group's total. With reuse, it counts once for each requirement that
// accepts it.
spec fn Checklist.weight(self, item: Item) -> Int {
  opaque

  claim result >= 0

  if not @can_use(item) { return 0 }
  if not @allows_reuse { return @units(item) }
  @units(item) * @requirements.count(requirement => requirement.accepts(item))
}

spec fn Checklist.explains_quantities(
  self,
  items: [Item],
  members: [Int],
  error: InputError,
) -> Bool {
  opaque

  match error {
    :negative_quantity(at) => items.get(at) is some(item) and @units(item) < 0
    :too_many_units => @total_weight(items, members) > Int.max_value()
    else => false
  }
}

// The group holds nothing forbidden, and has an item in stock that a requirement with places
// accepts.
spec fn Checklist.can_help(self, items: [Item], members: [Int]) -> Bool {
  opaque

  @forbidden_among(items, members).is_empty() and any at in members {
    items.get(at) is some(item)
      and @units(item) > 0
      and any requirement in @requirements { requirement.count > 0 and requirement.accepts(item) }
  }
}

// The indexes of the items of all the groups that can help.
spec fn Checklist.helping_members<Item, K: Key>(
  self,
  items: [Item],
  key: fn(Item) -> K,
) -> List<Int> {
  range_list(0, items.size).filter(at => @can_help(items, members_of(items, key, key(items[at]))))
}

// The indexes of the items that have one of these keys.
spec fn members_of_any<Item, K: Key>(items: [Item], key: fn(Item) -> K, keys: [K]) -> List<Int> {
  range_list(0, items.size).filter(at => keys.has(key(items[at])))
}

// The placements that use the items with this key.
spec fn placements_of<Item, K: Key>(
  items: [Item],
  key: fn(Item) -> K,
  placements: [Placement],
  group_key: K,
) -> List<Placement> {
  placements.filter(placement => items.get(placement.item) is some(item) and key(item) == group_key)
}

// Each group is listed once, with just those of the placements that use its own items.
spec fn divides<Item, K: Key>(
  items: [Item],
  key: fn(Item) -> K,
  placements: [Placement],
  groups: [Contribution<K>],
) -> Bool {
  every i, group in groups {
    (every earlier in groups[..i] { earlier.key != group.key })
      and group.placements == placements_of(items, key, placements, group.key)
  }
}

// All that's promised of a plan whose groups have these members and these placements between them.
spec fn Checklist.is_as_one_group<Item, K>(
  self,
  items: [Item],
  members: [Int],
  placements: [Placement],
  plan: Plan<K>,
) -> Bool {
  opaque

  @allows(items, members, placements)
    and @marks_substitutes(items, placements)
    and plan.shortfall
      == @requirements.sum(requirement => requirement.count) - total_filled(placements)
    and @lists_lacks(placements, plan.lacks)
    and (@allows_reuse or @is_fair(items, placements))
    and (plan.sets is none)
      == (plan.shortfall > 0 or @requirements.all(requirement => requirement.count == 0))
    and if plan.sets is some(sets) { @counts_sets(items, members, sets) } else { true }
}
