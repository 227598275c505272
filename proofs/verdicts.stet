// Carries what's proved of the solver's shares over to the placements that the caller sees.

part of fullset

spec fn Checklist.has_needs(self, needs: [Count]) -> Bool {
  needs.size == @requirements.size and every r, need in needs { need == @requirements[r].count }
}

// The shares and the placements say the same thing, one for one.
spec fn Group.agrees(
  self,
  shares: [Share],
  placements: [Placement],
  requirement_count: Int,
) -> Bool {
  shares.size == placements.size and every i, share in shares {
    0 <= share.lot < @lots.size
      and share.lot < @sources.size
      and 0 <= share.requirement < requirement_count
      and @lots[share.lot].fits(share.requirement)
      and placements[i].item == @sources[share.lot]
      and placements[i].requirement == share.requirement
      and placements[i].count == share.units
  }
}

// The placements that compete for an item's units are just those whose shares come from one lot.
proof fn same_stock<Item>(
  checklist: Checklist<Item>,
  items: [Item],
  members: [Int],
  group: Group,
  shares: [Share],
  placements: [Placement],
) {
  require checklist.describes(group, items, members)
  require group.agrees(shares, placements, checklist.requirements.size)
  claim checklist.can_place(items, members, placements)
    == is_in_stock(group.lots, checklist.requirements.size, shares)

  prove every i, placement in placements {
    members.has(placement.item)
      and 0 <= placement.item < items.size
      and checklist.can_use(items[placement.item])
      and checklist.requirements[placement.requirement].accepts(items[placement.item])
      and checklist.units(items[placement.item]) == group.lots[shares[i].lot].quantity
      and checklist.used(placements, placement.item, placement.requirement)
        == units_from(shares, shares[i].lot)
  }
}

// The share of the one lot that offers the placement's item to its requirement.
spec fn Group.share(self, placement: Placement) -> Share {
  require @lots.size <= Int.max_value()

  lot = range_list(0, @lots.size)
    .find_where(l => @sources.get(l) == placement.item and @lots[l].fits(placement.requirement))
  Share { lot: lot else 0, requirement: placement.requirement, units: max(placement.count, 0) }
}

// Whatever placements the group can make, the solver could have made as shares.
proof fn as_shares<Item>(
  checklist: Checklist<Item>,
  items: [Item],
  members: [Int],
  group: Group,
  placements: [Placement],
) {
  require checklist.describes(group, items, members),
    checklist.can_place(items, members, placements)

  spec shares = placements.map(placement => group.share(placement))
  claim is_in_stock(group.lots, checklist.requirements.size, shares)
  claim total_filled(placements) == total_units(shares)
  claim every r in 0..checklist.requirements.size { filled(placements, r) == units_for(shares, r) }

  prove group.agrees(shares, placements, checklist.requirements.size)
}

// Any shares that are in stock are placements that the group can make.
proof fn as_placements<Item>(
  checklist: Checklist<Item>,
  items: [Item],
  members: [Int],
  group: Group,
  shares: [Share],
  placements: [Placement],
) {
  require checklist.describes(group, items, members),
    is_in_stock(group.lots, checklist.requirements.size, shares)
  require group.sources.size == group.lots.size,
    placements == shares.map(share => group.placement(share))
  claim checklist.can_place(items, members, placements),
    checklist.marks_substitutes(items, placements)
  claim total_filled(placements) == total_units(shares)
  claim every r in 0..checklist.requirements.size { filled(placements, r) == units_for(shares, r) }

  same_stock(checklist, items, members, group, shares, placements)
}

proof fn best_fills_most<Item>(
  checklist: Checklist<Item>,
  items: [Item],
  members: [Int],
  group: Group,
  needs: [Count],
  shares: [Share],
  placements: [Placement],
) {
  require checklist.describes(group, items, members),
    checklist.has_needs(needs),
    is_best(group.lots, needs, shares)
  require checklist.allows(items, members, placements),
    total_filled(placements) == total_units(shares)
  claim checklist.fills_most(items, members, placements)

  prove every other: List<Placement> {
    if checklist.allows(items, members, other) { total_filled(other) <= total_units(shares) }
  } by {
    as_shares(checklist, items, members, group, other)
  }
}

proof fn most_sets_are_counted<Item>(
  checklist: Checklist<Item>,
  items: [Item],
  members: [Int],
  group: Group,
  needs: [Count],
  sets: Int,
) {
  require checklist.describes(group, items, members),
    checklist.has_needs(needs),
    is_most_sets(group.lots, needs, sets)
  claim checklist.counts_sets(items, members, sets)

  prove every shares: List<Share> {
    if makes_sets(group.lots, needs, shares, sets) {
      any placements: List<Placement> { checklist.supplies(items, members, placements, sets) }
    }
  } by {
    placements = shares.map(share => group.placement(share))
    as_placements(checklist, items, members, group, shares, placements)
  }

  prove every placements: List<Placement> {
    if checklist.supplies(items, members, placements, sets + 1) { false }
  } by {
    as_shares(checklist, items, members, group, placements)
  }
}

proof fn fair_shares_are_fair<Item>(
  checklist: Checklist<Item>,
  items: [Item],
  members: [Int],
  group: Group,
  needs: [Count],
  shares: [Share],
  placements: [Placement],
) {
  require checklist.describes(group, items, members),
    checklist.has_needs(needs),
    not checklist.allows_reuse
  require is_valid(group.lots, needs, shares), is_fair(group.lots, needs, shares)
  require group.sources.size == group.lots.size,
    placements == shares.map(share => group.placement(share))
  claim checklist.is_fair(items, placements)

  as_placements(checklist, items, members, group, shares, placements)
}

// There's a lack for each requirement before `end` that has unfilled places.
spec fn Checklist.names_lacks(self, lacks: [Lack], unfilled: [Count], end: Int) -> Bool {
  require 0 <= end <= unfilled.size

  lacks.map(lack => lack.requirement) == range_list(0, end).filter(r => unfilled[r] > 0)
    and lacks.sum(lack => lack.count) == unfilled[..end].sum()
    and every lack in lacks {
      @requirements.get(lack.requirement) is some(requirement)
        and lack.name == requirement.name
        and unfilled.get(lack.requirement) == lack.count
    }
}
