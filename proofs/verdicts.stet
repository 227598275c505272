// Carries what's proved of the solver's shares over to the placements that the caller sees.

part of fullset

spec fn Checklist.has_needs(self, needs: [Count]) -> Bool {
  needs.size == @requirements.size and every r, need in needs { need == @requirements[r].count }
}

// The shares and the placements say the same thing, one for one.
spec fn Group.agrees(
  self,
  shares: [Share],
  placements: [Placement],
  requirement_count: Int,
) -> Bool {
  shares.size == placements.size and every i, share in shares {
    0 <= share.lot < @lots.size
      and share.lot < @sources.size
      and 0 <= share.requirement < requirement_count
      and @lots[share.lot].fits(share.requirement)
      and placements[i].item == @sources[share.lot]
      and placements[i].requirement == share.requirement
      and placements[i].count == share.units
  }
}

proof fn same_sum(
  shares: [Share],
  placements: [Placement],
  f: fn(Share) -> Int,
  g: fn(Placement) -> Int,
) {
  require shares.size == placements.size, every i, share in shares { f(share) == g(placements[i]) }
  decreases shares.size
  claim shares.sum(f) == placements.sum(g)

  if shares.size > 0 {
    same_sum(shares[..shares.size - 1], placements[..shares.size - 1], f, g)
  }
}

proof fn same_totals(group: Group, shares: [Share], placements: [Placement], count: Int) {
  require group.agrees(shares, placements, count)
  claim total_filled(placements) == total_units(shares)
  claim every r in 0..count { filled(placements, r) == units_for(shares, r) }

  same_sum(shares, placements, share => share.units, placement => placement.count)
  prove every r in 0..count { filled(placements, r) == units_for(shares, r) } by {
    same_sum(
      shares,
      placements,
      share => if share.requirement == r { share.units } else { 0 },
      placement => if placement.requirement == r { placement.count } else { 0 },
    )
  }
}

// Two placements compete for the same units exactly if their shares come from the same lot.
proof fn same_use<Item>(
  checklist: Checklist<Item>,
  items: [Item],
  members: [Int],
  group: Group,
  shares: [Share],
  placements: [Placement],
  at: Int,
) {
  require checklist.describes(group, items, members)
  require group.agrees(shares, placements, checklist.requirements.size), 0 <= at < shares.size
  claim checklist.used(placements, placements[at].item, placements[at].requirement)
    == units_from(shares, shares[at].lot)

  own = placements[at]
  lot = shares[at].lot
  prove every i, other in placements {
    (shares[i].lot == lot)
      == (other.item == own.item
        and (other.requirement == own.requirement or not checklist.allows_reuse))
  } by {
    same_lot(checklist, items, members, group, shares[i], shares[at])
  }

  same_sum(
    shares,
    placements,
    share => if share.lot == lot { share.units } else { 0 },
    placement => {
      competes = placement.requirement == own.requirement or not checklist.allows_reuse
      if placement.item == own.item and competes { placement.count } else { 0 }
    },
  )
}

proof fn same_lot<Item>(
  checklist: Checklist<Item>,
  items: [Item],
  members: [Int],
  group: Group,
  a: Share,
  b: Share,
) {
  require checklist.describes(group, items, members), group.sources.size == group.lots.size
  require 0 <= a.lot < group.lots.size,
    0 <= a.requirement < checklist.requirements.size,
    group.lots[a.lot].fits(a.requirement)
  require 0 <= b.lot < group.lots.size,
    0 <= b.requirement < checklist.requirements.size,
    group.lots[b.lot].fits(b.requirement)
  claim (a.lot == b.lot)
    == (group.sources[a.lot] == group.sources[b.lot]
      and (a.requirement == b.requirement or not checklist.allows_reuse))

  unfold checklist.describes(group, items, members)
  unfold checklist.is_lot_of(group.lots[a.lot], items[group.sources[a.lot]])
  unfold checklist.are_apart(group.lots[a.lot], group.lots[b.lot])
}

// What the table says of one lot, and one requirement that it fits.
proof fn read_lot<Item>(
  checklist: Checklist<Item>,
  items: [Item],
  members: [Int],
  group: Group,
  l: Int,
  r: Int,
) {
  require checklist.describes(group, items, members),
    0 <= l < group.lots.size,
    0 <= r < checklist.requirements.size
  claim l < group.sources.size
    and members.has(group.sources[l])
    and 0 <= group.sources[l] < items.size

  spec item = items[group.sources[l]]
  spec lot = group.lots[l]
  claim checklist.can_use(item) and lot.quantity == checklist.units(item)
  claim if lot.fits(r) {
    checklist.requirements[r].accepts(item)
      and lot.suits.has(r) == checklist.requirements[r].prefers(item)
      and lot.stands_in_for.has(r) != lot.suits.has(r)
  } else {
    checklist.allows_reuse or not checklist.requirements[r].accepts(item)
  }

  unfold checklist.describes(group, items, members)
  unfold checklist.is_lot_of(group.lots[l], items[group.sources[l]])
}

proof fn same_stock<Item>(
  checklist: Checklist<Item>,
  items: [Item],
  members: [Int],
  group: Group,
  shares: [Share],
  placements: [Placement],
) {
  require checklist.describes(group, items, members)
  require group.agrees(shares, placements, checklist.requirements.size)
  claim checklist.can_place(items, members, placements)
    == is_in_stock(group.lots, checklist.requirements.size, shares)

  prove every i, placement in placements {
    members.has(placement.item)
      and 0 <= placement.item < items.size
      and checklist.can_use(items[placement.item])
      and checklist.requirements[placement.requirement].accepts(items[placement.item])
      and checklist.units(items[placement.item]) == group.lots[shares[i].lot].quantity
      and checklist.used(placements, placement.item, placement.requirement)
        == units_from(shares, shares[i].lot)
  } by {
    read_lot(checklist, items, members, group, shares[i].lot, shares[i].requirement)
    same_use(checklist, items, members, group, shares, placements, i)
  }

  unfold checklist.can_place(items, members, placements)
  if checklist.can_place(items, members, placements) {
    prove every share in shares {
      units_from(shares, share.lot) <= group.lots[share.lot].quantity
    }

    prove every l, lot in group.lots { units_from(shares, l) <= lot.quantity } by {
      if not shares.any(share => share.lot == l) { prove units_from(shares, l) == 0 }
    }
  }
}

spec fn Group.share(self, placement: Placement) -> Share {
  require @lots.size <= Int.max_value()

  lot = range_list(0, @lots.size)
    .find_where(l => @sources.get(l) == placement.item and @lots[l].fits(placement.requirement))
  Share { lot: lot else 0, requirement: placement.requirement, units: max(placement.count, 0) }
}

// Whatever placements the group can make, the solver could have made as shares.
proof fn as_shares<Item>(
  checklist: Checklist<Item>,
  items: [Item],
  members: [Int],
  group: Group,
  placements: [Placement],
) {
  require checklist.describes(group, items, members),
    checklist.can_place(items, members, placements)

  spec shares = placements.map(placement => group.share(placement))
  claim is_in_stock(group.lots, checklist.requirements.size, shares)
  claim total_filled(placements) == total_units(shares)
  claim every r in 0..checklist.requirements.size { filled(placements, r) == units_for(shares, r) }

  prove every placement in placements {
    placement.count >= 0
      and 0 <= placement.requirement < checklist.requirements.size
      and group.offers(placement.item, placement.requirement)
  } by {
    unfold checklist.describes(group, items, members)
    unfold checklist.can_place(items, members, placements)
  }

  prove group.agrees(shares, placements, checklist.requirements.size)
  same_stock(checklist, items, members, group, shares, placements)
  same_totals(group, shares, placements, checklist.requirements.size)
}

// Any shares that are in stock are placements that the group can make.
proof fn as_placements<Item>(
  checklist: Checklist<Item>,
  items: [Item],
  members: [Int],
  group: Group,
  shares: [Share],
  placements: [Placement],
) {
  require checklist.describes(group, items, members),
    is_in_stock(group.lots, checklist.requirements.size, shares)
  require group.sources.size == group.lots.size,
    placements == shares.map(share => group.placement(share))
  claim checklist.can_place(items, members, placements),
    checklist.marks_substitutes(items, placements)
  claim total_filled(placements) == total_units(shares)
  claim every r in 0..checklist.requirements.size { filled(placements, r) == units_for(shares, r) }

  prove group.agrees(shares, placements, checklist.requirements.size)

  same_stock(checklist, items, members, group, shares, placements)
  same_totals(group, shares, placements, checklist.requirements.size)
  prove every i, placement in placements {
    0 <= placement.item < items.size
      and placement.is_substitute
        != checklist.requirements[placement.requirement].prefers(items[placement.item])
  } by {
    read_lot(checklist, items, members, group, shares[i].lot, shares[i].requirement)
  }

  unfold checklist.marks_substitutes(items, placements)
}

proof fn best_fills_most<Item>(
  checklist: Checklist<Item>,
  items: [Item],
  members: [Int],
  group: Group,
  needs: [Count],
  shares: [Share],
  placements: [Placement],
) {
  require checklist.describes(group, items, members),
    checklist.has_needs(needs),
    is_best(group.lots, needs, shares)
  require checklist.allows(items, members, placements),
    total_filled(placements) == total_units(shares)
  claim checklist.fills_most(items, members, placements)

  prove every other: List<Placement> {
    if checklist.allows(items, members, other) { total_filled(other) <= total_units(shares) }
  } by {
    as_shares(checklist, items, members, group, other)
    prove is_valid(group.lots, needs, other.map(placement => group.share(placement)))
  }
}

proof fn most_sets_are_counted<Item>(
  checklist: Checklist<Item>,
  items: [Item],
  members: [Int],
  group: Group,
  needs: [Count],
  sets: Int,
) {
  require checklist.describes(group, items, members),
    checklist.has_needs(needs),
    is_most_sets(group.lots, needs, sets)
  claim checklist.counts_sets(items, members, sets)

  prove group.sources.size == group.lots.size
  prove every shares: List<Share> {
    if makes_sets(group.lots, needs, shares, sets) {
      any placements: List<Placement> { checklist.supplies(items, members, placements, sets) }
    }
  } by {
    placements = shares.map(share => group.placement(share))
    as_placements(checklist, items, members, group, shares, placements)
    prove checklist.supplies(items, members, placements, sets)
  }

  prove every placements: List<Placement> {
    if checklist.supplies(items, members, placements, sets + 1) { false }
  } by {
    as_shares(checklist, items, members, group, placements)
    prove makes_sets(
      group.lots,
      needs,
      placements.map(placement => group.share(placement)),
      sets + 1,
    )
  }
}

proof fn fair_shares_are_fair<Item>(
  checklist: Checklist<Item>,
  items: [Item],
  members: [Int],
  group: Group,
  needs: [Count],
  shares: [Share],
  placements: [Placement],
) {
  require checklist.describes(group, items, members),
    checklist.has_needs(needs),
    not checklist.allows_reuse
  require is_valid(group.lots, needs, shares), is_fair(group.lots, needs, shares)
  require group.sources.size == group.lots.size,
    placements == shares.map(share => group.placement(share))
  claim checklist.is_fair(items, placements)

  as_placements(checklist, items, members, group, shares, placements)
  prove every i, placement in placements {
    every r, short in checklist.requirements {
      if checklist.unfilled(placements, r) > 0
          and items.get(placement.item) is some(item)
          and short.accepts(item) {
        not (short.prefers(item) and placement.is_substitute)
          and not (short.prefers(item) != placement.is_substitute and placement.requirement > r)
      }
    }
  } by {
    read_lot(checklist, items, members, group, shares[i].lot, shares[i].requirement)
    read_lot(checklist, items, members, group, shares[i].lot, r)
  }
}

// There's a lack for each requirement before `end` that has unfilled places.
spec fn Checklist.names_lacks(self, lacks: [Lack], unfilled: [Count], end: Int) -> Bool {
  require 0 <= end <= unfilled.size

  lacks.map(lack => lack.requirement) == range_list(0, end).filter(r => unfilled[r] > 0)
    and lacks.sum(lack => lack.count) == unfilled[..end].sum()
    and every lack in lacks {
      @requirements.get(lack.requirement) is some(requirement)
        and lack.name == requirement.name
        and unfilled.get(lack.requirement) == lack.count
    }
}
