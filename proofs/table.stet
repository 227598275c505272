// Connects the caller's items with the table of lots that the solver is given.

part of fullset

// The lot has the item's units, and only fits requirements that accept it, on the right terms.
// Without reuse it fits all of those, and with reuse no more than one.
spec fn Checklist.is_lot_of(self, lot: Lot, item: Item) -> Bool {
  opaque

  @can_use(item) and lot.quantity == @units(item) and every r, requirement in @requirements {
    if lot.fits(r) {
      requirement.accepts(item)
        and lot.suits.has(r) == requirement.prefers(item)
        and lot.stands_in_for.has(r) != requirement.prefers(item)
        and every other in 0..@requirements.size {
          other == r or not (@allows_reuse and lot.fits(other))
        }
    } else {
      @allows_reuse or not requirement.accepts(item)
    }
  }
}

// Whether one item may have both of these lots, without being counted twice.
spec fn Checklist.are_apart(self, a: Lot, b: Lot) -> Bool {
  opaque

  @allows_reuse and every r in 0..@requirements.size { not (a.fits(r) and b.fits(r)) }
}

// The lots offer the item once to each requirement that accepts it.
spec fn Checklist.are_lots_of(self, lots: [Lot], item: Item) -> Bool {
  (@allows_reuse or lots.size == Int(@can_use(item)))
    and (every lot in lots { @is_lot_of(lot, item) })
    and (every l, a in lots {
      every m, b in lots { l == m or @are_apart(a, b) }
    })
    and every r, requirement in @requirements {
      if @can_use(item) and requirement.accepts(item) {
        any lot in lots { lot.fits(r) }
      }
    }
}

// The same for a whole group: its table offers each usable member once to each requirement that
// accepts it, and offers nothing else.
spec fn Checklist.describes(self, group: Group, items: [Item], members: [Int]) -> Bool {
  opaque

  are_members(items, members)
    and group.lots.size == group.sources.size
    and (every l, source in group.sources {
      0 <= source < items.size and members.has(source) and @is_lot_of(group.lots[l], items[source])
    })
    and (every l, a in group.sources {
      every m, b in group.sources { l == m or a != b or @are_apart(group.lots[l], group.lots[m]) }
    })
    and every at in members {
      every r, requirement in @requirements {
        if @can_use(items[at]) and requirement.accepts(items[at]) { group.offers(at, r) }
      }
    }
}

spec fn Group.offers(self, at: Int, requirement: Int) -> Bool {
  any l, lot in @lots { @sources.get(l) == at and lot.fits(requirement) }
}

// The group has gained these lots, all from one item.
spec fn Group.has_gained(self, before: Group, source: Int, lots: [Lot]) -> Bool {
  @lots == before.lots + lots
    and @sources.size == before.sources.size + lots.size
    and every l, from in @sources {
      from == if l < before.sources.size { before.sources[l] } else { source }
    }
}

proof fn describes_one_more<Item>(
  checklist: Checklist<Item>,
  items: [Item],
  members: [Int],
  done: Int,
  before: Group,
  lots: [Lot],
  after: Group,
) {
  require are_members(items, members), 0 <= done < members.size
  require checklist.describes(before, items, members[..done])
  require checklist.are_lots_of(lots, items[members[done]])
  require after.has_gained(before, members[done], lots)
  claim checklist.describes(after, items, members[..done + 1])
}

// The lot lists, in order, the requirements before `end` that prefer the item, and the others that
// accept it.
spec fn Checklist.lists_terms(self, lot: Lot, item: Item, end: Int) -> Bool {
  is_rising(lot.suits)
    and is_rising(lot.stands_in_for)
    and (every r in lot.suits { 0 <= r < end })
    and (every r in lot.stands_in_for { 0 <= r < end })
    and every r, requirement in @requirements {
      lot.suits.has(r) == (r < end and requirement.prefers(item))
        and lot.stands_in_for.has(r)
          == (r < end and requirement.accepts(item) and not requirement.prefers(item))
    }
}

// There's a copy for each requirement that the lot fits, which fits just that one, on the same
// terms.
spec fn are_copies(copies: [Lot], lot: Lot) -> Bool {
  copies.size == lot.suits.size + lot.stands_in_for.size and every at, own in copies {
    own.quantity == lot.quantity
      and if at < lot.suits.size {
        own.suits == [lot.suits[at]] and own.stands_in_for.is_empty()
      } else {
        own.suits.is_empty() and own.stands_in_for == [lot.stands_in_for[at - lot.suits.size]]
      }
  }
}

proof fn copies_are_lots<Item>(checklist: Checklist<Item>, item: Item, lot: Lot, copies: [Lot]) {
  require checklist.allows_reuse, checklist.can_use(item), lot.quantity == checklist.units(item)
  require checklist.lists_terms(lot, item, checklist.requirements.size), are_copies(copies, lot)
  claim checklist.are_lots_of(copies, item)
}
