// Carries what's proved of one group over to a plan, and shows that the groups which it leaves out
// could fill no more places.

part of fullset

spec fn Verdict.placements(self) -> List<Placement> {
  match self {
    :qualified(group) => group.placements
    :near_miss(miss) => miss.placements
  }
}

spec fn Checklist.is_verdict_on(
  self,
  items: [Item],
  members: [Int],
  verdict: Verdict<Int>,
) -> Bool {
  match verdict {
    :qualified(all) => @has_everything(items, members, all)
    :near_miss(all) => @falls_short(items, members, all)
  }
}

// The plan says just what the verdict does, apart from its placements.
spec fn Verdict.agrees_with<K, PlanKey>(self, plan: Plan<PlanKey>) -> Bool {
  match self {
    :qualified(all) => plan.shortfall == 0 and plan.lacks.is_empty() and plan.sets == all.sets
    :near_miss(all) =>
      plan.shortfall == all.shortfall and plan.lacks == all.lacks and plan.sets is none
  }
}

// A plan that's made from the verdict on the chosen groups is right, if the groups that were left
// out have nothing for a scarce requirement.
proof fn plan_is_right<Item, K: Key + Copy>(
  checklist: Checklist<Item>,
  items: [Item],
  key: fn(Item) -> K,
  helpers: Set<K>,
  chosen: Set<K>,
  verdict: Verdict<Int>,
  is_scarce: [Bool],
  plan: Plan<K>,
) {
  spec members = members_of_any(items, key, chosen.keys())
  spec helping = checklist.helping_members(items, key)
  spec placements = verdict.placements()

  require checklist.are_helpers(items, key, helpers), are_members(items, members)
  require every at in members { helping.has(at) }
  require every item in items {
    not helpers.has(key(item)) or chosen.has(key(item)) or checklist.is_useless(item, is_scarce)
  }

  require checklist.forbidden_among(items, members).is_empty()
  require checklist.is_verdict_on(items, members, verdict), verdict.agrees_with(plan)
  require checklist.is_bottleneck(items, members, total_filled(placements), is_scarce)
  require checklist.settles_with(items, members, placements, is_scarce)

  claim checklist.is_as_one_group(items, members, placements, plan)
  claim checklist.fills_most(items, helping, placements)
  claim checklist.are_settled_lacks(items, helping, plan.lacks)

  verdict_as_plan(checklist, items, members, verdict, plan)
  left_out_are_useless(checklist, items, key, helpers, chosen, is_scarce)
  others_add_nothing(checklist, items, members, helping, placements, is_scarce)
  others_change_no_lack(checklist, items, members, helping, placements, is_scarce, plan)
}

proof fn verdict_as_plan<Item, K>(
  checklist: Checklist<Item>,
  items: [Item],
  members: [Int],
  verdict: Verdict<Int>,
  plan: Plan<K>,
) {
  require checklist.forbidden_among(items, members).is_empty()
  require checklist.is_verdict_on(items, members, verdict), verdict.agrees_with(plan)
  claim checklist.is_as_one_group(items, members, verdict.placements(), plan)
  claim checklist.allows(items, members, verdict.placements())

  if verdict is :qualified(all) {
    full_is_all(checklist, all.placements, checklist.requirements.size)
  }
}

proof fn full_is_all<Item>(checklist: Checklist<Item>, placements: [Placement], end: Int) {
  require 0 <= end <= checklist.requirements.size
  require every r, requirement in checklist.requirements {
    filled(placements, r) == requirement.count
  }

  decreases end
  claim placements.sum(placement => if 0 <= placement.requirement < end {
    placement.count
  } else {
    0
  }) == checklist.requirements[..end].sum(requirement => requirement.count)

  if end > 0 { full_is_all(checklist, placements, end - 1) }
}

spec fn Group.fits_a_place(self, needs: [Count]) -> Bool {
  any lot in @lots {
    any r, need in needs { need > 0 and lot.fits(r) }
  }
}

proof fn lots_can_help<Item>(
  checklist: Checklist<Item>,
  items: [Item],
  members: [Int],
  group: Group,
  needs: [Count],
) {
  require checklist.describes(group, items, members), checklist.has_needs(needs)
  claim checklist.can_help(items, members)
    == (checklist.forbidden_among(items, members).is_empty() and group.fits_a_place(needs))
}

// These are the keys of the groups that can help, and no others.
spec fn Checklist.are_helpers<Item, K: Key>(
  self,
  items: [Item],
  key: fn(Item) -> K,
  keys: Set<K>,
) -> Bool {
  (every k in keys { @can_help(items, members_of(items, key, k)) }) and every item in items {
    keys.has(key(item)) == @can_help(items, members_of(items, key, key(item)))
  }
}

proof fn helpers_are_helping<Item, K: Key + Copy>(
  checklist: Checklist<Item>,
  items: [Item],
  key: fn(Item) -> K,
  keys: Set<K>,
) {
  require checklist.are_helpers(items, key, keys)
  claim members_of_any(items, key, keys.keys()) == checklist.helping_members(items, key)

  filter_same(
    range_list(0, items.size),
    at => keys.keys().has(key(items[at])),
    at => checklist.can_help(items, members_of(items, key, key(items[at]))),
  )
}

// Some of the groups that can help hold nothing forbidden, and have no more than all of them.
proof fn chosen_can_help<Item, K: Key + Copy>(
  checklist: Checklist<Item>,
  items: [Item],
  key: fn(Item) -> K,
  helpers: Set<K>,
  chosen: Set<K>,
) {
  spec members = members_of_any(items, key, chosen.keys())
  spec helping = checklist.helping_members(items, key)

  require checklist.are_helpers(items, key, helpers), every k in chosen { helpers.has(k) }
  require checklist.total_weight(items, helping) <= Int.max_value()
  require every item in items {
    checklist.has_good_quantities(items, members_of(items, key, key(item)))
  }

  claim every at in members { helping.has(at) }
  claim checklist.forbidden_among(items, members).is_empty()
  claim checklist.has_good_quantities(items, members)

  prove every at in members { helping.has(at) } by {
    prove 0 <= at < items.size and helpers.has(key(items[at]))
    prove checklist.can_help(items, members_of(items, key, key(items[at])))
  }

  prove every at in members {
    not (checklist.forbids(items[at]) and checklist.units(items[at]) > 0)
  } by {
    own = members_of(items, key, key(items[at]))
    prove own.has(at) and checklist.can_help(items, own)
    prove checklist.forbidden_among(items, own).is_empty()
  }
}

spec fn is_marked(placement: Placement, marks: [Bool]) -> Bool {
  marks.get(placement.requirement) == true
}

// The members can't fill more than this many places, even if the unmarked requirements are full
// without them.
spec fn Checklist.is_bottleneck(
  self,
  items: [Item],
  members: [Int],
  places: Int,
  marks: [Bool],
) -> Bool {
  opaque

  every other: List<Placement> {
    if @can_place(items, members, other) and other.all(placement => is_marked(placement, marks)) {
      total_filled(other) + unmarked_needs(@counts(), marks) <= places
    }
  }
}

proof fn scarce_is_bottleneck<Item>(
  checklist: Checklist<Item>,
  items: [Item],
  members: [Int],
  group: Group,
  needs: [Count],
  places: Int,
  marks: [Bool],
) {
  require checklist.describes(group, items, members), needs == checklist.counts()
  require places >= marked_limit(group.lots, needs, marks)
  claim checklist.is_bottleneck(items, members, places, marks)

  prove every other: List<Placement> {
    if checklist.can_place(items, members, other)
        and other.all(placement => is_marked(placement, marks)) {
      total_filled(other) + unmarked_needs(needs, marks) <= places
    }
  } by {
    as_shares(checklist, items, members, group, other)
    marked_within_supply(group.lots, needs, marks, other.map(placement => group.share(placement)))
  }
}

// No marked requirement accepts the item, or it's out of stock.
spec fn Checklist.is_useless(self, item: Item, marks: [Bool]) -> Bool {
  @units(item) <= 0 or every r, requirement in @requirements {
    marks.get(r) != true or not requirement.accepts(item)
  }
}

// Each item of a group that can help is in a chosen group, or in one that was left out.
proof fn left_out_are_useless<Item, K: Key + Copy>(
  checklist: Checklist<Item>,
  items: [Item],
  key: fn(Item) -> K,
  helpers: Set<K>,
  chosen: Set<K>,
  marks: [Bool],
) {
  spec members = members_of_any(items, key, chosen.keys())
  spec helping = checklist.helping_members(items, key)

  require checklist.are_helpers(items, key, helpers)
  require every item in items {
    not helpers.has(key(item)) or chosen.has(key(item)) or checklist.is_useless(item, marks)
  }

  claim are_members(items, helping)
  claim every at in helping {
    members.has(at) or (items.get(at) is some(item) and checklist.is_useless(item, marks))
  }
}

// What the marked requirements get from everyone comes from the members, so it can't be more than
// they have. The other requirements can at most be full.
proof fn others_add_nothing<Item>(
  checklist: Checklist<Item>,
  items: [Item],
  members: [Int],
  everyone: [Int],
  placements: [Placement],
  marks: [Bool],
) {
  require checklist.allows(items, members, placements), every at in members { everyone.has(at) }
  require checklist.is_bottleneck(items, members, total_filled(placements), marks)
  require every at in everyone {
    members.has(at) or (items.get(at) is some(item) and checklist.is_useless(item, marks))
  }

  claim checklist.fills_most(items, everyone, placements)

  prove every other: List<Placement> {
    if checklist.allows(items, everyone, other) { total_filled(other) <= total_filled(placements) }
  } by {
    marked = other.filter(placement => is_marked(placement, marks))
    prove every placement in marked {
      checklist.used(marked, placement.item, placement.requirement)
        <= checklist.used(other, placement.item, placement.requirement)
    }

    prove checklist.can_place(items, members, marked)
    prove total_filled(marked) + unmarked_needs(checklist.counts(), marks)
      <= total_filled(placements)
    unmarked_within_counts(checklist, other, marks, checklist.requirements.size)
  }
}

proof fn unmarked_within_counts<Item>(
  checklist: Checklist<Item>,
  placements: [Placement],
  marks: [Bool],
  end: Int,
) {
  require 0 <= end <= checklist.requirements.size
  require every r, requirement in checklist.requirements {
    filled(placements, r) <= requirement.count
  }

  decreases end
  claim placements.sum(placement => {
    if 0 <= placement.requirement < end and not is_marked(placement, marks) {
      placement.count
    } else {
      0
    }
  })
    <= range_list(0, end)
      .sum(r => if marks.get(r) == true { 0 } else { checklist.counts().get(r) else 0 })

  if end > 0 {
    unmarked_within_counts(checklist, placements, marks, end - 1)
  }
}

// A group's total adds to that of the groups before it.
proof fn weigh_one_more<Item, K: Key>(
  checklist: Checklist<Item>,
  items: [Item],
  key: fn(Item) -> K,
  keys: [K],
  next: K,
) {
  require not keys.has(next)
  claim checklist.total_weight(items, members_of_any(items, key, keys + [next]))
    == checklist.total_weight(items, members_of_any(items, key, keys))
      + checklist.total_weight(items, members_of(items, key, next))
}
