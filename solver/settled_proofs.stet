// Proves that two settled assignments leave the same places unfilled, though their lots are in
// different orders.
//
// Only the requirements that both mark as scarce can go short, and those use up the lots that fit
// them. Charge them 1 for each substitute, and 1 for each unit that goes to a requirement after
// some `cut`. The distances show that a settled assignment pays the least, wherever the cut is. So
// the two pay the same at every cut, and have to give each requirement the same number of units.

part of settled

// The units that go to the marked requirements.
spec fn marked_units(shares: [Share], marks: [Bool]) -> Int {
  shares.sum(share => if marks.get(share.requirement) == true { share.units } else { 0 })
}

// Adding up a price for each share's lot gives no more than the lots are worth.
proof fn sum_by_lot(lots: [Lot], count: Int, shares: [Share], price: fn(Lot) -> Int, end: Int) {
  require is_in_stock(lots, count, shares),
    0 <= end <= lots.size,
    every lot in lots { price(lot) >= 0 }
  decreases end
  claim shares.sum(share => if 0 <= share.lot < end {
    share.units * price(lots[share.lot])
  } else {
    0
  }) <= lots[..end].sum(lot => lot.quantity * price(lot))

  if end == 0 { return }
  last = end - 1
  sum_by_lot(lots, count, shares, price, last)
  each = price(lots[last])
  sum_scaled(
    shares,
    each,
    share => if share.lot == last { share.units } else { 0 },
    share => if share.lot == last { share.units * each } else { 0 },
  )
  prove shares.sum(share => if 0 <= share.lot < end {
    share.units * price(lots[share.lot])
  } else {
    0
  })
    == shares.sum(share => if 0 <= share.lot < last {
      share.units * price(lots[share.lot])
    } else {
      0
    }) + shares.sum(share => if share.lot == last { share.units * each } else { 0 })
}

// A price for each share's requirement can be added up one requirement at a time.
proof fn sum_by_requirement(shares: [Share], price: fn(Int) -> Int, end: Int) {
  require end >= 0
  decreases end
  claim shares.sum(share => if 0 <= share.requirement < end {
    share.units * price(share.requirement)
  } else {
    0
  }) == range_list(0, end).sum(r => units_for(shares, r) * price(r))

  if end == 0 { return }
  last = end - 1
  sum_by_requirement(shares, price, last)
  each = price(last)
  sum_scaled(
    shares,
    each,
    share => if share.requirement == last { share.units } else { 0 },
    share => if share.requirement == last { share.units * each } else { 0 },
  )
  prove shares.sum(share => if 0 <= share.requirement < end {
    share.units * price(share.requirement)
  } else {
    0
  })
    == shares.sum(share => if 0 <= share.requirement < last {
      share.units * price(share.requirement)
    } else {
      0
    }) + shares.sum(share => if share.requirement == last { share.units * each } else { 0 })
}

// If the shares reach the limit, the marked requirements use up their lots, and the others are
// full.
proof fn limit_is_reached(lots: [Lot], needs: [Count], shares: [Share], marks: [Bool]) {
  require marks.size == needs.size, is_valid(lots, needs, shares)
  claim total_units(shares) <= marked_limit(lots, needs, marks)
  claim if total_units(shares) >= marked_limit(lots, needs, marks) {
    marked_units(shares, marks) == marked_supply(lots, marks)
      and every r, need in needs { marks[r] or units_for(shares, r) == need }
  }

  sum_by_lot(lots, needs.size, shares, lot => Int(fits_marked(lot, marks)), lots.size)
  prove marked_units(shares, marks) <= marked_supply(lots, marks)
  sum_by_requirement(shares, r => Int(marks.get(r) != true), needs.size)
  all = range_list(0, needs.size)
  rest = all.sum(r => units_for(shares, r) * Int(marks.get(r) != true))
  prove total_units(shares) == marked_units(shares, marks) + rest
}

spec fn both(a: [Bool], b: [Bool]) -> List<Bool> {
  opaque

  claim result.size == a.size
    and every r, is_marked in result { is_marked == (a[r] and b.get(r) == true) }

  range_list(0, a.size).map(r => a.get(r) == true and b.get(r) == true)
}

spec fn either(a: [Bool], b: [Bool]) -> List<Bool> {
  opaque

  claim result.size == a.size
    and every r, is_marked in result { is_marked == (a[r] or b.get(r) == true) }

  range_list(0, a.size).map(r => a.get(r) == true or b.get(r) == true)
}

// Two sets of marks can be traded for their intersection and their union, without raising the
// limits.
proof fn limits_combine(lots: [Lot], needs: [Count], a: [Bool], b: [Bool]) {
  require a.size == needs.size, b.size == needs.size
  claim marked_limit(lots, needs, both(a, b)) + marked_limit(lots, needs, either(a, b))
    <= marked_limit(lots, needs, a) + marked_limit(lots, needs, b)

  prove marked_supply(lots, both(a, b)) + marked_supply(lots, either(a, b))
    <= marked_supply(lots, a) + marked_supply(lots, b)
}

// What a unit of the lot is charged, if it goes to this requirement.
spec fn charge(lot: Lot, requirement: Int, cut: Int) -> Int {
  Int(not lot.suits.has(requirement)) + Int(requirement > cut)
}

spec fn total_charge(lots: [Lot], shares: [Share], marks: [Bool], cut: Int) -> Int {
  shares.sum(share => {
    if marks.get(share.requirement) == true and 0 <= share.lot < lots.size {
      share.units * charge(lots[share.lot], share.requirement, cut)
    } else {
      0
    }
  })
}

// A fee on top of the charge. It's 0 for a requirement that's short, and it makes each unit's
// holder the cheapest place for it.
spec fn fee(distances: [Distance], marks: [Bool], cut: Int, requirement: Int) -> Int {
  opaque

  claim result >= -Int(requirement > cut)

  distance = distances.get(requirement) else return 0
  if marks.get(requirement) != true { return 0 }
  distance.substitutes + Int(distance.start > cut) - Int(requirement > cut)
}

spec fn total_fee(distances: [Distance], marks: [Bool], cut: Int, shares: [Share]) -> Int {
  shares.sum(share => if 0 <= share.requirement < marks.size {
    share.units * fee(distances, marks, cut, share.requirement)
  } else {
    0
  })
}

spec fn cost(distances: [Distance], marks: [Bool], cut: Int, lot: Lot, requirement: Int) -> Int {
  charge(lot, requirement, cut) + fee(distances, marks, cut, requirement)
}

// No cost is more than this.
spec fn ceiling() -> Int { Int.max_value() + 2 }

// The least that a unit could cost with a marked requirement before `end`, or else the ceiling.
spec fn least_cost(distances: [Distance], marks: [Bool], cut: Int, lot: Lot, end: Int) -> Int {
  opaque

  decreases end
  claim 0 <= result <= ceiling()
  claim every r in 0..end {
    if marks.get(r) == true and lot.fits(r) { result <= cost(distances, marks, cut, lot, r) }
  }

  claim result == ceiling() or any r in 0..end {
    marks.get(r) == true and lot.fits(r) and result == cost(distances, marks, cut, lot, r)
  }

  if end <= 0 { return ceiling() }
  earlier = least_cost(distances, marks, cut, lot, end - 1)
  if marks.get(end - 1) != true or not lot.fits(end - 1) { return earlier }
  min(earlier, cost(distances, marks, cut, lot, end - 1))
}

// The least that a unit of the lot could cost, or 0 if no marked requirement could use it.
spec fn floor(distances: [Distance], marks: [Bool], cut: Int, lot: Lot) -> Int {
  if fits_marked(lot, marks) { least_cost(distances, marks, cut, lot, marks.size) } else { 0 }
}

spec fn total_floor(distances: [Distance], marks: [Bool], cut: Int, lots: [Lot]) -> Int {
  lots.sum(lot => lot.quantity * floor(distances, marks, cut, lot))
}

spec fn share_cost(
  distances: [Distance],
  marks: [Bool],
  cut: Int,
  lots: [Lot],
  share: Share,
) -> Int {
  if marks.get(share.requirement) == true and 0 <= share.lot < lots.size {
    share.units * cost(distances, marks, cut, lots[share.lot], share.requirement)
  } else {
    0
  }
}

proof fn cost_is_charge_and_fee(
  distances: [Distance],
  marks: [Bool],
  cut: Int,
  lots: [Lot],
  shares: [Share],
) {
  require is_in_stock(lots, marks.size, shares)
  claim shares.sum(share => share_cost(distances, marks, cut, lots, share))
    == total_charge(lots, shares, marks, cut) + total_fee(distances, marks, cut, shares)
}

// Any shares that use up the marked requirements' lots cost at least the floor.
proof fn none_costs_less(
  distances: [Distance],
  marks: [Bool],
  cut: Int,
  lots: [Lot],
  shares: [Share],
) {
  require is_in_stock(lots, marks.size, shares),
    marked_units(shares, marks) == marked_supply(lots, marks)
  claim shares.sum(share => share_cost(distances, marks, cut, lots, share))
    >= total_floor(distances, marks, cut, lots)

  // No more can be saved against the ceiling than the lots allow.
  sum_by_lot(
    lots,
    marks.size,
    shares,
    lot => ceiling() - least_cost(distances, marks, cut, lot, marks.size),
    lots.size,
  )

  sums_cover(
    shares,
    ceiling(),
    share => if marks.get(share.requirement) == true { share.units } else { 0 },
    share => share_cost(distances, marks, cut, lots, share),
    share => if 0 <= share.lot < lots.size {
      share.units * (ceiling() - least_cost(distances, marks, cut, lots[share.lot], marks.size))
    } else {
      0
    },
  )

  sums_split(
    lots,
    ceiling(),
    lot => if fits_marked(lot, marks) { lot.quantity } else { 0 },
    lot => lot.quantity * floor(distances, marks, cut, lot),
    lot => lot.quantity * (ceiling() - least_cost(distances, marks, cut, lot, marks.size)),
  )
}

proof fn sums_cover(
  shares: [Share],
  factor: Int,
  whole: fn(Share) -> Int,
  f: fn(Share) -> Int,
  g: fn(Share) -> Int,
) {
  require every share in shares { factor * whole(share) <= f(share) + g(share) }
  decreases shares.size
  claim factor * shares.sum(whole) <= shares.sum(f) + shares.sum(g)

  if shares.size > 0 { sums_cover(shares[..shares.size - 1], factor, whole, f, g) }
}

proof fn sums_split(
  lots: [Lot],
  factor: Int,
  whole: fn(Lot) -> Int,
  f: fn(Lot) -> Int,
  g: fn(Lot) -> Int,
) {
  require every lot in lots { factor * whole(lot) == f(lot) + g(lot) }
  decreases lots.size
  claim factor * lots.sum(whole) == lots.sum(f) + lots.sum(g)

  if lots.size > 0 { sums_split(lots[..lots.size - 1], factor, whole, f, g) }
}

// Settled shares cost no more than the floor.
proof fn settled_costs_least(
  distances: [Distance],
  marks: [Bool],
  cut: Int,
  lots: [Lot],
  needs: [Count],
  shares: [Share],
  is_scarce: [Bool],
) {
  require is_settled(lots, needs, shares, is_scarce, distances), is_valid(lots, needs, shares)
  require marks.size == needs.size, every r, is_marked in marks { is_scarce[r] or not is_marked }
  claim shares.sum(share => share_cost(distances, marks, cut, lots, share))
    <= total_floor(distances, marks, cut, lots)

  sum_by_lot(lots, marks.size, shares, lot => floor(distances, marks, cut, lot), lots.size)
  prove every share in shares {
    share_cost(distances, marks, cut, lots, share)
      <= share.units * floor(distances, marks, cut, lots[share.lot])
  }
}

// Only the requirements that settled shares have filled carry a fee, so no shares pay more in fees.
proof fn settled_pays_most_fees(
  distances: [Distance],
  marks: [Bool],
  cut: Int,
  lots: [Lot],
  needs: [Count],
  shares: [Share],
  is_scarce: [Bool],
  other: [Share],
) {
  require is_settled(lots, needs, shares, is_scarce, distances), marks.size == needs.size
  require every r, need in needs { units_for(other, r) <= need }
  claim total_fee(distances, marks, cut, other) <= total_fee(distances, marks, cut, shares)

  sum_by_requirement(shares, r => fee(distances, marks, cut, r), marks.size)
  sum_by_requirement(other, r => fee(distances, marks, cut, r), marks.size)

  // Where there's a fee, the settled shares already have all the units that there's room for.
  prove every r, need in needs {
    fee(distances, marks, cut, r) == 0
      or (fee(distances, marks, cut, r) > 0 and units_for(shares, r) >= need)
  }

  sum_le(
    range_list(0, marks.size),
    r => units_for(other, r) * fee(distances, marks, cut, r),
    r => units_for(shares, r) * fee(distances, marks, cut, r),
  )
}

// Settled shares cost the least and pay the most in fees, so they're charged the least.
proof fn settled_is_charged_least(
  lots: [Lot],
  needs: [Count],
  shares: [Share],
  is_scarce: [Bool],
  distances: [Distance],
  shuffled: [Lot],
  other: [Share],
  marks: [Bool],
  cut: Int,
) {
  require is_settled(lots, needs, shares, is_scarce, distances), is_valid(lots, needs, shares)
  require marks.size == needs.size, every r, is_marked in marks { is_scarce[r] or not is_marked }
  require is_permutation(lots, shuffled), is_valid(shuffled, needs, other)
  require marked_units(other, marks) == marked_supply(shuffled, marks)
  claim total_charge(lots, shares, marks, cut) <= total_charge(shuffled, other, marks, cut)

  settled_costs_least(distances, marks, cut, lots, needs, shares, is_scarce)
  none_costs_less(distances, marks, cut, shuffled, other)
  cost_is_charge_and_fee(distances, marks, cut, lots, shares)
  cost_is_charge_and_fee(distances, marks, cut, shuffled, other)
  settled_pays_most_fees(distances, marks, cut, lots, needs, shares, is_scarce, other)
}

// Moving the cut past a requirement changes the charge by that requirement's units.
proof fn moving_the_cut(lots: [Lot], shares: [Share], marks: [Bool], r: Int) {
  require is_in_stock(lots, marks.size, shares), marks.get(r) == true
  claim total_charge(lots, shares, marks, r - 1)
    == total_charge(lots, shares, marks, r) + units_for(shares, r)
}

proof fn same_units_for(
  lots: [Lot],
  shuffled: [Lot],
  needs: [Count],
  a: Evidence,
  b: Evidence,
  r: Int,
) {
  require is_permutation(lots, shuffled),
    is_shown(lots, needs, a),
    is_shown(shuffled, needs, b),
    0 <= r < needs.size
  claim units_for(a.shares, r) == units_for(b.shares, r)

  // Both answers have a mark for each requirement.
  prove a.is_scarce.size == needs.size and b.is_scarce.size == needs.size

  // Both fill the most places, and the marks that they have in common show that too.
  marks = both(a.is_scarce, b.is_scarce)
  limits_combine(lots, needs, a.is_scarce, b.is_scarce)
  limit_is_reached(lots, needs, a.shares, either(a.is_scarce, b.is_scarce))

  // A limit doesn't depend on the order of the lots, so each answer is within the other's.
  prove total_units(a.shares) == total_units(b.shares) by {
    limit_is_reached(lots, needs, a.shares, b.is_scarce)
    limit_is_reached(shuffled, needs, b.shares, a.is_scarce)
  }

  // So in both, the marked requirements use up their lots, and the others are full.
  prove total_units(a.shares) >= marked_limit(lots, needs, marks)
  limit_is_reached(lots, needs, a.shares, marks)
  limit_is_reached(shuffled, needs, b.shares, marks)
  if not marks[r] { return }

  prove every cut in r - 1..=r {
    total_charge(lots, a.shares, marks, cut) == total_charge(shuffled, b.shares, marks, cut)
  } by {
    settled_is_charged_least(
      lots, needs, a.shares, a.is_scarce, a.distances, shuffled, b.shares, marks, cut,
    )
    settled_is_charged_least(
      shuffled, needs, b.shares, b.is_scarce, b.distances, lots, a.shares, marks, cut,
    )
  }

  // In the first answer, the charges at the two cuts differ by this requirement's units.
  moving_the_cut(lots, a.shares, marks, r)

  // So they do in the second.
  moving_the_cut(shuffled, b.shares, marks, r)
}
