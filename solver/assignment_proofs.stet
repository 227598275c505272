part of assignment

// The places of the scarce requirements before `end`.
spec fn scarce_needs(needs: [Count], is_scarce: [Bool], end: Int) -> Int {
  if not 0 < end <= needs.size { return 0 }
  scarce_needs(needs, is_scarce, end - 1)
    + if is_scarce.get(end - 1) == true { needs[end - 1] } else { 0 }
}

spec fn scarce_units(share: Share, is_scarce: [Bool], lot_end: Int) -> Int {
  if share.lot < lot_end and is_scarce.get(share.requirement) == true { share.units } else { 0 }
}

spec fn other_units(share: Share, is_scarce: [Bool], requirement_end: Int) -> Int {
  if share.requirement < requirement_end and is_scarce.get(share.requirement) != true {
    share.units
  } else {
    0
  }
}

// Each unit goes either to a scarce requirement or to another, and each kind has its own limit.
proof fn within_limit(lots: [Lot], needs: [Count], is_scarce: [Bool], shares: [Share]) {
  require is_scarce.size == needs.size, is_valid(lots, needs, shares)
  claim total_units(shares) <= marked_limit(lots, needs, is_scarce)

  scarce_within_supply(lots, needs, is_scarce, shares, lots.size)
  others_within_needs(lots, needs, is_scarce, shares, needs.size)
}

proof fn scarce_within_supply(
  lots: [Lot],
  needs: [Count],
  is_scarce: [Bool],
  shares: [Share],
  end: Int,
) {
  require is_in_stock(lots, needs.size, shares), 0 <= end <= lots.size
  decreases end
  claim shares.sum(share => scarce_units(share, is_scarce, end))
    <= marked_supply(lots[..end], is_scarce)

  if end == 0 { return }
  scarce_within_supply(lots, needs, is_scarce, shares, end - 1)
}

proof fn others_within_needs(
  lots: [Lot],
  needs: [Count],
  is_scarce: [Bool],
  shares: [Share],
  end: Int,
) {
  require is_valid(lots, needs, shares), 0 <= end <= needs.size
  decreases end
  claim shares.sum(share => other_units(share, is_scarce, end))
    <= unmarked_needs(needs[..end], is_scarce)

  if end == 0 { return }
  others_within_needs(lots, needs, is_scarce, shares, end - 1)
}

// What the sets take for the scarce requirements all comes from the lots that fit those.
proof fn sets_within_supply(
  lots: [Lot],
  needs: [Count],
  is_scarce: [Bool],
  shares: [Share],
  sets: Int,
) {
  require is_scarce.size == needs.size, makes_sets(lots, needs, shares, sets)
  claim sets * scarce_needs(needs, is_scarce, needs.size) <= marked_supply(lots, is_scarce)

  scarce_within_supply(lots, needs, is_scarce, shares, lots.size)
  sets_take_units(lots, needs, is_scarce, shares, sets, needs.size)
}

spec fn scarce_units_before(share: Share, is_scarce: [Bool], requirement_end: Int) -> Int {
  if share.requirement < requirement_end and is_scarce.get(share.requirement) == true {
    share.units
  } else {
    0
  }
}

proof fn sets_take_units(
  lots: [Lot],
  needs: [Count],
  is_scarce: [Bool],
  shares: [Share],
  sets: Int,
  end: Int,
) {
  require makes_sets(lots, needs, shares, sets), 0 <= end <= needs.size
  decreases end
  claim sets * scarce_needs(needs, is_scarce, end)
    <= shares.sum(share => scarce_units_before(share, is_scarce, end))

  if end == 0 { return }
  sets_take_units(lots, needs, is_scarce, shares, sets, end - 1)
  if is_scarce.get(end - 1) == true {
    prove shares.sum(share => scarce_units_before(share, is_scarce, end))
      == shares.sum(share => scarce_units_before(share, is_scarce, end - 1))
        + units_for(shares, end - 1)
  }
}

// The marked requirements can at most use up the lots that fit them.
pub proof fn marked_within_supply(lots: [Lot], needs: [Count], marks: [Bool], shares: [Share]) {
  require is_in_stock(lots, needs.size, shares)
  require every share in shares { marks.get(share.requirement) == true }
  claim total_units(shares) <= marked_supply(lots, marks)

  scarce_within_supply(lots, needs, marks, shares, lots.size)
}
