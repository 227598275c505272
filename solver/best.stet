// Answers questions about lots and needs. The search proposes each assignment, and it's checked
// here before anything relies on it, so the search can change without touching a proof.

import ./assignment {
  Count, Lot, Share, fill_limit, is_best, total_units, unfilled_places, units_for,
}
import ./search

// `unfilled` has a count for each requirement, and `shortfall` is their sum.
pub data Assignment { shares: List<Share>, unfilled: List<Count>, shortfall: Count }

// The needs have to add up to an Int.
pub fn best_assignment(lots: [Lot], needs: [Count]) -> Assignment {
  claim is_best(lots, needs, result.shares)
  claim result.shortfall == needs.sum() - total_units(result.shares)
  claim result.shortfall == result.unfilled.sum()
  claim result.unfilled.size == needs.size
    and every r in 0..needs.size { result.unfilled[r] == needs[r] - units_for(result.shares, r) }

  search.Proposal { shares, is_scarce } = search.propose(lots, needs)
  unfilled = unfilled_places(lots, needs, shares) else panic("the search broke a rule")
  filled = shares.sum(share => share.units)
  if filled < fill_limit(lots, needs, is_scarce) { panic("the search stopped too soon") }

  Assignment { shortfall: unfilled.sum(), shares, unfilled }
}
