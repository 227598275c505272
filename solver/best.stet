// Answers questions about lots and needs. The search proposes each assignment, and it's checked
// here before anything relies on it, so the search can change without touching a proof.

import ./assignment {
  Count, Lot, Share, fill_limit, has_rightful_holders, is_best, is_fair, is_most_sets, is_set_limit,
  makes_sets, marked_limit, set_limit, total_units, unfilled_places, units_for,
}
import ./search
import ./settled { Evidence, has_no_shortcut, has_right_ends, is_shown, settles_with }

pub data Assignment {
  shares: List<Share>,
  // How many of each requirement's places stay unfilled, and their sum.
  unfilled: List<Count>,
  shortfall: Count,
  // Marks the requirements that have too few units between them.
  is_scarce: List<Bool>,
}

// The needs have to add up to an Int, and so do the quantities of lots that are alike.
pub fn best_assignment(lots: [Lot], needs: [Count]) -> Assignment {
  claim is_best(lots, needs, result.shares)
  claim total_units(result.shares) >= marked_limit(lots, needs, result.is_scarce)
  claim is_fair(lots, needs, result.shares)
  claim settles_with(
    lots,
    needs,
    range_list(0, needs.size).map(r => units_for(result.shares, r)),
    result.is_scarce,
  )
  claim result.shortfall == needs.sum() - total_units(result.shares)
  claim result.shortfall == result.unfilled.sum()
  claim result.unfilled.size == needs.size
    and every r in 0..needs.size { result.unfilled[r] == needs[r] - units_for(result.shares, r) }

  (proposal, distances) = search.propose_fair(lots, needs)
  best = checked(lots, needs, proposal)
  if not has_rightful_holders(lots, best.shares, best.unfilled) {
    panic("the search left the wrong requirement short")
  }

  if not (has_right_ends(best.unfilled, distances)
      and has_no_shortcut(lots, best.shares, best.is_scarce, distances)) {
    panic("the search left a choice of which places stay unfilled")
  }

  prove is_shown(lots, needs, Evidence {
    shares: best.shares,
    is_scarce: best.is_scarce,
    distances,
  })

  best
}

// Panics unless the proposal is valid, and fills the most places.
fn checked(lots: [Lot], needs: [Count], take proposal: search.Proposal) -> Assignment {
  claim is_best(lots, needs, result.shares)
  claim total_units(result.shares) >= marked_limit(lots, needs, result.is_scarce)
  claim result.shortfall == needs.sum() - total_units(result.shares)
  claim result.shortfall == result.unfilled.sum()
  claim result.unfilled.size == needs.size
    and every r in 0..needs.size { result.unfilled[r] == needs[r] - units_for(result.shares, r) }

  search.Proposal { shares, is_scarce } = take proposal
  unfilled = unfilled_places(lots, needs, shares) else panic("the search broke a rule")
  filled = shares.sum(share => share.units)
  if filled < fill_limit(lots, needs, is_scarce) { panic("the search stopped too soon") }

  Assignment { shortfall: unfilled.sum(), shares, unfilled, is_scarce }
}

// Returns how many complete sets the lots can supply at once, or none if a set has no places. The
// lots' quantities have to add up to an Int.
//
// It tries the most that the units could possibly make. If that fails, the requirements that ran
// short give a lower limit to try next (Dinkelbach's method), so a few tries are enough.
pub fn most_sets(lots: [Lot], needs: [Count]) -> Count? {
  claim (result is none) == every need in needs { need == 0 }
  claim if result is some(sets) { is_most_sets(lots, needs, sets) }

  var sets = try set_limit(lots, needs, List.filled(needs.size, true))
  loop {
    // No more sets are possible, so the first try that succeeds is the most.
    invariant is_set_limit(lots, needs, sets)
    decreases sets

    all_needs = List<Count>.filled_by(needs.size, at => needs[at] * sets)
    best = checked(lots, all_needs, search.propose(lots, all_needs))
    if best.shortfall == 0 {
      prove makes_sets(lots, needs, best.shares, sets)
      return sets
    }

    fewer = set_limit(lots, needs, best.is_scarce) else panic("a scarce requirement has places")
    if fewer >= sets {
      panic("the scarce requirements have too few units for this many sets")
    }

    sets = fewer
  }
}
