// Says when an assignment leaves no choice of which places stay unfilled, and has a check for that.
//
// A requirement that's short could gain a unit through a chain of scarce requirements, each of
// which takes one from the next, so that the last goes short instead. An assignment is settled if
// no such chain would save a substitute, or would favor an earlier requirement without adding one.
// The search shows that by giving a distance for each requirement, which can be checked a link at a
// time.

part settled_proofs

import ./assignment {
  Count, Lot, Share, fits_marked, is_in_stock, is_valid, marked_limit, marked_supply, total_units,
  units_for, units_from, unmarked_needs,
}

// A chain that ends at this requirement adds at least this many substitutes. If it adds just that
// many, it starts no earlier than the requirement `start`.
pub data Distance { substitutes: Count, start: Int }

// The distances are right for these shares.
pub spec fn is_settled(
  lots: [Lot],
  needs: [Count],
  shares: [Share],
  is_scarce: [Bool],
  distances: [Distance],
) -> Bool {
  is_scarce.size == needs.size
    and distances.size == needs.size
    and (every r, distance in distances {
      (distance.substitutes > 0 or distance.start >= r)
        and (units_for(shares, r) >= needs[r]
          or (distance.substitutes == 0 and distance.start == r))
    })
    and every share in shares {
      lots.get(share.lot) is some(lot) and is_nearest(lot, share.requirement, is_scarce, distances)
    }
}

// No scarce requirement would find a shorter way to the holder by taking a unit of this lot.
spec fn is_nearest(lot: Lot, holder: Int, is_scarce: [Bool], distances: [Distance]) -> Bool {
  distances.get(holder) is some(held) and every r, rival in distances {
    if is_scarce.get(r) == true and lot.fits(r) {
      added = rival.substitutes + Int(not lot.suits.has(r)) - Int(not lot.suits.has(holder))
      held.substitutes < added or (held.substitutes == added and held.start <= rival.start)
    }
  }
}

// A proposed assignment, and what the search offers to show that it's right.
pub data Evidence { shares: List<Share>, is_scarce: List<Bool>, distances: List<Distance> }

// The shares are valid, the marks show that they fill the most places, and they're settled.
pub spec fn is_shown(lots: [Lot], needs: [Count], answer: Evidence) -> Bool {
  opaque

  is_valid(lots, needs, answer.shares)
    and is_settled(lots, needs, answer.shares, answer.is_scarce, answer.distances)
    and total_units(answer.shares) >= marked_limit(lots, needs, answer.is_scarce)
}

// Some settled assignment gives each requirement this many units.
pub spec fn settles_on(lots: [Lot], needs: [Count], units: [Int]) -> Bool {
  opaque

  units.all(count => 0 <= count <= Int.max_value()) and any answer: Evidence {
    is_shown(lots, needs, answer)
      and units == range_list(0, needs.size).map(r => units_for(answer.shares, r))
  }
}

// The same, where these are the requirements that it marks as scarce.
pub spec fn settles_with(lots: [Lot], needs: [Count], units: [Int], marks: [Bool]) -> Bool {
  opaque

  units.all(count => 0 <= count <= Int.max_value()) and any answer: Evidence {
    is_shown(lots, needs, answer)
      and answer.is_scarce == marks
      and units == range_list(0, needs.size).map(r => units_for(answer.shares, r))
  }
}

// Further lots that fit no scarce requirement change nothing.
pub proof fn settles_beside(
  lots: [Lot],
  further: [Lot],
  needs: [Count],
  units: [Int],
  marks: [Bool],
) {
  require settles_with(lots, needs, units, marks),
    every lot in further { not fits_marked(lot, marks) }
  claim settles_on(lots + further, needs, units)
}

// There's only one way to settle, whatever order the lots are in.
pub proof fn settles_one_way(
  lots: [Lot],
  shuffled: [Lot],
  needs: [Count],
  units: [Int],
  other: [Int],
) {
  require is_permutation(lots, shuffled),
    settles_on(lots, needs, units),
    settles_on(shuffled, needs, other)
  claim units == other

  prove every a: Evidence {
    every b: Evidence {
      if is_shown(lots, needs, a) and is_shown(shuffled, needs, b) {
        every r in 0..needs.size { units_for(a.shares, r) == units_for(b.shares, r) }
      }
    }
  } by {
    prove every r in 0..needs.size { units_for(a.shares, r) == units_for(b.shares, r) } by {
      same_units_for(lots, shuffled, needs, a, b, r)
    }
  }
}

// Returns whether each requirement that's short starts its own chains, and none ends at a later one
// without adding a substitute.
pub fn has_right_ends(unfilled: [Count], distances: [Distance]) -> Bool {
  require distances.size == unfilled.size

  for requirement, distance in distances {
    if distance.substitutes == 0 and distance.start < requirement { return false }
    if unfilled[requirement] > 0 and distance != Distance { substitutes: 0, start: requirement } {
      return false
    }
  }

  true
}

// Returns whether every link of a chain keeps to the distances.
pub fn has_no_shortcut(
  lots: [Lot],
  shares: [Share],
  is_scarce: [Bool],
  distances: [Distance],
) -> Bool {
  require distances.size == is_scarce.size

  not is_scarce.has(true)
    or shares.all(
      share => is_held_by_nearest(lots[share.lot], share.requirement, is_scarce, distances)
    )
}

fn is_held_by_nearest(lot: Lot, holder: Int, is_scarce: [Bool], distances: [Distance]) -> Bool {
  require distances.size == is_scarce.size, 0 <= holder < distances.size
  claim if result { is_nearest(lot, holder, is_scarce, distances) }

  held = distances[holder].after(not lot.suits.has(holder))
  lot.suits.all(r => not is_scarce[r] or held <= distances[r].after(false))
    and lot.stands_in_for.all(r => not is_scarce[r] or held <= distances[r].after(true))
}

// The distance to a lot that the requirement would take, as a pair to compare.
fn Distance.after(self, is_substitute: Bool) -> (Int, Int) {
  (@substitutes + Int(is_substitute), @start)
}
