// Says what a valid assignment is, and what a best one is, and has a check that recognizes both.
//
// The solver never sees the caller's items or tests. A requirement is an index into `needs`, which
// has its number of places, and what fills those places comes from lots.

part assignment_proofs

pub type Count = Int where it >= 0

// Some identical units, the requirements that they suit, and those that take them as substitutes.
pub data Lot { quantity: Count, suits: List<Int>, stands_in_for: List<Int> = [] }

pub fn Lot.fits(self, requirement: Int) -> Bool {
  @suits.has(requirement) or @stands_in_for.has(requirement)
}

// Some of a lot's units, each of which fills one of a requirement's places.
pub data Share { lot: Int, requirement: Int, units: Count }

pub spec fn units_from(shares: [Share], lot: Int) -> Int {
  shares.sum(share => if share.lot == lot { share.units } else { 0 })
}

pub spec fn units_for(shares: [Share], requirement: Int) -> Int {
  shares.sum(share => if share.requirement == requirement { share.units } else { 0 })
}

pub spec fn total_units(shares: [Share]) -> Int { shares.sum(share => share.units) }

// Units only go where they fit, and no unit is used twice.
pub spec fn is_in_stock(lots: [Lot], requirement_count: Int, shares: [Share]) -> Bool {
  (every share in shares {
    0 <= share.lot < lots.size
      and 0 <= share.requirement < requirement_count
      and lots[share.lot].fits(share.requirement)
  }) and every lot in 0..lots.size { units_from(shares, lot) <= lots[lot].quantity }
}

// The shares are in stock, and no place is filled twice.
pub spec fn is_valid(lots: [Lot], needs: [Count], shares: [Share]) -> Bool {
  is_in_stock(lots, needs.size, shares)
    and every r in 0..needs.size { units_for(shares, r) <= needs[r] }
}

// The shares are in stock, and are enough to meet each need this many times.
pub spec fn makes_sets(lots: [Lot], needs: [Count], shares: [Share], sets: Int) -> Bool {
  is_in_stock(lots, needs.size, shares)
    and every r in 0..needs.size { units_for(shares, r) >= sets * needs[r] }
}

pub spec fn is_set_limit(lots: [Lot], needs: [Count], limit: Int) -> Bool {
  every shares: List<Share> { not makes_sets(lots, needs, shares, limit + 1) }
}

// No valid assignment fills more places than this one.
pub spec fn is_best(lots: [Lot], needs: [Count], shares: [Share]) -> Bool {
  is_valid(lots, needs, shares) and every other: List<Share> {
    if is_valid(lots, needs, other) { total_units(other) <= total_units(shares) }
  }
}

// The right requirements go short. None of them loses a unit that suits it to one that takes it as
// a substitute, or loses a unit to a later requirement that takes it on the same terms.
pub spec fn is_fair(lots: [Lot], needs: [Count], shares: [Share]) -> Bool {
  every share in shares {
    every short in 0..needs.size {
      lot = lots[share.lot]
      if units_for(shares, short) < needs[short] and lot.fits(short) {
        if lot.suits.has(short) == lot.suits.has(share.requirement) {
          share.requirement <= short
        } else {
          lot.suits.has(share.requirement)
        }
      }
    }
  }
}

// The lots can supply this many sets, and not one more.
pub spec fn is_most_sets(lots: [Lot], needs: [Count], sets: Int) -> Bool {
  (any shares: List<Share> { makes_sets(lots, needs, shares, sets) })
    and is_set_limit(lots, needs, sets)
}

pub spec fn fits_marked(lot: Lot, marks: [Bool]) -> Bool {
  any r, is_marked in marks { is_marked and lot.fits(r) }
}

pub spec fn marked_supply(lots: [Lot], marks: [Bool]) -> Int {
  lots.sum(lot => if fits_marked(lot, marks) { lot.quantity } else { 0 })
}

pub spec fn unmarked_needs(needs: [Count], marks: [Bool]) -> Int {
  range_list(0, needs.size).sum(r => if marks.get(r) == true { 0 } else { needs.get(r) else 0 })
}

// The places that are filled if the marked requirements use up their lots, and the others are full.
pub spec fn marked_limit(lots: [Lot], needs: [Count], marks: [Bool]) -> Int {
  marked_supply(lots, marks) + unmarked_needs(needs, marks)
}

// Returns how many of each requirement's places stay unfilled, or none if the shares aren't valid.
pub fn unfilled_places(lots: [Lot], needs: [Count], shares: [Share]) -> List<Count>? {
  claim (result is not none) == is_valid(lots, needs, shares)
  claim if result is some(left) {
    left.size == needs.size
      and every r in 0..needs.size { left[r] == needs[r] - units_for(shares, r) }
  }

  var spare: List<Count> = lots.map(lot => lot.quantity), unfilled = copy needs
  for at, share in shares {
    invariant every l in 0..lots.size { spare[l] == lots[l].quantity - units_from(shares[..at], l) }
    invariant every r in 0..needs.size { unfilled[r] == needs[r] - units_for(shares[..at], r) }

    if not (0 <= share.lot < lots.size and 0 <= share.requirement < needs.size) { return none }
    if not lots[share.lot].fits(share.requirement) { return none }
    if share.units > spare[share.lot] or share.units > unfilled[share.requirement] { return none }
    spare[share.lot] -= share.units
    unfilled[share.requirement] -= share.units
  }

  unfilled
}

// Returns whether no requirement with unfilled places has a better right to a unit than its holder.
pub fn has_rightful_holders(lots: [Lot], shares: [Share], unfilled: [Count]) -> Bool {
  unfilled.all(places => places == 0)
    or shares.all(share => lots[share.lot].may_go_to(share.requirement, unfilled))
}

fn Lot.may_go_to(self, holder: Int, unfilled: [Count]) -> Bool {
  if @suits.has(holder) { return not has_short_before(@suits, holder, unfilled) }
  not has_short_before(@suits, unfilled.size, unfilled)
    and not has_short_before(@stands_in_for, holder, unfilled)
}

fn has_short_before(requirements: [Int], end: Int, unfilled: [Count]) -> Bool {
  requirements.any(r => 0 <= r < end and unfilled[r] > 0)
}

fn Lot.fits_any(self, is_marked: [Bool]) -> Bool {
  claim result == any r in 0..is_marked.size { is_marked[r] and @fits(r) }

  @suits.any(requirement => is_marked.get(requirement) == true)
    or @stands_in_for.any(requirement => is_marked.get(requirement) == true)
}

// Returns the number of units that fit a scarce requirement.
fn supply_for(lots: [Lot], is_scarce: [Bool]) -> i128 {
  claim result == marked_supply(lots, is_scarce) and result >= 0

  var supply: i128 = 0
  for lot in lots {
    if lot.fits_any(is_scarce) { supply += lot.quantity }
  }

  supply
}

// Returns a number of places that no assignment can exceed. Whichever requirements are marked as
// scarce, they can at most use up the lots that fit them, and the others can at most be full. The
// right marks make the limit exact (Kőnig's theorem), and so show that an assignment is a best one.
pub fn fill_limit(lots: [Lot], needs: [Count], is_scarce: [Bool]) -> i128 {
  require is_scarce.size == needs.size
  claim result == marked_limit(lots, needs, is_scarce)
  claim every shares: List<Share> {
    if is_valid(lots, needs, shares) { total_units(shares) <= result }
  }

  var limit = supply_for(lots, is_scarce)
  for at, need in needs {
    if not is_scarce[at] { limit += need }
  }

  prove every shares: List<Share> {
    if is_valid(lots, needs, shares) { total_units(shares) <= limit }
  } by {
    within_limit(lots, needs, is_scarce, shares)
  }

  limit
}

// Returns a number of complete sets that the lots can't exceed, whichever requirements are marked
// as scarce. It's none if those have no places. The lots' quantities have to add up to an Int.
pub fn set_limit(lots: [Lot], needs: [Count], is_scarce: [Bool]) -> Count? {
  require is_scarce.size == needs.size
  claim (result is none) == every r in 0..needs.size { not is_scarce[r] or needs[r] == 0 }
  claim if result is some(limit) { is_set_limit(lots, needs, limit) }

  var places = 0
  for at, need in needs {
    if is_scarce[at] { places += need }
  }

  if places == 0 { return none }
  limit = Int(supply_for(lots, is_scarce) / places)
  prove every shares: List<Share> {
    if makes_sets(lots, needs, shares, limit + 1) { false }
  } by {
    sets_within_supply(lots, needs, is_scarce, shares, limit + 1)
  }

  limit
}
