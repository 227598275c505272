// Holds the groups that a choice is made from, and the stock that's there whichever are chosen.

import ./assignment { Count, Lot }
import ./catalog { Catalog, Offer }
import ./search

// The groups are in rising order, and `given` has nothing of theirs.
pub data Pool { catalog: read Catalog, needs: [Count], groups: [Int], given: Offer }

// Returns what a choice has to fill places with, with one lot for each kind.
pub fn Pool.lots(self, chosen: [Int]) -> List<Lot> { @catalog.lots(chosen, @given) }

// Fills the most places from the whole pool, with the fewest substitutes. Returns the groups that
// it took something from, and the number of substitutes.
pub fn Pool.drawn_on(self) -> (List<Int>, Count) {
  var lots = @lots([]), owners = List<Int?>.filled(lots.size, none)
  for group in @groups {
    lots.append(@catalog.lots([group]))
    owners.grow_to(lots.size, group)
  }

  shares = search.propose_fair(lots, @needs).0.shares
  (
    Set.of(shares.filter_map(share => owners[share.lot])).keys(),
    shares.sum(share => if lots[share.lot].suits.has(share.requirement) { 0 } else { share.units }),
  )
}
