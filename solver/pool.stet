// Holds the groups that a choice is made from, and the stock that's there whichever are chosen.

import ./assignment { Count, Lot }
import ./catalog { Catalog, Offer }
import ./search

// The groups are in rising order, and `given` has nothing of theirs.
pub data Pool { catalog: read Catalog, needs: [Count], groups: [Int], given: Offer }

// Returns what a choice has to fill places with, with one lot for each kind.
pub fn Pool.lots(self, chosen: [Int]) -> List<Lot> { @catalog.lots(chosen, copy @given) }

// Fills the most places that the whole pool can with no substitute, and returns the groups that it
// took something from.
pub fn Pool.best_suited(self) -> List<Int> {
  var lots = @suiting_lots(@given), owners = List<Int?>.filled(lots.size, none)
  for group in @groups {
    lots.append(@suiting_lots(@catalog.offers[group]))
    owners.grow_to(lots.size, group)
  }

  Set.of(search.propose(lots, @needs).shares.filter_map(share => owners[share.lot])).keys()
}

fn Pool.suiting_lots(self, offer: Offer) -> List<Lot> {
  offer.map((kind, quantity) => Lot { quantity, suits: @catalog.kind(kind).suits })
}
