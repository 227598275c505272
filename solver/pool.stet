// Holds the groups that a choice is made from, and the stock that's there whichever are chosen.

import ./assignment { Count, Lot }
import ./catalog { Catalog, Offer }

// The groups are in rising order, and `given` has nothing of theirs.
pub data Pool { catalog: read Catalog, needs: [Count], groups: [Int], given: Offer }

// Returns what a choice has to fill places with, with one lot for each kind.
pub fn Pool.lots(self, chosen: [Int]) -> List<Lot> { @catalog.lots(chosen, @given) }
