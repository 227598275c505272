// Tries every choice of a given number of groups, to find the best one that's enough.

import ./assignment { Count }
import ./catalog { Catalog }
import ./search
import ./tally { Tally }

type Entry { groups: List<Int>, substitutes: Count }

type Contest {
  catalog: read Catalog,
  needs: [Count],
  size: Int,
  shortfall: Count,
  // The choices come in order, so a later one has to need fewer substitutes to replace this.
  leader: Entry? = none,
}

// Of the choices of `size` groups that leave just this shortfall, returns the one that needs the
// fewest substitutes, or the earliest of those. No choice may leave less.
pub fn best_of_size(
  catalog: Catalog,
  needs: [Count],
  empty: Tally,
  size: Int,
  shortfall: Count,
) -> List<Int>? {
  var contest = Contest { catalog, needs, size, shortfall }
  contest.try_all([], empty)
  contest.leader?.groups
}

// Tries each way to add later groups to those that are chosen, which the tally has counted.
fn Contest.try_all(edit self, chosen: [Int], tally: Tally) {
  decreases @size - chosen.size

  missing = @size - chosen.size
  for group in (chosen.last() else -1) + 1..=@catalog.offers.size - missing {
    groups = chosen + [group]
    together = (copy tally).plus([group])
    if missing > 1 {
      @try_all(groups, together)
    } else if together.shortfall == @shortfall {
      @enter(groups)
    }
  }
}

fn Contest.enter(edit self, take groups: List<Int>) {
  substitutes = search.fewest_substitutes(@catalog.lots(groups), @needs)
  if @can_win(substitutes) { @leader = Entry { groups, substitutes } }
}

fn Contest.can_win(self, substitutes: Count) -> Bool {
  if @leader is some(leader) { substitutes < leader.substitutes } else { true }
}
