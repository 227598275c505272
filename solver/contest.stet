// Tries every choice of a given number of groups, to find the best one that's enough.

import ./assignment { Count }
import ./catalog { Catalog }
import ./floor { Floor }
import ./search
import ./tally { Tally }

type Entry { groups: List<Int>, substitutes: Count }

type Contest {
  catalog: read Catalog,
  needs: [Count],
  size: Int,
  shortfall: Count,
  floor: Floor?,
  // The choices come in order, so a later one has to need fewer substitutes to replace this.
  leader: Entry? = none,
}

// Of the choices of `size` groups that leave just this shortfall, returns the one that needs the
// fewest substitutes, or the earliest of those. No choice may leave less. `empty` is the catalog's
// tally with no groups.
pub fn best_of_size(
  catalog: Catalog,
  needs: [Count],
  empty: Tally,
  size: Int,
  shortfall: Count,
) -> List<Int>? {
  // A floor values every group at each search, which only pays if a group is in many choices.
  floor = if size > 1 { Floor.new(catalog, needs, shortfall) } else { none }
  var contest = Contest { catalog, needs, size, shortfall, floor }
  contest.try_all([], empty)
  contest.leader?.groups
}

// Tries each way to add later groups to those that are chosen, which the tally has counted.
fn Contest.try_all(edit self, chosen: [Int], tally: Tally) {
  decreases @size - chosen.size

  missing = @size - chosen.size
  for group in (chosen.last() else -1) + 1..=@catalog.offers.size - missing {
    groups = chosen + [group]
    if missing > 1 {
      // allow(deep-input): no choice that's tried has more than 12 groups.
      @try_all(groups, (copy tally).plus([group]))
    } else if @may_win(groups) and (copy tally).plus([group]).shortfall == @shortfall {
      @enter(groups)
    }
  }
}

fn Contest.may_win(self, groups: [Int]) -> Bool {
  to_beat = @leader?.substitutes else return true
  if @floor is some(floor) { not floor.reaches(groups, to_beat) } else { to_beat > 0 }
}

fn Contest.enter(edit self, take groups: List<Int>) {
  (substitutes, bids) = search.fewest_substitutes(@catalog.lots(groups), @needs)
  if edit @floor is some(floor) { floor.learn(bids) }
  if @leader is some(leader) and leader.substitutes <= substitutes { return }
  @leader = Entry { groups, substitutes }
}
