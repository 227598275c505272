// Tries every choice of a given number of groups, to find the best one that's enough.

import ./assignment { Count }
import ./floor { Floor }
import ./pool { Pool }
import ./search
import ./tally { Tally }

type Entry { groups: List<Int>, substitutes: Count }

type Contest {
  pool: read Pool,
  size: Int,
  shortfall: Count,
  floor: Floor?,
  // The choices come in order, so a later one has to need fewer substitutes to replace this.
  leader: Entry? = none,
}

// Of the choices of `size` groups that leave just this shortfall, returns the one that needs the
// fewest substitutes, or the earliest of those. No choice may leave less. `start` has counted just
// what's given.
pub fn best_of_size(pool: Pool, start: Tally, size: Int, shortfall: Count) -> List<Int>? {
  // A floor values every group at each search. That only pays if a group is in many choices, or if
  // what's given makes each search a long one.
  has_floor = size > 1 or pool.given.size > pool.groups.size
  floor = if has_floor { Floor.new(pool, shortfall) } else { none }
  var contest = Contest { pool, size, shortfall, floor }
  contest.try_all([], pool.groups, start)
  contest.leader?.groups
}

// Tries each way to add later groups to those that are chosen, which the tally has counted.
fn Contest.try_all(edit self, chosen: [Int], later: [Int], tally: Tally) {
  decreases @size - chosen.size

  missing = @size - chosen.size
  for at in 0..=later.size - missing {
    group = later[at]
    groups = chosen + [group]
    if missing > 1 {
      // allow(deep-input): no choice that's tried has more than 12 groups.
      @try_all(groups, later[at + 1..], (copy tally).plus([group]))
    } else if @may_win(groups) and (copy tally).plus([group]).shortfall == @shortfall {
      @enter(groups)
    }
  }
}

fn Contest.may_win(self, groups: [Int]) -> Bool {
  to_beat = @leader?.substitutes else return true
  if @floor is some(floor) { not floor.reaches(groups, to_beat) } else { to_beat > 0 }
}

fn Contest.enter(edit self, take groups: List<Int>) {
  (substitutes, bids) = search.fewest_substitutes(@pool.lots(groups), @pool.needs)
  if edit @floor is some(floor) { floor.learn(bids) }
  if @leader is some(leader) and leader.substitutes <= substitutes { return }
  @leader = Entry { groups, substitutes }
}
