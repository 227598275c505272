// Chooses a few of a catalog's groups that are enough, which means that they fill as many places as
// all of them would. It goes in this order:
//
// 1. It adds as few unnamed groups as it can to all the named ones.
// 2. It leaves out the named groups that are then needless, keeping those that need the fewest
//    substitutes.
// 3. On a modest list, it looks for added groups that save substitutes, and repeats step 2 beside
//    those. If step 1 tried every choice of their size, it ranks those choices again, by what the
//    plan would really order. If not, it swaps one added group at a time.

part choice_modest

import ./assignment { Count }
import ./catalog { Catalog }
import ./contest { Contest, Entry, choices }
import ./draft { Draft, without_needless }
import ./pool { Pool }
import ./search
import ./tally { Tally }

// These are all the limits on a plan, and README.md gives them to callers.
//
// Steps 1 and 2 try every choice of up to this size. For more, there'd be too many choices.
table largest_tried(candidate_count: Int) -> Int {
  0..=12   => 12
  13..=40  => 3
  41..=100 => 2
  else     => 1
}

// A list is modest if it has no more groups and rows than this.
const most_modest_groups = 200
const most_modest_rows = 10_000

// Ranking tries every set of the named groups beside every choice.
const most_named_for_ranking = 4

// Swapping tries every unnamed group in the place of every added one.
const most_added_for_swapping = 12

// The groups are in rising order. `is_sure` says that no fewer unnamed ones would be enough.
pub data Choice { groups: List<Int>, is_sure: Bool }

type Chooser {
  catalog: read Catalog,
  needs: [Count],
  // A tally of no groups.
  empty: Tally,
  // Each of these is in rising order.
  named: List<Int>,
  unnamed: List<Int>,
}

// The groups that are in the plan so far. Together they leave this shortfall.
type Lineup { added: List<Int>, named: List<Int>, shortfall: Count }

fn Lineup.groups(self) -> List<Int> { @added + @named }

// The needs have to add up to an Int, and so do the catalog's quantities.
pub fn choose_groups(catalog: Catalog, needs: [Count], named: Set<Int> = Set()) -> Choice {
  chooser = Chooser {
    catalog,
    needs,
    empty: Tally.new(catalog, needs),
    named: named.keys().sorted(),
    unnamed: List
      .filled_by(catalog.offers.size, group => group)
      .filter(group => not named.has(group)),
  }

  largest = largest_tried(chooser.unnamed.size)
  (added, shortfall) = chooser.choose_added(largest)
  var lineup = Lineup { added, named: chooser.choose_named(added), shortfall }
  if is_modest(catalog) {
    if added.size <= largest {
      if named.size <= most_named_for_ranking { chooser.rank_by_what_is_ordered(edit lineup) }
    } else if added.size <= most_added_for_swapping {
      chooser.swap_while_it_saves(edit lineup)
    }
  }

  // Step 1 takes the first size that's enough. So if it tried every choice with one added group
  // fewer than the plan has, none of those is enough, and nor is any smaller one.
  is_sure = lineup.added.size - 1 <= largest
  Choice { groups: lineup.groups().sorted(), is_sure }
}

fn is_modest(catalog: Catalog) -> Bool {
  catalog.offers.size <= most_modest_groups and catalog.row_count <= most_modest_rows
}

// This is step 1. It returns the groups to add to all the named ones, and their shortfall.
fn Chooser.choose_added(self, largest: Int) -> (List<Int>, Count) {
  (pool, start) = @pool(@unnamed, given: @named)
  quick = Draft.new(pool, start)
  shortfall = quick.shortfall
  (quick.with_fewest_groups(largest), shortfall)
}

// This is step 2. A named group costs no delivery, so it's their substitutes that matter, and not
// their number. Each added group has to be needed beside all of them, and so is still needed beside
// fewer.
fn Chooser.choose_named(self, added: [Int]) -> List<Int> {
  if @named.is_empty() { return [] }
  (pool, start) = @pool(@named, given: added)
  Draft.new(pool, start).with_fewest_substitutes(largest_tried(@named.size))
}

// Returns a pool of candidates, and a tally of the groups that are given. Those are in the plan
// whichever candidates are chosen, and may be named or added.
fn Chooser.pool(self, candidates: [Int], given: [Int]) -> (Pool, Tally) {
  (
    Pool { catalog: @catalog, needs: @needs, groups: candidates, given: @catalog.merged(given) },
    (copy @empty).plus(given),
  )
}
