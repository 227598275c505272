// Chooses a few of a catalog's groups that are enough, which means that they fill as many places as
// all of them would.

import ./assignment { Count }
import ./catalog { Catalog }
import ./contest { Contest }
import ./pool { Pool }
import ./tally { Tally }

// The groups are in rising order. `is_sure` says that no fewer unnamed ones would be enough.
pub data Choice { groups: List<Int>, is_sure: Bool }

// Every choice of up to this size is tried. For more groups, there'd be too many choices.
table largest_tried(group_count: Int) -> Int {
  0..=12   => 12
  13..=40  => 3
  41..=100 => 2
  else     => 1
}

// Adds as few other groups as it can to the named ones, and then keeps just the named ones that are
// needed. The needs have to add up to an Int, and so do the catalog's quantities.
pub fn choose_groups(catalog: Catalog, needs: [Count], named: Set<Int> = Set()) -> Choice {
  empty = Tally.new(catalog, needs)
  usual = named.keys().sorted()
  others = List.filled_by(catalog.offers.size, group => group).filter(group => not named.has(group))
  added = choose_fewest(
    Pool { catalog, needs, groups: others, given: catalog.merged(usual) },
    (copy empty).plus(usual),
  )
  if usual.is_empty() { return added }

  // An added group is needed beside all the named ones, so it's still needed beside fewer.
  kept = choose_needed(
    Pool { catalog, needs, groups: usual, given: catalog.merged(added.groups) },
    empty.plus(added.groups),
  )
  Choice { groups: (added.groups + kept).sorted(), is_sure: added.is_sure }
}

// Here and below, `start` has counted just what the pool is given.
fn choose_fewest(pool: Pool, start: Tally) -> Choice {
  (groups, shortfall) = choose_quickly(start, pool.groups)
  largest = largest_tried(pool.groups.size)
  var contest = Contest.new(pool, start, shortfall)
  for size in 1..=min(largest, groups.size) {
    contest.try_size(size)
    if contest.leader is some(best) { return Choice { groups: best.groups, is_sure: true } }
  }

  Choice { is_sure: groups.size <= largest + 1, groups }
}

// Chooses among groups that cost no delivery. So long as none is needless, it's their substitutes
// that matter, and not their number.
fn choose_needed(pool: Pool, start: Tally) -> List<Int> {
  (groups, shortfall) = choose_quickly(start, pool.groups)

  // If none of them is needed, or all are, there's no other choice.
  if groups.is_empty() or groups.size == pool.groups.size { return groups }
  var contest = Contest.new(pool, start, shortfall)
  contest.enter(groups, wins_ties: true)
  if contest.is_won() { return groups }

  // The best choice may be too large to be tried, so this one starts from the parts that suit.
  suited_first = Set.of(pool.best_suited() + groups).keys()
  contest.enter(without_needless(start, suited_first, shortfall), wins_ties: true)
  for size in 1..=min(largest_tried(pool.groups.size), pool.groups.size) {
    if not contest.is_won() { contest.try_size(size) }
  }

  contest.leader?.groups else panic("a choice was entered")
}

// Returns some of the candidates that are enough, of which none is needless, and their shortfall.
fn choose_quickly(start: Tally, candidates: [Int]) -> (List<Int>, Count) {
  (greedy, shortfall) = choose_greedily(start, candidates)
  (without_needless(start, greedy, shortfall).sorted(), shortfall)
}

// The most further places that a group could fill when it was last looked at.
type Gain { group: Int, places: Count }

fn is_better(a: Gain, b: Gain) -> Bool { (-a.places, a.group) < (-b.places, b.group) }

// Keeps adding the group that fills the most further places, or the earliest of those, until none
// fills any. Returns those groups and their shortfall.
//
// A group's gain never grows as others are added, so it's only tried again while its last gain
// would win. A trial copies the tally, so it comes only once a cheaper estimate would win too.
fn choose_greedily(take tally: Tally, candidates: [Int]) -> (List<Int>, Count) {
  untried = candidates.map(group => Gain { group, places: tally.shortfall })
  var queue = Heap.of(untried, is_better), groups = List<Int>()
  while tally.shortfall > 0 and queue.pop(is_better) is some(last) {
    group = last.group
    estimate = min(last.places, tally.most_gain([group]))
    if not stays_ahead(Gain { group, places: estimate }, edit queue) { continue }
    trial = tally.trial([group])
    if stays_ahead(Gain { group, places: tally.shortfall - trial.shortfall }, edit queue) {
      groups.push(group)
      tally = trial
    }
  }

  (groups, tally.shortfall)
}

// Returns whether a gain beats all those in the queue. If not, it's queued, unless it's 0.
fn stays_ahead(gain: Gain, edit queue: Heap<Gain>) -> Bool {
  if gain.places == 0 { return false }
  is_behind = queue.peek() is some(rival) and is_better(rival, gain)
  if is_behind { queue.push(gain, is_better) }
  not is_behind
}

// Returns some of the groups that bring `others` down to this shortfall, as all of them do, and of
// which none could be left out. It works by halves, so that a group isn't added anew for each of
// the others that's left out (Junker's QuickXplain). The earlier groups are preferred.
fn without_needless(others: Tally, groups: [Int], shortfall: Count) -> List<Int> {
  decreases groups.size

  if others.shortfall == shortfall { return [] }
  if groups.size <= 1 { return copy groups }
  half = groups.size / 2
  later = without_needless((copy others).plus(groups[..half]), groups[half..], shortfall)
  without_needless((copy others).plus(later), groups[..half], shortfall) + later
}
