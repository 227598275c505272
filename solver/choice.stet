// Chooses a few of a catalog's groups that are enough, which means that they fill as many places as
// all of them would.

part choice_modest

import ./assignment { Count }
import ./catalog { Catalog }
import ./contest { Contest, Entry, choices }
import ./pool { Pool }
import ./search
import ./tally { Tally }

// The groups are in rising order. `is_sure` says that no fewer unnamed ones would be enough.
pub data Choice { groups: List<Int>, is_sure: Bool }

// Every choice of up to this size is tried. For more groups, there'd be too many choices.
table largest_tried(group_count: Int) -> Int {
  0..=12   => 12
  13..=40  => 3
  41..=100 => 2
  else     => 1
}

type Chooser {
  catalog: read Catalog,
  needs: [Count],
  // A tally of no groups.
  empty: Tally,
  // The named groups and the rest, each in rising order.
  usual: List<Int>,
  others: List<Int>,
}

// The unnamed groups of a choice, and the named ones. Together they leave this shortfall.
type Lineup { added: List<Int>, kept: List<Int>, shortfall: Count }

// Adds as few other groups as it can to the named ones, and then keeps just the named ones that are
// needed. The needs have to add up to an Int, and so do the catalog's quantities.
pub fn choose_groups(catalog: Catalog, needs: [Count], named: Set<Int> = Set()) -> Choice {
  chooser = Chooser {
    catalog,
    needs,
    empty: Tally.new(catalog, needs),
    usual: named.keys().sorted(),
    others: List
      .filled_by(catalog.offers.size, group => group)
      .filter(group => not named.has(group)),
  }

  largest = largest_tried(chooser.others.size)
  (added, shortfall) = chooser.choose_fewest(largest)
  var lineup = Lineup { added, kept: chooser.choose_needed(added), shortfall }
  if is_modest(catalog) {
    if added.size <= largest {
      chooser.rank_by_what_is_ordered(edit lineup)
    } else {
      chooser.swap_while_it_saves(edit lineup)
    }
  }

  Choice { groups: lineup.groups().sorted(), is_sure: lineup.added.size <= largest + 1 }
}

fn Lineup.groups(self) -> List<Int> { @added + @kept }

// Returns a pool of candidates to add to the given groups, and a tally of those.
fn Chooser.pool(self, candidates: [Int], given: [Int]) -> (Pool, Tally) {
  (
    Pool { catalog: @catalog, needs: @needs, groups: candidates, given: @catalog.merged(given) },
    (copy @empty).plus(given),
  )
}

// Returns the groups to add to all the named ones, and their shortfall.
fn Chooser.choose_fewest(self, largest: Int) -> (List<Int>, Count) {
  (pool, start) = @pool(@others, given: @usual)
  (groups, shortfall) = choose_quickly(start, pool.groups)
  var contest = Contest.new(pool, start, shortfall)
  for size in 1..=min(largest, groups.size) {
    // No smaller choice is enough, so no group can be needless.
    contest.try_size(size, _ => true)
    if contest.leader is some(best) { return (best.groups, shortfall) }
  }

  (groups, shortfall)
}

// Chooses among the named groups, which cost no delivery. So long as none is needless, it's their
// substitutes that matter, and not their number. Each added group has to be needed beside all of
// them, and so is still needed beside fewer.
fn Chooser.choose_needed(self, added: [Int]) -> List<Int> {
  if @usual.is_empty() { return [] }
  (pool, start) = @pool(@usual, given: added)
  (groups, shortfall) = choose_quickly(start, pool.groups)

  // If none of them is needed, or all are, there's no other choice.
  if groups.is_empty() or groups.size == pool.groups.size { return groups }
  var contest = Contest.new(pool, start, shortfall)
  contest.enter(groups, wins_ties: true)
  if contest.is_won() { return groups }

  // The best choice may be too large to be tried, so this one starts from the parts that suit.
  suited_first = Set.of(pool.best_suited() + groups).keys()
  contest.enter(without_needless(start, suited_first, shortfall), wins_ties: true)
  for size in 1..=min(largest_tried(pool.groups.size), pool.groups.size) {
    if contest.is_won() { break }
    contest.try_size(size, tried => not has_needless(start, tried, shortfall))
  }

  contest.leader?.groups else panic("a choice was entered")
}

fn has_needless(others: Tally, groups: [Int], shortfall: Count) -> Bool {
  groups.any(left_out => {
    (copy others).plus(groups.filter(group => group != left_out)).shortfall == shortfall
  })
}

// Returns some of the candidates that are enough, of which none is needless, and their shortfall.
fn choose_quickly(start: Tally, candidates: [Int]) -> (List<Int>, Count) {
  (greedy, shortfall) = choose_greedily(start, candidates)
  (without_needless(start, greedy, shortfall).sorted(), shortfall)
}

// The most further places that a group could fill when it was last looked at.
type Gain { group: Int, places: Count }

fn is_better(a: Gain, b: Gain) -> Bool { (-a.places, a.group) < (-b.places, b.group) }

// Keeps adding the group that fills the most further places, or the earliest of those, until none
// fills any. Returns those groups and their shortfall.
//
// A group's gain never grows as others are added, so it's only tried again while its last gain
// would win. A trial copies the tally, so it comes only once a cheaper estimate would win too.
fn choose_greedily(take tally: Tally, candidates: [Int]) -> (List<Int>, Count) {
  untried = candidates.map(group => Gain { group, places: tally.shortfall })
  var queue = Heap.of(untried, is_better), groups = List<Int>()
  while tally.shortfall > 0 and queue.pop(is_better) is some(last) {
    group = last.group
    estimate = min(last.places, tally.most_gain([group]))
    if not stays_ahead(Gain { group, places: estimate }, edit queue) { continue }
    trial = tally.trial([group])
    if stays_ahead(Gain { group, places: tally.shortfall - trial.shortfall }, edit queue) {
      groups.push(group)
      tally = trial
    }
  }

  (groups, tally.shortfall)
}

// Returns whether a gain beats all those in the queue. If not, it's queued, unless it's 0.
fn stays_ahead(gain: Gain, edit queue: Heap<Gain>) -> Bool {
  if gain.places == 0 { return false }
  is_behind = queue.peek() is some(rival) and is_better(rival, gain)
  if is_behind { queue.push(gain, is_better) }
  not is_behind
}

// Returns some of the groups that bring `others` down to this shortfall, as all of them do, and of
// which none could be left out. It works by halves, so that a group isn't added anew for each of
// the others that's left out (Junker's QuickXplain). The earlier groups are preferred.
fn without_needless(others: Tally, groups: [Int], shortfall: Count) -> List<Int> {
  decreases groups.size

  if others.shortfall == shortfall { return [] }
  if groups.size <= 1 { return copy groups }
  half = groups.size / 2
  later = without_needless((copy others).plus(groups[..half]), groups[half..], shortfall)
  without_needless((copy others).plus(later), groups[..half], shortfall) + later
}
