// Makes a quick choice from a pool, and then looks for a better one by trying every small choice.

import ./assignment { Count }
import ./contest { Contest }
import ./pool { Pool }
import ./tally { Tally }

// Some of a pool's groups that are enough, and of which none is needless.
pub type Draft {
  pool: read Pool,
  // This has counted just what the pool is given.
  start: Tally,
  groups: List<Int>,
  pub readonly shortfall: Count,
}

pub fn Draft.new(pool: Pool, take start: Tally) -> Draft {
  (greedy, shortfall) = choose_greedily(start, pool.groups)
  groups = without_needless(start, greedy, shortfall).sorted()
  Draft { pool, start, groups, shortfall }
}

// Returns the choice with the fewest groups, then the fewest substitutes, and then the earliest
// groups. If no choice of up to `largest` groups is enough, it returns the draft.
pub fn Draft.with_fewest_groups(take self, largest: Int) -> List<Int> {
  var contest = Contest.new(@pool, take @start, @shortfall)

  // It stops at the first size that's enough, so no group can be needless.
  contest.try_sizes(min(largest, @groups.size), is_allowed: _ => true, is_final: _ => true)
  contest.leader?.groups else @groups
}

// Returns a choice that has no needless group, and as few substitutes as any such choice of up to
// `largest` groups.
pub fn Draft.with_fewest_substitutes(self, largest: Int) -> List<Int> {
  if @is_only_choice() { return @groups }
  var contest = Contest.new(@pool, @start, @shortfall)

  // These two win ties, since the number and the order of the groups don't count here. So the
  // choices that could at best equal them are never searched, and there can be thousands of those.
  contest.enter(@groups, wins_ties: true)
  if contest.leader?.substitutes != 0 { contest.enter(@best_suited_choice(), wins_ties: true) }

  // Nothing can beat a leader that needs no substitute.
  contest.try_sizes(
    min(largest, @pool.groups.size),
    is_allowed: groups => not @has_needless(groups),
    is_final: leader => leader.substitutes == 0,
  )

  contest.leader?.groups else panic("the draft was entered")
}

// If none of the pool's groups is needed, or all are, every other choice falls short or has a
// needless group.
fn Draft.is_only_choice(self) -> Bool { @groups.is_empty() or @groups.size == @pool.groups.size }

// Returns another quick choice, which starts from the groups whose parts suit. It's there because
// the best choice may be too large to be tried.
fn Draft.best_suited_choice(self) -> List<Int> {
  without_needless(@start, Set.of(@pool.best_suited() + @groups).keys(), @shortfall)
}

fn Draft.has_needless(self, groups: [Int]) -> Bool {
  groups.any(left_out => {
    (copy @start).plus(groups.filter(group => group != left_out)).shortfall == @shortfall
  })
}

// The most further places that a group could fill when it was last looked at.
type Gain { group: Int, places: Count }

fn is_better(a: Gain, b: Gain) -> Bool { (-a.places, a.group) < (-b.places, b.group) }

// Keeps adding the group that fills the most further places, or the earliest of those, until none
// fills any. Returns those groups and their shortfall.
//
// A group's gain never grows as others are added, so it's only tried again while its last gain
// would win. A trial copies the tally, so it comes only once a cheaper estimate would win too.
fn choose_greedily(take tally: Tally, candidates: [Int]) -> (List<Int>, Count) {
  untried = candidates.map(group => Gain { group, places: tally.shortfall })
  var queue = Heap.of(untried, is_better), groups = List<Int>()
  while tally.shortfall > 0 and queue.pop(is_better) is some(last) {
    group = last.group
    estimate = min(last.places, tally.most_gain([group]))
    if not stays_ahead(Gain { group, places: estimate }, edit queue) { continue }
    trial = tally.trial([group])
    if stays_ahead(Gain { group, places: tally.shortfall - trial.shortfall }, edit queue) {
      groups.push(group)
      tally = trial
    }
  }

  (groups, tally.shortfall)
}

// Returns whether a gain beats all those in the queue. If not, it's queued, unless it's 0.
fn stays_ahead(gain: Gain, edit queue: Heap<Gain>) -> Bool {
  if gain.places == 0 { return false }
  is_behind = queue.peek() is some(rival) and is_better(rival, gain)
  if is_behind { queue.push(gain, is_better) }
  not is_behind
}

// Returns some of the groups that bring `others` down to this shortfall, as all of them do, and of
// which none could be left out. It works by halves, so that a group isn't added anew for each of
// the others that's left out (Junker's QuickXplain). The earlier groups are preferred.
pub fn without_needless(others: Tally, groups: [Int], shortfall: Count) -> List<Int> {
  decreases groups.size

  if others.shortfall == shortfall { return [] }
  if groups.size <= 1 { return copy groups }
  half = groups.size / 2
  later = without_needless((copy others).plus(groups[..half]), groups[half..], shortfall)
  without_needless((copy others).plus(later), groups[..half], shortfall) + later
}
