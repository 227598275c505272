// Tries every choice of a given number of groups, to find the best one that's enough.

import ./assignment { Count }
import ./floor { Floor }
import ./pool { Pool }
import ./search
import ./tally { Tally }

// A tie goes to the fewer groups, and then to the earlier ones, unless the leader wins ties.
pub data Entry { groups: List<Int>, substitutes: Count, wins_ties: Bool = false }

// A tally of a choice's groups, up to and including this one.
type Step { group: Int, tally: Tally }

pub type Contest {
  pool: read Pool,
  // This has counted just what the pool is given.
  start: Tally,
  // The steps of the last choice that was tested, which the next one often begins with.
  steps: List<Step> = [],
  shortfall: Count,
  floor: Floor? = none,
  // How many given lots have been searched since the floor last got a bound.
  repeated_work: Int = 0,
  pub readonly leader: Entry?,
}

// A choice is enough if it leaves just this shortfall. No choice may leave less.
pub fn Contest.new(
  pool: Pool,
  take start: Tally,
  shortfall: Count,
  take leader: Entry? = none,
) -> Contest {
  Contest { pool, start, shortfall, leader }
}

// Tries each size up to the largest, smallest first, and stops once the leader is final.
pub fn Contest.try_sizes(
  edit self,
  largest: Int,
  is_allowed: fn([Int]) -> Bool,
  is_final: fn(Entry) -> Bool,
) {
  for size in 1..=largest {
    if @leader is some(leader) and is_final(leader) { return }
    @try_size(size, is_allowed)
  }
}

// Enters the best choice of `size` groups that's enough and is allowed, or the earliest of those.
//
// It turns to the choices with the lowest floor first. If they were taken in their order, each
// might beat the last, and all of them would have to be searched. But those that only differ in
// their last group are tried together, since they share a tally.
pub fn Contest.try_size(edit self, size: Int, is_allowed: fn([Int]) -> Bool) {
  if size == 1 { return @try_endings([], is_allowed) }
  var queue = prospects(choices(@pool.groups, size)), tried = Set<List<Int>>()
  while @next_prospect(edit queue) is some(groups) {
    first = groups[..size - 1]
    if tried.add(first) { @try_endings(first, is_allowed) }
  }
}

// Tries each way to add one later group to these.
fn Contest.try_endings(edit self, first: [Int], is_allowed: fn([Int]) -> Bool) {
  later = @pool.groups.filter(group => first.all(earlier => earlier < group))
  var queue = prospects(later.map(group => first + [group]))
  while @next_prospect(edit queue) is some(groups) {
    if @is_enough(groups) and is_allowed(groups) { @enter(groups) }
  }
}

// A choice that needs at least this many substitutes, by so many of the floor's bounds.
type Prospect { groups: List<Int>, least: i128 = 0, bound_count: Size = 0 }

fn is_better(a: Prospect, b: Prospect) -> Bool { (a.least, a.groups[..]) < (b.least, b.groups[..]) }

fn prospects(take all: List<List<Int>>) -> Heap<Prospect> {
  Heap.of(all.map(groups => Prospect { groups }), is_better)
}

// Takes out the choice with the lowest floor, or the earliest of those, if it could still win.
fn Contest.next_prospect(self, edit queue: Heap<Prospect>) -> List<Int>? {
  while queue.pop(is_better) is some(next) and @would_lead(next.groups, next.least) {
    floor = @floor else return next.groups
    if next.bound_count == floor.bound_count() { return next.groups }
    least = max(next.least, floor.least(next.groups, skipped: next.bound_count))
    if @would_lead(next.groups, least) {
      bound_count = floor.bound_count()
      queue.push(Prospect { groups: next.groups, least, bound_count }, is_better)
    }
  }

  none
}

// Lists the ways to choose this many of the groups, with the earliest first.
pub fn choices(groups: [Int], size: Int) -> List<List<Int>> {
  decreases size

  if size <= 0 { return [[]] }
  var all = List<List<Int>>()
  for at in 0..=groups.size - size {
    // allow(deep-input): no choice that's tried has more than 12 groups.
    for rest in choices(groups[at + 1..], size - 1) { all.push(groups[at..=at] + rest) }
  }

  all
}

fn Contest.is_enough(edit self, groups: [Int]) -> Bool {
  last = groups.size - 1
  for at, group in groups[..last] {
    if @steps.get(at)?.group == group { continue }
    @steps.truncate(at)
    before = if at == 0 { copy @start } else { copy @steps[at - 1].tally }
    @steps.push(Step { group, tally: before.plus([group]) })
  }

  edit tally = if last == 0 { @start } else { @steps[last - 1].tally }
  tally.is_completed_by(groups[last..], @shortfall)
}

fn Contest.would_lead(self, groups: [Int], substitutes: i128) -> Bool {
  leader = @leader else return true
  if substitutes != leader.substitutes { return substitutes < leader.substitutes }
  not leader.wins_ties and (groups.size, groups) < (leader.groups.size, leader.groups[..])
}

// Enters a choice that's enough.
pub fn Contest.enter(edit self, take groups: List<Int>, wins_ties: Bool = false) {
  (substitutes, bids) = search.fewest_substitutes(@pool.lots(groups), @pool.needs)
  if substitutes > 0 {
    @repeated_work += @pool.given.size
    if @would_bound_pay(groups.size) { @add_bound(bids) }
  }

  if @would_lead(groups, substitutes) { @leader = Entry { groups, substitutes, wins_ties } }
}

// Each new bound values every group in the pool. That only pays if a group is in many choices, or
// once as much work has gone into searching what's given over and over.
fn Contest.would_bound_pay(self, size: Int) -> Bool {
  size != 1 or @repeated_work >= @pool.groups.size
}

fn Contest.add_bound(edit self, bids: [Count]) {
  @repeated_work = 0
  if @floor is none { @floor = Floor.new(@pool, @shortfall) }
  if edit @floor is some(floor) { floor.add_bound(bids) }
}
