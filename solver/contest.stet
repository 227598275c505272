// Tries every choice of a given number of groups, to find the best one that's enough.

import ./assignment { Count }
import ./floor { Floor }
import ./pool { Pool }
import ./search
import ./tally { Tally }

pub data Entry { groups: List<Int>, substitutes: Count }

pub type Contest {
  pool: read Pool,
  // This has counted just what the pool is given.
  start: read Tally,
  shortfall: Count,
  floor: Floor? = none,
  // How many given lots have been searched since the floor last learned.
  repeated_work: Int = 0,
  // A later choice has to need fewer substitutes to replace this.
  pub readonly leader: Entry? = none,
}

// A choice is enough if it leaves just this shortfall. No choice may leave less.
pub fn Contest.new(pool: Pool, start: Tally, shortfall: Count) -> Contest {
  Contest { pool, start, shortfall }
}

// Enters each choice of `size` groups that's enough and has no needless one, the earliest first.
// All the smaller sizes have to have been tried.
pub fn Contest.try_size(edit self, size: Int) {
  // With no leader, no smaller choice is enough, so no group can be needless.
  round = Round { size, may_have_needless: @leader is not none }
  @try_all(round, [], @pool.groups, copy @start)
}

type Round { size: Int, may_have_needless: Bool }

// Tries each way to add later groups to those that are chosen, which the tally has counted.
fn Contest.try_all(edit self, round: Round, chosen: [Int], later: [Int], take tally: Tally) {
  decreases round.size - chosen.size

  missing = round.size - chosen.size
  for at in 0..=later.size - missing {
    group = later[at]
    groups = chosen + [group]
    if missing > 1 {
      // allow(deep-input): no choice that's tried has more than 12 groups.
      @try_all(round, groups, later[at + 1..], (copy tally).plus([group]))
    } else if @may_win(groups) and tally.is_completed_by([group], @shortfall) {
      if not (round.may_have_needless and @has_needless(groups)) { @enter(groups) }
    }
  }
}

fn Contest.has_needless(self, groups: [Int]) -> Bool {
  groups.any(left_out => {
    (copy @start).plus(groups.filter(group => group != left_out)).shortfall == @shortfall
  })
}

fn Contest.may_win(self, groups: [Int]) -> Bool {
  to_beat = @leader?.substitutes else return true
  if @floor is some(floor) { not floor.reaches(groups, to_beat) } else { to_beat > 0 }
}

// Enters a choice that's enough.
pub fn Contest.enter(edit self, take groups: List<Int>) {
  (substitutes, bids) = search.fewest_substitutes(@pool.lots(groups), @pool.needs)
  if substitutes > 0 { @learn(bids, groups.size) }
  if @leader is some(leader) and leader.substitutes <= substitutes { return }
  @leader = Entry { groups, substitutes }
}

// A floor values every group each time that it learns. That only pays if a group is in many
// choices, or once as much work has gone into searching what's given over and over.
fn Contest.learn(edit self, bids: [Count], size: Int) {
  @repeated_work += @pool.given.size
  if size == 1 and @repeated_work < @pool.groups.size { return }
  @repeated_work = 0
  if @floor is none { @floor = Floor.new(@pool, @shortfall) }
  if edit @floor is some(floor) { floor.learn(bids) }
}

// Nothing can beat a leader that needs no substitute.
pub fn Contest.is_won(self) -> Bool { @leader?.substitutes == 0 }
