// Holds step 3, which saves substitutes in ways that would take too long on a large list.

part of choice

// The added groups were ranked with the stock of every named one, though some of those may then be
// needless. This ranks them by the substitutes that remain. The lineup's added groups have to be
// the first in that ranking.
fn Chooser.rank_by_what_is_ordered(self, edit lineup: Lineup) {
  if lineup.added.is_empty() or lineup.named == @named { return }

  // Leaving out a named group never saves a substitute. So if that cost none here, this choice has
  // kept its lead.
  var best = Entry { groups: lineup.added, substitutes: @substitutes(lineup.groups()) }
  if best.substitutes == @substitutes(@named + lineup.added) { return }
  for count in reverse 0..=@named.size {
    for named in choices(@named, count) {
      best = @best_beside(named, @unnamed, best, lineup.shortfall)
    }
  }

  lineup.named = @choose_named(best.groups)
  lineup.added = best.groups
}

// Ends once no added group can be swapped for another to save a substitute. Each round before that
// leaves fewer added groups, or as many with fewer substitutes.
fn Chooser.swap_while_it_saves(self, edit lineup: Lineup) {
  loop {
    before = @substitutes(lineup.groups())
    var substitutes = before
    for at in 0..lineup.added.size {
      if substitutes > 0 { substitutes = @swap(edit lineup, at, substitutes) }
    }

    if substitutes == before { return }

    // Beside the new groups, other named ones may do better, or even do without an added one.
    added = without_needless((copy @empty).plus(@named), lineup.added, lineup.shortfall)
    named = @choose_named(added)
    if added.size < lineup.added.size or @substitutes(added + named) < substitutes {
      lineup = Lineup { ..lineup, added, named }
    }
  }
}

// Makes the swap of one added group that saves the most, if any does. Returns how many substitutes
// are left, of those that there were.
fn Chooser.swap(self, edit lineup: Lineup, at: Int, substitutes: Count) -> Count {
  group = lineup.added[at]

  // The group wins ties, since a swap has to save something, or the swaps might never end.
  best = @best_beside(
    lineup.groups().filter(other => other != group),
    @unnamed.filter(other => not lineup.added.has(other)),
    Entry { groups: [group], substitutes, wins_ties: true },
    lineup.shortfall,
  )
  lineup.added[at] = best.groups[0]
  best.substitutes
}

fn Chooser.substitutes(self, groups: [Int]) -> Count {
  search.fewest_substitutes(@catalog.lots(groups), @needs).0
}

// Returns the best choice of candidates that's enough beside the given groups and makes none of
// those needless, or else the rival. It only tries choices of the rival's size.
fn Chooser.best_beside(
  self,
  given: [Int],
  candidates: [Int],
  take rival: Entry,
  shortfall: Count,
) -> Entry {
  size = rival.groups.size
  (pool, start) = @pool(candidates, given)
  var contest = Contest.new(pool, start, shortfall, leader: rival)
  var lesser = without_each(copy @empty, given)
  contest.try_size(size, groups => {
    for edit tally in lesser {
      if tally.is_completed_by(groups, shortfall) { return false }
    }

    true
  })

  contest.leader else panic("it began with a leader")
}

// For each of the groups, returns `others` with all the rest added. It works by halves too.
fn without_each(take others: Tally, groups: [Int]) -> List<Tally> {
  from others
  decreases groups.size

  if groups.size <= 1 { return List.filled(groups.size, others) }
  half = groups.size / 2
  without_each((copy others).plus(groups[half..]), groups[..half])
    + without_each(others.plus(groups[..half]), groups[half..])
}
