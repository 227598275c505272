// Saves substitutes in a choice that's been made, in ways that would take too long on a large list.

part of choice

fn is_modest(catalog: Catalog) -> Bool {
  catalog.offers.size <= 200 and catalog.row_count <= 10_000
}

// Every set of this many named groups can be tried beside every choice.
const most_named = 4

// The added groups were ranked with the stock of every named one, though some of those may then be
// needless. This ranks them by the substitutes that remain. No fewer added groups may be enough.
fn Chooser.rank_by_what_is_ordered(self, edit lineup: Lineup) {
  if @usual.size > most_named or lineup.added.is_empty() or lineup.kept == @usual { return }

  // Leaving out a named group never saves a substitute. So if that cost none here, this choice has
  // kept its lead.
  var best = Entry { groups: lineup.added, substitutes: @substitutes(lineup.groups()) }
  if best.substitutes == @substitutes(@usual + lineup.added) { return }
  for count in reverse 0..=@usual.size {
    for kept in choices(@usual, count) {
      best = @best_beside(kept, @others, best, lineup.shortfall)
    }
  }

  lineup.kept = @choose_needed(best.groups)
  lineup.added = best.groups
}

fn Chooser.substitutes(self, groups: [Int]) -> Count {
  search.fewest_substitutes(@catalog.lots(groups), @needs).0
}

// Returns the best choice of candidates that's enough beside the given groups and makes none of
// those needless, or else the rival. It only tries choices of the rival's size.
fn Chooser.best_beside(
  self,
  given: [Int],
  candidates: [Int],
  take rival: Entry,
  shortfall: Count,
) -> Entry {
  size = rival.groups.size
  (pool, start) = @pool(candidates, given)
  var contest = Contest.new(pool, start, shortfall, leader: rival)
  var lesser = without_each(copy @empty, given)
  contest.try_size(size, groups => {
    for edit tally in lesser {
      if tally.is_completed_by(groups, shortfall) { return false }
    }

    true
  })

  contest.leader else panic("it began with a leader")
}

// For each of the groups, returns `others` with all the rest added. It works by halves too.
fn without_each(take others: Tally, groups: [Int]) -> List<Tally> {
  from others
  decreases groups.size

  if groups.size <= 1 { return List.filled(groups.size, others) }
  half = groups.size / 2
  without_each((copy others).plus(groups[half..]), groups[..half])
    + without_each(others.plus(groups[..half]), groups[half..])
}
