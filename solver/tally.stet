// Counts the places that some groups can fill together, as one group after another is added.
//
// A plan tries thousands of additions, and search.stet would start each from nothing. So this runs
// that search from its other end. A new unit goes to a requirement that it fits, and if that one is
// full, it passes a unit on to another, along a chain that ends at an unfilled place. More units
// never bring such a place nearer, so what's been learned of the chains stays true.

import ./assignment { Count }
import ./catalog { Catalog }

type Demand {
  unfilled: Count,
  // How many units it holds of each kind.
  holdings: Map<Int, Count>,
  // No chain from here to an unfilled place has fewer links than this.
  depth: Count = 0,
  // How many of the first holdings are known to start no chain that's so short.
  tried: Size = 0,
}

const out_of_reach = Int.max_value()

// A step of a chain. The taker gets units of this kind from the taker before it, or else new ones.
type Link { taker: Int, kind: Int }

pub type Tally {
  catalog: read Catalog,
  demands: List<Demand>,
  // The fewest places that the groups so far must leave unfilled.
  pub readonly shortfall: Count,
}

// Starts with no groups. The needs have to add up to an Int.
pub fn Tally.new(catalog: Catalog, needs: [Count]) -> Tally {
  demands = needs.map(need => Demand { unfilled: need, holdings: Map() })
  Tally { catalog, demands, shortfall: needs.sum() }
}

// Adds groups that aren't in the tally yet.
pub fn Tally.add(edit self, groups: [Int]) {
  catalog = @catalog
  for group in groups {
    for kind, units in catalog.offers[group] { @place(kind, units) }
  }
}

// Returns what the tally would be with these groups added.
pub fn Tally.plus(take self, groups: [Int]) -> Tally {
  from self

  @add(groups)
  self
}

// Places as many of the units as can be placed. The rest would never fill another place.
fn Tally.place(edit self, kind: Int, units: Count) {
  var spare = units, chain = List<Link>()
  while spare > 0 and @shortfall > 0 {
    if chain.is_empty() {
      chain.push(Link { taker: @shallowest(kind) else return, kind })
    }

    last = chain[chain.size - 1].taker
    if @demands[last].unfilled > 0 {
      spare -= @move_along(chain, spare)
      chain.clear()
    } else if @next_link(last) is some(link) {
      chain.push(link)
    } else {
      @deepen(last)
      _ = chain.pop()
    }
  }
}

// Returns the requirement that fits a kind and is nearest to an unfilled place, if any is in reach.
fn Tally.shallowest(self, kind: Int) -> Int? {
  var found: Int? = none, least = out_of_reach
  for requirements in [@catalog.kind(kind).suits[..], @catalog.kind(kind).stands_in_for[..]] {
    for requirement in requirements {
      depth = @demands[requirement].depth
      if depth == 0 { return requirement }
      if depth < least {
        found = requirement
        least = depth
      }
    }
  }

  found
}

// Returns a way for the giver to pass a unit to a shallower requirement.
fn Tally.next_link(edit self, giver: Int) -> Link? {
  while @demands[giver].tried < @demands[giver].holdings.size {
    kind = @demands[giver].holdings.key_at(@demands[giver].tried)
    if @shallowest(kind) is some(taker) and @demands[taker].depth < @demands[giver].depth {
      return Link { taker, kind }
    }

    @demands[giver].tried += 1
  }

  none
}

// Places as many of the spare units as every link can pass on, and returns how many.
fn Tally.move_along(edit self, chain: [Link], spare: Count) -> Count {
  last = chain[chain.size - 1].taker
  var units = min(spare, @demands[last].unfilled)
  for at in 1..chain.size {
    units = min(units, @demands[chain[at - 1].taker].holdings[chain[at].kind])
  }

  for at, link in chain {
    if at > 0 { @demands[chain[at - 1].taker].release(link.kind, units) }
    @demands[link.taker].holdings.get_or_insert(link.kind, 0) += units
  }

  @demands[last].unfilled -= units
  @shortfall -= units
  units
}

fn Demand.release(edit self, kind: Int, units: Count) {
  @holdings[kind] -= units
  if @holdings[kind] == 0 { @holdings.swap_remove(kind) }
}

// Puts a full requirement that has no link left one step deeper. If no other is left at its depth,
// no chain can get past there, so it and all the deeper ones are out of reach for good.
fn Tally.deepen(edit self, requirement: Int) {
  depth = @demands[requirement].depth
  if depth == out_of_reach { return }
  @demands[requirement].depth += 1
  @demands[requirement].tried = 0
  if @demands.any(demand => demand.depth == depth) { return }
  for edit demand in @demands {
    if demand.depth < depth { continue }
    demand.depth = out_of_reach
    demand.holdings.clear()
  }
}
