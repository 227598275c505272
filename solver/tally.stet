// Counts the places that some groups can fill together, as one group after another is added.
//
// A plan tries thousands of additions, and search.stet would start each from nothing. So this runs
// that search from its other end. A new unit goes to a requirement that it fits, and if that one is
// full, it passes a unit on to another, along a chain that ends at an unfilled place. More units
// never bring such a place nearer, so what's been learned of the chains stays true.

import bitset { BitSet }
import ./assignment { Count }
import ./catalog { Catalog }

type Demand {
  unfilled: Count,
  // How many units it holds of each kind.
  holdings: Map<Int, Count>,
  // How many of the first holdings are known to fit no shallower demand.
  tried: Size = 0,
}

// A step of a chain. The taker gets units of this kind from the taker before it, or else new ones.
type Link { taker: Size, depth: Int, kind: Int }

pub type Tally {
  catalog: read Catalog,
  // The requirements that the fewest units fit come first. A unit goes to the first that has room,
  // so it seldom has to move again.
  demands: List<Demand>,
  // For each kind, the demands that it fits.
  fits: Frozen<List<BitSet>>,
  // The demands at each depth. No chain from a demand to an unfilled place has fewer links than its
  // depth, and if it has no depth, there's no such chain.
  levels: List<BitSet>,
  // The fewest places that the groups so far must leave unfilled.
  pub readonly shortfall: Count,
  ceiling: Ceiling,
}

// Starts with no groups. The needs have to add up to an Int, and so do the catalog's quantities.
pub fn Tally.new(catalog: Catalog, needs: [Count]) -> Tally {
  var supply = List.filled(needs.size, 0)
  for offer in catalog.offers {
    for kind, units in offer {
      for requirement in catalog.kind(kind).fits() { supply[requirement] += units }
    }
  }

  order = List<Size>.filled_by(needs.size, r => r).sorted_by(r => supply[r])
  var ranks = List<Size>.filled(needs.size, 0)
  for rank, requirement in order { ranks[requirement] = rank }
  fits = List.filled_by(
    catalog.kind_count(),
    kind => BitSet.of(catalog.kind(kind).fits().map(r => ranks[r])),
  )
  Tally {
    catalog,
    demands: order.map(r => Demand { unfilled: needs[r], holdings: Map() }),
    fits: Frozen.of(fits),
    levels: [BitSet.of(order)],
    shortfall: needs.sum(),
    ceiling: Ceiling { open: BitSet.of(order), room: 0 },
  }
}

// Adds groups that aren't in the tally yet.
pub fn Tally.add(edit self, groups: [Int]) {
  catalog = @catalog
  for group in groups {
    for kind, units in catalog.offers[group] { @place(kind, units) }
  }
}

// Returns what the tally would be with these groups added.
pub fn Tally.plus(take self, groups: [Int]) -> Tally {
  from self

  @add(groups)
  self
}

// Returns a copy with these groups added, and keeps the ceiling that it shows.
pub fn Tally.trial(edit self, groups: [Int]) -> Tally {
  from self

  trial = (copy self).plus(groups)
  @ceiling = @ceiling_from(trial, groups)
  trial
}

// Returns whether adding these groups would leave no more than this shortfall.
pub fn Tally.is_completed_by(edit self, groups: [Int], shortfall: Count) -> Bool {
  @shortfall - @most_gain(groups) <= shortfall and @trial(groups).shortfall <= shortfall
}

// What the last trial showed of the most that any groups can gain.
//
// When a trial ends, a demand is open if a chain may still lead from it to an unfilled place. The
// other demands are full, and only hold units that fit no open one. So the trial placed every unit
// that fits an open demand, and the rest of its gain was all the room that there was for other
// units. Any groups can then gain at most a place for each unit that fits an open demand, and that
// room for all their other units. It stays true as groups are added, since no gain ever grows.
type Ceiling { open: BitSet, room: Count }

fn Tally.ceiling_from(self, trial: Tally, groups: [Int]) -> Ceiling {
  var open = BitSet.new()
  if trial.shortfall > 0 {
    for level in trial.levels { open.add_all(level) }
  }

  var room = @shortfall - trial.shortfall
  for group in groups {
    for kind, units in @catalog.offers[group] {
      if @fits[kind].has_any(open) { room -= units }
    }
  }

  Ceiling { open, room }
}

// Returns at least as many further places as these groups would fill, by the ceiling. A unit with
// no chain can fill none, so it isn't counted. Unlike a trial, this copies nothing, and the dead
// ends that it finds never have to be found again.
pub fn Tally.most_gain(edit self, groups: [Int]) -> Count {
  catalog = @catalog
  var open_units = 0, other_units = 0, chain = List<Link>()
  for group in groups {
    for kind, units in catalog.offers[group] {
      if not @find_chain(kind, edit chain) { continue }
      if @fits[kind].has_any(@ceiling.open) { open_units += units } else { other_units += units }
    }
  }

  min(@shortfall, open_units + min(other_units, @ceiling.room))
}

// Places as many of the units as can be placed. The rest would never fill another place.
fn Tally.place(edit self, kind: Int, units: Count) {
  var spare = units, chain = List<Link>()
  while spare > 0 and @find_chain(kind, edit chain) { spare -= @move_along(chain, spare) }
}

// Looks for a chain from a new unit of this kind to an unfilled place, and returns whether it found
// one.
fn Tally.find_chain(edit self, kind: Int, edit chain: List<Link>) -> Bool {
  chain.clear()
  while @shortfall > 0 {
    if chain.is_empty() { chain.push(@first_link(kind) else return false) }
    last = chain[chain.size - 1]
    if @demands[last.taker].unfilled > 0 { return true }
    if @next_link(last) is some(link) {
      chain.push(link)
    } else {
      @deepen(last)
      _ = chain.pop()
      if last.depth >= @levels.size { chain.clear() }
    }
  }

  false
}

// Returns a link to the shallowest demand that a kind fits.
fn Tally.first_link(self, kind: Int) -> Link? {
  for depth in 0..@levels.size {
    if @link_at(depth, kind) is some(link) { return link }
  }

  none
}

// Returns a way for the last link's taker to pass a unit on to a shallower demand.
fn Tally.next_link(edit self, last: Link) -> Link? {
  while last.depth > 0 and @demands[last.taker].untried() is some(kind) {
    if @link_at(last.depth - 1, kind) is some(link) { return link }
    @demands[last.taker].tried += 1
  }

  none
}

fn Demand.untried(self) -> Int? {
  if @tried < @holdings.size { @holdings.key_at(@tried) } else { none }
}

// Returns a link to the first demand at this depth that a kind fits.
fn Tally.link_at(self, depth: Int, kind: Int) -> Link? {
  Link { taker: try first_shared(@fits[kind], @levels[depth]), depth, kind }
}

// Returns the least number that's in both sets. BitSet has no call for that, and building their
// intersection would allocate in the search's innermost loop. So this reads the sets' words, in
// which bit n of word k stands for 64 * k + n.
fn first_shared(a: BitSet, b: BitSet) -> Size? {
  (a_words, b_words) = (a.key(), b.key())
  for at in 0..min(a_words.size, b_words.size) {
    both = a_words[at] & b_words[at]
    if both != 0 { return 64 * at + both.trailing_zeros() }
  }

  none
}

// Places as many of the spare units as every link can pass on, and returns how many.
fn Tally.move_along(edit self, chain: [Link], spare: Count) -> Count {
  last = chain[chain.size - 1].taker
  var units = min(spare, @demands[last].unfilled)
  for at in 1..chain.size {
    units = min(units, @demands[chain[at - 1].taker].holdings[chain[at].kind])
  }

  for at, link in chain {
    if at > 0 { @demands[chain[at - 1].taker].release(link.kind, units) }
    @demands[link.taker].holdings.get_or_insert(link.kind, 0) += units
  }

  @demands[last].unfilled -= units
  @shortfall -= units
  units
}

fn Demand.release(edit self, kind: Int, units: Count) {
  @holdings[kind] -= units
  if @holdings[kind] == 0 { @holdings.swap_remove(kind) }
}

// Puts a full taker that has no link left one step deeper. If no other is left at its depth, no
// chain can get past there, so it and all the deeper ones are out of reach for good.
fn Tally.deepen(edit self, last: Link) {
  @levels[last.depth].remove(last.taker)
  if @levels[last.depth].is_empty() {
    @levels.truncate(last.depth)
    return
  }

  @levels.grow_to(last.depth + 2, BitSet.new())
  @levels[last.depth + 1].add(last.taker)
  @demands[last.taker].tried = 0
}
