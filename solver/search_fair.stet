// Decides where substitutes are used, and which requirements go short.
//
// Of the ways to fill the most places, it finds one with the fewest substitutes, and of those, the
// one that most favors the earlier requirements. That's fair, since handing a unit to a requirement
// with a better right to it would improve on one or the other. It also leaves no choice of which
// places stay unfilled, so the order of the lots can't matter.
//
// The chains that add the fewest substitutes have to go first, and bids pick those out (the
// Hungarian method). A requirement bids one less for a substitute than for a stock that suits it,
// and only a stock's highest bidders may take or hold its units. When no chain is open, the bids
// rise.

part of search

// Fills the most places with the fewest substitutes, and leaves the right requirements short. The
// distances should show that the assignment is settled.
pub fn propose_fair(lots: [Lot], needs: [Count]) -> (Proposal, List<Distance>) {
  var search = Search.new(lots, needs, is_bidding: true)
  is_scarce = search.bid_and_fill().scarce_marks()
  distances = search.distances()
  (Proposal { shares: search.into_shares(), is_scarce }, distances)
}

// Returns the fewest substitutes with which the lots can fill the most places, and the last bids.
pub fn fewest_substitutes(lots: [Lot], needs: [Count]) -> (Count, List<Count>) {
  var search = Search.new(lots, needs, is_bidding: true)
  _ = search.bid_and_fill()
  (search.stocks.sum(stock => stock.substitutes()), search.demands.map(demand => demand.bid))
}

fn Stock.substitutes(self) -> Count {
  @holdings.sum(holding => if @suits.has(holding.requirement) { 0 } else { holding.units })
}

// Raises the bids for as long as that fills more places, and returns what can then be reached.
fn Search.bid_and_fill(edit self) -> Reach {
  loop {
    @fill_all()
    reach = @reach()
    if reach.spare == out_of_reach { return reach }
    @raise_bids(reach)
  }
}

fn Demand.bid_as(self, is_substitute: Bool) -> Int { @bid - Int(is_substitute) }

// Here and below, `at` is an index into the requirement's candidates.
fn Demand.bid_for(self, at: Int) -> Int { @bid_as(at >= @suited) }

// Returns how far a requirement's bid is below a stock's price.
fn Search.gap(self, requirement: Int, at: Int) -> Count {
  demand = @demands[requirement]
  @stocks[demand.candidates[at]].price - demand.bid_for(at)
}

fn Search.is_priced_out(self, requirement: Int, at: Int) -> Bool {
  @is_bidding and @gap(requirement, at) > 0
}

// How far the bids of the requirements that are short have to rise, to open a chain from one of
// them to a spare unit, and to each requirement that's nearer than that.
type Reach { spare: Int, requirements: List<Int> }

// Once no rise would fill another place, the requirements that can be reached are the scarce ones.
fn Reach.scarce_marks(self) -> List<Bool> { @requirements.map(rise => rise != out_of_reach) }

// This is Dijkstra's algorithm, over the gaps.
fn Search.reach(self) -> Reach {
  var reach = Reach { spare: out_of_reach, requirements: List.filled(@demands.size, out_of_reach) }
  var queue = Heap<(Int, Int)>()
  for requirement, demand in @demands {
    if demand.unfilled == 0 { continue }
    reach.requirements[requirement] = 0
    queue.push((0, requirement), is_nearer)
  }

  while queue.pop(is_nearer) is some((rise, taker)) and rise < reach.spare {
    if rise > reach.requirements[taker] { continue }
    for at, stock in @demands[taker].candidates {
      further = rise + @gap(taker, at)
      if @stocks[stock].spare > 0 { reach.spare = min(reach.spare, further) }
      for holding in @stocks[stock].holdings {
        if further >= reach.requirements[holding.requirement] { continue }
        reach.requirements[holding.requirement] = further
        queue.push((further, holding.requirement), is_nearer)
      }
    }
  }

  reach
}

fn is_nearer(a: (Int, Int), b: (Int, Int)) -> Bool { a < b }

// Opens the nearest chains. Once a requirement is reached, its bid rises along with those of the
// ones that are short, so it stays a highest bidder for the units that it holds.
fn Search.raise_bids(edit self, reach: Reach) {
  for requirement, rise in reach.requirements {
    if rise >= reach.spare { continue }
    edit demand = @demands[requirement]
    demand.bid += reach.spare - rise
    for at, stock in demand.candidates {
      @stocks[stock].price = max(@stocks[stock].price, demand.bid_for(at))
    }
  }
}

// The requirements that are short have the highest bid, and a chain to any other adds at least as
// many substitutes as it bids less. It adds no more if none of its links has a gap.
fn Search.distances(self) -> List<Distance> {
  var top_bid = 0
  for demand in @demands { top_bid = max(top_bid, demand.bid) }
  unreached = @demands.size
  var distances =
    @demands.map(demand => Distance { substitutes: top_bid - demand.bid, start: unreached })
  var takers = List<Int>()
  for start, short in @demands {
    if short.unfilled == 0 { continue }
    distances[start].start = start
    takers.push(start)
    while takers.pop() is some(taker) {
      for at, stock in @demands[taker].candidates {
        if @gap(taker, at) > 0 { continue }
        for holding in @stocks[stock].holdings {
          if distances[holding.requirement].start != unreached { continue }
          distances[holding.requirement].start = start
          takers.push(holding.requirement)
        }
      }
    }
  }

  distances
}
