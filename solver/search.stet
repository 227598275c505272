// Looks for an assignment that fills as many places as possible.
//
// A requirement first takes the spare units that fit it. If it still has unfilled places, it looks
// for a chain of requirements in which each can take units from the next, and the last can make up
// its loss from spare ones. This is a maximum flow by shortest augmenting paths.
//
// A group may need a great many chains, so they aren't each sought afresh. A requirement remembers
// its depth, which is how far it is from a spare unit, and a chain just goes from each requirement
// to a shallower one.

part search_fair

import ./assignment { Count, Lot, Share }
import ./settled { Distance }

// An assignment, and the marks with which `fill_limit` should show that it's a best one.
pub data Proposal { shares: List<Share>, is_scarce: List<Bool> }

// The units that a requirement has taken from a stock.
type Holding { requirement: Int, units: Count }

// The units of all the lots that fit the same requirements on the same terms. Any of them is as
// good as another, and even a large group usually has few such kinds.
type Stock {
  suits: [Int],
  stands_in_for: [Int],
  spare: Count = 0,
  holdings: List<Holding> = [],
  // The highest bid, which is 0 for as long as a unit is spare.
  price: Count = 0,
}

type Demand {
  unfilled: Count,
  // The stocks that fit, in the order in which they're taken.
  candidates: List<Int> = [],
  // How many of the first candidates suit it. The rest are substitutes.
  suited: Size = 0,
  // No chain from here has fewer links than this. Moving units along one never lowers a depth.
  depth: Count = out_of_reach,
  // How many of the first candidates are known to start no chain that's so short.
  tried: Size = 0,
  // What it would pay for a stock that suits it, if there's bidding.
  bid: Count = 0,
}

const out_of_reach = Int.max_value()

// A step of a chain. The taker gets units of a stock from the giver, or else spare ones.
type Link { taker: Int, stock: Int, giver: Int? }

type Search {
  lots: [Lot],
  // For each lot, the stock that it's a part of.
  stock_of: List<Int>,
  stocks: List<Stock>,
  demands: List<Demand>,
  is_bidding: Bool,
  // How much more work may go into raising single depths, before it's cheaper to measure them all.
  patience: Int = 0,
}

// Fills the most places, with no care for substitutes or for which requirements go short.
pub fn propose(lots: [Lot], needs: [Count]) -> Proposal {
  var search = Search.new(lots, needs, is_bidding: false)
  search.fill_all()
  is_scarce = search.reach().scarce_marks()
  Proposal { shares: search.into_shares(), is_scarce }
}

fn Search.new(lots: [Lot], needs: [Count], is_bidding: Bool) -> Search {
  var stocks = List<Stock>(), stock_of = List<Int>(), kinds = Map<([Int], [Int]), Int>()
  for lot in lots {
    stock = kinds.get_or_insert((lot.suits[..], lot.stands_in_for[..]), stocks.size)
    if stock == stocks.size {
      stocks.push(Stock { suits: lot.suits, stands_in_for: lot.stands_in_for })
    }

    stocks[stock].spare += lot.quantity
    stock_of.push(stock)
  }

  var demands = needs.map(need => Demand { unfilled: need })
  for at, stock in stocks { offer(edit demands, at, stock.suits) }
  for edit demand in demands { demand.suited = demand.candidates.size }
  for at, stock in stocks { offer(edit demands, at, stock.stands_in_for) }
  Search { lots, stock_of, stocks, demands, is_bidding }
}

fn offer(edit demands: [Demand], stock: Int, requirements: [Int]) {
  for requirement in requirements { demands[requirement].candidates.push(stock) }
}

// Fills the requirements in order. One that gives up a unit always gets another.
fn Search.fill_all(edit self) {
  @measure_depths()
  for requirement in 0..@demands.size { @fill(requirement) }
}

fn Search.fill(edit self, start: Int) {
  var chain = List<Link>()
  while @demands[start].unfilled > 0 and @demands[start].depth != out_of_reach {
    taker = chain.last()?.giver else start
    if @next_link(taker) is some(link) {
      chain.push(link)
      if link.giver is none {
        @move_along(chain)
        chain.clear()
      }
    } else if @patience > 0 {
      @deepen(taker)
      _ = chain.pop()
    } else {
      // Requirements that can only take from one another would otherwise go on deepening in turn.
      @measure_depths()
      chain.clear()
    }
  }
}

// Returns a way for the taker to get a spare unit, or one that a shallower requirement holds.
fn Search.next_link(edit self, taker: Int) -> Link? {
  while @demands[taker].candidates.get(@demands[taker].tried) is some(stock) {
    if not @is_priced_out(taker, @demands[taker].tried) {
      if @stocks[stock].spare > 0 { return Link { taker, stock, giver: none } }
      for holding in @stocks[stock].holdings {
        giver = holding.requirement
        if @demands[giver].depth < @demands[taker].depth { return Link { taker, stock, giver } }
      }
    }

    @demands[taker].tried += 1
  }

  none
}

// Gives the chain's first taker as many units as every link can pass on.
fn Search.move_along(edit self, chain: [Link]) {
  start = chain[0].taker
  var units = @demands[start].unfilled
  for link in chain {
    stock = @stocks[link.stock]
    units = min(units, if link.giver is some(giver) { stock.held_by(giver) } else { stock.spare })
  }

  for link in chain {
    edit stock = @stocks[link.stock]
    if link.giver is some(giver) { _ = stock.release(giver, units) } else { stock.spare -= units }
    stock.hold(link.taker, units)
  }

  @demands[start].unfilled -= units
}

// Puts a taker that has no link left just below the shallowest requirement that it could take from.
fn Search.deepen(edit self, taker: Int) {
  var least = out_of_reach
  for at, stock in @demands[taker].candidates {
    if @is_priced_out(taker, at) { continue }
    for holding in @stocks[stock].holdings {
      if holding.requirement != taker { least = min(least, @demands[holding.requirement].depth) }
    }
  }

  @demands[taker].set_depth(if least == out_of_reach { out_of_reach } else { least + 1 })
  @patience -= @demands[taker].work()
}

// Makes every depth exact, by a breadth-first search from the spare units.
fn Search.measure_depths(edit self) {
  @patience = @demands.sum(demand => demand.work())
  for edit demand in @demands { demand.set_depth(out_of_reach) }
  var givers = Deque<Int>(), is_seen = @stocks.map(stock => stock.spare > 0)
  for stock, has_spare in is_seen {
    if has_spare { @measure_takers(stock, 1, edit givers) }
  }

  while givers.pop_front() is some(giver) {
    for at in 0..@demands[giver].candidates.size {
      stock = @demands[giver].candidates[at]
      if is_seen[stock] or @stocks[stock].held_by(giver) == 0 { continue }
      is_seen[stock] = true
      @measure_takers(stock, @demands[giver].depth + 1, edit givers)
    }
  }
}

// Gives a depth to each requirement that may take from the stock and has none yet, and queues it.
fn Search.measure_takers(edit self, stock: Int, depth: Count, edit queue: Deque<Int>) {
  for is_substitute in [false, true] {
    for taker in if is_substitute { @stocks[stock].stands_in_for } else { @stocks[stock].suits } {
      edit demand = @demands[taker]
      if demand.depth != out_of_reach { continue }
      if @is_bidding and demand.bid_as(is_substitute) < @stocks[stock].price { continue }
      demand.set_depth(depth)
      queue.push_back(taker)
    }
  }
}

fn Demand.set_depth(edit self, depth: Count) {
  @depth = depth
  @tried = 0
}

// What it costs to look through the candidates once.
fn Demand.work(self) -> Int { 1 + @candidates.size }

// Splits what's held of each stock among its lots, using up the earlier ones first.
fn Search.into_shares(take self) -> List<Share> {
  var shares = List<Share>()
  for lot, stock in @stock_of {
    var left = @lots[lot].quantity
    while left > 0 and @stocks[stock].holdings.first()?.requirement is some(requirement) {
      units = @stocks[stock].release(requirement, left)
      shares.push(Share { lot, requirement, units })
      left -= units
    }
  }

  shares
}

fn Stock.find(self, requirement: Int) -> Int? {
  @holdings.find_where(holding => holding.requirement == requirement)
}

fn Stock.held_by(self, requirement: Int) -> Count {
  if @find(requirement) is some(at) { @holdings[at].units } else { 0 }
}

fn Stock.hold(edit self, requirement: Int, units: Count) {
  if @find(requirement) is some(at) {
    @holdings[at].units += units
  } else {
    @holdings.push(Holding { requirement, units })
  }
}

// Takes up to `wanted` units away from a requirement, and returns how many.
fn Stock.release(edit self, requirement: Int, wanted: Count) -> Count {
  at = @find(requirement) else return 0
  units = min(wanted, @holdings[at].units)
  @holdings[at].units -= units

  // An empty holding would lead `next_link` to a giver that has nothing to give.
  if @holdings[at].units == 0 { _ = @holdings.remove(at) }
  units
}
