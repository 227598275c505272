// Looks for an assignment that fills as many places as possible.
//
// A requirement first takes the spare units that fit it. If it still has unfilled places, it looks
// for a chain of requirements in which each can take units from the next, and the last can make up
// its loss from spare ones. This is a maximum flow by shortest augmenting paths, except that a path
// runs from requirement to requirement, so one path moves the units of any number of stocks.

part search_fair

import ./assignment { Count, Lot, Share }
import ./settled { Distance }

// An assignment, and the marks with which `fill_limit` should show that it's a best one.
pub data Proposal { shares: List<Share>, is_scarce: List<Bool> }

// The units that a requirement has taken from a stock.
type Holding { requirement: Int, units: Count }

// The units of all the lots that fit the same requirements on the same terms. Any of them is as
// good as another, and even a large group usually has few such kinds.
type Stock {
  suits: [Int],
  stands_in_for: [Int],
  spare: Count = 0,
  holdings: List<Holding> = [],
  // The highest bid, which is 0 for as long as a unit is spare.
  price: Count = 0,
}

type Demand {
  unfilled: Count,
  // The stocks that fit, in the order in which they're taken.
  candidates: List<Int> = [],
  // How many of the first candidates suit it. The rest are substitutes.
  suited: Size = 0,
  // How many of the first candidates have nothing spare. No chain makes a unit spare again.
  used_up: Size = 0,
  // No chain from here leads to a spare unit, so later searches needn't look.
  is_scarce: Bool = false,
  // What it would pay for a stock that suits it, if there's bidding.
  bid: Count = 0,
}

type Search {
  lots: [Lot],
  // For each lot, the stock that it's a part of.
  stock_of: List<Int>,
  stocks: List<Stock>,
  demands: List<Demand>,
  is_bidding: Bool,
}

// Fills the most places, with no care for substitutes or for which requirements go short.
pub fn propose(lots: [Lot], needs: [Count]) -> Proposal {
  var search = Search.new(lots, needs, is_bidding: false)
  search.fill_all()
  is_scarce = search.demands.map(demand => demand.is_scarce)
  Proposal { shares: search.into_shares(), is_scarce }
}

fn Search.new(lots: [Lot], needs: [Count], is_bidding: Bool) -> Search {
  var stocks = List<Stock>(), stock_of = List<Int>(), kinds = Map<([Int], [Int]), Int>()
  for lot in lots {
    stock = kinds.get_or_insert((lot.suits[..], lot.stands_in_for[..]), stocks.size)
    if stock == stocks.size {
      stocks.push(Stock { suits: lot.suits, stands_in_for: lot.stands_in_for })
    }

    stocks[stock].spare += lot.quantity
    stock_of.push(stock)
  }

  var demands = needs.map(need => Demand { unfilled: need })
  for at, stock in stocks { offer(edit demands, at, stock.suits) }
  for edit demand in demands { demand.suited = demand.candidates.size }
  for at, stock in stocks { offer(edit demands, at, stock.stands_in_for) }
  Search { lots, stock_of, stocks, demands, is_bidding }
}

fn offer(edit demands: [Demand], stock: Int, requirements: [Int]) {
  for requirement in requirements { demands[requirement].candidates.push(stock) }
}

fn Search.fill_all(edit self) {
  // Higher bids since the last round may have opened new chains.
  for edit demand in @demands { demand.is_scarce = false }
  for requirement in 0..@demands.size { @fill(requirement) }
}

fn Search.fill(edit self, requirement: Int) {
  while @demands[requirement].unfilled > 0 {
    chain = @find_chain(requirement) else return
    var units = @demands[requirement].unfilled
    for at in 1..chain.size { units = @movable(chain[at], chain[at - 1], units) }
    units = @take_spare(chain[chain.size - 1], units)
    for at in reverse 1..chain.size { @move(chain[at], chain[at - 1], units) }
    @demands[requirement].unfilled -= units
  }
}

// Returns a shortest chain from `start` to a requirement that a spare unit fits. If there's none,
// it marks all the requirements that it reached as scarce.
fn Search.find_chain(edit self, start: Int) -> List<Int>? {
  if @next_spare(start) is not none { return [start] }

  // For each requirement that has been reached, the one that would take units from it.
  var takers = Map<Int, Int?>(), queue = Deque<Int>()
  takers[start] = none
  queue.push_back(start)
  while queue.pop_front() is some(taker) {
    for at in 0..@demands[taker].candidates.size {
      if @is_priced_out(taker, at) { continue }
      stock = @demands[taker].candidates[at]
      for holding in 0..@stocks[stock].holdings.size {
        giver = @stocks[stock].holdings[holding].requirement
        if giver == taker or @demands[giver].is_scarce or takers.has(giver) { continue }
        takers[giver] = taker
        if @next_spare(giver) is not none { return chain_to(giver, takers) }
        queue.push_back(giver)
      }
    }
  }

  for requirement, _ in takers { @demands[requirement].is_scarce = true }
  none
}

fn chain_to(last: Int, takers: Map<Int, Int?>) -> List<Int> {
  var chain: List<Int> = [last]
  while takers[chain[chain.size - 1]] is some(taker) { chain.push(taker) }
  chain.reverse()
  chain
}

// Returns the first stock that fits the requirement and has a spare unit, unless it bids too
// little.
fn Search.next_spare(edit self, requirement: Int) -> Int? {
  edit demand = @demands[requirement]
  while demand.candidates.get(demand.used_up) is some(stock) {
    if @stocks[stock].spare > 0 {
      return if @is_priced_out(requirement, demand.used_up) { none } else { stock }
    }

    demand.used_up += 1
  }

  none
}

// Gives a requirement up to `wanted` spare units, and returns how many it got.
fn Search.take_spare(edit self, requirement: Int, wanted: Count) -> Count {
  var left = wanted
  while left > 0 and @next_spare(requirement) is some(stock) {
    units = min(left, @stocks[stock].spare)
    @stocks[stock].spare -= units
    @stocks[stock].hold(requirement, units)
    left -= units
  }

  wanted - left
}

// Returns how many of the giver's units the taker may take, counting no further than `wanted`.
fn Search.movable(self, giver: Int, taker: Int, wanted: Count) -> Count {
  var left = wanted
  for at, stock in @demands[taker].candidates {
    if @is_priced_out(taker, at) { continue }
    left -= min(left, @stocks[stock].held_by(giver))
    if left == 0 { break }
  }

  wanted - left
}

// Moves units from the giver to the taker. There have to be that many that are `movable`.
fn Search.move(edit self, giver: Int, taker: Int, count: Count) {
  var left = count
  for at, stock in @demands[taker].candidates {
    if @is_priced_out(taker, at) { continue }
    units = @stocks[stock].release(giver, left)
    if units > 0 { @stocks[stock].hold(taker, units) }
    left -= units
    if left == 0 { break }
  }
}

// Splits what's held of each stock among its lots, using up the earlier ones first.
fn Search.into_shares(take self) -> List<Share> {
  var shares = List<Share>()
  for lot, stock in @stock_of {
    var left = @lots[lot].quantity
    while left > 0 and @stocks[stock].holdings.first()?.requirement is some(requirement) {
      units = @stocks[stock].release(requirement, left)
      shares.push(Share { lot, requirement, units })
      left -= units
    }
  }

  shares
}

fn Stock.find(self, requirement: Int) -> Int? {
  @holdings.find_where(holding => holding.requirement == requirement)
}

fn Stock.held_by(self, requirement: Int) -> Count {
  if @find(requirement) is some(at) { @holdings[at].units } else { 0 }
}

fn Stock.hold(edit self, requirement: Int, units: Count) {
  if @find(requirement) is some(at) {
    @holdings[at].units += units
  } else {
    @holdings.push(Holding { requirement, units })
  }
}

// Takes up to `wanted` units away from a requirement, and returns how many.
fn Stock.release(edit self, requirement: Int, wanted: Count) -> Count {
  at = @find(requirement) else return 0
  units = min(wanted, @holdings[at].units)
  @holdings[at].units -= units

  // An empty holding would lead `find_chain` to a giver that has nothing to give.
  if @holdings[at].units == 0 { _ = @holdings.remove(at) }
  units
}
