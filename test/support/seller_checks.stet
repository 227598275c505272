// Holds the checks that the order of the sellers doesn't make a large plan with named groups much
// slower. Scripts in test/ and slow/ run them at different sizes.

import random
import ./part_rows { Order, PartRow, draw_part_rows, need, part_count, rare, row_of }
import ./plans { added, keys, numbers, substitutes }

// The named suppliers have everything but the rare part, though they have too little of part 0 to
// do without substitutes.
fn order_beside(supplier_count: Int, sellers: [PartRow], rare_count: Int) -> Order {
  var order = Order {
    rows: draw_part_rows(numbers(0, supplier_count), 2000, 100) + sellers,
    requirements: List.filled_by(
      part_count,
      part => need(part, supplier_count * if part == 0 { 1500 } else { 250 }),
    ),
    named: numbers(0, supplier_count),
  }

  order.take_next_parts()
  order.requirements.push(need(rare, rare_count))
  order
}

// Seller n has the key 1,000 + n, a rare part and n of part 0.
fn sellers_with(stocks: [Int]) -> List<PartRow> {
  stocks.flat_map(n => [row_of(1000 + n, rare), row_of(1000 + n, 0, n)])
}

pub fn check_one_of_2000(supplier_count: Int) {
  title = "1 of 2,000 sellers beside {supplier_count} suppliers"
  (named, rising) = (numbers(0, supplier_count), numbers(1, 2000))
  var shuffled = copy rising, rng = random.new(1)
  rng.shuffle(edit shuffled)
  quick = order_beside(supplier_count, sellers_with(rising.reversed()), 1).run("{title}, falling")
  for (name, stocks) in [("rising", rising), ("shuffled", shuffled)] {
    order_beside(supplier_count, sellers_with(stocks), 1)
      .run_like(quick, "{title}, {name}", plan => {
        added(plan, named) == [3000]
          and added(quick.answer, named) == [3000]
          and plan.is_sure
          and plan.shortfall == 0
          and substitutes(plan) == substitutes(quick.answer)
      })
  }
}

// For each seller there's one with more of part 0 and no rare part, which only looks better. With
// ties, the better choices all have as much of part 0 as is any use, so the order decides.
pub fn check_every_order(size: Int, seller_count: Int, has_ties: Bool) {
  most = (if has_ties { 100_000 } else { 10_000 }) / size
  title = "{size} of {seller_count} sellers with up to {most}"
  rising = List.filled_by(seller_count / 2, at => (at + 1) * 2 * most / seller_count)
  var shuffled = copy rising, rng = random.new(1)
  rng.shuffle(edit shuffled)
  orders = [rising.reversed(), rising, shuffled].map(stocks => {
    decoys = stocks.map(n => row_of(1_000_000 + n, 0, 2 * n))
    order_beside(50, sellers_with(stocks) + decoys, size)
  })

  quick = orders[0].run("{title}, falling")
  for at, name in ["rising", "shuffled"] {
    orders[1 + at].run_like(quick, "{title}, {name}", plan => {
      is_same = keys(plan).sorted() == keys(quick.answer).sorted()
      added(plan, orders[0].named).size == size
        and plan.is_sure
        and plan.shortfall == 0
        and (has_ties or is_same)
    })
  }
}
