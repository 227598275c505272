// Checks that asking for a part that's out of stock or rare doesn't make a large plan much slower.

import fullset { Lack }
import ./support/parts { Order, draw_rows, keys, need, numbers, part_count, rare, row_of }

fn check_one_more_part(supplier_count: Int, seller_count: Int, count: Int) {
  title = "{supplier_count} suppliers and {seller_count} sellers"
  var order = Order {
    rows: draw_rows(numbers(0, supplier_count), 2000)
      + draw_rows(numbers(supplier_count, seller_count), 2),
    requirements: List.filled_by(part_count, part => need(part, count)),
  }

  quick = order.run(title)
  order.requirements.push(need(rare))
  order.run_like(quick, "{title}, and a part that nobody has", plan => {
    keys(plan) == keys(quick.plan)
      and plan.lacks == [Lack { requirement: rare, name: "{rare}", count: 1 }]
  })

  last = supplier_count + seller_count
  order.rows.push(row_of(last, rare))
  order.run_like(quick, "{title}, and a part that only the last has", plan => {
    keys(plan) == keys(quick.plan) + [last] and plan.shortfall == 0
  })
}

fn main() {
  check_one_more_part(200, 20_000, 1000)
  check_one_more_part(100, 100_000, 600)
}
