// Holds the checks that asking for a part that's out of stock or rare doesn't make a large plan
// much slower. Scripts in test/ and slow/ run them at different sizes.

import fullset { Lack }
import random
import ./part_rows { Order, draw_part_rows, need, part_count, rare, row_of }
import ./plans { keys, numbers }

pub fn check_one_more_part(supplier_count: Int, seller_count: Int, count: Int) {
  title = "{supplier_count} suppliers and {seller_count} sellers"
  var order = Order {
    rows: draw_part_rows(numbers(0, supplier_count), 2000)
      + draw_part_rows(numbers(supplier_count, seller_count), 2),
    requirements: List.filled_by(part_count, part => need(part, count)),
  }

  quick = order.run(title)
  order.requirements.push(need(rare))
  order.run_like(quick, "{title}, and a part that nobody has", plan => {
    keys(plan) == keys(quick.answer)
      and plan.lacks == [Lack { requirement: rare, name: "{rare}", count: 1 }]
  })

  last = supplier_count + seller_count
  order.rows.push(row_of(last, rare))
  order.run_like(quick, "{title}, and a part that only the last has", plan => {
    keys(plan) == keys(quick.answer) + [last] and plan.shortfall == 0
  })
}

// Who has the further part. Each of them has just one.
type Stockists = nobody | last_seller | some_sellers | every_seller

table Stockists.has_part(self, sellers_after: Int) -> Bool {
  :nobody       | _ => false
  :last_seller  | _ => sellers_after == 0
  :some_sellers | _ => sellers_after % 1000 == 0
  :every_seller | _ => true
}

// Draws an order that 40 suppliers could fill. A seller may have more than the last of them is
// needed for, and the suppliers may be named.
pub fn check_drawn_order(seed: Size) {
  var rng = random.new(u64(seed))
  stockists = Stockists.all[seed % Stockists.all.size]
  (supplier_count, seller_count) = (40, 40_000)
  count = 201 + rng.below(6)
  var order = Order {
    rows: draw_part_rows(numbers(0, supplier_count), 2000)
      + draw_part_rows(numbers(supplier_count, seller_count), 2, [1, 500][rng.below(2)]),
    requirements: List.filled_by(part_count, part => need(part, count)),
    named: numbers(0, [0, 20, 40][rng.below(3)]),
  }

  if rng.below(2) == 0 { order.take_next_parts() }
  title = "order {seed}, {order.named.size} named"
  quick = order.run(title)

  wanted = 1 + rng.below(50)
  order.requirements.push(need(rare, wanted))
  sellers = numbers(0, seller_count).filter(at => stockists.has_part(seller_count - 1 - at))
  order.rows.extend(sellers.map(at => row_of(supplier_count + at, rare)))
  order.run_like(quick, "{title}, and {wanted} of a part that {stockists.name} has", plan => {
    plan.shortfall == max(wanted - sellers.size, 0)
      and plan.lacks.all(lack => lack.requirement == rare)
  })
}
