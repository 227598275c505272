// Makes plans on the largest modest lists, where the most choices and swaps have to be tried, and
// prints how long each took.

import arrays
import ./support/part_rows { Order, draw_part_rows, need, part_count, rare, row_of }
import ./support/plans { added, numbers }
import ./support/timing { check_answer }

// Each stranger has one of the `size` rare parts that are needed. Its other rows only fit odd
// parts, which will do for the even ones. The more stock they have, the more named suppliers are
// needless.
fn check_plan(named_count: Int, other_count: Int, size: Int, most_stock: Int, is_sure: Bool) {
  title = "{size} of {other_count} strangers beside {named_count} suppliers"
  (named, others) = (numbers(0, named_count), numbers(named_count, other_count))
  rows_each = (10_000 - other_count) / (named_count + other_count)
  var strange = draw_part_rows(others, rows_each, most_stock)
  for edit row in strange { row.parts = arrays.map(row.parts, part => part | 1) }
  var order = Order {
    rows: draw_part_rows(named, rows_each, 100)
      + strange
      + others.map(other => row_of(other, rare)),
    requirements: List.filled_by(part_count, part => need(part, named_count * rows_each / 7)),
    named,
  }

  order.take_next_parts()
  order.requirements.push(need(rare, size))
  plan = order.run(title).answer
  check_answer(title, (added(plan, named).size, plan.shortfall, plan.is_sure) == (size, 0, is_sure))
}

fn main() {
  check_plan(4, 100, 2, most_stock: 200, is_sure: true)
  check_plan(4, 40, 3, most_stock: 100, is_sure: true)
  check_plan(4, 12, 6, most_stock: 50, is_sure: true)
  check_plan(12, 188, 12, most_stock: 50, is_sure: false)
  check_plan(100, 100, 12, most_stock: 300, is_sure: false)
}
