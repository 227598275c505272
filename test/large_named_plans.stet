// Makes large plans that start from named groups, and prints how long each took.

import fullset { Checklist, Plan, Requirement }
import ./support/plans { added, has_everything, has_no_substitute, numbers }
import ./support/sized_rows { Shape, SizedRow, draw_sized_rows, run, size_count }

const rare_size = 1000

fn is_rare(row: SizedRow) -> Bool { row.size == rare_size }

// Names the first `named_count` suppliers. `is_right` gets the plan, and its added groups' keys.
fn run_named(
  title: Str,
  rows: [SizedRow],
  checklist: Checklist<SizedRow>,
  named_count: Int,
  is_right: fn(Plan<Int>, [Int]) -> Bool,
) {
  named = numbers(0, named_count)
  run(title, rows, checklist, plan => is_right(plan, added(plan, named)), named)
}

fn main() {
  fifty = draw_sized_rows(50, 3)
  for shape in [Shape.next_size, Shape.any_larger, Shape.marked_substitutes] {
    title = "3 of 40 suppliers beside 10, {shape.name}"
    run_named(title, fifty, shape.checklist(83), 10, (plan, added_keys) => {
      has_everything(plan, 13) and added_keys.size == 3 and plan.is_sure
    })
  }

  twelve = draw_sized_rows(12, 6)
  run_named("6 of 12 named suppliers", twelve, Shape.next_size.checklist(36), 12, (plan, _) => {
    plan.shortfall == 0 and plan.is_sure and has_no_substitute(plan)
  })

  run_named(
    "50 of 350 suppliers beside 150",
    draw_sized_rows(500, 0),
    Shape.any_larger.checklist(1328),
    150,
    (plan, added_keys) => has_everything(plan, 200) and added_keys.size == 50,
  )

  // Any of the sellers would complete the named supplier, whose substitutes none of them saves.
  sellers = List.filled_by(100_000, at => SizedRow { supplier: 1 + at, size: rare_size, marks: 0 })
  rare = Requirement<SizedRow> { name: "rare", test: is_rare }
  with_rare = Checklist {
    requirements: Shape.marked_substitutes.checklist(6).requirements + [rare],
  }

  rows = draw_sized_rows(1, 0) + sellers
  run_named("1 of 100,000 sellers beside a supplier", rows, with_rare, 1, (plan, added_keys) => {
    has_everything(plan, 2) and added_keys == [1] and plan.is_sure
  })

  singles =
    List.filled_by(100_000, at => SizedRow { supplier: at, size: at % size_count, marks: 0 })
  run_named(
    "30,000 of 60,000 named sellers",
    singles,
    Shape.own_size.checklist(100),
    60_000,
    (plan, added_keys) => has_everything(plan, 30_000) and added_keys.is_empty() and plan.is_sure,
  )
}
