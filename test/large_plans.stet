// Makes plans at the sizes that README.md gives, and prints how long each took.

import ./support/plans { has_everything, has_no_substitute, keys }
import ./support/sized_rows { Shape, SizedRow, draw_sized_rows, run, size_count }

fn main() {
  // Two suppliers have too few rows, and the last three need no substitute. Most other threes are
  // enough too, unless the shape is strict.
  forty = draw_sized_rows(40, 3)
  for shape in Shape.all {
    run("3 of 40 suppliers, {shape.name}", forty, shape.checklist(17), plan => {
      has_everything(plan, 3) and plan.is_sure and has_no_substitute(plan)
    })
  }

  run(
    "2 of 100 suppliers",
    draw_sized_rows(100, 2),
    Shape.marked_substitutes.checklist(13),
    plan => { keys(plan) == [98, 99] and plan.is_sure },
  )

  run("6 of 12 suppliers", draw_sized_rows(12, 6), Shape.next_size.checklist(36), plan => {
    has_everything(plan, 6) and plan.is_sure and has_no_substitute(plan)
  })

  many = draw_sized_rows(500, 0)
  run(
    "10 of 500 suppliers",
    many,
    Shape.marked_or_larger.checklist(61),
    plan => has_everything(plan, 10),
  )
  run(
    "200 of 500 suppliers",
    many,
    Shape.any_larger.checklist(1328),
    plan => has_everything(plan, 200),
  )

  // Each of the first 200 sizes comes from ten sellers, who each have some of the others too.
  sellers = List.filled_by(4000, at => SizedRow {
    supplier: at / 2,
    size: if at % 2 == 0 { at / 2 % 200 } else { 200 + at / 2 % 100 },
    marks: 0,
  })

  run(
    "200 of 2,000 sellers",
    sellers,
    Shape.own_size.checklist(1),
    plan => has_everything(plan, 200),
  )

  singles =
    List.filled_by(100_000, at => SizedRow { supplier: at, size: at % size_count, marks: 0 })
  run(
    "30,000 of 100,000 sellers",
    singles,
    Shape.own_size.checklist(100),
    plan => has_everything(plan, 30_000),
  )
}
