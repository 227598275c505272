// Makes large plans that start from named groups, and prints how long each took.

import fullset { Checklist, Plan, Requirement }
import ./support/plans { Row, Shape, draw_rows, has_everything, has_no_substitute, run, size_count }

const rare_size = 1000

fn is_rare(row: Row) -> Bool { row.size == rare_size }

fn first(count: Int) -> List<Int> { List.filled_by(count, supplier => supplier) }

// Returns the keys of a plan's added groups, if the first `named` suppliers were named.
fn added(plan: Plan<Int>, named: Int) -> List<Int> {
  plan.groups.map(group => group.key).filter(key => key >= named)
}

fn main() {
  fifty = draw_rows(50, 3)
  for shape in [Shape.next_size, Shape.any_larger, Shape.marked_substitutes] {
    run("3 of 40 suppliers beside 10, {shape.name}", fifty, shape.checklist(83), plan => {
      has_everything(plan, 13) and added(plan, 10).size == 3 and plan.is_sure
    }, first(10))
  }

  run("6 of 12 named suppliers", draw_rows(12, 6), Shape.next_size.checklist(36), plan => {
    plan.shortfall == 0 and plan.is_sure and has_no_substitute(plan)
  }, first(12))

  run(
    "50 of 350 suppliers beside 150",
    draw_rows(500, 0),
    Shape.any_larger.checklist(1328),
    plan => { has_everything(plan, 200) and added(plan, 150).size == 50 },
    first(150),
  )

  // Any of the sellers would complete the named supplier, whose substitutes none of them saves.
  sellers = List.filled_by(100_000, at => Row { supplier: 1 + at, size: rare_size, marks: 0 })
  rare = Requirement<Row> { name: "rare", test: is_rare }
  with_rare = Checklist {
    requirements: Shape.marked_substitutes.checklist(6).requirements + [rare],
  }

  run("1 of 100,000 sellers beside a supplier", draw_rows(1, 0) + sellers, with_rare, plan => {
    has_everything(plan, 2) and added(plan, 1) == [1] and plan.is_sure
  }, first(1))

  singles = List.filled_by(100_000, at => Row { supplier: at, size: at % size_count, marks: 0 })
  run("30,000 of 60,000 named sellers", singles, Shape.own_size.checklist(100), plan => {
    has_everything(plan, 30_000) and added(plan, 60_000).is_empty() and plan.is_sure
  }, first(60_000))
}
