// Makes plans at the sizes that README.md gives, and prints how long each took. None should take
// more than a few seconds when optimized, and one that takes a minute is stopped.

import fullset { Checklist, Plan, Requirement, plan_groups }
import random
import tasks

// Each bit of `marks` says whether the part has some certificate. They make nearly every row
// different from the others.
data Row { supplier: Int, size: Int, marks: Int }
data WrongAnswer { title: Text }
data Stopped { title: Text, why: Text }

const size_count = 300
const rows_each = 2000

fn fits(row: Row, smallest: Int, largest: Int, marks: Int) -> Bool {
  smallest <= row.size <= largest and (row.marks & marks) == marks
}

// What a requirement accepts, besides or instead of its own size.
type Shape = own_size | next_size | any_larger | marked_substitutes | marked_or_larger

fn Shape.checklist(self, count: Int) -> Checklist<Row> {
  requirements = List.filled_by(size_count, size => {
    own = Requirement<Row> { name: "{size}", test: fits(_, size, size, 0), count }
    mark = 1 << (size % 60)
    match self {
      :own_size => own
      :next_size => Requirement { ..own, substitutes: [fits(_, size + 1, size + 1, 0)] }
      :any_larger => Requirement { ..own, test: fits(_, size, size_count, 0) }
      :marked_substitutes => Requirement {
        ..own,
        substitutes: [fits(_, size / 2, size_count, mark)],
      }
      :marked_or_larger => Requirement { ..own, test: fits(_, size, size_count, mark) }
    }
  })

  Checklist { requirements }
}

// The sizes are drawn, except that the last `even` suppliers have them in turn, with every mark.
fn draw_rows(supplier_count: Int, even: Int) -> List<Row> {
  var rng = random.new(1)
  List.filled_by(supplier_count * rows_each, at => {
    supplier = at / rows_each
    if supplier >= supplier_count - even {
      return Row { supplier, size: at % size_count, marks: -1 }
    }

    marks = rng.below(1 << 60) | rng.below(1 << 60) | rng.below(1 << 60)
    Row { supplier, size: rng.below(size_count), marks }
  })
}

fn run(title: Str, rows: [Row], checklist: Checklist<Row>, is_right: fn(Plan<Int>) -> Bool) {
  start = Clock.monotonic()
  limits = tasks.Limits { cpu: :total(60s) }
  plan = tasks.isolated(
    limits: limits,
    () => plan_groups(rows, row => row.supplier, checklist),
  ) catch tasks.StopReport(why) {
    fail Stopped { title, why: "{why}" }
  }

  Console.print("{title}: {Clock.monotonic() - start}")
  if not is_right(plan) { fail WrongAnswer { title } }
}

fn has_everything(plan: Plan<Int>, group_count: Int) -> Bool {
  plan.shortfall == 0 and plan.groups.size == group_count
}

fn has_no_substitute(plan: Plan<Int>) -> Bool {
  plan.groups.all(group => group.placements.all(placement => not placement.is_substitute))
}

fn main() {
  // Two suppliers have too few rows, and the last three need no substitute. Most other threes are
  // enough too, unless the shape is strict.
  forty = draw_rows(40, 3)
  for shape in Shape.all {
    run("3 of 40 suppliers, {shape.name}", forty, shape.checklist(17), plan => {
      has_everything(plan, 3) and plan.is_sure and has_no_substitute(plan)
    })
  }

  run("2 of 100 suppliers", draw_rows(100, 2), Shape.marked_substitutes.checklist(13), plan => {
    plan.groups.map(group => group.key) == [98, 99] and plan.is_sure
  })

  run("6 of 12 suppliers", draw_rows(12, 6), Shape.next_size.checklist(36), plan => {
    has_everything(plan, 6) and plan.is_sure and has_no_substitute(plan)
  })

  many = draw_rows(500, 0)
  run(
    "10 of 500 suppliers",
    many,
    Shape.marked_or_larger.checklist(61),
    plan => has_everything(plan, 10),
  )
  run(
    "200 of 500 suppliers",
    many,
    Shape.any_larger.checklist(1328),
    plan => has_everything(plan, 200),
  )
  reusing = Checklist { ..Shape.next_size.checklist(10_000), allows_reuse: true }
  run("all 500 suppliers, with reuse", many, reusing, plan => plan.groups.size == 500)

  // Each of the first 200 sizes comes from ten sellers, who each have some of the others too.
  sellers = List.filled_by(4000, at => Row {
    supplier: at / 2,
    size: if at % 2 == 0 { at / 2 % 200 } else { 200 + at / 2 % 100 },
    marks: 0,
  })

  run(
    "200 of 2,000 sellers",
    sellers,
    Shape.own_size.checklist(1),
    plan => has_everything(plan, 200),
  )

  singles = List.filled_by(100_000, at => Row { supplier: at, size: at % size_count, marks: 0 })
  run(
    "30,000 of 100,000 sellers",
    singles,
    Shape.own_size.checklist(100),
    plan => has_everything(plan, 30_000),
  )
}
