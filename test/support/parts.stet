// Draws large inputs whose rows fit a few numbered parts, and compares how long their plans take.

import fullset { Checklist, Plan, Requirement, plan_groups }
import random
import tasks

pub data Row { supplier: Int, parts: [Int; 3], stock: Int }
pub data Order { rows: List<Row>, requirements: List<Requirement<Row>>, named: List<Int> = [] }
pub data Timed { plan: Plan<Int>, time: Duration }
pub data WrongAnswer { title: Text }
data Stopped { title: Text, why: Text }

pub const part_count = 300

// No drawn row fits this part.
pub const rare = part_count

fn fits(row: Row, part: Int) -> Bool { row.parts.has(part) }
fn stock_of(row: Row) -> Int { row.stock }

pub fn row_of(supplier: Int, part: Int, stock: Int = 1) -> Row {
  Row { supplier, parts: [part; 3], stock }
}

// Each of these suppliers gets `rows_each` rows, which fit three drawn parts.
pub fn draw_rows(suppliers: [Int], rows_each: Int, most_stock: Int = 1) -> List<Row> {
  var rng = random.new(u64(rows_each))
  List.filled_by(suppliers.size * rows_each, at => Row {
    supplier: suppliers[at / rows_each],
    parts: [rng.below(part_count), rng.below(part_count), rng.below(part_count)],
    stock: 1 + rng.below(most_stock),
  })
}

pub fn numbers(first: Int, count: Int) -> List<Int> { List.filled_by(count, at => first + at) }

pub fn need(part: Int, count: Int = 1) -> Requirement<Row> {
  Requirement { name: "{part}", test: fits(_, part), count }
}

// Lets the next part do as a substitute for each numbered one.
pub fn Order.take_next_parts(edit self) {
  for part in 0..part_count {
    @requirements[part].substitutes.push(fits(_, (part + 1) % part_count))
  }
}

pub fn Order.run(self, title: Str, limit: Duration = 60s) -> Timed {
  checklist = Checklist { requirements: @requirements, quantity: stock_of }
  start = Clock.monotonic()
  plan = tasks.isolated(
    limits: tasks.Limits { cpu: :total(limit) },
    () => plan_groups(@rows, row => row.supplier, checklist, @named),
  ) catch tasks.StopReport(why) {
    fail Stopped { title, why: "{why}" }
  }

  time = Clock.monotonic() - start
  Console.print("{title}: {time}")
  Timed { plan, time }
}

// Fails unless the plan is right, and takes at most three times as long as its quick form did, plus
// two seconds.
pub fn Order.run_like(self, quick: Timed, title: Str, is_right: fn(Plan<Int>) -> Bool) {
  if not is_right(@run(title, quick.time * 3 + 2s).plan) { fail WrongAnswer { title } }
}

pub fn keys(plan: Plan<Int>) -> List<Int> { plan.groups.map(group => group.key) }

pub fn substitutes(plan: Plan<Int>) -> Int {
  plan.groups
    .flat_map(group => group.placements)
    .filter(placement => placement.is_substitute)
    .sum(placement => placement.count)
}
