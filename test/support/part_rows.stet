// Draws large inputs whose rows fit a few numbered parts, and compares how long their plans take.

import fullset { Checklist, Plan, Requirement, plan_groups }
import random
import ./timing { Timed, check_answer, run_timed }

pub data PartRow { supplier: Int, parts: [Int; 3], stock: Int }

pub data Order {
  rows: List<PartRow>,
  requirements: List<Requirement<PartRow>>,
  named: List<Int> = [],
}

pub const part_count = 300

// No drawn row fits this part.
pub const rare = part_count

fn fits(row: PartRow, part: Int) -> Bool { row.parts.has(part) }
fn stock_of(row: PartRow) -> Int { row.stock }

pub fn row_of(supplier: Int, part: Int, stock: Int = 1) -> PartRow {
  PartRow { supplier, parts: [part; 3], stock }
}

// Each of these suppliers gets `rows_each` rows, which fit three drawn parts.
pub fn draw_part_rows(suppliers: [Int], rows_each: Int, most_stock: Int = 1) -> List<PartRow> {
  var rng = random.new(u64(rows_each))
  List.filled_by(suppliers.size * rows_each, at => PartRow {
    supplier: suppliers[at / rows_each],
    parts: [rng.below(part_count), rng.below(part_count), rng.below(part_count)],
    stock: 1 + rng.below(most_stock),
  })
}

pub fn need(part: Int, count: Int = 1) -> Requirement<PartRow> {
  Requirement { name: "{part}", test: fits(_, part), count }
}

// Lets the next part do as a substitute for each numbered one.
pub fn Order.take_next_parts(edit self) {
  for part in 0..part_count {
    @requirements[part].substitutes.push(fits(_, (part + 1) % part_count))
  }
}

pub fn Order.run(self, title: Str, limit: Duration = 60s) -> Timed<Plan<Int>> {
  checklist = Checklist { requirements: @requirements, quantity: stock_of }
  run_timed(title, limit, () => plan_groups(@rows, row => row.supplier, checklist, @named))
}

// Fails unless the plan is right, and takes at most three times as long as its quick form did, plus
// two seconds.
pub fn Order.run_like(self, quick: Timed<Plan<Int>>, title: Str, is_right: fn(Plan<Int>) -> Bool) {
  check_answer(title, is_right(@run(title, quick.time * 3 + 2s).answer))
}
