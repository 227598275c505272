// Draws large inputs whose rows each have a size, and times their plans. None should take more than
// a few seconds when optimized, and one that takes a minute is stopped.

import fullset { Checklist, Plan, Requirement, plan_groups }
import random
import ./timing { check_answer, run_timed }

// Each bit of `marks` says whether the part has some certificate. They make nearly every row
// different from the others.
pub data SizedRow { supplier: Int, size: Int, marks: Int }

pub const size_count = 300
const rows_each = 2000

fn fits(row: SizedRow, smallest: Int, largest: Int, marks: Int) -> Bool {
  smallest <= row.size <= largest and (row.marks & marks) == marks
}

// What a requirement accepts, besides or instead of its own size.
pub type Shape = own_size | next_size | any_larger | marked_substitutes | marked_or_larger

pub fn Shape.checklist(self, count: Int) -> Checklist<SizedRow> {
  requirements = List.filled_by(size_count, size => {
    own = Requirement<SizedRow> { name: "{size}", test: fits(_, size, size, 0), count }
    mark = 1 << (size % 60)
    match self {
      :own_size => own
      :next_size => Requirement { ..own, substitutes: [fits(_, size + 1, size + 1, 0)] }
      :any_larger => Requirement { ..own, test: fits(_, size, size_count, 0) }
      :marked_substitutes => Requirement {
        ..own,
        substitutes: [fits(_, size / 2, size_count, mark)],
      }
      :marked_or_larger => Requirement { ..own, test: fits(_, size, size_count, mark) }
    }
  })

  Checklist { requirements }
}

// The sizes are drawn, except that the last `even` suppliers have them in turn, with every mark.
pub fn draw_sized_rows(supplier_count: Int, even: Int) -> List<SizedRow> {
  var rng = random.new(1)
  List.filled_by(supplier_count * rows_each, at => {
    supplier = at / rows_each
    if supplier >= supplier_count - even {
      return SizedRow { supplier, size: at % size_count, marks: -1 }
    }

    marks = rng.below(1 << 60) | rng.below(1 << 60) | rng.below(1 << 60)
    SizedRow { supplier, size: rng.below(size_count), marks }
  })
}

pub fn run(
  title: Str,
  rows: [SizedRow],
  checklist: Checklist<SizedRow>,
  is_right: fn(Plan<Int>) -> Bool,
  named: [Int] = [],
) {
  timed = run_timed(title, 60s, () => plan_groups(rows, row => row.supplier, checklist, named))
  check_answer(title, is_right(timed.answer))
}
