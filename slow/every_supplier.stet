// Makes a plan that needs every one of 500 large suppliers, and prints how long it took.

import fullset { Checklist }
import ../test/support/sized_rows { Shape, draw_sized_rows, run }

fn main() {
  many = draw_sized_rows(500, 0)
  reusing = Checklist { ..Shape.next_size.checklist(10_000), allows_reuse: true }
  run("all 500 suppliers, with reuse", many, reusing, plan => plan.groups.size == 500)
}
