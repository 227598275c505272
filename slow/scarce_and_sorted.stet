// Runs the further cases of two scripts in test/, which would take each of them past a minute.

import ../test/scarce_parts { check_drawn_order, check_one_more_part }
import ../test/sorted_sellers { check_one_of_2000 }

fn main() {
  check_one_more_part(100, 100_000, 600)
  for seed in 8..16 { check_drawn_order(seed) }
  check_one_of_2000(200)
}
