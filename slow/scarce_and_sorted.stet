// Runs the cases that would take test/scarce_parts.stet and test/sorted_sellers.stet past a minute.

import ../test/support/scarce_checks { check_drawn_order, check_one_more_part }
import ../test/support/seller_checks { check_one_of_2000 }

fn main() {
  check_one_more_part(100, 100_000, 600)
  for seed in 8..16 { check_drawn_order(seed) }
  check_one_of_2000(200)
}
