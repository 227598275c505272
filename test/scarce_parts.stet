// Checks that asking for a part that's out of stock or rare doesn't make a large plan much slower.

import ./support/scarce_checks { check_drawn_order, check_one_more_part }

fn main() {
  check_one_more_part(200, 20_000, 1000)
  for seed in 0..8 { check_drawn_order(seed) }
}
