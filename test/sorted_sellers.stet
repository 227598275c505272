// Checks that the order of the sellers doesn't make a large plan with named groups much slower.

import ./support/seller_checks { check_every_order, check_one_of_2000 }

fn main() {
  check_one_of_2000(50)
  for (size, seller_count) in [(1, 20_000), (2, 100), (3, 40)] {
    for has_ties in [false, true] { check_every_order(size, seller_count, has_ties) }
  }
}
