// Draws lots for the solver's tests.

import random
import ./assignment { Count, Lot }

// Draws one of the fit counts, and that many requirements, of which repeats count once. Some of
// those take the lot only as a substitute. It has one of the quantities.
pub fn draw_lot(
  edit rng: random.Rng,
  requirement_count: Int,
  fit_counts: [Int],
  quantities: [Count],
) -> Lot {
  fit_count = fit_counts[rng.below(fit_counts.size)]
  fits = Set.of(List.filled_by(fit_count, _ => rng.below(requirement_count))).keys()
  split = rng.below(fits.size + 1)
  Lot {
    quantity: quantities[rng.below(quantities.size)],
    suits: fits[..split],
    stands_in_for: fits[split..],
  }
}
