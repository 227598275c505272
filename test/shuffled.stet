// Checks many drawn groups, too large for a model, in two orders each. The search isn't proved, and
// a call panics if its answer fails a check, so this also looks for an input that it gets wrong.

import fullset { Checklist, Report, Requirement, check_groups }
import random

data Item { tags: List<Int>, quantity: Int }
data OrderMatters { seed: u64 }

fn has_tag(item: Item, tag: Int) -> Bool { item.tags.has(tag) }
fn quantity_of(item: Item) -> Int { item.quantity }

// In half of the checklists, the substitutes are the next tags up, which makes for long chains.
fn draw_checklist(edit rng: random.Rng, size: Int, tag_count: Int, limit: Int) -> Checklist<Item> {
  has_chains = rng.below(2) == 0
  requirements = List.filled_by(size, at => {
    own = rng.below(tag_count)
    Requirement<Item> {
      name: "{at}",
      test: has_tag(_, own),
      count: rng.below(limit),
      substitutes: List<fn(Item) -> Bool>.filled_by(
        rng.below(3),
        step => has_tag(_, if has_chains { own + 1 + step } else { rng.below(tag_count) }),
      ),
    }
  })

  Checklist { requirements, quantity: quantity_of, allows_reuse: rng.below(8) == 0 }
}

fn verdict(report: Report<Int>) -> Text {
  "{report.qualifying.map(group => group.sets else -1)} {report.near_misses.map(miss => miss.lacks)}"
}

fn check_in_two_orders(seed: u64, most_requirements: Int) {
  var rng = random.new(seed)
  size = 1 + rng.below(most_requirements)
  tag_count = 1 + rng.below(size + 3)
  limit = [2, 3, 6, 1000, 1 << 40][rng.below(5)]
  most_tags = 1 + rng.below(3)
  checklist = draw_checklist(edit rng, size, tag_count, limit)
  var items = List.filled_by(1 + rng.below(3 * size), _ => Item {
    tags: List.filled_by(1 + rng.below(most_tags), _ => rng.below(tag_count)),
    quantity: rng.below(limit),
  })

  before = verdict(check_groups(items, _ => 0, checklist))
  rng.shuffle(edit items)
  if verdict(check_groups(items, _ => 0, checklist)) != before { fail OrderMatters { seed } }
}

fn main() {
  for seed in 0..100_000 { check_in_two_orders(u64(seed), 12) }
  for seed in 0..3000 { check_in_two_orders(u64(seed), 100) }
  for seed in 0..30 { check_in_two_orders(u64(seed), 1000) }
}
