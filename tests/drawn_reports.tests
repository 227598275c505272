// Compares reports on drawn cases with their model, and with each other.

import fullset { Report }
import random
import ./support/cases {
  Item, has_tag, random_case, random_complete_case, random_sizes_case, tag_count,
}
import ./support/report_model { expect_report }

// What a report says of each group, apart from which items were chosen.
fn verdicts(report: Report<Int>) -> List<Text> {
  lines = report.qualifying.map(group => "{group.key} has {group.sets else -1}")
    + report.near_misses.map(miss => "{miss.key} lacks {miss.lacks}")

  lines.sorted()
}

test "reports agree with trying every assignment" (seed: u64) {
  var rng = random.new(seed)
  for _ in 0..10 { expect_report(random_case(edit rng)) }
}

test "reports on checklists that take a larger size agree with the model too" (seed: u64) {
  var rng = random.new(seed)
  for _ in 0..10 { expect_report(random_sizes_case(edit rng)) }
}

test "reports on groups that qualify in several ways agree with the model too" (seed: u64) {
  var rng = random.new(seed)
  for _ in 0..10 { expect_report(random_complete_case(edit rng)) }
}

test "the order of the items changes no verdict, count of sets or lack" (seed: u64) {
  var rng = random.new(seed)
  for at in 0..20 {
    var case = if at < 10 { random_case(edit rng) } else { random_sizes_case(edit rng) }
    before = verdicts(case.report())
    rng.shuffle(edit case.items)
    expect verdicts(case.report()) == before
  }
}

test "a near miss qualifies once it gets what it lacks and loses what's forbidden" (seed: u64) {
  var rng = random.new(seed)
  case = random_case(edit rng)
  for miss in case.report().near_misses {
    var mended = copy case
    for at in miss.forbidden { mended.items[at].quantity = 0 }
    for lack in miss.lacks {
      // Only this requirement accepts the new items, and nothing forbids them.
      tag = tag_count + lack.requirement
      mended.checklist.requirements[lack.requirement].substitutes.push(has_tag(_, tag))
      mended.items.push(Item { group: miss.key, tags: [tag], quantity: lack.count })
    }

    expect mended.report().qualifying.any(group => group.key == miss.key)
  }
}
