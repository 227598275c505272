// Checks large inputs whose answers are known, and prints how long each took. None should take much
// more than a second when optimized, and one that takes 30 is stopped.

import fullset { Checklist, Lack, Report, Requirement, check_groups }
import random
import ./support/timing { check_answer, run_timed }

data Item { group: Int, tags: List<Int> }

fn has_tag(item: Item, tag: Int) -> Bool { item.tags.has(tag) }

// Checks the items against a requirement for each tag, with `count` places each.
fn run(title: Str, items: [Item], tag_count: Int, count: Int, is_right: fn(Report<Int>) -> Bool) {
  requirements = List.filled_by(tag_count, tag => Requirement<Item> {
    name: "{tag}",
    test: has_tag(_, tag),
    count,
  })

  run_requirements(title, items, requirements, is_right)
}

// Each requirement asks for `count` of one size, and takes the next size up. The group has one
// fewer than that of each size but the smallest, which it lacks. So each requirement has to make up
// its number from the next size, by ever longer chains, until only the first one is short.
fn run_sizes(title: Str, size_count: Int, count: Int) {
  var rng = random.new(1)
  var items =
    List.filled_by(size_count * (count - 1), at => Item { group: 0, tags: [1 + at % size_count] })
  rng.shuffle(edit items)
  requirements = List.filled_by(size_count, size => Requirement<Item> {
    name: "{size}",
    test: has_tag(_, size),
    count,
    substitutes: [has_tag(_, size + 1)],
  })

  run_requirements(title, items, requirements, report => {
    report.near_misses[0].lacks == [Lack { requirement: 0, name: "0", count: size_count }]
  })
}

fn is_at_least(item: Item, grade: Int) -> Bool { item.tags.any(tag => tag >= grade) }

// Each requirement asks for an item of its grade or better. The grades come in no order, and there
// are equally many items of each, so the most sets leave every item with its own grade.
fn run_grades(title: Str, grade_count: Int, sets: Int) {
  var rng = random.new(1)
  var items = List.filled_by(grade_count * sets, at => Item { group: 0, tags: [at % grade_count] })
  rng.shuffle(edit items)
  requirements = List.filled_by(grade_count, grade => Requirement<Item> {
    name: "{grade}",
    test: is_at_least(_, grade),
  })

  run_requirements(title, items, requirements, report => has_sets(report, sets))
}

fn run_requirements(
  title: Str,
  items: [Item],
  take requirements: List<Requirement<Item>>,
  is_right: fn(Report<Int>) -> Bool,
) {
  checklist = Checklist { requirements }
  timed = run_timed(title, 30s, () => check_groups(items, item => item.group, checklist))
  check_answer(title, is_right(timed.answer))
}

// Makes one group in which the tags can be shared out evenly, though only if nearly every item is
// put in the right place: each has a tag in turn, and `extra` others that lean toward the first
// tags.
fn tight_group(size: Int, tag_count: Int, extra: Int) -> List<Item> {
  var rng = random.new(1)
  var items = List.filled_by(size, at => Item {
    group: 0,
    tags: [at % tag_count] + List.filled_by(extra, _ => rng.below(1 + rng.below(tag_count))),
  })

  rng.shuffle(edit items)
  items
}

fn has_sets(report: Report<Int>, sets: Int) -> Bool {
  report.qualifying.size == 1 and report.qualifying[0].sets == sets
}

fn main() {
  // Each group has ten items. Only the even ones have all ten tags.
  small_groups =
    List.filled_by(1_000_000, at => Item { group: at / 10, tags: [at % 10 / (1 + at / 10 % 2)] })
  run("a million items in 100,000 groups", small_groups, 10, 1, report => {
    report.qualifying.size == 50_000 and report.near_misses.all(miss => miss.shortfall == 5)
  })

  tight = tight_group(1_000_000, 20, 2)
  run("a million items, 20 requirements", tight, 20, 1, report => has_sets(report, 50_000))
  run(
    "the same, as a near miss",
    tight,
    20,
    50_001,
    report => report.near_misses[0].shortfall == 20,
  )
  run(
    "100,000 items, 1,000 requirements",
    tight_group(100_000, 1000, 3),
    1000,
    1,
    report => has_sets(report, 100),
  )
  run(
    "10,000 items that each suit hundreds",
    tight_group(10_000, 1000, 300),
    1000,
    1,
    report => has_sets(report, 10),
  )

  // Each requirement first takes the items that the next one needs, so all of them have to move.
  ladder = List.filled_by(100_000, at => Item {
    group: 0,
    tags: if at < 99_900 { [at / 100, at / 100 + 1] } else { [0] },
  })

  run("a chain of 1,000 requirements", ladder, 1000, 100, report => has_sets(report, 1))

  // An item has every tag up to its grade, and the best items come first, so the first requirements
  // waste them.
  graded =
    List.filled_by(10_000, at => Item { group: 0, tags: List.filled_by(500 - at / 20, tag => tag) })
  run("500 grades", graded, 500, 20, report => has_sets(report, 1))

  run_grades("100,000 items in 100 grades, in no order", 100, 1000)
  run_grades("a million items in 20 grades, in no order", 20, 50_000)

  run_sizes("a near miss of a million items in 20 sizes", 20, 50_001)
  run_sizes("a near miss of 90,000 items in 300 sizes", 300, 301)
}
