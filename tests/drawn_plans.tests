// Compares plans for drawn cases with their model, and with each other.

import fullset { Requirement, check_groups, plan_groups }
import random
import ./support/cases { Item, accepts, random_named_case, random_order_case, random_plan_case }
import ./support/plan_model { expect_plan, has_needless }

test "plans among a few groups agree with trying every choice" (seed: u64) {
  var rng = random.new(seed)
  for _ in 0..5 { expect_plan(random_plan_case(edit rng, rng.below(10))) }
}

test "plans among more groups are the best or are good enough" (seed: u64) {
  var rng = random.new(seed)
  expect_plan(random_plan_case(edit rng, 12 + rng.below(10)))
}

test "plans among very many groups are the best or are good enough" (seed: u64) {
  var rng = random.new(seed)
  expect_plan(random_plan_case(edit rng, [60, 160][rng.below(2)]))
}

test "plans that start from named groups agree with trying every choice" (seed: u64) {
  var rng = random.new(seed)
  for _ in 0..5 { expect_plan(random_named_case(edit rng, rng.below(10))) }
}

test "plans that have most of their groups named agree with it too" (seed: u64) {
  var rng = random.new(seed)
  for _ in 0..5 {
    var case = random_plan_case(edit rng, 8)
    case.named = List.filled_by(8 - rng.below(3), group => group)
    expect_plan(case)
  }
}

test "plans that add to named groups from many others are the best or are good enough" (seed: u64) {
  var rng = random.new(seed)
  expect_plan(random_named_case(edit rng, [16, 24, 60, 160][rng.below(4)]))
}

test "beside up to four named groups, no other choice would order fewer substitutes" (seed: u64) {
  var rng = random.new(seed)
  for _ in 0..3 {
    expect_plan(random_order_case(edit rng, 1 + rng.below(4), 2 + rng.below(7)))
  }
}

test "past the limit, no swap would save a substitute" (seed: u64) {
  var rng = random.new(seed)
  var case = random_order_case(edit rng, [0, 2, 4, 7][rng.below(4)], [13, 41][rng.below(2)])
  for edit line in case.checklist.requirements { line.count += 2 + rng.below(8) }
  expect_plan(case)
}

test "past the limit, no swap would save one beside many named groups either" (seed: u64) {
  var rng = random.new(seed)
  var case = random_order_case(edit rng, 13 + rng.below(8), 13)
  for edit line in case.checklist.requirements { line.count += 20 }
  expect_plan(case)
}

test "a plan adds no more groups than if substitutes were as good as the real parts" (seed: u64) {
  var rng = random.new(seed)
  for _ in 0..10 {
    var case = random_order_case(edit rng, rng.below(8), rng.below(120))
    for edit line in case.checklist.requirements { line.count *= 1 + rng.below(3) }
    saving = case.plan().groups.map(group => group.key)
    case.checklist.requirements = case.checklist.requirements.map(line => Requirement<Item> {
      name: line.name,
      test: accepts(line, _),
      count: line.count,
    })

    careless = case.plan()
    expect case.unnamed(saving).size <= case.unnamed(careless.groups.map(group => group.key)).size
    expect not has_needless(case, saving, careless.shortfall)
  }
}

test "naming the groups of a plan, and any others, adds none and loses no place" (seed: u64) {
  var rng = random.new(seed)
  for _ in 0..10 {
    var case = random_named_case(edit rng, rng.below(200))
    unaided = plan_groups(case.items, item => item.group, case.checklist)
    expect case.plan().lacks == unaided.lacks
    case.named.extend(unaided.groups.map(group => group.key))
    plan = case.plan()
    expect plan.groups.all(group => case.named.has(group.key))
    expect plan.lacks == unaided.lacks and plan.is_sure
  }
}

test "the order of the names doesn't matter, and nor do repeats or unknown keys" (seed: u64) {
  var rng = random.new(seed)
  for _ in 0..10 {
    var case = random_named_case(edit rng, rng.below(30))
    before = case.plan()
    case.named = case.named + case.named + [-1]
    rng.shuffle(edit case.named)
    expect case.plan() == before
  }
}

test "the order of the items changes nothing that a plan lacks" (seed: u64) {
  var rng = random.new(seed)
  for _ in 0..20 {
    var case = random_plan_case(edit rng, rng.below(16))
    case.named = List.filled_by(rng.below(2) * rng.below(8), _ => rng.below(16))

    // Larger counts leave some requirements short, even among many groups.
    for edit line in case.checklist.requirements { line.count *= [1, 1, 5][rng.below(3)] }
    before = case.plan().lacks
    rng.shuffle(edit case.items)
    expect case.plan().lacks == before
  }
}

test "a plan fails where checking does, and else only if the total is too large" (seed: u64) {
  var rng = random.new(seed)
  var case = random_plan_case(edit rng, 4)
  case.named = List.filled_by(rng.below(3), _ => rng.below(4))
  for edit item in case.items {
    if rng.below(3) == 0 {
      item.quantity = [-1, Int.max_value() / 2, Int.max_value() - 3][rng.below(3)]
    }
  }

  _ = case.report() catch error {
    expect case.plan() fails same and same == error
    return
  }

  helpers = case.helpers()
  _ = check_groups(
    case.items.filter(item => helpers.has(item.group)),
    _ => 0,
    case.checklist,
  ) catch _ {
    expect case.plan() fails :too_many_units
    return
  }

  expect case.plan() succeeds
}
