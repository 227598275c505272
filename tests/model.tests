// Compares the package with a model that tries every way to use each item.

import fullset { Checklist, Placement, Report, Requirement, check_groups, plan_groups }
import random

// An item passes the test for each of its tags.
data Item { group: Int, tags: List<Int>, quantity: Int }

// Only a plan looks at `named`.
data Case { items: List<Item>, checklist: Checklist<Item>, named: List<Int> = [] }

const tag_count = 5

fn has_tag(item: Item, tag: Int) -> Bool { item.tags.has(tag) }
fn quantity_of(item: Item) -> Int { item.quantity }

fn random_case(edit rng: random.Rng) -> Case {
  items = List.filled_by(rng.below(13), _ => Item {
    group: rng.below(3),
    tags: List.filled_by(rng.below(4), _ => rng.below(tag_count)),
    quantity: [0, 1, 1, 1, 2, 3][rng.below(6)],
  })

  requirements = List.filled_by(rng.below(5), at => Requirement<Item> {
    name: "need {at}",
    test: has_tag(_, rng.below(tag_count)),
    count: rng.below(3),
    substitutes: List<fn(Item) -> Bool>
      .filled_by(rng.below(3), _ => has_tag(_, rng.below(tag_count))),
  })

  var checklist = Checklist { requirements, quantity: quantity_of, allows_reuse: rng.below(4) == 0 }
  while rng.below(4) == 0 { checklist.forbidden.push(has_tag(_, rng.below(tag_count))) }

  Case { items, checklist }
}

// Makes one group, and a checklist whose lines each ask for a size and take a larger one instead.
// One line's substitute is often another's own part, so making room takes long chains.
fn random_sizes_case(edit rng: random.Rng) -> Case {
  items = List.filled_by(rng.below(7), _ => Item {
    group: 0,
    tags: [rng.below(tag_count + 1)],
    quantity: [1, 1, 1, 2][rng.below(4)],
  })

  requirements = List.filled_by(6, at => {
    size = rng.below(tag_count)
    Requirement<Item> {
      name: "need {at}",
      test: has_tag(_, size),
      count: 1 + rng.below(2),
      substitutes: [has_tag(_, size + 1 + rng.below(2))],
    }
  })

  Case { items, checklist: Checklist { requirements, quantity: quantity_of } }
}

// Makes one group that has an item for each line, which is often just one of the line's
// substitutes. So it qualifies, though usually in several ways and only after rearranging.
fn random_complete_case(edit rng: random.Rng) -> Case {
  lines = List.filled_by(5, _ => List.filled_by(3, _ => rng.below(tag_count + 1)))
  requirements = List.filled_by(lines.size, at => Requirement<Item> {
    name: "need {at}",
    test: has_tag(_, lines[at][0]),
    substitutes: [has_tag(_, lines[at][1]), has_tag(_, lines[at][2])],
  })

  var items = lines.map(tags => Item { group: 0, tags: [tags[rng.below(3)]], quantity: 1 })
  rng.shuffle(edit items)
  Case { items, checklist: Checklist { requirements, quantity: quantity_of } }
}

fn Case.report(self) -> Report<Int> { check_groups(@items, item => item.group, @checklist) }

fn accepts(requirement: Requirement<Item>, item: Item) -> Bool {
  requirement.test(item) or requirement.substitutes.any(test => test(item))
}

fn Case.is_forbidden(self, item: Item) -> Bool { @checklist.forbidden.any(test => test(item)) }

fn Case.forbidden(self, group: Int) -> List<Int> {
  List
    .filled_by(@items.size, at => at)
    .filter(
      at => @items[at].group == group and @items[at].quantity > 0 and @is_forbidden(@items[at])
    )
}

// Lists each of the group's usable items as many times as its quantity says.
fn Case.units(self, group: Int) -> List<Item> {
  @items
    .filter(item => item.group == group and not @is_forbidden(item))
    .flat_map(item => List.filled(item.quantity, item))
}

// Returns every tally, of how many items each requirement gets, that the group can reach.
fn Case.tallies(self, group: Int) -> List<List<Int>> {
  requirements = @checklist.requirements
  var tallies = Set<List<Int>>()
  tallies.add(List.filled(requirements.size, 0))
  for item in @units(group) {
    for tally in tallies.keys() {
      for at, requirement in requirements {
        if accepts(requirement, item) { tallies.add(plus_one(tally, at)) }
      }

      // With reuse, an item does the most good by counting everywhere that it's accepted.
      if @checklist.allows_reuse {
        tallies.add(
          List.filled_by(tally.size, at => tally[at] + Int(accepts(requirements[at], item)))
        )
      }
    }
  }

  tallies.keys()
}

fn plus_one(tally: [Int], at: Int) -> List<Int> {
  List.filled_by(tally.size, i => tally[i] + Int(i == at))
}

fn Case.shortfall(self, tallies: [List<Int>], sets: Int) -> Int {
  shortfalls = tallies.map(tally => {
    var missing = 0
    for at, requirement in @checklist.requirements {
      missing += max(sets * requirement.count - tally[at], 0)
    }

    missing
  })

  shortfalls.min() else panic("the empty tally is always there")
}

// Returns the fewest substitutes with which the group can fill this many places.
fn Case.fewest_substitutes(self, group: Int, places: Int) -> Int {
  requirements = @checklist.requirements
  units = @units(group)
  if @checklist.allows_reuse {
    return places - requirements.sum(need => min(need.count, units.count(item => need.test(item))))
  }

  // The fewest for each tally that the items so far can reach.
  var fewest = Map<List<Int>, Int>()
  fewest[List.filled(requirements.size, 0)] = 0
  for item in units {
    for before in fewest.entry_list() {
      for at, requirement in requirements {
        if before.key[at] == requirement.count or not accepts(requirement, item) { continue }
        substitutes = before.value + Int(not requirement.test(item))
        edit least = fewest.get_or_insert(plus_one(before.key, at), substitutes)
        least = min(least, substitutes)
      }
    }
  }

  counts = fewest.entry_list().filter(entry => entry.key.sum() == places).map(entry => entry.value)
  counts.min() else panic("the group can fill that many places")
}

// Returns how many of an item's units a requirement can't have any more.
fn Case.used(self, placements: [Placement], item: Int, requirement: Int) -> Int {
  placements
    .filter(placement => placement.item == item)
    .filter(placement => placement.requirement == requirement or not @checklist.allows_reuse)
    .sum(placement => placement.count)
}

// Expects the placements to keep the rules, and to fill exactly the places that aren't lacking.
fn Case.expect_placed(self, group: Int, placements: [Placement], lacks: [fullset.Lack]) {
  for placement in placements {
    item = @items[placement.item]
    expect item.group == group and placement.count > 0 and not @is_forbidden(item)
    requirement = @checklist.requirements[placement.requirement]
    expect accepts(requirement, item) and placement.is_substitute == not requirement.test(item)
    expect @used(placements, placement.item, placement.requirement) <= item.quantity
  }

  for at, requirement in @checklist.requirements {
    filled =
      placements.filter(placement => placement.requirement == at).sum(placement => placement.count)
    lacking = lacks.filter(lack => lack.requirement == at and lack.name == requirement.name)
    expect filled + lacking.sum(lack => lack.count) == requirement.count
  }
}

// Expects no more substitutes than it takes, and never one in place of a leftover that suits.
fn Case.expect_substitutes_needed(self, group: Int, placements: [Placement], shortfall: Int) {
  var strict = copy self
  for edit requirement in strict.checklist.requirements { requirement.substitutes = [] }
  substitutes = placements.filter(placement => placement.is_substitute)
  expect substitutes.is_empty() == (strict.shortfall(strict.tallies(group), 1) == shortfall)
  expect substitutes.sum(placement => placement.count)
    == @fewest_substitutes(group, placements.sum(placement => placement.count))

  for at, item in @items {
    if item.group != group or @is_forbidden(item) { continue }
    for placement in substitutes {
      suits = @checklist.requirements[placement.requirement].test(item)
      expect not suits or @used(placements, at, placement.requirement) == item.quantity
    }
  }
}

// Expects the right requirements to go short, where several compete for an item.
fn Case.expect_right_lacks(self, miss: fullset.NearMiss<Int>) {
  if @checklist.allows_reuse { return }
  for lack in miss.lacks {
    short = @checklist.requirements[lack.requirement]
    for placement in miss.placements {
      item = @items[placement.item]
      expect not (short.test(item) and placement.is_substitute)
      is_on_same_terms = accepts(short, item) and short.test(item) != placement.is_substitute
      expect not (is_on_same_terms and placement.requirement > lack.requirement)
    }
  }
}

fn Case.expect_model(self) {
  report = @report()
  var qualifying = List<Int>(), near_misses = List<(Int, Int)>()
  for group in Set.of(@items.map(item => item.group)) {
    shortfall = @shortfall(@tallies(group), 1)
    if shortfall == 0 and @forbidden(group).is_empty() {
      qualifying.push(group)
    } else {
      near_misses.push((shortfall, group))
    }
  }

  expect report.qualifying.map(group => group.key) == qualifying
  expect report.near_misses.map(miss => (miss.shortfall, miss.key))
    == near_misses.sorted_by(miss => (miss.0, @forbidden(miss.1).size))

  for group in report.qualifying {
    @expect_placed(group.key, group.placements, [])
    @expect_substitutes_needed(group.key, group.placements, 0)
    expect (group.sets is none)
      == @checklist.requirements.all(requirement => requirement.count == 0)
    sets = group.sets else continue
    tallies = @tallies(group.key)
    expect @shortfall(tallies, sets) == 0 and @shortfall(tallies, sets + 1) > 0
  }

  for miss in report.near_misses {
    @expect_placed(miss.key, miss.placements, miss.lacks)
    @expect_substitutes_needed(miss.key, miss.placements, miss.shortfall)
    @expect_right_lacks(miss)
    expect miss.forbidden == @forbidden(miss.key)
    expect miss.lacks.all(lack => lack.count > 0)
    expect miss.lacks.sum(lack => lack.count) == miss.shortfall
  }
}

// What a report says of each group, apart from which items were chosen.
fn verdicts(report: Report<Int>) -> List<Text> {
  lines = report.qualifying.map(group => "{group.key} has {group.sets else -1}")
    + report.near_misses.map(miss => "{miss.key} lacks {miss.lacks}")

  lines.sorted()
}

test "reports agree with trying every assignment" (seed: u64) {
  var rng = random.new(seed)
  for _ in 0..10 { random_case(edit rng).expect_model() }
}

test "reports on checklists that take a larger size agree with the model too" (seed: u64) {
  var rng = random.new(seed)
  for _ in 0..10 { random_sizes_case(edit rng).expect_model() }
}

test "reports on groups that qualify in several ways agree with the model too" (seed: u64) {
  var rng = random.new(seed)
  for _ in 0..10 { random_complete_case(edit rng).expect_model() }
}

test "the order of the items changes no verdict, count of sets or lack" (seed: u64) {
  var rng = random.new(seed)
  for at in 0..20 {
    var case = if at < 10 { random_case(edit rng) } else { random_sizes_case(edit rng) }
    before = verdicts(case.report())
    rng.shuffle(edit case.items)
    expect verdicts(case.report()) == before
  }
}

test "a near miss qualifies once it gets what it lacks and loses what's forbidden" (seed: u64) {
  var rng = random.new(seed)
  case = random_case(edit rng)
  for miss in case.report().near_misses {
    var mended = copy case
    for at in miss.forbidden { mended.items[at].quantity = 0 }
    for lack in miss.lacks {
      // Only this requirement accepts the new items, and nothing forbids them.
      tag = tag_count + lack.requirement
      mended.checklist.requirements[lack.requirement].substitutes.push(has_tag(_, tag))
      mended.items.push(Item { group: miss.key, tags: [tag], quantity: lack.count })
    }

    expect mended.report().qualifying.any(group => group.key == miss.key)
  }
}

// Makes a case of many small groups. The tests above vouch for `check_groups`, so the model of a
// plan asks it what each choice of groups can do.
fn random_plan_case(edit rng: random.Rng, group_count: Int) -> Case {
  var case = match rng.below(3) {
    0 => random_case(edit rng)
    1 => random_sizes_case(edit rng)
    else => random_complete_case(edit rng)
  }

  most_rows = 1 + rng.below(4)
  case.items = List.filled_by(group_count, group => group).flat_map(group => {
    List.filled_by(1 + rng.below(most_rows), _ => Item {
      group,
      tags: List.filled_by(1 + rng.below(4) / 3, _ => rng.below(tag_count + 1)),
      quantity: [0, 1, 1, 1, 1, 2][rng.below(6)],
    })
  })

  rng.shuffle(edit case.items)
  case
}

// Names a few of the groups, in any order, with repeats and with keys that no item has. Larger
// counts leave something to add.
fn random_named_case(edit rng: random.Rng, group_count: Int) -> Case {
  var case = random_plan_case(edit rng, group_count)
  case.named =
    List.filled_by(1 + rng.below(min(group_count + 1, 9)), _ => rng.below(group_count + 1))
  for edit line in case.checklist.requirements { line.count *= 1 + rng.below(2) }
  case
}

// Makes an order for a few parts, each of which has a substitute of its own. The first groups are
// named, and mostly have the real parts, while the others often have substitutes.
fn random_order_case(edit rng: random.Rng, named_count: Int, other_count: Int) -> Case {
  part_count = 2 + rng.below(3)
  most_places = [3, 6, 12][rng.below(3)]
  requirements = List.filled_by(part_count, part => Requirement<Item> {
    name: "need {part}",
    test: has_tag(_, part),
    count: 1 + rng.below(most_places),
    substitutes: [has_tag(_, part_count + part)],
  })

  var items = List.filled_by(named_count + other_count, group => group).flat_map(group => {
    is_named = group < named_count
    List.filled_by(1 + rng.below(if is_named { 2 } else { 4 }), _ => {
      is_substitute = rng.below(if is_named { 8 } else { 2 }) == 0
      Item {
        group,
        tags: [rng.below(part_count) + if is_substitute { part_count } else { 0 }],
        quantity: 1 + rng.below(4),
      }
    })
  })

  rng.shuffle(edit items)
  checklist = Checklist { requirements, quantity: quantity_of, allows_reuse: rng.below(8) == 0 }
  Case { items, checklist, named: List.filled_by(named_count, group => group) }
}

fn Case.plan(self) -> fullset.Plan<Int> {
  plan_groups(@items, item => item.group, @checklist, @named)
}

fn Case.helpers(self) -> List<Int> {
  Set.of(@items.map(item => item.group)).keys().filter(group => {
    @forbidden(group).is_empty() and @items.any(item => {
      item.group == group
        and item.quantity > 0
        and @checklist.requirements.any(line => line.count > 0 and accepts(line, item))
    })
  })
}

fn Case.unnamed(self, groups: [Int]) -> List<Int> { groups.filter(group => not @named.has(group)) }
fn Case.named_helpers(self) -> List<Int> { @helpers().filter(group => @named.has(group)) }

// Returns the shortfall and the substitutes of these groups, taken as one.
fn Case.together(self, groups: [Int]) -> (Int, Int) {
  report = check_groups(@items.filter(item => groups.has(item.group)), _ => 0, @checklist)
  placements = report.qualifying.flat_map(group => group.placements)
    + report.near_misses.flat_map(miss => miss.placements)

  places = @checklist.requirements.sum(requirement => requirement.count)
  (
    places - placements.sum(placement => placement.count),
    placements.filter(placement => placement.is_substitute).sum(placement => placement.count),
  )
}

// Lists the ways to choose this many of the groups, with the earliest first.
fn choices(groups: [Int], size: Int) -> List<List<Int>> {
  decreases groups.size

  if size == 0 { return [[]] }
  if groups.is_empty() { return [] }
  choices(groups[1..], size - 1).map(rest => groups[..1] + rest) + choices(groups[1..], size)
}

// Returns the best choice of up to `largest` groups to add that leaves this shortfall. Every case
// here is modest, so with up to four named groups, it's the substitutes really ordered that count.
fn Case.best_choice(self, shortfall: Int, largest: Int) -> List<Int>? {
  usual = @named_helpers()
  for size in 0..=largest {
    enough =
      choices(@unnamed(@helpers()), size).filter(groups => @together(usual + groups).0 == shortfall)
    best = enough.min_by(groups => {
      if usual.size > 4 { return @together(usual + groups).1 }
      @fewest_substitutes_beside(groups, shortfall) else panic("these are enough")
    })

    if best is some(groups) { return groups }
  }

  none
}

// Returns the fewest substitutes of any plan that adds these groups, and has no needless named one.
fn Case.fewest_substitutes_beside(self, added: [Int], shortfall: Int) -> Int? {
  usual = @named_helpers()
  enough = List
    .filled_by(usual.size + 1, size => size)
    .flat_map(size => choices(usual, size))
    .filter(kept => @together(kept + added).0 == shortfall)

  enough
    .filter(kept => kept.all(left_out => not enough.has(kept.filter(key => key != left_out))))
    .map(kept => @together(kept + added).1)
    .min()
}

fn without(groups: [Int], left_out: Int) -> List<Int> { groups.filter(group => group != left_out) }

fn Case.has_needless(self, groups: [Int], shortfall: Int) -> Bool {
  groups.any(left_out => @together(without(groups, left_out)).0 <= shortfall)
}

// Lists what these groups could become, with fewer substitutes, by swapping an added group for an
// unnamed one. The result has to be enough, and have no needless group.
fn Case.saving_swaps(self, groups: [Int], shortfall: Int) -> List<List<Int>> {
  substitutes = @together(groups).1
  outside = @unnamed(@helpers()).filter(group => not groups.has(group))
  @unnamed(groups)
    .flat_map(left_out => outside.map(group => without(groups, left_out) + [group]))
    .filter(swapped => {
      (unfilled, needed) = @together(swapped)
      unfilled == shortfall and needed < substitutes and not @has_needless(swapped, shortfall)
    })
}

fn Case.greedy_size(self, shortfall: Int) -> Int {
  var groups = @named_helpers()
  while @together(groups).0 > shortfall {
    groups.push(@helpers().min_by(group => @together(groups + [group]).0) else panic("one helps"))
  }

  @unnamed(groups).size
}

fn Case.expect_plan(self) {
  plan = @plan()
  keys = plan.groups.map(group => group.key)
  helpers = @helpers()
  expect keys == helpers.filter(group => keys.has(group))
  expect plan.shortfall == @together(helpers).0
  expect not @has_needless(keys, plan.shortfall)
  (usual, added, others) = (@named_helpers(), @unnamed(keys), @unnamed(helpers))
  expect added.size <= @greedy_size(plan.shortfall)
  expect added.all(left_out => @together(usual + without(added, left_out)).0 > plan.shortfall)

  n = others.size
  promised = if n <= 12 { n } else if n <= 40 { 3 } else if n <= 100 { 2 } else { 1 }
  if @best_choice(plan.shortfall, promised) is some(best) {
    expect added == best and plan.is_sure
  } else {
    expect not plan.is_sure
      or choices(others, added.size - 1).all(fewer => @together(usual + fewer).0 > plan.shortfall)
    if added.size <= 12 { expect @saving_swaps(keys, plan.shortfall) == [] }
  }

  if usual.size <= 12 {
    expect @together(keys).1 == @fewest_substitutes_beside(added, plan.shortfall)
  }

  expect plan.groups.all(group => {
    group.placements.all(placement => @items[placement.item].group == group.key)
  })

  @expect_as_one(plan)
}

// Expects the plan to say what checking would, if its groups were one.
fn Case.expect_as_one(self, plan: fullset.Plan<Int>) {
  var merged = copy self
  for edit item in merged.items {
    item.group = if plan.groups.any(group => group.key == item.group) { 0 } else { 1 }
  }

  // This is there to make the group appear, even if the plan has none.
  merged.items.push(Item { group: 0, tags: [], quantity: 0 })
  placements =
    plan.groups.flat_map(group => group.placements).sorted_by(placement => placement.item)
  merged.expect_placed(0, placements, plan.lacks)
  report = merged.report()
  if report.qualifying.first_where(group => group.key == 0) is some(whole) {
    expect (plan.shortfall, plan.sets, placements) == (0, whole.sets, whole.placements)
  } else {
    whole = report.near_misses.first_where(miss => miss.key == 0) else panic("it's reported")
    expect (plan.shortfall, plan.lacks, placements)
      == (whole.shortfall, whole.lacks, whole.placements)
    expect plan.sets is none
  }
}

test "plans among a few groups agree with trying every choice" (seed: u64) {
  var rng = random.new(seed)
  for _ in 0..5 { random_plan_case(edit rng, rng.below(10)).expect_plan() }
}

test "plans among more groups are the best or are good enough" (seed: u64) {
  var rng = random.new(seed)
  random_plan_case(edit rng, 12 + rng.below(10)).expect_plan()
}

test "plans among very many groups are the best or are good enough" (seed: u64) {
  var rng = random.new(seed)
  random_plan_case(edit rng, [60, 160][rng.below(2)]).expect_plan()
}

test "plans that start from named groups agree with trying every choice" (seed: u64) {
  var rng = random.new(seed)
  for _ in 0..5 { random_named_case(edit rng, rng.below(10)).expect_plan() }
}

test "plans that have most of their groups named agree with it too" (seed: u64) {
  var rng = random.new(seed)
  for _ in 0..5 {
    var case = random_plan_case(edit rng, 8)
    case.named = List.filled_by(8 - rng.below(3), group => group)
    case.expect_plan()
  }
}

test "plans that add to named groups from many others are the best or are good enough" (seed: u64) {
  var rng = random.new(seed)
  random_named_case(edit rng, [16, 24, 60, 160][rng.below(4)]).expect_plan()
}

test "beside up to four named groups, no other choice would order fewer substitutes" (seed: u64) {
  var rng = random.new(seed)
  for _ in 0..3 {
    random_order_case(edit rng, 1 + rng.below(4), 2 + rng.below(7)).expect_plan()
  }
}

test "past the limit, no swap would save a substitute" (seed: u64) {
  var rng = random.new(seed)
  var case = random_order_case(edit rng, [0, 2, 4, 7][rng.below(4)], [13, 41][rng.below(2)])
  for edit line in case.checklist.requirements { line.count += 2 + rng.below(8) }
  case.expect_plan()
}

test "past the limit, no swap would save one beside many named groups either" (seed: u64) {
  var rng = random.new(seed)
  var case = random_order_case(edit rng, 13 + rng.below(8), 13)
  for edit line in case.checklist.requirements { line.count += 20 }
  case.expect_plan()
}

test "a plan adds no more groups than if substitutes were as good as the real parts" (seed: u64) {
  var rng = random.new(seed)
  for _ in 0..10 {
    var case = random_order_case(edit rng, rng.below(8), rng.below(120))
    for edit line in case.checklist.requirements { line.count *= 1 + rng.below(3) }
    saving = case.plan().groups.map(group => group.key)
    case.checklist.requirements = case.checklist.requirements.map(line => Requirement<Item> {
      name: line.name,
      test: accepts(line, _),
      count: line.count,
    })

    careless = case.plan()
    expect case.unnamed(saving).size <= case.unnamed(careless.groups.map(group => group.key)).size
    expect not case.has_needless(saving, careless.shortfall)
  }
}

test "naming the groups of a plan, and any others, adds none and loses no place" (seed: u64) {
  var rng = random.new(seed)
  for _ in 0..10 {
    var case = random_named_case(edit rng, rng.below(200))
    unaided = plan_groups(case.items, item => item.group, case.checklist)
    expect case.plan().lacks == unaided.lacks
    case.named.extend(unaided.groups.map(group => group.key))
    plan = case.plan()
    expect plan.groups.all(group => case.named.has(group.key))
    expect plan.lacks == unaided.lacks and plan.is_sure
  }
}

test "the order of the names doesn't matter, and nor do repeats or unknown keys" (seed: u64) {
  var rng = random.new(seed)
  for _ in 0..10 {
    var case = random_named_case(edit rng, rng.below(30))
    before = case.plan()
    case.named = case.named + case.named + [-1]
    rng.shuffle(edit case.named)
    expect case.plan() == before
  }
}

test "the order of the items changes nothing that a plan lacks" (seed: u64) {
  var rng = random.new(seed)
  for _ in 0..20 {
    var case = random_plan_case(edit rng, rng.below(16))
    case.named = List.filled_by(rng.below(2) * rng.below(8), _ => rng.below(16))

    // Larger counts leave some requirements short, even among many groups.
    for edit line in case.checklist.requirements { line.count *= [1, 1, 5][rng.below(3)] }
    before = case.plan().lacks
    rng.shuffle(edit case.items)
    expect case.plan().lacks == before
  }
}

test "a plan fails where checking does, and else only if the total is too large" (seed: u64) {
  var rng = random.new(seed)
  var case = random_plan_case(edit rng, 4)
  case.named = List.filled_by(rng.below(3), _ => rng.below(4))
  for edit item in case.items {
    if rng.below(3) == 0 {
      item.quantity = [-1, Int.max_value() / 2, Int.max_value() - 3][rng.below(3)]
    }
  }

  _ = case.report() catch error {
    expect case.plan() fails same and same == error
    return
  }

  helpers = case.helpers()
  _ = check_groups(
    case.items.filter(item => helpers.has(item.group)),
    _ => 0,
    case.checklist,
  ) catch _ {
    expect case.plan() fails :too_many_units
    return
  }

  expect case.plan() succeeds
}
