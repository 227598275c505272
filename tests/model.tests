// Compares the package with a model that tries every way to use each item.

import fullset { Checklist, Placement, Report, Requirement, check_groups }
import random

// An item passes the test for each of its tags.
data Item { group: Int, tags: List<Int>, quantity: Int }

data Case { items: List<Item>, checklist: Checklist<Item> }

const tag_count = 5

fn has_tag(item: Item, tag: Int) -> Bool { item.tags.has(tag) }
fn quantity_of(item: Item) -> Int { item.quantity }

fn random_case(edit rng: random.Rng) -> Case {
  items = List.filled_by(rng.below(13), _ => Item {
    group: rng.below(3),
    tags: List.filled_by(rng.below(4), _ => rng.below(tag_count)),
    quantity: [0, 1, 1, 1, 2, 3][rng.below(6)],
  })

  requirements = List.filled_by(rng.below(5), at => Requirement<Item> {
    name: "need {at}",
    test: has_tag(_, rng.below(tag_count)),
    count: rng.below(3),
    substitutes: List<fn(Item) -> Bool>
      .filled_by(rng.below(3), _ => has_tag(_, rng.below(tag_count))),
  })

  var checklist = Checklist { requirements, quantity: quantity_of, allows_reuse: rng.below(4) == 0 }
  while rng.below(4) == 0 { checklist.forbidden.push(has_tag(_, rng.below(tag_count))) }

  Case { items, checklist }
}

// Makes one group, and a checklist whose lines each ask for a size and take a larger one instead.
// One line's substitute is often another's own part, so making room takes long chains.
fn random_sizes_case(edit rng: random.Rng) -> Case {
  items = List.filled_by(rng.below(7), _ => Item {
    group: 0,
    tags: [rng.below(tag_count + 1)],
    quantity: [1, 1, 1, 2][rng.below(4)],
  })

  requirements = List.filled_by(6, at => {
    size = rng.below(tag_count)
    Requirement<Item> {
      name: "need {at}",
      test: has_tag(_, size),
      count: 1 + rng.below(2),
      substitutes: [has_tag(_, size + 1 + rng.below(2))],
    }
  })

  Case { items, checklist: Checklist { requirements, quantity: quantity_of } }
}

// Makes one group that has an item for each line, which is often just one of the line's
// substitutes. So it qualifies, though usually in several ways and only after rearranging.
fn random_complete_case(edit rng: random.Rng) -> Case {
  lines = List.filled_by(5, _ => List.filled_by(3, _ => rng.below(tag_count + 1)))
  requirements = List.filled_by(lines.size, at => Requirement<Item> {
    name: "need {at}",
    test: has_tag(_, lines[at][0]),
    substitutes: [has_tag(_, lines[at][1]), has_tag(_, lines[at][2])],
  })

  var items = lines.map(tags => Item { group: 0, tags: [tags[rng.below(3)]], quantity: 1 })
  rng.shuffle(edit items)
  Case { items, checklist: Checklist { requirements, quantity: quantity_of } }
}

fn Case.report(self) -> Report<Int> { check_groups(@items, item => item.group, @checklist) }

fn accepts(requirement: Requirement<Item>, item: Item) -> Bool {
  requirement.test(item) or requirement.substitutes.any(test => test(item))
}

fn Case.is_forbidden(self, item: Item) -> Bool { @checklist.forbidden.any(test => test(item)) }

fn Case.forbidden(self, group: Int) -> List<Int> {
  List
    .filled_by(@items.size, at => at)
    .filter(
      at => @items[at].group == group and @items[at].quantity > 0 and @is_forbidden(@items[at])
    )
}

// Lists each of the group's usable items as many times as its quantity says.
fn Case.units(self, group: Int) -> List<Item> {
  @items
    .filter(item => item.group == group and not @is_forbidden(item))
    .flat_map(item => List.filled(item.quantity, item))
}

// Returns every tally, of how many items each requirement gets, that the group can reach.
fn Case.tallies(self, group: Int) -> List<List<Int>> {
  requirements = @checklist.requirements
  var tallies = Set<List<Int>>()
  tallies.add(List.filled(requirements.size, 0))
  for item in @units(group) {
    for tally in tallies.keys() {
      for at, requirement in requirements {
        if accepts(requirement, item) { tallies.add(plus_one(tally, at)) }
      }

      // With reuse, an item does the most good by counting everywhere that it's accepted.
      if @checklist.allows_reuse {
        tallies.add(
          List.filled_by(tally.size, at => tally[at] + Int(accepts(requirements[at], item)))
        )
      }
    }
  }

  tallies.keys()
}

fn plus_one(tally: [Int], at: Int) -> List<Int> {
  List.filled_by(tally.size, i => tally[i] + Int(i == at))
}

fn Case.shortfall(self, tallies: [List<Int>], sets: Int) -> Int {
  shortfalls = tallies.map(tally => {
    var missing = 0
    for at, requirement in @checklist.requirements {
      missing += max(sets * requirement.count - tally[at], 0)
    }

    missing
  })

  shortfalls.min() else panic("the empty tally is always there")
}

// Returns the fewest substitutes with which the group can fill this many places.
fn Case.fewest_substitutes(self, group: Int, places: Int) -> Int {
  requirements = @checklist.requirements
  units = @units(group)
  if @checklist.allows_reuse {
    return places - requirements.sum(need => min(need.count, units.count(item => need.test(item))))
  }

  // The fewest for each tally that the items so far can reach.
  var fewest = Map<List<Int>, Int>()
  fewest[List.filled(requirements.size, 0)] = 0
  for item in units {
    for before in fewest.entry_list() {
      for at, requirement in requirements {
        if before.key[at] == requirement.count or not accepts(requirement, item) { continue }
        substitutes = before.value + Int(not requirement.test(item))
        edit least = fewest.get_or_insert(plus_one(before.key, at), substitutes)
        least = min(least, substitutes)
      }
    }
  }

  counts = fewest.entry_list().filter(entry => entry.key.sum() == places).map(entry => entry.value)
  counts.min() else panic("the group can fill that many places")
}

// Returns how many of an item's units a requirement can't have any more.
fn Case.used(self, placements: [Placement], item: Int, requirement: Int) -> Int {
  placements
    .filter(placement => placement.item == item)
    .filter(placement => placement.requirement == requirement or not @checklist.allows_reuse)
    .sum(placement => placement.count)
}

// Expects the placements to keep the rules, and to fill exactly the places that aren't lacking.
fn Case.expect_placed(self, group: Int, placements: [Placement], lacks: [fullset.Lack]) {
  for placement in placements {
    item = @items[placement.item]
    expect item.group == group and placement.count > 0 and not @is_forbidden(item)
    requirement = @checklist.requirements[placement.requirement]
    expect accepts(requirement, item) and placement.is_substitute == not requirement.test(item)
    expect @used(placements, placement.item, placement.requirement) <= item.quantity
  }

  for at, requirement in @checklist.requirements {
    filled =
      placements.filter(placement => placement.requirement == at).sum(placement => placement.count)
    lacking = lacks.filter(lack => lack.requirement == at and lack.name == requirement.name)
    expect filled + lacking.sum(lack => lack.count) == requirement.count
  }
}

// Expects no more substitutes than it takes, and never one in place of a leftover that suits.
fn Case.expect_substitutes_needed(self, group: Int, placements: [Placement], shortfall: Int) {
  var strict = copy self
  for edit requirement in strict.checklist.requirements { requirement.substitutes = [] }
  substitutes = placements.filter(placement => placement.is_substitute)
  expect substitutes.is_empty() == (strict.shortfall(strict.tallies(group), 1) == shortfall)
  expect substitutes.sum(placement => placement.count)
    == @fewest_substitutes(group, placements.sum(placement => placement.count))

  for at, item in @items {
    if item.group != group or @is_forbidden(item) { continue }
    for placement in substitutes {
      suits = @checklist.requirements[placement.requirement].test(item)
      expect not suits or @used(placements, at, placement.requirement) == item.quantity
    }
  }
}

// Expects the right requirements to go short, where several compete for an item.
fn Case.expect_right_lacks(self, miss: fullset.NearMiss<Int>) {
  if @checklist.allows_reuse { return }
  for lack in miss.lacks {
    short = @checklist.requirements[lack.requirement]
    for placement in miss.placements {
      item = @items[placement.item]
      expect not (short.test(item) and placement.is_substitute)
      is_on_same_terms = accepts(short, item) and short.test(item) != placement.is_substitute
      expect not (is_on_same_terms and placement.requirement > lack.requirement)
    }
  }
}

fn Case.expect_model(self) {
  report = @report()
  var qualifying = List<Int>(), near_misses = List<(Int, Int)>()
  for group in Set.of(@items.map(item => item.group)) {
    shortfall = @shortfall(@tallies(group), 1)
    if shortfall == 0 and @forbidden(group).is_empty() {
      qualifying.push(group)
    } else {
      near_misses.push((shortfall, group))
    }
  }

  expect report.qualifying.map(group => group.key) == qualifying
  expect report.near_misses.map(miss => (miss.shortfall, miss.key))
    == near_misses.sorted_by(miss => (miss.0, @forbidden(miss.1).size))

  for group in report.qualifying {
    @expect_placed(group.key, group.placements, [])
    @expect_substitutes_needed(group.key, group.placements, 0)
    expect (group.sets is none)
      == @checklist.requirements.all(requirement => requirement.count == 0)
    sets = group.sets else continue
    tallies = @tallies(group.key)
    expect @shortfall(tallies, sets) == 0 and @shortfall(tallies, sets + 1) > 0
  }

  for miss in report.near_misses {
    @expect_placed(miss.key, miss.placements, miss.lacks)
    @expect_substitutes_needed(miss.key, miss.placements, miss.shortfall)
    @expect_right_lacks(miss)
    expect miss.forbidden == @forbidden(miss.key)
    expect miss.lacks.all(lack => lack.count > 0)
    expect miss.lacks.sum(lack => lack.count) == miss.shortfall
  }
}

// What a report says of each group, apart from which items were chosen.
fn verdicts(report: Report<Int>) -> List<Text> {
  lines = report.qualifying.map(group => "{group.key} has {group.sets else -1}")
    + report.near_misses.map(miss => "{miss.key} lacks {miss.lacks}")

  lines.sorted()
}

test "reports agree with trying every assignment" (seed: u64) {
  var rng = random.new(seed)
  for _ in 0..10 { random_case(edit rng).expect_model() }
}

test "reports on checklists that take a larger size agree with the model too" (seed: u64) {
  var rng = random.new(seed)
  for _ in 0..10 { random_sizes_case(edit rng).expect_model() }
}

test "reports on groups that qualify in several ways agree with the model too" (seed: u64) {
  var rng = random.new(seed)
  for _ in 0..10 { random_complete_case(edit rng).expect_model() }
}

test "the order of the items changes no verdict, count of sets or lack" (seed: u64) {
  var rng = random.new(seed)
  for at in 0..20 {
    var case = if at < 10 { random_case(edit rng) } else { random_sizes_case(edit rng) }
    before = verdicts(case.report())
    rng.shuffle(edit case.items)
    expect verdicts(case.report()) == before
  }
}

test "a near miss qualifies once it gets what it lacks and loses what's forbidden" (seed: u64) {
  var rng = random.new(seed)
  case = random_case(edit rng)
  for miss in case.report().near_misses {
    var mended = copy case
    for at in miss.forbidden { mended.items[at].quantity = 0 }
    for lack in miss.lacks {
      // Only this requirement accepts the new items, and nothing forbids them.
      tag = tag_count + lack.requirement
      mended.checklist.requirements[lack.requirement].substitutes.push(has_tag(_, tag))
      mended.items.push(Item { group: miss.key, tags: [tag], quantity: lack.count })
    }

    expect mended.report().qualifying.any(group => group.key == miss.key)
  }
}
