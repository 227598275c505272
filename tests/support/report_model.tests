// Says what a report should hold, by trying every way to use each item.

import fullset { Lack, NearMiss, Placement }
import ./cases { Case, Item, accepts }

// Lists each of the group's usable items as many times as its quantity says.
fn Case.units(self, group: Int) -> List<Item> {
  @items
    .filter(item => item.group == group and not @is_forbidden(item))
    .flat_map(item => List.filled(item.quantity, item))
}

// Returns every tally, of how many items each requirement gets, that the group can reach.
fn Case.tallies(self, group: Int) -> List<List<Int>> {
  requirements = @checklist.requirements
  var tallies = Set<List<Int>>()
  tallies.add(List.filled(requirements.size, 0))
  for item in @units(group) {
    for tally in tallies.keys() {
      for at, requirement in requirements {
        if accepts(requirement, item) { tallies.add(plus_one(tally, at)) }
      }

      // With reuse, an item does the most good by counting everywhere that it's accepted.
      if @checklist.allows_reuse {
        tallies.add(
          List.filled_by(tally.size, at => tally[at] + Int(accepts(requirements[at], item)))
        )
      }
    }
  }

  tallies.keys()
}

fn plus_one(tally: [Int], at: Int) -> List<Int> {
  List.filled_by(tally.size, i => tally[i] + Int(i == at))
}

fn Case.shortfall(self, tallies: [List<Int>], sets: Int) -> Int {
  shortfalls = tallies.map(tally => {
    var missing = 0
    for at, requirement in @checklist.requirements {
      missing += max(sets * requirement.count - tally[at], 0)
    }

    missing
  })

  shortfalls.min() else panic("the empty tally is always there")
}

// Returns the fewest substitutes with which the group can fill this many places.
fn Case.fewest_substitutes(self, group: Int, places: Int) -> Int {
  requirements = @checklist.requirements
  units = @units(group)
  if @checklist.allows_reuse {
    return places - requirements.sum(need => min(need.count, units.count(item => need.test(item))))
  }

  // The fewest for each tally that the items so far can reach.
  var fewest = Map<List<Int>, Int>()
  fewest[List.filled(requirements.size, 0)] = 0
  for item in units {
    for before in fewest.entry_list() {
      for at, requirement in requirements {
        if before.key[at] == requirement.count or not accepts(requirement, item) { continue }
        substitutes = before.value + Int(not requirement.test(item))
        edit least = fewest.get_or_insert(plus_one(before.key, at), substitutes)
        least = min(least, substitutes)
      }
    }
  }

  counts = fewest.entry_list().filter(entry => entry.key.sum() == places).map(entry => entry.value)
  counts.min() else panic("the group can fill that many places")
}

// Returns how many of an item's units a requirement can't have any more.
fn Case.used(self, placements: [Placement], item: Int, requirement: Int) -> Int {
  placements
    .filter(placement => placement.item == item)
    .filter(placement => placement.requirement == requirement or not @checklist.allows_reuse)
    .sum(placement => placement.count)
}

// Expects the placements to keep the rules, and to fill exactly the places that aren't lacking.
pub fn expect_placed(case: Case, group: Int, placements: [Placement], lacks: [Lack]) {
  for placement in placements {
    item = case.items[placement.item]
    expect item.group == group and placement.count > 0 and not case.is_forbidden(item)
    requirement = case.checklist.requirements[placement.requirement]
    expect accepts(requirement, item) and placement.is_substitute == not requirement.test(item)
    expect case.used(placements, placement.item, placement.requirement) <= item.quantity
  }

  for at, requirement in case.checklist.requirements {
    filled =
      placements.filter(placement => placement.requirement == at).sum(placement => placement.count)
    lacking = lacks.filter(lack => lack.requirement == at and lack.name == requirement.name)
    expect filled + lacking.sum(lack => lack.count) == requirement.count
  }
}

// Expects no more substitutes than it takes, and never one in place of a leftover that suits.
fn Case.expect_substitutes_needed(self, group: Int, placements: [Placement], shortfall: Int) {
  var strict = copy self
  for edit requirement in strict.checklist.requirements { requirement.substitutes = [] }
  substitutes = placements.filter(placement => placement.is_substitute)
  expect substitutes.is_empty() == (strict.shortfall(strict.tallies(group), 1) == shortfall)
  expect substitutes.sum(placement => placement.count)
    == @fewest_substitutes(group, placements.sum(placement => placement.count))

  for at, item in @items {
    if item.group != group or @is_forbidden(item) { continue }
    for placement in substitutes {
      suits = @checklist.requirements[placement.requirement].test(item)
      expect not suits or @used(placements, at, placement.requirement) == item.quantity
    }
  }
}

// Expects the right requirements to go short, where several compete for an item.
fn Case.expect_right_lacks(self, miss: NearMiss<Int>) {
  if @checklist.allows_reuse { return }
  for lack in miss.lacks {
    short = @checklist.requirements[lack.requirement]
    for placement in miss.placements {
      item = @items[placement.item]
      expect not (short.test(item) and placement.is_substitute)
      is_on_same_terms = accepts(short, item) and short.test(item) != placement.is_substitute
      expect not (is_on_same_terms and placement.requirement > lack.requirement)
    }
  }
}

pub fn expect_report(case: Case) {
  report = case.report()
  var qualifying = List<Int>(), near_misses = List<(Int, Int)>()
  for group in Set.of(case.items.map(item => item.group)) {
    shortfall = case.shortfall(case.tallies(group), 1)
    if shortfall == 0 and case.forbidden(group).is_empty() {
      qualifying.push(group)
    } else {
      near_misses.push((shortfall, group))
    }
  }

  expect report.qualifying.map(group => group.key) == qualifying
  expect report.near_misses.map(miss => (miss.shortfall, miss.key))
    == near_misses.sorted_by(miss => (miss.0, case.forbidden(miss.1).size))

  for group in report.qualifying {
    expect_placed(case, group.key, group.placements, [])
    case.expect_substitutes_needed(group.key, group.placements, 0)
    expect (group.sets is none)
      == case.checklist.requirements.all(requirement => requirement.count == 0)
    sets = group.sets else continue
    tallies = case.tallies(group.key)
    expect case.shortfall(tallies, sets) == 0 and case.shortfall(tallies, sets + 1) > 0
  }

  for miss in report.near_misses {
    expect_placed(case, miss.key, miss.placements, miss.lacks)
    case.expect_substitutes_needed(miss.key, miss.placements, miss.shortfall)
    case.expect_right_lacks(miss)
    expect miss.forbidden == case.forbidden(miss.key)
    expect miss.lacks.all(lack => lack.count > 0)
    expect miss.lacks.sum(lack => lack.count) == miss.shortfall
  }
}
