// Says what a small case holds, and draws such cases for the models to judge.

import fullset { Checklist, Plan, Report, Requirement, check_groups, plan_groups }
import random

// An item passes the test for each of its tags.
pub data Item { group: Int, tags: List<Int>, quantity: Int }

// Only a plan looks at `named`.
pub data Case { items: List<Item>, checklist: Checklist<Item>, named: List<Int> = [] }

pub const tag_count = 5

pub fn has_tag(item: Item, tag: Int) -> Bool { item.tags.has(tag) }
fn quantity_of(item: Item) -> Int { item.quantity }

pub fn Case.report(self) -> Report<Int> { check_groups(@items, item => item.group, @checklist) }

pub fn Case.plan(self) -> Plan<Int> { plan_groups(@items, item => item.group, @checklist, @named) }

pub fn accepts(requirement: Requirement<Item>, item: Item) -> Bool {
  requirement.test(item) or requirement.substitutes.any(test => test(item))
}

pub fn Case.is_forbidden(self, item: Item) -> Bool { @checklist.forbidden.any(test => test(item)) }

pub fn Case.forbidden(self, group: Int) -> List<Int> {
  List
    .filled_by(@items.size, at => at)
    .filter(
      at => @items[at].group == group and @items[at].quantity > 0 and @is_forbidden(@items[at])
    )
}

pub fn Case.helpers(self) -> List<Int> {
  Set.of(@items.map(item => item.group)).keys().filter(group => {
    @forbidden(group).is_empty() and @items.any(item => {
      item.group == group
        and item.quantity > 0
        and @checklist.requirements.any(line => line.count > 0 and accepts(line, item))
    })
  })
}

pub fn Case.unnamed(self, groups: [Int]) -> List<Int> {
  groups.filter(group => not @named.has(group))
}

pub fn Case.named_helpers(self) -> List<Int> { @helpers().filter(group => @named.has(group)) }

// Makes a few small groups, and a checklist that may allow reuse or forbid something.
pub fn random_case(edit rng: random.Rng) -> Case {
  items = List.filled_by(rng.below(13), _ => Item {
    group: rng.below(3),
    tags: List.filled_by(rng.below(4), _ => rng.below(tag_count)),
    quantity: [0, 1, 1, 1, 2, 3][rng.below(6)],
  })

  requirements = List.filled_by(rng.below(5), at => Requirement<Item> {
    name: "need {at}",
    test: has_tag(_, rng.below(tag_count)),
    count: rng.below(3),
    substitutes: List<fn(Item) -> Bool>
      .filled_by(rng.below(3), _ => has_tag(_, rng.below(tag_count))),
  })

  var checklist = Checklist { requirements, quantity: quantity_of, allows_reuse: rng.below(4) == 0 }
  while rng.below(4) == 0 { checklist.forbidden.push(has_tag(_, rng.below(tag_count))) }

  Case { items, checklist }
}

// Makes one group, and a checklist whose lines each ask for a size and take a larger one instead.
// One line's substitute is often another's own part, so making room takes long chains.
pub fn random_sizes_case(edit rng: random.Rng) -> Case {
  items = List.filled_by(rng.below(7), _ => Item {
    group: 0,
    tags: [rng.below(tag_count + 1)],
    quantity: [1, 1, 1, 2][rng.below(4)],
  })

  requirements = List.filled_by(6, at => {
    size = rng.below(tag_count)
    Requirement<Item> {
      name: "need {at}",
      test: has_tag(_, size),
      count: 1 + rng.below(2),
      substitutes: [has_tag(_, size + 1 + rng.below(2))],
    }
  })

  Case { items, checklist: Checklist { requirements, quantity: quantity_of } }
}

// Makes one group that has an item for each line, which is often just one of the line's
// substitutes. So it qualifies, though usually in several ways and only after rearranging.
pub fn random_complete_case(edit rng: random.Rng) -> Case {
  lines = List.filled_by(5, _ => List.filled_by(3, _ => rng.below(tag_count + 1)))
  requirements = List.filled_by(lines.size, at => Requirement<Item> {
    name: "need {at}",
    test: has_tag(_, lines[at][0]),
    substitutes: [has_tag(_, lines[at][1]), has_tag(_, lines[at][2])],
  })

  var items = lines.map(tags => Item { group: 0, tags: [tags[rng.below(3)]], quantity: 1 })
  rng.shuffle(edit items)
  Case { items, checklist: Checklist { requirements, quantity: quantity_of } }
}

// Makes a case of many small groups.
pub fn random_plan_case(edit rng: random.Rng, group_count: Int) -> Case {
  var case = match rng.below(3) {
    0 => random_case(edit rng)
    1 => random_sizes_case(edit rng)
    else => random_complete_case(edit rng)
  }

  most_rows = 1 + rng.below(4)
  case.items = List.filled_by(group_count, group => group).flat_map(group => {
    List.filled_by(1 + rng.below(most_rows), _ => Item {
      group,
      tags: List.filled_by(1 + rng.below(4) / 3, _ => rng.below(tag_count + 1)),
      quantity: [0, 1, 1, 1, 1, 2][rng.below(6)],
    })
  })

  rng.shuffle(edit case.items)
  case
}

// Names a few of the groups, in any order, with repeats and with keys that no item has. Larger
// counts leave something to add.
pub fn random_named_case(edit rng: random.Rng, group_count: Int) -> Case {
  var case = random_plan_case(edit rng, group_count)
  case.named =
    List.filled_by(1 + rng.below(min(group_count + 1, 9)), _ => rng.below(group_count + 1))
  for edit line in case.checklist.requirements { line.count *= 1 + rng.below(2) }
  case
}

// Makes an order for a few parts, each of which has a substitute of its own. The first groups are
// named, and mostly have the real parts, while the others often have substitutes.
pub fn random_order_case(edit rng: random.Rng, named_count: Int, other_count: Int) -> Case {
  part_count = 2 + rng.below(3)
  most_places = [3, 6, 12][rng.below(3)]
  requirements = List.filled_by(part_count, part => Requirement<Item> {
    name: "need {part}",
    test: has_tag(_, part),
    count: 1 + rng.below(most_places),
    substitutes: [has_tag(_, part_count + part)],
  })

  var items = List.filled_by(named_count + other_count, group => group).flat_map(group => {
    is_named = group < named_count
    List.filled_by(1 + rng.below(if is_named { 2 } else { 4 }), _ => {
      is_substitute = rng.below(if is_named { 8 } else { 2 }) == 0
      Item {
        group,
        tags: [rng.below(part_count) + if is_substitute { part_count } else { 0 }],
        quantity: 1 + rng.below(4),
      }
    })
  })

  rng.shuffle(edit items)
  checklist = Checklist { requirements, quantity: quantity_of, allows_reuse: rng.below(8) == 0 }
  Case { items, checklist, named: List.filled_by(named_count, group => group) }
}
