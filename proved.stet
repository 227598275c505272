// Generic code is only proved for the types and functions that a program gives it. So this gives it
// an item that carries its own key, its quantity and the tests that it passes, and can stand in for
// any caller's.

import ./fullset {
  Checklist, InputError, Plan, Report, check_groups, order_changes_no_lack, plan_groups,
  plans_lack_the_same,
}

pub data Item { key: Int, quantity: Int, passes: List<Int> }

fn key_of(item: Item) -> Int { item.key }
fn passes(item: Item, test: Int) -> Bool { item.passes.has(test) }
fn quantity_of(item: Item) -> Int { item.quantity }

// A proof covers each function that the program stores, as these do.
pub fn numbered_test(number: Int) -> fn(Item) -> Bool { passes(_, number) }
pub fn own_quantity() -> fn(Item) -> Int { quantity_of }

pub fn check_items(items: [Item], checklist: Checklist<Item>) -> Report<Int> fails InputError {
  check_groups(items, key_of, checklist)
}

pub fn plan_items(items: [Item], checklist: Checklist<Item>, named: [Int]) -> Plan<Int>
    fails InputError {
  plan_groups(items, key_of, checklist, named)
}

pub proof fn order_is_ignored(items: [Item], shuffled: [Item], checklist: Checklist<Item>) {
  require is_permutation(items, shuffled)
  claim if check_groups(items, key_of, checklist) returns report
      and check_groups(shuffled, key_of, checklist) returns again {
    every miss in report.near_misses {
      every other in again.near_misses { other.key != miss.key or other.lacks == miss.lacks }
    }
  }

  order_changes_no_lack(items, shuffled, key_of, checklist)
}

pub proof fn order_and_names_change_no_lack(
  items: [Item],
  shuffled: [Item],
  checklist: Checklist<Item>,
  named: [Int],
  other_named: [Int],
) {
  require is_permutation(items, shuffled)
  claim if plan_groups(items, key_of, checklist, named) returns plan
      and plan_groups(shuffled, key_of, checklist, other_named) returns again {
    again.lacks == plan.lacks
  }

  plans_lack_the_same(items, shuffled, key_of, checklist, named, other_named)
}
