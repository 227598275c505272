# fullset

Finds the groups that have everything: the suppliers that stock every part, or the crews that hold
every needed skill. You pass a flat list, a grouping key and a checklist. You get the groups that
qualify, how many complete sets each could supply, and the others ranked by how little they lack.

An item fills only one place. If it could fill several, items are rearranged until as many places
as possible are filled, so their order never decides whether a group qualifies.

## Using it

Add the package with `stet add PATH/TO/THIS/FOLDER local/fullset`.

```stet
import local/fullset { Checklist, Requirement, check_groups }

data Person { crew: Text, skills: List<Text> }

fn has_skill(person: Person, skill: Str) -> Bool { person.skills.any(own => own == skill) }

fn main() {
  people = [
    Person { crew: "red", skills: ["weld", "drive"] },
    Person { crew: "red", skills: ["weld"] },
    Person { crew: "red", skills: ["weld"] },
    Person { crew: "blue", skills: ["weld", "drive"] },
    Person { crew: "blue", skills: ["weld"] },
  ]

  checklist = Checklist<Person> {
    requirements: [
      Requirement { name: "welder", test: has_skill(_, "weld"), count: 2 },
      Requirement { name: "driver", test: has_skill(_, "drive") },
    ],
  }

  report = check_groups(people, person => person.crew, checklist)
  for group in report.qualifying { Console.print("{group.key} qualifies") }
  for miss in report.near_misses {
    for lack in miss.lacks { Console.print("{miss.key} lacks {lack.count} {lack.name}") }
  }
}
```

This prints `red qualifies` and `blue lacks 1 driver`. A test is a named function, with `_` where
the item goes. [demo/main.stet](demo/main.stet) adds stock levels, substitutes and a forbidden extra.

| You set | Default | What it means |
|-|-|-|
| `Requirement.count` | 1 | How many places the requirement has. |
| `Requirement.substitutes` | none | Tests for items that will do instead. A group uses substitutes only if they let it fill more places. |
| `Checklist.forbidden` | none | Tests for items that keep their group from qualifying. Such an item fills no place. |
| `Checklist.allows_reuse` | false | An item may count toward several requirements, though only once toward each. |
| `Checklist.quantity` | 1 for each item | How many identical units an item stands for, as a row of stock does. |

| You get | What it holds |
|-|-|
| `report.qualifying` | The groups that have everything, in the order in which their keys first appear. |
| `report.near_misses` | All the others: smallest shortfall first, then fewest forbidden items, then in that same order. |
| `group.sets` | How many complete sets the group could supply at once, or none if a set has no places. With reuse, see the limit below. |
| `miss.shortfall` | The fewest places that must stay unfilled. It's 0 if forbidden items are the only fault. |
| `miss.lacks` | Those places, by requirement. The rule below says which go short, and the order of the items never changes that. |
| `miss.forbidden` | The indexes of the forbidden items in your list. |
| `placements` | Which items fill which requirement, by their indexes, for one set or as much of one as there is. |

If requirements compete for an item, one that would only take it as a substitute goes short, or else
the later one. So without reuse, when a requirement goes short:
- No item that passes its own test is placed as another requirement's substitute.
- No item that it accepts is placed with a later requirement on the same terms: both by their own
  tests, or both as a substitute.

**A limit:** with reuse, sets are counted for each requirement by itself, so one item may serve in
two sets. Three people who each hold a different two of three needed skills count as two sets,
though they can't form two separate crews.

`check_groups` fails with an `InputError` if a count or a quantity is negative, or if the counts or
a group's quantities add up to more than an Int can hold.

Each item is tried against each requirement. On one core, a million items and 20 requirements take
about a second and 350 MB, in one group that needs much rearranging. Large quantities cost nothing extra.
A near miss of that size can take about five seconds if it has long chains of substitutes, in which
each requirement takes the next one's own items.

## What's proved, checked and tested

**Checked on every call.** The search for an assignment isn't proved. Each of its answers goes
through a check, and the call panics if that fails. It's proved that an answer which passes has
these properties:
- No item fills two places without reuse, or a place whose requirement doesn't accept it.
- A group qualifies exactly when a valid assignment fills every place and it holds nothing forbidden.
- Some assignment leaves just the reported shortfall, and none leaves less.
- In the assignment chosen for a near miss, the requirements that go short keep both parts of the
  rule above.
- The group can supply the reported number of sets, and not one more.

Those are about the table that the search is given, which says how many units each item has,
which requirements accept it, and which of those only take it as a substitute.

**Proved,** for calls that return a report:
- Without reuse, that table has each of a group's usable items once, with its quantity, and agrees
  with the requirements' tests. With or without reuse, exactly the forbidden items in stock count
  against the group. Both rely on a small helper that tries a list of tests, which is only tested.
- Each item's key is in the report exactly once.
- No near miss comes after one with a larger shortfall.

The proofs of generic code cover the item types, keys and tests that this package's own programs use.

**Only tested,** against a model that tries every assignment, and on large inputs with known answers:
- The search always ends, and passes the check.
- Each item goes to its own group, and each group's verdict reaches the report unchanged.
- The table is right when reuse is allowed.
- `placements` and `lacks` describe the checked assignment, and the order of the items doesn't
  change `lacks`.
- Substitutes are used only when they help, ties are ranked as above, and just the bad inputs above
  are refused.
