# fullset

Finds the groups that have everything: the suppliers that stock every part, or the crews that hold
every needed skill. You pass a flat list, a grouping key and a checklist. You get the groups that
qualify, how many complete sets each could supply, and the others ranked by how little they lack.

An item fills only one place. If it could fill several, items are rearranged until as many places
as possible are filled, so their order never decides whether a group qualifies.

## Using it

Add the package with `stet add PATH/TO/THIS/FOLDER local/fullset`.

```stet
import local/fullset { Checklist, Requirement, check_groups }

data Person { crew: Text, skills: List<Text> }

fn has_skill(person: Person, skill: Str) -> Bool { person.skills.any(own => own == skill) }

fn main() {
  people = [
    Person { crew: "red", skills: ["weld", "drive"] },
    Person { crew: "red", skills: ["weld"] },
    Person { crew: "red", skills: ["weld"] },
    Person { crew: "blue", skills: ["weld", "drive"] },
    Person { crew: "blue", skills: ["weld"] },
  ]

  checklist = Checklist<Person> {
    requirements: [
      Requirement { name: "welder", test: has_skill(_, "weld"), count: 2 },
      Requirement { name: "driver", test: has_skill(_, "drive") },
    ],
  }

  report = check_groups(people, person => person.crew, checklist)
  for group in report.qualifying { Console.print("{group.key} qualifies") }
  for miss in report.near_misses {
    for lack in miss.lacks { Console.print("{miss.key} lacks {lack.count} {lack.name}") }
  }
}
```

This prints `red qualifies` and `blue lacks 1 driver`. A test is a named function, with `_` where
the item goes. [demo/main.stet](demo/main.stet) adds stock levels, substitutes and a forbidden extra.

| You set | Default | What it means |
|-|-|-|
| `Requirement.count` | 1 | How many places the requirement has. |
| `Requirement.substitutes` | none | Tests for items that will do instead. A group uses substitutes only if they let it fill more places, and then as few as it can. |
| `Checklist.forbidden` | none | Tests for items that keep their group from qualifying. Such an item fills no place. |
| `Checklist.allows_reuse` | false | An item may count toward several requirements, though only once toward each. |
| `Checklist.quantity` | 1 for each item | How many identical units an item stands for, as a row of stock does. |

| You get | What it holds |
|-|-|
| `report.qualifying` | The groups that have everything, in the order in which their keys first appear. |
| `report.near_misses` | All the others: smallest shortfall first, then fewest forbidden items, whatever their quantities, then in that same order. |
| `group.sets` | How many complete sets the group could supply at once, or none if a set has no places. With reuse, see the limit below. |
| `miss.shortfall` | The fewest places that must stay unfilled. It's 0 if forbidden items are the only fault. |
| `miss.lacks` | Those places, by requirement. The rule below says which go short, and the order of the items never changes that. |
| `miss.forbidden` | The indexes of the forbidden items in your list. |
| `placements` | Which items fill which requirement, by their indexes, for one set or as much of one as there is. |

If requirements compete for an item, one that would only take it as a substitute goes short, or else
the later one. So without reuse, when a requirement goes short:
- No item that passes its own test is placed as another requirement's substitute.
- No item that it accepts is placed with a later requirement on the same terms: both by their own
  tests, or both as a substitute.

**A limit:** with reuse, sets are counted for each requirement by itself, so one item may serve in
two sets. Three people who each hold a different two of three needed skills count as two sets,
though they can't form two separate crews.

`check_groups` fails with an `InputError` if a count or a quantity is negative, or if the counts or
a group's quantities add up to more than an Int can hold. That total leaves out forbidden items, and
with reuse, it counts a unit once for each requirement that accepts it.

Each item is tried against each requirement. On one core, a million items and 20 requirements take
under a second and about 300 MB, in one group that needs much rearranging. Items that pass the same
tests are rearranged together, so if few are alike, it can take five seconds and 700 MB. Large
quantities cost little extra. With reuse, allow about 130 bytes for each item and each requirement
that accepts it, which is 2.6 GB if all 20 accept all the items.

## What's proved, checked and tested

The claims are on `check_groups` and `order_changes_no_lack`, in [fullset.stet](fullset.stet). They
speak of your items, your checklist and the report, in words that
[fullset_rules.stet](fullset_rules.stet) defines.

**Checked on every call.** The search for an assignment isn't proved. Each of its answers goes
through a check, and the call panics if that fails. It's proved that any report which you do get has
these properties, with or without reuse:
- `placements` only uses the group's own items, and none that's forbidden. Each goes to a
  requirement that accepts it, and is marked as a substitute exactly if it fails that requirement's
  own test.
- No unit fills two places, or with reuse, two places of one requirement. No place is filled twice.
- A group qualifies exactly when its items can fill every place and it holds nothing forbidden. Its
  placements then fill every place.
- A near miss's placements leave just `shortfall` places unfilled, and no others could leave fewer.
  `lacks` lists exactly those places, under the right names.
- Without reuse, the requirements that go short keep both parts of the rule above.
- A qualifying group can supply `sets` sets, and not one more. With reuse, that's counted as the
  limit above says.
- If the same items come in another order, each near miss is still one, and has the same `lacks`.

**Proved,** for calls that don't panic:
- Each item's key is in the report exactly once, and no other key is. Each group is judged on all
  the items that have its key, and on no others.
- `miss.forbidden` lists exactly the group's forbidden items that are in stock.
- Near misses are ranked by shortfall, and then by their number of forbidden items.
- A call fails exactly on the bad inputs above, and the error names a fault that the input has.

**Where the proofs stop.** They say nothing of a call that panics or never ends. Generic code is
only proved for the item types, keys and tests that this package gives it. So
[proved.stet](proved.stet) gives it an item with any Int as its key, any quantity and any answers to
the tests. To have the claims proved for your own types, put a claim on your function that calls
`check_groups`. Your tests then have to be proved not to panic.

**Only tested:**
- The search always ends, and passes the checks. That's tried on every way that three requirements
  can treat three items, on some 100,000 drawn ones with up to 1,000 requirements, and on large
  inputs with known answers.
- A group's placements use the fewest substitutes, groups that tie come in the order in which their
  keys first appear, and no placement has a count of 0. Those are compared with a model that tries
  every assignment, as are the properties above.
- Rearranging doesn't dwarf the time that it takes to try the items.
- An item counts as one unit if you give no `quantity`.
- The wording of the errors.

The times and memory above were measured by hand.
