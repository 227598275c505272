# fullset

Finds the groups that have everything: the suppliers that stock every part, or the crews that hold
every needed skill. You pass a flat list, a grouping key and a checklist. You get the groups that
qualify, how many complete sets each could supply, and the others ranked by how little they lack.
If none has everything, you can ask for a [plan](#plans): a few groups that have it between them. It
can [start from the groups that you name](#starting-from-groups-that-you-name).

An item fills only one place. If it could fill several, items are rearranged until as many places
as possible are filled, so their order never decides whether a group qualifies.

## Using it

Add the package with `stet add PATH/TO/THIS/FOLDER local/fullset`.

```stet
import local/fullset { Checklist, Requirement, check_groups }

data Person { crew: Text, skills: List<Text> }

fn has_skill(person: Person, skill: Str) -> Bool { person.skills.any(own => own == skill) }

fn main() {
  people = [
    Person { crew: "red", skills: ["weld", "drive"] },
    Person { crew: "red", skills: ["weld"] },
    Person { crew: "red", skills: ["weld"] },
    Person { crew: "blue", skills: ["weld", "drive"] },
    Person { crew: "blue", skills: ["weld"] },
  ]

  checklist = Checklist<Person> {
    requirements: [
      Requirement { name: "welder", test: has_skill(_, "weld"), count: 2 },
      Requirement { name: "driver", test: has_skill(_, "drive") },
    ],
  }

  report = check_groups(people, person => person.crew, checklist)
  for group in report.qualifying { Console.print("{group.key} qualifies") }
  for miss in report.near_misses {
    for lack in miss.lacks { Console.print("{miss.key} lacks {lack.count} {lack.name}") }
  }
}
```

This prints `red qualifies` and `blue lacks 1 driver`. A test is a named function, with `_` where
the item goes. [demo/main.stet](demo/main.stet) adds stock levels, substitutes and a forbidden extra.

| You set | Default | What it means |
|-|-|-|
| `Requirement.count` | 1 | How many places the requirement has. |
| `Requirement.substitutes` | none | Tests for items that will do instead. A group uses substitutes only if they let it fill more places, and then as few as it can. |
| `Checklist.forbidden` | none | Tests for items that keep their group from qualifying. Such an item fills no place. |
| `Checklist.allows_reuse` | false | An item may count toward several requirements, though only once toward each. |
| `Checklist.quantity` | 1 for each item | How many identical units an item stands for, as a row of stock does. |

| You get | What it holds |
|-|-|
| `report.qualifying` | The groups that have everything, in the order in which their keys first appear. |
| `report.near_misses` | All the others: smallest shortfall first, then fewest forbidden items, whatever their quantities, then in that same order. |
| `group.sets` | How many complete sets the group could supply at once, or none if a set has no places. With reuse, see the limit below. |
| `miss.shortfall` | The fewest places that must stay unfilled. It's 0 if forbidden items are the only fault. |
| `miss.lacks` | Those places, by requirement. The rule below says which go short, and the order of the items never changes that. |
| `miss.forbidden` | The indexes of the forbidden items in your list. |
| `placements` | Which items fill which requirement, by their indexes, for one set or as much of one as there is. |

If requirements compete for an item, one that would only take it as a substitute goes short, or else
the later one. So without reuse, when a requirement goes short:
- No item that passes its own test is placed as another requirement's substitute.
- No item that it accepts is placed with a later requirement on the same terms: both by their own
  tests, or both as a substitute.

**A limit:** with reuse, sets are counted for each requirement by itself, so one item may serve in
two sets. Three people who each hold a different two of three needed skills count as two sets,
though they can't form two separate crews.

`check_groups` fails with an `InputError` if a count or a quantity is negative, or if the counts or
a group's quantities add up to more than an Int can hold. That total leaves out forbidden items, and
with reuse, it counts a unit once for each requirement that accepts it.

Each item is tried against each requirement. On one core, a million items and 20 requirements take
under a second and about 300 MB, in one group that needs much rearranging. Items that pass the same
tests are rearranged together, so if few are alike, it can take five seconds and 700 MB. Large
quantities cost little extra. With reuse, allow about 130 bytes for each item and each requirement
that accepts it, which is 2.6 GB if all 20 accept all the items.

Many small groups take far more memory than one large one, since each near miss lists all that it
lacks, at about 90 bytes for each requirement. Checking 100,000 sellers of two rows each against 300
requirements took 2.6 GB.

## Plans

`plan_groups` takes the same arguments, and picks a few groups that together fill as much as can be
filled.

```stet
import local/fullset { Checklist, Requirement, plan_groups }

data Row { supplier: Text, part: Text, stock: Int }

fn is_part(row: Row, part: Str) -> Bool { row.part == part }
fn stock(row: Row) -> Int { row.stock }

fn main() {
  rows = [
    Row { supplier: "Acme", part: "motor", stock: 1 },
    Row { supplier: "Acme", part: "bolt", stock: 1 },
    Row { supplier: "Birch", part: "bolt", stock: 3 },
    Row { supplier: "Birch", part: "board", stock: 2 },
    Row { supplier: "Cole", part: "board", stock: 2 },
  ]

  kit = Checklist<Row> {
    requirements: [
      Requirement { name: "motor", test: is_part(_, "motor") },
      Requirement { name: "bolt", test: is_part(_, "bolt"), count: 4 },
      Requirement { name: "board", test: is_part(_, "board"), count: 2 },
    ],
    quantity: stock,
  }

  plan = plan_groups(rows, row => row.supplier, kit)
  for group in plan.groups {
    order = group.placements.map(placement => "{placement.count} x {rows[placement.item].part}")
    Console.print("{group.key}: {order.join(", ")}")
  }

  for lack in plan.lacks { Console.print("still lacking: {lack.count} x {lack.name}") }
}
```

This prints `Acme: 1 x motor, 1 x bolt` and `Birch: 3 x bolt, 2 x board`.

A group *can help* if it holds nothing forbidden, and has an item in stock that some requirement
with places accepts. A plan only uses such groups. Its groups are always *enough*: they fill as many
places as all that can help would. And without any one of them, the rest would fill fewer. The order
of your items never changes what a plan lacks. A list is *modest* if at most 200 groups can help,
and at most 10,000 of their items are in stock and accepted by a requirement with places.

| You get | What it holds |
|-|-|
| `plan.groups` | Each group's `key` and its own `placements` for one set, in the order in which the keys first appear. It's empty if no place can be filled. |
| `plan.shortfall`, `plan.lacks` | The places that stay unfilled. Like the placements and the sets, they follow the rules above, as if the plan's groups were one. |
| `plan.sets` | How many complete sets its groups could supply together, or none if it lacks something or a set has no places. |
| `plan.is_sure` | Whether it's sure that no fewer groups would do, not counting any that you name. |

**A limit:** the *best* plan has the fewest groups, then the fewest substitutes, and then the
earliest groups. You get that plan, marked as sure, if any of these holds:
- One group, or none, is enough.
- Two are enough, and at most 100 can help.
- Three are enough, and at most 40 can help.
- At most 12 can help.

Otherwise you may get another, and `is_sure` only speaks of its number of groups. It has no more of
them than you'd get by repeatedly adding the group that fills the most further places, taking the
earliest on a tie. The same input always gives the same plan.

Such a plan still avoids substitutes, if the list is modest and the plan has at most 12 groups, not
counting any that you name. Then no *swap* would save one. A swap replaces one of those groups by an
unnamed one from outside the plan, and only counts if the result is enough and has no needless
group. Changing several at once might still save some. A larger list or plan gets no swaps, so it
may have substitutes while the real parts are in stock.

`plan_groups` fails wherever `check_groups` does, with the same error. It also fails with
`:too_many_units` if all the groups that can help have too large a total for one group.

With 40 or 500 suppliers of 2,000 rows each and 300 requirements, a plan usually takes one to ten
seconds, and picking 200 of 2,000 small sellers takes a fraction of one. It's slower if nearly every
row passes a different set of tests, and a hundred or so requirements accept each. That can take
half a minute and 2 GB. If such a plan also needs 50 or more of those suppliers and nearly all of
their stock, it takes minutes and up to 3.5 GB, as checking their rows as one group would.

Very uneven counts are slow too. A plan that needed all of 500 suppliers for them has taken 34
seconds, and as much as 80 with 460 of the suppliers named. A part that's rare or out of stock costs
little extra, and so does a list of sellers that's sorted by stock.

### Starting from groups that you name

If some suppliers deliver to you anyway, pass their keys as `named`. The plan turns to them first,
and *adds* as few other groups as it can. In the example above, say that Dale has the whole kit:

```stet
  more_rows = rows[..] + [
    Row { supplier: "Dale", part: "motor", stock: 1 },
    Row { supplier: "Dale", part: "bolt", stock: 4 },
    Row { supplier: "Dale", part: "board", stock: 2 },
  ]

  from_anyone = plan_groups(more_rows, row => row.supplier, kit)
  from_mine = plan_groups(more_rows, row => row.supplier, kit, named: ["Birch", "Acme"])
  Console.print(from_anyone.groups.map(group => group.key).join(" and "))
  Console.print(from_mine.groups.map(group => group.key).join(" and "))
```

This prints `Dale`, and then `Acme and Birch`.

- If the named groups are enough, the plan adds none. Naming never changes what a plan lacks, or
  whether the call fails. The order of your list doesn't matter, and a key that no item has is
  ignored.
- A named group is left out if it can't help, or if the rest would fill as many places without it.
  That's so even if it would have saved substitutes.
- The added groups are the fewest, then those with which the plan orders the fewest substitutes, and
  then the earliest. The limit above counts only the added groups, and only the unnamed groups that
  can help. Past it, the comparison with adding one group at a time starts from the named ones.
- **A further limit:** if the list isn't modest, or more than four named groups can help, the added
  groups are ranked as if every named one stayed in the plan. Once the needless ones are left out,
  the plan may order more substitutes than another choice would.
- If there's a choice of which named groups to keep, the plan keeps those that need the fewest
  substitutes. If more than 12 named groups can help, it may miss that choice.
- The plan's groups are listed and placed as before, whether they're named or not.

At the sizes above, a plan with named groups usually takes one to ten seconds too. Naming can bring
an input within the limit, and trying every choice may then take seconds where it took a fraction of
one. The slow kind of input is still slow: adding the best one of 301 suppliers to 199 named ones
took about a minute and 4 GB.

Saving substitutes on a modest list usually takes under a second. With 10,000 rows, and four named
groups that others can make needless, it can take 5 to 20 seconds, or about a minute if dozens of
requirements accept each row.

## What's proved, checked and tested

The claims are on `check_groups` and `order_changes_no_lack`, in [fullset.stet](fullset.stet), and
on `plan_groups` and `plans_lack_the_same`, in [fullset_plan.stet](fullset_plan.stet). They speak of
your items, your checklist and the answer, in words that [fullset_rules.stet](fullset_rules.stet)
defines.

**Checked on every call.** The search for an assignment isn't proved. Each of its answers goes
through a check, and the call panics if that fails. It's proved that any report which you do get has
these properties, with or without reuse:
- `placements` only uses the group's own items, and none that's forbidden. Each goes to a
  requirement that accepts it, and is marked as a substitute exactly if it fails that requirement's
  own test.
- No unit fills two places, or with reuse, two places of one requirement. No place is filled twice.
- A group qualifies exactly when its items can fill every place and it holds nothing forbidden. Its
  placements then fill every place.
- A near miss's placements leave just `shortfall` places unfilled, and no others could leave fewer.
  `lacks` lists exactly those places, under the right names.
- Without reuse, the requirements that go short keep both parts of the rule above.
- A qualifying group can supply `sets` sets, and not one more. With reuse, that's counted as the
  limit above says.
- If the same items come in another order, each near miss is still one, and has the same `lacks`.

The choice of a plan's groups isn't proved either. Each call checks that they're enough, and panics
if they aren't. That they're few, that named groups come first and that `is_sure` is right are only
tested. It's proved that in any plan which you do get, whichever groups you name:
- Its groups are enough. All that can help couldn't fill more places.
- Its placements, shortfall, lacks and sets are right in the same ways as a report's, as if its
  groups were one. So it promises no unit twice without reuse.
- It has the same `lacks` if the same items come in another order, or if you name other groups or
  none. So naming never leaves more places unfilled.

**Proved,** for calls that don't panic:
- Each item's key is in the report exactly once, and no other key is. Each group is judged on all
  the items that have its key, and on no others.
- `miss.forbidden` lists exactly the group's forbidden items that are in stock.
- Near misses are ranked by shortfall, and then by their number of forbidden items.
- A plan only has groups that can help, and so none that holds something forbidden. Each is listed
  once, with just the placements that use its own items.
- A call fails exactly on the bad inputs above, and the error names a fault that the input has.

**Where the proofs stop.** They say nothing of a call that panics or never ends. Generic code is
only proved for the item types, keys and tests that this package gives it. So
[proved.stet](proved.stet) gives it an item with any Int as its key, any quantity and any answers to
the tests. To have the claims proved for your own types, put a claim on your function that calls
`check_groups` or `plan_groups`. Your tests then have to be proved not to panic.

**Only tested:**
- The search always ends, and passes the checks. That's tried on every way that three requirements
  can treat three items, on some 100,000 drawn ones with up to 1,000 requirements, and on large
  inputs with known answers.
- A group's placements use the fewest substitutes, groups that tie come in the order in which their
  keys first appear, and no placement has a count of 0. Those are compared with a model that tries
  every assignment, as are the properties above.
- A plan has no needless group, and is never wrongly sure. Within the limit it's the best plan, and
  past it, it's no larger than adding one group at a time would make it, and no swap that's promised
  saves a substitute. It lists its groups in order, and uses the fewest substitutes that those
  groups allow. All that is compared with a model that tries every swap, and every choice of groups
  as far as the limit goes.
- A plan adds no more groups than it would if substitutes were as good as the real parts.
- A plan adds no group if the named ones are enough. Which groups it adds, and which named ones it
  keeps, are compared with the same model. With up to four names, it counts the substitutes that are
  really ordered, beside every set of named groups. The order of the names, repeats and unknown keys
  change nothing.
- Of several faults in an input, a plan reports the one that checking does.
- The large plans in test/ each take less than a minute. On some of them, a further part that's rare
  or out of stock, or another order of the sellers, at most triples the time, plus two seconds.
- On drawn groups of 6,000 items, checking takes at most 150 times as long as it does with no places
  to fill.
- An item counts as one unit if you give no `quantity`.
- The wording of the errors.

The times and memory above were measured by hand.
