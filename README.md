# fullset

This package finds the groups that have everything, such as the suppliers that stock every part, or
the crews that hold every needed skill. You pass it a flat list of items, a key that groups them and
a checklist of requirements. It answers two questions:

- [`check_groups`](#checking-groups) says which groups qualify, how many complete sets each of them
  could supply, and what each of the others lacks.
- [`plan_groups`](#making-a-plan) picks a few groups that have as much as possible between them.

A requirement has a number of *places*, and an item fills only one place unless you allow reuse. If
an item could fill several, the items are rearranged until as many places as possible are filled. So
their order never decides whether a group qualifies.

Add the package to your project with `stet add PATH/TO/THIS/FOLDER local/fullset`. Each example
below is a whole program.

## Checking groups

```stet
import local/fullset { Checklist, Requirement, check_groups }

data Person { crew: Text, skills: List<Text> }

fn has_skill(person: Person, skill: Str) -> Bool { person.skills.any(own => own == skill) }

fn main() {
  people = [
    Person { crew: "red", skills: ["weld", "drive"] },
    Person { crew: "red", skills: ["weld"] },
    Person { crew: "red", skills: ["weld"] },
    Person { crew: "blue", skills: ["weld", "drive"] },
    Person { crew: "blue", skills: ["weld"] },
  ]

  checklist = Checklist<Person> {
    requirements: [
      Requirement { name: "welder", test: has_skill(_, "weld"), count: 2 },
      Requirement { name: "driver", test: has_skill(_, "drive") },
    ],
  }

  report = check_groups(people, person => person.crew, checklist)
  for group in report.qualifying { Console.print("{group.key} qualifies") }
  for miss in report.near_misses {
    for lack in miss.lacks { Console.print("{miss.key} lacks {lack.count} {lack.name}") }
  }
}
```

This prints `red qualifies` and `blue lacks 1 driver`. Each test is a named function, with `_` where
the item goes. [demo/main.stet](demo/main.stet) adds stock levels, substitutes and a forbidden extra.

| You set | Default | What it means |
|-|-|-|
| `Requirement.count` | 1 | The requirement has this many places. |
| `Requirement.substitutes` | none | An item that passes one of these tests will do instead. A group uses substitutes only if they let it fill more places, and then as few as it can. |
| `Checklist.forbidden` | none | An item that passes one of these tests keeps its group from qualifying, and fills no place. |
| `Checklist.allows_reuse` | false | An item may count toward several requirements, though only once toward each. |
| `Checklist.quantity` | 1 for each item | An item stands for this many identical units, as a row of stock does. |

| You get | What it holds |
|-|-|
| `report.qualifying` | These groups have everything. They're in the order in which their keys first appear. |
| `report.near_misses` | These are all the other groups. The smallest shortfall comes first, and then the fewest forbidden items, whatever their quantities. Groups that still tie are in the order in which their keys first appear. |
| `group.sets` | The group could supply this many complete sets at once. It's none if a set has no places. |
| `miss.shortfall` | This is the fewest places that must stay unfilled. It's 0 if forbidden items are the only fault. |
| `miss.lacks` | This lists those places by requirement. The order of the items never changes it. |
| `miss.forbidden` | These are the indexes of the forbidden items in your list. |
| `group.placements`, `miss.placements` | These say which items fill which requirement, by their indexes, for one set or as much of one as there is. |

With reuse, sets are counted for each requirement by itself, so one item may serve in two sets.
Three people who each hold a different two of three needed skills count as two sets, though they
can't form two separate crews.

### Which requirement goes short

If requirements compete for an item, one that would only take it as a substitute goes short, or else
the later one does. So without reuse, when a requirement goes short:
- No item that passes its own test is placed as another requirement's substitute.
- No item that it accepts is placed with a later requirement on the same terms, which means that
  both take it by their own tests, or both as a substitute.

## Making a plan

`plan_groups` takes the same arguments, and picks a few groups that together fill as many places as
can be filled.

```stet
import local/fullset { Checklist, Requirement, plan_groups }

data Row { supplier: Text, part: Text, stock: Int }

fn is_part(row: Row, part: Str) -> Bool { row.part == part }
fn stock(row: Row) -> Int { row.stock }

fn main() {
  rows = [
    Row { supplier: "Acme", part: "motor", stock: 1 },
    Row { supplier: "Acme", part: "bolt", stock: 1 },
    Row { supplier: "Birch", part: "bolt", stock: 3 },
    Row { supplier: "Birch", part: "board", stock: 2 },
    Row { supplier: "Cole", part: "board", stock: 2 },
  ]

  kit = Checklist<Row> {
    requirements: [
      Requirement { name: "motor", test: is_part(_, "motor") },
      Requirement { name: "bolt", test: is_part(_, "bolt"), count: 4 },
      Requirement { name: "board", test: is_part(_, "board"), count: 2 },
    ],
    quantity: stock,
  }

  plan = plan_groups(rows, row => row.supplier, kit)
  for group in plan.groups {
    order = group.placements.map(placement => "{placement.count} x {rows[placement.item].part}")
    Console.print("{group.key}: {order.join(", ")}")
  }

  for lack in plan.lacks { Console.print("still lacking: {lack.count} x {lack.name}") }
}
```

This prints `Acme: 1 x motor, 1 x bolt` and `Birch: 3 x bolt, 2 x board`.

A plan only uses groups that *can help*. Such a group holds nothing forbidden, and has an item in
stock that some requirement with places accepts. A plan's groups are always *enough*, which means
that they fill as many places as all the groups that can help would. None of them is *needless*:
without any one, the rest would fill fewer. The same input always gives the same plan, and the order
of your items never changes what a plan lacks.

| You get | What it holds |
|-|-|
| `plan.groups` | Each group has its `key`, and its own `placements` for one set. They're in the order in which their keys first appear, and there are none if no place can be filled. |
| `plan.shortfall`, `plan.lacks` | These are the places that stay unfilled. Like the placements and the sets, they're what checking would give if the plan's groups were one. |
| `plan.sets` | The groups could supply this many complete sets together. It's none if the plan lacks something, or if a set has no places. |
| `plan.is_sure` | This is true if it's sure that no fewer groups would do, not counting any that you name. It says nothing about substitutes. |

### Starting from groups that you name

If some suppliers deliver to you anyway, pass their keys as `named`. The plan turns to them first,
and *adds* as few other groups as it can.

```stet
import local/fullset { Checklist, Requirement, plan_groups }

data Row { supplier: Text, part: Text, stock: Int }

fn is_part(row: Row, part: Str) -> Bool { row.part == part }
fn stock(row: Row) -> Int { row.stock }

fn main() {
  rows = [
    Row { supplier: "Acme", part: "motor", stock: 1 },
    Row { supplier: "Birch", part: "bolt", stock: 4 },
    Row { supplier: "Dale", part: "motor", stock: 1 },
    Row { supplier: "Dale", part: "bolt", stock: 4 },
  ]

  kit = Checklist<Row> {
    requirements: [
      Requirement { name: "motor", test: is_part(_, "motor") },
      Requirement { name: "bolt", test: is_part(_, "bolt"), count: 4 },
    ],
    quantity: stock,
  }

  from_anyone = plan_groups(rows, row => row.supplier, kit)
  from_mine = plan_groups(rows, row => row.supplier, kit, named: ["Birch", "Acme"])
  Console.print(from_anyone.groups.map(group => group.key).join(" and "))
  Console.print(from_mine.groups.map(group => group.key).join(" and "))
}
```

This prints `Dale`, and then `Acme and Birch`.

- If the named groups are enough, the plan adds none. Naming never changes what a plan lacks, or
  whether the call fails. The order of your list doesn't matter, and a key that no item has is
  ignored.
- A named group is left out if it can't help, or if the rest would fill as many places without it.
  That's so even if it would have saved substitutes.
- If there's a choice of which named groups to keep, the plan keeps those that need the fewest
  substitutes, even if fewer groups would do.
- The plan's groups are placed as one, so a named group isn't drawn on before an added one. Nor is
  it listed first.

### The limits on a plan

The *best* plan adds the fewest groups, then orders the fewest substitutes, and then adds the
earliest groups. If you name no groups, all of a plan's groups count as added. Finding the best plan
can take too long, so there are four limits. A plan is enough and has no needless group on either
side of each.

Two of them depend on whether your list is *modest*. It is if at most 200 groups can help, and at
most 10,000 of their items are in stock and accepted by a requirement with places.

1. **The best plan.** You get the best plan, marked as sure, if any of these holds:
   - It's enough to add one group, or none.
   - It's enough to add two, and at most 100 unnamed groups can help.
   - It's enough to add three, and at most 40 unnamed groups can help.
   - At most 12 unnamed groups can help.

   Otherwise you may get another plan, which may or may not be marked as sure. It adds no more
   groups than you would by starting from the named ones, and repeatedly adding the group that fills
   the most further places, taking the earliest on a tie.
2. **Swaps.** Past the first limit, no *swap* would save a substitute, so long as the list is modest
   and the plan adds at most 12 groups. A swap replaces one added group by an unnamed one from
   outside the plan, and only counts if the result is enough and has no needless group. Changing
   several groups at once might still save some. A larger list or plan gets no swaps, so it may have
   substitutes while the real parts are in stock.
3. **Counting substitutes beside named groups.** If the list isn't modest, or more than four named
   groups can help, the added groups are ranked as if every named one stayed in the plan. Once the
   needless ones are left out, the plan may order more substitutes than another choice would, even
   within the first limit.
4. **Which named groups are kept.** If more than 12 named groups can help, the plan may miss the
   choice of them that needs the fewest substitutes.

## Bad input

Both calls fail with the same `InputError` if a count or a quantity is negative, or if the counts or
a group's quantities add up to more than an Int can hold. That total leaves out forbidden items, and
with reuse, it counts a unit once for each requirement that accepts it.

`plan_groups` also fails if all the groups that can help have too large a total between them. The
error is `:too_many_units`, just as it is for one group.

## Time and memory

These figures were measured by hand, on one core.

**Checking.** Each item is tried against each requirement. A million items and 20 requirements take
under a second and about 300 MB, in one group that needs much rearranging. Large quantities cost
little extra. Three kinds of input cost more:
- Items that pass the same tests are rearranged together. If few of those million items are alike,
  checking can take five seconds and 700 MB.
- With reuse, allow about 130 bytes for each item and each requirement that accepts it. That's
  2.6 GB if all 20 requirements accept all the million items.
- Many small groups take far more memory than one large one, since each near miss lists all that it
  lacks, at about 90 bytes for each requirement. Checking 100,000 sellers of two rows each against
  300 requirements took 2.6 GB.

**Planning.** With 40 or 500 suppliers of 2,000 rows each and 300 requirements, a plan usually takes
one to ten seconds, whether or not you name groups. Picking 200 of 2,000 small sellers takes a
fraction of a second. A part that's rare or out of stock costs little extra, and so does a list of
sellers that's sorted by stock. Four kinds of input cost more:
- If nearly every row passes a different set of tests, and a hundred or so requirements accept each,
  a plan can take half a minute and 2 GB. If it also needs 50 or more of those suppliers and nearly
  all of their stock, it takes minutes and up to 3.5 GB, as checking their rows as one group would.
  Naming groups doesn't make such a list quick. Adding the best one of 301 suppliers to 199 named
  ones took about a minute and 4 GB.
- Very uneven counts are slow. A plan that needed all of 500 suppliers for them took 22 seconds, and
  26 seconds with 460 of the suppliers named.
- Naming groups can bring a list within the limit on the best plan. Trying every choice may then
  take seconds, where a plan with no names takes a fraction of one.
- Saving substitutes on a modest list usually takes under a second. But with 10,000 rows, and four
  named groups that others can make needless, it can take 5 to 20 seconds, or about a minute if
  dozens of requirements accept each row.

## What's proved, checked and tested

The claims are on `check_groups` and `order_changes_no_lack`, in [fullset.stet](fullset.stet), and
on `plan_groups` and `plans_lack_the_same`, in [fullset_plan.stet](fullset_plan.stet). They speak of
your items, your checklist and the answer, in words that [fullset_rules.stet](fullset_rules.stet)
defines.

**Checked on every call.** The search for an assignment isn't proved. Each of its answers goes
through a check, and the call panics if that fails. It's proved that any report which you do get has
these properties, with or without reuse:
- `placements` only uses the group's own items, and none that's forbidden. Each goes to a
  requirement that accepts it, and is marked as a substitute exactly if it fails that requirement's
  own test.
- No unit fills two places, or with reuse, two places of one requirement. No place is filled twice.
- A group qualifies exactly when its items can fill every place and it holds nothing forbidden. Its
  placements then fill every place.
- A near miss's placements leave just `shortfall` places unfilled, and no others could leave fewer.
  `lacks` lists exactly those places, under the right names.
- Without reuse, the requirements that go short keep both parts of the [rule on which requirement
  goes short](#which-requirement-goes-short).
- A qualifying group can supply `sets` sets, and not one more. With reuse, they're counted for each
  requirement by itself.
- If the same items come in another order, each near miss is still one, and has the same `lacks`.

The choice of a plan's groups isn't proved either. Each call checks that they're enough, and panics
if they aren't. That they're few, that named groups come first and that `is_sure` is right are only
tested. It's proved that in any plan which you do get, whichever groups you name:
- Its groups are enough. All that can help couldn't fill more places.
- Its placements, shortfall, lacks and sets are right in the same ways as a report's, as if its
  groups were one. So it promises no unit twice without reuse.
- It has the same `lacks` if the same items come in another order, or if you name other groups or
  none. So naming never leaves more places unfilled.

**Proved.** These hold for every call that doesn't panic:
- Each item's key is in the report exactly once, and no other key is. Each group is judged on all
  the items that have its key, and on no others.
- `miss.forbidden` lists exactly the group's forbidden items that are in stock.
- Near misses are ranked by shortfall, and then by their number of forbidden items.
- A plan only has groups that can help, and so none that holds something forbidden. Each is listed
  once, with just the placements that use its own items.
- A call fails exactly on the [bad inputs](#bad-input) above, and the error names a fault that the
  input has.

**Where the proofs stop.** They say nothing of a call that panics or never ends. Generic code is
only proved for the item types, keys and tests that this package gives it. So
[proved.stet](proved.stet) gives it an item with any Int as its key, any quantity and any answers to
the tests. To have the claims proved for your own types, put a claim on your function that calls
`check_groups` or `plan_groups`. Your tests then have to be proved not to panic.

**Only tested.** These are tried on many inputs, and aren't proved:
- The search always ends, and passes the checks. That's tried on every way that three requirements
  can treat three items, on some 100,000 drawn ones with up to 1,000 requirements, and on large
  inputs with known answers.
- A group's placements use the fewest substitutes, groups that tie come in the order in which their
  keys first appear, and no placement has a count of 0. Those are compared with a model that tries
  every assignment, as are the properties above.
- A plan has no needless group, and is never wrongly sure. Within the limit on the best plan, it's
  that plan. Past that limit, it's no larger than adding one group at a time would make it, and no
  swap that's promised saves a substitute. It lists its groups in order, and uses the fewest
  substitutes that those groups allow. All that is compared with a model that tries every swap, and
  every choice of groups as far as the limit goes.
- A plan adds no more groups than it would if substitutes were as good as the real parts.
- A plan adds no group if the named ones are enough. Which groups it adds, and which named ones it
  keeps, are compared with the same model. With up to four names, it counts the substitutes that are
  really ordered, beside every set of named groups. The order of the names, repeats and unknown keys
  change nothing.
- Of several faults in an input, a plan reports the one that checking does.
- The large plans in test/ each take less than a minute. On some of them, a further part that's rare
  or out of stock, or another order of the sellers, at most triples the time, plus two seconds.
- On drawn groups of 6,000 items, checking takes at most 150 times as long as it does with no places
  to fill.
- An item counts as one unit if you give no `quantity`.
- Each error prints the right message.
