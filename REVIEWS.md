# Reviews

## 2027-01-08, at 6f99c11

I found one bug, which is about speed, and no wrong answer or panic.

### What I tried
All of it went through a program that imports the package, built with `stet build`.
- 82,500 drawn inputs, against a model that shares no code with the package: a min-cost flow, and
  every choice of groups as far as the limit goes. They had up to 45 groups, up to 8 names,
  substitutes, reuse, forbidden items and quantities up to 2^51. Each report's verdicts, order and
  substitutes matched. So did each plan's added groups, shortfall, substitutes, sets and "sure".
- README.md's examples, empty lists, counts of 0, odd keys, and totals at and past the largest Int.
- Some 120 large plans of up to a million rows, with uneven counts, identical suppliers, chains of
  substitutes, and the same rows in other orders or with no names.
- A caller's own claims, about its own item type with Text keys. They were proved, as README.md says.

### Bug: with named groups, sellers in rising order of stock take minutes
The input has 404,000 rows, and no row is accepted by more than six requirements.
- There are 300 requirements, for parts 0 to 299. Part p takes part (p + 1) % 300 as a substitute.
  Part 0 has a count of 300,000, and the others 50,000. One more requirement is for 1 rare part.
- 200 suppliers, all named, have 2,000 rows each. A row fits three drawn parts, and has a drawn
  stock of 1 to 100. With `rng = random.new(1)`, row `at` is:

      Row {
        supplier: at / 2000,
        parts: List.filled_by(3, _ => rng.below(300)),
        stock: 1 + rng.below(100),
      }

- Then come 2,000 unnamed sellers. Seller n, from 1 to 2,000, has two rows: 1 rare part, and n of
  part 0.

| The sellers' order | Time for `plan_groups` |
|-|-|
| n rising | **403 s** |
| n falling | 7.5 s |
| shuffled | 9.2 s |
| n rising, with no names | 5.3 s |

With the names, each order adds seller 2,000, and has 153 groups and 187,364 substitutes. With just
300 sellers, so 500 groups in all, rising takes 62 s and falling takes 8 s.

**The right answer** is that plan in seconds, as the other orders give. A list that's sorted by
stock is ordinary, the ticket says that speed stays as it is, and README.md gives one to ten seconds.
This isn't the slow kind that the owner accepted, where a hundred or so requirements accept each row.

### For the owner to decide
README.md or NOTES.md allows each of these, and I saw each happen. The first two are close to the
ticket's own complaint, of being sent to a stranger for parts that a named supplier stocks.
1. **A stranger's substitutes can replace a named supplier's real parts.** This is the open question
   in NOTES.md. I need 4 bolts, for which screws will do, and a board. Home, which I name, has 4
   bolts. Acme has 4 screws and a board, and Birch has a board. The plan is Acme with its screws.
   Home and Birch would also add just one supplier, with no substitute, and that's the plan if
   Birch's row comes before Acme's. It isn't rare. Of 28,197 drawn plans that added to named groups
   within the limit, at least 1,471 (5%) could have had fewer substitutes, with as many added groups
   and no needless one.
2. **A named supplier that's in the plan isn't drawn on first.** I need 4 bolts, a board and a motor.
   Acme has 4 bolts and a board. Home, which I name, has 4 bolts and a motor. The plan orders the
   bolts from Acme, whose rows come first. That costs no further delivery, but the ticket says to
   turn to the named ones first.
3. **Naming a 13th group can bring in substitutes, in a plan that's still "sure".** I need 4 bolts,
   for which screws will do, and one each of a, b, c and d. Big has 4 screws and all four letters.
   Four shops each have a bolt and a different letter. Seven more have one screw each. If I name all
   12, the plan is the four shops, with no substitute. With one more named shop that has a screw,
   it's Big, with 4 substitutes.
4. **With reuse, `sets` can be more than could work at once.** Three people who each hold a different
   two of three skills count as two crews, in a report and in a plan. They can only form one.
5. **A plan at README.md's sizes can pass a minute without being the slow kind.** I drew 500
   suppliers like the 200 above, and very uneven counts that need all of them. That took 75 s with
   460 named, and 25 s with none. README.md warns that naming can add seconds, but not so many.
