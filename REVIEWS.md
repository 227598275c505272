# Reviews

## 2027-01-08, at 6f99c11

I found one bug, which is about speed, and no wrong answer or panic.

### What I tried
All of it went through a program that imports the package, built with `stet build`.
- 82,500 drawn inputs, against a model that shares no code with the package: a min-cost flow, and
  every choice of groups as far as the limit goes. They had up to 45 groups, up to 8 names,
  substitutes, reuse, forbidden items and quantities up to 2^51. Each report's verdicts, order and
  substitutes matched. So did each plan's added groups, shortfall, substitutes, sets and "sure".
- README.md's examples, empty lists, counts of 0, odd keys, and totals at and past the largest Int.
- Some 120 large plans of up to a million rows, with uneven counts, identical suppliers, chains of
  substitutes, and the same rows in other orders or with no names.
- A caller's own claims, about its own item type with Text keys. They were proved, as README.md says.

### Bug: with named groups, sellers in rising order of stock take minutes
The input has 404,000 rows, and no row is accepted by more than six requirements.
- There are 300 requirements, for parts 0 to 299. Part p takes part (p + 1) % 300 as a substitute.
  Part 0 has a count of 300,000, and the others 50,000. One more requirement is for 1 rare part.
- 200 suppliers, all named, have 2,000 rows each. A row fits three drawn parts, and has a drawn
  stock of 1 to 100. With `rng = random.new(1)`, row `at` is:

      Row {
        supplier: at / 2000,
        parts: List.filled_by(3, _ => rng.below(300)),
        stock: 1 + rng.below(100),
      }

- Then come 2,000 unnamed sellers. Seller n, from 1 to 2,000, has two rows: 1 rare part, and n of
  part 0.

| The sellers' order | Time for `plan_groups` |
|-|-|
| n rising | **403 s** |
| n falling | 7.5 s |
| shuffled | 9.2 s |
| n rising, with no names | 5.3 s |

With the names, each order adds seller 2,000, and has 153 groups and 187,364 substitutes. With just
300 sellers, so 500 groups in all, rising takes 62 s and falling takes 8 s.

**The right answer** is that plan in seconds, as the other orders give. A list that's sorted by
stock is ordinary, the ticket says that speed stays as it is, and README.md gives one to ten seconds.
This isn't the slow kind that the owner accepted, where a hundred or so requirements accept each row.

### For the owner to decide
README.md or NOTES.md allows each of these, and I saw each happen. The first two are close to the
ticket's own complaint, of being sent to a stranger for parts that a named supplier stocks.
1. **A stranger's substitutes can replace a named supplier's real parts.** This is the open question
   in NOTES.md. I need 4 bolts, for which screws will do, and a board. Home, which I name, has 4
   bolts. Acme has 4 screws and a board, and Birch has a board. The plan is Acme with its screws.
   Home and Birch would also add just one supplier, with no substitute, and that's the plan if
   Birch's row comes before Acme's. It isn't rare. Of 28,197 drawn plans that added to named groups
   within the limit, at least 1,471 (5%) could have had fewer substitutes, with as many added groups
   and no needless one.
2. **A named supplier that's in the plan isn't drawn on first.** I need 4 bolts, a board and a motor.
   Acme has 4 bolts and a board. Home, which I name, has 4 bolts and a motor. The plan orders the
   bolts from Acme, whose rows come first. That costs no further delivery, but the ticket says to
   turn to the named ones first.
3. **Naming a 13th group can bring in substitutes, in a plan that's still "sure".** I need 4 bolts,
   for which screws will do, and one each of a, b, c and d. Big has 4 screws and all four letters.
   Four shops each have a bolt and a different letter. Seven more have one screw each. If I name all
   12, the plan is the four shops, with no substitute. With one more named shop that has a screw,
   it's Big, with 4 substitutes.
4. **With reuse, `sets` can be more than could work at once.** Three people who each hold a different
   two of three skills count as two crews, in a report and in a plan. They can only form one.
5. **A plan at README.md's sizes can pass a minute without being the slow kind.** I drew 500
   suppliers like the 200 above, and very uneven counts that need all of them. That took 75 s with
   460 named, and 25 s with none. README.md warns that naming can add seconds, but not so many.

## 2027-01-09, at c882073

I found one more bug about speed, which needs no named groups, and no wrong answer or panic. The
code is the same as in the review above, so its bug is still open.

### What I tried
All of it went through programs that import the package, built with `stet build`.
- 6,000 drawn plans of sizes that the review above left out: 40 to 140 groups, on both sides of each
  limit, or 63 to 141 requirements. Some had up to 30 names. A model that shares no code with the
  package agreed on the shortfall, the substitutes and "sure", that no group was needless, and on
  the best plan for the 4,699 within the limit. None was larger than adding one group at a time.
- Some 290 large plans with no names: specialists, parts in neighboring sizes, many small sellers
  beside large suppliers, and a part that nobody stocks. Only the bug's kind took over a minute.
- Some 90 large reports, with up to a million rows, a million groups or 5,000 requirements, and long
  chains of substitutes. None took five seconds.
- Keys that are records, variants, tuples, lists, optionals or borrowed text, plain Ints as items,
  calls from several tasks at once, and `stet release` of a caller. All of those worked.

### Bug: one part that's out of stock or rare turns a plan of seconds into minutes
No group is named. There are no substitutes and no reuse, each row is one unit, and no row is
accepted by more than three requirements.
- There are 300 requirements, for parts 0 to 299, all with the same count.
- Large suppliers with 2,000 rows each come first, and then small sellers with two rows each. A row
  fits three drawn parts. With `rng = random.new(1)` and `big = suppliers * 2000`, row `at` is:

      Row {
        supplier: if at < big { at / 2000 } else { suppliers + (at - big) / 2 },
        parts: List.filled_by(3, _ => rng.below(300)),
      }

- Then I add one more requirement, for 1 of a part that no row fits.

| Suppliers | Sellers | Count | Rows | `plan_groups` without that requirement | With it |
|-|-|-|-|-|-|
| 100 | 100,000 | 600 | 400,000 | 1.3 s | **293 s** |
| 200 | 20,000 | 1,000 | 440,000 | 1.9 s | **106 s** |
| 500 | 2,000 | 3,000 | 1,004,000 | 11 s | 53 s |

Either way, the plan has the same number of groups (90, 150 and 450), and none is a small seller.
The further requirement just adds a shortfall of 1. For the table's second row:
- With no sellers, and that requirement, it takes 2.1 s.
- If one last seller has that part and nothing else, it takes **133 s**, and the plan lacks nothing.
- If the first supplier has that part, it takes 2.0 s.

**The right answer** is the same plan in seconds, as it comes without that one part. A part that
nobody stocks is ordinary, and it's what `plan.lacks` is for. README.md gives one to ten seconds for
500 suppliers, and test/ has a million rows and 100,000 sellers in separate plans. This isn't the
slow kind that the owner accepted, where a hundred or so requirements accept each row. README.md
also says that plans no larger than those in test/ can take minutes "if you name groups", and these
name none.

### For the owner to decide
README.md rules out neither of these, and I saw both happen.
1. **Past the limit, a plan with no names can be all substitutes, and still "sure".** I need 4
   bolts, for which screws will do. The first four shops have a screw each, and the rest have a bolt
   each. With 12 shops, the plan is four bolts. With a 13th, which has a bolt too, it's four screws.
   The same happens to a plan of two suppliers when a 101st can help. You accepted "not sure" past
   the limit, but these plans are marked as sure, so nothing tells the caller that they aren't best.
2. **A report on many small groups takes far more memory than README.md's figures.** Each near miss
   lists all that it lacks, at about 90 bytes for each requirement. 100,000 sellers with two rows
   each and 300 requirements took 2.6 GB. A million rows and 20 requirements took 240 MB as one
   group, and 2 GB as a million groups. README.md only gives the figure for one group.
