# Notes

## Open questions about the spec
None.

## Rules that must always hold
### Reports and plans
1. Nothing of mine is promised twice. An item only fills a place whose requirement accepts it, and
   it fills just one. If I allow reuse, it may count toward several requirements, but only once
   toward each. One person can then be both the welder and the driver, but can't be two welders.
2. A group qualifies exactly when its items could meet my requirements, whatever order they're in,
   and it holds nothing that I forbade.
3. A forbidden item fills no place, even if a requirement would accept it. One is enough to keep its
   group from qualifying, and out of every plan, even if I name that group.
4. I'm never told to get more than I need: a shortfall is the fewest places that must stay unfilled.
5. I'm never told to get the wrong thing. Without reuse, a requirement that goes short loses no item
   that passes its own test to another's substitute, and no item to a later requirement that takes
   it on the same terms.
6. What a group or a plan lacks never depends on the order of my items.
7. A group can supply as many complete sets as I'm told, and not one more. With reuse, they're
   counted for each requirement by itself, so one item may serve in two sets.
8. Every group is reported exactly once, and no near miss comes after one that lacks more.
9. A requirement has a count, and an item may stand for several identical units, as a row of stock
   does. Each unit counts as an item, except that near misses with the same shortfall are ranked by
   their forbidden rows, since each row is one thing to deal with.

### Plans
A group *can help* if it holds nothing forbidden, and has an item in stock that some requirement
with places accepts. An *added* group is one that I didn't name. A list is *modest* if at most 200
groups can help, and at most 10,000 of their rows are in stock and accepted by a requirement with
places.

10. A plan's placements, shortfall, lacks and sets keep the rules above, as if its groups were one.
11. A plan is always *enough*, whichever groups I name. It leaves no more places unfilled than all
    the groups that can help would leave together.
12. No group in a plan is needless, even one that I name: without any one of them, the rest would
    fill fewer places. Saving substitutes never changes that, or costs me a further added group.
13. A plan is never wrongly sure that no fewer added groups would do.
14. If a plan can get all that it needs from the groups that I name, it adds no other.
15. If I name no group, I get the same plan as if I'd given no list. The order of my list doesn't
    matter, and a key that no item has is ignored.
16. If the list is modest, at most four named groups can help, and the added ones are within
    README.md's limit on the best plan, then no other choice that's enough, has no needless group
    and adds as few would order fewer substitutes.
17. Past that limit, if the list is modest and the plan adds at most 12 groups, no swap saves me a
    substitute. A swap replaces one added group by one unnamed group from outside the plan, and
    counts only if the result is enough and has no needless group.

## Other rules that a user would notice
- An item whose quantity is 0 makes its group appear, but fills nothing and is never forbidden.
- A requirement with a count of 0 is always met. It doesn't forbid anything.
- Which of several equally good items is placed depends on their order. The earlier one is only sure
  to go first if the same requirements accept both, on the same terms.
- Requirements may share a name. A lack or a placement tells them apart by index.
- There's no quantity that means "unlimited". Too large a total is refused, even if no requirement
  accepts the row that makes it so.
- If a swap lets the named groups do without an added one, that one is left out, even if the plan
  then orders more substitutes.
