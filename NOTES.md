# Notes

## Open questions about the spec
None.

## Rules that must always hold
1. Nothing of mine is promised twice: no item fills two places unless I allow reuse, and it only
   fills a place whose requirement accepts it.
2. A group that could meet my requirements is never turned away, whatever order its items are in.
3. A group that qualifies really has everything, and holds nothing that I forbade.
4. I'm never told to get more than I need: a shortfall is the fewest places that must stay unfilled.
5. A group can supply as many complete sets as I'm told, and not one more. With reuse, they're
   counted for each requirement by itself, so one item may serve in two sets.
6. Every group is reported exactly once, and no near miss comes after one that lacks more.
7. I'm never told to get the wrong thing. Without reuse, a requirement that goes short loses no item
   that passes its own test to another's substitute, and no item to a later requirement that takes
   it on the same terms.
8. What a group lacks never depends on the order of its items.
9. One forbidden item keeps its group from qualifying, even if a requirement would accept it, and it
   fills no place.
10. With reuse, an item may count toward several requirements, but only once toward each. One person
    can be both the welder and the driver, but can't be two welders.
11. A requirement has a count, and an item may stand for several identical units, as a row of stock
    does. Each unit counts as an item, except that near misses with the same shortfall are ranked by
    their forbidden rows, since each row is one thing to deal with.
12. No group in a plan is needless, even one that I name: without any one of them, the rest would
    fill fewer places.
13. A plan never leaves more places unfilled than all the groups that can help would leave together.
    A group can help if it holds nothing forbidden, and has an item in stock that some requirement
    with places accepts.
14. A plan promises nothing twice unless I allow reuse, and takes nothing from a group that holds
    something forbidden, even one that I name.
15. A plan's placements, shortfall, lacks and sets keep the rules above, as if its groups were one.
16. A plan is never wrongly sure that no fewer added groups would do. An added group is one that I
    didn't name.
17. What a plan lacks never depends on the order of my rows.
18. If a plan can get all that it needs from the groups that I name, it adds no other.
19. Naming groups never leaves more places unfilled than naming none.
20. If I name no group, I get the same plan as if I'd given no list. The order of my list doesn't
    matter, and a key that no item has is ignored.
21. If the list is modest, at most four named groups can help, and the added ones are within the
    limit on the best plan, then no other choice that's enough, has no needless group and adds as
    few would order fewer substitutes. A list is modest if at most 200 groups can help, with at most
    10,000 rows between them that some requirement accepts.
22. Past that limit, if the list is modest and the plan adds at most 12 groups, no swap saves me a
    substitute. A swap replaces one added group by one unnamed group from outside the plan, and
    counts only if the result is enough and has no needless group.
23. Saving substitutes never costs me a further added group, or puts a needless one in my plan.

## Other rules that a user would notice
- A group exists only if some item has its key, so an empty list gives an empty report.
- An item whose quantity is 0 makes its group appear, but fills nothing and is never forbidden.
- A requirement with a count of 0 is always met. It doesn't forbid anything.
- Where several answers keep rule 7, any of them will do.
- Which of several equally good items is placed depends on their order. The earlier one is only sure
  to go first if the same requirements accept both, on the same terms.
- Requirements may share a name. A lack or a placement tells them apart by index.
- No quantity means "unlimited". Too large a total is refused, even if no requirement accepts the
  row that makes it so.
- The memory that reuse takes, and that a report on many small groups takes, is acceptable.
  README.md gives both.
- Of the named groups, a plan aims for the fewest substitutes, and not for the fewest groups.
- If a swap lets the named groups do without an added one, that one is left out, even if the plan
  then orders more substitutes.
- A named group isn't drawn on before an added one in the same plan, since they're placed as one.
- A row that's out of stock, or that only a requirement with a count of 0 accepts, doesn't count
  toward the 10,000 of a modest list.
- The slow kind of plan that README.md describes is acceptable, as is its time for very uneven
  counts, and so is "not sure" past its limit.
- Too large a total for a plan has the same error, in the same words, as for one group.
