// Connects the caller's items with the table of lots that the solver is given.

part of fullset

// Each lot has its item's quantity, fits exactly the requirements that accept that item, and suits
// exactly those whose own test it passes.
spec fn Checklist.describes(self, group: Group, items: [Item]) -> Bool {
  group.lots.size == group.sources.size and every l, source in group.sources {
    0 <= source < items.size
      and group.lots[l].quantity == @quantity(items[source])
      and every r, requirement in @requirements {
        group.lots[l].fits(r) == requirement.accepts(items[source])
          and group.lots[l].suits.has(r) == requirement.prefers(items[source])
      }
  }
}
