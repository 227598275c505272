// Defines the words that the claims use. None of this is compiled, or calls the package's code.
//
// The definitions that call a caller's function are opaque, since the prover would otherwise try
// each function that a program stores, at every mention.

part of fullset

spec fn passes<Item>(tests: [fn(Item) -> Bool], at: Int, item: Item) -> Bool {
  opaque

  require 0 <= at < tests.size

  tests[at](item)
}

spec fn passes_one_of<Item>(tests: [fn(Item) -> Bool], item: Item) -> Bool {
  opaque
  any at in 0..tests.size { passes(tests, at, item) }
}

spec fn Requirement.prefers(self, item: Item) -> Bool {
  opaque
  @test(item)
}

spec fn Requirement.accepts(self, item: Item) -> Bool {
  @prefers(item) or passes_one_of(@substitutes, item)
}

spec fn Checklist.forbids(self, item: Item) -> Bool { passes_one_of(@forbidden, item) }

spec fn Checklist.units(self, item: Item) -> Int {
  opaque

  @quantity(item)
}

spec fn Checklist.can_use(self, item: Item) -> Bool { @units(item) > 0 and not @forbids(item) }

// `members` has a group's items, as indexes into `items`.
spec fn are_members<Item>(items: [Item], members: [Int]) -> Bool {
  (every at in members { 0 <= at < items.size }) and is_rising(members)
}

spec fn is_rising(numbers: [Int]) -> Bool {
  every j in 0..numbers.size {
    every i in 0..j { numbers[i] < numbers[j] }
  }
}
