data Person { crew: Text, skills: List<Text> }

fn person(crew: Str, skills: Str) -> Person {
  Person { crew, skills: skills.words().map(word => "{word}") }
}

fn has_skill(member: Person, skill: Str) -> Bool { member.skills.any(own => own == skill) }

fn skilled(skill: Str, count: Int = 1) -> Requirement<Person> {
  Requirement { name: skill, test: has_skill(_, skill), count }
}

fn check_crews(people: [Person], checklist: Checklist<Person>) -> Report<Text> {
  check_groups(people, member => member.crew, checklist)
}

fn weld_and_drive() -> Checklist<Person> {
  Checklist { requirements: [skilled("weld"), skilled("drive")] }
}

test "the only driver drives, even if they come first and can weld" {
  report = check_crews(
    [person("a", "weld drive"), person("b", "cook"), person("a", "weld")],
    weld_and_drive(),
  )
  expect report.qualifying.map(group => group.key) == ["a"]
  expect report.qualifying[0].placements == [
    Placement { item: 0, requirement: 1, count: 1 },
    Placement { item: 2, requirement: 0, count: 1 },
  ]
}

test "one person can't fill two places" {
  report = check_crews([person("a", "weld drive")], weld_and_drive())
  expect report.qualifying.is_empty() and report.near_misses[0].shortfall == 1
  expect report.near_misses[0].lacks == [Lack { requirement: 1, name: "drive", count: 1 }]
}

test "near misses are ranked by their shortfalls, and ties keep their order" {
  people = [
    person("d", "cook"),
    person("c", "weld"),
    person("b", "weld"),
    person("a", "drive"),
    person("b", "weld"),
  ]
  report = check_crews(people, Checklist { requirements: [skilled("weld", 2), skilled("drive")] })
  expect report.near_misses.map(miss => "{miss.key}{miss.shortfall}") == ["b1", "c2", "a2", "d3"]
}

test "no items make no groups" {
  expect check_crews([], weld_and_drive()) == Report { qualifying: [], near_misses: [] }
}

test "counts that make no sense are refused, even with no items" {
  expect check_crews([], Checklist { requirements: [skilled("weld", -1)] }) fails :negative_count(
    "weld"
  )
  huge = Checklist { requirements: [skilled("weld", Int.max_value()), skilled("drive")] }
  expect check_crews([], huge) fails :too_many_places
}

test "sets are counted with everyone put where they're most useful" {
  people = ["weld drive", "weld drive", "weld", "weld", "weld"].map(skills => person("a", skills))
  expect check_crews(people, weld_and_drive()).qualifying[0].sets == 2
  expect check_crews(people[..3], weld_and_drive()).qualifying[0].sets == 1
}

test "every group meets a checklist that has no places, with no limit on its sets" {
  requirements = each(List<Requirement<Person>>(), [skilled("weld", 0)])
  report = check_crews([person("a", "cook")], Checklist { requirements })
  expect report.qualifying == [Qualified { key: "a", sets: none, placements: [] }]
}

data Row { supplier: Text, part: Text, stock: Int }

fn row(supplier: Str, part: Str, stock: Int) -> Row { Row { supplier, part, stock } }
fn is_part(listed: Row, name: Str) -> Bool { listed.part == name }
fn stock_of(listed: Row) -> Int { listed.stock }

fn parts(name: Str, count: Int) -> Requirement<Row> {
  Requirement { name, test: is_part(_, name), count }
}

fn shelf_kit() -> Checklist<Row> {
  Checklist { requirements: [parts("bolt", 4), parts("board", 1)], quantity: stock_of }
}

fn check_suppliers(rows: [Row], checklist: Checklist<Row>) -> Report<Text> {
  check_groups(rows, listed => listed.supplier, checklist)
}

test "rows of stock add up, however large they are" {
  rows = [row("a", "bolt", 3), row("a", "board", 1 << 50), row("a", "bolt", 4_000_000_000_001)]
  group = check_suppliers(rows, shelf_kit()).qualifying[0]
  expect group.sets == 1_000_000_000_001
  expect group.placements.map(placement => (placement.item, placement.count))
    == [(0, 3), (1, 1), (2, 1)]
}

test "requirements that share a name are told apart by their indexes" {
  checklist = Checklist { requirements: [parts("bolt", 2), parts("bolt", 3)], quantity: stock_of }
  report = check_suppliers([row("Acme", "bolt", 4)], checklist)
  expect report.qualifying.is_empty()
  expect report.near_misses == [
    NearMiss {
      key: "Acme",
      shortfall: 1,
      lacks: [Lack { requirement: 1, name: "bolt", count: 1 }],
      placements: [
        Placement { item: 0, requirement: 0, count: 2 },
        Placement { item: 0, requirement: 1, count: 2 },
      ],
      forbidden: [],
    },
  ]
}

test "a supplier with nothing in stock lacks everything" {
  expect check_suppliers([row("a", "bolt", 0)], shelf_kit()).near_misses[0].shortfall == 5
}

test "quantities that make no sense are refused" {
  expect check_suppliers(
    [row("a", "bolt", 1), row("b", "nut", -1)],
    shelf_kit(),
  ) fails :negative_quantity(1)
  most = row("a", "bolt", Int.max_value())
  expect check_suppliers([most, row("a", "board", 1)], shelf_kit()) fails :too_many_units
  expect check_suppliers([most, row("b", "board", 1)], shelf_kit()) succeeds
}

test "a forbidden extra turns a complete group into a near miss, unless it's out of stock" {
  checklist = Checklist { ..shelf_kit(), forbidden: [is_part(_, "lead")] }
  rows = [row("a", "bolt", 4), row("a", "board", 1)]
  expect check_suppliers(rows + [row("a", "lead", 0)], checklist).qualifying.size == 1
  miss = check_suppliers(rows + [row("a", "lead", 1)], checklist).near_misses[0]
  expect miss.shortfall == 0 and miss.lacks.is_empty() and miss.forbidden == [2]
}

test "a forbidden item fills no place, and breaks a tie between near misses" {
  checklist = Checklist { ..weld_and_drive(), forbidden: [has_skill(_, "banned")] }
  people = [person("a", "weld"), person("a", "drive banned"), person("b", "weld")]
  misses = check_crews(people, checklist).near_misses
  expect misses.map(miss => "{miss.key}{miss.shortfall}") == ["b1", "a1"]
}

test "near misses are ranked by their forbidden rows, whatever the quantities" {
  checklist = Checklist {
    requirements: [parts("bolt", 4)],
    forbidden: [is_part(_, "lead")],
    quantity: stock_of,
  }

  birch = [row("Birch", "bolt", 4), row("Birch", "lead", 1), row("Birch", "lead", 1)]
  report = check_suppliers(birch + [row("Acme", "bolt", 4), row("Acme", "lead", 50)], checklist)
  expect report.qualifying.is_empty()
  expect report.near_misses.map(miss => "{miss.key} {miss.forbidden}")
    == ["Acme [4]", "Birch [1, 2]"]
  expect report.near_misses.all(miss => miss.shortfall == 0 and miss.lacks.is_empty())
}

fn bolts_or_screws(count: Int) -> Requirement<Row> {
  Requirement { ..parts("bolt", count), substitutes: [is_part(_, "screw")] }
}

test "substitutes only make up the difference, and count toward sets" {
  checklist = Checklist { requirements: [bolts_or_screws(4)], quantity: stock_of }
  group = check_suppliers([row("a", "screw", 9), row("a", "bolt", 3)], checklist).qualifying[0]
  expect group.sets == 3
  expect group.placements == [
    Placement { item: 0, requirement: 0, count: 1, is_substitute: true },
    Placement { item: 1, requirement: 0, count: 3 },
  ]
}

test "a supplier that has just a screw lacks the bolt, and not the screw" {
  checklist = Checklist { requirements: [bolts_or_screws(1), parts("screw", 1)] }
  miss = check_suppliers([row("a", "screw", 1)], checklist).near_misses[0]
  expect miss.lacks.map(lack => lack.name) == ["bolt"]
}

test "a requirement that's already met switches to a substitute to free an item" {
  welder = Requirement { ..skilled("weld"), substitutes: [has_skill(_, "solder")] }
  checklist = Checklist { requirements: [welder, skilled("drive")] }
  report = check_crews([person("a", "weld drive"), person("a", "solder")], checklist)
  expect report.qualifying[0].placements.map(placement => placement.requirement) == [1, 0]
}

// Asks for bolts of one size, and takes a larger size as a substitute.
fn sized(size: Str, larger: Str, count: Int = 1) -> Requirement<Row> {
  Requirement { ..parts(size, count), substitutes: [is_part(_, larger)] }
}

fn in_either_order<T: Copy>(list: [T]) -> List<T> { each(copy list, list.reversed()) }

// Describes the only supplier's near miss, in words that don't depend on any order.
fn near_miss_of(rows: [Row], take requirements: List<Requirement<Row>>) -> List<Text> {
  miss = check_suppliers(rows, Checklist { requirements, quantity: stock_of }).near_misses[0]
  placed = miss.placements.map(placement => {
    role = if placement.is_substitute { "in place of" } else { "as" }
    "{placement.count} x {rows[placement.item].part} {role} {requirements[placement.requirement].name}"
  })

  ["{miss.shortfall} short"]
    + miss.lacks.map(lack => "lacks {lack.count} x {lack.name}")
    + placed.sorted()
}

fn one_25_and_one_30() -> List<Row> { [row("a", "25", 1), row("a", "30", 1)] }

test "a requirement that goes short doesn't lose its own part to another's substitute" {
  requirements = in_either_order([sized("20", "25"), sized("25", "30", 2)])
  expect near_miss_of(in_either_order(one_25_and_one_30()), requirements)
    == ["1 short", "lacks 1 x 20", "1 x 25 as 25", "1 x 30 in place of 25"]
}

test "a row of stock is only a substitute as far as its own requirement can spare it" {
  rows = [row("a", "25", 150), row("a", "30", 120)]
  expect near_miss_of(rows, [sized("20", "25", 100), sized("25", "30", 200)]) == [
    "30 short",
    "lacks 30 x 20",
    "120 x 30 in place of 25",
    "70 x 25 in place of 20",
    "80 x 25 as 25",
  ]
}

test "a requirement that goes short doesn't lose a substitute to a later one" {
  requirements = [sized("20", "25"), sized("28", "30"), sized("25", "30")]
  expect near_miss_of(one_25_and_one_30(), requirements)
    == ["1 short", "lacks 1 x 20", "1 x 25 as 25", "1 x 30 in place of 28"]
}

test "a requirement gives up its own part if that lets the group qualify" {
  checklist = Checklist { requirements: [sized("20", "25"), sized("25", "30")] }
  group = check_suppliers(one_25_and_one_30(), checklist).qualifying[0]
  expect group.sets == 1
    and group.placements.map(placement => placement.is_substitute) == [true, true]
}

test "two requirements don't get each other's own part as a substitute" {
  requirements = [
    sized("steel", "brass"),
    sized("steel", "zinc"),
    sized("zinc", "steel"),
    sized("nylon", "zinc"),
  ]

  rows = in_either_order(["brass", "steel", "zinc", "zinc"].map(part => row("a", part, 1)))
  placements = check_suppliers(rows, Checklist { requirements }).qualifying[0].placements
  substitutes = placements.filter(placement => placement.is_substitute).map(placement => {
    "{rows[placement.item].part} for {requirements[placement.requirement].name}"
  })

  expect substitutes.sorted() == ["brass for steel", "zinc for nylon"]
}

test "with reuse, a part serves its own requirement and is another's substitute too" {
  checklist = Checklist {
    requirements: [sized("20", "25"), sized("25", "30", 2)],
    allows_reuse: true,
  }

  expect check_suppliers(one_25_and_one_30(), checklist).qualifying[0].sets == 1
}

test "with reuse, one person can be the welder and the driver" {
  checklist = Checklist { ..weld_and_drive(), allows_reuse: true }
  group = check_crews([person("a", "weld drive")], checklist).qualifying[0]
  expect group.sets == 1 and group.placements.map(placement => placement.item) == [0, 0]
}

test "even with reuse, one person can't be two welders" {
  checklist = Checklist { requirements: [skilled("weld", 2)], allows_reuse: true }
  expect check_crews([person("a", "weld")], checklist).near_misses[0].shortfall == 1
}

test "with reuse, one person may serve in two sets" {
  requirements = [skilled("weld"), skilled("drive"), skilled("cook")]
  people = ["weld drive", "drive cook", "cook weld"].map(skills => person("a", skills))
  expect check_crews(people, Checklist { requirements, allows_reuse: true }).qualifying[0].sets == 2
}

data Cell { owner: Str, value: Str }

fn has_value(cell: Cell, value: Str) -> Bool { cell.value == value }

test "items and keys can borrow from the caller's text" {
  text = "a x b y"
  cells = [
    Cell { owner: text[0..1], value: text[2..3] },
    Cell { owner: text[4..5], value: text[6..7] },
  ]
  checklist = Checklist<Cell> { requirements: [Requirement { name: "y", test: has_value(_, "y") }] }
  expect check_groups(cells, cell => cell.owner, checklist).qualifying[0].key == "b"
  expect plan_groups(cells, cell => cell.owner, checklist).groups[0].key == "b"
}

test "a refusal says what's wrong" {
  errors: List<InputError> = [
    :negative_count("weld"),
    :negative_quantity(3),
    :too_many_places,
    :too_many_units,
  ]
  expect errors.map(error => "{error}") == [
    "the requirement \"weld\" has a negative count",
    "item 3 has a negative quantity",
    "the requirements' counts add up to more than an Int can hold",
    "a group's quantities add up to more than an Int can hold",
  ]
}
