// Examples of plans, as a caller sees them, by topic.

import fullset { Checklist, Plan, Requirement, check_groups, plan_groups }

// A row can be several parts at once, as a person can have several skills.
data Row { supplier: Text, parts: Text, stock: Int }

fn row(supplier: Str, parts: Str, stock: Int = 1) -> Row { Row { supplier, parts, stock } }

fn one_of_each(supplier: Str, parts: Str) -> List<Row> {
  parts.words().map(name => row(supplier, name))
}

fn shops(name: Str, count: Int, parts: Str, stock: Int = 1) -> List<Row> {
  List.filled_by(count, at => row("{name} {at}", parts, stock))
}

fn is_part(listed: Row, name: Str) -> Bool { listed.parts.words().any(own => own == name) }
fn stock_of(listed: Row) -> Int { listed.stock }

fn need(name: Str, count: Int = 1) -> Requirement<Row> {
  Requirement { name, test: is_part(_, name), count }
}

fn need_each(names: Str) -> List<Requirement<Row>> { names.words().map(name => need(name)) }

// Screws will do for bolts, and a clip for a nut.
fn need_bolts(count: Int) -> Requirement<Row> {
  Requirement { ..need("bolt", count), substitutes: [is_part(_, "screw")] }
}

fn need_nut() -> Requirement<Row> {
  Requirement { ..need("nut"), substitutes: [is_part(_, "clip")] }
}

fn needing(take requirements: List<Requirement<Row>>) -> Checklist<Row> {
  Checklist { requirements, quantity: stock_of }
}

fn plan(rows: [Row], checklist: Checklist<Row>, named: [Text] = []) -> Plan<Text> {
  plan_groups(rows, listed => listed.supplier, checklist, named)
}

// Returns a line for each group's order, and then one for the rest of the plan.
fn describe(rows: [Row], checklist: Checklist<Row>, named: [Text] = []) -> List<Text> {
  found = plan(rows, checklist, named)
  orders = found.groups.map(group => {
    lines = group.placements.map(placement => {
      note = if placement.is_substitute { " by {rows[placement.item].parts}" } else { "" }
      "{placement.count} {checklist.requirements[placement.requirement].name}{note}"
    })

    "{group.key}: {lines.join(", ")}"
  })

  var rest: List<Text> = ["{found.shortfall} short"]
  rest.extend(found.lacks.map(lack => "lacks {lack.count} {lack.name}"))
  if found.sets is some(sets) { rest.push(sets.with_noun("set", "sets")) }
  if found.is_sure { rest.push("sure") }
  orders + [rest.join(", ")]
}

fn kit() -> Checklist<Row> { needing([need("motor"), need("bolt", 4), need("board", 2)]) }

fn kit_rows() -> List<Row> {
  [
    row("Acme", "motor"),
    row("Acme", "bolt"),
    row("Birch", "bolt", 3),
    row("Birch", "board", 2),
    row("Cole", "board", 2),
  ]
}

// Dale has the whole kit.
fn rows_with_dale() -> List<Row> {
  kit_rows() + [row("Dale", "motor"), row("Dale", "bolt", 4), row("Dale", "board", 2)]
}

fn four_bolts() -> Checklist<Row> { needing([need_bolts(4)]) }
fn bolts_and_board() -> Checklist<Row> { needing([need_bolts(4), need("board")]) }

fn home_and_acme() -> List<Row> {
  [row("Home", "bolt", 4), row("Acme", "screw", 4), row("Acme", "board")]
}

// What a plan orders, and from whom.

test "a requirement's places are split between suppliers" {
  expect describe(kit_rows(), kit())
    == ["Acme: 1 motor, 1 bolt", "Birch: 3 bolt, 2 board", "0 short, 1 set, sure"]
}

test "one person fills two places only with reuse" {
  people = [row("Red", "weld drive"), row("Blue", "weld")]
  crew = needing([need("weld"), need("drive")])
  expect describe(people, crew) == ["Red: 1 drive", "Blue: 1 weld", "0 short, 1 set, sure"]
  expect describe(people, Checklist { ..crew, allows_reuse: true })
    == ["Red: 1 weld, 1 drive", "0 short, 1 set, sure"]
}

test "sets are counted from the plan's suppliers alone" {
  rows = [row("Acme", "bolt", 9), row("Birch", "nut", 3), row("Cole", "nut", 50)]
  expect describe(rows, needing([need("bolt", 2), need("nut")]))
    == ["Acme: 2 bolt", "Birch: 1 nut", "0 short, 3 sets, sure"]
}

test "with no items or no requirements, a plan has no groups" {
  expect describe([], kit()) == ["7 short, lacks 1 motor, lacks 4 bolt, lacks 2 board, sure"]
  expect describe(kit_rows(), needing([])) == ["0 short, sure"]
}

test "nothing comes from a supplier that has something forbidden in stock" {
  checklist = Checklist { ..kit(), forbidden: [is_part(_, "lead")] }
  expect describe(kit_rows() + [row("Birch", "lead")], checklist)
    == ["Acme: 1 motor, 1 bolt", "Cole: 2 board", "3 short, lacks 3 bolt, sure"]
  expect plan(kit_rows() + [row("Birch", "lead", 0)], checklist) == plan(kit_rows(), kit())
}

// Choosing the fewest groups.

test "two suppliers are found, though starting with the largest would take three" {
  rows = one_of_each("Big", "a b d e")
    + [row("Cee", "c"), row("Eff", "f")]
    + one_of_each("Left", "a b c")
    + one_of_each("Right", "d e f")
  expect describe(rows, needing(need_each("a b c d e f")))
    == ["Left: 1 a, 1 b, 1 c", "Right: 1 d, 1 e, 1 f", "0 short, 1 set, sure"]
}

test "of two pairs that are enough, the one with the earlier supplier is chosen" {
  rows = [row("Acme", "bolt", 4), row("Birch", "bolt", 6), row("Cole", "bolt", 17)]
  expect describe(rows, needing([need("bolt", 20)]))
    == ["Acme: 4 bolt", "Cole: 16 bolt", "0 short, 1 set, sure"]
}

// Starting from named groups.

test "named suppliers that are enough come before a stranger that has everything" {
  expect describe(rows_with_dale(), kit())
    == ["Dale: 1 motor, 4 bolt, 2 board", "0 short, 1 set, sure"]
  named = each<List<Text>>(["Birch", "Acme"], ["Acme", "Birch"], ["Acme", "Birch", "Acme"])
  expect describe(rows_with_dale(), kit(), named)
    == ["Acme: 1 motor, 1 bolt", "Birch: 3 bolt, 2 board", "0 short, 1 set, sure"]
}

test "naming no key, or one that no row has, changes nothing" {
  unaided = plan_groups(rows_with_dale(), listed => listed.supplier, kit())
  expect unaided.groups.map(group => group.key) == ["Dale"]
  expect plan(rows_with_dale(), kit(), []) == unaided
  expect plan_groups(rows_with_dale(), listed => listed.supplier, kit(), named: ["Zed"]) == unaided
}

test "the earliest supplier that completes the named ones is added, and keeps its place" {
  expect describe(rows_with_dale(), kit(), ["Birch"])
    == ["Acme: 1 motor, 1 bolt", "Birch: 3 bolt, 2 board", "0 short, 1 set, sure"]
}

test "a named crew's person moves over to make room for an added one" {
  people = [row("Red", "weld drive"), row("Green", "weld"), row("Blue", "weld")]
  crew = needing([need("weld"), need("drive")])
  expect describe(people, crew, ["Red"])
    == ["Red: 1 drive", "Green: 1 weld", "0 short, 1 set, sure"]
  expect describe(people, crew, ["Blue"])
    == ["Red: 1 drive", "Blue: 1 weld", "0 short, 1 set, sure"]
}

test "a named supplier isn't drawn on before an added one" {
  rows = [
    row("Acme", "bolt", 4),
    row("Acme", "board"),
    row("Home", "bolt", 4),
    row("Home", "motor"),
  ]
  expect describe(rows, needing([need("bolt", 4), need("board"), need("motor")]), ["Home"])
    == ["Acme: 4 bolt, 1 board", "Home: 1 motor", "0 short, 1 set, sure"]
}

test "a plan that stays short adds only what the named suppliers lack" {
  rows = [
    row("Acme", "bolt", 4),
    row("Birch", "bolt", 6),
    row("Cole", "bolt", 17),
    row("Dale", "bolt", 10),
  ]
  expect describe(rows, needing([need("bolt", 20), need("motor")]), ["Birch", "Dale"])
    == ["Acme: 4 bolt", "Birch: 6 bolt", "Dale: 10 bolt", "1 short, lacks 1 motor, sure"]
}

test "a named supplier that's needless is left out, and counts toward no set" {
  expect describe(rows_with_dale(), kit(), ["Cole"])
    == ["Dale: 1 motor, 4 bolt, 2 board", "0 short, 1 set, sure"]
  rows = [row("Acme", "bolt", 9), row("Birch", "nut", 3), row("Cole", "nut", 50)]
  expect describe(rows, needing([need("bolt", 2), need("nut")]), ["Cole", "Birch"])
    == ["Acme: 2 bolt", "Birch: 1 nut", "0 short, 3 sets, sure"]
}

test "a named supplier that has something forbidden in stock is no help" {
  checklist = Checklist { ..kit(), forbidden: [is_part(_, "lead")] }
  expect describe(rows_with_dale() + [row("Birch", "lead")], checklist, ["Acme", "Birch"])
    == ["Dale: 1 motor, 4 bolt, 2 board", "0 short, 1 set, sure"]
}

// Saving substitutes, within the limits.

test "fewer suppliers come before fewer substitutes, and those before earlier suppliers" {
  rows = [row("Acme", "screw", 4), row("Birch", "board"), row("Cole", "bolt", 4)]
  expect describe(rows, bolts_and_board())
    == ["Birch: 1 board", "Cole: 4 bolt", "0 short, 1 set, sure"]
  expect describe(rows + [row("Acme", "board")], bolts_and_board())
    == ["Acme: 4 bolt by screw, 1 board", "0 short, 1 set, sure"]
}

test "fewer added suppliers come before fewer substitutes, and those before earlier suppliers" {
  rows = [row("Acme", "screw", 4), row("Birch", "board"), row("Cole", "bolt", 4)]
  expect describe(rows, bolts_and_board(), ["Acme"])
    == ["Acme: 4 bolt by screw", "Birch: 1 board", "0 short, 1 set, sure"]
  expect describe(rows, bolts_and_board(), ["Birch"])
    == ["Birch: 1 board", "Cole: 4 bolt", "0 short, 1 set, sure"]
}

test "of the named suppliers, those that need the fewest substitutes are kept" {
  rows = [
    row("Acme", "screw", 4),
    row("Acme", "board"),
    row("Birch", "board"),
    row("Cole", "bolt", 4),
  ]
  expect describe(rows, bolts_and_board(), ["Acme", "Birch", "Cole"])
    == ["Birch: 1 board", "Cole: 4 bolt", "0 short, 1 set, sure"]
}

test "a stranger's substitutes don't replace a named supplier's real parts" {
  var rows = home_and_acme()
  rows.insert(each(1, 3), row("Birch", "board"))
  expect describe(rows, bolts_and_board(), ["Home"])
    == ["Home: 4 bolt", "Birch: 1 board", "0 short, 1 set, sure"]
}

test "a named supplier isn't kept just to avoid substitutes, and nor is another added" {
  acme_alone: List<Text> = ["Acme: 4 bolt by screw, 1 board", "0 short, 1 set, sure"]
  expect describe(home_and_acme(), bolts_and_board(), ["Home"]) == acme_alone
  expect describe(home_and_acme() + [row("Birch", "board")], bolts_and_board()) == acme_alone
}

test "of two strangers that each make the named supplier needless, the better is added" {
  cole = [row("Cole", "bolt"), row("Cole", "screw", 3), row("Cole", "board")]
  expect describe(home_and_acme() + cole, bolts_and_board(), ["Home"])
    == ["Cole: 1 bolt, 3 bolt by screw, 1 board", "0 short, 1 set, sure"]
}

// Saving substitutes by swaps, past the limit on the best plan.

test "past the limit, shops with bolts replace earlier ones with screws" {
  expect describe(shops("Screws", 4, "screw") + shops("Bolts", 9, "bolt"), four_bolts())
    == List.filled_by(4, at => "Bolts {at}: 1 bolt") + ["0 short, 1 set, sure"]
  expect describe(shops("Screws", 2, "screw", 2) + shops("Bolts", 99, "bolt", 2), four_bolts())
    == ["Bolts 0: 2 bolt", "Bolts 1: 2 bolt", "0 short, 1 set, sure"]
}

test "past the limit, a supplier is only swapped for one that keeps the plan enough" {
  rows = one_of_each("Ash", "screw a")
    + one_of_each("Bay", "screw b")
    + one_of_each("Cay", "screw c")
    + one_of_each("Dun", "screw d")
    + one_of_each("Elm", "bolt a")
    + shops("Bolts", 9, "bolt")
  expect describe(rows, needing([need_bolts(4)] + need_each("a b c d"))) == [
    "Bay: 1 bolt by screw, 1 b",
    "Cay: 1 bolt by screw, 1 c",
    "Dun: 1 bolt by screw, 1 d",
    "Elm: 1 bolt, 1 a",
    "0 short, 1 set, sure",
  ]
}

test "after a swap, the named suppliers that now need the fewest substitutes are kept" {
  rows = one_of_each("Home", "board bolt bolt")
    + one_of_each("Inn", "board nut")
    + ["motor", "screw", "clip"].flat_map(name => shops("Shop", 12, name))
    + one_of_each("Elm", "motor bolt bolt bolt")
  checklist = needing([need("board"), need("motor", 4), need_bolts(3), need_nut()])
  found = plan(rows, checklist, ["Home", "Inn"])
  expect found.groups.map(group => group.key) == ["Inn", "Shop 1", "Shop 2", "Shop 3", "Elm"]
}

// Big, Ash and Bay come first, and Home is needless. Elm then takes the place of Big.
test "an added supplier is left out if a swap lets a named one do instead" {
  rows = one_of_each("Big", "a b c screw")
    + one_of_each("Ash", "e nut")
    + one_of_each("Bay", "a b c d")
    + one_of_each("Elm", "e bolt")
    + [row("Home", "clip")]
    + shops("Small", 100, "a")
  checklist = needing(need_each("a b c d e") + [need_bolts(1), need_nut()])
  expect describe(rows, checklist, ["Home"]) == [
    "Bay: 1 a, 1 b, 1 c, 1 d",
    "Elm: 1 e, 1 bolt",
    "Home: 1 nut by clip",
    "0 short, 1 set, sure",
  ]
}

// Where each limit lies, and what a plan is past it.

test "the limit on the best plan doesn't count the named suppliers" {
  rows = one_of_each("Big", "a b d e")
    + [row("Cee", "c"), row("Eff", "f")]
    + List.filled_by(95, at => row("Small {at}", "a"))
    + one_of_each("Left", "a b c")
    + one_of_each("Right", "d e f")
    + [row("Home", "g")]
  expect describe(rows, needing(need_each("a b c d e f g")), ["Home"])
    == ["Left: 1 a, 1 b, 1 c", "Right: 1 d, 1 e, 1 f", "Home: 1 g", "0 short, 1 set, sure"]
}

test "among many suppliers, the largest is left out if the others make it needless" {
  rows = one_of_each("Big", "a b d e")
    + one_of_each("Left", "a b c")
    + one_of_each("Right", "d e f")
    + List.filled_by(200, at => row("Small {at}", "a"))
  expect describe(rows, needing(need_each("a b c d e f")))
    == ["Left: 1 a, 1 b, 1 c", "Right: 1 d, 1 e, 1 f", "0 short, 1 set, sure"]
}

test "of 12 named suppliers, four with bolts are kept, though one with screws would do" {
  letters = ["a", "b", "c", "d"]
  rows = [row("Big", "screw", 4)]
    + one_of_each("Big", "a b c d")
    + letters.flat_map(letter => one_of_each("Shop {letter}", "bolt {letter}"))
    + shops("Screws", 7, "screw")
  checklist = needing([need_bolts(4)] + need_each("a b c d"))
  expect describe(rows, checklist, rows.map(listed => listed.supplier))
    == letters.map(letter => "Shop {letter}: 1 bolt, 1 {letter}") + ["0 short, 1 set, sure"]
  expect describe(rows, checklist)
    == ["Big: 4 bolt by screw, 1 a, 1 b, 1 c, 1 d", "0 short, 1 set, sure"]
}

test "among very many named suppliers, later bolts are still preferred to earlier screws" {
  rows = List.filled_by(200, at => row("Shop {at}", if at < 196 { "screw" } else { "bolt" }))
  expect describe(
    rows + [row("Birch", "board")],
    bolts_and_board(),
    rows.map(shop => shop.supplier),
  )
    == List.filled_by(4, at => "Shop {196 + at}: 1 bolt")
      + ["Birch: 1 board", "0 short, 1 set, sure"]
}

test "with a fifth name, added suppliers are ranked as if every named one stayed" {
  rows = ["Ash", "Bay", "Cay", "Dun"].map(name => row(name, "screw"))
    + home_and_acme()
    + [row("Birch", "board")]
  expect describe(rows, bolts_and_board(), ["Ash", "Bay", "Cay", "Home"])
    == ["Home: 4 bolt", "Birch: 1 board", "0 short, 1 set, sure"]
  expect describe(rows, bolts_and_board(), ["Ash", "Bay", "Cay", "Home", "Dun"])
    == ["Acme: 4 bolt by screw, 1 board", "0 short, 1 set, sure"]
}

test "shops are swapped if 200 can help, and not if 201 can" {
  expect describe(shops("Screws", 4, "screw") + shops("Bolts", 196, "bolt"), four_bolts())
    == List.filled_by(4, at => "Bolts {at}: 1 bolt") + ["0 short, 1 set"]
  expect describe(shops("Screws", 4, "screw") + shops("Bolts", 197, "bolt"), four_bolts())
    == List.filled_by(4, at => "Screws {at}: 1 bolt by screw") + ["0 short, 1 set"]
}

// Adds shops that only have these parts, until 200 groups can help and have 10,000 rows that fit.
// The other rows and groups that it adds don't count toward that.
fn just_modest(rows: [Row], parts: Str) -> List<Row> {
  shop_count = 200 - Set.of(rows.map(listed => listed.supplier)).size
  rows
    + List.filled_by(10_000 - rows.size, at => row("More {at % shop_count}", parts))
    + [row("More 0", "glue"), row("More 0", "bolt", 0), row("Gluey", "glue")]
    + [row("Leaden", "bolt"), row("Leaden", "lead")]
}

test "the real parts are kept on the largest modest list, with four names" {
  checklist = Checklist {
    ..bolts_and_board(),
    forbidden: [is_part(_, "lead")],
    allows_reuse: each(false, true),
  }

  named = ["Ash", "Bay", "Cay"].map(name => row(name, "screw"))
  rows = just_modest(named + home_and_acme() + [row("Birch", "board")], "screw board")
  expect describe(rows, checklist, ["Home", "Ash", "Bay", "Cay", "Gluey", "Leaden"])
    == ["Home: 4 bolt", "Birch: 1 board", "0 short, 1 set, sure"]
}

test "12 shops are swapped on the largest modest list" {
  rows = just_modest(shops("Screws", 12, "screw", 100) + shops("Bolts", 12, "bolt", 100), "screw")
  checklist = Checklist { ..needing([need_bolts(1200)]), forbidden: [is_part(_, "lead")] }
  expect describe(rows, checklist)
    == List.filled_by(12, at => "Bolts {at}: 100 bolt") + ["0 short, 1 set"]
}

// Refusing bad input.

test "a plan fails if its possible suppliers have too large a total, though each qualifies" {
  rows = ["Acme", "Birch", "Cole"].map(name => row(name, "bolt", Int.max_value()))
  bolts = needing([need("bolt", 20)])
  expect check_groups(rows, listed => listed.supplier, bolts).qualifying.size == 3
  expect plan(rows, bolts) fails :too_many_units
}

test "the total may be the largest Int, and only counts the suppliers that can help" {
  most = Int.max_value()
  checklist = Checklist {
    ..needing([need("bolt"), need("nut", 0)]),
    forbidden: [is_part(_, "lead")],
  }

  rows = [
    row("Acme", "bolt", most - 1),
    row("Birch", "bolt"),
    row("Cole", "nut", most),
    row("Cole", "bolt", 0),
    row("Dale", "bolt", most),
    row("Dale", "lead"),
  ]
  expect plan(rows, checklist).sets == most - 1
  expect plan(rows + [row("Birch", "glue")], checklist) fails :too_many_units
}

test "with reuse, the total counts a unit for each requirement that accepts it" {
  rows = ["Red", "Blue"].map(name => row(name, "weld drive", Int.max_value() / 2))
  crew = needing([need("weld"), need("drive")])
  expect plan(rows, crew) succeeds
  expect plan(rows, Checklist { ..crew, allows_reuse: true }) fails :too_many_units
}

test "bad input gets the error that checking gives, even from a supplier that can't help" {
  huge = ["Acme", "Birch"].map(name => row(name, "bolt", Int.max_value()))
  expect plan(huge + [row("Cole", "glue", -1)], kit()) fails :negative_quantity(2)
  expect plan(
    [row("Cole", "glue", Int.max_value()), row("Cole", "glue")],
    kit(),
  ) fails :too_many_units
  expect plan(huge, needing([need("bolt", -1)])) fails :negative_count("bolt")
  expect plan([], needing([need("bolt", Int.max_value()), need("nut")])) fails :too_many_places
}

test "bad input is refused, even if the named suppliers are enough" {
  expect plan(rows_with_dale() + [row("Elm", "glue", -1)], kit(), [
    "Dale",
  ]) fails :negative_quantity(8)
  huge = row("Elm", "bolt", Int.max_value())
  expect plan(rows_with_dale() + [huge], kit(), ["Dale"]) fails :too_many_units
}
