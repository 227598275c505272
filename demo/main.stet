// Finds which suppliers could ship shelf kits, and what the others would have to change.

import fullset { Checklist, Requirement, check_groups }

data Row { supplier: Text, part: Text, stock: Int }

const rows: List<Row> = [
  Row { supplier: "Dale", part: "bracket", stock: 1 },
  Row { supplier: "Acme", part: "board", stock: 5 },
  Row { supplier: "Acme", part: "bolt", stock: 3 },
  Row { supplier: "Acme", part: "screw", stock: 13 },
  Row { supplier: "Birch", part: "board", stock: 2 },
  Row { supplier: "Birch", part: "screw", stock: 4 },
  Row { supplier: "Cole", part: "board", stock: 9 },
  Row { supplier: "Cole", part: "screw", stock: 60 },
  Row { supplier: "Cole", part: "lead paint", stock: 1 },
]

fn is_part(row: Row, part: Str) -> Bool { row.part == part }
fn stock(row: Row) -> Int { row.stock }

fn main() {
  shelf_kit = Checklist<Row> {
    requirements: [
      Requirement { name: "board", test: is_part(_, "board") },
      Requirement { name: "screw", test: is_part(_, "screw"), count: 2 },
      Requirement {
        name: "bolt",
        test: is_part(_, "bolt"),
        count: 4,
        substitutes: [is_part(_, "screw")],
      },
    ],
    forbidden: [is_part(_, "lead paint")],
    quantity: stock,
  }

  report = check_groups(rows, row => row.supplier, shelf_kit)
  for group in report.qualifying {
    sets = group.sets else panic("a kit has parts")
    Console.print("{group.key} can ship {sets.with_noun("kit", "kits")}. One of them:")
    for placement in group.placements {
      wanted = shelf_kit.requirements[placement.requirement].name
      note = if placement.is_substitute { " in place of {wanted}" } else { "" }
      Console.print("  {placement.count} x {rows[placement.item].part}{note}")
    }
  }

  for miss in report.near_misses {
    lacks = miss.lacks.map(lack => "lacks {lack.count} x {lack.name}")
    extras = miss.forbidden.map(at => "stocks {rows[at].part}")
    Console.print("{miss.key} {(lacks + extras).join(", ")}")
  }
}
