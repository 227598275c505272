// Checks that rearranging never dwarfs the work that can't be avoided, which is to try each item
// against each requirement. It draws checklists whose requirements overlap in different ways, and
// groups that have about as many units as there are places, since those need the most rearranging.

import fullset { Checklist, Requirement, check_groups }
import random
import ./support/timing { run_timed }

// Each bit of `licenses` says whether the person holds one.
data Person { grade: Int, years: Int, licenses: Int, quantity: Int }
data Job { lowest: Int, highest: Int, years: Int, licenses: Int }

const person_count = 6000
const job_count = 300

// How many times as long a call may take. The slowest of these cases needs about a quarter of this.
const most_slowdown = 150

fn can_do(person: Person, job: Job) -> Bool {
  job.lowest <= person.grade <= job.highest
    and person.years >= job.years
    and (person.licenses & job.licenses) == job.licenses
}

fn quantity_of(person: Person) -> Int { person.quantity }

// What a job asks for. Those with a license make nearly every person different from the others.
type Shape = grade_or_better | grade_range | grade_and_years | grade_and_license

fn Shape.draw_job(self, edit rng: random.Rng, grade: Int) -> Job {
  job = Job { lowest: grade, highest: job_count, years: 0, licenses: 0 }
  match self {
    :grade_or_better => job
    :grade_range => Job { ..job, highest: grade + rng.below(job_count / 2) }
    :grade_and_years => Job { ..job, years: rng.below(20) }
    :grade_and_license => Job { ..job, licenses: 1 << rng.below(60) }
  }
}

fn draw_person(edit rng: random.Rng, most_units: Int) -> Person {
  Person {
    grade: rng.below(job_count),
    years: rng.below(40),
    licenses: rng.below(1 << 60) | rng.below(1 << 60) | rng.below(1 << 60),
    quantity: 1 + rng.below(most_units),
  }
}

fn check_speed(shape: Shape, most_units: Int, has_substitutes: Bool, is_short: Bool) {
  var rng = random.new(1)
  people = List.filled_by(person_count, _ => draw_person(edit rng, most_units))
  count = if is_short { people.sum(quantity_of) / job_count + 1 } else { 1 }
  requirements = List.filled_by(job_count, grade => {
    job = shape.draw_job(edit rng, grade)
    var requirement = Requirement<Person> { name: "{grade}", test: can_do(_, job), count }
    if has_substitutes {
      requirement.substitutes.push(can_do(_, Job { ..job, lowest: grade - 1 }))
    }

    requirement
  })

  // With no places to fill, there's nothing to rearrange.
  start = Clock.monotonic()
  empty = requirements.map(requirement => Requirement { ..requirement, count: 0 })
  _ = check_groups(people, _ => 0, Checklist { requirements: empty })
  least = Clock.monotonic() - start

  title =
    "{shape.name}, up to {most_units} units, substitutes: {has_substitutes}, short: {is_short}"
  Console.print("{title}, with no places: {least}")
  checklist = Checklist { requirements, quantity: quantity_of }
  _ = run_timed(title, least * most_slowdown, () => check_groups(people, _ => 0, checklist))
}

fn main() {
  for shape in Shape.all {
    for most_units in [1, 1_000_000] {
      for has_substitutes in [false, true] {
        for is_short in [false, true] { check_speed(shape, most_units, has_substitutes, is_short) }
      }
    }
  }
}
