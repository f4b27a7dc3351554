// The classes that the search's tests start from.
import random { Rng }
import ../../share/sizes { Sizes }
import ../../share/week
import ./problem { Person, Problem }
import ./revision { with_homes }
import ./split { Split }

pub fn keep_apart(edit class: Problem, one: Int, other: Int) {
  if class.people[one].apart.has(other) { return }
  class.people[one].apart.push(other)
  class.people[other].apart.push(one)
}

// ## Plain classes

pub fn everyone_free(count: Int, sizes: Sizes) -> Problem {
  Problem { people: List.filled(count, Person([1, 2, 3])), sizes }
}

// From 9 am to noon. Monday is 0.
pub fn morning_of(day: Int) -> Person { Person([1, 2, 3].map(row => week.hour_at(day, row))) }

pub fn saturday_only() -> Person { Person([week.hour_at(5, 1)]) }

// Student 0 is only free on Saturday, and the next few can make that as well as Monday.
pub fn with_rare_hour(students: Int, sharers: Int, sizes: Sizes) -> Problem {
  var people: List<Person> = [saturday_only()] + List.filled(students - 1, morning_of(0))
  for student in 1..=sharers { people[student].free |= saturday_only().free }

  Problem { people, sizes }
}

// ## Drawn classes

pub fn random_class(size: Int, sizes: Sizes, hours_in_use: Int, edit rng: Rng) -> Problem {
  var class = Problem { people: [], sizes }
  for _ in 0..size {
    class.people.push(Person(week.hours_where(hour => hour < hours_in_use and rng.chance(0.6))))
  }

  for student in 0..size {
    others = List.filled_by(size - 1, i => (student + 1 + i) % size)
    class.people[student].picks = rng.sample(others, rng.below(4))
    if rng.chance(0.4) {
      keep_apart(edit class, student, others[rng.below(others.size)])
    }
  }

  class
}

pub fn small_class(seed: Int) -> Problem {
  var rng = random.new(seed)
  smallest = 2 + rng.below(2)
  sizes = Sizes { smallest, largest: smallest + rng.below(3) }
  size = 4 + rng.below(5)
  var class = random_class(size, sizes, 5, edit rng)
  if rng.chance(0.3) { class.pinned = [[2], [0, 3]] }
  class
}

// Up to 300 students are made into teams, each free on one day. The first team may instead be held
// together by one student's only hour. Then the class is shuffled, and its teams are forgotten.
pub fn class_from_teams(edit rng: Rng) -> Problem {
  smallest = 2 + rng.below(11)
  sizes = Sizes { smallest, largest: min(smallest + rng.below(4), 12) }
  team_sizes = List.filled_by(1 + rng.below(300 / sizes.largest), _ => {
    rng.choice([smallest, sizes.largest, rng.between(smallest, sizes.largest)]) else never
  })

  days = [1, 1 + rng.below(5)][rng.below(2)]
  var people = List<Person>()
  for size in team_sizes { people.grow_by(size, morning_of(rng.below(days))) }

  if days == 1 {
    people[0] = saturday_only()
    sharers = min(team_sizes[0] + [0, 0, 1, 6][rng.below(4)], people.size)
    for student in 1..sharers { people[student].free |= saturday_only().free }
  }

  rng.shuffle(edit people)
  students = List.filled_by(people.size, student => student)
  for student, edit person in people {
    person.picks =
      rng.sample(students, min(rng.below(6), students.size)).filter(it => it != student)
  }

  Problem { people, sizes }
}

// ## Classes that have published teams

pub fn in_teams_of(size: Int, students: Int) -> List<List<Int>> {
  List.filled_by(students, student => student).chunks(size).map(team => team.map(it => it))
}

// Students are at home in order, in teams of these sizes. They're all free at hour 0.
pub fn at_home(team_sizes: [Int], sizes: Sizes) -> Problem {
  var class = Problem { people: [], sizes }
  for home, size in team_sizes { class.people.grow_by(size, Person { ..Person([0]), home }) }

  class
}

// One student is new, and two of the others may be pinned, to each other's teams.
pub fn drawn_revision(edit rng: Rng) -> Problem {
  smallest = 2 + rng.below(2)
  var class = random_class(
    9 + rng.below(4),
    Sizes { smallest, largest: smallest + rng.below(3) },
    8,
    edit rng,
  )
  if rng.chance(0.3) { class.pinned = [[4], [0]] }
  teams = in_teams_of(2 + rng.below(3), class.people.size - 1)
  published = Split { pinned: teams[..class.pinned.size], others: teams[class.pinned.size..] }
  with_homes(class, published, edit rng)
}
